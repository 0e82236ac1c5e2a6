import ./helpers { drawn_text }

// Shows inline markup in (), an inline end tag in (/), code in [] and a line break in ||.
fn outline(html: Str) -> Text {
  items(html)
    .map(item => match item.sort {
      :character(c) | :invisible(c) => "{c}"
      :symbol => "¤"
      :inline => "({item.source})"
      :inline_end => "(/{item.source})"
      :code => "[{item.source}]"
      :line_break => "|{item.source}|"
    })
    .join("")
}

const inline_names = "a abbr b cite del em i ins mark q s small span strong sub sup time u wbr"

test "nineteen tags are inline, in either case" {
  for name in "{inline_names} {inline_names.upper_ascii()}".words() {
    expect outline("<{name} x>é</{name}>") == "(<{name} x>)é(/</{name}>)"
  }
}

test "markup that's neither inline nor code is a line break" {
  markup = each("<p>", "</p>", "<br/>", "<bb>", "<b-x>", "</code>", "</script>", "<!x>", "<?x '>")
  expect outline("a{markup}b") == "a|{markup}|b"
}

test "a < that begins no markup is text" {
  text = each("<", "</", "< b>", "<1>", "</ b>", "</>", "<é>", "<<", "a>")
  expect outline(text) == text
}

test "a reference is one item" { expect outline("&lt;b&gt;&zork;&amp") == "<b>¤&amp" }

test "a tag ends at the first > outside a quoted value" {
  tag = each(
    `<a x="a > b">`,
    `<a x='">'>`,
    "<a x\n=\t'>'y=\">\"/>",
    `<a x=it's>`,
    `<a x=y="z>`,
    `<a "x>`,
    `<a ="x>`,
    `<a x=>`,
  )

  expect outline("{tag}\"'>") == "({tag})\"'>"
}

test "a comment ends at the next -->" {
  comment = each("<!---->", "<!-- > <p> -- -->", "<!--> -->", "<!-- --->")
  expect outline("{comment}a-->") == "({comment})a-->"
}

fn whole(name: Str, element: Str) -> Text {
  if name is "code" | "kbd" | "samp" { "[{element}]" } else { "|{element}|" }
}

test "an element that's kept whole ends at the first end tag of its name" {
  name = each("code", "kbd", "samp", "pre", "script", "style", "textarea")
  inside = each("", "<{name}>", "</{name}x></p>", "a<b", `if(a<b)x="</p>";`)
  element = "<{name} x='</{name}>'>{inside}</{name.upper_ascii()}>"
  expect outline("{element}a</{name}>") == "{whole(name, element)}a|</{name}>|"
  expect outline("<{name}></{name}\n>a") == "{whole(name, "<{name}></{name}\n>")}a"
}

test "what's inside other markup isn't an end tag, but a script holds no markup" {
  inside = each("<!-- </pre> -->", "<a x='</pre>'>", "<script>'</pre>'</script>")
  expect outline("<pre>{inside}</pre>a") == "|<pre>{inside}</pre>|a"
  expect outline("<script><!--</script>a") == "|<script><!--</script>|a"
}

test "an option with no value runs to the next tag of an option or a list of them" {
  start = each("<option>", "<OPTION/>", "<option a=value>", "<option =value>", "<option values>")
  inside = each("a ?", "<p>a<b>", "<!-- </option> -->a", "<options>a", "a<b</option>b")
  end = "<{each("/option", "option value", "optgroup", "/optgroup", "select", "/DATALIST")}>"
  expect outline("{start}{inside}{end}a") == "|{start}{inside}{end}|a"
  expect outline("{start}{inside}") == "|{start}{inside}|"
}

test "an option with a value is only its tag" {
  tag = each("<option value>", "<option/VALUE=''>", "<option a='>'value = b c>")
  expect outline("{tag}a") == "|{tag}|a"
}

test "an option and an element that overlap are both kept" {
  both = each("<option><pre></option>a</pre>", "<pre><option></pre>a</option>")
  expect outline("{both}b") == "|{both}|b"
}

test "markup that's never closed takes in the rest" {
  start =
    each("<b", "</b", "<b x='>", "<!-- >", "<!", "<?", "<code>", "<code/>", "<pre>", "<style>")
  expect items("a{start} b? c").map(item => copy item.source) == ["a", "{start} b? c"]
}

test "the items of any text add up to it" (picks: List<u8>) {
  html = drawn_text("<|</|>|b|pre|script|<!--|-->|!| |=|'|&|#|1|;|é", picks)
  expect items(html).map(item => item.source).join("") == html
}
