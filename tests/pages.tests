// Tries the rules for HTML on drawn pages. Nothing here can call the package's own reader of HTML:
// a page is either built from parts whose meaning is known, or read by the html package.

import html
import nobreak { Profile, Respaced, respace, respace_html }
import unicode
import nobreak/languages { english, french }
import ../helpers {
  DrawnProfile, Picks, cleaned, drawn_text, is_invisible, is_space, picked, prose, stable_html,
}
import ../test/support/profiles { tight, tight_rule }

// A part of a page, as it's written and as the plain call should see it.
data Part { source: Text, text: Text, is_end_tag: Bool = false }

fn Part.is_space(self) -> Bool { @text.char_list() is [c] and is_space(c) }

const start_tags: List<Text> = ["<b>", "<A href='a ?' title=\"> !\">", "<!-- 10 kg ? -->", "<wbr>"]
const end_tags: List<Text> = ["</b>", "</SPAN >"]
const breaks: List<Text> = ["<br>", "</p>", "<pre>a ? <b> b</pre>", "<script>a<b ?1 :2</script>"]

// Puts markup among the characters of `text`, and writes some of them as references.
fn dressed(text: Str, choices: [u8]) -> List<Part> {
  var parts = List<Part>(), used = 0
  for c in text.chars {
    loop {
      choice = Int(choices.get(used) else 0)
      used += 1
      pick = choice / 12
      match choice % 12 {
        1 | 2 => parts.push(Part { source: picked(start_tags, pick), text: "" })
        3 | 4 => parts.push(Part { source: picked(end_tags, pick), text: "", is_end_tag: true })
        5 => parts.push(Part { source: picked(breaks, pick), text: "\n" })
        way => {
          source = if way == 6 {
            "&#{Int(c)};"
          } else if way == 7 {
            "&#x{Int(c).hex(1)};"
          } else {
            "{c}"
          }

          parts.push(Part { source, text: "{c}" })
          break
        }
      }
    }
  }

  parts
}

// Writes a gap so that it reads as `space`, which has its invisible characters too. One that
// already does stays as written. Otherwise the new space replaces its first, or if it had none,
// follows its leading end tags. Returns the gap, and where its first space is.
fn written_gap(gap: [Part], space: Str) -> (Text, Size) {
  (leading, _) = unicode.split_prefix_where(space, c => is_invisible(c))
  var start = 0
  while gap[..start].sum(part => part.text.size) < leading.size { start += 1 }

  first = gap.find_where(part => part.is_space())
    else (start + (gap[start..].find_where(part => not part.is_end_tag) else (gap.size - start)))
  before = gap[..first].map(part => copy part.source).join("")
  if gap.map(part => copy part.text).join("") == space {
    return (gap.map(part => copy part.source).join(""), before.size)
  }

  after = gap[first..].filter(part => not part.is_space()).map(part => copy part.source).join("")
  (before + cleaned(space) + after, before.size)
}

// What `respace_html` should return for these parts, given what the plain call did to their text.
fn expected(parts: [Part], plain: Respaced) -> Respaced {
  var page = "", given_up = copy plain.given_up, rest = parts, at = 0
  loop {
    gap_size = rest.find_where(part => not cleaned(part.text).is_empty() and not part.is_space())
      else rest.size
    (space, _) = unicode.split_prefix_where(plain.text[at..], c => is_space(c) or is_invisible(c))
    (gap, first_space) = written_gap(rest[..gap_size], space)
    if plain.given_up.find_where(bond => at <= bond.at < at + space.size) is some(listed) {
      given_up[listed].at = page.size + first_space
    }

    page.add(gap)
    part = rest.get(gap_size) else return Respaced { text: page, given_up }
    page.add(part.source)
    at += space.size + part.text.size
    rest = rest[gap_size + 1..]
  }
}

// The prose has no "<" or "&", so no removal could make markup.
test "a page gets the spaces and the list that the plain call gives its text" (
  picks: Picks,
  choices: Picks,
  drawn: DrawnProfile,
) {
  parts = dressed(prose(picks), choices)
  page = parts.map(part => copy part.source).join("")
  text = parts.map(part => copy part.text).join("")
  for profile in [drawn.profile(), french(8)] {
    expect respace_html(page, profile) == expected(parts, respace(text, profile))
  }
}

// These make what's nearly markup or nearly a reference, as well as the real thing.
const scrap_spaces = " | | | | | | |&nbsp;|&#32;|\n"
const scrap_text = "<|<|</|/|>|!|?|&|&|;|;|#|x|b|1|amp|&euro;|&lt;|&zork;|=|\"|'|é|:|)"
const scrap_markup = "<b>|</b>|<br>|<!-- a ? -->|<code>a ?</code>|<kbd></kbd>|<style>a :b</style>"

fn scrappy(picks: [u8]) -> Text {
  drawn_text("{scrap_spaces}|{scrap_text}|{scrap_markup}", picks)
}

fn profiles_with(drawn: DrawnProfile) -> List<Profile> {
  var tightened = drawn.profile()
  tightened.rules.push(tight_rule(priority: 1))
  [drawn.profile(), tightened, english(), french(6)]
}

test "a second pass changes nothing in a drawn page" (
  picks: Picks,
  noise: Text,
  drawn: DrawnProfile,
) {
  for profile in profiles_with(drawn) {
    first = respace_html(scrappy(picks) + noise, profile)
    expect respace_html(first.text, profile) == first
  }
}

fn is_reference(after_ampersand: Str) -> Bool {
  (body, rest) = after_ampersand.cut(';')
  rest is not none and match body.bytes {
    ['#', 'x', _, ..] => body.bytes[2..].all(b => b.to_digit(16) is not none)
    ['#', _, ..] => body.bytes[1..].all(b => b.is_digit())
    [first, ..] => first.is_letter() and body.bytes.all(b => b.is_letter() or b.is_digit())
    [] => false
  }
}

// A browser takes "</ " for a comment, and "&amp" with no ";" for a reference. Here they're text.
fn with_text_escaped(page: Str) -> Text {
  var escaped = ""
  for (at, c) in unicode.char_indices(page) {
    rest = page[at + c.utf8_size()..]
    if c == '<' and rest.starts_with("/") and rest.get(1)?.is_letter() != true {
      escaped.add("&lt;")
    } else if c == '&' and not is_reference(rest) {
      escaped.add("&amp;")
    } else {
      escaped.push_char(c)
    }
  }

  escaped
}

// Returns the markup and the text that a browser finds, without the text's spaces.
fn as_a_browser_sees(page: Str) -> Text {
  var seen = ""
  for token in html.tokens(with_text_escaped(page)) {
    match token {
      :start(tag) => seen.add("⟦{tag.name} {tag.attributes}⟧")
      :end(name) => seen.add("⟦/{name}⟧")
      :comment(comment) => seen.add("⟦!{comment}⟧")
      :text(text) => for c in text.chars {
        if not is_space(c) { seen.push_char(c) }
      }
    }
  }

  seen
}

test "a browser finds the same markup and characters in a respaced page" (
  picks: Picks,
  drawn: DrawnProfile,
) {
  page = scrappy(picks)
  for profile in profiles_with(drawn) {
    expect as_a_browser_sees(respace_html(page, profile).text) == as_a_browser_sees(page)
  }
}

test "no markup or reference is made from any five scraps with spaces between them" {
  set_time_limit(120s)
  var pages: List<Text> = [""]
  for _ in 0..5 {
    pages = pages.flat_map(page => "< / ! & # 65 lt ;".words().map(scrap => "{page} {scrap}"))
    for page in pages {
      expect as_a_browser_sees(stable_html(page, tight).text) == as_a_browser_sees(page)
    }
  }
}

test "code, kbd, samp, pre, script, style and textarea elements come out byte for byte" (
  before: Picks,
  inside: Picks,
  after: Picks,
  drawn: DrawnProfile,
) {
  for name in ["code", "kbd", "samp", "pre", "script", "style", "textarea"] {
    element = "<{name}>{prose(inside)}&nbsp;<b> ?</b></{name}>"
    expect respace_html(prose(before) + element + prose(after), drawn.profile()).text
      .contains(element)
  }
}
