// Examples of respaced HTML. A ~ is an unbreakable space, and a ^ is a narrow one.

import nobreak { Pattern, Profile, Rule, Spacing, one_of, respace_html }
import nobreak/languages { english, french }
import ../helpers { in_html, marked }
import ../test/support/profiles { everywhere }

test "the rules see through inline tags, and attributes are left alone" {
  html = `<p>«<i>Déjà</i>» 10 <b>kg</b>, dit <a href="/x?a=1" title="a > b ?">M. Roux</a>!</p>`
  expect in_html(html, french())
    == `<p>«~<i>Déjà</i>~» 10~<b>kg</b>, dit <a href="/x?a=1" title="a > b ?">M.~Roux</a>^!</p>`
}

test "README.md's example of HTML gives what it says" {
  expect in_html("<p>10 <b>kg</b> &amp; <a href='/?a'>M. Roux</a>!</p>", french())
    == "<p>10~<b>kg</b> &amp; <a href='/?a'>M.~Roux</a>^!</p>"
}

test "inline markup may be inside a gap, a word or a clock time" {
  html =
    "<B>10 </B> kg<!-- oui? --> ? Vers <b>10</b>:30, M<sup>me</sup> Roux dit <b>non</b><i>!</i>"
  expect in_html(html, french())
    == "<B>10~</B>kg<!-- oui? -->^? Vers <b>10</b>:30, M<sup>me</sup>~Roux dit <b>non</b>^<i>!</i>"
}

test "references are read, and stay as written" {
  html = "&laquo;D&eacute;j&agrave;&raquo; &amp; 10&nbsp;kg&nbsp;? &#224; Paris &zork; fin"
  expect in_html(html, french())
    == "&laquo;~D&eacute;j&agrave;~&raquo; &amp; 10&nbsp;kg^? &#224;~Paris &zork; fin"
}

test "markup that isn't inline acts as a line break" {
  start = `<!DOCTYPE html><style>a{b:c;}</style><li>10 </li><li>kg<br>? <pre>Oui ?</pre>`
    + `<script>if(a<b)x="</p>";</script>`
  expect in_html("{start}Non?", french()) == "{start}Non^?"
}

test "a gap with a line break is left alone, and no run crosses it" {
  gap = each("<br>", "&nbsp;<x-y>", " <b>\n</b>", "\t", "&#10;", "<textarea>a b</textarea>")
  expect in_html("10 kg{gap}10 kg", french(5)) == "10~kg{gap}10~kg"
  expect in_html("a{gap}?", everywhere(each(Spacing.all))) == "a{gap}?"
}

test "the limit and the list leave markup out, and count a reference as one character" {
  html = "<em>a</em> <b>caf&eacute;</b>"
  expect in_html(html, english(6)) == "<em>a</em>~<b>caf&eacute;</b>"
  expect in_html(html, english(5)) == "{html} [a|café too_long by short word at 10]"
  expect in_html("<i>a</i>&nbsp;<b>10</b> kg", english(6))
    == "<i>a</i> <b>10</b>~kg [a|10 too_long by short word at 8]"
}

test "a listed bond's position is that of its gap's first space in the new HTML" {
  expect in_html("à <b>oui</b><i>?", french(3))
    == "à <b>oui</b> <i>? [à|oui too_long by short word at 2]"
      + " [oui|? too_long by high punctuation at 13]"
  expect in_html("x , a<!-- --><b>&#32;y<<i>z", english(2))
    == "x, a<!-- --><b>&#32;y<<i>z [a|y<z too_long by short word at 15]"
}

test "an unknown reference is one symbol" {
  symbol = each("&zork;", "&#xD800;")
  expect in_html("a{symbol}b", everywhere(:narrow)) == "a^{symbol}^b"
  expect in_html("a.fr/{symbol}b", everywhere(:narrow)) == "a.fr/{symbol}b"
  expect in_html("a {symbol}", english(3)) == "a~{symbol}"
  expect in_html("a {symbol}", english(2)) == "a {symbol} [a|{symbol} too_long by short word at 1]"
}

test "a new space replaces the gap's first, and the others go" {
  expect in_html("10<b>&thinsp; <i>&nbsp;kg", french()) == "10<b>~<i>kg"
  expect in_html("10&nbsp;&nbsp;kg", french()) == "10~kg"
  expect in_html("a&#32;<b>&emsp;,", french()) == "a<b>,"
}

test "an inserted space goes after the end tags that directly follow the left side" {
  expect in_html("oui</b></a><!-- --></i>?", french()) == "oui</b></a>^<!-- --></i>?"
  expect in_html("oui<b></b>?", french()) == "oui^<b></b>?"
}

test "words aren't run together across a tag" {
  expect in_html("use <b>.NET</b>", everywhere(:absent))
    == "use <b>.NET</b> [use|.NET would_merge by everywhere at 3]"
}

test "unfinished markup is left alone" {
  expect in_html(`Oui? 1 < 2? <a href="x>Non?`, french()) == `Oui^? 1 < 2^? <a href="x>Non?`
  expect in_html("Oui? <pre>Non?", french()) == "Oui^? <pre>Non?"
  expect in_html("", french()) == ""
}

test "a code element is one piece, and nothing in it changes" {
  expect in_html("use the <code>? a ,b</code> form ( <kbd>;</kbd> ) , a <code>x</code>", english())
    == "use the <code>? a ,b</code> form (<kbd>;</kbd>), a~<code>x</code>"
  expect in_html("a <samp>x , y", english()) == "a~<samp>x , y"
}

test "all the characters of a code element's text count toward the limit" {
  expect in_html("<code>a b</code>:", french(5)) == "<code>a b</code>~:"
  expect in_html("<code>a b</code>:", french(4))
    == "<code>a b</code> : [a b|: too_long by colon at 16]"

  code = "<kbd> <b>&lt;</b><br>&zork;e\u{301}\n</kbd>"
  expect in_html("a {code}", english(7)) == "a~{code}"
  expect in_html("a {code}", english(6))
    == "a {code} [a| <&zork;e\u{301}\n too_long by short word at 1]"
}

test "an empty code element is still a piece" {
  expect in_html("a<code></code><b><kbd></kbd></b>a", everywhere(:narrow))
    == "a^<code></code>^<b><kbd></kbd></b>^a"
}

test "only a rule for anything matches a code element" {
  pattern =
    each<Pattern>(:word, :capitalized, :short_word(9), :initial, :number, one_of("J 1 . J."))
  html = each(
    "- <code>J</code> -",
    "- <code>1</code> -",
    "- <code>J.</code> -",
    "- <code>J</code><code>.</code> -",
  )

  rule = Rule { name: "bond", spacing: :unbreakable, priority: 0 }
  rules: List<Rule> = [Rule { ..rule, left: pattern }, Rule { ..rule, right: pattern }]
  expect in_html(html, Profile { rules, limit: 30 }) == html
}

test "a code element is no part of an initial or an abbreviation" {
  html = each("J<code>.</code> Roux", "<code>J</code>. Roux", "<code>Dr</code>. Roux")
  expect in_html(html, english()) == html
}

test "a code element never merges with a neighbor, though its neighbors may with theirs" {
  expect in_html("a.fr/ <code>b</code> .NET 3 <kbd>,</kbd> 14", everywhere(:absent))
    == "a.fr/<code>b</code>.NET 3<kbd>,</kbd>14 [a.fr/b.NET|3,14 would_merge by everywhere at 23]"
  expect in_html("<code>a</code>: )", english())
    == "<code>a</code>: ) [a:|) would_merge by closing parenthesis at 15]"
}

test "a space stays if removing it would make markup or a reference" {
  html = "if x < !y or &amp ; then"
  expect in_html(html, english())
    == "{html} [<|!y would_merge by punctuation at 6] [&amp|; would_merge by punctuation at 17]"

  risky = each("< b", "</ b", "< ?", "< !--", "<&#32;!", "& zork;", "&#233 ;", "&# xE9;", "&#0 ;")
  result = respace_html(risky, everywhere(:absent))
  expect result.text == risky and result.given_up.map(bond => bond.reason) == [:would_merge]
}

test "spaces whose removals would together make a reference all stay" {
  expect marked(respace_html("( & amp ; & # 233 ; 1", everywhere(:absent)).text)
    == "(& amp ;& # 233 ;1"
}

test "a space goes if what's left is still text" {
  expect in_html("< 1 < <b>x &lt; b < &#98; ( &amp</b> ;", everywhere(:absent))
    == "<1<<b>x&lt;b<&#98;(&amp</b>;"
  expect in_html("< <code>b</code>", everywhere(:absent)) == "<<code>b</code>"

  // Here a space stays anyway, to keep two tokens apart, so the others can go.
  expect in_html("< / b", everywhere(:absent)) == "</ b [</|b would_merge by everywhere at 2]"
  expect in_html("& am p ;", everywhere(:absent))
    == "&am p; [&am|p; would_merge by everywhere at 3]"
}

test "the limit sees a space that had to stay" {
  expect in_html("a < !y", english(3)) == "a~< !y [<|!y would_merge by punctuation at 4]"
  expect in_html("a <&nbsp;!y", english(5))
    == "a <&nbsp;!y [a|< too_long by short word at 1] [<|!y would_merge by punctuation at 3]"
}

test "a wbr doesn't cut an address or a clock time" {
  start = "Voir https://example.org/<wbr>recherche?q=studio ou https:<WBR/>//example.org,"
  expect in_html("{start} à 10<wbr>:30!", french()) == "{start} à~10<wbr>:30^!"
}

test "a wbr doesn't end a run" {
  expect in_html("a big<wbr>gest", english(9)) == "a~big<wbr>gest"
  expect in_html("a big<wbr>gest", english(8))
    == "a big<wbr>gest [a|biggest too_long by short word at 1]"
}

test "the text of an option with no value is left alone, since a form sends it" {
  html = `<select><option>10 kg</option><option data-value="x">Oui?<option VALUE="n">Non?`
    + `<option title="a value=1">à 5 km</select> Fini?`
  expect in_html(html, french()) == html.replace("Non?", "Non^?").replace("Fini?", "Fini^?")
}

test "a code element cuts an address in two, and a template's code is respaced as text" {
  expect in_html("https://a.fr/<code>id</code>?x=1", french())
    == "https://a.fr/<code>id</code>^?x=1"
  expect in_html(`{{ a ? b : c }}`, french()) == `{{ a^? b~: c }}`
}

test "a CR LF in a code element counts as two characters if the code is all ASCII" {
  expect in_html("a <code>é\r\nb</code>", english(5)) == "a~<code>é\r\nb</code>"
  expect in_html("a <code>e\r\nb</code>", english(6)) == "a~<code>e\r\nb</code>"
  expect in_html("a <code>e\r\nb</code>", english(5))
    == "a <code>e\r\nb</code> [a|e\r\nb too_long by short word at 1]"
}

test "a footnote's number hides the unit that it touches" {
  expect in_html("10 kg<sup>1</sup>", english()) == "10 kg<sup>1</sup>"
}
