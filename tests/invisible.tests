// Direction marks, word joiners, zero-width spaces and soft hyphens, which the rules don't see. A ~
// is an unbreakable space, and a ^ is a narrow one.

import nobreak { GivenUp, Profile, Rule, one_of, respace, respace_html }
import unicode
import nobreak/languages { english, french }
import ../helpers {
  DrawnProfile, Picks, cleaned, cleaned_result, in_html, invisibles, marked, other_than_spaces,
  prose, stable_html, stable_plain,
}

const references: List<(Text, Text)> = [
  ("&lrm;", "\u{200e}"),
  ("&rlm;", "\u{200f}"),
  ("&#8288;", "\u{2060}"),
  ("&#8203;", "\u{200b}"),
  ("&shy;", "\u{ad}"),
  ("&thinsp;", "\u{2009}"),
]

fn as_characters(html: Str) -> Text {
  var text = copy html
  for (reference, character) in references { text = text.replace(reference, character) }

  text
}

// Returns the marked HTML, once it has seen that nothing is listed, and that the plain call gives
// the same characters the same spaces.
fn in_both_calls(html: Str, profile: Profile) -> Text {
  result = stable_html(html, profile)
  expect result.given_up == []
  plain = stable_plain(as_characters(html), profile)
  expect plain.text == as_characters(result.text) and plain.given_up == []
  marked(result.text)
}

test "an invisible character beside a gap doesn't defeat its rule" {
  expect in_both_calls("Poids &rlm;: 454 g&lrm;", french()) == "Poids~&rlm;: 454~g&lrm;"
  expect in_both_calls("Oui&#8288;&thinsp;&#8288;?", french()) == "Oui&#8288;^&#8288;?"
  expect in_both_calls("( &lrm;yes&#8203; &rlm;, no )", english()) == "(&lrm;yes&#8203;&rlm;, no)"
}

test "an added space goes before invisible characters only if a word or a number follows" {
  expect in_both_calls("«&rlm;Oui&lrm;»&lrm;?", french()) == "«~&rlm;Oui&lrm;~»&lrm;^?"
  expect marked(respace_html("<b>Oui</b><i>&lrm;</i><u>?", french()).text)
    == "<b>Oui</b><i>&lrm;</i>^<u>?"
}

test "an invisible character with a space on both sides is in one gap with them" {
  expect in_both_calls("10 &lrm; kg &#8203; ,", english()) == "10~&lrm;kg&#8203;,"
}

test "a listed bond's sides have the invisible characters that touch them" {
  text = "x \u{200e}a\u{200f} \u{ad} \u{2060}cat\u{200b} y"
  expect respace(text, english(4)).given_up == [
    GivenUp {
      at: 9,
      left: "\u{200e}a\u{200f}",
      right: "\u{ad}\u{2060}cat\u{200b}",
      rule: "short word",
      reason: :too_long,
    },
  ]
}

fn chapters(word: Str, limit: Size) -> Profile {
  rule = Rule {
    name: "chapter",
    left: one_of(word),
    right: :number,
    spacing: :unbreakable,
    priority: 0,
  }

  Profile { rules: [rule], limit }
}

test "invisible characters inside a word don't defeat its rule, or count toward the limit" {
  html = "Ka&shy;pi&shy;tel &lrm;5"
  listed = each("Kapitel", "Kapi\u{ad}tel")
  expect in_both_calls(html, chapters(listed, 9)) == "Ka&shy;pi&shy;tel~&lrm;5"

  result = respace_html(html, chapters(listed, 8))
  expect result.text == html
  expect result.given_up == [
    GivenUp {
      at: 17,
      left: "Ka\u{ad}pi\u{ad}tel",
      right: "\u{200e}5",
      rule: "chapter",
      reason: :too_long,
    },
  ]
}

// Puts invisible characters at drawn places in `text`.
fn sprinkled(text: Str, places: [u8]) -> Text {
  options = invisibles.char_list()
  var pieces = text.chars.map(c => "{c}") + [""]
  for i, place in places {
    pieces[Int(place) % pieces.size].insert(0, "{options[i % options.size]}")
  }

  pieces.join("")
}

test "wherever invisible characters are, a reader sees what the text gives without them" (
  picks: Picks,
  places: Picks,
  drawn: DrawnProfile,
) {
  clean = cleaned(prose(picks))
  text = sprinkled(clean, places)
  for profile in [drawn.profile(), french(8), english(8)] {
    result = stable_plain(text, profile)
    expect cleaned_result(result) == respace(clean, profile)
    expect other_than_spaces(result.text) == other_than_spaces(text)
    expect respace_html(text, profile) == result
  }
}

test "direction embeddings, overrides and isolates are invisible" {
  mark = each("\u{202b}", "\u{202d}", "\u{2067}", "\u{2068}")
  expect in_both_calls("10 {mark}kg", english(5)) == "10~{mark}kg"
}

test "the rules see U+2062, though the limit doesn't count it" {
  expect in_both_calls("10 kg\u{2062}", english()) == "10 kg\u{2062}"
  expect in_both_calls("a b\u{2062}c", english(4)) == "a~b\u{2062}c"
}

test "a soft hyphen in a code element isn't counted, but is in a listed bond's side" {
  html = "a <code>x&shy;y</code>"
  expect in_html(html, english(4)) == "a~<code>x&shy;y</code>"
  expect in_html(html, english(3)) == "{html} [a|x\u{ad}y too_long by short word at 1]"
}
