// Direction marks, word joiners, zero-width spaces and soft hyphens, which the rules don't see. A ~
// is an unbreakable space, and a ^ is a narrow one.

import nobreak { GivenUp, Profile, Rule, one_of, respace, respace_html }
import nobreak/languages { english, french }
import ../helpers { visible }

const references: List<(Text, Text)> = [
  ("&lrm;", "\u{200e}"),
  ("&rlm;", "\u{200f}"),
  ("&#8288;", "\u{2060}"),
  ("&#8203;", "\u{200b}"),
  ("&shy;", "\u{ad}"),
  ("&thinsp;", "\u{2009}"),
]

fn as_characters(html: Str) -> Text {
  var text = copy html
  for (reference, character) in references { text = text.replace(reference, character) }

  text
}

// Returns the new HTML. It also tries a second pass, and the plain call on the same characters.
fn shown(html: Str, profile: Profile) -> Text {
  result = respace_html(html, profile)
  expect result.given_up == [] and respace_html(result.text, profile) == result
  expect respace(as_characters(html), profile).text == as_characters(result.text)
  visible(result.text)
}

test "one beside a gap doesn't defeat its rule" {
  expect shown("Poids &rlm;: 454 g&lrm;", french()) == "Poids~&rlm;: 454~g&lrm;"
  expect shown("Oui&#8288;&thinsp;&#8288;?", french()) == "Oui&#8288;^&#8288;?"
  expect shown("( &lrm;yes&#8203; &rlm;, no )", english()) == "(&lrm;yes&#8203;&rlm;, no)"
}

fn chapters(word: Str, limit: Size) -> Profile {
  rule = Rule {
    name: "chapter",
    left: one_of(word),
    right: :number,
    spacing: :unbreakable,
    priority: 0,
  }

  Profile { rules: [rule], limit }
}

test "nor does one inside a word, and they count as no characters" {
  html = "Ka&shy;pi&shy;tel &lrm;5"
  listed = each("Kapitel", "Kapi\u{ad}tel")
  expect shown(html, chapters(listed, 9)) == "Ka&shy;pi&shy;tel~&lrm;5"

  result = respace_html(html, chapters(listed, 8))
  expect result.text == html
  expect result.given_up == [
    GivenUp {
      at: 17,
      left: "Ka\u{ad}pi\u{ad}tel",
      right: "\u{200e}5",
      rule: "chapter",
      reason: :too_long,
    },
  ]
}
