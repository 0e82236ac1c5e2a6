// Direction marks, word joiners, zero-width spaces and soft hyphens, which the rules don't see. A ~
// is an unbreakable space, and a ^ is a narrow one.

import nobreak { GivenUp, Profile, Respaced, Rule, one_of, respace, respace_html }
import unicode
import nobreak/languages { english, french }
import ../helpers { DrawnProfile, Picks, prose, visible }

const references: List<(Text, Text)> = [
  ("&lrm;", "\u{200e}"),
  ("&rlm;", "\u{200f}"),
  ("&#8288;", "\u{2060}"),
  ("&#8203;", "\u{200b}"),
  ("&shy;", "\u{ad}"),
  ("&thinsp;", "\u{2009}"),
]

fn as_characters(html: Str) -> Text {
  var text = copy html
  for (reference, character) in references { text = text.replace(reference, character) }

  text
}

// Returns the new HTML. It also tries a second pass, and the plain call on the same characters.
fn shown(html: Str, profile: Profile) -> Text {
  result = respace_html(html, profile)
  expect result.given_up == [] and respace_html(result.text, profile) == result
  expect respace(as_characters(html), profile).text == as_characters(result.text)
  visible(result.text)
}

test "one beside a gap doesn't defeat its rule" {
  expect shown("Poids &rlm;: 454 g&lrm;", french()) == "Poids~&rlm;: 454~g&lrm;"
  expect shown("Oui&#8288;&thinsp;&#8288;?", french()) == "Oui&#8288;^&#8288;?"
  expect shown("( &lrm;yes&#8203; &rlm;, no )", english()) == "(&lrm;yes&#8203;&rlm;, no)"
}

fn chapters(word: Str, limit: Size) -> Profile {
  rule = Rule {
    name: "chapter",
    left: one_of(word),
    right: :number,
    spacing: :unbreakable,
    priority: 0,
  }

  Profile { rules: [rule], limit }
}

test "nor does one inside a word, and they count as no characters" {
  html = "Ka&shy;pi&shy;tel &lrm;5"
  listed = each("Kapitel", "Kapi\u{ad}tel")
  expect shown(html, chapters(listed, 9)) == "Ka&shy;pi&shy;tel~&lrm;5"

  result = respace_html(html, chapters(listed, 8))
  expect result.text == html
  expect result.given_up == [
    GivenUp {
      at: 17,
      left: "Ka\u{ad}pi\u{ad}tel",
      right: "\u{200e}5",
      rule: "chapter",
      reason: :too_long,
    },
  ]
}

const invisibles =
  "\u{ad}\u{61c}\u{200b}\u{200e}\u{200f}\u{202a}\u{202c}\u{202e}\u{2060}\u{2066}\u{2069}\u{feff}"

fn is_invisible(c: Char) -> Bool { invisibles.chars.has(c) }

fn cleaned(text: Str) -> Text { Text.from_chars(text.chars.filter(c => not is_invisible(c))) }

// Puts invisible characters at drawn places in `text`.
fn sprinkled(text: Str, places: [u8]) -> Text {
  options = invisibles.char_list()
  var pieces = text.chars.map(c => "{c}") + [""]
  for i, place in places {
    pieces[Int(place) % pieces.size].insert(0, "{options[i % options.size]}")
  }

  pieces.join("")
}

// What a reader sees of a result.
fn as_seen(result: Respaced) -> Respaced {
  Respaced {
    text: cleaned(result.text),
    given_up: result.given_up.map(bond => GivenUp {
      ..bond,
      at: cleaned(result.text[..bond.at]).size,
      left: cleaned(bond.left),
      right: cleaned(bond.right),
    }),
  }
}

fn without_spaces(text: Str) -> List<Char> {
  text.chars.filter(c => unicode.category(c) != :space_separator)
}

test "wherever they are, a reader sees what the text gives without them" (
  picks: Picks,
  places: Picks,
  drawn: DrawnProfile,
) {
  clean = cleaned(prose(picks))
  text = sprinkled(clean, places)
  for profile in [drawn.profile(), french(8), english(8)] {
    result = respace(text, profile)
    expect as_seen(result) == respace(clean, profile)
    expect without_spaces(result.text) == without_spaces(text)
    expect respace(result.text, profile) == result
    expect respace_html(text, profile) == result
  }
}
