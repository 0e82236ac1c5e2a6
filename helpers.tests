// What the tests share: ways to show a result, generated profiles, and prose that's dense in the
// things that rules and tokens depend on. Fixed profiles are in test/support/profiles.stet.

import unicode
import ./nobreak {
  GivenUp, Pattern, Profile, Respaced, Rule, Spacing, one_of, respace, respace_html,
}

const spaces = " | | | | | | | | | |  |\u{a0}|\u{202f}|\u{2009}|\n|\t"
const words = "a|w|J|R|M|Smith|mot|kg|h|com|http|extraordinary|1|10|30|10:30|a.b/c?d"
const marks = ".|.|,|:|:|;|?|!|/|@|-|'|%|=|(|)|«|»|::|[|]:|[::1]:|~|\\|../|--|..."
const smileys = ":)|:-(|;)|!=|:-|;-"
const oddities = "e\u{301}|\u{301}|\u{ad}|🇫|👩|\u{200d}"

// Longer texts would only slow the tests down. test/large.stet has the long ones.
pub type Picks = List<u8> where it.size <= 200

pub fn picked(options: [Str], pick: Int) -> Text { options[pick % options.size] }

// Joins one of `pieces` for each pick. They have a | between them.
pub fn drawn_text(pieces: Str, picks: [u8]) -> Text {
  options = pieces.split('|').list()
  picks.map(pick => picked(options, pick)).join("")
}

pub fn prose(picks: [u8]) -> Text {
  drawn_text("{spaces}|{words}|{marks}|{smileys}|{oddities}", picks)
}

// This asks Unicode, and not the package.
pub fn is_space(c: Char) -> Bool { unicode.category(c) == :space_separator }

pub fn other_than_spaces(text: Str) -> List<Char> { text.chars.filter(c => not is_space(c)) }

// Shows an unbreakable space as ~ and a narrow one as ^.
pub fn marked(text: Str) -> Text { text.replace("\u{a0}", "~").replace("\u{202f}", "^") }

// These two return the call's result, once they've seen that a second pass changes nothing.
pub fn stable_plain(text: Str, profile: Profile) -> Respaced {
  result = respace(text, profile)
  expect respace(result.text, profile) == result
  result
}

pub fn stable_html(html: Str, profile: Profile) -> Respaced {
  result = respace_html(html, profile)
  expect respace_html(result.text, profile) == result
  result
}

// These two do the same, and return the marked text followed by any bonds that were given up.
pub fn in_plain(text: Str, profile: Profile) -> Text { described(stable_plain(text, profile)) }
pub fn in_html(html: Str, profile: Profile) -> Text { described(stable_html(html, profile)) }

fn described(result: Respaced) -> Text {
  var text = marked(result.text)
  for bond in result.given_up {
    text.add(" [{bond.left}|{bond.right} {bond.reason.name} by {bond.rule} at {bond.at}]")
  }

  text
}

// The characters that the rules don't see. They're listed here by hand, apart from the package's
// set.
pub const invisibles =
  "\u{ad}\u{61c}\u{200b}\u{200e}\u{200f}\u{202a}\u{202c}\u{202e}\u{2060}\u{2066}\u{2069}\u{feff}"

pub fn is_invisible(c: Char) -> Bool { invisibles.chars.has(c) }

pub fn cleaned(text: Str) -> Text { Text.from_chars(text.chars.filter(c => not is_invisible(c))) }

// What a reader sees of a result.
pub fn cleaned_result(result: Respaced) -> Respaced {
  Respaced {
    text: cleaned(result.text),
    given_up: result.given_up.map(bond => GivenUp {
      ..bond,
      at: cleaned(result.text[..bond.at]).size,
      left: cleaned(bond.left),
      right: cleaned(bond.right),
    }),
  }
}

// A rule to generate. Its few priorities make ties common.
pub data DrawnRule { left: u8, right: u8, spacing: Spacing, priority: u8, inserts: Bool }

const drawn_patterns: List<Pattern> = [
  :anything,
  :anything,
  :anything,
  :word,
  :capitalized,
  :short_word(1),
  :initial,
  :number,
  one_of(". , : /"),
  one_of("? ! ; ( ) « »"),
  one_of("kg h % M. ?!"),
]

fn drawn_rules(drawn: [DrawnRule]) -> List<Rule> {
  List.filled_by(drawn.size, at => Rule {
    name: "{at}",
    left: drawn_patterns[Int(drawn[at].left) % drawn_patterns.size],
    right: drawn_patterns[Int(drawn[at].right) % drawn_patterns.size],
    spacing: drawn[at].spacing,
    priority: Int(drawn[at].priority) % 4,
    inserts: drawn[at].inserts,
  })
}

pub type DrawnRules = List<DrawnRule> where it.size <= 16
pub data DrawnProfile { rules: DrawnRules, limit: u8 }

pub fn DrawnProfile.profile(self) -> Profile {
  Profile { rules: drawn_rules(@rules), limit: Int(@limit) % 40 }
}
