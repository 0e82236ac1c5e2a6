// Generated profiles, and prose that's dense in the things that rules and tokens depend on.

import ./nobreak { Pattern, Profile, Rule, Spacing, one_of }

const spaces = " | | | | | | | | | |  |\u{a0}|\u{202f}|\u{2009}|\n|\t"
const words = "a|w|J|R|M|Smith|mot|kg|h|com|http|extraordinary|1|10|30|10:30|a.b/c?d"
const marks = ".|.|,|:|:|;|?|!|/|@|-|'|%|=|(|)|«|»|::|[|]:|[::1]:|~|\\|../|--|..."
const smileys = ":)|:-(|;)|!=|:-|;-"
const oddities = "e\u{301}|\u{301}|\u{ad}|🇫|👩|\u{200d}"

const fragments: List<Text> =
  "{spaces}|{words}|{marks}|{smileys}|{oddities}".split('|').map(s => copy s)

// Longer texts would only slow the tests down. test/large.stet has the long ones.
pub type Picks = List<u8> where it.size <= 200

pub fn prose(picks: [u8]) -> Text {
  picks.map(pick => copy fragments[Int(pick) % fragments.size]).join("")
}

// Shows an unbreakable space as ~ and a narrow one as ^.
pub fn visible(text: Str) -> Text { text.replace("\u{a0}", "~").replace("\u{202f}", "^") }

// A rule to generate. Its few priorities make ties common.
pub data DrawnRule { left: u8, right: u8, spacing: Spacing, priority: u8, inserts: Bool }

const drawn_patterns: List<Pattern> = [
  :anything,
  :anything,
  :anything,
  :word,
  :capitalized,
  :short_word(1),
  :initial,
  :number,
  one_of(". , : /"),
  one_of("? ! ; ( ) « »"),
  one_of("kg h % M. ?!"),
]

fn drawn_rules(drawn: [DrawnRule]) -> List<Rule> {
  List.filled_by(drawn.size, at => Rule {
    name: "{at}",
    left: drawn_patterns[Int(drawn[at].left) % drawn_patterns.size],
    right: drawn_patterns[Int(drawn[at].right) % drawn_patterns.size],
    spacing: drawn[at].spacing,
    priority: Int(drawn[at].priority) % 4,
    inserts: drawn[at].inserts,
  })
}

pub type DrawnRules = List<DrawnRule> where it.size <= 16
pub data DrawnProfile { rules: DrawnRules, limit: u8 }

pub fn DrawnProfile.profile(self) -> Profile {
  Profile { rules: drawn_rules(@rules), limit: Int(@limit) % 40 }
}
