// The smileys and "!=", each of which is one mark. The package isn't asked what a mark is.

import nobreak { Pattern, Profile, Rule, one_of, respace }
import unicode
import ../helpers { DrawnProfile, Picks, marked, picked, prose, stable_plain }
import ../test/support/profiles { all_languages, everywhere }

const seven: List<Text> = [":)", ":(", ";)", ":-)", ":-(", ";-)", "!="]

// Cuts a text of punctuation into the seven, rows of hyphens, and the single characters that are
// left.
fn marks_of(text: Str) -> List<Text> {
  var marks = List<Text>(), rest = text.trim_start()
  while not rest.is_empty() {
    size = seven.first_where(mark => rest.starts_with(mark))?.size else max(rest.skip(0, "-"), 1)
    marks.push(rest[..size])
    rest = rest[size..].trim_start()
  }

  marks
}

test "in any four of :;-()!=, just smileys, != and rows are whole, and none is ever made" {
  var texts: List<Text> = [""]
  for _ in 0..4 {
    texts = texts.flat_map(text => ":;-()!=".char_list().map(c => "{text}{c}"))

    // "::" is an address.
    for text in texts.filter(text => not text.contains("::")) {
      expect respace(text, everywhere(:ordinary)).text == marks_of(text).join(" ")

      apart = text.char_list().map(c => "{c}").join(" ")
      closed = respace(apart, everywhere(:absent))
      expect marks_of(closed.text) == marks_of(apart)
      expect closed.given_up.count(bond => bond.reason == :would_merge) == closed.text.count(" ")
    }
  }
}

test "smileys and != come out whole under any rules" (
  before: Picks,
  after: Picks,
  drawn: DrawnProfile,
) {
  for mark in seven {
    // The prose has no §, so these show that it's this copy of the mark that's found.
    text = "{prose(before)} § {mark} § {prose(after)}"
    expect respace(text, drawn.profile()).text.split_text("§").list()[1].contains(mark)
  }
}

const words: List<Text> = ["sad", "Non", "a", "y", "I", "à", "kg", "h", "10", "10:30", "a.fr/b"]
const languages = all_languages()

test "no language removes the space between a smiley or != and a word" (
  before: Picks,
  picks: [u8; 2],
  after: Picks,
) {
  left = picked(words, picks[0])
  right = picked(words, picks[1])
  for mark in seven {
    text = "{prose(before)} § {left} {mark} {right} § {prose(after)}"
    for profile in languages {
      result = stable_plain(text, profile)
      expect unicode.words(result.text.split_text("§").list()[1]).join(" ")
        == "{left} {mark} {right}"
    }
  }
}

test "no language puts a space between a smiley or != and a word that it touches" {
  text = "{each("super", "10", "10:30")}{each(seven)}{each("", "voir", "2")}"
  for profile in languages { expect respace(text, profile).text == text }
}

// Shows the text under a rule for the pattern before a gap, and another for it after a gap.
fn bonded_around(pattern: Pattern, text: Str) -> Text {
  rule = Rule { name: "around", spacing: :unbreakable, priority: 0, inserts: true }
  rules: List<Rule> = [Rule { ..rule, left: pattern }, Rule { ..rule, right: pattern }]
  marked(respace(text, Profile { rules, limit: 100 }).text)
}

test "a rule matches a smiley or != if it lists it or takes anything, and not for a part of it" {
  mark = each(seven)
  text = "fine {mark} ok"
  others = seven.filter(other => other != mark).join(" ")
  expect bonded_around(one_of(": ; ! ( ) - = :- ;- -) -( {others}"), text) == text
  expect bonded_around(each(one_of(mark), :anything), text) == "fine~{mark}~ok"
}

test "a smiley or != counts toward the limit with all its characters" {
  mark = each(seven)
  rules: List<Rule> = [
    Rule { name: "mark", right: one_of(mark), spacing: :unbreakable, priority: 0 },
  ]
  text = "fine {mark} ok"

  fitting = respace(text, Profile { rules, limit: 5 + mark.size })
  expect marked(fitting.text) == "fine~{mark} ok" and fitting.given_up == []

  too_long = respace(text, Profile { rules, limit: 4 + mark.size })
  expect too_long.text == text
  expect too_long.given_up
    == [nobreak.GivenUp { at: 4, left: "fine", right: mark, rule: "mark", reason: :too_long }]
}

test "what's inside an address stays part of it, and a smiley after it doesn't" {
  mark = each(seven)
  expect respace("https://a.fr/b{mark}c", everywhere(:ordinary)).text == "https://a.fr/b{mark}c"

  // An address can end with "=".
  gap = if mark == "!=" { "" } else { " " }
  address = each("https://a.fr/b", "ann@a.fr", "10.0.0.1", "fe80::1", "~/a")
  expect respace(address + mark, everywhere(:ordinary)).text == "{address}{gap}{mark}"
}

test "a colon at the end of an address doesn't begin a smiley" {
  expect respace("(2001:db8::) a.fr/(b:)", everywhere(:ordinary)).text == "( 2001:db8:: ) a.fr/(b:)"
}
