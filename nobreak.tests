import unicode
import ./helpers {
  DrawnProfile, Picks, cleaned, cleaned_result, marked, other_than_spaces, prose, stable_plain,
}
import ./test/support/profiles { everywhere_rule }

fn unit(spacing: Spacing = :unbreakable, priority: Int = 0, inserts: Bool = false) -> Rule {
  Rule { name: "unit", left: :number, right: one_of("kg"), spacing, priority, inserts }
}

// Unlike `in_plain`, this leaves out what was given up.
fn text_by(text: Str, take list: List<Rule>, limit: Size = 100) -> Text {
  marked(stable_plain(text, Profile { rules: list, limit }).text)
}

test "a rule replaces whatever spaces its gap had" {
  text = "10{each(" ", "   ", "\u{a0}", "\u{202f}", " \u{2009}")}kg"
  expect text_by(text, [unit(:ordinary)]) == "10 kg"
  expect text_by(text, [unit(:narrow)]) == "10^kg"
  expect text_by(text, [unit(:unbreakable)]) == "10~kg"
}

test "only a rule that inserts adds a space" {
  expect text_by("10kg", [unit()]) == "10kg"
  expect text_by("10kg", [unit(inserts: true)]) == "10~kg"
}

test "an inserting rule that lists both ?! and ! parts them" {
  rule = Rule { name: "marks", right: one_of("?! !"), spacing: :narrow, priority: 0, inserts: true }
  expect text_by("Quoi?!", [rule]) == "Quoi^?^!"
}

test "a gap that no rule matches is left as it was" {
  expect text_by("a  b\u{a0}c,10 kg", [unit()]) == "a  b~c,10~kg"
}

test "line breaks, tabs and the ends of the text are left alone" {
  text = each("", "  ", " a ", "a\nb", "a \r\n b", "a\tb", "a\u{2028}b")
  expect text_by(text, [everywhere_rule(each(Spacing.all))]) == text
}

test "no rule reaches into a clock time or an address" {
  expect text_by("(10:30,ann@a.fr) http://a.fr/?b=c!", [everywhere_rule(:narrow)])
    == "(^10:30^,^ann@a.fr^)^http://a.fr/?b=c^!"
}

test "no rule cuts an underscore off the start of an address" {
  address = each("_ann@a.fr", "_build/a.txt", "__pycache__/")
  expect text_by(address, [everywhere_rule(:narrow)]) == address
}

test "the higher priority wins, wherever it's listed" {
  expect text_by("10 kg", [unit(:narrow, 2), unit(:unbreakable, 1)]) == "10^kg"
  expect text_by("10 kg", [unit(:narrow, -2), unit(:unbreakable, -1)]) == "10~kg"
  expect text_by("10 kg", [unit(:narrow, 1), unit(:ordinary, 2)]) == "10 kg"
  expect text_by("10kg", [everywhere_rule(:narrow, 1), unit(:unbreakable, 2)]) == "10kg"
}

test "of equal priorities, the first rule wins" {
  expect text_by("10 kg", [unit(:narrow), unit(:unbreakable)]) == "10^kg"
}

test "an absent space is removed" {
  expect text_by("10 \u{a0}kg", [unit(:absent)]) == "10kg"
  expect text_by("( yes ) !", [everywhere_rule(:absent)]) == "(yes)!"
}

test "a space stays if removing it would make another word, number, time or address" {
  text = each("two  words", "1 000", "3 ,14", "10 : 30", "use .NET", "a.fr/b ?c", "e \u{301}")
  expect text_by(text, [everywhere_rule(:absent)]) == text
}

test "Burmese words and Roman numerals are neither run together nor cut" {
  text = each("ကာ ကာ", "Louis ⅩⅣ")
  expect text_by(text, [everywhere_rule(each(:absent, :ordinary))]) == text
}

test "a space that had to stay is listed" {
  rule = Rule { name: "period", right: one_of("."), spacing: :absent, priority: 0 }
  result = respace("Café . Use .NET .", Profile { rules: [rule], limit: 100 })
  expect result.text == "Café. Use .NET."
  expect result.given_up
    == [GivenUp { at: 10, left: "Use", right: ".NET.", rule: "period", reason: :would_merge }]
}

test "keeping one space doesn't let the next removal merge two tokens" {
  expect text_by("🇫 🇫 🇫", [everywhere_rule(:absent)]) == "🇫 🇫 🇫"
}

test "the weakest bond of a long run is released, and listed" {
  short = Rule { name: "short", left: :short_word(2), spacing: :unbreakable, priority: 1 }
  list: List<Rule> = [short, unit(priority: 2)]
  expect text_by("a bag of 10 kg", list, limit: 8) == "a~bag of~10~kg"

  result = respace("a bag of 10 kg", Profile { rules: list, limit: 7 })
  expect marked(result.text) == "a~bag of 10~kg"
  expect result.given_up
    == [GivenUp { at: 9, left: "of", right: "10", rule: "short", reason: :too_long }]
}

test "a listed bond shows each side as far as the next space" {
  rule = Rule { name: "initial", left: :initial, spacing: :unbreakable, priority: 0 }
  result = respace("by (J. Smith), too", Profile { rules: [rule], limit: 5 })
  expect result.given_up.map(bond => "{bond.left}|{bond.right}") == ["(J.|Smith),"]
}

test "a released bond is an ordinary space, whatever the gap had before" {
  text = each("10kg", "10  kg", "10\u{a0}kg")
  expect text_by(text, [unit(each(:narrow, :unbreakable), inserts: true)], limit: 4) == "10 kg"
}

test "removing a space is a bond too" {
  expect text_by("10 kg", [unit(:absent)], limit: 4) == "10kg"
  expect text_by("10 kg", [unit(:absent)], limit: 3) == "10 kg"
}

test "what came glued stays glued, and counts toward the limit" {
  expect text_by("(a\u{a0}10 kg)", [unit()], limit: 9) == "(a~10~kg)"
  expect text_by("(a\u{a0}10 kg)", [unit()], limit: each(0, 8)) == "(a~10 kg)"
  expect text_by("10kg", [unit(:absent)], limit: 0) == "10kg"
}

test "the limit counts characters as a reader does" {
  expect text_by("e\u{301}té 🇫🇷", [everywhere_rule(:narrow)], limit: 5) == "e\u{301}té^🇫🇷"
  expect text_by("e\u{301}té 🇫🇷", [everywhere_rule(:narrow)], limit: 4) == "e\u{301}té 🇫🇷"
}

test "only spacing changes" (picks: Picks, noise: Text, drawn: DrawnProfile) {
  text = prose(picks) + noise
  result = respace(text, drawn.profile())
  expect other_than_spaces(result.text) == other_than_spaces(text)
  expect tokens.texts(cleaned(result.text)) == tokens.texts(cleaned(text))
}

fn stretches_of(text: Str, is_wanted: fn(Char) -> Bool) -> List<Text> {
  text.char_list()
    .split_where(c => not is_wanted(c))
    .filter_map(chars => if chars.is_empty() { none } else { chars.map(c => "{c}").join("") })
}

// Unlike the test above, this doesn't ask the package what a word is.
test "letters and digits are never run together or parted" (picks: Picks, drawn: DrawnProfile) {
  text = prose(picks)
  respaced = respace(text, drawn.profile()).text
  expect stretches_of(respaced, c => unicode.is_letter(c))
    == stretches_of(text, c => unicode.is_letter(c))
  expect stretches_of(respaced, c => c.is_digit()) == stretches_of(text, c => c.is_digit())
}

test "a second pass changes nothing" (picks: Picks, noise: Text, drawn: DrawnProfile) {
  profile = drawn.profile()
  first = respace(prose(picks) + noise, profile)
  expect respace(first.text, profile) == first
}

test "clock times and addresses come out as they went in" (
  before: Picks,
  after: Picks,
  drawn: DrawnProfile,
) {
  kept = each("23:59:01", "https://example.org/a?b=c;d!e", "ann.lee@example.org")
  text = "{prose(before)} {kept} {prose(after)}"
  expect respace(text, drawn.profile()).text.contains(kept)
}

// A gap of the respaced text, with the rule that should have won it.
data SeenGap { at: Size, before: Text, after: Text, rule: Rule? }

fn seen_gaps(text: Str, result: Respaced, profile: Profile) -> List<SeenGap> {
  clean = cleaned(text)
  before = tokens.split(clean)
  after = tokens.split(result.text)
  var seen = List<SeenGap>(), at = 0
  for i, token in after.tokens {
    space = before.spaces[i]
    matching = profile.rules.filter(rule => rule.matches(before.tokens[..i], before.tokens[i..]))
    var rule: Rule? = matching.sorted_by(each_rule => -each_rule.priority).first()
    if space.has('\n') or space.has('\t') { rule = none }
    if space.is_empty() and rule is some(top) and (not top.inserts or top.spacing == :absent) {
      rule = none
    }

    seen.push(SeenGap { at, before: space, after: after.spaces[i], rule })
    at += after.spaces[i].size + token.text.size
  }

  seen
}

test "each gap gets what its strongest rule asks for, or is listed" (
  picks: Picks,
  drawn: DrawnProfile,
) {
  text = prose(picks)
  result = cleaned_result(respace(text, drawn.profile()))
  var listed = List<(Size, Text)>()
  for gap in seen_gaps(text, result, drawn.profile()) {
    if gap.rule is some(rule) {
      if gap.after != rule.spacing.space { listed.push((gap.at, rule.name)) }
    } else {
      expect gap.after == gap.before
    }
  }

  expect result.given_up.map(bond => (bond.at, copy bond.rule)) == listed
}

// Measures what a line can't break within, on both sides of the byte `at`.
fn run_around(text: Str, at: Size) -> Int {
  (_, before) = unicode.split_suffix_where(text[..at], c => not can_break_at(c))
  (after, _) = unicode.split_prefix_where(text[at..], c => not can_break_at(c))
  run = unicode.trim(before + after)
  parts = tokens.split(run)
  parts.spaces.sum(space => space.char_count())
    + parts.tokens.sum(token => tokens.length(token.text))
}

fn can_break_at(c: Char) -> Bool { c is ' ' | '\u{2009}' | '\n' | '\t' }

test "no bond is in a run that's too long" (picks: Picks, drawn: DrawnProfile) {
  text = prose(picks)
  profile = drawn.profile()
  result = cleaned_result(respace(text, profile))
  for gap in seen_gaps(text, result, profile) {
    if gap.rule is some(rule) and rule.spacing != :ordinary and gap.after == rule.spacing.space {
      expect run_around(result.text, gap.at) <= profile.limit
    }
  }
}

test "each released bond would have made a run too long" (picks: Picks, drawn: DrawnProfile) {
  profile = drawn.profile()
  result = cleaned_result(respace(prose(picks), profile))
  for bond in result.given_up.filter(bond => bond.reason == :too_long) {
    rule = profile.rules.first_where(rule => rule.name == bond.rule) else panic("no such rule")
    glued = "{result.text[..bond.at]}{rule.spacing.space}{result.text[bond.at + 1..]}"
    expect run_around(glued, bond.at) > profile.limit
  }
}

test "a second pass changes nothing, in every text of up to five awkward characters" {
  set_time_limit(120s)
  profile = Profile {
    rules: [
      everywhere_rule(:absent),
      Rule { ..everywhere_rule(:narrow, 1), right: one_of(each(":", "a")) },
    ],
    limit: each(3, 100),
  }

  var texts: List<Text> = [""]
  for _ in 0..5 {
    texts = texts.flat_map(text => " a1.:,/?".char_list().map(c => "{text}{c}"))
    for text in texts {
      first = respace(text, profile)
      expect respace(first.text, profile) == first
    }
  }
}
