import unicode
import ./helpers { prose, visible }

fn unit(spacing: Spacing = :unbreakable, priority: Int = 0, inserts: Bool = false) -> Rule {
  Rule { name: "unit", left: :number, right: one_of("kg"), spacing, priority, inserts }
}

fn everywhere(spacing: Spacing, priority: Int = 0) -> Rule {
  Rule { name: "everywhere", spacing, priority, inserts: true }
}

fn shown(text: Str, take list: List<Rule>) -> Text {
  visible(respace(text, Profile { rules: list }).text)
}

test "a rule replaces whatever spaces its gap had" {
  text = "10{each(" ", "   ", "\u{a0}", "\u{202f}", " \u{2009}")}kg"
  expect shown(text, [unit(:ordinary)]) == "10 kg"
  expect shown(text, [unit(:narrow)]) == "10^kg"
  expect shown(text, [unit(:unbreakable)]) == "10~kg"
}

test "only a rule that inserts adds a space" {
  expect shown("10kg", [unit()]) == "10kg"
  expect shown("10kg", [unit(inserts: true)]) == "10~kg"
}

test "a gap that no rule matches is left as it was" {
  expect shown("a  b\u{a0}c,10 kg", [unit()]) == "a  b~c,10~kg"
}

test "line breaks, tabs and the ends of the text are left alone" {
  text = each("", "  ", " a ", "a\nb", "a \r\n b", "a\tb", "a\u{2028}b")
  expect shown(text, [everywhere(each(Spacing.all))]) == text
}

test "no rule reaches into a clock time or an address" {
  expect shown("(10:30,ann@a.fr) http://a.fr/?b=c!", [everywhere(:narrow)])
    == "(^10:30^,^ann@a.fr^)^http://a.fr/?b=c^!"
}

test "the higher priority wins, wherever it's listed" {
  expect shown("10 kg", [unit(:narrow, 2), unit(:unbreakable, 1)]) == "10^kg"
  expect shown("10 kg", [unit(:narrow, -2), unit(:unbreakable, -1)]) == "10~kg"
  expect shown("10 kg", [unit(:narrow, 1), unit(:ordinary, 2)]) == "10 kg"
  expect shown("10kg", [everywhere(:narrow, 1), unit(:unbreakable, 2)]) == "10kg"
}

test "of equal priorities, the first rule wins" {
  expect shown("10 kg", [unit(:narrow), unit(:unbreakable)]) == "10^kg"
}

test "an absent space is removed" {
  expect shown("10 \u{a0}kg", [unit(:absent)]) == "10kg"
  expect shown("( yes ) !", [everywhere(:absent)]) == "(yes)!"
}

test "a space stays if removing it would make another word, number, time or address" {
  text = each("two  words", "1 000", "3 ,14", "10 : 30", "use .NET", "a.fr/b ?c", "e \u{301}")
  expect shown(text, [everywhere(:absent)]) == text
}

test "a space that had to stay is listed" {
  rule = Rule { name: "period", right: one_of("."), spacing: :absent, priority: 0 }
  result = respace("Café . Use .NET .", Profile { rules: [rule] })
  expect result.text == "Café. Use .NET."
  expect result.given_up
    == [GivenUp { at: 10, left: "Use", right: ".", rule: "period", reason: :would_merge }]
}

test "keeping one space doesn't let the next removal merge two tokens" {
  expect shown("🇫 🇫 🇫", [everywhere(:absent)]) == "🇫 🇫 🇫"
}

// A rule to generate. Its few priorities make ties common.
data DrawnRule { left: u8, right: u8, spacing: Spacing, priority: u8, inserts: Bool }

const drawn_patterns: List<Pattern> = [
  :anything,
  :anything,
  :anything,
  :word,
  :capitalized,
  :short_word(1),
  :initial,
  :number,
  one_of(". , : /"),
  one_of("? ! ; ( ) « »"),
  one_of("kg h % M. ?!"),
]

fn drawn_rules(drawn: [DrawnRule]) -> List<Rule> {
  List.filled_by(drawn.size, at => Rule {
    name: "{at}",
    left: drawn_patterns[Int(drawn[at].left) % drawn_patterns.size],
    right: drawn_patterns[Int(drawn[at].right) % drawn_patterns.size],
    spacing: drawn[at].spacing,
    priority: Int(drawn[at].priority) % 4,
    inserts: drawn[at].inserts,
  })
}

fn without_spaces(text: Str) -> List<Char> {
  text.char_list().filter(c => unicode.category(c) != :space_separator)
}

test "only spacing changes" (picks: List<u8>, noise: Text, drawn: List<DrawnRule>) {
  text = prose(picks) + noise
  result = respace(text, Profile { rules: drawn_rules(drawn) })
  expect without_spaces(result.text) == without_spaces(text)
  expect tokens.texts(result.text) == tokens.texts(text)
}

test "a second pass changes nothing" (picks: List<u8>, noise: Text, drawn: List<DrawnRule>) {
  profile = Profile { rules: drawn_rules(drawn) }
  first = respace(prose(picks) + noise, profile)
  expect respace(first.text, profile) == first
}

test "clock times and addresses come out as they went in" (
  before: List<u8>,
  after: List<u8>,
  drawn: List<DrawnRule>,
) {
  kept = each("23:59:01", "https://example.org/a?b=c;d!e", "ann.lee@example.org")
  text = "{prose(before)} {kept} {prose(after)}"
  expect respace(text, Profile { rules: drawn_rules(drawn) }).text.contains(kept)
}
