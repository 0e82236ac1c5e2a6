import ./helpers { prose, visible }

fn unit(spacing: Spacing = :unbreakable, priority: Int = 0, inserts: Bool = false) -> Rule {
  Rule { name: "unit", left: :number, right: one_of("kg"), spacing, priority, inserts }
}

fn everywhere(spacing: Spacing, priority: Int = 0) -> Rule {
  Rule { name: "everywhere", spacing, priority, inserts: true }
}

fn shown(text: Str, take list: List<Rule>) -> Text {
  visible(respace(text, Profile { rules: list }).text)
}

test "a rule replaces whatever spaces its gap had" {
  text = "10{each(" ", "   ", "\u{a0}", "\u{202f}", " \u{2009}")}kg"
  expect shown(text, [unit(:ordinary)]) == "10 kg"
  expect shown(text, [unit(:narrow)]) == "10^kg"
  expect shown(text, [unit(:unbreakable)]) == "10~kg"
}

test "only a rule that inserts adds a space" {
  expect shown("10kg", [unit()]) == "10kg"
  expect shown("10kg", [unit(inserts: true)]) == "10~kg"
}

test "a gap that no rule matches is left as it was" {
  expect shown("a  b\u{a0}c,10 kg", [unit()]) == "a  b~c,10~kg"
}

test "line breaks, tabs and the ends of the text are left alone" {
  text = each("", "  ", " a ", "a\nb", "a \r\n b", "a\tb", "a\u{2028}b")
  expect shown(text, [everywhere(each(Spacing.all))]) == text
}

test "no rule reaches into a clock time or an address" {
  expect shown("(10:30,ann@a.fr) http://a.fr/?b=c!", [everywhere(:narrow)])
    == "(^10:30^,^ann@a.fr^)^http://a.fr/?b=c^!"
}

test "the higher priority wins, wherever it's listed" {
  expect shown("10 kg", [unit(:narrow, 2), unit(:unbreakable, 1)]) == "10^kg"
  expect shown("10 kg", [unit(:narrow, -2), unit(:unbreakable, -1)]) == "10~kg"
  expect shown("10 kg", [unit(:narrow, 1), unit(:ordinary, 2)]) == "10 kg"
  expect shown("10kg", [everywhere(:narrow, 1), unit(:unbreakable, 2)]) == "10kg"
}

test "of equal priorities, the first rule wins" {
  expect shown("10 kg", [unit(:narrow), unit(:unbreakable)]) == "10^kg"
}
