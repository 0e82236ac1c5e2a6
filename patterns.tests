fn ends_with(pattern: Pattern, text: Str) -> Bool {
  pattern.matches(:left, tokens.split(text).tokens)
}

fn starts_with(pattern: Pattern, text: Str) -> Bool {
  pattern.matches(:right, tokens.split(text).tokens)
}

test "a pattern looks at the token that's next to the gap" {
  expect ends_with(:number, "about 10") and not starts_with(:number, "about 10")
  expect starts_with(:word, "about 10") and not ends_with(:word, "about 10")
  expect ends_with(:anything, "?") and not ends_with(:anything, "")
}

test "a clock time isn't a number" { expect not ends_with(:number, each("10:30", "10h30")) }

test "capitals are known in any alphabet" {
  expect starts_with(:capitalized, each("Smith", "Écu", "Пушкин"))
  expect not starts_with(:capitalized, each("smith", "écu", "10", "«"))
}

test "a short word is a whole word" {
  expect ends_with(:short_word(2), each("a", "of", "(z", "a\u{300}s"))
  expect not ends_with(:short_word(2), each("the", "it's", "e-a", "example.com/a", "1", ","))
}

test "an initial is a lone capital and a period" {
  initial = each("J.", "É.", "E\u{301}.", "J.R.R.", "J.-P.")
  expect ends_with(:initial, "by {initial}") and starts_with(:initial, "{initial} Smith")
  expect not ends_with(:initial, each("J", "j.", "USA.", "end.", "1.", ".", "J,", "type-A."))
}

test "a list has words, marks and abbreviations" {
  list = Pattern.listed(Phrases("kg % Dr. °C à"))
  phrase = each("kg", "%", "Dr.", "°C", "à", "a\u{300}")
  expect ends_with(list, "x {phrase}") and starts_with(list, "{phrase} x")
  expect not ends_with(list, each("KG", "kgs", "k g", "Dr", ".", "C", "a"))
}

test "a listed word matches when only some of its accents are composed" {
  expect ends_with(:listed(Phrases("Vi\u{1ec7}t")), "Vi\u{ea}\u{323}t")
}

test "an empty list matches nothing" { expect not ends_with(:listed(Phrases(each("", " "))), "a") }
