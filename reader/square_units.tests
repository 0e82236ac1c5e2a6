fn read_unit(text: Str) -> Unit {
  var unit = before_unit
  for c in text.chars { unit = unit.after(c) }

  unit
}

test "of all texts of up to four of their characters, just the square and cubic units are read" {
  var texts: List<Text> = [""], found = List<Text>()
  for _ in 0..4 {
    texts = texts.flat_map(text => "cdfikmst/²³234".char_list().map(c => "{text}{c}"))
    found.append(texts.filter(text => read_unit(text) == :with_exponent))
  }

  expected = ["mm", "cm", "dm", "m", "km", "ft", "mi", "m/s"].flat_map(
    unit => "²³23".char_list().map(exponent => "{unit}{exponent}")
  )
  expect found.sorted() == expected.sorted()
}
