fn ends_with(pattern: Pattern, text: Str) -> Bool {
  pattern.matches(:left, tokens.split(text).tokens)
}

fn starts_with(pattern: Pattern, text: Str) -> Bool {
  pattern.matches(:right, tokens.split(text).tokens)
}

test "a pattern looks at the token that's next to the gap" {
  expect ends_with(:number, "about 10") and not starts_with(:number, "about 10")
  expect starts_with(:word, "about 10") and not ends_with(:word, "about 10")
  expect ends_with(:anything, "?") and not ends_with(:anything, "")
}

test "a clock time isn't a number" { expect not ends_with(:number, each("10:30", "10h30")) }

test "capitals are known in any alphabet" {
  expect starts_with(:capitalized, each("Smith", "Écu", "Пушкин"))
  expect not starts_with(:capitalized, each("smith", "écu", "10", "«"))
}

test "a short word is a whole word" {
  expect ends_with(:short_word(2), each("a", "of", "(z", "a\u{300}s"))
  expect not ends_with(:short_word(2), each("the", "it's", "e-a", "example.com/a", "1", ","))
}

test "an initial is a lone capital and a period" {
  initial = each("J.", "É.", "E\u{301}.", "J.R.R.", "J.-P.")
  expect ends_with(:initial, "by {initial}") and starts_with(:initial, "{initial} Smith")
  expect not ends_with(:initial, each("J", "j.", "USA.", "end.", "1.", ".", "J,", "type-A."))
}

type Hyphen = plain | typographic | no_break

// One of an initial's capitals, and what joins it to the one before.
data Capital { letter: u8, hyphen: Hyphen, follows_period: Bool }
type Capitals = List<Capital> where it.size <= 4

fn Hyphen.text(self) -> Str { ["-", "\u{2010}", "\u{2011}"][Int(self)] }

fn Capital.text(self) -> Str { ["J", "É", "E\u{301}", "Ж"][Int(@letter) % 4] }

test "any capitals that are joined by hyphens are an initial" (first: Capital, rest: Capitals) {
  var initial = "{each("", "d'", "Qu’")}{first.text()}"
  for capital in rest {
    if capital.follows_period { initial.add(".") }
    initial.add("{capital.hyphen.text()}{capital.text()}")
  }

  expect ends_with(:initial, "by {initial}.") and starts_with(:initial, "{initial}. Smith")
  expect not ends_with(:initial, initial)
}

test "a hyphenated word is no initial if any part of it isn't a lone capital" (
  before: Capitals,
  after: Capitals,
) {
  var word = copy each("", "d'")
  for capital in before { word.add("{capital.text()}{capital.hyphen.text()}") }

  word.add(each("type", "US", "Jo", "j", "2", "A4", "A/B"))
  for capital in after { word.add("{capital.hyphen.text()}{capital.text()}") }

  expect not ends_with(:initial, "{word}.") and not starts_with(:initial, "{word}.")
}

test "a list has words, marks and abbreviations" {
  list = Pattern.listed(Phrases("kg % Dr. °C à"))
  phrase = each("kg", "%", "Dr.", "°C", "à", "a\u{300}")
  expect ends_with(list, "x {phrase}") and starts_with(list, "{phrase} x")
  expect not ends_with(list, each("KG", "kgs", "k g", "Dr", ".", "C", "a"))
}

test "a listed word matches when only some of its accents are composed" {
  expect ends_with(:listed(Phrases("Vi\u{1ec7}t")), "Vi\u{ea}\u{323}t")
}

// The ways to encode one character, which Unicode says are all the same text.
const spellings: List<List<Text>> = [
  ["\u{e9}", "e\u{301}"],
  ["\u{1ec7}", "\u{ea}\u{323}", "\u{1eb9}\u{302}", "e\u{323}\u{302}", "e\u{302}\u{323}"],
  ["\u{c5}", "A\u{30a}", "\u{212b}"],
  ["K", "\u{212a}"],
  ["\u{ac01}", "\u{ac00}\u{11a8}", "\u{1100}\u{1161}\u{11a8}"],
  ["°"],
]

fn spelled(characters: [u8], ways: [u8; 3]) -> Text {
  List
    .filled_by(characters.size, at => {
      options = spellings[Int(characters[at]) % spellings.size]
      copy options[Int(ways[at]) % options.size]
    })
    .join("")
}

test "a phrase matches however it's encoded, in the list and in the text" (
  characters: [u8; 3],
  in_list: [u8; 3],
  in_text: [u8; 3],
) {
  period = each("", ".")
  list = Pattern.listed(Phrases(spelled(characters, in_list) + period))
  text = spelled(characters, in_text) + period
  expect ends_with(list, text) and starts_with(list, text)
}

test "an empty list matches nothing" { expect not ends_with(:listed(Phrases(each("", " "))), "a") }
