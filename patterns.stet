// What a rule looks for on one side of a gap.
//
// A pattern sees only tokens, and never the spaces between them. That's why a second pass picks
// the same rule for each gap as the first did.

import unicode
import ./invisibles { without_invisibles }
import ./tokens { Token, is_capitalized }

pub type Pattern =
  | anything
  | word              // It begins with a letter.
  | capitalized       // A word that begins with a capital.
  | short_word(Size)  // A word of at most this many characters.
  | initial           // Lone capitals and a period: "J.", "J-P.", or the end of "J.-P." or "d'A."
  | number            // Such as "10", "3,14" or "5-10", but not a clock time.
  | listed(Phrases)   // `one_of` makes this.

pub type Side = left | right

// Each phrase is kept as its tokens with a space between them, so "Dr." is "Dr .", and in NFC.
pub type Phrases { keys: Set<Text> = Set(), most_tokens: Size = 0 }

Phrases is Equal

// `list` has spaces between its phrases.
internal fn Phrases.new(list: Str) -> Phrases {
  var phrases = Phrases {}
  for phrase in unicode.words(without_invisibles(list)) {
    parts = tokens.texts(phrase)
    phrases.keys.add(unicode.nfc(parts.join(" ")))
    phrases.most_tokens = max(phrases.most_tokens, parts.size)
  }

  phrases
}

fn Phrases.has(self, key: Str) -> Bool {
  if key.is_ascii() { @keys.has(key) } else { @keys.has(unicode.nfc(key)) }
}

// `nearby` is all the tokens on that side of the gap, in the order of the text.
internal fn Pattern.matches(self, side: Side, nearby: [Token]) -> Bool {
  [token] = nearest(side, nearby, 1) else return false
  match self {
    :anything => true
    :word => token.kind == :word
    :capitalized => token.kind == :word and is_capitalized(token.text)
    :short_word(most) => token.kind == :word and tokens.length(token.text) <= most
    :initial => nearest(side, nearby, 2) is [letters, period] and is_initial(letters, period)
    :number => token.kind == :number
    :listed(phrases) => phrases.has_nearest(side, nearby)
  }
}

fn nearest(side: Side, nearby: [Token], count: Size) -> [Token] {
  match side {
    :left => nearby.last_items(count)
    :right => nearby.first_items(count)
  }
}

fn Phrases.has_nearest(self, side: Side, nearby: [Token]) -> Bool {
  for count in 1..=min(@most_tokens, nearby.size) {
    phrase = nearest(side, nearby, count)
    is_listed = match phrase {
      [token] => @has(token.text)  // This saves making a copy of it.
      several => @has(several.map(token => token.text).join(" "))
    }

    if is_listed and phrase.all(token => token.kind != :code) { return true }
  }

  false
}

fn is_initial(letters: Token, period: Token) -> Bool {
  if period.text != "." or period.kind == :code or letters.kind != :word { return false }

  (whole, after_period) = letters.text.cut_last('.')
  last = with_plain_hyphens(after_period else whole)
  without_elision(last.trim_prefix("-"))
    .split('-')
    .all(letter => tokens.length(letter) == 1 and is_capitalized(letter))
}

fn with_plain_hyphens(word: Str) -> Text { word.replace("\u{2010}", "-").replace("\u{2011}", "-") }

// Takes off an elided word, as in "d'A" or "Qu’A". It ends in a small letter, unlike "DON'T".
fn without_elision(word: Str) -> Str {
  (elided, rest) = word.cut_text(if word.contains("’") { "’" } else { "'" })
  if elided.char_list().last() is some(c) and unicode.is_lower(c) { rest else word } else { word }
}
