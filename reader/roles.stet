// What a character does in a token.

import unicode

pub type Role =
  | letter
  | digit
  // A format character that has no width. It stays with the word that it follows, and the limit
  // doesn't count it. This is a wider set than `is_invisible`, which only has those that are also
  // hidden from the rules. Those reach a token only inside a code element, but others, such as
  // U+2062, reach any.
  | widthless
  | slash
  | separator  // Between letters or digits, it shows that the token is an address or a time.
  | colon      // A separator that may also end a scheme, or be half of "::".
  | connector  // Between letters or digits, it's part of the token, as in "it's".
  | comma
  | opening
  | closing
  | opening_quote
  | closing_quote
  | query  // It's part of an address, and punctuation anywhere else.
  | other

// `first` is the first code point of the character.
pub fn role_of(first: Char) -> Role {
  match first {
    'a'..='z' | 'A'..='Z' => :letter
    '0'..='9' => :digit
    '/' | '\\' => :slash
    '.' | '@' => :separator
    ':' => :colon
    '-' | '‐' | '‑' | '\'' | '’' | '_' | '+' | '&' | '=' | '#' | '%' | '~' | '*' => :connector
    ',' => :comma
    '(' | '[' | '{' => :opening
    ')' | ']' | '}' => :closing
    '«' => :opening_quote
    '»' => :closing_quote
    '?' | '!' | ';' | '$' | '|' => :query
    c if unicode.is_letter(c) => :letter
    c => match unicode.category(c) {
      :decimal_number | :other_number => :digit
      // Some vowel signs, as in Burmese, aren't part of the character before them.
      :spacing_mark | :letter_number => :letter
      // A few of these can be seen, such as the Arabic number sign, which joins the digit after it.
      :format => if unicode.is_default_ignorable(c) { :widthless } else { :letter }
      else => :other
    }
  }
}
