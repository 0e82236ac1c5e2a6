// Splits text into the words, numbers and marks that gaps lie between. A clock time or an address
// is one token, so it has no gaps for a rule to change.
//
// Putting a space between two tokens must leave every token as it was, or a second pass would see
// different gaps. So a token never depends on what comes before it, or on what isn't taken into it.

import unicode
import ./reader { Reader, Role, role_of }
import ./spaces { is_blank }

// `other` is a punctuation mark, a symbol, a clock time, or anything else that fits neither.
pub type Kind = word | number | other

pub data Token {
  space_before: Str,  // This is empty if the token touches the one before it.
  text: Str,
  kind: Kind,
}

pub data Split { tokens: List<Token>, trailing_space: Str }

// The text that `tokens` came from.
spec fn source(tokens: [Token]) -> [u8] {
  tokens.flat_map(token => token.space_before.bytes + token.text.bytes)
}

// The text from the gap before token `at` to the end.
pub spec fn Split.source_from(self, at: Int) -> [u8] {
  require 0 <= at <= @tokens.size

  source(@tokens[at..]) + @trailing_space.bytes
}

pub fn split(text: Str) -> Split {
  claim result.source_from(0) == text.bytes

  var tokens = List<Token>(), rest = text
  loop {
    (space, after_space) = unicode.split_prefix_where(rest, c => is_blank(c))
    if after_space.is_empty() { return Split { tokens, trailing_space: space } }

    (solid, after_solid) = unicode.split_prefix_where(after_space, c => not is_blank(c))
    var space_before = space, left = solid
    while not left.is_empty() {
      invariant source(tokens) + space_before.bytes + left.bytes + after_solid.bytes == text.bytes
      invariant space_before.is_empty() or not left.is_empty()

      size = token_size(left)
      tokens.push(Token { space_before, text: left[..size], kind: kind_of(left[..size]) })
      space_before = ""
      left = left[size..]
    }

    rest = after_solid
  }
}

// Returns the texts of the tokens in `text`.
pub fn texts(text: Str) -> List<Text> { split(text).tokens.map(token => copy token.text) }

// Puts tokens together with no spaces.
pub fn joined(tokens: [Token]) -> Text { tokens.map(token => token.text).join("") }

// Counts characters as a reader would: a letter with its accents is one, and a soft hyphen is none.
pub fn length(text: Str) -> Size {
  if text.is_ascii() { return text.size }

  var count: Size = 0
  for grapheme in unicode.graphemes(text) {
    if first_role(grapheme) != :invisible { count += 1 }
  }

  count
}

pub fn is_capitalized(text: Str) -> Bool { first_char(text) is some(c) and unicode.is_upper(c) }

fn first_role(text: Str) -> Role { role_of(first_char(text) else return :other) }

fn first_char(text: Str) -> Char? {
  for c in text.chars { return c }
  none
}

// Returns the size in bytes of the token that `solid` begins with. It has no spaces.
fn token_size(solid: Str) -> Size {
  var reader = Reader.new(), size: Size = 0, seen: Size = 0
  while first_char(solid[seen..]) is some(c) {
    reader = reader.after(c) else break
    seen += unicode.first_graphemes(solid[seen..], 1).size
    if reader.can_end() { size = seen }
  }

  size
}

fn kind_of(token: Str) -> Kind {
  match first_role(token) {
    :letter => :word
    :digit if not token.chars.any(c => c == ':' or unicode.is_letter(c)) => :number
    else => :other
  }
}
