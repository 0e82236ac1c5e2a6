// Splits text into the words, numbers and marks that gaps lie between. A clock time or an address
// is one token, so it has no gaps for a rule to change.
//
// Putting a space between two tokens must leave every token as it was, or a second pass would see
// different gaps. So a token never depends on what comes before it, or on what isn't taken into it.

import unicode
import ./reader { Reader, Role, role_of }
import ./spaces { is_blank }

// `other` is a punctuation mark, a symbol, a clock time, or anything else that fits neither.
pub type Kind = word | number | other

pub data Token { text: Str, kind: Kind }

// The spaces are kept apart from the tokens, so that code which is only given tokens can't depend
// on them.
pub data Split {
  tokens: List<Token>,
  spaces: List<Str>,  // What's before each token. It's empty if the token touches the one before.
  trailing_space: Str,
} where spaces.size == tokens.size

// The tokens from `first` up to `end`, each with its space before it.
pub spec fn written(tokens: [Token], spaces: [[u8]], first: Int, end: Int) -> [u8] {
  if not (0 <= first < end <= min(tokens.size, spaces.size)) { return [] }

  written(tokens, spaces, first, end - 1) + spaces[end - 1] + tokens[end - 1].text.bytes
}

// The text that was split.
pub spec fn Split.source(self) -> [u8] {
  written(@tokens, @spaces, 0, @tokens.size) + @trailing_space.bytes
}

proof fn written_ignores_later(
  tokens: [Token],
  spaces: [[u8]],
  token: Token,
  space: [u8],
  end: Int,
) {
  require 0 <= end <= min(tokens.size, spaces.size)
  claim written(tokens + [token], spaces + [space], 0, end) == written(tokens, spaces, 0, end)
}

pub fn split(text: Str) -> Split {
  claim result.source() == text.bytes

  var tokens = List<Token>(), spaces = List<Str>(), rest = text
  loop {
    invariant spaces.size == tokens.size
    invariant written(tokens, spaces, 0, tokens.size) + rest.bytes == text.bytes

    (space, after_space) = unicode.split_prefix_where(rest, c => is_blank(c))
    if after_space.is_empty() { return Split { tokens, spaces, trailing_space: space } }

    (solid, after_solid) = unicode.split_prefix_where(after_space, c => not is_blank(c))
    var space_before = space, left = solid
    while not left.is_empty() {
      invariant spaces.size == tokens.size
      invariant written(tokens, spaces, 0, tokens.size)
          + space_before.bytes
          + left.bytes
          + after_solid.bytes
        == text.bytes
      invariant space_before.is_empty() or not left.is_empty()

      size = token_size(left)
      token = Token { text: left[..size], kind: kind_of(left[..size]) }
      proof written_ignores_later(tokens, spaces, token, space_before, tokens.size)
      tokens.push(token)
      spaces.push(space_before)
      space_before = ""
      left = left[size..]
    }

    rest = after_solid
  }
}

// Returns the texts of the tokens in `text`.
pub fn texts(text: Str) -> List<Text> { split(text).tokens.map(token => copy token.text) }

// Counts characters as a reader would: a letter with its accents is one, and a soft hyphen is none.
pub fn length(text: Str) -> Size {
  claim never panics
  claim terminates

  if text.is_ascii() { return text.size }

  var count: Size = 0
  for grapheme in unicode.graphemes(text) {
    if first_role(grapheme) != :invisible { count += 1 }
  }

  count
}

pub fn is_capitalized(text: Str) -> Bool { first_char(text) is some(c) and unicode.is_upper(c) }

fn first_role(text: Str) -> Role { role_of(first_char(text) else return :other) }

fn first_char(text: Str) -> Char? {
  for c in text.chars { return c }
  none
}

// Returns the size in bytes of the token that `solid` begins with. It has no spaces.
fn token_size(solid: Str) -> Size {
  var reader = Reader.new(), size: Size = 0, seen: Size = 0
  while first_char(solid[seen..]) is some(c) {
    reader = reader.after(c) else break
    seen += unicode.first_graphemes(solid[seen..], 1).size
    if reader.can_end() { size = seen }
  }

  size
}

fn kind_of(token: Str) -> Kind {
  match first_role(token) {
    :letter => :word
    :digit if not token.chars.any(c => c == ':' or unicode.is_letter(c)) => :number
    else => :other
  }
}
