// Splits text into the words, numbers and marks that gaps lie between. A clock time or an address
// is one token, so it has no gaps for a rule to change.
//
// Putting a space between two tokens must leave every token as it was, or a second pass would see
// different gaps. So a token never depends on what comes before it, or on what isn't taken into it.

import unicode
import ./reader { Reader }
import ./reader/roles { Role, role_of }
import ./spaces { is_all, split_while, stops }
import ./stretches { all_touch, run_together, touching }

part proofs/tokens

pub type Kind =
  | word
  | number
  | other  // A punctuation mark, a symbol, a clock time, or anything else that fits neither.
  | code   // The text of an HTML element such as `code`. It may be empty, or have spaces in it.

pub data Token { text: Str, kind: Kind }

// The spaces are kept apart from the tokens, so that code which is only given tokens can't depend
// on them.
pub data Split {
  tokens: List<Token>,
  spaces: List<Str>,  // What's before each token. It's empty if the token touches the one before.
  trailing_space: Str,
} where spaces.size == tokens.size

// The tokens from `first` up to `end`, each with its space before it.
pub spec fn written(tokens: [Token], spaces: [[u8]], first: Int, end: Int) -> [u8] {
  if not (0 <= first < end <= min(tokens.size, spaces.size)) { return [] }

  written(tokens, spaces, first, end - 1) + spaces[end - 1] + tokens[end - 1].text.bytes
}

// The text that was split.
pub spec fn Split.source(self) -> [u8] {
  written(@tokens, @spaces, 0, @tokens.size) + @trailing_space.bytes
}

// The one thing that the proofs ask of the unicode package: where a character ends doesn't depend
// on the text after it. Unicode's rules say so, and tokens.tests tries it.
pub spec fn graphemes_ignore_what_follows() -> Bool {
  every text: Text {
    every end in 0..=text.size {
      if text.is_boundary(end) {
        unicode.first_grapheme_size(text[..end]) == min(end, unicode.first_grapheme_size(text))
      }
    }
  }
}

// The size of the longest piece of `text` after which `reader` can end, or 0 if there's none.
spec fn longest(text: Str, reader: Reader) -> Int {
  require text.size <= Size.max_items()
  decreases text.size
  claim 0 <= result <= text.size

  c = first_char(text) else return 0
  next = reader.after(c) else return 0
  size = unicode.first_grapheme_size(text)
  further = longest(text[size..], next)
  if further > 0 or next.can_end() { size + further } else { 0 }
}

// Where the token that `solid` begins with ends.
pub spec fn token_end(solid: [u8]) -> Int {
  opaque

  claim 0 <= result <= solid.size

  if is_utf8(solid) and solid.size <= Size.max_items() { longest(solid, Reader.new()) } else { 0 }
}

pub spec fn is_piece(token: Token, space: [u8]) -> Bool {
  is_all(space, blank: true)
    and is_all(token.text, blank: false)
    and not token.text.is_empty()
    and token.kind == kind_of(token.text)
}

pub spec fn are_pieces(tokens: [Token], spaces: [[u8]]) -> Bool {
  tokens.size == spaces.size and every at in 0..tokens.size { is_piece(tokens[at], spaces[at]) }
}

// If these tokens are put together and read again, the first comes out as it was.
pub spec fn is_first_token(tokens: [Token], first: Int, end: Int) -> Bool {
  0 <= first < tokens.size
    and token_end(run_together(tokens, first, end)) == tokens[first].text.size
}

// Tokens that touch are read as those same tokens, wherever spaces are put around them.
pub spec fn stay_apart(tokens: [Token], touches: [Bool]) -> Bool {
  every first in 0..tokens.size {
    every end in first + 1..=tokens.size {
      if all_touch(touches, first, end) { is_first_token(tokens, first, end) }
    }
  }
}

pub fn split(text: Str) -> Split {
  claim result.source() == text.bytes
  claim are_pieces(result.tokens, result.spaces) and is_all(result.trailing_space, blank: true)
  claim if graphemes_ignore_what_follows() { stay_apart(result.tokens, touching(result.spaces)) }

  var tokens = List<Token>(), spaces = List<Str>(), rest = text
  loop {
    invariant tokens.is_empty() or stops(rest, blank: false)

    (space, after_space) = split_while(rest, blank: true)
    if after_space.is_empty() { return Split { tokens, spaces, trailing_space: space } }

    (solid, after_solid) = split_while(after_space, blank: false)
    push_tokens(edit tokens, edit spaces, space, solid)
    rest = after_solid
  }
}

// Adds the tokens of `solid`, which has no blanks, and has `space` before it.
inline fn push_tokens(edit tokens: List<Token>, edit spaces: List<Str>, space: Str, solid: Str) {
  from space, solid
  proved require are_pieces(tokens, spaces) and (tokens.is_empty() or not space.is_empty())
  proved require is_all(space, blank: true) and is_all(solid, blank: false) and not solid.is_empty()
  spec start = (old tokens).size
  spec whole = written(old tokens, old spaces, 0, start) + space.bytes + solid.bytes
  spec were_apart = graphemes_ignore_what_follows() and stay_apart(old tokens, touching(old spaces))
  claim are_pieces(tokens, spaces) and written(tokens, spaces, 0, tokens.size) == whole
  claim if were_apart { stay_apart(tokens, touching(spaces)) }

  var space_before = space, left = solid
  while not left.is_empty() {
    invariant are_pieces(tokens, spaces)
      and is_all(space_before, blank: true)
      and is_all(left, blank: false)
    invariant written(tokens, spaces, 0, tokens.size) + space_before.bytes + left.bytes == whole
    invariant space_before.is_empty() or not left.is_empty()

    // Each token was read with the rest of `solid` after it, and cutting that off changes nothing.
    invariant start <= tokens.size and read_before(tokens, start, left)

    size = token_size(left)
    token = Token { text: left[..size], kind: kind_of(left[..size]) }
    prove token.text.bytes + left[size..].bytes == left.bytes
    proof reading_one_more(tokens, spaces, start, token, space_before, left[size..])
    tokens.push(token)
    spaces.push(space_before)
    space_before = ""
    left = left[size..]
  }
}

// Returns the texts of the tokens in `text`.
pub fn texts(text: Str) -> List<Text> { split(text).tokens.map(token => copy token.text) }

// Counts characters as a reader would: a letter with its accents is one, and a widthless one is
// none.
pub fn length(text: Str) -> Size {
  claim never panics
  claim terminates

  if text.is_ascii() { return text.size }

  var count: Size = 0
  for grapheme in unicode.graphemes(text) {
    if first_role(grapheme) != :widthless { count += 1 }
  }

  count
}

pub fn is_capitalized(text: Str) -> Bool { first_char(text) is some(c) and unicode.is_upper(c) }

fn first_role(text: Str) -> Role { role_of(first_char(text) else return :other) }

fn first_char(text: Str) -> Char? {
  claim never panics
  claim terminates
  claim if result is some(c) {
    not text.is_empty() and Int(c) == utf8_point(text, 0)
  } else {
    text.is_empty()
  }

  for c in text.chars { return c }
  none
}

// Returns the size in bytes of the token that `solid` begins with. It has no spaces.
pub fn token_size(solid: Str) -> Size {
  claim result == token_end(solid)
  claim solid.is_boundary(result) and (solid.is_empty() or result > 0)

  var reader = Reader.new(), size: Size = 0, seen: Size = 0
  while first_char(solid[seen..]) is some(c) {
    spec further = longest(solid[seen..], reader)

    invariant size <= seen <= solid.size and solid.is_boundary(seen) and solid.is_boundary(size)
    invariant longest(solid, Reader.new()) == if further > 0 { seen + further } else { size }
    invariant size > 0 or (seen == 0 and reader == Reader.new())

    reader = reader.after(c) else break
    seen += unicode.first_graphemes(solid[seen..], 1).size
    if reader.can_end() { size = seen }
  }

  size
}

fn kind_of(token: Str) -> Kind {
  match first_role(token) {
    :letter => :word
    :digit if not token.chars.any(c => c == ':' or unicode.is_letter(c)) => :number
    else => :other
  }
}
