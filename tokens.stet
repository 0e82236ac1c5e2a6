// Splits text into the words, numbers and marks that gaps lie between. A clock time or an address
// is one token, so it has no gaps for a rule to change.
//
// Putting a space between two tokens must leave every token as it was, or a second pass would see
// different gaps. So a token never depends on what comes before it, or on what isn't taken into it.

import unicode
import ./spaces { is_blank }

// `other` is a punctuation mark, a symbol, a clock time, or anything else that fits neither.
pub type Kind = word | number | other

pub data Token {
  space_before: Str,  // This is empty if the token touches the one before it.
  text: Str,
  kind: Kind,
}

pub data Split { tokens: List<Token>, trailing_space: Str }

// The text that `tokens` came from.
spec fn source(tokens: [Token]) -> [u8] {
  tokens.flat_map(token => token.space_before.bytes + token.text.bytes)
}

// The text from the gap before token `at` to the end.
pub spec fn Split.source_from(self, at: Int) -> [u8] {
  require 0 <= at <= @tokens.size

  source(@tokens[at..]) + @trailing_space.bytes
}

pub fn split(text: Str) -> Split {
  claim result.source_from(0) == text.bytes

  var tokens = List<Token>(), rest = text
  loop {
    (space, after_space) = unicode.split_prefix_where(rest, c => is_blank(c))
    if after_space.is_empty() { return Split { tokens, trailing_space: space } }

    (solid, after_solid) = unicode.split_prefix_where(after_space, c => not is_blank(c))
    var space_before = space, left = solid
    while not left.is_empty() {
      invariant source(tokens) + space_before.bytes + left.bytes + after_solid.bytes == text.bytes
      invariant space_before.is_empty() or not left.is_empty()

      size = token_size(left)
      tokens.push(Token { space_before, text: left[..size], kind: kind_of(left[..size]) })
      space_before = ""
      left = left[size..]
    }

    rest = after_solid
  }
}

// Returns the texts of the tokens in `text`.
pub fn texts(text: Str) -> List<Text> { split(text).tokens.map(token => copy token.text) }

// Puts tokens together with no spaces.
pub fn joined(tokens: [Token]) -> Text { tokens.map(token => token.text).join("") }

// Counts characters as a reader would: a letter with its accents is one, and a soft hyphen is none.
pub fn length(text: Str) -> Size {
  if text.is_ascii() { return text.size }

  var count: Size = 0
  for grapheme in unicode.graphemes(text) {
    if role_of(grapheme) != :invisible { count += 1 }
  }

  count
}

// What a character does in a token.
type Role =
  | letter
  | digit
  | invisible  // A soft hyphen or a direction mark, which stays with what it follows.
  | slash
  | separator  // Between letters or digits, it shows that the token is an address or a time.
  | connector  // Between letters or digits, it's part of the token, as in "it's".
  | comma
  | opening
  | closing
  | query  // It's part of an address, and punctuation anywhere else.
  | other

fn role_of(grapheme: Str) -> Role {
  first = first_char(grapheme) else return :other
  match first {
    'a'..='z' | 'A'..='Z' => :letter
    '0'..='9' => :digit
    '/' => :slash
    '.' | ':' | '@' => :separator
    '-' | '‐' | '‑' | '\'' | '’' | '_' | '+' | '&' | '=' | '#' | '%' | '~' | '*' | '\\' =>
      :connector
    ',' => :comma
    '(' | '[' => :opening
    ')' | ']' => :closing
    '?' | '!' | ';' | '$' | '|' => :query
    c if unicode.is_letter(c) => :letter
    c => match unicode.category(c) {
      :decimal_number | :other_number => :digit
      :format => :invisible
      else => :other
    }
  }
}

pub fn is_capitalized(text: Str) -> Bool { first_char(text) is some(c) and unicode.is_upper(c) }

fn first_char(text: Str) -> Char? {
  for c in text.chars { return c }
  none
}

// Returns the size in bytes of the token that `solid` begins with. It has no spaces.
fn token_size(solid: Str) -> Size {
  require not solid.is_empty()

  first = unicode.first_graphemes(solid, 1)
  match role_of(first) {
    :digit => {
      size = compound_size(solid)
      amount_size(solid[..size]) else size
    }
    :letter | :slash => compound_size(solid)
    else => ipv6_size(solid) else first.size
  }
}

const ipv6_characters = ascii_set("0123456789abcdefABCDEF:.")

// These addresses are the ones that begin with punctuation, as "::1" and "[fe80::1]:80" do.
fn ipv6_size(solid: Str) -> Size? {
  if solid.starts_with("::") and solid.get(2)?.to_digit(16) is not none {
    return compound_size(solid)
  }

  inside = try solid.strip_prefix("[")
  port = try inside[inside.skip(0, ipv6_characters)..].strip_prefix("]:")
  if not (try port.get(0)).is_digit() { return none }

  solid.size - port.size + compound_size(port)
}

// Takes letters and digits, with the marks that join them, as in "10:30" or "ann@example.com".
// Marks that nothing follows are left out, so a question can end with an address.
fn compound_size(solid: Str) -> Size {
  var size: Size = 0, seen: Size = 0, previous = Role.other
  var has_letter = false, has_separator = false, is_address = false, open_brackets = 0
  for grapheme in unicode.graphemes(solid) {
    role = role_of(grapheme)
    var can_end_here = false
    match role {
      :letter | :digit => {
        if previous == :comma and role == :letter and not is_address { break }
        has_letter = has_letter or role == :letter
        is_address = is_address or (has_letter and has_separator)
        can_end_here = true
      }
      :slash => {
        is_address = true
        can_end_here = true
      }
      :invisible => can_end_here = size == seen
      :separator => has_separator = true
      :connector => can_end_here = is_address and grapheme is "=" | "#"
      :comma => if previous != :digit and not is_address { break }
      :opening | :closing | :query if not is_address => break
      :opening => open_brackets += 1
      :closing if open_brackets > 0 => {
        open_brackets -= 1
        can_end_here = true
      }
      :query => {}
      :closing | :other => break
    }

    seen += grapheme.size
    previous = role
    if can_end_here { size = seen }
  }

  size
}

// If `compound` is a number and then only letters, as "2.5kg" is, returns the number's size.
fn amount_size(compound: Str) -> Size? {
  var size: Size = 0, has_unit = false
  for grapheme in unicode.graphemes(compound) {
    role = role_of(grapheme)
    if role == :letter {
      if not has_unit and compound[..size].bytes.last() is some('.' | ',') { return none }
      has_unit = true
    } else if not has_unit and (role == :digit or grapheme is "." | ",") {
      size += grapheme.size
    } else {
      return none
    }
  }

  size
}

fn kind_of(token: Str) -> Kind {
  match role_of(token) {
    :letter => :word
    :digit if not token.chars.any(c => c == ':' or unicode.is_letter(c)) => :number
    else => :other
  }
}
