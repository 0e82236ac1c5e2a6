// The characters that neither a reader nor a rule sees. Plain text is respaced without them, and
// they're then put back.

import unicode
import ./reader { role_of }
import ./report { GivenUp, Respaced }
import ./spaces { is_blank, is_space, split_while }

// A soft hyphen, a zero-width space, a word joiner or a direction mark. The joiner of "👩‍🔬" isn't
// one, since it's part of a character.
pub fn is_invisible(c: Char) -> Bool {
  c is '\u{ad}' | '\u{61c}' | '\u{200b}' | '\u{200e}' | '\u{200f}' | '\u{202a}'..='\u{202e}'
    | '\u{2060}' | '\u{2066}'..='\u{2069}' | '\u{feff}'
}

pub fn without_invisibles(text: Str) -> Text {
  var visible = ""
  for c in text.chars {
    if not is_invisible(c) { visible.push_char(c) }
  }

  visible
}

// Whether the invisible characters before `c` stay with it, if a space is added there. So one that
// gives a quoted name its direction stays with the name.
pub fn holds_invisibles(c: Char) -> Bool { role_of(c) is :letter | :digit }

// `plain` is what `text` gave without its invisible characters. Returns it with them.
pub fn restored(text: Str, plain: Respaced) -> Respaced {
  respaced = Text.from_chars(with_spaces_of(text.char_list(), plain.text.char_list()))
  given_up = placed(respaced, plain)
  Respaced { text: respaced, given_up }
}

// Returns `came` with the spaces of `plain`. A gap's new spaces take the places of its first ones.
fn with_spaces_of(came: [Char], plain: [Char]) -> List<Char> {
  var text = List<Char>(), used: Size = 0
  for at, c in came {
    if is_invisible(c) {
      text.push(c)
    } else if is_space(c) {
      if plain.get(used) is some(space) and is_space(space) {
        text.push(space)
        used += 1
      }
    } else {
      used = add_spaces(edit text, plain, used) + 1
      text.push(c)
      if leads_word(came[at + 1..]) { used = add_spaces(edit text, plain, used) }
    }
  }

  _ = add_spaces(edit text, plain, used)
  text
}

// Adds the spaces that `plain` has from `start` on, and returns where they end.
fn add_spaces(edit text: List<Char>, plain: [Char], start: Size) -> Size {
  var end = start
  while end < plain.size and is_space(plain[end]) { end += 1 }

  text.extend(plain[start..end])
  end
}

fn leads_word(rest: [Char]) -> Bool {
  rest.first_where(c => not is_invisible(c)) is some(next) and holds_invisibles(next)
}

// Returns the list of `plain`, with the positions and the sides that its gaps have in `text`.
fn placed(text: Str, plain: Respaced) -> List<GivenUp> {
  var given_up = List<GivenUp>(), at: Size = 0, plain_at: Size = 0
  for bond in plain.given_up {
    at += skip_visible(text[at..], plain.text[plain_at..bond.at].char_count())
    plain_at = bond.at
    given_up.push(GivenUp {
      ..bond,
      at,
      left: left_side(text[..at]),
      right: right_side(text[at..]),
    })
  }

  given_up
}

// Returns where the next visible character begins, after `count` of them.
fn skip_visible(text: Str, count: Size) -> Size {
  var size: Size = 0, left = count
  for c in text.chars {
    if not is_invisible(c) {
      if left == 0 { break }
      left -= 1
    }

    size += c.utf8_size()
  }

  size
}

fn left_side(before_gap: Str) -> Str {
  unicode.split_suffix_where(before_gap, c => not is_blank(c)).1
}

fn right_side(from_gap: Str) -> Str {
  (gap, _) = unicode.split_prefix_where(from_gap, c => is_blank(c) or is_invisible(c))
  (spaces, _) = unicode.split_suffix_where(gap, c => is_invisible(c))
  split_while(from_gap[spaces.size..], blank: false).0
}
