// The characters that neither a reader nor a rule sees. Plain text is respaced without them, and
// they're then put back.

import ./reader/roles { role_of }
import ./report { GivenUp, Respaced, is_in_order }
import ./spaces {
  is_all, is_blank, is_blank_code, is_space, non_spaces, split_while, stops, without_spaces,
}

part proofs/invisibles

// A soft hyphen, a zero-width space, a word joiner or a direction mark. The joiner of "👩‍🔬" isn't
// one, since it's part of a character. Nor are the other `:widthless` characters of
// reader/roles.stet, which the limit doesn't count but the rules do see.
pub fn is_invisible(c: Char) -> Bool {
  c is '\u{ad}' | '\u{61c}' | '\u{200b}' | '\u{200e}' | '\u{200f}' | '\u{202a}'..='\u{202e}'
    | '\u{2060}' | '\u{2066}'..='\u{2069}' | '\u{feff}'
}

spec fn is_invisible_code(code: Int) -> Bool {
  code is 0xad | 0x61c | 0x200b | 0x200e | 0x200f | 0x202a..=0x202e | 0x2060 | 0x2066..=0x2069
    | 0xfeff
}

pub spec fn visible(codes: [Int]) -> [Int] { codes.filter(code => not is_invisible_code(code)) }

// The code points of `text` that a reader sees, with its spaces.
pub spec fn seen(text: [u8]) -> [Int] { visible(utf8_chars(text)) }

pub fn without_invisibles(text: Str) -> Text {
  claim utf8_chars(result) == seen(text)

  var kept = ""
  for c in text.chars {
    invariant utf8_chars(kept) + seen(_rest) == seen(text)

    if not is_invisible(c) { kept.push_char(c) }
  }

  kept
}

// Whether the invisible characters before `c` stay with it, if a space is added there. So one that
// gives a quoted name its direction stays with the name.
pub fn holds_invisibles(c: Char) -> Bool { role_of(c) is :letter | :digit }

// `plain` is what `text` gave without its invisible characters. Returns it with them.
pub fn restored(text: Str, plain: Respaced) -> Respaced {
  proved require without_spaces(plain.text) == non_spaces(seen(text)) and is_in_order(plain)
  claim without_spaces(result.text) == without_spaces(text) and is_restored(result, plain)
  claim if seen(text) == utf8_chars(plain.text) { result.text == text }

  came = text.char_list()
  spaced = plain.text.char_list()
  proof chars_and_codes_agree(came)
  proof chars_and_codes_agree(shown(came))
  proof chars_and_codes_agree(spaced)
  chars = with_spaces_of(came, spaced)
  proof chars_and_codes_agree(chars)
  respaced = Text.from_chars(chars)
  proof utf8_back(respaced, text)
  given_up = placed(respaced, plain)
  Respaced { text: respaced, given_up }
}

// A reader sees the text of `plain` in `respaced`, and the two list the same gaps.
pub spec fn is_restored(respaced: Respaced, plain: Respaced) -> Bool {
  seen(respaced.text) == utf8_chars(plain.text)
    and are_placed(respaced.given_up, respaced.text, plain, plain.given_up.size)
}

spec fn are_placed(given_up: [GivenUp], text: [u8], plain: Respaced, count: Int) -> Bool {
  given_up.size == count <= plain.given_up.size
    and every i in 0..count { is_placed(given_up[i], text, plain.given_up[i], plain.text) }
}

// `bond` is at the first space of the gap that `plain_bond` is at, and has that gap's sides.
spec fn is_placed(bond: GivenUp, text: [u8], plain_bond: GivenUp, plain: [u8]) -> Bool {
  opaque

  bond.rule == plain_bond.rule
    and bond.reason == plain_bond.reason
    and bond.at <= text.size
    and plain_bond.at <= plain.size
    and seen(text[bond.at..]) == utf8_chars(plain[plain_bond.at..])
    and not begins_invisibly(text[bond.at..])
    and is_left_side(bond.left, text[..bond.at])
    and is_right_side(bond.right, text[bond.at..])
}

spec fn begins_invisibly(text: [u8]) -> Bool {
  utf8_chars(text).first() is some(code) and is_invisible_code(code)
}

// It goes back to the previous blank.
spec fn is_left_side(side: [u8], before_gap: [u8]) -> Bool {
  before_gap.ends_with(side)
    and is_all(side, blank: false)
    and ends_at_blank(before_gap[..before_gap.size - side.size])
}

// It's the first stretch between blanks that has something to see.
spec fn is_right_side(side: [u8], from_gap: [u8]) -> Bool {
  any start in 0..=from_gap.size - side.size { is_right_side_at(side, from_gap, start) }
}

spec fn is_right_side_at(side: [u8], from_gap: [u8], start: Int) -> Bool {
  end = start + side.size
  0 <= start
    and end <= from_gap.size
    and from_gap[start..end] == side
    and is_all(side, blank: false)
    and is_gap(from_gap[..start])
    and ends_at_blank(from_gap[..start])
    and stops(from_gap[end..], blank: false)
    and (end == from_gap.size or not seen(side).is_empty())
}

spec fn is_gap(text: [u8]) -> Bool {
  is_utf8(text) and utf8_chars(text).all(code => is_blank_code(code) or is_invisible_code(code))
}

spec fn ends_at_blank(text: [u8]) -> Bool {
  text.is_empty() or (utf8_chars(text).last() is some(code) and is_blank_code(code))
}

// Returns `came` with the spaces of `plain`. A gap's new spaces take the places of its first ones.
fn with_spaces_of(came: [Char], plain: [Char]) -> List<Char> {
  proved require solid(plain) == solid(shown(came))
  claim solid(result) == solid(came) and shown(result) == plain
  claim if shown(came) == plain { result == came }

  var text = List<Char>(), used: Size = 0
  for at, c in came {
    invariant used <= plain.size and solid(plain[used..]) == solid(shown(came[at..]))
    invariant solid(text) == solid(came[..at]) and shown(text) == plain[..used]
    invariant if shown(came) == plain { text == came[..at] and plain[used..] == shown(came[at..]) }

    proof one_more(came, at)
    if is_invisible(c) {
      proof both_join(text, [c])
      text.push(c)
    } else if is_space(c) {
      if plain.get(used) is some(space) and is_space(space) {
        proof one_more(plain, used)
        proof both_join(text, [space])
        text.push(space)
        used += 1
      }
    } else {
      used = add_spaces(edit text, plain, used)
      proof one_more(plain, used)
      proof both_join(text, [c])
      text.push(c)
      used += 1
      if leads_word(came[at + 1..]) { used = add_spaces(edit text, plain, used) }
    }
  }

  _ = add_spaces(edit text, plain, used)
  text
}

// Adds the spaces that `plain` has from `start` on, and returns where they end.
fn add_spaces(edit text: List<Char>, plain: [Char], start: Size) -> Size {
  require start <= plain.size
  claim start <= result <= plain.size and solid(plain[result..]) == solid(plain[start..])
  claim solid(text) == solid(old text) and shown(text) == shown(old text) + plain[start..result]
  claim if result < plain.size {
    not is_space(plain[result]) and solid(plain[result..]).first() == plain[result]
  }

  claim if plain.get(start) is some(c) and is_space(c) {
    true
  } else {
    result == start and text == old text
  }

  var end = start
  while end < plain.size and is_space(plain[end]) {
    text.push(plain[end])
    end += 1
  }

  end
}

fn leads_word(rest: [Char]) -> Bool {
  claim if result { shown(rest).first() is some(next) and not is_space(next) }

  for c in rest {
    if not is_invisible(c) { return not is_space(c) and holds_invisibles(c) }
  }

  false
}

// Returns the list of `plain`, with the positions and the sides that its gaps have in `text`.
fn placed(text: Str, plain: Respaced) -> List<GivenUp> {
  proved require seen(text) == utf8_chars(plain.text) and is_in_order(plain)
  claim are_placed(result, text, plain, plain.given_up.size)

  var given_up = List<GivenUp>(), at: Size = 0, plain_at: Size = 0
  for bond in plain.given_up {
    // The two positions move in step, so a reader sees the same text after each.
    invariant seen(text[at..]) == utf8_chars(plain.text[plain_at..])

    passed = plain.text[plain_at..bond.at]
    proof utf8_chars_cut(plain.text[plain_at..], passed.size)
    at += skip_visible(text[at..], passed.char_count())
    plain_at = bond.at
    given_up.push(GivenUp {
      ..bond,
      at,
      left: left_side(text[..at]),
      right: right_side(text[at..]),
    })
  }

  given_up
}

// Returns where the next visible character begins, after `count` of them.
fn skip_visible(text: Str, count: Size) -> Size {
  proved require count <= seen(text).size
  claim text.is_boundary(result) and seen(text[result..]) == seen(text)[count..]
  claim not begins_invisibly(text[result..])

  var size: Size = 0, left = count
  for c in text.chars {
    invariant text.is_boundary(size) and text.bytes[size..] == _rest
    invariant left <= count and seen(_rest) == seen(text)[count - left..]

    if not is_invisible(c) {
      if left == 0 { break }
      left -= 1
    }

    size += c.utf8_size()
  }

  size
}

fn left_side(before_gap: Str) -> Str {
  claim is_left_side(result, before_gap)

  var rest = before_gap
  loop {
    decreases rest.size
    invariant rest.size <= before_gap.size
      and rest == before_gap.bytes[..rest.size]
      and before_gap.is_boundary(rest.size)
    invariant is_all(before_gap.bytes[rest.size..], blank: false)

    start = rest.size
    spec longer = rest
    c = rest.next_back() else return before_gap
    proof last_character(longer, rest.size)
    if is_blank(c) { return before_gap[start..] }
  }
}

fn right_side(from_gap: Str) -> Str {
  claim is_right_side(result, from_gap)

  var rest = from_gap
  spec var passed: [u8] = []
  loop {
    decreases rest.size
    invariant passed + rest.bytes == from_gap.bytes and is_gap(passed)
    invariant passed.is_empty() or (stops(rest, blank: false) and not rest.is_empty())

    (space, after_space) = split_while(rest, blank: true)
    (side, after_side) = split_while(after_space, blank: false)
    prove is_gap(passed + space.bytes) and ends_at_blank(passed + space.bytes)
    is_seen = not without_invisibles(side).is_empty()
    if is_seen or after_side.is_empty() {
      prove is_right_side_at(side, from_gap, passed.size + space.size)
      return side
    }

    spec passed = passed + space.bytes + side.bytes
    rest = after_side
  }
}
