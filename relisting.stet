// Finds each listed bond again, once a text has its invisible characters back. They move its
// position, and may be in its sides.

import ./invisibles { is_invisible, is_invisible_code, visible_in, without_invisibles }
import ./report { GivenUp, Respaced, is_in_order }
import ./spaces { is_all, is_blank, is_blank_code, split_while, stops }

pub spec fn are_placed(given_up: [GivenUp], text: [u8], plain: Respaced, count: Int) -> Bool {
  given_up.size == count <= plain.given_up.size
    and every i in 0..count { is_placed(given_up[i], text, plain.given_up[i], plain.text) }
}

// `bond` is at the first space of the gap that `plain_bond` is at, and has that gap's sides.
spec fn is_placed(bond: GivenUp, text: [u8], plain_bond: GivenUp, plain: [u8]) -> Bool {
  opaque

  bond.rule == plain_bond.rule
    and bond.reason == plain_bond.reason
    and bond.at <= text.size
    and plain_bond.at <= plain.size
    and visible_in(text[bond.at..]) == utf8_chars(plain[plain_bond.at..])
    and not begins_invisibly(text[bond.at..])
    and is_left_side(bond.left, text[..bond.at])
    and is_right_side(bond.right, text[bond.at..])
}

spec fn begins_invisibly(text: [u8]) -> Bool {
  utf8_chars(text).first() is some(code) and is_invisible_code(code)
}

// It goes back to the previous blank.
spec fn is_left_side(side: [u8], before_gap: [u8]) -> Bool {
  before_gap.ends_with(side)
    and is_all(side, blank: false)
    and ends_at_blank(before_gap[..before_gap.size - side.size])
}

// It's the first stretch between blanks that has something to see.
spec fn is_right_side(side: [u8], from_gap: [u8]) -> Bool {
  any start in 0..=from_gap.size - side.size { is_right_side_at(side, from_gap, start) }
}

spec fn is_right_side_at(side: [u8], from_gap: [u8], start: Int) -> Bool {
  end = start + side.size
  0 <= start
    and end <= from_gap.size
    and from_gap[start..end] == side
    and is_all(side, blank: false)
    and is_gap(from_gap[..start])
    and ends_at_blank(from_gap[..start])
    and stops(from_gap[end..], blank: false)
    and (end == from_gap.size or not visible_in(side).is_empty())
}

spec fn is_gap(text: [u8]) -> Bool {
  is_utf8(text) and utf8_chars(text).all(code => is_blank_code(code) or is_invisible_code(code))
}

spec fn ends_at_blank(text: [u8]) -> Bool {
  text.is_empty() or (utf8_chars(text).last() is some(code) and is_blank_code(code))
}

// Returns the list of `plain`, with the positions and the sides that its gaps have in `text`. It
// can't use a `LostBond`, whose tokens were cut from the text without its invisible characters. So
// it finds each side by the blanks around it. That wouldn't do for HTML, where a side may have a
// code element with spaces in it.
pub fn placed(text: Str, plain: Respaced) -> List<GivenUp> {
  proved require visible_in(text) == utf8_chars(plain.text) and is_in_order(plain)
  claim are_placed(result, text, plain, plain.given_up.size)

  var given_up = List<GivenUp>(), at: Size = 0, plain_at: Size = 0
  for bond in plain.given_up {
    // The two positions move in step, so a reader sees the same text after each.
    invariant visible_in(text[at..]) == utf8_chars(plain.text[plain_at..])

    passed = plain.text[plain_at..bond.at]
    proof utf8_chars_cut(plain.text[plain_at..], passed.size)
    at += skip_visible(text[at..], passed.char_count())
    plain_at = bond.at
    given_up.push(GivenUp {
      ..bond,
      at,
      left: left_side(text[..at]),
      right: right_side(text[at..]),
    })
  }

  given_up
}

// Returns where the next visible character begins, after `count` of them.
fn skip_visible(text: Str, count: Size) -> Size {
  proved require count <= visible_in(text).size
  claim text.is_boundary(result) and visible_in(text[result..]) == visible_in(text)[count..]
  claim not begins_invisibly(text[result..])

  var size: Size = 0, left = count
  for c in text.chars {
    invariant text.is_boundary(size) and text.bytes[size..] == _rest
    invariant left <= count and visible_in(_rest) == visible_in(text)[count - left..]

    if not is_invisible(c) {
      if left == 0 { break }
      left -= 1
    }

    size += c.utf8_size()
  }

  size
}

fn left_side(before_gap: Str) -> Str {
  claim is_left_side(result, before_gap)

  var rest = before_gap
  loop {
    decreases rest.size
    invariant rest.size <= before_gap.size
      and rest == before_gap.bytes[..rest.size]
      and before_gap.is_boundary(rest.size)
    invariant is_all(before_gap.bytes[rest.size..], blank: false)

    start = rest.size
    spec longer = rest
    c = rest.next_back() else return before_gap
    proof last_character(longer, rest.size)
    if is_blank(c) { return before_gap[start..] }
  }
}

fn right_side(from_gap: Str) -> Str {
  claim is_right_side(result, from_gap)

  var rest = from_gap
  spec var passed: [u8] = []
  loop {
    decreases rest.size
    invariant passed + rest.bytes == from_gap.bytes and is_gap(passed)
    invariant passed.is_empty() or (stops(rest, blank: false) and not rest.is_empty())

    (space, after_space) = split_while(rest, blank: true)
    (side, after_side) = split_while(after_space, blank: false)
    prove is_gap(passed + space.bytes) and ends_at_blank(passed + space.bytes)
    is_visible = not without_invisibles(side).is_empty()
    if is_visible or after_side.is_empty() {
      prove is_right_side_at(side, from_gap, passed.size + space.size)
      return side
    }

    spec passed = passed + space.bytes + side.bytes
    rest = after_side
  }
}

proof fn last_character(text: [u8], start: Int) {
  require is_utf8(text), 0 <= start < text.size, text.is_boundary(start)
  require utf8_whole(text, start), start + utf8_width(text[start]) == text.size
  claim is_utf8(text[start..]) and utf8_chars(text[start..]) == [utf8_point(text, start)]
  claim utf8_chars(text).last() == utf8_point(text, start)

  utf8_chars_cut(text, start)
}
