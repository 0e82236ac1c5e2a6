// Stops a rule from removing a space that keeps two tokens apart. Without it, "use .NET" would
// become an address and "3 ,14" one number, and a second pass would see different gaps.
//
// `touched` says whether each token touched the one before it in the old text, and `touches`
// whether it would in the new. Code never merges, so here it doesn't count as touching anything.

import ./gaps { Gap, fits, spaces_of }
import ./rules { Rule }
import ./stretches { all_touch, joined, run_together, stretch_end, stretch_start, touching }
import ./tokens {
  Split, Token, graphemes_ignore_what_follows, is_first_token, stay_apart, token_end,
  token_ignores_what_follows, token_size,
}

part proofs/merging

// Reading `solid` from its start gives a token that ends at `offset`.
spec fn is_cut(solid: [u8], offset: Int) -> Bool {
  decreases solid.size

  size = token_end(solid)
  offset == 0 or (0 < size <= offset and is_cut(solid[size..], offset - size))
}

// If the tokens from `first` up to `end` were put together, gap `at` would be inside a token.
pub spec fn would_merge(tokens: [Token], first: Int, at: Int, end: Int) -> Bool {
  not is_cut(run_together(tokens, first, end), run_together(tokens, first, at).size)
}

// Puts back each removed space whose gap would be inside a token.
spec fn after_round(tokens: [Token], touched: [Bool], touches: [Bool]) -> [Bool] {
  opaque

  claim result.size == touches.size
  claim every at in 0..touches.size { result[at] == still_touches(tokens, touched, touches, at) }

  range_list(0, touches.size).map(at => still_touches(tokens, touched, touches, at))
}

spec fn still_touches(tokens: [Token], touched: [Bool], touches: [Bool], at: Int) -> Bool {
  0 <= at < touches.size
    and touches[at]
    and (touched.get(at) == true
      or not would_merge(tokens, stretch_start(touches, at), at, stretch_end(touches, at)))
}

// Keeping one space can change how the rest of its stretch reads, so rounds go on until none does.
pub spec fn settled(tokens: [Token], touched: [Bool], touches: [Bool]) -> [Bool] {
  decreases touches.count(touch => touch)
  claim result.size == touches.size and after_round(tokens, touched, result) == result
  claim every at in 0..touches.size {
    if result[at] { touches[at] }
  }

  claim every at in 0..touches.size {
    if touches[at] and touched.get(at) == true { result[at] }
  }

  next = after_round(tokens, touched, touches)
  if next == touches { return touches }

  proof fewer_touch(touches, next, touches.size)
  settled(tokens, touched, next)
}

// Whether each token would be read along with the one before it.
pub spec fn meeting(tokens: [Token], spaces: [[u8]]) -> [Bool] {
  opaque

  claim result.size == spaces.size
  claim every at in 0..spaces.size {
    result[at] == (spaces[at].is_empty() and not is_beside_code(tokens, at))
  }

  range_list(0, spaces.size).map(at => spaces[at].is_empty() and not is_beside_code(tokens, at))
}

spec fn is_beside_code(tokens: [Token], at: Int) -> Bool {
  tokens.get(at - 1)?.kind == :code or tokens.get(at)?.kind == :code
}

// `after` is `before`, but has given up each removal that would end up inside a token.
pub spec fn keeps_apart(before: [Gap], after: [Gap], parts: Split, rules: [Rule]) -> Bool {
  asked = meeting(parts.tokens, spaces_of(before, parts, rules))
  allowed = settled(parts.tokens, touching(parts.spaces), asked)
  before.size == after.size == asked.size and every at in 0..before.size {
    if asked[at] and not allowed[at] {
      before[at] is :ruled(rule) and after[at] == :given_up(rule, :would_merge)
    } else {
      after[at] == before[at]
    }
  }
}

pub fn keep_tokens_apart(edit plan: [Gap], parts: Split, rules: [Rule]) {
  proved require fits(plan, parts, rules)
  claim keeps_apart(old plan, plan, parts, rules)

  asked = List.filled_by(plan.size, at => {
    plan[at].space(parts.spaces[at], rules).is_empty()
      and parts.tokens.get(at - 1)?.kind != :code
      and parts.tokens[at].kind != :code
  })

  prove asked == meeting(parts.tokens, spaces_of(plan, parts, rules))

  var touches = copy asked
  spec touched = touching(parts.spaces)
  loop {
    decreases touches.count(touch => touch)
    invariant touches.size == asked.size
    invariant settled(parts.tokens, touched, touches) == settled(parts.tokens, touched, asked)

    spec before = touches
    if not put_spaces_back(edit touches, parts) { break }
    proof fewer_touch(before, touches, touches.size)
  }

  prove touches == settled(parts.tokens, touched, asked)
  for at in 0..plan.size {
    if asked[at] and not touches[at] { plan[at].give_up(:would_merge) }
  }
}

// Does one round. Returns whether it put any space back.
fn put_spaces_back(edit touches: [Bool], parts: Split) -> Bool {
  require touches.size == parts.tokens.size
  spec next = after_round(parts.tokens, touching(parts.spaces), old touches)
  claim touches == next and result == (next != old touches)

  var changed = false, first: Size = 0
  for at in 0..touches.size {
    invariant first <= at and (at < touches.size or first == at)
    invariant at == touches.size or first == stretch_start(old touches, at)
    invariant every gap in 0..touches.size {
      touches[gap] == if gap < first { next[gap] } else { (old touches)[gap] }
    }

    invariant changed == any gap in 0..first { next[gap] != (old touches)[gap] }

    end = at + 1
    if end < touches.size and touches[end] { continue }

    if put_back_in_stretch(edit touches, parts, first, end) { changed = true }
    first = end
  }

  changed
}

// Reads a stretch again, and returns whether it put any space back.
fn put_back_in_stretch(edit touches: [Bool], parts: Split, first: Size, end: Size) -> Bool {
  require first < end <= touches.size == parts.tokens.size
  claim every at in 0..touches.size {
    touches[at]
      == ((old touches)[at] and not (first < at < end and must_part(parts, first, at, end)))
  }

  claim result == any at in first + 1..end { must_part(parts, first, at, end) }

  if parts.spaces[first + 1..end].all(space => space.is_empty()) { return false }

  solid = joined(parts.tokens, first, end)
  var changed = false, offset: Size = 0, read_to: Size = 0
  for at in first + 1..end {
    invariant offset == run_together(parts.tokens, first, at - 1).size
    invariant every gap in 0..touches.size {
      touches[gap]
        == ((old touches)[gap] and not (first < gap < at and must_part(parts, first, gap, end)))
    }

    invariant changed == any gap in first + 1..at { must_part(parts, first, gap, end) }

    proof runs_join(parts.tokens, first, at - 1, at)
    proof runs_join(parts.tokens, first, at, end)
    offset += parts.tokens[at - 1].text.size
    read_to = next_cut(solid, offset, read_to)
    if read_to != offset and not parts.spaces[at].is_empty() {
      touches[at] = false
      changed = true
    }
  }

  changed
}

spec fn must_part(parts: Split, first: Int, at: Int, end: Int) -> Bool {
  0 <= at < parts.spaces.size
    and not parts.spaces[at].is_empty()
    and would_merge(parts.tokens, first, at, end)
}

// Reads on from `cut`, where a token begins, and returns the first such place from `offset` on.
fn next_cut(solid: Str, offset: Size, cut: Size) -> Size {
  proved require offset <= solid.size and has_read_to(solid, offset, cut) and solid.is_boundary(cut)
  claim is_next_cut(solid, offset, result) and solid.is_boundary(result)

  var read_to = cut
  while read_to < offset {
    // A token doesn't depend on what's before it, so reading can go on from any cut.
    invariant has_read_to(solid, offset, read_to) and solid.is_boundary(read_to)

    size = token_size(solid[read_to..])
    read_to += size
  }

  read_to
}
