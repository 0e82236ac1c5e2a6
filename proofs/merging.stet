part of merging

// From `offset` on, the tokens of `solid` end just where those of `solid[cut..]` do.
spec fn has_read_to(solid: [u8], offset: Int, cut: Int) -> Bool {
  0 <= cut <= solid.size and every later in offset..=solid.size {
    is_cut(solid, later) == is_cut(solid[cut..], later - cut)
  }
}

spec fn is_next_cut(solid: [u8], offset: Int, cut: Int) -> Bool {
  offset <= cut and has_read_to(solid, offset, cut)
}

proof fn reading_on(solid: [u8], offset: Int, cut: Int) {
  require has_read_to(solid, offset, cut), cut < offset, token_end(solid[cut..]) > 0

  size = token_end(solid[cut..])
  claim has_read_to(solid, offset, cut + size)

  prove solid[cut..][size..] == solid[cut + size..]
  prove every later in offset..=solid.size {
    is_cut(solid[cut..], later - cut) == is_cut(solid[cut + size..], later - (cut + size))
  }
}

proof fn fewer_touch(before: [Bool], after: [Bool], end: Int) {
  require 0 <= end <= before.size == after.size
  require every at in 0..before.size {
    if after[at] { before[at] }
  }

  claim after[..end] == before[..end]
    or after[..end].count(touch => touch) < before[..end].count(touch => touch)

  if end > 0 { fewer_touch(before, after, end - 1) }
}

proof fn runs_join(tokens: [Token], first: Int, middle: Int, end: Int) {
  require 0 <= first <= middle <= end <= tokens.size
  decreases middle - first
  claim run_together(tokens, first, end)
    == run_together(tokens, first, middle) + run_together(tokens, middle, end)

  if first < middle { runs_join(tokens, first + 1, middle, end) }
}

pub proof fn only_merges_are_parted(tokens: [Token], touched: [Bool], touches: [Bool], at: Int) {
  require 0 <= at < touches.size, touches[at], not settled(tokens, touched, touches)[at]
  decreases touches.count(touch => touch)
  claim any first in 0..at {
    any end in at + 1..=touches.size {
      all_touch(touches, first, end) and would_merge(tokens, first, at, end)
    }
  }

  next = after_round(tokens, touched, touches)
  if next[at] {
    fewer_touch(touches, next, touches.size)
    only_merges_are_parted(tokens, touched, next, at)
    prove every first in 0..at {
      every end in at + 1..=touches.size {
        if all_touch(next, first, end) { all_touch(touches, first, end) }
      }
    }
  } else {
    prove all_touch(touches, stretch_start(touches, at), stretch_end(touches, at))
  }
}
