part of merging

// From `offset` on, the tokens of `solid` end just where those of `solid[cut..]` do.
spec fn has_read_to(solid: [u8], offset: Int, cut: Int) -> Bool {
  0 <= cut <= solid.size and every later in offset..=solid.size {
    is_cut(solid, later) == is_cut(solid[cut..], later - cut)
  }
}

spec fn is_next_cut(solid: [u8], offset: Int, cut: Int) -> Bool {
  offset <= cut and has_read_to(solid, offset, cut)
}

proof fn fewer_touch(before: [Bool], after: [Bool], end: Int) {
  require 0 <= end <= before.size == after.size
  require every at in 0..before.size {
    if after[at] { before[at] }
  }

  claim after[..end] == before[..end]
    or after[..end].count(touch => touch) < before[..end].count(touch => touch)

  if end > 0 { fewer_touch(before, after, end - 1) }
}

pub proof fn runs_join(tokens: [Token], first: Int, middle: Int, end: Int) {
  require 0 <= first <= middle <= end <= tokens.size
  decreases middle - first
  claim run_together(tokens, first, end)
    == run_together(tokens, first, middle) + run_together(tokens, middle, end)

  if first < middle { runs_join(tokens, first + 1, middle, end) }
}

pub proof fn only_merges_are_parted(tokens: [Token], touched: [Bool], touches: [Bool], at: Int) {
  require 0 <= at < touches.size, touches[at], not settled(tokens, touched, touches)[at]
  decreases touches.count(touch => touch)
  claim any first in 0..at {
    any end in at + 1..=touches.size {
      all_touch(touches, first, end) and would_merge(tokens, first, at, end)
    }
  }

  next = after_round(tokens, touched, touches)
  if next[at] {
    fewer_touch(touches, next, touches.size)
    only_merges_are_parted(tokens, touched, next, at)
  }
}

// If reading a stretch again ends a token at each space that was removed, it gives the same tokens.
proof fn stretch_stays_apart(tokens: [Token], touched: [Bool], first: Int, end: Int) {
  require graphemes_ignore_what_follows(), stay_apart(tokens, touched)
  require 0 <= first < end <= tokens.size == touched.size
  require every token in tokens { not token.text.is_empty() }
  require every at in first + 1..end { touched[at] or not would_merge(tokens, first, at, end) }
  decreases end - first
  claim every at in first..end { is_first_token(tokens, at, end) }

  removed = stretch_end(touched, first)
  if removed < end {
    runs_join(tokens, first, removed, end)
    token_ignores_what_follows(
      run_together(tokens, first, removed),
      run_together(tokens, removed, end),
    )
  }

  if first + 1 < end { stretch_stays_apart(tokens, touched, first + 1, end) }
}

proof fn run_stays_apart(tokens: [Token], touched: [Bool], touches: [Bool], first: Int, end: Int) {
  require graphemes_ignore_what_follows(), stay_apart(tokens, touched)
  require tokens.size == touched.size == touches.size,
    every token in tokens { not token.text.is_empty() }
  require after_round(tokens, touched, touches) == touches, all_touch(touches, first, end)
  claim is_first_token(tokens, first, end)

  low = stretch_start(touches, first)
  high = stretch_end(touches, first)

  stretch_stays_apart(tokens, touched, low, high)
  runs_join(tokens, first, end, high)
  token_ignores_what_follows(run_together(tokens, first, end), run_together(tokens, end, high))
}

// The harm that this module is there to stop: no removal that's allowed changes any token.
pub proof fn settled_stay_apart(tokens: [Token], touched: [Bool], touches: [Bool]) {
  require graphemes_ignore_what_follows(), stay_apart(tokens, touched)
  require tokens.size == touched.size == touches.size,
    every token in tokens { not token.text.is_empty() }

  allowed = settled(tokens, touched, touches)
  claim stay_apart(tokens, allowed)

  prove every first in 0..tokens.size {
    every end in first + 1..=tokens.size {
      if all_touch(allowed, first, end) { is_first_token(tokens, first, end) }
    }
  } by {
    run_stays_apart(tokens, touched, allowed, first, end)
  }
}

// It makes no difference whether a gap that ends up touching had a space to begin with.
pub proof fn same_removals(
  tokens: [Token],
  touched: [Bool],
  more_touched: [Bool],
  touches: [Bool],
) {
  require touched.size == more_touched.size == touches.size
  require every at in 0..touches.size {
    if touches[at] and touched[at] { more_touched[at] }
  }

  require every at in 0..touches.size {
    if touches[at] and more_touched[at] { settled(tokens, touched, touches)[at] }
  }

  decreases touches.count(touch => touch)
  claim settled(tokens, more_touched, touches) == settled(tokens, touched, touches)

  next = after_round(tokens, touched, touches)
  prove after_round(tokens, more_touched, touches) == next
  if next != touches { same_removals(tokens, touched, more_touched, next) }
}
