// Proves that splitting a respaced text gives the tokens that it was written from.

import ../decision { decided_gap, is_decided, undone }
import ../gaps { Gap, spaces_of }
import ../merging { meeting, settled, settled_stay_apart }
import ../rules { Profile }
import ../spaces { is_all, stops }
import ../stretches { all_touch, run_together, stretch_end, touching }
import ../tokens {
  Split, Token, are_pieces, graphemes_ignore_what_follows, is_first_token, is_piece, stay_apart,
  written,
}

// A text, as its tokens and spaces.
spec data CutText { tokens: List<Token>, spaces: List<List<u8>>, trailing: List<u8> }

spec fn CutText.is_right(self) -> Bool {
  are_pieces(@tokens, @spaces)
    and is_all(@trailing, blank: true)
    and stay_apart(@tokens, touching(@spaces))
}

// The text from the space before token `at`.
spec fn CutText.from_gap(self, at: Int) -> [u8] {
  written(@tokens, @spaces, at, @tokens.size) + @trailing
}

// The space before token `at`, or after the last token.
spec fn CutText.gap(self, at: Int) -> [u8] { @spaces.get(at) else @trailing }

// The text from token `at`.
spec fn CutText.from_token(self, at: Int) -> [u8] {
  if 0 <= at < @tokens.size { @tokens[at].text.bytes + @from_gap(at + 1) } else { [] }
}

pub spec fn is_split(parts: Split) -> Bool { cut_text_of(parts, parts.spaces).is_right() }

spec fn cut_text_of(parts: Split, spaces: [[u8]]) -> CutText {
  CutText { tokens: parts.tokens, spaces, trailing: parts.trailing_space.bytes }
}

proof fn written_from_front(tokens: [Token], spaces: [[u8]], first: Int, end: Int) {
  require 0 <= first < end <= tokens.size == spaces.size
  claim written(tokens, spaces, first, end)
    == spaces[first] + tokens[first].text.bytes + written(tokens, spaces, first + 1, end)

  if first < end - 1 { written_from_front(tokens, spaces, first, end - 1) }
}

proof fn stops_at(piece: [u8], rest: [u8], blank: Bool) {
  require is_all(piece, not blank), not piece.is_empty()
  claim stops(piece + rest, blank)
}

// There's only one place where a text's first blanks end, and one where its first solid part does.
proof fn one_place_to_stop(a: [u8], after_a: [u8], b: [u8], after_b: [u8], blank: Bool) {
  require a + after_a == b + after_b
  require is_all(a, blank), stops(after_a, blank), is_all(b, blank), stops(after_b, blank)
  claim a == b and after_a == after_b

  utf8_chars_join(b, after_b)

  utf8_back(a, b)
}

proof fn gap_comes_first(cut: CutText, at: Int) {
  require cut.is_right(), 0 <= at <= cut.tokens.size
  claim cut.from_gap(at) == cut.gap(at) + cut.from_token(at)
  claim is_all(cut.gap(at), blank: true) and stops(cut.from_token(at), blank: true)
  claim cut.from_token(at).is_empty() == (at == cut.tokens.size)

  if at < cut.tokens.size {
    written_from_front(cut.tokens, cut.spaces, at, cut.tokens.size)
  }
}

proof fn stretch_comes_first(cut: CutText, at: Int) {
  require cut.is_right(), 0 <= at < cut.tokens.size
  decreases cut.tokens.size - at

  end = stretch_end(touching(cut.spaces), at)
  solid = run_together(cut.tokens, at, end)
  claim cut.from_token(at) == solid + cut.from_gap(end)
  claim is_all(solid, blank: false) and stops(cut.from_gap(end), blank: false)

  gap_comes_first(cut, at + 1)
  if end > at + 1 {
    stretch_comes_first(cut, at + 1)
  } else if not cut.gap(end).is_empty() {
    stops_at(cut.gap(end), cut.from_token(end), false)
  }
}

// A text can only be read in one way.
proof fn one_way_to_cut(a: CutText, b: CutText, at: Int) {
  require a.is_right(), b.is_right(), 0 <= at <= min(a.tokens.size, b.tokens.size)
  require a.from_gap(at) == b.from_gap(at)
  decreases a.tokens.size - at
  claim a.tokens.size == b.tokens.size and a.trailing == b.trailing
  claim every i in at..a.tokens.size { a.tokens[i] == b.tokens[i] and a.spaces[i] == b.spaces[i] }

  // Both begin with all the blanks that the text does.
  gap_comes_first(a, at)
  gap_comes_first(b, at)
  one_place_to_stop(a.gap(at), a.from_token(at), b.gap(at), b.from_token(at), true)
  if at < a.tokens.size {
    stretch_comes_first(a, at)
    stretch_comes_first(b, at)
    a_end = stretch_end(touching(a.spaces), at)
    b_end = stretch_end(touching(b.spaces), at)
    one_place_to_stop(
      run_together(a.tokens, at, a_end),
      a.from_gap(a_end),
      run_together(b.tokens, at, b_end),
      b.from_gap(b_end),
      false,
    )

    // Both then have the first token of the same stretch.
    prove is_first_token(a.tokens, at, a_end) and is_first_token(b.tokens, at, b_end)
    prove a.tokens[at].text == b.tokens[at].text
    one_way_to_cut(a, b, at + 1)
  }
}

proof fn respaced_reading_is_right(parts: Split, plan: [Gap], profile: Profile) {
  require graphemes_ignore_what_follows(), is_split(parts), is_decided(plan, parts, profile)

  spaces = spaces_of(plan, parts, profile.rules)
  claim cut_text_of(parts, spaces).is_right()

  asked = meeting(
    parts.tokens,
    spaces_of(undone(undone(plan, :too_long), :would_merge), parts, profile.rules),
  )
  allowed = settled(parts.tokens, touching(parts.spaces), asked)
  prove every at in 0..plan.size {
    is_piece(parts.tokens[at], spaces[at]) and if spaces[at].is_empty() { allowed[at] }
  } by {
    prove is_piece(parts.tokens[at], parts.spaces[at])
    if at > 0 { prove is_piece(parts.tokens[at - 1], parts.spaces[at - 1]) }
    decided_gap(plan, parts, profile, at)
  }

  settled_stay_apart(parts.tokens, touching(parts.spaces), asked)
  prove every first in 0..plan.size {
    every end in first + 1..=plan.size {
      if all_touch(touching(spaces), first, end) { all_touch(allowed, first, end) }
    }
  }
}

// `again` is a split of the text that the plan gives.
pub proof fn reads_back(parts: Split, plan: [Gap], profile: Profile, again: Split) {
  require graphemes_ignore_what_follows(),
    is_split(parts),
    is_split(again),
    is_decided(plan, parts, profile)

  spaces = spaces_of(plan, parts, profile.rules)

  require again.source()
    == written(parts.tokens, spaces, 0, spaces.size) + parts.trailing_space.bytes

  claim again.tokens == parts.tokens and again.trailing_space == parts.trailing_space
  claim every at in 0..spaces.size { again.spaces[at].bytes == spaces[at] }

  respaced_reading_is_right(parts, plan, profile)
  one_way_to_cut(cut_text_of(parts, spaces), cut_text_of(again, again.spaces), 0)
}
