// Words for claims about a list of tokens and the spaces before them. A stretch is tokens that
// touch, with a space or an end of the text on each side.

import ./tokens { Token }

// The tokens from `first` up to `end`, with no spaces.
pub spec fn run_together(tokens: [Token], first: Int, end: Int) -> [u8] {
  decreases end - first
  claim is_utf8(result)

  if not (0 <= first < end <= tokens.size) { return [] }
  tokens[first].text.bytes + run_together(tokens, first + 1, end)
}

// Whether each token touches the one before it.
pub spec fn touching(spaces: [[u8]]) -> [Bool] {
  claim result.size == spaces.size
  claim every at in 0..spaces.size { result[at] == spaces[at].is_empty() }

  spaces.map(space => space.is_empty())
}

// The tokens from `first` up to `end` all touch.
pub spec fn all_touch(touches: [Bool], first: Int, end: Int) -> Bool {
  0 <= first < end <= touches.size and every at in first + 1..end { touches[at] }
}

// The first token of the stretch that has token `at`.
pub spec fn stretch_start(touches: [Bool], at: Int) -> Int {
  require 0 <= at < touches.size
  claim all_touch(touches, result, at + 1)
  claim result == 0 or not touches[result]

  if at > 0 and touches[at] { stretch_start(touches, at - 1) } else { at }
}

// Where the stretch that has token `at` ends.
pub spec fn stretch_end(touches: [Bool], at: Int) -> Int {
  require 0 <= at < touches.size
  decreases touches.size - at
  claim all_touch(touches, at, result)
  claim result == touches.size or not touches[result]

  if at + 1 < touches.size and touches[at + 1] { stretch_end(touches, at + 1) } else { at + 1 }
}

// Puts the tokens from `first` up to `end` together with no spaces.
pub fn joined(tokens: [Token], first: Size, end: Size) -> Text {
  require first <= end <= tokens.size
  claim result == run_together(tokens, first, end)

  var text = ""
  for at in first..end { text.add(tokens[at].text) }

  text
}
