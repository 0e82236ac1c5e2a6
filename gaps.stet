// What becomes of each gap. A list of gaps has one for each token, which is the gap before it.

import ./rules { Rule, Spacing, winner }
import ./spaces { is_all_spaces, without_spaces }
import ./tokens { Split, joined }

// Why a rule couldn't have its way.
pub type Reason =
  | too_long  // The bond would make a run longer than the limit, so the gap is an ordinary space.
  | would_merge  // Removing the space would run two tokens into one, so it stays.

// A case's number is the position of the rule that won the gap.
pub type Gap = unchanged | ruled(Size) | given_up(Size, Reason)

pub spec fn changes_only_spaces(planned: [Gap], spaces: [Str]) -> Bool {
  planned.size == spaces.size and every at in 0..spaces.size {
    planned[at] is :unchanged or without_spaces(spaces[at]).is_empty()
  }
}

// Gives each gap to the rule that wins it.
pub fn plan(parts: Split, rules: [Rule]) -> List<Gap> {
  claim changes_only_spaces(result, parts.spaces)

  List.filled_by(parts.tokens.size, at => plan_gap(parts, at, rules))
}

fn plan_gap(parts: Split, at: Size, rules: [Rule]) -> Gap {
  require at < parts.tokens.size
  claim result is :unchanged or without_spaces(parts.spaces[at]).is_empty()

  space = parts.spaces[at]
  if not is_all_spaces(space) { return :unchanged }

  // A winner that doesn't insert still wins. If a weaker rule could add a space, a second pass
  // would hand that space to the winner.
  position = winner(rules, parts.tokens[..at], parts.tokens[at..]) else return :unchanged
  if space.is_empty() and not rules[position].adds_space() { return :unchanged }

  :ruled(position)
}

// After the plan is made, a gap can be given up, but it can't go to another rule.
pub spec fn only_gives_up(before: [Gap], after: [Gap]) -> Bool {
  before.size == after.size and every at in 0..before.size {
    after[at] == before[at]
      or (before[at] is :ruled(rule) and after[at] is :given_up(same, _) and same == rule)
  }
}

pub fn Gap.give_up(edit self, reason: Reason) {
  :ruled(rule) = self else panic("only what a rule asked for can be given up")
  self = :given_up(rule, reason)
}

// Returns what the gap has in the respaced text, if it `came` with that space.
pub fn Gap.space(self, came: Str, rules: [Rule]) -> Str {
  claim result == came or (self is not :unchanged and without_spaces(result).is_empty())

  match self {
    :unchanged | :given_up(_, :would_merge) => came
    :given_up(_, :too_long) => Spacing.ordinary.space
    :ruled(position) => rules[position].spacing.space
  }
}

// Returns the text on each side of gap `at`, as far as the next space in the respaced text.
pub fn sides(planned: [Gap], parts: Split, rules: [Rule], at: Size) -> (Text, Text) {
  require 0 < at < parts.tokens.size

  var first = at - 1, end = at + 1
  while first > 0 and planned[first].space(parts.spaces[first], rules).is_empty() { first -= 1 }
  while end < planned.size and planned[end].space(parts.spaces[end], rules).is_empty() { end += 1 }
  (joined(parts.tokens[first..at]), joined(parts.tokens[at..end]))
}
