// What becomes of each gap. A list of gaps has one for each token, which is the gap before it.

import ./rules { Rule, Spacing, winner }
import ./spaces { is_all_spaces, without_spaces }
import ./tokens { Token, joined }

// Why a rule couldn't have its way.
pub type Reason =
  | too_long  // The bond would make a run longer than the limit, so the gap is an ordinary space.
  | would_merge  // Removing the space would run two tokens into one, so it stays.

// A case's number is the position of the rule that won the gap.
pub type Gap = unchanged | ruled(Size) | given_up(Size, Reason)

pub spec fn changes_only_spaces(planned: [Gap], tokens: [Token]) -> Bool {
  planned.size == tokens.size and every at in 0..tokens.size {
    planned[at] is :unchanged or without_spaces(tokens[at].space_before).is_empty()
  }
}

// Gives each gap to the rule that wins it.
pub fn plan(tokens: [Token], rules: [Rule]) -> List<Gap> {
  claim changes_only_spaces(result, tokens)

  List.filled_by(tokens.size, at => plan_gap(tokens, at, rules))
}

fn plan_gap(tokens: [Token], at: Size, rules: [Rule]) -> Gap {
  require at < tokens.size
  claim result is :unchanged or without_spaces(tokens[at].space_before).is_empty()

  space = tokens[at].space_before
  if not is_all_spaces(space) { return :unchanged }

  // A winner that doesn't insert still wins. If a weaker rule could add a space, a second pass
  // would hand that space to the winner.
  position = winner(rules, tokens[..at], tokens[at..]) else return :unchanged
  if space.is_empty() and not rules[position].adds_space() { return :unchanged }

  :ruled(position)
}

// After the plan is made, a gap can be given up, but it can't go to another rule.
pub spec fn only_gives_up(before: [Gap], after: [Gap]) -> Bool {
  before.size == after.size and every at in 0..before.size {
    after[at] == before[at]
      or (before[at] is :ruled(rule) and after[at] is :given_up(same, _) and same == rule)
  }
}

pub fn Gap.give_up(edit self, reason: Reason) {
  :ruled(rule) = self else panic("only what a rule asked for can be given up")
  self = :given_up(rule, reason)
}

// Returns what goes before `token` in the respaced text.
pub fn Gap.space(self, token: Token, rules: [Rule]) -> Str {
  claim result == token.space_before
    or (self is not :unchanged and without_spaces(result).is_empty())

  match self {
    :unchanged | :given_up(_, :would_merge) => token.space_before
    :given_up(_, :too_long) => Spacing.ordinary.space
    :ruled(position) => rules[position].spacing.space
  }
}

// Returns the text on each side of gap `at`, as far as the next space in the respaced text.
pub fn sides(planned: [Gap], tokens: [Token], rules: [Rule], at: Size) -> (Text, Text) {
  require 0 < at < tokens.size

  var first = at - 1, end = at + 1
  while first > 0 and planned[first].space(tokens[first], rules).is_empty() { first -= 1 }
  while end < tokens.size and planned[end].space(tokens[end], rules).is_empty() { end += 1 }
  (joined(tokens[first..at]), joined(tokens[at..end]))
}
