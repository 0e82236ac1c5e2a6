// What becomes of each gap. A list of gaps has one for each token, which is the gap before it.

import ./rules { Rule, Spacing, winner }
import ./spaces { is_layout }
import ./tokens { Token, joined }

// Why a rule couldn't have its way.
pub type Reason =
  | too_long  // The bond would make a run longer than the limit, so the gap is an ordinary space.
  | would_merge  // Removing the space would run two tokens into one, so it stays.

// A case's number is the position of the rule that won the gap.
pub type Gap = unchanged | ruled(Size) | given_up(Size, Reason)

// Gives each gap to the rule that wins it.
pub fn plan(tokens: [Token], rules: [Rule]) -> List<Gap> {
  List.filled_by(tokens.size, at => plan_gap(tokens, at, rules))
}

fn plan_gap(tokens: [Token], at: Size, rules: [Rule]) -> Gap {
  space = tokens[at].space_before
  if space.chars.any(c => is_layout(c)) { return :unchanged }

  // A winner that doesn't insert still wins. If a weaker rule could add a space, a second pass
  // would hand that space to the winner.
  position = winner(rules, tokens[..at], tokens[at..]) else return :unchanged
  if space.is_empty() and not rules[position].adds_space() { return :unchanged }

  :ruled(position)
}

pub fn Gap.give_up(edit self, reason: Reason) {
  :ruled(rule) = self else panic("only what a rule asked for can be given up")
  self = :given_up(rule, reason)
}

// Returns what goes before `token` in the respaced text.
pub fn Gap.space(self, token: Token, rules: [Rule]) -> Str {
  match self {
    :unchanged | :given_up(_, :would_merge) => token.space_before
    :given_up(_, :too_long) => Spacing.ordinary.space
    :ruled(position) => rules[position].spacing.space
  }
}

// Returns the text on each side of gap `at`, as far as the next space in the respaced text.
pub fn sides(planned: [Gap], tokens: [Token], rules: [Rule], at: Size) -> (Text, Text) {
  require 0 < at < tokens.size

  var first = at - 1, end = at + 1
  while first > 0 and planned[first].space(tokens[first], rules).is_empty() { first -= 1 }
  while end < tokens.size and planned[end].space(tokens[end], rules).is_empty() { end += 1 }
  (joined(tokens[first..at]), joined(tokens[at..end]))
}
