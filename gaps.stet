// What becomes of each gap. A list of gaps has one for each token, which is the gap before it.

import ./rules { Rule, Spacing, is_strongest, winner }
import ./spaces { is_all_spaces, without_spaces, without_spaces_join }
import ./tokens { Split, written }

// Why a rule couldn't have its way.
pub type Reason =
  | too_long  // The bond would make a run longer than the limit, so the gap is an ordinary space.
  | would_merge  // Removing the space would run two tokens into one, or make HTML, so it stays.

// A case's number is the position of the rule that won the gap.
pub type Gap = unchanged | ruled(Size) | given_up(Size, Reason)

// The rule wins the gap before token `at`, and may change it. That's so if the gap has nothing but
// spaces, and has at least one unless the rule inserts.
pub spec fn applies(rules: [Rule], rule: Int, parts: Split, at: Int) -> Bool {
  0 <= at < parts.tokens.size
    and is_strongest(rules, rule, parts.tokens[..at], parts.tokens[at..])
    and without_spaces(parts.spaces[at]).is_empty()
    and (not parts.spaces[at].is_empty()
      or (rules[rule].inserts and rules[rule].spacing != :absent))
}

pub spec fn changes_only_spaces(planned: [Gap], spaces: [Str]) -> Bool {
  planned.size == spaces.size and every at in 0..spaces.size {
    planned[at] is :unchanged or without_spaces(spaces[at]).is_empty()
  }
}

pub spec fn Gap.follows_rules(self, parts: Split, at: Int, rules: [Rule]) -> Bool {
  match self {
    :unchanged => every rule in 0..rules.size { not applies(rules, rule, parts, at) }
    :ruled(rule) | :given_up(rule, _) => applies(rules, rule, parts, at)
  }
}

// Each gap is with the rule that wins it, and nothing has been given up.
pub spec fn is_asked(planned: [Gap], parts: Split, rules: [Rule]) -> Bool {
  planned.size == parts.tokens.size and every at, gap in planned {
    gap is not :given_up(_, _) and gap.follows_rules(parts, at, rules)
  }
}

// Gives each gap to the rule that wins it.
pub fn plan(parts: Split, rules: [Rule]) -> List<Gap> {
  claim changes_only_spaces(result, parts.spaces)
  claim fits(result, parts, rules)
  claim is_asked(result, parts, rules)
  claim result.is_empty() or result[0] is :unchanged  // No rule matches before the first token.

  List.filled_by(parts.tokens.size, at => plan_gap(parts, at, rules))
}

fn plan_gap(parts: Split, at: Size, rules: [Rule]) -> Gap {
  require at < parts.tokens.size
  claim result is not :given_up(_, _) and result.follows_rules(parts, at, rules)
  claim at > 0 or result is :unchanged

  space = parts.spaces[at]
  if not is_all_spaces(space) { return :unchanged }

  // A winner that doesn't insert still wins. If a weaker rule could add a space, a second pass
  // would hand that space to the winner.
  position = winner(rules, parts.tokens[..at], parts.tokens[at..]) else return :unchanged
  if space.is_empty() and not rules[position].adds_space() { return :unchanged }

  :ruled(position)
}

pub fn Gap.give_up(edit self, reason: Reason) {
  :ruled(rule) = self else panic("only what a rule asked for can be given up")
  self = :given_up(rule, reason)
}

pub spec fn Gap.bond(self, rules: [Rule]) -> Int? {
  if self is :ruled(rule) and rule < rules.size and rules[rule].spacing != :ordinary {
    rules[rule].priority
  } else {
    none
  }
}

// Returns the priority of the rule that has made this gap a bond, if one has.
pub fn Gap.bond_priority(self, rules: [Rule]) -> Int? {
  claim result == @bond(rules)

  :ruled(rule) = self else return none
  if rules[rule].spacing.is_bond { rules[rule].priority } else { none }
}

// The plan has a gap for each token, and only names rules that there are.
pub spec fn fits(planned: [Gap], parts: Split, rules: [Rule]) -> Bool {
  planned.size == parts.tokens.size and every at in 0..planned.size {
    if planned[at] is :ruled(rule) | :given_up(rule, _) { rule < rules.size }
  }
}

spec fn Gap.spaced(self, came: [u8], rules: [Rule]) -> [u8] {
  match self {
    :ruled(rule) if rule < rules.size => rules[rule].spacing.space.bytes
    :given_up(_, :too_long) => " ".bytes
    else => came
  }
}

// What each gap has in the text that the plan gives.
pub spec fn spaces_of(planned: [Gap], parts: Split, rules: [Rule]) -> [[u8]] {
  opaque

  claim result.size == parts.spaces.size
  claim every at in 0..result.size {
    result[at] == (planned.get(at) else :unchanged).spaced(parts.spaces[at], rules)
  }

  range_list(0, parts.spaces.size)
    .map(at => (planned.get(at) else :unchanged).spaced(parts.spaces[at], rules))
}

// Returns what the gap has in the respaced text, if it `came` with that space.
pub fn Gap.space(self, came: Str, rules: [Rule]) -> Str {
  claim result == @spaced(came, rules)

  match self {
    :unchanged | :given_up(_, :would_merge) => came
    :given_up(_, :too_long) => Spacing.ordinary.space
    :ruled(position) => rules[position].spacing.space
  }
}

pub proof fn keeps_other_characters(planned: [Gap], parts: Split, rules: [Rule], end: Int) {
  require changes_only_spaces(planned, parts.spaces), 0 <= end <= planned.size

  spec spaces = spaces_of(planned, parts, rules)
  spec before = written(parts.tokens, parts.spaces, 0, end)
  spec after = written(parts.tokens, spaces, 0, end)
  claim is_utf8(before) and is_utf8(after) and without_spaces(after) == without_spaces(before)

  if end > 0 {
    keeps_other_characters(planned, parts, rules, end - 1)
    prove is_utf8(spaces[end - 1])
      and without_spaces(spaces[end - 1]) == without_spaces(parts.spaces[end - 1])
    without_spaces_join(written(parts.tokens, parts.spaces, 0, end - 1), parts.spaces[end - 1])
    without_spaces_join(written(parts.tokens, spaces, 0, end - 1), spaces[end - 1])
    without_spaces_join(
      written(parts.tokens, parts.spaces, 0, end - 1) + parts.spaces[end - 1].bytes,
      parts.tokens[end - 1].text,
    )
    without_spaces_join(
      written(parts.tokens, spaces, 0, end - 1) + spaces[end - 1],
      parts.tokens[end - 1].text,
    )
  }
}
