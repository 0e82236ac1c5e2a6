// Writes out a text by its plan, and lists what was given up.

import ./gaps { Gap, Reason, fits, spaces_of }
import ./rules { Rule }
import ./stretches { joined, run_together, stretch_end, stretch_start, touching }
import ./tokens { Split, Token, written }

pub data Respaced {
  text: Text,
  given_up: List<GivenUp>,  // In the order of the text.
}

// A bond that a rule asked for and didn't get.
pub data GivenUp {
  at: Size,     // Where its gap begins in the respaced text, in bytes.
  left: Text,   // What comes before the gap, back to the previous space.
  right: Text,  // What comes after it, up to the next space.
  rule: Text,   // The rule's name.
  reason: Reason,
}

// `bond` has the position and the two sides of gap `at`, in the text that has these spaces.
pub spec fn points_to(bond: GivenUp, tokens: [Token], spaces: [[u8]], at: Int) -> Bool {
  0 < at < spaces.size
    and bond.at == written(tokens, spaces, 0, at).size
    and bond.left == run_together(tokens, stretch_start(touching(spaces), at - 1), at)
    and bond.right == run_together(tokens, at, stretch_end(touching(spaces), at))
}

pub spec fn lists(bond: GivenUp, parts: Split, plan: [Gap], rules: [Rule], at: Int) -> Bool {
  plan.get(at) is some(:given_up(rule, reason))
    and rule < rules.size
    and bond.rule == rules[rule].name
    and bond.reason == reason
    and points_to(bond, parts.tokens, spaces_of(plan, parts, rules), at)
}

// The gaps before `end` that were given up, in order.
pub spec fn given_up_gaps(plan: [Gap], end: Int) -> [Int] {
  require 0 <= end <= plan.size
  claim every at in result { 0 <= at < end and plan[at] is :given_up(_, _) }
  claim every at in 0..end {
    if plan[at] is :given_up(_, _) { result.has(at) }
  }

  claim every b in 0..result.size {
    every a in 0..b { result[a] < result[b] }
  }

  if end == 0 { return [] }
  before = given_up_gaps(plan, end - 1)
  if plan[end - 1] is :given_up(_, _) { before + [end - 1] } else { before }
}

// There's one entry for each gap that the plan gave up, in order.
pub spec fn is_list_of(given_up: [GivenUp], parts: Split, plan: [Gap], rules: [Rule]) -> Bool {
  listed = given_up_gaps(plan, plan.size)
  given_up.size == listed.size
    and every i in 0..listed.size { lists(given_up[i], parts, plan, rules, listed[i]) }
}

// Each position is between two characters of the text, and none is before an earlier one.
pub spec fn is_in_order(respaced: Respaced) -> Bool {
  are_in_order(respaced.given_up, respaced.text)
}

spec fn are_in_order(given_up: [GivenUp], text: [u8]) -> Bool {
  every i, bond in given_up {
    text.is_boundary(bond.at) and (i == 0 or given_up[i - 1].at <= bond.at)
  }
}

// `rewrite` has a loop like this one for HTML. They stay apart because the claims here say that a
// gap is just its space, while one in HTML may hold markup.
pub fn report(parts: Split, plan: [Gap], rules: [Rule]) -> Respaced {
  proved require fits(plan, parts, rules) and plan.first() is not some(:given_up(_, _))
  spec spaces = spaces_of(plan, parts, rules)
  claim result.text == written(parts.tokens, spaces, 0, plan.size) + parts.trailing_space.bytes
  claim is_list_of(result.given_up, parts, plan, rules) and is_in_order(result)

  var text = "", given_up = List<GivenUp>()
  for at, token in parts.tokens {
    spec so_far = given_up_gaps(plan, at)

    invariant text == written(parts.tokens, spaces, 0, at)
    invariant given_up.size == so_far.size and are_in_order(given_up, text)
    invariant every i in 0..so_far.size { lists(given_up[i], parts, plan, rules, so_far[i]) }

    if lost_bond(parts, plan, rules, at) is some(lost) {
      given_up.push(lost.listed(text.size, (first, end) => joined(parts.tokens, first, end)))
    }

    text.add(plan[at].space(parts.spaces[at], rules))
    text.add(token.text)
  }

  text.add(parts.trailing_space)
  Respaced { text, given_up }
}

// A bond that a plan gave up, however the text is written. Its left side is the tokens from `first`
// up to `gap`, and its right side goes on from there up to `end`.
pub data LostBond { first: Size, gap: Size, end: Size, rule: Str, reason: Reason }

// Returns none if the plan didn't give up gap `at`.
pub inline fn lost_bond(parts: Split, plan: [Gap], rules: [Rule], at: Size) -> LostBond? {
  proved require fits(plan, parts, rules)

  :given_up(rule, reason) = plan[at] else return none
  (first, end) = reach_of_sides(parts, plan, rules, at)
  LostBond { first, gap: at, end, rule: rules[rule].name, reason }
}

// The caller knows how the text is written. So it gives the gap's position in bytes, and `side`,
// which returns the text of a range of tokens.
pub inline fn LostBond.listed(self, position: Size, side: fn(Size, Size) -> Text) -> GivenUp {
  GivenUp {
    at: position,
    left: side(@first, @gap),
    right: side(@gap, @end),
    rule: @rule,
    reason: @reason,
  }
}

// Returns the first token of gap `at`'s left side, and where its right side ends. Each side goes as
// far as the next space in the respaced text.
fn reach_of_sides(parts: Split, plan: [Gap], rules: [Rule], at: Size) -> (Size, Size) {
  require 0 < at < plan.size
  proved require fits(plan, parts, rules)
  spec touches = touching(spaces_of(plan, parts, rules))
  claim result.0 == stretch_start(touches, at - 1) and result.1 == stretch_end(touches, at)

  var first = at - 1, end = at + 1
  while first > 0 and plan[first].space(parts.spaces[first], rules).is_empty() { first -= 1 }

  while end < plan.size and plan[end].space(parts.spaces[end], rules).is_empty() { end += 1 }

  (first, end)
}
