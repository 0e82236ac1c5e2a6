// Proves that a second pass decides each gap as the first did.
//
// It has the same tokens, so the same rules win. The one difference is that a space which the first
// pass removed is no longer a bond, since its two sides now come glued. Each step is shown to give
// the same answer in spite of that.

import ../decision { decided_gap, is_decided, undone }
import ../gaps { Gap, applies, spaces_of }
import ../limit { bonded_text, one_way_to_settle, too_long_gaps }
import ../merging { meeting, same_removals, settled }
import ../report { GivenUp, given_up_gaps, is_list_of, lists }
import ../rules { Profile }
import ../spaces { cannot_break }
import ../stretches { touching }
import ../tokens { Split }

pub spec data Pass { parts: Split, plan: List<Gap>, profile: Profile }

spec fn Pass.apart(self) -> [Gap] { undone(@plan, :too_long) }
spec fn Pass.asked(self) -> [Gap] { undone(@apart(), :would_merge) }
spec fn Pass.spaces(self, plan: [Gap]) -> [[u8]] { spaces_of(plan, @parts, @profile.rules) }

// This pass is given the text that `first` returned.
spec fn Pass.follows(self, first: Pass) -> Bool {
  is_decided(first.plan, first.parts, first.profile)
    and is_decided(@plan, @parts, @profile)
    and identical(@profile, first.profile)
    and @parts.tokens == first.parts.tokens
    and every at, space in @parts.spaces { space.bytes == first.spaces(first.plan)[at] }
}

// The two plans are the same, except that this pass has nothing to do where there's no space.
spec fn Pass.repeats(self, own: [Gap], earlier: [Gap], at: Int) -> Bool {
  0 <= at < own.size
    and own.size == earlier.size == @parts.spaces.size
    and own[at] == if @parts.spaces[at].is_empty() { :unchanged } else { earlier[at] }
}

proof fn same_rule_wins(first: Pass, second: Pass, at: Int) {
  require second.follows(first), 0 <= at < first.plan.size
  claim second.repeats(second.asked(), first.asked(), at)
  claim second.spaces(second.asked())[at] == first.spaces(first.asked())[at]

  rules = first.profile.rules
  decided_gap(first.plan, first.parts, first.profile, at)
  prove first.asked()[at].follows_rules(first.parts, at, rules)
  prove second.asked()[at].follows_rules(second.parts, at, rules)
  prove every rule in 0..rules.size {
    applies(rules, rule, second.parts, at)
      == (applies(rules, rule, first.parts, at) and not second.parts.spaces[at].is_empty())
  }
}

proof fn same_spaces_stay(first: Pass, second: Pass) {
  require second.follows(first)
  claim every at in 0..first.plan.size { second.repeats(second.apart(), first.apart(), at) }

  prove every at in 0..first.plan.size {
    second.repeats(second.asked(), first.asked(), at)
      and second.spaces(second.asked())[at] == first.spaces(first.asked())[at]
  } by {
    same_rule_wins(first, second, at)
  }

  asked = meeting(first.parts.tokens, first.spaces(first.asked()))
  prove meeting(second.parts.tokens, second.spaces(second.asked())) == asked
  allowed = settled(first.parts.tokens, touching(first.parts.spaces), asked)
  prove every at in 0..asked.size {
    (if asked[at] and touching(first.parts.spaces)[at] { touching(second.parts.spaces)[at] })
      and if asked[at] and touching(second.parts.spaces)[at] { allowed[at] }
  } by {
    decided_gap(first.plan, first.parts, first.profile, at)
  }

  same_removals(
    first.parts.tokens,
    touching(first.parts.spaces),
    touching(second.parts.spaces),
    asked,
  )
}

proof fn same_bonds_go(first: Pass, second: Pass) {
  require second.follows(first)
  claim every at in 0..first.plan.size { second.repeats(second.plan, first.plan, at) }

  same_spaces_stay(first, second)
  before = bonded_text(first.apart(), first.parts, first.profile)
  after = bonded_text(second.apart(), second.parts, second.profile)
  released = too_long_gaps(first.plan)
  prove every at in 0..released.size {
    after.spaces[at] == before.spaces[at]
      and (after.bonds[at] == before.bonds[at] or (after.bonds[at] is none and not released[at]))
      and if after.bonds[at] is some(priority) {
        priority <= Int.max_value() and cannot_break(after.spaces[at])
      }
  } by {
    prove second.repeats(second.apart(), first.apart(), at)
    decided_gap(first.plan, first.parts, first.profile, at)
  }

  prove after.spaces == before.spaces
  limit.still_settled(before, after, released)
  prove every at in 0..released.size { too_long_gaps(second.plan)[at] == released[at] } by {
    one_way_to_settle(after, released, too_long_gaps(second.plan), at)
  }
}

proof fn same_gaps_listed(a: [Gap], b: [Gap], end: Int) {
  require 0 <= end <= a.size == b.size
  require every at in 0..a.size { (a[at] is :given_up(_, _)) == (b[at] is :given_up(_, _)) }
  claim given_up_gaps(a, end) == given_up_gaps(b, end)

  if end > 0 { same_gaps_listed(a, b, end - 1) }
}

pub proof fn passes_agree(
  first: Pass,
  first_list: [GivenUp],
  second: Pass,
  second_list: [GivenUp],
) {
  rules = first.profile.rules

  require second.follows(first)
  require is_list_of(first_list, first.parts, first.plan, rules)
  require is_list_of(second_list, second.parts, second.plan, rules)

  claim second.spaces(second.plan) == first.spaces(first.plan) and second_list == first_list

  same_bonds_go(first, second)
  prove every at in 0..first.plan.size {
    second.spaces(second.plan)[at] == first.spaces(first.plan)[at]
      and (second.plan[at] == first.plan[at]
        or (second.plan[at] is :unchanged and first.plan[at] is :ruled(_)))
  } by {
    prove second.repeats(second.plan, first.plan, at)
    decided_gap(first.plan, first.parts, first.profile, at)
  }

  prove second.spaces(second.plan) == first.spaces(first.plan)
  same_gaps_listed(first.plan, second.plan, first.plan.size)
  listed = given_up_gaps(first.plan, first.plan.size)
  prove every i in 0..listed.size { second_list[i] == first_list[i] } by {
    prove lists(first_list[i], first.parts, first.plan, rules, listed[i])
    prove lists(second_list[i], second.parts, second.plan, rules, listed[i])
  }
}
