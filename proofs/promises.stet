part of promises

spec fn Outcome.comes_from(self, plan: [Gap]) -> Bool {
  is_decided(plan, @parts, @profile)
    and @spaces == spaces_of(plan, @parts, @profile.rules)
    and is_list_of(@given_up, @parts, plan, @profile.rules)
}

pub proof fn promises_are_kept(outcome: Outcome, plan: [Gap]) {
  require outcome.comes_from(plan)
  claim outcome.follows_priority() and outcome.runs_fit() and outcome.had_to_give_up()

  priority_is_followed(outcome, plan)
  limit_is_kept(outcome, plan)
  list_is_right(outcome, plan)
}

// What the plan has for a gap, in the promises' words.
proof fn gap_in_words(outcome: Outcome, plan: [Gap], at: Int) {
  require outcome.comes_from(plan), 0 <= at < plan.size

  rules = outcome.profile.rules
  bonded = bonded_text(undone(plan, :too_long), outcome.parts, outcome.profile)
  claim every rule in 0..rules.size {
    outcome.applies(rule, at) == (plan[at] is :ruled(own) | :given_up(own, _) and own == rule)
      and outcome.obeys(rule, at) == (plan[at] is :ruled(own) and own == rule)
  }

  claim bonded.holds(too_long_gaps(plan), at) == cannot_break(outcome.spaces[at])
  claim if cannot_break(outcome.spaces[at]) { bonded.spaces[at] == outcome.spaces[at] }

  decision.decided_gap(plan, outcome.parts, outcome.profile, at)
}

proof fn priority_is_followed(outcome: Outcome, plan: [Gap]) {
  require outcome.comes_from(plan)
  claim outcome.follows_priority()

  prove every at in 0..plan.size {
    (outcome.spaces[at] == outcome.parts.spaces[at].bytes
        or any rule in 0..outcome.profile.rules.size { outcome.applies(rule, at) })
      and every rule in 0..outcome.profile.rules.size {
        if outcome.applies(rule, at) {
          outcome.obeys(rule, at)
            or any bond in outcome.given_up { outcome.describes(bond, rule, at) }
        }
      }
  } by {
    gap_in_words(outcome, plan, at)
    if plan[at] is :given_up(own, _) and given_up_gaps(plan, plan.size).find(at) is some(i) {
      prove outcome.describes(outcome.given_up[i], own, at)
    }
  }
}

proof fn same_width(tokens: [Token], a: [[u8]], b: [[u8]], first: Int, end: Int) {
  require 0 <= first < end <= a.size == b.size, every at in first + 1..end { a[at] == b[at] }
  claim width(tokens, a, first, end) == width(tokens, b, first, end)

  if first < end - 1 { same_width(tokens, a, b, first, end - 1) }
}

proof fn run_fits(outcome: Outcome, plan: [Gap], first: Int, end: Int) {
  require outcome.comes_from(plan), outcome.is_bonded_run(first, end)
  claim width(outcome.parts.tokens, outcome.spaces, first, end) <= outcome.profile.limit

  bonded = bonded_text(undone(plan, :too_long), outcome.parts, outcome.profile)
  prove every at in first + 1..end {
    bonded.holds(too_long_gaps(plan), at)
      and bonded.spaces[at] == outcome.spaces[at]
      and every rule in 0..outcome.profile.rules.size {
        if outcome.keeps_bond(rule, at) { bonded.is_bond(at) }
      }
  } by {
    gap_in_words(outcome, plan, at)
  }

  prove bonded.is_bonded_run(too_long_gaps(plan), first, end)
  same_width(bonded.tokens, bonded.spaces, outcome.spaces, first, end)
}

proof fn limit_is_kept(outcome: Outcome, plan: [Gap]) {
  require outcome.comes_from(plan)
  claim outcome.runs_fit()

  prove every first in 0..plan.size {
    every end in first + 1..=plan.size {
      if outcome.is_bonded_run(first, end) {
        width(outcome.parts.tokens, outcome.spaces, first, end) <= outcome.profile.limit
      }
    }
  } by {
    run_fits(outcome, plan, first, end)
  }
}

proof fn release_is_explained(
  outcome: Outcome,
  plan: [Gap],
  rule: Size,
  first: Int,
  at: Int,
  end: Int,
) {
  require outcome.comes_from(plan),
    0 <= first < at < end <= plan.size,
    plan[at] == :given_up(rule, :too_long)

  rules = outcome.profile.rules
  bonded = bonded_text(undone(plan, :too_long), outcome.parts, outcome.profile)

  require bonded.rules_out(too_long_gaps(plan), at, first, end)

  claim outcome.is_weakest_of_long_run(rule, first, at, end)

  decision.decided_gap(plan, outcome.parts, outcome.profile, at)
  prove bonded.bonds[at] == some(rules[rule].priority)
  prove every gap in first + 1..end {
    gap == at
      or (cannot_break(outcome.spaces[gap])
        and bonded.spaces[gap] == outcome.spaces[gap]
        and every other in 0..rules.size {
          if outcome.keeps_bond(other, gap) { bonded.bonds[gap] == some(rules[other].priority) }
        })
  } by {
    gap_in_words(outcome, plan, gap)
  }
}

proof fn merge_is_explained(outcome: Outcome, plan: [Gap], first: Int, at: Int, end: Int) {
  require outcome.comes_from(plan),
    first < at < end,
    would_merge(outcome.parts.tokens, first, at, end)

  asked = undone(undone(plan, :too_long), :would_merge)

  require all_touch(
    merging.meeting(outcome.parts.tokens, spaces_of(asked, outcome.parts, outcome.profile.rules)),
    first,
    end,
  )

  claim outcome.keeps_apart(first, at, end)
}

proof fn entry_is_explained(outcome: Outcome, plan: [Gap], bond: GivenUp, rule: Size, at: Int) {
  require outcome.comes_from(plan),
    report.lists(bond, outcome.parts, plan, outcome.profile.rules, at)
  require plan[at] == :given_up(rule, bond.reason)
  claim outcome.explains(bond, rule, at)

  gap_in_words(outcome, plan, at)
  decision.decided_gap(plan, outcome.parts, outcome.profile, at)
  apart = undone(plan, :too_long)
  if bond.reason == :too_long {
    bonded = bonded_text(apart, outcome.parts, outcome.profile)
    prove too_long_gaps(plan).get(at) == true
    prove every first in 0..at {
      every end in at + 1..=plan.size {
        if bonded.rules_out(too_long_gaps(plan), at, first, end) {
          outcome.is_weakest_of_long_run(rule, first, at, end)
        }
      }
    } by {
      release_is_explained(outcome, plan, rule, first, at, end)
    }
  } else {
    asked = merging.meeting(
      outcome.parts.tokens,
      spaces_of(undone(apart, :would_merge), outcome.parts, outcome.profile.rules),
    )
    merging.only_merges_are_parted(outcome.parts.tokens, touching(outcome.parts.spaces), asked, at)
    prove every first in 0..at {
      every end in at + 1..=plan.size {
        if all_touch(asked, first, end) and would_merge(outcome.parts.tokens, first, at, end) {
          outcome.keeps_apart(first, at, end)
        }
      }
    } by {
      merge_is_explained(outcome, plan, first, at, end)
    }
  }
}

proof fn written_grows(tokens: [Token], spaces: [[u8]], at: Int, later: Int) {
  require 0 <= at < later <= tokens.size == spaces.size
  claim written(tokens, spaces, 0, at).size + spaces[at].size
    <= written(tokens, spaces, 0, later).size

  if at < later - 1 { written_grows(tokens, spaces, at, later - 1) }
}

proof fn list_is_right(outcome: Outcome, plan: [Gap]) {
  require outcome.comes_from(plan)
  claim outcome.had_to_give_up()

  listed = given_up_gaps(plan, plan.size)
  prove every i in 0..listed.size {
    any at in 0..outcome.spaces.size {
      any rule in 0..outcome.profile.rules.size { outcome.explains(outcome.given_up[i], rule, at) }
    }
  } by {
    if plan[listed[i]] is :given_up(own, _) {
      entry_is_explained(outcome, plan, outcome.given_up[i], own, listed[i])
    }
  }

  prove every i in 1..listed.size { outcome.given_up[i - 1].at < outcome.given_up[i].at } by {
    decision.decided_gap(plan, outcome.parts, outcome.profile, listed[i - 1])
    written_grows(outcome.parts.tokens, outcome.spaces, listed[i - 1], listed[i])
  }
}
