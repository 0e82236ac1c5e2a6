// Decides every gap, in three steps: the rules, then keeping tokens apart, and then the limit.

import ./gaps { Gap, Reason, changes_only_spaces, fits, is_asked, spaces_of }
import ./limit { keeps_limit, release_long_runs, too_long_gaps }
import ./merging { keep_tokens_apart, keeps_apart, meeting, settled }
import ./rules { Profile }
import ./stretches { touching }
import ./tokens { Split }

// The plan as it was before anything was given up for this reason.
pub spec fn undone(plan: [Gap], reason: Reason) -> [Gap] {
  opaque

  claim result.size == plan.size
  claim every at, gap in plan { result[at] == undone_gap(gap, reason) }

  plan.map(gap => undone_gap(gap, reason))
}

spec fn undone_gap(gap: Gap, reason: Reason) -> Gap {
  if gap is :given_up(rule, own) and own == reason { :ruled(rule) } else { gap }
}

pub spec fn is_decided(plan: [Gap], parts: Split, profile: Profile) -> Bool {
  apart = undone(plan, :too_long)
  asked = undone(apart, :would_merge)
  fits(plan, parts, profile.rules)
    and is_asked(asked, parts, profile.rules)
    and keeps_apart(asked, apart, parts, profile.rules)
    and keeps_limit(apart, plan, parts, profile)
}

pub fn decide(parts: Split, profile: Profile) -> List<Gap> {
  claim is_decided(result, parts, profile)
  claim changes_only_spaces(result, parts.spaces)
  claim result.is_empty() or result[0] is :unchanged

  var plan = gaps.plan(parts, profile.rules)
  spec asked = plan
  keep_tokens_apart(edit plan, parts, profile.rules)
  spec apart = plan
  prove undone(apart, :would_merge) == asked
  release_long_runs(edit plan, parts, profile)
  plan
}

// What a decided plan says of one gap.
pub proof fn decided_gap(plan: [Gap], parts: Split, profile: Profile, at: Int) {
  require is_decided(plan, parts, profile), 0 <= at < plan.size

  rules = profile.rules
  apart = undone(plan, :too_long)
  asked = meeting(parts.tokens, spaces_of(undone(apart, :would_merge), parts, rules))
  allowed = settled(parts.tokens, touching(parts.spaces), asked)
  claim plan[at].follows_rules(parts, at, rules)
  claim if plan[at] is :given_up(rule, :too_long) { rules[rule].spacing.is_bond }
  claim (plan[at] is :given_up(_, :would_merge)) == (asked[at] and not allowed[at])
  claim if plan[at] is :given_up(rule, :would_merge) {
    rules[rule].spacing == :absent and not parts.spaces[at].is_empty()
  }
}
