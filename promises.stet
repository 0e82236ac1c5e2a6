// The words for what `respace` promises. `parts` is the text that went in, and `spaces` is what
// each of its gaps has in the text that came out.

import ./gaps { Gap, applies, fits, spaces_of }
import ./report { GivenUp, given_up_gaps, is_list_of, points_to }
import ./rules { Rule }
import ./tokens { Split }

// Each gap has the space of the strongest rule that matches it, or else is listed under that rule.
// A gap that no rule applies to is as it was.
pub spec fn follows_priority(
  parts: Split,
  spaces: [[u8]],
  given_up: [GivenUp],
  rules: [Rule],
) -> Bool {
  spaces.size == parts.tokens.size and every at in 0..spaces.size {
    (spaces[at] == parts.spaces[at].bytes
        or any rule in 0..rules.size { applies(rules, rule, parts, at) })
      and every rule in 0..rules.size {
        if applies(rules, rule, parts, at) and spaces[at] != rules[rule].spacing.space.bytes {
          any bond in given_up {
            points_to(bond, parts.tokens, spaces, at) and bond.rule == rules[rule].name
          }
        }
      }
  }
}

pub proof fn priority_is_followed(parts: Split, plan: [Gap], given_up: [GivenUp], rules: [Rule]) {
  require fits(plan, parts, rules), is_list_of(given_up, parts, plan, rules)
  require every at, gap in plan { gap.follows_rules(parts, at, rules) }

  spaces = spaces_of(plan, parts, rules)
  claim follows_priority(parts, spaces, given_up, rules)

  prove every at in 0..plan.size {
    if plan[at] is :given_up(rule, _) {
      any bond in given_up {
        points_to(bond, parts.tokens, spaces, at) and bond.rule == rules[rule].name
      }
    }
  } by {
    if given_up_gaps(plan, plan.size).find(at) is some(i) {
      prove points_to(given_up[i], parts.tokens, spaces, at)
    }
  }
}
