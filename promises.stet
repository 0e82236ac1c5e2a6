// The words for the claims of `respace_visible` in nobreak.stet. They speak of texts and rules, and
// not of how it works.

import ./decision { is_decided, undone }
import ./gaps { Gap, applies, spaces_of }
import ./limit { bonded_text, too_long_gaps, width }
import ./merging { would_merge }
import ./report { GivenUp, given_up_gaps, is_list_of, points_to }
import ./rules { Profile }
import ./spaces { cannot_break }
import ./stretches { all_touch, touching }
import ./tokens { Split, Token, written }

part proofs/promises

// `parts` is the text that went in, and `spaces` is what each of its gaps has in the one that came
// out.
pub spec data Outcome {
  parts: Split,
  profile: Profile,
  spaces: List<List<u8>>,
  given_up: List<GivenUp>,
}

spec fn Outcome.applies(self, rule: Int, at: Int) -> Bool {
  at < @spaces.size and applies(@profile.rules, rule, @parts, at)
}

// The rule wins the gap, and the gap has its space.
spec fn Outcome.obeys(self, rule: Int, at: Int) -> Bool {
  @applies(rule, at) and @spaces[at] == @profile.rules[rule].spacing.space.bytes
}

spec fn Outcome.keeps_bond(self, rule: Int, at: Int) -> Bool {
  @obeys(rule, at) and @profile.rules[rule].spacing != :ordinary
}

// The rule wins the gap but didn't get its space, and `bond` says so.
spec fn Outcome.describes(self, bond: GivenUp, rule: Int, at: Int) -> Bool {
  @applies(rule, at)
    and not @obeys(rule, at)
    and bond.rule == @profile.rules[rule].name
    and points_to(bond, @parts.tokens, @spaces, at)
}

// Each gap has the space of the strongest rule that matches it, or else is listed under that rule.
// A gap that no rule applies to is as it was.
pub spec fn Outcome.follows_priority(self) -> Bool {
  opaque

  @spaces.size == @parts.spaces.size and every at in 0..@spaces.size {
    (@spaces[at] == @parts.spaces[at].bytes
        or any rule in 0..@profile.rules.size { @applies(rule, at) })
      and every rule in 0..@profile.rules.size {
        if @applies(rule, at) {
          @obeys(rule, at) or any bond in @given_up { @describes(bond, rule, at) }
        }
      }
  }
}

// No line can break among these tokens, and a rule's bond has a part in that.
spec fn Outcome.is_bonded_run(self, first: Int, end: Int) -> Bool {
  0 <= first < end <= @spaces.size
    and (every at in first + 1..end { cannot_break(@spaces[at]) })
    and any at in first + 1..end {
      any rule in 0..@profile.rules.size { @keeps_bond(rule, at) }
    }
}

pub spec fn Outcome.runs_fit(self) -> Bool {
  opaque

  every first in 0..@spaces.size {
    every end in first + 1..=@spaces.size {
      if @is_bonded_run(first, end) { width(@parts.tokens, @spaces, first, end) <= @profile.limit }
    }
  }
}

// With the rule's space in gap `at`, these tokens would be a run that's too long. Each of the run's
// other bonds is stronger, or is as strong and earlier.
spec fn Outcome.is_weakest_of_long_run(self, rule: Int, first: Int, at: Int, end: Int) -> Bool {
  opaque

  rules = @profile.rules
  0 <= rule < rules.size
    and 0 <= first < at < end <= @spaces.size
    and width(@parts.tokens, @spaces.with_item_at(at, rules[rule].spacing.space.bytes), first, end)
      > @profile.limit
    and every gap in first + 1..end {
      gap == at
        or (cannot_break(@spaces[gap]) and every other in 0..rules.size {
          if @keeps_bond(other, gap) {
            rules[other].priority > rules[rule].priority
              or (rules[other].priority == rules[rule].priority and gap < at)
          }
        })
    }
}

// The rules would leave these tokens with no spaces, and gap `at` would then be inside a token.
spec fn Outcome.keeps_apart(self, first: Int, at: Int, end: Int) -> Bool {
  opaque

  0 <= first < at < end <= @spaces.size
    and would_merge(@parts.tokens, first, at, end)
    and every gap in first + 1..end {
      @spaces[gap].is_empty() or any rule in 0..@profile.rules.size {
        @applies(rule, gap) and @profile.rules[rule].spacing == :absent
      }
    }
}

spec fn Outcome.explains(self, bond: GivenUp, rule: Int, at: Int) -> Bool {
  opaque

  @describes(bond, rule, at) and match bond.reason {
    :too_long => @spaces[at] == " ".bytes and any first in 0..at {
      any end in at + 1..=@spaces.size { @is_weakest_of_long_run(rule, first, at, end) }
    }
    :would_merge => @profile.rules[rule].spacing == :absent
      and @spaces[at] == @parts.spaces[at].bytes
      and any first in 0..at {
        any end in at + 1..=@spaces.size { @keeps_apart(first, at, end) }
      }
  }
}

// Each entry is a gap that didn't get its rule's space, for the reason that it gives. They're in
// the order of the text, and none is there twice.
pub spec fn Outcome.had_to_give_up(self) -> Bool {
  opaque

  (every bond in @given_up {
    any at in 0..@spaces.size {
      any rule in 0..@profile.rules.size { @explains(bond, rule, at) }
    }
  }) and every i in 1..@given_up.size { @given_up[i - 1].at < @given_up[i].at }
}
