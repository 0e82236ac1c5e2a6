// Finds the chains of bonded words, and releases the bonds that don't fit the length limit. A chain
// is tokens that no line could break between if every bond were kept.

import ./gaps { Gap, fits, spaces_of }
import ./release { Bond }
import ./rules { Profile }
import ./spaces { cannot_break, is_all_no_break }
import ./tokens { Split, Token, length }

part proofs/limit

// The characters in the tokens from `first` up to `end`, and in the spaces between them.
pub spec fn width(tokens: [Token], spaces: [[u8]], first: Int, end: Int) -> Int {
  claim result >= 0

  if not (0 <= first < end <= min(tokens.size, spaces.size)) { return 0 }
  before = if first == end - 1 {
    0
  } else {
    width(tokens, spaces, first, end - 1) + spaces[end - 1].char_count()
  }

  before + length(tokens[end - 1].text)
}

// A text as it would be if every bond were kept. Each gap that's a bond has its priority.
pub spec data BondedText {
  tokens: List<Token>,
  spaces: List<List<u8>>,
  bonds: List<Int?>,
  limit: Int,
}

pub spec fn bonded_text(plan: [Gap], parts: Split, profile: Profile) -> BondedText {
  opaque

  claim result.tokens == parts.tokens and result.limit == profile.limit
  claim result.spaces == spaces_of(plan, parts, profile.rules)
  claim result.bonds.size == plan.size
  claim every at, gap in plan { result.bonds[at] == gap.bond(profile.rules) }

  BondedText {
    tokens: parts.tokens,
    spaces: spaces_of(plan, parts, profile.rules),
    bonds: plan.map(gap => gap.bond(profile.rules)),
    limit: profile.limit,
  }
}

pub spec fn BondedText.is_bond(self, at: Int) -> Bool {
  0 <= at < @bonds.size and @bonds[at] is not none
}

// No line can break at the gap.
pub spec fn BondedText.holds(self, released: [Bool], at: Int) -> Bool {
  0 <= at < min(@spaces.size, released.size) and cannot_break(@spaces[at]) and not released[at]
}

// Gap `other` would outlast the bond `at`. It's stronger, or as strong and earlier, or isn't a
// bond.
pub spec fn BondedText.outlasts(self, other: Int, at: Int) -> Bool {
  if @bonds.get(other) is some(some(theirs)) and @bonds.get(at) is some(some(ours)) {
    theirs > ours or (theirs == ours and other < at)
  } else {
    true
  }
}

pub spec fn BondedText.is_too_long(self, first: Int, end: Int) -> Bool {
  width(@tokens, @spaces, first, end) > @limit
}

// The tokens from `first` up to `end` are glued together, and at least one bond has a part in that.
pub spec fn BondedText.is_bonded_run(self, released: [Bool], first: Int, end: Int) -> Bool {
  (every at in first + 1..end { @holds(released, at) })
    and any at in first + 1..end { @is_bond(at) }
}

// Keeping the bond `at` would make these tokens a run that's too long, with no weaker bond in it.
pub spec fn BondedText.rules_out(self, released: [Bool], at: Int, first: Int, end: Int) -> Bool {
  first < at < end and @is_too_long(first, end) and every other in first + 1..end {
    other == at or (@holds(released, other) and @outlasts(other, at))
  }
}

// Among the tokens from `low` up to `high`, no bonded run is too long, and only the bonds that had
// to go are released.
pub spec fn BondedText.is_settled(self, released: [Bool], low: Int, high: Int) -> Bool {
  (every first in low..high {
    every end in first + 1..=high {
      not (@is_bonded_run(released, first, end) and @is_too_long(first, end))
    }
  })
    and every at in low..high {
      if released.get(at) == true {
        @is_bond(at) and any first in low..at {
          any end in at + 1..=high { @rules_out(released, at, first, end) }
        }
      }
    }
}

pub spec fn too_long_gaps(plan: [Gap]) -> [Bool] {
  opaque

  claim result.size == plan.size
  claim every at, gap in plan { result[at] == (gap is :given_up(_, :too_long)) }

  plan.map(gap => gap is :given_up(_, :too_long))
}

// `after` is `before`, but has released the bonds that don't fit.
pub spec fn keeps_limit(before: [Gap], after: [Gap], parts: Split, profile: Profile) -> Bool {
  before.size == after.size
    and bonded_text(before, parts, profile).is_settled(too_long_gaps(after), 0, after.size)
    and every at, gap in before {
      after[at] == gap or (gap is :ruled(rule) and after[at] == :given_up(rule, :too_long))
    }
}

pub fn release_long_runs(edit plan: [Gap], parts: Split, profile: Profile) {
  proved require fits(plan, parts, profile.rules)
  proved require every gap in plan { gap is not :given_up(_, :too_long) }
  claim keeps_limit(old plan, plan, parts, profile)

  released = bonds_to_release(plan, parts, profile)
  for at, is_released in released {
    if is_released { plan[at].give_up(:too_long) }
  }

  prove too_long_gaps(plan) == released
}

// Returns whether to release each gap.
fn bonds_to_release(plan: [Gap], parts: Split, profile: Profile) -> List<Bool> {
  proved require fits(plan, parts, profile.rules)
  spec bonded = bonded_text(plan, parts, profile)
  claim result.size == plan.size and bonded.is_settled(result, 0, plan.size)

  var released = List.filled(plan.size, false), first: Size = 0
  for at in 0..plan.size {
    invariant released.size == plan.size and first <= at and (at < plan.size or first == at)

    // No run crosses from one chain to the next, so those before `first` stay settled.
    invariant bonded.is_settled(released, 0, first)
    invariant first == 0 or first == plan.size or not cannot_break(bonded.spaces[first])
    invariant every later in first..plan.size { not released[later] }

    end = at + 1
    if end < plan.size and is_all_no_break(plan[end].space(parts.spaces[end], profile.rules)) {
      continue
    }

    release_in_chain(edit released, plan, parts, profile, first, end)
    first = end
  }

  released
}

fn release_in_chain(
  edit released: [Bool],
  plan: [Gap],
  parts: Split,
  profile: Profile,
  first: Size,
  end: Size,
) {
  require first < end <= plan.size and released.size == plan.size
  proved require fits(plan, parts, profile.rules)
  spec bonded = bonded_text(plan, parts, profile)
  proved require every at in first..end { not released[at] }
  proved require every at in first + 1..end { cannot_break(bonded.spaces[at]) }
  claim every at in 0..released.size { first < at < end or released[at] == (old released)[at] }
  claim bonded.is_settled(released, first, end)

  if plan[first + 1..end].all(gap => gap.bond_priority(profile.rules) is none) { return }

  bonds = measure_chain(plan, parts, profile, first, end)
  if bonds[bonds.size - 1].end <= profile.limit { return }

  kept = release.choose(bonds, profile.limit)
  for i, is_kept in kept { released[first + 1 + i] = not is_kept }
  proof choice_settles_chain(bonded, bonds, kept, released, first, end)
}

// Returns a Bond for each gap inside the chain.
fn measure_chain(
  plan: [Gap],
  parts: Split,
  profile: Profile,
  first: Size,
  end: Size,
) -> List<Bond> {
  require first < end <= plan.size
  proved require fits(plan, parts, profile.rules)
  spec bonded = bonded_text(plan, parts, profile)
  claim measures(result, bonded, first, end)

  var bonds = List<Bond>(), start: Size = 0, column = length(parts.tokens[first].text)
  for at in first + 1..end {
    invariant measures(bonds, bonded, first, at)
    invariant column == width(bonded.tokens, bonded.spaces, first, at)
    invariant start == column - length(bonded.tokens[at - 1].text)

    next_start = column + plan[at].space(parts.spaces[at], profile.rules).char_count()
    column = next_start + length(parts.tokens[at].text)
    priority = plan[at].bond_priority(profile.rules)
    bonds.push(Bond { priority: priority else 0, start, end: column, is_fixed: priority is none })
    start = next_start
  }

  bonds
}
