part of limit

// `bonds` has the gaps of the chain from `first` up to `end`.
spec fn measures(bonds: [Bond], bonded: BondedText, first: Int, end: Int) -> Bool {
  0 <= first < end <= min(bonded.tokens.size, min(bonded.spaces.size, bonded.bonds.size))
    and bonds.size == end - first - 1
    and every i, bond in bonds {
      bond.is_fixed == not bonded.is_bond(first + 1 + i)
        and (bond.is_fixed or bonded.bonds[first + 1 + i] == some(bond.priority))
        and bond.start
          == width(bonded.tokens, bonded.spaces, first, first + i + 1)
            - length(bonded.tokens[first + i].text)
        and bond.end == width(bonded.tokens, bonded.spaces, first, first + i + 2)
    }
}

// A run's width is the difference of two columns, so a chain's bonds are in order.
proof fn widths_add_up(tokens: [Token], spaces: [[u8]], low: Int, first: Int, end: Int) {
  require 0 <= low <= first < end <= min(tokens.size, spaces.size)
  decreases end
  claim width(tokens, spaces, low, end)
    == width(tokens, spaces, low, first + 1)
      - length(tokens[first].text)
      + width(tokens, spaces, first, end)
  claim length(tokens[first].text)
    <= width(tokens, spaces, low, first + 1)
    <= width(tokens, spaces, low, end)

  if end > first + 1 { widths_add_up(tokens, spaces, low, first, end - 1) }
}

proof fn run_is_measured(
  bonded: BondedText,
  bonds: [Bond],
  low: Int,
  high: Int,
  first: Int,
  last: Int,
) {
  require measures(bonds, bonded, low, high), 0 <= first < last <= bonds.size
  claim release.run_length(bonds, first, last)
    == width(bonded.tokens, bonded.spaces, low + first, low + last + 1)
}

proof fn choice_settles_chain(
  bonded: BondedText,
  bonds: [Bond],
  kept: [Bool],
  released: [Bool],
  low: Int,
  high: Int,
) {
  require measures(bonds, bonded, low, high), high <= released.size, not released[low]
  require every at in low + 1..high { cannot_break(bonded.spaces[at]) }
  require kept.size == bonds.size,
    every at in low + 1..high { released[at] == not kept[at - low - 1] }
  require if release.is_in_order(bonds) { release.runs_fit(bonds, kept, bonded.limit) }
  require every i in 0..bonds.size { kept[i] or release.had_to_go(bonds, kept, bonded.limit, i) }
  claim bonded.is_settled(released, low, high)

  prove every b in 0..bonds.size {
    every a in 0..b {
      bonds[a].start <= bonds[b].start and bonds[a].end <= bonds[b].end
    }
  } by {
    widths_add_up(bonded.tokens, bonded.spaces, low, low + a, low + b)
  }

  prove every first in low..high {
    every end in first + 1..=high {
      if bonded.is_bonded_run(released, first, end) { not bonded.is_too_long(first, end) }
    }
  } by {
    run_is_measured(bonded, bonds, low, high, first - low, end - low - 1)
    prove every i in first - low..end - low - 1 { kept[i] }
  }

  prove every at in low + 1..high {
    if released[at] {
      bonded.is_bond(at) and any first in low..at {
        any end in at + 1..=high { bonded.rules_out(released, at, first, end) }
      }
    }
  } by {
    i = at - low - 1
    prove every first in 0..=i {
      every last in i + 1..=bonds.size {
        if release.rules_out(bonds, kept, bonded.limit, i, first, last) {
          bonded.rules_out(released, at, low + first, low + last + 1)
        }
      }
    } by {
      run_is_measured(bonded, bonds, low, high, first, last)
    }
  }
}

// A choice is still right if some of the bonds that it kept are glued instead.
pub proof fn still_settled(before: BondedText, after: BondedText, released: [Bool]) {
  require after.tokens == before.tokens, after.spaces == before.spaces, after.limit == before.limit
  require after.bonds.size == before.bonds.size == released.size,
    before.is_settled(released, 0, released.size)
  require every at in 0..released.size {
    after.bonds[at] == before.bonds[at] or (after.bonds[at] is none and not released[at])
  }

  claim after.is_settled(released, 0, released.size)
}

// Two right choices agree on each bond, because they agree on all those that outlast it.
pub proof fn one_way_to_settle(bonded: BondedText, a: [Bool], b: [Bool], at: Int) {
  require 0 <= at < a.size, a.size == b.size == bonded.bonds.size == bonded.spaces.size
  require bonded.is_settled(a, 0, a.size), bonded.is_settled(b, 0, b.size)
  require every gap, bond in bonded.bonds {
    if bond is some(priority) {
      priority <= Int.max_value() and cannot_break(bonded.spaces[gap])
    }
  }

  decreases (Int.max_value() - (bonded.bonds[at] else 0), at)
  claim a[at] == b[at]

  if bonded.is_bond(at) {
    prove every other in 0..a.size {
      if bonded.outlasts(other, at) { a[other] == b[other] }
    } by {
      if bonded.is_bond(other) { one_way_to_settle(bonded, a, b, other) }
    }
  }
}
