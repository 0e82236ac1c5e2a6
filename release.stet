// Chooses which bonds of one chain to keep, so that no run is too long.

// Each bond of a chain joins the word before it to the word after it, which the next bond shares.
// `start` and `end` are the columns where that pair would begin and end if every bond were kept.
// A fixed bond came with the text, so it's never released, and its priority doesn't matter.
pub data Bond { priority: Int, start: Size, end: Size, is_fixed: Bool = false }

// Bond i lies between words i and i + 1, so a chain has one more word than it has bonds.
spec fn starts_run(kept: [Bool], word: Int) -> Bool { word == 0 or kept.get(word - 1) == false }
spec fn ends_run(kept: [Bool], word: Int) -> Bool { word == kept.size or kept.get(word) == false }

spec fn is_run(kept: [Bool], first: Int, last: Int) -> Bool {
  0 <= first <= last <= kept.size
    and starts_run(kept, first)
    and ends_run(kept, last)
    and every i in first..last { kept[i] }
}

pub spec fn run_length(bonds: [Bond], first: Int, last: Int) -> Int {
  if 0 <= first < last <= bonds.size { bonds[last - 1].end - bonds[first].start } else { 0 }
}

pub spec fn is_in_order(bonds: [Bond]) -> Bool {
  every b in 0..bonds.size {
    every a in 0..b {
      bonds[a].start <= bonds[b].start and bonds[a].end <= bonds[b].end
    }
  }
}

// These bonds are all kept, and they aren't all fixed.
pub spec fn is_bonded_run(bonds: [Bond], kept: [Bool], first: Int, last: Int) -> Bool {
  0 <= first < last <= min(bonds.size, kept.size)
    and (every i in first..last { kept[i] })
    and any i in first..last { not bonds[i].is_fixed }
}

pub spec fn runs_fit(bonds: [Bond], kept: [Bool], limit: Int) -> Bool {
  every first in 0..bonds.size {
    every last in first + 1..=bonds.size {
      if is_bonded_run(bonds, kept, first, last) { run_length(bonds, first, last) <= limit }
    }
  }
}

// Bond j is fixed, or is stronger than bond i, or is as strong and earlier.
pub spec fn outlasts(bonds: [Bond], j: Int, i: Int) -> Bool {
  require 0 <= j < bonds.size and 0 <= i < bonds.size

  bonds[j].is_fixed
    or (not bonds[i].is_fixed
      and (bonds[j].priority > bonds[i].priority
        or (bonds[j].priority == bonds[i].priority and j < i)))
}

pub spec fn rules_out(
  bonds: [Bond],
  kept: [Bool],
  limit: Int,
  i: Int,
  first: Int,
  last: Int,
) -> Bool {
  0 <= first <= i < last <= min(bonds.size, kept.size)
    and run_length(bonds, first, last) > limit
    and every j in first..last { j == i or (kept[j] and outlasts(bonds, j, i)) }
}

pub spec fn had_to_go(bonds: [Bond], kept: [Bool], limit: Int, i: Int) -> Bool {
  bonds.get(i)?.is_fixed == false and any first in 0..=i {
    any last in i + 1..=bonds.size { rules_out(bonds, kept, limit, i, first, last) }
  }
}

// Returns whether to keep each bond.
//
// It takes the bonds from the strongest down, and keeps each one that still fits. So the bond that
// a run loses is always its weakest, and none is lost that wouldn't have made a run too long.
pub fn choose(bonds: [Bond], limit: Size) -> List<Bool> {
  claim result.size == bonds.size

  // No run that has a bond is too long, and nor is any part of one.
  claim if is_in_order(bonds) { runs_fit(bonds, result, limit) }

  // Each released bond is the weakest in a run that it would have made too long.
  claim every i in 0..bonds.size { result[i] or had_to_go(bonds, result, limit, i) }

  var kept = List.filled(bonds.size, false)

  // For a word at either end of a run, this has the word at the other end.
  var other_end = List.filled_by(bonds.size + 1, word => word)
  order = strongest_first(bonds)
  for done, i in order {
    invariant every later in done..order.size { not kept[order[later]] }

    // Every bond that's kept so far is at least as strong as those still to come.
    invariant every later in done..order.size {
      every j in 0..bonds.size {
        if kept[j] { outlasts(bonds, j, order[later]) }
      }
    }

    invariant every word in 0..=bonds.size {
      if starts_run(kept, word) { is_run(kept, word, other_end[word]) }
    }

    invariant every word in 0..=bonds.size {
      if ends_run(kept, word) { is_run(kept, other_end[word], word) }
    }

    // A bond is only kept if its run fits, and a fixed one comes before any that could be released.
    invariant if is_in_order(bonds) { runs_fit(bonds, kept, limit) }
    invariant every earlier in 0..done {
      kept[order[earlier]] or had_to_go(bonds, kept, limit, order[earlier])
    }

    first = other_end[i]
    last = other_end[i + 1]
    prove is_run(kept, first, i) and is_run(kept, i + 1, last)
    if bonds[i].is_fixed or bonds[last - 1].end - bonds[first].start <= limit {
      kept[i] = true
      other_end[first] = last
      other_end[last] = first
    }
  }

  kept
}

// Of equal bonds the earlier comes first, so a run fills up from its start, as a line does.
fn strongest_first(bonds: [Bond]) -> List<Int> {
  claim result.size == bonds.size
  claim every i in result { 0 <= i < bonds.size }
  claim every i in 0..bonds.size { result.has(i) }
  claim every a in 0..result.size {
    every b in a + 1..result.size {
      result[a] != result[b] and outlasts(bonds, result[a], result[b])
    }
  }

  var order = List.filled_by(bonds.size, i => i)
  order.sort_with((a, b) => {
    if bonds[a].is_fixed != bonds[b].is_fixed {
      bonds[a].is_fixed
    } else {
      bonds[a].priority > bonds[b].priority
    }
  })

  order
}
