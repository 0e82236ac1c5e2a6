// Chooses which bonds of one chain to keep, so that no run is too long.

// Each bond of a chain joins the word before it to the word after it, which the next bond shares.
// `start` and `end` are the columns where that pair would begin and end if every bond were kept.
pub data Bond { priority: Int, start: Size, end: Size }

// Bond i lies between words i and i + 1, so a chain has one more word than it has bonds.
spec fn starts_run(kept: [Bool], word: Int) -> Bool { word == 0 or kept.get(word - 1) == false }
spec fn ends_run(kept: [Bool], word: Int) -> Bool { word == kept.size or kept.get(word) == false }

spec fn is_run(kept: [Bool], first: Int, last: Int) -> Bool {
  0 <= first <= last <= kept.size
    and starts_run(kept, first)
    and ends_run(kept, last)
    and every i in first..last { kept[i] }
}

spec fn run_length(bonds: [Bond], first: Int, last: Int) -> Int {
  if 0 <= first < last <= bonds.size { bonds[last - 1].end - bonds[first].start } else { 0 }
}

spec fn had_to_go(bonds: [Bond], kept: [Bool], limit: Int, i: Int) -> Bool {
  any first in 0..=i {
    any last in i + 1..=bonds.size {
      run_length(bonds, first, last) > limit and every j in first..last {
        j == i or (kept.get(j) == true and bonds[j].priority >= bonds[i].priority)
      }
    }
  }
}

// Returns whether to keep each bond.
//
// It takes the bonds from the strongest down, and keeps each one that still fits. So the bond that
// a run loses is always its weakest, and none is lost that wouldn't have made a run too long.
pub fn choose(bonds: [Bond], limit: Size) -> List<Bool> {
  claim result.size == bonds.size

  // No run that has a bond is too long.
  claim every first in 0..bonds.size {
    every last in first + 1..=bonds.size {
      if is_run(result, first, last) { run_length(bonds, first, last) <= limit }
    }
  }

  // Each released bond is the weakest in a run that it would have made too long.
  claim every i in 0..bonds.size { result[i] or had_to_go(bonds, result, limit, i) }

  var kept = List.filled(bonds.size, false)

  // For a word at either end of a run, this has the word at the other end.
  var other_end = List.filled_by(bonds.size + 1, word => word)
  order = strongest_first(bonds)
  for done, i in order {
    invariant every later in done..order.size { not kept[order[later]] }

    // Every bond that's kept so far is at least as strong as those still to come.
    invariant every later in done..order.size {
      every j in 0..bonds.size {
        if kept[j] { bonds[j].priority >= bonds[order[later]].priority }
      }
    }

    invariant every word in 0..=bonds.size {
      if starts_run(kept, word) {
        is_run(kept, word, other_end[word])
          and (word == other_end[word] or run_length(bonds, word, other_end[word]) <= limit)
      }
    }

    invariant every word in 0..=bonds.size {
      if ends_run(kept, word) { is_run(kept, other_end[word], word) }
    }

    invariant every earlier in 0..done {
      kept[order[earlier]] or had_to_go(bonds, kept, limit, order[earlier])
    }

    first = other_end[i]
    last = other_end[i + 1]
    if bonds[last - 1].end - bonds[first].start <= limit {
      kept[i] = true
      other_end[first] = last
      other_end[last] = first
    }
  }

  kept
}

// Of equal bonds the earlier comes first, so a run fills up from its start, as a line does.
fn strongest_first(bonds: [Bond]) -> List<Int> {
  claim result.size == bonds.size
  claim every i in result { 0 <= i < bonds.size }
  claim every i in 0..bonds.size { result.has(i) }
  claim every a in 0..result.size {
    every b in a + 1..result.size {
      result[a] != result[b] and bonds[result[a]].priority >= bonds[result[b]].priority
    }
  }

  var order = List.filled_by(bonds.size, i => i)
  order.sort_with((a, b) => bonds[a].priority > bonds[b].priority)
  order
}
