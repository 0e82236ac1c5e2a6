// Chooses which bonds of one chain to keep, so that no run is too long.

// Each bond of a chain joins the word before it to the word after it, which the next bond shares.
// `start` and `end` are the columns where that pair would begin and end if every bond were kept.
pub data Bond { priority: Int, start: Size, end: Size }

// Returns whether to keep each bond.
//
// It takes the bonds from the strongest down, and keeps each one that still fits. So the bond that
// a run loses is always its weakest, and none is lost that wouldn't have made a run too long.
pub fn choose(bonds: [Bond], limit: Size) -> List<Bool> {
  var kept = List.filled(bonds.size, false)

  // Bond i lies between words i and i + 1. For a word at either end of a run, this has the word
  // at the other end.
  var other_end = List.filled_by(bonds.size + 1, word => word)
  for i in strongest_first(bonds) {
    first = other_end[i]
    last = other_end[i + 1]
    if bonds[last - 1].end - bonds[first].start <= limit {
      kept[i] = true
      other_end[first] = last
      other_end[last] = first
    }
  }

  kept
}

// Of equal bonds the earlier comes first, so a run fills up from its start, as a line does.
fn strongest_first(bonds: [Bond]) -> List<Int> {
  var order = List.filled_by(bonds.size, i => i)
  order.sort_with((a, b) => bonds[a].priority > bonds[b].priority)
  order
}
