// A chain of words of these lengths, with a space of one column in each bond.
fn chain(lengths: [Size], priorities: [Int]) -> List<Bond> {
  List.filled_by(priorities.size, i => {
    start = lengths[..i].sum() + i
    Bond { priority: priorities[i], start, end: start + lengths[i] + 1 + lengths[i + 1] }
  })
}

test "a run of exactly the limit is kept whole" {
  expect choose(chain([2, 2, 2], [1, 1]), 8) == [true, true]
  expect choose([], 0) == []
}

test "the weakest bond goes first" {
  expect choose(chain([2, 2, 2, 2], [2, 1, 3]), 10) == [true, false, true]
  expect choose(chain([2, 2, 2, 2], [1, 2, 3]), 10) == [false, true, true]
  expect choose(chain([2, 2, 2, 2], [1, 2, 3]), 7) == [true, false, true]
  expect choose(chain([2, 2, 2, 2], [1, 2, 3]), 4) == [false, false, false]
}

test "a weak bond is kept if releasing it wouldn't help" {
  expect choose(chain([1, 1, 9], [1, 2]), 10) == [true, false]
}

test "equal bonds fill each run from its start" {
  expect choose(chain([1, 1, 1, 1, 1], [0, 0, 0, 0]), 5) == [true, true, false, true]
}

test "a fixed bond is never released, and counts against the others" {
  var bonds = chain([2, 2, 2], [9, 0])
  bonds[1].is_fixed = true
  expect choose(bonds, 8) == [true, true]
  expect choose(bonds, each(0, 7)) == [false, true]
}

test "priorities can be any number" {
  expect choose(chain([1, 1, 1], [Int.min_value(), Int.max_value()]), 3) == [false, true]
}

// The spec's words: while a run is too long, release its weakest bond. Then take back, strongest
// first, each bond that didn't have to go.
fn plain_choice(lengths: [Size], priorities: [Int], limit: Size) -> List<Bool> {
  var kept = List.filled(priorities.size, true), released = List<Int>()
  weakest_first = List.filled_by(kept.size, i => i).sorted_by(i => (priorities[i], -i))
  for i in weakest_first {
    if run_length(lengths, kept, i) > limit {
      kept[i] = false
      released.push(i)
    }
  }

  for i in released.reversed() {
    kept[i] = true
    if run_length(lengths, kept, i) > limit { kept[i] = false }
  }

  kept
}

fn run_length(lengths: [Size], kept: [Bool], bond: Int) -> Int {
  var first = bond, last = bond + 1
  while first > 0 and kept[first - 1] { first -= 1 }
  while last < kept.size and kept[last] { last += 1 }
  lengths[first..=last].sum() + last - first
}

test "choosing bonds is the same as releasing the weakest bonds one at a time" (
  drawn: List<(u8, u8)>,
  limit: u8,
) {
  var lengths: List<Size> = [3]
  for (length, _) in drawn { lengths.push(Int(length) % 8) }
  priorities = drawn.map(((_, priority)) => Int(priority) % 4)
  most = Int(limit) % 32
  expect choose(chain(lengths, priorities), most) == plain_choice(lengths, priorities, most)
}
