// To find the longest token, a reader goes on past the token's end until it's stopped, and the next
// token's reader then reads those characters again. So the time is in step with the text just if
// there's a limit to how many readers pass any one place.

// The readers that are at one place in a text.
data Readers { current: Reader, past_their_end: List<Reader> }

// One of each sort of character that a reader tells apart, with each letter of a unit.
const alphabet = "axkftms12/.:@-_~=%,()[]?!;«»—\u{200d}"

// A reader asks only whether a bracket is open, and two are enough to try that. Its first row
// counts as its last, which keeps the search small.
fn Reader.reduced(self) -> Reader {
  :compound(compound) = self else return self

  var smaller = compound
  smaller.brackets.open = min(compound.brackets.open, 2)
  if compound.rows > 0 { smaller.rows = max(compound.rows, compounds.most_rows) }
  :compound(smaller)
}

// Returns each way that things may stand after `c`, which may or may not begin a token.
fn Readers.after(self, c: Char) -> List<Readers> {
  var choices: List<Readers> = [self]
  if @current.can_end() {
    choices.push(Readers { current: Reader.new(), past_their_end: @past_their_end + [@current] })
  }

  choices.filter_map(choice => {
    current = (try choice.current.after(c)).reduced()
    past_their_end = choice.past_their_end.filter_map(reader => reader.after(c)?.reduced())

    // If one of those can end here, its token didn't end where this choice has it.
    if past_their_end.any(reader => reader.can_end()) { return none }
    Readers { current, past_their_end }
  })
}

data Found { text: Text, readers: Readers }

// Trying the worst first finds a stall quickly, if there is one.
fn is_worse(a: Found, b: Found) -> Bool {
  (a.readers.past_their_end.size, b.text.size) > (b.readers.past_their_end.size, a.text.size)
}

const most_rereads = 16

// Returns a text whose end too many readers reach. There are only so many ways for readers to
// stand, so this tries texts of every length.
fn text_that_stalls() -> Text? {
  start = Readers { current: Reader.new(), past_their_end: [] }
  var seen = Set.of([start]), waiting = Heap<Found>()
  waiting.push(Found { text: "", readers: start }, is_worse)
  while waiting.pop(is_worse) is some(Found { text, readers }) {
    if readers.past_their_end.size > most_rereads { return text }

    for c in alphabet.chars {
      for next in readers.after(c) {
        if seen.has(next) { continue }

        seen.add(next)
        waiting.push(Found { text: "{text}{c}", readers: next }, is_worse)
      }
    }
  }

  none
}

test "no character of any text is read more than a few times" {
  set_time_limit(120s)
  expect text_that_stalls() == none
}
