// Judges respaced text by a table that was measured by hand. Nothing here can call the package's
// own `split` or `length`, so a slip in those can't change both sides of a test.

import nobreak { Profile, Rule, Spacing, one_of, respace }

type Sort = word | number | mark

table Piece | text: Str      | width: Int | sort: Sort {
  letter    | "a"            | 1          | :word
  unit      | "kg"           | 2          | :word
  surname   | "Smith"        | 5          | :word
  accented  | "e\u{301}té"   | 3          | :word
  hyphened  | "hy\u{ad}phen" | 6          | :word
  cyrillic  | "мир"          | 3          | :word
  ten       | "10"           | 2          | :number
  decimal   | "3,14"         | 4          | :number
  opening   | "«"            | 1          | :mark
  closing   | "»"            | 1          | :mark
  flag      | "🇫🇷"           | 1          | :mark
  scientist | "👩\u{200d}🔬" | 1          | :mark
}

table Space | text: Str  | width: Int | can_break: Bool {
  touching  | ""         | 0          | false
  plain     | " "        | 1          | true
  doubled   | "  "       | 2          | true
  no_break  | "\u{a0}"   | 1          | false
  narrow    | "\u{202f}" | 1          | false
  figure    | "\u{2007}" | 1          | false
  line      | "\n"       | 0          | true
}

data Step { space: Space, piece: Piece }
type Steps = List<Step> where it.size <= 24

// What a profile wants before a word, a number and a mark. Its few priorities make ties common.
data Wish { spacing: Spacing, priority: u8, inserts: Bool }
data Wishes { word: Wish?, number: Wish?, mark: Wish?, limit: u8 }

fn Wishes.before(self, sort: Sort) -> Wish? {
  match sort {
    :word => @word
    :number => @number
    :mark => @mark
  }
}

fn Wish.rank(self) -> Int { Int(@priority) % 3 }

fn Wishes.most(self) -> Size { Int(@limit) % 20 }

fn Wishes.profile(self) -> Profile {
  var rules = List<Rule>()
  for sort in Sort.all {
    wish = @before(sort) else continue
    right: nobreak.Pattern = match sort {
      :word => :word
      :number => :number
      :mark => one_of("« » 🇫🇷 👩\u{200d}🔬")
    }

    rules.push(Rule {
      name: sort.name,
      right,
      spacing: wish.spacing,
      priority: wish.rank(),
      inserts: wish.inserts,
    })
  }

  Profile { rules, limit: @most() }
}

// A piece of the respaced text, and the gap before it.
data Seen { piece: Piece, before: Space, after: Space, bond: Wish?, is_too_long: Bool }

fn respaced(steps: [Step], wishes: Wishes) -> List<Seen> {
  var text = "", seen = List<Seen>(), previous: Piece? = none
  for step in steps {
    // Two words that touched would be one word, and not two pieces.
    must_part = previous is some(last) and last.sort != :mark and step.piece.sort != :mark
    before = if must_part and step.space == :touching { Space.plain } else { step.space }

    var bond: Wish? = none
    if previous is not none and before != :line and wishes.before(step.piece.sort) is some(wish) {
      applies = before != :touching or (wish.inserts and wish.spacing != :absent)
      if applies and wish.spacing != :ordinary { bond = wish }
    }

    text.add("{before.text}{step.piece.text}")
    seen.push(Seen { piece: step.piece, before, after: before, bond, is_too_long: false })
    previous = step.piece
  }

  result = respace(text, wishes.profile())
  var at = 0
  for edit gap in seen {
    rest = result.text[at..]
    gap.after = Space.all.first_where(space => rest.starts_with("{space.text}{gap.piece.text}"))
      else panic("a piece was changed")
    if result.given_up.first_where(bond => bond.at == at) is some(listed) {
      gap.is_too_long = listed.reason == :too_long
      if listed.reason == :would_merge { gap.bond = none }
    }

    at += gap.after.text.size + gap.piece.text.size
  }

  seen
}

// Measures the run that has the gap `at` as its bond asks, and goes on across the gaps that
// `joins`.
fn run_width(seen: [Seen], at: Int, bond: Wish, joins: fn(Int) -> Bool) -> Int {
  var first = at - 1, last = at
  while first > 0 and joins(first) { first -= 1 }
  while last + 1 < seen.size and joins(last + 1) { last += 1 }

  spaces = seen[first + 1..=last].sum(gap => gap.after.width) - seen[at].after.width
  seen[first..=last].sum(gap => gap.piece.width)
    + spaces
    + if bond.spacing == :absent { 0 } else { 1 }
}

test "no two words run together, except a number and its unit" (steps: Steps, wishes: Wishes) {
  seen = respaced(steps, wishes)
  for at in 1..seen.size {
    left = seen[at - 1].piece.sort
    right = seen[at].piece.sort
    if left != :mark and right != :mark and seen[at].after == :touching {
      expect left == :number and right == :word
    }
  }
}

test "a bond that's kept is in a run that fits the limit" (steps: Steps, wishes: Wishes) {
  seen = respaced(steps, wishes)
  for at, gap in seen {
    if gap.bond is some(bond) and not gap.is_too_long {
      expect gap.after.text == bond.spacing.space
      expect run_width(seen, at, bond, i => not seen[i].after.can_break) <= wishes.most()
    }
  }
}

test "a bond that's released is the weakest of a run that's too long" (
  steps: Steps,
  wishes: Wishes,
) {
  seen = respaced(steps, wishes)
  for at, gap in seen {
    if not gap.is_too_long { continue }

    bond = gap.bond else panic("only a bond can be released")
    width = run_width(seen, at, bond, i => {
      is_weaker = seen[i].bond is some(other) and (other.rank(), -i) < (bond.rank(), -at)
      not seen[i].after.can_break and not is_weaker
    })

    expect gap.after == :plain and width > wishes.most()
  }
}
