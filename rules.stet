// A profile's rules, and which of them decides a gap.

import ./patterns { Pattern }
import ./tokens { Token }

// A spacing that a line can't break at bonds the two sides of its gap.
pub table Spacing | space: Str | is_bond: Bool {
  ordinary        | " "        | false
  narrow          | "\u{202f}" | true
  unbreakable     | "\u{a0}"   | true
  absent          | ""         | true
}

// Asks for `spacing` in each gap that has `left` before it and `right` after it.
pub data Rule {
  name: Text,
  left: Pattern = :anything,
  right: Pattern = :anything,
  spacing: Spacing,
  priority: Int,          // The higher one wins a gap.
  inserts: Bool = false,  // Whether to add the space where the two sides touch, as in "Oui?".
}

pub data Profile {
  rules: List<Rule>,
  limit: Size,  // The most characters that bonds may glue into one run, counting its spaces.
}

internal fn Rule.matches(self, before: [Token], after: [Token]) -> Bool {
  claim never panics
  claim terminates
  claim if result { not before.is_empty() }

  @left.matches(:left, before) and @right.matches(:right, after)
}

internal fn Rule.adds_space(self) -> Bool { @inserts and @spacing != :absent }

// Rule `best` matches, and every other that does is weaker, or is as strong and listed later.
pub spec fn is_strongest(rules: [Rule], best: Int, before: [Token], after: [Token]) -> Bool {
  opaque

  0 <= best < rules.size and rules[best].matches(before, after) and every other in 0..rules.size {
    if rules[other].matches(before, after) {
      rules[other].priority < rules[best].priority
        or (rules[other].priority == rules[best].priority and best <= other)
    }
  }
}

// Returns the position of the rule that decides the gap between `before` and `after`.
pub fn winner(rules: [Rule], before: [Token], after: [Token]) -> Size? {
  claim (result is none) == rules.all(rule => not rule.matches(before, after))
  claim if result is some(best) { is_strongest(rules, best, before, after) }

  var leader: Size? = none
  for position, rule in rules {
    if leader is some(so_far) and rules[so_far].priority >= rule.priority { continue }
    if rule.matches(before, after) { leader = position }
  }

  leader
}
