// Stops a rule from removing a space that keeps two tokens apart. Without it, "use .NET" would
// become an address and "3 ,14" one number, and a second pass would see different gaps.

import ./gaps { Gap, only_gives_up }
import ./rules { Rule }
import ./stretches { joined }
import ./tokens { Split, Token, split }

// Gives up each removal that would end up inside a token.
pub fn keep_tokens_apart(edit plan: [Gap], parts: Split, rules: [Rule]) {
  require plan.size == parts.tokens.size
  claim only_gives_up(old plan, plan)

  // Keeping one space can change how the rest of its stretch reads, so that's judged again.
  var is_settled = false
  while not is_settled {
    is_settled = true
    var first: Size = 0
    for end in 1..=plan.size {
      if end < plan.size and plan[end].space(parts.spaces[end], rules).is_empty() { continue }

      if give_up_merges(edit plan[first..end], parts.tokens[first..end], parts.spaces[first..end]) {
        is_settled = false
      }

      first = end
    }
  }
}

// `stretch` is tokens that the plan would leave touching. Returns whether anything was given up.
fn give_up_merges(edit plan: [Gap], stretch: [Token], spaces: [Str]) -> Bool {
  claim only_gives_up(old plan, plan)

  if spaces[1..].all(space => space.is_empty()) { return false }

  var token_ends = Set<Int>(), offset = 0
  for token in split(joined(stretch, 0, stretch.size)).tokens {
    offset += token.text.size
    token_ends.add(offset)
  }

  var gave_up = false
  offset = 0
  for at in 1..stretch.size {
    offset += stretch[at - 1].text.size
    if spaces[at].is_empty() or token_ends.has(offset) { continue }

    plan[at].give_up(:would_merge)
    gave_up = true
  }

  gave_up
}
