// Finds the chains of bonded words, and releases the bonds that don't fit the length limit.

import ./gaps { Gap, only_gives_up }
import ./release { Bond }
import ./rules { Profile }
import ./spaces { is_no_break }
import ./tokens { Split, length }

// Tokens that no line could break between if every bond were kept.
type Chain {
  bonds: List<Bond> = [],
  gaps: List<Size> = [],  // The position in the plan of each bond.
  word_start: Size = 0,   // The column after the latest bond.
  column: Size = 0,
}

pub fn release_long_runs(edit plan: [Gap], parts: Split, profile: Profile) {
  require plan.size == parts.tokens.size
  claim only_gives_up(old plan, plan)

  var chain = Chain {}
  for at, token in parts.tokens {
    space = plan[at].space(parts.spaces[at], profile.rules)
    if plan[at] is :ruled(rule) and profile.rules[rule].spacing.is_bond {
      chain.add_bond(at, profile.rules[rule].priority, space.char_count())
    } else if at > 0 and space.chars.all(c => is_no_break(c)) {
      // The text came with these two glued, so there's no bond to release.
      chain.advance(space.char_count())
    } else {
      replace(edit chain, Chain {}).release_from(edit plan, profile.limit)
    }

    chain.advance(length(token.text))
  }

  chain.release_from(edit plan, profile.limit)
}

fn Chain.add_bond(edit self, gap: Size, priority: Int, width: Size) {
  @column += width
  @bonds.push(Bond { priority, start: @word_start, end: @column })
  @gaps.push(gap)
  @word_start = @column
}

fn Chain.advance(edit self, width: Size) {
  @column += width
  if not @bonds.is_empty() { @bonds[@bonds.size - 1].end = @column }
}

fn Chain.release_from(self, edit plan: [Gap], limit: Size) {
  claim only_gives_up(old plan, plan)

  if @column <= limit { return }

  for i, is_kept in release.choose(@bonds, limit) {
    if not is_kept { plan[@gaps[i]].give_up(:too_long) }
  }
}
