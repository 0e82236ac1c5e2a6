// Decides every gap of a page. It takes the same steps as for plain text, and one more, which stops
// text from becoming markup.

import ./decision { undone }
import ./gaps { Gap, fits }
import ./limit { keeps_limit, release_long_runs }
import ./markup { syntax_size }
import ./merging { keep_tokens_apart }
import ./page { Page }
import ./rewriting { write_gap }
import ./rules { Profile, Rule }

pub fn decide_page(page: Page, profile: Profile) -> List<Gap> {
  claim fits(result, page.parts, profile.rules)

  // Each gap is with the strongest rule that matches it, and one with a line break is left alone.
  claim every at, gap in result { gap.follows_rules(page.parts, at, profile.rules) }

  // No bonded run is too long, and each released bond was the weakest of one that would have been.
  claim keeps_limit(undone(result, :too_long), result, page.parts, profile)

  var plan = gaps.plan(page.parts, profile.rules)
  keep_tokens_apart(edit plan, page.parts, profile.rules)

  // The limit comes last, since a space that stays changes the runs. It only adds spaces, so it
  // can't make markup.
  keep_text_as_text(edit plan, page, profile.rules)
  release_long_runs(edit plan, page.parts, profile)
  plan
}

// Gives up each removal that would end up inside a reference or the start of markup, as in "< b".
fn keep_text_as_text(edit plan: [Gap], page: Page, rules: [Rule]) {
  claim every at, gap in old plan {
    plan[at] == gap or (gap is :ruled(rule) and plan[at] == :given_up(rule, :would_merge))
  }

  (draft, removals) = write_draft(page, plan, rules)
  var read_to: Size = 0, syntax_end = 0
  for removal in removals {
    for start in read_to..removal.position {
      if syntax_size(draft.bytes[start..]) is some(size) { syntax_end = start + size }
    }

    read_to = removal.position
    if removal.position < syntax_end { plan[removal.gap].give_up(:would_merge) }
  }
}

// A gap that loses its spaces, and where it begins in the draft.
data Removal { gap: Size, position: Size }

// Returns the HTML that the plan would give, up to its last token.
fn write_draft(page: Page, plan: [Gap], rules: [Rule]) -> (Text, List<Removal>) {
  var draft = "", removals = List<Removal>()
  for at, came in page.parts.spaces {
    space = plan[at].space(came, rules)
    if space.is_empty() and not came.is_empty() {
      removals.push(Removal { gap: at, position: draft.size })
    }

    write_gap(edit draft, page, at, space)
    draft.add(page.source.tokens[at].text)
  }

  (draft, removals)
}
