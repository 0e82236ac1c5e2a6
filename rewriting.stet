// Writes out a page by its plan, and lists what was given up.

import ./gaps { Gap, fits }
import ./markup { items, text_of }
import ./page { Page }
import ./report { GivenUp, Respaced, reach_of_sides }
import ./rules { Rule }

pub fn rewrite(page: Page, plan: [Gap], rules: [Rule]) -> Respaced {
  proved require fits(plan, page.parts, rules)

  var html = "", given_up = List<GivenUp>()
  for at, token in page.source.tokens {
    if plan[at] is :given_up(rule, reason) {
      (first, end) = reach_of_sides(page.parts, plan, rules, at)
      given_up.push(GivenUp {
        at: html.size + place_for_space(page.source.spaces[at]),
        left: side(page, first, at),
        right: side(page, at, end),
        rule: rules[rule].name,
        reason,
      })
    }

    write_gap(edit html, page, at, plan[at].space(page.parts.spaces[at], rules))
    html.add(token.text)
  }

  html.add(page.source.trailing_space)
  Respaced { text: html, given_up }
}

// Each token is read by itself, since a "<" and a "b" would be a tag if they were joined first.
fn side(page: Page, first: Size, end: Size) -> Text {
  page.source.tokens[first..end].map(token => text_of(token.text)).join("")
}

// Writes gap `at` so that it reads as `space`.
pub fn write_gap(edit html: Text, page: Page, at: Size, space: Str) {
  gap = page.source.spaces[at]
  if space == page.parts.spaces[at] {
    html.add(gap)
    return
  }

  // A gap with a line break is never changed, so this one has only spaces and inline markup.
  place = place_for_space(gap)
  html.add(gap[..place])
  html.add(space)
  for item in items(gap[place..]) {
    if item.sort is not :character(_) { html.add(item.source) }
  }
}

// Returns where a gap's first space is. If it has none, a new one goes after the end tags that the
// gap begins with, so that a link's underline doesn't grow.
fn place_for_space(gap: Str) -> Size {
  has_space = items(gap).any(item => item.sort is :character(_))
  var place: Size = 0
  for item in items(gap) {
    if item.sort is :character(_) or (not has_space and item.sort is not :inline_end) { break }
    place += item.source.size
  }

  place
}
