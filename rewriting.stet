// Writes out a page by its plan, and lists what was given up.

import unicode
import ./gaps { Gap, fits }
import ./invisibles { holds_invisibles, is_invisible }
import ./markup { items, text_of }
import ./page { Page }
import ./report { GivenUp, Respaced, lost_bond }
import ./rules { Rule }

pub fn rewrite(page: Page, plan: [Gap], rules: [Rule]) -> Respaced {
  proved require fits(plan, page.parts, rules)

  var html = "", given_up = List<GivenUp>()
  for at, token in page.source.tokens {
    if lost_bond(page.parts, plan, rules, at) is some(lost) {
      position = html.size + place_for_space(page, at)
      given_up.push(lost.listed(position, (first, end) => side(page, plan, rules, first, end)))
    }

    write_gap(edit html, page, at, plan[at].space(page.parts.spaces[at], rules))
    html.add(token.text)
  }

  html.add(page.source.trailing_space)
  Respaced { text: html, given_up }
}

// Returns the text of a listed bond's side. Joining the tokens, as `report` does, would lose its
// invisible characters and how an unknown reference was written, so this goes back to the source.
// Each token is read by itself, since a "<" and a "b" would be a tag if they were joined first.
fn side(page: Page, plan: [Gap], rules: [Rule], first: Size, end: Size) -> Text {
  before = new_gap_text(page, plan, rules, first)
  var text = copy unicode.split_suffix_where(before, c => is_invisible(c)).1
  for at in first..end {
    text.add(text_of(page.source.tokens[at].text))
    after = new_gap_text(page, plan, rules, at + 1)
    text.add(unicode.split_prefix_where(after, c => is_invisible(c)).0)
  }

  text
}

// Returns the blanks and the invisible characters that gap `at` gets, or those after the last
// token. Which invisible characters touch a side depends on where the new space falls among them,
// and only `write_gap` says that. So this reads back what it writes, and can't disagree with it.
fn new_gap_text(page: Page, plan: [Gap], rules: [Rule], at: Size) -> Text {
  var gap = ""
  if at < plan.size {
    write_gap(edit gap, page, at, plan[at].space(page.parts.spaces[at], rules))
  } else {
    gap.add(page.source.trailing_space)
  }

  Text.from_chars(items(gap).filter_map(item => match item.sort {
    :character(c) | :invisible(c) => c
    :line_break => '\n'
    else => none
  }))
}

// Writes gap `at` so that it reads as `space`.
pub fn write_gap(edit html: Text, page: Page, at: Size, space: Str) {
  gap = page.source.spaces[at]
  if space == page.parts.spaces[at] {
    html.add(gap)
    return
  }

  // A gap with a line break is never changed, so this one has only spaces and what isn't seen.
  place = place_for_space(page, at)
  html.add(gap[..place])
  html.add(space)
  for item in items(gap[place..]) {
    if item.sort is not :character(_) { html.add(item.source) }
  }
}

// Returns where gap `at`'s first space is. If it has none, a new one goes after the invisible
// characters that stay with the left side. It also goes after the end tags that come next, so that
// a link's underline doesn't grow.
fn place_for_space(page: Page, at: Size) -> Size {
  stay_left = not (page.parts.tokens[at].text.chars.first() is some(c) and holds_invisibles(c))
  var place: Size = 0, size: Size = 0
  for item in items(page.source.spaces[at]) {
    if item.sort is :character(_) { return size }

    is_passed =
      (item.sort is :inline_end and place == size) or (item.sort is :invisible(_) and stay_left)
    size += item.source.size
    if is_passed { place = size }
  }

  place
}
