// Puts the right kind of space around punctuation, units, initials and short words.

pub module

import ./decision { decide }
import ./gaps
import ./invisibles { without_invisibles }
import ./limit
import ./page { Page, PageText }
import ./page_decision { decide_page }
import ./patterns
import ./promises { Outcome }
import ./reader/brackets
import ./report
import ./restoring { is_restored, restored }
import ./rewriting
import ./rules
import ./spaces { without_spaces }
import ./tokens { written }

pub type Profile = rules.Profile
pub type Rule = rules.Rule
pub type Spacing = rules.Spacing
pub type Pattern = patterns.Pattern
pub type Phrases = patterns.Phrases
pub type Reason = gaps.Reason
pub type Respaced = report.Respaced
pub type GivenUp = report.GivenUp

// Matches any of the words, marks or abbreviations in `list`, which has spaces between them, as in
// "kg % Dr.". Case matters, but how an accent is encoded doesn't.
pub fn one_of(list: Str) -> Pattern { :listed(patterns.Phrases.new(list)) }

// Gives each gap in `text` the spacing that `profile` asks for, as far as its limit allows.
pub fn respace(text: Str, profile: Profile) -> Respaced {
  claim never panics except [brackets.Brackets.after, limit.measure_chain]
  claim terminates

  claim without_spaces(result.text) == without_spaces(text)

  // A reader sees what the text gives without its invisible characters, so the claims of
  // `respace_visible` hold of that.
  claim if without_invisibles(text) returns visible
      and respace_visible(visible, profile) returns plain {
    if visible == text { result == plain } else { is_restored(result, plain) }
  }

  visible = without_invisibles(text)
  plain = respace_visible(visible, profile)
  if visible == text { plain } else { restored(text, plain) }
}

// Does the same for a text that has no invisible characters.
internal fn respace_visible(text: Str, profile: Profile) -> Respaced {
  // These two count brackets and characters, in numbers that no text could overflow.
  claim never panics except [brackets.Brackets.after, limit.measure_chain]
  claim terminates

  claim without_spaces(result.text) == without_spaces(text)

  // The new text is the old one's tokens, each after its new space. The rest is about those spaces.
  spec old_parts = tokens.split(text)
  spec spaces = gaps.spaces_of(decide(old_parts, profile), old_parts, profile.rules)
  claim result.text
    == written(old_parts.tokens, spaces, 0, spaces.size) + old_parts.trailing_space.bytes
  spec outcome = Outcome { parts: old_parts, profile, spaces, given_up: result.given_up }
  claim outcome.follows_priority()
  claim outcome.runs_fit()
  claim outcome.had_to_give_up()

  // These are for `restored` and proved.stet.
  claim report.is_in_order(result)
  claim report.is_list_of(result.given_up, old_parts, decide(old_parts, profile), profile.rules)

  parts = tokens.split(text)
  plan = decide(parts, profile)
  proof gaps.keeps_other_characters(plan, parts, profile.rules, plan.size)
  respaced = report.report(parts, plan, profile.rules)
  proof promises.promises_are_kept(
    Outcome {
      parts,
      profile,
      spaces: gaps.spaces_of(plan, parts, profile.rules),
      given_up: respaced.given_up,
    },
    plan,
  )
  respaced
}

// Like `respace`, for a page or a fragment of HTML. The markup comes out as it went in.
pub fn respace_html(html: Str, profile: Profile) -> Respaced {
  page_text = PageText.new(html)
  page = Page.new(html, page_text)
  rewriting.rewrite(page, decide_page(page, profile), profile.rules)
}
