// Puts the right kind of space around punctuation, units, initials and short words.

pub module

import ./gaps
import ./limit
import ./merging
import ./patterns
import ./rules
import ./spaces { without_spaces, without_spaces_join }
import ./tokens { written }

pub type Profile = rules.Profile
pub type Rule = rules.Rule
pub type Spacing = rules.Spacing
pub type Pattern = patterns.Pattern
pub type Phrases = patterns.Phrases
pub type Reason = gaps.Reason

// Matches any of the words, marks or abbreviations in `list`, which has spaces between them, as in
// "kg % Dr.". Case matters, but how an accent is encoded doesn't.
pub fn one_of(list: Str) -> Pattern { :listed(patterns.Phrases.new(list)) }

pub data Respaced {
  text: Text,
  given_up: List<GivenUp>,  // In the order of the text.
}

// A bond that a rule asked for and didn't get.
pub data GivenUp {
  at: Size,     // Where its gap begins in the respaced text, in bytes.
  left: Text,   // What comes before the gap, back to the previous space.
  right: Text,  // What comes after it, up to the next space.
  rule: Text,   // The rule's name.
  reason: Reason,
}

// Gives each gap in `text` the spacing that `profile` asks for, as far as its limit allows.
pub fn respace(text: Str, profile: Profile) -> Respaced {
  claim without_spaces(result.text) == without_spaces(text)

  parts = tokens.split(text)
  var plan = gaps.plan(parts, profile.rules)
  merging.keep_tokens_apart(edit plan, parts, profile.rules)
  limit.release_long_runs(edit plan, parts, profile)

  var output = "", given_up = List<GivenUp>()
  for at, token in parts.tokens {
    invariant is_utf8(written(parts.tokens, parts.spaces, 0, at))
    invariant without_spaces(output) == without_spaces(written(parts.tokens, parts.spaces, 0, at))

    if plan[at] is :given_up(rule, reason) {
      (left, right) = gaps.sides(plan, parts, profile.rules, at)
      given_up.push(GivenUp {
        at: output.size,
        left,
        right,
        rule: profile.rules[rule].name,
        reason,
      })
    }

    space = plan[at].space(parts.spaces[at], profile.rules)
    prove without_spaces(space) == without_spaces(parts.spaces[at])
    spec before = written(parts.tokens, parts.spaces, 0, at)
    prove written(parts.tokens, parts.spaces, 0, at + 1)
      == before + parts.spaces[at].bytes + token.text.bytes
    proof utf8_join(before, parts.spaces[at])
    proof utf8_join(before + parts.spaces[at].bytes, token.text)
    proof without_spaces_join(before, parts.spaces[at])
    proof without_spaces_join(before + parts.spaces[at].bytes, token.text)
    proof without_spaces_join(output, space)
    proof without_spaces_join(output.bytes + space.bytes, token.text)
    output.add(space)
    output.add(token.text)
  }

  output.add(parts.trailing_space)
  Respaced { text: output, given_up }
}
