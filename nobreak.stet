// Puts the right kind of space around punctuation, units, initials and short words.

pub module

import ./gaps
import ./patterns
import ./rules
import ./tokens

pub type Profile = rules.Profile
pub type Rule = rules.Rule
pub type Spacing = rules.Spacing
pub type Pattern = patterns.Pattern
pub type Phrases = patterns.Phrases

// Matches any of the words, marks or abbreviations in `list`, which has spaces between them, as in
// "kg % Dr.". Case matters, but how an accent is encoded doesn't.
pub fn one_of(list: Str) -> Pattern { :listed(patterns.Phrases.new(list)) }

pub data Respaced { text: Text }

// Gives each gap in `text` the spacing that `profile` asks for.
pub fn respace(text: Str, profile: Profile) -> Respaced {
  parts = tokens.split(text)
  plan = gaps.plan(parts.tokens, profile.rules)

  var output = ""
  for at, token in parts.tokens {
    output.add(plan[at].space(token, profile.rules))
    output.add(token.text)
  }

  output.add(parts.trailing_space)
  Respaced { text: output }
}
