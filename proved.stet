// The promises that are about reading the returned text again. The rest are claims of `respace`.

import ./decision { decide }
import ./nobreak { Profile, respace }
import ./proofs/rereading { reads_back }
import ./proofs/second_pass { Pass, passes_agree }
import ./tokens { graphemes_ignore_what_follows, split }

// The returned text has the same words, numbers, addresses and marks as the one that went in. So no
// two are run together, and none is cut in two.
pub proof fn tokens_stay_the_same(text: Str, profile: Profile) {
  claim if graphemes_ignore_what_follows()
      and respace(text, profile) returns respaced
      and split(respaced.text) returns again {
    again.tokens == split(text).tokens
  }

  if respace(text, profile) returns respaced and graphemes_ignore_what_follows() {
    parts = split(text)
    reads_back(parts, decide(parts, profile), profile, split(respaced.text))
  }
}

// A second pass returns the same text, and lists the same bonds.
pub proof fn second_pass_changes_nothing(text: Str, profile: Profile) {
  claim if graphemes_ignore_what_follows()
      and respace(text, profile) returns first
      and respace(first.text, profile) returns second {
    second == first
  }

  if graphemes_ignore_what_follows()
      and respace(text, profile) returns first
      and respace(first.text, profile) returns second {
    parts = split(text)
    again = split(first.text)
    reads_back(parts, decide(parts, profile), profile, again)
    passes_agree(
      Pass { parts, plan: decide(parts, profile), profile },
      first.given_up,
      Pass { parts: again, plan: decide(again, profile), profile },
      second.given_up,
    )
  }
}
