// The promises that are about reading the returned text again. The rest are claims of `respace`.

import ./decision { decide }
import ./nobreak { Profile, respace }
import ./proofs/rereading { reads_back }
import ./tokens { graphemes_ignore_what_follows, split }

// The returned text has the same words, numbers, addresses and marks as the one that went in. So no
// two are run together, and none is cut in two.
pub proof fn tokens_stay_the_same(text: Str, profile: Profile) {
  claim if graphemes_ignore_what_follows()
      and respace(text, profile) returns respaced
      and split(respaced.text) returns again {
    again.tokens == split(text).tokens
  }

  if respace(text, profile) returns respaced and graphemes_ignore_what_follows() {
    parts = split(text)
    reads_back(parts, decide(parts, profile), profile, split(respaced.text))
  }
}
