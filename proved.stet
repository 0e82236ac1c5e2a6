// The promises that are about reading the returned text again. The rest are in nobreak.stet. Most
// are claims of `respace_visible`, and `respace` claims to give its result with the invisible
// characters put back.

import ./decision { decide }
import ./invisibles { spaces_hide_nothing, without_invisibles }
import ./nobreak { Profile, respace, respace_visible }
import ./proofs/rereading { reads_back }
import ./proofs/second_pass { Pass, passes_agree }
import ./tokens { graphemes_ignore_what_follows, split }

// The returned text has the same words, numbers, addresses and marks as the one that went in. So no
// two are run together, and none is cut in two.
pub proof fn tokens_stay_the_same(text: Str, profile: Profile) {
  claim if graphemes_ignore_what_follows()
      and respace(text, profile) returns respaced
      and without_invisibles(text) returns before
      and without_invisibles(respaced.text) returns after
      and split(after) returns again {
    again.tokens == split(before).tokens
  }

  if respace(text, profile) returns _ and without_invisibles(text) returns before {
    visible_tokens_stay(before, profile)
    reads_as_plain(text, profile)
  }
}

// A second pass returns the same text, and lists the same bonds.
pub proof fn second_pass_changes_nothing(text: Str, profile: Profile) {
  claim if graphemes_ignore_what_follows()
      and respace(text, profile) returns first
      and respace(first.text, profile) returns second {
    second == first
  }

  if respace(text, profile) returns _ and without_invisibles(text) returns before {
    visible_pass_changes_nothing(before, profile)
    reads_as_plain(text, profile)
  }
}

// Without its invisible characters, the returned text is what `text` gives without its own.
proof fn reads_as_plain(text: Str, profile: Profile) {
  claim if respace(text, profile) returns respaced
      and without_invisibles(text) returns before
      and without_invisibles(respaced.text) returns after
      and respace_visible(before, profile) returns plain {
    after == plain.text and (after == respaced.text) == (before == text)
  }

  if respace(text, profile) returns respaced
      and without_invisibles(text) returns before
      and without_invisibles(respaced.text) returns after
      and respace_visible(before, profile) returns plain {
    spaces_hide_nothing(utf8_chars(text))
    utf8_back(before, text)
    utf8_back(after, plain.text)
  }
}

proof fn visible_tokens_stay(text: Str, profile: Profile) {
  claim if graphemes_ignore_what_follows()
      and respace_visible(text, profile) returns respaced
      and split(respaced.text) returns again {
    again.tokens == split(text).tokens
  }

  if respace_visible(text, profile) returns respaced and graphemes_ignore_what_follows() {
    parts = split(text)
    reads_back(parts, decide(parts, profile), profile, split(respaced.text))
  }
}

proof fn visible_pass_changes_nothing(text: Str, profile: Profile) {
  claim if graphemes_ignore_what_follows()
      and respace_visible(text, profile) returns first
      and respace_visible(first.text, profile) returns second {
    second == first
  }

  if graphemes_ignore_what_follows()
      and respace_visible(text, profile) returns first
      and respace_visible(first.text, profile) returns second {
    parts = split(text)
    again = split(first.text)
    reads_back(parts, decide(parts, profile), profile, again)
    passes_agree(
      Pass { parts, plan: decide(parts, profile), profile },
      first.given_up,
      Pass { parts: again, plan: decide(again, profile), profile },
      second.given_up,
    )
  }
}
