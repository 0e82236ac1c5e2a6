// Puts the invisible characters back into plain text that was respaced without them.

import ./invisibles { holds_invisibles, is_invisible, visible_codes, visible_in }
import ./relisting { are_placed, placed }
import ./report { Respaced, is_in_order }
import ./spaces { is_space, non_spaces, without_spaces }

part proofs/restoring

// A reader sees the text of `plain` in `respaced`, and the two list the same gaps.
pub spec fn is_restored(respaced: Respaced, plain: Respaced) -> Bool {
  visible_in(respaced.text) == utf8_chars(plain.text)
    and are_placed(respaced.given_up, respaced.text, plain, plain.given_up.size)
}

// `plain` is what `text` gave without its invisible characters. Returns it with them.
pub fn restored(text: Str, plain: Respaced) -> Respaced {
  proved require without_spaces(plain.text) == non_spaces(visible_in(text)) and is_in_order(plain)
  claim without_spaces(result.text) == without_spaces(text) and is_restored(result, plain)
  claim if visible_in(text) == utf8_chars(plain.text) { result.text == text }

  came = text.char_list()
  spaced = plain.text.char_list()
  proof chars_and_codes_agree(came)
  proof chars_and_codes_agree(visible_chars(came))
  proof chars_and_codes_agree(spaced)
  chars = with_spaces_of(came, spaced)
  proof chars_and_codes_agree(chars)
  respaced = Text.from_chars(chars)
  proof utf8_back(respaced, text)
  given_up = placed(respaced, plain)
  Respaced { text: respaced, given_up }
}

// Returns `came` with the spaces of `plain`.
fn with_spaces_of(came: [Char], plain: [Char]) -> List<Char> {
  proved require solid(plain) == solid(visible_chars(came))
  claim solid(result) == solid(came) and visible_chars(result) == plain
  claim if visible_chars(came) == plain { result == came }

  var text = List<Char>(), used: Size = 0
  for at, c in came {
    invariant used <= plain.size and solid(plain[used..]) == solid(visible_chars(came[at..]))
    invariant solid(text) == solid(came[..at]) and visible_chars(text) == plain[..used]
    invariant if visible_chars(came) == plain {
      text == came[..at] and plain[used..] == visible_chars(came[at..])
    }

    proof one_more(came, at)
    if is_invisible(c) {
      proof both_join(text, [c])
      text.push(c)
    } else if is_space(c) {
      // A gap's new spaces take the places of its first old ones, and the rest of those go.
      if plain.get(used) is some(space) and is_space(space) {
        proof one_more(plain, used)
        proof both_join(text, [space])
        text.push(space)
        used += 1
      }
    } else {
      // If the gap had no old space, its new one goes here, after any invisible characters.
      used = add_spaces(edit text, plain, used)
      proof one_more(plain, used)
      proof both_join(text, [c])
      text.push(c)
      used += 1

      // But those that lead up to a word stay with it, so there the next gap's space goes first.
      if leads_word(came[at + 1..]) { used = add_spaces(edit text, plain, used) }
    }
  }

  // No rule adds a space at the end, so this adds none. It spares the proof from knowing that.
  _ = add_spaces(edit text, plain, used)
  text
}

// Adds the spaces that `plain` has from `start` on, and returns where they end.
fn add_spaces(edit text: List<Char>, plain: [Char], start: Size) -> Size {
  require start <= plain.size
  claim start <= result <= plain.size and solid(plain[result..]) == solid(plain[start..])
  claim solid(text) == solid(old text)
    and visible_chars(text) == visible_chars(old text) + plain[start..result]
  claim if result < plain.size {
    not is_space(plain[result]) and solid(plain[result..]).first() == plain[result]
  }

  claim if plain.get(start) is some(c) and is_space(c) {
    true
  } else {
    result == start and text == old text
  }

  var end = start
  while end < plain.size and is_space(plain[end]) {
    text.push(plain[end])
    end += 1
  }

  end
}

// Whether `rest` begins with a word or a number, after any invisible characters.
fn leads_word(rest: [Char]) -> Bool {
  claim if result {
    visible_chars(rest).first() is some(next) and not is_space(next)
  }

  for c in rest {
    if not is_invisible(c) { return not is_space(c) and holds_invisibles(c) }
  }

  false
}
