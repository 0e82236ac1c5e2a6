part of tokens

proof fn longest_ignores_what_follows(text: Str, reader: Reader, end: Int) {
  require graphemes_ignore_what_follows(), text.size <= Size.max_items()
  require longest(text, reader) <= end <= text.size, text.is_boundary(end)
  decreases text.size
  claim longest(text[..end], reader) == longest(text, reader)

  if end > 0 {
    size = unicode.first_grapheme_size(text)

    // This is where the proof needs its one assumption.
    prove unicode.first_grapheme_size(text[..end]) == min(end, size)
    if size <= end {
      // This is for every reader, so that the proof needn't look at how one works.
      prove every next: Reader {
        if longest(text[size..], next) <= end - size {
          longest(text[..end][size..], next) == longest(text[size..], next)
        }
      } by {
        longest_ignores_what_follows(text[size..], next, end - size)
      }
    }
  }
}

// A token stays as it is if the text is cut off anywhere after it.
pub proof fn token_ignores_what_follows(kept: [u8], cut_off: [u8]) {
  require graphemes_ignore_what_follows(), is_utf8(kept), is_utf8(cut_off)
  require 0 < token_end(kept + cut_off) <= kept.size
  claim token_end(kept) == token_end(kept + cut_off)

  longest_ignores_what_follows(kept + cut_off, Reader.new(), kept.size)
}

proof fn run_ignores_later(tokens: [Token], token: Token, first: Int, end: Int) {
  require 0 <= first <= end <= tokens.size
  decreases end - first
  claim run_together(tokens + [token], first, end) == run_together(tokens, first, end)
  claim if end == tokens.size {
    run_together(tokens + [token], first, end + 1)
      == run_together(tokens, first, end) + token.text.bytes
  }

  if first < end { run_ignores_later(tokens, token, first + 1, end) }
}

// Each token from `start` on was read from a text that went on to have `left`.
spec fn read_before(tokens: [Token], start: Int, left: [u8]) -> Bool {
  0 <= start and every first in start..tokens.size {
    token_end(run_together(tokens, first, tokens.size) + left) == tokens[first].text.size
  }
}

proof fn reading_one_more(
  tokens: [Token],
  spaces: [[u8]],
  start: Int,
  token: Token,
  space: [u8],
  left: [u8],
) {
  require are_pieces(tokens, spaces), is_piece(token, space), is_utf8(left)
  require 0 <= start <= tokens.size, read_before(tokens, start, token.text.bytes + left)
  require token_end(token.text.bytes + left) == token.text.size
  require start == 0 or not (spaces + [space])[start].is_empty()
  claim are_pieces(tokens + [token], spaces + [space])
  claim read_before(tokens + [token], start, left)
  claim if graphemes_ignore_what_follows() and stay_apart(tokens, touching(spaces)) {
    stay_apart(tokens + [token], touching(spaces + [space]))
  }

  longer = tokens + [token]
  prove every first in start..longer.size {
    token_end(run_together(longer, first, longer.size) + left) == longer[first].text.size
  } by {
    run_ignores_later(tokens, token, first, tokens.size)
  }

  if graphemes_ignore_what_follows() and stay_apart(tokens, touching(spaces)) {
    prove every first in 0..longer.size {
      every end in first + 1..=longer.size {
        if all_touch(touching(spaces + [space]), first, end) { is_first_token(longer, first, end) }
      }
    } by {
      if end == longer.size {
        token_ignores_what_follows(run_together(longer, first, end), left)
      } else {
        run_ignores_later(tokens, token, first, end)
      }
    }
  }
}
