// Finds the tokens and gaps that a reader sees in HTML, and how each of them is written there.

import ./markup { Item, Items, items }
import ./tokens { Split, Token }

// The rules see this symbol in place of a reference that has no character.
const unknown_symbol = '\u{fffc}'

// The text of a page, as the rules see it.
pub type Reading { text: Text }

pub fn Reading.new(html: Str) -> Reading {
  var text = ""
  for item in items(html) {
    if seen_as(item) is some(c) { text.push_char(c) }
  }

  Reading { text }
}

fn seen_as(item: Item) -> Char? {
  match item.sort {
    :character(c) => c
    :symbol => unknown_symbol
    :line_break | :code => '\n'
    :inline | :inline_end => none
  }
}

// `source` has the same tokens and gaps as `parts`, but as they're written. The markup at a token's
// edges belongs to the gaps beside it.
pub data Page { parts: Split, source: Split } where source.tokens.size == parts.tokens.size

pub fn Page.new(html: Str, reading: Reading) -> Page {
  parts = tokens.split(reading.text)
  var written = List<Token>(), gaps = List<Str>(), rest = html
  for at, token in parts.tokens {
    gap_size = gap_source_size(rest, parts.spaces[at])
    gaps.push(rest[..gap_size])
    rest = rest[gap_size..]

    token_size = source_size(rest, token.text)
    written.push(Token { text: rest[..token_size], kind: token.kind })
    rest = rest[token_size..]
  }

  Page { parts, source: Split { tokens: written, spaces: gaps, trailing_space: rest } }
}

// Returns the size of the shortest start of `html` that reads as `text`.
fn source_size(html: Str, text: Str) -> Size {
  var ahead = items(html), seen = 0
  while seen < text.size {
    item = ahead.next() else panic("the text was read from this HTML")
    if seen_as(item) is some(c) { seen += c.utf8_size() }
  }

  html.size - ahead.rest.size
}

fn gap_source_size(html: Str, space: Str) -> Size {
  var size = source_size(html, space)
  for item in items(html[size..]) {
    if item.sort is not (:inline | :inline_end) { break }
    size += item.source.size
  }

  size
}
