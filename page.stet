// Finds the tokens and gaps that a reader sees in HTML, and how each of them is written there.

import ./markup { Item, items, text_of }
import ./tokens { Split, Token }

// The rules see this symbol in place of a reference that has no character.
const unknown_symbol = '\u{fffc}'

// The text of a page, as the rules see it.
pub type PageText { passages: List<Passage>, last_prose: Text }

// The text of a code element, and the prose that leads up to it.
type Passage { prose: Text, code: Text }

pub fn PageText.new(html: Str) -> PageText {
  var passages = List<Passage>(), prose = ""
  for item in items(html) {
    if prose_char(item) is some(c) { prose.push_char(c) }
    if item.sort is :code {
      passages.push(Passage { prose, code: text_of(item.source, unknown_symbol) })
      prose = ""
    }
  }

  PageText { passages, last_prose: prose }
}

fn PageText.split(self) -> Split {
  var found = List<Token>(), spaces = List<Str>()
  for passage in @passages {
    prose = tokens.split(passage.prose)
    found.extend(prose.tokens)
    spaces.extend(prose.spaces)
    found.push(Token { text: passage.code, kind: :code })
    spaces.push(prose.trailing_space)
  }

  last = tokens.split(@last_prose)
  found.extend(last.tokens)
  spaces.extend(last.spaces)
  Split { tokens: found, spaces, trailing_space: last.trailing_space }
}

// Returns the character that an item adds to the prose.
fn prose_char(item: Item) -> Char? {
  match item.sort {
    :character(c) => c
    :symbol => unknown_symbol
    :line_break => '\n'
    :invisible(_) | :inline | :inline_end | :code => none
  }
}

// `source` has the same tokens and gaps as `parts`, but as they're written. The markup and the
// invisible characters at a token's edges belong to the gaps beside it.
pub data Page { parts: Split, source: Split } where source.tokens.size == parts.tokens.size

pub fn Page.new(html: Str, page_text: PageText) -> Page {
  parts = page_text.split()
  var written = List<Token>(), gaps = List<Str>(), rest = html
  for at, token in parts.tokens {
    gap_size = gap_source_size(rest, parts.spaces[at])
    gaps.push(rest[..gap_size])
    rest = rest[gap_size..]

    token_size = token_source_size(rest, token)
    written.push(Token { text: rest[..token_size], kind: token.kind })
    rest = rest[token_size..]
  }

  Page { parts, source: Split { tokens: written, spaces: gaps, trailing_space: rest } }
}

// Returns the size of the shortest start of `html` that reads as `text`.
fn source_size(html: Str, text: Str) -> Size {
  var ahead = items(html), seen = 0
  while seen < text.size {
    item = ahead.next() else panic("the text was read from this HTML")
    if prose_char(item) is some(c) { seen += c.utf8_size() }
  }

  html.size - ahead.rest.size
}

fn token_source_size(html: Str, token: Token) -> Size {
  if token.kind != :code { return source_size(html, token.text) }

  element = items(html).first() else panic("the code was read from this HTML")
  element.source.size
}

fn gap_source_size(html: Str, space: Str) -> Size {
  var size = source_size(html, space)
  for item in items(html[size..]) {
    if item.sort is not (:invisible(_) | :inline | :inline_end) { break }
    size += item.source.size
  }

  size
}
