// Cuts HTML into items: the characters of its text, and the markup among them.
//
// The html package isn't used, since it follows a browser where this package has rules of its own,
// as for "&copy" and "<title>".

import ./elements { kept_size, with_raw_contents }
import ./invisibles { is_invisible }
import ./references { first_reference }
import ./tags { Tag, first_tag, opening_size }

// What an item is to the rules.
pub type Sort =
  | character(Char)  // It's written as itself, or as a reference.
  | invisible(Char)  // The same, for one that the rules don't see.
  | symbol           // A reference that has no character.
  | inline           // A comment or an inline start tag, which the rules don't see.
  | inline_end       // An inline end tag, which they don't see either.
  | code             // A whole `code`, `kbd` or `samp` element.
  // Any other markup, or a whole `pre`, `script`, `style`, `textarea` or `option` with no value.
  | line_break

pub data Item { source: Str, sort: Sort }

pub data Items { rest: Str }

pub fn items(html: Str) -> Items { Items { rest: html } }

pub Items is Iterator {
  fn next(edit self) -> Item? {
    item = if first_tag(@rest) is some(tag) {
      Item { source: @rest[..kept_size(@rest, tag)], sort: sort_of_tag(tag) }
    } else {
      try first_character(@rest)
    }

    @rest = @rest[item.source.size..]
    item
  }
}

// Returns the text of `html`, with no markup and with its references read. One that has no
// character is given as `symbol`, or else as it was written.
pub fn text_of(html: Str, symbol: Char? = none) -> Text {
  var text = "", rest = html
  loop {
    while first_tag(rest) is some(tag) { rest = rest[with_raw_contents(rest, tag).size..] }

    item = first_character(rest) else return text
    if item.sort is :character(c) | :invisible(c) { text.push_char(c) }
    if item.sort is :symbol {
      if symbol is some(c) { text.push_char(c) } else { text.add(item.source) }
    }

    rest = rest[item.source.size..]
  }
}

fn sort_of_tag(tag: Tag) -> Sort {
  match tag.handling {
    :inline => if tag.is_end { :inline_end } else { :inline }
    :code if not tag.is_end => :code
    else => :line_break
  }
}

// Returns the character or the reference that `html` begins with.
fn first_character(html: Str) -> Item? {
  if first_reference(html) is some(reference) {
    sort: Sort = if reference.character is some(c) { sort_of_character(c) } else { :symbol }
    return Item { source: html[..reference.size], sort }
  }

  for c in html.chars {
    return Item { source: html[..c.utf8_size()], sort: sort_of_character(c) }
  }

  none
}

fn sort_of_character(c: Char) -> Sort {
  if is_invisible(c) { :invisible(c) } else { :character(c) }
}

// If `html` begins with markup or a reference, returns how many bytes it takes to show that.
pub fn syntax_size(html: [u8]) -> Size? { opening_size(html) else first_reference(html)?.size }
