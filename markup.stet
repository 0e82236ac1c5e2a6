// Cuts HTML into items: the characters of its text, and the markup among them.
//
// The html package isn't used, since it follows a browser where this package has rules of its own,
// as for "&copy" and "<title>".

import ./invisibles { is_invisible }
import ./references { first_reference }

// What an item is to the rules.
pub type Sort =
  | character(Char)  // It's written as itself, or as a reference.
  | invisible(Char)  // The same, for one that the rules don't see.
  | symbol           // A reference that has no character.
  | inline           // A comment or an inline start tag, which the rules don't see.
  | inline_end       // An inline end tag, which they don't see either.
  | code             // A whole `code`, `kbd` or `samp` element.
  // Any other markup, or a whole `pre`, `script`, `style`, `textarea` or `option` with no value.
  | line_break

pub data Item { source: Str, sort: Sort }

// What a tag's name makes of it.
type Role = inline | code | preformatted | raw | option | option_list | other

fn role_of(name: [u8]) -> Role {
  match name.lower_ascii() {
    "a" | "abbr" | "b" | "cite" | "del" | "em" | "i" | "ins" | "mark" | "q" | "s" | "small" | "span"
      | "strong" | "sub" | "sup" | "time" | "u" | "wbr" => :inline
    "code" | "kbd" | "samp" => :code
    "pre" => :preformatted
    "script" | "style" | "textarea" => :raw
    "option" => :option
    "optgroup" | "select" | "datalist" => :option_list
    else => :other
  }
}

pub data Items { rest: Str }

pub fn items(html: Str) -> Items { Items { rest: html } }

pub Items is Iterator {
  fn next(edit self) -> Item? {
    var item = try first_part(@rest)
    if item.sort is :code | :line_break
        and start_tag_name(@rest) is some(name)
        and role_of(name) is :code | :preformatted | :option {
      item.source = @rest[..kept_size(@rest)]
    }

    @rest = @rest[item.source.size..]
    item
  }
}

// Returns the text of `html`, with no markup and with its references read. One that has no
// character is given as `symbol`, or else as it was written.
pub fn text_of(html: Str, symbol: Char? = none) -> Text {
  var text = "", rest = html
  while first_part(rest) is some(part) {
    if part.sort is :character(c) | :invisible(c) { text.push_char(c) }
    if part.sort is :symbol {
      if symbol is some(c) { text.push_char(c) } else { text.add(part.source) }
    }

    rest = rest[part.source.size..]
  }

  text
}

// Returns the first item, but only the start tag of an element that may have markup in it.
fn first_part(html: Str) -> Item? {
  if opening_size(html) is not none { return first_markup(html) }

  if first_reference(html) is some(reference) {
    sort: Sort = if reference.character is some(c) { sort_of(c) } else { :symbol }
    return Item { source: html[..reference.size], sort }
  }

  for c in html.chars {
    return Item { source: html[..c.utf8_size()], sort: sort_of(c) }
  }

  none
}

fn sort_of(c: Char) -> Sort {
  if is_invisible(c) { :invisible(c) } else { :character(c) }
}

// If `html` begins with markup or a reference, returns how many bytes it takes to show that.
pub fn syntax_size(html: [u8]) -> Size? { opening_size(html) else first_reference(html)?.size }

// The same, just for markup.
fn opening_size(html: [u8]) -> Size? {
  match html {
    ['<', '!' | '?', ..] => 2
    ['<', first, ..] if first.is_letter() => 2
    ['<', '/', first, ..] if first.is_letter() => 3
    else => none
  }
}

fn first_markup(html: Str) -> Item {
  if html.starts_with("<!--") {
    return Item { source: html[..after(html, 4, "-->")], sort: :inline }
  }

  if html[1] is '!' | '?' {
    return Item { source: html[..after(html, 2, ">")], sort: :line_break }
  }

  is_end = html[1] == '/'
  name = name_at(html, if is_end { 2 } else { 1 })
  source = html[..read_tag(html, 0).end]
  match role_of(name) {
    :inline => Item { source, sort: if is_end { :inline_end } else { :inline } }
    :code if not is_end => Item { source, sort: :code }
    :raw if not is_end => Item {
      source: html[..raw_end(html, source.size, name)],
      sort: :line_break,
    }
    else => Item { source, sort: :line_break }
  }
}

// Returns where the next `closing` ends. What's never closed takes in the rest.
fn after(html: [u8], start: Size, closing: [u8]) -> Size {
  found = html[start..].find_bytes(closing) else return html.size
  start + found + closing.size
}

const blanks = ascii_set(" \t\n\u{c}\r")
const between_attributes = ascii_set(" \t\n\u{c}\r/")
const ends_tag_name = ascii_set(" \t\n\u{c}\r/>")
const ends_attribute_name = ascii_set(" \t\n\u{c}\r/>=")
const ends_bare_value = ascii_set(" \t\n\u{c}\r>")

fn next_in(html: [u8], start: Size, set: AsciiSet) -> Size {
  start + html[start..].find_in_or_end(set)
}

fn name_at(html: [u8], start: Size) -> [u8] { html[start..next_in(html, start, ends_tag_name)] }

fn start_tag_name(html: [u8]) -> [u8]? {
  if html is ['<', first, ..] and first.is_letter() { name_at(html, 1) } else { none }
}

fn end_tag_name(html: [u8]) -> [u8]? {
  if html is ['<', '/', first, ..] and first.is_letter() { name_at(html, 2) } else { none }
}

// Where a tag ends, and whether it has an attribute that's named "value".
data Tag { end: Size, has_value: Bool }

// Reads the tag at `start`. A quote only begins a value after an attribute's "=", so the one in
// <a title=it's> doesn't.
fn read_tag(html: [u8], start: Size) -> Tag {
  var at = next_in(html, start + 2, ends_tag_name), has_value = false
  loop {
    at = html.skip(at, between_attributes)
    if at == html.size { return Tag { end: at, has_value } }
    if html[at] == '>' { return Tag { end: at + 1, has_value } }

    name_end = next_in(html, at + 1, ends_attribute_name)
    if html[at..name_end].equals_no_case_ascii("value") { has_value = true }

    at = html.skip(name_end, blanks)
    if html.get(at) != '=' { continue }

    at = html.skip(at + 1, blanks)
    at = if html.get(at) is some('"' | '\'') {
      after(html, at + 1, html[at..at + 1])
    } else {
      next_in(html, at, ends_bare_value)
    }
  }
}

// It looks no further than the name's own size, since a script may be full of "</".
fn starts_with_end_tag(html: [u8], name: [u8]) -> Bool {
  html.starts_with("</")
    and html[2..].starts_with_no_case_ascii(name)
    and html.get(2 + name.size) is some(next)
    and ends_tag_name.has(next)
}

// Returns where an element that holds no markup ends, if its contents begin at `start`.
fn raw_end(html: [u8], start: Size, name: [u8]) -> Size {
  for at in start..html.size {
    if starts_with_end_tag(html[at..], name) { return read_tag(html, at).end }
  }

  html.size
}

// Returns the size of the element that `html` begins with, which may have markup in it. An option
// with a value is just its start tag. One without is kept whole, since a form sends its text. If
// such an option and another element overlap, it goes on until both have ended.
fn kept_size(html: Str) -> Size {
  var size: Size = 0, element: [u8]? = none, is_in_option = false
  while first_part(html[size..]) is some(part) {
    size += part.source.size
    if element is none { element = opened_element(part.source) }
    if element is some(name) and ends_element(part.source, name) { element = none }
    is_in_option = opens_kept_option(part.source) else is_in_option
    if element is none and not is_in_option { break }
  }

  size
}

fn opened_element(part: [u8]) -> [u8]? {
  name = try start_tag_name(part)
  if role_of(name) is :code | :preformatted { name } else { none }
}

// A stray "<", as in "<code>a<b</code>", begins a tag that ends with the end tag.
fn ends_element(part: [u8], name: [u8]) -> Bool {
  starts_with_end_tag(part, name)
    or (part.starts_with("<") and part.ends_with_no_case_ascii(concat(["</", name, ">"])))
}

// For a tag that ends an option's text, returns whether it begins an option with no value.
fn opens_kept_option(part: [u8]) -> Bool? {
  match role_of(try (start_tag_name(part) else end_tag_name(part))) {
    :option => start_tag_name(part) is not none and not read_tag(part, 0).has_value
    :option_list => false
    else => none
  }
}
