// Reads one tag, comment or declaration. It knows nothing of the element that a tag begins.

// What a tag's name makes of it.
pub type Handling = inline | code | preformatted | raw | option | option_list | other

fn handling_of(name: [u8]) -> Handling {
  match name.lower_ascii() {
    "a" | "abbr" | "b" | "cite" | "del" | "em" | "i" | "ins" | "mark" | "q" | "s" | "small" | "span"
      | "strong" | "sub" | "sup" | "time" | "u" | "wbr" => :inline
    "code" | "kbd" | "samp" => :code
    "pre" => :preformatted
    "script" | "style" | "textarea" => :raw
    "option" => :option
    "optgroup" | "select" | "datalist" => :option_list
    else => :other
  }
}

// A comment counts as an inline tag with no name, and a declaration as any other tag with none.
pub data Tag { source: Str, name: [u8], is_end: Bool = false, handling: Handling }

// If `html` begins with markup, returns how many bytes it takes to show that.
pub fn opening_size(html: [u8]) -> Size? {
  match html {
    ['<', '!' | '?', ..] => 2
    ['<', first, ..] if first.is_letter() => 2
    ['<', '/', first, ..] if first.is_letter() => 3
    else => none
  }
}

// Returns the tag that `html` begins with, if there is one.
pub inline fn first_tag(html: Str) -> Tag? {
  if opening_size(html) is none { none } else { read_tag(html) }
}

fn read_tag(html: Str) -> Tag {
  if html.starts_with("<!--") {
    return Tag { source: html[..after(html, 4, "-->")], name: "", handling: :inline }
  }

  if html[1] is '!' | '?' {
    return Tag { source: html[..after(html, 2, ">")], name: "", handling: :other }
  }

  is_end = html[1] == '/'
  name_start = if is_end { 2 } else { 1 }
  name_end = next_in(html, name_start, ends_tag_name)
  name = html.bytes[name_start..name_end]
  Tag { source: html[..tag_end(html, name_end)], name, is_end, handling: handling_of(name) }
}

fn tag_end(html: [u8], name_end: Size) -> Size {
  var at = name_end
  while next_attribute(html, at) is some(attribute) { at = attribute.end }

  at = html.skip(at, between_attributes)
  if at < html.size { at + ">".size } else { at }
}

pub fn Tag.has_attribute(self, name: Str) -> Bool {
  var at = next_in(@source, 2, ends_tag_name)
  while next_attribute(@source, at) is some(attribute) {
    if attribute.name.equals_no_case_ascii(name) { return true }
    at = attribute.end
  }

  false
}

data Attribute { name: [u8], end: Size }

// Reads on from `start`, inside a tag. Returns none if the tag has no more attributes.
inline fn next_attribute(html: [u8], start: Size) -> Attribute? {
  name_start = html.skip(start, between_attributes)
  if name_start == html.size or html[name_start] == '>' { return none }

  name_end = next_in(html, name_start + 1, ends_attribute_name)
  var end = html.skip(name_end, blanks)
  if html.get(end) == '=' { end = value_end(html, html.skip(end + 1, blanks)) }

  Attribute { name: html[name_start..name_end], end }
}

// A quote only counts at a value's start, so the one in <a title=it's> doesn't.
fn value_end(html: [u8], start: Size) -> Size {
  if html.get(start) is some('"' | '\'') {
    after(html, start + 1, html[start..start + 1])
  } else {
    next_in(html, start, ends_bare_value)
  }
}

// It looks no further than the name's own size, since a script may be full of "</".
pub fn starts_with_end_tag(html: [u8], name: [u8]) -> Bool {
  html.starts_with("</")
    and html[2..].starts_with_no_case_ascii(name)
    and html.get(2 + name.size) is some(next)
    and ends_tag_name.has(next)
}

// Returns where the next `closing` ends. What's never closed takes in the rest.
fn after(html: [u8], start: Size, closing: [u8]) -> Size {
  found = html[start..].find_bytes(closing) else return html.size
  start + found + closing.size
}

const blanks = ascii_set(" \t\n\u{c}\r")
const between_attributes = ascii_set(" \t\n\u{c}\r/")
const ends_tag_name = ascii_set(" \t\n\u{c}\r/>")
const ends_attribute_name = ascii_set(" \t\n\u{c}\r/>=")
const ends_bare_value = ascii_set(" \t\n\u{c}\r>")

fn next_in(html: [u8], start: Size, set: AsciiSet) -> Size {
  start + html[start..].find_in_or_end(set)
}
