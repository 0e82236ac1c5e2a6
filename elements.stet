// Finds where an element ends, for those whose contents must stay as they are.

import ./tags { Tag, first_tag, starts_with_end_tag }

// `html` begins with `first`. Returns how much of it is kept as one item. That's just the tag,
// unless it opens such an element.
pub inline fn kept_size(html: Str, first: Tag) -> Size {
  match first.handling {
    :inline | :option_list | :other => first.source.size
    :raw => with_raw_contents(html, first).size
    :code | :preformatted | :option => size_until_closed(html, first)
  }
}

// Reads tags from `first` on, until it's outside both kinds of element that may hold markup.
fn size_until_closed(html: Str, first: Tag) -> Size {
  var size: Size = 0, tag = first, verbatim = Verbatim.outside, option = OptionText.outside
  loop {
    source = with_raw_contents(html[size..], tag)
    size += source.size
    verbatim = verbatim.after(tag, source)
    option = option.after(tag)

    // The two may overlap, as in "<pre><option></pre>a</option>", so both have to end.
    if verbatim is :outside and option is :outside { return size }

    (start, next) = next_tag(html, size) else return html.size
    size = start
    tag = next
  }
}

// Returns the first tag from `start` on, and where it begins.
fn next_tag(html: Str, start: Size) -> (Size, Tag)? {
  for at in start..html.size {
    if html[at] == '<' and first_tag(html[at..]) is some(tag) { return (at, tag) }
  }

  none
}

// `html` begins with `tag`. If that opens a `script`, a `style` or a `textarea`, which hold no
// markup, returns the whole element. Otherwise returns just the tag.
pub fn with_raw_contents(html: Str, tag: Tag) -> Str {
  if tag.handling != :raw or tag.is_end { return tag.source }

  for at in tag.source.size..html.size {
    if starts_with_end_tag(html.bytes[at..], tag.name) and first_tag(html[at..]) is some(end_tag) {
      return html[..at + end_tag.source.size]
    }
  }

  html
}

// Whether a place is in a `code`, `kbd`, `samp` or `pre` element. It has the outermost one's name.
type Verbatim = outside | inside([u8])

// `source` is the tag with any raw contents.
fn Verbatim.after(self, tag: Tag, source: [u8]) -> Verbatim {
  name = match self {
    :inside(open) => open
    :outside if tag.handling is :code | :preformatted and not tag.is_end => tag.name
    :outside => return :outside
  }

  if ends_element(source, name) { :outside } else { :inside(name) }
}

// A stray "<", as in "<code>a<b</code>", begins a tag that ends with the end tag.
fn ends_element(source: [u8], name: [u8]) -> Bool {
  starts_with_end_tag(source, name) or source.ends_with_no_case_ascii(concat(["</", name, ">"]))
}

// Whether a place is in the text of an `option` with no value, which a form would send.
type OptionText = outside | inside

fn OptionText.after(self, tag: Tag) -> OptionText {
  match tag.handling {
    :option if not tag.is_end and not tag.has_attribute("value") => :inside
    :option | :option_list => :outside
    else => self
  }
}
