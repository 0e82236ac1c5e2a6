// The characters that make up a gap.

// A space that a rule may replace or remove.
pub fn is_space(c: Char) -> Bool {
  c is ' ' | '\u{a0}' | '\u{2000}'..='\u{200a}' | '\u{202f}' | '\u{205f}' | '\u{3000}'
}

// A space that a line can't break at.
fn is_no_break(c: Char) -> Bool { c is '\u{a0}' | '\u{2007}' | '\u{202f}' }

// A tab or a line break. These lay the text out, so a gap that has one is never changed.
fn is_layout(c: Char) -> Bool { c is '\t'..='\r' | '\u{85}' | '\u{2028}' | '\u{2029}' }

pub fn is_all_spaces(gap: Str) -> Bool {
  claim result == without_spaces(gap).is_empty()

  gap.char_list().all(c => is_space(c))
}

// No line can break in this gap, which may be empty.
pub spec fn cannot_break(gap: [u8]) -> Bool {
  utf8_chars(gap).all(code => code is 0xa0 | 0x2007 | 0x202f)
}

pub fn is_all_no_break(gap: Str) -> Bool {
  claim result == cannot_break(gap)

  for c in gap.chars {
    if not is_no_break(c) { return false }
  }

  true
}

pub fn is_blank(c: Char) -> Bool { is_space(c) or is_layout(c) }

pub spec fn is_blank_code(code: Int) -> Bool {
  code is 0x20 | 0xa0 | 0x2000..=0x200a | 0x202f | 0x205f | 0x3000 | 0x9..=0xd | 0x85 | 0x2028
    | 0x2029
}

// Every character of `text` is a space, a tab or a line break, or if not `blank`, none is.
pub spec fn is_all(text: [u8], blank: Bool) -> Bool {
  is_utf8(text) and utf8_chars(text).all(code => is_blank_code(code) == blank)
}

// `text` is empty, or begins with the other sort of character.
pub spec fn stops(text: [u8], blank: Bool) -> Bool {
  text.is_empty() or (utf8_chars(text).first() is some(code) and is_blank_code(code) != blank)
}

// Splits `text` after the blanks that it begins with, or if not `blank`, before its first blank.
pub inline fn split_while(text: Str, blank: Bool) -> (Str, Str) {
  claim result.0.bytes + result.1.bytes == text.bytes
  claim is_all(result.0, blank) and stops(result.1, blank)

  var size: Size = 0
  for c in text.chars {
    invariant size <= text.size
      and text.bytes[size..] == _rest
      and is_all(text.bytes[..size], blank)

    if is_blank(c) != blank { break }
    proof utf8_push(text.bytes[..size], Int(c))
    prove text.bytes[..size + c.utf8_size()] == text.bytes[..size] + utf8_of(Int(c))
    size += c.utf8_size()
  }

  (text[..size], text[size..])
}

// These code points apart from the spaces. Tabs and line breaks are among them.
pub spec fn non_spaces(codes: [Int]) -> [Int] {
  codes.filter(code => code is not (0x20 | 0xa0 | 0x2000..=0x200a | 0x202f | 0x205f | 0x3000))
}

pub spec fn without_spaces(text: [u8]) -> [Int] { non_spaces(utf8_chars(text)) }

pub proof fn without_spaces_join(a: [u8], b: [u8]) {
  require is_utf8(a)
  claim without_spaces(a + b) == without_spaces(a) + without_spaces(b)
  claim if is_utf8(b) { is_utf8(a + b) }
}
