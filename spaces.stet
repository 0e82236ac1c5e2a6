// The characters that make up a gap.

// A space that a rule may replace or remove.
pub fn is_space(c: Char) -> Bool {
  c is ' ' | '\u{a0}' | '\u{2000}'..='\u{200a}' | '\u{202f}' | '\u{205f}' | '\u{3000}'
}

// A space that a line can't break at.
pub fn is_no_break(c: Char) -> Bool { c is '\u{a0}' | '\u{2007}' | '\u{202f}' }

// A tab or a line break. These lay the text out, so a gap that has one is never changed.
pub fn is_layout(c: Char) -> Bool { c is '\t'..='\r' | '\u{85}' | '\u{2028}' | '\u{2029}' }

pub fn is_blank(c: Char) -> Bool { is_space(c) or is_layout(c) }
