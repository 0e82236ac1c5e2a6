// The characters that neither a reader nor a rule sees. Plain text is respaced without them, and
// restoring.stet then puts them back. In HTML they stay where they are, as inline tags do.

import ./reader/roles { role_of }
import ./spaces { non_spaces }

// A soft hyphen, a zero-width space, a word joiner or a direction mark. The joiner of "👩‍🔬" isn't
// one, since it's part of a character. Nor are the other `:widthless` characters of
// reader/roles.stet, which the limit doesn't count but the rules do see.
pub fn is_invisible(c: Char) -> Bool {
  c is '\u{ad}' | '\u{61c}' | '\u{200b}' | '\u{200e}' | '\u{200f}' | '\u{202a}'..='\u{202e}'
    | '\u{2060}' | '\u{2066}'..='\u{2069}' | '\u{feff}'
}

pub spec fn is_invisible_code(code: Int) -> Bool {
  code is 0xad | 0x61c | 0x200b | 0x200e | 0x200f | 0x202a..=0x202e | 0x2060 | 0x2066..=0x2069
    | 0xfeff
}

pub spec fn visible_codes(codes: [Int]) -> [Int] {
  codes.filter(code => not is_invisible_code(code))
}

// The code points of `text` that aren't invisible. Its spaces are among them.
pub spec fn visible_in(text: [u8]) -> [Int] { visible_codes(utf8_chars(text)) }

pub fn without_invisibles(text: Str) -> Text {
  claim utf8_chars(result) == visible_in(text)

  var kept = ""
  for c in text.chars {
    invariant utf8_chars(kept) + visible_in(_rest) == visible_in(text)

    if not is_invisible(c) { kept.push_char(c) }
  }

  kept
}

// Whether the invisible characters before `c` stay with it, if a space is added there. So one that
// gives a quoted name its direction stays with the name.
pub fn holds_invisibles(c: Char) -> Bool { role_of(c) is :letter | :digit }

// Texts that differ only in their spaces have invisible characters, or don't, alike.
pub proof fn spaces_hide_nothing(codes: [Int]) {
  decreases codes.size
  claim (visible_codes(codes) == codes) == (visible_codes(non_spaces(codes)) == non_spaces(codes))
}
