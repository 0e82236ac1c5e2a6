part of invisibles

spec fn codes_of(chars: [Char]) -> [Int] { chars.map(c => Int(u32(c))) }

spec fn shown(chars: [Char]) -> [Char] { chars.filter(c => not is_invisible(c)) }
spec fn solid(chars: [Char]) -> [Char] { chars.filter(c => not is_space(c)) }

proof fn both_join(a: [Char], b: [Char]) {
  claim shown(a + b) == shown(a) + shown(b) and solid(a + b) == solid(a) + solid(b)
}

proof fn one_more(chars: [Char], at: Int) {
  require 0 <= at < chars.size

  c = chars[at]
  claim chars[..at + 1] == chars[..at] + [c] and chars[at..] == [c] + chars[at + 1..]
  claim solid(chars[..at + 1]) == solid(chars[..at]) + solid([c])
  claim solid(chars[at..]) == solid([c]) + solid(chars[at + 1..])
  claim shown(chars[at..]) == shown([c]) + shown(chars[at + 1..])
  claim solid(shown(chars[at..])) == solid(shown([c])) + solid(shown(chars[at + 1..]))
}

proof fn chars_and_codes_agree(chars: [Char]) {
  decreases chars.size
  claim codes_of(shown(chars)) == visible(codes_of(chars))
  claim codes_of(solid(chars)) == non_spaces(codes_of(chars))

  if chars.size > 0 {
    chars_and_codes_agree(chars[1..])
    one_more(chars, 0)
  }
}

// Texts that differ only in their spaces have invisible characters, or don't, alike.
pub proof fn spaces_hide_nothing(codes: [Int]) {
  decreases codes.size
  claim (visible(codes) == codes) == (visible(non_spaces(codes)) == non_spaces(codes))
}

proof fn last_character(text: [u8], start: Int) {
  require is_utf8(text), 0 <= start < text.size, text.is_boundary(start)
  require utf8_whole(text, start), start + utf8_width(text[start]) == text.size
  claim is_utf8(text[start..]) and utf8_chars(text[start..]) == [utf8_point(text, start)]
  claim utf8_chars(text).last() == utf8_point(text, start)

  utf8_chars_cut(text, start)
}
