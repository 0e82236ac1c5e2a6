part of restoring

spec fn codes_of(chars: [Char]) -> [Int] { chars.map(c => Int(u32(c))) }

spec fn visible_chars(chars: [Char]) -> [Char] { chars.filter(c => not is_invisible(c)) }
spec fn solid(chars: [Char]) -> [Char] { chars.filter(c => not is_space(c)) }

proof fn both_join(a: [Char], b: [Char]) {
  claim visible_chars(a + b) == visible_chars(a) + visible_chars(b)
    and solid(a + b) == solid(a) + solid(b)
}

proof fn one_more(chars: [Char], at: Int) {
  require 0 <= at < chars.size

  c = chars[at]
  claim chars[..at + 1] == chars[..at] + [c] and chars[at..] == [c] + chars[at + 1..]
  claim solid(chars[..at + 1]) == solid(chars[..at]) + solid([c])
  claim solid(chars[at..]) == solid([c]) + solid(chars[at + 1..])
  claim visible_chars(chars[at..]) == visible_chars([c]) + visible_chars(chars[at + 1..])
  claim solid(visible_chars(chars[at..]))
    == solid(visible_chars([c])) + solid(visible_chars(chars[at + 1..]))
}

proof fn chars_and_codes_agree(chars: [Char]) {
  decreases chars.size
  claim codes_of(visible_chars(chars)) == visible_codes(codes_of(chars))
  claim codes_of(solid(chars)) == non_spaces(codes_of(chars))

  if chars.size > 0 {
    chars_and_codes_agree(chars[1..])
    one_more(chars, 0)
  }
}
