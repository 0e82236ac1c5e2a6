import ./helpers { Picks, prose }
import ./invisibles { is_invisible }

fn cut(text: Str) -> Text { texts(text).join(" ") }

test "punctuation is cut off words and numbers" {
  expect cut("«Oui»,dit-il(bas)!?") == "« Oui » , dit-il ( bas ) ! ?"
  expect cut("Quoi?Non,1,5,puis") == "Quoi ? Non , 1,5 , puis"
  expect cut("J.-P. l’ami: 50%") == "J.-P . l’ami : 50 %"
  expect cut("10:30,puis 2.5?Oui") == "10:30 , puis 2.5 ? Oui"
  expect cut(" \n") == ""
}

test "a period or a tilde is only taken into a path" {
  expect cut(".NET ... ~ann ~1/2") == ". NET ... ~ ann ~ 1/2"
}

test "a unit is cut off its number" {
  expect cut("10kg 2.5km 1,5l") == "10 kg 2.5 km 1,5 l"
  expect cut("9am 10.30am 9h") == "9 am 10.30 am 9 h"
  expect cut("A4 H2O 1.x") == "A4 H2O 1.x"
}

test "a comma ends a square or cubic unit, but no other word that ends in a digit" {
  expect cut("m²,5 km3,5 1,5ft³,5") == "m² , 5 km3 , 5 1,5ft³ , 5"
  expect cut("_m2,5/a .m²,5/a ~45m²,5/a") == "_ m2 , 5/a . m² , 5/a ~ 45m² , 5/a"
  whole = each(
    "_x2,5/a",
    "x²,5",
    "M2,5",
    "m4,5",
    "m23,5",
    "1m20,5",
    "ms2,5",
    "am2,5",
    "k2,5",
    "a.fr/m2,5",
  )
  expect texts(whole) == [whole]
}

test "a clock time or an address is one token, without the punctuation around it" {
  whole = each(
    "10:30",
    "9:05:59.5",
    "10:30am",
    "10h30",
    "2027-01-07T10:30:00+01:00",
    "https://ann:pw@example.com:8080/a;b,c/d_(e)?f=1&g[]=!2#h",
    "http://example.com/",
    "http://[::1]:80/?q=",
    "www.example.com?q=1",
    "1password.com",
    "localhost:8080",
    "mailto:ann@example.com?subject=Hi",
    "Ann.O'Neil+news@example.co.uk",
    "café@exämple.fr",
    "192.168.0.1:22",
    "fe80::1",
    "::1",
    "[fe80::1]:80/a?b",
    "00:1a:2b:aa:bb:cc",
    `C:\Users\ann`,
    "/search?q=1",
    "2001:db8::",
    "::/0",
    "[fe80::1%eth0]:80",
    `C:\`,
    `\\server\share\`,
    "./",
    "../a.txt",
    "~/a",
    "~ann/a",
    ".git/config",
  )

  expect texts(whole) == [whole]
  expect texts("({whole})?") == ["(", whole, ")", "?"]
  expect texts("{whole}, {whole}.") == [whole, ",", whole, "."]
  expect texts("«{whole}»") == ["«", whole, "»"]
}

test "what a reader sees as one character is never cut" {
  expect cut("e\u{301}!🇫🇷👩\u{200d}🔬") == "e\u{301} ! 🇫🇷 👩\u{200d}🔬"
  expect cut("hy\u{ad}phen") == "hy\u{ad}phen"
  expect cut("\u{600}12") == "\u{600}12"
}

test "every letter, mark and numeral of Unicode is part of the word that it's in" {
  ranges = unicode.category_ranges(each("L", "M", "N")) else panic("no such category")
  for range in ranges.chunks(2) {
    for code in range[0]..=range[1] {
      c = Char.of(u32(code)) else panic("not a character")
      expect texts("a{c} a{c}a") == ["a{c}", "a{c}a"]
    }
  }
}

test "each token has its kind" {
  expect split("été 3,14 5-10 ½ 10:30 10h30 ?").tokens.map(token => token.kind)
    == [:word, :number, :number, :number, :other, :other, :other]
}

test "the tokens and their spaces make up the text" (picks: Picks, noise: Text) {
  text = prose(picks) + noise
  parts = split(text)
  joined =
    List.filled_by(parts.tokens.size, at => "{parts.spaces[at]}{parts.tokens[at].text}").join("")
  expect joined + parts.trailing_space == text
}

test "a space between two tokens leaves every token as it was" (picks: Picks) {
  text = prose(picks)
  var at = 0
  parts = split(text)
  for i, token in parts.tokens {
    at += parts.spaces[i].size + token.text.size
    expect texts("{text[..at]} {text[at..]}") == texts(text)
  }
}

// One of each sort of code point that Unicode's rules for the end of a character tell apart.
const grapheme_parts =
  "a\r\n\u{ad}\u{301}\u{200d}🇫\u{600}\u{903}\u{1100}\u{1161}\u{11a8}가각👩क\u{94d}"

fn cut_keeps_first_grapheme(text: Str) -> Bool {
  size = unicode.first_graphemes(text, 1).size
  every end in 0..=text.size {
    not text.is_boundary(end) or unicode.first_graphemes(text[..end], 1).size == min(end, size)
  }
}

// This is `graphemes_ignore_what_follows`, which the proofs take on trust.
test "where a character ends doesn't depend on what follows it" (picks: [u8; 12], noise: Text) {
  parts = grapheme_parts.char_list()
  expect cut_keeps_first_grapheme(picks.map(pick => "{parts[Int(pick) % parts.size]}").join(""))
  expect cut_keeps_first_grapheme(noise)
}

test "where a character ends doesn't depend on what follows, in any four sorts of code point" {
  var all: List<Text> = [""]
  for _ in 0..4 {
    all = all.flat_map(text => grapheme_parts.char_list().map(c => "{text}{c}"))
  }

  expect all.filter(text => not cut_keeps_first_grapheme(text)) == []
}

test length {
  "\u{600}12"    => 2
  "kg"           => 2
  "e\u{301}té"   => 3
  "hy\u{ad}phen" => 6
  "🇫🇷"           => 1
}

test "every invisible character has no length" {
  for code in 0..=0x10ffff {
    c = Char.of(u32(code)) else continue
    if is_invisible(c) { expect length("{c}") == 0 }
  }
}
