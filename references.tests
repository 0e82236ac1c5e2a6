import html

fn read_whole(reference: Str) -> Char? {
  found = first_reference("{reference}x;") else panic("not a reference")
  expect found.size == reference.size
  found.character
}

test "a name or a number is read as its character" {
  expect read_whole(each("&eacute;", "&#233;", "&#xE9;", "&#Xe9;", "&#000000000000000000000233;"))
    == 'é'
  expect read_whole("&Eacute;") == 'É'
  expect read_whole("&apos;") == '\''
  expect read_whole("&#x10FFFF;") == '\u{10ffff}'
}

test "an unknown name or an invalid number has no character" {
  expect read_whole(each("&zork;", "&AMP;", "&a1;", "&check;")) is none
  expect read_whole(each("&#0;", "&#xD800;", "&#x110000;", "&#4294967529;", "&#{"9".repeat(30)};"))
    is none
}

test "an ampersand that begins no reference is text" {
  text = each("", "&", "&;", "&amp", "&amp ;", "& amp;", "&#;", "&#x;", "&#e9;", "&1;", "&é;")
  expect first_reference(text) is none
}

test "the 253 names are read as the html package reads them" {
  expect named.size == 253
  for entry in names.words() {
    name = entry.cut('=').0

    // HTML 5 gave these two other code points.
    expected = match name {
      "lang" => "\u{2329}"
      "rang" => "\u{232a}"
      else => html.unescape("&{name};")
    }

    expect read_whole("&{name};").map(c => "{c}") == expected
  }
}

test "small numbers are read as the html package reads them" {
  for code in 1..300 {
    expect read_whole("&#{code};").map(c => "{c}") == html.unescape("&#{code};")
  }
}
