// Typed dashes and ellipses, each of which is one mark. A ~ is an unbreakable space, and a ^ is a
// narrow one.

import nobreak { Profile, Rule, one_of, respace }
import nobreak/languages { english, french, polish }
import ../helpers { Picks, drawn_text, in_plain, marked, stable_plain }
import ../test/support/profiles { all_languages, everywhere, tight }

fn before_listed(list: Str, limit: Size = 30) -> Profile {
  rule = Rule {
    name: "row",
    right: one_of(list),
    spacing: :unbreakable,
    priority: 0,
    inserts: true,
  }

  Profile { rules: [rule], limit }
}

test "the rules see the words beside a row" {
  expect in_plain("It weighed 10 kg--a lot, said--Mr. Smith", english())
    == "It weighed 10~kg--a~lot, said--Mr.~Smith"
  expect in_plain("Tak...a potem", polish()) == "Tak...a~potem"
  expect in_plain("Quoi...vraiment?Non", french()) == "Quoi...vraiment^?Non"
}

test "a rule matches a row if it lists just that one" {
  expect in_plain("wait...what a--b c---d", before_listed("-- ...")) == "wait~...what a~--b c---d"
  expect in_plain("a --- b", before_listed("-- ---")) == "a~--- b"
}

test "a row in an address is part of it" {
  address = each("xn--caf-dma.fr", "jean--luc@a.fr", "https://a.fr/x--y", "a.fr/v1...v2?x=1")
  expect in_plain(address, before_listed("-- ...")) == address
}

test "a row counts toward the limit with all its characters" {
  row = each("--", "-----", "...", "....")
  expect in_plain("a {row}b", before_listed(row, 3 + row.size)) == "a~{row}b"
  expect respace("a {row}b", before_listed(row, 2 + row.size)).given_up.size == 1
}

// None of these looks like an address. A ¤ stands for a row.
const words = "a|w|à|kg|m²|Smith|e-mail|it's|10|3,14|2.5|2.5kg|10kg|10:30|Mr. X|J. R|_a"
const joints = "¤|¤|¤|¤|¤| | | ¤|¤ | ¤ |? |¤? |!¤|,¤|¤»|)¤(|:¤| , "

// A row is longer than the mark that it's typed for, so a real limit would tell them apart.
const no_limit = 1_000_000

test "prose gets the same spaces with a row as with a real dash" (picks: Picks, extra: u8) {
  text = picks.chunks(2)
    .map(pair => drawn_text(words, pair.first_items(1)) + drawn_text(joints, pair.last_items(1)))
    .join("")
  more = Int(extra) % 4
  for profile in all_languages(no_limit) + [everywhere(:narrow, no_limit)] {
    dashed = stable_plain(text.replace("¤", "—"), profile)
    expect dashed.given_up == []
    for row in ["-".repeat(2 + more), ".".repeat(3 + more), "\u{2010}\u{2011}"] {
      expect in_plain(text.replace("¤", row), profile) == marked(dashed.text).replace("—", row)
    }
  }
}

test "a word that looks like an address on either side of a row keeps it, as README.md says" {
  whole = each("km/h--a", "U.S.--a", "said--J.R.R", "see...www.a.fr", "a--b--c--d.fr")
  expect in_plain(whole, everywhere(:narrow)) == whole
  expect in_plain("a--b--c--d--e.fr", everywhere(:narrow)) == "a^--^b--c--d--e.fr"
  expect in_plain("a.fr/--b--c--d--e--", everywhere(:narrow)) == "a.fr/--b--c--d--e^--"
}

test "a space stays, and is listed, if removing it would make a row" {
  text = each("- -", ". . .", "-- -")
  result = respace(text, tight)
  expect result.text == text and result.given_up.size == text.count(" ")
}
