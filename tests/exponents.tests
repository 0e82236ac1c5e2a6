// Square and cubic units. A ~ is an unbreakable space, and a ^ is a narrow one.

import nobreak { Profile, respace, respace_html }
import nobreak/languages { czech, english, french, german, polish }
import ../helpers { Picks, in_html, in_plain, prose }
import ../test/support/profiles { all_languages }

test "an exponent may be a digit in a sup element" {
  expect in_html(
    "<p>Un studio de 45 m<sup>2</sup>, avec une cave de 12 m<sup>3</sup>!</p>",
    french(),
  ) == "<p>Un studio de 45~m<sup>2</sup>, avec une cave de 12~m<sup>3</sup>^!</p>"
  expect in_html(`<b>900</b> ft<SUP class="e">2</SUP> , or 9.8 m/s<sup>2</sup>`, english())
    == `<b>900</b>~ft<SUP class="e">2</SUP>, or 9.8~m/s<sup>2</sup>`
}

test "an exponent may be a reference or a character" {
  expect in_html("4 mm&sup2; und 2 dm&#179;", german()) == "4~mm&sup2; und 2~dm&#179;"
  expect in_plain("4 mm², 5 km³, 3 mi² nebo 9,8 m/s²", czech())
    == "4~mm², 5~km³, 3~mi² nebo 9,8~m/s²"
}

test "an exponent is one character toward the limit, and its unit outranks a short word" {
  expect in_html("à 45 m<sup>2</sup>", french(7)) == "à~45~m<sup>2</sup>"
  expect in_html("à 45 m<sup>2</sup>", french(6))
    == "à 45~m<sup>2</sup> [à|45 too_long by short word at 2]"
  expect in_plain("16 mm²", polish(6)) == "16~mm²"
  expect in_plain("16 mm²", polish(5)) == "16 mm² [16|mm² too_long by unit at 2]"
}

test "raised text that isn't a unit's exponent makes no unit, and no space is added" {
  html = "le m<sup>2</sup>, 45m<sup>2</sup>, 5 M<sup>2</sup>, 3 x<sup>2</sup>, 5 m<sup>4</sup>, "
    + "5 m<sup>23</sup>, <code>45 m<sup>2</sup></code>"
  expect in_html(html, french()) == html
  expect in_html("M<sup>me</sup> Roux, 10<sup>3</sup> m", french())
    == "M<sup>me</sup>~Roux, 10<sup>3</sup>~m"

  text = "5 kg², 5 km/h², 5 m⁴, 5 m²³, 5 Km², 45m², 900ft2"
  expect in_plain(text, french()) == text
}

test "each unit takes each exponent in every language, and comes out as it was written" {
  unit = each("mm", "cm", "dm", "m", "km", "ft", "mi", "m/s")
  (source, seen) = each(
    ("²", "²"),
    ("³", "³"),
    ("&sup2;", "²"),
    ("&#xB3;", "³"),
    ("<sup>2</sup>", "2"),
    ("<Sup title='a > b'>3</Sup>", "3"),
  )

  html = "45 {unit}{source}"
  width = "45 ".size + unit.size + 1
  for profile in all_languages(width) {
    expect in_html(html, profile) == "45~{unit}{source}"
    expect in_plain("45 {unit}{seen}", profile) == "45~{unit}{seen}"
  }

  for profile in all_languages(width - 1) {
    expect in_html(html, profile) == "{html} [45|{unit}{seen} too_long by unit at 2]"
  }
}

test "a unit gets the same spaces with inline tags as without" {
  expect in_plain("45 m2", french()) == "45~m2"
  unit = each("m<sup>2</sup>", "m<sub>2</sub>", "<sup>m2</sup>", "<i>m</i><sup><b>2</b></sup>")
  expect in_html("45 {unit}", french()) == "45~{unit}"
}

test "a comma ends a square or cubic unit, as it ends any other" {
  expect in_plain("45 m²,60 m² ,70 m²", french()) == "45~m²,60~m²,70~m²"
  expect in_html("45m<sup>2</sup>,60 m<sup>3</sup>,5", french())
    == "45m<sup>2</sup>,60~m<sup>3</sup>,5"
  expect in_html("x<sup>2</sup>,5 kg", french()) == "x<sup>2</sup>,5 kg"
  expect in_plain("9 m/s,then 9 m/s²,then", english()) == "9 m/s,then 9 m/s²,then"
}

// Each unit, and a plain one that's as long as it is with an exponent.
const stand_ins: List<(Text, Text)> = [
  ("mm", "kWh"),
  ("cm", "kWh"),
  ("dm", "kWh"),
  ("m", "kg"),
  ("km", "kWh"),
  ("ft", "kWh"),
  ("mi", "kWh"),
  ("m/s", "km/h"),
]

// The first text is what's before "45", and the second is what's after its unit.
fn expect_bonded_alike(before: Str, after: Str, profile: Profile) {
  for (unit, plain) in stand_ins {
    is_bonded = respace("{before}45 {plain}{after}", profile).text.contains("45\u{a0}")
    for exponent in ["²", "³", "<sup>2</sup>", "<sup>3</sup>"] {
      html = "{before}45 {unit}{exponent}{after}"
      expect respace_html(html, profile).text.contains("45\u{a0}") == is_bonded
    }
  }
}

test "a square or cubic unit is bonded just where a plain one is, whatever touches its end" {
  endings = "|5|a|,|.|:|;|?|-|/|(|)|»| ".split('|').list()
  profile = french(each(7, 30))
  for first in endings {
    for second in endings { expect_bonded_alike("à ", "{first}{second}5", profile) }
  }
}

test "a square or cubic unit is bonded just where a plain one is, in drawn prose at any limit" (
  before: Picks,
  after: Picks,
  limit: u8,
) {
  profiles = all_languages(Int(limit) % 16)
  expect_bonded_alike(prose(before), prose(after), profiles[Int(limit) % profiles.size])
}
