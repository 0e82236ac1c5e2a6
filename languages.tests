import ./helpers { Picks, in_plain, marked, prose }
import ./test/support/profiles { all_but_french, all_languages }

fn in_english(text: Str) -> Text { in_plain(text, english()) }
fn in_french(text: Str) -> Text { in_plain(text, french()) }

test in_english {
  "Dr. Lee lifted 10 kg at 20 °C."    => "Dr.~Lee lifted 10~kg at 20~°C."
  "J. R. R. Tolkien, p. 12, § 3"      => "J.~R.~R.~Tolkien, p.~12, §~3"
  "I saw a cat ( an owl ) , really !" => "I~saw a~cat (an~owl), really!"
  "The 1990s . . . it's 5 more"       => "The 1990s . . . it's 5 more"
  "At 10:30 see http://a.fr/?q=1 ?"   => "At 10:30 see http://a.fr/?q=1?"
}

test in_french {
  "Quoi? Non ! Si; voici: rien"           => "Quoi^? Non^! Si^; voici~: rien"
  "«Vraiment ? !» dit M. Roux(?)"         => "«~Vraiment^?!~» dit M.~Roux(?)"
  "J.-P. Sartre a 50% et 3,5 € , n° 4"    => "J.-P.~Sartre a 50^% et 3,5~€, n°~4"
  "Un roman d'A. Camus, et l’art. 5"      => "Un roman d'A.~Camus, et l’art.~5"
  "Rendez-vous à 10:30 ou 10h30?"         => "Rendez-vous à~10:30 ou 10h30^?"
  "Voir https://a.fr/b?c=d;e! Ou a@b.fr?" => "Voir https://a.fr/b?c=d;e^! Ou a@b.fr^?"
  "Ping ::1 ou fe80::1"                   => "Ping ::1 ou fe80::1"
  "2001:db8:: ou [fe80::1%eth0]:80"       => "2001:db8:: ou [fe80::1%eth0]:80"
  `Ouvrez C:\ ici`                        => `Ouvrez C:\ ici`
}

test "README.md's first example gives what it says" {
  expect in_french("«Déjà 10 kg?» dit M. Roux à 10:30.") == "«~Déjà 10~kg^?~» dit M.~Roux à~10:30."
}

test "French adds no space to an address that has a dash, a symbol or a lone bracket" {
  address = each(
    "https://fr.wikipedia.org/wiki/Bose–Einstein?action=edit",
    "https://fr.wikipedia.org/wiki/«_Art_»",
    "www.a.fr?prix=5€&q=a!b",
    "https://a.fr/a)b?c=d",
    `https://a.fr/{id}?c=d`,
  )

  expect in_french("Voir {address} ici") == "Voir {address} ici"
}

test "French adds no space to an address that has no name before its query" {
  address = each(
    "magnet:?xt=urn:btih:c12f",
    "mailto:?subject=Salut",
    "data:;base64,AAAA",
    "192.168.1.1:8080?debug",
    "[::1]:80?a=b",
  )

  expect in_french("Voir {address} ici") == "Voir {address} ici"
}

test "an elided word before an initial or a reference doesn't change the spaces after it" {
  phrase = each("A. Camus", "É. Zola", "H. G. Wells", "A.-M. Roux", "A.M. Roux", "art. 5")
  elided = if phrase == "art. 5" { each("l", "L") } else { each("d", "qu", "Lorsqu") }
  start = "{elided}{each("'", "’")}"
  expect in_french(phrase).has('~')
  expect in_french(start + phrase) == start + in_french(phrase)
}

test "capitals that are joined by hyphens are an initial, but the end of a word isn't" {
  result = nobreak.respace("J-P. Sartre, J-M-G. Le Clézio et d'A-M. Roux", french())
  expect marked(result.text) == "J-P.~Sartre, J-M-G.~Le Clézio et d'A-M.~Roux"
  expect result.given_up == []
  expect in_english("type-A. Then US-A. Then") == "type-A. Then US-A. Then"
}

test "the end of a contraction isn't an initial" {
  text = each("We DON'T. Then", "It's Ann's. Then")
  expect in_english(text) == text
}

test "smileys and != aren't run into the words around them" {
  text = "sad :( but fine ;) ok :-( no ;-) yes :-) x != y"
  for profile in all_but_french() {
    expect nobreak.respace(text, profile) == nobreak.Respaced { text, given_up: [] }
  }
}

test "punctuation near a smiley is still spaced" {
  expect in_french("triste :( mais bon ;) et x != z, super:) Oui?")
    == "triste :( mais bon ;) et x != z, super:) Oui^?"
  expect in_english("( fine :) , thanks ) one ; two !") == "(fine :), thanks) one; two!"
}

test "what's written like a smiley is taken for one, and other smileys and code are prose" {
  expect in_french("dit:(voir") == "dit:(voir"
  expect in_english("the !important flag ;( no") == "the!important flag;(no"
}

test "a space stays, and is listed, if removing it would make a smiley" {
  result = nobreak.respace("(b; )", english())
  expect result.text == "(b; )"
  expect result.given_up.map(bond => "{bond.left}|{bond.right}|{bond.rule}|{bond.reason.name}")
    == ["(b;|)|closing parenthesis|would_merge"]
}

test "French keeps the minutes with their hour" {
  result = nobreak.respace("à 14 h 30, en 9 h 05 min, 14h 30, 14h30 ou 14:30", french())
  expect marked(result.text) == "à~14~h~30, en 9~h~05~min, 14h~30, 14h30 ou 14:30"
  expect result.given_up == []
}

test "minutes that don't fit are listed" {
  result = nobreak.respace("14 h 30", french(6))
  expect marked(result.text) == "14~h 30"
  expect result.given_up.map(bond => "{bond.left}|{bond.right}|{bond.reason.name}")
    == ["h|30|too_long"]
}

test "no line breaks inside a French time, and none gains a space" (hours: u8, minutes: u8) {
  (hour, minute) = (hours % 24, (minutes % 60).zero_pad(2))
  before = each("", " ", "  ", "\u{a0}", "\u{202f}")
  after = each("", " ", "  ", "\u{a0}", "\u{202f}")

  // "h30" is one word, and no unit.
  if after.is_empty() and not before.is_empty() { return }

  bonded = "{hour}{"~".repeat(min(before.size, 1))}h{"~".repeat(min(after.size, 1))}{minute}"
  expect in_french("vers {hour}{before}h{after}{minute}.") == "vers {bonded}."
}

test "the minutes hold as firmly as a unit, and only in French and after h" {
  expect in_plain("à 14 h 30", french(7)) == "à 14~h~30 [à|14 too_long by short word at 2]"
  expect in_plain("h 30 kg", french(5)) == "h~30 kg [30|kg too_long by unit at 5]"
  expect in_french("2 h plus tard, 5 m 30, 9 km/h 30") == "2~h plus tard, 5~m 30, 9~km/h 30"
  expect in_plain("14 h 30", each(all_but_french())) == "14~h 30"
}

test "a number at the end of a longer word gets no bond" {
  expect in_english("m=10 kg") == "m=10 kg"
}

test "German spaces its abbreviations, units, references and punctuation" {
  expect in_plain("Das sind z. B. 5 km, d. h. viel (S. 7) !", german())
    == "Das sind z.^B. 5~km, d.^h. viel (S.~7)!"
}

test "Czech bonds its short words, titles and currency" {
  expect in_plain("V lese a u řeky našel Ing. Novák 100 Kč.", czech())
    == "V~lese a~u~řeky našel Ing.~Novák 100~Kč."
}

test "Polish bonds its short words and currency" {
  expect in_plain("Idę z psem i w deszczu po 5 zł.", polish()) == "Idę z~psem i~w~deszczu po 5~zł."
}

test "a short word lets go before a name, a unit or a mark does" {
  text = "à M. Roux ?"
  expect in_plain(text, french(11)) == "à~M.~Roux^?"
  expect in_plain(text, french(10)) == "à M.~Roux^? [à|M. too_long by short word at 2]"
  expect in_plain(text, french(6)) == "à~M. Roux^? [M.|Roux too_long by title at 6]"
  expect in_plain("a 10 kg", english(6)) == "a 10~kg [a|10 too_long by short word at 1]"
}

const narrow_profiles = all_languages(12)

test "a second pass changes nothing, in any language" (picks: Picks) {
  for profile in narrow_profiles {
    first = nobreak.respace(prose(picks), profile)
    expect nobreak.respace(first.text, profile) == first
  }
}

test "a lone capital that ends a sentence is an initial, and a row's period ends no title" {
  expect in_english("plan B. Then Dr... Smith ran 10--20 km")
    == "plan B.~Then Dr... Smith ran 10--20~km"
}

test "a sum with three periods is still a number" {
  expect in_plain("1.000.000.000 €", german()) == "1.000.000.000~€"
}

test "French spaces a mark at an address's end, or before any sign of one" {
  expect in_french("a.fr/Yahoo! a!b@c.fr localhost?x=1") == "a.fr/Yahoo^! a^!b@c.fr localhost^?x=1"
}

test "the groups of a long number aren't bonded" { expect in_french("10 000 km") == "10 000~km" }

test "a listed phrase or an initial is seen across a line break" {
  expect in_english("10 °\nC, J\n. Roux") == "10~°\nC, J\n.~Roux"
  expect in_english("10 °") == "10 °"
}
