// Runs long and awkward texts through the package. Any of them would take hours if the work grew
// with the square of a text's size.

import nobreak { Profile, respace }
import nobreak/languages
import ./support/profiles { tight }

fn main() -> u8 {
  copies = if Env.args() is [count] { count.to_int() else panic("not a count") } else { 100_000 }

  sentence = "«Vraiment?» dit M. Roux à 10:30 , sur a.fr/?b: 10 kg!\n"
  passed = [
    check("prose", sentence.repeat(copies), languages.french(), given_up: 0),
    check("one chain, cut up", "a ".repeat(15 * copies), languages.czech(30), given_up: copies - 1),
    check("one chain, kept", "a ".repeat(15 * copies), languages.czech(30 * copies), given_up: 0),
    check("one word", "é".repeat(15 * copies) + "?", languages.french(), given_up: 1),
    check("one address", "http://a" + ".b?".repeat(5 * copies) + "c", tight, given_up: 0),
    check("an address's tail", "a.fr/" + "–«)".repeat(5 * copies), tight, given_up: 0),
    check("only marks", "a" + "[.".repeat(5 * copies), languages.french(), given_up: 0),
    check("almost paths", "(.a.b (~a([%a".repeat(copies), languages.french(), given_up: 0),
    check("smileys", "a :( b:-) ;- != ".repeat(copies), languages.french(), given_up: 0),
    check("almost smileys", ": - ) ".repeat(copies), tight, given_up: 2 * copies),
    check("one initial", "É-".repeat(10 * copies) + "P. Roux", languages.french(), given_up: 1),
    check("areas and commas", "45m²,".repeat(3 * copies), languages.french(), given_up: 0),
    check("two rows", "a" + "-".repeat(9 * copies) + ".".repeat(9 * copies), tight, given_up: 0),
    check("rows and words", "_a--b...".repeat(2 * copies), languages.french(), given_up: 0),
    check(
      "invisible marks",
      "\u{200e}a\u{ad} ".repeat(15 * copies),
      languages.czech(30),
      given_up: copies - 1,
    ),
    check("one invisible gap", "a" + "\u{200b} ".repeat(9 * copies) + "b", tight, given_up: 1),
    check("underscores", "_".repeat(15 * copies) + "a", languages.french(), given_up: 0),
    check("words that would merge", "a b ".repeat(5 * copies), tight, given_up: 10 * copies - 1),
  ]

  if passed.has(false) { 1 } else { 0 }
}

fn check(name: Str, text: Str, profile: Profile, given_up: Int) -> Bool {
  start = Clock.monotonic()
  first = respace(text, profile)
  Console.print("{name}: {text.size.with_commas()} bytes in {Clock.monotonic() - start}")

  if first.given_up.size != given_up {
    Log.line("{name}: gave up {first.given_up.size} bonds, and not {given_up}")
    return false
  }

  if respace(first.text, profile) != first {
    Log.line("{name}: a second pass changed it")
    return false
  }

  true
}
