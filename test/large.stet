// Runs long and awkward texts through the package. Any of them would take hours if the work grew
// with the square of a text's size.

import nobreak { respace }
import nobreak/languages
import ./support/large_inputs { Call }
import ./support/profiles { tight }

fn main() -> u8 {
  copies = if Env.args() is [count] { count.to_int() else panic("not a count") } else { 100_000 }
  plain = Call { run: respace }

  sentence = "«Vraiment?» dit M. Roux à 10:30 , sur a.fr/?b: 10 kg!\n"
  passed = [
    plain.check("prose", sentence.repeat(copies), languages.french(), given_up: 0),
    plain.check(
      "one chain, cut up",
      "a ".repeat(15 * copies),
      languages.czech(30),
      given_up: copies - 1,
    ),
    plain.check(
      "one chain, kept",
      "a ".repeat(15 * copies),
      languages.czech(30 * copies),
      given_up: 0,
    ),
    plain.check("one word", "é".repeat(15 * copies) + "?", languages.french(), given_up: 1),
    plain.check("one address", "http://a" + ".b?".repeat(5 * copies) + "c", tight, given_up: 0),
    plain.check("an address's tail", "a.fr/" + "–«)".repeat(5 * copies), tight, given_up: 0),
    plain.check("only marks", "a" + "[.".repeat(5 * copies), languages.french(), given_up: 0),
    plain.check("almost paths", "(.a.b (~a([%a".repeat(copies), languages.french(), given_up: 0),
    plain.check("smileys", "a :( b:-) ;- != ".repeat(copies), languages.french(), given_up: 0),
    plain.check("almost smileys", ": - ) ".repeat(copies), tight, given_up: 2 * copies),
    plain.check(
      "one initial",
      "É-".repeat(10 * copies) + "P. Roux",
      languages.french(),
      given_up: 1,
    ),
    plain.check("areas and commas", "45m²,".repeat(3 * copies), languages.french(), given_up: 0),
    plain.check(
      "two rows",
      "a" + "-".repeat(9 * copies) + ".".repeat(9 * copies),
      tight,
      given_up: 0,
    ),
    plain.check("rows and words", "_a--b...".repeat(2 * copies), languages.french(), given_up: 0),
    plain.check(
      "invisible marks",
      "\u{200e}a\u{ad} ".repeat(15 * copies),
      languages.czech(30),
      given_up: copies - 1,
    ),
    plain.check(
      "one invisible gap",
      "a" + "\u{200b} ".repeat(9 * copies) + "b",
      tight,
      given_up: 1,
    ),
    plain.check("underscores", "_".repeat(15 * copies) + "a", languages.french(), given_up: 0),
    plain.check(
      "words that would merge",
      "a b ".repeat(5 * copies),
      tight,
      given_up: 10 * copies - 1,
    ),
  ]

  if passed.has(false) { 1 } else { 0 }
}
