// Respaces a French paragraph for a narrow column, with one rule of the house's own.

import nobreak { Rule, one_of, respace }
import nobreak/languages

const sample = """
  «Vraiment?» demanda M. Roux , à 10:30.
  Louis XIV pesait 80 kg: voir https://example.org/?p=1!
  Écrivez à J. R. R. Tolkien ; il répond.
  """

fn main() {
  var profile = languages.french(limit: 16)
  profile.rules.push(Rule {
    name: "monarch",
    left: one_of("Louis Henri"),
    right: one_of("IV XIV XVI"),
    spacing: :unbreakable,
    priority: languages.name_priority,
  })

  result = respace(sample, profile)
  Console.print("Before:\n{sample}\n")
  Console.print("After, with ~ for an unbreakable space and ^ for a narrow one:")
  Console.print(result.text.replace("\u{a0}", "~").replace("\u{202f}", "^"))

  Console.print("\nGiven up:")
  for bond in result.given_up {
    Console.print("\"{bond.left} {bond.right}\" at byte {bond.at}: {bond.rule}, {bond.reason.name}")
  }
}
