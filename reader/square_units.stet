// Follows the spelling of a square or cubic unit. A comma ends one, as in "m²,60", though a token
// goes on after any other digit and a comma.

// languages.stet bonds each of these, with each exponent, to its number.
pub const base_units = "mm cm dm m km ft mi m/s"

// The rules don't see inline tags, so "m<sup>2</sup>" reaches them as "m2".
pub const exponents: List<Char> = ['²', '³', '2', '3']

// How much of one has been read.
pub type Unit = begun(Prefix) | with_exponent | no_unit

// A position in `prefixes`.
pub type Prefix = u8 where it < prefixes.size

pub const before_unit = Unit.begun(0)

pub fn Unit.after(self, c: Char) -> Unit {
  :begun(position) = self else return :no_unit
  steps[position].first_where(step => step.c == c)?.next else :no_unit
}

// All that a base unit begins with, from "" to the whole of it.
const prefixes: List<Text> = all_prefixes()

fn all_prefixes() -> List<Text> {
  var found: List<Text> = [""]
  for unit in base_units.words() {
    for size in 1..=unit.size { found.push_unique(unit.first_bytes(size)) }
  }

  found
}

data Step { c: Char, next: Unit }

// What may follow each prefix.
const steps: List<List<Step>> = prefixes.map(prefix => steps_after(prefix))

fn steps_after(prefix: Str) -> List<Step> {
  var found = List<Step>()
  for position, longer in prefixes {
    if longer.strip_prefix(prefix)?.char_list() is some([c]) {
      found.push(Step { c, next: :begun(u8(position)) })
    }
  }

  if base_units.words().has(prefix) {
    for c in exponents { found.push(Step { c, next: :with_exponent }) }
  }

  found
}
