// Ready-made profiles. Each is plain data, so a caller can add, drop or change rules.

pub module

import ./nobreak { Pattern, Profile, Rule, one_of }
import ./reader/square_units { base_units, exponents }

// Short enough for a newspaper column or a phone, and long enough for "J. R. R. Tolkien".
pub const default_limit = 30

// The priorities of the rules here. They leave room for a caller's rules in between.
pub const short_word_priority = 10
pub const name_priority = 20
pub const number_priority = 30
pub const punctuation_priority = 40
pub const exception_priority = 50

pub fn english(limit: Size = default_limit) -> Profile {
  own: List<Rule> = [
    closed_punctuation(),
    titles("Mr. Mrs. Ms. Dr. Prof. St. Mr Mrs Ms Dr"),
    references("p. pp. No. no. Fig. fig. Vol. vol. Ch. ch."),
    short_words("a A an An I"),
  ]

  Profile { rules: own + common_rules(), limit }
}

pub fn french(limit: Size = default_limit) -> Profile {
  own: List<Rule> = [
    Rule {
      name: "marks that go together",
      left: one_of("? ! : ( ["),
      right: one_of("? ! :"),
      spacing: :absent,
      priority: exception_priority,
    },
    Rule {
      name: "high punctuation",
      right: one_of("; ! ?"),
      spacing: :narrow,
      priority: punctuation_priority,
      inserts: true,
    },
    french_space("colon", :anything, one_of(":")),
    french_space("opening quote", one_of("«"), :anything),
    french_space("closing quote", :anything, one_of("»")),
    Rule {
      name: "percent",
      left: :number,
      right: one_of("% ‰"),
      spacing: :narrow,
      priority: number_priority,
      inserts: true,
    },
    bond("minutes", one_of("h"), :number, number_priority),
    titles("M. MM. Mme Mmes Mlle Me Dr Pr"),
    references("p. n° N° art. l'art. l’art. L'art. L’art. fig. chap. vol."),
    short_words("à À y Y"),
  ]

  Profile { rules: own + common_rules(), limit }
}

pub fn german(limit: Size = default_limit) -> Profile {
  own: List<Rule> = [
    closed_punctuation(),
    Rule {
      name: "abbreviation",
      left: one_of("z. Z. d. D. u. U. s. o. i. v."),
      right: one_of("B. T. h. a. U. o. u. d. R. Ä. Chr."),
      spacing: :narrow,
      priority: number_priority,
    },
    titles("Dr. Prof. Hr. Fr. St."),
    references("S. Nr. Abb. Abs. Art. Bd. Kap."),
  ]

  Profile { rules: own + common_rules(), limit }
}

pub fn czech(limit: Size = default_limit) -> Profile {
  own: List<Rule> = [
    closed_punctuation(),
    titles("p. Ing. Mgr. Bc. MUDr. JUDr. PhDr. doc. prof."),
    references("s. str. č. obr. tab. odst."),
    short_words("k K s S v V z Z o O u U a A i I"),
  ]

  Profile { rules: own + common_rules(), limit }
}

pub fn polish(limit: Size = default_limit) -> Profile {
  own: List<Rule> = [
    closed_punctuation(),
    titles("p. dr mgr inż. prof. św."),
    references("s. str. nr rys. art. ust."),
    short_words("a A i I o O u U w W z Z"),
  ]

  Profile { rules: own + common_rules(), limit }
}

const units = """
  mm cm dm m km ha ft mi mg g kg t lb oz ml cl dl l mL L ms s min h km/h m/s mph
  Hz kHz MHz GHz V kV A mA W kW MW kWh J kJ kcal N Pa hPa kPa bar dB K °C °F µm µg µs μm μg μs nm
  kB KB MB GB TB ko Mo Go To px pt % ‰ € $ £ Kč zł CHF EUR USD
  """

const units_with_exponents: Text = base_units.words()
  .list()
  .flat_map(unit => exponents.map(exponent => "{unit}{exponent}"))
  .join(" ")

fn common_rules() -> List<Rule> {
  [
    no_space("comma", :anything, one_of(",")),
    no_space("opening parenthesis", one_of("("), :anything),
    no_space("closing parenthesis", :anything, one_of(")")),

    // This doesn't insert, since "1990s" isn't a number of seconds.
    bond("unit", :number, one_of("{units} {units_with_exponents}"), number_priority),
    bond("initial", :initial, :capitalized, name_priority),
  ]
}

// The period isn't among these, since a space belongs before ". . ." and ".5".
fn closed_punctuation() -> Rule { no_space("punctuation", :anything, one_of("; ! ?")) }

fn titles(list: Str) -> Rule { bond("title", one_of(list), :capitalized, name_priority) }

fn references(list: Str) -> Rule {
  bond("reference", one_of("§ {list}"), :number, number_priority)
}

fn short_words(list: Str) -> Rule {
  bond("short word", one_of(list), :anything, short_word_priority)
}

fn bond(name: Str, take left: Pattern, take right: Pattern, priority: Int) -> Rule {
  Rule { name, left, right, spacing: :unbreakable, priority }
}

fn no_space(name: Str, take left: Pattern, take right: Pattern) -> Rule {
  Rule { name, left, right, spacing: :absent, priority: punctuation_priority }
}

fn french_space(name: Str, take left: Pattern, take right: Pattern) -> Rule {
  Rule { name, left, right, spacing: :unbreakable, priority: punctuation_priority, inserts: true }
}
