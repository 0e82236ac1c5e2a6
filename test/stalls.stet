// Repeats short texts that each look like the start of an address, and times both calls on them.

import nobreak { Respaced, respace, respace_html }
import nobreak/languages

fn main() -> u8 {
  // The smaller count comes first, so that a stall is reported in seconds and not in minutes.
  for copies in [10_000, 75_000] {
    for piece in "_m2, .m², _45m², a-- a...".words() {
      text = piece.repeat(copies)
      name = "{piece} {copies} times"
      if not is_quick(name, text, () => respace(text, languages.english())) { return 1 }
      if not is_quick(name, text, () => respace_html(text, languages.english())) { return 1 }
    }
  }

  0
}

fn is_quick(name: Str, text: Str, call: fn() -> Respaced) -> Bool {
  start = Clock.monotonic()
  is_unchanged = call() == Respaced { text, given_up: [] }
  took = Clock.monotonic() - start
  Console.print("{name}: {if is_unchanged { "unchanged" } else { "changed" }} in {took}")
  is_unchanged and took < 1s
}
