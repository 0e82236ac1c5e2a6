// What the scripts check of each large input.

import ../../nobreak { Profile, Respaced }

// `respace` or `respace_html`.
pub data Call { run: fn(Str, Profile) -> Respaced }

// Prints the call's time. Returns whether it lists this many bonds, and a second pass agrees.
pub fn Call.check(self, name: Str, input: Str, profile: Profile, given_up: Int) -> Bool {
  start = Clock.monotonic()
  first = @run(input, profile)
  Console.print("{name}: {input.size.with_commas()} bytes in {Clock.monotonic() - start}")

  if first.given_up.size != given_up {
    Log.line("{name}: gave up {first.given_up.size} bonds, and not {given_up}")
    return false
  }

  if @run(first.text, profile) != first {
    Log.line("{name}: a second pass changed it")
    return false
  }

  true
}
