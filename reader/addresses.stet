// Follows the signs that a token is a web, e-mail, network or file address.

import ./roles { Role }

pub type Evidence =
  | lacking
  | likely  // "and/or" and "U.S." look like addresses, as "a.fr" does.
  | sure    // "a.fr/", "~/" and "a.fr?q=" can only begin one, so any character may be inside it.

pub data Address {
  evidence: Evidence = :lacking,
  // It began with punctuation, and still needs a slash or an @. ".git/config" is a path, but
  // ".Next" is a period and a word.
  is_tentative: Bool = false,
  has_letter: Bool = false,
  has_separator: Bool = false,
  // Three periods make an address even with no letter, as in "10.0.0.1".
  periods_needed: u8 = 3,
}

// A sure address is likely too.
pub fn Address.is_likely(self) -> Bool { @evidence != :lacking }

pub fn Address.is_sure(self) -> Bool { @evidence == :sure }

// A scheme needs no host, as in "magnet:?xt=a" or "data:,a".
pub fn Address.follows_scheme(self, previous: Role, c: Char) -> Bool {
  previous == :colon and @has_letter and c is '?' | ';' | ','
}

// As in "a.fr?q=" or "a.fr#".
pub fn Address.is_confirmed_by(self, c: Char) -> Bool { @is_likely() and c is '=' | '#' }

pub fn Address.after(self, previous: Role, c: Char, role: Role) -> Address {
  var next = self
  match role {
    :letter | :digit => {
      if role == :letter { next.has_letter = true }
      if (next.has_letter and @has_separator) or @periods_needed == 0 { next.make_likely() }
    }
    :slash => {
      is_second_sign = @is_likely() or @is_tentative or previous == :colon
      next.evidence = if is_second_sign { :sure } else { :likely }
      next.is_tentative = false
    }
    :colon | :separator => {
      next.has_separator = true
      if c == '.' and @periods_needed > 0 { next.periods_needed -= 1 }
      if c == '@' { next.is_tentative = false }
    }
    :connector if @is_confirmed_by(c) => next.evidence = :sure
    :comma | :query if @follows_scheme(previous, c) => next.make_likely()
    else => {}
  }

  next
}

fn Address.make_likely(edit self) {
  if @evidence == :lacking { @evidence = :likely }
}
