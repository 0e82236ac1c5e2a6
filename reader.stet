// Says where a token can end, by reading its characters one at a time. A token is the longest piece
// that can. The reader never looks ahead, so what it says of a piece doesn't depend on what
// follows.
//
// This file reads punctuation. Words, numbers, times and addresses are left to a `Compound`.

import ./reader/compounds { Compound, after_colon, before_port, before_word, tentative_address }
import ./reader/roles { role_of }
import ./reader/rows { Row }

// What has been read so far.
pub type Reader =
  | nothing
  | mark  // A whole token, which is one character, a smiley or "!=".
  | compound(Compound)
  | row(Row)  // Only hyphens, or only periods. One or two periods may begin a path, as in "../a".
  // These may turn out to be a smiley or "!=".
  | colon     // As in ":)". It may also begin an address, as in "::1".
  | colon_hyphen
  | semicolon
  | semicolon_hyphen
  | exclamation
  // The rest may turn out to be an address.
  | tilde        // As in "~/a" or "~ann/a".
  | underscore   // As in "_build/a" or "_ann@a.fr".
  | underscores  // As in "__pycache__/".
  | bracket      // This and the rest are the parts of "[fe80::1%eth0]:80".
  | in_brackets
  | in_zone
  | after_brackets
  | before_port

pub fn Reader.new() -> Reader { :nothing }

pub fn Reader.can_end(self) -> Bool {
  match self {
    :compound(compound) => compound.can_end()
    :row(row) => row != :two_periods
    :mark | :colon | :semicolon | :exclamation | :tilde | :underscore | :bracket => true
    :nothing | :colon_hyphen | :semicolon_hyphen | :underscores => false
    :in_brackets | :in_zone | :after_brackets | :before_port => false
  }
}

// Reads one more character, or returns none if the token can't have it.
pub fn Reader.after(self, c: Char) -> Reader? {
  // Any character is a token by itself, so reading always gets further.
  claim if self == Reader.new() { result is some(next) and next.can_end() }

  match self {
    :nothing => first(c)
    :compound(compound) => continued(compound, c)
    :row(row) => after_row(row, c)
    :colon if c == '-' => :colon_hyphen
    :semicolon if c == '-' => :semicolon_hyphen
    :colon | :colon_hyphen if c is ')' | '(' => :mark
    :semicolon | :semicolon_hyphen if c == ')' => :mark
    :exclamation if c == '=' => :mark
    :colon if c == ':' => continued(after_colon, c)
    :tilde if role_of(c) is :slash | :letter => continued(tentative_address, c)
    :underscore if c == '_' => :underscores
    :underscore | :underscores if role_of(c) is :letter | :digit => continued(tentative_address, c)
    :bracket | :in_brackets if c.to_digit(16) is not none or c is ':' | '.' => :in_brackets
    :bracket | :in_brackets if c == '%' => :in_zone
    :in_zone if role_of(c) is :letter | :digit | :connector or c == '.' => :in_zone
    :bracket | :in_brackets | :in_zone if c == ']' => :after_brackets
    :after_brackets if c == ':' => :before_port
    :before_port if c.is_digit() => continued(before_port, c)
    else => none
  }
}

fn first(c: Char) -> Reader? {
  if role_of(c) is :digit | :letter | :slash { return continued(before_word, c) }

  row = Row.no_row.after(c)
  match c {
    ':' => :colon
    ';' => :semicolon
    '!' => :exclamation
    '~' => :tilde
    '_' => :underscore
    '[' => :bracket
    _ if row != :no_row => :row(row)
    else => :mark
  }
}

fn after_row(row: Row, c: Char) -> Reader? {
  longer = row.after(c)
  if longer.is_complete() or longer == :two_periods { return :row(longer) }

  match (row, role_of(c)) {
    (:one_period, :slash | :letter) | (:two_periods, :slash) => continued(tentative_address, c)
    else => none
  }
}

fn continued(compound: Compound, c: Char) -> Reader? { :compound(try compound.after(c)) }
