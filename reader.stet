// Says where a token can end, by reading its characters one at a time. A token is the longest piece
// that can. The reader never looks ahead, so what it says of a piece doesn't depend on what
// follows.

import ./reader/roles { Role, role_of }
import ./reader/rows { Row }
import ./reader/square_units { Unit, before_unit }

// What has been read so far.
type Stage =
  | nothing
  | mark      // A whole token, which is one character, a smiley or "!=".
  | compound  // Letters and digits, with the marks that join them, as in "ann@example.com".
  | row       // Only hyphens, or only periods. One or two periods may begin a path, as in "../a".
  // These may turn out to be a smiley or "!=".
  | colon     // As in ":)". It may also begin an address, as in "::1".
  | colon_hyphen
  | semicolon
  | semicolon_hyphen
  | exclamation
  // The rest begin with punctuation, and may turn out to be an address.
  | tilde        // As in "~/a" or "~ann/a".
  | underscore   // As in "_build/a" or "_ann@a.fr".
  | underscores  // As in "__pycache__/".
  | in_brackets  // This and the rest are the parts of "[fe80::1%eth0]:80".
  | in_zone
  | after_brackets
  | before_port

// A number and then only letters, as in "2.5kg", is two tokens.
type Amount = number | with_unit | neither

// The most rows that may come before an address shows itself, as two do in "a--b--c.fr". With no
// limit, each word of "a--a--a--" would be read to the end of the text.
const most_rows = 3

pub type Reader {
  stage: Stage = :nothing,
  // Marks that nothing follows aren't, so a question can end with an address.
  is_whole: Bool = false,
  previous: Role = :other,
  follows_colon: Bool = false,
  amount: Amount = :neither,
  unit: Unit = :no_unit,
  // Only marks have come since a number and its unit. "2.5kg" is no address, though "2.5kg.fr" is.
  follows_unit: Bool = false,
  // It needs a slash or an @. ".git/config" is a path, but ".Next" is a period and a word.
  is_tentative: Bool = false,
  has_letter: Bool = false,
  has_separator: Bool = false,
  is_address: Bool = false,
  // "and/or" and "U.S." only look like addresses. "a.fr/", "~/" and "a.fr?q=" surely begin one, so
  // any character may be inside it.
  is_sure: Bool = false,
  periods: Int = 0,  // Three of them between digits make an address, as in "10.0.0.1".
  open_brackets: Int = 0,
  has_open_quote: Bool = false,
  row: Row = :no_row,
  rows: Int = 0,  // Those before any sign of an address. Only an address can have them.
}

// Every word or number is read from here, even one that punctuation has led up to, as in "_m2,". So
// that reader stops where the word's own would. If it went on, each "_" could read all that's left.
const before_word = Reader { amount: :number, unit: before_unit }

pub fn Reader.new() -> Reader { Reader {} }

pub fn Reader.can_end(self) -> Bool {
  @is_whole and not @is_tentative and @amount != :with_unit and (@rows == 0 or @is_address)
}

// Reads one more character, or returns none if the token can't have it.
pub fn Reader.after(self, c: Char) -> Reader? {
  // Any character is a token by itself, so reading always gets further.
  claim if self == Reader.new() { result is some(next) and next.can_end() }

  match @stage {
    :nothing => first(c)
    :compound => @after_compound(c)
    :colon if c == '-' => Reader { stage: :colon_hyphen }
    :semicolon if c == '-' => Reader { stage: :semicolon_hyphen }
    :colon | :colon_hyphen if c is ')' | '(' => Reader { stage: :mark, is_whole: true }
    :semicolon | :semicolon_hyphen if c == ')' => Reader { stage: :mark, is_whole: true }
    :exclamation if c == '=' => Reader { stage: :mark, is_whole: true }
    :colon if c == ':' => Reader { follows_colon: true }.after_compound(c)
    :row => @after_hyphens_or_periods(c)
    :tilde if role_of(c) is :slash | :letter =>
      Reader { ..before_word, is_tentative: true }.after_compound(c)
    :underscore if c == '_' => Reader { stage: :underscores }
    :underscore | :underscores if role_of(c) is :letter | :digit =>
      Reader { ..before_word, is_tentative: true }.after_compound(c)
    :in_brackets if c.to_digit(16) is not none or c is ':' | '.' => Reader { stage: :in_brackets }
    :in_brackets if c == '%' => Reader { stage: :in_zone }
    :in_zone if role_of(c) is :letter | :digit | :connector or c == '.' => Reader {
      stage: :in_zone,
    }
    :in_brackets | :in_zone if c == ']' => Reader { stage: :after_brackets }
    :after_brackets if c == ':' => Reader { stage: :before_port }
    :before_port if c.is_digit() => Reader { is_address: true }.after_compound(c)
    else => none
  }
}

fn first(c: Char) -> Reader? {
  row = Row.no_row.after(c)
  match role_of(c) {
    :digit | :letter | :slash => before_word.after_compound(c)
    _ if row != :no_row => Reader { stage: :row, row, is_whole: true }
    else => Reader {
      stage: match c {
        ':' => :colon
        ';' => :semicolon
        '!' => :exclamation
        '~' => :tilde
        '_' => :underscore
        '[' => :in_brackets
        else => :mark
      },
      is_whole: true,
    }
  }
}

fn Reader.after_hyphens_or_periods(self, c: Char) -> Reader? {
  row = @row.after(c)
  if row.is_complete() or row == :two_periods {
    return Reader { stage: :row, row, is_whole: row.is_complete() }
  }

  match (@row, role_of(c)) {
    (:one_period, :slash | :letter) | (:two_periods, :slash) =>
      Reader { ..before_word, is_tentative: true }.after_compound(c)
    else => none
  }
}

fn Reader.after_compound(self, c: Char) -> Reader? {
  row = @row.after(c)
  if row.is_complete() and (not @is_address or @follows_unit) { return @after_row(row) }

  role = role_of(c)
  amount = @amount_after(c, role)
  var next = Reader {
    ..self,
    stage: :compound,
    is_whole: false,
    previous: role,
    follows_colon: c == ':',
    row,
    amount,
    unit: if amount == :number { before_unit } else { @unit.after(c) },
    follows_unit: if role is :letter | :digit | :slash {
      amount == :with_unit
    } else {
      @follows_unit
    },
  }

  match role {
    :letter | :digit => {
      if @previous == :comma and role == :letter and not @is_address { return none }
      next.has_letter = @has_letter or role == :letter
      next.is_address = @is_address or (next.has_letter and @has_separator) or @periods >= 3
      next.is_whole = true
    }
    :slash => {
      next.is_sure = @is_sure or @is_address or @is_tentative or @follows_colon
      next.is_address = true
      next.is_tentative = false
      next.is_whole = true
    }
    :widthless => next.is_whole = @is_whole
    :separator => {
      next.has_separator = true
      if c == '.' { next.periods += 1 }
      if c == '@' { next.is_tentative = false }
      next.is_whole = @follows_colon and c == ':'  // As in "2001:db8::".
    }
    :connector => if @is_address and c is '=' | '#' {
      next.is_sure = true
      next.is_whole = true
    }
    // A scheme needs no host, as in "magnet:?xt=a" or "data:,a".
    :comma | :query if @follows_colon and @has_letter and c is '?' | ';' | ',' =>
      next.is_address = true
    :comma if @unit == :with_exponent and not @is_address => return none
    :comma => if @previous != :digit and not @is_address { return none }
    :opening | :closing | :query if not @is_address => return none
    :opening => next.open_brackets += 1
    :closing if @open_brackets > 0 => {
      next.open_brackets -= 1
      next.is_whole = true
    }
    :query => {}
    :closing | :other if not @is_sure => return none
    :other if c == '«' => next.has_open_quote = true
    :other if c == '»' => {
      if not @has_open_quote { return none }  // It closes a quotation that the address is in.
      next.has_open_quote = false
      next.is_whole = true
    }
    :closing | :other => {}
  }

  next
}

// What follows a row has to look like an address by itself, so "2.5--a" and "kg--2.5" don't.
fn Reader.after_row(self, row: Row) -> Reader? {
  rows = if row == @row { @rows } else { @rows + 1 }
  if rows > most_rows { return none }

  Reader { ..before_word, stage: :compound, is_tentative: @is_tentative, row, rows }
}

fn Reader.amount_after(self, c: Char, role: Role) -> Amount {
  match @amount {
    :number if role == :digit or c is '.' | ',' => :number
    :number | :with_unit if role == :letter and @previous is :digit | :letter => :with_unit
    else => :neither
  }
}
