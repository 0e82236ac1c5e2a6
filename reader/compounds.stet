// Reads letters and digits, with the marks that join them, as in "it's", "3,14" or
// "ann@example.com". Each thing that it has to follow has its own module. This one asks them which
// characters the token can have, and where it can end.

import ./addresses { Address }
import ./amounts { Amount }
import ./brackets { Brackets }
import ./roles { Role, role_of }
import ./rows { Row }
import ./square_units { Unit, before_unit }

pub data Compound {
  previous: Role = :other,
  // It ends with a mark that's only part of it if more follows. So a question can end with an
  // address.
  has_loose_end: Bool = true,
  amount: Amount = :number,
  unit: Unit = before_unit,
  address: Address = Address {},
  brackets: Brackets = Brackets {},
  row: Row = :no_row,
  rows: u8 = 0,  // Those before any sign of an address. Only an address can have them.
}

pub const before_word = Compound {}

// After ".", "~" or "_". The rest is as for any word, so that in "_m2," this reader stops where the
// word's own would. If it went on, each "_" could read all that's left.
pub const tentative_address = Compound { address: Address { is_tentative: true } }

// After the first colon of "::1".
pub const after_colon = Compound { previous: :colon }

// After "[::1]:".
pub const before_port = Compound {
  amount: :neither,
  unit: :no_unit,
  address: Address { evidence: :likely },
}

// The most rows that may come before an address shows itself, as two do in "a--b--c.fr". With no
// limit, each word of "a--a--a--" would be read to the end of the text.
pub const most_rows = 3

pub fn Compound.can_end(self) -> Bool {
  not @has_loose_end
    and not @address.is_tentative
    and @amount != :with_unit
    and (@rows == 0 or @address.is_likely())
}

// Reads one more character, or returns none if the token can't have it.
pub fn Compound.after(self, c: Char) -> Compound? {
  row = @row.after(c)
  if row.is_complete() and not @takes_rows() { return @begun_again(row) }

  role = role_of(c)
  if not @takes(c, role) { return none }

  amount = @amount.after(@previous, c, role)
  Compound {
    previous: role,
    has_loose_end: not @can_end_with(c, role),
    amount,
    unit: if amount == :number { before_unit } else { @unit.after(c) },
    address: @address.after(@previous, c, role),
    brackets: @brackets.after(role),
    row,
    rows: @rows,
  }
}

fn Compound.takes(self, c: Char, role: Role) -> Bool {
  match role {
    :digit | :widthless | :slash | :colon | :separator | :connector => true
    :letter => @previous != :comma or @address.is_likely()
    :comma | :query if @address.follows_scheme(@previous, c) => true
    :comma => (@previous == :digit and @unit is not :with_exponent) or @address.is_likely()
    :query | :opening => @address.is_likely()
    :closing => @brackets.are_closed_by(role) or @address.is_sure()
    // Any other closes a quotation that the address is in.
    :closing_quote => @brackets.are_closed_by(role)
    :opening_quote | :other => @address.is_sure()
  }
}

// Whether a character that it takes may be its last.
fn Compound.can_end_with(self, c: Char, role: Role) -> Bool {
  match role {
    :letter | :digit | :slash => true
    :widthless => not @has_loose_end
    :colon => @previous == :colon  // As in "2001:db8::".
    :connector => @address.is_confirmed_by(c)
    :closing | :closing_quote => @brackets.are_closed_by(role)
    :separator | :comma | :query | :opening | :opening_quote | :other => false
  }
}

// A row is plainly part of what already looks like an address. "2.5kg" is none, despite its period.
fn Compound.takes_rows(self) -> Bool {
  @address.is_likely() and @amount is not (:with_unit | :after_unit)
}

// What follows any other row has to look like an address by itself, so "2.5--a" and "kg--2.5"
// don't.
fn Compound.begun_again(self, row: Row) -> Compound? {
  is_new = row != @row
  if is_new and @rows >= most_rows { return none }

  rows = if is_new { @rows + 1 } else { @rows }
  Compound { address: Address { is_tentative: @address.is_tentative }, row, rows }
}
