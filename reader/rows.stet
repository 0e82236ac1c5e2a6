// Follows a typed dash or ellipsis, which is a row of two or more hyphens, or three or more
// periods.

// How much of one the text so far ends with.
pub type Row = no_row | one_hyphen | hyphens | one_period | two_periods | periods

pub fn Row.after(self, c: Char) -> Row {
  match c {
    '-' | '‐' | '‑' => if self is :one_hyphen | :hyphens { :hyphens } else { :one_hyphen }
    '.' if self is :two_periods | :periods => :periods
    '.' if self == :one_period => :two_periods
    '.' => :one_period
    else => :no_row
  }
}

pub fn Row.is_complete(self) -> Bool { self is :hyphens | :periods }
