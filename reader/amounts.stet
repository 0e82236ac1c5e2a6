// Follows a number and its unit. A number and then only letters, as in "2.5kg", is two tokens.

import ./roles { Role }

pub type Amount =
  | number      // Only digits, periods and commas, or nothing yet.
  | with_unit   // Then letters.
  | after_unit  // Then marks, as in "2.5kg-".
  | neither

pub fn Amount.after(self, previous: Role, c: Char, role: Role) -> Amount {
  match self {
    :number if role == :digit or c is '.' | ',' => :number
    :number | :with_unit if role == :letter and previous is :digit | :letter => :with_unit
    :with_unit | :after_unit if role is not (:letter | :digit | :slash) => :after_unit
    else => :neither
  }
}
