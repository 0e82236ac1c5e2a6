// Follows the brackets and quotes that an address opens, as in "a.fr/b_(c)" or "a.fr/«b»".

import ./roles { Role }

pub data Brackets { open: Int = 0, has_open_quote: Bool = false }

pub fn Brackets.after(self, role: Role) -> Brackets {
  match role {
    :opening => Brackets { ..self, open: @open + 1 }
    :closing if @open > 0 => Brackets { ..self, open: @open - 1 }
    :opening_quote => Brackets { ..self, has_open_quote: true }
    :closing_quote => Brackets { ..self, has_open_quote: false }
    else => self
  }
}

// Whether a character with this role closes something that's open.
pub fn Brackets.are_closed_by(self, role: Role) -> Bool {
  (role == :closing and @open > 0) or (role == :closing_quote and @has_open_quote)
}
