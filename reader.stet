// Says where a token can end, by reading its characters one at a time. A token is the longest piece
// that can. The reader never looks ahead, so what it says of a piece doesn't depend on what
// follows.

import unicode

// What a character does in a token.
pub type Role =
  | letter
  | digit
  | invisible  // A soft hyphen or a direction mark, which stays with what it follows.
  | slash
  | separator  // Between letters or digits, it shows that the token is an address or a time.
  | connector  // Between letters or digits, it's part of the token, as in "it's".
  | comma
  | opening
  | closing
  | query  // It's part of an address, and punctuation anywhere else.
  | other

// `first` is the first code point of the character.
pub fn role_of(first: Char) -> Role {
  match first {
    'a'..='z' | 'A'..='Z' => :letter
    '0'..='9' => :digit
    '/' => :slash
    '.' | ':' | '@' => :separator
    '-' | '‐' | '‑' | '\'' | '’' | '_' | '+' | '&' | '=' | '#' | '%' | '~' | '*' | '\\' =>
      :connector
    ',' => :comma
    '(' | '[' => :opening
    ')' | ']' => :closing
    '?' | '!' | ';' | '$' | '|' => :query
    c if unicode.is_letter(c) => :letter
    c => match unicode.category(c) {
      :decimal_number | :other_number => :digit
      :format => :invisible
      else => :other
    }
  }
}

// What has been read so far.
type Stage =
  | nothing
  | mark      // One character that's a token by itself.
  | compound  // Letters and digits, with the marks that join them, as in "ann@example.com".
  // The rest begin with punctuation, and may turn out to be "::1" or "[fe80::1]:80".
  | colon
  | colons
  | in_brackets
  | after_brackets
  | before_port

// A number and then only letters, as in "2.5kg", is two tokens.
type Amount = number | with_unit | neither

pub type Reader {
  stage: Stage = :nothing,
  // Marks that nothing follows aren't, so a question can end with an address.
  is_whole: Bool = false,
  previous: Role = :other,
  amount: Amount = :neither,
  has_letter: Bool = false,
  has_separator: Bool = false,
  is_address: Bool = false,
  open_brackets: Int = 0,
}

pub fn Reader.new() -> Reader { Reader {} }

pub fn Reader.can_end(self) -> Bool { @is_whole and @amount != :with_unit }

// Reads one more character, or returns none if the token can't have it.
pub fn Reader.after(self, c: Char) -> Reader? {
  is_hex = c.to_digit(16) is not none
  match @stage {
    :nothing => first(c)
    :compound => @after_compound(c)
    :colon if c == ':' => Reader { stage: :colons }
    :colons if is_hex => Reader { has_separator: true }.after_compound(c)
    :in_brackets if is_hex or c is ':' | '.' => Reader { stage: :in_brackets }
    :in_brackets if c == ']' => Reader { stage: :after_brackets }
    :after_brackets if c == ':' => Reader { stage: :before_port }
    :before_port if c.is_digit() => Reader {}.after_compound(c)
    else => none
  }
}

fn first(c: Char) -> Reader? {
  match role_of(c) {
    :digit => Reader { amount: :number }.after_compound(c)
    :letter | :slash => Reader {}.after_compound(c)
    else => Reader {
      stage: match c {
        ':' => :colon
        '[' => :in_brackets
        else => :mark
      },
      is_whole: true,
    }
  }
}

fn Reader.after_compound(self, c: Char) -> Reader? {
  role = role_of(c)
  var next = Reader {
    ..self,
    stage: :compound,
    is_whole: false,
    previous: role,
    amount: @amount_after(c, role),
  }

  match role {
    :letter | :digit => {
      if @previous == :comma and role == :letter and not @is_address { return none }
      next.has_letter = @has_letter or role == :letter
      next.is_address = @is_address or (next.has_letter and @has_separator)
      next.is_whole = true
    }
    :slash => {
      next.is_address = true
      next.is_whole = true
    }
    :invisible => next.is_whole = @is_whole
    :separator => next.has_separator = true
    :connector => next.is_whole = @is_address and c is '=' | '#'
    :comma => if @previous != :digit and not @is_address { return none }
    :opening | :closing | :query if not @is_address => return none
    :opening => next.open_brackets += 1
    :closing if @open_brackets > 0 => {
      next.open_brackets -= 1
      next.is_whole = true
    }
    :query => {}
    :closing | :other => return none
  }

  next
}

fn Reader.amount_after(self, c: Char, role: Role) -> Amount {
  match @amount {
    :number if role == :digit or c is '.' | ',' => :number
    :number | :with_unit if role == :letter and @previous is :digit | :letter => :with_unit
    else => :neither
  }
}
