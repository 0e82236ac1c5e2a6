// Puts the right kind of space around punctuation, units, initials and short words.

pub module
