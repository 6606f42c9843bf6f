// The kinds of character that free text is scanned for.

pub const blank = ascii_set(" ")
pub const digits = ascii_set_where(c => c.is_digit())
pub const word_bytes = ascii_set_where(c => c.is_digit() or c.is_letter())
