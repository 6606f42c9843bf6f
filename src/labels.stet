// A residue's label is its number, in four columns, and an optional insertion letter in a fifth.

pub const number_width = 4
pub const highest_number = 9999

// The numbers that four columns can hold.
pub type Number = Int where -999 <= it <= highest_number
pub type NewNumber = Int where 1 <= it <= highest_number

// How many columns a number has. A database's range gives it five, and a selection may give it
// fewer than a record does.
pub type Width = Int where 1 <= it <= 5

pub data Label { number: Number, letter: u8? = none }

// Puts labels in order, by number and then letter. One with no letter comes first.
pub fn Label.rank(self) -> Int { @number * 256 + Int(@letter else 0) }

pub Label is Shown {
  fn text(self) -> Text {
    if @letter is some(letter) { "{@number}{Char(letter)}" } else { "{@number}" }
  }
}

// Reads the label whose number starts at `at`. It's none unless all its columns are there.
pub fn read(line: [u8], at: Size, width: Width = number_width) -> Label? {
  digits = try line.slice(at, at + width)
  number = try Number.of(try digits.trim().to_int())
  Label { number, letter: letter_at(line, at + width) }
}

pub fn letter_at(line: [u8], at: Int) -> u8? {
  byte = try line.get(at)
  if byte.is_letter() { byte } else { none }
}

// A new label at `at` may put `byte` at `i`. Past the number, it may only blank an insertion
// letter.
pub spec fn may_write(line: [u8], at: Int, width: Int, i: Int, byte: u8) -> Bool {
  at <= i < at + width
    or (i == at + width and 0 <= i < line.size and is_letter(line[i]) and byte == ' ')
}

// The columns at `at` hold exactly this number, right-aligned, and no letter follows them.
pub spec fn shows(line: [u8], at: Int, width: Width, number: Int) -> Bool {
  end = at + width
  if at < 0 or end > line.size { return false }

  thousands = if width >= 4 { line[end - 4] } else { ' ' }
  hundreds = if width >= 3 { line[end - 3] } else { ' ' }
  tens = if width >= 2 { line[end - 2] } else { ' ' }
  ones = line[end - 1]
  (width < 5 or line[at] == ' ')
    and is_column(thousands, number, 1000)
    and is_column(hundreds, number, 100)
    and is_column(tens, number, 10)
    and is_column(ones, number, 1)
    and 1000 * worth(thousands) + 100 * worth(hundreds) + 10 * worth(tens) + worth(ones) == number
    and (end == line.size or not is_letter(line[end]))
}

spec fn is_column(byte: u8, number: Int, place: Int) -> Bool {
  if number < place { byte == ' ' } else { '0' <= byte <= '9' }
}

spec fn worth(byte: u8) -> Int {
  if byte == ' ' { 0 } else { Int(byte) - 48 }
}

spec fn is_letter(byte: u8) -> Bool { 'A' <= byte <= 'Z' or 'a' <= byte <= 'z' }

pub table highest_in(width: Width) -> NewNumber {
  1    => 9
  2    => 99
  3    => 999
  else => highest_number
}

// Replaces the label at `at` with a number that has no insertion letter.
pub fn write(edit line: [u8], at: Size, number: NewNumber, width: Width = number_width) {
  require at + width <= line.size
  proved require number <= highest_in(width)
  claim shows(line, at, width, number)
  claim every i in 0..line.size {
    line[i] == (old line)[i] or may_write(old line, at, width, i, line[i])
  }

  end = at + width
  if width >= 5 { line[end - 5] = ' ' }
  if width >= 4 { line[end - 4] = digit(number, 1000) }
  if width >= 3 { line[end - 3] = digit(number, 100) }
  if width >= 2 { line[end - 2] = digit(number, 10) }
  line[end - 1] = digit(number, 1)
  if letter_at(line, end) is not none { line[end] = ' ' }
}

// The digit in the given decimal place, or a blank in place of a leading zero.
fn digit(number: NewNumber, place: NewNumber) -> u8 {
  if number < place { ' ' } else { '0' + u8(number / place % 10) }
}
