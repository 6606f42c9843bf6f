// A residue's label is its number, in four columns, and an optional insertion letter in a fifth.

pub const number_width = 4
pub const highest_number = 9999

// The numbers that four columns can hold.
pub type Number = Int where -999 <= it <= highest_number
pub type NewNumber = Int where 1 <= it <= highest_number

// A database's range gives each number five columns.
pub type Width = Int where number_width <= it <= 5

pub data Label { number: Number, letter: u8? = none }

pub Label is Shown {
  fn text(self) -> Text {
    if @letter is some(letter) { "{@number}{Char(letter)}" } else { "{@number}" }
  }
}

// Reads the label whose number starts at `at`. It's none unless all its columns are there.
pub fn read(line: [u8], at: Size, width: Width = number_width) -> Label? {
  digits = try line.slice(at, at + width)
  number = try Number.of(try digits.trim().to_int())
  Label { number, letter: letter_at(line, at + width) }
}

pub fn letter_at(line: [u8], at: Int) -> u8? {
  byte = try line.get(at)
  if byte.is_letter() { byte } else { none }
}

// A new label at `at` may put `byte` at `i`. Past the number, it may only blank an insertion
// letter.
pub spec fn may_write(line: [u8], at: Int, width: Int, i: Int, byte: u8) -> Bool {
  at <= i < at + width
    or (i == at + width and 0 <= i < line.size and is_letter(line[i]) and byte == ' ')
}

// The columns at `at` hold exactly this number, right-aligned, and no letter follows them.
pub spec fn shows(line: [u8], at: Int, width: Width, number: Int) -> Bool {
  0 <= at and shows_in_four(line, at + width - 4, number) and (width == 4 or line[at] == ' ')
}

spec fn shows_in_four(line: [u8], at: Int, number: Int) -> Bool {
  0 <= at
    and at + 4 <= line.size
    and is_column(line[at], number, 1000)
    and is_column(line[at + 1], number, 100)
    and is_column(line[at + 2], number, 10)
    and is_column(line[at + 3], number, 1)
    and 1000 * worth(line[at])
        + 100 * worth(line[at + 1])
        + 10 * worth(line[at + 2])
        + worth(line[at + 3])
      == number
    and (at + 4 == line.size or not is_letter(line[at + 4]))
}

spec fn is_column(byte: u8, number: Int, place: Int) -> Bool {
  if number < place { byte == ' ' } else { '0' <= byte <= '9' }
}

spec fn worth(byte: u8) -> Int {
  if byte == ' ' { 0 } else { Int(byte) - 48 }
}

spec fn is_letter(byte: u8) -> Bool { 'A' <= byte <= 'Z' or 'a' <= byte <= 'z' }

// Replaces the label at `at` with a number that has no insertion letter.
pub fn write(edit line: [u8], at: Size, number: NewNumber, width: Width = number_width) {
  require at + width <= line.size
  claim shows(line, at, width, number)
  claim every i in 0..line.size {
    line[i] == (old line)[i] or may_write(old line, at, width, i, line[i])
  }

  end = at + width
  if width > number_width { line[at] = ' ' }
  line[end - 4] = digit(number, 1000)
  line[end - 3] = digit(number, 100)
  line[end - 2] = digit(number, 10)
  line[end - 1] = digit(number, 1)
  if letter_at(line, end) is not none { line[end] = ' ' }
}

// The digit in the given decimal place, or a blank in place of a leading zero.
fn digit(number: NewNumber, place: NewNumber) -> u8 {
  if number < place { ' ' } else { '0' + u8(number / place % 10) }
}
