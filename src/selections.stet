// Reads Phenix's plain TLS selections, such as "CHAIN A AND RESID 43:45". They have no columns, so
// a new number has to fit in the old one's place and the blanks before it.
import ./characters { blank, digits, word_bytes }
import ./labels { Label, NewNumber, Width, number_width }
import ./records { Reference }

pub const heading = "SELECTION:"

// A new number may take `width` columns from the index `at`. They end where the old number ends.
pub data End { at: Size, width: Width, label: Label }

// It takes up the rest of its line, from the index `start`.
pub data Selection { start: Size, chain: u8, first: End, last: End, has_colon: Bool }

pub fn Selection.reference(self, end: End) -> Reference {
  target = records.target_of_ends(spans_one: @first.label == @last.label)
  Reference { chain: @chain, target, label: end.label }
}

pub fn Selection.has_room_for(self, first: NewNumber, last: NewNumber) -> Bool {
  first <= labels.highest_in(@first.width) and last <= labels.highest_in(@last.width)
}

// Both numbers lie within the line, and their labels share no column.
pub spec fn Selection.lies_within(self, line_size: Int) -> Bool {
  @start < @first.at and @first.at + @first.width < @last.at and @last.at + @last.width <= line_size
}

// Returns none unless the line has a plain selection.
pub fn read(line: [u8]) -> Selection? {
  claim if result is some(found) {
    line.starts_with("REMARK   3") and found.lies_within(line.size)
  }

  if not line.starts_with("REMARK   3") { return none }
  start = try line.find_bytes(heading) + heading.size
  var cursor = Cursor { line, at: start }

  encloses_whole = cursor.eat('(')
  if not cursor.eat_word("CHAIN") { return none }
  chain = try cursor.eat_chain()
  if not cursor.eat_word("AND") { return none }

  encloses_range = cursor.eat('(')
  if not cursor.eat_word("RESID") { return none }
  first = try cursor.eat_end(follows_word: true)
  has_colon = cursor.eat(':')
  if not has_colon and not cursor.eat_word("THROUGH") { return none }
  last = try cursor.eat_end(follows_word: not has_colon)

  if encloses_range and not cursor.eat(')') { return none }
  if encloses_whole and not cursor.eat(')') { return none }
  if cursor.next_part() < line.size { return none }
  Selection { start, chain, first, last, has_colon }
}

// Each `eat` skips blanks, and moves past what it looks for if that comes next.
data Cursor { line: [u8], at: Size }

fn Cursor.next_part(self) -> Size { @line.skip(@at, blank) }

fn Cursor.eat(edit self, mark: u8) -> Bool {
  start = @next_part()
  if @line.get(start) != mark { return false }
  @at = start + 1
  true
}

fn Cursor.eat_word(edit self, word: Str) -> Bool {
  start = @next_part()
  end = @line.skip(start, word_bytes)
  if not @line[start..end].equals_no_case_ascii(word) { return false }
  @at = end
  true
}

fn Cursor.eat_chain(edit self) -> u8? {
  start = @next_part()
  if @line.slice(start, start + 3) is some(['\'', chain, '\'']) {
    @at = start + 3
    return chain
  }

  if @line.skip(start, word_bytes) != start + 1 { return none }
  @at = start + 1
  @line[start]
}

// One blank has to stay between a word and the number, or they'd be read as one word.
fn Cursor.eat_end(edit self, follows_word: Bool) -> End? {
  first_free = if follows_word { @at + 1 } else { @at }
  start = @next_part()
  end = @line.skip(if @line.get(start) == '-' { start + 1 } else { start }, digits)
  if start < first_free or not (1 <= end - start <= number_width) { return none }

  label = Label {
    number: try labels.Number.of(try @line[start..end].to_int()),
    letter: labels.letter_at(@line, end),
  }

  past_label = if label.letter is none { end } else { end + 1 }
  if @line.skip(end, word_bytes) != past_label { return none }
  @at = past_label
  at = max(first_free, end - number_width)
  End { at, width: end - at, label }
}
