// Divides a file into lines, and says what each refers to.
import ./records { Mention, Reference }
import ./selections { Selection }

// The bytes from `start` to `end` are a whole line, with its line feed if it has one.
pub spec fn is_line(input: [u8], start: Int, end: Int) -> Bool {
  0 <= start < end <= input.size
    and (start == 0 or input[start - 1] == '\n')
    and (end == input.size or input[end - 1] == '\n')
    and every i in start..end - 1 { input[i] != '\n' }
}

pub fn end_of_line(input: [u8], start: Size) -> Size {
  require start < input.size

  min(start + input[start..].find_or_end('\n') + 1, input.size)
}

// The references that a line gives in columns. A damaged line has none.
pub spec fn mentions_of(line: [u8]) -> [Mention] {
  if records.mentions(records.without_ending(line)) returns found { found } else { [] }
}

// Tests whether any line gives this reference in columns.
pub spec fn is_mentioned(input: [u8], reference: Reference) -> Bool {
  any start: Int, end: Int {
    is_line(input, start, end) and gives(input[start..end], reference)
  }
}

// The same, of the lines that aren't free text: the records, and the rows of REMARK 465.
pub spec fn is_in_record(input: [u8], reference: Reference) -> Bool {
  any start: Int, end: Int {
    is_line(input, start, end)
      and gives(input[start..end], reference)
      and is_record(input[start..end])
  }
}

pub spec fn is_record(line: [u8]) -> Bool {
  line.starts_with("REMARK 465")
    or not (line.starts_with("REMARK") or line.starts_with("CAVEAT") or line.starts_with("FTNOTE"))
}

spec fn gives(line: [u8], reference: Reference) -> Bool {
  any mention in mentions_of(line) { mention.reference == reference }
}

pub spec fn selection_of(line: [u8]) -> Selection? { selections.read(records.without_ending(line)) }

// Tests whether any line has this plain selection.
pub spec fn is_selected(input: [u8], selection: Selection) -> Bool {
  any start: Int, end: Int {
    is_line(input, start, end) and selection_of(input[start..end]) == selection
  }
}
