// Writes new numbers into a copy of the file. Nothing else makes output, and it never moves a byte.
import ./labels { NewNumber, may_write, shows }
import ./records { Mention, Reference }

// A reference that isn't here is left as it's written.
pub type NewNumbers = Map<Reference, NewNumber>

// The bytes from `start` to `end` are a whole line, with its line feed if it has one.
pub spec fn is_line(input: [u8], start: Int, end: Int) -> Bool {
  0 <= start < end <= input.size
    and (start == 0 or input[start - 1] == '\n')
    and (end == input.size or input[end - 1] == '\n')
    and every i in start..end - 1 { input[i] != '\n' }
}

// The input must be one that `structure.read` has accepted.
pub fn rewrite(input: [u8], numbers: NewNumbers) -> List<u8> {
  claim result.size == input.size
  claim every start: Int, end: Int {
    if is_line(input, start, end) {
      result[start..end] == rewrite_line(input[start..end], numbers)
    }
  }

  var output = List<u8>()
  while output.size < input.size {
    invariant output.size == 0 or output.size == input.size or input[output.size - 1] == '\n'

    line_start = output.size
    line_end = min(line_start + input[line_start..].find_or_end('\n') + 1, input.size)
    output.append(rewrite_line(input[line_start..line_end], numbers))
  }

  output
}

fn mentions_in(line: [u8]) -> List<Mention> {
  claim records.are_apart(result, line.size)
  claim if records.is_atom(line) { result.size == 1 and result[0].at == 22 }

  records.mentions(records.without_ending(line)) catch _ { panic("the line has been read before") }
}

fn rewrite_line(line: [u8], numbers: NewNumbers) -> List<u8> {
  claim result.size == line.size

  // An atom's record is the same outside columns 23 to 27, so its coordinates are too.
  claim if records.is_atom(line) {
    every i in 0..line.size {
      if i < 22 or i >= 27 { result[i] == line[i] }
    }
  }

  // Every reference that has a new number shows it, and nothing else changes.
  claim are_written(result, mentions_in(line), numbers)
  claim is_otherwise_same(result, line, mentions_in(line), numbers)

  mentions = mentions_in(line)
  var output = copy line
  for mention in mentions {
    if numbers.get(mention.reference) is some(number) {
      labels.write(edit output, mention.at, number)
    }
  }

  output
}

spec fn are_written(output: [u8], mentions: [Mention], numbers: NewNumbers) -> Bool {
  every mention in mentions {
    if numbers.get(mention.reference) is some(number) { shows(output, mention.at, number) }
  }
}

spec fn is_otherwise_same(
  output: [u8],
  line: [u8],
  mentions: [Mention],
  numbers: NewNumbers,
) -> Bool {
  output.size == line.size and every i in 0..line.size {
    output[i] == line[i] or any mention in mentions {
      numbers.has(mention.reference) and may_write(line, mention.at, i, output[i])
    }
  }
}
