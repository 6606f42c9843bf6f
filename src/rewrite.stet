// Writes new numbers into a copy of the file. Nothing else makes output, and it never moves a byte.
import ./labels { NewNumber }
import ./records { Reference }

// A reference that isn't here is left as it's written.
pub type NewNumbers = Map<Reference, NewNumber>

pub fn rewrite(input: [u8], numbers: NewNumbers) -> List<u8> {
  var output = List<u8>()
  for line in input.split_inclusive('\n') { output.append(rewrite_line(line, numbers)) }
  output
}

fn rewrite_line(line: [u8], numbers: NewNumbers) -> List<u8> {
  var output = copy line
  for mention in records.mentions(records.without_ending(line)) {
    if numbers.get(mention.reference) is some(number) {
      labels.write(edit output, mention.at, number)
    }
  }

  output
}
