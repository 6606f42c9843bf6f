// Writes new numbers into a copy of the file. Nothing else makes output, and it never moves a byte.
import ./labels { NewNumber, Width, may_write, shows }
import ./lines { is_line, mentions_of, selection_of }
import ./records { Mention, Reference }
import ./selections { Selection }

// A reference that isn't here is left as it's written.
pub type NewNumbers = Map<Reference, NewNumber>

// Wherever the input gives this reference, the output shows the number, or if that's none, the
// label as it was.
pub spec fn carries(output: [u8], input: [u8], reference: Reference, number: Int?) -> Bool {
  output.size == input.size and every start: Int, end: Int {
    if is_line(input, start, end) {
      every mention in mentions_of(input[start..end]) {
        if mention.reference == reference {
          is_labeled(output[start..end], input[start..end], mention.at, mention.width, number)
        }
      }
    }
  }
}

// The same, for the two ends of a plain selection.
pub spec fn carries_ends(
  output: [u8],
  input: [u8],
  selection: Selection,
  first: Int?,
  last: Int?,
) -> Bool {
  output.size == input.size and every start: Int, end: Int {
    if is_line(input, start, end) and selection_of(input[start..end]) == selection {
      has_ends(output[start..end], input[start..end], selection, first, last)
    }
  }
}

spec fn has_ends(output: [u8], line: [u8], selection: Selection, first: Int?, last: Int?) -> Bool {
  is_labeled(output, line, selection.first.at, selection.first.width, first)
    and is_labeled(output, line, selection.last.at, selection.last.width, last)
}

spec fn is_labeled(output: [u8], line: [u8], at: Int, width: Width, number: Int?) -> Bool {
  if number is some(given) { return shows(output, at, width, given) }
  output.size == line.size and every i in 0..line.size {
    if at <= i <= at + width { output[i] == line[i] }
  }
}

// A plain selection shows both its ends' numbers if they have them and there's room, or else
// neither.
pub spec fn carries_both_or_neither(
  output: [u8],
  input: [u8],
  selection: Selection,
  first: NewNumber?,
  last: NewNumber?,
) -> Bool {
  if first is some(from) and last is some(to) and selection.has_room_for(from, to) {
    carries_ends(output, input, selection, from, to)
  } else {
    carries_ends(output, input, selection, none, none)
  }
}

// Only the labels of references and of plain selections' ends differ, and in an atom's record, only
// columns 23 to 27.
pub spec fn differs_only_in_labels(output: [u8], input: [u8]) -> Bool {
  output.size == input.size and every start: Int, end: Int {
    if is_line(input, start, end) { is_same_but_labels(output[start..end], input[start..end]) }
  }
}

spec fn is_same_but_labels(output: [u8], line: [u8]) -> Bool {
  output.size == line.size and every i in 0..line.size {
    if output[i] != line[i] {
      ((any mention in mentions_of(line) {
        may_write(line, mention.at, mention.width, i, output[i])
      }) or may_write_end(line, i, output[i]))
        and if line.starts_with("ATOM") or line.starts_with("HETATM") { 22 <= i < 27 }
    }
  }
}

spec fn may_write_end(line: [u8], i: Int, byte: u8) -> Bool {
  selection = selection_of(line) else return false
  may_write(line, selection.first.at, selection.first.width, i, byte)
    or may_write(line, selection.last.at, selection.last.width, i, byte)
}

// The input must be one that `reader.read` has accepted.
pub fn rewrite(input: [u8], numbers: NewNumbers) -> List<u8> {
  claim every start: Int, end: Int {
    if is_line(input, start, end) {
      result[start..end] == rewrite_line(input[start..end], numbers)
    }
  }

  claim differs_only_in_labels(result, input)
  claim every reference: Reference { carries(result, input, reference, numbers.get(reference)) }
  claim every selection: Selection {
    carries_both_or_neither(
      result,
      input,
      selection,
      numbers.get(selection.reference(selection.first)),
      numbers.get(selection.reference(selection.last)),
    )
  }

  var output = List<u8>()
  while output.size < input.size {
    invariant output.size == 0 or output.size == input.size or input[output.size - 1] == '\n'

    line_start = output.size
    line_end = lines.end_of_line(input, line_start)
    output.append(rewrite_line(input[line_start..line_end], numbers))
  }

  output
}

fn mentions_in(line: [u8]) -> List<Mention> {
  claim result == mentions_of(line)
  claim records.are_apart(result, line.size) and records.precede(result, selection_of(line))
  claim if records.is_atom(line) {
    result.size == 1 and result[0].at == 22 and result[0].width == 4
  }

  records.mentions(records.without_ending(line)) catch _ { panic("the line has been read before") }
}

fn rewrite_line(line: [u8], numbers: NewNumbers) -> List<u8> {
  claim result.size == line.size
  claim is_same_but_labels(result, line)
  claim every mention in mentions_of(line) {
    is_labeled(result, line, mention.at, mention.width, numbers.get(mention.reference))
  }

  claim if selection_of(line) is some(selection) {
    if new_ends(selection, numbers) is some((first, last)) {
      has_ends(result, line, selection, first, last)
    } else {
      has_ends(result, line, selection, none, none)
    }
  }

  var output = rewrite_mentions(line, numbers)
  if selections.read(records.without_ending(line)) is some(selection)
      and new_ends(selection, numbers) is some((first, last)) {
    labels.write(edit output, selection.first.at, first, selection.first.width)
    labels.write(edit output, selection.last.at, last, selection.last.width)
  }

  output
}

fn rewrite_mentions(line: [u8], numbers: NewNumbers) -> List<u8> {
  // Every reference that has a new number shows it, and nothing else changes.
  claim are_written(result, mentions_in(line), numbers)
  claim is_otherwise_same(result, line, mentions_in(line), numbers)

  mentions = mentions_in(line)
  var output = copy line
  for mention in mentions {
    if numbers.get(mention.reference) is some(number) {
      labels.write(edit output, mention.at, number, mention.width)
    }
  }

  output
}

// Another line may have given just one end a number, or have more room for it.
fn new_ends(selection: Selection, numbers: NewNumbers) -> (NewNumber, NewNumber)? {
  first = try numbers.get(selection.reference(selection.first))
  last = try numbers.get(selection.reference(selection.last))
  if selection.has_room_for(first, last) { (first, last) } else { none }
}

spec fn are_written(output: [u8], mentions: [Mention], numbers: NewNumbers) -> Bool {
  every mention in mentions {
    if numbers.get(mention.reference) is some(number) {
      shows(output, mention.at, mention.width, number)
    }
  }
}

spec fn is_otherwise_same(
  output: [u8],
  line: [u8],
  mentions: [Mention],
  numbers: NewNumbers,
) -> Bool {
  output.size == line.size and every i in 0..line.size {
    output[i] == line[i] or any mention in mentions {
      numbers.has(mention.reference) and may_write(line, mention.at, mention.width, i, output[i])
    }
  }
}
