// Finds the residues that a REMARK mentions. Each kind of remark has its own columns, and they vary
// between programs, but all write a name, a blank, the chain and a right-aligned number.
import ./characters { blank, digits, word_bytes }
import ./labels { number_width }
import ./ranges { Range }
import ./records { Mention, Reference, Target }
import ./selections { Selection }

const text_start = 11  // This is past "REMARK 500 ".
const widest_field = 8

pub data Remark {
  mentions: List<Mention> = [],
  in_prose: List<Reference> = [],  // These have no columns in which a new number could be written.
  is_range: Bool = false,          // Its two mentions are the ends of one of Refmac's ranges.
  plain_selection: Selection? = none,
  has_other_selection: Bool = false,  // It picks residues in a way that can't be renumbered.
}

// The one or two chains that its Refmac range has ends in, if it has such a range.
pub fn Remark.refmac_chains(self) -> List<u8> {
  if not @is_range { return [] }
  (first, last) = (@mentions[0].reference.chain, @mentions[1].reference.chain)
  if first == last { [first] } else { [first, last] }
}

// What its Refmac range has of this chain, if anything.
pub fn Remark.refmac_range_in(self, id: u8) -> Range? {
  if not @is_range { return none }
  (first, last) = (@mentions[0].reference, @mentions[1].reference)
  if first.chain != id and last.chain != id { return none }
  Range {
    first: if first.chain == id { first } else { none },
    last: if last.chain == id { last } else { none },
  }
}

// A reference whose number ends just before `end`.
data Found { reference: Reference, end: Size, has_columns: Bool }

spec fn Found.lies_after(self, at: Int, line_size: Int) -> Bool {
  at < @end <= line_size and if @has_columns { at + 4 <= @end }
}

// CAVEAT and FTNOTE are free text too, and name residues in the same way.
pub fn is_remark(line: [u8]) -> Bool {
  line.starts_with("REMARK") or line.starts_with("CAVEAT") or line.starts_with("FTNOTE")
}

pub fn read(line: [u8]) -> Remark {
  claim records.are_apart(result.mentions, line.size)
  claim result.plain_selection == selections.read(line)
  claim records.precede(result.mentions, result.plain_selection)

  selection = selections.read(line) else return read_text(line)
  Remark { ..read_text(line[..selection.start]), plain_selection: selection }
}

fn read_text(line: [u8]) -> Remark {
  claim records.are_apart(result.mentions, line.size) and result.plain_selection is none

  is_refinement = line.starts_with("REMARK   3")
  is_range = is_refinement and line.contains("RESIDUE RANGE")
  end_target = records.target_of_ends(spans_one: is_range and spans_one(line))
  var remark = Remark {}, at = text_start
  while at < line.size {
    invariant every mention in remark.mentions { mention.at + mention.width < at }

    found = (if is_range { unnamed_at(line, at, end_target) } else { named_at(line, at) }) else {
      at += 1
      continue
    }

    if found.has_columns {
      remark.mentions.push(Mention { at: found.end - number_width, reference: found.reference })
      at = found.end + 1
    } else {
      // This may overlap a real reference, as "1 B12" does in "1 B12 A 301".
      remark.in_prose.push(found.reference)
      at += 1
    }
  }

  remark.is_range = is_range and remark.mentions.size == 2
  remark.has_other_selection = is_refinement
    and (selects_by_number(line)
      or if is_range { not remark.is_range } else { has_selecting_words(line) })
  remark
}

// Tests whether a range's two ends are the same.
fn spans_one(line: [u8]) -> Bool {
  words = (line.cut(':').1 else return false).words().list()
  words[..words.size / 2] == words[words.size / 2..]
}

// Any number after the heading may be a residue's, whatever the words. Buster writes "A|1 - A|50".
fn selects_by_number(line: [u8]) -> Bool {
  (line.cut_bytes(selections.heading).1 is some(rest) and rest.find_in(digits) is not none)
    or line.split('|')
      .list()[1..]
      .any(rest => rest.trim_start().trim_start_chars("-").skip(0, digits) > 0)
}

// Phenix writes "resid 1:50", even on a line with no heading, and Refmac has tables of NCS groups.
fn has_selecting_words(line: [u8]) -> Bool {
  upper = line.upper_ascii()
  ["RESID", "RESSEQ", "RESI"].any(word => ends_word(upper, word))
    or ["SSSEQI   CODE", "CHAIN1    RANGE"].any(heading => upper.contains(heading))
}

// Tests whether the text has this with no letter after it. Its numbers may be on the next line.
fn ends_word(text: [u8], ending: Str) -> Bool {
  any at in 0..text.size {
    text[at..].starts_with(ending) and labels.letter_at(text, at + ending.size) is none
  }
}

// As in "HIS A  94".
fn named_at(line: [u8], at: Size) -> Found? {
  claim if result is some(found) { found.lies_after(at, line.size) }

  found = try name_and_number_at(line, at)

  // Some names are all digits, so in "O    017 A 301", 017 isn't a number in a blank chain.
  last_word = (line[..found.end].find_last(' ') else return found) + 1
  if found.reference.chain == ' '
      and name_and_number_at(line, last_word) is some(next)
      and next.reference.chain != ' ' {
    return none
  }

  found
}

fn name_and_number_at(line: [u8], at: Size) -> Found? {
  claim if result is some(found) { found.lies_after(at, line.size) }

  if at == 0 or word_bytes.has(line[at - 1]) { return none }
  end = line.skip(at, word_bytes)
  if not (1 <= end - at <= 3) or line.get(end) != ' ' { return none }
  chain_and_number_at(line, end + 1, :named(line[at..end].utf8_lossy()))
}

// As in the "A    94" of a TLS group's range.
fn unnamed_at(line: [u8], at: Size, target: Target) -> Found? {
  claim if result is some(found) { found.lies_after(at, line.size) }

  if line[at - 1] != ' ' or not word_bytes.has(line[at]) { return none }
  chain_and_number_at(line, at, target)
}

fn chain_and_number_at(line: [u8], at: Size, take target: Target) -> Found? {
  claim if result is some(found) { found.lies_after(at, line.size) }

  chain = try line.get(at)
  start = line.skip(at + 1, blank)
  first_digit = if line.get(start) == '-' { start + 1 } else { start }
  end = line.skip(first_digit, digits)
  width = end - (at + 1)
  if end == first_digit or end - start > number_width or width > widest_field { return none }

  // Only a number that fills its columns touches the chain, unless this is prose, as in "HIS A57".
  if start == at + 1 and width < number_width and not chain.is_letter() { return none }

  label = labels.Label {
    number: try labels.Number.of(try line[start..end].to_int()),
    letter: labels.letter_at(line, end),
  }

  rest = line[if label.letter is none { end } else { end + 1 }..]
  if rest.first() is some(next) and word_bytes.has(next) { return none }
  if goes_on_with(rest, '.') { return none }

  has_columns = width >= number_width and not goes_on_with(rest, '-') and not has_next_number(rest)
  Found { reference: Reference { chain, target, label }, end, has_columns }
}

// Tests for a decimal fraction, or the other end of a range.
fn goes_on_with(rest: [u8], mark: u8) -> Bool {
  rest.size >= 2 and rest[0] == mark and rest[1].is_digit()
}

// As after "ALA A 110" in "ALA A 110 TO 120", where the second number has no name to go by.
fn has_next_number(rest: [u8]) -> Bool {
  [" - ", " TO ", " THROUGH ", " AND ", ", ", "/"].any(joiner => {
    end = rest.skip(min(joiner.size, rest.size), digits)
    rest.first_items(joiner.size).equals_no_case_ascii(joiner)
      and end > joiner.size
      and not (rest.get(end) is some(next) and word_bytes.has(next))
  })
}
