// Finds the ranges that pick other residues once their ends are renumbered. A range picks the
// residues with atoms whose labels lie between its ends, by number and then letter.
import ./entries { Entries, Entry, could_mean, is_identified }
import ./labels { Label }
import ./records { Reference }
import ./selections { Selection }

// What a range has of one chain. An end that's in another chain is none, and sets no limit here.
pub data Range { first: Reference?, last: Reference? }

// What one line selects of one chain. That's usually one of Refmac's ranges or a plain selection,
// but a line may have both.
pub data RangeLine { line: Int, refmac: Range? = none, selection: Selection? = none }

// A selection with THROUGH goes by the file's order, so new numbers can't change what it picks.
fn range_of(selection: Selection) -> Range? {
  if not selection.has_colon { return none }
  Range { first: selection.reference(selection.first), last: selection.reference(selection.last) }
}

spec fn is_in_order(one: Label, other: Label) -> Bool {
  one.number < other.number
    or (one.number == other.number and (one.letter else 0) <= (other.letter else 0))
}

spec fn lies_between(label: Label, first: Label, last: Label) -> Bool {
  is_in_order(first, label) and is_in_order(label, last)
}

// Both ends can be identified, and some residue with atoms lies between them only before the
// renumbering, or only after it.
spec fn picks_others(range: Range, all: [Entry]) -> Bool {
  (some(from), some(to)) = (range.first, range.last) else return false
  is_identified(all, from) and is_identified(all, to) and any first in all {
    any last in all {
      could_mean(all, from, first) and could_mean(all, to, last) and any entry in all {
        entry.kind is :seen | :ligand
          and lies_between(entry.label, first.label, last.label)
            != lies_between(entry.label_after(), first.label_after(), last.label_after())
      }
    }
  }
}

// The same, of the line's Refmac range, or of its selection if that goes by number.
pub spec fn RangeLine.picks_others(self, all: [Entry]) -> Bool {
  if @refmac is some(range) and picks_others(range, all) { return true }
  selection = @selection else return false
  (first, last) = (selection.reference(selection.first), selection.reference(selection.last))
  selection.has_colon and picks_others(Range { first, last }, all)
}

// Where a label stands among all labels, before and after the renumbering.
data Move { before: Int, after: Int }

const lowest = Move { before: Int.min_value(), after: Int.min_value() }
const highest = Move { before: Int.max_value(), after: Int.max_value() }

fn move_of(entry: Entry) -> Move {
  Move { before: entry.label.rank(), after: entry.label_after().rank() }
}

data Span { first: Move, last: Move }

fn Span.parts_with(self, move: Move) -> Bool {
  (@first.before <= move.before <= @last.before) != (@first.after <= move.after <= @last.after)
}

// Tests whether all that the other span picks is picked by this one both times, or neither time.
fn Span.holds_or_misses(self, other: Span) -> Bool {
  (@first.before <= other.first.before
      and other.last.before <= @last.before
      and @first.after <= other.first.after
      and other.last.after <= @last.after)
    or ((other.last.before < @first.before or @last.before < other.first.before)
      and (other.last.after < @first.after or @last.after < other.first.after))
}

// A chain may have a range for each of its residues, so most are passed over a block at a time.
pub type Block { moves: List<Move>, bounds: Span }

const block_size = 100

spec fn Span.holds(self, move: Move) -> Bool {
  @first.before <= move.before <= @last.before and @first.after <= move.after <= @last.after
}

fn block_of(moves: [Move]) -> Block {
  claim result.moves == moves and every move in moves { result.bounds.holds(move) }

  var first = highest, last = lowest
  for move in moves {
    first = Move { before: min(first.before, move.before), after: min(first.after, move.after) }
    last = Move { before: max(last.before, move.before), after: max(last.after, move.after) }
  }

  Block { moves, bounds: Span { first, last } }
}

// Each residue with atoms is within the bounds of a block that has it.
pub spec fn cover(blocks: [Block], all: [Entry]) -> Bool {
  every entry in all {
    if entry.kind is :seen | :ligand {
      any block in blocks {
        block.moves.has(move_of(entry)) and block.bounds.holds(move_of(entry))
      }
    }
  }
}

pub fn blocks_of(all: [Entry]) -> List<Block> {
  claim cover(result, all)

  moves = all.filter_map(entry => if entry.kind is :seen | :ligand { move_of(entry) } else { none })
  var blocks = List<Block>(), done = 0
  while done < moves.size {
    invariant every move in moves[..done] {
      any block in blocks { block.moves.has(move) and block.bounds.holds(move) }
    }

    end = min(done + block_size, moves.size)
    blocks.push(block_of(moves[done..end]))
    done = end
  }

  blocks
}

// Tests whether a range on this line picks other residues afterward.
pub fn RangeLine.is_shifted(self, known: Entries, blocks: [Block]) -> Bool {
  claim if cover(blocks, known.all) and @picks_others(known.all) { result }

  if @refmac is some(range) and range.is_shifted(@line, known, blocks) { return true }
  @selection is some(selection)
    and range_of(selection) is some(range)
    and range.is_shifted(@line, known, blocks)
}

fn Range.is_shifted(self, line: Int, known: Entries, blocks: [Block]) -> Bool {
  claim if cover(blocks, known.all) and picks_others(self, known.all) { result }

  first = end_of(@first, lowest, known, line) else return false
  last = end_of(@last, highest, known, line) else return false
  span = Span { first, last }
  blocks.any(block => {
    not span.holds_or_misses(block.bounds) and block.moves.any(move => span.parts_with(move))
  })
}

// Returns none if the end can't be identified.
fn end_of(end: Reference?, unlimited: Move, known: Entries, line: Int) -> Move? {
  claim if end is some(reference) and is_identified(known.all, reference) {
    every entry in known.all {
      if could_mean(known.all, reference, entry) { result == move_of(entry) }
    }
  }

  reference = end else return unlimited
  move_of(known.meaning_of(reference, line) catch _ { return none })
}
