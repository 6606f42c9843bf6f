// Works out what the author called the links that have no coordinates, since records such as DBREF
// and SEQADV refer to them too.
import ./decisions { Decisions }
import ./entries { Entries, Entry, Kind, are_well_numbered }
import ./labels { Label, NewNumber, Number }
import ./problems { Problem }
import ./records { Reference }

part proofs/unseen

// Places that weren't seen, from `start` up to `end`, and the labels of the links beside them.
data Gap { start: Size, end: Size, before: Label?, after: Label? }

// The old label of the link at each place, where that's known.
type Known = List<Label?>

// Leaves out the links whose old labels can't be known. `missing` is REMARK 465's list.
pub fn find(
  id: u8,
  sequence: [Text],
  seen: Entries,
  missing: [Reference],
  decisions: Decisions,
) -> List<Entry> {
  claim if succeeds { are_well_numbered(result, sequence) }
  claim if succeeds {
    every link in result {
      link.kind is :listed | :counted and every entry in seen.all { entry.number != link.number }
    }
  }

  var known = labels_of(sequence.size, seen.all)

  // With several models, the list has links that only some of them lack.
  never_seen = missing.filter(reference => seen.matching(reference).is_empty())
  all_listed = listed(sequence, gaps(known), never_seen)

  var placed = List<Entry>()
  for residue, decision in decisions {
    invariant known.size == sequence.size
      and are_known(seen.all, known)
      and are_known(placed, known)
    invariant are_well_numbered(placed, sequence)
    invariant every link in placed {
      link.kind == :listed and every entry in seen.all { entry.number != link.number }
    }

    :link(number) = decision.place else continue
    if decision.has_atoms { continue }

    if known[number - 1] is not none {
      fail Problem.same_place(residue, link_at(id, seen.all, number), number)
    }

    if residue.target != :named(sequence[number - 1]) {
      fail Problem.unseen_name(residue, number, sequence[number - 1])
    }

    if all_listed is some(links) and link_at(id, links, number) != residue {
      fail Problem.listed_otherwise(residue, link_at(id, links, number), number)
    }

    known[number - 1] = residue.label
    placed.push(entry_at(:listed, sequence, number - 1, residue.label))
  }

  all_listed else (placed + counted(sequence, gaps(known)))
}

fn link_at(id: u8, links: [Entry], number: NewNumber) -> Reference {
  link = links.first_where(entry => entry.number == number) else panic("a link has that place")
  Reference { chain: id, target: :named(link.names[0]), label: link.label }
}

// The list is used only if it names exactly the links that weren't seen.
fn listed(sequence: [Text], all_gaps: [Gap], missing: [Reference]) -> List<Entry>? {
  proved require are_in_order(all_gaps)
  claim if result is some(links) { fill(links, sequence, all_gaps) }

  var found = List<Entry>()
  for gap in all_gaps {
    for place in gap.start..gap.end {
      invariant fill(found, sequence, all_gaps) and lie_before(found, place)

      reference = try missing.get(found.size)
      if reference.target != :named(sequence[place]) { return none }
      found.push(entry_at(:listed, sequence, place, reference.label))
    }
  }

  if found.size == missing.size { found } else { none }
}

fn entry_at(kind: Kind, sequence: [Text], place: Size, label: Label) -> Entry {
  Entry { kind, names: [sequence[place]], label, number: NewNumber(place + 1) }
}

fn counted(sequence: [Text], all_gaps: [Gap]) -> List<Entry> {
  proved require are_in_order(all_gaps)
  claim fill(result, sequence, all_gaps)

  var found = List<Entry>()
  for gap in all_gaps {
    for place in gap.start..gap.end {
      invariant fill(found, sequence, all_gaps) and lie_before(found, place)

      number = counted_number(gap, place) else continue
      found.push(entry_at(:counted, sequence, place, Label { number }))
    }
  }

  found
}

fn labels_of(sequence_size: Size, seen: [Entry]) -> Known {
  claim result.size == sequence_size and are_known(seen, result)

  var known = Known.filled(sequence_size, none)
  for entry in seen {
    if entry.number is some(number) { known[number - 1] = entry.label }
  }

  known
}

fn gaps(known: Known) -> List<Gap> {
  claim are_in_order(result)
  claim every gap in result {
    gap.end <= known.size and every place in gap.start..gap.end { known[place] is none }
  }

  var found = List<Gap>(), start: Size = 0, before: Label? = none
  for place, label in known {
    if label is none { continue }
    found.push(Gap { start, end: place, before, after: label })
    start = place + 1
    before = label
  }

  found + [Gap { start, end: known.size, before, after: none }]
}

// Counts on from the gap's neighbors. If it has two, they must agree.
fn counted_number(gap: Gap, place: Size) -> Number? {
  forward = place - gap.start + 1
  backward = place - gap.end
  match (gap.before, gap.after) {
    (some(before), some(after)) => {
      number = try count_from(before, forward)
      if count_from(after, backward) == number { number } else { none }
    }
    (some(before), none) => count_on_one_side_of_zero(before, forward)
    (none, some(after)) => count_on_one_side_of_zero(after, backward)
    (none, none) => none
  }
}

// Some authors skip zero and others don't, and one neighbor can't tell which this one did.
fn count_on_one_side_of_zero(label: Label, steps: Int) -> Number? {
  number = try count_from(label, steps)
  if number * label.number < 0 { none } else { number }
}

fn count_from(label: Label, steps: Int) -> Number? {
  if label.letter is none { Number.of(label.number + steps) } else { none }
}
