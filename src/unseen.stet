// Works out what the author called the links that have no coordinates, since records such as DBREF
// and SEQADV refer to them too.
import ./entries { Entries, Entry, Kind, are_well_numbered }
import ./labels { Label, NewNumber, Number }
import ./records { Reference }

part proofs/unseen

// Places that weren't seen, from `start` up to `end`, and the labels of the links beside them.
data Gap { start: Size, end: Size, before: Label?, after: Label? }

// Leaves out the links whose old labels can't be known. `missing` is REMARK 465's list.
pub fn find(sequence: [Text], seen: Entries, missing: [Reference]) -> List<Entry> {
  claim are_well_numbered(result, sequence)
  claim every link in result {
    link.kind is :listed | :counted and every entry in seen.all { entry.number != link.number }
  }

  all_gaps = gaps(sequence.size, seen.all)

  // With several models, the list has links that only some of them lack.
  never_seen = missing.filter(reference => seen.matching(reference).is_empty())
  listed(sequence, all_gaps, never_seen) else counted(sequence, all_gaps)
}

// The list is used only if it names exactly the links that weren't seen.
fn listed(sequence: [Text], all_gaps: [Gap], missing: [Reference]) -> List<Entry>? {
  proved require are_in_order(all_gaps)
  claim if result is some(links) { fill(links, sequence, all_gaps) }

  var found = List<Entry>()
  for gap in all_gaps {
    for place in gap.start..gap.end {
      invariant fill(found, sequence, all_gaps) and lie_before(found, place)

      reference = try missing.get(found.size)
      if reference.target != :named(sequence[place]) { return none }
      found.push(entry_at(:listed, sequence, place, reference.label))
    }
  }

  if found.size == missing.size { found } else { none }
}

fn entry_at(kind: Kind, sequence: [Text], place: Size, label: Label) -> Entry {
  Entry { kind, names: [sequence[place]], label, number: NewNumber(place + 1) }
}

fn counted(sequence: [Text], all_gaps: [Gap]) -> List<Entry> {
  proved require are_in_order(all_gaps)
  claim fill(result, sequence, all_gaps)

  var found = List<Entry>()
  for gap in all_gaps {
    for place in gap.start..gap.end {
      invariant fill(found, sequence, all_gaps) and lie_before(found, place)

      number = counted_number(gap, place) else continue
      found.push(entry_at(:counted, sequence, place, Label { number }))
    }
  }

  found
}

fn gaps(sequence_size: Size, seen: [Entry]) -> List<Gap> {
  claim are_in_order(result)
  claim every gap in result {
    every entry in seen {
      if entry.number is some(number) { not (gap.start < number <= gap.end) }
    }
  }

  var seen_labels = List<Label?>.filled(sequence_size, none)
  for done, entry in seen {
    invariant every earlier in seen[..done] {
      if earlier.number is some(number) {
        number <= sequence_size and seen_labels[number - 1] is not none
      }
    }

    if entry.number is some(number) { seen_labels[number - 1] = entry.label }
  }

  var found = List<Gap>(), start: Size = 0, before: Label? = none
  for place, label in seen_labels {
    if label is none { continue }
    found.push(Gap { start, end: place, before, after: label })
    start = place + 1
    before = label
  }

  found + [Gap { start, end: sequence_size, before, after: none }]
}

// Counts on from the gap's neighbors. If it has two, they must agree.
fn counted_number(gap: Gap, place: Size) -> Number? {
  forward = place - gap.start + 1
  backward = place - gap.end
  match (gap.before, gap.after) {
    (some(before), some(after)) => {
      number = try count_from(before, forward)
      if count_from(after, backward) == number { number } else { none }
    }
    (some(before), none) => count_on_one_side_of_zero(before, forward)
    (none, some(after)) => count_on_one_side_of_zero(after, backward)
    (none, none) => none
  }
}

// Some authors skip zero and others don't, and one neighbor can't tell which this one did.
fn count_on_one_side_of_zero(label: Label, steps: Int) -> Number? {
  number = try count_from(label, steps)
  if number * label.number < 0 { none } else { number }
}

fn count_from(label: Label, steps: Int) -> Number? {
  if label.letter is none { Number.of(label.number + steps) } else { none }
}
