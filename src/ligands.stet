// Ligands and waters keep their numbers, unless the sequence needs them.
import ./entries { Entries, Entry, are_well_numbered }
import ./labels { Label, NewNumber, Number }
import ./links { are_seen }
import ./naming
import ./problems { Problem }
import ./structure { Parents, Residue }

// Unless the curator made it a ligand, or another model has it as a link, every place with a
// nonstandard residue's name or its parent's belongs to a link that was seen.
pub spec fn has_no_place(
  ligand: Residue,
  all: [Entry],
  sequence: [Text],
  parents: Parents,
) -> Bool {
  ligand.is_given_ligand()
    or (any entry in all { entry.kind == :seen and is_same(entry, ligand) })
    or every place, name in sequence {
      if naming.modified_names(ligand, parents).has(name) { is_filled(place, all) }
    }
}

spec fn is_filled(place: Int, all: [Entry]) -> Bool {
  any entry in all {
    entry.kind == :seen and entry.number is some(its) and its == place + 1
  }
}

// Fails if a ligand could be a link that's missing. The links were chosen before the alignment, and
// one with several names may have left another place empty than was counted on.
pub fn check(id: u8, seen: Entries, ligands: [Residue], sequence: [Text], parents: Parents) {
  proved require are_seen(seen.all, sequence)
  claim if succeeds {
    every ligand in ligands { has_no_place(ligand, seen.all, sequence, parents) }
  }

  empty = empty_places(seen.all, sequence)
  for done, ligand in ligands {
    invariant every other in ligands[..done] { has_no_place(other, seen.all, sequence, parents) }

    if ligand.is_given_ligand() { continue }
    names = naming.modified_names(ligand, parents)
    place = names.filter_map(name => empty.get(name)).first() else continue
    reference = ligand.reference(id)
    if not seen.matching(reference).any(entry => is_same(entry, ligand)) {
      fail Problem.fits_empty_place(reference, place)
    }
  }
}

// The number of the first empty place with each name.
fn empty_places(seen: [Entry], sequence: [Text]) -> Map<Text, Int> {
  proved require are_seen(seen, sequence)
  claim every place, name in sequence { result.has(name) or is_filled(place, seen) }

  var is_taken = List.filled(sequence.size, false), empty = Map<Text, Int>()
  for entry in seen {
    invariant every place, it_is in is_taken {
      if it_is { is_filled(place, seen) }
    }

    if entry.number is some(number) { is_taken[number - 1] = true }
  }

  for place, name in sequence {
    if not is_taken[place] { _ = empty.get_or_insert(name, place + 1) }
  }

  empty
}

// Those that move take the lowest free numbers past the sequence's end. The numbers of links that
// weren't seen aren't free, since records can refer to those links too.
pub fn add(edit entries: Entries, id: u8, ligands: [Residue], sequence: [Text]) {
  proved require are_well_numbered(entries.all, sequence),
    every entry in entries.all { entry.kind != :ligand }
  claim are_well_numbered(entries.all, sequence)
  claim every entry in entries.all { entry.kind == :ligand or (old entries.all).has(entry) }
  claim (old entries.all).is_prefix_of(entries.all)

  in_use = Set.of(ligands.map(ligand => ligand.label.number))
  var moved = Map<Label, NewNumber>(), next = sequence.size + 1
  for ligand in ligands {
    invariant next > sequence.size and (old entries.all).is_prefix_of(entries.all)
    invariant every label, number in moved {
      1 <= label.number <= sequence.size < number < next
        and not in_use.has(number)
        and every other, its in moved { other == label or its != number }
    }

    invariant every entry in entries.all {
      (old entries.all).has(entry)
        or (entry.kind == :ligand
          and in_use.has(entry.label.number)
          and entry.number == moved.get(entry.label)
          and entry.suits(sequence))
    }

    reference = ligand.reference(id)
    if entries.matching(reference).any(entry => is_same(entry, ligand)) { continue }

    if 1 <= ligand.label.number <= sequence.size and not moved.has(ligand.label) {
      while Number.of(next) is some(number) and in_use.has(number) { next += 1 }
      moved[ligand.label] = NewNumber.of(next) else fail Problem.no_free_number(reference)
      next += 1
    }

    entries.add(Entry {
      kind: :ligand,
      names: ligand.names,
      label: ligand.label,
      number: moved.get(ligand.label),
    })
  }
}

// Tests whether another model had this ligand, perhaps as a link. A modified link answers to its
// parent's name too, but a free amino acid of that name is another residue.
fn is_same(entry: Entry, ligand: Residue) -> Bool {
  entry.stands_for(ligand) and (entry.kind == :ligand or entry.names[0] == ligand.names[0])
}
