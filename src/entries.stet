// A chain's residues with their old and new numbers, and the lookup of what a reference means.
import ./labels { Label, NewNumber }
import ./problems { Problem }
import ./records { Reference }
import ./structure { Residue }

pub table Kind | note: Str {
  seen         | ""
  listed       | "not seen"
  counted      | "not seen, counted from its neighbors"
  ligand       | "not in the sequence"
}

// A residue that has no new number keeps its label.
pub data Entry { kind: Kind, names: List<Text>, label: Label, number: NewNumber? }

pub fn Entry.is_changed(self) -> Bool { @number is some(number) and @label != Label { number } }

// Tests whether whatever refers to this residue, by any of its names, could mean this entry.
pub fn Entry.stands_for(self, residue: Residue) -> Bool {
  @label == residue.label and residue.names.all(name => @names.has(name))
}

pub type Entries {
  pub readonly all: List<Entry> = [],
  by_label: Map<Label, List<Size>> = Map(),
  names: Set<Text> = Set(),
}

pub fn Entries.new() -> Entries { Entries {} }

pub fn Entries.add(edit self, take entry: Entry) {
  @by_label.get_or_insert(entry.label, []).push(@all.size)
  @names.extend(entry.names)
  @all.push(entry)
}

pub fn Entries.has_name(self, name: Str) -> Bool { @names.has(name) }

// Returns every residue that the reference could mean.
pub fn Entries.matching(self, reference: Reference) -> List<Entry> {
  indexes = @by_label.get(reference.label) else return []
  indexes.map(index => @all[index]).filter(entry => match reference.target {
    :named(name) => entry.names.has(name)
    :link => entry.kind != :ligand
    :anything => true
  })
}

// Fails unless the reference can only mean residues that get one and the same number.
pub fn Entries.meaning_of(self, reference: Reference, line: Int) -> Entry {
  var meanings = @matching(reference)
  if meanings.any(entry => entry.overrules_counting(reference)) {
    meanings.retain(entry => entry.kind != :counted)
  }

  meaning = meanings.first() else fail Problem.unknown_reference(reference, line)
  if meanings.any(other => other.number != meaning.number) {
    fail Problem.ambiguous_reference(reference, line)
  }

  meaning
}

// A counted label is only a guess, so it gives way to one that the file has. But a ligand has to be
// named, since a water's number says nothing against a link's.
fn Entry.overrules_counting(self, reference: Reference) -> Bool {
  match @kind {
    :seen | :listed => true
    :ligand => reference.target is :named(_)
    :counted => false
  }
}
