// A chain's residues with their old and new numbers, and the lookup of what a reference means.
import ./labels { Label, NewNumber }
import ./records { Reference }

pub table Kind | note: Str {
  seen         | ""
  listed       | "not seen"
  counted      | "not seen, counted from its neighbors"
  ligand       | "not in the sequence"
}

// A residue that has no new number keeps its label.
pub data Entry { kind: Kind, names: List<Text>, label: Label, number: NewNumber? }

pub fn Entry.is_changed(self) -> Bool { @number is some(number) and @label != Label { number } }

pub type Entries { pub readonly all: List<Entry> = [], by_label: Map<Label, List<Size>> = Map() }

pub fn Entries.new() -> Entries { Entries {} }

pub fn Entries.add(edit self, take entry: Entry) {
  @by_label.get_or_insert(entry.label, []).push(@all.size)
  @all.push(entry)
}

// Returns every residue that the reference could mean.
pub fn Entries.matching(self, reference: Reference) -> List<Entry> {
  indexes = @by_label.get(reference.label) else return []
  indexes.map(index => @all[index]).filter(entry => match reference.target {
    :named(name) => entry.names.has(name)
    :link => entry.kind != :ligand
    :anything => true
  })
}
