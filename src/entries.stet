// A chain's residues with their old and new numbers, and the lookup of what a reference means.
import ./decisions { Place }
import ./labels { Label, NewNumber }
import ./problems { Problem }
import ./records { Reference }
import ./structure { Residue }

// An unseen link is `listed` if REMARK 465 or the curator gives its label.
pub table Kind | note: Str {
  seen         | ""
  listed       | "not seen"
  counted      | "not seen, counted from its neighbors"
  ligand       | "not in the sequence"
}

// A residue that has no new number keeps its label.
pub data Entry { kind: Kind, names: List<Text>, label: Label, number: NewNumber? }

pub fn Entry.is_changed(self) -> Bool { @number is some(number) and @label != Label { number } }

pub fn Entry.label_after(self) -> Label {
  if @number is some(number) { Label { number } } else { @label }
}

pub fn Entry.is_at(self, place: Place) -> Bool {
  match place {
    :link(number) => @kind is :seen | :listed and @number == number
    :ligand => @kind == :ligand
  }
}

// Tests whether whatever refers to this residue, by any of its names, could mean this entry.
pub fn Entry.stands_for(self, residue: Residue) -> Bool {
  claim result == (@label == residue.label and every name in residue.names { @names.has(name) })

  @label == residue.label and residue.names.all(name => @names.has(name))
}

// All that the reference says about its residue is true of this one.
pub spec fn Entry.fits(self, reference: Reference) -> Bool {
  @label == reference.label
    and (if reference.target is :named(name) { @names.has(name) })
    and if reference.target is :link { @kind != :ligand }
}

// The entry fits the reference, and isn't a counted link that has to give way to another.
pub spec fn could_mean(all: [Entry], reference: Reference, entry: Entry) -> Bool {
  all.has(entry)
    and entry.fits(reference)
    and if entry.kind == :counted {
      every other in all {
        if other.fits(reference) {
          other.kind == :counted or (other.kind == :ligand and reference.target is not :named(_))
        }
      }
    }
}

// The reference means some residue, and there's no doubt about that residue's new number.
pub spec fn is_identified(all: [Entry], reference: Reference) -> Bool {
  any meaning in all {
    could_mean(all, reference, meaning) and every other in all {
      if could_mean(all, reference, other) { other.number == meaning.number }
    }
  }
}

// A link's number is a place in the sequence, which has its name if it wasn't seen. The names of
// the others are in `links.are_named_rightly`. A ligand ends up outside the sequence, and moves
// only if it was inside.
pub spec fn Entry.suits(self, sequence: [Text]) -> Bool {
  if @kind == :ligand {
    not (1 <= @label_after().number <= sequence.size)
      and (@number is none or 1 <= @label.number <= sequence.size)
  } else {
    @number is some(number)
      and number <= sequence.size
      and (@kind == :seen or @names.has(sequence[number - 1]))
  }
}

// Two residues end up with one label only if they're ligands that already shared one.
pub spec fn stay_apart(all: [Entry]) -> Bool {
  every one in all {
    every other in all {
      if one != other and one.label_after() == other.label_after() {
        one.kind == :ligand and other.kind == :ligand and one.label == other.label
      }
    }
  }
}

pub spec fn are_well_numbered(all: [Entry], sequence: [Text]) -> Bool {
  (every entry in all { entry.suits(sequence) }) and stay_apart(all)
}

pub type Entries {
  pub readonly all: List<Entry> = [],
  by_label: Map<Label, List<Size>> = Map(),
  names: Set<Text> = Set(),
}
  claim every label, indexes in @by_label {
    every index in indexes { index < @all.size and @all[index].label == label }
  }

  claim every index, entry in @all {
    @by_label.get(entry.label) is some(indexes) and indexes.has(index)
  }

  claim every entry in @all {
    every name in entry.names { @names.has(name) }
  }

pub fn Entries.new() -> Entries { Entries {} }

pub fn Entries.add(edit self, take entry: Entry) {
  claim @all == old @all + [old entry]

  @by_label.get_or_insert(entry.label, []).push(@all.size)
  @names.extend(entry.names)
  @all.push(entry)
}

pub fn Entries.add_all(edit self, take more: List<Entry>) {
  claim @all == old @all + old more

  for entry in take more { @add(entry) }
}

pub fn Entries.has_name(self, name: Str) -> Bool {
  claim if any entry in @all { entry.names.has(name) } { result }

  @names.has(name)
}

// Returns every residue that fits the reference.
pub fn Entries.matching(self, reference: Reference) -> List<Entry> {
  claim every entry in result { @all.has(entry) and entry.fits(reference) }
  claim every entry in @all {
    if entry.fits(reference) { result.has(entry) }
  }

  indexes = @by_label.get(reference.label) else return []
  indexes.map(index => @all[index]).filter(entry => match reference.target {
    :named(name) => entry.names.has(name)
    :link => entry.kind != :ligand
    :anything => true
  })
}

// Fails unless the reference can only mean residues that get one and the same number.
pub fn Entries.meaning_of(self, reference: Reference, line: Int) -> Entry {
  claim succeeds == is_identified(@all, reference)
  claim if succeeds { could_mean(@all, reference, result) }

  var meanings = @matching(reference)
  if meanings.any(entry => entry.overrules_counting(reference)) {
    meanings.retain(entry => entry.kind != :counted)
  }

  prove every entry in meanings { could_mean(@all, reference, entry) }

  meaning = meanings.first() else fail Problem.unknown_reference(reference, line)
  if meanings.any(other => other.number != meaning.number) {
    fail Problem.ambiguous_reference(reference, line)
  }

  meaning
}

// A counted label is only a guess, so it gives way to one that the file has. But a ligand has to be
// named, since a water's number says nothing against a link's.
fn Entry.overrules_counting(self, reference: Reference) -> Bool {
  match @kind {
    :seen | :listed => true
    :ligand => reference.target is :named(_)
    :counted => false
  }
}
