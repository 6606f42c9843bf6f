// Draws chains whose links are easy to mistake for ligands. Each chain has to get its right numbers
// or be reported.
import ./renumber { renumber }
import ./samples { amino, atom, backbone, chromophore, padded, seqres }

table Name | parent: Str | modified: Str {
  alanine  | "ALA"       | "AIB"
  cysteine | "CYS"       | "CSO"
  serine   | "SER"       | "SEP"
}

// SEQRES may give a modified residue's own name, or its parent's.
type Form = standard | declared | declared_as_parent
type Atoms = whole | oddly_named | unseen
data Place { name: Name, form: Form, atoms: Atoms, follows_ter: Bool }
type Places = List<Place> where 1 <= it.size <= 6
type Index = Int where 0 <= it <= 5

fn Place.own_name(self) -> Text {
  if @form == :standard { @name.parent } else { @name.modified }
}

fn Place.declared(self) -> Text {
  if @form == :declared { @name.modified } else { @name.parent }
}

fn Place.text(self, slot: Int, number: Int) -> Text {
  residue = " {@own_name()} A{padded(number)}"
  if @atoms == :unseen { return "" }
  if @form == :standard { return amino(residue, slot) }
  if @atoms == :whole { amino(residue, slot, "HETATM") } else { chromophore(residue, slot) }
}

fn header_of(places: [Place]) -> Text {
  Name.all.map(name => "MODRES 1ABC {name.modified} Z       {name.parent}\n").join("")
    + seqres("A", places.map(place => place.declared()).join(" "))
    + atom("O", " HOH W   1", -50.0, "HETATM")
}

// The links' numbers are `offset` more than the right ones. The moved link comes last, after a TER.
fn file_of(places: [Place], offset: Int, moved: Int? = none) -> Text {
  var text = header_of(places), last = ""
  for i, place in places {
    if place.follows_ter { text.add("TER\n") }
    link = place.text(i, i + 1 + offset)
    if i == moved { last = link } else { text.add(link) }
  }

  "{text}TER\n{last}"
}

test "a declared link gets no wrong number, wherever the TERs are" (places: Places, moved: Index?) {
  offset = each(0, 50)
  input = file_of(places, offset, moved)
  renumbered = renumber(input)
  expect renumbered.output.utf8_lossy()
    == if renumbered.unchanged.is_empty() { file_of(places, 0, moved) } else { input }
}

test "the TERs change nothing, if the last two links are bonded" (start: Places, last: Place) {
  ending = Place { ..last, atoms: :whole }
  places = start + [ending, ending]
  with_ters = renumber(file_of(places, 50))
  without = renumber(file_of(places.map(place => Place { ..place, follows_ter: false }), 50))
  expect with_ters.table_text == without.table_text and with_ters.unchanged == without.unchanged
}

test "a free modified residue is a ligand just if no empty place fits it, or by decision" (
  places: Places,
  name: Name,
) {
  chain = file_of(places, 50)
  alone = renumber(chain)
  if not alone.unchanged.is_empty() { return }

  free = amino(" {name.modified} A 301", 20, "HETATM")
  has_place = places.any(place => place.atoms == :unseen and place.name == name)
  renumbered = renumber(chain + free)
  expect renumbered.unchanged.size == if has_place { 1 } else { 0 }
  expect renumbered.output == concat([if has_place { chain.bytes } else { alone.output[..] }, free])

  decided = renumber(chain + free, "A {name.modified} 301 ligand")
  expect decided.output == concat([alone.output, free]) and decided.warnings == alone.warnings
}

// A residue that SEQRES doesn't declare. Each of its backbone's atoms may have another name.
data Stranger { has_n: Bool, has_ca: Bool, has_c: Bool, is_hetero: Bool, is_listed_last: Bool }

fn Stranger.text(self, slot: Int) -> Text {
  names: List<Str> = [
    if @has_n { "N" } else { "N1" },
    if @has_ca { "CA" } else { "CA1" },
    if @has_c { "C" } else { "C3" },
  ]
  backbone(names, " XYZ A 301", slot, if @is_hetero { "HETATM" } else { "ATOM" })
}

fn has_backbone(places: [Place], i: Int) -> Bool {
  places.get(i) is some(place)
    and place.atoms != :unseen
    and (place.form == :standard or place.atoms == :whole)
}

// The stranger lies where a link wasn't seen, or just past an end of the sequence.
fn check_stranger(places: [Place], stranger: Stranger, slot: Int) {
  var input = header_of(places), stretch = 0, its_stretch = -1, stretches = List<Int>()
  for i in -1..=places.size {
    if places.get(i) is some(place) {
      if place.follows_ter {
        input.add("TER\n")
        stretch += 1
      }

      if place.atoms != :unseen { stretches.push(stretch) }
      input.add(place.text(i, i + 51))
    }

    if i == slot and not stranger.is_listed_last {
      input.add(stranger.text(slot))
      its_stretch = stretch
    }
  }

  input.add("TER\n")
  if stranger.is_listed_last { input.add(stranger.text(slot)) }

  (alone, renumbered) = (renumber(file_of(places, 50)), renumber(input))
  (follows, precedes) = (has_backbone(places, slot - 1), has_backbone(places, slot + 1))
  is_bonded =
    (follows and stranger.has_n) or (precedes and stranger.has_c) or (follows and precedes)
  if is_bonded {
    expect renumbered.unchanged.size == 1 and renumbered.output.utf8_lossy() == input
  } else if renumbered.unchanged.is_empty() {
    is_in_doubt =
      stranger.has_n and stranger.has_ca and stranger.has_c and stretches.has(its_stretch)
    expect renumbered.warnings.count(text => text.contains("XYZ A 301"))
      == if is_in_doubt { 1 } else { 0 }
    expect renumbered.table_text == alone.table_text
  } else {
    // Only a CA makes a link of a residue that isn't bonded.
    expect stranger.has_ca or renumbered.unchanged == alone.unchanged
  }

  decided = renumber(input, "A XYZ 301 ligand")
  expect decided.unchanged == alone.unchanged and decided.warnings == alone.warnings
}

test "an undeclared residue in the backbone is never silently a ligand" (
  places: Places,
  stranger: Stranger,
) {
  for slot in -1..=places.size {
    if places.get(slot) is some(place) and place.atoms != :unseen { continue }
    check_stranger(places, stranger, slot)
  }
}
