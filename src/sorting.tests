// Draws chains whose links are easy to mistake for ligands. Each chain has to get its right numbers
// or be reported.
import ./renumber { renumber }
import ./samples { amino, atom, chromophore, seqres }

table Name | parent: Str | modified: Str {
  alanine  | "ALA"       | "AIB"
  cysteine | "CYS"       | "CSO"
  serine   | "SER"       | "SEP"
}

// SEQRES may give a modified residue's own name, or its parent's.
type Form = standard | declared | declared_as_parent
type Atoms = whole | oddly_named | unseen
data Place { name: Name, form: Form, atoms: Atoms, follows_ter: Bool }
type Places = List<Place> where 1 <= it.size <= 6
type Index = Int where 0 <= it <= 5

fn Place.own_name(self) -> Text {
  if @form == :standard { @name.parent } else { @name.modified }
}

fn Place.declared(self) -> Text {
  if @form == :declared { @name.modified } else { @name.parent }
}

fn Place.text(self, slot: Int, number: Int) -> Text {
  residue = " {@own_name()} A{"{number}".pad_start(4)}"
  if @atoms == :unseen { return "" }
  if @form == :standard { return amino(residue, slot) }
  if @atoms == :whole { amino(residue, slot, "HETATM") } else { chromophore(residue, slot) }
}

fn header_of(places: [Place]) -> Text {
  Name.all.map(name => "MODRES 1ABC {name.modified} Z       {name.parent}\n").join("")
    + seqres("A", places.map(place => place.declared()).join(" "))
    + atom("O", " HOH W   1", -50.0, "HETATM")
}

// The links' numbers are `offset` more than the right ones. The moved link comes last, after a TER.
fn file_of(places: [Place], offset: Int, moved: Int? = none) -> Text {
  var text = header_of(places), last = ""
  for i, place in places {
    if place.follows_ter { text.add("TER\n") }
    link = place.text(i, i + 1 + offset)
    if i == moved { last = link } else { text.add(link) }
  }

  "{text}TER\n{last}"
}

test "a declared link gets no wrong number, wherever the TERs are" (places: Places, moved: Index?) {
  offset = each(0, 50)
  input = file_of(places, offset, moved)
  renumbered = renumber(input)
  expect renumbered.output.utf8_lossy()
    == if renumbered.unchanged.is_empty() { file_of(places, 0, moved) } else { input }
}

test "the TERs change nothing, if the last two links are bonded" (start: Places, last: Place) {
  ending = Place { ..last, atoms: :whole }
  places = start + [ending, ending]
  with_ters = renumber(file_of(places, 50))
  without = renumber(file_of(places.map(place => Place { ..place, follows_ter: false }), 50))
  expect with_ters.table_text == without.table_text and with_ters.unchanged == without.unchanged
}

test "a free modified residue is a ligand just if no empty place fits it, or by decision" (
  places: Places,
  name: Name,
) {
  chain = file_of(places, 50)
  alone = renumber(chain)
  if not alone.unchanged.is_empty() { return }

  free = amino(" {name.modified} A 301", 20, "HETATM")
  has_place = places.any(place => place.atoms == :unseen and place.name == name)
  renumbered = renumber(chain + free)
  expect renumbered.unchanged.size == if has_place { 1 } else { 0 }
  expect renumbered.output == concat([if has_place { chain.bytes } else { alone.output[..] }, free])

  decided = renumber(chain + free, "A {name.modified} 301 ligand")
  expect decided.output == concat([alone.output, free]) and decided.warnings == alone.warnings
}
