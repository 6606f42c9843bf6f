// Writes one structure twice, with an author's labels and with the right numbers, and expects the
// first to be turned into the second.
import ./samples { amino, seqres, water }

table Name | code: Str {
  alanine  | "ALA"
  glycine  | "GLY"
  serine   | "SER"
}

type Seen = not_at_all | once | in_two_positions
type Step = next | insertion | jump
data Place { name: Name, seen: Seen, step: Step }
type Places = List<Place> where 1 <= it.size <= 10
type Start = Int where -20 <= it <= 20

// Each label is the five columns of a number and an insertion letter.
fn authors_labels(places: [Place], start: Int) -> List<Text> {
  var found = List<Text>(), number = start, letters = 0
  for place in places {
    letters = if place.step == :insertion { letters + 1 } else { 0 }
    number += match place.step {
      :next => 1
      :insertion => 0
      :jump => 100
    }

    found.push("{"{number}".pad_start(4)}{Char(" ABCDEFGHIJ"[letters])}")
  }

  found
}

fn plain_label(number: Int) -> Text { "{"{number}".pad_start(4)} " }

fn file_of(places: [Place], called: [Text], water_label: Str) -> Text {
  var head = seqres("A", places.map(place => place.name.code).join(" ")), atoms = ""
  for i, place in places {
    (name, label) = (place.name.code, called[i])
    partner = (i * 3 + 1) % places.size
    (other, other_label) = (places[partner].name.code, called[partner])
    head.add("HELIX    1   1 {name} A {label} {other} A {other_label} 1\n")
    head.add("SHEET    1   A 2 {name} A{label} {other} A{other_label}-1  N  {other} A{other_label}")
    head.add("  O  {name} A{label}\n")
    head.add("SSBOND   1 {name} A {label}   {other} A {other_label}\n")
    head.add("LINK         O   {name} A{label}                O   HOH A{water_label}  1555\n")
    match place.seen {
      :not_at_all => head.add("REMARK 465     {name} A {label}\n")
      :once => atoms.add(amino(" {name} A{label}", i))
      :in_two_positions => atoms.add(amino("A{name} A{label}", i) + amino("B{name} A{label}", i))
    }
  }

  "DBREF  1ABC A {called[0]} {called[places.size - 1]}\n{head}{atoms}TER\n{water("A{water_label}")}"
}

// Counts the ways to lay the unbroken pieces along the sequence, with a gap between each two.
fn count_layouts(pieces: [Text], sequence: Str) -> Int {
  piece = pieces.first() else return 1
  var count = 0
  for start in 0..sequence.size {
    if sequence[start..].starts_with(piece) {
      count += count_layouts(pieces[1..], sequence[min(start + piece.size + 1, sequence.size)..])
    }
  }

  count
}

test "a file gets its right numbers, unless it could have others" (places: Places, start: Start) {
  letters = places.map(place => place.name.code[..1])
  pieces = places
    .split_where(place => place.seen == :not_at_all)
    .filter(run => not run.is_empty())
    .map(run => run.map(place => place.name.code[..1]).join(""))
  input = file_of(places, authors_labels(places, start), plain_label(1))
  renumbered = renumber(input)

  if not pieces.is_empty() and count_layouts(pieces, letters.join("")) == 1 {
    right = List.filled_by(places.size, i => plain_label(i + 1))
    expect renumbered.output.utf8_lossy() == file_of(places, right, plain_label(places.size + 1))
    expect renumbered.unchanged.is_empty() and renumbered.warnings.is_empty()
    expect renumber(renumbered.output).output == renumbered.output
  } else {
    expect renumbered.output == input.bytes
    expect renumbered.unchanged.size == 1
    expect pieces.is_empty() or renumbered.unchanged[0].contains("equally well")
  }
}

test "a chain of waters is kept, and a range with an unknown end gets a warning" {
  range = "REMARK   3    RESIDUE RANGE :   A     1        A  9999\n"
  rest = seqres("A", "GLY") + water("W   1")
  renumbered = renumber(range + rest + amino(" GLY A   5", 0))
  expect renumbered.output.utf8_lossy() == range + rest + amino(" GLY A   1", 0)
  expect renumbered.unchanged.is_empty()
  expect renumbered.warnings == ["remarks may still have old numbers, on line 1"]
}
