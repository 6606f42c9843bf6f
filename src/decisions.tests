import ./reader
import ./samples { amino, chain_of, seqres, water }

const sample = seqres("S", "GLY")
  + chain_of("GLY 52A, ALA -3")
  + amino("ASER A   9", 5)
  + amino("BPRO A   9", 5)
  + water("    1")

// Each decision, as in "GLY A 52A>45", or why the text is refused.
fn decided(text: Str) -> Text {
  file = reader.read(sample)
  chains = read(text, file) catch e { return "{e}" }
  var found = List<Text>()
  for _, decisions in chains {
    for residue, decision in decisions {
      place = if decision.place is :link(number) { "{number}" } else { "ligand" }
      found.push("{residue}>{place}{if decision.has_atoms { "" } else { " without atoms" }}")
    }
  }

  found.join(", ")
}

test "a line has a chain, a name, a label and a place" {
  expect decided("A GLY 52A 45") == "GLY A 52A>45"
  expect decided(" A \t ALA  -3   9999 \n_ HOH 1 ligand\n") == "ALA A -3>9999, HOH _ 1>ligand"
}

test "a line means just the residue with that name, number and letter" {
  residue = each("GLY 52", "GLY 52a", "ALA 52A", "gly 52A")
  expect decided("A {residue} 1") == "{residue.replace(" ", " A ")}>1 without atoms"
}

test "empty lines and comments are skipped, but counted" {
  ending = each("\n", "\r\n", "\r")
  skipped = "# A GLY 52A 1\n\n  \n"
  expect decided("") == "" and decided(skipped) == ""
  expect decided("{skipped}A GLY 52A 2\n".replace("\n", ending)) == "GLY A 52A>2"
  expect decided("{skipped}A\n".replace("\n", ending)).starts_with("line 4: expected")
}

test "anything else is malformed" {
  line = each(
    "A GLY 52A",
    "GLY 52A 45",
    "A GLY 52A 45 placed",
    "A GLY 52A 45 # sure",
    " # indented",
    "AB GLY 52A 45",
    "A GLY A 45",
    "A GLY 52AB 45",
    "A GLY 10000 45",
    "A GLY -1000 45",
    "A GLY 52A 0",
    "A GLY 52A -1",
    "A GLY 52A 10000",
    "A GLY 52A 99999999999999999999",
    "A GLY 52A 45A",
    "A GLY 52A LIGAND",
  )
  expect decided("A ALA -3 1\n{line}\n").starts_with("line 2: expected a chain")
}

test "a line covers all of a residue's compounds" {
  expect decided("A PRO 9 4") == "PRO A 9>4, SER A 9>4"
}

test "no residue is placed twice, even in the same way or by another name" {
  expect decided("A GLY 52A 1\nA GLY 052A 1") == "line 2: GLY A 52A is already placed, on line 1"
  expect decided("A MET 0 1\n\nA MET 0 ligand") == "line 3: MET A 0 is already placed, on line 1"
  expect decided("A SER 9 4\nA PRO 9 4") == "line 2: PRO A 9 is already placed, on line 1"
}

test "a line's chain has to have atoms" {
  chain = each("S", "Z", "a")
  expect decided("{chain} GLY 1 1") == "line 1: chain {chain} has no atoms"
}

test "any bytes are read or refused" (text: List<u8>) {
  file = reader.read(sample)
  _ = read(text, file) catch _ { return }
}
