// What each kind of decision does to chain A, and why some can't be followed.
import ./renumber { renumber }
import ./samples { amino, atom, chain_of, missing, models, seqres, water }

// The table's rows, as in "GLY 52A 3 placed", or the report of a chain that's left unchanged.
fn outcome(input: Str, placing: Str) -> Text {
  renumbered = renumber(input, placing)
  if renumbered.unchanged.first() is some(report) {
    expect renumbered.output.utf8_lossy() == input
    return "{report.problem}"
  }

  renumbered.table_text.lines()[1..].map(row => row.words().list()[1..].join(" ")).join("; ")
}

const declared = seqres("A", "MET GLY SER GLY SER LYS")

test "among the alignments that follow the decisions, the best wins and a tie is reported" {
  seen = declared + chain_of("MET 11, /GLY 12, SER 13")
  expect outcome(seen, "A MET 11 1") == "MET 11 1 placed; GLY 12 4; SER 13 5"
  expect outcome(seen, "A SER 13 3") == "MET 11 1; GLY 12 2; SER 13 3 placed"
  expect outcome(declared + chain_of("GLY 11, /LYS 12"), "A LYS 12 6")
    == "it aligns equally well in two ways, with GLY A 11 as number 2 or 4"
}

test "a wrong name is reported unless that very residue is placed" {
  expect outcome(declared + chain_of("MET 11, ALA 12, ALA 13, GLY 14, ALA 15"), "A ALA 13 3")
    == "ALA A 12 aligns with number 2, where the sequence has GLY; "
      + "ALA A 15 aligns with number 5, where the sequence has SER"
}

test "the note gives the sequence's name only if no name or parent matches" {
  expect outcome(declared + chain_of("MSE 11"), "A MSE 11 1") == "MSE 11 1 placed"
  expect outcome(declared + amino("APRO A   9", 0) + amino("BSER A   9", 0), "A PRO 9 5")
    == "PRO 9 5 placed"
  expect outcome(declared + chain_of("MSE 11"), "A MSE 11 2")
    == "MSE 11 2 placed, the sequence has GLY"
}

test "a record has to use a placed residue's own name" {
  expect outcome("HET    LYS  A  11\n{declared}{chain_of("ALA 11")}", "A ALA 11 6")
    == "line 1 refers to LYS A 11, which can't be found"
}

test "a placed residue is a link, though it's alone after a TER or would pass for a ligand" {
  lone = amino(" LYS A 301", 9, each("ATOM", "HETATM"))
  expect outcome("{declared}{chain_of("MET 11")}{each("", "TER\n")}{lone}", "A LYS 301 6")
    == "MET 11 1; LYS 301 6 placed"
}

test "it draws in what continues its backbone, but not the ligands after a TER" {
  start = declared + chain_of("MET 11")
  free = amino(" GLY A 300", 20, "HETATM")
  pair = amino(" SER A  15", 9, "HETATM") + amino(" LYS A  16", 10, "HETATM")
  expect outcome("{start}TER\n{free}{pair}", "A SER 15 5") == "MET 11 1; SER 15 5 placed; LYS 16 6"
  expect outcome(start + amino(" CSO A  13", 5, "HETATM") + pair, "A SER 15 5")
    .starts_with("CSO A 13 aligns with number 3")
}

test "a placed link that's listed out of order is still reported" {
  whole = chain_of("MET 11, /GLY 12, /LYS 16")
  stray = amino(" MET A  11", 0) + amino(" GLY A  12", 5) + "TER\n" + amino(" LYS A  16", 1)
  expect outcome(declared + each(stray, models(whole, stray)), "A GLY 12 4\nA LYS 16 6")
    == "MET A 11 is bonded to LYS A 16, which isn't the next link in the file"
}

fn three_placed(placing: Str) -> Text {
  outcome(declared + chain_of("GLY 11, /SER 12, /LYS 13"), placing)
}

test three_placed {
  "A LYS 13 7"             => "LYS A 13 is placed at 7, but the sequence has only 6 residues"
  "A GLY 11 2\nA LYS 13 2" => "GLY A 11 and LYS A 13 would both be number 2"
  "A SER 12 3\nA GLY 11 4" => "GLY A 11 and SER A 12 are placed at 4 and 3, against the file's order"
  "A LYS 13 2"             => "LYS A 13 is placed at 2, which leaves no room for the links before it"
  "A GLY 11 5"             => "GLY A 11 is placed at 5, which leaves no room for the links after it"
  "A GLY 11 4\nA LYS 13 5" => "GLY A 11 and LYS A 13 are placed at 4 and 5, which leaves no room for the links between them"
  "A GLY 11 4\nA LYS 13 6" => "GLY 11 4 placed; SER 12 5; LYS 13 6 placed"
}

test "a decision doesn't lift the other reasons for a report" {
  expect outcome(declared + chain_of("GLY 11, GLY 11"), "A GLY 11 2")
    == "two residues are both GLY A 11"
  expect outcome(water("A   1"), "A HOH 1 1")
    == "HOH A 1 is placed at 1, but the chain has no SEQRES records"
}

test "a decision holds in every model, even one that has just another compound" {
  both = amino("APRO A   9", 0) + amino("BSER A   9", 0)
  expect outcome(declared + models(both, amino(" SER A   9", 0, "HETATM")), "A PRO 9 3")
    == "PRO 9 3 placed"
  expect outcome(
    declared + models(chain_of("GLY 11, SER 12"), chain_of("SER 12, GLY 13")),
    "A SER 12 3",
  ) == "GLY 11 2; SER 12 3 placed; GLY 13 4"
}

test "a model that isn't aligned can't overrule a decision" {
  expect outcome(declared + models(chain_of("MSE 11, GLY 12"), chain_of("MET 11")), "A MET 11 3")
    == "its models disagree about MET A 11"
  swapped = declared + models(chain_of("MET 11, /LYS 12"), chain_of("LYS 12, /MET 11"))
  expect outcome(swapped, "A MET 11 1\nA LYS 12 6").ends_with("against the file's order")
}

test "a residue that's given ligand is one, wherever it is and whatever it's bonded to" {
  odd = amino(" {each("GLY", "MSE", "CSO")} A  12", 1, each("ATOM", "HETATM"))
  name = odd[17..20]
  model = amino(" MET A  11", 0) + odd + amino(" LYS A  13", 2)
  expect outcome(declared + each(model, models(model, model)), "A {name} 12 ligand")
    == "MET 11 1; LYS 13 6; {name} 12 12 placed, not in the sequence"
}

test "it keeps its label unless the sequence needs it, and has its row in order" {
  input = declared + chain_of("MET 11, /GLY 7B, /GLY 7, /SER 3A, /SER -1") + water("A   3")
  placing = "A GLY 7B ligand\nA GLY 7 ligand\nA SER 3A ligand\nA SER -1 ligand\n"
  expect outcome(input, placing).replace("placed, not in the sequence", "*")
    == "SER -1 -1 *; MET 11 1; GLY 7 7 *; GLY 7B 7B *; SER 3A 8 *; HOH 3 9 not in the sequence"
  expect renumber(input, placing).output.utf8_lossy()
    == declared + chain_of("MET 1, /GLY 7B, /GLY 7, /SER 8, /SER -1") + water("A   9")
}

test "it draws nothing into the chain" {
  free = amino(" GLY A 300", 20, "HETATM") + amino(" LYS A 301", 21)
  expect outcome(declared + chain_of("MET 11") + each("", "TER\n") + free, "A LYS 301 ligand")
    == "MET 11 1; LYS 301 301 placed, not in the sequence"
}

test "it has one row, whichever compounds each model has" {
  one = chain_of("MET 11") + amino("AGLY A   2", 9)
  expect outcome(
    declared + models(one, one + amino("BSER A   2", 9)),
    "A {each("GLY", "SER")} 2 ligand",
  ) == "MET 11 1; GLY 2 7 placed, not in the sequence"
}

test "a chain of only ligands needs no SEQRES, and its decisions are checked all the same" {
  input = "HET    GLY  A   2\n{chain_of("GLY 1")}"
  expect outcome(input, "A GLY 1 ligand") == "GLY 1 1 placed, not in the sequence"
  expect renumber(input, "A GLY 1 ligand").warnings[0].ends_with("ligands and waters, on line 1")
  expect outcome(water("A   1"), "A HOH 2 ligand")
    == "HOH A 2 is placed as a ligand, but has no atoms"
}

test "ligand is refused for a residue without atoms, or for one of two that are alike" {
  seen = declared + chain_of("MET 11, GLY 12")
  expect outcome(seen, "A SER 13 ligand") == "SER A 13 is placed as a ligand, but has no atoms"
  expect outcome("{seen}TER\n{amino(" GLY A  12", 9)}", "A GLY 12 ligand")
    == "two residues are both GLY A 12"
  expect outcome(seen, "A MET 11 ligand\nA GLY 12 ligand") == "none of its sequence has coordinates"
}

fn unseen_placed(placing: Str) -> Text { outcome(declared + chain_of("SER 15, LYS 16"), placing) }

test unseen_placed {
  "A GLY 99X 2"            => "GLY 99X 2 placed, not seen; SER 15 5; LYS 16 6"
  "A GLY 11 1"             => "GLY A 11 has no atoms, and is placed at 1, where the sequence has MET"
  "A SER 13 5"             => "SER A 13 and SER A 15 would both be number 5"
  "A GLY 12 2\nA GLY 14 2" => "GLY A 12 and GLY A 14 would both be number 2"
  "A GLY 12 7"             => "GLY A 12 is placed at 7, but the sequence has only 6 residues"
}

test "an unseen link plays no part in the alignment, and its place is empty in every model" {
  expect outcome(declared + chain_of("GLY 11, SER 12"), "A GLY 9 2").contains("equally well")
  expect outcome(declared + models(chain_of("SER 15, LYS 16"), chain_of("MET 11")), "A MET 1 1")
    == "MET A 1 and MET A 11 would both be number 1"
}

fn seqadv(residues: [Str]) -> Text { residues.map(residue => "SEQADV 1ABC {residue}\n").join("") }

test "the others are counted from it, and two neighbors have to agree" {
  input = seqadv(["MET A   -3", "GLY A   -2"]) + declared + chain_of("GLY 1, SER 2, LYS 3")
  counted = "not seen, counted from its neighbors"
  expect outcome(input, "A SER -1 3")
    == "MET -3 1 {counted}; GLY -2 2 {counted}; SER -1 3 placed, not seen; GLY 1 4; SER 2 5; LYS 3 6"
  expect outcome(input, "A MET -3 1") == "line 2 refers to GLY A -2, which can't be found"
}

test "a counted label gives way to it" {
  input = seqadv(["GLY A   14"]) + declared + chain_of("SER 15, LYS 16")
  expect outcome(input, "A GLY 14 2\nA SER 13 3")
    == "GLY 14 2 placed, not seen; SER 13 3 placed, not seen; SER 15 5; LYS 16 6"
}

test "REMARK 465 has to agree, if it identifies the unseen links" {
  seen = declared + chain_of("SER 13, GLY 14, SER 15, LYS 16")
  whole = missing(["MET A    -5", "GLY A    70"]) + seen
  expect outcome(whole, "A GLY 70 2").starts_with("MET -5 1 not seen; GLY 70 2 placed, not seen;")
  expect outcome(whole, "A GLY 12 2") == "GLY A 12 is placed at 2, where REMARK 465 has GLY A 70"
  expect outcome(missing(["GLY A    70"]) + seen, "A GLY 70 2")
    .starts_with("GLY 70 2 placed, not seen;")
}

test "a parent's name doesn't place a modified link, nor make a second one" {
  input = seqres("A", "MET MET GLY") + chain_of("MSE 7, GLY 8")
  expect outcome(input, "A MET 7 2") == "MET A 7 and MSE A 7 would both be number 2"
  expect outcome(input, "A MET 7 1") == "MET A 7 is placed, but could be either of two residues"
}

test "remarks follow an unseen link that's placed, or get a warning" {
  head = "REMARK 999 NEAR MET A 40\nREMARK 500    MET A  40\n"
  rest = declared + chain_of("SER 5, LYS 6")
  renumbered = renumber(head + rest, "A MET 40 1")
  expect renumbered.output.utf8_lossy() == head.replace("A  40", "A   1") + rest
  expect renumbered.warnings == ["remarks may still have old numbers, on line 1"]
}

test "a placed link fills its place, whatever its name, but an unseen one leaves it empty" {
  free = "TER\n" + amino(" MSE A 301", 20, "HETATM")
  expect outcome(declared + chain_of("ALA 11, GLY 12") + free, "A ALA 11 1")
    == "ALA 11 1 placed, the sequence has MET; GLY 12 2"
  seen = declared + chain_of("SER 15, LYS 16") + free
  expect outcome(seen, "A MET 11 1").starts_with("MSE A 301 comes after a TER")
}
