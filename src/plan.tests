import ./reader
import ./samples { amino, atom, chain_of, missing, models, nucleotide, padded, seqres, water }

// Chain A's entries, as in "GLY 52A>3".
fn planned(input: Str) -> Text {
  file = reader.read(input)
  chain = file.chains.get('A') else panic("there's no chain A")
  plan = plan_chain('A', chain, polymer.divide(chain, file.parents), file.parents)
  if plan.entries.is_empty() { return "nothing to do" }
  plan.in_order().map(entry => "{entry.names[0]} {entry.label}>{entry.number else 0}").join(", ")
}

fn problem(input: Str) -> Text {
  _ = planned(input) catch Problem(reason) { return "{reason}" }
  "no problem"
}

const declared = seqres("A", "MET ALA GLY GLY SER LYS")

// --- Alignment ---

test "the author's numbers don't matter" {
  expect planned(declared + chain_of("ALA 52, GLY 52A, /SER -3, LYS 9999"))
    == "ALA 52>2, GLY 52A>3, SER -3>5, LYS 9999>6"
  expect planned(declared + chain_of("ALA 2, /GLY 3, SER 5")) == "ALA 2>2, GLY 3>4, SER 5>5"
  expect planned(declared + chain_of("MET 7, ALA 7")) == "MET 7>1, ALA 7>2"
}

test "a chain that can't be aligned says why" {
  expect problem(chain_of("ALA 1")) == "it has no SEQRES records"
  expect problem(declared.replace(" LYS", "") + chain_of("ALA 1"))
    == "its SEQRES records list 5 residues, and declare another count"
  expect problem(declared + amino(" ALA B   1", 0)) == "none of its sequence has coordinates"
  expect problem(seqres("A", "ALA") + chain_of("ALA 1, ALA 2"))
    == "it has 2 residues, and its sequence only 1"
  expect problem(declared + chain_of("ALA 1, GLY 2, GLY 2")) == "two residues are both GLY A 2"
  expect problem(declared + chain_of("MET 11, TRP 12, GLY 13"))
    == "TRP A 12 aligns with number 2, where the sequence has ALA"
  expect problem(declared + chain_of("GLY 3, /LYS 6"))
    == "it aligns equally well in two ways, with GLY A 3 as number 3 or 4"
}

test "a link that's listed after the chain doesn't take the place of one that wasn't seen" {
  in_order = amino(" ALA A  11", 0) + amino(" GLY A  13", 2) + amino(" SER A  14", 3) + "TER\n"
  expect problem(
    seqres("A", "ALA MET GLY SER LYS MET") + in_order + amino(" MSE A  12", 1, "HETATM")
  ) == "ALA A 11 is bonded to MSE A 12, which isn't the next link in the file"
}

test "the last link of a ring may be bonded to the first, even if some weren't seen" {
  ring = amino(" MET A  11", 0) + amino(" ALA A  12", 1) + amino(" SER A  15", -2)
  expect planned(declared + ring + amino(" LYS A  16", -1))
    == "MET 11>1, ALA 12>2, SER 15>5, LYS 16>6"
  expect problem(declared + chain_of("MET 11, ALA 12") + amino(" SER A  15", 0))
    == "SER A 15 is bonded to MET A 11, which isn't the next link in the file"
}

test "a link that lacks the atoms of a bond isn't taken to be bonded" {
  before = amino(" MET A  11", 0) + atom("N", " ALA A  12", 3.8)
  after = amino(" GLY A  15", 4) + amino(" SER A  16", 5)
  expect problem(seqres("A", "MET ALA GLY SER GLY SER") + before + after)
    == "it aligns equally well in two ways, with SER A 16 as number 4 or 6"
}

test "another chain's MODRES doesn't take away a residue's own parent" {
  parents = "MODRES 1ABC PCA A   11  GLN\nMODRES 1ABC PCA B   11  GLU\n"
  seen = amino(" PCA A  11", 0, "HETATM") + amino(" GLY A  12", 1)
  expect planned(parents + seqres("A", "GLN GLY") + seen) == "PCA 11>1, GLY 12>2"
  expect problem(parents + seqres("A", "GLN GLY GLU GLY") + seen).contains("equally well")
}

// --- Alternative compounds ---

test "alternative compounds share a number, whichever of them is declared" {
  expect planned(declared + amino("APRO A   9", 0) + amino("BSER A   9", 0)) == "PRO 9>5"
}

test "a second compound shares its number, even if it's listed in a later block" {
  first = amino(" MET A  11", 0) + amino("ASER A  12", 1) + amino("AGLY A  13", 2)
  second = amino("BPRO A  12", 1) + amino("BGLY A  13", 2)
  expect planned(seqres("A", "MET SER GLY LYS PRO") + first + second)
    == "MET 11>1, SER 12>2, GLY 13>3"
}

test "a water with two positions isn't a second compound of the link with its label" {
  serine = amino("ASER A   2", 0) + amino("BSER A   2", 0) + each("", "TER\n")
  waters = atom("O", "AHOH A   2", 50.0, "HETATM") + atom("O", "BHOH A   2", 51.0, "HETATM")
  expect planned(declared + serine + waters) == "SER 2>5, HOH 2>7"
}

test "alternative compounds aren't split between two links of another model" {
  first = chain_of("MET 7, ALA 7")
  second = amino("AMET A   7", 0) + amino("BALA A   7", 0)
  expect problem(declared + models(first, second))
    == "it aligns equally well in two ways, with MET A 7 as number 1 or 2"
}

// --- Models ---

test "models share one numbering" {
  expect planned(declared + models(chain_of("GLY 11"), chain_of("ALA 10, GLY 11")))
    == "ALA 10>2, GLY 11>3"
  expect planned(declared + models(chain_of("MET 9, ALA 10"), chain_of("ALA 10, GLY 11")))
    == "MET 9>1, ALA 10>2, GLY 11>3"
  expect problem(declared + models(chain_of("ALA 10, GLY 11"), chain_of("GLY 11, SER 12")))
    == "its models disagree about GLY A 11"
  expect problem(declared + models(chain_of("ALA 10"), chain_of("ALA 20")))
    == "its models disagree about ALA A 20"
}

test "links that are bonded in any one model aren't given a gap" {
  expect problem(declared + models(chain_of("MET 9, ALA 10, /SER 13"), chain_of("ALA 10, SER 13")))
    == "ALA A 10 is bonded to SER A 13, but they align with numbers 2 and 5"
  expect problem(declared + models(chain_of("MET 9, ALA 10"), chain_of("ALA 10, MET 9")))
    == "ALA A 10 is bonded to MET A 9, but they align with numbers 2 and 1"
}

test "a residue that's bonded in only one model is a link in both" {
  model = "MODEL\n" + chain_of("SER 1")
  bonded = model + amino(" LYS A   2", 2, "HETATM")
  expect planned(declared + bonded + model + amino(" LYS A   2", 9, "HETATM")) == "SER 1>5, LYS 2>6"
}

test "a ligand has the same number in every model" {
  model = "MODEL\n" + chain_of("ALA 1") + water("A   2") + "ENDMDL\n"
  expect planned(declared + model + model) == "ALA 1>2, HOH 2>7"
}

// --- Ligands ---

test "a ligand moves only if the sequence needs its number" {
  waters = ["0", "1", "6", "7", "9"].map(number => water("A   {number}")).join("")
  expect planned(declared + chain_of("ALA 1") + waters + water("A   6A"))
    == "ALA 1>2, HOH 1>8, HOH 6>10, HOH 6A>11"
  expect planned(waters) == "nothing to do"
}

test "a ligand never gets a fifth digit" {
  var input = declared + chain_of("ALA 1") + water("A   2")
  for number in 7..9999 { input.add(water("A{padded(number)}")) }
  expect planned(input) == "ALA 1>2, HOH 2>9999"
  expect problem(input + water("A9999"))
    == "HOH A 2 has to move, and no number that fits its columns is free"
}

test "a free amino acid doesn't take the number of a modified link" {
  expect problem(declared + chain_of("MSE 7, ALA 8") + amino(" MET A   7", 20, "HETATM"))
    == "line 8 refers to MET A 7, which could be either of two residues"
}

// --- Modified residues after a TER ---

test "a modified nucleotide that continues the backbone isn't moved out of the sequence" {
  rest = nucleotide("   A A   1", 0)
    + nucleotide("   C A   2", 1)
    + "TER\n"
    + nucleotide(" PSU A   3", 2, "HETATM")
  expect planned(seqres("A", "A C PSU") + rest) == "A 1>1, C 2>2, PSU 3>3"
  expect problem(seqres("A", "A C U") + rest)
    == "PSU A 3 aligns with number 3, where the sequence has U"
}

test "a modified residue after the TER is a link, in a model with only alpha carbons" {
  trace = atom("CA", " ALA A  10", 0.0) + "TER\n" + atom("CA", " MSE A  11", 3.8, "HETATM")
  expect planned(seqres("A", "ALA MET") + trace) == "ALA 10>1, MSE 11>2"
}

const free_mse = "TER\n" + amino(" MSE A 301", 20, "HETATM")

const needs_decision =
  "MSE A 301 comes after a TER, and isn't shown to be bonded to the link before "
    + "it; a ligand belongs in HETATM records, but even there this one may be a link, so it needs a "
    + "decision"

test "a place is empty if no model has a link there, even if REMARK 465 lists it" {
  expect problem(each("", missing(["MET A     9"])) + declared + chain_of("ALA 10") + free_mse)
    == needs_decision
  (whole, short) = (chain_of("MET 9, ALA 10") + free_mse, chain_of("ALA 10") + free_mse)
  expect planned("{declared}MODEL\n{whole}MODEL\n{short}") == "MET 9>1, ALA 10>2"
  expect problem("{seqres("A", "MET ALA MET")}MODEL\n{whole}MODEL\n{whole}") == needs_decision
}

test "once a stretch after a TER has filled a place, the next such residue is a ligand" {
  stretch = amino(" MSE A  12", 5, "HETATM") + amino(" DLY A  13", 6, "HETATM")
  expect planned(seqres("A", "ALA GLY MET DLY") + chain_of("ALA 10") + "TER\n" + stretch + free_mse)
    == "ALA 10>1, MSE 12>3, DLY 13>4"
}

test "a link with two compounds fills just one place" {
  both = amino("AMET A  11", 1) + amino("BSER A  11", 1)
  sequence = seqres("A", "MET ALA SER")
  expect problem(sequence + amino(" ALA A  10", 0) + both + free_mse)
    == "MSE A 301 isn't among the links, but fits number 1, which is empty"
  expect planned(sequence + both + amino(" ALA A  12", 2) + free_mse) == "MET 11>1, ALA 12>2"
}

// --- References ---

test "a reference that doesn't mean exactly one residue stops the chain" {
  expect problem(declared + "SSBOND   1 CYS A    1    CYS B    1\n" + chain_of("ALA 1"))
    == "line 2 refers to CYS A 1, which can't be found"
  expect problem(declared + "DBREF  1ABC A    7     7\n" + chain_of("MET 7, ALA 7"))
    == "line 2 refers to residue A 7, which could be either of two residues"
}

test "a database range means links, even where a water has the same number" {
  expect planned(declared + "DBREF  1ABC A    1     1\n" + chain_of("ALA 1") + water("A   1"))
    == "ALA 1>2, HOH 1>7"
}

// --- Links that weren't seen ---

fn range(first: Str, last: Str) -> Text {
  "DBREF  1ABC A {first.pad_start(4)}  {last.pad_start(4)}\n"
}

test "a link that wasn't seen is counted from its neighbors" {
  expect planned(declared + range("20", "25") + chain_of("ALA 21, GLY 22"))
    == "MET 20>1, ALA 21>2, GLY 22>3, LYS 25>6"
  expect planned(declared + range("1", "2") + chain_of("ALA -1, /SER 2"))
    == "ALA -1>2, GLY 1>4, SER 2>5"
}

test "a count may reach zero, and start from it" {
  expect planned(declared + range("0", "") + chain_of("ALA 1")) == "MET 0>1, ALA 1>2"
  expect planned(declared + range("-1", "") + chain_of("ALA 0")) == "MET -1>1, ALA 0>2"
}

test "a count that's in doubt isn't used" {
  cant_find = "line 2 refers to residue A -1, which can't be found"
  expect problem(declared + range("-1", "") + chain_of("ALA -2, /SER 2")) == cant_find
  expect problem(declared + range("-1", "") + chain_of("SER 2")) == cant_find
  expect problem(declared + range("-1", "") + chain_of("SER -2A")) == cant_find
  expect problem(declared + range("-1", "") + chain_of("LYS -2")) == cant_find
  expect problem(declared + "SEQADV 1ABC HIS A   20\n" + chain_of("ALA 21"))
    == "line 2 refers to HIS A 20, which can't be found"
}

test "REMARK 465 says what the links that weren't seen are called" {
  listed = missing(["MET A    -7", "GLY A    52A", "LYS A   900"])
  expect planned(listed + declared + chain_of("ALA 1, GLY 52, /SER 53"))
    == "MET -7>1, ALA 1>2, GLY 52>3, GLY 52A>4, SER 53>5, LYS 900>6"
}

test "a list of missing links that doesn't match the gaps isn't trusted" {
  seen = declared + chain_of("ALA 11, GLY 12, GLY 13, SER 14")
  expect planned(missing(["LYS A    15"]) + seen).ends_with("LYS 15>6")
  for rows in [["MET A     1", "TRP A    15"], ["MET A     1", "MET A     1"]] {
    expect problem(missing(rows) + seen) == "line 1 refers to MET A 1, which can't be found"
  }

  expect problem(missing(["MET A     1", "LYS A    15", "LYS A    16"]) + seen)
    == "line 1 refers to MET A 1, which can't be found"
}

test "a link that only one model lacks may be listed as missing" {
  listed = missing(["MET A    -5", "ALA A    10", "LYS A    90"])
  rest = "GLY 11, GLY 12, SER 13"
  expect planned(listed + declared + models(chain_of(rest), chain_of("ALA 10, {rest}")))
    .starts_with("MET -5>1, ALA 10>2")
}

test "a missing link isn't mistaken for a ligand or a link with the same label" {
  listed = missing(["MET A     1"]) + seqres("A", "MET ALA")
  expect problem(listed + chain_of("ALA 11") + amino(" MET A   1", 20, "HETATM"))
    == "line 1 refers to MET A 1, which could be either of two residues"
  expect problem(range("1", "") + listed + chain_of("ALA 1"))
    == "line 1 refers to residue A 1, which could be either of two residues"
}

test "a counted label gives way to a seen link, and to a ligand that's named" {
  expect planned(declared + range("20", "") + chain_of("ALA 21, GLY 20")) == "ALA 21>2, GLY 20>3"
  expect planned(declared + chain_of("ALA 2") + amino(" MET A   1", 20, "HETATM"))
    == "ALA 2>2, MET 1>7"
}

test "a record about a counted link doesn't follow a free amino acid with its label" {
  record = each("SEQADV 1ABC MET A    1\n", missing(["MET A     1"]))
  expect problem(record + declared + chain_of("ALA 2") + amino(" MET A   1", 20, "HETATM"))
    == "line 1 refers to MET A 1, which could be either of two residues"
}
