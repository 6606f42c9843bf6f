// These tests run the real main on a simulated machine.
import server/scenarios { CommandResult, check_all_or_nothing, read_file, run_command, write_file }
import ./samples { amino, atom, backbone, chain_of, chromophore, padded, selecting, seqres }

const header = seqres("A", "MET ALA GLY SER") + seqres("B", "GLY GLY")
const two_chains = header + chain_of("ALA 52, GLY 52A") + chain_of("GLY 8, GLY 9", "B")

fn with_input(input: Str, scene: fn()) {
  scenarios.run(main, autostart: false, files: [("in", input)], scene)
}

const chain_a_table = """
  chain  residue  old  new  note
  A      ALA       52    2
  A      GLY      52A    3

  """

fn refusal(exit_code: Int, message: Str) -> CommandResult {
  CommandResult { exit_code, stderr: "renumber: {message}\n" }
}

// Runs the command on a file, with any decisions, and expects this result and this saved file.
// `saved` is none if nothing may be saved.
fn expect_run(input: Str, ran: CommandResult, saved: Text?, placing: Str = "") {
  with_input(input, () => {
    if placing != "" { write_file("place", placing) }
    command: Str = if placing == "" { "in --out out" } else { "in --place place --out out" }
    expect run_command(command) == ran
    expect read_file("out") == saved
  })
}

const seven_declared = "SEQRES   1 A    7  MET LYS CYS ALA GLY GLU HIS\n"
const b_declared = "SEQRES   1 B    3  GLY TRP PRO\n"

const four_seen = """
  ATOM      1  CA  MET A  21       0.000   0.000   0.000  1.00 20.00           C
  ATOM      2  CA  LYS A  22       3.800   0.000   0.000  1.00 20.00           C
  ATOM      3  CA  CYS A  23       7.600   0.000   0.000  1.00 20.00           C
  ATOM      4  CA  ALA A  24      11.400   0.000   0.000  1.00 20.00           C

  """

const a_ter = "TER       5      ALA A  24\n"

const b_seen = """
  ATOM      7  CA  TRP B   8       0.000  30.000   0.000  1.00 20.00           C
  ATOM      8  CA  PRO B   9       3.800  30.000   0.000  1.00 20.00           C
  TER       9      PRO B   9
  END

  """

const heading = "chain  residue  old  new  note\n"
const b_rows = "B      TRP        8    2\nB      PRO        9    3\n"

const four_rows = """
  A      MET       21    1
  A      LYS       22    2
  A      CYS       23    3
  A      ALA       24    4

  """

// Chain A's residues from 21 on become 1 and on.
fn with_new_a(text: Str) -> Text { text.replace(" A  2", " A   ") }

fn with_new_b(text: Str) -> Text { text.replace("B   8", "B   2").replace("B   9", "B   3") }

// Alpha carbons 3.8 Å apart, for residues such as "MET A  21 ". An empty one leaves a gap.
fn trace_of(residues: [Str], y: F64 = 0.0) -> Text {
  var text = ""
  for i, residue in residues {
    if residue.is_empty() { continue }
    place = [3.8 * F64(i), y, 0.0].map(along => along.to_fixed(3).pad_start(8)).join("")
    text.add("ATOM      1  CA  {residue.pad_end(10)}   {place}  1.00 20.00           C\n")
  }

  text
}

fn with_two_alanines(labels: [Str]) -> Text {
  names = ["MET", "CYS", "ALA", "SER", "TRP", "ALA", "HIS"]
  residues = List.filled_by(names.size, i => "{names[i]} A  {labels[i]}")
  "SEQRES   1 A    7  MET CYS LYS SER TRP ARG HIS\n{trace_of(residues)}TER\nEND\n"
}

const two_alanines = with_two_alanines(["21", "22", "23", "24", "25", "25A", "26"])

fn with_caps(labels: [Int], chain: Str) -> Text {
  atom("C", " ACE {chain}   {labels[0]}", -1.33, "HETATM")
    + amino(" LYS {chain}   {labels[1]}", 0)
    + amino(" VAL {chain}   {labels[2]}", 1)
    + atom("N", " NH2 {chain}   {labels[3]}", 7.6, "HETATM")
    + "TER\n"
}

// --- The command and its files ---

const example: [u8] = embed "../examples/small.pdb"
const example_decisions: [u8] = embed "../examples/small.place"

test "the README's example" with scenarios {
  with_input("", () => {
    write_file("in", example)
    ran = run_command("in -o out")
    expect ran.exit_code == 1 and ran.stderr.contains("PRO B 11 as number 2 or 4")
    expect ran.stdout == """
      chain  residue  old  new  note
      A      MET       -1    1  not seen
      A      CYS       51    2
      A      ALA       52    3
      A      SER      52A    4
      A      GLY       53    5  not seen
      A      GLY       54    6
      A      CYS       55    7
      A      HOH        1    8  not in the sequence

      """

    write_file("place", example_decisions)
    stdout = ran.stdout + "B      GLY       10    3  placed\nB      PRO       11    4\n"
    expect run_command("in --place place -o out") == CommandResult { stdout }
  })
}

test "saves the new file and prints the table" with scenarios {
  with_input(two_chains, () => {
    stdout = chain_a_table + "B      GLY        8    1\nB      GLY        9    2\n"
    expect run_command("in") == CommandResult { stdout }
    expect run_command("in -o out") == CommandResult { stdout }
    expect read_file("out") == header + chain_of("ALA 2, GLY 3") + chain_of("GLY 1, GLY 2", "B")
    expect read_file("in") == two_chains
  })
}

test "nothing is saved when the input or the command line is wrong" with scenarios {
  with_input(two_chains, () => {
    write_file("empty", "")
    expect run_command("empty -o out") == refusal(2, "there are no ATOM or HETATM records")
    write_file("cut", two_chains[..two_chains.size - 30])
    expect run_command("cut -o out")
      == refusal(2, "line 14: expected three coordinates in columns 31-54")
    expect run_command("x -o out") == refusal(2, `"x": no such file or folder`)
    expect run_command("in -o ./in") == refusal(2, "--out names the input file")
    expect run_command("in -o x/out") == refusal(3, `"x/out": no such file or folder`)
    expect run_command("-o out").exit_code == 2
    expect read_file("out") is none and read_file("in") == two_chains
  })
}

test "whatever fails, the output is the old file or the whole new one" with scenarios {
  with_input(two_chains, () => {
    write_file("out", "an earlier result")
    check_all_or_nothing("in -o out")
  })
}

test "a residue number with five digits refuses the whole file" with scenarios {
  input = """
    SEQRES   1 A    2  MET LYS
    ATOM      1  CA  MET A9999       0.000   0.000   0.000
    ATOM      2  CA  LYS A10000      3.800   0.000   0.000
    TER
    END

    """
  message = "line 3: expected a residue number in columns 23-26, and then a blank or a letter"
  expect_run(input, refusal(2, message), none)
}

// --- Alignment ---

test "a chain that aligns in two ways is reported and left unchanged" with scenarios {
  with_input(header + chain_of("ALA 52, GLY 52A") + chain_of("GLY 8", "B"), () => {
    stderr = "renumber: chain B is left unchanged: it aligns equally well in two ways, "
      + "with GLY B 8 as number 1 or 2\n"
    expect run_command("in -o out") == CommandResult { exit_code: 1, stdout: chain_a_table, stderr }
    expect read_file("out") == header + chain_of("ALA 2, GLY 3") + chain_of("GLY 8", "B")
  })
}

test "a gap between bonded residues stops the chain" with scenarios {
  with_input(seqres("A", "MET ALA GLY") + chain_of("MET 1, GLY 2"), () => {
    ran = run_command("in")
    expect ran.exit_code == 1
    expect ran.stderr
      == "renumber: chain A is left unchanged: MET A 1 is bonded to GLY A 2, "
        + "but they align with numbers 1 and 3\n"
  })
}

test "a residue that would jump away from the one it's bonded to stops its chain" with scenarios {
  input = "SEQRES   1 A    7  MET CYS SER LYS GLY ALA HIS\n"
    + b_declared
    + four_seen.replace("CYS", "SER").replace("LYS", "CYS")
    + a_ter
    + b_seen
  stderr = "renumber: chain A is left unchanged: SER A 23 is bonded to ALA A 24, "
    + "but they align with numbers 3 and 6\n"
  ran = CommandResult { exit_code: 1, stdout: heading + b_rows, stderr }
  expect_run(input, ran, with_new_b(input))
}

test "a break with no gap gets only a warning" with scenarios {
  input = seven_declared
    + four_seen.replace("7.600", "8.600").replace("11.400", "12.400")
    + a_ter
    + "END\n"
  stderr = "renumber: warning: the backbone's breaks and the sequence's gaps differ "
    + "in 1 place, first before CYS A 23\n"
  expect_run(input, CommandResult { stdout: heading + four_rows, stderr }, with_new_a(input))
}

test "a report gives every wrong name" with scenarios {
  stderr = "renumber: chain A is left unchanged: "
    + "ALA A 23 aligns with number 3, where the sequence has LYS; "
    + "ALA A 25A aligns with number 6, where the sequence has ARG\n"
  expect_run(two_alanines, CommandResult { exit_code: 1, stdout: heading, stderr }, two_alanines)
}

test "two models get one numbering, and a second run changes nothing" with scenarios {
  input = """
    REMARK 465     MET A    -1
    REMARK 465     GLY A    90
    SEQRES   1 A    6  MET CYS SER LYS CYS GLY
    MODRES 1ABC SEP A   12  SER
    SSBOND   1 CYS A   11    CYS A   14
    MODEL        1
    ATOM      1  CA  CYS A  11       3.800   0.000   0.000
    HETATM    2  CA  SEP A  12       7.600   0.000   0.000
    ATOM      3  CA  LYS A  13      11.400   0.000   0.000
    TER
    HETATM    4  O   HOH A   3       0.000  20.000   0.000
    ENDMDL
    MODEL        2
    HETATM    5  CA  SEP A  12       7.600   0.000   0.000
    ATOM      6  CA  LYS A  13      11.400   0.000   0.000
    ATOM      7  CA  CYS A  14      15.200   0.000   0.000
    TER
    HETATM    8  O   HOH A   3       0.000  20.000   0.000
    ENDMDL
    END

    """
  stdout = heading + """
    A      MET       -1    1  not seen
    A      CYS       11    2
    A      SEP       12    3
    A      LYS       13    4
    A      CYS       14    5
    A      GLY       90    6  not seen
    A      HOH        3    7  not in the sequence

    """
  saved = input
    .replace("HOH A   3", "HOH A   7")
    .replace("A    -1", "A     1")
    .replace("A    90", "A     6")
    .replace("A   11", "A    2")
    .replace("A   12", "A    3")
    .replace("A   14", "A    5")
    .replace("A  11", "A   2")
    .replace("A  12", "A   3")
    .replace("A  13", "A   4")
    .replace("A  14", "A   5")
  expect_run(input, CommandResult { stdout }, saved)

  second_table = heading + """
    A      MET        1    1  not seen
    A      CYS        2    2
    A      SEP        3    3
    A      LYS        4    4
    A      CYS        5    5
    A      GLY        6    6  not seen

    """
  expect_run(saved, CommandResult { stdout: second_table }, saved)
}

test "a strand of DNA in the blank chain is renumbered, and keeps its CR LF" with scenarios {
  lines = """
    SEQRES   1      5   DG  DA  DT  DT  DC
    ATOM      1  P    DA    -1       0.000   0.000   0.000
    ATOM      2  P    DT     0       6.500   0.000   0.000
    ATOM      3  P    DC     2      19.500   0.000   0.000
    TER
    END

    """
  input = lines.replace("\n", "\r\n")
  stdout = heading + """
    _      DA        -1    2
    _      DT         0    3
    _      DC         2    5

    """
  saved = input
    .replace("DA    -1", "DA     2")
    .replace("DT     0", "DT     3")
    .replace("DC     2", "DC     5")
  expect_run(input, CommandResult { stdout }, saved)
}

// --- Alternative positions ---

test "a residue's alternatives share its number, though its backbone has no letter" with scenarios {
  (oxidized, plain) = (atom("SG", "ACSO A   3", 3.0, "HETATM"), atom("SG", "BCYS A   3", 4.6))
  input = seqres("A", "MET CYS LYS")
    + atom("CA", " MET A   2", 0.0)
    + atom("CA", " CYS A   3", 3.8)
    + each(oxidized + plain, plain + oxidized)
    + "{atom("CA", " LYS A   4", 7.6)}TER\nEND\n"
  stdout = heading + """
    A      MET        2    1
    A      CYS        3    2
    A      LYS        4    3

    """
  saved = input.replace("A   2", "A   1").replace("A   3", "A   2").replace("A   4", "A   3")
  expect_run(input, CommandResult { stdout }, saved)
}

test "alternatives may come in blocks, and a water after the TER isn't one" with scenarios {
  input = """
    SEQRES   1 A    3  MET SER GLY
    ATOM      1  CA  MET A   2       0.000   0.000   0.000
    ATOM      2  CA ASER A   3       3.800   0.000   0.000
    ATOM      3  CA AGLY A   4       7.600   0.000   0.000
    ATOM      4  CA BPRO A   3       3.800   0.300   0.000
    ATOM      5  CA BGLY A   4       7.600   0.300   0.000
    TER
    HETATM    6  O  CHOH A   3       0.000  20.000   0.000
    END

    """
  stdout = heading + """
    A      MET        2    1
    A      SER        3    2
    A      GLY        4    3
    A      HOH        3    4  not in the sequence

    """
  saved = input
    .replace("A   2", "A   1")
    .replace("A   3", "A   2")
    .replace("A   4", "A   3")
    .replace("HOH A   2", "HOH A   4")
  expect_run(input, CommandResult { stdout }, saved)
}

// --- Links and ligands ---

test "a free amino acid in ATOM records after the TER stops its chain" with scenarios {
  free = "ATOM      6  CA  GLU A 301       5.000  12.000   0.000  1.00 20.00           C\n"
  input = seven_declared + b_declared + four_seen + a_ter + free + b_seen
  stderr = "renumber: chain A is left unchanged: GLU A 301 comes after a TER, and isn't shown to "
    + "be bonded to the link before it; a ligand belongs in HETATM records\n"
  ran = CommandResult { exit_code: 1, stdout: heading + b_rows, stderr }
  expect_run(input, ran, with_new_b(input))
}

test "so does a lone link after another chain's TER" with scenarios {
  input = """
    SEQRES   1 A    4  MET LYS VAL PHE
    SEQRES   1 B    2  GLY ALA
    ATOM      1  CA  MET A  11       0.000   0.000   0.000
    ATOM      2  CA  LYS A  12       3.800   0.000   0.000
    ATOM      3  CA  GLY B   8       0.000   0.000  30.000
    ATOM      4  CA  ALA B   9       3.800   0.000  30.000
    TER
    ATOM      5  CA  PHE A  14      11.400   0.000   0.000
    END

    """
  stdout = heading + """
    B      GLY        8    1
    B      ALA        9    2

    """
  stderr = "renumber: chain A is left unchanged: PHE A 14 comes after a TER, and isn't shown to "
    + "be bonded to the link before it; a ligand belongs in HETATM records\n"
  saved = input.replace("B   8", "B   1").replace("B   9", "B   2")
  expect_run(input, CommandResult { exit_code: 1, stdout, stderr }, saved)
}

const glutamate = "ATOM      6  CA  GLU A  26      18.000   0.000   0.000  1.00 20.00           C\n"
const glutamate_row = "A      GLU       26    6\n"

test "a bonded stretch after a TER is numbered" with scenarios {
  histidine = "ATOM      7  CA  HIS A  27      21.800   0.000   0.000  1.00 20.00           C\n"
  input =
    seven_declared + four_seen + a_ter + glutamate + histidine + "TER       8      HIS A  27\nEND\n"
  stdout = heading + four_rows + glutamate_row + "A      HIS       27    7\n"
  expect_run(input, CommandResult { stdout }, with_new_a(input))
}

test "a lone link before the TER is numbered" with scenarios {
  input = seven_declared + four_seen + glutamate + "TER       6      GLU A  26\nEND\n"
  stdout = heading + four_rows + glutamate_row
  expect_run(input, CommandResult { stdout }, with_new_a(input))
}

test "a declared chromophore that's listed after the TER stops its chain" with scenarios {
  input = seqres("A", "PHE CRO VAL")
    + amino(" PHE A   1", 0)
    + amino(" VAL A   3", 2)
    + "TER\n{chromophore(" CRO A   2", 1)}END\n"
  stderr = "renumber: chain A is left unchanged: CRO A 2 comes after a TER, and isn't shown to be "
    + "bonded to the link before it; a ligand belongs in HETATM records, but even there this one "
    + "may be a link, so it needs a decision\n"
  expect_run(input, CommandResult { exit_code: 1, stdout: heading, stderr }, input)
}

test "a D-peptide with a TER at its break keeps its numbers, and a spare MSE is a ligand"
    with scenarios {
  input = seqres("A", "DAL DLY DVA DSN DLE")
    + seqres("B", "MSE LYS")
    + amino(" DAL A   1", 0, "HETATM")
    + amino(" DLY A   2", 1, "HETATM")
    + "TER\n"
    + amino(" DSN A   4", 3, "HETATM")
    + amino(" DLE A   5", 4, "HETATM")
    + "TER\n"
    + amino(" MSE B  43", 0, "HETATM")
    + amino(" LYS B  44", 1)
    + "TER\n{amino(" MSE B 301", 10, "HETATM")}END\n"
  stdout = heading + """
    A      DAL        1    1
    A      DLY        2    2
    A      DSN        4    4
    A      DLE        5    5
    B      MSE       43    1
    B      LYS       44    2

    """
  saved = input.replace("B  43", "B   1").replace("B  44", "B   2")
  expect_run(input, CommandResult { stdout }, saved)
}

test "an undeclared part of the backbone stops its chain, and a bound ion doesn't" with scenarios {
  input = seqres("A", "PHE SER TYR GLY VAL")
    + seqres("B", "PHE SER TYR GLY VAL")
    + seqres("C", "LYS VAL")
    + seqres("D", "ASP ALA")
    + amino(" PHE A   1", 0)
    + backbone(["N", "CA1", "C"], " CRO A   3", 1, "HETATM")
    + "{amino(" VAL A   5", 2)}TER\n"
    + amino(" PHE B   1", 0)
    + chromophore(" CRO B   3", 1)
    + "{amino(" VAL B   5", 2)}TER\n"
    + with_caps([1, 2, 3, 4], "C")
    + amino(" ASP D  43", 0)
    + amino(" ALA D  44", 1)
    + "TER\n{atom("CU", "  CU D 301", -1.9, "HETATM")}END\n"
  rows = "D      ASP       43    1\nD      ALA       44    2\n"
  saved = input.replace("D  43", "D   1").replace("D  44", "D   2")
  stderr = """
    renumber: chain A is left unchanged: CRO A 3 aligns with number 2, where the sequence has SER
    renumber: chain B is left unchanged: CRO B 3 aligns with number 2, where the sequence has SER
    renumber: chain C is left unchanged: it has 4 residues, and its sequence only 2

    """
  expect_run(input, CommandResult { exit_code: 1, stdout: heading + rows, stderr }, saved)
}

test "a ligand that could end the chain after a gap is warned of" with scenarios {
  input = seqres("A", "MET LYS VAL CYS")
    + amino(" MET A  43", 0)
    + amino(" LYS A  44", 1)
    + "{amino(" CSO A  46", 3, "HETATM")}TER\nEND\n"
  stdout = heading + "A      MET       43    1\nA      LYS       44    2\n"
  stderr = "renumber: warning: CSO A 46 is taken for a ligand, but has N, CA and C, and no TER "
    + "separates it from its chain's links\n"
  saved = input.replace("A  43", "A   1").replace("A  44", "A   2")
  expect_run(input, CommandResult { stdout, stderr }, saved)
}

// --- Records ---

test "a DBREF to the entry itself gets new numbers in both ranges" with scenarios {
  before = """
    DBREF  1ABC A   21    24  PDB    1ABC     1ABC            21     24
    DBREF  1ABC B    8     9  PDB    2XYZ     2XYZ             8      9

    """
  after = """
    DBREF  1ABC A    1     4  PDB    1ABC     1ABC             1      4
    DBREF  1ABC B    2     3  PDB    2XYZ     2XYZ             8      9

    """
  rest = "SEQRES   1 A    4  MET LYS CYS ALA\n" + b_declared + four_seen + a_ter + b_seen
  ran = CommandResult { stdout: heading + four_rows + b_rows }
  expect_run(before + rest, ran, after + with_new_a(with_new_b(rest)))
}

test "a record that lacks its chain's identifier is kept, with a warning" with scenarios {
  helix = "HELIX    1   1 MET     21  ALA     24  1                                   4\n"
  seen = four_seen + a_ter + "END\n"
  stderr =
    "renumber: warning: records refer to a chain that has no atoms and no SEQRES, on line 2\n"
  ran = CommandResult { stdout: heading + four_rows, stderr }
  expect_run(seven_declared + helix + seen, ran, seven_declared + helix + with_new_a(seen))
}

test "a record with no chain identifier gets a warning, though the waters have none"
    with scenarios {
  head = """
    SEQRES   1 A    4  MET CYS SER ALA
    HELIX    1   1 MET     21  ALA     24  1                                   4

    """
  seen = trace_of(["MET A  21", "CYS A  22", "SER A  23", "ALA A  24"])
    + "TER\nHETATM    5  O   HOH   101       0.000  20.000   0.000  1.00 20.00           O\nEND\n"
  stdout = heading + four_rows.replace("CYS", "SER").replace("LYS", "CYS")
  stderr = "renumber: warning: records refer to a chain that has no atoms and no SEQRES, or to a "
    + "residue that's missing from a chain of only ligands and waters, on line 2\n"
  expect_run(head + seen, CommandResult { stdout, stderr }, head + with_new_a(seen))
}

// --- Remarks, selections and ranges ---

test "remarks are updated where they have columns, and get a warning elsewhere" with scenarios {
  in_prose = """
    REMARK   3    SELECTION: CHAIN A AND RESSEQ 52:53
    REMARK 999 NEAR ALA A 52
    REMARK 999 NEAR GLY B 1 AND FOR A  100 DAYS
    REMARK 500    TRP A  77

    """
  seen = chain_of("GLY 1, GLY 2", "B")
  before = "REMARK   3    RESIDUE RANGE :   A    52        A    53\nREMARK 470     GLY A  53    O\n"
  after = "REMARK   3    RESIDUE RANGE :   A     2        A     3\nREMARK 470     GLY A   3    O\n"
  with_input(in_prose + before + header + chain_of("ALA 52, GLY 53") + seen, () => {
    expect run_command("in -o out").stderr
      == "renumber: warning: remarks may still have old numbers, on lines 1, 2, 4\n"
    expect read_file("out") == in_prose + after + header + chain_of("ALA 2, GLY 3") + seen
    expect run_command("out").stderr == ""
  })
}

fn selection_lines(selections: [Str]) -> Text {
  selections.map(selection => "{selecting}{selection}\n").join("")
}

fn stale_warning(lines: Str) -> Text {
  "renumber: warning: remarks may still have old numbers, on {lines}\n"
}

const seven_names: List<Text> = ["MET", "LYS", "VAL", "PHE", "GLY", "ARG", "CYS"]

// Chain A, numbered from `first`. That many links at its start weren't seen.
fn seven_from(first: Int, unseen: Int = 0) -> Text {
  residues = List.filled_by(7, i => "{seven_names[i]} A{padded(first + i)}")
  seqres("A", seven_names.join(" ")) + trace_of(residues[unseen..]) + "TER\n"
}

const seven_rows = """
  A      MET       43    1
  A      LYS       44    2
  A      VAL       45    3
  A      PHE       46    4
  A      GLY       47    5
  A      ARG       48    6
  A      CYS       49    7

  """

const buster = `{ A|43 - A|49 }`

test "plain selections get their new numbers, and no warning" with scenarios {
  before =
    selection_lines(["CHAIN A AND RESID 43:45", "CHAIN 'A' AND (RESID 46 THROUGH 49 )", buster])
  after =
    selection_lines(["CHAIN A AND RESID  1: 3", "CHAIN 'A' AND (RESID  4 THROUGH  7 )", buster])
  ran = CommandResult { stdout: heading + seven_rows, stderr: stale_warning("line 3") }
  expect_run(before + seven_from(43), ran, after + seven_from(1))
}

test "a selection's new number takes blanks before it, and its letter becomes one" with scenarios {
  other = "chain 'A' and resid 6:7 and name CA"
  declared = seqres("A", "MET GLY SER HIS HIS HIS HIS HIS HIS LYS VAL PHE")
  input = selection_lines(["chain 'A' and (resid    6  through    7A)", other])
    + declared
    + trace_of(["LYS A   6", "VAL A   7", "PHE A   7A"])
  saved = selection_lines(["chain 'A' and (resid   10  through   12 )", other])
    + declared
    + trace_of(["LYS A  10", "VAL A  11", "PHE A  12"])
  stdout =
    heading + "A      LYS        6   10\nA      VAL        7   11\nA      PHE       7A   12\n"
  expect_run(input, CommandResult { stdout, stderr: stale_warning("line 2") }, saved)
}

test "a selection's unseen end gets its row" with scenarios {
  stdout = heading + seven_rows.replace("43    1", "43    1  not seen, counted from its neighbors")
  expect_run(
    selection_lines(["(CHAIN A AND RESID 43:49)"]) + seven_from(43, unseen: 1),
    CommandResult { stdout },
    selection_lines(["(CHAIN A AND RESID  1: 7)"]) + seven_from(1, unseen: 1),
  )
}

test "a selection with an unknown end or two ranges stays, with the warning" with scenarios {
  (unknown, two) = ("CHAIN A AND RESID 46:999", "CHAIN A AND (RESID 43:44 OR RESID 48:49)")
  expect_run(
    selection_lines([unknown, "CHAIN A AND RESID 43:45", two]) + seven_from(43),
    CommandResult { stdout: heading + seven_rows, stderr: stale_warning("lines 1, 3") },
    selection_lines([unknown, "CHAIN A AND RESID  1: 3", two]) + seven_from(1),
  )
}

test "a selection with numbers is warned of, whatever its words" with scenarios {
  head = selection_lines(["ALL", "CHAIN A AND RESIDUES 43:44", "A43-A44"])
    + `REMARK   3    SET : { A| 43 - A| 44 }`
    + "\n{seqres("A", "MET LYS")}"
  stdout = heading + "A      MET       43    1\nA      LYS       44    2\n"
  expect_run(
    head + chain_of("MET 43, LYS 44"),
    CommandResult { stdout, stderr: stale_warning("lines 2, 3, 4") },
    head + chain_of("MET 1, LYS 2"),
  )
}

fn tied_b(glycine: Str, proline: Str) -> Text {
  seqres("B", "GLY PRO GLY PRO") + trace_of(["GLY B  {glycine}", "PRO B  {proline}"], y: 30.0)
}

test "a reported chain's plain selection stays, with no warning" with scenarios {
  (of_b, b) = ("CHAIN B AND RESID 10:11", tied_b("10", "11"))
  stderr = "renumber: chain B is left unchanged: it aligns equally well in two ways, "
    + "with PRO B 11 as number 2 or 4\n"
    + stale_warning("line 3")
  expect_run(
    selection_lines(["CHAIN A AND RESID 43:49", of_b, buster]) + seven_from(43) + b,
    CommandResult { exit_code: 1, stdout: heading + seven_rows, stderr },
    selection_lines(["CHAIN A AND RESID  1: 7", of_b, buster]) + seven_from(1) + b,
  )
}

test "a plain selection follows a decision" with scenarios {
  other = `{ B|10 - B|11 }`
  stdout = heading + "B      GLY       10    3  placed\nB      PRO       11    4\n"
  expect_run(
    selection_lines(["CHAIN B AND RESID 10:11", other]) + tied_b("10", "11"),
    CommandResult { stdout, stderr: stale_warning("line 2") },
    selection_lines(["CHAIN B AND RESID  3: 4", other]) + tied_b(" 3", " 4"),
    placing: "B GLY 10 3\n",
  )
}

// The labels are those of chain A's seven links, and then of chain B's two.
fn with_a_fusion(labels: [Int]) -> Text {
  at = labels.map(label => padded(label))
  fusion = List.filled_by(7, i => "{seven_names[i]} A{at[i]}")
  seqres("A", seven_names.join(" "))
    + seqres("B", "MET LYS")
    + trace_of(fusion)
    + "TER\n"
    + trace_of(["MET B{at[7]}", "LYS B{at[8]}"], y: 30.0)
    + "TER\nHETATM   10 ZN    ZN B  50       9.000   0.000  30.000\nEND\n"
}

test "a range that comes to pick other residues is renumbered, with a warning" with scenarios {
  before = """
    REMARK   3    SELECTION: CHAIN A AND RESID 43 THROUGH 46
    REMARK   3    SELECTION: CHAIN A AND RESID 43:46
    REMARK   3    SELECTION: CHAIN A AND RESID 1001:1003
    REMARK   3    RESIDUE RANGE :   A    43        A    46
    REMARK   3    SELECTION: CHAIN B AND RESID 43:60

    """
  after = """
    REMARK   3    SELECTION: CHAIN A AND RESID  1 THROUGH  7
    REMARK   3    SELECTION: CHAIN A AND RESID  1: 7
    REMARK   3    SELECTION: CHAIN A AND RESID    3:   5
    REMARK   3    RESIDUE RANGE :   A     1        A     7
    REMARK   3    SELECTION: CHAIN B AND RESID  1: 2

    """
  stdout = """
    chain  residue   old  new  note
    A      MET        43    1
    A      LYS        44    2
    A      VAL      1001    3
    A      PHE      1002    4
    A      GLY      1003    5
    A      ARG        45    6
    A      CYS        46    7
    B      MET        43    1
    B      LYS        60    2

    """
  stderr = "renumber: warning: ranges now pick other residues, on lines 2, 4, 5\n"
  expect_run(
    before + with_a_fusion([43, 44, 1001, 1002, 1003, 45, 46, 43, 60]),
    CommandResult { stdout, stderr },
    after + with_a_fusion([1, 2, 3, 4, 5, 6, 7, 1, 2]),
  )
}

test "a range over two chains is compared in just those two, up to its ends" with scenarios {
  input = """
    REMARK   3    RESIDUE RANGE :   A    44        C    43
    REMARK   3    RESIDUE RANGE :   A    44        B    44
    SEQRES   1 A    2  MET LYS
    SEQRES   1 B    2  MET LYS
    SEQRES   1 C    2  MET LYS
    ATOM      1  CA  MET A  43       0.000   0.000   0.000
    ATOM      2  CA  LYS A  44       3.800   0.000   0.000
    TER
    ATOM      3  CA  MET B  43       0.000   0.000  30.000
    ATOM      4  CA  LYS B  44       3.800   0.000  30.000
    TER
    ATOM      5  CA  MET C  43       0.000   0.000  60.000
    ATOM      6  CA  LYS C  44       3.800   0.000  60.000
    TER
    HETATM    7  O   HOH B  10       0.000  20.000  30.000
    END

    """
  stdout = heading + """
    A      MET       43    1
    A      LYS       44    2
    B      MET       43    1
    B      LYS       44    2
    C      MET       43    1
    C      LYS       44    2

    """
  stderr = "renumber: warning: ranges now pick other residues, on line 2\n"
  saved = input.replace(" 43", "  1").replace(" 44", "  2")
  expect_run(input, CommandResult { stdout, stderr }, saved)
}

test "in a chain that doesn't change, a selection is warned of and a reference isn't"
    with scenarios {
  input = """
    REMARK 500    TRP B  77
    REMARK   3    SELECTION: CHAIN B AND RESID 1:99
    REMARK 999 NEAR LYS A 44
    SEQRES   1 A    2  MET LYS
    SEQRES   1 B    2  GLY ALA
    ATOM      1  CA  MET A  43       0.000   0.000   0.000
    ATOM      2  CA  LYS A  44       3.800   0.000   0.000
    TER
    ATOM      3  CA  GLY B   1       0.000   0.000  30.000
    ATOM      4  CA  ALA B   2       3.800   0.000  30.000
    TER
    END

    """
  stdout = heading + """
    A      MET       43    1
    A      LYS       44    2
    B      GLY        1    1
    B      ALA        2    2

    """
  saved = input.replace("A  43", "A   1").replace("A  44", "A   2")
  expect_run(input, CommandResult { stdout, stderr: stale_warning("lines 2, 3") }, saved)
}

// --- Decisions ---

fn with_a_tie(glycine: Str, serine: Str, water: Str) -> Text {
  "SEQRES   1 A    7  MET GLY SER GLY SER ALA LYS\n"
    + "HELIX    1   1 GLY A   {glycine}  SER A   {serine}  1                                   2\n"
    + trace_of(["GLY A  {glycine}", "SER A  {serine}"])
    + "TER\n"
    + "HETATM    3  O   HOH A   {water}       0.000  20.000   0.000  1.00 20.00           O\nEND\n"
}

test "a decision settles a tie" with scenarios {
  stdout = heading + """
    A      GLY       11    4  placed
    A      SER       12    5
    A      HOH        5    8  not in the sequence

    """
  placing = "# From the author\n\nA  GLY  11  4\n"
  expect_run(
    with_a_tie("11", "12", "5"),
    CommandResult { stdout },
    with_a_tie(" 4", " 5", "8"),
    placing,
  )
}

test "a placed residue's name needn't match, and isn't rewritten" with scenarios {
  stdout = heading + """
    A      MET       21    1
    A      CYS       22    2
    A      ALA       23    3  placed, the sequence has LYS
    A      SER       24    4
    A      TRP       25    5
    A      ALA      25A    6  placed, the sequence has ARG
    A      HIS       26    7

    """
  saved = with_two_alanines([" 1", " 2", " 3", " 4", " 5", " 6", " 7"])
  expect_run(two_alanines, CommandResult { stdout }, saved, placing: "A ALA 25A 6\nA ALA 23 3\n")
}

const three_bonded = "SEQRES   1 A    5  MET GLY SER GLY SER\nSEQRES   1 B    3  LYS TRP CYS\n"
  + trace_of(["MET A  11", "GLY A  12", "SER A  13"])
  + "TER\n"
  + trace_of(["TRP B  32", "CYS B  33"], y: 40.0)
  + "TER\nEND\n"

test "a decision that would part bonded links stops just its own chain" with scenarios {
  stdout = heading + "B      TRP       32    2\nB      CYS       33    3\n"
  stderr = "renumber: chain A is left unchanged: MET A 11 is bonded to GLY A 12, "
    + "but they align with numbers 1 and 4\n"
  ran = CommandResult { exit_code: 1, stdout, stderr }
  expect_run(three_bonded, ran, three_bonded.replace(" B  3", " B   "), placing: "A GLY 12 4\n")
}

test "nothing is saved if a line of the decisions is bad" with scenarios {
  (line, message) = each(
    ("A GLY 12 4", "GLY A 12 is already placed, on line 1"),
    ("C GLY 12 4", "chain C has no atoms"),
    (
      "A GLY 13",
      "expected a chain, a residue's name, its old number, and then a number from 1 to 9999 or the word ligand",
    ),
  )
  placing = "A GLY 12 2\n# Checked again\n{line}\n"
  expect_run(three_bonded, refusal(2, "--place, line 3: {message}"), none, placing)
}

test "nor if they can't be read, or would be overwritten or ignored" with scenarios {
  with_input(three_bonded, () => {
    write_file("place", "A GLY 12 2\n")
    expect run_command("in --place x -o out") == refusal(2, `"x": no such file or folder`)
    expect run_command("in --place place -o ./place")
      == refusal(2, "--out names the file of decisions")
    expect run_command("in --place x --place place -o out").exit_code == 2
    expect read_file("out") is none and read_file("place") == "A GLY 12 2\n"
  })
}

fn with_strays(a: [Str], b: [Str]) -> Text {
  "SEQRES   1 A    5  MET CYS SER GLY GLU\nSEQRES   1 B    4  LYS TRP GLY CYS\n"
    + trace_of(["MET A  {a[0]}", "CYS A  {a[1]}", "SER A  {a[2]}"])
    + "TER\n"
    + trace_of(["GLU A 301"], y: 15.0)
    + trace_of(["LYS B  {b[0]}", "TRP B  {b[1]}"], y: 40.0)
    + trace_of(["", "", "", "CSO B  {b[2]}"], y: 40.0).replace("ATOM  ", "HETATM")
    + "TER\nEND\n"
}

test "a link can be made a ligand, and a ligand a link" with scenarios {
  stdout = heading + """
    A      MET       21    1
    A      CYS       22    2
    A      SER       23    3
    A      GLU      301  301  placed, not in the sequence
    B      LYS       31    1
    B      TRP       32    2
    B      CSO       34    4  placed, the sequence has CYS

    """
  input = with_strays(["21", "22", "23"], ["31", "32", "34"])
  saved = with_strays([" 1", " 2", " 3"], [" 1", " 2", " 4"])
  expect_run(input, CommandResult { stdout }, saved, placing: "A GLU 301 ligand\nB CSO 34 4\n")
}

test "caps can be made ligands, with no report or warning" with scenarios {
  stdout = heading + """
    A      LYS        2    1
    A      VAL        3    2
    A      ACE        1    3  placed, not in the sequence
    A      NH2        4    4  placed, not in the sequence

    """
  declared = seqres("A", "LYS VAL")
  expect_run(
    declared + with_caps([1, 2, 3, 4], "A"),
    CommandResult { stdout },
    declared + with_caps([3, 1, 2, 4], "A"),
    placing: "A ACE 1 ligand\nA NH2 4 ligand\n",
  )
}

// The labels are those of the tag's three residues, and then of the three that were seen.
fn with_a_tag(labels: [Str]) -> Text {
  var text = ""
  for i, name in ["MET", "GLY", "SER"] {
    text.add("SEQADV 1ABC {name} A   {labels[i]}  UNP  P12345              EXPRESSION TAG\n")
  }

  text
    + "SEQRES   1 A    6  MET GLY SER LYS CYS ALA\n"
    + trace_of(["LYS A  {labels[3]}", "CYS A  {labels[4]}", "ALA A  {labels[5]}"])
    + "TER\nEND\n"
}

test "one line settles a tag that's numbered through zero" with scenarios {
  stdout = heading + """
    A      MET       -2    1  placed, not seen
    A      GLY       -1    2  not seen, counted from its neighbors
    A      SER        0    3  not seen, counted from its neighbors
    A      LYS        1    4
    A      CYS        2    5
    A      ALA        3    6

    """
  input = with_a_tag(["-2", "-1", " 0", " 1", " 2", " 3"])
  saved = with_a_tag([" 1", " 2", " 3", " 4", " 5", " 6"])
  expect_run(input, CommandResult { stdout }, saved, placing: "A MET -2 1\n")
}
