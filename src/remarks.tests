import ./renumber { renumber }
import ./samples { amino, remark_after, seqres, water }

// Those in prose are in parentheses.
fn listed(text: Str) -> Text {
  remark = read("REMARK {text}")
  in_prose = remark.in_prose.map(reference => "({reference})")
  (remark.mentions.map(mention => "{mention.reference}") + in_prose).join(", ")
}

test listed {
  "465     MET A    -1"                             => "MET A -1"
  "465   2 GLY     100B"                            => "GLY _ 100B"
  "465   M RES C SSSEQI"                            => ""
  "470     ARG A1412    CG   CD"                    => "ARG A 1412"
  "480     LYS 1   12A  CG"                         => "LYS 1 12A"
  "500   O    HOH A   345     O    HOH B   456     2555     2.10" => "HOH A 345, HOH B 456"
  "500   O    017 A   301     OD1  ASP A    25"     => "017 A 301, ASP A 25"
  "500    ASP A  12     -120.12     55.00"          => "ASP A 12"
  "620 1 017 A 301   O1"                            => "017 A 301"
  "620 2 HIS A  96   NE2 104.5"                     => "HIS A 96"
  "800 SITE_DESCRIPTION: BINDING SITE FOR RESIDUE K A 301, AND" => "K A 301"
  "800 NEAR HIS A 57, SER A95 AND ALA A 110-120"    => "(HIS A 57), (SER A 95), (ALA A 110)"
  "  3    RESIDUE RANGE :   A    -2        B   100" => "residue A -2, residue B 100"
  "800 SO4 A 301 AND 1PE A 302"                     => "SO4 A 301, 1PE A 302"
  "999 HIS A  12.5 AND HIS A  12TH"                 => ""
  "500    ALA A 123456"                             => ""
  "500      A 12345"                                => "A 1 2345"
}

fn has_other_selection(text: Str) -> Bool { read("REMARK   3    {text}").has_other_selection }

test has_other_selection {
  "SELECTION: chain 'A' and (resid 1 through 50 )" => false
  "SELECTION: chain 'A' and (resid 1 or resid 50)" => true
  "RESID 7, SELECTION: CHAIN A AND RESID 1:50"     => true
  "SELECTION: (CHAIN A AND RESSEQ 1:50)"           => true
  "SELECTION: chain A and resi 1-50"               => true
  "SELECTION: CHAIN A AND RESID-2:50"              => true
  "SELECTION: CHAIN A AND RESID\t1:50"             => true
  "SELECTION: CHAIN A AND RESID(1:50)"             => true
  "SELECTION: CHAIN A AND (RESSEQ"                 => true
  `SELECTION: { A|* B|1 - B|50 }`                  => true
  "NUMBER OF RESIDUES : 50"                        => false
  "ATOMS  RES C SSSEQI   CODE"                     => true
  `SET : { A|1 - A|50 }`                           => true
  "RESIDUE RANGE :         2            100"       => true
  "RESIDUE RANGE :   A     2        A   100"       => false
  `SET : { A|* }`                                  => false
  "CUTOFF (|F| / SIGMA) : 2"                       => false
  `SET : { A| -5 - A|  -1 }`                       => true
  "SELECTION: CHAIN 1"                             => true
  "GROUP 1 SELECTION: CHAIN A"                     => false
  "SELECTION: ALL"                                 => false
}

// Every name of up to three of these letters and digits.
fn short_names() -> List<Text> {
  one: List<Text> = ["A", "M", "1", "2"]
  two = one.flat_map(first => one.map(second => first + second))
  one + two + two.flat_map(first => one.map(second => first + second))
}

test "a residue in columns is found, whatever its name and whatever comes before it" {
  before = each("", "1 ", "12 ", "O    ", "OD1  ", "BOUND TO ", "(", "ALA A 110-", "ALA A 110/")
  chain = each("A", "1")
  number = each(" 301", "  12", "1001", "   -5")
  for name in short_names() {
    for padded in [name, name.pad_start(3)] {
      found = read("REMARK 500 {before}{padded} {chain}{number}   O").mentions
      expect found.any(mention => "{mention.reference}" == "{name} {chain} {number.trim()}")
    }
  }
}

test "the first of several numbers isn't changed without the others" {
  joiner = each("-", " - ", " TO ", " to ", " THROUGH ", " AND ", ", ", "/")
  remark = read("REMARK 999 ALA A 110{joiner}120")
  expect remark.in_prose.any(reference => "{reference}" == "ALA A 110")
  expect remark.mentions.all(mention => mention.reference.chain != 'A')
}

test "a remark gets a warning if a residue moves to the number that it gives" {
  head = "REMARK 525    HOH A   2\nREMARK 999    FOR A   2\n"
    + seqres("A", "GLY")
    + amino(" GLY A   1", 0)
  renumbered = renumber(head + water("A   1"))
  expect renumbered.output.utf8_lossy() == head + water("A   2")
  expect renumbered.warnings == ["remarks may still have old numbers, on line 1"]
}

test "losing an insertion letter is a change that remarks are warned of, in order" {
  head = "REMARK   3    SELECTION: RESID 1A\nREMARK 999 NEAR GLY A 1A\n" + seqres("A", "GLY")
  expect renumber(head + amino(" GLY A   1A", 0)).warnings
    == ["remarks may still have old numbers, on lines 1, 2"]
}

test remark_after {
  "REMARK 620 1 M3L A 112   O"                       => "REMARK 620 1 M3L A   2   O"
  "REMARK 999 CYS A 111-CYS A 113"                   => "REMARK 999 CYS A   1-CYS A   3"
  "REMARK 999 THE THIOL (CYS A 113)"                 => "REMARK 999 THE THIOL (CYS A   3)"
  "REMARK 999 CYS A 111 TO 113"                      => "REMARK 999 CYS A 111 TO 113 (warned)"
  "CAVEAT     1ABC    CYS A 111 HAS WRONG CHIRALITY" => "CAVEAT     1ABC    CYS A   1 HAS WRONG CHIRALITY"
  "FTNOTE   1 RESIDUE CYS A 113 IS DISORDERED"       => "FTNOTE   1 RESIDUE CYS A   3 IS DISORDERED"
  "REMARK   3  GROUP  CHAIN1    RANGE     CHAIN2"    => "REMARK   3  GROUP  CHAIN1    RANGE     CHAIN2 (warned)"
}
