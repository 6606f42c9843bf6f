fn listed(line: Str) -> Text {
  mentions(line).map(mention => "{mention.reference}").join(", ")
}

test "coordinate records" {
  atom = "ATOM    145  N  AVAL A  25B     32.433  16.336  57.540  1.00 11.92           N"
  expect listed(atom) == "VAL A 25B"
  expect listed("ATOM 100000  N   VAL    -5") == "VAL _ -5"
  expect listed("HETATM 8237 MG    MG A1001      13.872  -2.555 -29.045") == "MG A 1001"
  expect listed("ANISOU  107  N   GLY A  13     2406   1892   1614") == "GLY A 13"
  expect listed("SIGATM  230  N   PRO B  15       0.040   0.030   0.030") == "PRO B 15"
  expect listed("SIGUIJ  107  N   GLY C  13       10     10     10") == "GLY C 13"
  expect listed("TER     605      LEU A  75") == "LEU A 75"
  expect listed("TER     605          A  75") == "residue A 75"
  expect listed("TER") == ""
}

test "secondary structure" {
  expect listed("HELIX    1  HA GLY A   86A GLY B   94  1") == "GLY A 86A, GLY B 94"
  expect listed("SHEET    1   A 5 THR A 107  ARG A 110  0") == "THR A 107, ARG A 110"
  expect listed("SHEET    2   A 5 ILE A  96  THR B  99 -1  N  LYS C  98   O  THR D 107A")
    == "ILE A 96, THR B 99, LYS C 98, THR D 107A"
  expect listed("TURN     1 S1A GLY A  16  GLN B  18     SURFACE") == "GLY A 16, GLN B 18"
}

test "bonds" {
  expect listed("SSBOND   1 CYS A    6    CYS B  127A") == "CYS A 6, CYS B 127A"
  expect listed("CISPEP   1 SER A   58    GLY A   59          0        20.91")
    == "SER A 58, GLY A 59"
  for name in ["LINK  ", "LINKR ", "SLTBRG"] {
    expect listed("{name}       O   GLY A  49                NA    NA B6001     1555   1555  2.98")
      == "GLY A 49, NA B 6001"
  }

  expect listed("HYDBND       N   LEU A   10A   H   B   11  AO3* NDP C  501")
    == "LEU A 10A, residue B 11, NDP C 501"
  expect listed("CONECT 1179  746 1184 1195 1203") == ""
}

test "annotations" {
  expect listed("SITE     1 AC1  4 HIS A  94  HIS B  96A HIS C 119  HOH D 328")
    == "HIS A 94, HIS B 96A, HIS C 119, HOH D 328"
  expect listed("MODRES 2R0L ASN A   74  ASN  GLYCOSYLATION SITE") == "ASN A 74"
  expect listed("HET    TRS  B 975       8") == "TRS B 975"
  expect listed("SEQADV 3ABC MET A   -1  UNP  P10725              EXPRESSION TAG") == "MET A -1"
  expect listed("SEQADV 3ABC     A       UNP  P10725    GLY    50 DELETION") == ""
  expect listed("DBREF  2JHQ A    1A  226  UNP    Q9KPK8   UNG_VIBCH        1    226")
    == "residue A 1A, residue A 226"
  expect listed("DBREF1 2J83 A   61   322  UNIMES               UPI000148A153")
    == "residue A 61, residue A 322"
  expect listed("DBREF2 2J83 A     MES00005880000                     61         322") == ""
}

test "a number that isn't within its columns is refused" {
  expect listed("ATOM    145  N   VAL A") fails BadNumber { column: 23 }
  expect listed("ATOM    145  N   VAL AA000") fails BadNumber { column: 23 }
  expect listed("ATOM    145  N   VAL A10000") fails BadNumber { column: 23 }
  expect listed("HELIX    1  HA GLY A   86  GLY B    94") fails BadNumber { column: 34 }
  expect listed("TER     605      LEU A 75") fails BadNumber { column: 23 }
}

test "a TER is known with a six-digit serial number, as an ATOM is" {
  expect listed("TER  100000      LEU A  75") == "LEU A 75"
}

test "no serial number changes what a coordinate record refers to" {
  name = each("ATOM", "HETATM", "ANISOU", "SIGATM", "SIGUIJ", "TER")
  filler = each("9", "*")
  for width in 0..=11 - name.size {
    line = name + filler.repeat(width).pad_start(11 - name.size) + "      LEU A  75"
    expect listed(line) == "LEU A 75"
  }
}

test "a DBREF that maps its chain to itself gives each end twice" {
  line = "DBREF  1ABC A   21    24  PDB    1ABC     1ABC            21     24"
  expect listed(line) == "residue A 21, residue A 24, residue A 21, residue A 24"
  expect listed(line.replace("24", "  ")) == "residue A 21, residue A 21"
  expect listed(line.replace("1ABC", "    ")) == "residue A 21, residue A 24"
  expect listed(line[..62] + "24") fails BadNumber { column: 63 }
}
