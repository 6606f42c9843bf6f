// Which of a database's numbers are renumbered, in DBREF and SEQADV records.
import ./renumber { renumber }
import ./samples { chain_of, seqres }

// A DBREF of entry 1ABC. Each of the database's ends has five columns and one for a letter.
fn dbref(own: Str, database: Str, accession: Str, from: Str, to: Str) -> Text {
  "DBREF  1ABC A {own} {database.pad_end(6)} {accession.pad_end(8)} 1ABC         {from} {to}\n"
}

test "a database range gets new numbers just if it was the chain's own range in this entry" {
  (database, accession, is_own_entry) = each(
    ("PDB", "1ABC", true),
    ("PDB", "1abc", true),
    ("PDB", "2XYZ", false),
    ("PDB", "1ABCD", false),
    ("PDB", "", false),
    ("UNP", "1ABC", false),
  )
  same_starts: List<Text> = ["   21 ", "21    ", "  21  ", "00021 "]
  same_ends: List<Text> = ["  -24A", "-24  A", "-0024A"]
  own = "  21   -24A"
  for from in same_starts + ["   22 ", "  -21 ", "10021 ", "   21A", "      ", "  N/A "] {
    for to in same_ends + ["  -24 ", "  -24B", "  -24a", "   24A", ""] {
      record = dbref(own, database, accession, from, to)
      declared = seqres("A", "MET GLY")
      is_own_range = is_own_entry and same_starts.has(from) and same_ends.has(to)
      (new_from, new_to) = if is_own_range { ("    1 ", "    2 ") } else { (from, to) }
      expect renumber(record + declared + chain_of("MET 21, GLY -24A")).output.utf8_lossy()
        == dbref("   1     2 ", database, accession, new_from, new_to)
          + declared
          + chain_of("MET 1, GLY 2")

      reported = record + declared + chain_of("MET 21, TRP -24A")
      expect renumber(reported).output.utf8_lossy() == reported
    }
  }
}

test "DBREF2 and SEQADV keep their database numbers, even in this entry" {
  dbref2 = "DBREF2 1ABC A     1ABC                               21          21\n"
  rest = "  PDB  1ABC      ALA    21 CONFLICT\n{seqres("A", "GLY")}"
  expect renumber("{dbref2}SEQADV 1ABC GLY A   21{rest}{chain_of("GLY 21")}").output.utf8_lossy()
    == "{dbref2}SEQADV 1ABC GLY A    1{rest}{chain_of("GLY 1")}"
}
