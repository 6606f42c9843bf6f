// The warning about records that refer to a chain which isn't there, or has only ligands.
import ./renumber { renumber }
import ./samples { amino, seqres, water }

// Each kind of record. The last residue in each is in chain ?, and has the number ####.
const record_forms: List<Text> = [
  "ANISOU    1  N   GLY ?####",
  "SIGATM    1  N   GLY ?####",
  "SIGUIJ    1  N   GLY ?####",
  "TER       1      GLY ?####",
  "HELIX    1   1 GLY A    7  GLY ? ####",
  "SHEET    2   A 2 GLY A   7  GLY A   7 -1  N  GLY A   7   O  GLY ?####",
  "TURN     1 S1A GLY A   7  GLY ?####",
  "SSBOND   1 GLY A    7    GLY ? ####",
  "CISPEP   1 GLY A    7    GLY ? ####",
  "LINK         O   GLY A   7                 N   GLY ?####",
  "LINKR        O   GLY A   7                 N   GLY ?####",
  "SLTBRG       O   GLY A   7                 N   GLY ?####",
  "HYDBND       N   GLY A    7    H   ? ####",
  "SITE     1 AC1  2 GLY A   7  GLY ?####",
  "MODRES 1ABC GLY ? ####  GLY",
  "SEQADV 1ABC GLY ? ####",
  "HET    GLY  ?####",
  "DBREF  1ABC ? ####",
  "DBREF1 1ABC ? ####",
]

fn filled_in(form: Str, chain: Str, number: Str) -> Text {
  "{form.replace("?", chain).replace("####", number.pad_start(4))}\n"
}

const one_link = seqres("A", "GLY") + amino(" GLY A   7", 0)

test "one warning gives every line whose record refers to a chain that isn't there" {
  form = each(record_forms)
  var head = ""
  for chain in ["Z", "A", " ", "Z"] { head.add(filled_in(form, chain, "7")) }
  head.add(filled_in(form, " ", ""))

  input = head + one_link
  renumbered = renumber(input)
  expect renumbered.output.utf8_lossy()
    == input.replace("A   7", "A   1").replace("A    7", "A    1")
  expect renumbered.unchanged.is_empty()
  expect renumbered.table_text == renumber(one_link).table_text

  warning = "records refer to a chain that has no atoms and no SEQRES, on lines 1, 3, 4"
  expect renumbered.warnings == [warning]

  // It doesn't matter whether anything else is renumbered.
  expect renumber(renumbered.output).warnings == [warning]
  expect renumber(head + amino(" GLY A   7", 0)).warnings == [warning]
}

fn missing_residue_warning(lines: Str) -> Text {
  "records refer to a chain that has no atoms and no SEQRES, or to a residue that's missing from "
    + "a chain of only ligands and waters, on {lines}"
}

test "the same warning gives the records about a residue that a chain of ligands lacks" {
  form = each(record_forms)
  head = filled_in(form, "Z", "7") + filled_in(form, "Y", "7") + filled_in(form, "Z", "8")
  rest = one_link + amino(" GLY Z   7", 9, "HETATM")

  // A DBREF's end means a link, and a HYDBND's hydrogen has no name.
  lines = if form.starts_with("DBREF") { "lines 1, 2, 3" } else { "lines 2, 3" }
  expect renumber(head + rest).warnings == [missing_residue_warning(lines)]
  expect renumber(head + one_link + water("Z   7")).warnings
    == [missing_residue_warning(if form.starts_with("HYDBND") { lines } else { "lines 1, 2, 3" })]
}

test "a chain that has links or a SEQRES gets no such warning" {
  chain_z = each(seqres("Z", "GLY"), seqres("Z", "GLY") + water("Z   1"), amino(" GLY Z   8", 9))
  expect renumber(filled_in(each(record_forms), "Z", "7") + one_link + chain_z).warnings.is_empty()
}

test "nor does a remark" {
  start = each("REMARK 465    ", "REMARK 500    ", "CAVEAT     1ABC", "FTNOTE   1    ")
  expect renumber("{start} GLY {each("Z", " ")}   7\n{one_link}").warnings.is_empty()
}
