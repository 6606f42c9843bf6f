import ./renumber { renumber }
import ./samples { amino, atom, seqres }

fn with_second_compound(label: Str) -> Text {
  "{seqres("A", "GLY")}MODEL\n{amino(" GLY A   1", 0)}{atom("S", "ASO4 A{label}", 30.0)}ENDMDL\n"
    + "MODEL\n{atom("S", "ASO4 A{label}", 30.0)}{atom("P", "BPO4 A{label}", 30.0)}ENDMDL\n"
}

test "a ligand moves as one, even if only a later model has its second compound" {
  renumbered = renumber(with_second_compound("   1"))
  expect renumbered.output.utf8_lossy() == with_second_compound("   2")
  expect renumbered.table_text.count("SO4") == 1
}

test "the warnings about ligands come in the order in which the file first names their chains" {
  var input = seqres("B", "GLY") + seqres("A", "GLY")
  for id in ["A", "B"] {
    input.add(amino(" GLY {id}   1", 0) + amino(" GLU {id} 301", 9, "HETATM") + "TER\n")
  }

  expect renumber(input).warnings.map(warning => copy warning.cut_text(" is taken").0)
    == ["GLU B 301", "GLU A 301"]
}
