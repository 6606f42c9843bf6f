import ./renumber { renumber }
import ./samples { amino, atom, seqres }

fn with_second_compound(label: Str) -> Text {
  "{seqres("A", "GLY")}MODEL\n{amino(" GLY A   1", 0)}{atom("S", "ASO4 A{label}", 30.0)}ENDMDL\n"
    + "MODEL\n{atom("S", "ASO4 A{label}", 30.0)}{atom("P", "BPO4 A{label}", 30.0)}ENDMDL\n"
}

test "a ligand moves as one, even if only a later model has its second compound" {
  renumbered = renumber(with_second_compound("   1"))
  expect renumbered.output.utf8_lossy() == with_second_compound("   2")
  expect renumbered.table_text.count("SO4") == 1
}
