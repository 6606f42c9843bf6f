import ./reader
import ./samples { amino, seqres, water }

fn doubtful_in(lines: Str) -> Text {
  file = reader.read(seqres("A", "GLY GLU") + lines)
  chain = file.chains.get('A') else panic("there's no chain A")
  doubtful_ligands('A', polymer.divide(chain, file.parents)).map(ligand => "{ligand}").join(", ")
}

const glycine = amino(" GLY A   1", 0)
const free = amino(" GLU A 301", 9, "HETATM")

test "a ligand with a backbone is in doubt on either side of the links, up to any TER" {
  expect doubtful_in(each(glycine + free, free + glycine)) == "GLU A 301"
  expect doubtful_in(glycine + free + "TER\n" + amino(" GLU A 302", 19, "HETATM")) == "GLU A 301"
  expect doubtful_in(
    each(free, free + "TER\n" + glycine, glycine + water("B   1") + "TER\n" + free)
  ) == ""
}

test "it's named once for all models, and not if one has it as a link" {
  expect doubtful_in("MODEL\n{glycine}{free}".repeat(2)) == "GLU A 301"
  bonded = amino(" GLU A 301", 1, "HETATM")
  expect doubtful_in("MODEL\n{glycine}{free}MODEL\n{glycine}{bonded}") == ""
}

test "another model's links put no ligand in doubt" {
  expect doubtful_in("MODEL\n{glycine}MODEL\n{free}") == ""
}
