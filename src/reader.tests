import ./samples { amino, atom, chain_a, listed, seqres, water }

test "the sequence runs over several lines" {
  chain = chain_a(seqres("A", "GLY ".repeat(13) + "DA") + seqres("B", "SER") + water("A   1"))
  expect chain.declared_size == 14 and chain.sequence.size == 14 and chain.sequence[13] == "DA"
}

test "an insertion letter makes a new residue, and an alternative position doesn't" {
  chain = chain_a(
    amino("AGLY A  52", 0)
      + amino("AGLY A  52A", 1)
      + amino("BGLY A  52", 0)
      + amino("BGLY A  52A", 1)
  )
  expect listed(chain.models[0]) == "GLY 52, GLY 52A"
  expect chain.models[0].all(residue => residue.backbone.size == 6 and not residue.is_repeated)
}

test "a label that's used twice is noticed" {
  expect chain_a(amino(" GLY A   1", 0) + amino(" GLY A   1", 1)).models[0][0].is_repeated
  expect chain_a(amino(" GLY A   1", 0) + amino("AGLY A   1", 1)).models[0][0].is_repeated
  expect not chain_a(amino(" GLY A   1", 0) + amino("BGLY A   1", 0)).models[0][0].is_repeated
}

test "each model has its own residues" {
  model = "MODEL\n" + amino(" GLY A   1", 0) + "TER\n" + water("A   2") + "ENDMDL\n"
  chain = chain_a(model + model)
  expect chain.models.map(residues => listed(residues)) == ["GLY 1, HOH 2", "GLY 1, HOH 2"]
  expect chain.models[1].map(residue => residue.stretch.of_chain) == [0, 1]
  expect chain.references.values() == [2, 6]
}

test "calcium isn't an alpha carbon" {
  expect chain_a(atom("CA", "  CA A   1", 0.0)).models[0][0].backbone.is_empty()
}

test "damaged files are refused" {
  good = water("A   1")
  expect read("HEADER\nEND\n") fails Unreadable.no_atoms
  expect read(concat(["\u{FEFF}", good])) fails Unreadable.byte_order_mark
  expect read(good + water("A  x1")) fails Unreadable.bad_number(2, 23)
  expect read(good + good[..50]) fails Unreadable.bad_coordinates(2)
  expect read(good.replace(" -50.000", "********")) fails Unreadable.bad_coordinates(1)
}

test "either end of a model divides it from the next" {
  glycine = amino(" GLY A   1", 0)
  expect chain_a(glycine + each("MODEL        2\n", "ENDMDL\n") + glycine).models.size == 2
}

test "the residues after a TER are all in one new stretch" {
  chain = chain_a(amino(" GLY A   1", 0) + "TER\n" + water("A   2") + water("A   3"))
  expect chain.models[0].map(residue => residue.stretch.of_chain) == [0, 1, 1]
}

test "a position with no letter and one with a letter are one atom, if they're close" {
  first = atom("CA", " GLY A   1", 0.0)
  expect not chain_a(first + atom("CA", "BGLY A   1", 2.9)).models[0][0].is_repeated
  expect chain_a(first + atom("CA", "BGLY A   1", 3.1)).models[0][0].is_repeated
}

test "an older file's entry code, after column 70, isn't part of the sequence" {
  line = seqres("A", "GLY ALA").trim().pad_end(72) + "1ABC  51\n"
  expect chain_a(line + water("A   1")).sequence == ["GLY", "ALA"]
}
