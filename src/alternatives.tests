import ./renumber { renumber }
import ./samples { amino, atom, chain_a, listed, padded, seqres, water }

test "two compounds are one residue only if they're alternatives" {
  chain = chain_a(amino("ASER A   1", 0) + amino("BPRO A   1", 0) + water("A   1"))
  expect listed(chain.models[0]) == "SER/PRO 1, HOH 1"
}

test "a TER divides compounds that could otherwise be alternatives" {
  chain = chain_a(amino("ASER A   1", 0) + "TER\n" + atom("O", "BHOH A   1", 50.0))
  expect listed(chain.models[0]) == "SER 1, HOH 1"
}

test "a compound with no letter at first is an alternative only by all its letters" {
  (backbone, side_chain) = (amino(" CYS A   1", 0), atom("SG", "BCYS A   1", 1.0))
  (other, rest) = (atom("SG", "ACSO A   1", 1.0, "HETATM"), amino(" GLY A   2", 1))
  expect listed(chain_a(backbone + rest + other + side_chain).models[0]) == "CYS/CSO 1, GLY 2"
  apart =
    each(other, "TER\n" + other + side_chain, other + other.replace("ACSO", "BCSO") + side_chain)
  expect listed(chain_a(backbone + apart).models[0]) == "CYS 1, CSO 1"
}

test "another chain's TER doesn't divide them" {
  between = water("B   1") + "TER\n"
  expect listed(chain_a(amino("ASER A   1", 0) + between + amino("BPRO A   1", 0)).models[0])
    == "SER/PRO 1"
}

test "compounds that share a letter are alternatives if the second begins with a new one" {
  (serine, proline) = (atom("OG", "ASER A   1", 0.0), atom("CG", "BPRO A   1", 0.0))
  shared = atom("CD", "APRO A   1", 0.0)
  expect listed(chain_a(serine + proline + shared).models[0]) == "SER/PRO 1"
  expect listed(chain_a(serine + proline + serine.replace("ASER", "BSER")).models[0]) == "SER/PRO 1"
  expect listed(chain_a(serine + shared + proline).models[0]) == "SER 1, PRO 1"
  expect listed(chain_a(serine + water("A   1") + proline + shared).models[0])
    == "SER 1, HOH 1, PRO 1"
}

test "of two atoms that are doubles, the backbone keeps the one that's listed first" {
  letters = atom("OG", "ASER A   1", 0.0) + atom("CG", "BPRO A   1", 0.0)
  doubles = atom("CA", " PRO A   1", 9.0) + atom("CA", " SER A   1", 0.0)
  residue = chain_a(letters + doubles).models[0][0]
  expect residue.is_repeated and residue.backbone.map(kept => kept.point.x) == [9.0]
}

type Shuffle = [u8; 6]

test "alternative compounds share a number, in whatever order their atoms come" (shuffle: Shuffle) {
  // Only the residue's record and its name make it a link, as no bond is seen.
  (other, record) = each(("CSO", "HETATM"), ("SER", "ATOM"), ("MSE", "HETATM"))
  is_last = each(false, true)
  expect_numbered(offset => {
    label = "A{padded(3 + offset)}"
    atoms = [
      atom("CA", " CYS {label}", 9.0),
      atom("SG", "BCYS {label}", 9.5),
      atom("CB", " {other} {label}", 9.0, record),
      atom("SG", "A{other} {label}", 8.5, record),
      atom("SG", "COCS {label}", 8.0, "HETATM"),
      atom("SG", "DCYS {label}", 10.0),
    ]
    order = [0, 1, 2, 3, 4, 5].sorted_by(i => shuffle[i])
    seqres("A", "MET GLY CYS LYS")
      + atom("CA", " MET A{padded(1 + offset)}", 0.0)
      + order.map(i => atoms[i]).join("")
      + if is_last { "" } else { atom("CA", " LYS A{padded(4 + offset)}", 12.8) }
  })
}

fn expect_numbered(file_at: fn(Int) -> Text) {
  for offset in [0, 1, 50] {
    expect renumber(file_at(offset)).output.utf8_lossy() == file_at(0)
  }
}
