import ./reader
import ./samples { amino, atom, chromophore, nucleotide, seqres, water }

// The first names of the links, in a chain that declares `sequence`.
fn links_in(sequence: Str, lines: Str) -> Text {
  file = reader.read(seqres("A", sequence) + lines)
  chain = file.chains.values()[0]
  divide(chain, file.parents).links[0].map(link => link.names[0]).join(" ")
}

const glycine = amino(" GLY A   1", 0)

test "water and ions are never links" {
  ions = atom("O", " HOH A   2", 9.0) + atom("CA", "  CA A   3", 20.0) + water("A   4")
  expect links_in("GLY", glycine + ions) == "GLY"
}

test "a modified residue is a link, up to the chain's TER or while it has an empty place" {
  far = amino(" SEP A   9", 5, "HETATM")
  expect links_in("GLY ALA SEP", glycine + far) == "GLY SEP"
  expect links_in("GLY ALA SEP", glycine + "TER\n" + far) == "GLY SEP"
  filled = glycine + amino(" SEP A   2", 1, "HETATM")
  expect links_in("GLY SEP ALA", filled + far) == "GLY SEP SEP"
  expect links_in("GLY SEP ALA", filled + "TER\n" + far) == "GLY SEP"
  expect links_in("GLY ALA SER", "MODRES 1ABC SEP A    9  SER\n" + glycine + far) == "GLY SEP"
  expect links_in("GLY ALA MET", glycine + amino(" MSE A   9", 5, "HETATM")) == "GLY MSE"
}

test "a free amino acid is a ligand, and a bonded one is a link" {
  expect links_in("GLY GLU", glycine + amino(" GLU A   2", 5, "HETATM")) == "GLY"
  expect links_in("GLY GLU", glycine + "TER\n" + amino(" SAM A   2", 5)) == "GLY"
  bonded = amino(" GLU A   3", 2, "HETATM") + amino(" XYZ A   2", 1, "HETATM")
  expect links_in("GLY GLU", glycine + "TER\n" + bonded) == "GLY GLU XYZ"
}

test "an undeclared residue in the chain isn't mistaken for a ligand" {
  serine = amino(" SER A   3", 9)
  expect links_in("GLY SER", glycine + amino(" CSO A   2", 5, "HETATM") + serine) == "GLY CSO SER"
  expect links_in("GLY SER", glycine + serine + amino(" HIE A   4", 15)) == "GLY SER HIE"
  expect links_in("GLY", glycine + "TER\n" + serine) == "GLY SER"
}

test "a residue that's bonded to the chain's start is a link too" {
  expect links_in("GLU GLY", amino(" GLU A   0", -1, "HETATM") + glycine) == "GLU GLY"
}

test "a nucleic acid has the same links as a protein of the same shape" {
  // The odd residue is a standard one, a declared modified one or an undeclared one.
  (amino_name, base_name) = each(("GLY", "  G"), ("SEP", "PSU"), ("CSO", "5MC"))
  record = each("ATOM", "HETATM")
  slot = each(-1, 1, 3, 9)
  position = each(0..3)
  ter = each("", "TER\n")

  var protein: List<Text> = [amino(" ALA A   1", 0), amino(" ALA A   2", 2)]
  var nucleic: List<Text> = [nucleotide("   A A   1", 0), nucleotide("   A A   2", 2)]
  protein.insert(position, ter + amino(" {amino_name} A   9", slot, record))
  nucleic.insert(position, ter + nucleotide(" {base_name} A   9", slot, record))
  expect links_in("A G PSU", nucleic.join(""))
    == links_in("ALA GLY SEP", protein.join(""))
      .replace("ALA", "A")
      .replace(amino_name, base_name.trim())
}

test "a protein's cofactor isn't a link, though it has a nucleotide's atoms" {
  expect links_in("GLY", glycine + nucleotide(" AMP A   2", 5)) == "GLY"
}

test "a bridge has to be within 2 Å of both ends of one break" {
  (to_carbon, to_nitrogen) = (each(1.999, 2.001), each(1.999, 2.001))
  bridge = atom("S1", " XYZ A   9", 2.47 + to_carbon, "HETATM")
    + atom("S2", " XYZ A   9", 11.4 - to_nitrogen, "HETATM")
  expect links_in("GLY ALA SER", glycine + amino(" SER A   3", 3) + each("", "TER\n") + bridge)
    == if max(to_carbon, to_nitrogen) < 2.0 { "GLY SER XYZ" } else { "GLY SER" }
}

test "what touches a whole bond, or both ends of the chain, bridges no break" {
  bonded = glycine + amino(" SER A   2", 1)
  expect links_in("GLY SER", bonded + atom("ZN", "  ZN A   9", 3.0, "HETATM")) == "GLY SER"
  around = atom("S1", " XYZ A   9", -1.5, "HETATM") + atom("S2", " XYZ A   9", 7.8, "HETATM")
  expect links_in("GLY SER", bonded + around) == "GLY SER"
}

test "a bridge's break may lie beside a link that was drawn in" {
  drawn = amino(" GLU A   2", 1, "HETATM") + amino(" SER A   4", 3)
  expect links_in("GLY GLU ALA SER", glycine + drawn + "TER\n" + chromophore(" CRO A   3", 2))
    == "GLY GLU SER CRO"
  waiting = "TER\n" + amino(" DAL A   3", 2, "HETATM") + chromophore(" CRO A   2", 1)
  expect links_in("GLY ALA DAL", glycine + waiting) == "GLY DAL CRO"
}

test "a bare phosphate at the end of a strand is a ligand" {
  expect links_in("A G", nucleotide("   A A   1", 0) + atom("P", " PO4 A   2", 6.0, "HETATM"))
    == "A"
}
