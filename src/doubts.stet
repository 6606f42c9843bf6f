// Finds the links and ligands that could just as well be the other, which only the curator can
// settle.
import ./bonds
import ./polymer { Division }
import ./records { Reference }
import ./structure { Residue, Role }

// The ligands that may be links which lie past a gap. Each has a whole backbone, and no TER
// separates it from its model's links.
pub fn doubtful_ligands(id: u8, division: Division) -> List<Reference> {
  if not division.ligands.any(ligand => could_be_link(ligand)) { return [] }

  stretches = Set.of(division.links.flat_map(model => model.map(link => link.stretch.of_file)))
  var found = Set<Reference>()
  for ligand in division.ligands {
    if could_be_link(ligand) and stretches.has(ligand.stretch.of_file) {
      found.add(ligand.reference(id))
    }
  }

  if found.is_empty() { return [] }

  // What's a link in one model is numbered as one in all.
  for model in division.links {
    for link in model { found.swap_remove(link.reference(id)) }
  }

  found.keys()
}

fn could_be_link(ligand: Residue) -> Bool {
  [Role.nitrogen, :alpha_carbon, :carbon].all(role => ligand.has_atom(role))
    and ligand.given is none
}

// Tests whether the last link could just as well be a free residue, such as a substrate.
pub fn may_end_in_ligand(links: [Residue]) -> Bool {
  [.., before, last] = links else return false
  last.stretch.of_file > links[0].stretch.of_file and bonds.join(before, last) != :bonded
}
