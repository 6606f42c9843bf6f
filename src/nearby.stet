// Finds the residues that have an atom near a point, without trying them all.
import ./structure { Point, Residue }

data Atom { point: Point, residue: Size }

// The atoms are in order along the x axis.
pub type Nearby { atoms: List<Atom> }

// Only the residues with these indexes can be found.
pub fn Nearby.new(model: [Residue], indexes: [Size]) -> Nearby {
  var atoms = List<Atom>()
  for residue in indexes {
    for atom in model[residue].backbone { atoms.push(Atom { point: atom.point, residue }) }
    for point in model[residue].other_points { atoms.push(Atom { point, residue }) }
  }

  atoms.retain(atom => not atom.point.x.is_nan())
  atoms.sort_by(atom => atom.point.x)
  Nearby { atoms }
}

// Returns a residue's index once for each of its atoms that's within reach.
pub fn Nearby.within(self, reach: F64, of: Point) -> List<Size> {
  start = @atoms.partition_point(atom => of.x - atom.point.x > reach)
  var found = List<Size>()
  for atom in @atoms[start..] {
    if atom.point.x - of.x > reach { break }
    if atom.point.distance_to(of) <= reach { found.push(atom.residue) }
  }

  found
}
