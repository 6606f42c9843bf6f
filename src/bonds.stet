// Tells from the coordinates which residues are bonded, and where the backbone is broken.
import ./align { Join }
import ./nearby { Nearby }
import ./structure { Residue, Role }

const bond_reach = 2.0

// Ways to test whether one residue is bonded to the next, best first. The reach is in angstroms.
pub table Probe | from: Role    | to: Role      | reach: F64 {
  peptide_bond  | :carbon       | :nitrogen     | bond_reach
  ester_bond    | :oxygen_3     | :phosphorus   | bond_reach
  alpha_carbons | :alpha_carbon | :alpha_carbon | 4.3
  phosphates    | :phosphorus   | :phosphorus   | 8.0
}

pub fn join(before: Residue, after: Residue) -> Join {
  for probe in Probe.all {
    if before.has_atom(probe.from) and after.has_atom(probe.to) {
      return if reaches(probe, before, after) { :bonded } else { :broken }
    }
  }

  :unknown
}

// The bonds that the order of the links doesn't show, each as the indexes of the link that comes
// first in the backbone and of the one that comes next.
pub fn stray_bonds(links: [Residue]) -> List<(Size, Size)> {
  // Such a bond leaves a loose end where the links are listed, so only those need a search.
  is_joined =
    List.filled_by(links.size + 1, i => { 0 < i < links.size and has_bond(links[i - 1], links[i]) })

  var found = List<(Size, Size)>()
  for i, link in links {
    if not is_joined[i + 1] and (link.has_atom(:carbon) or link.has_atom(:oxygen_3)) {
      for j, other in links {
        if j != i and has_bond(link, other) { found.push((i, j)) }
      }
    }

    if not is_joined[i] and (link.has_atom(:nitrogen) or link.has_atom(:phosphorus)) {
      for j, other in links {
        if j != i and is_joined[j + 1] and has_bond(other, link) { found.push((j, i)) }
      }
    }
  }

  found
}

fn has_bond(before: Residue, after: Residue) -> Bool {
  reaches(:peptide_bond, before, after) or reaches(:ester_bond, before, after)
}

// Any pair of alternative positions will do.
pub fn reaches(probe: Probe, before: Residue, after: Residue) -> Bool {
  before.backbone.any(from => {
    from.role == probe.from
      and after.backbone.any(
        to => to.role == probe.to and from.point.distance_to(to.point) <= probe.reach
      )
  })
}

// Tests for this bond in either direction.
pub fn are_bonded(probe: Probe, one: Residue, other: Residue) -> Bool {
  reaches(probe, one, other) or reaches(probe, other, one)
}

// Those with an atom of any name that's close enough to be bonded to one of these of the link's.
pub fn touching(others: Nearby, link: Residue, roles: [Role]) -> List<Size> {
  var found = List<Size>()
  for atom in link.backbone {
    if roles.has(atom.role) { found.append(others.within(bond_reach, atom.point)) }
  }

  found
}
