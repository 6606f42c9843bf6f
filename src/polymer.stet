// Tells a chain's links from its ligands and waters, and finds where its backbone is broken.
import ./align { Join }
import ./structure { Parents, Residue, Role }

const amino_acids: Set<Text> =
  set_of("ALA ARG ASN ASP CYS GLN GLU GLY HIS ILE LEU LYS MET PHE PRO SER THR TRP TYR VAL UNK")

const nucleotides: Set<Text> = set_of("A C G U I N DA DC DG DT DU DI DN")

fn set_of(names: Str) -> Set<Text> { Set.of(names.words().map(name => "{name}")) }

pub fn is_standard(name: Str) -> Bool { amino_acids.has(name) or nucleotides.has(name) }

// The names that a residue answers to: its own, and those that it's a modified form of.
pub fn known_names(residue: Residue, parents: Parents) -> List<Text> {
  var names = copy residue.names
  for name in residue.names {
    for parent in (parents.get(name) else []) { names.push_unique(parent) }
    if name == "MSE" { names.push_unique("MET") }  // Selenomethionine often has no MODRES record.
  }

  names
}

// Says which of a model's residues belong to the sequence. The kind of record isn't enough to go
// by, since modified residues are HETATM records, and some programs write water as ATOM records.
pub fn find_links(model: [Residue], sequence: [Text], parents: Parents) -> List<Bool> {
  declared = Set.of(sequence)
  is_declared = model.map(residue => known_names(residue, parents).any(name => declared.has(name)))
  var is_link = List.filled_by(model.size, i => {
    not model[i].is_hetero
      and not model[i].is_given_ligand()
      and (is_declared[i] or has_standard_name(model[i]))
  })

  // Beside a protein, a sugar's atoms are a cofactor's, such as ATP.
  is_nucleic = sequence.any(name => nucleotides.has(name))

  // A placed residue may lie among the ligands, so it doesn't move the TER that ends the chain.
  last_in_atom_records = is_link.find_last_where(it_is => it_is) else 0
  for i, residue in model {
    if residue.given_number() is not none { is_link[i] = true }
  }

  first = is_link.find(true) else model.size
  last = is_link.find_last_where(it_is => it_is) else 0
  for i, residue in model {
    if i > last_in_atom_records and residue.follows_ter { break }
    if residue.is_given_ligand() { continue }

    // A standard amino acid in HETATM records is usually a free one, such as a substrate.
    is_modified = is_declared[i] and not has_standard_name(residue)
    has_backbone = has_atom(residue, :alpha_carbon) or (is_nucleic and has_atom(residue, :oxygen_3))
    is_in_line = has_backbone and (not residue.is_hetero or first < i < last)
    if is_modified or is_in_line { is_link[i] = true }
  }

  add_bonded(model, is_declared, edit is_link)
  is_link
}

// Whatever continues the backbone is a link too, wherever the file lists it.
fn add_bonded(model: [Residue], is_declared: [Bool], edit is_link: [Bool]) {
  var to_visit = List<Size>(), candidates = List<Size>()
  for i, residue in model {
    if residue.is_given_ligand() { continue }
    if is_link[i] {
      to_visit.push(i)
    } else if is_declared[i] or has_atom(residue, :alpha_carbon) or has_atom(residue, :oxygen_3) {
      candidates.push(i)
    }
  }

  while to_visit.pop() is some(link) {
    for i in candidates {
      if not is_link[i] and (has_bond(model[link], model[i]) or has_bond(model[i], model[link])) {
        is_link[i] = true
        to_visit.push(i)
      }
    }
  }
}

fn has_standard_name(residue: Residue) -> Bool { residue.names.any(name => is_standard(name)) }

fn has_atom(residue: Residue, role: Role) -> Bool {
  residue.backbone.any(atom => atom.role == role)
}

// Ways to test whether one residue is bonded to the next, best first. The reach is in angstroms.
table Probe     | from: Role    | to: Role      | reach: F64 {
  peptide_bond  | :carbon       | :nitrogen     | 2.0
  ester_bond    | :oxygen_3     | :phosphorus   | 2.0
  alpha_carbons | :alpha_carbon | :alpha_carbon | 4.3
  phosphates    | :phosphorus   | :phosphorus   | 8.0
}

pub fn join(before: Residue, after: Residue) -> Join {
  for probe in Probe.all {
    if has_atom(before, probe.from) and has_atom(after, probe.to) {
      return if reaches(probe, before, after) { :bonded } else { :broken }
    }
  }

  :unknown
}

// Tests whether the last link could just as well be a free residue, such as a substrate.
pub fn may_end_in_ligand(links: [Residue]) -> Bool {
  [.., before, last] = links else return false
  last.ters_before > links[0].ters_before and join(before, last) != :bonded
}

// The bonds that the order of the links doesn't show, each as the indexes of the link that comes
// first in the backbone and of the one that comes next.
pub fn stray_bonds(links: [Residue]) -> List<(Size, Size)> {
  // Such a bond leaves a loose end where the links are listed, so only those need a search.
  is_joined =
    List.filled_by(links.size + 1, i => { 0 < i < links.size and has_bond(links[i - 1], links[i]) })

  var found = List<(Size, Size)>()
  for i, link in links {
    if not is_joined[i + 1] and (has_atom(link, :carbon) or has_atom(link, :oxygen_3)) {
      for j, other in links {
        if j != i and has_bond(link, other) { found.push((i, j)) }
      }
    }

    if not is_joined[i] and (has_atom(link, :nitrogen) or has_atom(link, :phosphorus)) {
      for j, other in links {
        if j != i and is_joined[j + 1] and has_bond(other, link) { found.push((j, i)) }
      }
    }
  }

  found
}

fn has_bond(before: Residue, after: Residue) -> Bool {
  reaches(:peptide_bond, before, after) or reaches(:ester_bond, before, after)
}

// Any pair of alternative positions will do.
fn reaches(probe: Probe, before: Residue, after: Residue) -> Bool {
  before.backbone.any(from => {
    from.role == probe.from
      and after.backbone.any(
        to => to.role == probe.to and from.point.distance_to(to.point) <= probe.reach
      )
  })
}
