// The names of the standard residues, and the parents that modified ones answer to.
import ./structure { Parents, Residue }

const amino_acids: Set<Text> =
  set_of("ALA ARG ASN ASP CYS GLN GLU GLY HIS ILE LEU LYS MET PHE PRO SER THR TRP TYR VAL UNK")

const nucleotides: Set<Text> = set_of("A C G U I N DA DC DG DT DU DI DN")

fn set_of(names: Str) -> Set<Text> { Set.of(names.words().map(name => "{name}")) }

pub fn is_nucleotide(name: Str) -> Bool { nucleotides.has(name) }

pub fn is_standard(name: Str) -> Bool { amino_acids.has(name) or is_nucleotide(name) }

pub fn has_standard_name(residue: Residue) -> Bool { residue.names.any(name => is_standard(name)) }

// The names that a residue answers to: its own, and those that it's a modified form of.
pub fn known_names(residue: Residue, parents: Parents) -> List<Text> {
  with_parents(residue.names, parents)
}

// The same, of just its nonstandard compounds. It's no ligand while an empty place has one of
// these.
pub fn modified_names(residue: Residue, parents: Parents) -> List<Text> {
  with_parents(residue.names.filter(name => not is_standard(name)), parents)
}

fn with_parents(own: [Text], parents: Parents) -> List<Text> {
  var names = copy own
  for name in own {
    for parent in (parents.get(name) else []) { names.push_unique(parent) }
    if name == "MSE" { names.push_unique("MET") }  // Selenomethionine often has no MODRES record.
  }

  names
}
