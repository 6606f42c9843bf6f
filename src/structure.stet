// A file's chains: what each declares, what was seen of it, and what refers to it.
import ./decisions { Decisions, Place }
import ./labels { Label, NewNumber }
import ./lines { is_in_record, is_mentioned, is_selected }
import ./ranges { RangeLine }
import ./records { Reference }
import ./selections { Selection }
import ./stale { StaleLine }

pub data Point { x: F64, y: F64, z: F64 }

pub fn Point.distance_to(self, other: Point) -> F64 {
  ((@x - other.x).powi(2) + (@y - other.y).powi(2) + (@z - other.z).powi(2)).sqrt()
}

// The atoms that show whether two residues are bonded. Nucleic acids have the last two.
pub table Role | atom_name: Str {
  nitrogen     | "N"
  alpha_carbon | "CA"
  carbon       | "C"
  phosphorus   | "P"
  oxygen_3     | "O3'"
}

pub data BackboneAtom { role: Role, alternative: u8, point: Point }

// Tests whether two atoms must belong to different residues. Some programs leave the letter off an
// atom's first position, so one with a letter and one without may be the same atom, if they're
// close.
fn BackboneAtom.is_double_of(self, other: BackboneAtom) -> Bool {
  if @role != other.role { return false }
  if @alternative == other.alternative { return true }
  (@alternative == ' ' or other.alternative == ' ') and @point.distance_to(other.point) > 3.0
}

// TER records divide a file into stretches, which are counted in two ways. Two residues have the
// same count just if nothing that it counts lies between them.
pub data Stretch {
  of_file: Int = 0,   // This counts every TER, and the ends of models.
  of_chain: Int = 0,  // This counts the TERs in one model that follow the chain's own atoms.
}

pub data Residue {
  label: Label,
  names: List<Text>,  // There are several if its alternative positions are different compounds.
  is_hetero: Bool,    // All its compounds are in HETATM records.
  backbone: List<BackboneAtom> = [],
  other_points: List<Point> = [],  // Where the rest of its atoms are.
  is_repeated: Bool = false,  // Two residues have this name and label, and can't be told apart.
  stretch: Stretch = Stretch {},  // Where its first atom lies among the TER records.
  given: Place? = none,  // What the curator decided about it.
}

pub fn Residue.add_backbone_atom(edit self, atom: BackboneAtom) {
  if @backbone.any(other => atom.is_double_of(other)) {
    @is_repeated = true
    @other_points.push(atom.point)
  } else {
    @backbone.push(atom)
  }
}

pub fn Residue.has_atom(self, role: Role) -> Bool { @backbone.any(atom => atom.role == role) }

pub fn Residue.given_number(self) -> NewNumber? {
  if @given is some(:link(number)) { number } else { none }
}

pub fn Residue.is_given_ligand(self) -> Bool { @given is some(:ligand) }

pub fn Residue.reference(self, chain: u8) -> Reference {
  Reference { chain, target: :named(@names[0]), label: @label }
}

// A chain's residues in one model, in the file's order.
pub type Model = List<Residue>

pub data Chain {
  sequence: List<Text> = [],
  declared_size: Int? = none,
  models: List<Model> = [],
  references: Map<Reference, Int> = Map(),  // Each has the number of the first line that makes it.
  missing: Set<Reference> = Set(),  // REMARK 465 lists the links that weren't seen, in order.
  differing: Set<Reference> = Set(),  // SEQADV lists the links that differ from a database's.
  remarked: List<Remarked> = [],
  range_lines: List<RangeLine> = [],
  record_lines: List<(Reference, Int)> = [],  // Each line's references, but for atoms and remarks.
  decisions: Decisions = Map(),
}

// A record or a remark gives this reference in columns.
pub spec fn Chain.mentions(self, reference: Reference) -> Bool {
  @references.has(reference)
    or any remarked in @remarked { remarked.has_columns and remarked.reference == reference }
}

pub spec fn Chain.selects(self, selection: Selection) -> Bool {
  any filed in @range_lines { filed.selection == selection }
}

// What another remark mentions. Free text can look like a reference without being one.
pub data Remarked { reference: Reference, line: Int, has_columns: Bool }

pub fn Remarked.as_stale(self) -> StaleLine { :reference(@line, @reference.chain) }

// The standard residues that each modified one comes from. PCA may come from GLN or GLU.
pub type Parents = Map<Text, List<Text>>

pub data Structure {
  chains: Map<u8, Chain> = Map(),
  parents: Parents = Map(),
  stale_lines: List<StaleLine> = [],  // These have selections that aren't plain, and so no chain.
}

// Each reference is kept with the chain that it names.
pub spec fn Structure.is_filed(self) -> Bool {
  every id, chain in @chains {
    (every reference, _ in chain.references { reference.chain == id })
      and (every remarked in chain.remarked { remarked.reference.chain == id })
      and every filed in chain.range_lines {
        if filed.selection is some(selection) { selection.chain == id }
      }
  }
}

pub spec fn Structure.mentions(self, reference: Reference) -> Bool {
  @chains.get(reference.chain) is some(chain) and chain.mentions(reference)
}

pub spec fn Structure.has_record_of(self, reference: Reference) -> Bool {
  @chains.get(reference.chain) is some(chain) and chain.references.has(reference)
}

pub spec fn Structure.selects(self, selection: Selection) -> Bool {
  @chains.get(selection.chain) is some(chain) and chain.selects(selection)
}

// It has every reference and plain selection that `rewrite` will come across.
pub spec fn Structure.overlooks_nothing(self, input: [u8]) -> Bool {
  (every selection: Selection {
    if is_selected(input, selection) { @selects(selection) }
  })
    and every reference: Reference {
      (if is_mentioned(input, reference) { @mentions(reference) })
        and if is_in_record(input, reference) { @has_record_of(reference) }
    }
}
