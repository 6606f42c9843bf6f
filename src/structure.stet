// Reads a file's chains: what each declares, what was seen of it, and what refers to it.
import ./alternatives { Atom, Compound }
import ./decisions { Decisions, Place }
import ./labels { Label, NewNumber }
import ./lines {
  is_in_record, is_line, is_mentioned, is_record, is_selected, mentions_of, selection_of,
}
import ./ranges { Range }
import ./records { Mention, Reference, byte_at, text_at }
import ./remarks
import ./selections { Selection }

part proofs/structure

pub data Point { x: F64, y: F64, z: F64 }

pub fn Point.distance_to(self, other: Point) -> F64 {
  ((@x - other.x).powi(2) + (@y - other.y).powi(2) + (@z - other.z).powi(2)).sqrt()
}

// The atoms that show whether two residues are bonded. Nucleic acids have the last two.
pub table Role | atom_name: Str {
  nitrogen     | "N"
  alpha_carbon | "CA"
  carbon       | "C"
  phosphorus   | "P"
  oxygen_3     | "O3'"
}

pub data BackboneAtom { role: Role, alternative: u8, point: Point }

// Tests whether two atoms must belong to different residues. Some programs leave the letter off an
// atom's first position, so one with a letter and one without may be the same atom, if they're
// close.
fn BackboneAtom.is_double_of(self, other: BackboneAtom) -> Bool {
  if @role != other.role { return false }
  if @alternative == other.alternative { return true }
  (@alternative == ' ' or other.alternative == ' ') and @point.distance_to(other.point) > 3.0
}

// TER records divide a model into stretches. Two residues of a model have the same count just if no
// TER of that kind lies between them.
pub data Stretch {
  of_file: Int = 0,   // This counts every TER.
  of_chain: Int = 0,  // This counts those that come right after one of the chain's own atoms.
}

pub data Residue {
  label: Label,
  names: List<Text>,  // There are several if its alternative positions are different compounds.
  is_hetero: Bool,    // All its compounds are in HETATM records.
  backbone: List<BackboneAtom> = [],
  other_points: List<Point> = [],  // Where the rest of its atoms are.
  is_repeated: Bool = false,  // Two residues have this name and label, and can't be told apart.
  stretch: Stretch = Stretch {},  // Where its first atom lies among the TER records.
  given: Place? = none,  // What the curator decided about it.
}

pub fn Residue.add_backbone_atom(edit self, atom: BackboneAtom) {
  if @backbone.any(other => atom.is_double_of(other)) {
    @is_repeated = true
    @other_points.push(atom.point)
  } else {
    @backbone.push(atom)
  }
}

pub fn Residue.given_number(self) -> NewNumber? {
  if @given is some(:link(number)) { number } else { none }
}

pub fn Residue.is_given_ligand(self) -> Bool { @given is some(:ligand) }

pub fn Residue.reference(self, chain: u8) -> Reference {
  Reference { chain, target: :named(@names[0]), label: @label }
}

// A chain's residues in one model, in the file's order.
pub type Model = List<Residue>

pub data Chain {
  sequence: List<Text> = [],
  declared_size: Int? = none,
  models: List<Model> = [],
  references: Map<Reference, Int> = Map(),  // Each has the number of the first line that makes it.
  missing: Set<Reference> = Set(),  // REMARK 465 lists the links that weren't seen, in order.
  differing: Set<Reference> = Set(),  // SEQADV lists the links that differ from a database's.
  remarked: List<Remarked> = [],
  selections: List<(Selection, Int)> = [],  // The plain ones, each with its line's number.
  ranges: List<Range> = [],  // Refmac's, and the plain selections that go by number.
  record_lines: List<(Reference, Int)> = [],  // Each line's references, but for atoms and remarks.
  decisions: Decisions = Map(),
}

// A record or a remark gives this reference in columns.
pub spec fn Chain.mentions(self, reference: Reference) -> Bool {
  @references.has(reference)
    or any remarked in @remarked { remarked.has_columns and remarked.reference == reference }
}

pub spec fn Chain.selects(self, selection: Selection) -> Bool {
  any filed in @selections { filed.0 == selection }
}

// What another remark mentions. Free text can look like a reference without being one.
pub data Remarked { reference: Reference, line: Int, has_columns: Bool }

// The standard residues that each modified one comes from. PCA may come from GLN or GLU.
pub type Parents = Map<Text, List<Text>>

pub data Structure {
  chains: Map<u8, Chain> = Map(),
  parents: Parents = Map(),
  selection_lines: List<Int> = [],  // These have selections that aren't plain.
}

// Each reference is kept with the chain that it names.
pub spec fn Structure.is_filed(self) -> Bool {
  every id, chain in @chains {
    (every reference, _ in chain.references { reference.chain == id })
      and (every remarked in chain.remarked { remarked.reference.chain == id })
      and every filed in chain.selections { filed.0.chain == id }
  }
}

pub spec fn Structure.mentions(self, reference: Reference) -> Bool {
  @chains.get(reference.chain) is some(chain) and chain.mentions(reference)
}

pub spec fn Structure.has_record_of(self, reference: Reference) -> Bool {
  @chains.get(reference.chain) is some(chain) and chain.references.has(reference)
}

pub spec fn Structure.selects(self, selection: Selection) -> Bool {
  @chains.get(selection.chain) is some(chain) and chain.selects(selection)
}

// It has every reference and plain selection that `rewrite` will come across.
pub spec fn Structure.overlooks_nothing(self, input: [u8]) -> Bool {
  (every selection: Selection {
    if is_selected(input, selection) { @selects(selection) }
  })
    and every reference: Reference {
      (if is_mentioned(input, reference) { @mentions(reference) })
        and if is_in_record(input, reference) { @has_record_of(reference) }
    }
}

pub type Unreadable =
  | byte_order_mark
  | no_atoms
  | bad_number(line: Int, column: Int)
  | bad_coordinates(line: Int)

pub Unreadable is Shown {
  fn text(self) -> Text {
    match self {
      :byte_order_mark => "line 1: a byte-order mark shifts the columns"
      :no_atoms => "there are no ATOM or HETATM records"
      :bad_number(line, column) => "line {line}: expected a residue number in columns {column}-{column + 3}, and then a blank or a letter"
      :bad_coordinates(line) => "line {line}: expected three coordinates in columns 31-54"
    }
  }
}

// What's been read of a chain in the current model.
data OpenChain {
  compounds: List<Compound> = [],
  indexes: Map<(Text, Label), Size> = Map(),
  ter_count: Int = 0,
}

data Reader {
  structure: Structure,
  open: Map<u8, OpenChain> = Map(),
  last_chain: u8? = none,
  ter_count: Int = 0,
}

pub fn read(input: [u8]) -> Structure {
  claim if succeeds { result.is_filed() and result.overlooks_nothing(input) }

  if input.starts_with([0xEF, 0xBB, 0xBF]) { fail Unreadable.byte_order_mark }

  var reader = Reader { structure: Structure {} }, done: Size = 0, line_number = 0
  while done < input.size {
    invariant every start: Int, end: Int {
      if is_line(input, start, end) and start < done {
        reader.structure.has_all(mentions_of(input[start..end]), is_record(input[start..end]))
          and if selection_of(input[start..end]) is some(selection) {
            reader.structure.selects(selection)
          }
      }
    }

    line_end = lines.end_of_line(input, done)
    line_number += 1
    reader.read_line(input[done..line_end], line_number)
    done = line_end
  }

  if reader.last_chain is none { fail Unreadable.no_atoms }
  reader.end_model()
  take reader.structure
}

fn Structure.chain(edit self, id: u8) -> edit Chain { @chains.get_or_insert(id, Chain {}) }

fn Reader.read_line(edit self, whole_line: [u8], line_number: Int) {
  claim @structure.builds_on(old @structure)
  claim if succeeds {
    @structure.has_all(mentions_of(whole_line), is_record(whole_line))
      and if selection_of(whole_line) is some(selection) { @structure.selects(selection) }
  }

  line = records.without_ending(whole_line)
  mentions = records.mentions(line) catch e { fail Unreadable.bad_number(line_number, e.column) }
  if remarks.is_remark(line) {
    @structure.add_remark(line, mentions, line_number)
    return
  }

  @structure.add_record(mentions, line_number)

  if records.is_atom(line) {
    point = read_point(line) else fail Unreadable.bad_coordinates(line_number)
    @add_atom(line, mentions[0].reference, point, line_number)
    return
  }

  @structure.add_record_line(mentions, line_number)
  match records.record_name(line) {
    "SEQRES" => @structure.chain(byte_at(line, 12)).add_sequence(line)
    "MODRES" =>
      @structure.parents.get_or_insert(text_at(line, 13, 3), []).push_unique(text_at(line, 25, 3))
    "SEQADV" => if mentions.first() is some(mention) {
      @structure.chain(mention.reference.chain).differing.add(mention.reference)
    }
    "MODEL" | "ENDMDL" => @end_model()
    "TER" => @terminate_chain()
    else => {}
  }
}

fn Structure.add_record(edit self, mentions: [Mention], line_number: Int) {
  claim @builds_on(old self) and @has_all(mentions, true)

  for done, mention in mentions {
    invariant @builds_on(old self) and @has_all(mentions[..done], true)

    _ = @chain(mention.reference.chain).references.get_or_insert(mention.reference, line_number)
  }
}

fn Structure.add_record_line(edit self, mentions: [Mention], line_number: Int) {
  claim @builds_on(old self)

  for mention in mentions {
    @chain(mention.reference.chain).record_lines.push((mention.reference, line_number))
  }
}

fn Structure.add_remarked(edit self, take remarked: Remarked) {
  claim @builds_on(old self)
  claim if (old remarked).has_columns { @mentions((old remarked).reference) }

  @chain(remarked.reference.chain).remarked.push(remarked)
}

fn Structure.add_selection(edit self, selection: Selection, line_number: Int) {
  claim @builds_on(old self) and @selects(selection)

  @chain(selection.chain).selections.push((selection, line_number))
  if selection.has_colon {
    @add_range(
      selection.reference(selection.first),
      selection.reference(selection.last),
      line_number,
    )
  }
}

fn Structure.add_range(edit self, first: Reference, last: Reference, line: Int) {
  claim @builds_on(old self)

  if first.chain == last.chain {
    @chain(first.chain).ranges.push(Range { first, last, line })
  } else {
    @chain(first.chain).ranges.push(Range { first, last: none, line })
    @chain(last.chain).ranges.push(Range { first: none, last, line })
  }
}

fn Structure.add_remark(edit self, line: [u8], mentions: [Mention], line_number: Int) {
  claim @builds_on(old self)
  claim @has_all(mentions, line.starts_with("REMARK 465"))
  claim if selections.read(line) is some(selection) { @selects(selection) }

  remark = remarks.read(line)
  if remark.has_selection { @selection_lines.push(line_number) }
  for reference in remark.in_prose {
    @add_remarked(Remarked { reference, line: line_number, has_columns: false })
  }

  if remark.is_range {
    @add_range(mentions[0].reference, mentions[1].reference, line_number)
  }

  is_missing = line.starts_with("REMARK 465")
  if is_missing { @add_record(mentions, line_number) }
  for done, mention in mentions {
    invariant @builds_on(old self) and @has_all(mentions[..done], is_missing)
    invariant if is_missing { @has_all(mentions, true) }

    reference = mention.reference
    if is_missing {
      @chain(reference.chain).missing.add(reference)
    } else {
      @add_remarked(Remarked { reference, line: line_number, has_columns: true })
    }
  }

  if remark.plain_selection is some(selection) { @add_selection(selection, line_number) }
}

fn Chain.add_sequence(edit self, line: [u8]) {
  @declared_size = text_at(line, 14, 4).to_int()
  for name in records.columns(line, 20, 51).words() { @sequence.push(name.utf8_lossy()) }
}

fn Reader.end_model(edit self) {
  claim @structure.builds_on(old @structure)

  for id, open in replace(edit @open, Map()) {
    @structure.chain(id).models.push(alternatives.join(open.compounds))
  }
}

// A TER record is often blank, so it ends whichever chain came last.
fn Reader.terminate_chain(edit self) {
  @ter_count += 1
  id = @last_chain else return
  edit open = @open.get(id) else return
  open.ter_count += 1
}

// A compound's atoms needn't be together: some programs list each alternative position in a block.
fn Reader.add_atom(edit self, line: [u8], reference: Reference, point: Point, line_number: Int) {
  @last_chain = reference.chain
  edit open = @open.get_or_insert(reference.chain, OpenChain {})
  name = text_at(line, 18, 3)
  atom = Atom { line: line_number, letter: byte_at(line, 17), role: role_of(line, name), point }
  index = open.indexes.get_or_insert((name, reference.label), open.compounds.size)
  if index < open.compounds.size {
    open.compounds[index].atoms.push(atom)
    return
  }

  open.compounds.push(Compound {
    name,
    label: reference.label,
    is_hetero: line.starts_with("HETATM"),
    stretch: Stretch { of_file: @ter_count, of_chain: open.ter_count },
    atoms: [atom],
  })
}

fn role_of(line: [u8], compound_name: Str) -> Role? {
  name = text_at(line, 13, 4)
  if name == compound_name { return none }  // This is an ion, such as calcium.
  if name == "O3*" { return :oxygen_3 }     // This is its name in older files.
  try Role.all.first_where(role => role.atom_name == name)
}

fn read_point(line: [u8]) -> Point? {
  fields = try line.slice(30, 54)
  Point {
    x: try fields[..8].trim().to_float(),
    y: try fields[8..16].trim().to_float(),
    z: try fields[16..].trim().to_float(),
  }
}
