// Reads a file into a Structure, a line at a time.
import ./alternatives { Atom, Compound }
import ./labels { Label }
import ./lines { is_line, is_record, mentions_of, selection_of }
import ./ranges { RangeLine }
import ./records { Mention, Reference, byte_at, text_at }
import ./remarks { Remark }
import ./selections { Selection }
import ./structure { Chain, Point, Remarked, Role, Stretch, Structure }

part proofs/reader

pub type Unreadable =
  | byte_order_mark
  | no_atoms
  | bad_number(line: Int, column: Int)
  | bad_coordinates(line: Int)

pub Unreadable is Shown {
  fn text(self) -> Text {
    match self {
      :byte_order_mark => "line 1: a byte-order mark shifts the columns"
      :no_atoms => "there are no ATOM or HETATM records"
      :bad_number(line, column) => "line {line}: expected a residue number in columns {column}-{column + 3}, and then a blank or a letter"
      :bad_coordinates(line) => "line {line}: expected three coordinates in columns 31-54"
    }
  }
}

// What's been read of a chain in the current model.
data OpenChain {
  compounds: List<Compound> = [],
  indexes: Map<(Text, Label), Size> = Map(),  // Where each name and label is in `compounds`.
  stretch: Int = 0,                           // The next compound's `Stretch.of_chain`.
}

data Reader {
  structure: Structure,
  open: Map<u8, OpenChain> = Map(),
  last_chain: u8? = none,
  stretch: Int = 0,  // The next compound's `Stretch.of_file`.
}

pub fn read(input: [u8]) -> Structure {
  claim if succeeds { result.is_filed() and result.overlooks_nothing(input) }

  if input.starts_with([0xEF, 0xBB, 0xBF]) { fail Unreadable.byte_order_mark }

  var reader = Reader { structure: Structure {} }, done: Size = 0, line_number = 0
  while done < input.size {
    invariant every start: Int, end: Int {
      if is_line(input, start, end) and start < done {
        has_all(reader.structure, mentions_of(input[start..end]), is_record(input[start..end]))
          and if selection_of(input[start..end]) is some(selection) {
            reader.structure.selects(selection)
          }
      }
    }

    line_end = lines.end_of_line(input, done)
    line_number += 1
    reader.read_line(input[done..line_end], line_number)
    done = line_end
  }

  if reader.last_chain is none { fail Unreadable.no_atoms }
  reader.end_model()
  take reader.structure
}

fn Reader.chain(edit self, id: u8) -> edit Chain { @structure.chains.get_or_insert(id, Chain {}) }

fn Reader.read_line(edit self, whole_line: [u8], line_number: Int) {
  claim builds_on(@structure, old @structure)
  claim if succeeds {
    has_all(@structure, mentions_of(whole_line), is_record(whole_line))
      and if selection_of(whole_line) is some(selection) { @structure.selects(selection) }
  }

  line = records.without_ending(whole_line)
  mentions = records.mentions(line) catch e { fail Unreadable.bad_number(line_number, e.column) }
  if remarks.is_remark(line) {
    @add_remark(line, mentions, line_number)
    return
  }

  @add_record(mentions, line_number)

  if records.is_atom(line) {
    point = read_point(line) else fail Unreadable.bad_coordinates(line_number)
    @add_atom(line, mentions[0].reference, point, line_number)
    return
  }

  @add_record_line(mentions, line_number)
  match records.record_name(line) {
    "SEQRES" => add_sequence(edit @chain(byte_at(line, 12)), line)
    "MODRES" =>
      @structure.parents.get_or_insert(text_at(line, 13, 3), []).push_unique(text_at(line, 25, 3))
    "SEQADV" => if mentions.first() is some(mention) {
      @chain(mention.reference.chain).differing.add(mention.reference)
    }
    "MODEL" | "ENDMDL" => @end_model()
    "TER" => @terminate_chain()
    else => {}
  }
}

fn Reader.add_record(edit self, mentions: [Mention], line_number: Int) {
  claim builds_on(@structure, old @structure) and has_all(@structure, mentions, true)

  for done, mention in mentions {
    invariant builds_on(@structure, old @structure) and has_all(@structure, mentions[..done], true)

    _ = @chain(mention.reference.chain).references.get_or_insert(mention.reference, line_number)
  }
}

fn Reader.add_record_line(edit self, mentions: [Mention], line_number: Int) {
  claim builds_on(@structure, old @structure)

  for mention in mentions {
    @chain(mention.reference.chain).record_lines.push((mention.reference, line_number))
  }
}

fn Reader.add_remarked(edit self, take remarked: Remarked) {
  claim builds_on(@structure, old @structure)
  claim if (old remarked).has_columns { @structure.mentions((old remarked).reference) }

  @chain(remarked.reference.chain).remarked.push(remarked)
}

// Each chain that the remark's ranges name gets one RangeLine for them.
fn Reader.add_ranges(edit self, remark: Remark, line: Int) {
  claim builds_on(@structure, old @structure)
  claim if remark.plain_selection is some(selection) { @structure.selects(selection) }

  selected = remark.plain_selection?.chain
  for id in remark.refmac_chains() {
    invariant builds_on(@structure, old @structure)

    if id == selected { continue }
    @chain(id).range_lines.push(RangeLine { line, refmac: remark.refmac_range_in(id) })
  }

  selection = remark.plain_selection else return
  refmac = remark.refmac_range_in(selection.chain)
  @chain(selection.chain).range_lines.push(RangeLine { line, refmac, selection })
}

fn Reader.add_remark(edit self, line: [u8], mentions: [Mention], line_number: Int) {
  claim builds_on(@structure, old @structure)
  claim has_all(@structure, mentions, line.starts_with("REMARK 465"))
  claim if selections.read(line) is some(selection) { @structure.selects(selection) }

  remark = remarks.read(line)
  if remark.has_other_selection { @structure.stale_lines.push(:selection(line_number)) }
  for reference in remark.in_prose {
    @add_remarked(Remarked { reference, line: line_number, has_columns: false })
  }

  is_missing = line.starts_with("REMARK 465")
  if is_missing { @add_record(mentions, line_number) }
  for done, mention in mentions {
    invariant builds_on(@structure, old @structure)
      and has_all(@structure, mentions[..done], is_missing)
    invariant if is_missing { has_all(@structure, mentions, true) }

    reference = mention.reference
    if is_missing {
      @chain(reference.chain).missing.add(reference)
    } else {
      @add_remarked(Remarked { reference, line: line_number, has_columns: true })
    }
  }

  @add_ranges(remark, line_number)
}

fn add_sequence(edit chain: Chain, line: [u8]) {
  chain.declared_size = text_at(line, 14, 4).to_int()
  for name in records.columns(line, 20, 51).words() { chain.sequence.push(name.utf8_lossy()) }
}

fn Reader.end_model(edit self) {
  claim builds_on(@structure, old @structure)

  for id, open in replace(edit @open, Map()) {
    @chain(id).models.push(alternatives.join(open.compounds))
  }

  @stretch += 1
}

// A TER record is often blank, so it ends whichever chain came last.
fn Reader.terminate_chain(edit self) {
  @stretch += 1
  id = @last_chain else return
  edit open = @open.get(id) else return
  open.stretch += 1
}

// A compound's atoms needn't be together: some programs list each alternative position in a block.
fn Reader.add_atom(edit self, line: [u8], reference: Reference, point: Point, line_number: Int) {
  @last_chain = reference.chain
  edit open = @open.get_or_insert(reference.chain, OpenChain {})
  name = text_at(line, 18, 3)
  atom = Atom { line: line_number, letter: byte_at(line, 17), role: role_of(line, name), point }
  index = open.indexes.get_or_insert((name, reference.label), open.compounds.size)
  if index < open.compounds.size {
    open.compounds[index].atoms.push(atom)
    return
  }

  open.compounds.push(Compound {
    name,
    label: reference.label,
    is_hetero: line.starts_with("HETATM"),
    stretch: Stretch { of_file: @stretch, of_chain: open.stretch },
    atoms: [atom],
  })
}

fn role_of(line: [u8], compound_name: Str) -> Role? {
  name = records.columns(line, 13, 4).trim()
  if name == compound_name.bytes { return none }  // This is an ion, such as calcium.
  if name == "O3*" { return :oxygen_3 }           // This is its name in older files.
  try Role.all.first_where(role => role.atom_name.bytes == name)
}

fn read_point(line: [u8]) -> Point? {
  fields = try line.slice(30, 54)
  Point {
    x: try fields[..8].trim().to_float(),
    y: try fields[8..16].trim().to_float(),
    z: try fields[16..].trim().to_float(),
  }
}
