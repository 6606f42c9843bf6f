// Where each kind of record refers to residues. Columns count from 1, as in the PDB format's guide.
import ./labels { Label, Width, number_width }
import ./remarks
import ./selections { Selection }

// What a record says about its residue, apart from the chain and the label.
pub type Target =
  | named(Text)
  | link      // It gives no name, but means a residue of the sequence.
  | anything  // It gives no name, and may mean a ligand too.

// A range's ends mean links, since ligands don't keep their order among those. But a range of just
// one residue may be a ligand.
pub fn target_of_ends(spans_one: Bool) -> Target {
  if spans_one { :anything } else { :link }
}

pub data Reference { chain: u8, target: Target, label: Label }

pub Reference is Shown {
  fn text(self) -> Text {
    name = if @target is :named(given) { given } else { "residue" }
    "{name} {chain_name(@chain)} {@label}"
  }
}

// A reference in a line. Its number starts at the index `at`.
pub data Mention { at: Size, width: Width = number_width, reference: Reference }
  where width >= number_width

// Each number lies within the line, and no two labels share a column.
pub spec fn are_apart(found: [Mention], line_size: Int) -> Bool {
  every j in 0..found.size {
    found[j].at + found[j].width <= line_size
      and every i in 0..j { found[i].at + found[i].width < found[j].at }
  }
}

// Nor does one share a column with the line's plain selection, if it has one.
pub spec fn precede(found: [Mention], plain: Selection?) -> Bool {
  if plain is some(selection) {
    every mention in found { mention.at + mention.width < selection.first.at }
  }
}

pub type BadNumber { pub column: Int }

type Column = Int where 1 <= it <= 80
type NameField = at(Column) | link | anything

data Field { name: NameField, chain: Column, number: Column, width: Width = number_width }
  where width >= number_width

fn field(name: Column, chain: Column, number: Column) -> Field {
  Field { name: :at(name), chain, number }
}

// A coordinate record is known by its first four letters, as a long serial number may follow them.
pub fn is_atom(line: [u8]) -> Bool { line.starts_with("ATOM") or line.starts_with("HETATM") }

// A long serial number may run into a TER's first six columns too.
pub fn record_name(line: [u8]) -> Text {
  if line.starts_with("TER") and not byte_at(line, 4).is_letter() { return "TER" }
  text_at(line, 1, 6)
}

fn fields_of(line: [u8]) -> List<Field> {
  claim every j in 0..result.size {
    every i in 0..j { result[i].number + result[i].width < result[j].number }
  }

  if is_atom(line) { return [field(18, 22, 23)] }
  match record_name(line) {
    "ANISOU" | "SIGATM" | "SIGUIJ" | "TER" => [field(18, 22, 23)]
    "HELIX" => [field(16, 20, 22), field(28, 32, 34)]
    "SHEET" => [field(18, 22, 23), field(29, 33, 34), field(46, 50, 51), field(61, 65, 66)]
    "TURN" => [field(16, 20, 21), field(27, 31, 32)]
    "SSBOND" | "CISPEP" => [field(12, 16, 18), field(26, 30, 32)]
    "LINK" | "LINKR" | "SLTBRG" => [field(18, 22, 23), field(48, 52, 53)]
    "HYDBND" => [
      field(18, 22, 24),
      Field { name: :anything, chain: 36, number: 38 },
      field(49, 53, 55),
    ]
    "SITE" => [field(19, 23, 24), field(30, 34, 35), field(41, 45, 46), field(52, 56, 57)]
    "MODRES" | "SEQADV" => [field(13, 17, 19)]
    "HET" => [field(8, 13, 14)]
    "DBREF" if maps_to_itself(line) => [first_link, last_link, database_first, database_last]
    "DBREF" | "DBREF1" => [first_link, last_link]
    else => []
  }
}

// The ends of a DBREF's two ranges.
const first_link = Field { name: :link, chain: 13, number: 15 }
const last_link = Field { name: :link, chain: 13, number: 21 }
const database_first = Field { name: :link, chain: 13, number: 56, width: 5 }
const database_last = Field { name: :link, chain: 13, number: 63, width: 5 }

// Tests whether a DBREF's database range is the same residues of the same entry.
fn maps_to_itself(line: [u8]) -> Bool {
  id_code = text_at(line, 8, 4)
  text_at(line, 27, 6) == "PDB"
    and not id_code.is_empty()
    and text_at(line, 34, 8).equals_no_case_ascii(id_code)
    and have_same_label(line, first_link, database_first)
    and have_same_label(line, last_link, database_last)
}

// The numbers may be padded in different ways, or both be blank.
fn have_same_label(line: [u8], one: Field, other: Field) -> Bool {
  digits = text_at(line, one.number, one.width)
  other_digits = text_at(line, other.number, other.width)
  (digits == other_digits or (digits.to_int() is some(number) and other_digits.to_int() == number))
    and byte_at(line, one.number + one.width) == byte_at(line, other.number + other.width)
}

// Returns a line's references, from left to right.
pub fn mentions(line: [u8]) -> List<Mention> {
  claim if succeeds {
    are_apart(result, line.size) and precede(result, selections.read(line))
  }

  claim if succeeds and is_atom(line) {
    result.size == 1 and result[0].at == 22 and result[0].width == 4
  }

  if remarks.is_remark(line) { return remarks.read(line).mentions }

  var found = List<Mention>()
  fields = fields_of(line)
  for i, each_field in fields {
    invariant every mention in found {
      every j in i..fields.size { mention.at + mention.width + 1 < fields[j].number }
    }

    if read_field(line, each_field) is some(mention) { found.push(mention) }
  }

  found
}

// Many fields are optional, such as a first strand's registration, so a blank one is no reference.
fn read_field(line: [u8], place: Field) -> Mention? {
  is_blank = columns(line, place.number, place.width + 1).trim().is_empty()
  if is_blank and not is_atom(line) { return none }

  at = place.number - 1
  label = labels.read(line, at, place.width) else fail BadNumber { column: place.number }
  is_spilled = label.letter is none and byte_at(line, place.number + place.width) != ' '
  if is_spilled { fail BadNumber { column: place.number } }

  target: Target = match place.name {
    :at(column) => named_or_anything(text_at(line, column, 3))
    :link => :link
    :anything => :anything
  }

  reference = Reference { chain: byte_at(line, place.chain), target, label }
  Mention { at, width: place.width, reference }
}

fn named_or_anything(take name: Text) -> Target {
  if name.is_empty() { :anything } else { :named(name) }
}

// A line may leave out its trailing blanks, so these three accept columns that are past its end.
pub fn columns(line: [u8], first: Column, width: Column) -> [u8] {
  line[min(first - 1, line.size)..].first_items(width)
}

pub fn text_at(line: [u8], first: Column, width: Column) -> Text {
  columns(line, first, width).trim().utf8_lossy()
}

pub fn byte_at(line: [u8], column: Column) -> u8 {
  if column <= line.size { line[column - 1] } else { ' ' }
}

// A blank chain identifier is shown as an underscore.
pub fn chain_name(chain: u8) -> Text {
  if chain == ' ' { "_" } else { "{Char(chain)}" }
}

pub fn without_ending(line: [u8]) -> [u8] {
  var size = line.size
  if size > 0 and line[size - 1] == '\n' { size -= 1 }
  if size > 0 and line[size - 1] == '\r' { size -= 1 }
  line[..size]
}
