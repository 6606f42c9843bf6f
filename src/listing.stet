// Words the table of old and new numbers.
import unicode
import ./entries { Entry }
import ./plan { Plan }
import ./records { chain_name }

pub type Listing { rows: List<List<Text>> }

pub fn Listing.new() -> Listing {
  Listing { rows: [["chain", "residue", "old", "new", "note"]] }
}

pub fn Listing.add(edit self, id: u8, sequence: [Text], chain_plan: Plan) {
  @rows.append(rows_of(id, sequence, chain_plan))
}

pub fn Listing.text(self) -> Text { unicode.format_table(@rows, [:left, :left, :right, :right]) }

fn rows_of(id: u8, sequence: [Text], chain_plan: Plan) -> List<List<Text>> {
  var rows = List<List<Text>>()
  for entry in chain_plan.in_order() {
    note: Text = if chain_plan.placed.has(entry) {
      placed_note(entry, sequence)
    } else {
      entry.kind.note
    }

    rows.push([chain_name(id), entry.names[0], "{entry.label}", "{entry.label_after()}", note])
  }

  rows.dedup()  // A ligand has a second entry if a later model gives it another name as well.
  rows
}

fn placed_note(entry: Entry, sequence: [Text]) -> Text {
  if entry.kind != :seen { return "placed, {entry.kind.note}" }
  declared = sequence[(entry.number else panic("a link has a number")) - 1]
  if entry.names.has(declared) { "placed" } else { "placed, the sequence has {declared}" }
}
