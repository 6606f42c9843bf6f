// Builds small PDB files for the tests, and shows what the program makes of them.
import ./reader
import ./renumber { renumber }
import ./structure { Chain, Model }

// One atom on the x axis. `residue` is columns 17 to 27, as in "AGLY A  12B".
pub fn atom(name: Str, residue: Str, x: F64, record: Str = "ATOM") -> Text {
  place = "{x.to_fixed(3).pad_start(8)}   0.000   0.000"
  "{record.pad_end(6)}    1  {name.pad_end(3)}{residue.pad_end(11)}   {place}  1.00 20.00\n"
}

// A residue's number in its four columns.
pub fn padded(number: Int) -> Text { "{number}".pad_start(4) }

// Three atoms with these names, where N, CA and C belong. Those in consecutive slots are bonded.
pub fn backbone(names: [Str], residue: Str, slot: Int, record: Str) -> Text {
  x = 3.8 * F64(slot)
  atom(names[0], residue, x, record)
    + atom(names[1], residue, x + 1.2, record)
    + atom(names[2], residue, x + 2.47, record)
}

pub fn amino(residue: Str, slot: Int, record: Str = "ATOM") -> Text {
  backbone(["N", "CA", "C"], residue, slot, record)
}

// GFP's chromophore, which has other names for its backbone's atoms.
pub fn chromophore(residue: Str, slot: Int) -> Text {
  backbone(["N1", "CA1", "C3"], residue, slot, "HETATM")
}

pub fn nucleotide(residue: Str, slot: Int, record: Str = "ATOM") -> Text {
  x = 6.0 * F64(slot)
  atom("P", residue, x, record) + atom("O3'", residue, x + 4.4, record)
}

pub fn water(chain_and_label: Str) -> Text { atom("O", " HOH {chain_and_label}", -50.0, "HETATM") }

pub fn seqres(chain: Str, sequence: Str) -> Text {
  names = sequence.words().map(name => name.pad_start(3))
  var text = "", serial = 0
  for row in names.chunks(13) {
    serial += 1
    text.add("SEQRES{padded(serial)} {chain} {padded(names.size)}  {row.join(" ")}\n")
  }

  text
}

// Residues such as "ALA 52, GLY 52A, /SER -3", where a slash is a break in the backbone.
pub fn chain_of(residues: Str, chain: Str = "A") -> Text {
  var text = "", slot = 0
  for residue in residues.split_text(", ") {
    slot += if residue.starts_with("/") { 3 } else { 1 }
    (name, some(label)) = residue.trim_prefix("/").cut(' ') else panic("a residue needs a label")
    width = if label[label.size - 1].is_letter() { 5 } else { 4 }
    text.add(amino(" {name} {chain}{label.pad_start(width)}", slot))
  }

  text
}

pub fn models(first: Str, second: Str) -> Text { "MODEL\n{first}ENDMDL\nMODEL\n{second}ENDMDL\n" }

// REMARK 465, for rows such as "MET A    -1".
pub fn missing(rows: [Str]) -> Text { rows.map(row => "REMARK 465     {row}\n").join("") }

// What comes before a selection on its line.
pub const selecting = "REMARK   3    SELECTION: "

const three_links = seqres("A", "CYS M3L CYS")
  + amino(" CYS A 111", 0)
  + amino(" M3L A 112", 1, "HETATM")
  + amino(" CYS A 113", 2)

// A remark about those links as it comes out, with a note if it gets a warning.
pub fn remark_after(remark: Str, rest: Str = "") -> Text {
  renumbered = renumber("{remark}\n{three_links}{rest}")
  line = renumbered.output.utf8_lossy().lines()[0]
  if renumbered.warnings.is_empty() { line } else { "{line} (warned)" }
}

pub fn chain_a(input: Str) -> Chain {
  reader.read(input).chains.get('A') else panic("there's no chain A")
}

// As in "SER/PRO 1, HOH 1".
pub fn listed(model: Model) -> Text {
  model.map(residue => "{residue.names.join("/")} {residue.label}").join(", ")
}
