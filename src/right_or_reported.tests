// Writes every short chain in the untidy ways that real files have. Such a chain may be reported,
// but it must never get a wrong number.
import ./renumber { renumber }
import ./samples { amino, atom, nucleotide, padded, seqres, water }

table Polymer  | leader: Str | one: Str | other: Str {
  protein      | "TRP"       | "ALA"    | "GLY"
  nucleic_acid | "  C"       | "  A"    | "  G"
}

fn Polymer.backbone(self, residue: Str, slot: Int) -> Text {
  if self == :protein { amino(residue, slot) } else { nucleotide(residue, slot) }
}

const size = 4

// Each place has one of two names, and was seen or not. An unseen leader comes before them all,
// since a chain's last link may rightly be bonded to its first.
data Short { polymer: Polymer, names: Int, seen: Int }

fn Short.name(self, i: Int) -> Text {
  if ((@names >> i) & 1) == 0 { @polymer.one } else { @polymer.other }
}

fn Short.is_seen(self, i: Int) -> Bool { 0 <= i < size and ((@seen >> i) & 1) == 1 }

fn Short.header(self) -> Text {
  seqres("A", "{@polymer.leader} {List.filled_by(size, i => @name(i)).join(" ")}")
}

// The link's number is `offset` more than the right one.
fn Short.link(self, i: Int, offset: Int) -> Text {
  if not @is_seen(i) { return "" }
  @polymer.backbone(" {@name(i)} A{padded(i + 2 + offset)}", i)
}

fn Short.links(self, from: Int = 0, to: Int = size) -> Text {
  List.filled_by(to - from, i => @link(from + i, 50)).join("")
}

// Every chain in which the link at `i` was seen.
fn chains_with(i: Int, polymer: Polymer) -> List<Short> {
  List
    .filled_by(1 << (2 * size), n => Short { polymer, names: n >> size, seen: n % (1 << size) })
    .filter(chain => chain.is_seen(i))
}

// `file_at` writes the file with numbers that are off by the given amount.
fn expect_right_or_reported(file_at: fn(Int) -> Text) {
  renumbered = renumber(file_at(50))
  expect renumbered.output.utf8_lossy()
    == file_at(if renumbered.unchanged.is_empty() { 0 } else { 50 })
}

test "a link that's bonded to another gets no wrong number, wherever it's listed" {
  moved = each(0..size)
  for chain in chains_with(moved, each(Polymer.all)) {
    if not chain.is_seen(moved - 1) and not chain.is_seen(moved + 1) { continue }
    for position in 0..size {
      var order = List.filled_by(size, i => i).filter(i => i != moved)
      order.insert(position, moved)
      expect_right_or_reported(
        offset => chain.header() + order.map(i => chain.link(i, offset)).join("")
      )
    }
  }
}

test "a link gets no wrong number, whichever of its atoms are missing" {
  partial = each(0..size)
  kept = each(0..7)
  for chain in chains_with(partial, each(Polymer.all)) {
    expect_right_or_reported(offset => {
      var text = chain.header()
      for i in 0..size {
        for k, line in chain.link(i, offset).lines() {
          // An atom that's lost to the backbone stays as one of the side chain's.
          is_lost = i == partial and ((kept >> k) & 1) == 0
          text.add(if is_lost { "{line[..12]} CB {line[16..]}\n" } else { "{line}\n" })
        }
      }

      text
    })
  }
}

test "a modified link gets no wrong number, whatever other parent its compound has" {
  modified = each(0..size)
  is_own_first = each(false, true)
  for chain in chains_with(modified, each(Polymer.all)) {
    parent = chain.name(modified)
    other = if parent == chain.polymer.one { chain.polymer.other } else { chain.polymer.one }
    theirs = "MODRES 1ABC XYZ B    1  {other}\n"
    expect_right_or_reported(offset => {
      own = "MODRES 1ABC XYZ A {padded(modified + 2 + offset)}  {parent}\n"
      var text = chain.header() + if is_own_first { own + theirs } else { theirs + own }
      for i in 0..size {
        link = chain.link(i, offset)
        text.add(if i == modified { link.replace("{parent} A", "XYZ A") } else { link })
      }

      text
    })
  }
}

fn expect_told_of_ligand(input: Str, residue: Str) {
  renumbered = renumber(input)
  expect renumbered.output.utf8_lossy() == input and renumbered.unchanged.size == 1
  report = "{renumbered.unchanged[0]}"
  expect report.contains("{residue.words().list().join(" ")} comes after a TER")
  expect report.contains("a ligand belongs in HETATM records")
}

test "a free residue after a TER is reported, whatever it is and whatever lies between" {
  ion = atom("ZN", "  ZN B   1", 70.0, "HETATM")
  between = each(
    "TER\n",
    "TER\n{water("A 201")}",
    "{water("A 201")}TER\n",
    "{ion}TER\n",
    "TER\n{amino(" GLY A 202", 30)}",
  )
  has_backbone = each(true, false)
  for chain in chains_with(1, each(Polymer.all)) {
    for name in [chain.polymer.one, "UNK"] {
      residue = " {name} A 301"
      free = if has_backbone {
        chain.polymer.backbone(residue, 20)
      } else {
        atom("CB", residue, 9.0)
      }

      expect_told_of_ligand(chain.header() + chain.links() + between + free, residue)
    }
  }
}

test "so is one that has a link's label, in a model that needs no alignment" {
  for chain in chains_with(0, each(Polymer.all)) {
    residue = "{chain.name(size - 1)} A  55"
    second = chain.links(to: size - 1) + "TER\n" + chain.polymer.backbone(" {residue}", 20)
    whole = Short { ..chain, seen: (1 << size) - 1 }
    expect_told_of_ligand("{chain.header()}MODEL\n{whole.links()}MODEL\n{second}", residue)
  }
}

test "a TER changes nothing, unless it's between links and the last of them is alone" {
  last = each(0..size)
  for chain in chains_with(last, each(Polymer.all)).filter(chain => chain.seen < (2 << last)) {
    without = renumber(chain.header() + chain.links())
    for cut in 0..=size {
      (before, after) = (chain.links(to: cut), chain.links(from: cut))
      input = "{chain.header()}{before}TER\n{after}"
      if before != "" and after != "" and not chain.is_seen(last - 1) {
        expect_told_of_ligand(input, "{chain.name(last)} A {last + 52}")
      } else {
        renumbered = renumber(input)
        expect renumbered.table_text == without.table_text
        expect renumbered.unchanged == without.unchanged
      }
    }
  }
}
