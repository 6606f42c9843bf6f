// Writes one structure twice, with an author's labels and with the right numbers, and expects the
// first to be turned into the second.
import ./samples { amino, atom, chain_of, seqres, water }

table Name | code: Str | modified: Str {
  alanine  | "ALA"     | "AIB"
  glycine  | "GLY"     | "SAR"
  serine   | "SER"     | "SEP"
}

table Seen        | in_first: Bool | in_second: Bool {
  always          | true           | true
  not_at_all      | false          | false
  in_first_model  | true           | false
  in_second_model | false          | true
}

// SEQRES may give a modified residue's parent, or the residue itself.
type Form = plain | two_positions | two_compounds | modified | declared_as_modified
type Step = next | insertion | jump
data Place { name: Name, seen: Seen, form: Form, step: Step }
type Places = List<Place> where 1 <= it.size <= 10
type Start = Int where -20 <= it <= 20
type WaterNumber = Int where 0 <= it <= 12
type Waters = List<WaterNumber> where it.size <= 4

data Draft {
  places: Places,
  start: Start,
  waters: Waters,
  is_consecutive: Bool,  // The author ignored the steps, and just counted.
  lists_missing: Bool,   // Without REMARK 465, the links that weren't seen have to be counted.
  has_blocks: Bool,      // The second positions come after all of the first.
  splits_waters: Bool,   // Each water has two positions.
}

type Drafts = List<Draft> where 1 <= it.size <= 3
type ModelCount = Int where 1 <= it <= 2

data Called { number: Int, letter: Char = ' ' }

fn Called.columns(self) -> Text { "{"{@number}".pad_start(4)}{@letter}" }

// A chain as a file gives it.
data Written { id: Text, draft: Draft, model_count: Int, links: List<Called>, waters: List<Called> }

fn as_authored(id: Str, draft: Draft, model_count: Int) -> Written {
  var links = List<Called>(), number = Int(draft.start), letters = 0
  for place in draft.places {
    step = if draft.is_consecutive { Step.next } else { place.step }
    letters = if step == :insertion { letters + 1 } else { 0 }
    number += match step {
      :next => 1
      :insertion => 0
      :jump => 100
    }

    links.push(Called { number, letter: Char(" ABCDEFGHIJ"[letters]) })
  }

  waters = Set.of(draft.waters).keys().map(each_number => Called { number: each_number })
  Written { id, draft, model_count, links, waters }
}

fn Written.renumbered(self) -> Written {
  size = @links.size
  var waters = copy @waters, free = size + 1
  for edit called in waters {
    if not (1 <= called.number <= size) { continue }
    while @waters.has(Called { number: free }) { free += 1 }
    called.number = free
    free += 1
  }

  Written { ..self, links: List.filled_by(size, i => Called { number: i + 1 }), waters }
}

fn Place.is_in(self, model: Int) -> Bool {
  if model == 0 { @seen.in_first } else { @seen.in_second }
}

fn Written.is_seen(self, i: Int) -> Bool {
  any model in 0..@model_count { @draft.places[i].is_in(model) }
}

fn Place.declared(self) -> Text {
  if @form == :declared_as_modified { @name.modified } else { @name.code }
}

fn Place.is_modified(self) -> Bool { @form is :modified | :declared_as_modified }

fn Written.name_of(self, i: Int) -> Text {
  place = @draft.places[i]
  if @is_seen(i) and place.is_modified() { place.name.modified } else { place.declared() }
}

// Tests whether plain counting leads to this link from the nearest seen link on each side.
fn Written.can_be_counted(self, i: Int) -> Bool {
  var first = i, last = i
  while first > 0 and not @is_seen(first) { first -= 1 }
  while last < @links.size - 1 and not @is_seen(last) { last += 1 }

  run = @links[first..last + 1]
  is_plain = run == List.filled_by(run.size, steps => Called { number: run[0].number + steps })
  is_plain
    and ((@is_seen(first) and @is_seen(last)) or run[0].number * run[run.size - 1].number >= 0)
}

// The links that other records refer to.
fn Written.cited(self) -> List<Int> {
  List
    .filled_by(@links.size, i => i)
    .filter(i => @is_seen(i) or @draft.lists_missing or @can_be_counted(i))
}

// A reference in its two layouts, and its label alone.
data Citation { tight: Text, wide: Text, label: Text }

fn Written.cite(self, i: Int) -> Citation {
  (name, label) = (@name_of(i), @links[i].columns())
  Citation { tight: "{name} {@id}{label}", wide: "{name} {@id} {label}", label }
}

fn joining(one: Citation, other: Citation) -> Text {
  "HELIX    1   1 {one.wide} {other.wide} 1\n"
    + "SHEET    1   A 2 {one.tight} {other.tight}-1  N  {other.tight}  O  {one.tight}\n"
    + "SSBOND   1 {one.wide}   {other.wide}\n"
    + "REMARK 500   O    {one.wide}    N    {other.wide}    2.10\n"
}

// `cited` comes from the author's labels, so that both files have the same records.
fn Written.header(self, cited: [Int]) -> Text {
  var text = seqres(@id, @draft.places.map(place => place.declared()).join(" "))
  if cited.first() is some(first) and cited.last() is some(last) {
    (from, to) = (@cite(first).label, @cite(last).label)
    text.add("DBREF  1ABC {@id} {from} {to}\n")
    text.add("DBREF  1ABC {@id} {from} {to} PDB    1ABC     1ABC          {from}  {to}\n")
  }

  for i, place in @draft.places {
    if @draft.lists_missing and not every model in 0..@model_count { place.is_in(model) } {
      text.add("REMARK 465     {@cite(i).wide}\n")
    }

    if @is_seen(i) and place.is_modified() {
      text.add("MODRES 1ABC {@cite(i).wide} {place.name.code}\n")
    }
  }

  for k, i in cited {
    text.add(joining(@cite(i), @cite(cited[(k * 3 + 1) % cited.size])))
    for called in @waters {
      text.add("LINK         O   {@cite(i).tight}                O   HOH {@id}{called.columns()}\n")
    }
  }

  text
}

fn Written.atoms(self, model: Int) -> Text {
  var text = "", second_positions = ""
  for i, place in @draft.places {
    if not place.is_in(model) { continue }
    residue = @cite(i).tight
    text.add(match place.form {
      :plain => amino(" {residue}", i)
      :two_positions | :two_compounds => amino("A{residue}", i)
      :modified | :declared_as_modified => amino(" {residue}", i, "HETATM")
    })

    if place.form == :two_positions { second_positions.add(amino("B{residue}", i)) }
    if place.form == :two_compounds { second_positions.add(amino("BPRO{residue[3..]}", i)) }
    if not @draft.has_blocks { text.add(replace(edit second_positions, "")) }
  }

  text + second_positions + "TER\n"
}

fn Written.water_atoms(self, called: Called) -> Text {
  line = water(@id + called.columns())
  if not @draft.splits_waters { return line }
  line.replace(" HOH", "AHOH") + line.replace(" HOH", "BHOH")
}

fn file_of(chains: [Written], authored: [Written]) -> Text {
  var text = "", firsts = List<Citation>()
  for c, chain in chains {
    cited = authored[c].cited()
    text.add(chain.header(cited))
    if cited.first() is some(i) { firsts.push(chain.cite(i)) }
  }

  for c, first in firsts { text.add(joining(first, firsts[(c + 1) % firsts.size])) }

  model_count = chains[0].model_count
  for model in 0..model_count {
    if model_count > 1 { text.add("MODEL        {model + 1}\n") }
    for chain in chains { text.add(chain.atoms(model)) }
    for chain in chains {
      for called in chain.waters { text.add(chain.water_atoms(called)) }
    }

    if model_count > 1 { text.add("ENDMDL\n") }
  }

  text
}

fn Place.fits(self, declared: Str) -> Bool {
  declared == @name.code or (@is_modified() and declared == @name.modified)
}

// Counts the ways to lay the unbroken pieces along the sequence, with a gap between each two.
fn count_layouts(pieces: [[Place]], sequence: [Text]) -> Int {
  piece = pieces.first() else return 1
  var count = 0
  for start in 0..sequence.size - piece.size + 1 {
    if every i in 0..piece.size { piece[i].fits(sequence[start + i]) } {
      count += count_layouts(pieces[1..], sequence[min(start + piece.size + 1, sequence.size)..])
    }
  }

  count
}

fn Written.has_one_layout(self, model: Int) -> Bool {
  pieces = @draft.places.split_where(place => not place.is_in(model)).filter(run => run.size > 0)
  count_layouts(pieces, @draft.places.map(place => place.declared())) == 1
}

// The words that the chain's report must have, if it's to be left unchanged.
fn Written.reason_to_refuse(self) -> Text? {
  places = @draft.places
  if not any i in 0..places.size { @is_seen(i) } { return "none of its sequence" }

  // A model needs no layout of its own if the other has all of its links.
  is_second_fuller = places.count(place => place.is_in(1)) > places.count(place => place.is_in(0))
  (fuller, other) = if @model_count == 2 and is_second_fuller { (1, 0) } else { (0, 1) }
  adds_links =
    @model_count == 2 and places.any(place => place.is_in(other) and not place.is_in(fuller))
  if @has_one_layout(fuller) and (not adds_links or @has_one_layout(other)) { return none }
  "equally well"
}

// The table's rows, with single blanks between their words.
fn Written.rows(self, after: Written) -> List<Text> {
  var rows = List<Text>()
  for i in @cited() {
    unseen_note = if @draft.lists_missing { "" } else { ", counted from its neighbors" }
    note = if @is_seen(i) { "" } else { " not seen{unseen_note}" }
    rows.push("{@id} {@name_of(i)} {@links[i].columns().trim()} {i + 1}{note}")
  }

  for i, called in @waters {
    if after.waters[i] != called {
      rows.push("{@id} HOH {called.number} {after.waters[i].number} not in the sequence")
    }
  }

  rows
}

fn check_file(drafts: [Draft], model_count: Int, ending: Str) {
  authored = List.filled_by(drafts.size, c => as_authored("BAC"[c..c + 1], drafts[c], model_count))
  right =
    authored.map(chain => if chain.reason_to_refuse() is none { chain.renumbered() } else { chain })
  input = file_of(authored, authored).replace("\n", ending)
  if not input.contains("ATOM") and not input.contains("HETATM") {
    expect renumber(input) fails structure.Unreadable.no_atoms
    return
  }

  renumbered = renumber(input)
  expect renumbered.output.utf8_lossy() == file_of(right, authored).replace("\n", ending)
  expect renumbered.warnings.is_empty()
  expect renumber(renumbered.output).output == renumbered.output

  var rows: List<Text> = ["chain residue old new note"], reports = 0
  for chain in authored.sorted_by(chain => chain.id[..]) {
    if chain.reason_to_refuse() is some(reason) {
      report = "{renumbered.unchanged[reports]}"
      expect report.starts_with("chain {chain.id} is left unchanged") and report.contains(reason)
      reports += 1
    } else {
      rows.append(chain.rows(chain.renumbered()))
    }
  }

  expect renumbered.unchanged.size == reports
  expect renumbered.table_text.lines().map(row => row.words().list().join(" ")) == rows
}

test "a chain gets its right numbers, unless it could have others" (draft: Draft) {
  check_file([draft], 1, "\n")
}

test "so does each of several chains, in each model" (drafts: Drafts, model_count: ModelCount) {
  check_file(drafts, model_count, each("\n", "\r\n"))
}

// Generated chains seldom have both one layout and a gap that can be counted, so this tries them
// all.
test "and so does a short chain, whichever of its links were seen" {
  names = [Name.alanine, :glycine, :serine, :glycine]
  forms = [Form.modified, :plain, :declared_as_modified, :two_compounds]
  lists_missing = each(false, true)
  start = each(-3, 4)
  model_count = each(1, 2)
  is_untidy = each(false, true)
  choices = 2 * model_count
  for pattern in 0..choices.pow(names.size) {
    places = List.filled_by(names.size, i => {
      seen = Seen.all[pattern / choices.pow(i) % choices]
      Place { name: names[i], seen, form: forms[i], step: :next }
    })

    draft = Draft {
      places,
      start,
      waters: [2, 5, 1],
      is_consecutive: true,
      lists_missing,
      has_blocks: is_untidy,
      splits_waters: is_untidy,
    }

    check_file([draft, Draft { ..draft, places: places.reversed() }], model_count, "\n")
  }
}

test "a chain of waters is kept, and a range with an unknown end gets a warning" {
  range = "REMARK   3    RESIDUE RANGE :   A     1        A  9999\n"
  rest = seqres("A", "GLY") + water("W   1")
  renumbered = renumber(range + rest + amino(" GLY A   5", 0))
  expect renumbered.output.utf8_lossy() == range + rest + amino(" GLY A   1", 0)
  expect renumbered.unchanged.is_empty()
  expect renumbered.warnings == ["remarks may still have old numbers, on line 1"]
}

test "a range that starts at an unseen link doesn't follow a water with that number" {
  head = "REMARK   3    RESIDUE RANGE :   A     1        A     2\n"
    + each("", "REMARK 465     MET A     1\n")
    + seqres("A", "MET GLY")
    + amino(" GLY A   2", 0)
  renumbered = renumber(head + water("A   1"))
  expect renumbered.output.utf8_lossy() == head + water("A   3")
  expect renumbered.warnings == ["remarks may still have old numbers, on line 1"]
}

fn with_second_compound(label: Str) -> Text {
  "{seqres("A", "GLY")}MODEL\n{amino(" GLY A   1", 0)}{atom("S", "ASO4 A{label}", 30.0)}ENDMDL\n"
    + "MODEL\n{atom("S", "ASO4 A{label}", 30.0)}{atom("P", "BPO4 A{label}", 30.0)}ENDMDL\n"
}

test "a ligand moves as one, even if only a later model has its second compound" {
  renumbered = renumber(with_second_compound("   1"))
  expect renumbered.output.utf8_lossy() == with_second_compound("   2")
  expect renumbered.table_text.count("SO4") == 1
}

test "a remark gets a warning if a residue moves to the number that it gives" {
  head = "REMARK 525    HOH A   2\nREMARK 999    FOR A   2\n"
    + seqres("A", "GLY")
    + amino(" GLY A   1", 0)
  renumbered = renumber(head + water("A   1"))
  expect renumbered.output.utf8_lossy() == head + water("A   2")
  expect renumbered.warnings == ["remarks may still have old numbers, on line 1"]
}

test "losing an insertion letter is a change that remarks are warned of, in order" {
  head = "REMARK   3    SELECTION: RESID 1A\nREMARK 999 NEAR GLY A 1A\n" + seqres("A", "GLY")
  expect renumber(head + amino(" GLY A   1A", 0)).warnings
    == ["remarks may still have old numbers, on lines 1, 2"]
}

const three_links = seqres("A", "CYS M3L CYS")
  + amino(" CYS A 111", 0)
  + amino(" M3L A 112", 1, "HETATM")
  + amino(" CYS A 113", 2)

// A remark about those links as it comes out, with a note if it gets a warning.
fn remark_after(remark: Str, rest: Str = "") -> Text {
  renumbered = renumber("{remark}\n{three_links}{rest}")
  line = renumbered.output.utf8_lossy().lines()[0]
  if renumbered.warnings.is_empty() { line } else { "{line} (warned)" }
}

test remark_after {
  "REMARK 620 1 M3L A 112   O"                       => "REMARK 620 1 M3L A   2   O"
  "REMARK 999 CYS A 111-CYS A 113"                   => "REMARK 999 CYS A   1-CYS A   3"
  "REMARK 999 THE THIOL (CYS A 113)"                 => "REMARK 999 THE THIOL (CYS A   3)"
  "REMARK 999 CYS A 111 TO 113"                      => "REMARK 999 CYS A 111 TO 113 (warned)"
  "CAVEAT     1ABC    CYS A 111 HAS WRONG CHIRALITY" => "CAVEAT     1ABC    CYS A   1 HAS WRONG CHIRALITY"
  "FTNOTE   1 RESIDUE CYS A 113 IS DISORDERED"       => "FTNOTE   1 RESIDUE CYS A   3 IS DISORDERED"
  "REMARK   3  GROUP  CHAIN1    RANGE     CHAIN2"    => "REMARK   3  GROUP  CHAIN1    RANGE     CHAIN2 (warned)"
}

fn tls_range(first: Int, last: Int) -> Text {
  "REMARK   3    RESIDUE RANGE :   A{"{first}".pad_start(6)}        A{"{last}".pad_start(6)}"
}

test "a range that starts before the chain doesn't follow a water with that number" {
  expect remark_after(tls_range(1, 113), water("A   1")) == "{tls_range(1, 3)} (warned)"
}

test "a range covers the same links afterward, or gets a warning" {
  ends = [1, 2, 100, 111, 112, 113, 200]
  waters = water("A{"{each(ends)}".pad_start(4)}") + water("A{"{each(ends)}".pad_start(4)}")
  for first in ends {
    for last in ends.filter(end => end >= first) {
      after = remark_after(tls_range(first, last), waters)
      if after.ends_with("(warned)") { continue }
      numbers = after.words().filter_map(word => word.to_int())
      for link in 1..=3 {
        expect (numbers[1] <= link <= numbers[2]) == (first <= link + 110 <= last)
      }
    }
  }
}

test "a range of one ligand follows it" {
  expect remark_after(tls_range(1, 1), water("A   1")) == tls_range(4, 4)
}

// A DBREF of entry 1ABC. Each of the database's ends has five columns and one for a letter.
fn dbref(own: Str, database: Str, accession: Str, from: Str, to: Str) -> Text {
  "DBREF  1ABC A {own} {database.pad_end(6)} {accession.pad_end(8)} 1ABC         {from} {to}\n"
}

test "a database range gets new numbers just if it was the chain's own range in this entry" {
  (database, accession, is_own_entry) = each(
    ("PDB", "1ABC", true),
    ("PDB", "1abc", true),
    ("PDB", "2XYZ", false),
    ("PDB", "1ABCD", false),
    ("PDB", "", false),
    ("UNP", "1ABC", false),
  )
  same_starts: List<Text> = ["   21 ", "21    ", "  21  ", "00021 "]
  same_ends: List<Text> = ["  -24A", "-24  A", "-0024A"]
  own = "  21   -24A"
  for from in same_starts + ["   22 ", "  -21 ", "10021 ", "   21A", "      ", "  N/A "] {
    for to in same_ends + ["  -24 ", "  -24B", "  -24a", "   24A", ""] {
      record = dbref(own, database, accession, from, to)
      declared = seqres("A", "MET GLY")
      is_own_range = is_own_entry and same_starts.has(from) and same_ends.has(to)
      (new_from, new_to) = if is_own_range { ("    1 ", "    2 ") } else { (from, to) }
      expect renumber(record + declared + chain_of("MET 21, GLY -24A")).output.utf8_lossy()
        == dbref("   1     2 ", database, accession, new_from, new_to)
          + declared
          + chain_of("MET 1, GLY 2")

      reported = record + declared + chain_of("MET 21, TRP -24A")
      expect renumber(reported).output.utf8_lossy() == reported
    }
  }
}

test "DBREF2 and SEQADV keep their database numbers, even in this entry" {
  dbref2 = "DBREF2 1ABC A     1ABC                               21          21\n"
  rest = "  PDB  1ABC      ALA    21 CONFLICT\n{seqres("A", "GLY")}"
  expect renumber("{dbref2}SEQADV 1ABC GLY A   21{rest}{chain_of("GLY 21")}").output.utf8_lossy()
    == "{dbref2}SEQADV 1ABC GLY A    1{rest}{chain_of("GLY 1")}"
}

// Each kind of record. The last residue in each is in chain ?, and has the number ####.
const record_forms: List<Text> = [
  "ANISOU    1  N   GLY ?####",
  "SIGATM    1  N   GLY ?####",
  "SIGUIJ    1  N   GLY ?####",
  "TER       1      GLY ?####",
  "HELIX    1   1 GLY A    7  GLY ? ####",
  "SHEET    2   A 2 GLY A   7  GLY A   7 -1  N  GLY A   7   O  GLY ?####",
  "TURN     1 S1A GLY A   7  GLY ?####",
  "SSBOND   1 GLY A    7    GLY ? ####",
  "CISPEP   1 GLY A    7    GLY ? ####",
  "LINK         O   GLY A   7                 N   GLY ?####",
  "LINKR        O   GLY A   7                 N   GLY ?####",
  "SLTBRG       O   GLY A   7                 N   GLY ?####",
  "HYDBND       N   GLY A    7    H   ? ####",
  "SITE     1 AC1  2 GLY A   7  GLY ?####",
  "MODRES 1ABC GLY ? ####  GLY",
  "SEQADV 1ABC GLY ? ####",
  "HET    GLY  ?####",
  "DBREF  1ABC ? ####",
  "DBREF1 1ABC ? ####",
]

fn filled_in(form: Str, chain: Str, number: Str) -> Text {
  "{form.replace("?", chain).replace("####", number.pad_start(4))}\n"
}

const one_link = seqres("A", "GLY") + amino(" GLY A   7", 0)

test "one warning gives every line whose record refers to a chain that isn't there" {
  form = each(record_forms)
  var head = ""
  for chain in ["Z", "A", " ", "Z"] { head.add(filled_in(form, chain, "7")) }
  head.add(filled_in(form, " ", ""))

  input = head + one_link
  renumbered = renumber(input)
  expect renumbered.output.utf8_lossy()
    == input.replace("A   7", "A   1").replace("A    7", "A    1")
  expect renumbered.unchanged.is_empty()
  expect renumbered.table_text == renumber(one_link).table_text

  warning = "records refer to a chain that has no atoms and no SEQRES, on lines 1, 3, 4"
  expect renumbered.warnings == [warning]

  // It doesn't matter whether anything else is renumbered.
  expect renumber(renumbered.output).warnings == [warning]
  expect renumber(head + amino(" GLY A   7", 0)).warnings == [warning]
}

fn missing_residue_warning(lines: Str) -> Text {
  "records refer to a chain that has no atoms and no SEQRES, or to a residue that's missing from "
    + "a chain of only ligands and waters, on {lines}"
}

test "the same warning gives the records about a residue that a chain of ligands lacks" {
  form = each(record_forms)
  head = filled_in(form, "Z", "7") + filled_in(form, "Y", "7") + filled_in(form, "Z", "8")
  rest = one_link + amino(" GLY Z   7", 9, "HETATM")

  // A DBREF's end means a link, and a HYDBND's hydrogen has no name.
  lines = if form.starts_with("DBREF") { "lines 1, 2, 3" } else { "lines 2, 3" }
  expect renumber(head + rest).warnings == [missing_residue_warning(lines)]
  expect renumber(head + one_link + water("Z   7")).warnings
    == [missing_residue_warning(if form.starts_with("HYDBND") { lines } else { "lines 1, 2, 3" })]
}

test "a chain that has links or a SEQRES gets no such warning" {
  chain_z = each(seqres("Z", "GLY"), seqres("Z", "GLY") + water("Z   1"), amino(" GLY Z   8", 9))
  expect renumber(filled_in(each(record_forms), "Z", "7") + one_link + chain_z).warnings.is_empty()
}

test "nor does a remark" {
  start = each("REMARK 465    ", "REMARK 500    ", "CAVEAT     1ABC", "FTNOTE   1    ")
  expect renumber("{start} GLY {each("Z", " ")}   7\n{one_link}").warnings.is_empty()
}
