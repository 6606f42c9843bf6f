// Writes one structure twice, with an author's labels and with the right numbers, and expects the
// first to be turned into the second.
import ./samples { amino, padded, selecting, seqres, water }

table Name | code: Str | modified: Str {
  alanine  | "ALA"     | "AIB"
  glycine  | "GLY"     | "SAR"
  serine   | "SER"     | "SEP"
}

table Seen        | in_first: Bool | in_second: Bool {
  always          | true           | true
  not_at_all      | false          | false
  in_first_model  | true           | false
  in_second_model | false          | true
}

// SEQRES may give a modified residue's parent, or the residue itself.
type Form = plain | two_positions | two_compounds | modified | declared_as_modified
type Step = next | insertion | jump
data Place { name: Name, seen: Seen, form: Form, step: Step }
type Places = List<Place> where 1 <= it.size <= 10
type Start = Int where -20 <= it <= 20
type WaterNumber = Int where 0 <= it <= 12
type Waters = List<WaterNumber> where it.size <= 4

data Draft {
  places: Places,
  start: Start,
  waters: Waters,
  is_consecutive: Bool,  // The author ignored the steps, and just counted.
  lists_missing: Bool,   // Without REMARK 465, the links that weren't seen have to be counted.
  has_blocks: Bool,      // The second positions come after all of the first.
  splits_waters: Bool,   // Each water has two positions.
}

// An end with a water's label gets a warning, which has tests of its own.
fn Draft.has_selections(self) -> Bool {
  chain = as_authored("A", self, 1)
  not chain.links.any(link => chain.waters.has(link))
}

type Drafts = List<Draft> where 1 <= it.size <= 3
type ModelCount = Int where 1 <= it <= 2

data Called { number: Int, letter: Char = ' ' }

fn Called.columns(self) -> Text { "{padded(@number)}{@letter}" }

// A chain as a file gives it.
data Written {
  id: Text,
  draft: Draft,
  model_count: Int,
  links: List<Called>,
  waters: List<Called>,
  placed: List<Int> = [],  // The curator gives these their right places. Waters follow the links.
}

fn as_authored(id: Str, draft: Draft, model_count: Int, placed: [Int] = []) -> Written {
  var links = List<Called>(), number = Int(draft.start), letters = 0
  for place in draft.places {
    step = if draft.is_consecutive { Step.next } else { place.step }
    letters = if step == :insertion { letters + 1 } else { 0 }
    number += match step {
      :next => 1
      :insertion => 0
      :jump => 100
    }

    links.push(Called { number, letter: Char(" ABCDEFGHIJ"[letters]) })
  }

  waters = Set.of(draft.waters).keys().map(each_number => Called { number: each_number })
  chain = Written { id, draft, model_count, links, waters }
  if not chain.has_atoms() { return chain }
  Written { ..chain, placed: Set.of(placed.map(i => i % (links.size + waters.size))).keys() }
}

fn Written.has_atoms(self) -> Bool {
  not @waters.is_empty() or any i in 0..@links.size { @is_seen(i) }
}

// A link or a water, as the table and the decisions give it.
fn Written.residue(self, i: Int) -> Text {
  if i >= @links.size { return "{@id} HOH {@waters[i - @links.size].number}" }
  "{@id} {@name_of(i)} {@links[i].columns().trim()}"
}

fn Written.placing(self) -> Text {
  @placed.map(i => "{@residue(i)} {if i < @links.size { "{i + 1}" } else { "ligand" }}\n").join("")
}

fn Written.renumbered(self) -> Written {
  size = @links.size
  var waters = copy @waters, free = size + 1
  for edit called in waters {
    if not (1 <= called.number <= size) { continue }
    while @waters.has(Called { number: free }) { free += 1 }
    called.number = free
    free += 1
  }

  Written { ..self, links: List.filled_by(size, i => Called { number: i + 1 }), waters }
}

fn Place.is_in(self, model: Int) -> Bool {
  if model == 0 { @seen.in_first } else { @seen.in_second }
}

fn Written.is_seen(self, i: Int) -> Bool {
  any model in 0..@model_count { @draft.places[i].is_in(model) }
}

fn Place.declared(self) -> Text {
  if @form == :declared_as_modified { @name.modified } else { @name.code }
}

fn Place.is_modified(self) -> Bool { @form is :modified | :declared_as_modified }

fn Written.name_of(self, i: Int) -> Text {
  place = @draft.places[i]
  if @is_seen(i) and place.is_modified() { place.name.modified } else { place.declared() }
}

fn Written.is_known(self, i: Int) -> Bool { @is_seen(i) or @placed.has(i) }

// Tests whether plain counting leads to this link from the nearest known link on each side.
fn Written.can_be_counted(self, i: Int) -> Bool {
  var first = i, last = i
  while first > 0 and not @is_known(first) { first -= 1 }
  while last < @links.size - 1 and not @is_known(last) { last += 1 }

  run = @links[first..last + 1]
  is_plain = run == List.filled_by(run.size, steps => Called { number: run[0].number + steps })
  is_plain
    and ((@is_known(first) and @is_known(last)) or run[0].number * run[run.size - 1].number >= 0)
}

// The links that other records refer to.
fn Written.cited(self) -> List<Int> {
  List
    .filled_by(@links.size, i => i)
    .filter(i => @is_known(i) or @draft.lists_missing or @can_be_counted(i))
}

// A reference in its two layouts, and its label alone.
data Citation { tight: Text, wide: Text, label: Text }

fn Written.cite(self, i: Int) -> Citation {
  (name, label) = (@name_of(i), @links[i].columns())
  Citation { tight: "{name} {@id}{label}", wide: "{name} {@id} {label}", label }
}

fn joining(one: Citation, other: Citation) -> Text {
  "HELIX    1   1 {one.wide} {other.wide} 1\n"
    + "SHEET    1   A 2 {one.tight} {other.tight}-1  N  {other.tight}  O  {one.tight}\n"
    + "SSBOND   1 {one.wide}   {other.wide}\n"
    + "REMARK 500   O    {one.wide}    N    {other.wide}    2.10\n"
}

fn by_number(id: Str, one: Citation, other: Citation) -> Text {
  "{selecting}CHAIN {id} AND RESID {one.label}:{other.label}"
}

// `cited` comes from the author's labels, so that both files have the same records.
fn Written.header(self, cited: [Int]) -> Text {
  var text = seqres(@id, @draft.places.map(place => place.declared()).join(" "))
  if cited.first() is some(first) and cited.last() is some(last) {
    (from, to) = (@cite(first).label, @cite(last).label)
    text.add("DBREF  1ABC {@id} {from} {to}\n")
    text.add("DBREF  1ABC {@id} {from} {to} PDB    1ABC     1ABC          {from}  {to}\n")
  }

  for i, place in @draft.places {
    if @draft.lists_missing and not every model in 0..@model_count { place.is_in(model) } {
      text.add("REMARK 465     {@cite(i).wide}\n")
    }

    if @is_seen(i) and place.is_modified() {
      text.add("MODRES 1ABC {@cite(i).wide} {place.name.code}\n")
    }
  }

  for k, i in cited {
    (one, other) = (@cite(i), @cite(cited[(k * 3 + 1) % cited.size]))
    text.add(joining(one, other))
    if @draft.has_selections() {
      text.add("{by_number(@id, one, other)}\n")
      text.add("{selecting}(chain '{@id}' and (resid {other.label} through {one.label}))\n")
    }

    for called in @waters {
      text.add("LINK         O   {@cite(i).tight}                O   HOH {@id}{called.columns()}\n")
    }
  }

  text
}

fn Written.atoms(self, model: Int) -> Text {
  var text = "", second_positions = ""
  for i, place in @draft.places {
    if not place.is_in(model) { continue }
    residue = @cite(i).tight
    text.add(match place.form {
      :plain => amino(" {residue}", i)
      :two_positions | :two_compounds => amino("A{residue}", i)
      :modified | :declared_as_modified => amino(" {residue}", i, "HETATM")
    })

    if place.form == :two_positions { second_positions.add(amino("B{residue}", i)) }
    if place.form == :two_compounds { second_positions.add(amino("BPRO{residue[3..]}", i)) }
    if not @draft.has_blocks { text.add(replace(edit second_positions, "")) }
  }

  text + second_positions + "TER\n"
}

fn Written.water_atoms(self, called: Called) -> Text {
  line = water(@id + called.columns())
  if not @draft.splits_waters { return line }
  line.replace(" HOH", "AHOH") + line.replace(" HOH", "BHOH")
}

fn file_of(chains: [Written], authored: [Written]) -> Text {
  var text = "", firsts = List<Citation>()
  for c, chain in chains {
    cited = authored[c].cited()
    text.add(chain.header(cited))
    if cited.first() is some(i) { firsts.push(chain.cite(i)) }
  }

  for c, first in firsts { text.add(joining(first, firsts[(c + 1) % firsts.size])) }

  model_count = chains[0].model_count
  for model in 0..model_count {
    if model_count > 1 { text.add("MODEL        {model + 1}\n") }
    for chain in chains { text.add(chain.atoms(model)) }
    for chain in chains {
      for called in chain.waters { text.add(chain.water_atoms(called)) }
    }

    if model_count > 1 { text.add("ENDMDL\n") }
  }

  text
}

fn Place.fits(self, declared: Str) -> Bool {
  declared == @name.code or (@is_modified() and declared == @name.modified)
}

// Counts the ways to lay the unbroken pieces along the sequence, with a gap between each two. A
// piece is the indexes of its links, and one that has a placed link can't move.
fn Written.count_layouts(self, pieces: [[Int]], from: Int) -> Int {
  piece = pieces.first() else return 1
  places = @draft.places
  var count = 0
  for start in from..places.size - piece.size + 1 {
    if start != piece[0] and piece.any(i => @placed.has(i)) { continue }
    if every k in 0..piece.size { places[piece[k]].fits(places[start + k].declared()) } {
      count += @count_layouts(pieces[1..], start + piece.size + 1)
    }
  }

  count
}

fn Written.has_one_layout(self, model: Int) -> Bool {
  indexes = List.filled_by(@links.size, i => i)
  pieces = indexes.split_where(i => not @draft.places[i].is_in(model)).filter(run => run.size > 0)
  @count_layouts(pieces, 0) == 1
}

// The words that the chain's report must have, if it's to be left unchanged.
fn Written.reason_to_refuse(self) -> Text? {
  places = @draft.places
  if not any i in 0..places.size { @is_seen(i) } { return "none of its sequence" }

  // A model needs no layout of its own if the other has all of its links.
  is_second_fuller = places.count(place => place.is_in(1)) > places.count(place => place.is_in(0))
  (fuller, other) = if @model_count == 2 and is_second_fuller { (1, 0) } else { (0, 1) }
  adds_links =
    @model_count == 2 and places.any(place => place.is_in(other) and not place.is_in(fuller))
  if @has_one_layout(fuller) and (not adds_links or @has_one_layout(other)) { return none }
  "equally well"
}

// The table's rows, with single blanks between their words.
fn Written.rows(self, after: Written) -> List<Text> {
  var rows = List<(Int, Text)>()
  for i in @cited() {
    note = match (@is_seen(i), @placed.has(i)) {
      (true, false) => ""
      (true, true) => " placed"
      (false, true) => " placed, not seen"
      (false, false) if @draft.lists_missing => " not seen"
      (false, false) => " not seen, counted from its neighbors"
    }

    rows.push((i + 1, "{@residue(i)} {i + 1}{note}"))
  }

  for k, called in after.waters {
    i = @links.size + k
    if @placed.has(i) or called != @waters[k] {
      note = if @placed.has(i) { "placed, not in the sequence" } else { "not in the sequence" }
      rows.push((called.number, "{@residue(i)} {called.number} {note}"))
    }
  }

  rows.sorted().map(row => row.1)
}

fn placing_of(chains: [Written]) -> Text { chains.map(chain => chain.placing()).join("") }

// Says of each link that was seen, and each water, whether it lies between these two links.
fn Written.picked(self, first: Int, last: Int) -> List<Bool> {
  (from, to) = (@links[first], @links[last])
  seen = List.filled_by(@links.size, i => i).filter(i => @is_seen(i)).map(i => @links[i])
  (seen + @waters).map(called => {
    (from.number, from.letter) <= (called.number, called.letter)
      and (called.number, called.letter) <= (to.number, to.letter)
  })
}

fn range_warnings(input: Str, authored: [Written], right: [Written]) -> List<Text> {
  var shifted = List<Text>(), lines = List<Int>()
  for c, chain in authored {
    cited = chain.cited()
    for first in cited {
      for last in cited {
        if chain.picked(first, last) != right[c].picked(first, last) {
          shifted.push(by_number(chain.id, chain.cite(first), chain.cite(last)))
        }
      }
    }
  }

  for index, line in input.lines() {
    if shifted.has(line) { lines.push(index + 1) }
  }

  line_warning("ranges now pick other residues", lines)
}

// The last chain of three has no decisions.
fn check_file(drafts: [Draft], model_count: Int, ending: Str, placed: [Int] = []) {
  authored = List.filled_by(drafts.size, c => {
    as_authored("BAC"[c..c + 1], drafts[c], model_count, if c < 2 { placed } else { [] })
  })

  right =
    authored.map(chain => if chain.reason_to_refuse() is none { chain.renumbered() } else { chain })
  input = file_of(authored, authored).replace("\n", ending)
  if not input.contains("ATOM") and not input.contains("HETATM") {
    expect renumber(input) fails structure.Unreadable.no_atoms
    return
  }

  renumbered = renumber(input, placing_of(authored).replace("\n", ending))
  expect renumbered.output.utf8_lossy() == file_of(right, authored).replace("\n", ending)
  expect renumbered.warnings == range_warnings(input, authored, right)
  expect renumber(renumbered.output, placing_of(right)).output == renumbered.output

  var rows: List<Text> = ["chain residue old new note"], reports = 0
  for chain in authored.sorted_by(chain => chain.id[..]) {
    if chain.reason_to_refuse() is some(reason) {
      report = "{renumbered.unchanged[reports]}"
      expect report.starts_with("chain {chain.id} is left unchanged") and report.contains(reason)
      reports += 1
    } else {
      rows.append(chain.rows(chain.renumbered()))
    }
  }

  expect renumbered.unchanged.size == reports
  expect renumbered.table_text.lines().map(row => row.words().list().join(" ")) == rows
}

test "a chain gets its right numbers, unless it could have others" (draft: Draft) {
  check_file([draft], 1, "\n")
}

test "so does each of several chains, in each model" (drafts: Drafts, model_count: ModelCount) {
  check_file(drafts, model_count, each("\n", "\r\n"))
}

type Index = Int where 0 <= it <= 13
type Indexes = List<Index> where 1 <= it.size <= 4

test "and with any right decisions" (drafts: Drafts, model_count: ModelCount, placed: Indexes) {
  check_file(drafts, model_count, "\n", placed.map(i => Int(i)))
}

// Generated chains seldom have both one layout and a gap that can be counted, so this tries them
// all.
test "and so does a short chain, whichever of its links were seen" {
  names = [Name.alanine, :glycine, :serine, :glycine]
  forms = [Form.modified, :plain, :declared_as_modified, :two_compounds]
  lists_missing = each(false, true)
  start = each(-3, 4)
  model_count = each(1, 2)
  is_untidy = each(false, true)
  choices = 2 * model_count
  for pattern in 0..choices.pow(names.size) {
    places = List.filled_by(names.size, i => {
      seen = Seen.all[pattern / choices.pow(i) % choices]
      Place { name: names[i], seen, form: forms[i], step: :next }
    })

    draft = Draft {
      places,
      start,
      waters: [2, 5, 1],
      is_consecutive: true,
      lists_missing,
      has_blocks: is_untidy,
      splits_waters: is_untidy,
    }

    check_file([draft, Draft { ..draft, places: places.reversed() }], model_count, "\n")
  }
}

test "and a repeat, whichever of its links were seen and whichever are placed" {
  steps = [Step.next, :next, each(Step.all), :next, :next]
  lists_missing = each(false, true)
  for pattern in 0..(1 << 10) {
    places = List.filled_by(5, i => {
      seen = Seen.all[(pattern >> i) & 1]
      Place { name: Name.all[i % 2], seen, form: :plain, step: steps[i] }
    })

    draft = Draft {
      places,
      start: -3,
      waters: [2],
      is_consecutive: false,
      lists_missing,
      has_blocks: false,
      splits_waters: false,
    }

    check_file([draft], 1, "\n", [0, 1, 2, 3, 4].filter(i => ((pattern >> (5 + i)) & 1) == 1))
  }
}

// A decision that may well be wrong. A number of 0 stands for `ligand`.
data Guess { residue: Index, number: Index }
type Guesses = List<Guess> where 1 <= it.size <= 3

// The chain with the new labels that a table gives it.
fn Written.as_tabled(self, table_text: Str) -> Written {
  var after = copy self
  for row in table_text.lines() {
    words = row.words().list()
    for i in 0..@links.size + @waters.size {
      // A link that wasn't seen may have the name and label of a residue that's made a ligand.
      if i < @links.size and @is_seen(i) and row.contains("not seen") { continue }
      if words[..3].join(" ") != @residue(i) or words[3] == words[2] { continue }
      called = Called { number: words[3].to_int() else panic("a new label has no letter") }
      if i < @links.size { after.links[i] = called } else { after.waters[i - @links.size] = called }
    }
  }

  after
}

fn without_ranges(text: Str) -> List<Str> {
  text.lines().filter(line => not line.starts_with("DBREF") and not line.starts_with(selecting))
}

fn check_guesses(draft: Draft, other: Draft, model_count: Int, guesses: [Guess]) {
  chain = as_authored("B", draft, model_count)
  if not chain.has_atoms() { return }

  size = chain.links.size
  given = Map.of(
    guesses,
    guess => (guess.residue % (size + chain.waters.size), guess.number % (size + 2)),
  )
  placing =
    given.map((i, number) => "{chain.residue(i)} {if number == 0 { "ligand" } else { "{number}" }}")
  authored = [chain, as_authored("A", other, model_count)]
  input = file_of(authored, authored)
  renumbered = renumber(input, placing.join("\n"))

  // Every record follows the table, and the other chain is as it would be anyway. But a range means
  // whichever link has its label, so it's left out if a link and a ligand change roles.
  after = chain.as_tabled(renumbered.table_text)
  expected = file_of([after, authored[1].as_tabled(renumber(input).table_text)], authored)
  output = renumbered.output.utf8_lossy()
  expect without_ranges(output) == without_ranges(expected)
  if given.all((i, number) => (i < size) == (number > 0)) { expect output == expected }

  if renumbered.unchanged.any(report => report.chain == 'B') {
    expect after == chain
    return
  }

  labels_after = after.links + after.waters
  for i, number in given {
    called = labels_after[i]
    expect if number == 0 { not (1 <= called.number <= size) } else { called == Called { number } }
    expect renumbered.table_text.lines().any(row => {
      row.words().list()[..3].join(" ") == chain.residue(i) and row.contains("placed")
    })
  }

  labels_before = chain.links + chain.waters
  mentioned = chain.cited() + List.filled_by(chain.waters.size, k => size + k)
  for i in mentioned {
    expect mentioned.all(
      k => labels_after[k] != labels_after[i] or labels_before[k] == labels_before[i]
    )
  }

  for i in 1..size {
    is_bonded = any model in 0..model_count {
      draft.places[i - 1].is_in(model) and draft.places[i].is_in(model)
    }

    are_links = [i - 1, i].all(k => 1 <= labels_after[k].number <= size)
    if is_bonded and are_links {
      expect labels_after[i].number == labels_after[i - 1].number + 1
    }
  }
}

test "any decision is followed or reported, and harms nothing" (
  draft: Draft,
  other: Draft,
  model_count: ModelCount,
  guesses: Guesses,
) {
  check_guesses(draft, other, model_count, guesses)
}

test "so is each decision about a short chain, whichever of its links were seen" {
  forms = [Form.two_compounds, :plain, :modified, :plain]
  lists_missing = each(false, true)
  residue = each(0..5)
  for pattern in 0..16 {
    places = List.filled_by(4, i => {
      Place {
        name: Name.all[i % 2],
        seen: Seen.all[(pattern >> i) & 1],
        form: forms[i],
        step: :next,
      }
    })

    draft = Draft {
      places,
      start: 1,
      waters: [2],
      is_consecutive: true,
      lists_missing,
      has_blocks: false,
      splits_waters: false,
    }

    for number in 0..6 { check_guesses(draft, draft, 2, [Guess { residue, number }]) }
  }
}
