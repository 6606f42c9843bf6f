// Writes a generated structure as a file, and is the slow model of what should become of it: its
// numbers, its table and its reports. It uses none of the program's code.
import ./samples { amino, padded, selecting, seqres, water }

pub table Name | code: Str | modified: Str {
  alanine      | "ALA"     | "AIB"
  glycine      | "GLY"     | "SAR"
  serine       | "SER"     | "SEP"
}

pub table Seen    | in_first: Bool | in_second: Bool {
  always          | true           | true
  not_at_all      | false          | false
  in_first_model  | true           | false
  in_second_model | false          | true
}

// SEQRES may give a modified residue's parent, or the residue itself.
pub type Form = plain | two_positions | two_compounds | modified | declared_as_modified
pub type Step = next | insertion | jump
pub data Place { name: Name, seen: Seen, form: Form, step: Step }
pub type Places = List<Place> where 1 <= it.size <= 10
pub type Start = Int where -20 <= it <= 20
pub type WaterNumber = Int where 0 <= it <= 12
pub type Waters = List<WaterNumber> where it.size <= 4

pub data Draft {
  places: Places,
  start: Start,
  waters: Waters,
  is_consecutive: Bool,  // The author ignored the steps, and just counted.
  lists_missing: Bool,   // Without REMARK 465, the links that weren't seen have to be counted.
  has_blocks: Bool,      // The second positions come after all of the first.
  splits_waters: Bool,   // Each water has two positions.
}

// An end with a water's label gets a warning, which has tests of its own.
fn Draft.has_selections(self) -> Bool {
  chain = as_authored("A", self, 1)
  not chain.links.any(link => chain.waters.has(link))
}

pub data Called { number: Int, letter: Char = ' ' }

fn Called.columns(self) -> Text { "{padded(@number)}{@letter}" }

// A chain as a file gives it.
pub data Written {
  id: Text,
  draft: Draft,
  model_count: Int,
  links: List<Called>,
  waters: List<Called>,
  placed: List<Int> = [],  // The curator gives these their right places. Waters follow the links.
}

pub fn as_authored(id: Str, draft: Draft, model_count: Int, placed: [Int] = []) -> Written {
  var links = List<Called>(), number = Int(draft.start), letters = 0
  for place in draft.places {
    step = if draft.is_consecutive { Step.next } else { place.step }
    letters = if step == :insertion { letters + 1 } else { 0 }
    number += match step {
      :next => 1
      :insertion => 0
      :jump => 100
    }

    links.push(Called { number, letter: Char(" ABCDEFGHIJ"[letters]) })
  }

  waters = Set.of(draft.waters).keys().map(each_number => Called { number: each_number })
  chain = Written { id, draft, model_count, links, waters }
  if not chain.has_atoms() { return chain }
  Written { ..chain, placed: Set.of(placed.map(i => i % (links.size + waters.size))).keys() }
}

pub fn Written.has_atoms(self) -> Bool {
  not @waters.is_empty() or any i in 0..@links.size { @is_seen(i) }
}

// A link or a water, as the table and the decisions give it.
pub fn Written.residue(self, i: Int) -> Text {
  if i >= @links.size { return "{@id} HOH {@waters[i - @links.size].number}" }
  "{@id} {@name_of(i)} {@links[i].columns().trim()}"
}

fn Written.placing(self) -> Text {
  @placed.map(i => "{@residue(i)} {if i < @links.size { "{i + 1}" } else { "ligand" }}\n").join("")
}

pub fn Written.renumbered(self) -> Written {
  size = @links.size
  var waters = copy @waters, free = size + 1
  for edit called in waters {
    if not (1 <= called.number <= size) { continue }
    while @waters.has(Called { number: free }) { free += 1 }
    called.number = free
    free += 1
  }

  Written { ..self, links: List.filled_by(size, i => Called { number: i + 1 }), waters }
}

pub fn Place.is_in(self, model: Int) -> Bool {
  if model == 0 { @seen.in_first } else { @seen.in_second }
}

pub fn Written.is_seen(self, i: Int) -> Bool {
  any model in 0..@model_count { @draft.places[i].is_in(model) }
}

fn Place.declared(self) -> Text {
  if @form == :declared_as_modified { @name.modified } else { @name.code }
}

fn Place.is_modified(self) -> Bool { @form is :modified | :declared_as_modified }

fn Written.name_of(self, i: Int) -> Text {
  place = @draft.places[i]
  if @is_seen(i) and place.is_modified() { place.name.modified } else { place.declared() }
}

fn Written.is_known(self, i: Int) -> Bool { @is_seen(i) or @placed.has(i) }

// Tests whether plain counting leads to this link from the nearest known link on each side.
fn Written.can_be_counted(self, i: Int) -> Bool {
  var first = i, last = i
  while first > 0 and not @is_known(first) { first -= 1 }
  while last < @links.size - 1 and not @is_known(last) { last += 1 }

  run = @links[first..last + 1]
  is_plain = run == List.filled_by(run.size, steps => Called { number: run[0].number + steps })
  is_plain
    and ((@is_known(first) and @is_known(last)) or run[0].number * run[run.size - 1].number >= 0)
}

// The links that other records refer to.
pub fn Written.cited(self) -> List<Int> {
  List
    .filled_by(@links.size, i => i)
    .filter(i => @is_known(i) or @draft.lists_missing or @can_be_counted(i))
}

// A reference in its two layouts, and its label alone.
pub data Citation { tight: Text, wide: Text, label: Text }

pub fn Written.cite(self, i: Int) -> Citation {
  (name, label) = (@name_of(i), @links[i].columns())
  Citation { tight: "{name} {@id}{label}", wide: "{name} {@id} {label}", label }
}

fn joining(one: Citation, other: Citation) -> Text {
  "HELIX    1   1 {one.wide} {other.wide} 1\n"
    + "SHEET    1   A 2 {one.tight} {other.tight}-1  N  {other.tight}  O  {one.tight}\n"
    + "SSBOND   1 {one.wide}   {other.wide}\n"
    + "REMARK 500   O    {one.wide}    N    {other.wide}    2.10\n"
}

pub fn by_number(id: Str, one: Citation, other: Citation) -> Text {
  "{selecting}CHAIN {id} AND RESID {one.label}:{other.label}"
}

// `cited` comes from the author's labels, so that both files have the same records.
fn Written.header(self, cited: [Int]) -> Text {
  var text = seqres(@id, @draft.places.map(place => place.declared()).join(" "))
  if cited.first() is some(first) and cited.last() is some(last) {
    (from, to) = (@cite(first).label, @cite(last).label)
    text.add("DBREF  1ABC {@id} {from} {to}\n")
    text.add("DBREF  1ABC {@id} {from} {to} PDB    1ABC     1ABC          {from}  {to}\n")
  }

  for i, place in @draft.places {
    if @draft.lists_missing and not every model in 0..@model_count { place.is_in(model) } {
      text.add("REMARK 465     {@cite(i).wide}\n")
    }

    if @is_seen(i) and place.is_modified() {
      text.add("MODRES 1ABC {@cite(i).wide} {place.name.code}\n")
    }
  }

  for k, i in cited {
    (one, other) = (@cite(i), @cite(cited[(k * 3 + 1) % cited.size]))
    text.add(joining(one, other))
    if @draft.has_selections() {
      text.add("{by_number(@id, one, other)}\n")
      text.add("{selecting}(chain '{@id}' and (resid {other.label} through {one.label}))\n")
    }

    for called in @waters {
      text.add("LINK         O   {@cite(i).tight}                O   HOH {@id}{called.columns()}\n")
    }
  }

  text
}

fn Written.atoms(self, model: Int) -> Text {
  var text = "", second_positions = ""
  for i, place in @draft.places {
    if not place.is_in(model) { continue }
    residue = @cite(i).tight
    text.add(match place.form {
      :plain => amino(" {residue}", i)
      :two_positions | :two_compounds => amino("A{residue}", i)
      :modified | :declared_as_modified => amino(" {residue}", i, "HETATM")
    })

    if place.form == :two_positions { second_positions.add(amino("B{residue}", i)) }
    if place.form == :two_compounds { second_positions.add(amino("BPRO{residue[3..]}", i)) }
    if not @draft.has_blocks { text.add(replace(edit second_positions, "")) }
  }

  text + second_positions + "TER\n"
}

fn Written.water_atoms(self, called: Called) -> Text {
  line = water(@id + called.columns())
  if not @draft.splits_waters { return line }
  line.replace(" HOH", "AHOH") + line.replace(" HOH", "BHOH")
}

pub fn file_of(chains: [Written], authored: [Written]) -> Text {
  var text = "", firsts = List<Citation>()
  for c, chain in chains {
    cited = authored[c].cited()
    text.add(chain.header(cited))
    if cited.first() is some(i) { firsts.push(chain.cite(i)) }
  }

  for c, first in firsts { text.add(joining(first, firsts[(c + 1) % firsts.size])) }

  model_count = chains[0].model_count
  for model in 0..model_count {
    if model_count > 1 { text.add("MODEL        {model + 1}\n") }
    for chain in chains { text.add(chain.atoms(model)) }
    for chain in chains {
      for called in chain.waters { text.add(chain.water_atoms(called)) }
    }

    if model_count > 1 { text.add("ENDMDL\n") }
  }

  text
}

fn Place.fits(self, declared: Str) -> Bool {
  declared == @name.code or (@is_modified() and declared == @name.modified)
}

// Counts the ways to lay the unbroken pieces along the sequence, with a gap between each two. A
// piece is the indexes of its links, and one that has a placed link can't move.
fn Written.count_layouts(self, pieces: [[Int]], from: Int) -> Int {
  piece = pieces.first() else return 1
  places = @draft.places
  var count = 0
  for start in from..places.size - piece.size + 1 {
    if start != piece[0] and piece.any(i => @placed.has(i)) { continue }
    if every k in 0..piece.size { places[piece[k]].fits(places[start + k].declared()) } {
      count += @count_layouts(pieces[1..], start + piece.size + 1)
    }
  }

  count
}

fn Written.has_one_layout(self, model: Int) -> Bool {
  indexes = List.filled_by(@links.size, i => i)
  pieces = indexes.split_where(i => not @draft.places[i].is_in(model)).filter(run => run.size > 0)
  @count_layouts(pieces, 0) == 1
}

// The words that the chain's report must have, if it's to be left unchanged.
pub fn Written.reason_to_refuse(self) -> Text? {
  places = @draft.places
  if not any i in 0..places.size { @is_seen(i) } { return "none of its sequence" }

  // A model needs no layout of its own if the other has all of its links.
  is_second_fuller = places.count(place => place.is_in(1)) > places.count(place => place.is_in(0))
  (fuller, other) = if @model_count == 2 and is_second_fuller { (1, 0) } else { (0, 1) }
  adds_links =
    @model_count == 2 and places.any(place => place.is_in(other) and not place.is_in(fuller))
  if @has_one_layout(fuller) and (not adds_links or @has_one_layout(other)) { return none }
  "equally well"
}

// The table's rows, with single blanks between their words.
pub fn Written.rows(self, after: Written) -> List<Text> {
  var rows = List<(Int, Text)>()
  for i in @cited() {
    note = match (@is_seen(i), @placed.has(i)) {
      (true, false) => ""
      (true, true) => " placed"
      (false, true) => " placed, not seen"
      (false, false) if @draft.lists_missing => " not seen"
      (false, false) => " not seen, counted from its neighbors"
    }

    rows.push((i + 1, "{@residue(i)} {i + 1}{note}"))
  }

  for k, called in after.waters {
    i = @links.size + k
    if @placed.has(i) or called != @waters[k] {
      note = if @placed.has(i) { "placed, not in the sequence" } else { "not in the sequence" }
      rows.push((called.number, "{@residue(i)} {called.number} {note}"))
    }
  }

  rows.sorted().map(row => row.1)
}

pub fn placing_of(chains: [Written]) -> Text { chains.map(chain => chain.placing()).join("") }

// Says of each link that was seen, and each water, whether it lies between these two links.
pub fn Written.picked(self, first: Int, last: Int) -> List<Bool> {
  (from, to) = (@links[first], @links[last])
  seen = List.filled_by(@links.size, i => i).filter(i => @is_seen(i)).map(i => @links[i])
  (seen + @waters).map(called => {
    (from.number, from.letter) <= (called.number, called.letter)
      and (called.number, called.letter) <= (to.number, to.letter)
  })
}
