// Reads the curator's decisions, which have a line such as "A GLY 52A 45" for each residue.
import ./labels { Label, NewNumber, Number }
import ./problems { Problem }
import ./records { Reference, chain_name }
import ./structure { Chain, Model, Structure }

pub type Place = link(NewNumber) | ligand
pub data Decision { place: Place, line: Int, has_atoms: Bool }

// One chain's decisions. A residue with alternative compounds is here under each of their names.
pub type Decisions = Map<Reference, Decision>

pub type BadLine =
  | malformed(line: Int)
  | repeated(line: Int, Reference, first_line: Int)
  | no_atoms(line: Int, chain: u8)

pub BadLine is Shown {
  fn text(self) -> Text {
    match self {
      :malformed(line) => "line {line}: expected a chain, a residue's name, its old number, "
        + "and then a number from 1 to 9999 or the word ligand"
      :repeated(line, residue, first_line) =>
        "line {line}: {residue} is already placed, on line {first_line}"
      :no_atoms(line, chain) => "line {line}: chain {chain_name(chain)} has no atoms"
    }
  }
}

pub spec fn are_filed(decisions: Decisions, id: u8) -> Bool {
  every residue, _ in decisions { residue.chain == id }
}

// Returns the decisions of each chain that the text names.
pub fn read(text: [u8], file: Structure) -> Map<u8, Decisions> {
  claim if succeeds {
    every id, decisions in result { are_filed(decisions, id) }
  }

  var found = Map<u8, Decisions>(), compounds = Map<u8, Compounds>()

  // A lone CR ends a line too, or a comment could hide the decisions that follow it.
  with_line_feeds = text.replace("\r\n", "\n").replace("\r", "\n")
  for index, content in with_line_feeds.split('\n').list() {
    line = index + 1
    if content.starts_with("#") or content.trim().is_empty() { continue }

    (residue, place) = parse(content) else fail BadLine.malformed(line)
    id = residue.chain
    chain = file.chains.get(id) else fail BadLine.no_atoms(line, id)
    if chain.models.is_empty() { fail BadLine.no_atoms(line, id) }

    names = compounds.get_or_insert_by(id, () => compounds_of(id, chain)).get(residue) else []
    edit decisions = found.get_or_insert(id, Map())
    decision = Decision { place, line, has_atoms: not names.is_empty() }
    for compound in [residue] + names.map(name => Reference { ..residue, target: :named(name) }) {
      first_line = decisions.get_or_insert(compound, decision).line
      if first_line != line { fail BadLine.repeated(line, residue, first_line) }
    }
  }

  found
}

// Each chain has its decisions. Only those and its models change, and only if it's named.
pub spec fn is_applied(file: Structure, plain: Structure, decided: Map<u8, Decisions>) -> Bool {
  identical(file.parents, plain.parents) and every id: u8 {
    if decided.get(id) is some(decisions) {
      plain.chains.get(id) is some(before)
        and file.chains.get(id) is some(chain)
        and identical(chain, Chain { ..before, models: chain.models, decisions })
    } else {
      identical(file.chains.get(id), plain.chains.get(id))
    }
  }
}

// Gives each chain its decisions, and each residue with atoms its own.
pub fn apply(edit file: Structure, decided: Map<u8, Decisions>) {
  claim is_applied(file, old file, decided)

  for id, decisions in decided {
    edit chain = file.chains.get(id) else panic("a decision's chain has atoms")
    chain.decisions = decisions
    mark(edit chain.models, id, decisions)
  }
}

fn mark(edit models: [Model], id: u8, decisions: Decisions) {
  for edit model in models {
    for edit residue in model {
      for name in residue.names {
        compound = Reference { chain: id, target: :named(name), label: residue.label }
        if decisions.get(compound) is some(decision) { residue.given = decision.place }
      }
    }
  }
}

// Fails if a chain's decisions can't be followed, however it aligns.
pub fn check(id: u8, chain: Chain) {
  claim if succeeds {
    every _, decision in chain.decisions {
      if decision.place is :link(number) { number <= chain.sequence.size }
    }
  }

  var taken = Map<NewNumber, (Reference, Int)>()
  for residue, decision in chain.decisions {
    :link(number) = decision.place else {
      if not decision.has_atoms { fail Problem.unseen_ligand(residue) }
      continue
    }

    if number > chain.sequence.size {
      fail Problem.past_the_end(residue, number, chain.sequence.size)
    }

    (first, line) = taken.get_or_insert(number, (residue, decision.line))
    if line != decision.line { fail Problem.same_place(first, residue, number) }
  }

  // Such a decision may be meant for just one of the two, and would take the other with it.
  for model in chain.models {
    if model.first_where(residue => residue.is_repeated and residue.given is not none)
        is some(residue) {
      fail Problem.repeated(residue.reference(id))
    }
  }
}

fn parse(line: [u8]) -> (Reference, Place)? {
  [[chain], name, label, place] = line.words().list() else return none
  residue = Reference {
    chain: if chain == '_' { ' ' } else { chain },
    target: :named(name.utf8_lossy()),
    label: try parse_label(label),
  }

  if place == "ligand" { return (residue, :ligand) }
  (residue, :link(try NewNumber.of(try place.parse_digits(10))))
}

fn parse_label(word: [u8]) -> Label? {
  letter = labels.letter_at(word, word.size - 1)
  digits = if letter is none { word } else { word[..word.size - 1] }
  Label { number: try Number.of(try digits.to_int()), letter }
}

// For each name and label that has atoms, all the names that its residue has in any model.
type Compounds = Map<Reference, List<Text>>

fn compounds_of(id: u8, chain: Chain) -> Compounds {
  var found = Compounds()
  for model in chain.models {
    for residue in model {
      for name in residue.names {
        compound = Reference { chain: id, target: :named(name), label: residue.label }
        for other in residue.names { found.get_or_insert(compound, []).push_unique(other) }
      }
    }
  }

  found
}
