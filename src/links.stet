// Numbers the links that were seen, by their places in the sequence.
import ./align { Link }
import ./bonds
import ./doubts
import ./entries { Entries, Entry, are_well_numbered }
import ./labels { Label, NewNumber, highest_number }
import ./naming
import ./problems { Problem, WrongName }
import ./records { Reference }
import ./structure { Chain, Parents, Residue }

pub data Numbered {
  entries: Entries,
  contradictions: List<Reference> = [],  // Links whose bond to the one before defies the sequence.
}

// The places that `align` gives a model's links, counting from 0. It's empty if `align` refuses.
pub spec fn alignment_of(sequence: [Text], model: [Residue], parents: Parents) -> [Size] {
  if sequence.size > highest_number { return [] }
  if align.align(sequence, links_of(model, parents)) returns places { places } else { [] }
}

pub spec fn is_fullest(model: [Residue], models: [List<Residue>]) -> Bool {
  every other in models { other.size <= model.size }
}

// Some model's alignment puts a link with this label at this number.
pub spec fn is_place_of(
  label: Label,
  number: Int,
  sequence: [Text],
  models: [List<Residue>],
  parents: Parents,
) -> Bool {
  any model in models {
    any i, at in alignment_of(sequence, model, parents) {
      i < model.size and model[i].label == label and at + 1 == number
    }
  }
}

pub spec fn has_link(all: [Entry], link: Residue, number: Int) -> Bool {
  any entry in all {
    entry.kind == :seen and entry.stands_for(link) and entry.number is some(its) and its == number
  }
}

pub spec fn has_alignment(
  all: [Entry],
  sequence: [Text],
  model: [Residue],
  parents: Parents,
) -> Bool {
  places = alignment_of(sequence, model, parents)
  places.size == model.size and every i, link in model { has_link(all, link, places[i] + 1) }
}

// The fullest model's links have the places of its alignment. Any other link has a place that its
// own model's alignment gives it, or another model's.
pub spec fn has_alignments(
  all: [Entry],
  sequence: [Text],
  models: [List<Residue>],
  parents: Parents,
) -> Bool {
  (any model in models {
    is_fullest(model, models) and has_alignment(all, sequence, model, parents)
  })
    and every model in models {
      every link in model {
        any number: NewNumber {
          has_link(all, link, number) and is_place_of(link.label, number, sequence, models, parents)
        }
      }
    }
}

// Each link that's bonded to the one before it has the next number.
pub spec fn has_bonds(all: [Entry], model: [Residue]) -> Bool {
  every i in 1..model.size {
    if bonds.join(model[i - 1], model[i]) == :bonded {
      any number: NewNumber {
        has_link(all, model[i - 1], number) and has_link(all, model[i], number + 1)
      }
    }
  }
}

pub spec fn are_seen(all: [Entry], sequence: [Text]) -> Bool {
  are_well_numbered(all, sequence) and every entry in all { entry.kind == :seen }
}

// A link that was seen has a place with its name, unless the curator gave it that number.
pub spec fn are_named_rightly(all: [Entry], sequence: [Text], models: [List<Residue>]) -> Bool {
  every entry in all {
    if entry.kind == :seen {
      has_its_name(entry, sequence) or any model in models { is_given_in(entry, model) }
    }
  }
}

spec fn has_its_name(entry: Entry, sequence: [Text]) -> Bool {
  entry.number is some(its) and its <= sequence.size and entry.names.has(sequence[its - 1])
}

spec fn is_given_in(entry: Entry, model: [Residue]) -> Bool {
  any link in model {
    entry.stands_for(link) and link.given_number() == entry.number
  }
}

spec fn are_taken(all: [Entry], taken: Set<Size>) -> Bool {
  every entry in all {
    if entry.number is some(number) { taken.has(number - 1) }
  }
}

// Each model comes as just its links.
pub fn number(id: u8, chain: Chain, models: [List<Residue>], parents: Parents) -> Numbered {
  claim if succeeds {
    has_alignments(result.entries.all, chain.sequence, models, parents)
  }

  claim if succeeds { are_seen(result.entries.all, chain.sequence) }
  claim if succeeds {
    are_named_rightly(result.entries.all, chain.sequence, models)
  }

  claim if succeeds {
    every model in models { has_bonds(result.entries.all, model) }
  }

  if chain.sequence.is_empty() { fail Problem.no_sequence }
  if chain.declared_size != chain.sequence.size { fail Problem.wrong_size(chain.sequence.size) }
  if models.all(model => model.is_empty()) { fail Problem.nothing_seen }

  // The fullest model goes first, since one that adds no residue needs no alignment of its own.
  var numbered = Numbered { entries: Entries() }, taken = Set<Size>()
  in_order = models.map(model => model[..]).sorted_by(model => -model.size)
  prove is_fullest(in_order[0], models) and in_order[0].size > 0
  for done, model in in_order {
    invariant if done == 0 {
      numbered.entries.all.is_empty()
    } else {
      has_alignment(numbered.entries.all, chain.sequence, in_order[0], parents)
    }

    // A model that's skipped relies on this: every number came from some model's alignment.
    invariant every entry in numbered.entries.all {
      entry.kind == :seen
        and entry.number is some(its)
        and is_place_of(entry.label, its, chain.sequence, models, parents)
    }

    invariant are_named_rightly(numbered.entries.all, chain.sequence, models)
    invariant every k in 0..done {
      every link in in_order[k] {
        any entry in numbered.entries.all { entry.stands_for(link) }
      }
    }

    if model.first_where(residue => residue.is_repeated) is some(residue) {
      fail Problem.repeated(residue.reference(id))
    }

    check_last_link(id, model)
    check_room(id, chain.sequence, model)
    if numbered.has_all(id, model) { continue }
    numbered.add_model(id, chain.sequence, model, parents, edit taken)
  }

  for model in models { numbered.check_bonds(id, model) }

  prove every model in models {
    every link in model {
      any entry in numbered.entries.all { entry.stands_for(link) }
    }
  }

  prove every link: Residue {
    every entry in numbered.entries.all {
      if entry.stands_for(link) {
        entry.number is some(its)
          and has_link(numbered.entries.all, link, its)
          and is_place_of(link.label, its, chain.sequence, models, parents)
      }
    }
  }

  numbered
}

fn Numbered.add_model(
  edit self,
  id: u8,
  sequence: [Text],
  model: [Residue],
  parents: Parents,
  edit taken: Set<Size>,
) {
  proved require are_seen(@entries.all, sequence) and are_taken(@entries.all, taken)
  claim are_seen(@entries.all, sequence) and are_taken(@entries.all, taken)
  claim if succeeds { has_alignment(@entries.all, sequence, model, parents) }
  claim every entry in old @entries.all { @entries.all.has(entry) }
  claim every entry in @entries.all {
    (old @entries.all).has(entry)
      or (entry.kind == :seen and any i, at in alignment_of(sequence, model, parents) {
        i < model.size
          and model[i].label == entry.label
          and entry.number is some(its)
          and its == at + 1
      })
  }

  claim every entry in @entries.all {
    (old @entries.all).has(entry) or has_its_name(entry, sequence) or is_given_in(entry, model)
  }

  links = links_of(model, parents)
  places = place(id, sequence, model, links)
  check_order(id, sequence, model, places)
  for i, residue in model {
    invariant are_seen(@entries.all, sequence) and are_taken(@entries.all, taken)
    invariant every k in 0..i { has_link(@entries.all, model[k], places[k] + 1) }

    reference = residue.reference(id)
    new_number = NewNumber(places[i] + 1)
    if @number_of(id, residue) == new_number { continue }
    if not @entries.matching(reference).is_empty() or taken.has(places[i]) {
      fail Problem.models_disagree(reference)
    }

    taken.add(places[i])
    @entries.add(Entry {
      kind: :seen,
      names: links[i].names,
      label: residue.label,
      number: new_number,
    })

    if i > 0 and links[i].join.contradicts(places[i] > places[i - 1] + 1) {
      @contradictions.push(reference)
    }
  }
}

// This goes by the numbers and not by an alignment, since a model may have taken another's numbers.
fn Numbered.check_bonds(self, id: u8, model: [Residue]) {
  proved require every entry in @entries.all { entry.kind == :seen }
  claim if succeeds { has_bonds(@entries.all, model) }

  numbers = model.map(link => @number_of(id, link) else panic("every link has been numbered"))
  for i in 1..model.size {
    if numbers[i] != numbers[i - 1] + 1 and bonds.join(model[i - 1], model[i]) == :bonded {
      (before, link) = (model[i - 1].reference(id), model[i].reference(id))
      fail Problem.torn_apart(before, link, numbers[i - 1], numbers[i])
    }
  }
}

fn Numbered.has_all(self, id: u8, model: [Residue]) -> Bool {
  claim if result {
    every link in model {
      any entry in @entries.all { entry.stands_for(link) }
    }
  }

  for residue in model {
    if @number_of(id, residue) is none { return false }
  }

  true
}

fn Numbered.number_of(self, id: u8, residue: Residue) -> NewNumber? {
  claim if result is some(number) {
    any entry in @entries.all { entry.stands_for(residue) and entry.number == number }
  }

  (try @entries.matching(residue.reference(id))
    .first_where(entry => entry.stands_for(residue))).number
}

fn links_of(model: [Residue], parents: Parents) -> List<Link> {
  claim result.size == model.size
  claim every i, residue in model {
    every name in residue.names { result[i].names.has(name) }
  }

  claim every i, residue in model {
    if residue.given_number() is some(number) {
      result[i].given_place is some(place) and place + 1 == number
    } else {
      result[i].given_place is none
    }
  }

  List.filled_by(model.size, i => Link {
    names: naming.known_names(model[i], parents),
    join: if i == 0 { :unknown } else { bonds.join(model[i - 1], model[i]) },
    given_place: model[i].given_number().map(number => Size(number - 1)),
  })
}

fn place(id: u8, sequence: [Text], model: [Residue], links: [Link]) -> List<Size> {
  align.align(sequence, links) catch e {
    fail match e {
      :too_many_links => Problem.too_many_links(links.size, sequence.size)
      :no_room => panic("the placed links have been checked for room")
      :wrong_names(misnamed) => Problem.wrong_names(misnamed.map(wrong => WrongName {
        residue: model[wrong.link].reference(id),
        place: wrong.place + 1,
        declared: sequence[wrong.place],
      }))
      :tie(link, at, other) => Problem.tie(model[link].reference(id), at + 1, other + 1)
    }
  }
}

fn check_last_link(id: u8, model: [Residue]) {
  if not doubts.may_end_in_ligand(model) { return }

  // One that continues the backbone elsewhere is no ligand, but a link in the wrong place.
  last = model.size - 1
  for (from, to) in bonds.stray_bonds(model) {
    if to == last {
      fail Problem.out_of_order(model[from].reference(id), model[last].reference(id))
    }
  }

  if model[last].given is none {
    fail Problem.may_be_ligand(model[last].reference(id), model[last].is_hetero)
  }
}

// Fails unless some alignment gives every placed link its number.
fn check_room(id: u8, sequence: [Text], model: [Residue]) {
  var previous: (Size, NewNumber)? = none
  for i, link in model {
    number = link.given_number() else continue
    if previous is some((k, its)) and number - its < i - k {
      (earlier, later) = (model[k].reference(id), link.reference(id))
      if number < its { fail Problem.placed_backward(earlier, later, its, number) }
      fail Problem.no_room_between(earlier, later, its, number)
    }

    if number <= i { fail Problem.no_room_before(link.reference(id), number) }
    previous = (i, number)
  }

  if previous is some((k, its)) and sequence.size - its < model.size - 1 - k {
    fail Problem.no_room_after(model[k].reference(id), its)
  }
}

// An alignment takes the file's order to be the backbone's. Only a ring's closing bond may defy it.
fn check_order(id: u8, sequence: [Text], model: [Residue], places: [Size]) {
  for (from, to) in bonds.stray_bonds(model) {
    closes_ring = places[from] == sequence.size - 1 and places[to] == 0
    if not closes_ring {
      fail Problem.out_of_order(model[from].reference(id), model[to].reference(id))
    }
  }
}
