// Tells a chain's links from its ligands and waters.
import ./bonds { are_bonded, reaches, touching }
import ./labels { Label }
import ./naming
import ./nearby { Nearby }
import ./records { Reference }
import ./structure { Chain, Model, Parents, Residue, Role }
import ./vacancies { Vacancies }

// Says which of each model's residues belong to the sequence.
pub fn find_links(models: [Model], sequence: [Text], parents: Parents) -> List<List<Bool>> {
  declared = Set.of(sequence)
  is_declared = models.map(model => {
    model.map(residue => naming.known_names(residue, parents).any(name => declared.has(name)))
  })

  var is_link = List.filled_by(models.size, m => evident_links(models[m], is_declared[m], sequence))
  waiting = List.filled_by(models.size, m => {
    indexes_where(models[m].size, i => is_declared[m][i] and may_join(models[m][i], is_link[m][i]))
  })

  if waiting.all(indexes => indexes.is_empty()) { return is_link }

  // The models share their places, so each is given the same vacancies to fill.
  vacancies = vacancies_of(models, is_link, sequence, parents)
  for m, model in models {
    added = fill(vacancies, model, waiting[m], parents)
    add_links(model, is_declared[m], added, edit is_link[m])
  }

  is_link
}

fn indexes_where(size: Size, test: fn(Size) -> Bool) -> List<Size> {
  var found = List<Size>()
  for i in 0..size {
    if test(i) { found.push(i) }
  }

  found
}

fn may_join(residue: Residue, is_link: Bool) -> Bool {
  not is_link and not residue.is_given_ligand()
}

// A place is empty if no model's link has it.
fn vacancies_of(
  models: [Model],
  is_link: [List<Bool>],
  sequence: [Text],
  parents: Parents,
) -> Vacancies {
  var vacancies = Vacancies(sequence), counted = Set<(Label, List<Text>)>()
  for m, model in models {
    for i, link in model {
      if not is_link[m][i] or not counted.add((link.label, link.names)) { continue }
      if link.given_number() is some(number) and sequence.get(number - 1) is some(name) {
        vacancies.add_link([name])
      } else {
        vacancies.add_link(naming.known_names(link, parents))
      }
    }
  }

  vacancies
}

// Returns those that get an empty place. They take them in the file's order.
fn fill(
  take vacancies: Vacancies,
  model: [Residue],
  waiting: [Size],
  parents: Parents,
) -> List<Size> {
  var added = List<Size>()
  for i in waiting {
    if vacancies.has_room_for(naming.modified_names(model[i], parents)) {
      vacancies.add_link(naming.known_names(model[i], parents))
      added.push(i)
    }
  }

  added
}

// The links that a model shows by itself. The kind of record isn't enough to go by, since modified
// residues are HETATM records, and some programs write water as ATOM records.
fn evident_links(model: [Residue], is_declared: [Bool], sequence: [Text]) -> List<Bool> {
  var is_link = List.filled_by(model.size, i => {
    not model[i].is_hetero
      and not model[i].is_given_ligand()
      and (is_declared[i] or naming.has_standard_name(model[i]))
  })

  // Beside a protein, a sugar's atoms are a cofactor's, such as ATP.
  is_nucleic = sequence.any(name => naming.is_nucleotide(name))

  // A placed residue may lie among the ligands, so it doesn't move the TER that ends the chain.
  last_in_atom_records = is_link.find_last_where(it_is => it_is) else 0
  for i, residue in model {
    if residue.given_number() is not none { is_link[i] = true }
  }

  first = is_link.find(true) else model.size
  last = is_link.find_last_where(it_is => it_is) else 0
  for i, residue in model {
    if residue.stretch.of_chain > model[last_in_atom_records].stretch.of_chain { break }
    if residue.is_given_ligand() { continue }

    // A standard amino acid in HETATM records is usually a free one, such as a substrate.
    is_modified = is_declared[i] and not naming.has_standard_name(residue)
    has_backbone = residue.has_atom(:alpha_carbon) or (is_nucleic and residue.has_atom(:oxygen_3))
    is_in_line = has_backbone and (not residue.is_hetero or first < i < last)
    if is_modified or is_in_line { is_link[i] = true }
  }

  add_links(model, is_declared, indexes_where(model.size, i => is_link[i]), edit is_link)
  is_link
}

// Makes these links, and whatever continues their backbone too, wherever the file lists it.
fn add_links(
  model: [Residue],
  is_declared: [Bool],
  take to_visit: List<Size>,
  edit is_link: [Bool],
) {
  for i in to_visit { is_link[i] = true }
  others = Nearby(model, indexes_where(model.size, i => may_join(model[i], is_link[i])))
  while not to_visit.is_empty() {
    while to_visit.pop() is some(link) {
      for i in touching(others, model[link], Role.all) {
        if not is_link[i] and continues(model[i], is_declared[i], model[link]) {
          is_link[i] = true
          to_visit.push(i)
        }
      }
    }

    to_visit = bridges(model, others, is_link)
    for i in to_visit { is_link[i] = true }
  }
}

fn continues(residue: Residue, is_declared: Bool, link: Residue) -> Bool {
  // An ester bond isn't enough by itself, since a bare phosphate may end a strand.
  are_bonded(:peptide_bond, residue, link)
    or ((is_declared or residue.has_atom(:alpha_carbon) or residue.has_atom(:oxygen_3))
      and are_bonded(:ester_bond, residue, link))
}

// The residues that aren't links yet, and touch both the C before a break and the N after it.
fn bridges(model: [Residue], others: Nearby, is_link: [Bool]) -> List<Size> {
  links = indexes_where(model.size, i => is_link[i])
  var found = List<Size>()
  for k in 1..links.size {
    (before, after) = (model[links[k - 1]], model[links[k]])
    if reaches(:peptide_bond, before, after) { continue }
    at_nitrogen = touching(others, after, [:nitrogen])
    found.append(
      touching(others, before, [:carbon]).filter(i => not is_link[i] and at_nitrogen.has(i))
    )
  }

  found
}

// The ligands that may be links which lie past a gap. Each has a whole backbone, and no TER
// separates it from its model's links.
pub fn doubtful_ligands(id: u8, chain: Chain, parents: Parents) -> List<Reference> {
  if not chain.models.any(model => model.any(residue => may_be_doubtful(residue))) { return [] }

  is_link = find_links(chain.models, chain.sequence, parents)
  var found = Set<Reference>()
  for m, model in chain.models {
    stretches =
      Set.of(indexes_where(model.size, i => is_link[m][i]).map(i => model[i].stretch.of_file))
    for i, residue in model {
      if not is_link[m][i] and may_be_doubtful(residue) and stretches.has(residue.stretch.of_file) {
        found.add(residue.reference(id))
      }
    }
  }

  if found.is_empty() { return [] }

  // What's a link in one model is numbered as one in all.
  for m, model in chain.models {
    for i in indexes_where(model.size, k => is_link[m][k]) {
      found.swap_remove(model[i].reference(id))
    }
  }

  found.keys()
}

fn may_be_doubtful(residue: Residue) -> Bool {
  [Role.nitrogen, :alpha_carbon, :carbon].all(role => residue.has_atom(role))
    and residue.given is none
    and not is_plain_link(residue)
}

// A standard residue in ATOM records is a link, unless the curator says otherwise.
fn is_plain_link(residue: Residue) -> Bool {
  not residue.is_hetero and naming.has_standard_name(residue)
}

// Tests whether the last link could just as well be a free residue, such as a substrate.
pub fn may_end_in_ligand(links: [Residue]) -> Bool {
  [.., before, last] = links else return false
  last.stretch.of_file > links[0].stretch.of_file and bonds.join(before, last) != :bonded
}
