// Tells a chain's links from its ligands and waters.
import ./bonds { are_bonded, reaches, touching }
import ./labels { Label }
import ./naming { has_standard_name, known_names, modified_names }
import ./nearby { Nearby }
import ./structure { Chain, Model, Parents, Residue, Role }
import ./vacancies { Vacancies }

// The links of each model, and the ligands of them all, in the file's order.
pub data Division { links: List<Model> = [], ligands: List<Residue> = [] }

// What's known of a residue so far. One that SEQRES declares, or doesn't, may yet turn out to be a
// link, and is a ligand otherwise.
type Standing = link | declared | undeclared | given_ligand

// The search for one model's links. Each residue has its standing at the same index.
data Search { model: [Residue], standings: List<Standing> }

pub fn divide(chain: Chain, parents: Parents) -> Division {
  declared = Set.of(chain.sequence)
  is_nucleic = chain.sequence.any(name => naming.is_nucleotide(name))
  var searches = List<Search>()
  for model in chain.models {
    standings = model.map(residue => first_standing(residue, declared, parents))
    var search = Search { model, standings }
    search.add_links(search.evident_links(is_nucleic))
    searches.push(search)
  }

  // The models share their places, so each is given the same vacancies to fill.
  if searches.any(search => search.standings.has(:declared)) {
    vacancies = vacancies_of(searches, chain.sequence, parents)
    for edit search in searches { search.add_links(search.fillers(vacancies, parents)) }
  }

  var division = Division {}
  for search in searches {
    var links = Model()
    for i, residue in search.model {
      if search.is_link(i) { links.push(residue) } else { division.ligands.push(residue) }
    }

    division.links.push(links)
  }

  division
}

fn first_standing(residue: Residue, declared: Set<Text>, parents: Parents) -> Standing {
  if residue.is_given_ligand() { return :given_ligand }
  if known_names(residue, parents).any(name => declared.has(name)) {
    :declared
  } else {
    :undeclared
  }
}

fn Search.is_link(self, i: Size) -> Bool { @standings[i] == :link }

fn Search.may_join(self, i: Size) -> Bool { @standings[i] is :declared | :undeclared }

fn Search.indexes_where(self, test: fn(Size) -> Bool) -> List<Size> {
  var found = List<Size>()
  for i in 0..@model.size {
    if test(i) { found.push(i) }
  }

  found
}

// The links that a model shows without its bonds. The kind of record isn't enough to go by, since
// modified residues are HETATM records, and some programs write water as ATOM records.
fn Search.evident_links(self, is_nucleic: Bool) -> List<Size> {
  certain = @indexes_where(i => @is_certain(i))
  last_stretch = @last_stretch()
  @indexes_where(i => {
    @is_certain(i)
      or (@may_join(i)
        and @model[i].stretch.of_chain <= last_stretch
        and (@is_modified(i) or @is_in_line(i, certain, is_nucleic)))
  })
}

// These are links wherever the TERs are.
fn Search.is_certain(self, i: Size) -> Bool {
  @is_link_by_record(i) or @model[i].given_number() is not none
}

// It's a standard or declared residue in ATOM records.
fn Search.is_link_by_record(self, i: Size) -> Bool {
  @may_join(i)
    and not @model[i].is_hetero
    and (@standings[i] == :declared or has_standard_name(@model[i]))
}

// The stretch whose TER ends the chain. A placed residue may lie among the ligands, so it doesn't
// move that TER.
fn Search.last_stretch(self) -> Int {
  for i in reverse 0..@model.size {
    if @is_link_by_record(i) { return @model[i].stretch.of_chain }
  }

  0
}

// A standard amino acid in HETATM records is usually a free one, such as a substrate.
fn Search.is_modified(self, i: Size) -> Bool {
  @standings[i] == :declared and not has_standard_name(@model[i])
}

// It has a backbone, and is in ATOM records or is listed between two links that are certain.
fn Search.is_in_line(self, i: Size, certain: [Size], is_nucleic: Bool) -> Bool {
  residue = @model[i]

  // Beside a protein, a sugar's atoms are a cofactor's, such as ATP.
  has_backbone = residue.has_atom(:alpha_carbon) or (is_nucleic and residue.has_atom(:oxygen_3))
  has_backbone and (not residue.is_hetero or (certain is [first, .., last] and first < i < last))
}

// A place is empty if no model's link has it.
fn vacancies_of(searches: [Search], sequence: [Text], parents: Parents) -> Vacancies {
  var vacancies = Vacancies(sequence), counted = Set<(Label, List<Text>)>()
  for search in searches {
    for i, link in search.model {
      if not search.is_link(i) or not counted.add((link.label, link.names)) { continue }
      if link.given_number() is some(number) and sequence.get(number - 1) is some(name) {
        vacancies.add_link([name])
      } else {
        vacancies.add_link(known_names(link, parents))
      }
    }
  }

  vacancies
}

// The nonstandard residues that get an empty place. They take them in the file's order.
fn Search.fillers(self, take vacancies: Vacancies, parents: Parents) -> List<Size> {
  var found = List<Size>()
  for i, residue in @model {
    if @standings[i] == :declared and vacancies.has_room_for(modified_names(residue, parents)) {
      vacancies.add_link(known_names(residue, parents))
      found.push(i)
    }
  }

  found
}

// Makes these links, and whatever continues or bridges their backbone, wherever the file lists it.
fn Search.add_links(edit self, take to_visit: List<Size>) {
  for i in to_visit { @standings[i] = :link }
  others = Nearby(@model, @indexes_where(i => @may_join(i)))
  while not to_visit.is_empty() {
    while to_visit.pop() is some(link) {
      for i in touching(others, @model[link], Role.all) {
        if @may_join(i) and @continues(i, @model[link]) {
          @standings[i] = :link
          to_visit.push(i)
        }
      }
    }

    to_visit = @bridges(others)
    for i in to_visit { @standings[i] = :link }
  }
}

fn Search.continues(self, i: Size, link: Residue) -> Bool {
  residue = @model[i]

  // An ester bond isn't enough by itself, since a bare phosphate may end a strand.
  may_be_nucleotide =
    @standings[i] == :declared or residue.has_atom(:alpha_carbon) or residue.has_atom(:oxygen_3)
  are_bonded(:peptide_bond, residue, link)
    or (may_be_nucleotide and are_bonded(:ester_bond, residue, link))
}

// The residues that aren't links yet, and touch both the C before a break and the N after it.
fn Search.bridges(self, others: Nearby) -> List<Size> {
  links = @indexes_where(i => @is_link(i))
  var found = List<Size>()
  for k in 1..links.size {
    (before, after) = (@model[links[k - 1]], @model[links[k]])
    if reaches(:peptide_bond, before, after) { continue }
    at_nitrogen = touching(others, after, [:nitrogen])
    at_carbon = touching(others, before, [:carbon])
    found.append(at_carbon.filter(i => @may_join(i) and at_nitrogen.has(i)))
  }

  found
}
