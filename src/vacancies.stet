// Tells whether the sequence has an empty place for a residue, before the chain is aligned. It
// counts the places against the links that could fill them, so it's right whenever it says yes.

pub type Vacancies {
  places: Map<Text, Int> = Map(),       // How many places have each name.
  links: Map<List<Text>, Int> = Map(),  // How many links could have a place with any of the names.
}

pub fn Vacancies.new(sequence: [Text]) -> Vacancies {
  var vacancies = Vacancies {}
  for name in sequence { vacancies.places.increment(name) }
  vacancies
}

pub fn Vacancies.add_link(edit self, names: [Text]) { @links.increment(names) }

// Tests whether some place with one of these names is empty, however the links are aligned.
pub fn Vacancies.has_room_for(self, names: [Text]) -> Bool {
  @outnumber_links(names) or names.any(name => @outnumber_links([name]))
}

fn Vacancies.outnumber_links(self, names: [Text]) -> Bool {
  var spare = names.sum(name => @places.get(name) else 0)
  for others, count in @links {
    if others.any(name => names.has(name)) { spare -= count }
  }

  spare > 0
}
