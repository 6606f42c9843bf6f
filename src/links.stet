// Numbers the links that were seen, by their places in the sequence.
import ./align { Link }
import ./entries { Entries, Entry }
import ./labels { Label, NewNumber }
import ./polymer
import ./problems { Problem }
import ./records { Reference }
import ./structure { Chain, Residue }

pub data Numbered {
  entries: Entries,
  contradictions: List<Reference> = [],  // Links whose bond to the one before defies the sequence.
}

// Each model comes as just its links.
pub fn number(id: u8, chain: Chain, models: [List<Residue>], parents: Map<Text, Text>) -> Numbered {
  if chain.sequence.is_empty() { fail Problem.no_sequence }
  if chain.declared_size != chain.sequence.size { fail Problem.wrong_size(chain.sequence.size) }
  if models.all(model => model.is_empty()) { fail Problem.nothing_seen }

  // The fullest model goes first, since one that adds no residue needs no alignment of its own.
  var numbered = Numbered { entries: Entries() }, taken = Set<Size>()
  for model in models.sorted_by(model => -model.size) {
    if model.first_where(residue => residue.is_repeated) is some(residue) {
      fail Problem.repeated(residue.reference(id))
    }

    if model.all(residue => numbered.number_of(id, residue) is not none) { continue }

    links = links_of(model, parents)
    places = place(id, chain.sequence, model, links)
    for i, residue in model {
      reference = residue.reference(id)
      new_number = NewNumber(places[i] + 1)
      if numbered.number_of(id, residue) == new_number { continue }
      if not numbered.entries.matching(reference).is_empty() or taken.has(places[i]) {
        fail Problem.models_disagree(reference)
      }

      taken.add(places[i])
      numbered.entries.add(Entry {
        kind: :seen,
        names: links[i].names,
        label: residue.label,
        number: new_number,
      })

      if i > 0 and links[i].follows_break != (places[i] > places[i - 1] + 1) {
        numbered.contradictions.push(reference)
      }
    }
  }

  numbered
}

fn Numbered.number_of(self, id: u8, residue: Residue) -> NewNumber? {
  (try @entries.matching(residue.reference(id))
    .first_where(entry => entry.stands_for(residue))).number
}

fn links_of(model: [Residue], parents: Map<Text, Text>) -> List<Link> {
  List.filled_by(model.size, i => Link {
    names: polymer.known_names(model[i], parents),
    follows_break: i > 0 and polymer.is_break(model[i - 1], model[i]),
  })
}

fn place(id: u8, sequence: [Text], model: [Residue], links: [Link]) -> List<Size> {
  align.align(sequence, links) catch e {
    fail match e {
      :too_many_links => Problem.too_many_links(links.size, sequence.size)
      :wrong_name(link, at) => Problem.wrong_name(model[link].reference(id), at + 1, sequence[at])
      :tie(link, at, other) => Problem.tie(model[link].reference(id), at + 1, other + 1)
    }
  }
}
