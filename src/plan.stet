// Decides a chain's new numbers. Either every reference to the chain is accounted for, or none of
// it changes.
import ./entries { Entries, Entry }
import ./ligands
import ./links
import ./polymer
import ./problems { Problem }
import ./records { Reference }
import ./rewrite { NewNumbers }
import ./structure { Chain, Residue }
import ./unseen

pub data Plan { entries: List<Entry>, numbers: NewNumbers, contradictions: List<Reference> }

// Returns none for a chain that has only ligands and waters, which needs no new numbers.
pub fn plan_chain(id: u8, chain: Chain, parents: Map<Text, Text>) -> Plan? {
  var models = List<List<Residue>>(), others = List<Residue>()
  for model in chain.models {
    var model_links = List<Residue>()
    for i, is_link in polymer.find_links(model, chain.sequence, parents) {
      if is_link { model_links.push(model[i]) } else { others.push(model[i]) }
    }

    models.push(model_links)
  }

  if chain.sequence.is_empty() and models.all(model => model.is_empty()) { return none }
  numbered = links.number(id, chain, models, parents)
  unseen_links = unseen.find(chain.sequence, numbered.entries.all)
  var residues = Residues { seen: take numbered.entries, unseen: unseen_links }
  ligands.add(edit residues.seen, id, others, chain.sequence.size)

  var numbers = NewNumbers(), mentioned = Set<Entry>()
  for reference, line in chain.references {
    entry = residues.meaning_of(reference, line)
    number = entry.number else continue
    numbers[reference] = number
    mentioned.add(entry)
  }

  Plan {
    entries: mentioned.keys().sorted_by(entry => entry.number else 0),
    numbers,
    contradictions: numbered.contradictions,
  }
}

data Residues { seen: Entries, unseen: Entries }

fn Residues.meaning_of(self, reference: Reference, line: Int) -> Entry {
  var meanings = @seen.matching(reference)
  if meanings.is_empty() { meanings = @unseen.matching(reference) }

  meaning = meanings.first() else fail Problem.unknown_reference(reference, line)
  if meanings.any(other => other.number != meaning.number) {
    fail Problem.ambiguous_reference(reference, line)
  }

  meaning
}
