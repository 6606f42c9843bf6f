// Decides a chain's new numbers. Either every reference to the chain is accounted for, or none of
// it changes.
import ./entries { Entry }
import ./ligands
import ./links
import ./polymer
import ./problems { Problem }
import ./records { Reference }
import ./rewrite { NewNumbers }
import ./structure { Chain, Residue }

pub data Plan { entries: List<Entry>, numbers: NewNumbers, contradictions: List<Reference> }

// Returns none for a chain that has only ligands and waters, which needs no new numbers.
pub fn plan_chain(id: u8, chain: Chain, parents: Map<Text, Text>) -> Plan? {
  var models = List<List<Residue>>(), others = List<Residue>()
  for model in chain.models {
    var model_links = List<Residue>()
    for i, is_link in polymer.find_links(model, chain.sequence, parents) {
      if is_link { model_links.push(model[i]) } else { others.push(model[i]) }
    }

    models.push(model_links)
  }

  if chain.sequence.is_empty() and models.all(model => model.is_empty()) { return none }
  numbered = links.number(id, chain, models, parents)
  var entries = take numbered.entries
  ligands.add(edit entries, id, others, chain.sequence.size)

  var numbers = NewNumbers()
  for reference, line in chain.references {
    meanings = entries.matching(reference)
    meaning = meanings.first() else fail Problem.unknown_reference(reference, line)
    if meanings.any(other => other.number != meaning.number) {
      fail Problem.ambiguous_reference(reference, line)
    }

    if meaning.number is some(number) { numbers[reference] = number }
  }

  renumbered = entries.all.filter(entry => entry.number is not none)
  Plan {
    entries: renumbered.sorted_by(entry => entry.number else 0),
    numbers,
    contradictions: numbered.contradictions,
  }
}
