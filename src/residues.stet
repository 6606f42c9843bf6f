// Gives each of a chain's residues its new number: the links that were seen, those that weren't,
// and the ligands.
import ./entries { Entry }
import ./ligands
import ./links { Numbered }
import ./polymer
import ./structure { Chain, Residue }
import ./unseen

// Returns none for a chain that has only ligands and waters, which needs no new numbers.
pub fn number(id: u8, chain: Chain, parents: Map<Text, Text>) -> Numbered? {
  (models, others) = links_and_ligands(chain, parents)
  if chain.sequence.is_empty() and models.all(model => model.is_empty()) { return none }

  var numbered = links.number(id, chain, models, parents)
  unseen_links = unseen.find(chain.sequence, numbered.entries, chain.missing.keys())
  ligands.add(edit numbered.entries, id, others, chain.sequence.size)
  for link in take unseen_links { numbered.entries.add(link) }
  numbered
}

// The residues that `number` finds, for claims to speak of.
pub spec fn residues_of(id: u8, chain: Chain, parents: Map<Text, Text>) -> [Entry] {
  if number(id, chain, parents) returns some(numbered) { numbered.entries.all } else { [] }
}

// Returns the links of each model, and the ligands of them all.
fn links_and_ligands(
  chain: Chain,
  parents: Map<Text, Text>,
) -> (List<List<Residue>>, List<Residue>) {
  var models = List<List<Residue>>(), others = List<Residue>()
  for model in chain.models {
    var model_links = List<Residue>()
    for i, is_link in polymer.find_links(model, chain.sequence, parents) {
      if is_link { model_links.push(model[i]) } else { others.push(model[i]) }
    }

    models.push(model_links)
  }

  (models, others)
}
