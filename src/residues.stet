// Gives each of a chain's residues its new number: the links that were seen, those that weren't,
// and the ligands.
import ./decisions
import ./entries { Entries, Entry, are_well_numbered }
import ./ligands { has_no_place }
import ./links { Numbered, are_named_rightly, has_alignments, has_bonds }
import ./polymer { Division }
import ./structure { Chain, Parents, Residue }
import ./unseen

// Returns none for a chain that has only ligands and waters, which needs no new numbers.
pub fn number(id: u8, chain: Chain, division: Division, parents: Parents) -> Numbered? {
  claim if succeeds and result is some(found) {
    are_well_numbered(found.entries.all, chain.sequence)
      and are_named_rightly(found.entries.all, chain.sequence, division.links)
  }

  claim if succeeds and result is none {
    (every model in division.links { model.is_empty() })
      and chain.sequence.is_empty()
      and every _, decision in chain.decisions { decision.place == :ligand }
  }

  claim if succeeds and result is some(found) {
    has_alignments(found.entries.all, chain.sequence, division.links, parents)
  }

  claim if succeeds and result is some(found) {
    every model in division.links { has_bonds(found.entries.all, model) }
  }

  claim if succeeds and result is some(found) {
    every ligand in division.ligands {
      has_no_place(ligand, found.entries.all, chain.sequence, parents)
    }
  }

  decisions.check(id, chain)
  if has_only_ligands(chain, division) { return none }

  var numbered = links.number(id, chain, division.links, parents)
  ligands.check(id, numbered.entries, division.ligands, chain.sequence, parents)
  unseen_links =
    unseen.find(id, chain.sequence, numbered.entries, chain.missing.keys(), chain.decisions)
  ligands.add(edit numbered.entries, id, division.ligands, chain.sequence)
  numbered.entries.add_all(unseen_links)
  numbered
}

// The residues of a chain that has no links and no sequence. It's none for any other chain.
pub fn only_ligands(id: u8, chain: Chain, division: Division) -> Entries? {
  claim if result is some(found) {
    every entry in found.all { entry.number is none }
  }

  if not has_only_ligands(chain, division) { return none }

  var found = Entries()
  ligands.add(edit found, id, division.ligands, chain.sequence) catch _ {
    panic("no ligand has to move")
  }

  found
}

fn has_only_ligands(chain: Chain, division: Division) -> Bool {
  chain.sequence.is_empty() and division.links.all(model => model.is_empty())
}

// The residues that `number` finds, for claims to speak of.
pub spec fn residues_of(id: u8, chain: Chain, parents: Parents) -> [Entry] {
  division = polymer.divide(chain, parents)
  if number(id, chain, division, parents) returns some(numbered) {
    numbered.entries.all
  } else {
    []
  }
}

pub spec fn links_by_model(chain: Chain, parents: Parents) -> [List<Residue>] {
  polymer.divide(chain, parents).links
}
