// Why the plans of single chains add up to the claims about the whole file.
part of renumber

spec fn has_plan(id: u8, chain: Chain, parents: Parents) -> Bool {
  plan.plan_chain(id, chain, polymer.divide(chain, parents), parents) returns _
}

// The number that its own chain's plan gives a reference.
spec fn planned_number(file: Structure, reference: Reference) -> NewNumber? {
  chain = file.chains.get(reference.chain) else return none
  division = polymer.divide(chain, file.parents)
  if plan.plan_chain(reference.chain, chain, division, file.parents) returns made {
    made.numbers.get(reference)
  } else {
    none
  }
}

spec fn carries_planned(output: [u8], input: [u8], selection: Selection, file: Structure) -> Bool {
  first = planned_number(file, selection.reference(selection.first))
  last = planned_number(file, selection.reference(selection.last))
  carries_both_or_neither(output, input, selection, first, last)
}

proof fn plan_is_followed(output: [u8], input: [u8], file: Structure, id: u8, chain: Chain) {
  require file.chains.get(id) is some(filed) and identical(filed, chain)
  require has_plan(id, chain, file.parents)
  require file.overlooks_nothing(input)
  require every reference: Reference {
    carries(output, input, reference, planned_number(file, reference))
  }

  claim follows_residues(output, input, id, residues_of(id, chain, file.parents))
}

proof fn alignment_is_followed(output: [u8], input: [u8], id: u8, chain: Chain, parents: Parents) {
  require has_plan(id, chain, parents)
  require follows_residues(output, input, id, residues_of(id, chain, parents))
  claim follows_sequence(output, input, id, chain, parents)
  claim keeps_bonded_together(output, input, id, links_by_model(chain, parents))

  prove every link: Residue, number: Int {
    if has_link(residues_of(id, chain, parents), link, number) {
      is_numbered(output, input, id, link, number)
    }
  }
}

proof fn decisions_are_followed(output: [u8], input: [u8], id: u8, chain: Chain, parents: Parents) {
  require has_plan(id, chain, parents)
  require follows_residues(output, input, id, residues_of(id, chain, parents))
  claim if are_filed(chain.decisions, id) {
    follows_decisions(output, input, chain.decisions, chain.sequence.size)
  }
}

proof fn selections_are_followed(output: [u8], input: [u8], file: Structure, id: u8, chain: Chain) {
  require file.chains.get(id) is some(filed) and identical(filed, chain)
  require has_plan(id, chain, file.parents)
  require file.overlooks_nothing(input)
  require every selection: Selection { carries_planned(output, input, selection, file) }
  claim follows_selections(output, input, id, residues_of(id, chain, file.parents))
}
