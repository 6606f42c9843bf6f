// Decides a chain's new numbers. Either every record that refers to the chain is accounted for, or
// none of it changes.
import ./decisions { Decisions }
import ./entries { Entries, Entry, could_mean, is_identified }
import ./naming
import ./polymer { Division }
import ./problems { Problem }
import ./ranges { Block, RangeLine, cover }
import ./records { Reference }
import ./residues { residues_of }
import ./rewrite { NewNumbers }
import ./selections { Selection }
import ./stale { StaleLine }
import ./structure { Chain, Parents, Remarked }

pub data Plan {
  // These were placed, or get a new number and the file refers to them.
  entries: Set<Entry> = Set(),
  placed: Set<Entry> = Set(),
  numbers: NewNumbers = Map(),
  contradictions: List<Reference> = [],
  stale_lines: List<StaleLine> = [],
  shifted_lines: List<Int> = [],  // These have renumbered ranges that pick other residues.
}

// The reference has the number of whichever residue it could mean, or none if that's in doubt.
pub spec fn is_resolved(numbers: NewNumbers, all: [Entry], reference: Reference) -> Bool {
  if is_identified(all, reference) {
    every entry in all {
      if could_mean(all, reference, entry) { numbers.get(reference) == entry.number }
    }
  } else {
    not numbers.has(reference)
  }
}

pub spec fn are_resolved(numbers: NewNumbers, all: [Entry]) -> Bool {
  every reference, _ in numbers { is_resolved(numbers, all, reference) }
}

// That holds of all the chain's references, and none in its records is in doubt.
pub spec fn accounts_for(numbers: NewNumbers, chain: Chain, all: [Entry]) -> Bool {
  (every reference, _ in chain.references { is_identified(all, reference) })
    and every reference: Reference {
      if chain.mentions(reference) { is_resolved(numbers, all, reference) }
    }
}

// Both its ends can be identified, and it has room for the new numbers that they have.
pub spec fn can_renumber(selection: Selection, all: [Entry]) -> Bool {
  (from, to) = (selection.reference(selection.first), selection.reference(selection.last))
  is_identified(all, from) and is_identified(all, to) and every first in all {
    every last in all {
      if could_mean(all, from, first)
          and could_mean(all, to, last)
          and first.number is some(first_number)
          and last.number is some(last_number) {
        selection.has_room_for(first_number, last_number)
      }
    }
  }
}

// Both ends of a line's selection have their residues' numbers, or if they can't, the line is
// noted.
pub spec fn Plan.settles(self, filed: RangeLine, all: [Entry]) -> Bool {
  selection = filed.selection else return true
  if can_renumber(selection, all) {
    is_resolved(@numbers, all, selection.reference(selection.first))
      and is_resolved(@numbers, all, selection.reference(selection.last))
  } else {
    @stale_lines.has(:selection(filed.line))
  }
}

// The line is noted for picking other residues, or else for a selection that stays.
pub spec fn Plan.notes(self, line: Int) -> Bool {
  @shifted_lines.has(line) or @stale_lines.has(:selection(line))
}

spec fn have_selection_in(range_lines: [RangeLine], id: u8) -> Bool {
  any filed in range_lines { filed.selection is some(selection) and selection.chain == id }
}

// Each residue that the curator names can be identified, and has what it was given.
pub spec fn are_followed(decisions: Decisions, all: [Entry]) -> Bool {
  every residue, decision in decisions {
    is_identified(all, residue) and any entry in all {
      could_mean(all, residue, entry) and entry.is_at(decision.place)
    }
  }
}

pub fn plan_chain(id: u8, chain: Chain, division: Division, parents: Parents) -> Plan {
  proved require identical(division, polymer.divide(chain, parents))
  claim if succeeds { residues.number(id, chain, division, parents) returns _ }
  claim if succeeds {
    if residues.number(id, chain, division, parents) returns none {
      result.numbers.is_empty()
        and chain.sequence.is_empty()
        and every _, decision in chain.decisions { decision.place == :ligand }
    } else {
      accounts_for(result.numbers, chain, residues_of(id, chain, parents))
        and are_resolved(result.numbers, residues_of(id, chain, parents))
        and (every reference, _ in result.numbers {
          chain.mentions(reference) or have_selection_in(chain.range_lines, reference.chain)
        })
        and (every filed in chain.range_lines {
          result.settles(filed, residues_of(id, chain, parents))
        })
        and are_followed(chain.decisions, residues_of(id, chain, parents))
    }
  }

  // A range that would pick other residues is noted.
  claim if succeeds {
    every filed in chain.range_lines {
      if filed.picks_others(residues_of(id, chain, parents)) { result.notes(filed.line) }
    }
  }

  numbered =
    residues.number(id, chain, division, parents) else return plan_ligands(id, chain, division)
  var plan = resolve(chain, numbered.entries)
  plan.contradictions = copy numbered.contradictions
  plan.add_placed(chain.decisions, numbered.entries)
  plan.add_ranges(chain.range_lines, numbered.entries, ranges.blocks_of(numbered.entries.all))
  plan
}

// A chain that has only ligands and waters needs no new numbers, but some may have been placed.
fn plan_ligands(id: u8, chain: Chain, division: Division) -> Plan {
  known = residues.only_ligands(id, chain, division) else panic("the chain has only ligands")
  var plan = Plan {}
  plan.add_placed(chain.decisions, known)
  plan.add_ranges(chain.range_lines, known, blocks: [])  // No residue moves, so none is compared.
  plan
}

// Fails unless each residue has what it was given. A model that isn't aligned takes another's
// numbers, and only this compares those with the decisions.
fn Plan.add_placed(edit self, decisions: Decisions, known: Entries) {
  claim if succeeds { are_followed(decisions, known.all) }
  claim identical(@numbers, old @numbers)

  for residue, decision in decisions {
    entry = known.meaning_of(residue, decision.line) catch _ {
      fail Problem.ambiguous_decision(residue)
    }

    if not entry.is_at(decision.place) { fail Problem.models_disagree(residue) }
    @entries.add(entry)
    @placed.add(entry)
  }
}

// The reference can't be identified, and some residue could have its label, now or afterward.
spec fn is_in_doubt(reference: Reference, all: [Entry]) -> Bool {
  not is_identified(all, reference)
    and if reference.target is :named(name) {
      any entry in all { entry.names.has(name) }
    }
}

fn resolve(chain: Chain, known: Entries) -> Plan {
  claim if succeeds {
    accounts_for(result.numbers, chain, known.all) and are_resolved(result.numbers, known.all)
  }

  claim if succeeds {
    every reference, _ in result.numbers { chain.mentions(reference) }
  }

  // A remark that's left as it was is noted, if its name is that of any of the chain's residues.
  claim if succeeds {
    every remarked in chain.remarked {
      if is_in_doubt(remarked.reference, known.all) { result.stale_lines.has(remarked.as_stale()) }
    }
  }

  var plan = Plan {}
  for reference, line in chain.references {
    invariant every other, _ in plan.numbers {
      chain.mentions(other) and is_resolved(plan.numbers, known.all, other)
    }

    invariant every other, _ in chain.references {
      _rest.has(other)
        or (is_identified(known.all, other) and is_resolved(plan.numbers, known.all, other))
    }

    meaning = known.meaning_of(reference, line)
    if meaning.kind == :ligand and is_link_too(reference, chain, known) {
      fail Problem.ambiguous_reference(reference, line)
    }

    plan.add(reference, meaning)
  }

  for done, remarked in chain.remarked {
    invariant every other, _ in plan.numbers {
      chain.mentions(other) and is_resolved(plan.numbers, known.all, other)
    }

    invariant every other, _ in chain.references { is_resolved(plan.numbers, known.all, other) }
    invariant every earlier in chain.remarked[..done] {
      if earlier.has_columns { is_resolved(plan.numbers, known.all, earlier.reference) }
    }

    invariant every earlier in chain.remarked[..done] {
      if is_in_doubt(earlier.reference, known.all) { plan.stale_lines.has(earlier.as_stale()) }
    }

    plan.add_remarked(remarked, known)
  }

  plan
}

// REMARK 465 and SEQADV are about links, so they bear out a counted label that a ligand has as
// well.
fn is_link_too(reference: Reference, chain: Chain, known: Entries) -> Bool {
  (chain.missing.has(reference) or chain.differing.has(reference))
    and known.matching(reference).any(entry => entry.kind == :counted)
}

pub fn Plan.in_order(self) -> List<Entry> {
  @entries.keys().sorted_by(entry => entry.label_after().rank())
}

pub fn Plan.changes_anything(self) -> Bool { @entries.any(entry => entry.is_changed()) }

fn Plan.add(edit self, reference: Reference, entry: Entry) {
  number = entry.number else return
  @numbers[reference] = number
  @entries.add(entry)
}

// A remark never stops a chain, since what looks like a reference there may be something else.
fn Plan.add_remarked(edit self, remarked: Remarked, known: Entries) {
  entry = known.meaning_of(remarked.reference, remarked.line) catch _ {
    if could_be_residue(remarked.reference, known) { @stale_lines.push(remarked.as_stale()) }
    return
  }

  if remarked.has_columns {
    @add(remarked.reference, entry)
  } else if entry.is_changed() {
    @stale_lines.push(remarked.as_stale())
  }

  if may_mean_ligand(remarked.reference, known) { @stale_lines.push(remarked.as_stale()) }
}

spec fn keeps(numbers: NewNumbers, earlier: NewNumbers) -> Bool {
  every reference, number in earlier { numbers.get(reference) == number }
}

// A Refmac range's ends have columns, so they already have their numbers, as any remark's do.
fn Plan.add_ranges(edit self, range_lines: [RangeLine], known: Entries, blocks: [Block]) {
  proved require are_resolved(@numbers, known.all)
  claim are_resolved(@numbers, known.all) and keeps(@numbers, old @numbers)
  claim every filed in range_lines { @settles(filed, known.all) }
  claim every reference, _ in @numbers {
    (old @numbers).has(reference) or have_selection_in(range_lines, reference.chain)
  }

  claim every filed in range_lines {
    if cover(blocks, known.all) and filed.picks_others(known.all) { @notes(filed.line) }
  }

  for filed in range_lines {
    if filed.selection is some(selection) and not @add_selection(selection, filed.line, known) {
      @stale_lines.push(:selection(filed.line))
    } else if filed.is_shifted(known, blocks) {
      @shifted_lines.push(filed.line)
    }
  }
}

// A plain selection gets both its new numbers or neither. Returns false if it has to stay.
fn Plan.add_selection(edit self, selection: Selection, line: Int, known: Entries) -> Bool {
  proved require are_resolved(@numbers, known.all)
  claim are_resolved(@numbers, known.all) and keeps(@numbers, old @numbers)
  claim (old @stale_lines).is_prefix_of(@stale_lines) and @shifted_lines == old @shifted_lines
  claim every reference, _ in @numbers {
    (old @numbers).has(reference) or reference.chain == selection.chain
  }

  claim result == can_renumber(selection, known.all)
  claim if result {
    is_resolved(@numbers, known.all, selection.reference(selection.first))
      and is_resolved(@numbers, known.all, selection.reference(selection.last))
  }

  (from, to) = (selection.reference(selection.first), selection.reference(selection.last))
  (first, last) = (known.meaning_of(from, line), known.meaning_of(to, line)) catch _ {
    return false
  }

  // Only a ligand that stays where it is has no new number, and then it's both ends.
  if first.number is some(first_number)
      and last.number is some(last_number)
      and not selection.has_room_for(first_number, last_number) {
    return false
  }

  @add(from, first)
  @add(to, last)
  if may_mean_ligand(from, known) or may_mean_ligand(to, known) {
    @stale_lines.push(:reference(line, selection.chain))
  }

  true
}

// A range's end follows a link, but may have meant a ligand with the same label.
fn may_mean_ligand(reference: Reference, known: Entries) -> Bool {
  reference.target is :link
    and known.matching(Reference { ..reference, target: :anything })
      .any(other => other.kind == :ligand)
}

// A name that the chain has counts too, since such a residue may be about to get this number.
fn could_be_residue(reference: Reference, known: Entries) -> Bool {
  :named(name) = reference.target else return true
  naming.is_standard(name) or known.has_name(name)
}
