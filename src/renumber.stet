// Renumbers a whole file, a chain at a time.
import ./bonds
import ./decisions { Decisions, are_filed }
import ./entries { Entry, are_well_numbered, could_mean, is_identified }
import ./labels { NewNumber }
import ./lines { is_in_record }
import ./links { alignment_of, are_named_rightly, has_link, is_fullest, is_place_of }
import ./listing { Listing }
import ./plan { can_renumber }
import ./polymer
import ./problems { Problem }
import ./reader
import ./records { Reference, chain_name }
import ./residues { links_by_model, residues_of }
import ./rewrite {
  NewNumbers, carries, carries_both_or_neither, carries_ends, differs_only_in_labels,
}
import ./selections { Selection }
import ./structure { Chain, Parents, Residue, Structure }
import ./warnings { Findings }

part proofs/renumber

pub data Renumbered {
  output: List<u8>,
  table_text: Text,
  unchanged: List<Report>,
  warnings: List<Text>,
}

spec fn Renumbered.reports(self, id: u8) -> Bool { @unchanged.any(report => report.chain == id) }

// Why a chain was left unchanged.
pub data Report { chain: u8, problem: Problem }

pub Report is Shown {
  fn text(self) -> Text { "chain {chain_name(@chain)} is left unchanged: {@problem}" }
}

// Every record and remark that refers to the chain keeps its numbers and insertion letters.
pub spec fn is_left_unchanged(output: [u8], input: [u8], id: u8) -> Bool {
  (every reference: Reference {
    if reference.chain == id { carries(output, input, reference, none) }
  })
    and every selection: Selection {
      if selection.chain == id { carries_ends(output, input, selection, none, none) }
    }
}

// Each reference to the chain shows the number of the residue that it meant. One that can't be
// identified is left as it was, and that's only ever a remark's, unless there's nothing to number.
pub spec fn follows_residues(output: [u8], input: [u8], id: u8, all: [Entry]) -> Bool {
  every reference: Reference {
    if reference.chain == id {
      if is_identified(all, reference) {
        every entry in all {
          if could_mean(all, reference, entry) { carries(output, input, reference, entry.number) }
        }
      } else {
        carries(output, input, reference, none)
          and (all.is_empty() or not is_in_record(input, reference))
      }
    }
  }
}

// A plain selection of the chain shows the numbers of both the residues that it meant. If either
// can't be identified or has no room, both ends are left as they were.
pub spec fn follows_selections(output: [u8], input: [u8], id: u8, all: [Entry]) -> Bool {
  every selection: Selection {
    if selection.chain == id {
      if can_renumber(selection, all) {
        every first in all {
          every last in all {
            if could_mean(all, selection.reference(selection.first), first)
                and could_mean(all, selection.reference(selection.last), last) {
              carries_ends(output, input, selection, first.number, last.number)
                and (first.number is none) == (last.number is none)
            }
          }
        }
      } else {
        carries_ends(output, input, selection, none, none)
      }
    }
  }
}

// Every record that refers to this link, by one of its names or by none, shows this number.
pub spec fn is_numbered(output: [u8], input: [u8], id: u8, link: Residue, number: Int) -> Bool {
  every reference: Reference {
    if is_in_record(input, reference)
        and reference.chain == id
        and reference.label == link.label
        and (if reference.target is :named(name) { link.names.has(name) }) {
      carries(output, input, reference, number)
    }
  }
}

// A chain that has links is numbered by the one best alignment of its fullest model. A link of
// another model has a place that its own model's alignment gives it, or another model's.
pub spec fn follows_sequence(
  output: [u8],
  input: [u8],
  id: u8,
  chain: Chain,
  parents: Parents,
) -> Bool {
  models = links_by_model(chain, parents)
  if every model in models { model.is_empty() } { return true }

  (any model in models {
    places = alignment_of(chain.sequence, model, parents)
    is_fullest(model, models)
      and places.size == model.size
      and every i, link in model { is_numbered(output, input, id, link, places[i] + 1) }
  })
    and every model in models {
      every link in model {
        any number: NewNumber {
          is_numbered(output, input, id, link, number)
            and is_place_of(link.label, number, chain.sequence, models, parents)
        }
      }
    }
}

// In every model, two links that follow each other and are bonded show consecutive numbers.
pub spec fn keeps_bonded_together(
  output: [u8],
  input: [u8],
  id: u8,
  models: [List<Residue>],
) -> Bool {
  every model in models {
    every i in 1..model.size {
      if bonds.join(model[i - 1], model[i]) == :bonded {
        any number: NewNumber {
          is_numbered(output, input, id, model[i - 1], number)
            and is_numbered(output, input, id, model[i], number + 1)
        }
      }
    }
  }
}

// A residue that's given a number shows it wherever it's named, and in every record that gives its
// label without a name. One that's given `ligand` ends up outside the sequence, and moves only if
// it was inside.
pub spec fn follows_decisions(output: [u8], input: [u8], decided: Decisions, size: Int) -> Bool {
  every residue, decision in decided {
    if decision.place is :link(number) {
      carries(output, input, residue, number) and every other: Reference {
        if is_in_record(input, other)
            and other.chain == residue.chain
            and other.label == residue.label
            and other.target is not :named(_) {
          carries(output, input, other, number)
        }
      }
    } else if 1 <= residue.label.number <= size {
      any number: NewNumber { number > size and carries(output, input, residue, number) }
    } else {
      carries(output, input, residue, none)
    }
  }
}

// `placing` is the text of the curator's decisions.
pub fn renumber(input: [u8], placing: [u8] = []) -> Renumbered {
  // The claims speak of the input as it's read, of the decisions, and of the two together.
  spec plain = if reader.read(input) returns found { found } else { Structure {} }
  spec decided = if decisions.read(placing, plain) returns found { found } else { Map() }
  spec applied = if read(input, placing) returns found { found } else { Structure {} }

  // None of those three falls back on its empty value, so the claims below are about the real ones.
  claim if succeeds {
    reader.read(input) returns _
      and decisions.read(placing, plain) returns _
      and read(input, placing) returns _
  }

  // Coordinates, and all else but labels, are copied character for character.
  claim if succeeds { differs_only_in_labels(result.output, input) }

  // A chain that's reported is left unchanged in every record.
  claim if succeeds {
    every report in result.unchanged { is_left_unchanged(result.output, input, report.chain) }
  }

  // A link's new number is its place in the sequence, and a tie is never accepted. Every reference
  // points to the same residue afterward.
  claim if succeeds {
    every id, chain in applied.chains {
      result.reports(id)
        or (follows_sequence(result.output, input, id, chain, applied.parents)
          and follows_residues(result.output, input, id, residues_of(id, chain, applied.parents)))
    }
  }

  // Two links that follow each other and are bonded get consecutive numbers.
  claim if succeeds {
    every id, chain in applied.chains {
      result.reports(id)
        or keeps_bonded_together(result.output, input, id, links_by_model(chain, applied.parents))
    }
  }

  // No two residues come to share a label. A link's place has its name, unless it was placed there,
  // and a ligand ends up outside the sequence.
  claim if succeeds {
    every id, chain in applied.chains {
      all = residues_of(id, chain, applied.parents)
      are_well_numbered(all, chain.sequence)
        and are_named_rightly(all, chain.sequence, links_by_model(chain, applied.parents))
    }
  }

  // A plain selection gets both its new numbers or neither.
  claim if succeeds {
    every id, chain in applied.chains {
      result.reports(id)
        or follows_selections(result.output, input, id, residues_of(id, chain, applied.parents))
    }
  }

  // No decision is silently ignored.
  claim if succeeds {
    every id, its in decided {
      result.reports(id)
        or (plain.chains.get(id) is some(chain)
          and follows_decisions(result.output, input, its, chain.sequence.size))
    }
  }

  // A chain that no decision names gets the numbers that the input alone gives it.
  claim if succeeds {
    every reference: Reference {
      decided.has(reference.chain)
        or carries(result.output, input, reference, planned_number(plain, reference))
    }
  }

  // So do its plain selections.
  claim if succeeds {
    every selection: Selection {
      decided.has(selection.chain) or carries_planned(result.output, input, selection, plain)
    }
  }

  file = read(input, placing)
  var numbers = NewNumbers(), unchanged = List<Report>()
  var rows = Listing(), findings = Findings(file)
  for code in 0..256 {
    invariant every reference: Reference {
      numbers.get(reference)
        == if reference.chain < code { planned_number(file, reference) } else { none }
    }

    invariant every report in unchanged {
      every reference: Reference {
        if reference.chain == report.chain { planned_number(file, reference) is none }
      }
    }

    invariant every id, chain in file.chains {
      id >= code or unchanged.any(report => report.chain == id) or has_plan(id, chain, file.parents)
    }

    invariant every id, chain in file.chains {
      all = residues_of(id, chain, file.parents)
      id >= code
        or (are_well_numbered(all, chain.sequence)
          and are_named_rightly(all, chain.sequence, links_by_model(chain, file.parents)))
    }

    id = u8(code)
    chain = file.chains.get(id) else continue
    division = polymer.divide(chain, file.parents)
    findings.add_chain(id, chain, division)
    chain_plan = plan.plan_chain(id, chain, division, file.parents) catch Problem(problem) {
      unchanged.push(Report { chain: id, problem })
      continue
    }

    add_all(edit numbers, chain_plan.numbers)
    rows.add(id, chain.sequence, chain_plan)
    findings.add_plan(id, chain_plan)
  }

  output = rewrite.rewrite(input, numbers)
  prove every id, chain in file.chains {
    if not unchanged.any(report => report.chain == id) {
      follows_sequence(output, input, id, chain, file.parents)
        and keeps_bonded_together(output, input, id, links_by_model(chain, file.parents))
        and follows_residues(output, input, id, residues_of(id, chain, file.parents))
        and (if are_filed(chain.decisions, id) {
          follows_decisions(output, input, chain.decisions, chain.sequence.size)
        })
    }
  } by {
    plan_is_followed(output, input, file, id, chain)
    alignment_is_followed(output, input, id, chain, file.parents)
    decisions_are_followed(output, input, id, chain, file.parents)
  }

  prove every id, chain in file.chains {
    if not unchanged.any(report => report.chain == id) {
      follows_selections(output, input, id, residues_of(id, chain, file.parents))
    }
  } by {
    selections_are_followed(output, input, file, id, chain)
  }

  Renumbered { output, table_text: rows.text(), unchanged, warnings: findings.warnings() }
}

fn read(input: [u8], placing: [u8]) -> Structure {
  claim if succeeds { result.is_filed() and result.overlooks_nothing(input) }
  claim if succeeds {
    reader.read(input) returns plain
      and decisions.read(placing, plain) returns decided
      and decisions.is_applied(result, plain, decided)
  }

  var file = reader.read(input)
  decided = decisions.read(placing, file)
  decisions.apply(edit file, decided)
  file
}

fn add_all(edit numbers: NewNumbers, more: NewNumbers) {
  claim every reference: Reference {
    numbers.get(reference) == (more.get(reference) else (old numbers).get(reference))
  }

  for reference, number in more { numbers[reference] = number }
}
