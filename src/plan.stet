// Decides a chain's new numbers. Either every record that refers to the chain is accounted for, or
// none of it changes.
import ./entries { Entries, Entry }
import ./labels { Label }
import ./ligands
import ./links
import ./polymer
import ./problems { Problem }
import ./records { Reference }
import ./rewrite { NewNumbers }
import ./structure { Chain, Remarked, Residue }
import ./unseen

pub data Plan {
  entries: Set<Entry> = Set(),  // These get a new number, and the file refers to them.
  numbers: NewNumbers = Map(),
  contradictions: List<Reference>,
  stale_lines: List<Int> = [],  // These remarks may still have old numbers afterward.
}

// Returns none for a chain that has only ligands and waters, which needs no new numbers.
pub fn plan_chain(id: u8, chain: Chain, parents: Map<Text, Text>) -> Plan? {
  claim if succeeds and result is some(made) { stay_apart(chain.references.keys(), made.numbers) }
  claim if succeeds and result is some(made) {
    every reference, _ in made.numbers { chain.mentions(reference) }
  }

  (models, others) = links_and_ligands(chain, parents)
  if chain.sequence.is_empty() and models.all(model => model.is_empty()) { return none }

  numbered = links.number(id, chain, models, parents)
  unseen_links = unseen.find(chain.sequence, numbered.entries, chain.missing.keys())
  var residues = take numbered.entries
  ligands.add(edit residues, id, others, chain.sequence.size)
  for link in take unseen_links { residues.add(link) }

  var plan = Plan { contradictions: numbered.contradictions }
  for reference, line in chain.references {
    plan.add(reference, residues.meaning_of(reference, line))
  }

  for remarked in chain.remarked { plan.add_remarked(remarked, residues) }
  if not keeps_apart(chain.references.keys(), plan.numbers) { panic("two residues got one number") }
  plan
}

fn label_after(reference: Reference, numbers: NewNumbers) -> Label {
  if numbers.get(reference) is some(number) { Label { number } } else { reference.label }
}

// References that had different labels still do.
spec fn stay_apart(references: [Reference], numbers: NewNumbers) -> Bool {
  every a in references {
    every b in references {
      if a.label != b.label { label_after(a, numbers) != label_after(b, numbers) }
    }
  }
}

// Links, unseen links and ligands get their numbers separately, so this checks them together.
fn keeps_apart(references: [Reference], numbers: NewNumbers) -> Bool {
  claim if result { stay_apart(references, numbers) }

  var old_labels = Map<Label, Label>()
  for done, reference in references {
    invariant every earlier in references[..done] {
      old_labels.get(label_after(earlier, numbers)) == earlier.label
    }

    label = label_after(reference, numbers)
    if old_labels.get(label) is some(other) and other != reference.label { return false }
    old_labels[label] = reference.label
  }

  true
}

// Returns the links of each model, and the ligands of them all.
fn links_and_ligands(
  chain: Chain,
  parents: Map<Text, Text>,
) -> (List<List<Residue>>, List<Residue>) {
  var models = List<List<Residue>>(), others = List<Residue>()
  for model in chain.models {
    var model_links = List<Residue>()
    for i, is_link in polymer.find_links(model, chain.sequence, parents) {
      if is_link { model_links.push(model[i]) } else { others.push(model[i]) }
    }

    models.push(model_links)
  }

  (models, others)
}

pub fn Plan.in_order(self) -> List<Entry> {
  @entries.keys().sorted_by(entry => entry.number else 0)
}

pub fn Plan.changes_anything(self) -> Bool { @entries.any(entry => entry.is_changed()) }

fn Plan.add(edit self, reference: Reference, entry: Entry) {
  number = entry.number else return
  @numbers[reference] = number
  @entries.add(entry)
}

// A remark never stops a chain, since what looks like a reference there may be something else.
fn Plan.add_remarked(edit self, remarked: Remarked, residues: Entries) {
  entry = residues.meaning_of(remarked.reference, remarked.line) catch _ {
    if could_be_residue(remarked.reference, residues) { @stale_lines.push(remarked.line) }
    return
  }

  if remarked.has_columns {
    @add(remarked.reference, entry)
  } else if entry.is_changed() {
    @stale_lines.push(remarked.line)
  }
}

// A name that the chain has counts too, since such a residue may be about to get this number.
fn could_be_residue(reference: Reference, residues: Entries) -> Bool {
  :named(name) = reference.target else return true
  polymer.is_standard(name) or residues.has_name(name)
}
