// Gathers what the curator is warned of, a chain at a time, and words it.
import ./doubts
import ./plan { Plan }
import ./polymer { Division }
import ./records { Reference }
import ./residues
import ./stale { StaleLine }
import ./structure { Chain, Structure }

pub type Findings {
  breaks: List<Text> = [],
  stale_lines: List<StaleLine>,
  changed: Set<u8> = Set(),  // The chains in which some label changes.
  shifted_lines: List<Int> = [],
  absent_lines: List<Int> = [],
  has_absent_residue: Bool = false,  // One of those lines refers to a chain that does have ligands.
  doubtful: Map<u8, List<Reference>>,  // The chains are in the file's order.
}

pub fn Findings.new(file: Structure) -> Findings {
  Findings {
    stale_lines: file.stale_lines,
    doubtful: Map.of(file.chains.keys(), id => (id, List<Reference>())),
  }
}

// Adds what's warned of even if the chain is reported.
pub fn Findings.add_chain(edit self, id: u8, chain: Chain, division: Division) {
  @doubtful[id] = doubts.doubtful_ligands(id, division)

  // Such a record may just lack its chain's identifier, but the chain isn't guessed.
  known = residues.only_ligands(id, chain, division) else return
  for (reference, line) in chain.record_lines {
    if known.matching(reference).is_empty() {
      @absent_lines.push(line)
      if not chain.models.is_empty() { @has_absent_residue = true }
    }
  }
}

pub fn Findings.add_plan(edit self, id: u8, chain_plan: Plan) {
  @breaks.append(about_breaks(chain_plan.contradictions))
  @stale_lines.extend(chain_plan.stale_lines)
  @shifted_lines.extend(chain_plan.shifted_lines)
  if chain_plan.changes_anything() { @changed.add(id) }
}

// Every warning, in the order in which they're printed.
pub fn Findings.warnings(self) -> List<Text> {
  outdated = @stale_lines.filter_map(line => line.to_warn_of(@changed))
  @breaks
    + about_lines("remarks may still have old numbers", outdated)
    + about_lines("ranges now pick other residues", @shifted_lines)
    + about_absent_chains(@absent_lines, @has_absent_residue)
    + @doubtful.values().flatten().map(ligand => about_ligand(ligand))
}

fn about_breaks(contradictions: [Reference]) -> List<Text> {
  first = contradictions.first() else return []
  places = contradictions.size.with_noun("place", "places")
  ["the backbone's breaks and the sequence's gaps differ in {places}, first before {first}"]
}

fn about_absent_chains(lines: [Int], has_absent_residue: Bool) -> List<Text> {
  var message = "records refer to a chain that has no atoms and no SEQRES"
  if has_absent_residue {
    message.add(", or to a residue that's missing from a chain of only ligands and waters")
  }

  about_lines(message, lines)
}

fn about_ligand(ligand: Reference) -> Text {
  "{ligand} is taken for a ligand, but has N, CA and C, and no TER separates it from its "
    + "chain's links"
}

// Returns one warning that gives all the lines, if there are any.
fn about_lines(message: Str, line_numbers: [Int]) -> List<Text> {
  if line_numbers.is_empty() { return [] }
  lines = Set.of(line_numbers).keys().sorted().map(line => "{line}")
  noun = if lines.size == 1 { "line" } else { "lines" }
  ["{message}, on {noun} {lines.join(", ")}"]
}
