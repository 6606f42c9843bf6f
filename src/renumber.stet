// Renumbers a whole file, and words what the curator is told about it.
import unicode
import ./plan { Plan }
import ./problems { Problem }
import ./records { Reference, chain_name }
import ./rewrite { NewNumbers, carries, differs_only_in_labels }
import ./structure

pub data Renumbered {
  output: List<u8>,
  table_text: Text,
  unchanged: List<Report>,
  warnings: List<Text>,
}

// Why a chain was left unchanged.
pub data Report { chain: u8, problem: Problem }

pub Report is Shown {
  fn text(self) -> Text { "chain {chain_name(@chain)} is left unchanged: {@problem}" }
}

// Every record and remark that refers to the chain keeps its numbers and insertion letters.
pub spec fn is_left_unchanged(output: [u8], input: [u8], id: u8) -> Bool {
  every reference: Reference {
    if reference.chain == id { carries(output, input, reference, none) }
  }
}

pub fn renumber(input: [u8]) -> Renumbered {
  claim if succeeds { differs_only_in_labels(result.output, input) }
  claim if succeeds {
    every report in result.unchanged { is_left_unchanged(result.output, input, report.chain) }
  }

  file = structure.read(input)
  var numbers = NewNumbers(), unchanged = List<Report>(), warnings = List<Text>()
  var rows: List<List<Text>> = [["chain", "residue", "old", "new", "note"]]
  var stale_lines = List<Int>()
  for code in 0..256 {
    invariant every reference, _ in numbers { reference.chain < code }
    invariant every report in unchanged {
      report.chain < code and every reference, _ in numbers { reference.chain != report.chain }
    }

    id = u8(code)
    chain = file.chains.get(id) else continue
    planned = plan.plan_chain(id, chain, file.parents) catch Problem(problem) {
      unchanged.push(Report { chain: id, problem })
      continue
    }

    chain_plan = planned else continue
    for reference, number in chain_plan.numbers { numbers[reference] = number }
    rows.append(table_rows(id, chain_plan))
    warnings.append(warnings_of(chain_plan))
    if chain_plan.changes_anything() {
      stale_lines.append(chain_plan.stale_lines + file.selection_lines)
    }
  }

  if not stale_lines.is_empty() { warnings.push(remark_warning(stale_lines)) }

  Renumbered {
    output: rewrite.rewrite(input, numbers),
    table_text: unicode.format_table(rows, [:left, :left, :right, :right]),
    unchanged,
    warnings,
  }
}

fn table_rows(id: u8, chain_plan: Plan) -> List<List<Text>> {
  var rows = List<List<Text>>()
  for entry in chain_plan.in_order() {
    number = entry.number else continue
    rows.push([chain_name(id), entry.names[0], "{entry.label}", "{number}", entry.kind.note])
  }

  rows.dedup()  // A ligand has a second entry if a later model gives it another name as well.
  rows
}

fn warnings_of(chain_plan: Plan) -> List<Text> {
  first = chain_plan.contradictions.first() else return []
  places = chain_plan.contradictions.size.with_noun("place", "places")
  ["the backbone's breaks and the sequence's gaps differ in {places}, first before {first}"]
}

fn remark_warning(stale_lines: [Int]) -> Text {
  lines = Set.of(stale_lines).keys().sorted().map(line => "{line}")
  noun = if lines.size == 1 { "line" } else { "lines" }
  "remarks may still have old numbers, on {noun} {lines.join(", ")}"
}
