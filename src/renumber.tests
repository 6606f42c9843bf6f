// Writes one structure twice, with an author's labels and with the right numbers, and expects the
// first to be turned into the second.
import ./drafts {
  Called, Draft, Form, Name, Place, Seen, Step, Written, as_authored, by_number, file_of,
  placing_of,
}
import ./samples { selecting }

type Drafts = List<Draft> where 1 <= it.size <= 3
type ModelCount = Int where 1 <= it <= 2

fn range_warnings(input: Str, authored: [Written], right: [Written]) -> List<Text> {
  var shifted = List<Text>(), lines = List<Text>()
  for c, chain in authored {
    cited = chain.cited()
    for first in cited {
      for last in cited {
        if chain.picked(first, last) != right[c].picked(first, last) {
          shifted.push(by_number(chain.id, chain.cite(first), chain.cite(last)))
        }
      }
    }
  }

  for index, line in input.lines() {
    if shifted.has(line) { lines.push("{index + 1}") }
  }

  if lines.is_empty() { return [] }
  noun = if lines.size == 1 { "line" } else { "lines" }
  ["ranges now pick other residues, on {noun} {lines.join(", ")}"]
}

// The last chain of three has no decisions.
fn check_file(chains: [Draft], model_count: Int, ending: Str, placed: [Int] = []) {
  authored = List.filled_by(chains.size, c => {
    as_authored("BAC"[c..c + 1], chains[c], model_count, if c < 2 { placed } else { [] })
  })

  right =
    authored.map(chain => if chain.reason_to_refuse() is none { chain.renumbered() } else { chain })
  input = file_of(authored, authored).replace("\n", ending)
  if not input.contains("ATOM") and not input.contains("HETATM") {
    expect renumber(input) fails reader.Unreadable.no_atoms
    return
  }

  renumbered = renumber(input, placing_of(authored).replace("\n", ending))
  expect renumbered.output.utf8_lossy() == file_of(right, authored).replace("\n", ending)
  expect renumbered.warnings == range_warnings(input, authored, right)
  expect renumber(renumbered.output, placing_of(right)).output == renumbered.output

  var rows: List<Text> = ["chain residue old new note"], reports = 0
  for chain in authored.sorted_by(chain => chain.id[..]) {
    if chain.reason_to_refuse() is some(reason) {
      report = "{renumbered.unchanged[reports]}"
      expect report.starts_with("chain {chain.id} is left unchanged") and report.contains(reason)
      reports += 1
    } else {
      rows.append(chain.rows(chain.renumbered()))
    }
  }

  expect renumbered.unchanged.size == reports
  expect renumbered.table_text.lines().map(row => row.words().list().join(" ")) == rows
}

test "a chain gets its right numbers, unless it could have others" (draft: Draft) {
  check_file([draft], 1, "\n")
}

test "so does each of several chains, in each model" (chains: Drafts, model_count: ModelCount) {
  check_file(chains, model_count, each("\n", "\r\n"))
}

type Index = Int where 0 <= it <= 13
type Indexes = List<Index> where 1 <= it.size <= 4

test "and with any right decisions" (chains: Drafts, model_count: ModelCount, placed: Indexes) {
  check_file(chains, model_count, "\n", placed.map(i => Int(i)))
}

// Generated chains seldom have both one layout and a gap that can be counted, so this tries them
// all.
test "and so does a short chain, whichever of its links were seen" {
  names = [Name.alanine, :glycine, :serine, :glycine]
  forms = [Form.modified, :plain, :declared_as_modified, :two_compounds]
  lists_missing = each(false, true)
  start = each(-3, 4)
  model_count = each(1, 2)
  is_untidy = each(false, true)
  choices = 2 * model_count
  for pattern in 0..choices.pow(names.size) {
    places = List.filled_by(names.size, i => {
      seen = Seen.all[pattern / choices.pow(i) % choices]
      Place { name: names[i], seen, form: forms[i], step: :next }
    })

    draft = Draft {
      places,
      start,
      waters: [2, 5, 1],
      is_consecutive: true,
      lists_missing,
      has_blocks: is_untidy,
      splits_waters: is_untidy,
    }

    check_file([draft, Draft { ..draft, places: places.reversed() }], model_count, "\n")
  }
}

test "and a repeat, whichever of its links were seen and whichever are placed" {
  steps = [Step.next, :next, each(Step.all), :next, :next]
  lists_missing = each(false, true)
  for pattern in 0..(1 << 10) {
    places = List.filled_by(5, i => {
      seen = Seen.all[(pattern >> i) & 1]
      Place { name: Name.all[i % 2], seen, form: :plain, step: steps[i] }
    })

    draft = Draft {
      places,
      start: -3,
      waters: [2],
      is_consecutive: false,
      lists_missing,
      has_blocks: false,
      splits_waters: false,
    }

    check_file([draft], 1, "\n", [0, 1, 2, 3, 4].filter(i => ((pattern >> (5 + i)) & 1) == 1))
  }
}

// A decision that may well be wrong. A number of 0 stands for `ligand`.
data Guess { residue: Index, number: Index }
type Guesses = List<Guess> where 1 <= it.size <= 3

// The chain with the new labels that a table gives it.
fn Written.as_tabled(self, table_text: Str) -> Written {
  var after = copy self
  for row in table_text.lines() {
    words = row.words().list()
    for i in 0..@links.size + @waters.size {
      // A link that wasn't seen may have the name and label of a residue that's made a ligand.
      if i < @links.size and @is_seen(i) and row.contains("not seen") { continue }
      if words[..3].join(" ") != @residue(i) or words[3] == words[2] { continue }
      called = Called { number: words[3].to_int() else panic("a new label has no letter") }
      if i < @links.size { after.links[i] = called } else { after.waters[i - @links.size] = called }
    }
  }

  after
}

fn without_ranges(text: Str) -> List<Str> {
  text.lines().filter(line => not line.starts_with("DBREF") and not line.starts_with(selecting))
}

fn check_guesses(draft: Draft, other: Draft, model_count: Int, guesses: [Guess]) {
  chain = as_authored("B", draft, model_count)
  if not chain.has_atoms() { return }

  size = chain.links.size
  given = Map.of(
    guesses,
    guess => (guess.residue % (size + chain.waters.size), guess.number % (size + 2)),
  )
  placing =
    given.map((i, number) => "{chain.residue(i)} {if number == 0 { "ligand" } else { "{number}" }}")
  authored = [chain, as_authored("A", other, model_count)]
  input = file_of(authored, authored)
  renumbered = renumber(input, placing.join("\n"))

  // Every record follows the table, and the other chain is as it would be anyway. But a range means
  // whichever link has its label, so it's left out if a link and a ligand change roles.
  after = chain.as_tabled(renumbered.table_text)
  expected = file_of([after, authored[1].as_tabled(renumber(input).table_text)], authored)
  output = renumbered.output.utf8_lossy()
  expect without_ranges(output) == without_ranges(expected)
  if given.all((i, number) => (i < size) == (number > 0)) { expect output == expected }

  if renumbered.unchanged.any(report => report.chain == 'B') {
    expect after == chain
    return
  }

  labels_after = after.links + after.waters
  for i, number in given {
    called = labels_after[i]
    expect if number == 0 { not (1 <= called.number <= size) } else { called == Called { number } }
    expect renumbered.table_text.lines().any(row => {
      row.words().list()[..3].join(" ") == chain.residue(i) and row.contains("placed")
    })
  }

  labels_before = chain.links + chain.waters
  mentioned = chain.cited() + List.filled_by(chain.waters.size, k => size + k)
  for i in mentioned {
    expect mentioned.all(
      k => labels_after[k] != labels_after[i] or labels_before[k] == labels_before[i]
    )
  }

  for i in 1..size {
    is_bonded = any model in 0..model_count {
      draft.places[i - 1].is_in(model) and draft.places[i].is_in(model)
    }

    are_links = [i - 1, i].all(k => 1 <= labels_after[k].number <= size)
    if is_bonded and are_links {
      expect labels_after[i].number == labels_after[i - 1].number + 1
    }
  }
}

test "any decision is followed or reported, and harms nothing" (
  draft: Draft,
  other: Draft,
  model_count: ModelCount,
  guesses: Guesses,
) {
  check_guesses(draft, other, model_count, guesses)
}

test "so is each decision about a short chain, whichever of its links were seen" {
  forms = [Form.two_compounds, :plain, :modified, :plain]
  lists_missing = each(false, true)
  residue = each(0..5)
  for pattern in 0..16 {
    places = List.filled_by(4, i => {
      Place {
        name: Name.all[i % 2],
        seen: Seen.all[(pattern >> i) & 1],
        form: forms[i],
        step: :next,
      }
    })

    draft = Draft {
      places,
      start: 1,
      waters: [2],
      is_consecutive: true,
      lists_missing,
      has_blocks: false,
      splits_waters: false,
    }

    for number in 0..6 { check_guesses(draft, draft, 2, [Guess { residue, number }]) }
  }
}
