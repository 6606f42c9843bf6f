// What a range's ends mean, and what it picks. That's read off from the input and from the output,
// and the two are compared.
import ./records
import ./renumber { renumber }
import ./samples { amino, chain_of, padded, remark_after, seqres, water }

// There are few labels, so that links, waters and their new numbers often meet.
type SmallNumber = Int where -1 <= it <= 9
data Called { number: SmallNumber, has_letter: Bool }
data Link { called: Called, is_seen: Bool }
type Links = List<Link> where 1 <= it.size <= 6
type Waters = List<Called> where it.size <= 3

fn Called.columns(self) -> Text {
  padded(@number) + if @has_letter { "A" } else { " " }
}

const names: List<Text> = ["MET", "LYS", "VAL", "PHE", "GLY", "ARG"]

fn chain_text(links: [Link], waters: [Called]) -> Text {
  var text = seqres("A", names[..links.size].join(" "))
  for i, link in links {
    residue = "{names[i]} A{link.called.columns()}"
    text.add(
      if link.is_seen {
        amino(" {residue}", i)
      } else {
        "REMARK 465     {names[i]} A {link.called.columns()}\n"
      }
    )
  }

  text + "TER\n" + waters.map(called => water("A{called.columns()}")).join("")
}

// A kind of range, by the text before each of its two labels.
table Form | before: Str                                   | between: Str | goes_by_number: Bool {
  refmac   | "REMARK   3    RESIDUE RANGE :   A  "         | "       A  " | true
  colon    | "REMARK   3    SELECTION: CHAIN A AND RESID " | ":"          | true
  through  | "REMARK   3    SELECTION: CHAIN A AND RESID " | " THROUGH "  | false
}

fn label_at(line: Str, at: Int) -> (Int, u8) {
  (line[at..at + 4].trim().to_int() else panic("a label has a number"), line[at + 4])
}

// Says of each atom whether the range on this line picks it.
fn Form.picked(self, line: Str, atoms: [Str]) -> List<Bool> {
  (first, last) = (label_at(line, @before.size), label_at(line, line.size - 5))
  atoms.map(atom => first <= label_at(atom, 22) and label_at(atom, 22) <= last)
}

fn atoms_of(text: Str) -> List<Str> { text.lines().filter(line => records.is_atom(line)) }

fn warned_lines(warnings: [Text], message: Str) -> List<Int> {
  warning = warnings.first_where(text => text.starts_with(message)) else return []
  warning.replace(",", "").words().filter_map(word => word.to_int())
}

fn check_ranges(form: Form, links: [Link], waters: [Called]) {
  ends = links.map(link => link.called) + waters
  ranges = ends.flat_map(first => ends.map(last => (first, last)))
  input = ranges
      .map(((first, last)) => "{form.before}{first.columns()}{form.between}{last.columns()}\n")
      .join("")
    + chain_text(links, waters)
    + water("W   1")
  renumbered = renumber(input)
  output = renumbered.output.utf8_lossy()
  (before, after) = (input.lines(), output.lines())
  (atoms_before, atoms_after) = (
    atoms_of(input).filter(atom => atom[21] == 'A'),
    atoms_of(output).filter(atom => atom[21] == 'A'),
  )
  stale = warned_lines(renumbered.warnings, "remarks may still have old numbers")
  shifted = warned_lines(renumbered.warnings, "ranges now pick other residues")
  for i, (first, last) in ranges {
    differs = form.goes_by_number
      and form.picked(before[i], atoms_before) != form.picked(after[i], atoms_after)
    if differs { expect shifted.has(i + 1) or stale.has(i + 1) }

    // Both ends get their numbers if each is just one link's.
    if first != last and [first, last].all(end => links.count(link => link.called == end) == 1) {
      expect shifted.has(i + 1) == differs
    } else if shifted.has(i + 1) {
      expect differs
    }
  }
}

test "a range picks the same residues afterward, or is warned of" (links: Links, waters: Waters) {
  check_ranges(each(Form.all), links, Set.of(waters).keys())
}

fn warnings_for(line: Str, rest: Str) -> Text { renumber("{line}\n{rest}").warnings.join("; ") }

const shifted_warning = "ranges now pick other residues, on line 1"

test "a selection that has no room stays, and so picks no other residues by new numbers" {
  rest = seqres("A", "GLY ".repeat(9) + "MET LYS VAL") + chain_of("MET 1, LYS 50, VAL 2")
  expect warnings_for("{Form.colon.before}1:2", rest)
    == "remarks may still have old numbers, on line 1"
  expect warnings_for("{Form.colon.before} 1: 2", rest) == shifted_warning
}

test "a range isn't compared if a selection of its chain stays on the same line" {
  rest = seqres("A", "MET LYS VAL") + chain_of("MET 1, LYS 50, VAL 2")
  both = "{Form.refmac.before}   1        A     2 SELECTION: CHAIN"
  stale = "remarks may still have old numbers, on line 1"
  expect warnings_for("{both} A AND RESID 1:99", rest) == stale
  expect warnings_for("{both} B AND RESID 1:99", rest) == "{stale}; {shifted_warning}"
  expect warnings_for("{both} A AND RESID 1:1", rest) == shifted_warning
}

test "a range over two chains picks the end of one and the start of the other" {
  range = "{Form.refmac.before}  44        B    44"
  rest = seqres("A", "MET LYS")
    + seqres("B", "MET LYS")
    + chain_of("MET 43, LYS 44")
    + chain_of("MET 43, LYS 44", "B")
  expect warnings_for(range, rest + water("A 301") + water("B 301")) == ""
  expect warnings_for(range, rest + water(each("A  10", "B  10"))) == shifted_warning
}

test "one stray residue is noticed, wherever it is in a long chain" {
  stray = each(1, 99, 100, 101, 199, 200, 248)
  links = List.filled_by(250, i => "GLY {if i == stray { 2000 } else { i + 1001 }}")
  rest = seqres("A", "GLY ".repeat(250)) + chain_of(links.join(", "))
  expect warnings_for("{Form.colon.before}1001:1250", rest) == shifted_warning
  expect warnings_for("{Form.colon.before}1001:{1000 + stray}", rest) == ""
}

test "a chain of waters is kept, and a range with an unknown end gets a warning" {
  range = "REMARK   3    RESIDUE RANGE :   A     1        A  9999\n"
  rest = seqres("A", "GLY") + water("W   1")
  renumbered = renumber(range + rest + amino(" GLY A   5", 0))
  expect renumbered.output.utf8_lossy() == range + rest + amino(" GLY A   1", 0)
  expect renumbered.unchanged.is_empty()
  expect renumbered.warnings == ["remarks may still have old numbers, on line 1"]
}

test "a range that starts at an unseen link doesn't follow a water with that number" {
  head = "REMARK   3    RESIDUE RANGE :   A     1        A     2\n"
    + each("", "REMARK 465     MET A     1\n")
    + seqres("A", "MET GLY")
    + amino(" GLY A   2", 0)
  renumbered = renumber(head + water("A   1"))
  expect renumbered.output.utf8_lossy() == head + water("A   3")
  expect renumbered.warnings == [
    "remarks may still have old numbers, on line 1",
    "ranges now pick other residues, on line 1",
  ]
}

fn tls_range(first: Int, last: Int) -> Text {
  "REMARK   3    RESIDUE RANGE :   A  {padded(first)}        A  {padded(last)}"
}

test "a range that starts before the chain doesn't follow a water with that number" {
  expect remark_after(tls_range(1, 113), water("A   1")) == "{tls_range(1, 3)} (warned)"
}

test "a range covers the same links afterward, or gets a warning" {
  ends = [1, 2, 100, 111, 112, 113, 200]
  waters = water("A{padded(each(ends))}") + water("A{padded(each(ends))}")
  for first in ends {
    for last in ends.filter(end => end >= first) {
      after = remark_after(tls_range(first, last), waters)
      if after.ends_with("(warned)") { continue }
      numbers = after.words().filter_map(word => word.to_int())
      for link in 1..=3 {
        expect (numbers[1] <= link <= numbers[2]) == (first <= link + 110 <= last)
      }
    }
  }
}

test "a range of one ligand follows it" {
  expect remark_after(tls_range(1, 1), water("A   1")) == tls_range(4, 4)
}
