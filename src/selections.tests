import ./remarks
import ./renumber { renumber }
import ./samples { chain_of, padded, remark_after, selecting, seqres, water }

// The chain and the labels, and then the range with # in each column that a new number may take.
fn described(text: Str) -> Text {
  var line = concat(["REMARK   3    SELECTION:", text])
  selection = read(line) else return "not plain"
  for end in [selection.first, selection.last] {
    for i in end.at..end.at + end.width { line[i] = '#' }
  }

  range = line[selection.first.at - 1..].utf8_lossy()
  "{records.chain_name(selection.chain)} {selection.first.label} {selection.last.label} |{range}|"
}

test described {
  " CHAIN A AND RESID 43:45"                   => "A 43 45 | ##:##|"
  " chain 'A' and (resid    6  through    7A)" => "A 6 7A | ####  through ####A)|"
  " (CHAIN A AND RESID 43:49)   "              => "A 43 49 | ##:##)   |"
  " ( Chain b And ( Resid  -2B  :  100 ) )"    => "b -2B 100 | ###B  : #### ) )|"
  "CHAIN 1 AND(RESID       -999 THROUGH 9999)" => "1 -999 9999 | #### THROUGH ####)|"
  " CHAIN ' ' AND RESID 007:8"                 => "_ 7 8 | ###:#|"
}

test "a selection with no numbers isn't plain" {
  expect described(each("", " ALL", " CHAIN A")) == "not plain"
}

test "nor is any of these, which are left for the warning" {
  text = each(
    "RESID 1:5",
    "RESID 1:5 AND CHAIN A",
    "CHAIN A OR RESID 1:5",
    "CHAIN AB AND RESID 1:5",
    "CHAIN 'AB' AND RESID 1:5",
    "CHAIN '' AND RESID 1:5",
    "CHAIN 'A AND RESID 1:5",
    `CHAIN "A" AND RESID 1:5`,
    "CHAINA AND RESID 1:5",
    "CHAIN A AND RESSEQ 1:5",
    "CHAIN A AND NOT RESID 1:5",
    "NOT (CHAIN A AND RESID 1:5)",
    "CHAIN A AND RESID 1",
    "CHAIN A AND RESID 1:",
    "CHAIN A AND RESID :5",
    "CHAIN A AND RESID -:5",
    "CHAIN A AND RESID 1-5",
    "CHAIN A AND RESID-1:5",
    "CHAIN A AND RESID\t1:5",
    "CHAIN A AND RESID 1:5:9",
    "CHAIN A AND RESID 1:5.5",
    "CHAIN A AND RESID 1:5AB",
    "CHAIN A AND RESID 1:5 A",
    "CHAIN A AND RESID 1:10000",
    "CHAIN A AND RESID 1ATHROUGH 5",
    "CHAIN A AND RESID 1 THROUGH5",
    "CHAIN A AND RESID 1 : THROUGH 5",
    "CHAIN A AND RESID 1:5 OR",
    "CHAIN A AND RESID 1:5 AND NAME CA",
    "CHAIN A AND (RESID 1:5 OR RESID 8:9)",
    "CHAIN A AND (RESID 1:5",
    "CHAIN A AND RESID 1:5)",
    "(CHAIN A AND (RESID 1:5)",
    "(CHAIN A) AND RESID 1:5",
  )
  expect described(" {text}") == "not plain"
  expect remarks.read("REMARK   3    SELECTION: {text}").has_other_selection
}

test "it has to follow SELECTION: in REMARK 3" {
  expect read("REMARK   3     REFERENCE SELECTION: CHAIN A AND RESID 1:5") is not none
  expect read("REMARK   3     SELECTION  : CHAIN A AND RESID 1:5") is none
  expect read("REMARK   3               CHAIN A AND RESID 1:5") is none
  expect read("REMARK 999    SELECTION: CHAIN A AND RESID 1:5") is none
}

test "a line that's cut short anywhere isn't plain" {
  line = "REMARK   3    SELECTION: (CHAIN 'A' AND (RESID -1A THROUGH 5B))"
  for size in 0..=line.size {
    expect (read(line[..size]) is not none) == (size == line.size)
  }
}

// A selection as it comes out, with a note if it gets a warning.
fn selection_after(selection: Str, rest: Str = "") -> Text {
  remark_after(selecting + selection, rest).trim_prefix(selecting)
}

test "a selection's ends mean links, unless they're one residue" {
  waters = water("A   1") + water("A 113") + water("A 200") + water("W   1") + water("W   2")
  (range, after) = each(
    ("A AND RESID 112:112", "A AND RESID   2:  2"),
    ("A AND RESID 1:1", "A AND RESID 4:4"),
    ("A AND RESID 200:200", "A AND RESID 200:200"),
    ("W AND RESID 1:1", "W AND RESID 1:1"),
    ("A AND RESID 1:112", "A AND RESID 1:112 (warned)"),
    ("A AND RESID 111:200", "A AND RESID 111:200 (warned)"),
    ("W AND RESID 1:2", "W AND RESID 1:2 (warned)"),
    ("A AND RESID 113:113", "A AND RESID 113:113 (warned)"),
    ("A AND RESID 111:113", "A AND RESID   1:  3 (warned)"),
    ("A AND RESID 113:111", "A AND RESID   3:  1 (warned)"),
  )
  expect selection_after("CHAIN {range}", waters) == "CHAIN {after}"
}

test "a selection that stays is warned of, even if only another chain changes" {
  right_already = seqres("B", "GLY ALA") + chain_of("GLY 1, ALA 2", "B")
  selection = "CHAIN {each("B", "Z", "a", "' '")} AND RESID 111:113"
  expect selection_after(selection, right_already) == "{selection} (warned)"
  expect renumber("{selecting}{selection}\n{right_already}").warnings.is_empty()
}

test "a reported chain's selection gets no warning, even if its ends are unknown" {
  selection = "CHAIN B AND RESID 5:9"
  expect selection_after(selection, seqres("B", "GLY ALA")) == selection
}

test "the blank chain is selected in quotes" {
  blank_chain = seqres(" ", "GLY ALA") + chain_of("GLY -1, ALA 0", " ")
  expect selection_after("CHAIN ' ' AND RESID -1:0", blank_chain) == "CHAIN ' ' AND RESID  1:2"
}

test "what comes before a plain selection is read as any remark is" {
  expect remark_after("REMARK   3   CYS A 111 SELECTION: CHAIN A AND RESID 112:113")
    == "REMARK   3   CYS A   1 SELECTION: CHAIN A AND RESID   2:  3"
}

test "an unseen end of a selection that stays gets no row" {
  rest = seqres("A", "MET GLY") + chain_of("GLY 5")
  expect renumber("{selecting}CHAIN A AND RESID 4:9\n{rest}").table_text
    == renumber(rest).table_text
}

// Every layout of a range from `first` to `last`, with the text that it should become. That's none
// if a new number would run into what comes before it.
fn layouts(first: Str, last: Str, new_first: Int, new_last: Int) -> List<(Text, Text?)> {
  var found = List<(Text, Text?)>()
  for joiner in [":", " : ", " THROUGH "] {
    for padding in 0..16 {
      (from, to) = (" ".repeat(padding / 4) + first, " ".repeat(padding % 4) + last)
      var after: Text? = none
      if in_place_of(from, new_first) is some(new_from) {
        if joiner != " : " {
          after = in_place_of(to, new_last).map(new_to => "{new_from}{joiner}{new_to}")
        } else {
          after = in_place_of(" {to}", new_last).map(new_to => "{new_from} :{new_to}")
        }
      }

      found.push(("{from}{joiner}{to}", after))
    }
  }

  found
}

fn in_place_of(label: Str, number: Int) -> Text? {
  written = if label.ends_with("A") { "{number} " } else { "{number}" }
  if written.size <= label.size { written.pad_start(label.size) } else { none }
}

test "a selection gets both its numbers if both have room, and otherwise the warning" {
  new_first = each(8, 9, 10, 99, 100, 999, 1000)
  (first, last) = each(("1", "2"), ("9", "10"), ("-1", "0"), ("7A", "8A"), ("99", "100"))
  rest = seqres("A", "GLY ".repeat(new_first - 1) + "TRP CYS") + chain_of("TRP {first}, CYS {last}")

  // The lines are in one file, so that one without room has the same ends as one with room.
  var input = "", expected = "", warned = List<Text>()
  for i, (before, after) in layouts(first, last, new_first, new_first + 1) {
    input.add("{selecting}CHAIN A AND RESID {before}\n")
    expected.add("{selecting}CHAIN A AND RESID {after else before}\n")
    if after is none { warned.push("{i + 1}") }
  }

  renumbered = renumber(input + rest)
  expect renumbered.output[..input.size].utf8_lossy() == expected
  expect renumbered.warnings.join("")
    == if warned.is_empty() {
      ""
    } else {
      "remarks may still have old numbers, on lines {warned.join(", ")}"
    }

  expect renumber(renumbered.output).output == renumbered.output
}

test "a selection covers the same links afterward, or gets a warning" {
  ends = [1, 2, 100, 111, 112, 113, 200]
  waters = water("A{padded(each(ends))}") + water("A{padded(each(ends))}")
  for first in ends {
    for last in ends.filter(end => end >= first) {
      after = selection_after("CHAIN A AND RESID {first} THROUGH {last}", waters)
      numbers = after.words().filter_map(word => word.to_int())
      expect (numbers[0] == first) == (numbers[1] == last)
      if after.ends_with("(warned)") { continue }
      for link in 1..=3 {
        expect (numbers[0] <= link <= numbers[1]) == (first <= link + 110 <= last)
      }
    }
  }
}

const selection_parts: List<Text> = [
  " ", "CHAIN A", " AND ", "RESID ", "RESIDUES ", "RESIDUE RANGE : ", "A", "(", ")", "-", ":", "|",
  " THROUGH ", "SELECTION:",
]

type Part = Int where 0 <= it < 14
type Parts = List<Part> where it.size <= 5

fn text_of(parts: Parts) -> Text { parts.map(i => selection_parts[i]).join("") }

test "an old number after SELECTION: or a bar is renumbered or warned of, whatever lies around it" (
  before: Parts,
  between: Parts,
  after: Parts,
) {
  start = each(
    selecting + text_of(before),
    "REMARK   3    {text_of(before)}|",
    "REMARK   3    {text_of(before)}|  ",
  )
  middle = each(text_of(between), "  A   111  A   113 ")
  line = remark_after("{start}111{middle}113{text_of(after)}")
  expect line.ends_with("(warned)") or not (line.contains("111") or line.contains("113"))
}
