import ./remarks

// The chain and the labels, and then the range with # in each column that a new number may take.
fn described(text: Str) -> Text {
  var line = concat(["REMARK   3    SELECTION:", text])
  selection = read(line) else return "not plain"
  for end in [selection.first, selection.last] {
    for i in end.at..end.at + end.width { line[i] = '#' }
  }

  range = line[selection.first.at - 1..].utf8_lossy()
  "{records.chain_name(selection.chain)} {selection.first.label} {selection.last.label} |{range}|"
}

test described {
  " CHAIN A AND RESID 43:45"                   => "A 43 45 | ##:##|"
  " chain 'A' and (resid    6  through    7A)" => "A 6 7A | ####  through ####A)|"
  " (CHAIN A AND RESID 43:49)   "              => "A 43 49 | ##:##)   |"
  " ( Chain b And ( Resid  -2B  :  100 ) )"    => "b -2B 100 | ###B  : #### ) )|"
  "CHAIN 1 AND(RESID       -999 THROUGH 9999)" => "1 -999 9999 | #### THROUGH ####)|"
  " CHAIN ' ' AND RESID 007:8"                 => "_ 7 8 | ###:#|"
}

test "a selection with no numbers isn't plain" {
  expect described(each("", " ALL", " CHAIN A")) == "not plain"
}

test "nor is any of these, which are left for the warning" {
  text = each(
    "RESID 1:5",
    "RESID 1:5 AND CHAIN A",
    "CHAIN A OR RESID 1:5",
    "CHAIN AB AND RESID 1:5",
    "CHAIN 'AB' AND RESID 1:5",
    "CHAIN '' AND RESID 1:5",
    "CHAIN 'A AND RESID 1:5",
    `CHAIN "A" AND RESID 1:5`,
    "CHAINA AND RESID 1:5",
    "CHAIN A AND RESSEQ 1:5",
    "CHAIN A AND NOT RESID 1:5",
    "NOT (CHAIN A AND RESID 1:5)",
    "CHAIN A AND RESID 1",
    "CHAIN A AND RESID 1:",
    "CHAIN A AND RESID :5",
    "CHAIN A AND RESID -:5",
    "CHAIN A AND RESID 1-5",
    "CHAIN A AND RESID-1:5",
    "CHAIN A AND RESID\t1:5",
    "CHAIN A AND RESID 1:5:9",
    "CHAIN A AND RESID 1:5.5",
    "CHAIN A AND RESID 1:5AB",
    "CHAIN A AND RESID 1:5 A",
    "CHAIN A AND RESID 1:10000",
    "CHAIN A AND RESID 1ATHROUGH 5",
    "CHAIN A AND RESID 1 THROUGH5",
    "CHAIN A AND RESID 1 : THROUGH 5",
    "CHAIN A AND RESID 1:5 OR",
    "CHAIN A AND RESID 1:5 AND NAME CA",
    "CHAIN A AND (RESID 1:5 OR RESID 8:9)",
    "CHAIN A AND (RESID 1:5",
    "CHAIN A AND RESID 1:5)",
    "(CHAIN A AND (RESID 1:5)",
    "(CHAIN A) AND RESID 1:5",
  )
  expect described(" {text}") == "not plain"
  expect remarks.read("REMARK   3    SELECTION: {text}").has_selection
}

test "it has to follow SELECTION: in REMARK 3" {
  expect read("REMARK   3     REFERENCE SELECTION: CHAIN A AND RESID 1:5") is not none
  expect read("REMARK   3     SELECTION  : CHAIN A AND RESID 1:5") is none
  expect read("REMARK   3               CHAIN A AND RESID 1:5") is none
  expect read("REMARK 999    SELECTION: CHAIN A AND RESID 1:5") is none
}

test "a line that's cut short anywhere isn't plain" {
  line = "REMARK   3    SELECTION: (CHAIN 'A' AND (RESID -1A THROUGH 5B))"
  for size in 0..=line.size {
    expect (read(line[..size]) is not none) == (size == line.size)
  }
}
