import ./labels { Label }

fn rewritten(input: Str) -> Text {
  var numbers = Map<Reference, NewNumber>()
  numbers[Reference { chain: 'A', target: :named("CYS"), label: Label { number: 6 } }] = 1000
  numbers[
    Reference { chain: 'A', target: :named("CYS"), label: Label { number: 6, letter: 'A' } }
  ] = 6
  rewrite(input, numbers).utf8_lossy()
}

test "only the number and the insertion letter change" {
  expect rewritten("ATOM      1  SG BCYS A   6A     -0.000   1.5  +12.3400  0.50\n")
    == "ATOM      1  SG BCYS A   6      -0.000   1.5  +12.3400  0.50\n"
}

test "a number that one residue gives up and another takes is changed only once" {
  expect rewritten("SSBOND   1 CYS A    6A   CYS A    6") == "SSBOND   1 CYS A    6    CYS A 1000"
}

test "other chains, other records and line endings are kept" {
  kept = "TITLE     CYS A   6 é \r\n\nTER       9      CYS B   6\n"
  expect rewritten("{kept}TER       9      CYS A   6\r\nEND")
    == "{kept}TER       9      CYS A1000\r\nEND"
}
