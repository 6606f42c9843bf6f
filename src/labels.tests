test read {
  "A  52B ", 1 => Label { number: 52, letter: 'B' }
  "A-999 ", 1  => Label { number: -999, letter: none }
  "A9999", 1   => Label { number: 9999, letter: none }
  "A12  ,", 1  => Label { number: 12, letter: none }
  "A 12", 1    => none
  "A    ", 1   => none
  "A 1 2", 1   => none
  "AA000", 1   => none
}

fn written(text: Str, number: NewNumber) -> Text {
  var line = copy text.bytes
  write(edit line, 1, number)
  line.utf8_lossy()
}

test written {
  "A -52B 1.0", 7 => "A   7  1.0"
  "A   1", 9999   => "A9999"
  "A 157, x", 100 => "A 100, x"
}

test "every new number is right-aligned in its columns" {
  for number in 1..=highest_number {
    expect written("A-123Z|", number) == "A{"{number}".pad_start(4)} |"
  }
}

test "a number is written in as few columns as it needs, and no fewer" {
  for number in 1..=highest_number {
    for width in 1..=5 {
      expect (number <= highest_in(width)) == ("{number}".size <= width)
      if number > highest_in(width) { continue }
      var line = concat([":", "7".repeat(width), "A)"])
      write(edit line, 1, number, width)
      expect line.utf8_lossy() == ":{"{number}".pad_start(width)} )"
    }
  }
}
