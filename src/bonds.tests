import ./reader
import ./samples { amino, atom }

const glycine = amino(" GLY A   1", 0)

fn join_in(lines: Str) -> Join {
  model = reader.read(lines).chains.values()[0].models[0]
  join(model[0], model[1])
}

fn breaks(lines: Str) -> Bool {
  expect join_in(lines) != :unknown
  join_in(lines) == :broken
}

test "the best atoms that there are say whether the backbone is broken" {
  expect not breaks(glycine + amino(" ALA A   2", 1))
  expect breaks(glycine + amino(" ALA A   2", 2))
  expect not breaks(glycine + amino("AALA A   2", 2) + amino("BALA A   2", 1))
  expect not breaks(glycine + atom("CA", " ALA A   2", 5.0))
  expect breaks(glycine + atom("CA", " ALA A   2", 6.0))
  expect join_in(glycine + atom("CB", " ALA A   2", 60.0)) == :unknown
  expect not breaks(atom("O3'", "  DA A   1", 0.0) + atom("P", "  DT A   2", 1.6))
  expect breaks(atom("O3*", "  DA A   1", 0.0) + atom("P", "  DT A   2", 5.0))
  expect not breaks(atom("P", "  DA A   1", 0.0) + atom("P", "  DT A   2", 7.0))
  expect breaks(atom("P", "  DA A   1", 0.0) + atom("P", "  DT A   2", 12.0))
}

// Tests whether two atoms that are this far apart along one axis are a break.
fn breaks_at(from: Str, to: Str, distance: F64, axis: Int) -> Bool {
  var place = ""
  for i in 0..3 {
    place.add((if i == axis { distance } else { 0.0 }).to_fixed(3).pad_start(8))
  }

  second = atom(to, " UNK A   2", 0.0)
  breaks(atom(from, " UNK A   1", 0.0) + second[..30] + place + second[54..])
}

test "a bond reaches just as far as the notes say, along any axis" {
  (from, to, reach) = each(("C", "N", 2.0), ("O3'", "P", 2.0), ("CA", "CA", 4.3), ("P", "P", 8.0))
  axis = each(0..3)
  expect not breaks_at(from, to, reach - 0.001, axis)
  expect breaks_at(from, to, reach + 0.001, axis)
}
