// Why the placement that `align` traces back through its rows is cheaper than any other.
part of align

// The least of a row's first `count` costs.
spec fn least(row: [u16], count: Int) -> Int {
  decreases count
  claim if 0 < count <= row.size {
    every i in 0..count { result <= row[i] }
  }

  claim if 0 < count <= row.size {
    any i in 0..count { result == row[i] }
  }

  if not (0 < count <= row.size) { return 0 }
  if count == 1 { Int(row[0]) } else { min(least(row, count - 1), Int(row[count - 1])) }
}

spec fn join_price(skips_places: Bool, join: Join) -> Int {
  if (join == :bonded and skips_places) or (join == :broken and not skips_places) { 2 } else { 0 }
}

// The least that the links before one can cost, along with the join to it.
spec fn least_before(previous: [u16], skips: Int, join: Join) -> Int {
  if not (0 <= skips < previous.size) { return 0 }
  adjacent = previous[skips] + join_price(false, join)
  if skips == 0 {
    adjacent
  } else {
    min(adjacent, least(previous, skips) + join_price(true, join))
  }
}

spec fn are_costs(sequence: [Text], links: [Link], rows: [Row]) -> Bool {
  rows.size <= links.size <= sequence.size
    and (every i in 0..rows.size { rows[i].size == sequence.size - links.size + 1 })
    and every i in 0..rows.size {
      every skips in 0..rows[i].size {
        before = if i == 0 { 0 } else { least_before(rows[i - 1], skips, links[i].join) }
        rows[i][skips]
          == if links[i].given_place is some(given) and given != i + skips {
            ruled_out
          } else {
            min(before + name_cost(links[i], sequence[i + skips]), ruled_out)
          }
      }
    }
}

spec fn total(row: [u16], later_skips: Int?, join: Join, skips: Int) -> Int {
  if not (0 <= skips < row.size) { return 0 }
  row[skips] + if later_skips is some(later) { join_price(skips < later, join) } else { 0 }
}

spec fn is_only_best(row: [u16], later_skips: Int?, join: Join, best: Int, count: Int) -> Bool {
  every i in 0..count {
    i == best or total(row, later_skips, join, i) > total(row, later_skips, join, best)
  }
}

// Link `i`'s place isn't ruled out, and no other is as good, given the place of the link after it.
spec fn is_chosen(rows: [Row], links: [Link], places: [Size], i: Int) -> Bool {
  0 <= i < rows.size
    and rows.size == links.size
    and places.size == links.size
    and 0 <= places[i] - i < rows[i].size
    and rows[i][places[i] - i] < ruled_out
    and if i + 1 == links.size {
      is_only_best(rows[i], none, :unknown, places[i] - i, rows[i].size)
    } else {
      is_only_best(
        rows[i],
        places[i + 1] - (i + 1),
        links[i + 1].join,
        places[i] - i,
        places[i + 1] - i,
      )
    }
}

// No placement costs less than the rows say.
proof fn is_bounded(sequence: [Text], links: [Link], rows: [Row], places: [Size], i: Int) {
  require 0 <= i < links.size, rows.size == links.size
  require are_costs(sequence, links, rows), is_placement(sequence, links, places)
  decreases i
  claim price(sequence, links, places, i + 1) >= rows[i][places[i] - i]

  if i > 0 { is_bounded(sequence, links, rows, places, i - 1) }
}

// The chosen placement costs just what the rows say.
proof fn is_exact(sequence: [Text], links: [Link], rows: [Row], chosen: [Size], i: Int) {
  require 0 <= i < links.size, rows.size == links.size
  require are_costs(sequence, links, rows), is_placement(sequence, links, chosen)
  require every k in 0..links.size { is_chosen(rows, links, chosen, k) }
  decreases i
  claim price(sequence, links, chosen, i + 1) <= rows[i][chosen[i] - i]

  if i > 0 { is_exact(sequence, links, rows, chosen, i - 1) }
}

// A placement that agrees with the chosen one at link `i`, but not before it, costs more so far.
proof fn costs_more(
  sequence: [Text],
  links: [Link],
  rows: [Row],
  chosen: [Size],
  other: [Size],
  i: Int,
) {
  require 0 <= i < links.size, rows.size == links.size, are_costs(sequence, links, rows)
  require is_placement(sequence, links, chosen), is_placement(sequence, links, other)
  require every k in 0..links.size { is_chosen(rows, links, chosen, k) }
  require other[i] == chosen[i], any k in 0..i { other[k] != chosen[k] }
  decreases i
  claim price(sequence, links, other, i + 1) > price(sequence, links, chosen, i + 1)

  if other[i - 1] == chosen[i - 1] {
    costs_more(sequence, links, rows, chosen, other, i - 1)
  } else {
    is_bounded(sequence, links, rows, other, i - 1)
    is_exact(sequence, links, rows, chosen, i - 1)
  }
}

proof fn is_cheapest(sequence: [Text], links: [Link], rows: [Row], chosen: [Size], other: [Size]) {
  require rows.size == links.size, are_costs(sequence, links, rows), other != chosen
  require is_placement(sequence, links, chosen), is_placement(sequence, links, other)
  require every k in 0..links.size { is_chosen(rows, links, chosen, k) }
  claim price(sequence, links, other, links.size) > price(sequence, links, chosen, links.size)

  last = links.size - 1
  if other[last] == chosen[last] {
    costs_more(sequence, links, rows, chosen, other, last)
  } else {
    is_bounded(sequence, links, rows, other, last)
    is_exact(sequence, links, rows, chosen, last)
  }
}
