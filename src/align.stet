// Finds where the residues that were seen lie in a chain's declared sequence.
//
// A placement gives each residue a place in the sequence, in order. It pays for each residue that
// has the wrong name for its place, and for each pair of neighbors where it contradicts the
// coordinates, by skipping places between bonded residues or skipping none across a break. The
// cheapest placement wins, but only if no other is as cheap and all its names are right.
//
// Wrong names are priced, and not just ruled out, so that a mutated residue is reported. Otherwise
// it could be matched with the same name further on, and scatter the residues that follow it.
//
// If the curator has given a residue its place, only the placements that put it there count, and
// its name needn't be right.
import ./labels { highest_number }

part proofs/align

const contradiction_cost = 2
const wrong_name_cost = 3
const ruled_out = 65_535  // This stands for infinity. A real cost is at most 5 for each link.

// What the coordinates say about a link and the one before it.
pub type Join = bonded | broken | unknown

pub table Join.contradicts(self, skips_places: Bool) -> Bool {
  :bonded | true  => true
  :broken | false => true
  _       | _     => false
}

// A residue that was seen. It has several names if it's modified, or was modeled in several ways.
pub data Link { names: List<Text>, join: Join = :bonded, given_place: Size? = none }

// A link at a place that has another name. Places count from 0.
pub data Misnamed { link: Size, place: Size }

pub type NoAlignment =
  | too_many_links
  | no_room  // No placement has all the given places.
  | wrong_names(List<Misnamed>)
  | tie(link: Size, place: Size, other_place: Size)

// The least cost of placing a link and those before it, for each count of places skipped so far.
// Costs fit in 16 bits, which keeps the longest chain's 25 million of them small.
type Row = List<u16>

// Each link has a place in the sequence, after that of the link before it. Any that was given a
// place has that one.
pub spec fn is_placement(sequence: [Text], links: [Link], places: [Size]) -> Bool {
  places.size == links.size
    and (every i in 0..places.size { i <= places[i] <= sequence.size - links.size + i })
    and (every i in 1..places.size { places[i - 1] < places[i] })
    and every i in 0..places.size {
      if links[i].given_place is some(given) { places[i] == given }
    }
}

// What a placement pays for its first `count` links.
pub spec fn price(sequence: [Text], links: [Link], places: [Size], count: Int) -> Int {
  decreases count

  if not (0 < count <= min(links.size, places.size)) or places[count - 1] >= sequence.size {
    return 0
  }

  i = count - 1
  is_named_wrongly = not links[i].names.has(sequence[places[i]])
  contradicts = i > 0
    and links[i].join == if places[i] > places[i - 1] + 1 { :bonded } else { :broken }
  price(sequence, links, places, i)
    + (if is_named_wrongly { 3 } else { 0 })
    + (if contradicts { 2 } else { 0 })
}

// Returns each link's place in the sequence.
pub fn align(sequence: [Text], links: [Link]) -> List<Size> {
  require sequence.size <= highest_number
  claim if succeeds { is_placement(sequence, links, result) }
  claim if succeeds {
    every i, link in links {
      link.given_place is not none or link.names.has(sequence[result[i]])
    }
  }

  // A chain that aligns equally well in two ways never gets an answer.
  claim if succeeds {
    every other: [Size] {
      if is_placement(sequence, links, other) and other != result {
        price(sequence, links, other, links.size) > price(sequence, links, result, links.size)
      }
    }
  }

  if links.size > sequence.size { fail NoAlignment.too_many_links }
  rows = cost_rows(sequence, links)

  var places = List<Size>.filled(links.size, 0)
  var later_skips: Size? = none, tie: NoAlignment? = none
  for link, row in reverse rows {
    invariant if link < links.size {
      later_skips is some(later) and later == places[link] - link
    } else {
      later_skips is none
    }

    invariant every i in link..links.size {
      i <= places[i] <= sequence.size - links.size + i and rows[i][places[i] - i] < ruled_out
    }

    invariant every i in link + 1..links.size { places[i - 1] < places[i] }
    invariant if tie is none {
      every i in link..links.size { is_chosen(rows, links, places, i) }
    }

    join = if link + 1 < links.size { links[link + 1].join } else { Join.unknown }
    (skips, rival) = cheapest(row, later_skips, join)
    if row[skips] == ruled_out { fail NoAlignment.no_room }
    if rival is some(other) { tie = :tie(link, link + skips, link + other) }
    places[link] = link + skips
    later_skips = skips
  }

  var misnamed = List<Misnamed>()
  for link, place in places {
    if links[link].given_place is none and not links[link].names.has(sequence[place]) {
      misnamed.push(Misnamed { link, place })
    }
  }

  if not misnamed.is_empty() { fail NoAlignment.wrong_names(misnamed) }
  if tie is some(reason) { fail reason }
  prove every other: [Size] {
    if is_placement(sequence, links, other) and other != places {
      price(sequence, links, other, links.size) > price(sequence, links, places, links.size)
    }
  } by {
    is_cheapest(sequence, links, rows, places, other)
  }

  places
}

fn join_cost(skips_places: Bool, join: Join) -> Int {
  if join.contradicts(skips_places) { contradiction_cost } else { 0 }
}

fn name_cost(link: Link, name: Str) -> Int {
  if link.names.has(name) { 0 } else { wrong_name_cost }
}

fn cost_rows(sequence: [Text], links: [Link]) -> List<Row> {
  require links.size <= sequence.size
  claim result.size == links.size and are_costs(sequence, links, result)

  width = sequence.size - links.size + 1
  var rows = List<Row>()
  for index, link in links {
    names = sequence[index..index + width]
    var row = if index == 0 {
      first_row(link, names)
    } else {
      next_row(rows[index - 1], link, names)
    }

    if link.given_place is some(place) { rule_out_others(edit row, place - index) }
    rows.push(row)
  }

  rows
}

fn rule_out_others(edit row: [u16], given_skips: Int) {
  claim every skips in 0..row.size {
    row[skips] == if skips == given_skips { (old row)[skips] } else { ruled_out }
  }

  for skips in 0..row.size {
    if skips != given_skips { row[skips] = ruled_out }
  }
}

fn first_row(link: Link, names: [Text]) -> Row { names.map(name => u16(name_cost(link, name))) }

fn next_row(previous: [u16], link: Link, names: [Text]) -> Row {
  require previous.size == names.size
  claim result.size == names.size
  claim every skips in 0..names.size {
    result[skips]
      == min(least_before(previous, skips, link.join) + name_cost(link, names[skips]), ruled_out)
  }

  var row = List<u16>(), cheapest_earlier = previous[0]
  for skips, name in names {
    invariant row.size == skips and cheapest_earlier == least(previous, max(skips, 1))

    var cost = Int(previous[skips]) + join_cost(false, link.join)
    if skips > 0 {
      cost = min(cost, Int(cheapest_earlier) + join_cost(true, link.join))
    }

    row.push(u16(min(cost + name_cost(link, name), ruled_out)))
    cheapest_earlier = min(cheapest_earlier, previous[skips])
  }

  row
}

// Chooses how many places are skipped before a link, given the choice for the link after it, if
// there is one. Also returns another choice that's just as cheap, if there is one.
fn cheapest(row: [u16], later_skips: Size?, join: Join) -> (Size, Size?) {
  require (later_skips else 0) < row.size
  claim result.0 <= (later_skips else row.size - 1)
  claim if result.1 is none {
    is_only_best(row, later_skips, join, result.0, (later_skips else row.size - 1) + 1)
  }

  var best: Size = 0, best_cost = Int.max_value(), rival: Size? = none
  for skips in 0..(later_skips else row.size - 1) + 1 {
    invariant if skips == 0 {
      best_cost == Int.max_value()
    } else {
      best < skips and best_cost == total(row, later_skips, join, best)
    }

    invariant every i in 0..skips { total(row, later_skips, join, i) >= best_cost }

    penalty = if later_skips is some(later) { join_cost(skips < later, join) } else { 0 }
    cost = Int(row[skips]) + penalty
    if cost < best_cost {
      best = skips
      best_cost = cost
      rival = none
    } else if cost == best_cost {
      rival = skips
    }
  }

  (best, rival)
}
