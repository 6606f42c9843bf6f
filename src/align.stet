// Finds where the residues that were seen lie in a chain's declared sequence.
//
// A placement gives each residue a place in the sequence, in order. It pays for each residue that
// has the wrong name for its place, and for each pair of neighbors where it contradicts the
// coordinates, by skipping places between bonded residues or skipping none across a break. The
// cheapest placement wins, but only if no other is as cheap and all its names are right.
//
// Wrong names are priced, and not just ruled out, so that a mutated residue is reported. Otherwise
// it could be matched with the same name further on, and scatter the residues that follow it.
import ./labels { highest_number }

const contradiction_cost = 2
const wrong_name_cost = 3

// A residue that was seen. It has several names if it's modified, or was modeled in several ways.
pub data Link { names: List<Text>, follows_break: Bool = false }

// Places count from 0.
pub type NoAlignment =
  | too_many_links
  | wrong_name(link: Size, place: Size)
  | tie(link: Size, place: Size, other_place: Size)

// The least cost of placing a link and those before it, for each count of places skipped so far.
// Costs fit in 16 bits, which keeps the longest chain's 25 million of them small.
type Row = List<u16>

// Returns each link's place in the sequence.
pub fn align(sequence: [Text], links: [Link]) -> List<Size> {
  require sequence.size <= highest_number

  if links.size > sequence.size { fail NoAlignment.too_many_links }
  rows = cost_rows(sequence, links)

  var places = List<Size>.filled(links.size, 0)
  var later_skips: Size? = none, tie: NoAlignment? = none
  for link, row in reverse rows {
    follows_break = link + 1 < links.size and links[link + 1].follows_break
    (skips, rival) = cheapest(row, later_skips, follows_break)
    if rival is some(other) { tie = :tie(link, link + skips, link + other) }
    places[link] = link + skips
    later_skips = skips
  }

  for link, place in places {
    if not links[link].names.has(sequence[place]) { fail NoAlignment.wrong_name(link, place) }
  }

  if tie is some(reason) { fail reason }
  places
}

fn join_cost(skips_places: Bool, follows_break: Bool) -> Int {
  if skips_places == follows_break { 0 } else { contradiction_cost }
}

fn name_cost(link: Link, name: Str) -> Int {
  if link.names.has(name) { 0 } else { wrong_name_cost }
}

fn cost_rows(sequence: [Text], links: [Link]) -> List<Row> {
  width = sequence.size - links.size + 1
  var rows = List<Row>()
  for index, link in links {
    names = sequence[index..index + width]
    rows.push(
      if index == 0 { first_row(link, names) } else { next_row(rows[index - 1], link, names) }
    )
  }

  rows
}

fn first_row(link: Link, names: [Text]) -> Row { names.map(name => u16(name_cost(link, name))) }

fn next_row(previous: [u16], link: Link, names: [Text]) -> Row {
  var row = List<u16>(), cheapest_earlier = previous[0]
  for skips, name in names {
    var cost = Int(previous[skips]) + join_cost(false, link.follows_break)
    if skips > 0 {
      cost = min(cost, Int(cheapest_earlier) + join_cost(true, link.follows_break))
    }

    row.push(u16(cost + name_cost(link, name)))
    cheapest_earlier = min(cheapest_earlier, previous[skips])
  }

  row
}

// Chooses how many places are skipped before a link, given the choice for the link after it, if
// there is one. Also returns another choice that's just as cheap, if there is one.
fn cheapest(row: [u16], later_skips: Size?, follows_break: Bool) -> (Size, Size?) {
  var best: Size = 0, best_cost = Int.max_value(), rival: Size? = none
  for skips in 0..=(later_skips else row.size - 1) {
    join = if later_skips is some(later) { join_cost(skips < later, follows_break) } else { 0 }
    cost = Int(row[skips]) + join
    if cost < best_cost {
      best = skips
      best_cost = cost
      rival = none
    } else if cost == best_cost {
      rival = skips
    }
  }

  (best, rival)
}
