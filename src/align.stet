// Finds where the residues that were seen lie in a chain's declared sequence.
//
// A placement gives each residue a place in the sequence that has its name, in order. Its cost is
// the number of neighbors for which it contradicts the coordinates: either it skips places between
// two residues that are bonded, or it skips none across a break. The cheapest placement wins.

// A residue that was seen. It has several names if it's modified, or was modeled in several ways.
pub data Link { names: List<Text>, follows_break: Bool = false }

// Places count from 0.
pub type NoAlignment =
  | misfit(link: Size)  // This is the first link for which no place is left.
  | tie(link: Size, place: Size, other_place: Size)

// The cheapest way to place a link and all those before it, for each count of places skipped so
// far.
type Row = List<u16>

// A cost is less than the number of links, so this is above any of them.
const impossible: u16 = 65_535

// Returns each link's place in the sequence.
pub fn align(sequence: [Text], links: [Link]) -> List<Size> {
  require sequence.size < impossible

  if first_misfit(sequence, links) is some(link) { fail NoAlignment.misfit(link) }
  rows = cost_rows(sequence, links)

  var places = List<Size>.filled(links.size, 0)
  var later_skips: Size? = none
  for link, row in reverse rows {
    follows_break = link + 1 < links.size and links[link + 1].follows_break
    (skips, rival) = cheapest(row, later_skips, follows_break)
    if rival is some(other) { fail NoAlignment.tie(link, link + skips, link + other) }
    places[link] = link + skips
    later_skips = skips
  }

  places
}

// Taking the earliest place each time leaves the most room, so if that fails, everything does.
fn first_misfit(sequence: [Text], links: [Link]) -> Size? {
  var next = 0
  for index, link in links {
    skipped = sequence[next..].find_where(name => link.names.has(name)) else return index
    next += skipped + 1
  }

  none
}

fn join_cost(skips_places: Bool, follows_break: Bool) -> Int {
  if skips_places == follows_break { 0 } else { 1 }
}

fn cost_rows(sequence: [Text], links: [Link]) -> List<Row> {
  width = sequence.size - links.size + 1
  var rows = List<Row>()
  for index, link in links {
    var row = if index == 0 { List.filled(width, u16(0)) } else { next_row(rows[index - 1], link) }
    for skips in 0..width {
      if not link.names.has(sequence[index + skips]) { row[skips] = impossible }
    }

    rows.push(row)
  }

  rows
}

fn next_row(previous: [u16], link: Link) -> Row {
  var row = List<u16>(), cheapest_earlier = impossible
  for cost in previous {
    adjacent = Int(cost) + join_cost(false, link.follows_break)
    after_gap = Int(cheapest_earlier) + join_cost(true, link.follows_break)
    row.push(u16(min(min(adjacent, after_gap), Int(impossible))))
    cheapest_earlier = min(cheapest_earlier, cost)
  }

  row
}

// Chooses how many places are skipped before a link, given the choice for the link after it, if
// there is one. Also returns another choice that's just as cheap, if there is one.
fn cheapest(row: [u16], later_skips: Size?, follows_break: Bool) -> (Size, Size?) {
  var best: Size = 0, best_cost = Int.max_value(), rival: Size? = none
  for skips in 0..=(later_skips else row.size - 1) {
    join = if later_skips is some(later) { join_cost(skips < later, follows_break) } else { 0 }
    cost = Int(row[skips]) + join
    if cost < best_cost {
      best = skips
      best_cost = cost
      rival = none
    } else if cost == best_cost {
      rival = skips
    }
  }

  (best, rival)
}
