// Each letter is a residue, a slash is a break in the backbone, and a question mark may be one.
fn links_of(seen: Str) -> List<Link> {
  var links = List<Link>(), join = Join.bonded
  for letter in seen.chars {
    if letter is 'A'..='Z' { links.push(Link { names: ["{letter}"], join }) }
    join = match letter {
      '/' => :broken
      '?' => :unknown
      else => :bonded
    }
  }

  links
}

fn names_of(sequence: Str) -> List<Text> { sequence.char_list().map(letter => "{letter}") }

fn aligned(sequence: Str, seen: Str) -> List<Size> { align(names_of(sequence), links_of(seen)) }

expect aligned("MAGS", "MAGS") == [0, 1, 2, 3]
expect aligned("MAGS", "") == []

test "unseen ends cost nothing" { expect aligned("HHHAGSKK", "HAGSK") == [2, 3, 4, 5, 6] }

test "a gap goes where the backbone is broken" {
  expect aligned("AGGS", "AG/S") == [0, 1, 3]
  expect aligned("AGGS", "A/GS") == [0, 2, 3]
  expect aligned("GAAGSK", "G/SK") == [0, 4, 5]
  expect aligned("GAAGSK", "GSK") == [3, 4, 5]
}

test "the only placement wins even if the coordinates contradict it" {
  expect aligned("AGS", "AS") == [0, 2]
  expect aligned("AGS", "A/G/S") == [0, 1, 2]
}

test "two placements that are as good as each other are a tie" {
  expect aligned("AGSAGS", "AGS") fails :tie(2, 2, 5)
  expect aligned("AGGS", "AGS") fails :tie(1, 1, 2)
  expect aligned("AKGGKS", "A/G/S") fails :tie(1, 2, 3)
}

test "a residue with the wrong name is reported" {
  expect aligned("MAGS", "MWGS") fails :wrong_names([Misnamed { link: 1, place: 1 }])
  expect aligned("MAGS", "MGA") fails :wrong_names([Misnamed { link: 2, place: 3 }])
  expect aligned("", "M") fails :too_many_links
}

test "a mutation doesn't scatter the residues after it" {
  expect aligned("MKLGSTAEGESET", "MKAGST") fails :wrong_names([Misnamed { link: 2, place: 2 }])
}

test "any of a link's names will do" {
  expect align(names_of("AMS"), [Link { names: ["X", "M"] }]) == [1]
}

fn aligned_with(sequence: Str, seen: Str, link: Size, place: Size) -> List<Size> {
  var links = links_of(seen)
  links[link].given_place = place
  align(names_of(sequence), links)
}

test "only the placements that have a given place count" {
  expect aligned_with("AGSAGS", "AGS", 1, 4) == [3, 4, 5]
  expect aligned_with("MAGS", "MWGS", 1, 1) == [0, 1, 2, 3]
  expect aligned_with("AKGGKS", "A/G/S", 0, 0) fails :tie(1, 2, 3)
  expect aligned_with("MAGS", "AG", 1, 0) fails :no_room
}

test "the costliest placement of the longest chain isn't taken for one that's ruled out" {
  links = List.filled_by(highest_number, i => Link { names: ["W"], join: :broken, given_place: i })
  expect align(names_of("A".repeat(highest_number)), links).size == highest_number
}

// Tries every subset of the sequence's places, and returns those that cost least.
fn best_by_brute_force(sequence: [Text], links: [Link]) -> List<List<Size>> {
  var best = List<List<Size>>(), lowest = Int.max_value()
  for subset in 0..(1 << sequence.size) {
    var places = List<Size>()
    for place in 0..sequence.size {
      if ((subset >> place) & 1) == 1 { places.push(place) }
    }

    if places.size != links.size { continue }
    if any i in 0..links.size { (links[i].given_place else places[i]) != places[i] } { continue }

    var cost = 0
    for i, link in links {
      if not link.names.has(sequence[places[i]]) { cost += 3 }
      if i == 0 or link.join == :unknown { continue }
      if (link.join == :broken) == (places[i] == places[i - 1] + 1) { cost += 2 }
    }

    if cost > lowest { continue }
    if cost < lowest { best.clear() }
    lowest = cost
    best.push(places)
  }

  best
}

// Every text of up to `most` of these pieces.
fn texts_of(pieces: [Str], most: Int) -> List<Text> {
  if most == 0 { return [""] }
  var texts: List<Text> = [""]
  for rest in texts_of(pieces, most - 1) {
    for piece in pieces { texts.push("{piece}{rest}") }
  }

  texts
}

fn expect_best(sequence: [Text], links: [Link]) {
  best = best_by_brute_force(sequence, links)
  places = align(sequence, links) catch e {
    match e {
      :too_many_links => expect best.is_empty() and links.size > sequence.size
      :no_room => expect best.is_empty() and links.any(link => link.given_place is not none)
      :wrong_names(misnamed) => {
        expect not misnamed.is_empty()
        expect best.any(way => misnamed == misnamed_in(sequence, links, way))
      }
      :tie(link, place, other) => {
        expect place < other
        expect best.any(way => way[link] == place) and best.any(way => way[link] == other)
      }
    }

    return
  }

  expect best == [places]
  expect misnamed_in(sequence, links, places).is_empty()
}

fn misnamed_in(sequence: [Text], links: [Link], way: [Size]) -> List<Misnamed> {
  List.filled_by(way.size, link => Misnamed { link, place: way[link] }).filter(found => {
    links[found.link].given_place is none and links[found.link].names != [sequence[found.place]]
  })
}

fn chains_of(most: Int) -> List<List<Link>> {
  texts_of(["A", "G", "/A", "/G", "?A", "?G"], most)
    .filter(seen => not seen.starts_with("/") and not seen.starts_with("?"))
    .map(seen => links_of(seen))
}

test "agrees with brute force on every small chain" {
  set_time_limit(120s)
  chains = chains_of(4)
  for sequence in texts_of(["A", "G"], 6) {
    for links in chains { expect_best(names_of(sequence), links) }
  }
}

test "and with any places given to any of its links" {
  set_time_limit(120s)
  sequence = names_of(each("AAAAA", "AGAGA", "GAAGG", "AGGAG", "GGA"))
  choices = sequence.size + 2  // Each place, one past the end, and none.
  for chain in chains_of(3) {
    for pattern in 0..choices.pow(chain.size) {
      expect_best(sequence, List.filled_by(chain.size, i => {
        Link { ..chain[i], given_place: Size.of(pattern / choices.pow(i) % choices - 1) }
      }))
    }
  }
}
