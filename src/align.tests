// Each letter is a residue, a slash is a break in the backbone, and a question mark may be one.
fn links_of(seen: Str) -> List<Link> {
  var links = List<Link>(), join = Join.bonded
  for letter in seen.chars {
    if letter is 'A'..='Z' { links.push(Link { names: ["{letter}"], join }) }
    join = match letter {
      '/' => :broken
      '?' => :unknown
      else => :bonded
    }
  }

  links
}

fn names_of(sequence: Str) -> List<Text> { sequence.char_list().map(letter => "{letter}") }

fn aligned(sequence: Str, seen: Str) -> List<Size> { align(names_of(sequence), links_of(seen)) }

expect aligned("MAGS", "MAGS") == [0, 1, 2, 3]
expect aligned("MAGS", "") == []

test "unseen ends cost nothing" { expect aligned("HHHAGSKK", "HAGSK") == [2, 3, 4, 5, 6] }

test "a gap goes where the backbone is broken" {
  expect aligned("AGGS", "AG/S") == [0, 1, 3]
  expect aligned("AGGS", "A/GS") == [0, 2, 3]
  expect aligned("GAAGSK", "G/SK") == [0, 4, 5]
  expect aligned("GAAGSK", "GSK") == [3, 4, 5]
}

test "the only placement wins even if the coordinates contradict it" {
  expect aligned("AGS", "AS") == [0, 2]
  expect aligned("AGS", "A/G/S") == [0, 1, 2]
}

test "two placements that are as good as each other are a tie" {
  expect aligned("AGSAGS", "AGS") fails :tie(2, 2, 5)
  expect aligned("AGGS", "AGS") fails :tie(1, 1, 2)
  expect aligned("AKGGKS", "A/G/S") fails :tie(1, 2, 3)
}

test "a residue with the wrong name is reported" {
  expect aligned("MAGS", "MWGS") fails :wrong_names([Misnamed { link: 1, place: 1 }])
  expect aligned("MAGS", "MGA") fails :wrong_names([Misnamed { link: 2, place: 3 }])
  expect aligned("", "M") fails :too_many_links
}

test "a mutation doesn't scatter the residues after it" {
  expect aligned("MKLGSTAEGESET", "MKAGST") fails :wrong_names([Misnamed { link: 2, place: 2 }])
}

test "any of a link's names will do" {
  expect align(names_of("AMS"), [Link { names: ["X", "M"] }]) == [1]
}

// Tries every subset of the sequence's places, and returns those that cost least.
fn best_by_brute_force(sequence: [Text], links: [Link]) -> List<List<Size>> {
  var best = List<List<Size>>(), lowest = Int.max_value()
  for subset in 0..(1 << sequence.size) {
    var places = List<Size>()
    for place in 0..sequence.size {
      if ((subset >> place) & 1) == 1 { places.push(place) }
    }

    if places.size != links.size { continue }

    var cost = 0
    for i, link in links {
      if not link.names.has(sequence[places[i]]) { cost += 3 }
      if i == 0 or link.join == :unknown { continue }
      if (link.join == :broken) == (places[i] == places[i - 1] + 1) { cost += 2 }
    }

    if cost > lowest { continue }
    if cost < lowest { best.clear() }
    lowest = cost
    best.push(places)
  }

  best
}

// Every text of up to `most` of these pieces.
fn texts_of(pieces: [Str], most: Int) -> List<Text> {
  if most == 0 { return [""] }
  var texts: List<Text> = [""]
  for rest in texts_of(pieces, most - 1) {
    for piece in pieces { texts.push("{piece}{rest}") }
  }

  texts
}

test "agrees with brute force on every small chain" {
  set_time_limit(120s)
  for sequence in texts_of(["A", "G"], 6) {
    for seen in texts_of(["A", "G", "/A", "/G", "?A", "?G"], 4) {
      if seen.starts_with("/") or seen.starts_with("?") { continue }
      letters = seen.replace("/", "").replace("?", "")
      best = best_by_brute_force(names_of(sequence), links_of(seen))
      places = aligned(sequence, seen) catch e {
        match e {
          :too_many_links => expect best.is_empty()
          :wrong_names(misnamed) => {
            expect not misnamed.is_empty()
            expect best.any(way => {
              misnamed
                == List
                  .filled_by(way.size, link => Misnamed { link, place: way[link] })
                  .filter(it_is => sequence[it_is.place] != letters[it_is.link])
            })
          }
          :tie(link, place, other) => {
            expect place < other
            expect best.any(way => way[link] == place) and best.any(way => way[link] == other)
          }
        }

        continue
      }

      expect best == [places]
      expect places.map(place => sequence[place]) == letters.bytes
    }
  }
}
