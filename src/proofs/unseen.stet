// Why the links that weren't seen get places of their own.
part of unseen

spec fn are_in_order(all_gaps: [Gap]) -> Bool {
  every j, gap in all_gaps {
    gap.start <= gap.end and every i in 0..j { all_gaps[i].end <= gap.start }
  }
}

// Each link has a place in one of the gaps, and no two have the same.
spec fn fill(links: [Entry], sequence: [Text], all_gaps: [Gap]) -> Bool {
  are_well_numbered(links, sequence) and every link in links {
    link.kind is :listed | :counted
      and link.number is some(number)
      and any gap in all_gaps { gap.start < number <= gap.end }
  }
}

spec fn lie_before(links: [Entry], place: Int) -> Bool {
  every link in links { link.number is some(number) and number <= place }
}

spec fn are_known(links: [Entry], known: [Label?]) -> Bool {
  every link in links {
    if link.number is some(number) { number <= known.size and known[number - 1] is not none }
  }
}
