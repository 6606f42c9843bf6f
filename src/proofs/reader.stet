// What each line adds to a structure as it's read.
part of reader

spec fn has_all(file: Structure, mentions: [Mention], are_in_record: Bool) -> Bool {
  every mention in mentions {
    file.mentions(mention.reference) and if are_in_record { file.has_record_of(mention.reference) }
  }
}

// No reference or selection is forgotten, or filed with another chain.
spec fn builds_on(file: Structure, earlier: Structure) -> Bool {
  (if earlier.is_filed() { file.is_filed() })
    and (every selection: Selection {
      if earlier.selects(selection) { file.selects(selection) }
    })
    and every reference: Reference {
      (if earlier.mentions(reference) { file.mentions(reference) })
        and if earlier.has_record_of(reference) { file.has_record_of(reference) }
    }
}
