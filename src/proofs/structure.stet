// What each line adds to a structure as it's read.
part of structure

spec fn Structure.has_all(self, mentions: [Mention], are_in_record: Bool) -> Bool {
  every mention in mentions {
    @mentions(mention.reference) and if are_in_record { @has_record_of(mention.reference) }
  }
}

// No reference or selection is forgotten, or filed with another chain.
spec fn Structure.builds_on(self, earlier: Structure) -> Bool {
  (if earlier.is_filed() { @is_filed() })
    and (every selection: Selection {
      if earlier.selects(selection) { @selects(selection) }
    })
    and every reference: Reference {
      (if earlier.mentions(reference) { @mentions(reference) })
        and if earlier.has_record_of(reference) { @has_record_of(reference) }
    }
}
