// What the steps of an assessment do to the positions, which are keyed by name.
part of assessment

spec fn are_revised(
  now: Map<Text, Position>,
  before: Map<Text, Position>,
  revisions: [Revision],
) -> Bool {
  every name: Text {
    match (before.get(name), revision_of(revisions, name)) {
      (some(was), some(revision)) =>
        now.get(name) is some(position) and position.is_revision(was, revision)
      (some(was), none) => now.get(name) == was
      (none, revision) => revision is none and not now.has(name)
    }
  }
}

proof fn left_by_name(positions: Map<Text, Position>, name: Text, month: YearMonth) {
  require every key, position in positions { position.obligation.name == key }
  claim units_left(positions.values(), name, month)
    == if positions.get(name) is some(position) { units_due(position.remaining, month) } else { 0 }
}
