import /src/cases { Entries, Few, booked_case_file }
import /src/helpers { usual_policy }

test "just the unbooked modifications whose month a later one closes are warned of" (
  entries: Entries,
  unbooked: List<Few>,
) {
  var history = booked_case_file(entries)
  for at, edit change in history.changes {
    if unbooked.has(at % 4) { change.booked_as = none }
  }

  replay = history.replay(usual_policy())
  var expected = List<Text>()
  for at, step in replay.steps {
    is_closed_later = history.changes[at + 1..].any(later => later.closed_through >= step.month())
    if unbooked.has(at % 4) and is_closed_later and step.effect is :modified(outcome) {
      expected.push(warning(step.name, outcome))
    }
  }

  expect warnings(history, replay) == expected
}
