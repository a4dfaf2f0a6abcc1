import ./helpers { correcting, from, month, project, series, signed, update_of }

// Nothing before February may be corrected.
fn found(update: Update) -> List<Correction> {
  promises = [project("build", 1, from(1, [30, 30, 0, 40])), series("support", 1, from(1, [1; 4]))]
  contract = signed(2, promises)
  corrections_in(update, month(2), contract.obligations, contract.schedule.lines())
}

fn in_may(promise: Str, actuals: [(Int, UnitCount)]) -> List<Correction> {
  found(correcting(update_of(promise, 5, []), actuals))
}

test "only an actual with other units than its month has is a correction" {
  expect in_may("build", [(1, 30), (2, 0), (3, 5), (4, 40)]) == [
    Correction { promise: "build", month: month(2), was: 30, now: 0 },
    Correction { promise: "build", month: month(3), was: 0, now: 5 },
  ]
  expect in_may("build", [(3, 0), (0, 0)]) == []
  expect in_may(each("build", "support"), []) == []
}

test "some actuals are refused even if they correct nothing" {
  expect in_may("support", [(4, 1)]) fails :actuals_for_distinct_units("support")
  expect in_may("build", [(4, 40), (2, 30), (4, 40)]) fails :repeated_actual("build", month(4))
  late = each(5, 6)
  expect in_may("build", [(late, 0)]) fails :actual_too_late("build", month(late), month(5))
}

test "a month that's too early can't be corrected" {
  expect in_may("build", [(4, 1), (1, 29)]) fails :corrected_too_early("build", month(1), month(2))
}
