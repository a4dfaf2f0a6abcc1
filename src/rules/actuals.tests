// Correcting the units of past months, open or closed.
import ../corrections { Correction, corrections_in }
import ../erp {
  ahead, also_listing, amending, closed_through, each_month, edit_update, extra, hours, last_step,
  may_hours, monthly_units, phase_2, revenue_in, short_april, update,
}
import ../helpers {
  always_treat_as, build_and_support, canceling, catch_up_line, change, closed, correcting, from,
  month, monthly, project, series, signed, update_of, usual_policy,
}
import ../money { max_money }
import ../terms { Timetable, UnitCount, Update }

// Nothing before February may be corrected.
fn found(update: Update) -> List<Correction> {
  promises = [project("build", 1, from(1, [30, 30, 0, 40])), series("support", 1, from(1, [1; 4]))]
  contract = signed(2, promises)
  corrections_in(update, month(2), contract.obligations, contract.schedule.lines())
}

fn in_may(promise: Str, actuals: [(Int, UnitCount)]) -> List<Correction> {
  found(correcting(update_of(promise, 5, []), actuals))
}

test "only an actual with other units than its month has is a correction" {
  expect in_may("build", [(1, 30), (2, 0), (3, 5), (4, 40)]) == [
    Correction { promise: "build", month: month(2), was: 30, now: 0 },
    Correction { promise: "build", month: month(3), was: 0, now: 5 },
  ]
  expect in_may("build", [(3, 0), (0, 0)]) == []
  expect in_may(each("build", "support"), []) == []
}

test "hours that were as planned correct nothing" {
  step = last_step([may_hours([(4, 200)], 200)])
  expect step.month() == month(5)
  expect step.reasons() == ["Progress is as planned."]
}

test "hours that are made up later have no catch-up" {
  step = last_step([short_april])
  expect (step.month(), step.catch_up()) == (month(4), 0)
  expect ahead(step, "Build") == [(4, 16_200), (5, 32_400), (6, 32_400)]
  expect ahead(step, "Support") == each_month(4, 12, 9000)
}

test "extra hours have a catch-up in their own month" {
  step = last_step([may_hours([(4, 210)], 200)])
  expect step.contract().schedule.scheduled[0] == catch_up_line(4, "Build", -669.42)
  expect ahead(step, "Build")[1..] == [(4, 28_115.70), (5, 26_776.86), (6, 26_776.86)]
  expect step.reasons() == [
    `Units of "Build" in 2026-04 were 210, not 200.`,
    `Units left of "Build" go from 600 to 610, with 600 done. Its catch-up is -669.42.`,
  ]
}

test "actuals come in any order, and a month between them keeps its units" {
  rest = monthly_units(250, 5, 6)
  step = last_step([hours(1, 5, [(4, 300), (2, 0)], rest)])
  expect (step.month(), step.catch_up()) == (month(2), 0)
  expect ahead(step, "Build") == [(3, 27_000), (4, 40_500), (5, 33_750), (6, 33_750)]
  expect step.reasons() == [
    `Units of "Build" in 2026-02 were 0, not 200.`,
    `Units of "Build" in 2026-04 were 300, not 200.`,
    `"Build" is delivered on a new timetable.`,
  ]
}

test "a correction after a forward spread earns just that share afresh" {
  rest = monthly_units(100, 6, 6)
  late = hours(2, 6, [(5, 100)], rest)
  step = last_step([closed_through(extra, 2), late])
  expect step.catch_up() == 15_000
  expect ahead(step, "Build") == [(3, 27_000), (4, 30_000), (5, 15_000), (5, 22_500), (6, 22_500)]
}

test "another listed promise keeps its units until the update's own month" {
  later = Timetable { promise: "Support", deliveries: monthly_units(1, 6, 13) }
  step = last_step([also_listing(short_april, later)])
  expect ahead(step, "Build") == ahead(last_step([short_april]), "Build")
  expect ahead(step, "Support") == each_month(4, 4, 9000) + each_month(6, 13, 9000)
}

test "a later update's deliveries replace an actual in an open month" {
  worked = hours(3, 6, [(4, 120), (5, 280)], from(6, [200]))
  expect revenue_in(last_step([worked]), 5) == 46_800

  step = last_step([worked, update("Plan", 3, 5, "Build", monthly_units(240, 5, 6))])
  expect step.catch_up() == 0
  expect (revenue_in(step, 4), revenue_in(step, 5), revenue_in(step, 6)) == (25_200, 41_400, 41_400)
}

// February is closed, and had 10 units and not 30.
fn short_february(left: UnitCount) -> Update {
  correcting(update_of("build", 3, [left]), [(2, 10)])
}

test "correcting a closed month leaves its lines alone, and gives a catch-up" {
  updated = build_and_support().update(short_february(40))
  expect (updated.month, updated.catch_up) == (month(3), -100)
  expect updated.contract.schedule.recorded == build_and_support().schedule.recorded
  expect monthly(updated.contract) == [400, 400, -100 + 500 + 100, 100]
  expect updated.reasons
    == [`Units of "build" in 2026-02 were 10, not 30.`, `The catch-up of "build" is -100.00.`]

  // It isn't merely a move, even if the promise has as many units in all.
  expect build_and_support().update(short_february(60)).reasons[1]
    == `Units left of "build" go from 40 to 60, with 40 done. Its catch-up is -200.00.`
}

test "later updates count a closed month's corrected units" {
  contract = build_and_support().update(short_february(40)).contract
  expect contract.update(short_february(40)) == contract.update(update_of("build", 3, [40]))
  expect contract.update(update_of("build", 3, [10, 30])).catch_up == 0
  expect closed(contract, 3).update(update_of("build", 4, [20])).catch_up == -200

  undone = contract.update(correcting(update_of("build", 3, [40]), [(2, 30)]))
  expect undone.reasons
    == [`Units of "build" in 2026-02 were 30, not 10.`, `The catch-up of "build" is 100.00.`]
  expect monthly(undone.contract) == monthly(build_and_support())
}

test "a later modification counts them too" {
  alone = closed(signed(1000, [project("build", 1000, from(1, [30, 30, 40]))]), 2)
  contract = alone.update(short_february(40)).contract
  expect contract.modify(change(3, 100), usual_policy()).catch_up == 50
  spread = contract.modify(change(3, 100), always_treat_as(:forward_spread)).contract
  expect monthly(spread.update(update_of("build", 3, [40, 40])).contract) == [300, 300, 200, 300]
}

test "some actuals are refused even if they correct nothing" {
  expect in_may("support", [(4, 1)]) fails :actuals_for_distinct_units("support")
  expect in_may("build", [(4, 40), (2, 30), (4, 40)]) fails :repeated_actual("build", month(4))
  late = each(5, 6)
  expect in_may("build", [(late, 0)]) fails :actual_too_late("build", month(late), month(5))
}

test "a month that's too early can't be corrected" {
  expect in_may("build", [(4, 1), (1, 29)]) fails :corrected_too_early("build", month(1), month(2))
}

test "a closed month may be corrected from before an update, but not from before a modification" {
  updated = build_and_support().update(update_of("build", 3, [40])).contract
  expect updated.update(short_february(40)).catch_up == -100

  policy = always_treat_as(each(:forward_spread, :catch_up))
  modified = updated.modify(change(3, 120), policy).contract
  expect modified.update(short_february(40)) fails :corrected_too_early("build", month(2), month(3))
  plain = update_of("build", 3, [50])
  expect modified.update(correcting(plain, [(2, 30)])) == modified.update(plain)
}

test "a separate contract can't be corrected from before it began, but the original can" {
  july = hours(7, 9, [(7, 300)], [])
  expect last_step([phase_2, july]).catch_up() == 0
  migration = edit_update(july, it => it.progress[0].promise = "Migration")
  expect last_step([phase_2, amending(migration, "Phase 2")]) fails :update(
    "Hours",
    :corrected_too_early("Migration", month(7), month(8)),
  )
}

test "an actual has to be before the update's own month, even if that's closed" {
  update = correcting(update_of("build", 2, [0, 40]), [(2, 10)])
  expect build_and_support().update(update) fails :actual_too_late("build", month(2), month(2))
}

test "actuals can't change whether a promise has any units, in an open month or a closed one" {
  unbegun = signed(2, [project("a", 1, from(2, [1])), project("b", 1, from(2, [1]))])
  canceled = unbegun.modify(canceling("a", 1), usual_policy()).contract
  (last, finish) = (each(0, 2), update_of("a", 3, []))
  expect closed(unbegun, last).update(correcting(finish, [(2, 0)])) fails :leaves_no_units("a")
  expect closed(canceled, last).update(correcting(finish, [(2, 1)])) fails :revives_promise("a")
}

test "actuals are only too many if the corrected units are" {
  most = Int.max_value()
  contract = closed(signed(max_money, [project("a", 1, from(2, [most]))]), each(0..=3))
  finish = update_of("a", 4, [])
  expect contract.update(correcting(finish, [(1, most), (3, most)])) fails :too_many_units("a")

  moved = contract.update(correcting(finish, [(3, most), (2, 0)])).contract
  again = closed(moved, 3).update(correcting(finish, [(1, most), (3, 0)])).contract
  expect again.modify(change(4, -1), usual_policy()).catch_up == -1
}
