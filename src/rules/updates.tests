// Recording progress, which moves revenue between months, and never between promises.
import ../erp {
  ahead, amending, each_month, extra, last_step, monthly_units, overrun, phase_2, revenue_in, seats,
  slip, update, uplift,
}
import ../helpers {
  always_treat_as, build_and_support, canceling, catch_up_line, change, closed, from, month,
  monthly, project, signed, update_of, usual_policy,
}
import ../money { max_money }
import ../terms { Progress }

test "an overrun takes revenue back from its own promise alone" {
  updated = build_and_support().update(update_of("build", 3, [70, 70]))
  expect (updated.month, updated.catch_up) == (month(3), -300)
  expect monthly(updated.contract) == [400, 400, -300 + 350 + 100, 350 + 100]
  expect updated.contract.obligations == build_and_support().obligations
}

test "an overrun takes nothing from Support" {
  step = last_step([overrun])
  expect step.contract().schedule.scheduled[0] == catch_up_line(4, "Build", -27_000)
  expect ahead(step, "Build")[1..] == each_month(4, 9, 18_000)
  expect ahead(step, "Support") == each_month(4, 12, 9000)
}

test "an early finish gives nothing to Support" {
  finished = last_step([update("Early", 4, 5, "Build", [])])
  expect (finished.catch_up(), ahead(finished, "Build")) == (54_000, [(5, 54_000)])
  hundred = monthly_units(100, 5, 5)
  nearly = last_step([update("Early", 4, 5, "Build", hundred)])
  expect (nearly.catch_up(), ahead(nearly, "Build")) == (36_000, [(5, 36_000), (5, 18_000)])
  expect ahead(each(finished, nearly), "Support") == each_month(5, 12, 9000)
}

test "a late update reopens finished work in the first open month" {
  more = monthly_units(300, 7, 7)
  step = last_step([update("Late", 6, 6, "Build", more)])
  expect (step.month(), ahead(step, "Build")) == (month(7), [(7, -32_400), (7, 32_400)])
  expect step.reasons()
    == [`Units left of "Build" go from 0 to 300, with 1200 done. Its catch-up is -32,400.00.`]
}

test "an update can't finish work early once all its months are closed" {
  step = last_step([update("Done", 6, 4, "Build", [])])
  expect (step.month(), step.catch_up()) == (month(7), 0)
  expect step.reasons() == ["Progress is as planned."]
}

test "an update's overlapping deliveries add up" {
  step = last_step([update("Overlap", 3, 4, "Build", monthly_units(200, 4, 6) + from(5, [120]))])
  expect step.reasons()
    == [`Units left of "Build" go from 600 to 720, with 600 done. Its catch-up is -7,363.64.`]
  expect revenue_in(step, 5) == 48_272.73
}

test "distinct units that slip have no catch-up" {
  step = last_step([seats, slip(13)])
  expect step.catch_up() == 0
  expect ahead(step, "Seats") == [(11, 2857.15), (12, 2857.14), (13, 2857.14)]
  expect ahead(step, "Support") == [(10, 7142.85), (11, 7142.86), (12, 7142.86)]
  expect step.reasons() == [`"Seats" is delivered on a new timetable.`]
}

test "a second update in the same month builds on the first one's catch-up" {
  first = build_and_support().update(update_of("build", 3, []))
  second = first.contract.update(update_of("build", 3, [40]))
  expect (first.catch_up, second.catch_up) == (400, -400)
  expect monthly(second.contract) == monthly(build_and_support())
}

test "a share of what's left is earned afresh over just the units since its modification" {
  more = update("More", 4, 5, "Build", monthly_units(200, 5, 7))
  step = last_step([extra, more])
  expect step.catch_up() == -7500
  expect ahead(step, "Build")[1..] == each_month(5, 7, 22_500)
  expect step.reasons()
    == [`Units left of "Build" go from 400 to 600, with 800 done. Its catch-up is -7,500.00.`]
}

test "a share of what's left is all a catch-up if the work is finished before any more is done" {
  spread = build_and_support().modify(change(3, 120), always_treat_as(:forward_spread)).contract
  finished = spread.update(update_of("build", 3, []))
  expect finished.catch_up == 480
  expect finished.contract.update(update_of("build", 5, [1])).catch_up == -480
}

test "a canceled promise that's reopened keeps only the part of its share that it had earned" {
  canceled = build_and_support().modify(canceling("build", 3), usual_policy()).contract
  expect monthly(canceled) == [400, 400, 300, 300]
  reopened = canceled.update(update_of("build", 4, [40]))
  expect monthly(reopened.contract) == [400, 400, 300, -240 + 240 + 300]
}

test "once only a difference was booked, a promise's share is all of its revenue" {
  spread = build_and_support().modify(change(3, 120), always_treat_as(:forward_spread)).contract
  credited = spread.modify(change(5, -152), usual_policy()).contract
  expect credited.update(update_of("build", 6, [100])).catch_up == -(600 + 480 - 108) / 2
}

test "a later modification sees the updated units and revenue" {
  step = last_step([overrun, uplift])
  outcome = step.outcome() else panic("it's a modification")
  expect (outcome.treatment, outcome.catch_up) == (:catch_up, 12_000)
  expect (outcome.shares[0].amount, outcome.shares[0].standalone_value) == (180_000, 180_000)
  expect ahead(step, "Build")[1..] == each_month(7, 9, 20_000)
  expect ahead(step, "Support") == each_month(7, 12, 10_000)
}

test "a separate contract can be updated" {
  units = monthly_units(200, 9, 11)
  harder = update("Harder", 8, 9, "Migration", units)
  step = last_step([phase_2, amending(harder, "Phase 2")])
  expect step.catch_up() == -5714.29
  expect ahead(step, "Migration")[1..] == each_month(9, 11, 8571.43)
}

test "an update can't change what was promised" {
  expect build_and_support()
    .update(update_of("support", 3, each([1], [1, 2]))) fails :changes_distinct_units("support")
  expect build_and_support().update(update_of("support", 5, [1])) fails :changes_distinct_units(
    "support"
  )

  unbegun = signed(2, [project("a", 1, from(2, [1])), project("b", 1, from(2, [1]))])
  expect unbegun.update(update_of("a", 2, [0])) fails :leaves_no_units("a")
  canceled = unbegun.modify(canceling("a", 1), usual_policy()).contract
  expect canceled.update(update_of("a", 2, [1])) fails :revives_promise("a")
  expect canceled.update(update_of("a", 2, [])).reasons == ["Progress is as planned."]
}

test "an update that can't be scheduled is refused" {
  contract = build_and_support()
  var twice = update_of("build", 3, [40]), backward = update_of("build", 3, [])
  twice.progress += twice.progress
  backward.progress[0].deliveries = [Progress { month: month(4), through: month(3), units: 1 }]
  expect contract.update(twice) fails :repeated_promise("build")
  expect contract.update(backward) fails :backward_months("build")
  expect contract.update(update_of("x", 3, [])) fails :unknown_promise("x")
  expect contract.update(update_of("build", 2, [1])) fails :planned_too_early("build", month(3))
  expect contract.update(update_of("build", 3, [Int.max_value()])) fails :too_many_units("build")
  expect closed(contract, (9999 - 2025) * 12).update(update_of("build", 3, [])) fails :no_open_month
}

test "the largest share and count don't overflow" {
  contract = signed(max_money, [project("a", max_money, from(1, [1]))])
  expect contract.update(update_of("a", 2, [Int.max_value() - 1])).catch_up == -max_money
}
