import ./helpers {
  always_treat_as, build_and_support, canceling, change, closed, from, month, monthly, project,
  signed, update_of, usual_policy,
}
import ./money { max_money }
import ./terms { Progress, Update }

test "an overrun takes revenue back from its own promise alone" {
  updated = build_and_support().update(update_of("build", 3, [70, 70]))
  expect (updated.month, updated.catch_up) == (month(3), -300)
  expect monthly(updated.contract) == [400, 400, -300 + 350 + 100, 350 + 100]
  expect updated.contract.obligations == build_and_support().obligations
}

test "a second update in the same month builds on the first one's catch-up" {
  first = build_and_support().update(update_of("build", 3, []))
  second = first.contract.update(update_of("build", 3, [40]))
  expect (first.catch_up, second.catch_up) == (400, -400)
  expect monthly(second.contract) == monthly(build_and_support())
}

test "the reasons and the lines are in the contract's order, and a restated promise has no reason" {
  promises = ["a", "b", "c", "d"].map(name => project(name, 1, from(1, [2])))
  progress = [
    Timetable { promise: "d", deliveries: from(1, [1, 1]) },
    Timetable { promise: "c", deliveries: from(1, [1]) + from(1, [1, 0]) },
    Timetable { promise: "a", deliveries: from(1, [3]) },
  ]
  updated = signed(4, promises).update(Update { name: "update", month: month(1), progress })
  expect updated.reasons == [
    `Units left of "a" go from 2 to 3, with 0 done. Its catch-up is 0.00.`,
    `"d" is delivered on a new timetable.`,
  ]
  expect updated.contract.schedule.scheduled.map(line => line.promise) == ["a", "b", "c", "d", "d"]
}

test "a share of what's left is all a catch-up if the work is finished before any more is done" {
  spread = build_and_support().modify(change(3, 120), always_treat_as(:forward_spread)).contract
  finished = spread.update(update_of("build", 3, []))
  expect finished.catch_up == 480
  expect finished.contract.update(update_of("build", 5, [1])).catch_up == -480
}

test "a canceled promise that's reopened keeps only the part of its share that it had earned" {
  canceled = build_and_support().modify(canceling("build", 3), usual_policy()).contract
  expect monthly(canceled) == [400, 400, 300, 300]
  reopened = canceled.update(update_of("build", 4, [40]))
  expect monthly(reopened.contract) == [400, 400, 300, -240 + 240 + 300]
}

test "once only a difference was booked, a promise's share is all of its revenue" {
  spread = build_and_support().modify(change(3, 120), always_treat_as(:forward_spread)).contract
  credited = spread.modify(change(5, -152), usual_policy()).contract
  expect credited.update(update_of("build", 6, [100])).catch_up == -(600 + 480 - 108) / 2
}

test "an update can't change what was promised" {
  expect build_and_support()
    .update(update_of("support", 3, each([1], [1, 2]))) fails :changes_distinct_units("support")
  expect build_and_support().update(update_of("support", 5, [1])) fails :changes_distinct_units(
    "support"
  )

  unbegun = signed(2, [project("a", 1, from(2, [1])), project("b", 1, from(2, [1]))])
  expect unbegun.update(update_of("a", 2, [0])) fails :leaves_no_units("a")
  canceled = unbegun.modify(canceling("a", 1), usual_policy()).contract
  expect canceled.update(update_of("a", 2, [1])) fails :revives_promise("a")
  expect canceled.update(update_of("a", 2, [])).reasons == ["Progress is as planned."]
}

test "an update that can't be scheduled is refused" {
  contract = build_and_support()
  var twice = update_of("build", 3, [40]), backward = update_of("build", 3, [])
  twice.progress += twice.progress
  backward.progress[0].deliveries = [Progress { month: month(4), through: month(3), units: 1 }]
  expect contract.update(twice) fails :repeated_promise("build")
  expect contract.update(backward) fails :backward_months("build")
  expect contract.update(update_of("x", 3, [])) fails :unknown_promise("x")
  expect contract.update(update_of("build", 2, [1])) fails :planned_too_early("build", month(3))
  expect contract.update(update_of("build", 3, [Int.max_value()])) fails :too_many_units("build")
  expect closed(contract, (9999 - 2025) * 12).update(update_of("build", 3, [])) fails :no_open_month
}

test "the largest share and count don't overflow" {
  contract = signed(max_money, [project("a", max_money, from(1, [1]))])
  expect contract.update(update_of("a", 2, [Int.max_value() - 1])).catch_up == -max_money
}
