// How far a modification's catch-up reaches, and when a forward spread stands.
import ../contract { Contract }
import ../erp {
  after_seats, ahead, allocated, booked, credit, cut, last_step, monthly_units, repricing, revising,
  rise, update, uplift,
}
import ../helpers {
  always_treat_as, build_and_support, catch_up_line, change, closed, from, month, monthly, products,
  project, revising_one, series, signed, usual_policy,
}
import ../money { Money }
import ../terms { Revision }

test "a catch-up remeasures part-done work, and leaves distinct deliveries alone" {
  outcome = build_and_support().modify(change(3, 120), usual_policy())
  expect (outcome.treatment, outcome.catch_up) == (:catch_up, 60)
  expect outcome.shares.map(share => share.amount) == [1100, 220]
  expect monthly(outcome.contract) == [400, 400, 60 + 440 + 110, 110]
}

test "a cut below the revenue to date never schedules negative deliveries" {
  expect monthly(products().modify(change(3, -6000), usual_policy()).contract) == [3000, 3000, 0, 0]
  expect products().modify(change(3, -8000), usual_policy()).catch_up == -4000

  // 140 doesn't even cover the support that was delivered, so that's remeasured too.
  outcome = build_and_support().modify(change(3, -1260), usual_policy())
  expect monthly(outcome.contract) == [400, 400, -720 + 40 + 10, 10]
}

test "a second modification in the same month builds on the first one's catch-up" {
  first = build_and_support().modify(change(3, 120), usual_policy())
  second = first.contract.modify(change(3, -120), usual_policy())
  expect second.catch_up == -60
  expect monthly(second.contract) == monthly(build_and_support())
}

test "a price change after the last delivery is booked at once" {
  outcome = closed(products(), 4).modify(change(7, -500), usual_policy())
  expect (outcome.treatment, outcome.catch_up) == (:catch_up, -500)
  expect outcome.contract.schedule.scheduled.map(line => line.month) == [month(7)]
}

test "with nothing left, the difference goes by revenue to date, or else by standalone value" {
  // Only "a" earns anything of one cent.
  promises = [series("a", 9, from(1, [1])), series("b", 1, from(1, [1]))]
  earned = signed(0.01, promises).modify(change(2, 10), usual_policy())
  expect earned.shares.map(share => share.amount) == [10.01, 0]
  unearned = signed(0, promises).modify(change(2, 10), usual_policy())
  expect unearned.shares.map(share => share.amount) == [9, 1]
}

test "a credit of a cent after the last delivery takes just a cent" {
  expect after_seats(credit).contract.schedule.scheduled == [catch_up_line(13, "License", -0.01)]
}

test "an earlier catch-up in the same month counts as revenue to date" {
  first = after_seats(credit).contract
  outcome = first.modify(change(13, -first.schedule.price), usual_policy())
  expect outcome.contract.schedule.scheduled[1] == catch_up_line(13, "License", -179_999.99)
  expect outcome.shares.all(share => share.amount == 0)
}

fn before_shares(contract: Contract) -> List<(Int, Money)> {
  contract.obligations.map(each => (each.before_share.units, each.before_share.revenue))
}

test "a contract remembers what each promise's latest share doesn't cover" {
  expect before_shares(build_and_support()) == [(0, 0), (0, 0)]
  spread = build_and_support().modify(change(3, 120), always_treat_as(:forward_spread)).contract
  expect before_shares(spread) == [(60, 600), (2, 200)]

  // The build is remeasured in month 3, and from its start if the price doesn't cover what stands.
  expect before_shares(spread.modify(change(3, 1), usual_policy()).contract)
    == [(60, 600), (2, 200)]
  expect before_shares(spread.modify(change(3, -720.01), usual_policy()).contract)
    == [(0, 0), (2, 200)]

  // By month 4 it's finished, and gets no new share.
  expect before_shares(spread.modify(change(4, 1), usual_policy()).contract)
    == [(60, 600), (3, 320)]
  expect before_shares(spread.modify(change(5, 1), usual_policy()).contract) == [(0, 0), (0, 0)]
}

test "a rise after a forward spread remeasures just the work since then" {
  step = last_step([cut, rise])
  expect step.catch_up() == 176.47
  expect allocated(step) == [(90_000, 36_529.41), (80_000, 32_470.59)]
  expect ahead(step, "Build") == [(5, 176.47), (5, 12_176.47), (6, 12_176.47)]
  expect step.reasons().last()
    == `Part-done work is remeasured from its start, or from its last forward spread: "Build". `
      + "Other revenue to date stands."
}

test "later updates and catch-ups cover those same units" {
  more = update("More", 5, 6, "Build", monthly_units(200, 6, 7))
  expect ahead(last_step([cut, rise, more]), "Build") == [(6, -6088.23), (6, 9132.35), (7, 9132.35)]

  again = last_step([cut, rise, repricing("Again", 5, 6, 1000)])
  expect (again.catch_up(), allocated(again)[0]) == (375, (90_000, 37_091.91))
}

test "a forward spread stands for just as long as the price covers it" {
  covered = last_step([cut, repricing("Credit", 4, 5, -68_000)])
  expect (covered.catch_up(), allocated(covered)) == (-12_000, [(90_000, 0), (80_000, 0)])

  short = last_step([cut, repricing("Credit", 4, 5, -68_000.01)])
  expect (short.catch_up(), allocated(short)[0]) == (-55_615.39, (180_000, 56_076.92))
  expect short.reasons().last()
    == "Part-done work is remeasured from its start. Other revenue to date stands."
}

test "a forward spread doesn't protect work that was finished at the time" {
  more = repricing("Reopen", closed: 7, dated: 8, price_change: 30_000)
  step = last_step([booked(uplift, :forward_spread), revising(more, "Build", from(8, [300]))])
  expect (step.outcome()?.treatment, step.catch_up()) == (:catch_up, 6218.18)
  expect allocated(step) == [(225_000, 210_272.73), (50_000, 46_727.27)]
  expect step.outcome()?.shares.map(share => (share.is_remeasured, share.is_since_spread))
    == [(true, false), (false, false)]
}

test "a fee that a forward spread left out is remeasured, as no units were done before it" {
  cancel = Revision { promise: "a", deliveries: [] }
  revive = Revision { promise: "a", deliveries: from(2, [1, 1]), standalone_price: 100 }
  var contract = signed(100, [project("a", 100, from(5, [1]))])
  contract = contract.modify(revising_one(1, -90, cancel), usual_policy()).contract
  contract = contract.modify(revising_one(2, 90, revive), usual_policy(), :forward_spread).contract
  expect monthly(contract) == [10, 45, 45]
  expect contract.modify(change(3, 20), usual_policy()).catch_up == 120 / 2 - 55
}
