import ./helpers {
  always_treat_as, build_and_support, change, closed, from, month, monthly, products, project,
  revising_one, series, signed, thirty_more, usual_policy,
}
import ./money { PriceChange }
import ./terms { Progress, Revision, StandalonePrice, UnitCount }

test "the original schedule follows standalone prices and deliveries" {
  var contract =
    signed(900, [project("setup", 600, from(1, [25, 75])), series("care", 400, from(2, [1, 1]))])
  expect monthly(contract) == [135, 585, 180]
  contract.close_through(month(2))
  expect contract.schedule.recorded_revenue() == 720
}

test "deliveries may be unsorted, overlap, repeat or be idle" {
  deliveries = [
    Progress { month: month(13), units: 2 },
    Progress { month: month(11), through: month(13), units: 1 },
    Progress { month: month(1), units: 0 },
  ]
  lines = signed(50, [series("a", 1, deliveries)]).schedule.scheduled
  expect lines.map(line => (line.month, line.amount))
    == [(month(11), 10), (month(12), 10), (month(13), 30)]
}

test "the largest amounts and counts don't overflow" {
  most = from(1, [Int.max_value()])
  expect monthly(signed(max_money, [series("a", max_money, most), series("b", max_money, most)]))
    == [max_money]
}

test "terms that can't be scheduled are refused" {
  one = series("a", 1, from(1, [1]))
  backward = Progress { month: month(2), through: month(1), units: 1 }
  expect signed(1, []) fails :no_promises
  expect signed(1, [one, one]) fails :repeated_promise("a")
  expect signed(1, [series("a", 1, from(1, [0]))]) fails :nothing_to_deliver("a")
  expect signed(1, [series("a", 1, [backward])]) fails :backward_months("a")
  expect signed(1, [series("a", 1, from(1, [Int.max_value(), 1]))]) fails :too_many_units("a")
}

test "distinct goods at their standalone price are a separate contract" {
  outcome = products().modify(thirty_more(2850), usual_policy())
  expect outcome.treatment == :separate_contract
  expect outcome.contract == products()
  separate = outcome.separate else panic("there's a separate contract")
  expect (separate.name, separate.schedule.closed_through) == ("change", month(2))
  expect monthly(separate) == [2850]
}

test "distinct goods at a discount are spread forward" {
  outcome = products().modify(thirty_more(2400), usual_policy())
  expect (outcome.treatment, outcome.catch_up) == (:forward_spread, 0)
  expect monthly(outcome.contract) == [3000, 3000, 2847.46, 2847.46, 2705.08]
}

test "a catch-up remeasures part-done work, and leaves distinct deliveries alone" {
  outcome = build_and_support().modify(change(3, 120), usual_policy())
  expect (outcome.treatment, outcome.catch_up) == (:catch_up, 60)
  expect outcome.shares.map(share => share.amount) == [1100, 220]
  expect monthly(outcome.contract) == [400, 400, 60 + 440 + 110, 110]
}

test "the policy may spread part-done work forward, or catch up on distinct goods" {
  spread = build_and_support().modify(change(3, 120), always_treat_as(:forward_spread))
  expect monthly(spread.contract) == [400, 400, 480 + 120, 120]
  caught_up = products().modify(change(3, 1200), always_treat_as(:catch_up))
  expect monthly(caught_up.contract) == [3000, 3000, 600 + 3300, 3300]
}

test "a price change after the last delivery is booked at once" {
  outcome = closed(products(), 4).modify(change(7, -500), usual_policy())
  expect (outcome.treatment, outcome.catch_up) == (:catch_up, -500)
  expect outcome.contract.schedule.scheduled.map(line => line.month) == [month(7)]
}

test "a cut below the revenue to date never schedules negative deliveries" {
  expect monthly(products().modify(change(3, -6000), usual_policy()).contract) == [3000, 3000, 0, 0]
  expect products().modify(change(3, -8000), usual_policy()).catch_up == -4000

  // 140 doesn't even cover the support that was delivered, so that's remeasured too.
  outcome = build_and_support().modify(change(3, -1260), usual_policy())
  expect monthly(outcome.contract) == [400, 400, -720 + 40 + 10, 10]
}

test "a modification dated in a closed month takes effect in the first open one" {
  outcome = products().modify(change(1, 600), usual_policy())
  expect outcome.month == month(3)
  expect monthly(outcome.contract) == [3000, 3000, 3300, 3300]
}

test "open months before a modification stay as they were" {
  expect monthly(products().modify(change(4, 600), usual_policy()).contract)
    == [3000, 3000, 3000, 3600]
}

test "a second modification in the same month builds on the first one's catch-up" {
  first = build_and_support().modify(change(3, 120), usual_policy())
  second = first.contract.modify(change(3, -120), usual_policy())
  expect second.catch_up == -60
  expect monthly(second.contract) == monthly(build_and_support())
}

fn before_shares(contract: Contract) -> List<(Int, Money)> {
  contract.obligations.map(each => (each.before_share.units, each.before_share.revenue))
}

test "a contract remembers what each promise's latest share doesn't cover" {
  expect before_shares(build_and_support()) == [(0, 0), (0, 0)]
  spread = build_and_support().modify(change(3, 120), always_treat_as(:forward_spread)).contract
  expect before_shares(spread) == [(60, 600), (2, 200)]

  // The build is remeasured in month 3, and from its start if the price doesn't cover what stands.
  expect before_shares(spread.modify(change(3, 1), usual_policy()).contract)
    == [(60, 600), (2, 200)]
  expect before_shares(spread.modify(change(3, -720.01), usual_policy()).contract)
    == [(0, 0), (2, 200)]

  // By month 4 it's finished, and gets no new share.
  expect before_shares(spread.modify(change(4, 1), usual_policy()).contract)
    == [(60, 600), (3, 320)]
  expect before_shares(spread.modify(change(5, 1), usual_policy()).contract) == [(0, 0), (0, 0)]
}

test "a separate contract doesn't hold back an earlier modification of the original" {
  policy = usual_policy()
  year = closed(signed(1200, [series("support", 1200, from(1, [1; 12]))]), 4)
  addition = Modification { ..change(8, 100), add: [series("training", 100, from(8, [1]))] }
  outcome = year.modify(addition, policy)
  expect outcome.contract.modify(change(5, 80), policy) == year.modify(change(5, 80), policy)

  separate = outcome.separate else panic("there's a separate contract")
  expect separate.modify(change(7, 80), policy) fails :out_of_order(month(8))
  expect monthly(separate.modify(change(8, 80), policy).contract) == [180]

  // The same addition does hold it back if it reworks the original.
  spread = year.modify(addition, always_treat_as(:forward_spread)).contract
  expect spread.modify(change(5, 80), policy) fails :out_of_order(month(8))
}

test "a modification that can't be applied is refused" {
  policy = usual_policy()
  early = Modification { ..change(1, 1), add: [series("more", 1, from(2, [1]))] }
  repeated = Modification { ..change(3, 1), add: [series("products", 1, from(3, [1]))] }
  huge = Modification {
    ..change(3, 1),
    add: ["a", "b"].map(name => series(name, max_money, from(3, [1]))),
  }

  expect products().modify(change(3, 0), policy) fails :no_change
  expect products().modify(change(3, -12_000.01), policy) fails :negative_price(-0.01)
  expect products().modify(change(3, max_money), policy) fails :too_much_money
  expect products().modify(huge, policy) fails :too_much_money
  expect products().modify(early, policy) fails :delivered_too_early("more", month(3))
  expect products().modify(repeated, policy) fails :repeated_promise("products")
  expect closed(products(), (9999 - 2025) * 12).modify(change(3, 1), policy) fails :no_open_month
  expect products()
    .modify(change(4, 1), policy).contract
    .modify(change(3, 1), policy) fails :out_of_order(month(4))
  expect products().modify(change(3, 1), always_treat_as(:separate_contract)) fails :no_policy_row(
    :unchanged, :above_standalone, :distinct,
  )
}

fn book(modification: Modification, treatment: Treatment) -> Outcome {
  products().modify(modification, usual_policy(), treatment)
}

test "a booking is refused with what makes it impossible" {
  expect book(change(3, 1), :separate_contract) fails :impossible_booking(_, :not_only_additions)
  expect book(thirty_more(-0.01), :separate_contract) fails :impossible_booking(_, :negative_price)
  expect book(change(5, 1), :forward_spread) fails :impossible_booking(_, :nothing_left)
  expect book(change(3, -7000), :forward_spread) fails :impossible_booking(_, :price_below_revenue)
}

test "a fee that a forward spread left out is remeasured, as no units were done before it" {
  cancel = Revision { promise: "a", deliveries: [] }
  revive = Revision { promise: "a", deliveries: from(2, [1, 1]), standalone_price: 100 }
  var contract = signed(100, [project("a", 100, from(5, [1]))])
  contract = contract.modify(revising_one(1, -90, cancel), usual_policy()).contract
  contract = contract.modify(revising_one(2, 90, revive), usual_policy(), :forward_spread).contract
  expect monthly(contract) == [10, 45, 45]
  expect contract.modify(change(3, 20), usual_policy()).catch_up == 120 / 2 - 55
}

// Here the amounts and counts range up to their limits, which the model's don't.
data Extreme {
  price_change: PriceChange,
  value: StandalonePrice,
  units: UnitCount,
  is_added: Bool,
  treatment: Treatment,
}

test "any amounts are either refused or balanced, with closed months intact" (
  price: Price,
  value: StandalonePrice,
  steps: List<Extreme>,
) {
  var contract = signed(price, [project("a", value, from(1, [1, 1 << 61, 7]))])
  for at, step in steps {
    first = at / 2 + 2
    contract.close_through(month(first - 1))
    deliveries = from(first, [step.units, 1])
    var modification = change(first, step.price_change)
    if step.is_added {
      modification.add.push(series("{at}", step.value, deliveries))
    } else {
      modification.revise.push(Revision { promise: "a", deliveries })
    }

    outcome = contract.modify(modification, always_treat_as(step.treatment)) catch _ { continue }
    separate = outcome.separate.map(other => monthly(other).sum()) else 0
    expect monthly(outcome.contract).sum() + separate == contract.schedule.price + step.price_change
    expect outcome.contract.schedule.recorded == contract.schedule.recorded
    contract = outcome.contract
  }
}
