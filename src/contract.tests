import ./helpers {
  always_treat_as, build_and_support, change, closed, from, month, monthly, products, project,
  series, signed, thirty_more, usual_policy,
}
import ./money { PriceChange }
import ./terms { Progress, Revision, StandalonePrice, UnitCount }

test "the original schedule follows standalone prices and deliveries" {
  var contract =
    signed(900, [project("setup", 600, from(1, [25, 75])), series("care", 400, from(2, [1, 1]))])
  expect monthly(contract) == [135, 585, 180]
  contract.close_through(month(2))
  expect contract.schedule.recorded_revenue() == 720
}

test "deliveries may be unsorted, overlap, repeat or be idle" {
  deliveries = [
    Progress { month: month(13), units: 2 },
    Progress { month: month(11), through: month(13), units: 1 },
    Progress { month: month(1), units: 0 },
  ]
  lines = signed(50, [series("a", 1, deliveries)]).schedule.scheduled
  expect lines.map(line => (line.month, line.amount))
    == [(month(11), 10), (month(12), 10), (month(13), 30)]
}

test "the largest amounts and counts don't overflow" {
  most = from(1, [Int.max_value()])
  expect monthly(signed(max_money, [series("a", max_money, most), series("b", max_money, most)]))
    == [max_money]
}

test "terms that can't be scheduled are refused" {
  one = series("a", 1, from(1, [1]))
  backward = Progress { month: month(2), through: month(1), units: 1 }
  expect signed(1, []) fails :no_promises
  expect signed(1, [one, one]) fails :repeated_promise("a")
  expect signed(1, [series("a", 1, from(1, [0]))]) fails :nothing_to_deliver("a")
  expect signed(1, [series("a", 1, [backward])]) fails :backward_months("a")
  expect signed(1, [series("a", 1, from(1, [Int.max_value(), 1]))]) fails :too_many_units("a")
}

test "distinct goods at their standalone price are a separate contract" {
  outcome = products().modify(thirty_more(2850), usual_policy())
  expect outcome.treatment == :separate_contract
  expect outcome.contract == products()
  separate = outcome.separate else panic("there's a separate contract")
  expect (separate.name, separate.schedule.closed_through) == ("change", month(2))
  expect monthly(separate) == [2850]
}

test "distinct goods at a discount are spread forward" {
  outcome = products().modify(thirty_more(2400), usual_policy())
  expect (outcome.treatment, outcome.catch_up) == (:forward_spread, 0)
  expect monthly(outcome.contract) == [3000, 3000, 2847.46, 2847.46, 2705.08]
}

test "the policy may spread part-done work forward, or catch up on distinct goods" {
  spread = build_and_support().modify(change(3, 120), always_treat_as(:forward_spread))
  expect monthly(spread.contract) == [400, 400, 480 + 120, 120]
  caught_up = products().modify(change(3, 1200), always_treat_as(:catch_up))
  expect monthly(caught_up.contract) == [3000, 3000, 600 + 3300, 3300]
}

test "a modification that can't be applied is refused" {
  policy = usual_policy()
  early = Modification { ..change(1, 1), add: [series("more", 1, from(2, [1]))] }
  repeated = Modification { ..change(3, 1), add: [series("products", 1, from(3, [1]))] }
  huge = Modification {
    ..change(3, 1),
    add: ["a", "b"].map(name => series(name, max_money, from(3, [1]))),
  }

  expect products().modify(change(3, 0), policy) fails :no_change
  expect products().modify(change(3, -12_000.01), policy) fails :negative_price(-0.01)
  expect products().modify(change(3, max_money), policy) fails :too_much_money
  expect products().modify(huge, policy) fails :too_much_money
  expect products().modify(early, policy) fails :delivered_too_early("more", month(3))
  expect products().modify(repeated, policy) fails :repeated_promise("products")
  expect closed(products(), (9999 - 2025) * 12).modify(change(3, 1), policy) fails :no_open_month
  expect products()
    .modify(change(4, 1), policy).contract
    .modify(change(3, 1), policy) fails :out_of_order(month(4))
  expect products().modify(change(3, 1), always_treat_as(:separate_contract)) fails :no_policy_row(
    :unchanged, :above_standalone, :distinct,
  )
}

fn book(modification: Modification, treatment: Treatment) -> Outcome {
  products().modify(modification, usual_policy(), treatment)
}

test "a booking is refused with what makes it impossible" {
  expect book(change(3, 1), :separate_contract) fails :impossible_booking(_, :not_only_additions)
  expect book(thirty_more(-0.01), :separate_contract) fails :impossible_booking(_, :negative_price)
  expect book(change(5, 1), :forward_spread) fails :impossible_booking(_, :nothing_left)
  expect book(change(3, -7000), :forward_spread) fails :impossible_booking(_, :price_below_revenue)
}

// Here the amounts and counts range up to their limits, which the model's don't.
data Extreme {
  price_change: PriceChange,
  value: StandalonePrice,
  units: UnitCount,
  is_added: Bool,
  treatment: Treatment,
}

test "any amounts are either refused or balanced, with closed months intact" (
  price: Price,
  value: StandalonePrice,
  steps: List<Extreme>,
) {
  var contract = signed(price, [project("a", value, from(1, [1, 1 << 61, 7]))])
  for at, step in steps {
    first = at / 2 + 2
    contract.close_through(month(first - 1))
    deliveries = from(first, [step.units, 1])
    var modification = change(first, step.price_change)
    if step.is_added {
      modification.add.push(series("{at}", step.value, deliveries))
    } else {
      modification.revise.push(Revision { promise: "a", deliveries })
    }

    outcome = contract.modify(modification, always_treat_as(step.treatment)) catch _ { continue }
    separate = outcome.separate.map(other => monthly(other).sum()) else 0
    expect monthly(outcome.contract).sum() + separate == contract.schedule.price + step.price_change
    expect outcome.contract.schedule.recorded == contract.schedule.recorded
    contract = outcome.contract
  }
}
