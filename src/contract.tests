import ./helpers { always_treat_as, change, from, month, monthly, project, series, signed }
import ./money { PriceChange }
import ./terms { Progress, Revision, StandalonePrice, UnitCount }

test "the original schedule follows standalone prices and deliveries" {
  var contract =
    signed(900, [project("setup", 600, from(1, [25, 75])), series("care", 400, from(2, [1, 1]))])
  expect monthly(contract) == [135, 585, 180]
  contract.close_through(month(2))
  expect contract.schedule.recorded_revenue() == 720
}

test "deliveries may be unsorted, overlap, repeat or be idle" {
  deliveries = [
    Progress { month: month(13), units: 2 },
    Progress { month: month(11), through: month(13), units: 1 },
    Progress { month: month(1), units: 0 },
  ]
  lines = signed(50, [series("a", 1, deliveries)]).schedule.scheduled
  expect lines.map(line => (line.month, line.amount))
    == [(month(11), 10), (month(12), 10), (month(13), 30)]
}

test "the largest amounts and counts don't overflow" {
  most = from(1, [Int.max_value()])
  expect monthly(signed(max_money, [series("a", max_money, most), series("b", max_money, most)]))
    == [max_money]
}

test "terms that can't be scheduled are refused" {
  one = series("a", 1, from(1, [1]))
  backward = Progress { month: month(2), through: month(1), units: 1 }
  expect signed(1, []) fails :no_promises
  expect signed(1, [one, one]) fails :repeated_promise("a")
  expect signed(1, [series("a", 1, from(1, [0]))]) fails :nothing_to_deliver("a")
  expect signed(1, [series("a", 1, [backward])]) fails :backward_months("a")
  expect signed(1, [series("a", 1, from(1, [Int.max_value(), 1]))]) fails :too_many_units("a")
}

// Here the amounts and counts range up to their limits, which the model's don't.
data Extreme {
  price_change: PriceChange,
  value: StandalonePrice,
  units: UnitCount,
  is_added: Bool,
  treatment: Treatment,
}

test "any amounts are either refused or balanced, with closed months intact" (
  price: Price,
  value: StandalonePrice,
  steps: List<Extreme>,
) {
  var contract = signed(price, [project("a", value, from(1, [1, 1 << 61, 7]))])
  for at, step in steps {
    first = at / 2 + 2
    contract.close_through(month(first - 1))
    deliveries = from(first, [step.units, 1])
    var modification = change(first, step.price_change)
    if step.is_added {
      modification.add.push(series("{at}", step.value, deliveries))
    } else {
      modification.revise.push(Revision { promise: "a", deliveries })
    }

    outcome = contract.modify(modification, always_treat_as(step.treatment)) catch _ { continue }
    separate = outcome.separate.map(other => monthly(other).sum()) else 0
    expect monthly(outcome.contract).sum() + separate == contract.schedule.price + step.price_change
    expect outcome.contract.schedule.recorded == contract.schedule.recorded
    contract = outcome.contract
  }
}
