// Uses the library directly: a year of support goes up in price after its first quarter.
import revenue { Contract, Modification, Policy, Progress, Promise, Row, Terms }
import time { YearMonth }

fn in_2026(month: Int) -> YearMonth { YearMonth { year: 2026, month } }

fn main() {
  support = Promise {
    name: "Support",
    kind: :distinct_units,
    standalone_price: 1200,
    deliveries: [Progress { month: in_2026(1), through: in_2026(12), units: 1 }],
  }

  policy = Policy {
    rows: [Row { remaining: :distinct, treatment: :forward_spread }, Row { treatment: :catch_up }],
  }

  var contract = Contract.new(Terms { name: "Acme", price: 1200, promises: [support] })
  contract.close_through(in_2026(3))
  rise = Modification { name: "Price rise", month: in_2026(4), price_change: 90 }
  outcome = contract.modify(rise, policy)

  for reason in outcome.reasons { Console.print(reason) }
  for month, total in outcome.contract.schedule.by_month() {
    Console.print("{month} {total.revenue()}")
  }
}
