import ./helpers { month }

fn stake(promise: Str, weight: Price, units: [Units]) -> Stake {
  deliveries = List.filled_by(units.size, at => Delivery { month: month(at + 1), units: units[at] })
  Stake { promise, weight, deliveries }
}

fn allocated(unearned: Money, stakes: [Stake], basis: Basis = :standalone_value) -> List<Line> {
  allocate(unearned, stakes, basis, month(1)).lines
}

fn amounts(lines: [Line]) -> List<Money> { lines.map(line => line.amount) }

test "a discount is shared by standalone value" {
  lines = allocated(900, [stake("license", 600, [1]), stake("support", 400, [1, 3])])
  expect amounts(lines) == [540, 90, 270]
  expect lines.map(line => line.promise) == ["license", "support", "support"]
}

test "a spare cent goes to the first of equal promises" {
  stakes = [stake("a", 1, [1]), stake("b", 1, [1]), stake("c", 1, [1])]
  expect amounts(allocated(100, stakes)) == [33.34, 33.33, 33.33]
}

test "rounding doesn't build up from month to month" {
  expect amounts(allocated(1, [stake("a", 1, [1; 6])])) == [0.17, 0.16, 0.17, 0.17, 0.16, 0.17]
}

test "a remeasured promise catches up, in either direction" {
  half_done = Stake {
    ..stake("a", 1, [1, 1]),
    cover: :all_of_it,
    past: Past { units: 2, revenue: 50 },
  }

  raised = allocated(70, [half_done])
  expect amounts(raised) == [10, 30, 30]
  expect raised[0] == Line { month: month(1), promise: "a", kind: :catch_up, units: 0, amount: 10 }
  expect amounts(allocated(-10, [half_done])) == [-30, 10, 10]
  expect amounts(allocated(50, [half_done])) == [25, 25]
}

test "a fee for promises that never began is shared equally, and earned at once" {
  canceled = Stake { promise: "a", weight: 0, deliveries: [], cover: :all_of_it }
  expect amounts(allocated(10, [canceled, Stake { ..canceled, promise: "b" }])) == [5, 5]
}

fn delivered(promise: Str, weight: Price, revenue: Money) -> Stake {
  Stake { promise, weight, deliveries: [], cover: :all_of_it, past: Past { units: 1, revenue } }
}

test "with nothing left to deliver, the first of equal promises gets a spare cent, or gives it" {
  stakes = [delivered("a", 1, 0), delivered("b", 1, 50), delivered("c", 9, 50)]
  cent: Money = each(0.01, -0.01)
  expect allocated(cent, stakes, :past_revenue).map(line => (line.promise, line.amount))
    == [("b", cent)]
}

test "with no revenue to date, what was delivered is remeasured by standalone value" {
  expect amounts(allocated(10, [delivered("a", 1, 0), delivered("b", 9, 0)])) == [1, 9]
}
