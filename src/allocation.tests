import ./helpers { month }

fn stake(promise: Str, weight: Money, units: [Units]) -> Stake {
  deliveries = List.filled_by(units.size, at => Delivery { month: month(at + 1), units: units[at] })
  Stake { promise, weight, deliveries }
}

fn amounts(lines: [Line]) -> List<Money> { lines.map(line => line.amount) }

test "a discount is shared by standalone value" {
  lines = allocate(900, [stake("license", 600, [1]), stake("support", 400, [1, 3])])
  expect amounts(lines) == [540, 90, 270]
  expect lines.map(line => line.promise) == ["license", "support", "support"]
}

test "a spare cent goes to the first of equal promises" {
  stakes = [stake("a", 1, [1]), stake("b", 1, [1]), stake("c", 1, [1])]
  expect amounts(allocate(100, stakes)) == [33.34, 33.33, 33.33]
}

test "rounding doesn't build up from month to month" {
  expect amounts(allocate(1, [stake("a", 1, [1; 6])])) == [0.17, 0.16, 0.17, 0.17, 0.16, 0.17]
}
