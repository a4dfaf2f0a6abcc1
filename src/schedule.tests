import ./helpers { month }
import ./positions { Obligation, positions_at }

fn sample() -> Schedule {
  Schedule.empty(none).rescheduled(95, [
    Line { month: month(13), promise: "a", kind: :delivery, units: 1, amount: 30 },
    Line { month: month(2), promise: "b", kind: :delivery, units: 1, amount: 20 },
    Line { month: month(2), promise: "c", kind: :delivery, units: 1, amount: 50 },
    Line { month: month(2), promise: "c", kind: :catch_up, units: 0, amount: -5 },
  ])
}

test "closing a month records its revenue" {
  var schedule = sample()
  schedule.close_through(month(1))
  expect (schedule.recorded_revenue(), schedule.scheduled_revenue()) == (0, 95)
  schedule.close_through(month(2))
  expect (schedule.recorded_revenue(), schedule.scheduled_revenue()) == (65, 30)
}

test "a closed month can't be reopened" {
  var schedule = sample()
  schedule.close_through(month(13))
  closed = schedule
  schedule.close_through(month(2))
  expect schedule == closed
}

test "months are totaled in order, with catch-ups apart" {
  totals = sample().by_month()
  expect totals.keys() == [month(2), month(13)]
  expect totals.values()
    == [MonthTotal { delivered: 70, catch_up: -5 }, MonthTotal { delivered: 30 }]
}

test "late units count as done, and change no line" {
  var schedule = sample()
  schedule.close_through(month(2))
  corrected = schedule.with_late_units([
    Line { month: month(2), promise: "b", kind: :delivery, units: 4, amount: 0 },
    Line { month: month(2), promise: "c", kind: :delivery, units: -1, amount: 0 },
  ])
  expect corrected.lines() == schedule.lines()

  obligations =
    ["a", "b", "c"].map(name => Obligation { name, kind: :single_obligation, standalone_price: 1 })
  positions = positions_at(month(3), obligations, corrected.lines_with_late_units())
  expect positions.map((_, each) => (each.past.units, each.past.revenue))
    == [(0, 0), (5, 20), (0, 45)]
}
