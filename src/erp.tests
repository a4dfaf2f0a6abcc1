// The owner's worked example: the contract "ERP", and the changes that the tests make to it. Months
// are numbers, as in helpers.tests, so 1 is 2026-01.
import ./contract { Outcome }
import ./helpers { correcting, from, month, project, series, usual_policy }
import ./history { Change, History, Step }
import ./money { Money, PriceChange }
import ./policy { Treatment }
import ./terms { Modification, Progress, Promise, Revision, Terms, Timetable, UnitCount, Update }

pub fn erp_case(changes: [Change]) -> History {
  promises = [
    series("License", 200_000, from(1, [1])),
    project("Build", 180_000, monthly_units(200, 1, 6)),
    series("Support", 120_000, monthly_units(1, 1, 12)),
  ]
  History { contract: Terms { name: "ERP", price: 450_000, promises }, changes }
}

pub fn monthly_units(units: UnitCount, first: Int, last: Int) -> List<Progress> {
  [Progress { month: month(first), through: month(last), units }]
}

// A modification that changes only the price.
pub fn repricing(name: Str, closed: Int, dated: Int, price_change: PriceChange) -> Change {
  modification = Modification { name, month: month(dated), price_change }
  Change { closed_through: month(closed), modification }
}

// An update that gives one promise these deliveries.
pub fn update(name: Str, closed: Int, dated: Int, promise: Str, deliveries: [Progress]) -> Change {
  progress = [Timetable { promise, deliveries }]
  Change { closed_through: month(closed), update: Update { name, month: month(dated), progress } }
}

pub fn edit_modification(take change: Change, step: fn(edit Modification)) -> Change {
  edit modification = change.modification else panic("it's a modification")
  step(edit modification)
  change
}

pub fn edit_update(take change: Change, step: fn(edit Update)) -> Change {
  edit update = change.update else panic("it's an update")
  step(edit update)
  change
}

pub fn adding(change: Change, promise: Promise) -> Change {
  edit_modification(change, it => it.add.push(promise))
}

pub fn revising(change: Change, promise: Str, deliveries: [Progress]) -> Change {
  edit_modification(change, it => it.revise.push(Revision { promise, deliveries }))
}

pub fn booked(change: Change, booked_as: Treatment) -> Change { Change { ..change, booked_as } }
pub fn amending(change: Change, amends: Str) -> Change { Change { ..change, amends } }

pub fn closed_through(change: Change, last: Int) -> Change {
  Change { ..change, closed_through: month(last) }
}

// The usual policy makes this a forward spread.
pub const seats = adding(
  repricing("Seats", closed: 7, dated: 8, price_change: 5000),
  series("Seats", 20_000, monthly_units(1, 8, 12)),
)

// It makes each of these a separate contract.
pub const training = adding(
  repricing("Training", closed: 1, dated: 2, price_change: 10_000),
  series("Training", 10_000, from(2, [1])),
)

pub const phase_2 = adding(
  repricing("Phase 2", closed: 7, dated: 8, price_change: 30_000),
  project("Migration", 30_000, monthly_units(100, 8, 10)),
)

// Half of Build is done by either of these, and has earned 81,000.00.
pub const cut =
  booked(repricing("Cut", closed: 2, dated: 4, price_change: -90_000), :forward_spread)

pub const extra =
  booked(repricing("Extra", closed: 3, dated: 4, price_change: 18_000), :forward_spread)

pub const rise = repricing("Rise", closed: 4, dated: 5, price_change: 1000)
pub const uplift = repricing("Uplift", closed: 6, dated: 7, price_change: 24_000)
pub const discount = repricing("Discount", closed: 9, dated: 10, price_change: -3000)
pub const credit = repricing("Credit", closed: 12, dated: 13, price_change: -0.01)

// 30,000.00 is unearned when Support and Seats are canceled.
pub fn cancel_services(price_change: PriceChange) -> Change {
  change = repricing("Cancel", closed: 9, dated: 10, price_change: price_change)
  revising(revising(change, "Support", []), "Seats", [])
}

// Cancels Build, for a refund of what it was to earn from 2026-04 on.
pub fn cancel_build(closed: Int, dated: Int) -> Change {
  revising(repricing("Cancel", closed, dated, -81_000), "Build", [])
}

pub const late_cancel = cancel_build(closed: 6, dated: 4)

pub const overrun = update("Overrun", 3, 4, "Build", monthly_units(200, 4, 9))

// The update that closes March, and lists no promise.
pub fn as_planned(dated: Int) -> Change {
  update = Update { name: "March", month: month(dated), progress: [] }
  Change { closed_through: month(3), update }
}

pub fn slip(last: Int) -> Change { update("Slip", 9, 10, "Seats", monthly_units(1, 11, last)) }

// The update "Hours", which gives Build these actuals, each as a month and its units.
pub fn hours(closed: Int, dated: Int, actuals: [(Int, UnitCount)], left: [Progress]) -> Change {
  edit_update(update("Hours", closed, dated, "Build", left), it => it = correcting(it, actuals))
}

// It's entered while April is open, and plans `units` for each of May and June.
pub fn may_hours(actuals: [(Int, UnitCount)], units: UnitCount) -> Change {
  hours(3, 5, actuals, monthly_units(units, 5, 6))
}

pub const short_april = may_hours([(4, 120)], 240)

// Lists another promise in an update, ahead of those that it has.
pub fn also_listing(change: Change, timetable: Timetable) -> Change {
  edit_update(change, it => it.progress.insert(0, timetable))
}

// What the tests read back.

pub fn last_step(changes: [Change]) -> Step {
  erp_case(changes).replay(usual_policy()).steps[changes.size - 1]
}

pub fn after_seats(last: Change) -> Outcome {
  replayed = erp_case([seats, last]).replay(usual_policy())
  replayed.steps[1].outcome() else panic("it's a modification")
}

// The month and the amount of each line that a promise has scheduled, with any catch-up first.
pub fn ahead(step: Step, promise: Str) -> List<(Int, Money)> {
  lines = step.contract().schedule.scheduled.filter(line => line.promise == promise)
  lines.map(line => (month(0).months_until(line.month), line.amount))
}

pub fn each_month(first: Int, last: Int, amount: Money) -> List<(Int, Money)> {
  List.filled_by(last - first + 1, at => (first + at, amount))
}

// Each share's standalone value and amount.
pub fn allocated(step: Step) -> List<(Money, Money)> {
  (step.outcome()?.shares else []).map(share => (share.standalone_value, share.amount))
}

// What the whole contract earns in a month, including any catch-up.
pub fn revenue_in(step: Step, number: Int) -> Money? {
  step.contract().schedule.by_month().get(month(number))?.revenue()
}
