// Runs generated histories through the library and through a slow, plain model of a spreadsheet,
// which has a row for each promise and a column for each month. The model counts in cents.
import time { YearMonth }
import ./allocation { Line, Share }
import ./contract { Contract }
import ./helpers { change, from, month, project, series, signed, usual_policy }
import ./money { Money, shown }
import ./policy { Policy, Row, Treatment }
import ./terms { Actual, Modification, Problem, Promise, Revision, Timetable, UnitCount, Update }

const months = 12

type Cents = Int where 1 <= it <= 100_000
type Few = Int where 0 <= it <= 3

// Deliveries in three months in a row. The middle month always has some.
data Plan { before: Few, middle: Few, after: Few }
data Offer { is_single: Bool, value: Cents, plan: Plan }

// What an update says of one promise.
type News =
  | finished
  | planned(Plan)
  | moved(Few, Few)  // All that one of the next three months delivers goes to another.

// The units that a single obligation really had in each of the last months, latest first.
type Timesheet = List<Few?> where it.size <= 3

data Report { news: List<(Few, News, Timesheet?)>, is_month_over: Bool } where news.size <= 2
type Reports = List<Report> where it.size <= 2

data Step {
  wait: Few,         // Months since the last step.
  still_open: Few,   // How many months before it are still open.
  reports: Reports,  // Updates that come before the modification.
  overdue: Few,      // How many months earlier it's dated, if those are closed.
  raise: Cents,
  cut: Cents?,
  is_at_standalone: Bool,
  add: Offer?,
  reprice: (Few, Cents)?,  // Today's standalone price of one promise.
  revise: (Few, Plan?, Cents?)?,
  restate: Few?,        // A promise that's listed with just the deliveries that it has.
  prefers: Treatment?,  // A first row that overrides the usual ones.
  booked_as: Treatment?,
}

// A sheet's latest share covers its units from column `first` on, on top of the `standing` revenue.
data Latest { share: Int = 0, first: Int = 0, standing: Int = 0 }

// Which of a sheet's units a new share covers.
type Part = whats_left | since_its_spread | all_of_it

data Sheet {
  is_single: Bool,
  value: Int,
  units: [Int; months],
  revenue: [Int; months],
  catch_ups: [Int; months],
  latest: Latest = Latest {},
}

// The first column that's open, and those of the last change and of the last sharing of the price.
data Marks { open: Int = 0, changed: Int = 0, allocated: Int = 0 }

fn Plan.units(self) -> List<UnitCount> { [@before, @middle + 1, @after] }

fn Offer.promise(self, name: Str, start: Int) -> Promise {
  deliveries = from(start + 1, @plan.units())
  value = Money.units(@value)
  if @is_single { project(name, value, deliveries) } else { series(name, value, deliveries) }
}

fn Offer.sheet(self, start: Int) -> Sheet {
  zeros = [0; months]
  var sheet = Sheet {
    is_single: @is_single,
    value: @value,
    units: zeros,
    revenue: zeros,
    catch_ups: zeros,
  }

  for at, units in @plan.units() { sheet.units[start + at] = units }
  sheet
}

fn Sheet.earned(self, start: Int) -> Int { @revenue[..start].sum() + @catch_ups.sum() }
fn Sheet.is_open(self, start: Int) -> Bool { @units[start..].sum() > 0 }

fn Sheet.is_part_done(self, start: Int) -> Bool {
  @is_single and @is_open(start) and @units[..start].sum() > 0
}

// Its latest share leaves out some units that were done.
fn Sheet.was_spread(self) -> Bool { @units[..@latest.first].sum() > 0 }

// The first column that a new share covers, and the revenue that stands.
fn Sheet.base(self, part: Part, start: Int) -> (Int, Int) {
  match part {
    :whats_left => (start, @earned(start))
    :since_its_spread => (@latest.first, @latest.standing)
    :all_of_it => (0, 0)
  }
}

fn nearest(numerator: Int, denominator: Int) -> Int {
  (2 * numerator + denominator) / (2 * denominator)
}

// Rounds each share down, and then hands out cents one at a time to whoever is owed the most.
fn share_out(pool: Int, weights: [Int]) -> List<Int> {
  whole = weights.sum()
  if whole == 0 { return share_out(pool, weights.map(_ => 1)) }
  var shares = weights.map(weight => pool * weight / whole)
  while shares.sum() < pool {
    var best = 0
    for at in 0..shares.size {
      if pool * weights[at] - shares[at] * whole > pool * weights[best] - shares[best] * whole {
        best = at
      }
    }

    shares[best] += 1
  }

  shares
}

// Works out each sheet's part again. Returns the shares of those that took part, each named after
// its row.
fn rework(edit sheets: List<Sheet>, price: Int, start: Int, parts: [Part]) -> List<Share> {
  var pool = price, weights = List<Int>(), shares = List<Share>()
  for at, sheet in sheets {
    (first, standing) = sheet.base(parts[at], start)
    pool -= standing
    counted = sheet.units[first..].sum()
    weights.push(
      if counted == 0 { 0 } else { max(1, nearest(sheet.value * counted, sheet.units.sum())) }
    )
  }

  for at, share in share_out(pool, weights) {
    edit sheet = sheets[at]
    (first, standing) = sheet.base(parts[at], start)
    is_remeasured = parts[at] is not :whats_left
    counted = sheet.units[first..].sum()
    to_date = List.filled_by(months + 1, end => {
      if counted == 0 {
        share
      } else {
        nearest(share * sheet.units[first..max(first, end)].sum(), counted)
      }
    })

    if is_remeasured {
      sheet.catch_ups[start] += standing + to_date[start] - sheet.earned(start)
    }

    for column in start..months {
      sheet.revenue[column] = to_date[column + 1] - to_date[column]
    }

    if is_remeasured or counted > 0 {
      sheet.latest = Latest { share, first, standing }
      shares.push(Share {
        promise: "{at}",
        standalone_value: Money.units(weights[at]),
        amount: Money.units(share),
        is_remeasured,
        is_since_spread: parts[at] is :since_its_spread,
      })
    }
  }

  shares
}

// With nothing left to deliver, books just the difference, in proportion to each sheet's revenue.
fn book_difference(edit sheets: List<Sheet>, price: Int, start: Int) -> List<Share> {
  earned = sheets.map(sheet => sheet.earned(start))
  difference = price - earned.sum()
  var shares = List<Share>()
  for at, size in share_out(difference.abs(), earned) {
    part = if difference < 0 { -size } else { size }
    edit sheet = sheets[at]
    sheet.catch_ups[start] += part
    sheet.latest = Latest { share: earned[at] + part }
    for column in start..months { sheet.revenue[column] = 0 }
    shares.push(Share {
      promise: "{at}",
      standalone_value: Money.units(if sheet.units.sum() == 0 { 0 } else { sheet.value }),
      amount: Money.units(earned[at] + part),
      is_remeasured: true,
    })
  }

  shares
}

fn expect_same(contract: Contract, sheets: [Sheet], first_name: Int) {
  var revenue = List.filled(sheets.size, [0; months]), catch_ups = copy revenue
  for line in contract.schedule.lines() {
    row = (line.promise.to_int() else panic("names are numbers")) - first_name
    column = column_of(line.month)
    match line.kind {
      :delivery => revenue[row][column] += line.amount.units
      :catch_up => catch_ups[row][column] += line.amount.units
    }
  }

  expect revenue == sheets.map(sheet => sheet.revenue)
  expect catch_ups == sheets.map(sheet => sheet.catch_ups)
}

fn policy_for(step: Step) -> Policy {
  var policy = usual_policy()
  if step.prefers is some(treatment) { policy.rows.insert(0, Row { treatment }) }
  policy
}

// What it was booked as, or none if that's impossible. If it wasn't booked, the example policy's
// choice, after the step's own row. `sheets` are already modified.
fn treatment_for(
  step: Step,
  sheets: [Sheet],
  start: Int,
  price: Int,
  price_change: Int,
  is_revised: Bool,
) -> Treatment? {
  can_separate = step.add is not none and not is_revised and price_change >= 0
  can_spread =
    sheets.any(sheet => sheet.is_open(start)) and price >= sheets.sum(sheet => sheet.earned(start))
  match step.booked_as else step.prefers {
    some(:separate_contract) if can_separate => return :separate_contract
    some(:forward_spread) if can_spread => return :forward_spread
    some(:catch_up) => return :catch_up
    else => {}
  }

  if step.booked_as is not none { return none }
  if can_separate
      and step.add is some(offer)
      and 95 * offer.value <= 100 * price_change <= 105 * offer.value {
    return :separate_contract
  }

  if can_spread and not sheets.any(sheet => sheet.is_part_done(start)) {
    :forward_spread
  } else {
    :catch_up
  }
}

// A catch-up lets as much revenue stand as the price covers.
fn parts_for(treatment: Treatment, sheets: [Sheet], start: Int, price: Int) -> List<Part> {
  if treatment is :forward_spread { return sheets.map(_ => Part.whats_left) }
  if sheets.any(sheet => sheet.is_part_done(start)) {
    for spreads_stand in [true, false] {
      parts = sheets.map(sheet => {
        if not sheet.is_part_done(start) { return Part.whats_left }
        if spreads_stand and sheet.was_spread() { Part.since_its_spread } else { Part.all_of_it }
      })

      standing = List.filled_by(sheets.size, at => sheets[at].base(parts[at], start).1)
      if price >= standing.sum() { return parts }
    }
  }

  sheets.map(_ => Part.all_of_it)
}

// Adds the step's prices and changes of scope to both the modification and the sheets. Returns the
// problem, if one of them needs the units of a promise that has none.
fn change_scope(
  step: Step,
  start: Int,
  edit modification: Modification,
  edit sheets: List<Sheet>,
) -> Problem? {
  var problem: Problem? = none
  if step.reprice is some((which, value)) {
    row = which % sheets.size
    modification.standalone_prices["{row}"] = Money.units(value)
    sheets[row].value = value
    if sheets[row].units.sum() == 0 { problem = :nothing_to_deliver("{row}") }
  }

  if step.revise is some((which, plan, value)) {
    row = which % sheets.size
    units = plan.map(it => it.units()) else []
    deliveries = from(start + 1, units)
    modification.revise.push(Revision {
      promise: "{row}",
      deliveries,
      standalone_price: value.map(cents => Money.units(cents)),
    })

    edit sheet = sheets[row]
    old_units = sheet.units.sum()

    // Canceling gives up what hasn't been earned of the share.
    if plan is none {
      sheet.latest.share = sheet.earned(start) - sheet.latest.standing
    }

    for column in start..months { sheet.units[column] = units.get(column - start) else 0 }
    if value is some(cents) {
      sheet.value = cents
    } else if old_units > 0 {
      sheet.value = max(1, nearest(sheet.value * sheet.units.sum(), old_units))
    } else if plan is not none and problem is none {
      problem = :needs_standalone_price("{row}")
    }
  }

  if step.restate is some(which) {
    row = which % sheets.size
    if not modification.revise.any(revision => revision.promise == "{row}") {
      units = sheets[row].units[start..].map(count => UnitCount(count))
      modification.revise.push(Revision { promise: "{row}", deliveries: from(start + 1, units) })
    }
  }

  if step.add is some(offer) {
    modification.add.push(offer.promise("{sheets.size}", start))
    sheets.push(offer.sheet(start))
  }

  problem
}

// The first promise that's canceled, with no price, when its units from the modification's own
// month on are all in the columns before `open`.
fn canceled_too_late(modification: Modification, sheets: [Sheet], open: Int) -> Text? {
  for revision in modification.revise {
    if revision.standalone_price is not none or revision.deliveries.any(run => run.units > 0) {
      continue
    }

    units = sheets[revision.promise.to_int() else panic("names are numbers")].units
    dated = max(0, column_of(modification.month))
    if units[dated..].sum() > 0 and units[open..].sum() == 0 { return Text(revision.promise) }
  }

  none
}

// Whether an existing promise has other units than before, or another value than today's price.
fn has_revision(modification: Modification, sheets: [Sheet], modified: [Sheet]) -> Bool {
  for row, was in sheets {
    today = modification.standalone_prices.get("{row}")?.units else was.value
    if modified[row].units != was.units { return true }
    if was.units.sum() > 0 and modified[row].value != today { return true }
  }

  false
}

// The units of each month from `start` on.
fn News.units(self, sheet: Sheet, start: Int) -> List<UnitCount> {
  match self {
    :finished => []
    :planned(plan) => plan.units()
    :moved(source, target) => {
      var units = sheet.units[start..].map(count => UnitCount(count))
      count = replace(edit units[source % 3], 0)
      units[target % 3] += count
      units
    }
  }
}

fn column_of(when: YearMonth) -> Int { month(1).months_until(when) }

fn actuals_before(dated: Int, timesheet: [Few?]) -> List<Actual> {
  var actuals = List<Actual>()
  for back, entry in timesheet.first_items(dated) {
    if entry is some(units) { actuals.push(Actual { month: month(dated - back), units }) }
  }

  actuals
}

// Gives every month these units, and earns the latest share afresh from `start` on. Returns the
// problem, if that needs a modification.
fn Sheet.replan(edit self, name: Str, start: Int, units: [Int; months]) -> Problem? {
  had_units = @units.sum() > 0
  if not @is_single and units.sum() != @units.sum() { return :changes_distinct_units(name) }

  @units = units
  if had_units and @units.sum() == 0 { return :leaves_no_units(name) }
  if not had_units and @units.sum() > 0 { return :revives_promise(name) }

  Latest { share, first, standing } = @latest
  counted = @units[first..].sum()
  to_date = List.filled_by(months + 1, end => {
    if counted == 0 {
      share
    } else {
      nearest(share * @units[first..max(first, end)].sum(), counted)
    }
  })

  @catch_ups[start] += standing + to_date[start] - @earned(start)
  for column in start..months { @revenue[column] = to_date[column + 1] - to_date[column] }
  none
}

fn lines_of(contract: Contract, row: Int) -> List<Line> {
  contract.schedule.lines().filter(line => line.promise == "{row}")
}

// The three rules about updates, which are checked without the model's amounts.
fn expect_harmless(update: Update, before: Contract, after: Contract) {
  expect after.obligations == before.obligations
  expect after.schedule.recorded == before.schedule.recorded
  for row in 0..before.obligations.size {
    (was, now) = (lines_of(before, row), lines_of(after, row))
    expect now.sum(line => line.amount) == was.sum(line => line.amount)
    if not update.progress.any(timetable => timetable.promise == "{row}") { expect now == was }
    late_units = after.schedule.late_units[before.schedule.late_units.size..]
    is_past_corrected = late_units.any(line => line.promise == "{row}")
    if now.sum(line => line.units) == was.sum(line => line.units) and not is_past_corrected {
      expect now.filter(line => line.kind is :catch_up)
        == was.filter(line => line.kind is :catch_up)
    }
  }
}

// A promise's catch-up is in its last reason, and in no other. One of 0.00 gets no reason of its
// own.
fn expect_explained(reasons: [Text], row: Int, catch_up: Int) {
  own = reasons.filter(reason => reason.contains("\"{row}\""))
  if catch_up == 0 {
    expect not own.any(reason => reason.starts_with("The catch-up"))
    return
  }

  expect own.count(reason => reason.contains("catch-up")) == 1
  expect own[own.size - 1].ends_with(" is {shown(Money.units(catch_up))}.")
}

// Makes an update in both the contract and the sheets, unless it's refused.
fn record(
  report: Report,
  dated: Int,
  edit contract: Contract,
  edit sheets: List<Sheet>,
  edit marks: Marks,
) {
  var update = Update { name: "update", month: month(dated + 1), progress: [] }
  var listed = Map<Int, [Int; months]>(), corrected = List<(Int, Int)>()
  for (which, news, timesheet) in report.news {
    row = which % sheets.size
    if listed.has(row) { continue }
    planned = news.units(sheets[row], dated)
    actuals = actuals_before(dated, if sheets[row].is_single { timesheet else [] } else { [] })
    update.progress.push(Timetable {
      promise: "{row}",
      deliveries: from(dated + 1, planned),
      actuals,
    })

    var units = sheets[row].units
    for column in dated..months { units[column] = planned.get(column - dated) else 0 }
    for actual in actuals { units[column_of(actual.month)] = actual.units }
    for column in reverse 0..dated {
      if units[column] != sheets[row].units[column] { corrected.push((row, column)) }
    }

    listed[row] = units
  }

  start = max(marks.open, corrected.map(cell => cell.1).min() else dated)
  var problem: Problem? = none, replanned = sheets
  if corrected.filter(cell => cell.1 < marks.allocated).min_by(cell => cell.0)
      is some((row, column)) {
    problem = :corrected_too_early("{row}", month(column + 1), month(marks.allocated + 1))
  } else if start < marks.changed {
    problem = :out_of_order(month(marks.changed + 1))
  }

  for row, units in listed {
    if problem is none { problem = replanned[row].replan("{row}", start, units) }
  }

  updated = contract.update(update) catch actual {
    expect actual == problem
    return
  }

  expect problem is none
  expect updated.month == month(start + 1)
  if corrected.is_empty() {
    progress = update.progress.map(timetable => Timetable { ..timetable, actuals: [] })
    expect updated == contract.update(Update { ..update, progress })
  }

  expect_harmless(update, contract, updated.contract)
  expect_same(updated.contract, replanned, 0)
  expect updated.catch_up.units
    == replanned.sum(sheet => sheet.catch_ups.sum()) - sheets.sum(sheet => sheet.catch_ups.sum())
  for row, sheet in sheets {
    expect_explained(updated.reasons, row, replanned[row].catch_ups.sum() - sheet.catch_ups.sum())
  }

  contract = updated.contract
  sheets = replanned
  marks.changed = start
}

fn expect_same_history(first_price: Cents, offers: [Offer], steps: [Step]) {
  var price: Int = first_price, start = 0, sheets = offers.map(offer => offer.sheet(0))
  var contract =
    signed(Money.units(price), List.filled_by(offers.size, at => offers[at].promise("{at}", 0)))
  _ = rework(edit sheets, price, 0, sheets.map(_ => Part.whats_left))
  expect_same(contract, sheets, 0)

  var marks = Marks {}
  for step in steps {
    start = min(start + step.wait, months - 3)
    contract.close_through(month(start - step.still_open))
    marks.open = max(marks.open, start - step.still_open)
    for report in step.reports {
      record(report, start, edit contract, edit sheets, edit marks)
      if report.is_month_over { start = min(start + 1, months - 3) }
    }

    price_change = if step.is_at_standalone and step.add is some(offer) {
      offer.value
    } else {
      step.raise - (step.cut else 0)
    }

    dated = if start > 0 and start == marks.open { start - step.overdue } else { start }
    var modification = change(dated + 1, Money.units(price_change)), modified = sheets
    problem = change_scope(step, start, edit modification, edit modified)
    policy = policy_for(step)
    if price + price_change < 0 {
      expect contract.modify(modification, policy, step.booked_as) fails :negative_price(_)
      continue
    }

    if problem is some(expected) {
      _ = contract.modify(modification, policy, step.booked_as) catch actual {
        expect actual == expected
        continue
      }

      panic("it should have been refused, as {expected}")
    }

    if canceled_too_late(modification, sheets, marks.open) is some(name) {
      expect contract.modify(modification, policy, step.booked_as) fails :too_late_to_cancel(
        name, modification.month,
      )
      continue
    }

    is_revised = has_revision(modification, sheets, modified)
    if price_change == 0 and step.add is none and not is_revised {
      expect contract.modify(modification, policy, step.booked_as) fails :no_change
      continue
    }

    possible = treatment_for(step, modified, start, price + price_change, price_change, is_revised)
    treatment = possible else {
      expect contract.modify(modification, policy, step.booked_as) fails :impossible_booking(_, _)
      continue
    }

    outcome = contract.modify(modification, policy, step.booked_as)
    expect (outcome.facts.scope is :promises_revised) == is_revised
    expect outcome.treatment == treatment
    caught_up = sheets.sum(sheet => sheet.catch_ups.sum())
    if outcome.separate is some(separate) {
      var alone = copy modified[sheets.size..]
      shares = rework(edit alone, price_change, start, [:whats_left])
      expect outcome.shares == [Share { ..shares[0], promise: "{sheets.size}" }]
      expect_same(separate, alone, sheets.size)
    } else {
      price += price_change
      sheets = modified
      marks = Marks { ..marks, changed: start, allocated: start }
      is_over = not sheets.any(sheet => sheet.is_open(start))
      if is_over and sheets.any(sheet => sheet.earned(start) != 0) {
        expect outcome.shares == book_difference(edit sheets, price, start)
      } else {
        parts = parts_for(treatment, sheets, start, price)
        expect outcome.shares == rework(edit sheets, price, start, parts)
      }
    }

    contract = outcome.contract
    expect_same(contract, sheets, 0)
    expect outcome.catch_up.units == sheets.sum(sheet => sheet.catch_ups.sum()) - caught_up
  }
}

test "a history of modifications and updates matches the spreadsheet" (
  first_price: Cents,
  first: Offer,
  more: List<Offer>,
  steps: List<Step>,
) {
  expect_same_history(first_price, [first] + more, steps)
}

// Those histories seldom correct a closed month. In these, most steps begin by doing so.
test "a history of late timesheets matches the spreadsheet" (
  price: Cents,
  first: Offer,
  second: Offer,
  rounds: [(Step, Few, Few, News); 4],
) {
  steps = rounds.map(((step, which, units, news)) => {
    late = Report { news: [(which, news, [units])], is_month_over: false }
    reports = [late] + step.reports.first_items(1)
    Step { ..step, wait: 1 + step.wait % 2, still_open: step.still_open / 3, reports }
  })

  expect_same_history(price, [Offer { ..first, is_single: true }, second], steps)
}

// They also seldom catch up on work that was spread forward. These begin with such a spread.
test "a history that spreads part-done work forward matches the spreadsheet" (
  price: Cents,
  first: Offer,
  second: Offer,
  rounds: [Step; 4],
) {
  var steps = rounds.map(step => Step { ..step, wait: step.wait % 2 })
  steps[0] = Step { ..steps[0], wait: 1, reports: [], booked_as: :forward_spread }
  steps[1].booked_as = :catch_up
  begun = Offer { ..first, is_single: true, plan: Plan { ..first.plan, before: 1 } }
  expect_same_history(price, [begun, second], steps)
}
