// Short ways to write test data.
import json
import time { YearMonth }
import ./allocation { Line }
import ./contract { Contract }
import ./money { Money, Price, PriceChange }
import ./policy { Policy, Row, Treatment }
import ./terms {
  Actual, Modification, Progress, Promise, Revision, StandalonePrice, Terms, Timetable, UnitCount,
  Update,
}

pub const usual_policy_json: [u8] = embed "../examples/policy.json"

pub fn usual_policy() -> Policy { json.decode_strict<Policy>(usual_policy_json) }

// Month 1 is January 2026.
pub fn month(number: Int) -> YearMonth {
  YearMonth { year: 2026, month: 1 }.plus_months(number - 1) else panic("it's a real month")
}

// The units of each month in turn, starting with month `first`.
pub fn from(first: Int, units: [UnitCount]) -> List<Progress> {
  List.filled_by(units.size, at => Progress { month: month(first + at), units: units[at] })
}

pub fn series(name: Str, standalone_price: StandalonePrice, deliveries: [Progress]) -> Promise {
  Promise { name, kind: :distinct_units, standalone_price, deliveries }
}

pub fn project(name: Str, standalone_price: StandalonePrice, deliveries: [Progress]) -> Promise {
  Promise { name, kind: :single_obligation, standalone_price, deliveries }
}

pub fn signed(price: Price, promises: [Promise]) -> Contract {
  Contract.new(Terms { name: "original", price, promises })
}

// The revenue of each month that has a line, including catch-ups.
pub fn monthly(contract: Contract) -> List<Money> {
  contract.schedule.by_month().map((_, total) => total.revenue())
}

// A modification that takes effect in month `first`, and so far changes only the price.
pub fn change(first: Int, price_change: PriceChange) -> Modification {
  Modification { name: "change", month: month(first), price_change }
}

// An update in month `first`, which gives one promise these units in each month from then on.
pub fn update_of(promise: Str, first: Int, units: [UnitCount]) -> Update {
  progress = [Timetable { promise, deliveries: from(first, units) }]
  Update { name: "update", month: month(first), progress }
}

// Gives the update's first promise these actuals, each as a month and its units.
pub fn correcting(take update: Update, actuals: [(Int, UnitCount)]) -> Update {
  update.progress[0].actuals =
    actuals.map(((number, units)) => Actual { month: month(number), units })
  update
}

pub fn always_treat_as(treatment: Treatment) -> Policy { Policy { rows: [Row { treatment }] } }

pub fn closed(take contract: Contract, last: Int) -> Contract {
  contract.close_through(month(last))
  contract
}

// ASC 606's example 5: 120 products at 100 each, of which 60 have been delivered.
pub fn products() -> Contract {
  closed(signed(12_000, [series("products", 12_000, from(1, [30; 4]))]), 2)
}

pub fn thirty_more(price_change: PriceChange) -> Modification {
  Modification { ..change(3, price_change), add: [series("more", 2850, from(5, [30]))] }
}

// A build that's 60% done, and support that's half delivered.
pub fn build_and_support() -> Contract {
  promises = [
    project("build", 1000, from(1, [30, 30, 40])),
    series("support", 400, from(1, [1; 4])),
  ]
  closed(signed(1400, promises), 2)
}

pub fn revising_one(first: Int, price_change: PriceChange, revision: Revision) -> Modification {
  Modification { ..change(first, price_change), revise: [revision] }
}

pub fn canceling(name: Str, first: Int) -> Modification {
  Modification { ..change(first, 0), revise: [Revision { promise: name, deliveries: [] }] }
}

pub fn catch_up_line(number: Int, promise: Str, amount: Money) -> Line {
  Line { month: month(number), promise, kind: :catch_up, units: 0, amount }
}

pub fn revenue_of(lines: [Line], promise: Str) -> Money {
  lines.filter(line => line.promise == promise).sum(line => line.amount)
}
