// What a controller says about a contract, and the ways in which that can be wrong.
import json { Json }
import time { YearMonth }
import ./allocation { Delivery, units_due }
import ./money { Money, Price, PriceChange, max_money, shown }
import ./policy { Obstacle, Pricing, Remaining, Scope, Treatment }

pub type Name = Text where not it.is_blank(), "can't be blank"
pub type StandalonePrice = Money where 0 < it <= max_money

// Whether what's left of a promise is distinct from the part that has been delivered.
pub type PromiseKind =
  | distinct_units     // Each unit stands alone, like a product or a month of service.
  | single_obligation  // The units measure progress toward one thing, like a building.

pub type UnitCount = Int where it >= 0

// `units` are delivered in `month`, and again in each later month up to `through`.
pub data Progress { month: YearMonth, through: YearMonth? = none, units: UnitCount }

pub data Promise {
  name: Name,
  kind: PromiseKind,
  standalone_price: StandalonePrice,  // The usual price of all its units together.
  deliveries: List<Progress>,         // Actual in the past, and planned in the future.
}

pub data Terms { name: Name, price: Price, promises: List<Promise> }

// A change to an existing promise. Added work that isn't distinct from it goes here.
pub data Revision {
  promise: Name,
  // These replace all that's left to deliver, so an empty list cancels the rest.
  deliveries: List<Progress>,
  // The usual price of the whole promise as revised. By default, its price per unit stays the same.
  standalone_price: StandalonePrice? = none,
}

pub data Modification {
  name: Name,        // A separate contract is given this name.
  month: YearMonth,  // It takes effect at the start of this month, or of the first open one.
  price_change: PriceChange,
  add: List<Promise> = [],  // New promises that are distinct from the existing ones.
  revise: List<Revision> = [],
  // Today's usual prices of existing promises, each as a whole and before any revision.
  standalone_prices: Map<Text, StandalonePrice> = Map(),
}

// The units that a promise really had in a month.
pub data Actual { month: YearMonth, units: UnitCount }

pub data Timetable {
  promise: Name,
  // These replace all that's left from the update's month on, so an empty list finishes it.
  deliveries: List<Progress>,
  actuals: List<Actual> = [],  // For months before the update's. The others keep their units.
}

// News of progress, which moves revenue between months, and never between promises.
pub data Update {
  name: Name,
  // It takes effect at the start of this month, or of the earliest one that it corrects. If that's
  // closed, it waits for the first open one.
  month: YearMonth,
  progress: List<Timetable>,
}

pub Terms is Json
pub Modification is Json
pub Update is Json

pub type Problem =
  | no_promises
  | repeated_promise(promise: Text)
  | unknown_promise(promise: Text)
  | needs_standalone_price(promise: Text)
  | nothing_to_deliver(promise: Text)
  | backward_months(promise: Text)
  | too_many_units(promise: Text)
  | too_much_money
  | negative_price(price: Money)
  | no_change
  | no_open_month
  | out_of_order(previous: YearMonth)
  | delivered_too_early(promise: Text, start: YearMonth)
  | too_late_to_cancel(promise: Text, dated: YearMonth)
  | no_policy_row(Scope, Pricing, Remaining)
  | impossible_booking(Treatment, Obstacle)
  | planned_too_early(promise: Text, first: YearMonth)
  | changes_distinct_units(promise: Text)
  | leaves_no_units(promise: Text)
  | revives_promise(promise: Text)
  | actuals_for_distinct_units(promise: Text)
  | repeated_actual(promise: Text, month: YearMonth)
  | actual_too_late(promise: Text, month: YearMonth, dated: YearMonth)
  | corrected_too_early(promise: Text, month: YearMonth, earliest: YearMonth)

pub Problem is Shown {
  fn text(self) -> Text {
    match self {
      :no_promises => "a contract needs at least one promise"
      :repeated_promise(name) => "the promise \"{name}\" appears twice"
      :unknown_promise(name) => "the contract has no promise \"{name}\""
      :needs_standalone_price(name) => "\"{name}\" was canceled, so it needs a standalone price"
      :nothing_to_deliver(name) => "\"{name}\" has nothing to deliver"
      :backward_months(name) => "\"{name}\" has deliveries that end before they begin"
      :too_many_units(name) => "\"{name}\" has more units than can be counted"
      :too_much_money => "a total would be above {shown(max_money)}"
      :negative_price(price) => "the modified price would be {shown(price)}"
      :no_change => "it changes neither the price nor the promises"
      :no_open_month => "every month is closed"
      :out_of_order(previous) => "it takes effect before the contract's last change, in {previous}"
      :delivered_too_early(name, start) =>
        "\"{name}\" has deliveries before {start}, when the modification takes effect"
      :too_late_to_cancel(name, dated) =>
        "it's too late to cancel \"{name}\", as its units from {dated} on are all in closed months"
      :no_policy_row(scope, pricing, remaining) =>
        "no row of the policy gives a treatment that can be carried out for scope {scope.name}, "
          + "pricing {pricing.name} and remaining {remaining.name}"
      :impossible_booking(treatment, why) =>
        "it was booked as {treatment.phrase}, but that's impossible, as {why.explanation}"
      :planned_too_early(name, first) =>
        "\"{name}\" has deliveries before {first}, the first month that they may cover"
      :changes_distinct_units(name) =>
        "changing how many distinct units of \"{name}\" are left needs a modification"
      :leaves_no_units(name) => "leaving \"{name}\" with no units at all needs a modification"
      :revives_promise(name) => "giving units to \"{name}\", which has none, needs a modification"
      :actuals_for_distinct_units(name) => "\"{name}\" has distinct units, so it can't have actuals"
      :repeated_actual(name, month) => "\"{name}\" has two actuals for {month}"
      :actual_too_late(name, month, dated) =>
        "\"{name}\" has an actual for {month}, which isn't before the update's month, {dated}"
      :corrected_too_early(name, month, earliest) =>
        "the units of \"{name}\" in {month} can't be corrected, as that's before the contract's "
          + "price was last shared, in {earliest}"
    }
  }
}

pub spec fn is_only_price(modification: Modification) -> Bool {
  modification.price_change != 0
    and modification.add.is_empty()
    and modification.revise.is_empty()
    and modification.standalone_prices.is_empty()
}

pub spec fn revision_of(revisions: [Revision], name: Str) -> Revision? {
  revisions.first_where(revision => revision.promise == name)
}

pub spec fn timetable_of(progress: [Timetable], name: Str) -> Timetable? {
  progress.first_where(timetable => timetable.promise == name)
}

pub spec fn actuals_of(progress: [Timetable], name: Str) -> [Actual] {
  timetable = timetable_of(progress, name) else return []
  timetable.actuals
}

// The units that are listed for one month.
pub spec fn units_listed(progress: [Progress], month: YearMonth) -> Int {
  progress.sum(run => if run.month <= month <= (run.through else run.month) {
    run.units
  } else {
    0
  })
}

pub spec fn units_promised(promises: [Promise], name: Str, month: YearMonth) -> Int {
  promises.sum(promise => if promise.name == name {
    units_listed(promise.deliveries, month)
  } else {
    0
  })
}

pub spec fn all_units_listed(progress: [Progress]) -> Int {
  progress.sum(run => run.units * (run.month.months_until(run.through else run.month) + 1))
}

// Lists a promise's deliveries in order, with one for each month that has any units. None may be
// before `start`. A modification and an update have different reasons for that, so the caller says
// what the problem is if one comes `too_early`.
pub fn monthly_deliveries(
  promise: Str,
  progress: [Progress],
  start: YearMonth,
  too_early: Problem,
) -> List<Delivery> {
  claim if succeeds {
    every month: YearMonth { units_due(result, month) == units_listed(progress, month) }
  }

  claim if succeeds {
    result.sum(delivery => delivery.units) == all_units_listed(progress)
  }

  claim if succeeds {
    every delivery in result { delivery.month >= start }
  }

  var units_by_month = Map<YearMonth, Int>(), all_units = 0
  for at, run in progress {
    invariant every month: YearMonth {
      (units_by_month.get(month) else 0) == units_listed(progress[..at], month)
    }

    invariant units_by_month.values().sum() == all_units_listed(progress[..at])
    invariant every month, _ in units_by_month { month >= start }

    last = run.through else run.month
    if last < run.month { fail Problem.backward_months(promise) }
    if run.units == 0 { continue }
    if run.month < start { fail too_early }
    months = run.month.through(last)
    prove months.size == run.month.months_until(last) + 1
    prove every count, month in months { run.month.months_until(month) == count }
    for done, month in months {
      invariant every other: YearMonth {
        (units_by_month.get(other) else 0)
          == units_listed(progress[..at], other)
            + if 0 <= run.month.months_until(other) < done { run.units } else { 0 }
      }

      invariant units_by_month.values().sum() == all_units_listed(progress[..at]) + run.units * done
      invariant every other, _ in units_by_month { other >= start }

      all_units = all_units.checked_add(run.units) else fail Problem.too_many_units(promise)
      units_by_month.get_or_insert(month, 0) += run.units
    }
  }

  deliveries = units_by_month.map((month, units) => Delivery { month, units })
  prove every month: YearMonth {
    units_due(deliveries, month) == (units_by_month.get(month) else 0)
  }

  prove deliveries.sum(each => each.units) == units_by_month.values().sum()
  deliveries.sorted_by(each => each.month)
}
