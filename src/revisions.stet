// What a modification's new standalone prices and revisions do to a promise's position.
import time { YearMonth }
import ./allocation { units_due }
import ./money { Price }
import ./positions { Obligation, Position }
import ./specs/modifications { revalued }
import ./terms {
  Problem, Revision, StandalonePrice, all_units_listed, monthly_deliveries, units_listed,
}

pub fn reprice(edit position: Position, standalone_price: StandalonePrice) {
  if position.all_units() == 0 { fail Problem.nothing_to_deliver(position.obligation.name) }
  position.obligation.standalone_price = standalone_price
}

// Replaces what's left to deliver from `start` on, and revalues the promise.
pub fn revise(position: Position, revision: Revision, start: YearMonth) -> Position {
  claim if succeeds { is_revision(result, position, revision) }

  name = revision.promise
  remaining =
    monthly_deliveries(name, revision.deliveries, start, :delivered_too_early(name, start))
  all_units = position.past.units.checked_add(remaining.sum(delivery => delivery.units))
    else fail Problem.too_many_units(name)

  // A promise that's canceled before it begins is worth nothing.
  standalone_price = if all_units == 0 {
    0
  } else {
    revision.standalone_price else usual_price_of(position, all_units)
  }

  obligation = Obligation { ..position.obligation, standalone_price }
  Position { obligation, past: position.past, remaining }
}

// The standalone price of this many units, which is at least a cent.
fn usual_price_of(position: Position, units: Int) -> Price {
  spec old_units = position.past.units + position.units_to_come()
  spec old_value = position.obligation.standalone_price.units

  claim if succeeds and units >= 0 {
    old_units > 0 and result.units == max(1, (2 * old_value * units + old_units) / (2 * old_units))
  }

  if position.all_units() == 0 {
    fail Problem.needs_standalone_price(position.obligation.name)
  }

  scaled = position.obligation.standalone_price.mul_div(units, position.all_units(), :half_up)
    else fail Problem.too_much_money
  Price.of(max(scaled, 0.01)) else fail Problem.too_much_money
}

pub spec fn is_revision(position: Position, was: Position, revision: Revision) -> Bool {
  position.obligation.name == was.obligation.name
    and position.obligation.kind == was.obligation.kind
    and position.obligation.before_share == was.obligation.before_share
    and position.past == was.past
    and position.obligation.standalone_price.units == revalued(
      was.obligation.standalone_price.units,
      was.past.units,
      was.units_to_come(),
      revision,
    )
    and position.units_to_come() == all_units_listed(revision.deliveries)
    and every month: YearMonth {
      units_due(position.remaining, month) == units_listed(revision.deliveries, month)
    }
}
