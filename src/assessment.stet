// Checks a modification against its contract, and gathers the facts that the policy asks about.
part proofs/assessment

import time { YearMonth }
import ./allocation { Line, units_due }
import ./money { Money, Price, max_money }
import ./policy { Facts, Scope }
import ./positions {
  Obligation, Position, are_promised, past_revenue, past_revenue_of, positions_at, total_value,
  units_by_promise, units_left, unstarted, what_remains,
}
import ./revisions { is_revision, reprice, revise }
import ./schedule { Schedule }
import ./specs/lines { revenue_done, revenue_to_date, units_in }
import ./specs/modifications {
  are_modified, are_true, is_begun_whole, is_late_cancellation, is_left_alone, is_part_done,
  is_unfinished, revenue_at_stake, true_remaining, value_after, value_today,
}
import ./stakes { at_stake }
import ./terms {
  Modification, Problem, Promise, Revision, StandalonePrice, is_only_price, revision_of,
  units_listed, units_promised,
}

pub data Assessment {
  price: Price,               // The modified price.
  added: List<Position>,      // The new promises.
  positions: List<Position>,  // Every promise as modified, including the new ones.
  revised: List<Text>,        // The existing promises that it changes.
  facts: Facts,
}

// What a modification's revisions come to.
data Revised {
  names: List<Text>,   // The promises that they change, and don't just restate.
  added_value: Money,  // The standalone value that they add, less what they take away.
}

pub fn assess(
  modification: Modification,
  start: YearMonth,
  obligations: [Obligation],
  schedule: Schedule,
) -> Assessment {
  proved require obligations.all_distinct(obligation => obligation.name)
  claim if succeeds {
    are_true(result.facts, modification, start, obligations, schedule)
  }

  claim if succeeds {
    modification.price_change != 0 or result.facts.scope is not :unchanged
  }

  claim if succeeds { cancels_in_time(modification, start, schedule.measured()) }
  claim if succeeds { result.price == schedule.price + modification.price_change }
  claim if succeeds {
    are_promised(result.added.map(position => position.obligation), modification.add)
      and are_modified(
        result.positions.map(position => position.obligation),
        modification,
        start,
        obligations,
        schedule,
      )
  }

  claim if succeeds {
    result.added.all_distinct(position => position.obligation.name)
      and result.positions.all_distinct(position => position.obligation.name)
  }

  claim if succeeds {
    every name: Text {
      every month: YearMonth {
        units_left(result.added, name, month) == units_promised(modification.add, name, month)
          and units_left(result.positions, name, month)
              + (if month < start { schedule.units_of(name, month) } else { 0 })
            == units_agreed(modification, start, schedule, name, month)
      }
    }
  }

  claim if succeeds {
    every obligation in obligations {
      every month: YearMonth {
        units_promised(modification.add, obligation.name, month) == 0
      }
    }
  }

  claim if succeeds {
    every name: Text {
      past_revenue_of(result.positions, name) == revenue_done(schedule.measured(), name, start)
    }
  }

  claim if succeeds {
    result.added.all(position => position.has_past_of([], start))
      and result.positions.all(position => position.has_past_of(schedule.measured(), start))
  }

  claim if succeeds {
    has_old_promises_first(result.positions, obligations, modification, start, schedule.measured())
  }

  claim if succeeds and result.facts.remaining is :nothing {
    result.positions.all(position => position.remaining.is_empty())
  }

  // Unless a promise is revised, only the additions change what's to be delivered.
  claim if succeeds and result.facts.scope is not :promises_revised {
    only_adds_units(modification, start, schedule.measured())
  }

  claim if is_only_price(modification)
      and 0 <= schedule.price.units + modification.price_change.units <= max_money.units {
    succeeds
  }

  price_change = modification.price_change
  price = schedule.price + price_change
  if price < 0 { fail Problem.negative_price(price) }

  lines = schedule.lines_with_late_units()
  var existing = positions_at(start, obligations, lines)
  apply_prices(edit existing, modification.standalone_prices)
  spec today = existing.values()
  prove today.size == obligations.size and every at, obligation in obligations {
    today[at].obligation.standalone_price.units == value_today(obligation, modification)
  }

  spec repriced = existing
  revisions = apply_revisions(edit existing, modification.revise, start)
  check_cancellations(modification, start, lines)
  proof alike_truly(existing, repriced, modification, start, obligations, lines)
  scope = scope_of(modification.add, revisions.names)
  if scope is :unchanged and price_change == 0 { fail Problem.no_change }
  added = unstarted(modification.add, start)
  if added.first_where(position => existing.has(position.obligation.name)) is some(repeated) {
    fail Problem.repeated_promise(repeated.obligation.name)
  }

  prove every obligation in obligations {
    every promise in modification.add { promise.name != obligation.name }
  }

  positions = existing.values() + added

  // Each promise has one position, which has all that's left of it.
  prove every name: Text {
    every month: YearMonth {
      units_left(existing.values(), name, month)
        == if existing.get(name) is some(position) {
          units_due(position.remaining, month)
        } else {
          0
        }
    }
  } by {
    left_by_name(existing, name, month)
  }

  prove every name: Text {
    every month: YearMonth { existing.has(name) or schedule.units_of(name, month) == 0 }
  }

  // It also has all that the promise has earned.
  prove every name: Text {
    past_revenue_of(existing.values(), name) == revenue_done(lines, name, start)
  } by {
    earned_by_name(existing, name)
  }

  prove every name: Text { past_revenue_of(added, name) == 0 }

  prove every position in existing.values() { position.has_past_of(lines, start) }
  prove every position in added { position.has_past_of(lines, start) } by {
    prove not existing.has(position.obligation.name)
    prove every line in lines { line.promise != position.obligation.name }
  }

  // What remains of the positions is what remains of the promises.
  prove every obligation in obligations {
    existing.get(obligation.name) is some(position)
      and is_position_of(position, obligation, modification, start, lines)
  }

  prove every _, position in existing {
    obligations.any(obligation => is_position_of(position, obligation, modification, start, lines))
  }

  // They're still in the contract's order, so their values add up term by term.
  spec revised = existing.values()
  prove revised.size == obligations.size and every at, obligation in obligations {
    revised[at].obligation.name == obligation.name
      and revised[at].obligation.kind == obligation.kind
      and revised[at].obligation.standalone_price.units
        == value_after(obligation, modification, start, lines)
  }

  prove total_value(today) == obligations.sum(each => value_today(each, modification))
  prove total_value(revised)
    == obligations.sum(each => value_after(each, modification, start, lines))
  prove total_value(added) == modification.add.sum(promise => promise.standalone_price.units)
  prove past_revenue(added) == 0
  prove past_revenue(positions) == revenue_to_date(lines, start)
  proof remains_truly(existing, added, modification, start, obligations, lines)
  facts = Facts {
    scope,
    price_change,
    standalone_change: revisions.added_value + standalone_value(added),
    remaining: what_remains(positions),
    unearned: price - positions.sum(position => position.past.revenue),
  }

  Assessment { price: within_limit(price), added, positions, revised: revisions.names, facts }
}

// The units of a promise in a month once it's modified. A revision replaces what was scheduled from
// `start` on, and an addition comes on top.
pub spec fn units_agreed(
  modification: Modification,
  start: YearMonth,
  schedule: Schedule,
  name: Str,
  month: YearMonth,
) -> Int {
  scheduled = schedule.units_of(name, month)
  added = units_promised(modification.add, name, month)
  revision = revision_of(modification.revise, name) else return scheduled + added
  (if month < start { scheduled } else { 0 }) + units_listed(revision.deliveries, month) + added
}

pub spec fn cancels_in_time(modification: Modification, start: YearMonth, lines: [Line]) -> Bool {
  every revision in modification.revise {
    not is_late_cancellation(revision, modification.month, start, lines)
  }
}

// Each revision lists just the units that its promise has from `start` on.
pub spec fn only_adds_units(modification: Modification, start: YearMonth, lines: [Line]) -> Bool {
  every name: Text {
    every month: YearMonth {
      if revision_of(modification.revise, name) is some(revision) {
        units_listed(revision.deliveries, month)
          == if month < start { 0 } else { units_in(lines, name, month) }
      }
    }
  }
}

fn apply_prices(edit positions: Map<Text, Position>, prices: Map<Text, StandalonePrice>) {
  claim if prices.is_empty() { succeeds }
  claim every name: Text { positions.has(name) == (old positions).has(name) }
  claim positions.keys() == (old positions).keys()
  claim if succeeds {
    every name, position in positions {
      (old positions).get(name) is some(was)
        and position.obligation.standalone_price
          == (prices.get(name) else was.obligation.standalone_price)
    }
  }

  claim every name, position in positions {
    (old positions).get(name) is some(was)
      and position.obligation.name == was.obligation.name
      and position.obligation.kind == was.obligation.kind
      and position.obligation.before_share == was.obligation.before_share
      and position.past == was.past
      and position.remaining == was.remaining
  }

  claim past_revenue(positions.values()) == past_revenue((old positions).values())

  for name, standalone_price in prices {
    invariant every other, each in positions {
      (old positions).get(other) is some(was)
        and each.obligation.standalone_price
          == if prices.get(other) is some(price) and not _rest.has(other) {
            price
          } else {
            was.obligation.standalone_price
          }
    }

    edit position = positions.get(name) else fail Problem.unknown_promise(name)
    reprice(edit position, standalone_price)
  }
}

fn apply_revisions(
  edit positions: Map<Text, Position>,
  revisions: [Revision],
  start: YearMonth,
) -> Revised {
  claim if revisions.is_empty() { succeeds }
  claim if succeeds { are_revised(positions, old positions, revisions) }
  claim positions.keys() == (old positions).keys()
  claim if succeeds {
    result.added_value.units
      == total_value(positions.values()) - total_value((old positions).values())
  }

  claim if succeeds {
    result.names.is_empty() == are_alike(positions, old positions)
  }

  claim past_revenue(positions.values()) == past_revenue((old positions).values())

  var names = Set<Text>(), before = List<Position>(), after = List<Position>()
  var changed = List<Text>()
  for at, revision in revisions {
    invariant changed.is_empty() == are_alike(positions, old positions)
    invariant are_revised(positions, old positions, revisions[..at])
    invariant positions.keys() == (old positions).keys()
    invariant total_value(after) - total_value(before)
      == total_value(positions.values()) - total_value((old positions).values())
    invariant past_revenue(positions.values()) == past_revenue((old positions).values())
    invariant every other: Text {
      names.has(other) == (revision_of(revisions[..at], other) is not none)
    }

    name = revision.promise
    if names.has(name) { fail Problem.repeated_promise(name) }
    names.add(name)
    edit position = positions.get(name) else fail Problem.unknown_promise(name)
    revised = revise(position, revision, start)
    if revised.differs_from(position) { changed.push(name) }
    before.push(position)
    position = revised
    after.push(position)
  }

  Revised { names: changed, added_value: standalone_value(after) - standalone_value(before) }
}

// A late cancellation would leave its promise as it was, so every promise would share its refund.
fn check_cancellations(modification: Modification, start: YearMonth, lines: [Line]) {
  claim succeeds == cancels_in_time(modification, start, lines)

  dated = modification.month
  if dated == start { return }
  units = units_by_promise(lines, :ahead, dated)
  open_units = units_by_promise(lines, :ahead, start)
  for revision in modification.revise {
    Revision { promise, deliveries, standalone_price } = revision
    if standalone_price is not none or deliveries.any(run => run.units > 0) { continue }
    if (units.get(promise) else 0) > 0 and (open_units.get(promise) else 0) == 0 {
      fail Problem.too_late_to_cancel(promise, dated)
    }
  }
}

fn scope_of(added: [Promise], revised: [Text]) -> Scope {
  if not revised.is_empty() { return :promises_revised }
  if added.is_empty() { :unchanged } else { :distinct_added }
}

fn standalone_value(positions: [Position]) -> Price {
  claim if positions.is_empty() { succeeds }
  claim if succeeds { result.units == total_value(positions) }

  var value: Price = 0
  for position in positions {
    value = within_limit(value + position.obligation.standalone_price)
  }

  value
}

fn within_limit(amount: Money) -> Price { Price.of(amount) else fail Problem.too_much_money }
