// What the policy's facts and the modified promises are, in terms of a modification and the
// schedule before it. Only claims use these. Keep them apart from the code in assessment.stet,
// revisions.stet and stakes.stet, which they judge.
import time { YearMonth }
import ../allocation { Line }
import ../policy { Facts, Remaining, Scope }
import ../positions { Obligation, are_promised }
import ../schedule { Schedule }
import ./lines { revenue_done, revenue_to_date, units_ahead, units_done, units_in }
import ../terms { Modification, Revision, all_units_listed, revision_of, units_listed }

// These are the facts of a modification that takes effect in `start`.
pub spec fn are_true(
  facts: Facts,
  modification: Modification,
  start: YearMonth,
  obligations: [Obligation],
  schedule: Schedule,
) -> Bool {
  lines = schedule.measured()
  price = schedule.price.units + modification.price_change.units
  facts.scope == true_scope(modification, start, obligations, lines)
    and facts.price_change == modification.price_change
    and facts.standalone_change.units
      == true_standalone_change(modification, start, obligations, lines)
    and facts.remaining == true_remaining(modification, start, obligations, lines)
    and facts.unearned.units == price - revenue_to_date(lines, start)
}

// `after` has each of the old promises, at its value once it's modified, and then the new ones.
pub spec fn are_modified(
  after: [Obligation],
  modification: Modification,
  start: YearMonth,
  obligations: [Obligation],
  schedule: Schedule,
) -> Bool {
  lines = schedule.measured()
  after.size >= obligations.size
    and are_promised(after[obligations.size..], modification.add)
    and every at, was in obligations {
      after[at].name == was.name
        and after[at].kind == was.kind
        and after[at].standalone_price.units == value_after(was, modification, start, lines)
    }
}

pub spec fn true_scope(
  modification: Modification,
  start: YearMonth,
  obligations: [Obligation],
  lines: [Line],
) -> Scope {
  is_rest_same = obligations.all(each => is_left_alone(each, modification, start, lines))
  match (modification.add.size, is_rest_same) {
    (0, true) => :unchanged
    (_, true) => :distinct_added
    else => :promises_revised
  }
}

// An existing promise keeps its value and each month's units, whether or not a revision lists it.
pub spec fn is_left_alone(
  obligation: Obligation,
  modification: Modification,
  start: YearMonth,
  lines: [Line],
) -> Bool {
  revision = revision_of(modification.revise, obligation.name) else return true
  value_after(obligation, modification, start, lines) == value_today(obligation, modification)
    and every month: YearMonth {
      units_listed(revision.deliveries, month)
        == if month < start { 0 } else { units_in(lines, obligation.name, month) }
    }
}

// It cancels a promise that has units from the month when it's `dated`, but by `start` there are
// none to take away. With no price either, the promise would stay just as it was.
pub spec fn is_late_cancellation(
  revision: Revision,
  dated: YearMonth,
  start: YearMonth,
  lines: [Line],
) -> Bool {
  revision.deliveries.all(run => run.units == 0)
    and revision.standalone_price is none
    and units_ahead(lines, revision.promise, dated) > 0
    and units_ahead(lines, revision.promise, start) == 0
}

// Today's prices apply to both sides, so they aren't a change in value by themselves.
pub spec fn true_standalone_change(
  modification: Modification,
  start: YearMonth,
  obligations: [Obligation],
  lines: [Line],
) -> Int {
  modification.add.sum(promise => promise.standalone_price.units) + obligations.sum(
    each => value_after(each, modification, start, lines) - value_today(each, modification)
  )
}

pub spec fn value_today(obligation: Obligation, modification: Modification) -> Int {
  price = modification.standalone_prices.get(obligation.name)
    else return obligation.standalone_price.units
  price.units
}

pub spec fn value_after(
  obligation: Obligation,
  modification: Modification,
  start: YearMonth,
  lines: [Line],
) -> Int {
  name = obligation.name
  value = value_today(obligation, modification)
  revision = revision_of(modification.revise, name) else return value
  revalued(value, units_done(lines, name, start), units_ahead(lines, name, start), revision)
}

// A promise with no units is worth nothing. Otherwise it has the revision's price, or else keeps
// its price per unit, to the nearest cent and at least a cent.
pub spec fn revalued(value: Int, done: Int, ahead: Int, revision: Revision) -> Int {
  old_units = done + ahead
  units = done + all_units_listed(revision.deliveries)
  if units == 0 { return 0 }
  if revision.standalone_price is some(price) { return price.units }
  if old_units <= 0 { return 0 }  // Such a revision is refused.
  max(1, (2 * value * units + old_units) / (2 * old_units))
}

pub spec fn true_remaining(
  modification: Modification,
  start: YearMonth,
  obligations: [Obligation],
  lines: [Line],
) -> Remaining {
  has_part_done = obligations.any(
    each => is_unfinished(each.name, modification, start, lines)
      and is_begun_whole(each, start, lines)
  )
  has_distinct = modification.add.size > 0
    or obligations.any(
      each => is_unfinished(each.name, modification, start, lines)
        and not is_begun_whole(each, start, lines)
    )
  match (has_distinct, has_part_done) {
    (false, false) => :nothing
    (true, false) => :distinct
    (false, true) => :part_done
    (true, true) => :mixed
  }
}

// An existing promise has something left to deliver once it's modified.
pub spec fn is_unfinished(
  name: Str,
  modification: Modification,
  start: YearMonth,
  lines: [Line],
) -> Bool {
  revision = revision_of(modification.revise, name) else return units_ahead(lines, name, start) > 0
  all_units_listed(revision.deliveries) > 0
}

// It's a single obligation, and some of it has been delivered.
pub spec fn is_begun_whole(obligation: Obligation, start: YearMonth, lines: [Line]) -> Bool {
  obligation.kind is :single_obligation and units_done(lines, obligation.name, start) > 0
}

pub spec fn is_part_done(
  obligation: Obligation,
  modification: Modification,
  start: YearMonth,
  lines: [Line],
) -> Bool {
  is_unfinished(obligation.name, modification, start, lines)
    and is_begun_whole(obligation, start, lines)
}

// The revenue to date that a catch-up of part-done work remeasures, if forward spreads stand.
pub spec fn revenue_at_stake(
  obligation: Obligation,
  modification: Modification,
  start: YearMonth,
  lines: [Line],
) -> Int {
  if not is_part_done(obligation, modification, start, lines) { return 0 }
  spread = obligation.before_share
  revenue_done(lines, obligation.name, start)
    - if spread.units > 0 { spread.revenue.units } else { 0 }
}
