// What an update and its actuals may do, in terms of the lines before and after it. Only claims use
// these. Keep them apart from the code in progress.stet and corrections.stet, which they judge.
import time { YearMonth }
import ../allocation { Line }
import ../positions { Obligation }
import ./lines { revenue_done, units_ahead, units_done, units_in }
import ../terms { Actual, Update, actuals_of }

// An update keeps the number of distinct units, and doesn't change whether a promise has any units.
pub spec fn is_only_progress(
  obligation: Obligation,
  start: YearMonth,
  before: [Line],
  after: [Line],
) -> Bool {
  name = obligation.name
  (was_left, left) = (units_ahead(before, name, start), units_ahead(after, name, start))
  match obligation.kind {
    :distinct_units => left == was_left
    :single_obligation => (units_done(after, name, start) + left == 0)
      == (units_done(before, name, start) + was_left == 0)
  }
}

// Only a single obligation has actuals, and each is for another month before the update's own.
pub spec fn are_allowed(actuals: [Actual], obligation: Obligation, dated: YearMonth) -> Bool {
  actuals.all_distinct(actual => actual.month) and every actual in actuals {
    obligation.kind is :single_obligation and actual.month < dated
  }
}

// A month has the units in its actual, or else keeps those in the lines.
pub spec fn units_worked(actuals: [Actual], lines: [Line], name: Str, month: YearMonth) -> Int {
  actual = actuals.first_where(each => each.month == month) else return units_in(lines, name, month)
  actual.units
}

pub spec fn corrects(actuals: [Actual], lines: [Line], name: Str, month: YearMonth) -> Bool {
  units_worked(actuals, lines, name, month) != units_in(lines, name, month)
}

pub spec fn corrects_before(update: Update, lines: [Line], name: Str, start: YearMonth) -> Bool {
  any month: YearMonth {
    month < start and corrects(actuals_of(update.progress, name), lines, name, month)
  }
}

// Unless the number of units left has changed, revenue to date stands. That includes any catch-up.
pub spec fn has_no_needless_catch_up(
  name: Str,
  start: YearMonth,
  before: [Line],
  after: [Line],
) -> Bool {
  units_ahead(after, name, start) != units_ahead(before, name, start)
    or revenue_done(after, name, start) == revenue_done(before, name, start)
}
