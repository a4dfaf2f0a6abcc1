// A contract's revenue by month. Only this module can change one, and it keeps the books' rules.
part proofs/schedule

import time { YearMonth }
import ./allocation { Line }
import ./money { Money, Price }
import ./specs/lines { total, units_in }

pub type Schedule {
  pub readonly price: Price,
  pub readonly closed_through: YearMonth?,
  pub readonly recorded: List<Line>,
  pub readonly scheduled: List<Line>,
  // A recorded line never changes. If a closed month turns out to have had more units or fewer, the
  // difference is entered here, as a delivery with no revenue.
  pub readonly late_units: List<Line>,
}
  // Revenue recorded plus revenue scheduled is the price, to the cent.
  claim total(@recorded) + total(@scheduled) == @price.units
  // What's recorded is exactly what falls in the closed months.
  claim every line in @recorded { is_closed(line.month, @closed_through) }
  claim every line in @scheduled { not is_closed(line.month, @closed_through) }
  // Only a catch-up takes revenue back.
  claim every line in @recorded { line.kind is :catch_up or line.amount >= 0 }
  claim every line in @scheduled { line.kind is :catch_up or line.amount >= 0 }
  claim every line in @late_units { is_late_entry(line, @closed_through) }

pub spec fn is_late_entry(line: Line, closed_through: YearMonth?) -> Bool {
  is_closed(line.month, closed_through) and line.kind is :delivery and line.amount == 0
}

pub fn is_closed(month: YearMonth, closed_through: YearMonth?) -> Bool {
  claim result
    == (closed_through is some(last)
      and month.year * 12 + month.month <= last.year * 12 + last.month)

  closed_through is some(last) and month <= last
}

// A month's lines, whether they're recorded or still scheduled.
pub spec fn Schedule.lines_in(self, month: YearMonth) -> [Line] {
  in_month(@recorded, month) + in_month(@scheduled, month)
}

// The lines that progress is measured by.
pub spec fn Schedule.measured(self) -> [Line] { @recorded + @late_units + @scheduled }

pub spec fn Schedule.units_of(self, promise: Str, month: YearMonth) -> Int {
  units_in(@measured(), promise, month)
}

pub spec fn in_month(lines: [Line], month: YearMonth) -> [Line] {
  lines.filter(line => line.month == month)
}

internal fn Schedule.empty(closed_through: YearMonth?) -> Schedule {
  Schedule { price: 0, closed_through, recorded: [], scheduled: [], late_units: [] }
}

// Records the revenue of every month up to and including `last`. A closed month stays closed.
internal fn Schedule.close_through(edit self, last: YearMonth) {
  claim @price == old @price and @late_units == old @late_units
  claim @closed_through
    == if is_closed(last, old @closed_through) { old @closed_through } else { last }
  claim @recorded == old @recorded + (old @scheduled).filter(line => is_closed(line.month, last))
  claim @scheduled == (old @scheduled).filter(line => not is_closed(line.month, last))
  claim every month: YearMonth { @lines_in(month) == (old self).lines_in(month) }
  claim is_permutation(old @recorded + old @scheduled, @recorded + @scheduled)

  if is_closed(last, @closed_through) { return }
  prove every month: YearMonth {
    in_month(@scheduled.filter(line => is_closed(line.month, last)), month)
        + in_month(@scheduled.filter(line => not is_closed(line.month, last)), month)
      == in_month(@scheduled, month)
  } by {
    closing_splits_no_month(@scheduled, last, month)
  }

  @recorded.append(@scheduled.filter(line => is_closed(line.month, last)))
  @scheduled = @scheduled.filter(line => not is_closed(line.month, last))
  @closed_through = last
}

// Returns this schedule with a new price, and with other lines in its open months.
internal fn Schedule.rescheduled(self, price: Price, take scheduled: List<Line>) -> Schedule {
  proved require total(@recorded) + total(scheduled) == price.units
  proved require every line in scheduled { line.kind is :catch_up or line.amount >= 0 }
  proved require every line in scheduled { not is_closed(line.month, @closed_through) }

  Schedule { ..self, price, scheduled }
}

internal fn Schedule.with_late_units(take self, entries: [Line]) -> Schedule {
  proved require every line in entries { is_late_entry(line, @closed_through) }

  @late_units.extend(entries)
  self
}

// Returns `month` if it's open, or else the first month that is.
pub fn Schedule.first_open_from(self, month: YearMonth) -> YearMonth? {
  claim if result is some(open) { open >= month and not is_closed(open, @closed_through) }
  claim every skipped: YearMonth {
    if skipped >= month and not (result is some(open) and open <= skipped) {
      is_closed(skipped, @closed_through)
    }
  }

  if @closed_through is some(last) and month <= last { last.plus_months(1) } else { month }
}

pub fn Schedule.lines(self) -> List<Line> { @recorded + @scheduled }

// These have the same revenue as `lines`, and add up to the units that each month really had.
pub fn Schedule.lines_with_late_units(self) -> List<Line> { @recorded + @late_units + @scheduled }

pub fn Schedule.recorded_revenue(self) -> Money {
  claim result.units == total(@recorded)

  @recorded.sum(line => line.amount)
}

pub fn Schedule.scheduled_revenue(self) -> Money {
  claim result.units == total(@scheduled)

  @scheduled.sum(line => line.amount)
}

pub data MonthTotal { delivered: Money = 0, catch_up: Money = 0 }

pub fn MonthTotal.revenue(self) -> Money { @delivered + @catch_up }

// Adds up the promises for each month that has a line, earliest first.
pub fn Schedule.by_month(self) -> Map<YearMonth, MonthTotal> {
  var totals = Map<YearMonth, MonthTotal>()
  for line in @lines().sorted_by(line => line.month) {
    edit month = totals.get_or_insert(line.month, MonthTotal {})
    match line.kind {
      :delivery => month.delivered += line.amount
      :catch_up => month.catch_up += line.amount
    }
  }

  totals
}
