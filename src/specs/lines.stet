// Sums over a schedule's lines. Only claims use these. Keep them apart from the code that they
// judge.
import time { YearMonth }
import ../allocation { Line }

pub spec fn total(lines: [Line]) -> Int { lines.sum(line => line.amount.units) }

pub spec fn catch_ups(lines: [Line]) -> [Line] { lines.filter(line => line.kind is :catch_up) }

pub spec fn lines_of(lines: [Line], promise: Str) -> [Line] {
  lines.filter(line => line.promise == promise)
}

pub spec fn total_of(lines: [Line], promise: Str) -> Int {
  lines.sum(line => if line.promise == promise { line.amount.units } else { 0 })
}

// The units of a promise that these lines deliver in a month.
pub spec fn units_in(lines: [Line], promise: Str, month: YearMonth) -> Int {
  lines.sum(line => if line.kind is :delivery and line.promise == promise and line.month == month {
    line.units
  } else {
    0
  })
}

// A Contract claims that no catch-up is later than its last change, so none is after `start`.
pub spec fn is_ahead(line: Line, start: YearMonth) -> Bool {
  line.kind is :delivery and line.month >= start
}

pub spec fn units_ahead(lines: [Line], name: Str, start: YearMonth) -> Int {
  lines.sum(line => if line.promise == name and is_ahead(line, start) { line.units } else { 0 })
}

pub spec fn units_done(lines: [Line], name: Str, start: YearMonth) -> Int {
  lines.sum(line => if line.promise == name and not is_ahead(line, start) { line.units } else { 0 })
}

pub spec fn revenue_done(lines: [Line], name: Str, start: YearMonth) -> Int {
  lines.sum(line => if line.promise == name and not is_ahead(line, start) {
    line.amount.units
  } else {
    0
  })
}

pub spec fn revenue_to_date(lines: [Line], start: YearMonth) -> Int {
  lines.sum(line => if is_ahead(line, start) { 0 } else { line.amount.units })
}
