// Lemmas about the sums in specs/lines.stet.
import time { YearMonth }
import ../allocation { Line }
import ../positions { is_past }
import ../schedule { in_month }
import ../specs/lines { catch_ups, lines_of, revenue_done, total, total_of, units_in }

pub proof fn append_own_lines(earlier: [Line], new: [Line], name: Str) {
  require every line in new { line.promise == name }
  claim every other: Text {
    lines_of(earlier + new, other)
      == if other == name { lines_of(earlier, other) + new } else { lines_of(earlier, other) }
  }
}

pub proof fn own_lines_give_its_sums(lines: [Line], name: Str) {
  claim total_of(lines, name) == total(lines_of(lines, name))
  claim every month: YearMonth {
    units_in(lines, name, month) == units_in(lines_of(lines, name), name, month)
  }
}

// If each promise earns the same in both, then so do they all together.
pub proof fn same_total(a: [Line], b: [Line]) {
  require every name: Text { total_of(a, name) == total_of(b, name) }
  claim total(a) == total(b)
  decreases a.size + b.size

  if (a + b).first() is some(first) {
    rest_a = a.filter(line => line.promise != first.promise)
    rest_b = b.filter(line => line.promise != first.promise)
    without_promise(a, first.promise)
    without_promise(b, first.promise)
    same_total(rest_a, rest_b)
  }
}

proof fn without_promise(lines: [Line], name: Str) {
  spec rest = lines.filter(line => line.promise != name)
  claim total(lines) == total(rest) + total_of(lines, name)
  claim every other: Text {
    total_of(rest, other) == if other == name { 0 } else { total_of(lines, other) }
  }

  claim if lines.any(line => line.promise == name) { rest.size < lines.size }
}

pub proof fn filter_keeps_later_units(
  lines: [Line],
  start: YearMonth,
  name: Str,
  month: YearMonth,
) {
  claim units_in(lines.filter(line => not is_past(line, start)), name, month)
    == if month < start { 0 } else { units_in(lines, name, month) }
}

pub proof fn earlier_lines_stand(scheduled: [Line], start: YearMonth, new: [Line]) {
  require every line in new { line.month >= start }

  spec kept = scheduled.filter(line => is_past(line, start))

  claim catch_ups(kept + new) == catch_ups(scheduled) + catch_ups(new)
  claim every month: YearMonth {
    if month < start { in_month(kept + new, month) == in_month(scheduled, month) }
  }
}

// An update keeps the lines that are past, and replaces those that are to come.
pub proof fn past_or_to_come(recorded: [Line], scheduled: [Line], start: YearMonth) {
  require every line in recorded { line.month < start }

  spec past = scheduled.filter(line => is_past(line, start))
  spec to_come = scheduled.filter(line => not is_past(line, start))

  claim (recorded + scheduled).filter(line => not is_past(line, start)) == to_come
  claim total(past) + total(to_come) == total(scheduled)
  claim every promise: Text {
    total_of(past, promise) + total_of(to_come, promise) == total_of(scheduled, promise)
  }

  claim every promise: Text {
    is_permutation(
      lines_of(past, promise) + lines_of(to_come, promise),
      lines_of(scheduled, promise),
    )
  }

  claim every promise: Text {
    every month: YearMonth {
      if month >= start {
        units_in(recorded, promise, month) == 0 and units_in(past, promise, month) == 0
      }
    }
  }
}

pub proof fn earns_nothing(late: [Line]) {
  require every line in late { line.amount == 0 }
  claim every name: Text { total_of(late, name) == 0 }
  claim every name: Text {
    every month: YearMonth { revenue_done(late, name, month) == 0 }
  }
}
