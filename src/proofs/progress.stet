// What an update does to the positions and the lines, one promise at a time.
part of progress

// `listed` has the new position of each promise in `progress`, and no others.
spec fn are_listed(
  listed: Map<Text, Position>,
  positions: Map<Text, Position>,
  progress: [Timetable],
  start: YearMonth,
) -> Bool {
  every name: Text {
    match timetable_of(progress, name) {
      some(timetable) => positions.get(name) is some(was)
        and listed.get(name) is some(now)
        and is_replanned(now, was, timetable, start)
      none => not listed.has(name)
    }
  }
}

// Only what's left to deliver has changed, and in a way that an update may change it.
spec fn is_replanned(now: Position, was: Position, timetable: Timetable, start: YearMonth) -> Bool {
  (before, after) = (was.units_to_come(), now.units_to_come())
  now.obligation == was.obligation
    and now.past == was.past
    and after == all_units_listed(timetable.deliveries)
    and (after == before
      or (was.obligation.kind is :single_obligation
        and was.past.units + before != 0
        and was.past.units + after != 0))
    and now.remaining.all(delivery => delivery.month >= start)
    and every month: YearMonth {
      units_due(now.remaining, month) == units_listed(timetable.deliveries, month)
    }
}

// A promise's new lines earn what its planned ones did. They deliver what's listed, or else they're
// those same lines.
spec fn follows(new: [Line], planned: [Line], progress: [Timetable], name: Str) -> Bool {
  timetable = timetable_of(progress, name) else return new == planned
  total(new) == total(planned) and every month: YearMonth {
    units_in(new, name, month) == units_listed(timetable.deliveries, month)
  }
}

proof fn by_promise(lines: [Line], name: Str) {
  claim total_of(lines, name) == total(lines_of(lines, name))
  claim every month: YearMonth {
    units_in(lines, name, month) == units_in(lines_of(lines, name), name, month)
  }
}

// If each promise earns the same in both, then so do they all together.
proof fn same_total(a: [Line], b: [Line]) {
  require every name: Text { total_of(a, name) == total_of(b, name) }
  claim total(a) == total(b)
  decreases a.size + b.size

  if (a + b).first() is some(first) {
    rest_a = a.filter(line => line.promise != first.promise)
    rest_b = b.filter(line => line.promise != first.promise)
    without_promise(a, first.promise)
    without_promise(b, first.promise)
    same_total(rest_a, rest_b)
  }
}

proof fn without_promise(lines: [Line], name: Str) {
  spec rest = lines.filter(line => line.promise != name)
  claim total(lines) == total(rest) + total_of(lines, name)
  claim every other: Text {
    total_of(rest, other) == if other == name { 0 } else { total_of(lines, other) }
  }

  claim if lines.any(line => line.promise == name) { rest.size < lines.size }
}

proof fn units_to_come(lines: [Line], start: YearMonth, name: Str, month: YearMonth) {
  claim units_in(lines.filter(line => not is_past(line, start)), name, month)
    == if month < start { 0 } else { units_in(lines, name, month) }
}
