// What an update does to the positions and the lines, one promise at a time.
part of progress

// `listed` has the new position of each promise in `progress`, and no others.
spec fn are_listed(
  listed: Map<Text, Position>,
  positions: Map<Text, Position>,
  progress: [Timetable],
  corrected: Map<Text, List<Correction>>,
  start: YearMonth,
  listed_from: YearMonth,
) -> Bool {
  every name: Text {
    match timetable_of(progress, name) {
      some(timetable) => positions.get(name) is some(was)
        and listed.get(name) is some(now)
        and is_replanned(now, was, timetable, corrected.get(name) else [], start, listed_from)
      none => not listed.has(name)
    }
  }
}

// Only the units have changed, and in a way that an update may change them.
spec fn is_replanned(
  now: Position,
  was: Position,
  timetable: Timetable,
  corrections: [Correction],
  start: YearMonth,
  listed_from: YearMonth,
) -> Bool {
  now.obligation == was.obligation
    and now.past.revenue == was.past.revenue
    and now.past.units == was.past.units + gained_before(corrections, was.obligation.name, start)
    and may_recount(
      was.obligation,
      was.past.units + was.units_to_come(),
      now.past.units + now.units_to_come(),
    )
    and now.remaining.all(delivery => delivery.month >= start)
    and begins_from(timetable, listed_from)
    and every month: YearMonth {
      units_due(now.remaining, month)
        == units_listed(timetable.deliveries, month)
          + units_corrected(was, corrections, start, listed_from, month)
    }
}

pub spec fn begins_from(timetable: Timetable, first: YearMonth) -> Bool {
  every month: YearMonth {
    month >= first or units_listed(timetable.deliveries, month) == 0
  }
}

pub spec fn may_recount(obligation: Obligation, before: Int, after: Int) -> Bool {
  after == before or (obligation.kind is :single_obligation and before != 0 and after != 0)
}

spec fn units_corrected(
  was: Position,
  corrections: [Correction],
  start: YearMonth,
  end: YearMonth,
  month: YearMonth,
) -> Int {
  name = was.obligation.name
  (if month < end and not is_corrected(corrections, name, month) {
    units_due(was.remaining, month)
  } else {
    0
  }) + if month >= start { units_now(corrections, name, month) } else { 0 }
}

// A listed promise's units in a month that's from `start` on, but before its listed deliveries.
pub spec fn units_between(
  corrections: [Correction],
  lines: [Line],
  name: Str,
  start: YearMonth,
  listed_from: YearMonth,
  month: YearMonth,
) -> Int {
  if month < start or month >= listed_from { return 0 }
  if is_corrected(corrections, name, month) { return units_now(corrections, name, month) }
  units_in(lines, name, month)
}

// A promise's new lines earn what its planned ones did. They deliver what's corrected and listed,
// or else they're those same lines.
spec fn delivers_as_updated(
  new: [Line],
  planned: [Line],
  progress: [Timetable],
  corrections: [Correction],
  lines: [Line],
  name: Str,
  start: YearMonth,
  listed_from: YearMonth,
) -> Bool {
  timetable = timetable_of(progress, name) else return new == planned
  total(new) == total(planned) and every month: YearMonth {
    units_in(new, name, month)
      == units_listed(timetable.deliveries, month)
        + units_between(corrections, lines, name, start, listed_from, month)
  }
}

// A promise's new lines prorate the rest of its share from its corrected past, and have as many
// units as an update may give.
pub spec fn is_allowed_replan(
  obligation: Obligation,
  corrections: [Correction],
  lines: [Line],
  new: [Line],
  start: YearMonth,
) -> Bool {
  name = obligation.name
  (done, gained) = (units_done(lines, name, start), gained_before(corrections, name, start))
  prorates_rest_of_share(obligation, lines, gained, new, start)
    and may_recount(
      obligation,
      done + units_ahead(lines, name, start),
      done + gained + units_ahead(new, name, start),
    )
}

proof fn own_corrections(corrections: [Correction], name: Str) {
  spec own = corrections.filter(each => each.promise == name)

  claim every month: YearMonth {
    is_corrected(own, name, month) == is_corrected(corrections, name, month)
      and units_now(own, name, month) == units_now(corrections, name, month)
      and gained_before(own, name, month) == gained_before(corrections, name, month)
  }
}

// A promise's own corrections and its position give the same units as all of them and the lines.
proof fn corrected_between(
  was: Position,
  corrections: [Correction],
  lines: [Line],
  start: YearMonth,
  end: YearMonth,
) {
  require was.is_read_from(lines, start), corrections.all(each => each.month < end)

  spec name = was.obligation.name
  spec own = corrections.filter(each => each.promise == name)

  claim every month: YearMonth {
    units_corrected(was, own, start, end, month)
      == units_between(corrections, lines, name, start, end, month)
  }
}

// A promise that has no corrections may keep the lines that were planned.
proof fn old_plan_is_allowed(
  obligation: Obligation,
  corrections: [Correction],
  lines: [Line],
  start: YearMonth,
) {
  spec name = obligation.name
  spec to_come = lines.filter(line => not is_past(line, start))

  require prorates_latest_share(obligation, lines, start)
  require corrections.filter(each => each.promise == name) == []

  claim is_allowed_replan(obligation, corrections, lines, lines_of(to_come, name), start)

  prove gained_before(corrections, name, start) == 0
  prove units_ahead(to_come, name, start) == units_ahead(lines, name, start)
  old_plan_prorates_rest(obligation, lines, start)
  only_own_lines_count(to_come, name)
}

// Between them, the `late` entries and the `new` lines give a month just the units that are listed
// or were worked.
pub proof fn units_after_update(
  progress: [Timetable],
  corrections: [Correction],
  closed: [Line],
  late: [Line],
  scheduled: [Line],
  new: [Line],
  start: YearMonth,
  listed_from: YearMonth,
  name: Str,
  month: YearMonth,
) {
  spec lines = closed + scheduled
  spec kept = scheduled.filter(line => is_past(line, start))
  spec to_come = lines.filter(line => not is_past(line, start))
  spec actuals = actuals_of(progress, name)

  require start <= listed_from, are_corrections(corrections, actuals, lines, name)
  require every line in closed { line.month < start }
  require every line in new { line.month >= start }
  require units_in(late, name, month)
    == if month < start { gained_in(corrections, name, month) } else { 0 }
  require match timetable_of(progress, name) {
    some(timetable) => begins_from(timetable, listed_from)
      and units_in(new, name, month)
        == units_listed(timetable.deliveries, month)
          + units_between(corrections, lines, name, start, listed_from, month)
    none => lines_of(new, name) == lines_of(to_come, name)
  }

  claim units_in(closed + late + (kept + new), name, month)
    == if month >= listed_from and timetable_of(progress, name) is some(timetable) {
      units_listed(timetable.deliveries, month)
    } else {
      units_worked(actuals, lines, name, month)
    }

  by_promise(new, name)
  by_promise(to_come, name)
  filter_keeps_later_units(lines, start, name, month)
  if month < start {
    prove units_in(new, name, month) == 0
    prove units_in(kept, name, month) == units_in(scheduled, name, month)
  } else {
    prove units_in(closed, name, month) == 0
    prove units_in(kept, name, month) == 0
  }
}
