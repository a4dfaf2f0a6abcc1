// What an update does to the positions and the lines, one promise at a time.
part of progress

pub spec fn ResolvedUpdate.is_consistent(self) -> Bool {
  @start <= @listed_from and every each in @corrections {
    each.month < @listed_from and timetable_of(@progress, each.promise) is not none
  }
}

spec fn ResolvedUpdate.corrections_of(self, name: Str) -> [Correction] {
  @corrections.filter(each => each.promise == name)
}

// The lines that it replaces.
pub spec fn ResolvedUpdate.to_come(self, lines: [Line]) -> [Line] {
  lines.filter(line => not is_past(line, @start))
}

pub spec fn Replanned.reports_its_catch_ups(self) -> Bool {
  @replans.sum(each => each.catch_up.units) == total(catch_ups(@lines))
}

// The `new` lines may replace those of `lines` that are to come.
pub spec fn carries_out(
  new: [Line],
  update: ResolvedUpdate,
  obligations: [Obligation],
  lines: [Line],
) -> Bool {
  to_come = update.to_come(lines)
  total(new) == total(to_come)
    and new.all(line => is_sound(line, update.start))
    and obligations.all(each => is_allowed_replan(new, update, each, lines))
    and every name: Text {
      total_of(new, name) == total_of(to_come, name) and match timetable_of(update.progress, name) {
        some(timetable) => obligations.any(each => each.name == name)
          and delivers_as_updated(new, update, timetable, lines)
        none => lines_of(new, name) == lines_of(to_come, name)
      }
    }
}

// The same, for one promise's own lines.
spec fn is_new_plan(
  new: [Line],
  update: ResolvedUpdate,
  obligation: Obligation,
  lines: [Line],
) -> Bool {
  planned = lines_of(update.to_come(lines), obligation.name)
  is_allowed_replan(new, update, obligation, lines)
    and total(new) == total(planned)
    and match timetable_of(update.progress, obligation.name) {
      some(timetable) => delivers_as_updated(new, update, timetable, lines)
      none => new == planned
    }
}

// A listed promise's new lines deliver what's corrected, and then what's listed.
pub spec fn delivers_as_updated(
  new: [Line],
  update: ResolvedUpdate,
  timetable: Timetable,
  lines: [Line],
) -> Bool {
  begins_from(timetable, update.listed_from) and every month: YearMonth {
    units_in(new, timetable.promise, month)
      == units_listed(timetable.deliveries, month)
        + units_between(update, lines, timetable.promise, month)
  }
}

pub spec fn begins_from(timetable: Timetable, first: YearMonth) -> Bool {
  every month: YearMonth {
    month >= first or units_listed(timetable.deliveries, month) == 0
  }
}

// A listed promise's units in a month from the update's start on, but before its listed deliveries.
pub spec fn units_between(
  update: ResolvedUpdate,
  lines: [Line],
  name: Str,
  month: YearMonth,
) -> Int {
  if month < update.start or month >= update.listed_from { return 0 }
  if is_corrected(update.corrections, name, month) {
    return units_now(update.corrections, name, month)
  }

  units_in(lines, name, month)
}

// A promise's new lines prorate the rest of its share from its corrected past, and have as many
// units as an update may give.
pub spec fn is_allowed_replan(
  new: [Line],
  update: ResolvedUpdate,
  obligation: Obligation,
  lines: [Line],
) -> Bool {
  (name, start) = (obligation.name, update.start)
  (done, gained) = (units_done(lines, name, start), gained_before(update.corrections, name, start))
  prorates_rest_of_share(obligation, lines, gained, new, start)
    and may_recount(
      obligation,
      done + units_ahead(lines, name, start),
      done + gained + units_ahead(new, name, start),
    )
}

pub spec fn may_recount(obligation: Obligation, before: Int, after: Int) -> Bool {
  after == before or (obligation.kind is :single_obligation and before != 0 and after != 0)
}

// `listed` has the new position of each promise in `timetables`, and no others.
spec fn are_listed(
  listed: Map<Text, Position>,
  positions: Map<Text, Position>,
  timetables: [Timetable],
  update: ResolvedUpdate,
) -> Bool {
  every name: Text {
    match timetable_of(timetables, name) {
      some(timetable) => positions.get(name) is some(was)
        and listed.get(name) is some(now)
        and is_updated_position(now, was, timetable, update)
      none => not listed.has(name)
    }
  }
}

// Only the units have changed, and in a way that an update may change them.
spec fn is_updated_position(
  now: Position,
  was: Position,
  timetable: Timetable,
  update: ResolvedUpdate,
) -> Bool {
  name = was.obligation.name
  own = update.corrections_of(name)
  now.obligation == was.obligation
    and now.past.revenue == was.past.revenue
    and now.past.units == was.past.units + gained_before(own, name, update.start)
    and may_recount(
      was.obligation,
      was.past.units + was.units_to_come(),
      now.past.units + now.units_to_come(),
    )
    and now.remaining.all(delivery => delivery.month >= update.start)
    and begins_from(timetable, update.listed_from)
    and every month: YearMonth {
      units_due(now.remaining, month)
        == units_listed(timetable.deliveries, month) + units_corrected(was, own, update, month)
    }
}

spec fn units_corrected(
  was: Position,
  corrections: [Correction],
  update: ResolvedUpdate,
  month: YearMonth,
) -> Int {
  name = was.obligation.name
  (if month < update.listed_from and not is_corrected(corrections, name, month) {
    units_due(was.remaining, month)
  } else {
    0
  }) + if month >= update.start { units_now(corrections, name, month) } else { 0 }
}

// The lines deliver what the position has left, and prorate the rest of its share.
spec fn is_earned_afresh(new: [Line], position: Position, start: YearMonth) -> Bool {
  Obligation { name, before_share, .. } = position.obligation
  units = position.past.units - before_share.units
  revenue = position.past.revenue.units - before_share.revenue.units
  new.all(line => is_sound(line, start) and line.promise == name)
    and units_ahead(new, name, start) == position.units_to_come()
    and is_prorated_from(new, name, units, revenue, start)
    and every month: YearMonth {
      units_in(new, name, month) == units_due(position.remaining, month)
    }
}

// A promise's own corrections and its position give the same units as all of them and the lines.
proof fn own_corrections(update: ResolvedUpdate, was: Position, lines: [Line]) {
  require update.is_consistent(), was.is_read_from(lines, update.start)

  spec name = was.obligation.name
  spec own = update.corrections_of(name)

  claim gained_before(own, name, update.start)
    == gained_before(update.corrections, name, update.start)
  claim every month: YearMonth {
    units_corrected(was, own, update, month) == units_between(update, lines, name, month)
  }
}

// A promise that an update changes may have lines that are earned afresh from its new position.
proof fn fresh_lines_fit(
  fresh: [Line],
  update: ResolvedUpdate,
  was: Position,
  now: Position,
  lines: [Line],
) {
  spec name = was.obligation.name

  require update.is_consistent(), was.is_read_from(lines, update.start)
  require timetable_of(update.progress, name) is some(timetable)
    and is_updated_position(now, was, timetable, update)
  require total(fresh) == total(lines_of(update.to_come(lines), name))
  require is_earned_afresh(fresh, now, update.start)

  claim is_new_plan(fresh, update, was.obligation, lines)

  own_corrections(update, was, lines)
}

// One that it leaves out, or just restates, may keep the lines that were planned.
proof fn planned_lines_fit(
  planned: [Line],
  update: ResolvedUpdate,
  was: Position,
  listed: Position?,
  lines: [Line],
) {
  spec name = was.obligation.name
  spec start = update.start
  spec to_come = update.to_come(lines)

  require update.is_consistent(), was.is_read_from(lines, start)
  require planned == lines_of(to_come, name), prorates_latest_share(was.obligation, lines, start)
  require if timetable_of(update.progress, name) is some(timetable) {
    update.corrections_of(name) == []
      and listed is some(now)
      and now.is_like(was)
      and is_updated_position(now, was, timetable, update)
  }

  claim is_new_plan(planned, update, was.obligation, lines) and catch_ups(planned) == []

  own_corrections(update, was, lines)
  prove every month: YearMonth {
    units_in(planned, name, month) == units_due(was.remaining, month)
  }

  prove gained_before(update.corrections, name, start) == 0
  prove units_ahead(to_come, name, start) == units_ahead(lines, name, start)
  old_plan_prorates_rest(was.obligation, lines, start)
  only_own_lines_count(to_come, name)
  prove is_allowed_replan(planned, update, was.obligation, lines)
}

// If each promise's own lines fit, then so do they all together.
proof fn every_plan_fits(
  new: [Line],
  update: ResolvedUpdate,
  obligations: [Obligation],
  lines: [Line],
) {
  spec to_come = update.to_come(lines)

  require every line in new { is_sound(line, update.start) }
  require every each in obligations { is_new_plan(lines_of(new, each.name), update, each, lines) }
  require every name: Text {
    obligations.any(each => each.name == name)
      or (timetable_of(update.progress, name) is none
        and lines_of(new, name) == []
        and lines.all(line => line.promise != name))
  }

  claim carries_out(new, update, obligations, lines)

  prove every name: Text { total_of(new, name) == total_of(to_come, name) } by {
    own_lines_give_its_sums(new, name)
    own_lines_give_its_sums(to_come, name)
  }

  prove every name: Text {
    every month: YearMonth {
      units_in(new, name, month) == units_in(lines_of(new, name), name, month)
    }
  }

  prove every each in obligations { is_allowed_replan(new, update, each, lines) } by {
    prove is_allowed_replan(lines_of(new, each.name), update, each, lines)
    only_own_lines_count(new, each.name)
  }

  same_total(new, to_come)
}
