// Checks an update against its contract, and earns each changed promise's share on its new plan.
part proofs/progress

import time { YearMonth }
import ./allocation { Delivery, Line, Past, earn, is_sound, units_due }
import ./corrections {
  Correction, are_corrections, gained_before, gained_in, is_corrected, units_now,
}
import ./money { Money }
import ./positions { Obligation, Position, is_past, positions_at }
import ./proofs/proration {
  is_prorated_from, old_plan_prorates_rest, only_own_lines_count, prorates_latest_share,
  prorates_rest_of_share,
}
import ./proofs/sums { append_own_lines, by_promise, filter_keeps_later_units, same_total }
import ./specs/lines { catch_ups, lines_of, total, total_of, units_ahead, units_done, units_in }
import ./specs/updates { units_worked }
import ./terms { Problem, Timetable, actuals_of, monthly_deliveries, timetable_of, units_listed }

// How an update changes one promise.
pub data Replan { was: Position, now: Position, corrections: List<Correction>, catch_up: Money }

pub data Replanned {
  lines: List<Line>,      // Every promise's lines from the start of the update, in their order.
  replans: List<Replan>,  // The promises that it changes, and doesn't just restate.
}

// The update takes effect in `start`, and its deliveries replace those from `listed_from` on.
// That's only later if it has corrections.
pub fn replan(
  progress: [Timetable],
  corrections: [Correction],
  start: YearMonth,
  listed_from: YearMonth,
  obligations: [Obligation],
  lines: [Line],
) -> Replanned {
  proved require obligations.all_distinct(obligation => obligation.name)
  proved require every line in lines { line.kind is :catch_up or line.amount >= 0 }
  proved require every obligation in obligations { prorates_latest_share(obligation, lines, start) }
  proved require start <= listed_from and every each in corrections {
    each.month < listed_from and timetable_of(progress, each.promise) is not none
  }

  spec to_come = lines.filter(line => not is_past(line, start))

  claim if progress.is_empty() { succeeds }
  claim if succeeds { total(result.lines) == total(to_come) }
  claim if succeeds {
    every line in result.lines { is_sound(line, start) }
  }

  claim if succeeds {
    every name: Text { total_of(result.lines, name) == total_of(to_come, name) }
  }

  claim if succeeds {
    every name: Text {
      if timetable_of(progress, name) is none {
        lines_of(result.lines, name) == lines_of(to_come, name)
      }
    }
  }

  claim if succeeds {
    every name: Text {
      every month: YearMonth {
        if timetable_of(progress, name) is some(timetable) {
          units_in(result.lines, name, month)
            == units_listed(timetable.deliveries, month)
              + units_between(corrections, lines, name, start, listed_from, month)
        }
      }
    }
  }

  claim if succeeds {
    every name: Text {
      if timetable_of(progress, name) is some(timetable) { begins_from(timetable, listed_from) }
    }
  }

  claim if succeeds {
    every name: Text {
      timetable_of(progress, name) is none or obligations.any(obligation => obligation.name == name)
    }
  }

  claim if succeeds {
    result.replans.sum(each => each.catch_up.units) == total(catch_ups(result.lines))
  }

  claim if succeeds {
    every obligation in obligations {
      is_allowed_replan(obligation, corrections, lines, result.lines, start)
    }
  }

  positions = positions_at(start, obligations, lines)
  corrected = corrections.group_by(correction => correction.promise)
  prove every name: Text {
    (corrected.get(name) else []) == corrections.filter(each => each.promise == name)
  }

  listed = listed_positions(progress, corrected, start, listed_from, positions)
  ahead = grouped(lines.filter(line => not is_past(line, start)))
  var replanned = Replanned { lines: [], replans: [] }
  for name, was in positions {
    invariant every line in replanned.lines { is_sound(line, start) }
    invariant replanned.replans.sum(each => each.catch_up.units)
      == total(catch_ups(replanned.lines))
    invariant every other: Text {
      if _rest.has(other) {
        lines_of(replanned.lines, other) == []
      } else {
        delivers_as_updated(
          lines_of(replanned.lines, other),
          lines_of(to_come, other),
          progress,
          corrections,
          lines,
          other,
          start,
          listed_from,
        )
      }
    }

    invariant every other, each in positions {
      _rest.has(other)
        or is_allowed_replan(
          each.obligation,
          corrections,
          lines,
          lines_of(replanned.lines, other),
          start,
        )
    }

    planned = ahead.get(name) else []
    prove planned == lines_of(to_come, name)
    spec earlier = replanned.lines
    own = corrected.get(name) else []
    proof own_corrections(corrections, name)
    proof corrected_between(was, corrections, lines, start, listed_from)
    if listed.get(name) is some(now) and (not own.is_empty() or now.differs_from(was)) {
      fresh = earned_afresh(now, planned.sum(line => line.amount), start)
      catch_up = fresh.filter(line => line.kind is :catch_up).sum(line => line.amount)
      replanned.replans.push(Replan { was, now, corrections: own, catch_up })
      prove is_allowed_replan(was.obligation, corrections, lines, fresh, start)
      prove delivers_as_updated(
        fresh, planned, progress, corrections, lines, name, start, listed_from,
      )
      proof append_own_lines(earlier, fresh, name)
      replanned.lines.append(fresh)
    } else {
      prove every month: YearMonth {
        units_in(planned, name, month) == units_due(was.remaining, month)
      } by {
        by_promise(to_come, name)
        filter_keeps_later_units(lines, start, name, month)
      }

      prove own == []
      proof old_plan_is_allowed(was.obligation, corrections, lines, start)
      prove delivers_as_updated(
        planned, planned, progress, corrections, lines, name, start, listed_from,
      )
      prove catch_ups(planned) == []
      proof append_own_lines(earlier, planned, name)
      replanned.lines.extend(planned)
    }
  }

  prove every name: Text {
    delivers_as_updated(
      lines_of(replanned.lines, name),
      lines_of(to_come, name),
      progress,
      corrections,
      lines,
      name,
      start,
      listed_from,
    )
  }

  prove every name: Text { total_of(replanned.lines, name) == total_of(to_come, name) } by {
    by_promise(replanned.lines, name)
    by_promise(to_come, name)
  }

  prove every name: Text {
    every month: YearMonth {
      units_in(replanned.lines, name, month)
        == units_in(lines_of(replanned.lines, name), name, month)
    }
  } by {
    by_promise(replanned.lines, name)
  }

  prove every obligation in obligations {
    is_allowed_replan(obligation, corrections, lines, replanned.lines, start)
  } by {
    prove is_allowed_replan(
      obligation,
      corrections,
      lines,
      lines_of(replanned.lines, obligation.name),
      start,
    )
    only_own_lines_count(replanned.lines, obligation.name)
  }

  proof same_total(replanned.lines, to_come)
  replanned
}

fn grouped(lines: [Line]) -> Map<Text, List<Line>> {
  claim every name: Text { (result.get(name) else []) == lines_of(lines, name) }

  lines.group_by(line => line.promise)
}

// The new position of each promise that's listed, by name.
fn listed_positions(
  progress: [Timetable],
  corrected: Map<Text, List<Correction>>,
  start: YearMonth,
  listed_from: YearMonth,
  positions: Map<Text, Position>,
) -> Map<Text, Position> {
  proved require start <= listed_from
  proved require every name, was in positions {
    was.obligation.name == name and was.remaining.all(each => each.month >= start)
  }

  proved require every name: Text {
    (corrected.get(name) else []).all(each => each.promise == name)
  }

  claim if progress.is_empty() { succeeds }
  claim if succeeds {
    are_listed(result, positions, progress, corrected, start, listed_from)
  }

  var listed = Map<Text, Position>()
  for at, timetable in progress {
    invariant are_listed(listed, positions, progress[..at], corrected, start, listed_from)

    name = timetable.promise
    if listed.has(name) { fail Problem.repeated_promise(name) }
    was = positions.get(name) else fail Problem.unknown_promise(name)
    own = corrected.get(name) else []
    too_early = Problem.planned_too_early(name, listed_from)
    deliveries = monthly_deliveries(name, timetable.deliveries, listed_from, too_early)
    prove every month: YearMonth { month >= listed_from or units_due(deliveries, month) == 0 }
    now = Position {
      obligation: was.obligation,
      past: corrected_past(was, own, start),
      remaining: corrected_deliveries(was, own, start, listed_from) + deliveries,
    }

    check_units(was, now)
    listed[name] = now
  }

  listed
}

// A corrected month that's before `start` is closed, so it keeps its revenue.
fn corrected_past(was: Position, corrections: [Correction], start: YearMonth) -> Past {
  proved require corrections.all(each => each.promise == was.obligation.name)
  claim if succeeds {
    result.revenue == was.past.revenue
      and result.units == was.past.units + gained_before(corrections, was.obligation.name, start)
  }

  gained = corrections.sum(each => if each.month < start { i128(each.now) - each.was } else { 0 })
  units = Int.of(gained + was.past.units) else fail Problem.too_many_units(was.obligation.name)
  Past { ..was.past, units }
}

// The deliveries from `start` until just before `end`, in order.
fn corrected_deliveries(
  was: Position,
  corrections: [Correction],
  start: YearMonth,
  end: YearMonth,
) -> List<Delivery> {
  proved require corrections.all(each => each.promise == was.obligation.name)
  claim if was.remaining.all(each => each.month >= start) {
    result.all(each => each.month >= start)
  }

  claim every month: YearMonth {
    units_due(result, month) == units_corrected(was, corrections, start, end, month)
  }

  months = Set.of(corrections.map(each => each.month))
  kept = was.remaining.filter(each => each.month < end and not months.has(each.month))
  worked = corrections.filter(each => each.month >= start and each.now > 0)
  spec name = was.obligation.name
  prove every month: YearMonth {
    units_now(worked, name, month)
      == if month >= start { units_now(corrections, name, month) } else { 0 }
  }

  added = worked.map(each => Delivery { month: each.month, units: each.now })
  prove every month: YearMonth { units_due(added, month) == units_now(worked, name, month) }
  (kept + added).sorted_by(each => each.month)
}

// Refuses a change in units that would change what was promised, and not just its progress.
fn check_units(was: Position, now: Position) {
  name = was.obligation.name
  all_units = now.remaining.sum(delivery => i128(delivery.units)) + now.past.units
  if all_units == was.all_units() { return }
  if was.obligation.kind is :distinct_units { fail Problem.changes_distinct_units(name) }
  if was.all_units() == 0 { fail Problem.revives_promise(name) }
  if all_units > Int.max_value() { fail Problem.too_many_units(name) }
  if all_units == 0 { fail Problem.leaves_no_units(name) }
}

// The promise's share is what it has earned of that so far, and the `unearned` rest.
fn earned_afresh(position: Position, unearned: Money, start: YearMonth) -> List<Line> {
  proved require position.remaining.all(delivery => delivery.month >= start)
  claim total(result) == unearned.units
  claim every line in result {
    is_sound(line, start) and line.promise == position.obligation.name
  }

  claim every month: YearMonth {
    units_in(result, position.obligation.name, month) == units_due(position.remaining, month)
  }

  claim units_ahead(result, position.obligation.name, start) == position.units_to_come()
  claim is_prorated_from(
    result,
    position.obligation.name,
    position.past.units - position.obligation.before_share.units,
    position.past.revenue.units - position.obligation.before_share.revenue.units,
    start,
  )

  past = position.past.less(position.obligation.before_share)
  earn(past.revenue + unearned, position.obligation.name, past, position.remaining, start)
}
