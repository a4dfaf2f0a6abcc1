// Checks an update against its contract, and earns each changed promise's share on its new plan.
part proofs/progress

import time { YearMonth }
import ./allocation { Delivery, Line, Past, earn, is_sound, units_due }
import ./corrections { Correction, gained_before, is_corrected, units_now }
import ./money { Money }
import ./positions { Obligation, Position, is_past, positions_at }
import ./proofs/proration {
  is_prorated_from, old_plan_prorates_rest, only_own_lines_count, prorates_latest_share,
  prorates_rest_of_share,
}
import ./proofs/sums {
  append_own_lines, own_lines_give_its_sums, filter_keeps_later_units, same_total,
}
import ./specs/lines { catch_ups, lines_of, total, total_of, units_ahead, units_done, units_in }
import ./terms { Problem, Timetable, monthly_deliveries, timetable_of, units_listed }

// An update, once it's known which months it corrects and when it takes effect.
pub data ResolvedUpdate {
  progress: [Timetable],
  corrections: [Correction],
  start: YearMonth,  // When it takes effect.
  // Its deliveries replace those from here on. That's only after `start` if it has corrections.
  listed_from: YearMonth,
}

// How an update changes one promise.
pub data Replan { was: Position, now: Position, corrections: List<Correction>, catch_up: Money }

pub data Replanned {
  lines: List<Line>,      // Every promise's lines from the start of the update, in their order.
  replans: List<Replan>,  // The promises that it changes, and doesn't just restate.
}

pub fn replan(update: ResolvedUpdate, obligations: [Obligation], lines: [Line]) -> Replanned {
  proved require update.is_consistent(), obligations.all_distinct(obligation => obligation.name)
  proved require every line in lines { line.kind is :catch_up or line.amount >= 0 }
  proved require obligations.all(each => prorates_latest_share(each, lines, update.start))
  claim if update.progress.is_empty() { succeeds }
  claim if succeeds { carries_out(result.lines, update, obligations, lines) }
  claim if succeeds { result.reports_its_catch_ups() }

  start = update.start
  positions = positions_at(start, obligations, lines)
  corrected = corrections_by_promise(update)
  listed = listed_positions(update, corrected, positions)
  ahead = lines_by_promise(lines.filter(line => not is_past(line, start)))
  var replanned = Replanned { lines: [], replans: [] }
  for name, was in positions {
    invariant replanned.reports_its_catch_ups()
    invariant every line in replanned.lines { is_sound(line, start) }
    invariant every other: Text {
      own_lines = lines_of(replanned.lines, other)
      if positions.get(other) is some(done) and not _rest.has(other) {
        is_new_plan(own_lines, update, done.obligation, lines)
      } else {
        own_lines == []
      }
    }

    planned = ahead.get(name) else []
    corrections = corrected.get(name) else []
    if listed.get(name) is some(now) and (not corrections.is_empty() or now.differs_from(was)) {
      fresh = earned_afresh(now, planned.sum(line => line.amount), start)
      catch_up = fresh.filter(line => line.kind is :catch_up).sum(line => line.amount)
      proof fresh_lines_fit(fresh, update, was, now, lines)
      proof append_own_lines(replanned.lines, fresh, name)
      replanned.replans.push(Replan { was, now, corrections, catch_up })
      replanned.lines.append(fresh)
    } else {
      proof planned_lines_fit(planned, update, was, listed.get(name), lines)
      proof append_own_lines(replanned.lines, planned, name)
      replanned.lines.extend(planned)
    }
  }

  proof every_plan_fits(replanned.lines, update, obligations, lines)
  replanned
}

fn lines_by_promise(lines: [Line]) -> Map<Text, List<Line>> {
  claim every name: Text { (result.get(name) else []) == lines_of(lines, name) }

  lines.group_by(line => line.promise)
}

fn corrections_by_promise(update: ResolvedUpdate) -> Map<Text, List<Correction>> {
  claim every name: Text { (result.get(name) else []) == update.corrections_of(name) }

  update.corrections.group_by(correction => correction.promise)
}

// The new position of each promise that's listed, by name.
fn listed_positions(
  update: ResolvedUpdate,
  corrected: Map<Text, List<Correction>>,
  positions: Map<Text, Position>,
) -> Map<Text, Position> {
  proved require update.start <= update.listed_from
  proved require every name: Text { (corrected.get(name) else []) == update.corrections_of(name) }
  proved require every name, was in positions {
    was.obligation.name == name and was.remaining.all(each => each.month >= update.start)
  }

  claim if update.progress.is_empty() { succeeds }
  claim if succeeds { are_listed(result, positions, update.progress, update) }

  var listed = Map<Text, Position>()
  for at, timetable in update.progress {
    invariant are_listed(listed, positions, update.progress[..at], update)

    name = timetable.promise
    if listed.has(name) { fail Problem.repeated_promise(name) }
    was = positions.get(name) else fail Problem.unknown_promise(name)
    corrections = corrected.get(name) else []
    too_early = Problem.planned_too_early(name, update.listed_from)
    deliveries = monthly_deliveries(name, timetable.deliveries, update.listed_from, too_early)
    prove every month: YearMonth {
      month >= update.listed_from or units_due(deliveries, month) == 0
    }

    now = Position {
      obligation: was.obligation,
      past: corrected_past(was, corrections, update.start),
      remaining: corrected_deliveries(was, corrections, update) + deliveries,
    }

    check_units(was, now)
    listed[name] = now
  }

  listed
}

// A corrected month that's before `start` is closed, so it keeps its revenue.
fn corrected_past(was: Position, corrections: [Correction], start: YearMonth) -> Past {
  proved require corrections.all(each => each.promise == was.obligation.name)
  claim if succeeds {
    result.revenue == was.past.revenue
      and result.units == was.past.units + gained_before(corrections, was.obligation.name, start)
  }

  gained = corrections.sum(each => if each.month < start { i128(each.now) - each.was } else { 0 })
  units = Int.of(gained + was.past.units) else fail Problem.too_many_units(was.obligation.name)
  Past { ..was.past, units }
}

// The deliveries from the update's start until its listed ones begin, in order.
fn corrected_deliveries(
  was: Position,
  corrections: [Correction],
  update: ResolvedUpdate,
) -> List<Delivery> {
  proved require corrections.all(each => each.promise == was.obligation.name)
  claim if was.remaining.all(each => each.month >= update.start) {
    result.all(each => each.month >= update.start)
  }

  claim every month: YearMonth {
    units_due(result, month) == units_corrected(was, corrections, update, month)
  }

  months = Set.of(corrections.map(each => each.month))
  kept =
    was.remaining.filter(each => each.month < update.listed_from and not months.has(each.month))
  worked = corrections.filter(each => each.month >= update.start and each.now > 0)
  spec name = was.obligation.name
  prove every month: YearMonth {
    units_now(worked, name, month)
      == if month >= update.start { units_now(corrections, name, month) } else { 0 }
  }

  added = worked.map(each => Delivery { month: each.month, units: each.now })
  prove every month: YearMonth { units_due(added, month) == units_now(worked, name, month) }
  (kept + added).sorted_by(each => each.month)
}

// Refuses a change in units that would change what was promised, and not just its progress.
fn check_units(was: Position, now: Position) {
  name = was.obligation.name
  all_units = now.remaining.sum(delivery => i128(delivery.units)) + now.past.units
  if all_units == was.all_units() { return }
  if was.obligation.kind is :distinct_units { fail Problem.changes_distinct_units(name) }
  if was.all_units() == 0 { fail Problem.revives_promise(name) }
  if all_units > Int.max_value() { fail Problem.too_many_units(name) }
  if all_units == 0 { fail Problem.leaves_no_units(name) }
}

// The promise's share is what it has earned of that so far, and the `unearned` rest.
fn earned_afresh(position: Position, unearned: Money, start: YearMonth) -> List<Line> {
  proved require position.remaining.all(delivery => delivery.month >= start)
  claim total(result) == unearned.units and is_earned_afresh(result, position, start)

  past = position.past.less(position.obligation.before_share)
  earn(past.revenue + unearned, position.obligation.name, past, position.remaining, start)
}
