// Checks an update against its contract, and earns each changed promise's share on its new plan.
import time { YearMonth }
import ./allocation { Line, Past, Stake, earn }
import ./money { Money }
import ./positions { Obligation, Position, is_past, positions_at }
import ./terms { Problem, Timetable, monthly_deliveries }

// How an update changes one promise.
pub data Replan { was: Position, now: Position, catch_up: Money }

pub data Replanned {
  lines: List<Line>,      // Every promise's lines from the start of the update, in their order.
  replans: List<Replan>,  // The promises that it changes, and doesn't just restate.
}

pub fn replan(
  progress: [Timetable],
  start: YearMonth,
  obligations: [Obligation],
  lines: [Line],
) -> Replanned {
  proved require obligations.all_distinct(obligation => obligation.name)

  positions = positions_at(start, obligations, lines)
  listed = listed_positions(progress, start, positions)
  ahead = lines.filter(line => not is_past(line, start)).group_by(line => line.promise)
  var replanned = Replanned { lines: [], replans: [] }
  for name, was in positions {
    planned = ahead.get(name) else []
    if listed.get(name) is some(now) and now.differs_from(was) {
      fresh = earned_afresh(now, planned.sum(line => line.amount), start)
      catch_up = fresh.filter(line => line.kind is :catch_up).sum(line => line.amount)
      replanned.replans.push(Replan { was, now, catch_up })
      replanned.lines.append(fresh)
    } else {
      replanned.lines.extend(planned)
    }
  }

  replanned
}

// The new position of each promise that's listed, by name.
fn listed_positions(
  progress: [Timetable],
  start: YearMonth,
  positions: Map<Text, Position>,
) -> Map<Text, Position> {
  var listed = Map<Text, Position>()
  for timetable in progress {
    name = timetable.promise
    if listed.has(name) { fail Problem.repeated_promise(name) }
    was = positions.get(name) else fail Problem.unknown_promise(name)
    now = Position { ..was, remaining: monthly_deliveries(name, timetable.deliveries, start) }
    check_units(was, now)
    listed[name] = now
  }

  listed
}

// Refuses a change in units that would change what was promised, and not just its progress.
fn check_units(was: Position, now: Position) {
  name = was.obligation.name
  if now.units_remaining() == was.units_remaining() { return }
  if was.obligation.kind is :distinct_units { fail Problem.changes_distinct_units(name) }
  if was.all_units() == 0 { fail Problem.revives_promise(name) }
  all_units =
    now.past.units.checked_add(now.units_remaining()) else fail Problem.too_many_units(name)
  if all_units == 0 { fail Problem.leaves_no_units(name) }
}

// The promise's share is what it has earned of that so far, and the `unearned` rest.
fn earned_afresh(position: Position, unearned: Money, start: YearMonth) -> List<Line> {
  Obligation { name, standalone_price, before_share, .. } = position.obligation
  past = Past {
    units: position.past.units - before_share.units,
    revenue: position.past.revenue - before_share.revenue,
  }

  stake = Stake { promise: name, weight: standalone_price, deliveries: position.remaining, past }
  earn(past.revenue + unearned, stake, start)
}
