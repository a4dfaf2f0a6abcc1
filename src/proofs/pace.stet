// Every promise's revenue to date is its latest share's proportion, in any month when a change can
// still be made. That's why moving units has no catch-up. Only claims and proofs use these.
import time { YearMonth }
import ../allocation { Line, Stake, is_sound }
import ../positions { Obligation, Position, is_left_out, is_past }
import ../specs/lines { lines_of, revenue_done, total_of, units_ahead, units_done }
import ../specs/updates { has_no_needless_catch_up }

// The part of a share that `done` units have earned, rounded half up.
pub spec fn part_earned(share: Int, done: Int, all: Int) -> Int {
  if done == all or all <= 0 { share } else { (2 * share * done + all) / (2 * all) }
}

// A promise's lines come on top of `units` and `revenue`. Together, they've earned just their
// proportion as this month begins.
pub spec fn is_level(lines: [Line], name: Str, units: Int, revenue: Int, month: YearMonth) -> Bool {
  done = units + units_done(lines, name, month)
  revenue + revenue_done(lines, name, month)
    == part_earned(revenue + total_of(lines, name), done, done + units_ahead(lines, name, month))
}

pub spec fn keeps_pace(
  lines: [Line],
  name: Str,
  units: Int,
  revenue: Int,
  start: YearMonth,
) -> Bool {
  every month: YearMonth {
    if month >= start { is_level(lines, name, units, revenue, month) }
  }
}

pub spec fn earns_in_step(lines: [Line], stake: Stake, start: YearMonth) -> Bool {
  keeps_pace(lines, stake.promise, stake.past?.units else 0, stake.reopened().units, start)
}

// The lines keep pace, apart from what the promise's share doesn't cover.
pub spec fn is_on_track(obligation: Obligation, lines: [Line], start: YearMonth) -> Bool {
  Obligation { name, before_share, .. } = obligation
  keeps_pace(lines, name, -before_share.units, -before_share.revenue.units, start)
}

// The `new` lines keep pace, on top of what `lines` have done of the promise's share by `start`,
// and of the units that corrections have `gained` before then.
pub spec fn carries_on(
  obligation: Obligation,
  lines: [Line],
  gained: Int,
  new: [Line],
  start: YearMonth,
) -> Bool {
  Obligation { name, before_share, .. } = obligation
  units = units_done(lines, name, start) + gained - before_share.units
  keeps_pace(new, name, units, revenue_done(lines, name, start) - before_share.revenue.units, start)
}

// Only a promise's own lines matter to its pace.
pub proof fn own_pace(lines: [Line], name: Str) {
  spec own = lines_of(lines, name)

  claim total_of(own, name) == total_of(lines, name)
  claim every month: YearMonth {
    units_done(own, name, month) == units_done(lines, name, month)
      and units_ahead(own, name, month) == units_ahead(lines, name, month)
      and revenue_done(own, name, month) == revenue_done(lines, name, month)
  }
}

// What's past as `start` begins is done in every later month too.
proof fn split_at_start(lines: [Line], name: Str, start: YearMonth, month: YearMonth) {
  require month >= start

  spec past = lines.filter(line => is_past(line, start))
  spec to_come = lines.filter(line => not is_past(line, start))

  claim units_done(past, name, month) == units_done(lines, name, start)
  claim revenue_done(past, name, month) == revenue_done(lines, name, start)
  claim total_of(past, name) == revenue_done(lines, name, start)
  claim units_ahead(past, name, month) == 0
  claim units_done(lines, name, month)
    == units_done(past, name, month) + units_done(to_come, name, month)
  claim revenue_done(lines, name, month)
    == revenue_done(past, name, month) + revenue_done(to_come, name, month)
  claim total_of(lines, name) == total_of(past, name) + total_of(to_come, name)
  claim units_ahead(lines, name, month) == units_ahead(to_come, name, month)
}

// What was already planned from `start` on keeps a promise on track.
pub proof fn plan_carries_on(obligation: Obligation, lines: [Line], start: YearMonth) {
  require is_on_track(obligation, lines, start)

  spec to_come = lines.filter(line => not is_past(line, start))
  claim carries_on(obligation, lines, 0, to_come, start)

  Obligation { name, before_share, .. } = obligation
  units = units_done(lines, name, start) - before_share.units
  revenue = revenue_done(lines, name, start) - before_share.revenue.units
  prove every month: YearMonth {
    if month >= start { is_level(to_come, name, units, revenue, month) }
  } by {
    split_at_start(lines, name, start, month)
  }
}

// So do any new lines that carry on from its past, when they replace that plan.
pub proof fn stays_on_track(
  obligation: Obligation,
  recorded: [Line],
  scheduled: [Line],
  new: [Line],
  start: YearMonth,
) {
  require every line in recorded { line.month < start }
  require carries_on(obligation, recorded + scheduled, 0, new, start)

  spec after = recorded + (scheduled.filter(line => is_past(line, start)) + new)
  claim is_on_track(obligation, after, start)

  Obligation { name, before_share, .. } = obligation
  lines = recorded + scheduled
  past = lines.filter(line => is_past(line, start))
  prove after == past + new
  units = units_done(lines, name, start) - before_share.units
  revenue = revenue_done(lines, name, start) - before_share.revenue.units
  prove every month: YearMonth {
    if month >= start {
      is_level(after, name, -before_share.units, -before_share.revenue.units, month)
    }
  } by {
    split_at_start(lines, name, start, month)
    prove is_level(new, name, units, revenue, month)
  }
}

// Closing a month only reorders the lines.
pub proof fn order_keeps_track(obligation: Obligation, a: [Line], b: [Line], start: YearMonth) {
  require is_permutation(a, b), is_on_track(obligation, a, start)
  claim is_on_track(obligation, b, start)

  name = obligation.name
  prove total_of(a, name) == total_of(b, name)
  prove every month: YearMonth {
    units_done(a, name, month) == units_done(b, name, month)
      and units_ahead(a, name, month) == units_ahead(b, name, month)
      and revenue_done(a, name, month) == revenue_done(b, name, month)
  }
}

// A promise's new lines carry on from its past, whether or not it has a stake.
pub proof fn stake_carries_on(
  obligation: Obligation,
  position: Position,
  stakes: [Stake],
  lines: [Line],
  new: [Line],
  start: YearMonth,
) {
  require obligation.name == position.obligation.name, position.has_past_of(lines, start)
  require every line in new { stakes.any(stake => stake.promise == line.promise) }
  require every stake in stakes {
    if stake.promise == obligation.name {
      earns_in_step(lines_of(new, stake.promise), stake, start)
        and is_left_out(obligation.before_share, position, stake)
    }
  }

  claim carries_on(obligation, lines, 0, new, start)

  own_pace(new, obligation.name)
  if stakes.first_where(stake => stake.promise == obligation.name) is some(stake) {
    prove carries_on(obligation, lines, 0, lines_of(new, obligation.name), start)
  } else {
    prove lines_of(new, obligation.name) == []
  }
}

// After an update, a promise is on track with the same share. So if it has as many units done and
// as many left, it has the same revenue to date.
pub proof fn update_keeps_pace(
  obligation: Obligation,
  recorded: [Line],
  late: [Line],
  scheduled: [Line],
  new: [Line],
  start: YearMonth,
) {
  spec name = obligation.name
  spec gained = units_done(late, name, start)
  spec kept = scheduled.filter(line => is_past(line, start))
  spec before = recorded + scheduled
  spec after = recorded + late + (kept + new)

  require every line in recorded { line.month < start }
  require every line in late { line.month < start and line.amount == 0 }
  require every line in new { is_sound(line, start) }
  require total_of(kept + new, name) == total_of(scheduled, name)
  require is_on_track(obligation, before, start), carries_on(obligation, before, gained, new, start)

  claim is_on_track(obligation, after, start)
  claim units_done(after, name, start) == units_done(before, name, start) + gained
  claim units_ahead(after, name, start) == units_ahead(new, name, start)
  claim if gained == 0 { has_no_needless_catch_up(name, start, before, after) }

  earns_nothing(late)
  stays_on_track(obligation, recorded + late, scheduled, new, start)
  prove units_done(new, name, start) == 0
  prove units_done(kept, name, start) == units_done(scheduled, name, start)
  prove units_ahead(recorded + late + kept, name, start) == 0
}

pub proof fn earns_nothing(late: [Line]) {
  require every line in late { line.amount == 0 }
  claim every name: Text { total_of(late, name) == 0 }
  claim every name: Text {
    every month: YearMonth { revenue_done(late, name, month) == 0 }
  }
}
