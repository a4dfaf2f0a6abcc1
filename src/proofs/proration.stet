// Every promise's revenue to date is its latest share's proportion, in any month when a change can
// still be made. That's why moving units has no catch-up. Only claims and proofs use these.
import time { YearMonth }
import ../allocation { Line, Stake, is_sound }
import ../positions { Obligation, Position, is_past }
import ./sums { earns_nothing }
import ../specs/lines { lines_of, revenue_done, total_of, units_ahead, units_done }
import ../specs/updates { has_no_needless_catch_up }
import ../stakes { is_left_out }

// The part of a share that `done` units have earned, rounded half up.
pub spec fn part_earned(share: Int, done: Int, all: Int) -> Int {
  if done == all or all <= 0 { share } else { (2 * share * done + all) / (2 * all) }
}

// A promise's lines come on top of `units` and `revenue`. Together, they've earned just their
// proportion as this one month begins.
pub spec fn is_prorated_at(
  lines: [Line],
  name: Str,
  units: Int,
  revenue: Int,
  month: YearMonth,
) -> Bool {
  done = units + units_done(lines, name, month)
  revenue + revenue_done(lines, name, month)
    == part_earned(revenue + total_of(lines, name), done, done + units_ahead(lines, name, month))
}

// That holds in every month from `start` on. The next three differ in what the lines come on top
// of.
pub spec fn is_prorated_from(
  lines: [Line],
  name: Str,
  units: Int,
  revenue: Int,
  start: YearMonth,
) -> Bool {
  every month: YearMonth {
    if month >= start { is_prorated_at(lines, name, units, revenue, month) }
  }
}

// New lines, on top of the past that a stake covers.
pub spec fn prorates_stake(lines: [Line], stake: Stake, start: YearMonth) -> Bool {
  is_prorated_from(lines, stake.promise, stake.past.units, stake.past.revenue.units, start)
}

// A whole schedule's lines, less what the promise's latest share doesn't cover.
pub spec fn prorates_latest_share(obligation: Obligation, lines: [Line], start: YearMonth) -> Bool {
  Obligation { name, before_share, .. } = obligation
  is_prorated_from(lines, name, -before_share.units, -before_share.revenue.units, start)
}

// The `new` lines, on top of what `lines` have done of the promise's latest share by `start`, and
// of the units that corrections have `gained` before then.
pub spec fn prorates_rest_of_share(
  obligation: Obligation,
  lines: [Line],
  gained: Int,
  new: [Line],
  start: YearMonth,
) -> Bool {
  Obligation { name, before_share, .. } = obligation
  units = units_done(lines, name, start) + gained - before_share.units
  is_prorated_from(
    new,
    name,
    units,
    revenue_done(lines, name, start) - before_share.revenue.units,
    start,
  )
}

// Only a promise's own lines matter to its proration.
pub proof fn only_own_lines_count(lines: [Line], name: Str) {
  spec own = lines_of(lines, name)

  claim total_of(own, name) == total_of(lines, name)
  claim every month: YearMonth {
    units_done(own, name, month) == units_done(lines, name, month)
      and units_ahead(own, name, month) == units_ahead(lines, name, month)
      and revenue_done(own, name, month) == revenue_done(lines, name, month)
  }
}

// What's past as `start` begins is done in every later month too.
proof fn split_at_start(lines: [Line], name: Str, start: YearMonth, month: YearMonth) {
  require month >= start

  spec past = lines.filter(line => is_past(line, start))
  spec to_come = lines.filter(line => not is_past(line, start))

  claim units_done(past, name, month) == units_done(lines, name, start)
  claim revenue_done(past, name, month) == revenue_done(lines, name, start)
  claim total_of(past, name) == revenue_done(lines, name, start)
  claim units_ahead(past, name, month) == 0
  claim units_done(lines, name, month)
    == units_done(past, name, month) + units_done(to_come, name, month)
  claim revenue_done(lines, name, month)
    == revenue_done(past, name, month) + revenue_done(to_come, name, month)
  claim total_of(lines, name) == total_of(past, name) + total_of(to_come, name)
  claim units_ahead(lines, name, month) == units_ahead(to_come, name, month)
}

// What was already planned from `start` on prorates the rest of a promise's share.
pub proof fn old_plan_prorates_rest(obligation: Obligation, lines: [Line], start: YearMonth) {
  require prorates_latest_share(obligation, lines, start)

  spec to_come = lines.filter(line => not is_past(line, start))
  claim prorates_rest_of_share(obligation, lines, 0, to_come, start)

  Obligation { name, before_share, .. } = obligation
  units = units_done(lines, name, start) - before_share.units
  revenue = revenue_done(lines, name, start) - before_share.revenue.units
  prove every month: YearMonth {
    if month >= start { is_prorated_at(to_come, name, units, revenue, month) }
  } by {
    split_at_start(lines, name, start, month)
  }
}

// If other lines that do so replace that plan, the whole share is still prorated.
pub proof fn past_and_rest_are_prorated(
  obligation: Obligation,
  recorded: [Line],
  scheduled: [Line],
  new: [Line],
  start: YearMonth,
) {
  require every line in recorded { line.month < start }
  require prorates_rest_of_share(obligation, recorded + scheduled, 0, new, start)

  spec after = recorded + (scheduled.filter(line => is_past(line, start)) + new)
  claim prorates_latest_share(obligation, after, start)

  Obligation { name, before_share, .. } = obligation
  lines = recorded + scheduled
  past = lines.filter(line => is_past(line, start))
  prove after == past + new
  units = units_done(lines, name, start) - before_share.units
  revenue = revenue_done(lines, name, start) - before_share.revenue.units
  prove every month: YearMonth {
    if month >= start {
      is_prorated_at(after, name, -before_share.units, -before_share.revenue.units, month)
    }
  } by {
    split_at_start(lines, name, start, month)
    prove is_prorated_at(new, name, units, revenue, month)
  }
}

// Closing a month only reorders the lines.
pub proof fn order_keeps_proration(obligation: Obligation, a: [Line], b: [Line], start: YearMonth) {
  require is_permutation(a, b), prorates_latest_share(obligation, a, start)
  claim prorates_latest_share(obligation, b, start)

  name = obligation.name
  prove total_of(a, name) == total_of(b, name)
  prove every month: YearMonth {
    units_done(a, name, month) == units_done(b, name, month)
      and units_ahead(a, name, month) == units_ahead(b, name, month)
      and revenue_done(a, name, month) == revenue_done(b, name, month)
  }
}

// A promise's new lines prorate the rest of its share, whether or not it has a stake.
pub proof fn stake_prorates_rest(
  obligation: Obligation,
  position: Position,
  stakes: [Stake],
  lines: [Line],
  new: [Line],
  start: YearMonth,
) {
  require obligation.name == position.obligation.name, position.has_past_of(lines, start)
  require every line in new { stakes.any(stake => stake.promise == line.promise) }
  require every stake in stakes {
    if stake.promise == obligation.name {
      prorates_stake(lines_of(new, stake.promise), stake, start)
        and is_left_out(obligation.before_share, position, stake)
    }
  }

  claim prorates_rest_of_share(obligation, lines, 0, new, start)

  only_own_lines_count(new, obligation.name)
  if stakes.first_where(stake => stake.promise == obligation.name) is some(stake) {
    prove prorates_rest_of_share(obligation, lines, 0, lines_of(new, obligation.name), start)
  } else {
    prove lines_of(new, obligation.name) == []
  }
}

// After an update, a promise's lines prorate the same share. So if it has as many units done and as
// many left, it has the same revenue to date.
pub proof fn update_keeps_proration(
  obligation: Obligation,
  recorded: [Line],
  late: [Line],
  scheduled: [Line],
  new: [Line],
  start: YearMonth,
) {
  spec name = obligation.name
  spec gained = units_done(late, name, start)
  spec kept = scheduled.filter(line => is_past(line, start))
  spec before = recorded + scheduled
  spec after = recorded + late + (kept + new)

  require every line in recorded { line.month < start }
  require every line in late { line.month < start and line.amount == 0 }
  require every line in new { is_sound(line, start) }
  require total_of(kept + new, name) == total_of(scheduled, name)
  require prorates_latest_share(obligation, before, start),
    prorates_rest_of_share(obligation, before, gained, new, start)

  claim prorates_latest_share(obligation, after, start)
  claim units_done(after, name, start) == units_done(before, name, start) + gained
  claim units_ahead(after, name, start) == units_ahead(new, name, start)
  claim if gained == 0 { has_no_needless_catch_up(name, start, before, after) }

  earns_nothing(late)
  past_and_rest_are_prorated(obligation, recorded + late, scheduled, new, start)
  prove units_done(new, name, start) == 0
  prove units_done(kept, name, start) == units_done(scheduled, name, start)
  prove units_ahead(recorded + late + kept, name, start) == 0
}
