// A law about two calls of `modify`, and the lemmas behind a contract's claims.
part of contract

// Whatever the policies, a booked modification gives the same contracts and the same amounts.
pub proof fn booking_ignores_policy(
  contract: Contract,
  modification: Modification,
  booked_as: Treatment,
  one: Policy,
  other: Policy,
) {
  claim if contract.modify(modification, one, booked_as) returns a
      and contract.modify(modification, other, booked_as) returns b {
    identical(a.contract, b.contract)
      and identical(a.separate, b.separate)
      and a.catch_up == b.catch_up
      and a.shares == b.shares
  }
}

// The lines that progress is measured by, once `late` units are entered, and the `new` lines have
// replaced those from `start` on.
spec fn lines_after(schedule: Schedule, start: YearMonth, late: [Line], new: [Line]) -> [Line] {
  kept = schedule.scheduled.filter(line => is_past(line, start))
  schedule.recorded + schedule.late_units + late + (kept + new)
}

// When `new` lines replace those from `start` on, the earlier ones keep their units and revenue.
proof fn earlier_months_stand(schedule: Schedule, start: YearMonth, new: [Line]) {
  require not is_closed(start, schedule.closed_through)
  require every line in new { line.month >= start }

  spec lines = schedule.measured()
  spec kept = schedule.scheduled.filter(line => is_past(line, start))
  spec closed = schedule.recorded + schedule.late_units

  claim catch_ups(kept + new) == catch_ups(schedule.scheduled) + catch_ups(new)
  claim every month: YearMonth {
    if month < start {
      in_month(kept + new, month) == in_month(schedule.scheduled, month)
    }
  }

  claim every promise: Text {
    total_of(schedule.recorded, promise) + total_of(kept, promise)
      == revenue_done(lines, promise, start)
  } by {
    // The late units earn nothing, which leaves the other two parts of `lines`.
    earns_nothing(schedule.late_units)
    prove revenue_done(schedule.recorded, promise, start) == total_of(schedule.recorded, promise)
    prove revenue_done(schedule.scheduled, promise, start) == total_of(kept, promise)
  }

  // Each month's units come from what's kept, or else from the new lines.
  claim every promise: Text {
    every month: YearMonth {
      units_in(closed + (kept + new), promise, month)
        == units_in(new, promise, month)
          + if month < start { units_in(lines, promise, month) } else { 0 }
    }
  }

  earlier_lines_stand(schedule.scheduled, start, new)
  prove every line in closed { line.month < start }
  prove every promise: Text {
    every month: YearMonth {
      if month < start {
        units_in(kept, promise, month) == units_in(schedule.scheduled, promise, month)
      }
    }
  }

  prove every promise: Text {
    every month: YearMonth {
      if month >= start {
        units_in(closed, promise, month) == 0 and units_in(kept, promise, month) == 0
      }
    }
  }
}

// An allocation's `new` lines restore the Contract's claim that each latest share is prorated.
proof fn new_shares_are_prorated(
  obligations: [Obligation],
  positions: [Position],
  stakes: [Stake],
  schedule: Schedule,
  new: [Line],
  start: YearMonth,
) {
  spec closed = schedule.recorded + schedule.late_units
  spec kept = schedule.scheduled.filter(line => is_past(line, start))

  require not is_closed(start, schedule.closed_through)
  require every line in new { stakes.any(stake => stake.promise == line.promise) }
  require every stake in stakes { prorates_stake(lines_of(new, stake.promise), stake, start) }
  require obligations.size == positions.size and every at, position in positions {
    obligations[at].name == position.obligation.name
      and position.has_past_of(schedule.measured(), start)
      and every stake in stakes {
        if stake.promise == position.obligation.name {
          is_left_out(obligations[at].before_share, position, stake)
        }
      }
  }

  claim every at, obligation in obligations {
    prorates_latest_share(obligation, closed + (kept + new), start)
  } by {
    stake_prorates_rest(obligation, positions[at], stakes, schedule.measured(), new, start)
    past_and_rest_are_prorated(obligation, closed, schedule.scheduled, new, start)
  }
}

// What `Contract.update` claims, from what its steps say of the `late` entries and the `new` lines.
proof fn update_is_sound(
  contract: Contract,
  update: Update,
  resolved: ResolvedUpdate,
  late: [Line],
  new: [Line],
) {
  spec start = resolved.start
  spec corrections = resolved.corrections
  spec scheduled = contract.schedule.scheduled
  spec closed = contract.schedule.recorded + contract.schedule.late_units
  spec kept = scheduled.filter(line => is_past(line, start))
  spec before = contract.schedule.measured()
  spec after = lines_after(contract.schedule, start, late, new)

  require resolved.progress == update.progress, resolved.is_consistent()
  require start >= contract.last_change, not contract.is_closed(start)
  require every each in contract.obligations {
    are_allowed(actuals_of(update.progress, each.name), each, update.month)
      and are_corrections(corrections, actuals_of(update.progress, each.name), before, each.name)
  }

  require every each in corrections {
    corrects(actuals_of(update.progress, each.promise), before, each.promise, each.month)
  }

  require are_late_entries(late, corrections, start)
  require carries_out(new, resolved, contract.obligations, before)

  // The earlier lines stand.
  claim catch_ups(kept + new) == catch_ups(scheduled) + catch_ups(new)
  claim every line in catch_ups(new) { line.month == start }
  claim every month: YearMonth {
    if month < start { in_month(kept + new, month) == in_month(scheduled, month) }
  }

  // No revenue moves between promises, and an unlisted one keeps its lines.
  claim total(kept + new) == total(scheduled)
  claim every name: Text { total_of(kept + new, name) == total_of(scheduled, name) }
  claim every name: Text {
    if timetable_of(update.progress, name) is none {
      is_permutation(lines_of(kept + new, name), lines_of(scheduled, name))
    }
  }

  // Each promise keeps its share, and has the units that are listed or were worked.
  claim every each in contract.obligations {
    prorates_latest_share(each, after, start)
      and is_only_progress(each, start, before, after)
      and (corrects_before(update, before, each.name, start)
        or has_no_needless_catch_up(each.name, start, before, after))
  } by {
    update_keeps_proration(each, closed, late, scheduled, new, start)
    prove corrects_before(update, before, each.name, start)
      or gained_before(corrections, each.name, start) == 0
  }

  claim every name: Text {
    are_corrections(corrections, actuals_of(update.progress, name), before, name)
  } by {
    if timetable_of(update.progress, name) is none { none_corrected(corrections, before, name) }
  }

  claim every name: Text {
    every month: YearMonth {
      units_in(after, name, month) == units_updated(resolved, before, name, month)
    }
  } by {
    units_after_update(resolved, contract, late, new, name)
  }

  earlier_lines_stand(scheduled, start, new)
  past_or_to_come(closed, scheduled, start)
}

// A promise's units in a month are those that are listed, or else those that were worked.
spec fn units_updated(update: ResolvedUpdate, lines: [Line], name: Str, month: YearMonth) -> Int {
  if month >= update.listed_from and timetable_of(update.progress, name) is some(timetable) {
    return units_listed(timetable.deliveries, month)
  }

  units_worked(actuals_of(update.progress, name), lines, name, month)
}

// Between them, the `late` entries and the `new` lines give a promise just the units that are
// listed or were worked.
proof fn units_after_update(
  update: ResolvedUpdate,
  contract: Contract,
  late: [Line],
  new: [Line],
  name: Str,
) {
  spec start = update.start
  spec closed = contract.schedule.recorded + contract.schedule.late_units
  spec scheduled = contract.schedule.scheduled
  spec lines = contract.schedule.measured()
  spec kept = scheduled.filter(line => is_past(line, start))
  spec actuals = actuals_of(update.progress, name)

  require update.is_consistent(), are_corrections(update.corrections, actuals, lines, name)
  require every line in closed { line.month < start }
  require are_late_entries(late, update.corrections, start)
  require carries_out(new, update, contract.obligations, lines)

  claim every month: YearMonth {
    units_in(lines_after(contract.schedule, start, late, new), name, month)
      == units_updated(update, lines, name, month)
  } by {
    own_lines_give_its_sums(new, name)
    own_lines_give_its_sums(update.to_come(lines), name)
    filter_keeps_later_units(lines, start, name, month)
    if month < start {
      prove units_in(new, name, month) == 0
      prove units_in(kept, name, month) == units_in(scheduled, name, month)
    } else {
      prove units_in(closed, name, month) == 0
      prove units_in(kept, name, month) == 0
    }
  }
}
