// A law about two calls of `modify`, and the lemmas behind a contract's claims.
part of contract

// Whatever the policies, a booked modification gives the same contracts and the same amounts.
pub proof fn booking_ignores_policy(
  contract: Contract,
  modification: Modification,
  booked_as: Treatment,
  one: Policy,
  other: Policy,
) {
  claim if contract.modify(modification, one, booked_as) returns a
      and contract.modify(modification, other, booked_as) returns b {
    identical(a.contract, b.contract)
      and identical(a.separate, b.separate)
      and a.catch_up == b.catch_up
      and a.shares == b.shares
  }
}

// Between them, the `late` entries and the `new` lines give a promise just the units that are
// listed or were worked.
proof fn units_after_update(
  update: ResolvedUpdate,
  contract: Contract,
  late: [Line],
  new: [Line],
  name: Str,
) {
  spec start = update.start
  spec closed = contract.schedule.recorded + contract.schedule.late_units
  spec scheduled = contract.schedule.scheduled
  spec lines = contract.schedule.measured()
  spec kept = scheduled.filter(line => is_past(line, start))
  spec actuals = actuals_of(update.progress, name)

  require update.is_consistent(), are_corrections(update.corrections, actuals, lines, name)
  require every line in closed { line.month < start }
  require are_late_entries(late, update.corrections, start)
  require carries_out(new, update, contract.obligations, lines)

  claim every month: YearMonth {
    units_in(closed + late + (kept + new), name, month)
      == if month >= update.listed_from and timetable_of(update.progress, name) is some(timetable) {
        units_listed(timetable.deliveries, month)
      } else {
        units_worked(actuals, lines, name, month)
      }
  } by {
    by_promise(new, name)
    by_promise(update.to_come(lines), name)
    filter_keeps_later_units(lines, start, name, month)
    if month < start {
      prove units_in(new, name, month) == 0
      prove units_in(kept, name, month) == units_in(scheduled, name, month)
    } else {
      prove units_in(closed, name, month) == 0
      prove units_in(kept, name, month) == 0
    }
  }
}
