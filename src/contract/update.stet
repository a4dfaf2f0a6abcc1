// What an update does to a contract. The claims come first, and the work is at the end.
part of contract

pub data Updated {
  month: YearMonth,    // When the update took effect.
  contract: Contract,  // The contract afterward.
  catch_up: Money,     // The one-time adjustment, which the schedule has in `month`.
  reasons: List<Text>,
}

// Records progress. Each listed promise keeps its share, and earns it over its corrected and
// planned units.
pub fn Contract.update(self, update: Update) -> Updated fails Problem {
  spec before = @schedule.measured()

  // It takes effect as a modification would, in its own month or the earliest one that it corrects.
  claim if succeeds {
    result.month == @schedule.first_open_from(update.month) or any promise: Text {
      any month: YearMonth {
        corrects(actuals_of(update.progress, promise), before, promise, month)
          and result.month == @schedule.first_open_from(month)
      }
    }
  }

  // No month that it corrects is earlier than that, or before the price was last shared.
  claim if succeeds {
    every promise: Text {
      every month: YearMonth {
        if corrects(actuals_of(update.progress, promise), before, promise, month) {
          month >= @last_allocation
            and @schedule.first_open_from(month) is some(open)
            and result.month <= open
        }
      }
    }
  }

  // It's in order, and counts as reworking the contract.
  claim if succeeds {
    result.month >= @last_change
      and result.contract.last_change == result.month
      and result.contract.last_allocation == @last_allocation
  }

  // It changes no price, standalone price or kind.
  claim if succeeds {
    result.contract.name == @name
      and result.contract.schedule.price == @schedule.price
      and result.contract.obligations == @obligations
  }

  // Closed months don't change, and nor do open ones before it takes effect.
  claim if succeeds {
    result.contract.schedule.closed_through == @schedule.closed_through
      and result.contract.schedule.recorded == @schedule.recorded
  }

  claim if succeeds {
    every month: YearMonth {
      if month < result.month {
        result.contract.schedule.lines_in(month) == @schedule.lines_in(month)
      }
    }
  }

  // No revenue moves between promises.
  claim if succeeds {
    every promise: Text {
      total_of(result.contract.schedule.recorded + result.contract.schedule.scheduled, promise)
        == total_of(@schedule.recorded + @schedule.scheduled, promise)
    }
  }

  // An unlisted promise has the same lines as before.
  claim if succeeds {
    every promise: Text {
      if timetable_of(update.progress, promise) is none {
        is_permutation(
          lines_of(result.contract.schedule.scheduled, promise),
          lines_of(@schedule.scheduled, promise),
        )
      }
    }
  }

  // From its own month on, a listed promise delivers just what's listed. Any other month has the
  // units in its actual, or else keeps those that it had.
  claim if succeeds and @schedule.first_open_from(update.month) is some(open) {
    every promise: Text {
      every month: YearMonth {
        result.contract.schedule.units_of(promise, month)
          == if month >= open and timetable_of(update.progress, promise) is some(timetable) {
            units_listed(timetable.deliveries, month)
          } else {
            units_worked(actuals_of(update.progress, promise), before, promise, month)
          }
      }
    }
  }

  // A promise with as many units left as before has no catch-up, unless a closed month is
  // corrected.
  claim if succeeds {
    every obligation in @obligations {
      corrects_before(update, before, obligation.name, result.month)
        or has_no_needless_catch_up(
          obligation.name,
          result.month,
          before,
          result.contract.schedule.measured(),
        )
    }
  }

  // It never does what needs a modification, or takes actuals that aren't allowed.
  claim if succeeds {
    every obligation in @obligations {
      is_only_progress(obligation, result.month, before, result.contract.schedule.measured())
        and are_allowed(actuals_of(update.progress, obligation.name), obligation, update.month)
    }
  }

  // The reported catch-up is what the schedule gained in catch-up lines.
  claim if succeeds {
    gains_catch_up(@schedule, result.contract.schedule, result.month, result.catch_up)
  }

  // One that lists nothing is never refused, if it's in order.
  claim if update.progress.is_empty()
      and @schedule.first_open_from(update.month) is some(open)
      and open >= @last_change {
    succeeds
  }

  lines = @schedule.lines_with_late_units()
  corrections = corrections_in(update, @last_allocation, @obligations, lines)
  start = @start_of_change(corrections.map(each => each.month).min() else update.month)
  listed_from = @start_of_change(update.month)
  resolved = ResolvedUpdate { progress: update.progress, corrections, start, listed_from }
  replanned = replan(resolved, @obligations, lines)
  late_units = late_entries(corrections, start)
  kept = @schedule.scheduled.filter(line => is_past(line, start))
  proof update_is_sound(self, update, resolved, late_units, replanned.lines)
  spec after = lines_after(@schedule, start, late_units, replanned.lines)
  schedule =
    @schedule.rescheduled(@schedule.price, kept + replanned.lines).with_late_units(late_units)
  prove schedule.measured() == after
  Updated {
    month: start,
    contract: Contract {
      name: @name,
      obligations: @obligations,
      schedule,
      last_change: start,
      last_allocation: @last_allocation,
    },
    catch_up: replanned.replans.sum(each => each.catch_up),
    reasons: explain_update(replanned.replans),
  }
}
