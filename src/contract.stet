// A contract and its revenue schedule. Two kinds of change are made to it, each in a part:
// - contract/modify.stet assesses a modification, chooses its treatment, and shares the price again
//   by `reworked`, below.
// - contract/update.stet records progress, and leaves every promise its share.
part contract/modify, contract/update, proofs/contract

import time { YearMonth }
import ./allocation { Line, Share, Stake, allocate, moves_with }
import ./assessment { Assessment, assess, at_stake_truly, units_agreed }
import ./corrections {
  are_corrections, are_late_entries, corrections_in, gained_before, late_entries, none_corrected,
}
import ./money { Money, Price, max_money }
import ./policy { Facts, Policy, Row, Treatment, is_possible, obstacle }
import ./positions {
  Obligation, Position, are_promised, is_past, past_revenue_of, units_left, unstarted,
}
import ./progress { ResolvedUpdate, carries_out, replan }
import ./proofs/proration {
  order_keeps_proration, past_and_rest_are_prorated, prorates_latest_share, prorates_stake,
  stake_prorates_rest, update_keeps_proration,
}
import ./proofs/sums {
  own_lines_give_its_sums, earlier_lines_stand, earns_nothing, filter_keeps_later_units,
  past_or_to_come,
}
import ./reasons { explain, explain_update }
import ./schedule { Schedule, in_month, is_closed }
import ./specs/lines {
  catch_ups, lines_of, revenue_done, revenue_to_date, total, total_of, units_done, units_in,
}
import ./specs/modifications {
  are_modified, are_true, is_late_cancellation, is_left_alone, is_part_done, is_unfinished,
  revenue_at_stake,
}
import ./specs/updates {
  are_allowed, corrects, corrects_before, has_no_needless_catch_up, is_only_progress, units_worked,
}
import ./stakes {
  Reach, catch_up_reach, is_left_out, lets_stand, obligation_after, stakes_for, suits,
}
import ./terms {
  Modification, Problem, Terms, Update, actuals_of, is_only_price, timetable_of, units_listed,
  units_promised,
}

const dawn = YearMonth { year: 0, month: 1 }  // No month is earlier.

pub type Contract {
  pub readonly name: Text,
  pub readonly obligations: List<Obligation>,
  pub readonly schedule: Schedule,
  // When its schedule was last reworked. No modification or update may take effect before this.
  pub readonly last_change: YearMonth,
  // When its price was last shared, which an update doesn't do. No earlier month may be corrected.
  pub readonly last_allocation: YearMonth,
}
  claim @obligations.all_distinct(obligation => obligation.name)
  // A catch-up delivers nothing, and is behind any change that can still be made.
  claim every line in @schedule.recorded + @schedule.scheduled {
    line.kind is :delivery or (line.units == 0 and line.month <= @last_change)
  }
  // From then on, each promise has earned just its units' part of its latest share.
  claim every obligation in @obligations {
    prorates_latest_share(obligation, @schedule.measured(), @last_change)
  }

// A contract with a new allocation, and what that gave.
data Reworked { contract: Contract, shares: List<Share>, catch_up: Money }

// Shares the price among the promises by their standalone prices. No month is closed yet.
pub fn Contract.new(terms: Terms) -> Contract fails Problem {
  claim if succeeds {
    result.name == terms.name and result.schedule.price == terms.price
  }

  claim if succeeds { result.schedule.closed_through is none }
  claim if succeeds { are_promised(result.obligations, terms.promises) }

  // The schedule delivers just what the terms list.
  claim if succeeds {
    every promise: Text {
      every month: YearMonth {
        result.schedule.units_of(promise, month) == units_promised(terms.promises, promise, month)
      }
    }
  }

  if terms.promises.is_empty() { fail Problem.no_promises }
  promised = unstarted(terms.promises, dawn)
  blank(terms.name, none).reworked(dawn, terms.price, promised, :no_past_work).contract
}

// Records the revenue of every month up to and including `last`. A closed month stays closed.
pub fn Contract.close_through(edit self, last: YearMonth) {
  // It closes just the months up to `last`, and reopens none.
  claim every month: YearMonth {
    @is_closed(month) == (month <= last or (old self).is_closed(month))
  }

  // What was recorded stays recorded, and nothing else changes.
  claim (old @schedule.recorded).is_prefix_of(@schedule.recorded)
  claim is_same_but_for_closing(self, old self)

  spec lines = @schedule.measured()
  @schedule.close_through(last)
  prove every obligation in @obligations {
    prorates_latest_share(obligation, @schedule.measured(), @last_change)
  } by {
    order_keeps_proration(obligation, lines, @schedule.measured(), @last_change)
  }
}

// When a modification or an update that's dated `month` takes effect.
fn Contract.start_of_change(self, month: YearMonth) -> YearMonth fails Problem {
  start = @schedule.first_open_from(month) else fail :no_open_month
  if start < @last_change { fail :out_of_order(@last_change) }
  start
}

fn blank(name: Str, closed_through: YearMonth?) -> Contract {
  Contract {
    name,
    obligations: [],
    schedule: Schedule.empty(closed_through),
    last_change: dawn,
    last_allocation: dawn,
  }
}

// Keeps all revenue from before `start`, and shares the rest of `price` among the promises.
fn Contract.reworked(
  self,
  start: YearMonth,
  price: Price,
  positions: [Position],
  reach: Reach,
) -> Reworked {
  proved require not is_closed(start, @schedule.closed_through)
  proved require suits(reach, positions)
  proved require every position in positions { position.has_past_of(@schedule.measured(), start) }

  proved require start >= @last_change
  proved require positions.all_distinct(position => position.obligation.name)
  claim result.contract.name == @name and result.contract.last_change == start
  claim result.contract.last_allocation == start
  claim result.contract.obligations.size == positions.size and every at, position in positions {
    result.contract.obligations[at].has_terms_of(position.obligation)
      and lets_stand(result.contract.obligations[at], position, reach)
  }

  claim result.contract.schedule.price == price
  claim result.contract.schedule.closed_through == @schedule.closed_through
  claim result.contract.schedule.recorded == @schedule.recorded
  claim every month: YearMonth {
    if month < start {
      result.contract.schedule.lines_in(month) == @schedule.lines_in(month)
    }
  }

  claim every promise: Text {
    every month: YearMonth {
      result.contract.schedule.units_of(promise, month)
        == units_left(positions, promise, month)
          + if month < start { @schedule.units_of(promise, month) } else { 0 }
    }
  }

  claim gains_catch_up(@schedule, result.contract.schedule, start, result.catch_up)
  claim if reach is :no_past_work {
    result.catch_up == 0
      and catch_ups(result.contract.schedule.scheduled) == catch_ups(@schedule.scheduled)
  }

  spec lines = @schedule.measured()

  claim if reach is not :no_past_work and positions.all(each => each.remaining.is_empty()) {
    every promise: Text {
      if past_revenue_of(positions, promise) == revenue_done(lines, promise, start) {
        moves_with(
          result.catch_up.units,
          revenue_done(lines, promise, start),
          total_of(result.contract.schedule.recorded + result.contract.schedule.scheduled, promise),
        )
      }
    }
  }

  kept = @schedule.scheduled.filter(line => is_past(line, start))
  unearned = price - @schedule.recorded_revenue() - kept.sum(line => line.amount)
  stakes = stakes_for(positions, reach)
  allocation = allocate(unearned, stakes, reach.basis(), start)
  catch_up = allocation.lines.filter(line => line.kind is :catch_up).sum(line => line.amount)
  obligations = positions.map(position => obligation_after(position, reach))

  prove if stakes.all(stake => stake.deliveries.is_empty()) { catch_up == unearned }
  proof earlier_months_stand(@schedule, start, allocation.lines)
  proof new_shares_are_prorated(obligations, positions, stakes, @schedule, allocation.lines, start)

  contract = Contract {
    name: @name,
    obligations,
    schedule: @schedule.rescheduled(price, kept + allocation.lines),
    last_change: start,
    last_allocation: start,
  }

  Reworked { contract, shares: allocation.shares, catch_up }
}

pub spec fn revenue(contract: Contract) -> Int {
  total(contract.schedule.recorded) + total(contract.schedule.scheduled)
}

pub spec fn Contract.is_closed(self, month: YearMonth) -> Bool {
  is_closed(month, @schedule.closed_through)
}

// Two contracts differ at most in which months are closed.
pub spec fn is_same_but_for_closing(a: Contract, b: Contract) -> Bool {
  a.name == b.name
    and a.obligations == b.obligations
    and a.last_change == b.last_change
    and a.last_allocation == b.last_allocation
    and a.schedule.price == b.schedule.price
    and a.schedule.late_units == b.schedule.late_units
    and every month: YearMonth { a.schedule.lines_in(month) == b.schedule.lines_in(month) }
}

// `after` has the catch-up lines of `before`, and then new ones in `month` that add up to `amount`.
pub spec fn gains_catch_up(
  before: Schedule,
  after: Schedule,
  month: YearMonth,
  amount: Money,
) -> Bool {
  earlier = catch_ups(before.scheduled)
  all = catch_ups(after.scheduled)
  earlier.is_prefix_of(all)
    and total(all[earlier.size..]) == amount.units
    and every line in all[earlier.size..] { line.month == month }
}
