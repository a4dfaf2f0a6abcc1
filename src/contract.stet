// A contract, its revenue schedule, and what a modification or an update does to them.
part proofs/contract

import time { YearMonth }
import ./allocation { Line, Share, Stake, allocate, moves_with }
import ./assessment { Assessment, assess, at_stake_truly, units_agreed }
import ./corrections {
  are_corrections, are_late_entries, corrections_in, gained_before, late_entries, none_corrected,
}
import ./money { Money, Price, max_money }
import ./policy { Facts, Policy, Row, Treatment, is_possible, obstacle }
import ./positions {
  Obligation, Position, are_promised, is_past, past_revenue_of, units_left, unstarted,
}
import ./progress { ResolvedUpdate, carries_out, replan }
import ./proofs/proration {
  order_keeps_proration, past_and_rest_are_prorated, prorates_latest_share, prorates_stake,
  stake_prorates_rest, update_keeps_proration,
}
import ./proofs/sums {
  by_promise, earlier_lines_stand, earns_nothing, filter_keeps_later_units, past_or_to_come,
}
import ./reasons { explain, explain_update }
import ./schedule { Schedule, in_month, is_closed }
import ./specs/lines {
  catch_ups, lines_of, revenue_done, revenue_to_date, total, total_of, units_done, units_in,
}
import ./specs/modifications {
  are_modified, are_true, is_late_cancellation, is_left_alone, is_part_done, is_unfinished,
  revenue_at_stake,
}
import ./specs/updates {
  are_allowed, corrects, corrects_before, has_no_needless_catch_up, is_only_progress, units_worked,
}
import ./stakes {
  Reach, catch_up_reach, is_left_out, lets_stand, obligation_after, stakes_for, suits,
}
import ./terms {
  Modification, Problem, Terms, Update, actuals_of, is_only_price, timetable_of, units_listed,
  units_promised,
}

const dawn = YearMonth { year: 0, month: 1 }  // No month is earlier.

pub type Contract {
  pub readonly name: Text,
  pub readonly obligations: List<Obligation>,
  pub readonly schedule: Schedule,
  // When its schedule was last reworked. No modification or update may take effect before this.
  pub readonly last_change: YearMonth,
  // When its price was last shared, which an update doesn't do. No earlier month may be corrected.
  pub readonly last_allocation: YearMonth,
}
  claim @obligations.all_distinct(obligation => obligation.name)
  // A catch-up delivers nothing, and is behind any change that can still be made.
  claim every line in @schedule.recorded + @schedule.scheduled {
    line.kind is :delivery or (line.units == 0 and line.month <= @last_change)
  }
  // From then on, each promise has earned just its units' part of its latest share.
  claim every obligation in @obligations {
    prorates_latest_share(obligation, @schedule.measured(), @last_change)
  }

pub data Outcome {
  treatment: Treatment,
  month: YearMonth,     // When the modification took effect.
  contract: Contract,   // The contract afterward, which can be modified again.
  separate: Contract?,  // The new contract, if that's the treatment.
  catch_up: Money,      // The one-time adjustment, which the schedule has in `month`.
  shares: List<Share>,  // How the price was shared among the promises that it affects.
  facts: Facts,         // What the policy was asked about.
  // The position of the row that decided, from 0. It's none if the modification was booked with a
  // treatment that the policy wouldn't choose.
  policy_row: Size?,
  reasons: List<Text>,
}

pub data Updated {
  month: YearMonth,    // When the update took effect.
  contract: Contract,  // The contract afterward.
  catch_up: Money,     // The one-time adjustment, which the schedule has in `month`.
  reasons: List<Text>,
}

// A contract with a new allocation, and what that gave.
data Reworked { contract: Contract, shares: List<Share>, catch_up: Money }

// Shares the price among the promises by their standalone prices. No month is closed yet.
pub fn Contract.new(terms: Terms) -> Contract fails Problem {
  claim if succeeds {
    result.name == terms.name and result.schedule.price == terms.price
  }

  claim if succeeds { result.schedule.closed_through is none }
  claim if succeeds { are_promised(result.obligations, terms.promises) }

  // The schedule delivers just what the terms list.
  claim if succeeds {
    every promise: Text {
      every month: YearMonth {
        result.schedule.units_of(promise, month) == units_promised(terms.promises, promise, month)
      }
    }
  }

  if terms.promises.is_empty() { fail Problem.no_promises }
  promised = unstarted(terms.promises, dawn)
  blank(terms.name, none).reworked(dawn, terms.price, promised, :no_past_work).contract
}

// Records the revenue of every month up to and including `last`. A closed month stays closed.
pub fn Contract.close_through(edit self, last: YearMonth) {
  // It closes just the months up to `last`, and reopens none.
  claim every month: YearMonth {
    @is_closed(month) == (month <= last or (old self).is_closed(month))
  }

  // What was recorded stays recorded, and nothing else changes.
  claim (old @schedule.recorded).is_prefix_of(@schedule.recorded)
  claim is_same_but_for_closing(self, old self)

  spec lines = @schedule.measured()
  @schedule.close_through(last)
  prove every obligation in @obligations {
    prorates_latest_share(obligation, @schedule.measured(), @last_change)
  } by {
    order_keeps_proration(obligation, lines, @schedule.measured(), @last_change)
  }
}

// Classifies a modification by the policy, and returns the schedules that follow from it. If it has
// been booked already, `booked_as` is its treatment, whatever the policy says.
pub fn Contract.modify(
  self,
  modification: Modification,
  policy: Policy,
  booked_as: Treatment? = none,
) -> Outcome fails Problem {
  // Revenue recorded plus revenue scheduled is the modified price.
  claim if succeeds {
    revenue(result.contract) + (if result.separate is some(other) { revenue(other) } else { 0 })
      == @schedule.price.units + modification.price_change.units
  }

  // Closed months don't change, and a separate contract puts nothing in them.
  claim if succeeds {
    result.contract.schedule.closed_through == @schedule.closed_through
      and result.contract.schedule.recorded == @schedule.recorded
  }

  claim if succeeds and result.separate is some(other) {
    other.schedule.closed_through == @schedule.closed_through and other.schedule.recorded.is_empty()
  }

  // A separate contract leaves the original exactly as it was.
  claim if succeeds {
    (result.treatment is :separate_contract) == (result.separate is not none)
  }

  claim if succeeds and result.treatment is :separate_contract { identical(result.contract, self) }

  // It takes effect in its own month or else the first open one, and never out of order.
  claim if succeeds {
    result.month == @schedule.first_open_from(modification.month) and result.month >= @last_change
  }

  claim if succeeds {
    (result.separate else result.contract).last_change == result.month
      and (result.separate else result.contract).last_allocation == result.month
  }

  // The contract keeps its name, and a separate one is named after the modification.
  claim if succeeds { result.contract.name == @name }
  claim if succeeds and result.separate is some(other) {
    other.name == modification.name and other.schedule.price == modification.price_change
  }

  // Every month before it takes effect stays as it was, whether it's open or closed.
  claim if succeeds {
    every month: YearMonth {
      if month < result.month {
        result.contract.schedule.lines_in(month) == @schedule.lines_in(month)
      }
    }
  }

  claim if succeeds and result.separate is some(other) {
    every line in other.schedule.scheduled { line.month >= result.month and line.kind is :delivery }
  }

  // The reported catch-up is what the schedule gained in catch-up lines. Those are all in the month
  // when it takes effect, and the earlier ones stay. The other treatments have none.
  claim if succeeds {
    gains_catch_up(@schedule, result.contract.schedule, result.month, result.catch_up)
  }

  claim if succeeds and result.treatment is not :catch_up {
    result.catch_up == 0
      and catch_ups(result.contract.schedule.scheduled) == catch_ups(@schedule.scheduled)
  }

  // Each month delivers just the units that are now agreed, so none is lost or counted twice.
  claim if succeeds {
    every promise: Text {
      every month: YearMonth {
        result.contract.schedule.units_of(promise, month)
            + (if result.separate is some(other) {
              other.schedule.units_of(promise, month)
            } else {
              0
            })
          == units_agreed(modification, result.month, @schedule, promise, month)
      }
    }
  }

  // A promise that isn't revised keeps its deliveries.
  claim if succeeds {
    every obligation in @obligations {
      every month: YearMonth {
        modification.revise.any(revision => revision.promise == obligation.name)
          or result.contract.schedule.units_of(obligation.name, month)
            == @schedule.units_of(obligation.name, month)
      }
    }
  }

  // Each promise is remembered with its kind and its new value, for the next modification.
  claim if succeeds {
    match result.separate {
      some(other) => are_promised(other.obligations, modification.add)
      none => are_modified(
        result.contract.obligations, modification, result.month, @obligations, @schedule,
      )
    }
  }

  // No policy can make a separate contract of a change to a promise, and so lose it.
  spec lines = @schedule.measured()

  claim if succeeds and result.treatment is :separate_contract {
    @obligations.all(each => is_left_alone(each, modification, result.month, lines))
      and not modification.add.is_empty()
  }

  // With nothing left to deliver, each promise's revenue moves only as the catch-up does.
  claim if succeeds and result.facts.remaining is :nothing {
    every promise: Text {
      moves_with(
        result.catch_up.units,
        revenue_done(lines, promise, result.month),
        total_of(result.contract.schedule.recorded + result.contract.schedule.scheduled, promise),
      )
    }
  }

  // A forward spread leaves all that's been done and earned out of each new share.
  claim if succeeds and result.treatment is :forward_spread {
    every at, was in @obligations {
      if is_unfinished(was.name, modification, result.month, lines) {
        result.contract.obligations[at].before_share.units
            == units_done(lines, was.name, result.month)
          and result.contract.obligations[at].before_share.revenue.units
            == revenue_done(lines, was.name, result.month)
      }
    }
  }

  // A catch-up of part-done work still leaves that out, while the price covers all that stands.
  claim if succeeds
      and result.treatment is :catch_up
      and result.contract.schedule.price.units
        >= revenue_to_date(lines, result.month)
          - @obligations.sum(each => revenue_at_stake(each, modification, result.month, lines)) {
    every at, was in @obligations {
      if is_part_done(was, modification, result.month, lines) and was.before_share.units > 0 {
        result.contract.obligations[at].before_share == was.before_share
      }
    }
  }

  // A cancellation is never dropped for having come too late.
  claim if succeeds {
    every revision in modification.revise {
      not is_late_cancellation(revision, modification.month, result.month, lines)
    }
  }

  // One that changes neither the price nor the promises is refused.
  claim if succeeds {
    modification.price_change != 0 or result.facts.scope is not :unchanged
  }

  // The facts are those of this modification and this contract.
  claim if succeeds {
    are_true(result.facts, modification, result.month, @obligations, @schedule)
  }

  // The treatment is the one that it was booked as, or else the one in the first row of the policy
  // that applies to those facts. Either way, it's one that can be carried out.
  claim if succeeds and booked_as is some(booked) { result.treatment == booked }
  claim if succeeds and booked_as is none { result.policy_row is not none }
  claim if succeeds { is_possible(result.treatment, result.facts) }

  // That row is cited just when it gives the treatment.
  claim if succeeds {
    match policy.deciding_row(result.facts) {
      some(row) if policy.rows[row].treatment == result.treatment => result.policy_row == row
      else => result.policy_row is none
    }
  }

  // A plain change in price is never refused, if it's in order and a catch-up is always at hand.
  claim if is_only_price(modification)
      and 0 <= @schedule.price.units + modification.price_change.units <= max_money.units
      and @schedule.first_open_from(modification.month) is some(open)
      and open >= @last_change
      and (booked_as == :catch_up
        or (booked_as is none and policy.rows.any(row => is_last_resort(row)))) {
    succeeds
  }

  start = @start_of_change(modification.month)
  assessment = assess(modification, start, @obligations, @schedule)
  Assessment { price, added, positions, facts, .. } = assessment
  proof at_stake_truly(positions, @obligations, modification, start, lines)
  deciding_row = policy.deciding_row(facts)
  by_policy = deciding_row.map(row => policy.rows[row].treatment)
  treatment = booked_as
    else by_policy
    else fail :no_policy_row(facts.scope, policy.pricing(facts), facts.remaining)

  // The policy passes over what's impossible, so only a booked treatment can be.
  if obstacle(treatment, facts) is some(why) { fail :impossible_booking(treatment, why) }
  policy_row = if by_policy == treatment { deciding_row } else { none }

  reach: Reach = match treatment {
    :separate_contract | :forward_spread => :no_past_work
    :catch_up => catch_up_reach(positions, facts.unearned)
  }

  is_separate = treatment is :separate_contract
  reworked = if is_separate {
    blank(modification.name, @schedule.closed_through)
      .reworked(start, modification.price_change, added, reach)
  } else {
    @reworked(start, price, positions, reach)
  }

  Outcome {
    treatment,
    month: start,
    contract: if is_separate { self } else { reworked.contract },
    separate: if is_separate { reworked.contract } else { none },
    catch_up: reworked.catch_up,
    shares: reworked.shares,
    facts,
    policy_row,
    reasons: explain(modification, start, assessment, treatment, reach, policy, policy_row),
  }
}

// Records progress. Each listed promise keeps its share, and earns it over its corrected and
// planned units.
pub fn Contract.update(self, update: Update) -> Updated fails Problem {
  spec before = @schedule.measured()

  // It takes effect as a modification would, in its own month or the earliest one that it corrects.
  claim if succeeds {
    result.month == @schedule.first_open_from(update.month) or any promise: Text {
      any month: YearMonth {
        corrects(actuals_of(update.progress, promise), before, promise, month)
          and result.month == @schedule.first_open_from(month)
      }
    }
  }

  // No month that it corrects is earlier than that, or before the price was last shared.
  claim if succeeds {
    every promise: Text {
      every month: YearMonth {
        if corrects(actuals_of(update.progress, promise), before, promise, month) {
          month >= @last_allocation
            and @schedule.first_open_from(month) is some(open)
            and result.month <= open
        }
      }
    }
  }

  // It's in order, and counts as reworking the contract.
  claim if succeeds {
    result.month >= @last_change
      and result.contract.last_change == result.month
      and result.contract.last_allocation == @last_allocation
  }

  // It changes no price, standalone price or kind.
  claim if succeeds {
    result.contract.name == @name
      and result.contract.schedule.price == @schedule.price
      and result.contract.obligations == @obligations
  }

  // Closed months don't change, and nor do open ones before it takes effect.
  claim if succeeds {
    result.contract.schedule.closed_through == @schedule.closed_through
      and result.contract.schedule.recorded == @schedule.recorded
  }

  claim if succeeds {
    every month: YearMonth {
      if month < result.month {
        result.contract.schedule.lines_in(month) == @schedule.lines_in(month)
      }
    }
  }

  // No revenue moves between promises.
  claim if succeeds {
    every promise: Text {
      total_of(result.contract.schedule.recorded + result.contract.schedule.scheduled, promise)
        == total_of(@schedule.recorded + @schedule.scheduled, promise)
    }
  }

  // An unlisted promise has the same lines as before.
  claim if succeeds {
    every promise: Text {
      if timetable_of(update.progress, promise) is none {
        is_permutation(
          lines_of(result.contract.schedule.scheduled, promise),
          lines_of(@schedule.scheduled, promise),
        )
      }
    }
  }

  // From its own month on, a listed promise delivers just what's listed. Any other month has the
  // units in its actual, or else keeps those that it had.
  claim if succeeds and @schedule.first_open_from(update.month) is some(open) {
    every promise: Text {
      every month: YearMonth {
        result.contract.schedule.units_of(promise, month)
          == if month >= open and timetable_of(update.progress, promise) is some(timetable) {
            units_listed(timetable.deliveries, month)
          } else {
            units_worked(actuals_of(update.progress, promise), before, promise, month)
          }
      }
    }
  }

  // A promise with as many units left as before has no catch-up, unless a closed month is
  // corrected.
  claim if succeeds {
    every obligation in @obligations {
      corrects_before(update, before, obligation.name, result.month)
        or has_no_needless_catch_up(
          obligation.name,
          result.month,
          before,
          result.contract.schedule.measured(),
        )
    }
  }

  // It never does what needs a modification, or takes actuals that aren't allowed.
  claim if succeeds {
    every obligation in @obligations {
      is_only_progress(obligation, result.month, before, result.contract.schedule.measured())
        and are_allowed(actuals_of(update.progress, obligation.name), obligation, update.month)
    }
  }

  // The reported catch-up is what the schedule gained in catch-up lines.
  claim if succeeds {
    gains_catch_up(@schedule, result.contract.schedule, result.month, result.catch_up)
  }

  // One that lists nothing is never refused, if it's in order.
  claim if update.progress.is_empty()
      and @schedule.first_open_from(update.month) is some(open)
      and open >= @last_change {
    succeeds
  }

  lines = @schedule.lines_with_late_units()
  corrections = corrections_in(update, @last_allocation, @obligations, lines)
  start = @start_of_change(corrections.map(each => each.month).min() else update.month)
  listed_from = @start_of_change(update.month)
  resolved = ResolvedUpdate { progress: update.progress, corrections, start, listed_from }
  replanned = replan(resolved, @obligations, lines)
  late_units = late_entries(corrections, start)
  kept = @schedule.scheduled.filter(line => is_past(line, start))
  proof update_is_sound(self, update, resolved, late_units, replanned.lines)
  spec after = lines_after(@schedule, start, late_units, replanned.lines)
  schedule =
    @schedule.rescheduled(@schedule.price, kept + replanned.lines).with_late_units(late_units)
  prove schedule.measured() == after
  Updated {
    month: start,
    contract: Contract {
      name: @name,
      obligations: @obligations,
      schedule,
      last_change: start,
      last_allocation: @last_allocation,
    },
    catch_up: replanned.replans.sum(each => each.catch_up),
    reasons: explain_update(replanned.replans),
  }
}

// When a modification or an update that's dated `month` takes effect.
fn Contract.start_of_change(self, month: YearMonth) -> YearMonth fails Problem {
  start = @schedule.first_open_from(month) else fail :no_open_month
  if start < @last_change { fail :out_of_order(@last_change) }
  start
}

pub spec fn revenue(contract: Contract) -> Int {
  total(contract.schedule.recorded) + total(contract.schedule.scheduled)
}

pub spec fn is_last_resort(row: Row) -> Bool {
  row.treatment is :catch_up and row.scope is none and row.pricing is none and row.remaining is none
}

pub spec fn Contract.is_closed(self, month: YearMonth) -> Bool {
  is_closed(month, @schedule.closed_through)
}

// Two contracts differ at most in which months are closed.
pub spec fn is_same_but_for_closing(a: Contract, b: Contract) -> Bool {
  a.name == b.name
    and a.obligations == b.obligations
    and a.last_change == b.last_change
    and a.last_allocation == b.last_allocation
    and a.schedule.price == b.schedule.price
    and a.schedule.late_units == b.schedule.late_units
    and every month: YearMonth { a.schedule.lines_in(month) == b.schedule.lines_in(month) }
}

// `after` has the catch-up lines of `before`, and then new ones in `month` that add up to `amount`.
pub spec fn gains_catch_up(
  before: Schedule,
  after: Schedule,
  month: YearMonth,
  amount: Money,
) -> Bool {
  earlier = catch_ups(before.scheduled)
  all = catch_ups(after.scheduled)
  earlier.is_prefix_of(all)
    and total(all[earlier.size..]) == amount.units
    and every line in all[earlier.size..] { line.month == month }
}

fn blank(name: Str, closed_through: YearMonth?) -> Contract {
  Contract {
    name,
    obligations: [],
    schedule: Schedule.empty(closed_through),
    last_change: dawn,
    last_allocation: dawn,
  }
}

// Keeps all revenue from before `start`, and shares the rest of `price` among the promises.
fn Contract.reworked(
  self,
  start: YearMonth,
  price: Price,
  positions: [Position],
  reach: Reach,
) -> Reworked {
  proved require not is_closed(start, @schedule.closed_through)
  proved require suits(reach, positions)
  proved require every position in positions { position.has_past_of(@schedule.measured(), start) }

  proved require start >= @last_change
  proved require positions.all_distinct(position => position.obligation.name)
  claim result.contract.name == @name and result.contract.last_change == start
  claim result.contract.last_allocation == start
  claim result.contract.obligations.size == positions.size and every at, position in positions {
    result.contract.obligations[at].has_terms_of(position.obligation)
      and lets_stand(result.contract.obligations[at], position, reach)
  }

  claim result.contract.schedule.price == price
  claim result.contract.schedule.closed_through == @schedule.closed_through
  claim result.contract.schedule.recorded == @schedule.recorded
  claim every month: YearMonth {
    if month < start {
      result.contract.schedule.lines_in(month) == @schedule.lines_in(month)
    }
  }

  claim every promise: Text {
    every month: YearMonth {
      result.contract.schedule.units_of(promise, month)
        == units_left(positions, promise, month)
          + if month < start { @schedule.units_of(promise, month) } else { 0 }
    }
  }

  claim gains_catch_up(@schedule, result.contract.schedule, start, result.catch_up)
  claim if reach is :no_past_work {
    result.catch_up == 0
      and catch_ups(result.contract.schedule.scheduled) == catch_ups(@schedule.scheduled)
  }

  spec lines = @schedule.measured()

  claim if reach is not :no_past_work and positions.all(each => each.remaining.is_empty()) {
    every promise: Text {
      if past_revenue_of(positions, promise) == revenue_done(lines, promise, start) {
        moves_with(
          result.catch_up.units,
          revenue_done(lines, promise, start),
          total_of(result.contract.schedule.recorded + result.contract.schedule.scheduled, promise),
        )
      }
    }
  }

  kept = @schedule.scheduled.filter(line => is_past(line, start))
  unearned = price - @schedule.recorded_revenue() - kept.sum(line => line.amount)
  stakes = stakes_for(positions, reach)
  allocation = allocate(unearned, stakes, reach.basis(), start)
  obligations = positions.map(position => obligation_after(position, reach))
  proof earlier_months_stand(@schedule, start, allocation.lines)
  proof new_shares_are_prorated(obligations, positions, stakes, @schedule, allocation.lines, start)
  contract = Contract {
    name: @name,
    obligations,
    schedule: @schedule.rescheduled(price, kept + allocation.lines),
    last_change: start,
    last_allocation: start,
  }

  catch_up = allocation.lines.filter(line => line.kind is :catch_up).sum(line => line.amount)
  prove if stakes.all(stake => stake.deliveries.is_empty()) { catch_up == unearned }
  Reworked { contract, shares: allocation.shares, catch_up }
}
