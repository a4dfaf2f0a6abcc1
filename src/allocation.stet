// Shares an amount among promises, and turns each share into monthly revenue.
part proofs/allocation

import json { Json }
import time { YearMonth }
import ./money { Money, Price, prorate }
import ./proofs/proration { is_prorated_from, part_earned, prorates_stake }
import ./proofs/sums { append_own_lines }
import ./specs/lines { lines_of, revenue_done, total, total_of, units_ahead, units_done, units_in }

pub type LineKind = delivery | catch_up

// The revenue of one promise in one month. A catch-up delivers no units.
pub data Line { month: YearMonth, promise: Text, kind: LineKind, units: Int, amount: Money }

pub Line is Json

pub type Units = Int where it > 0
pub data Delivery { month: YearMonth, units: Units }

// What a promise has delivered and earned so far.
pub data Past { units: Int = 0, revenue: Money = 0 } where units >= 0

pub fn Past.less(self, part: Past) -> Past {
  Past { units: @units - part.units, revenue: @revenue - part.revenue }
}

// Which of a promise's units a share covers. Those that are done are remeasured, by a catch-up.
pub table Cover    | phrase: Str {
  whats_left       | "what's left"
  since_its_spread | "since its spread"
  all_of_it        | "all of it"
}

// One promise's part in an allocation.
pub data Stake {
  promise: Text,
  weight: Price,               // The standalone value that its share is in proportion to.
  deliveries: List<Delivery>,  // What's still to be delivered, in order.
  cover: Cover = :whats_left,
  past: Past = Past {},  // The work done that it covers, whose revenue is shared again.
}
  where cover is not :whats_left
    or (past.units == 0 and past.revenue == 0 and not deliveries.is_empty())

// What a stake was given. Callers know its cover as two flags, so it's kept that way here alone.
pub data Share {
  promise: Text,
  standalone_value: Money,
  amount: Money,
  is_remeasured: Bool,
  // It's remeasured from its last forward spread, and not its start.
  is_since_spread: Bool = false,
}

fn Stake.share(self, amount: Money) -> Share {
  claim result.amount == amount and result.is_for(self) and result.cover() == @cover

  Share {
    promise: @promise,
    standalone_value: @weight,
    amount,
    is_remeasured: @cover is not :whats_left,
    is_since_spread: @cover is :since_its_spread,
  }
}

internal fn Share.cover(self) -> Cover {
  if @is_since_spread { return :since_its_spread }
  if @is_remeasured { :all_of_it } else { :whats_left }
}

// What an amount is shared in proportion to.
pub type Basis =
  | standalone_value  // The stakes' past revenue is pooled with it.
  | past_revenue      // That revenue stands, and only the difference is shared.

pub data Allocation { shares: List<Share>, lines: List<Line> }

pub spec fn units_due(deliveries: [Delivery], month: YearMonth) -> Int {
  deliveries.sum(delivery => if delivery.month == month { delivery.units } else { 0 })
}

pub spec fn units_staked(stakes: [Stake], promise: Str, month: YearMonth) -> Int {
  stakes.sum(stake => if stake.promise == promise { units_due(stake.deliveries, month) } else { 0 })
}

pub spec fn shares_of(shares: [Share], promise: Str) -> Int {
  shares.sum(share => if share.promise == promise { share.amount.units } else { 0 })
}

pub spec fn reopened_of(stakes: [Stake], promise: Str) -> Int {
  stakes.sum(stake => if stake.promise == promise { stake.past.revenue.units } else { 0 })
}

// A delivery earns its units' part of the share, to within a cent.
pub spec fn is_in_proportion(line: Line, share: Money, past: Past, deliveries: [Delivery]) -> Bool {
  all_units = past.units + deliveries.sum(delivery => delivery.units)
  -all_units < line.amount.units * all_units - share.units * line.units < all_units
}

// Revenue goes from `before` to `after` without going against `change`, or below zero. A change of
// zero doesn't move it.
pub spec fn moves_with(change: Int, before: Int, after: Int) -> Bool {
  after >= 0 and (after <= before or change > 0) and (after >= before or change < 0)
}

pub spec fn has_its_part(share: Money, stake: Stake, difference: Money, stakes: [Stake]) -> Bool {
  to_date = stakes.sum(each => each.past.revenue.units)
  own = stake.past.revenue.units
  -to_date < (share.units - own) * to_date - difference.units * own < to_date
}

pub spec fn is_sound(line: Line, start: YearMonth) -> Bool {
  match line.kind {
    :delivery => line.month >= start and line.amount >= 0
    :catch_up => line.month == start and line.units == 0
  }
}

internal spec fn Share.is_for(self, stake: Stake) -> Bool {
  @promise == stake.promise
    and @standalone_value == stake.weight
    and @is_remeasured == (stake.cover is not :whats_left)
    and @is_since_spread == (stake.cover is :since_its_spread)
}

// Nothing is left to deliver, and there's past revenue to share a difference by.
pub spec fn is_all_past(stakes: [Stake]) -> Bool {
  stakes.all(stake => stake.deliveries.is_empty()) and stakes.any(stake => stake.past.revenue != 0)
}

// Gives each stake its share of `unearned` and the past revenue, and schedules that from `start`
// on.
pub fn allocate(unearned: Money, stakes: [Stake], basis: Basis, start: YearMonth) -> Allocation {
  proved require (basis is :past_revenue) == is_all_past(stakes)
  require every stake in stakes { stake.deliveries.all(delivery => delivery.month >= start) }
  claim total(result.lines) == unearned.units
  claim every line in result.lines { is_sound(line, start) }
  claim if stakes.all(stake => stake.cover is :whats_left) {
    every line in result.lines { line.kind is :delivery }
  }

  // The lines deliver just what the stakes do.
  claim every promise: Text {
    every month: YearMonth {
      units_in(result.lines, promise, month) == units_staked(stakes, promise, month)
    }
  }

  // Each share is within a cent of its exact proportion of the pool.
  spec all_weight = stakes.sum(stake => stake.weight.units)
  spec pooled = unearned.units + stakes.sum(stake => stake.past.revenue.units)

  claim result.shares.size == stakes.size
  claim if all_weight > 0 and basis is :standalone_value {
    every at, stake in stakes {
      -all_weight
        < result.shares[at].amount.units * all_weight - pooled * stake.weight.units
        < all_weight
    }
  }

  // Or else it's the past revenue, and within a cent of that revenue's proportion of the
  // difference.
  claim if basis is :past_revenue {
    every at, stake in stakes {
      has_its_part(result.shares[at].amount, stake, unearned, stakes)
    }
  }

  // With nothing to deliver, it's all a catch-up, and no promise's revenue goes against that.
  claim if stakes.all(stake => stake.deliveries.is_empty()) {
    every line in result.lines { line.kind is :catch_up }
  }

  claim if stakes.all(stake => stake.deliveries.is_empty()) {
    every promise: Text {
      moves_with(
        unearned.units,
        reopened_of(stakes, promise),
        reopened_of(stakes, promise) + total_of(result.lines, promise),
      )
    }
  }

  // Each share describes its stake, and is earned by that promise as it's delivered.
  claim every at, stake in stakes { result.shares[at].is_for(stake) }
  claim every promise: Text {
    total_of(result.lines, promise)
      == shares_of(result.shares, promise) - reopened_of(stakes, promise)
  }

  claim every line in result.lines {
    line.kind is :catch_up or any at, stake in stakes {
      line.promise == stake.promise
        and is_in_proportion(line, result.shares[at].amount, stake.past, stake.deliveries)
    }
  }

  // From month to month, each stake's revenue to date is its share's proportion.
  claim every line in result.lines { stakes.any(stake => stake.promise == line.promise) }
  claim if stakes.all_distinct(stake => stake.promise) {
    every stake in stakes {
      prorates_stake(lines_of(result.lines, stake.promise), stake, start)
    }
  }

  amounts = match basis {
    :standalone_value => by_weight(unearned, stakes)
    :past_revenue => by_past_revenue(unearned, stakes)
  }

  var shares = List<Share>(), lines = List<Line>()
  for at, stake in stakes {
    invariant total(lines)
      == amounts[..at].sum(amount => amount.units)
        - stakes[..at].sum(each => each.past.revenue.units)
    invariant shares.size == at and every done, share in shares { share.amount == amounts[done] }

    // Without this, showing that no promise's revenue falls below zero takes a long search.
    invariant every share in shares { share.amount >= 0 }
    invariant every line in lines { stakes[..at].any(each => each.promise == line.promise) }

    earned = earn(amounts[at], stake.promise, stake.past, stake.deliveries, start)
    proof append_own_lines(lines, earned, stake.promise)
    prove if stakes.all_distinct(each => each.promise) { lines_of(lines, stake.promise) == [] }
    lines.append(earned)
    shares.push(stake.share(amounts[at]))
  }

  // Each stake's revenue moves with the difference, and so each promise's does.
  prove if stakes.all(stake => stake.deliveries.is_empty()) {
    every at, stake in stakes {
      moves_with(unearned.units, stake.past.revenue.units, shares[at].amount.units)
    }
  }

  prove every promise: Text {
    if stakes.all(stake => stake.deliveries.is_empty()) {
      moves_with(unearned.units, reopened_of(stakes, promise), shares_of(shares, promise))
    }
  } by {
    moves_by_name(unearned.units, stakes, shares, promise)
  }

  Allocation { shares, lines }
}

// Pools `unearned` with the stakes' past revenue, and shares that by weight, or equally if nothing
// has a weight. Spare cents go to those that rounding cut the most.
fn by_weight(unearned: Money, stakes: [Stake]) -> List<Money> {
  pool = unearned + stakes.sum(stake => stake.past.revenue)
  pool.split_by_weights(stakes.map(stake => stake.weight.units))
    else pool.split_by_weights(stakes.map(_ => 1))
    else panic("there's at least one stake")
}

// Each stake keeps its past revenue, and gets a part of `difference` in proportion to that. A
// reversal is split as the positive amount would be.
fn by_past_revenue(difference: Money, stakes: [Stake]) -> List<Money> {
  require difference + stakes.sum(stake => stake.past.revenue) >= 0
  claim result.size == stakes.size
  claim result.sum(share => share.units)
    == difference.units + stakes.sum(stake => stake.past.revenue.units)
  claim every at, stake in stakes { has_its_part(result[at], stake, difference, stakes) }
  claim every at, stake in stakes {
    moves_with(difference.units, stake.past.revenue.units, result[at].units)
  }

  parts = difference.split_by_weights(stakes.map(stake => stake.past.revenue.units))
    else panic("there's revenue to date, and no promise's is negative")
  List.filled_by(stakes.size, at => stakes[at].past.revenue + parts[at])
}

// Earns a share over the units in `past` and the deliveries. Revenue to date is what's rounded, and
// not each month's, so rounding never builds up.
pub fn earn(
  share: Money,
  promise: Str,
  past: Past,
  deliveries: [Delivery],
  start: YearMonth,
) -> List<Line> {
  require share >= 0
  proved require deliveries.all(delivery => delivery.month >= start)
  require every at in 1..deliveries.size { deliveries[at - 1].month <= deliveries[at].month }

  claim total(result) == share.units - past.revenue.units
  claim is_prorated_from(result, promise, past.units, past.revenue.units, start)
  claim units_ahead(result, promise, start) == deliveries.sum(each => each.units)
  claim every line in result { is_sound(line, start) and line.promise == promise }
  claim every line in result {
    line.kind is :catch_up or is_in_proportion(line, share, past, deliveries)
  }

  claim every name: Text {
    total_of(result, name) == if name == promise { total(result) } else { 0 }
  }

  claim if deliveries.is_empty() {
    every line in result { line.kind is :catch_up }
  }

  claim if past == Past {} and not deliveries.is_empty() {
    every line in result { line.kind is :delivery }
  }

  claim every name: Text {
    every month: YearMonth {
      units_in(result, name, month)
        == if name == promise { units_due(deliveries, month) } else { 0 }
    }
  }

  all_units = past.units + deliveries.sum(delivery => delivery.units)
  var lines = List<Line>(), done = past.units
  var earned = earned_by(share, done, all_units)
  if earned != past.revenue {
    amount = earned - past.revenue
    lines.push(Line { month: start, promise, kind: :catch_up, units: 0, amount })
  }

  for at, delivery in deliveries {
    invariant done == past.units + deliveries[..at].sum(each => each.units)
    invariant total(lines) == earned.units - past.revenue.units
    invariant earned == earned_by(share, done, all_units)
    invariant every line in lines { line.promise == promise }
    invariant every line in lines {
      line.kind is :catch_up or is_in_proportion(line, share, past, deliveries)
    }

    invariant every name: Text {
      every due: YearMonth {
        units_in(lines, name, due)
          == if name == promise { units_due(deliveries[..at], due) } else { 0 }
      }
    }

    invariant every due: YearMonth {
      units_done(lines, promise, due) + units_ahead(lines, promise, due) == done - past.units
    }

    invariant every due: YearMonth {
      if at == 0 or due > deliveries[at - 1].month {
        past.units + units_done(lines, promise, due) == done
          and past.revenue.units + revenue_done(lines, promise, due) == earned.units
      }
    }

    invariant every due: YearMonth {
      past.revenue.units + revenue_done(lines, promise, due)
        == part_earned(share.units, past.units + units_done(lines, promise, due), all_units)
    }

    Delivery { month, units } = delivery
    done += units
    to_date = earned_by(share, done, all_units)
    prove -all_units < (to_date.units - earned.units) * all_units - share.units * units < all_units
    lines.push(Line { month, promise, kind: :delivery, units, amount: to_date - earned })
    earned = to_date
  }

  lines
}

// A share that covers no units is earned at once. It's a fee for a promise that was canceled before
// it began, or a share of what was left of one that then needed no more work.
fn earned_by(share: Money, done: Int, all_units: Int) -> Money {
  claim result.units == part_earned(share.units, done, all_units)

  if all_units == 0 { share } else { prorate(share, done, all_units) }
}
