// Chooses the stakes for each treatment: which promises share the price, and for which of their
// units.
import time { YearMonth }
import ./allocation { Past, Stake, reopened_of, units_staked }
import ./money { Money, Price, prorate }
import ./positions { Obligation, Position, past_revenue_of, units_left }

// Which promises a catch-up remeasures.
pub type Reach =
  | part_done_work      // The other unfinished promises are spread forward.
  | work_since_spreads  // The same, but what forward spreads left out of that work still stands.
  | all_for_lack_of_part_done_work
  | all_for_lack_of_price  // The price is below the revenue that would otherwise stand.

// The revenue that a catch-up of part-done work remeasures, if forward spreads stand.
pub spec fn at_stake(position: Position) -> Int {
  if not position.is_part_done() { return 0 }
  position.past.revenue.units
    - if position.is_spread_work() { position.obligation.before_share.revenue.units } else { 0 }
}

pub fn catch_up_reach(positions: [Position], unearned: Money) -> Reach {
  claim (result is :work_since_spreads)
    == (positions.any(each => each.is_spread_work())
      and unearned.units + positions.sum(each => at_stake(each)) >= 0)

  part_done = positions.filter(position => position.is_part_done())
  if part_done.is_empty() { return :all_for_lack_of_part_done_work }
  pool = unearned + part_done.sum(position => position.past.revenue)
  spread = part_done.filter(position => position.is_spread_work())
  standing = spread.sum(position => position.obligation.before_share.revenue)
  if not spread.is_empty() and pool >= standing { return :work_since_spreads }
  if pool < 0 { :all_for_lack_of_price } else { :part_done_work }
}

// Only what's left to deliver takes part in a forward spread.
pub fn forward_stakes(positions: [Position]) -> List<Stake> {
  claim every stake in result { stake.past is none }
  claim every position in positions {
    position.remaining.is_empty() or result.any(stake => stake.promise == position.obligation.name)
  }

  claim keep_deliveries(result, positions)
  claim if positions.all_distinct(each => each.obligation.name) { are_stakes_of(result, positions) }

  positions.filter(position => position.is_unfinished()).map(position => forward_stake(position))
}

pub fn catch_up_stakes(positions: [Position], unearned: Money) -> List<Stake> {
  claim keep_deliveries(result, positions)
  claim if positions.all_distinct(each => each.obligation.name) { are_stakes_of(result, positions) }
  claim if positions.all(position => position.remaining.is_empty()) {
    result.all(stake => stake.deliveries.is_empty()) and every name: Text {
      reopened_of(result, name) == past_revenue_of(positions, name)
    }
  }

  claim if unearned.units + positions.sum(each => at_stake(each)) >= 0 {
    every position in positions {
      not position.is_spread_work()
        or result.any(
          stake => stake.promise == position.obligation.name
            and is_left_out(position.obligation.before_share, position, stake)
        )
    }
  }

  reach = catch_up_reach(positions, unearned)
  if reach is :all_for_lack_of_part_done_work | :all_for_lack_of_price {
    return positions.map(position => whole_stake(position))
  }

  positions.filter(position => position.is_unfinished()).map(position => {
    if reach is :work_since_spreads and position.is_spread_work() {
      return stake_since_spread(position)
    }

    if position.is_part_done() { whole_stake(position) } else { forward_stake(position) }
  })
}

// The stake of what's left of the promise.
fn forward_stake(position: Position) -> Stake {
  Stake {
    promise: position.obligation.name,
    weight: value_of_units_after(position, position.past.units),
    deliveries: position.remaining,
  }
}

// The stake of the units that its latest share covers, measured again.
fn stake_since_spread(position: Position) -> Stake {
  Stake {
    promise: position.obligation.name,
    weight: value_of_units_after(position, position.obligation.before_share.units),
    deliveries: position.remaining,
    past: position.past.less(position.obligation.before_share),
    is_since_spread: true,
  }
}

// The stake of the whole promise, measured again from its start.
fn whole_stake(position: Position) -> Stake {
  weight = position.obligation.standalone_price
  Stake {
    promise: position.obligation.name,
    weight,
    deliveries: position.remaining,
    past: position.past,
  }
}

// The standalone value of its units after the first `done`, which is at least a cent.
fn value_of_units_after(position: Position, done: Int) -> Price {
  all_units = position.all_units()
  max(prorate(position.obligation.standalone_price, all_units - done, all_units), 0.01)
}

// What to remember of each promise once the stakes have their shares. One without a stake keeps the
// share that it had.
pub fn obligations_after(positions: [Position], stakes: [Stake]) -> List<Obligation> {
  proved require stakes.all_distinct(stake => stake.promise)
  claim result.size == positions.size and every at, position in positions {
    result[at].has_terms_of(position.obligation) and every stake in stakes {
      if stake.promise == position.obligation.name {
        is_left_out(result[at].before_share, position, stake)
      }
    }
  }

  covered = Map.of(stakes, stake => (stake.promise[..], stake.past else Past {}))
  positions.map(position => Obligation {
    ..position.obligation,
    before_share: match covered.get(position.obligation.name) {
      some(past) => position.past.less(past)
      none => position.obligation.before_share
    },
  })
}

// The stakes have all that's left to deliver, and nothing more.
pub spec fn keep_deliveries(stakes: [Stake], positions: [Position]) -> Bool {
  every name: Text {
    every month: YearMonth {
      units_staked(stakes, name, month) == units_left(positions, name, month)
    }
  }
}

// Each stake is of one of the positions, and no position has two.
pub spec fn are_stakes_of(stakes: [Stake], positions: [Position]) -> Bool {
  stakes.all_distinct(stake => stake.promise)
    and every stake in stakes { positions.any(each => each.obligation.name == stake.promise) }
}

// It's the part of the position's past that the stake doesn't cover.
pub spec fn is_left_out(part: Past, position: Position, stake: Stake) -> Bool {
  part.units == position.past.units - (stake.past?.units else 0)
    and part.revenue.units == position.past.revenue.units - stake.reopened().units
}
