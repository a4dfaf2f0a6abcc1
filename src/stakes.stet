// Decides how far back a sharing of the price reaches, and from that, each promise's stake in it.
import time { YearMonth }
import ./allocation { Basis, Cover, Past, Stake, is_all_past, reopened_of, units_staked }
import ./money { Money, Price, prorate }
import ./positions { Obligation, Position, past_revenue_of, units_left }

// Which past work is remeasured. A catch-up is any case but the first.
pub type Reach =
  | no_past_work        // As in a forward spread, or a new contract.
  | part_done_work      // The other unfinished promises are spread forward.
  | work_since_spreads  // The same, but what forward spreads left out of that work still stands.
  | all_for_lack_of_part_done_work
  | all_for_lack_of_price  // The price is below the revenue that would otherwise stand.
  | only_difference        // Nothing is left to deliver, so the difference goes by past revenue.

pub fn catch_up_reach(positions: [Position], unearned: Money) -> Reach {
  claim result is not :no_past_work and suits(result, positions)
  claim (result is :work_since_spreads)
    == (positions.any(each => each.is_spread_work())
      and unearned.units + positions.sum(each => at_stake(each)) >= 0)

  is_over = not positions.any(position => position.is_unfinished())
  if is_over and positions.any(position => position.past.revenue != 0) { return :only_difference }
  part_done = positions.filter(position => position.is_part_done())
  if part_done.is_empty() { return :all_for_lack_of_part_done_work }
  pool = unearned + part_done.sum(position => position.past.revenue)
  spread = part_done.filter(position => position.is_spread_work())
  standing = spread.sum(position => position.obligation.before_share.revenue)
  prove pool.units - standing.units == unearned.units + positions.sum(each => at_stake(each))
  if not spread.is_empty() and pool >= standing { return :work_since_spreads }
  if pool < 0 { :all_for_lack_of_price } else { :part_done_work }
}

pub fn Reach.basis(self) -> Basis {
  if self is :only_difference { :past_revenue } else { :standalone_value }
}

// What a promise's new share would cover.
fn cover_of(position: Position, reach: Reach) -> Cover {
  match reach {
    :work_since_spreads if position.is_spread_work() => :since_its_spread
    :work_since_spreads | :part_done_work if position.is_part_done() => :all_of_it
    :work_since_spreads | :part_done_work | :no_past_work => :whats_left
    :all_for_lack_of_part_done_work | :all_for_lack_of_price | :only_difference => :all_of_it
  }
}

// A finished promise only gets a new share if all of it is remeasured.
fn has_stake(position: Position, reach: Reach) -> Bool {
  position.is_unfinished() or cover_of(position, reach) is :all_of_it
}

pub fn stakes_for(positions: [Position], reach: Reach) -> List<Stake> {
  proved require positions.all_distinct(each => each.obligation.name), suits(reach, positions)
  claim keep_deliveries(result, positions) and name_distinct_positions(result, positions)
  claim is_all_past(result) == (reach is :only_difference)
  claim if reach is :no_past_work { result.all(stake => stake.cover is :whats_left) }
  claim if reach is not :no_past_work and positions.all(position => position.remaining.is_empty()) {
    result.all(stake => stake.deliveries.is_empty()) and every name: Text {
      reopened_of(result, name) == past_revenue_of(positions, name)
    }
  }

  claim every position in positions {
    every stake in result {
      if stake.promise == position.obligation.name {
        is_left_out(obligation_after(position, reach).before_share, position, stake)
      }
    }
  }

  var stakes = List<Stake>()
  for at, position in positions {
    invariant every stake in stakes { positions[..at].any(each => is_stake_of(stake, each, reach)) }
    invariant every each in positions[..at] {
      not has_stake(each, reach) or stakes.any(stake => is_stake_of(stake, each, reach))
    }

    invariant if positions.all(each => cover_of(each, reach) is :all_of_it) {
      every name: Text {
        reopened_of(stakes, name) == past_revenue_of(positions[..at], name)
      }
    }

    if has_stake(position, reach) { stakes.push(stake_of(position, reach)) }
  }

  stakes
}

// What to remember of a promise once the stakes have their shares. One without a stake keeps the
// share that it had.
pub fn obligation_after(position: Position, reach: Reach) -> Obligation {
  claim result.has_terms_of(position.obligation) and lets_stand(result, position, reach)

  if not has_stake(position, reach) { return position.obligation }
  before_share = uncovered_past(position, cover_of(position, reach))
  Obligation { ..position.obligation, before_share }
}

fn stake_of(position: Position, reach: Reach) -> Stake {
  proved require has_stake(position, reach)
  claim is_stake_of(result, position, reach)

  cover = cover_of(position, reach)
  Position { obligation, past, remaining } = position
  uncovered = uncovered_past(position, cover)
  weight = if cover is :all_of_it {
    obligation.standalone_price
  } else {
    value_of_units_after(position, uncovered.units)
  }

  Stake {
    promise: obligation.name,
    weight,
    deliveries: remaining,
    cover,
    past: past.less(uncovered),
  }
}

// The work done that a new share leaves out, and whose revenue stands.
fn uncovered_past(position: Position, cover: Cover) -> Past {
  match cover {
    :whats_left => position.past
    :since_its_spread => position.obligation.before_share
    :all_of_it => Past {}
  }
}

// The standalone value of its units after the first `done`, which is at least a cent.
fn value_of_units_after(position: Position, done: Int) -> Price {
  all_units = position.all_units()
  max(prorate(position.obligation.standalone_price, all_units - done, all_units), 0.01)
}

// A catch-up with nothing left to deliver takes in every promise, and shares only the difference
// just when there's past revenue.
pub spec fn suits(reach: Reach, positions: [Position]) -> Bool {
  is_over = positions.all(each => each.remaining.is_empty())
  has_revenue = positions.any(each => each.past.revenue != 0)
  match reach {
    :no_past_work => true
    :only_difference => is_over and has_revenue
    :all_for_lack_of_part_done_work => not (is_over and has_revenue)
    :part_done_work | :work_since_spreads | :all_for_lack_of_price => not is_over
  }
}

// A forward spread leaves all past work out of a new share, and a catch-up since it still does.
pub spec fn lets_stand(after: Obligation, position: Position, reach: Reach) -> Bool {
  match reach {
    :no_past_work if not position.remaining.is_empty() => after.before_share == position.past
    :work_since_spreads if position.is_spread_work() =>
      after.before_share == position.obligation.before_share
    else => true
  }
}

// The revenue that a catch-up of part-done work remeasures, if forward spreads stand.
pub spec fn at_stake(position: Position) -> Int {
  if not position.is_part_done() { return 0 }
  position.past.revenue.units
    - if position.is_spread_work() { position.obligation.before_share.revenue.units } else { 0 }
}

// The stakes have all that's left to deliver, and nothing more.
pub spec fn keep_deliveries(stakes: [Stake], positions: [Position]) -> Bool {
  every name: Text {
    every month: YearMonth {
      units_staked(stakes, name, month) == units_left(positions, name, month)
    }
  }
}

// Each stake is of one of the positions, and no position has two.
pub spec fn name_distinct_positions(stakes: [Stake], positions: [Position]) -> Bool {
  stakes.all_distinct(stake => stake.promise)
    and every stake in stakes { positions.any(each => each.obligation.name == stake.promise) }
}

spec fn is_stake_of(stake: Stake, position: Position, reach: Reach) -> Bool {
  has_stake(position, reach)
    and stake.promise == position.obligation.name
    and stake.deliveries == position.remaining
    and stake.cover == cover_of(position, reach)
    and is_left_out(uncovered_past(position, stake.cover), position, stake)
}

// It's the part of the position's past that the stake doesn't cover.
pub spec fn is_left_out(part: Past, position: Position, stake: Stake) -> Bool {
  part.units == position.past.units - stake.past.units
    and part.revenue.units == position.past.revenue.units - stake.past.revenue.units
}
