// Where each promise stands at the start of a month: what's been delivered, and what's left.
import time { YearMonth }
import ./allocation { Delivery, Line, Past, Stake, reopened_of, units_due, units_staked }
import ./money { Money, Price, prorate }
import ./policy { Remaining }
import ./specs/lines { revenue_done, revenue_to_date, units_ahead, units_done, units_in }
import ./specs/modifications { revalued }
import ./terms {
  Problem, Promise, PromiseKind, Revision, StandalonePrice, all_units_listed, monthly_deliveries,
  units_listed, units_promised,
}

// What a contract remembers of a promise. Its deliveries are in the schedule.
pub data Obligation {
  name: Text,
  kind: PromiseKind,
  standalone_price: Price,
  // What its latest share doesn't cover, which is nothing if that was a share of all of it. The
  // share itself is the rest of its revenue in the schedule.
  before_share: Past = Past {},
}

pub data Position { obligation: Obligation, past: Past = Past {}, remaining: List<Delivery> = [] }

pub spec fn Obligation.is_from(self, promise: Promise) -> Bool {
  @name == promise.name and @kind == promise.kind and @standalone_price == promise.standalone_price
}

pub spec fn Obligation.has_terms_of(self, other: Obligation) -> Bool {
  @name == other.name and @kind == other.kind and @standalone_price == other.standalone_price
}

pub spec fn are_promised(obligations: [Obligation], promises: [Promise]) -> Bool {
  obligations.size == promises.size
    and every at, promise in promises { obligations[at].is_from(promise) }
}

// The units of a promise that are left to deliver in a month.
pub spec fn units_left(positions: [Position], name: Str, month: YearMonth) -> Int {
  positions.sum(position => if position.obligation.name == name {
    units_due(position.remaining, month)
  } else {
    0
  })
}

pub spec fn Position.units_to_come(self) -> Int { @remaining.sum(delivery => delivery.units) }

pub spec fn past_revenue(positions: [Position]) -> Int {
  positions.sum(position => position.past.revenue.units)
}

pub spec fn past_revenue_of(positions: [Position], name: Str) -> Int {
  positions.sum(position => if position.obligation.name == name {
    position.past.revenue.units
  } else {
    0
  })
}

pub spec fn total_value(positions: [Position]) -> Int {
  positions.sum(position => position.obligation.standalone_price.units)
}

pub spec fn Position.has_past_of(self, lines: [Line], start: YearMonth) -> Bool {
  @past.units == units_done(lines, @obligation.name, start)
    and @past.revenue.units == revenue_done(lines, @obligation.name, start)
}

// It has delivered what the lines have before `start`, and has the rest left to deliver.
pub spec fn Position.is_read_from(self, lines: [Line], start: YearMonth) -> Bool {
  name = @obligation.name
  @has_past_of(lines, start)
    and @units_to_come() == units_ahead(lines, name, start)
    and @remaining.all(delivery => delivery.month >= start)
    and every month: YearMonth {
      units_due(@remaining, month) == if month < start { 0 } else { units_in(lines, name, month) }
    }
}

pub spec fn Position.is_revision(self, was: Position, revision: Revision) -> Bool {
  @obligation.name == was.obligation.name
    and @obligation.kind == was.obligation.kind
    and @obligation.before_share == was.obligation.before_share
    and @past == was.past
    and @obligation.standalone_price.units == revalued(
      was.obligation.standalone_price.units,
      was.past.units,
      was.units_to_come(),
      revision,
    )
    and @units_to_come() == all_units_listed(revision.deliveries)
    and every month: YearMonth {
      units_due(@remaining, month) == units_listed(revision.deliveries, month)
    }
}

pub spec fn Position.is_like(self, other: Position) -> Bool {
  @obligation.standalone_price == other.obligation.standalone_price and every month: YearMonth {
    units_due(@remaining, month) == units_due(other.remaining, month)
  }
}

// A catch-up is booked as its month begins, so it's behind any later modification in that month.
pub fn is_past(line: Line, start: YearMonth) -> Bool {
  line.month < start or line.kind is :catch_up
}

// Reads the positions off a schedule's lines. They're keyed by name, in the contract's order.
pub fn positions_at(
  start: YearMonth,
  obligations: [Obligation],
  lines: [Line],
) -> Map<Text, Position> {
  proved require obligations.all_distinct(obligation => obligation.name)
  claim every obligation in obligations { result.get(obligation.name)?.obligation == obligation }
  claim every _, position in result { obligations.has(position.obligation) }
  claim result.keys() == obligations.map(obligation => obligation.name)
  claim past_revenue(result.values()) == revenue_to_date(lines, start)
  claim every line in lines { result.has(line.promise) }
  claim every name, position in result {
    position.obligation.name == name and position.is_read_from(lines, start)
  }

  done = units_done_by(start, lines)
  var positions = Map.of(obligations, obligation => {
    past = Past { units: Int(done.get(obligation.name) else 0) }
    (obligation.name, Position { obligation, past })
  })

  prove every _, each in positions { each.past.revenue == 0 and each.remaining == [] }
  prove every each in positions.values() { each.past.revenue.units == 0 }
  prove past_revenue(positions.values()) == 0
  for at, line in lines {
    invariant every obligation in obligations {
      positions.get(obligation.name)?.obligation == obligation
    }

    invariant every _, each in positions { obligations.has(each.obligation) }
    invariant positions.keys() == obligations.map(obligation => obligation.name)
    invariant past_revenue(positions.values()) == revenue_to_date(lines[..at], start)
    invariant every each in lines[..at] { positions.has(each.promise) }
    invariant every name, each in positions {
      each.obligation.name == name
        and each.past.units == units_done(lines, name, start)
        and each.past.revenue.units == revenue_done(lines[..at], name, start)
    }

    invariant every name, each in positions {
      each.units_to_come() == units_ahead(lines[..at], name, start)
    }

    invariant every _, each in positions { each.remaining.all(due => due.month >= start) }
    invariant every name, each in positions {
      every month: YearMonth {
        units_due(each.remaining, month)
          == if month < start { 0 } else { units_in(lines[..at], name, month) }
      }
    }

    edit position = positions.get(line.promise) else panic("each line belongs to a promise")
    if is_past(line, start) {
      position.past.revenue += line.amount
    } else {
      position.remaining.push(Delivery { month: line.month, units: line.units })
    }
  }

  positions
}

// Each promise's total fits in an Int, but the sum so far may not, until its late units are taken
// off.
fn units_done_by(start: YearMonth, lines: [Line]) -> Map<Text, i128> {
  claim every name: Text { (result.get(name) else 0) == units_done(lines, name, start) }

  var done = Map<Text, i128>()
  for at, line in lines {
    invariant every name: Text {
      (done.get(name) else 0) == units_done(lines[..at], name, start)
    }

    if is_past(line, start) { done.get_or_insert(line.promise, 0) += line.units }
  }

  done
}

// Returns the positions of new promises, which may be delivered from `start` on.
pub fn unstarted(promises: [Promise], start: YearMonth) -> List<Position> {
  claim if promises.is_empty() { succeeds }
  claim if succeeds {
    result.size == promises.size
      and every at, promise in promises { result[at].obligation.is_from(promise) }
  }

  claim if succeeds {
    every position in result {
      position.past == Past {} and not position.remaining.is_empty()
    }
  }

  claim if succeeds { result.all_distinct(position => position.obligation.name) }
  claim if succeeds {
    every name: Text {
      every month: YearMonth {
        units_left(result, name, month) == units_promised(promises, name, month)
      }
    }
  }

  var names = Set<Text>(), positions = List<Position>()
  for promise in promises {
    Promise { name, kind, standalone_price, deliveries } = promise
    if names.has(name) { fail Problem.repeated_promise(name) }
    names.add(name)
    remaining = monthly_deliveries(name, deliveries, start)
    if remaining.is_empty() { fail Problem.nothing_to_deliver(name) }
    positions.push(Position { obligation: Obligation { name, kind, standalone_price }, remaining })
  }

  positions
}

pub fn Position.reprice(edit self, standalone_price: StandalonePrice) {
  if @all_units() == 0 { fail Problem.nothing_to_deliver(@obligation.name) }
  @obligation.standalone_price = standalone_price
}

// Replaces what's left to deliver from `start` on, and revalues the promise.
pub fn Position.revised(self, revision: Revision, start: YearMonth) -> Position {
  claim if succeeds { result.is_revision(self, revision) }

  remaining = monthly_deliveries(revision.promise, revision.deliveries, start)
  all_units = @past.units.checked_add(remaining.sum(delivery => delivery.units))
    else fail Problem.too_many_units(revision.promise)

  // A promise that's canceled before it begins is worth nothing.
  standalone_price = if all_units == 0 {
    0
  } else {
    revision.standalone_price else @usual_price_of(all_units)
  }

  Position { obligation: Obligation { ..@obligation, standalone_price }, past: @past, remaining }
}

// Whether it has another value than `was`, or other units left in some month.
pub fn Position.differs_from(self, was: Position) -> Bool {
  claim result == not @is_like(was)

  if @obligation.standalone_price != was.obligation.standalone_price { return true }
  var gained = Map<YearMonth, Int>()
  for at, delivery in @remaining {
    invariant every month: YearMonth {
      (gained.get(month) else 0) == units_due(@remaining[..at], month)
    }

    gained.get_or_insert(delivery.month, 0) += delivery.units
  }

  for at, delivery in was.remaining {
    invariant every month: YearMonth {
      (gained.get(month) else 0)
        == units_due(@remaining, month) - units_due(was.remaining[..at], month)
    }

    gained.get_or_insert(delivery.month, 0) -= delivery.units
  }

  gained.any((_, units) => units != 0)
}

// The standalone price of this many units, which is at least a cent.
fn Position.usual_price_of(self, units: Int) -> Price {
  spec old_units = @past.units + @units_to_come()

  claim if succeeds and units >= 0 {
    old_units > 0
      and result.units
        == max(1, (2 * @obligation.standalone_price.units * units + old_units) / (2 * old_units))
  }

  if @all_units() == 0 { fail Problem.needs_standalone_price(@obligation.name) }
  scaled = @obligation.standalone_price.mul_div(units, @all_units(), :half_up)
    else fail Problem.too_much_money
  Price.of(max(scaled, 0.01)) else fail Problem.too_much_money
}

fn Position.is_unfinished(self) -> Bool { not @remaining.is_empty() }

// What's left of such a promise isn't distinct from what has been delivered.
pub fn Position.is_part_done(self) -> Bool {
  @obligation.kind is :single_obligation and @past.units > 0 and @is_unfinished()
}

pub fn Position.units_remaining(self) -> Int { @remaining.sum(delivery => delivery.units) }
pub fn Position.all_units(self) -> Int { @past.units + @remaining.sum(delivery => delivery.units) }

// It's part done, and its latest share leaves out units that were done before a forward spread.
pub fn Position.is_spread_work(self) -> Bool {
  @is_part_done() and @obligation.before_share.units > 0
}

// The standalone value of its units after the first `done`, which is at least a cent.
fn Position.value_after(self, done: Int) -> Price {
  all_units = @all_units()
  max(prorate(@obligation.standalone_price, all_units - done, all_units), 0.01)
}

// The stake of what's left of the promise.
fn Position.forward_stake(self) -> Stake {
  Stake { promise: @obligation.name, weight: @value_after(@past.units), deliveries: @remaining }
}

// The stake of the units that its latest share covers, measured again.
fn Position.stake_since_spread(self) -> Stake {
  Stake {
    promise: @obligation.name,
    weight: @value_after(@obligation.before_share.units),
    deliveries: @remaining,
    past: @past.less(@obligation.before_share),
    is_since_spread: true,
  }
}

// The stake of the whole promise, measured again from its start.
fn Position.whole_stake(self) -> Stake {
  weight = @obligation.standalone_price
  Stake { promise: @obligation.name, weight, deliveries: @remaining, past: @past }
}

pub spec fn Position.is_begun_whole(self) -> Bool {
  @obligation.kind is :single_obligation and @past.units > 0
}

pub fn what_remains(positions: [Position]) -> Remaining {
  spec has_part_done = positions.any(each => each.units_to_come() > 0 and each.is_begun_whole())
  spec has_distinct = positions.any(each => each.units_to_come() > 0 and not each.is_begun_whole())

  claim (result is :part_done | :mixed) == has_part_done
  claim (result is :distinct | :mixed) == has_distinct

  unfinished = positions.count(position => position.is_unfinished())
  part_done = positions.count(position => position.is_part_done())
  if unfinished == 0 { return :nothing }
  if part_done == 0 { :distinct } else if part_done == unfinished { :part_done } else { :mixed }
}

// The stakes have all that's left to deliver, and nothing more.
pub spec fn keep_deliveries(stakes: [Stake], positions: [Position]) -> Bool {
  every name: Text {
    every month: YearMonth {
      units_staked(stakes, name, month) == units_left(positions, name, month)
    }
  }
}

// Each stake is of one of the positions, and no position has two.
pub spec fn are_stakes_of(stakes: [Stake], positions: [Position]) -> Bool {
  stakes.all_distinct(stake => stake.promise)
    and every stake in stakes { positions.any(each => each.obligation.name == stake.promise) }
}

// It's the part of the position's past that the stake doesn't cover.
pub spec fn is_left_out(part: Past, position: Position, stake: Stake) -> Bool {
  part.units == position.past.units - (stake.past?.units else 0)
    and part.revenue.units == position.past.revenue.units - stake.reopened().units
}

// Only what's left to deliver takes part in a forward spread.
pub fn forward_stakes(positions: [Position]) -> List<Stake> {
  claim every stake in result { stake.past is none }
  claim every position in positions {
    position.remaining.is_empty() or result.any(stake => stake.promise == position.obligation.name)
  }

  claim keep_deliveries(result, positions)
  claim if positions.all_distinct(each => each.obligation.name) { are_stakes_of(result, positions) }

  positions.filter(position => position.is_unfinished()).map(position => position.forward_stake())
}

// What to remember of each promise once the stakes have their shares. One without a stake keeps the
// share that it had.
pub fn obligations_after(positions: [Position], stakes: [Stake]) -> List<Obligation> {
  proved require stakes.all_distinct(stake => stake.promise)
  claim result.size == positions.size and every at, position in positions {
    result[at].has_terms_of(position.obligation) and every stake in stakes {
      if stake.promise == position.obligation.name {
        is_left_out(result[at].before_share, position, stake)
      }
    }
  }

  covered = Map.of(stakes, stake => (stake.promise[..], stake.past else Past {}))
  positions.map(position => Obligation {
    ..position.obligation,
    before_share: match covered.get(position.obligation.name) {
      some(past) => position.past.less(past)
      none => position.obligation.before_share
    },
  })
}

// Which promises a catch-up remeasures.
pub type Reach =
  | part_done_work      // The other unfinished promises are spread forward.
  | work_since_spreads  // The same, but what forward spreads left out of that work still stands.
  | all_for_lack_of_part_done_work
  | all_for_lack_of_price  // The price is below the revenue that would otherwise stand.

// The revenue that a catch-up of part-done work remeasures, if forward spreads stand.
pub spec fn Position.at_stake(self) -> Int {
  if not @is_part_done() { return 0 }
  @past.revenue.units - if @is_spread_work() { @obligation.before_share.revenue.units } else { 0 }
}

pub fn catch_up_reach(positions: [Position], unearned: Money) -> Reach {
  claim (result is :work_since_spreads)
    == (positions.any(each => each.is_spread_work())
      and unearned.units + positions.sum(each => each.at_stake()) >= 0)

  part_done = positions.filter(position => position.is_part_done())
  if part_done.is_empty() { return :all_for_lack_of_part_done_work }
  pool = unearned + part_done.sum(position => position.past.revenue)
  spread = part_done.filter(position => position.is_spread_work())
  standing = spread.sum(position => position.obligation.before_share.revenue)
  if not spread.is_empty() and pool >= standing { return :work_since_spreads }
  if pool < 0 { :all_for_lack_of_price } else { :part_done_work }
}

pub fn catch_up_stakes(positions: [Position], unearned: Money) -> List<Stake> {
  claim keep_deliveries(result, positions)
  claim if positions.all_distinct(each => each.obligation.name) { are_stakes_of(result, positions) }
  claim if positions.all(position => position.remaining.is_empty()) {
    result.all(stake => stake.deliveries.is_empty()) and every name: Text {
      reopened_of(result, name) == past_revenue_of(positions, name)
    }
  }

  claim if unearned.units + positions.sum(each => each.at_stake()) >= 0 {
    every position in positions {
      not position.is_spread_work()
        or result.any(
          stake => stake.promise == position.obligation.name
            and is_left_out(position.obligation.before_share, position, stake)
        )
    }
  }

  reach = catch_up_reach(positions, unearned)
  if reach is :all_for_lack_of_part_done_work | :all_for_lack_of_price {
    return positions.map(position => position.whole_stake())
  }

  positions.filter(position => position.is_unfinished()).map(position => {
    if reach is :work_since_spreads and position.is_spread_work() {
      return position.stake_since_spread()
    }

    if position.is_part_done() { position.whole_stake() } else { position.forward_stake() }
  })
}
