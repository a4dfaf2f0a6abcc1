// Where each promise stands at the start of a month: what's been delivered, and what's left.
import time { YearMonth }
import ./allocation { Delivery, Line, Past, units_due }
import ./money { Price }
import ./policy { Remaining }
import ./specs/lines { revenue_done, revenue_to_date, units_ahead, units_done, units_in }
import ./terms { Problem, Promise, PromiseKind, monthly_deliveries, units_promised }

// What a contract remembers of a promise. Its deliveries are in the schedule.
pub data Obligation {
  name: Text,
  kind: PromiseKind,
  standalone_price: Price,
  // What its latest share doesn't cover, which is nothing if that was a share of all of it. The
  // share itself is the rest of its revenue in the schedule.
  before_share: Past = Past {},
}

pub data Position { obligation: Obligation, past: Past = Past {}, remaining: List<Delivery> = [] }

pub spec fn Obligation.is_from(self, promise: Promise) -> Bool {
  @name == promise.name and @kind == promise.kind and @standalone_price == promise.standalone_price
}

pub spec fn Obligation.has_terms_of(self, other: Obligation) -> Bool {
  @name == other.name and @kind == other.kind and @standalone_price == other.standalone_price
}

pub spec fn are_promised(obligations: [Obligation], promises: [Promise]) -> Bool {
  obligations.size == promises.size
    and every at, promise in promises { obligations[at].is_from(promise) }
}

// The units of a promise that are left to deliver in a month.
pub spec fn units_left(positions: [Position], name: Str, month: YearMonth) -> Int {
  positions.sum(position => if position.obligation.name == name {
    units_due(position.remaining, month)
  } else {
    0
  })
}

pub spec fn Position.units_to_come(self) -> Int { @remaining.sum(delivery => delivery.units) }

pub spec fn past_revenue(positions: [Position]) -> Int {
  positions.sum(position => position.past.revenue.units)
}

pub spec fn past_revenue_of(positions: [Position], name: Str) -> Int {
  positions.sum(position => if position.obligation.name == name {
    position.past.revenue.units
  } else {
    0
  })
}

pub spec fn total_value(positions: [Position]) -> Int {
  positions.sum(position => position.obligation.standalone_price.units)
}

pub spec fn Position.has_past_of(self, lines: [Line], start: YearMonth) -> Bool {
  @past.units == units_done(lines, @obligation.name, start)
    and @past.revenue.units == revenue_done(lines, @obligation.name, start)
}

// It has delivered what the lines have before `start`, and has the rest left to deliver.
pub spec fn Position.is_read_from(self, lines: [Line], start: YearMonth) -> Bool {
  name = @obligation.name
  @has_past_of(lines, start)
    and @units_to_come() == units_ahead(lines, name, start)
    and @remaining.all(delivery => delivery.month >= start)
    and every month: YearMonth {
      units_due(@remaining, month) == if month < start { 0 } else { units_in(lines, name, month) }
    }
}

pub spec fn Position.is_like(self, other: Position) -> Bool {
  @obligation.standalone_price == other.obligation.standalone_price and every month: YearMonth {
    units_due(@remaining, month) == units_due(other.remaining, month)
  }
}

// A catch-up is booked as its month begins, so it's behind any later modification in that month.
pub fn is_past(line: Line, start: YearMonth) -> Bool {
  line.month < start or line.kind is :catch_up
}

// Reads the positions off a schedule's lines. They're keyed by name, in the contract's order.
pub fn positions_at(
  start: YearMonth,
  obligations: [Obligation],
  lines: [Line],
) -> Map<Text, Position> {
  proved require obligations.all_distinct(obligation => obligation.name)
  claim every obligation in obligations { result.get(obligation.name)?.obligation == obligation }
  claim every _, position in result { obligations.has(position.obligation) }
  claim result.keys() == obligations.map(obligation => obligation.name)
  claim past_revenue(result.values()) == revenue_to_date(lines, start)
  claim every line in lines { result.has(line.promise) }
  claim every name, position in result {
    position.obligation.name == name and position.is_read_from(lines, start)
  }

  done = units_by_promise(lines, :done, start)
  var positions = Map.of(obligations, obligation => {
    past = Past { units: Int(done.get(obligation.name) else 0) }
    (obligation.name, Position { obligation, past })
  })

  prove every _, each in positions { each.past.revenue == 0 and each.remaining == [] }
  prove every each in positions.values() { each.past.revenue.units == 0 }
  prove past_revenue(positions.values()) == 0
  for at, line in lines {
    invariant every obligation in obligations {
      positions.get(obligation.name)?.obligation == obligation
    }

    invariant every _, each in positions { obligations.has(each.obligation) }
    invariant positions.keys() == obligations.map(obligation => obligation.name)
    invariant past_revenue(positions.values()) == revenue_to_date(lines[..at], start)
    invariant every each in lines[..at] { positions.has(each.promise) }
    invariant every name, each in positions {
      each.obligation.name == name
        and each.past.units == units_done(lines, name, start)
        and each.past.revenue.units == revenue_done(lines[..at], name, start)
    }

    invariant every name, each in positions {
      each.units_to_come() == units_ahead(lines[..at], name, start)
    }

    invariant every _, each in positions { each.remaining.all(due => due.month >= start) }
    invariant every name, each in positions {
      every month: YearMonth {
        units_due(each.remaining, month)
          == if month < start { 0 } else { units_in(lines[..at], name, month) }
      }
    }

    edit position = positions.get(line.promise) else panic("each line belongs to a promise")
    if is_past(line, start) {
      position.past.revenue += line.amount
    } else {
      position.remaining.push(Delivery { month: line.month, units: line.units })
    }
  }

  positions
}

// The lines that are past as a month begins, or the others.
pub type Side = done | ahead

// Adds up each promise's units on one side of `start`. Its total fits in an Int, but the sum so far
// may not, until its late units are taken off.
pub fn units_by_promise(lines: [Line], side: Side, start: YearMonth) -> Map<Text, i128> {
  claim every name: Text {
    (result.get(name) else 0) == units_on(side, lines, name, start)
  }

  var units = Map<Text, i128>()
  for at, line in lines {
    invariant every name: Text {
      (units.get(name) else 0) == units_on(side, lines[..at], name, start)
    }

    if is_past(line, start) == (side is :done) {
      units.get_or_insert(line.promise, 0) += line.units
    }
  }

  units
}

pub spec fn units_on(side: Side, lines: [Line], name: Str, start: YearMonth) -> Int {
  match side {
    :done => units_done(lines, name, start)
    :ahead => units_ahead(lines, name, start)
  }
}

// Returns the positions of new promises, which may be delivered from `start` on.
pub fn unstarted(promises: [Promise], start: YearMonth) -> List<Position> {
  claim if promises.is_empty() { succeeds }
  claim if succeeds {
    result.size == promises.size
      and every at, promise in promises { result[at].obligation.is_from(promise) }
  }

  claim if succeeds {
    every position in result {
      position.past == Past {} and not position.remaining.is_empty()
    }
  }

  claim if succeeds { result.all_distinct(position => position.obligation.name) }
  claim if succeeds {
    every name: Text {
      every month: YearMonth {
        units_left(result, name, month) == units_promised(promises, name, month)
      }
    }
  }

  var names = Set<Text>(), positions = List<Position>()
  for promise in promises {
    Promise { name, kind, standalone_price, deliveries } = promise
    if names.has(name) { fail Problem.repeated_promise(name) }
    names.add(name)
    remaining = monthly_deliveries(name, deliveries, start, :delivered_too_early(name, start))
    if remaining.is_empty() { fail Problem.nothing_to_deliver(name) }
    positions.push(Position { obligation: Obligation { name, kind, standalone_price }, remaining })
  }

  positions
}

// Whether it has another value than `was`, or other units left in some month.
pub fn Position.differs_from(self, was: Position) -> Bool {
  claim result == not @is_like(was)

  if @obligation.standalone_price != was.obligation.standalone_price { return true }
  var gained = Map<YearMonth, Int>()
  for at, delivery in @remaining {
    invariant every month: YearMonth {
      (gained.get(month) else 0) == units_due(@remaining[..at], month)
    }

    gained.get_or_insert(delivery.month, 0) += delivery.units
  }

  for at, delivery in was.remaining {
    invariant every month: YearMonth {
      (gained.get(month) else 0)
        == units_due(@remaining, month) - units_due(was.remaining[..at], month)
    }

    gained.get_or_insert(delivery.month, 0) -= delivery.units
  }

  gained.any((_, units) => units != 0)
}

pub fn Position.is_unfinished(self) -> Bool { not @remaining.is_empty() }

// What's left of such a promise isn't distinct from what has been delivered.
pub fn Position.is_part_done(self) -> Bool {
  @obligation.kind is :single_obligation and @past.units > 0 and @is_unfinished()
}

pub fn Position.units_remaining(self) -> Int { @remaining.sum(delivery => delivery.units) }

pub fn Position.all_units(self) -> Int {
  claim result == @past.units + @units_to_come()

  @past.units + @units_remaining()
}

// It's part done, and its latest share leaves out units that were done before a forward spread.
pub fn Position.is_spread_work(self) -> Bool {
  @is_part_done() and @obligation.before_share.units > 0
}

pub spec fn Position.is_begun_whole(self) -> Bool {
  @obligation.kind is :single_obligation and @past.units > 0
}

pub fn what_remains(positions: [Position]) -> Remaining {
  spec has_part_done = positions.any(each => each.units_to_come() > 0 and each.is_begun_whole())
  spec has_distinct = positions.any(each => each.units_to_come() > 0 and not each.is_begun_whole())

  claim (result is :part_done | :mixed) == has_part_done
  claim (result is :distinct | :mixed) == has_distinct

  unfinished = positions.count(position => position.is_unfinished())
  part_done = positions.count(position => position.is_part_done())
  if unfinished == 0 { return :nothing }
  if part_done == 0 { :distinct } else if part_done == unfinished { :part_done } else { :mixed }
}
