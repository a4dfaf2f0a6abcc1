// Where each promise stands at the start of a month: what's been delivered, and what's left.
import ./allocation { Delivery, Stake }
import ./money { Price }
import ./terms { Problem, Promise, PromiseKind, monthly_deliveries }

// What a contract remembers of a promise. Its deliveries are in the schedule.
pub data Obligation { name: Text, kind: PromiseKind, standalone_price: Price }

pub data Position { obligation: Obligation, remaining: List<Delivery> }

// Returns the positions of promises that haven't been started.
pub fn unstarted(promises: [Promise]) -> List<Position> {
  var names = Set<Text>(), positions = List<Position>()
  for promise in promises {
    Promise { name, kind, standalone_price, deliveries } = promise
    if names.has(name) { fail Problem.repeated_promise(name) }
    names.add(name)
    remaining = monthly_deliveries(name, deliveries)
    if remaining.is_empty() { fail Problem.nothing_to_deliver(name) }
    positions.push(Position { obligation: Obligation { name, kind, standalone_price }, remaining })
  }

  positions
}

// The stake of the whole promise.
pub fn Position.whole_stake(self) -> Stake {
  Stake { promise: @obligation.name, weight: @obligation.standalone_price, deliveries: @remaining }
}
