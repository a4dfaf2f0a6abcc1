// Checks a modification against its contract, and gathers the facts that the policy asks about.
import time { YearMonth }
import ./money { Money, Price }
import ./policy { Facts, Scope }
import ./positions { Obligation, Position, positions_at, unstarted, what_remains }
import ./schedule { Schedule }
import ./terms { Modification, Problem, Revision }

pub data Assessment {
  price: Price,               // The modified price.
  added: List<Position>,      // The new promises.
  positions: List<Position>,  // Every promise as modified, including the new ones.
  facts: Facts,
}

pub fn assess(
  modification: Modification,
  start: YearMonth,
  obligations: [Obligation],
  schedule: Schedule,
) -> Assessment {
  claim if succeeds { result.price == schedule.price + modification.price_change }

  price_change = modification.price_change
  scope = scope_of(modification)
  if scope is :unchanged and price_change == 0 { fail Problem.no_change }
  price = schedule.price + price_change
  if price < 0 { fail Problem.negative_price(price) }

  var existing = positions_at(start, obligations, schedule.lines())
  for name, standalone_price in modification.standalone_prices {
    edit position = existing.get(name) else fail Problem.unknown_promise(name)
    position.reprice(standalone_price)
  }

  revised_value = apply_revisions(edit existing, modification.revise, start)
  added = unstarted(modification.add, start)
  if added.first_where(position => existing.has(position.obligation.name)) is some(repeated) {
    fail Problem.repeated_promise(repeated.obligation.name)
  }

  positions = existing.values() + added
  facts = Facts {
    scope,
    price_change,
    standalone_change: revised_value + standalone_value(added),
    remaining: what_remains(positions),
    unearned: price - positions.sum(position => position.past.revenue),
  }

  Assessment { price: within_limit(price), added, positions, facts }
}

// Returns the standalone value that the revisions add, less what they take away.
fn apply_revisions(
  edit positions: Map<Text, Position>,
  revisions: [Revision],
  start: YearMonth,
) -> Money {
  var names = Set<Text>(), before = List<Position>(), after = List<Position>()
  for revision in revisions {
    name = revision.promise
    if names.has(name) { fail Problem.repeated_promise(name) }
    names.add(name)
    edit position = positions.get(name) else fail Problem.unknown_promise(name)
    before.push(position)
    position = position.revised(revision, start)
    after.push(position)
  }

  standalone_value(after) - standalone_value(before)
}

fn scope_of(modification: Modification) -> Scope {
  if not modification.revise.is_empty() { return :promises_revised }
  if modification.add.is_empty() { :unchanged } else { :distinct_added }
}

fn standalone_value(positions: [Position]) -> Price {
  var value: Price = 0
  for position in positions {
    value = within_limit(value + position.obligation.standalone_price)
  }

  value
}

fn within_limit(amount: Money) -> Price { Price.of(amount) else fail Problem.too_much_money }
