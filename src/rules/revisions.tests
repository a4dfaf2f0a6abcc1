// Revising or restating a promise, and giving today's standalone prices.
import ../contract { Outcome }
import ../helpers {
  build_and_support, change, closed, from, month, monthly, products, project, revising_one, series,
  signed, thirty_more, usual_policy,
}
import ../terms { Modification, Revision }

// The standard rounds progress to 51.2%, and so prints a catch-up of 91,200.
test "ASC 606's example 8: a building's floor plan changes when it's 60% done" {
  building = project("building", 1_000_000, from(1, [420_000, 280_000]))
  costs = Revision { promise: "building", deliveries: from(2, [400_000]) }
  outcome =
    closed(signed(1_000_000, [building]), 1).modify(revising_one(2, 350_000, costs), usual_policy())
  expect (outcome.treatment, outcome.catch_up) == (:catch_up, 91_463.41)
  expect monthly(outcome.contract) == [600_000, 750_000]
}

// Each month stands for a year.
test "ASC 606's example 7: cleaning is extended and repriced, at today's standalone price" {
  cleaning = closed(signed(300_000, [series("cleaning", 300_000, from(1, [1; 3]))]), 2)
  extension = Modification {
    ..change(3, 180_000),
    add: [series("extension", 240_000, from(4, [1; 3]))],
    standalone_prices: Map.of_pairs([("cleaning", 240_000)]),
  }

  outcome = cleaning.modify(extension, usual_policy())
  expect monthly(outcome.contract) == [100_000, 100_000, 70_000, 70_000, 70_000, 70_000]
}

test "today's standalone prices neither prevent a separate contract nor touch the original" {
  addition = Modification {
    ..thirty_more(2850),
    standalone_prices: Map.of_pairs([("products", 11_400)]),
  }

  outcome = products().modify(addition, usual_policy())
  expect (outcome.treatment, outcome.contract) == (:separate_contract, products())
}

test "a reduction keeps the standalone price of each unit, unless a new one is given" {
  fewer = Revision { promise: "products", deliveries: from(3, [30]) }
  outcome = products().modify(revising_one(3, -3000, fewer), usual_policy())
  expect outcome.shares[0].standalone_value == 3000
  expect monthly(outcome.contract) == [3000, 3000, 3000]
  cheaper = revising_one(3, -3000, Revision { ..fewer, standalone_price: 4500 })
  expect products().modify(cheaper, usual_policy()).shares[0].standalone_value == 1500
}

test "a finished obligation that's reopened is part done again" {
  house = closed(signed(100, [project("house", 100, from(1, [10]))]), 1)
  porch = revising_one(2, 20, Revision { promise: "house", deliveries: from(2, [10]) })
  expect house.modify(porch, usual_policy()).catch_up == -40
}

// Both promises, with just the deliveries that they already have from month 3.
fn restatements() -> List<Revision> {
  [
    Revision { promise: "build", deliveries: from(3, [40]), standalone_price: 1000 },
    Revision { promise: "support", deliveries: from(3, [1, 1]) },
  ]
}

test "restating a promise doesn't stop an addition from being a separate contract" {
  restated = Modification { ..thirty_more(2850), revise: restatements() }
  outcome = build_and_support().modify(restated, usual_policy())
  expect outcome.treatment == :separate_contract
  expect outcome.contract == build_and_support()
  expect outcome.reasons[0] == `It only adds distinct promises: "more".`
}

test "a modification that only restates promises is refused" {
  restated = Modification { ..change(3, 0), revise: restatements() }
  expect build_and_support().modify(restated, usual_policy()) fails :no_change
}

test "other months or another value do revise a promise, and the reasons name just that one" {
  var revise = restatements()
  revise[0] = each(
    Revision { ..revise[0], deliveries: from(4, [40]) },
    Revision { ..revise[0], standalone_price: 1000.01 },
  )

  outcome = build_and_support().modify(Modification { ..change(3, 0), revise }, usual_policy())
  expect outcome.facts.scope == :promises_revised
  expect outcome.reasons[0] == `It revises existing promises: "build".`
}

fn revise_products(revise: [Revision]) -> Outcome {
  products().modify(Modification { ..change(3, 1), revise }, usual_policy())
}

test "a revision that can't be applied is refused" {
  cancel = Revision { promise: "products", deliveries: [] }
  expect revise_products([Revision { ..cancel, promise: "x" }]) fails :unknown_promise("x")
  expect revise_products([cancel, cancel]) fails :repeated_promise("products")
  expect revise_products([
    Revision { ..cancel, deliveries: from(2, [1]) },
  ]) fails :delivered_too_early("products", month(3))
  expect revise_products([
    Revision { ..cancel, deliveries: from(3, [Int.max_value()]) },
  ]) fails :too_many_units("products")
  expect revise_products([
    Revision { ..cancel, deliveries: from(3, [1 << each(45, 60)]) },
  ]) fails :too_much_money
  unknown = Modification { ..change(3, 1), standalone_prices: Map.of_pairs([("x", 1)]) }
  expect products().modify(unknown, usual_policy()) fails :unknown_promise("x")
}
