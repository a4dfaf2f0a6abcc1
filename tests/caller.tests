// These tests import the library by name, so they see only what another project would.
import json
import revenue {
  Actual, Change, Contract, History, Modification, Policy, Progress, Promise, Revision, Row, Terms,
  Timetable, Update,
}
import time { YearMonth }

const policy_json: [u8] = embed "../examples/policy.json"
const two_orders_json: [u8] = embed "../examples/two-orders.json"

const january = YearMonth { year: 2026, month: 1 }
const february = YearMonth { year: 2026, month: 2 }

fn house() -> Terms {
  deliveries = [Progress { month: january, through: february, units: 1 }]
  promise = Promise { name: "Build", kind: :single_obligation, standalone_price: 100, deliveries }
  Terms { name: "House", price: 100, promises: [promise] }
}

fn overrun() -> Modification {
  revision = Revision { promise: "Build", deliveries: [Progress { month: february, units: 3 }] }
  Modification { name: "Overrun", month: february, price_change: 20, revise: [revision] }
}

test "a caller can modify a contract, and read the outcome" {
  var contract = Contract.new(house())
  contract.close_through(january)
  outcome = contract.modify(overrun(), Policy { rows: [Row { treatment: :catch_up }] })
  expect (outcome.treatment, outcome.catch_up) == (:catch_up, -20)
  expect outcome.facts.remaining == :part_done
  expect outcome.shares[0].amount == 120
  expect outcome.reasons.has("Policy row 1 calls for an immediate catch-up.")

  schedule = outcome.contract.schedule
  expect schedule.by_month().map((_, total) => total.revenue()) == [50, 70]
  expect schedule.scheduled.map(line => line.kind) == [:catch_up, :delivery]
  expect (schedule.recorded_revenue(), schedule.scheduled_revenue()) == (50, 70)
}

fn delay() -> Update {
  timetable = Timetable { promise: "Build", deliveries: [Progress { month: february, units: 3 }] }
  Update { name: "Delay", month: february, progress: [timetable] }
}

test "a caller can record progress" {
  updated = Contract.new(house()).update(delay())
  expect (updated.month, updated.catch_up) == (february, -25)
  expect updated.contract.schedule.by_month().map((_, total) => total.revenue()) == [50, 50]
  expect updated.reasons
    == [`Units left of "Build" go from 1 to 3, with 1 done. Its catch-up is -25.00.`]
}

test "a caller can give actuals" {
  var update = delay()
  update.progress[0].actuals = [Actual { month: january, units: 2 }]
  updated = Contract.new(house()).update(update)
  expect updated.month == january
  expect updated.contract.schedule.by_month().map((_, total) => total.revenue()) == [40, 60]
}

test "a caller can read a policy and a case file, and replay them" {
  policy = json.decode_strict<Policy>(policy_json)
  replay = json.decode_strict<History>(two_orders_json).replay(policy)
  expect replay.steps.map(step => step.outcome()?.treatment)
    == [:separate_contract, :forward_spread]
}

test "a caller can tell refusals apart" {
  expect Contract.new(Terms { ..house(), promises: [] }) fails :no_promises
  change = Change { closed_through: january, amends: "Shed", modification: overrun() }
  history = History { contract: house(), changes: [change] }
  expect history.replay(Policy { rows: [] }) fails :unknown_contract("Shed")
}

test "a caller can say how a change was booked" {
  change = Change { closed_through: january, booked_as: :forward_spread, modification: overrun() }
  history = History { contract: house(), changes: [change] }
  replay = history.replay(Policy { rows: [Row { treatment: :catch_up }] })
  outcome = replay.steps[0].outcome() else panic("it's a modification")
  expect (outcome.treatment, outcome.policy_row) == (:forward_spread, none)
}

test "a caller can replay an update, which needs no row of the policy" {
  history = History {
    contract: house(),
    changes: [Change { closed_through: january, update: delay() }],
  }

  step = history.replay(Policy { rows: [] }).steps[0]
  expect step.effect is :updated(updated) and updated.catch_up == -25
}
