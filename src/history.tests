import json
import ./cases { Entries, case_file }
import ./erp {
  also_listing, amending, as_planned, booked, edit_modification, erp_case, seats, short_april,
}
import ./helpers { change, from, month, monthly, series, update_of, usual_policy }
import ./terms { Revision, Timetable }

fn replay(changes: [Change]) -> Replay {
  contract = Terms { name: "original", price: 400, promises: [series("a", 400, from(1, [1; 4]))] }
  History { contract, changes }.replay(usual_policy())
}

fn addition(name: Name = "extra") -> Change {
  modification = Modification { ..change(2, 300), name, add: [series("b", 300, from(2, [1; 3]))] }

  Change { closed_through: month(1), modification }
}

test "each change builds on the contract that it amends" {
  steps = replay([
    addition(),
    Change { closed_through: month(2), modification: change(3, 20) },
    Change { closed_through: month(0), amends: "extra", modification: change(2, 40) },
    Change { closed_through: month(3), modification: change(4, 5) },
  ]).steps
  expect steps[2].month() == month(3)
  expect monthly(steps[2].contract()) == [100, 120, 120]
  expect monthly(steps[3].contract()) == [100, 100, 110, 115]
}

// The claims on `replay` say nothing about a case file that's refused.
test "a valid case file is accepted, and its contracts earn their prices" (entries: Entries) {
  case = case_file(entries)
  replayed = case.history.replay(usual_policy())
  var earned = Map<Text, Money>()
  earned["original"] = monthly(replayed.original).sum()
  for step in replayed.steps {
    earned[step.contract().name] = monthly(step.contract()).sum()
    if step.outcome()?.separate is some(separate) {
      earned[separate.name] = monthly(separate).sum()
    }
  }

  expect earned == case.prices
}

test "a month that's closed by a change to one contract is closed for the others" {
  steps = replay([
    addition(),
    Change { closed_through: month(3), amends: "extra", modification: change(4, 40) },
    Change { closed_through: month(1), modification: change(2, 20) },
  ]).steps
  expect steps[2].month() == month(4)
  expect monthly(steps[2].contract()) == [100, 100, 100, 120]
}

test "a change to the original may be dated before an earlier separate contract" {
  late = Modification { ..change(4, 300), name: "extra", add: [series("b", 300, from(4, [1]))] }
  steps = replay([
    Change { closed_through: month(1), modification: late },
    Change { closed_through: month(1), modification: change(2, 30) },
  ]).steps
  expect monthly(steps[1].contract()) == [100, 110, 110, 110]
}

test "contracts have to be told apart by name" {
  expect replay([Change { ..addition(), amends: "extra" }]) fails :unknown_contract("extra")
  expect replay([addition(), addition()]) fails :repeated_contract("extra")
  expect replay([addition("original")]) fails :repeated_contract("original")
}

test "a refusal names the modification" {
  expect replay([
    Change { closed_through: month(0), modification: change(1, 0) },
  ]) fails :modification("change", :no_change)
}

test "an update takes its turn, in the contract that it amends" {
  slip = update_of("b", 3, [0, 2])
  steps = replay([
    addition(),
    Change { closed_through: month(2), amends: "extra", update: slip },
    Change { closed_through: month(2), amends: "extra", modification: change(3, 40) },
  ]).steps
  expect (steps[1].name, steps[1].outcome()) == ("update", none)
  expect monthly(steps[2].contract()) == [100, 240]
  expect replay([addition(), Change { closed_through: month(2), update: slip }]) fails :update(
    "update",
    :unknown_promise("b"),
  )
}

const every_field: Str = embed "every-field.json"

// The other tests build their case files from values, so this one has each field as it's written.
test "a case file is read by the names that README.md gives" {
  full_update = also_listing(short_april, Timetable { promise: "Support", deliveries: [] })
  full_modification = edit_modification(amending(booked(seats, :forward_spread), "ERP"), it => {
    it.revise = [Revision { promise: "Build", deliveries: [], standalone_price: 90_000 }]
    it.standalone_prices["Support"] = 240_000
  })

  expect json.decode_strict<History>(every_field)
    == erp_case([as_planned(4), full_update, full_modification])
}
