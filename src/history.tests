import ./helpers { change, from, month, monthly, series, usual_policy }

fn replay(changes: [Change]) -> Replay {
  contract = Terms { name: "original", price: 400, promises: [series("a", 400, from(1, [1; 4]))] }
  History { contract, changes }.replay(usual_policy())
}

fn addition() -> Change {
  modification = Modification {
    ..change(2, 300),
    name: "extra",
    add: [series("b", 300, from(2, [1; 3]))],
  }

  Change { closed_through: month(1), modification }
}

test "each change builds on the contract that it amends" {
  steps = replay([
    addition(),
    Change { closed_through: month(2), modification: change(3, 20) },
    Change { closed_through: month(0), amends: "extra", modification: change(2, 40) },
    Change { closed_through: month(3), modification: change(4, 5) },
  ]).steps
  expect steps[2].outcome.month == month(3)
  expect monthly(steps[2].outcome.contract) == [100, 120, 120]
  expect monthly(steps[3].outcome.contract) == [100, 100, 110, 115]
}

test "contracts have to be told apart by name" {
  expect replay([Change { ..addition(), amends: "extra" }]) fails :unknown_contract("extra")
  expect replay([addition(), addition()]) fails :repeated_contract("extra")
}

test "a refusal names the modification" {
  expect replay([
    Change { closed_through: month(0), modification: change(1, 0) },
  ]) fails :modification("change", :no_change)
}
