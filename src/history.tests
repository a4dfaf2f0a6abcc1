import json
import ./cases { Entries, Few, booked_case_file, case_file }
import ./erp {
  ahead, also_listing, amending, as_planned, booked, each_month, edit_modification, erp_case, extra,
  hours, last_step, monthly_units, overrun, phase_2, seats, short_april, slip, training, update,
  uplift,
}
import ./helpers { catch_up_line, change, from, month, monthly, series, update_of, usual_policy }
import ./terms { Revision, Timetable, UnitCount }

fn replay(changes: [Change]) -> Replay {
  contract = Terms { name: "original", price: 400, promises: [series("a", 400, from(1, [1; 4]))] }
  History { contract, changes }.replay(usual_policy())
}

fn addition(name: Name = "extra") -> Change {
  modification = Modification { ..change(2, 300), name, add: [series("b", 300, from(2, [1; 3]))] }

  Change { closed_through: month(1), modification }
}

test "each change builds on the contract that it amends" {
  steps = replay([
    addition(),
    Change { closed_through: month(2), modification: change(3, 20) },
    Change { closed_through: month(0), amends: "extra", modification: change(2, 40) },
    Change { closed_through: month(3), modification: change(4, 5) },
  ]).steps
  expect steps[2].month() == month(3)
  expect monthly(steps[2].contract()) == [100, 120, 120]
  expect monthly(steps[3].contract()) == [100, 100, 110, 115]
}

// The claims on `replay` say nothing about a case file that's refused.
test "a valid case file is accepted, and its contracts earn their prices" (entries: Entries) {
  case = case_file(entries)
  replayed = case.history.replay(usual_policy())
  var earned = Map<Text, Money>()
  earned["original"] = monthly(replayed.original).sum()
  for step in replayed.steps {
    earned[step.contract().name] = monthly(step.contract()).sum()
    if step.outcome()?.separate is some(separate) {
      earned[separate.name] = monthly(separate).sum()
    }
  }

  expect earned == case.prices
}

test "a month that's closed by a change to one contract is closed for the others" {
  steps = replay([
    addition(),
    Change { closed_through: month(3), amends: "extra", modification: change(4, 40) },
    Change { closed_through: month(1), modification: change(2, 20) },
  ]).steps
  expect steps[2].month() == month(4)
  expect monthly(steps[2].contract()) == [100, 100, 100, 120]
}

test "a change to the original may be dated before an earlier separate contract" {
  late = Modification { ..change(4, 300), name: "extra", add: [series("b", 300, from(4, [1]))] }
  steps = replay([
    Change { closed_through: month(1), modification: late },
    Change { closed_through: month(1), modification: change(2, 30) },
  ]).steps
  expect monthly(steps[1].contract()) == [100, 110, 110, 110]
}

test "contracts have to be told apart by name" {
  expect replay([Change { ..addition(), amends: "extra" }]) fails :unknown_contract("extra")
  expect replay([addition(), addition()]) fails :repeated_contract("extra")
  expect replay([addition("original")]) fails :repeated_contract("original")
}

test "a refusal names the modification" {
  expect replay([
    Change { closed_through: month(0), modification: change(1, 0) },
  ]) fails :modification("change", :no_change)
}

test "an update takes its turn, in the contract that it amends" {
  slip = update_of("b", 3, [0, 2])
  steps = replay([
    addition(),
    Change { closed_through: month(2), amends: "extra", update: slip },
    Change { closed_through: month(2), amends: "extra", modification: change(3, 40) },
  ]).steps
  expect (steps[1].name, steps[1].outcome()) == ("update", none)
  expect monthly(steps[2].contract()) == [100, 240]
  expect replay([addition(), Change { closed_through: month(2), update: slip }]) fails :update(
    "update",
    :unknown_promise("b"),
  )
}

const every_field: Str = embed "every-field.json"

// The other tests build their case files from values, so this one has each field as it's written.
test "a case file is read by the names that README.md gives" {
  full_update = also_listing(short_april, Timetable { promise: "Support", deliveries: [] })
  full_modification = edit_modification(amending(booked(seats, :forward_spread), "ERP"), it => {
    it.revise = [Revision { promise: "Build", deliveries: [], standalone_price: 90_000 }]
    it.standalone_prices["Support"] = 240_000
  })

  expect json.decode_strict<History>(every_field)
    == erp_case([as_planned(4), full_update, full_modification])
}

// Every version of every contract that a replay gives, or else why it was refused.
fn books(history: History, policy: Policy) -> (List<(Contract, Contract?)>, Refusal?) {
  replayed = history.replay(policy) catch refusal { return ([], refusal) }
  (replayed.steps.map(step => (step.contract(), step.outcome()?.separate)), none)
}

test "a case file that's all booked gives the same schedules under every policy" (
  entries: Entries,
  policy: Policy,
  rebooked: (Few, Treatment)?,
) {
  var history = booked_case_file(entries)
  expect books(history, policy) == books(case_file(entries).history, usual_policy())

  // That holds however they were booked, even if it gets the case file refused.
  if rebooked is some((at, treatment)) and history.changes.get(at)?.modification is not none {
    history.changes[at].booked_as = treatment
    expect books(history, policy) == books(history, usual_policy())
  }
}

test "an overrun takes nothing from Support" {
  step = last_step([overrun])
  expect step.contract().schedule.scheduled[0] == catch_up_line(4, "Build", -27_000)
  expect ahead(step, "Build")[1..] == each_month(4, 9, 18_000)
  expect ahead(step, "Support") == each_month(4, 12, 9000)
}

test "an early finish gives nothing to Support" {
  finished = last_step([update("Early", 4, 5, "Build", [])])
  expect (finished.catch_up(), ahead(finished, "Build")) == (54_000, [(5, 54_000)])
  hundred = monthly_units(100, 5, 5)
  nearly = last_step([update("Early", 4, 5, "Build", hundred)])
  expect (nearly.catch_up(), ahead(nearly, "Build")) == (36_000, [(5, 36_000), (5, 18_000)])
  expect ahead(each(finished, nearly), "Support") == each_month(5, 12, 9000)
}

test "a late update reopens finished work in the first open month" {
  more = monthly_units(300, 7, 7)
  step = last_step([update("Late", 6, 6, "Build", more)])
  expect (step.month(), ahead(step, "Build")) == (month(7), [(7, -32_400), (7, 32_400)])
  expect step.reasons()
    == [`Units left of "Build" go from 0 to 300, with 1200 done. Its catch-up is -32,400.00.`]
}

test "distinct units that slip have no catch-up" {
  step = last_step([seats, slip(13)])
  expect step.catch_up() == 0
  expect ahead(step, "Seats") == [(11, 2857.15), (12, 2857.14), (13, 2857.14)]
  expect ahead(step, "Support") == [(10, 7142.85), (11, 7142.86), (12, 7142.86)]
  expect step.reasons() == [`"Seats" is delivered on a new timetable.`]
}

test "a share of what's left is earned afresh over just the units since its modification" {
  more = update("More", 4, 5, "Build", monthly_units(200, 5, 7))
  step = last_step([extra, more])
  expect step.catch_up() == -7500
  expect ahead(step, "Build")[1..] == each_month(5, 7, 22_500)
  expect step.reasons()
    == [`Units left of "Build" go from 400 to 600, with 800 done. Its catch-up is -7,500.00.`]
}

test "a later modification sees the updated units and revenue" {
  step = last_step([overrun, uplift])
  outcome = step.outcome() else panic("it's a modification")
  expect (outcome.treatment, outcome.catch_up) == (:catch_up, 12_000)
  expect (outcome.shares[0].amount, outcome.shares[0].standalone_value) == (180_000, 180_000)
  expect ahead(step, "Build")[1..] == each_month(7, 9, 20_000)
  expect ahead(step, "Support") == each_month(7, 12, 10_000)
}

test "a separate contract can be updated" {
  units = monthly_units(200, 9, 11)
  harder = update("Harder", 8, 9, "Migration", units)
  step = last_step([phase_2, amending(harder, "Phase 2")])
  expect step.catch_up() == -5714.29
  expect ahead(step, "Migration")[1..] == each_month(9, 11, 8571.43)
}

// The reasons for correcting April once it's closed, with `units` a month from May through `last`.
fn late_april(units: UnitCount, last: Int) -> List<Text> {
  deliveries = monthly_units(units, 5, last)
  copy last_step([hours(4, 5, [(4, 120)], deliveries)]).reasons()
}

test "the catch-up from correcting a closed month is in one reason" {
  correction = `Units of "Build" in 2026-04 were 120, not 200.`
  catch_up = `The catch-up of "Build" is -3,857.14.`
  expect late_april(200, 6) == [correction, catch_up]
  expect late_april(100, 8) == [correction, `"Build" is delivered on a new timetable.`, catch_up]
  expect late_april(240, 6) == [
    correction,
    `Units left of "Build" go from 400 to 480, with 720 done. Its catch-up is -10,800.00.`,
  ]
}

test "a separate contract names the standalone prices that it ignores" {
  with_prices = edit_modification(training, it => {
    it.standalone_prices = Map.of_pairs([("Support", 240_000), ("License", 210_000)])
  })

  (plain, priced) = (last_step([training]), last_step([with_prices]))
  expect priced.outcome()?.treatment == :separate_contract
  expect plain.reasons().last()
    == "The additions get their own schedule, and the original one is unchanged."
  expect priced.reasons()
    == plain.reasons() + [
      `Its standalone prices are ignored, so give them again in the next modification: "License", `
        + `"Support".`,
    ]
}
