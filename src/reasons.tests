import ./contract { Contract }
import ./erp { edit_modification, hours, last_step, monthly_units, training }
import ./helpers {
  always_treat_as, change, closed, from, month, project, series, signed, usual_policy,
}
import ./money { Money }
import ./policy { Row }
import ./terms { Progress, Promise, Revision, StandalonePrice, Timetable, UnitCount, Update }

fn sample(kind: fn(Str, StandalonePrice, [Progress]) -> Promise) -> Contract {
  closed(signed(4000, [kind("a", 2000, from(1, [1, 1])), series("b", 2000, from(1, [1, 1]))]), 1)
}

fn reasons(contract: Contract, modification: Modification) -> List<Text> {
  contract.modify(modification, usual_policy()).reasons
}

test "the reasons for a separate contract" {
  addition = Modification { ..change(2, 990), add: [series("c", 1000, from(2, [1]))] }
  expect reasons(sample(series), addition) == [
    "It only adds distinct promises: \"c\".",
    "The price changes by 990.00, which is within 5% below and 5% above the change of 1,000.00 in "
      + "standalone value.",
    "What's left to deliver is distinct from what has been delivered.",
    "Policy row 1 (ASC 606-10-25-12) calls for a separate contract.",
    "The additions get their own schedule, and the original one is unchanged.",
  ]
}

test "the reasons for a late revision that's spread forward" {
  revision = Modification {
    ..change(1, 500),
    revise: [Revision { promise: "a", deliveries: from(2, [2]) }],
  }

  expect reasons(sample(series), revision) == [
    "It's dated 2026-01, which is closed, so it takes effect in 2026-02.",
    "It revises existing promises: \"a\".",
    "The price changes by 500.00, which is more than 5% below the change of 1,000.00 in "
      + "standalone value.",
    "What's left to deliver is distinct from what has been delivered.",
    "Policy row 2 (ASC 606-10-25-13(a)) calls for a forward spread.",
    "Revenue to date stands, and the other 2,500.00 is spread over what's left.",
  ]
}

test "the reasons for a catch-up say how far it reaches" {
  expect reasons(sample(project), change(2, 100))[2..] == [
    "Some of what's left is distinct, and some continues part-done work: \"a\".",
    "Policy row 4 (ASC 606-10-25-13(c)) calls for an immediate catch-up.",
    "Part-done work is remeasured from its start. Other revenue to date stands.",
  ]
  expect reasons(sample(project), change(2, -3000.01))[4].starts_with("The price no longer covers")
}

test "the last reason names just the part-done work that a forward spread left units out of" {
  promises = [
    project("z", 4, from(1, [1; 4])),
    project("finished", 2, from(1, [1; 2])),
    project("later", 3, from(2, [1; 3])),
    series("distinct", 4, from(1, [1; 4])),
    project("a", 4, from(1, [1; 4])),
  ]
  spread = signed(17, promises).modify(change(2, 12), usual_policy(), :forward_spread).contract
  expect reasons(spread, change(3, 1)).last()
    == `Part-done work is remeasured from its start, or from its last forward spread: "z", "a". `
      + "Other revenue to date stands."
}

test "the reasons name a row that was passed over" {
  expect reasons(sample(series), change(2, -3000))[3..] == [
    "Policy row 2 (ASC 606-10-25-13(a)) calls for a forward spread, but that's impossible, as the "
      + "modified price is below the revenue to date.",
    "Policy row 5 (a change that concerns past deliveries is booked at once) calls for an "
      + "immediate catch-up.",
    "No work is part done, so every promise is remeasured from its start.",
  ]
}

test "the reasons give each side of an uneven band" {
  policy = Policy { ..usual_policy(), max_discount_percent: 10, max_premium_percent: 2.5 }
  (price, verdict) = each(
    (899, "more than 10% below"),
    (900, "within 10% below and 2.5% above"),
    (1026, "more than 2.5% above"),
  )

  addition = Modification {
    ..change(2, Money.units(price * 100)),
    add: [series("c", 1000, from(2, [1]))],
  }

  expect sample(series)
    .modify(addition, policy).reasons[1]
    .contains("which is {verdict} the change")
}

test "the reasons for revising and adding at once" {
  both = Modification {
    ..change(2, 100),
    add: [series("c", 1, from(2, [1])), series("d", 1, from(2, [1]))],
    revise: [Revision { promise: "a", deliveries: [] }],
  }

  expect reasons(sample(series), both)[0]
    == `It revises existing promises ("a"), and adds distinct ones ("c", "d").`
}

test "the reasons when only part-done work is left, or nothing" {
  alone = closed(signed(10, [project("a", 10, from(1, [1, 1]))]), 1)
  expect reasons(alone, change(2, 1))[0] == "It changes only the price."
  expect reasons(alone, change(2, 1))[2] == `What's left to deliver continues part-done work: "a".`
  expect reasons(alone, change(3, 1))[2] == "Nothing is left to deliver."
}

test "the reasons say why each impossible treatment was passed over" {
  policy = Policy { rows: Treatment.all.map(treatment => Row { treatment }) }
  expect sample(series).modify(change(3, 1), policy).reasons[3..6] == [
    "Policy row 1 calls for a separate contract, but that's impossible, as the modification "
      + "doesn't just add distinct promises.",
    "Policy row 2 calls for a forward spread, but that's impossible, as nothing is left to deliver.",
    "Policy row 3 calls for an immediate catch-up.",
  ]

  rebate = Modification { ..change(2, -1), add: [series("c", 1, from(2, [1]))] }
  expect sample(series)
    .modify(rebate, policy).reasons[3]
    .ends_with("as the new contract would have a negative price.")
}

test "a booking that overrules the policy replaces just the reasons about its rows" {
  // The policy would pass over row 1, and choose row 2.
  policy = Policy { rows: Treatment.all.map(treatment => Row { treatment }) }
  by_policy = sample(series).modify(change(2, 100), policy)
  expect by_policy.policy_row == 1
  expect sample(series).modify(change(2, 100), policy, :forward_spread) == by_policy

  overruled = sample(series).modify(change(2, 100), policy, :catch_up)
  expect overruled.policy_row is none
  expect overruled.reasons[..3] == by_policy.reasons[..3]
  expect overruled.reasons[3..] == [
    "It was booked as an immediate catch-up, which stands, though today's policy would not choose it.",
    "No work is part done, so every promise is remeasured from its start.",
  ]
}

test "the last reason gives the difference, unless there's no revenue to date" {
  expect reasons(sample(series), change(3, -1000)).last()
    == "Only the difference of -1,000.00 is booked, in proportion to each promise's revenue to date."
  expect reasons(signed(0, [series("a", 1, from(1, [1]))]), change(2, 1000)).last()
    == "No work is part done, so every promise is remeasured from its start."
}

type Three = Int where 0 <= it < 3
type Cents = Int where 2 <= it <= 1000

test "each new standalone price is either remembered or named, whatever the treatment" (
  prices: List<(Three, Cents)>,
  treatment: Treatment,
  is_booked: Bool,
) {
  names: List<Text> = ["c", "a", "b"]
  contract = signed(3, names.map(name => series(name, 0.01, from(1, [1, 1]))))
  given = Map.of(prices, ((at, cents)) => (names[at], StandalonePrice(Money.units(cents))))
  addition = Modification {
    ..change(2, 1),
    add: [series("d", 1, from(2, [1]))],
    standalone_prices: given,
  }

  outcome = if is_booked {
    contract.modify(addition, usual_policy(), treatment)
  } else {
    contract.modify(addition, always_treat_as(treatment))
  }

  lost = outcome.contract.obligations
    .filter(each => given.get(each.name) is some(price) and price != each.standalone_price)
    .map(each => "\"{each.name}\"")
  expect outcome.reasons.count(reason => reason.contains("ignored")) == min(lost.size, 1)
  if not lost.is_empty() {
    expect outcome.reasons[outcome.reasons.size - 1].ends_with(": {lost.join(", ")}.")
  }
}

test "a separate contract names the standalone prices that it ignores" {
  with_prices = edit_modification(training, it => {
    it.standalone_prices = Map.of_pairs([("Support", 240_000), ("License", 210_000)])
  })

  (plain, priced) = (last_step([training]), last_step([with_prices]))
  expect priced.outcome()?.treatment == :separate_contract
  expect plain.reasons().last()
    == "The additions get their own schedule, and the original one is unchanged."
  expect priced.reasons()
    == plain.reasons() + [
      `Its standalone prices are ignored, so give them again in the next modification: "License", `
        + `"Support".`,
    ]
}

test "the reasons and the lines are in the contract's order, and a restated promise has no reason" {
  promises = ["a", "b", "c", "d"].map(name => project(name, 1, from(1, [2])))
  progress = [
    Timetable { promise: "d", deliveries: from(1, [1, 1]) },
    Timetable { promise: "c", deliveries: from(1, [1]) + from(1, [1, 0]) },
    Timetable { promise: "a", deliveries: from(1, [3]) },
  ]
  updated = signed(4, promises).update(Update { name: "update", month: month(1), progress })
  expect updated.reasons == [
    `Units left of "a" go from 2 to 3, with 0 done. Its catch-up is 0.00.`,
    `"d" is delivered on a new timetable.`,
  ]
  expect updated.contract.schedule.scheduled.map(line => line.promise) == ["a", "b", "c", "d", "d"]
}

// The reasons for correcting April once it's closed, with `units` a month from May through `last`.
fn late_april(units: UnitCount, last: Int) -> List<Text> {
  deliveries = monthly_units(units, 5, last)
  copy last_step([hours(4, 5, [(4, 120)], deliveries)]).reasons()
}

test "the catch-up from correcting a closed month is in one reason" {
  correction = `Units of "Build" in 2026-04 were 120, not 200.`
  catch_up = `The catch-up of "Build" is -3,857.14.`
  expect late_april(200, 6) == [correction, catch_up]
  expect late_april(100, 8) == [correction, `"Build" is delivered on a new timetable.`, catch_up]
  expect late_april(240, 6) == [
    correction,
    `Units left of "Build" go from 400 to 480, with 720 done. Its catch-up is -10,800.00.`,
  ]
}
