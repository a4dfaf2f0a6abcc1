// When a change takes effect, and which changes hold back earlier ones.
import ../contract { Contract }
import ../erp { ahead, each_month, erp_case, last_step, overrun, repricing }
import ../helpers {
  always_treat_as, build_and_support, change, closed, correcting, from, month, monthly, products,
  series, signed, update_of, usual_policy,
}
import ../terms { Modification, Update }

test "a modification dated in a closed month takes effect in the first open one" {
  outcome = products().modify(change(1, 600), usual_policy())
  expect outcome.month == month(3)
  expect monthly(outcome.contract) == [3000, 3000, 3300, 3300]
}

test "open months before a modification stay as they were" {
  expect monthly(products().modify(change(4, 600), usual_policy()).contract)
    == [3000, 3000, 3000, 3600]
}

test "a separate contract doesn't hold back an earlier modification of the original" {
  policy = usual_policy()
  year = closed(signed(1200, [series("support", 1200, from(1, [1; 12]))]), 4)
  addition = Modification { ..change(8, 100), add: [series("training", 100, from(8, [1]))] }
  outcome = year.modify(addition, policy)
  expect outcome.contract.modify(change(5, 80), policy) == year.modify(change(5, 80), policy)

  separate = outcome.separate else panic("there's a separate contract")
  expect separate.modify(change(7, 80), policy) fails :out_of_order(month(8))
  expect monthly(separate.modify(change(8, 80), policy).contract) == [180]

  // The same addition does hold it back if it reworks the original.
  spread = year.modify(addition, always_treat_as(:forward_spread)).contract
  expect spread.modify(change(5, 80), policy) fails :out_of_order(month(8))
}

test "open months before an update stay as they were, and count as done" {
  updated = build_and_support().update(update_of("build", 4, [25]))
  expect monthly(updated.contract) == [400, 400, 500, -200 + 200 + 100]
}

test "an update that changes nothing is accepted, and holds back earlier changes" {
  updated = build_and_support().update(update_of("support", 4, [1]))
  expect updated.reasons == ["Progress is as planned."]
  expect updated.contract.schedule == build_and_support().schedule
  expect updated.contract.update(update_of("build", 3, [40])) fails :out_of_order(month(4))
  expect updated.contract.modify(change(3, 1), usual_policy()) fails :out_of_order(month(4))
}

test "an update for an earlier month has to go ahead of a modification that's signed in advance" {
  advance = repricing("Signed", closed: 2, dated: 10, price_change: 3000)
  expect last_step([advance, overrun]) fails :update("Overrun", :out_of_order(month(10)))

  steps = erp_case([overrun, advance]).replay(usual_policy()).steps
  expect (steps[0].catch_up(), steps[1].outcome()?.treatment) == (-27_000, :forward_spread)
  expect ahead(steps[1], "Support").last_items(3) == each_month(10, 12, 10_000)
}

test "an update takes effect in the first month that it corrects, and counts from then for order" {
  update = correcting(update_of("build", 6, [10]), [(5, 20), (4, 10), (3, 40)])
  updated = build_and_support().update(update)
  expect (updated.month, updated.contract.last_change) == (month(4), month(4))
  expect updated.reasons == [
    `Units of "build" in 2026-04 were 10, not 0.`,
    `Units of "build" in 2026-05 were 20, not 0.`,
    `Units left of "build" go from 0 to 40, with 100 done. Its catch-up is -285.71.`,
  ]
}

type Month = Int where 1 <= it <= 6

fn refusal_of(contract: Contract, update: Update) -> Text? {
  _ = contract.update(update) catch problem { return "{problem}" }
  none
}

test "a change that's out of order is given the month of the last one, whatever each is" (
  last: Month,
  is_last_update: Bool,
  dated: Month,
) {
  var contract = build_and_support()
  contract = if is_last_update {
    contract.update(update_of("build", last + 3, [1])).contract
  } else {
    contract.modify(change(last + 3, 1), usual_policy()).contract
  }

  early = min(dated, last + 2)
  expected = "it takes effect before the contract's last change, in {month(last + 3)}"
  expect refusal_of(contract, update_of("build", early, [])) == expected
  _ = contract.modify(change(early, 1), usual_policy()) catch problem {
    expect "{problem}" == expected
    return
  }

  panic("it should have been refused")
}

test "deliveries can't reach back to the months that an update corrects" {
  var update = correcting(update_of("build", 5, []), [(3, 10)])
  update.progress[0].deliveries = from(4, [1])
  expect build_and_support().update(update) fails :planned_too_early("build", month(5))
}

test "an update's early deliveries are given the first month that would be accepted" (
  last_closed: Month,
  dated: Month,
  corrected: Month?,
) {
  contract = closed(build_and_support(), last_closed)
  var update = update_of("build", dated, []), refusals = List<Text>(), first = 1
  if corrected is some(number) and number < dated { update = correcting(update, [(number, 7)]) }
  loop {
    update.progress[0].deliveries = from(first, [1])
    refusals.push(refusal_of(contract, update) else break)
    first += 1
  }

  expected = "\"build\" has deliveries before {month(first)}, the first month that they may cover"
  expect refusals == List.filled(first - 1, expected)
}
