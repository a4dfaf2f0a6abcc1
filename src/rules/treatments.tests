// Which treatment a modification gets, by the policy or as it was booked, and when it gets none.
import ../cases { Entries, Few, booked_case_file, case_file }
import ../contract { Contract, Outcome }
import ../helpers {
  always_treat_as, build_and_support, change, closed, from, month, monthly, products, series,
  thirty_more, usual_policy,
}
import ../history { History, Refusal }
import ../money { max_money }
import ../policy { Policy, Treatment }
import ../terms { Modification }

test "distinct goods at their standalone price are a separate contract" {
  outcome = products().modify(thirty_more(2850), usual_policy())
  expect outcome.treatment == :separate_contract
  expect outcome.contract == products()
  separate = outcome.separate else panic("there's a separate contract")
  expect (separate.name, separate.schedule.closed_through) == ("change", month(2))
  expect monthly(separate) == [2850]
}

test "distinct goods at a discount are spread forward" {
  outcome = products().modify(thirty_more(2400), usual_policy())
  expect (outcome.treatment, outcome.catch_up) == (:forward_spread, 0)
  expect monthly(outcome.contract) == [3000, 3000, 2847.46, 2847.46, 2705.08]
}

test "the policy may spread part-done work forward, or catch up on distinct goods" {
  spread = build_and_support().modify(change(3, 120), always_treat_as(:forward_spread))
  expect monthly(spread.contract) == [400, 400, 480 + 120, 120]
  caught_up = products().modify(change(3, 1200), always_treat_as(:catch_up))
  expect monthly(caught_up.contract) == [3000, 3000, 600 + 3300, 3300]
}

test "a modification that can't be applied is refused" {
  policy = usual_policy()
  early = Modification { ..change(1, 1), add: [series("more", 1, from(2, [1]))] }
  repeated = Modification { ..change(3, 1), add: [series("products", 1, from(3, [1]))] }
  huge = Modification {
    ..change(3, 1),
    add: ["a", "b"].map(name => series(name, max_money, from(3, [1]))),
  }

  expect products().modify(change(3, 0), policy) fails :no_change
  expect products().modify(change(3, -12_000.01), policy) fails :negative_price(-0.01)
  expect products().modify(change(3, max_money), policy) fails :too_much_money
  expect products().modify(huge, policy) fails :too_much_money
  expect products().modify(early, policy) fails :delivered_too_early("more", month(3))
  expect products().modify(repeated, policy) fails :repeated_promise("products")
  expect closed(products(), (9999 - 2025) * 12).modify(change(3, 1), policy) fails :no_open_month
  expect products()
    .modify(change(4, 1), policy).contract
    .modify(change(3, 1), policy) fails :out_of_order(month(4))
  expect products().modify(change(3, 1), always_treat_as(:separate_contract)) fails :no_policy_row(
    :unchanged, :above_standalone, :distinct,
  )
}

fn book(modification: Modification, treatment: Treatment) -> Outcome {
  products().modify(modification, usual_policy(), treatment)
}

test "a booking is refused with what makes it impossible" {
  expect book(change(3, 1), :separate_contract) fails :impossible_booking(_, :not_only_additions)
  expect book(thirty_more(-0.01), :separate_contract) fails :impossible_booking(_, :negative_price)
  expect book(change(5, 1), :forward_spread) fails :impossible_booking(_, :nothing_left)
  expect book(change(3, -7000), :forward_spread) fails :impossible_booking(_, :price_below_revenue)
}

// Every version of every contract that a replay gives, or else why it was refused.
fn books(history: History, policy: Policy) -> (List<(Contract, Contract?)>, Refusal?) {
  replayed = history.replay(policy) catch refusal { return ([], refusal) }
  (replayed.steps.map(step => (step.contract(), step.outcome()?.separate)), none)
}

test "a case file that's all booked gives the same schedules under every policy" (
  entries: Entries,
  policy: Policy,
  rebooked: (Few, Treatment)?,
) {
  var history = booked_case_file(entries)
  expect books(history, policy) == books(case_file(entries).history, usual_policy())

  // That holds however they were booked, even if it gets the case file refused.
  if rebooked is some((at, treatment)) and history.changes.get(at)?.modification is not none {
    history.changes[at].booked_as = treatment
    expect books(history, policy) == books(history, usual_policy())
  }
}
