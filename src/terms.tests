import ./helpers { month }

fn message(problem: Problem) -> Text { "{problem}" }

test "each problem says what's wrong, and with what" {
  expect message(:no_promises) == "a contract needs at least one promise"
  expect message(:repeated_promise("a")) == `the promise "a" appears twice`
  expect message(:unknown_promise("a")) == `the contract has no promise "a"`
  expect message(:needs_standalone_price("a")) == `"a" was canceled, so it needs a standalone price`
  expect message(:nothing_to_deliver("a")) == `"a" has nothing to deliver`
  expect message(:backward_months("a")) == `"a" has deliveries that end before they begin`
  expect message(:too_many_units("a")) == `"a" has more units than can be counted`
  expect message(:too_much_money) == "a total would be above 1,000,000,000,000,000.00"
  expect message(:negative_price(-1234.5)) == "the modified price would be -1,234.50"
  expect message(:no_change) == "it changes neither the price nor the promises"
  expect message(:no_open_month) == "every month is closed"
  expect message(:out_of_order(month(8)))
    == "it takes effect before the contract's last change, in 2026-08"
  expect message(:delivered_too_early("a", month(3)))
    == `"a" has deliveries before 2026-03, when the modification takes effect`
  expect message(:too_late_to_cancel("a", month(4)))
    == `it's too late to cancel "a", as its units from 2026-04 on are all in closed months`
  expect message(:no_policy_row(:unchanged, :above_standalone, :mixed))
    == "no row of the policy gives a treatment that can be carried out for scope unchanged, "
      + "pricing above_standalone and remaining mixed"
  expect message(:impossible_booking(:forward_spread, :nothing_left))
    == "it was booked as a forward spread, but that's impossible, as nothing is left to deliver"
  expect message(:planned_too_early("a", month(3)))
    == `"a" has deliveries before 2026-03, the first month that they may cover`
  expect message(:changes_distinct_units("a"))
    == `changing how many distinct units of "a" are left needs a modification`
  expect message(:leaves_no_units("a")) == `leaving "a" with no units at all needs a modification`
  expect message(:revives_promise("a"))
    == `giving units to "a", which has none, needs a modification`
  expect message(:actuals_for_distinct_units("a"))
    == `"a" has distinct units, so it can't have actuals`
  expect message(:repeated_actual("a", month(3))) == `"a" has two actuals for 2026-03`
  expect message(:actual_too_late("a", month(4), month(3)))
    == `"a" has an actual for 2026-04, which isn't before the update's month, 2026-03`
  expect message(:corrected_too_early("a", month(3), month(4)))
    == `the units of "a" in 2026-03 can't be corrected, as that's before the contract's price was `
      + "last shared, in 2026-04"
}
