// Canceling what's left of a promise, and when it's too late to.
import ../cases { Cents, Entries, Few, case_file }
import ../erp {
  after_seats, ahead, cancel_build, cancel_services, each_month, edit_modification, hours,
  last_step, late_cancel, monthly_units,
}
import ../helpers {
  build_and_support, catch_up_line, change, closed, correcting, from, month, monthly, products,
  revenue_of, revising_one, series, signed, update_of, usual_policy,
}
import ../money { Money }
import ../terms { Modification, Revision, UnitCount }

test "canceling the rest earns what's still owed at once" {
  cancel = Revision { promise: "products", deliveries: [] }
  expect monthly(products().modify(revising_one(3, -5000, cancel), usual_policy()).contract)
    == [3000, 3000, 1000]
}

test "a promise that's canceled before it begins leaves only its fee, and can be revived" {
  cancel = Revision { promise: "a", deliveries: [] }
  unstarted = signed(100, [series("a", 100, from(5, [1]))])
  expect monthly(unstarted.modify(revising_one(1, -100, cancel), usual_policy()).contract) == []
  canceled = unstarted.modify(revising_one(1, -90, cancel), usual_policy()).contract
  expect monthly(canceled) == [10]

  revive = Revision { promise: "a", deliveries: from(5, [1]) }
  repriced = Modification { ..change(2, 1), standalone_prices: Map.of_pairs([("a", 1)]) }
  expect canceled.modify(repriced, usual_policy()) fails :nothing_to_deliver("a")
  expect canceled.modify(revising_one(2, 90, revive), usual_policy()) fails :needs_standalone_price(
    "a"
  )
  priced = revising_one(2, 90, Revision { ..revive, standalone_price: 100 })
  expect monthly(canceled.modify(priced, usual_policy()).contract) == [10, 90]
}

test "canceling for just what's unearned moves no revenue" {
  outcome = after_seats(cancel_services(-30_000))
  expect (outcome.treatment, outcome.catch_up) == (:catch_up, 0)
  expect outcome.contract.schedule.scheduled == []
  expect outcome.shares.map(share => share.amount) == [180_000, 162_000, 77_285.72, 5714.28]
  expect outcome.shares.map(share => share.standalone_value) == [200_000, 180_000, 90_000, 8000]
  expect outcome.shares.all(share => share.is_remeasured)
}

test "canceling for less shares the difference by revenue to date" {
  outcome = after_seats(cancel_services(-21_500))
  expect outcome.catch_up == 8500
  expect outcome.contract.schedule.scheduled == [
    catch_up_line(10, "License", 3600),
    catch_up_line(10, "Build", 3240),
    catch_up_line(10, "Support", 1545.71),
    catch_up_line(10, "Seats", 114.29),
  ]
  expect outcome.shares.map(share => share.amount) == [183_600, 165_240, 78_831.43, 5828.57]
  expect outcome.reasons.last()
    == "Only the difference of 8,500.00 is booked, in proportion to each promise's revenue to date."
}

test "canceling for more reverses the difference by revenue to date" {
  outcome = after_seats(cancel_services(-34_250))
  expect outcome.catch_up == -4250
  expect outcome.contract.schedule.scheduled == [
    catch_up_line(10, "License", -1800),
    catch_up_line(10, "Build", -1620),
    catch_up_line(10, "Support", -772.86),
    catch_up_line(10, "Seats", -57.14),
  ]
}

test "whatever came before, canceling everything moves each promise only as the catch-up does" (
  entries: Entries,
  wait: Few,
  cents: Cents,
) {
  replayed = case_file(entries).history.replay(usual_policy())
  contract = replayed.steps.last()?.contract() else replayed.original
  start = month(entries.sum(entry => entry.wait) + 1 + wait)
  past = contract.schedule.lines().filter(line => line.month < start or line.kind is :catch_up)
  to_date = past.sum(line => line.amount)
  difference = each(0, Money.units(cents), -min(to_date, Money.units(cents)), -to_date)
  price_change = to_date + difference - contract.schedule.price
  revise = contract.obligations.map(each => Revision { promise: each.name, deliveries: [] })
  ending = Modification { name: "end", month: start, price_change, revise }
  policy = usual_policy()
  outcome = contract.modify(ending, policy) catch :no_change { return }

  expect outcome.catch_up == difference
  for obligation in contract.obligations {
    before = revenue_of(past, obligation.name)
    after = revenue_of(outcome.contract.schedule.lines(), obligation.name)
    expect max(0, before + min(0, difference)) <= after <= before + max(0, difference)
  }
}

test "a cancellation is accepted if an open month has units, or none from its own month on does" {
  in_time = last_step([cancel_build(5, 4)])
  expect (in_time.outcome()?.treatment, in_time.month()) == (:forward_spread, month(6))
  expect last_step([cancel_build(6, 7)]).catch_up() == -71_280
}

test "a late cancellation can give a standalone price, or follow an update that moves the work" {
  priced = last_step([edit_modification(late_cancel, it => it.revise[0].standalone_price = 90_000)])
  expect (priced.catch_up(), ahead(priced, "Build")) == (-81_000, [(7, -81_000)])

  idle: List<(Int, UnitCount)> = [(4, 0), (5, 0), (6, 0)]
  stopped = hours(6, 7, idle, monthly_units(600, 7, 7))
  moved = last_step([stopped, late_cancel])
  expect moved.outcome()?.treatment == :forward_spread

  step = each(priced, moved)
  expect revenue_of(step.contract().schedule.lines(), "Build") == 81_000
  expect ahead(step, "Support") == each_month(7, 12, 9000)
}

test "a late cancellation with the standalone price that it had changes only the price" {
  step = last_step([edit_modification(late_cancel, it => it.revise[0].standalone_price = 180_000)])
  expect (step.outcome()?.treatment, step.catch_up()) == (:catch_up, -71_280)
  expect step.reasons().has("It changes only the price.")
}

test "a late cancellation goes by corrected units, and listing only zeros cancels too" {
  cancel = revising_one(3, -400, Revision { promise: "build", deliveries: from(4, each([], [0])) })
  contract = closed(build_and_support(), 3)
  expect contract.modify(cancel, usual_policy()) fails :too_late_to_cancel("build", month(3))

  idle = contract.update(correcting(update_of("build", 4, []), [(3, 0)])).contract
  expect idle.modify(cancel, usual_policy()).facts.scope == :unchanged
}
