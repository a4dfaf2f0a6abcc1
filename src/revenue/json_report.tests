import /src/cases { Entries, case_file }
import /src/helpers { usual_policy }

// The output has each month's lines in the schedule's order, and the months in order.
fn expect_lines(shown: [Line], lines: [Line]) {
  expect shown.size == lines.size
  expect shown.map(line => line.month).is_sorted()
  for line in lines {
    expect shown.filter(each => each.month == line.month)
      == lines.filter(each => each.month == line.month)
  }
}

fn expect_contract(shown: ContractJson, contract: Contract) {
  schedule = contract.schedule
  expect (shown.name, shown.closed_through) == (contract.name, schedule.closed_through)
  expect shown.price == (shown.recorded + shown.scheduled).sum(line => line.amount)
  expect_lines(shown.recorded, schedule.recorded)
  expect_lines(shown.scheduled, schedule.scheduled)
}

test "the JSON says just what the replay found" (entries: Entries) {
  replay = case_file(entries).history.replay(usual_policy())
  output = json.decode_strict<ReplayJson>(as_json(replay))
  expect_contract(output.original, replay.original)
  expect output.modifications.size == replay.steps.size
  for at, shown in output.modifications {
    step = replay.steps[at]
    expect (shown.name, shown.month, shown.catch_up) == (step.name, step.month(), step.catch_up())
    expect shown.reasons == step.reasons()
    expect_contract(shown.contract, step.contract())
    outcome = step.outcome() else {
      expect (shown.treatment, shown.shares.size) == ("progress_update", 0)
      expect shown.separate is none
      continue
    }

    expect shown.treatment == outcome.treatment.name
    expect shown.shares.map(it => (it.promise, it.standalone_value, it.amount, it.is_remeasured))
      == outcome.shares.map(it => (it.promise, it.standalone_value, it.amount, it.is_remeasured))
    expect (shown.separate is none) == (outcome.separate is none)
    if shown.separate is some(separate) and outcome.separate is some(contract) {
      expect_contract(separate, contract)
    }
  }
}
