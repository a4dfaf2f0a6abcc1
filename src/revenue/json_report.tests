import /src/cases { Entries, case_file }
import /src/helpers { usual_policy }

// The output has each month's lines in the schedule's order, and the months in order.
fn expect_lines(shown: [Line], lines: [Line]) {
  expect shown.size == lines.size
  expect shown.map(line => line.month).is_sorted()
  for line in lines {
    expect shown.filter(each => each.month == line.month)
      == lines.filter(each => each.month == line.month)
  }
}

fn expect_contract(shown: ContractJson, contract: Contract) {
  schedule = contract.schedule
  expect (shown.name, shown.closed_through) == (contract.name, schedule.closed_through)
  expect shown.price == (shown.recorded + shown.scheduled).sum(line => line.amount)
  expect_lines(shown.recorded, schedule.recorded)
  expect_lines(shown.scheduled, schedule.scheduled)
}

test "the JSON says just what the replay found" (entries: Entries) {
  replay = case_file(entries).history.replay(usual_policy())
  output = json.decode_strict<ReplayJson>(as_json(replay))
  expect_contract(output.original, replay.original)
  expect output.modifications.size == replay.steps.size
  for at, shown in output.modifications {
    name = replay.steps[at].name
    outcome = replay.steps[at].outcome() else panic("it's a modification")
    expect (shown.name, shown.month) == (name, outcome.month)
    expect shown.treatment == outcome.treatment.name
    expect (shown.catch_up, shown.shares) == (outcome.catch_up, outcome.shares)
    expect shown.reasons == outcome.reasons
    expect_contract(shown.contract, outcome.contract)
    expect (shown.separate is none) == (outcome.separate is none)
    if shown.separate is some(separate) and outcome.separate is some(contract) {
      expect_contract(separate, contract)
    }
  }
}
