// These tests run the real main on a simulated machine.
import server/scenarios { CommandResult, run_command, write_file }
import /src/allocation { Line }
import /src/cases { Entries, Few, booked_case_file }
import /src/erp {
  adding, also_listing, amending, as_planned, booked, closed_through, cut, discount,
  edit_modification, edit_update, erp_case, extra, hours, late_cancel, may_hours, monthly_units,
  overrun, phase_2, repricing, rise, seats, short_april, slip, update, uplift,
}
import /src/helpers { month, project, usual_policy, usual_policy_json }
import /src/history { Change, Replay }
import /src/policy { Row, Treatment }
import /src/terms { Actual, Timetable }

const catch_up: Str = embed "../../examples/catch-up.json"
const catch_up_report: Str = embed "../../examples/catch-up.txt"
const two_orders: Str = embed "../../examples/two-orders.json"
const two_orders_report: Str = embed "../../examples/two-orders.txt"

const unmodified = `{"contract": {"name": "c", "price": 10, "promises": [{"name": "p",`
  + `"kind": "distinct_units", "standalone_price": 1, "deliveries": [{"month": "2026-01", "units": 1}]}]}}`

fn with_tool(scene: fn()) {
  scenarios.run(main, autostart: false, () => {
    write_file("policy", usual_policy_json)
    scene()
  })
}

fn run_case(case: Str) -> CommandResult {
  write_file("case", case)
  run_command("policy case")
}

fn erp_json(changes: [Change]) -> Text { json.encode(erp_case(changes)) }
fn run_erp(changes: [Change]) -> CommandResult { run_case(erp_json(changes)) }

// Sets a field of a case file to this JSON, which may be what no `History` could hold. The path is
// like "changes.0.amends", and all but its last step have to be there.
fn with_field(case: Str, path: Str, value: Str) -> Text {
  var tree = json.parse(case).tree()
  steps = path.split('.').list()
  new = json.parse(value).tree()
  expect tree.edit_at(steps[..steps.size - 1], it => it.put(steps[steps.size - 1], new)) == true
  tree.json()
}

fn without_field(case: Str, path: Str) -> Text {
  var tree = json.parse(case).tree()
  expect tree.remove_at(path.split('.').list()) is not none
  tree.json()
}

fn refusal(exit_code: u8, message: Str) -> CommandResult {
  CommandResult { exit_code, stderr: "revenue: {message}\n" }
}

// ---- The two reports.

test "the examples print their reports" with scenarios {
  with_tool(() => {
    expect run_case(catch_up) == CommandResult { stdout: catch_up_report }
    expect run_case(two_orders) == CommandResult { stdout: two_orders_report }
  })
}

test "with no modification, the original schedule is printed" with scenarios {
  with_tool(() => {
    expect run_case(unmodified).stdout.lines() == [
      `Schedule of "c"`,
      "Month    Books  Deliveries  Catch-up  Revenue",
      "2026-01  open        10.00              10.00",
      "Recorded 0.00 + scheduled 10.00 = price 10.00",
    ]
  })
}

test "--json gives each promise's lines" with scenarios {
  with_tool(() => {
    write_file("case", catch_up)
    document = json.parse(run_command("--json policy case").stdout)
    step = document.at("modifications").item(0)
    expect step.at("treatment").text() == "catch_up"
    expect step.at("catch_up").json() == "4800.00"
    expect step.at("reasons").decode<List<Text>>().size == 5
    expect step.at("contract").at("scheduled").item(0).decode<Line>()
      == Line { month: month(3), promise: "Build", kind: :catch_up, units: 0, amount: 4800 }
    expect step.at("contract").at("recorded").decode<List<Line>>().map(line => line.amount)
      == [27_000, 27_000, 9000]
  })
}

test "--json gives a separate contract beside the original" with scenarios {
  with_tool(() => {
    write_file("case", two_orders)
    document = json.parse(run_command("--json policy case").stdout)
    step = document.at("modifications").item(0)
    expect step.at("contract").at("price").json() == "12000.00"
    expect step.at("separate").at("price").json() == "4900.00"
  })
}

test "a share since a forward spread says so, and its JSON has the usual fields" with scenarios {
  with_tool(() => {
    again = repricing("Again", 5, 6, 1000)
    report = run_erp([cut, rise, again]).stdout
    expect report.lines().filter(row => row.starts_with("Build") or row.starts_with("Support")) == [
      "Build    what's left         90,000.00  36,000.00",
      "Support  what's left         90,000.00  36,000.00",
      "Build    since its spread         90,000.00  36,529.41",
      "Support  what's left              80,000.00  32,470.59",
      "Build    since its spread         90,000.00  37,091.91",
      "Support  what's left              70,000.00  28,849.27",
    ]

    document = json.parse(run_command("--json policy case").stdout)
    expect document.at("modifications").item(1).at("shares").item(0).json().words().list().join("")
      == `{"promise":"Build","standalone_value":90000.00,"amount":36529.41,"is_remeasured":true}`
  })
}

test "one catch-up can have all three sorts of part" with scenarios {
  with_tool(() => {
    first = adding(cut, project("Migration", 60_000, monthly_units(100, 4, 7)))
    second = repricing("Rise", closed: 4, dated: 5, price_change: 10_000)
    (_, printed) = run_erp([first, second]).stdout.cut_text(`Modification "Rise"`)
    expect (printed else "").lines()[5..13] == [
      `  - Part-done work is remeasured from its start, or from its last forward spread: "Build". `
        + "Other revenue to date stands.",
      "",
      "One-time catch-up: 1,956.53",
      "",
      "Promise    Part              Standalone value  Allocated",
      "Build      since its spread         90,000.00  30,913.04",
      "Support    what's left              80,000.00  27,478.26",
      "Migration  all of it                60,000.00  20,608.70",
    ]
  })
}

test "an update is reported without shares" with scenarios {
  with_tool(() => {
    run = run_erp([overrun])
    expect (run.exit_code, run.stderr) == (0, "")
    expect run.stdout.lines().first_items(12) == [
      `Update "Overrun" records progress, from 2026-04.`,
      `  - Units left of "Build" go from 600 to 1200, with 600 done. Its catch-up is -27,000.00.`,
      "",
      "One-time catch-up: -27,000.00",
      "",
      `Schedule of "ERP"`,
      "Month    Books   Deliveries    Catch-up     Revenue      Before",
      "2026-01  closed  216,000.00              216,000.00  216,000.00",
      "2026-02  closed   36,000.00               36,000.00   36,000.00",
      "2026-03  closed   36,000.00               36,000.00   36,000.00",
      "2026-04  open     27,000.00  -27,000.00        0.00   36,000.00",
      "2026-05  open     27,000.00               27,000.00   36,000.00",
    ]
  })
}

test "an update with no progress is in both reports" with scenarios {
  with_tool(() => {
    printed = run_erp([as_planned(4)]).stdout.lines().map(row => Text(row))
    expect printed[1..3] == ["  - Progress is as planned.", ""]
    expect printed.last() == "Recorded 288,000.00 + scheduled 162,000.00 = price 450,000.00"
    document = json.parse(run_command("--json policy case").stdout)
    step = document.at("modifications").item(0)
    expect step.at("treatment").text() == "progress_update"
    expect (step.at("catch_up").json(), step.at("shares").json()) == ("0.00", "[]")
  })
}

test "an update with actuals is reported from the month that it corrects" with scenarios {
  with_tool(() => {
    run = run_erp([short_april])
    expect (run.exit_code, run.stderr) == (0, "")
    expect run.stdout.lines().first_items(5) == [
      `Update "Hours" records progress, from 2026-04.`,
      `  - Units of "Build" in 2026-04 were 120, not 200.`,
      `  - "Build" is delivered on a new timetable.`,
      "",
      "One-time catch-up: 0.00",
    ]
  })
}

test "a name can't add a line to the report, or control the terminal" with scenarios {
  with_tool(() => {
    var history = json.decode_strict<History>(catch_up)
    history.contract.promises[0].name = "B\n\u{1b}"
    history.changes[0] = edit_modification(history.changes[0], it => {
      it.name = "R\n"
      it.revise[0].promise = "B\n\u{1b}"
    })

    output = run_case(json.encode(history)).stdout
    expect output.lines().size == catch_up_report.lines().size
    expect not output.contains("\u{1b}")
  })
}

// ---- Refusals, which exit with 1.

test "a refused modification exits with 1, and prints no schedule" with scenarios {
  with_tool(() => {
    expect run_case(with_field(two_orders, "changes.1.modification.price_change", "-12001"))
      == refusal(1, `modification "Discounted valves": the modified price would be -1.00`)
  })
}

test "refused terms, and a wrong name for a contract, exit with 1 too" with scenarios {
  with_tool(() => {
    expect run_case(with_field(unmodified, "contract.promises.0.deliveries.0.units", "0"))
      == refusal(1, `contract: "p" has nothing to deliver`)
    expect run_case(with_field(two_orders, "changes.1.amends", `"x"`))
      == refusal(1, `there's no contract "x" to amend`)
    expect run_case(with_field(two_orders, "changes.0.modification.name", `"Birch supply"`))
      == refusal(1, `there would be two contracts named "Birch supply"`)
  })
}

test "a cancellation of work whose months are all closed is refused" with scenarios {
  with_tool(() => {
    no_refund = edit_modification(late_cancel, it => it.price_change = 0)
    repriced = edit_modification(late_cancel, it => it.standalone_prices["Build"] = 90_000)
    for change in [late_cancel, no_refund, repriced] {
      expect run_erp([change]) == refusal(
        1,
        `modification "Cancel": it's too late to cancel "Build", as its units from 2026-04 on are `
          + "all in closed months",
      )
    }
  })
}

test "a refused update is named" with scenarios {
  with_tool(() => {
    expect run_erp([edit_update(overrun, it => it.progress[0].promise = "x")])
      == refusal(1, `update "Overrun": the contract has no promise "x"`)
    expect run_erp([closed_through(overrun, 4)]) == refusal(
      1,
      `update "Overrun": "Build" has deliveries before 2026-05, the first month that they may cover`,
    )
  })
}

test "an update that needs a modification exits with 1" with scenarios {
  with_tool(() => {
    expect run_erp([seats, slip(14)]) == refusal(
      1,
      `update "Slip": changing how many distinct units of "Seats" are left needs a modification`,
    )

    harder = amending(update("Harder", 7, 8, "Migration", []), "Phase 2")
    expect run_erp([phase_2, harder]) == refusal(
      1,
      `update "Harder": leaving "Migration" with no units at all needs a modification`,
    )
  })
}

test "refused actuals exit with 1, and name the promise" with scenarios {
  with_tool(() => {
    expect run_erp([may_hours([(5, 120)], 240)]) == refusal(
      1,
      `update "Hours": "Build" has an actual for 2026-05, which isn't before the update's month, `
        + "2026-05",
    )
    expect run_erp([may_hours([(4, 120), (4, 120)], 240)])
      == refusal(1, `update "Hours": "Build" has two actuals for 2026-04`)

    actuals = [Actual { month: month(4), units: 1 }]
    support = Timetable { promise: "Support", deliveries: monthly_units(1, 5, 12), actuals }
    expect run_erp([also_listing(short_april, support)])
      == refusal(1, `update "Hours": "Support" has distinct units, so it can't have actuals`)

    early = hours(2, 6, [(3, 100)], monthly_units(100, 6, 6))
    expect run_erp([closed_through(extra, 2), early]) == refusal(
      1,
      `update "Hours": the units of "Build" in 2026-03 can't be corrected, as that's before the `
        + "contract's price was last shared, in 2026-04",
    )
  })
}

test "no modification may take effect before an update" with scenarios {
  with_tool(() => {
    early = repricing("Uplift", closed: 2, dated: 3, price_change: 24_000)
    expect run_erp([closed_through(overrun, 2), early]) == refusal(
      1,
      `modification "Uplift": it takes effect before the contract's last change, in 2026-04`,
    )
  })
}

test "a correction can't take effect before an earlier update" with scenarios {
  with_tool(() => {
    expect run_erp([as_planned(5), short_april])
      == refusal(1, `update "Hours": it takes effect before the contract's last change, in 2026-05`)
  })
}

test "a refusal blames neither a modification nor a month that isn't the update's" with scenarios {
  with_tool(() => {
    may = as_planned(5)
    expect run_erp([may, repricing("Extra", 3, 4, 18_000)]) == refusal(
      1,
      `modification "Extra": it takes effect before the contract's last change, in 2026-05`,
    )

    early = hours(2, 5, [(3, 120)], monthly_units(240, 4, 6))
    expect run_erp([early]) == refusal(
      1,
      `update "Hours": "Build" has deliveries before 2026-05, the first month that they may cover`,
    )
  })
}

// ---- Input that can't be read, which exits with 2.

test "input that can't be read exits with 2" with scenarios {
  with_tool(() => {
    expect run_command("policy x") == refusal(2, "x: no such file or folder")
    expect run_command("policy").exit_code == 2
    expect run_case(with_field(catch_up, "changes.0.modification.price_change", "30000.001"))
      == refusal(
        2,
        `case: "changes[0].modification.price_change": must have at most 2 digits after the point`,
      )
    expect run_case(without_field(catch_up, "changes.0.closed_through"))
      == refusal(2, `case: "changes[0].closed_through": is needed`)
    expect run_case(with_field(catch_up, "contract.price", "-1"))
      == refusal(2, `case: "contract.price": must be 0 to 1000000000000000`)
  })
}

// This one edits the text, since the message counts its lines.
test "a misspelled field is given with its line" with scenarios {
  with_tool(() => {
    expect catch_up.count(`"revise"`) == 1
    expect run_case(catch_up.replace(`"revise"`, `"revize"`)) == refusal(
      2,
      `case: "changes[0].modification": line 30: revize isn't allowed here. Did you mean revise?`,
    )
  })
}

test "a change is either a modification or an update, which is never booked" with scenarios {
  with_tool(() => {
    (modified, updated) = (erp_json([seats]), erp_json([as_planned(4)]))
    both =
      with_field(modified, "changes.0.update", `{"name": "u", "month": "2026-08", "progress": []}`)
    for case in [both, without_field(updated, "changes.0.update")] {
      expect run_case(case)
        == refusal(2, `case: "changes[0]": needs a modification or an update, but not both`)
    }

    expect run_case(with_field(updated, "changes.0.booked_as", `"catch_up"`))
      == refusal(2, `case: "changes[0]": can't have booked_as beside an update`)
    expect run_case(with_field(modified, "changes.0.booked_as", `"progress_update"`)).exit_code == 2
    write_file("policy", `{"rows": [{"treatment": "progress_update"}]}`)
    expect run_erp([as_planned(4)]).exit_code == 2
  })
}

test "actuals that can't be read exit with 2" with scenarios {
  with_tool(() => {
    (case, build) = (erp_json([short_april]), "changes.0.update.progress.0")
    expect run_case(with_field(case, "{build}.actuals.0.units", "-1"))
      == refusal(2, `case: "changes[0].update.progress[0].actuals[0].units": must be at least 0`)
    run = run_case(with_field(case, "{build}.actuals.0.through", `"2026-04"`))
    expect (run.exit_code, run.stdout) == (2, "")
    expect run.stderr.contains("actuals[0]") and run.stderr.contains("isn't allowed here")
    expect run_case(without_field(erp_json([hours(3, 5, [], [])]), "{build}.deliveries"))
      == refusal(2, `case: "changes[0].update.progress[0].deliveries": is needed`)
  })
}

test "a damaged case file is either refused or balanced" (position: u16, new_byte: u8) {
  var input = copy each(catch_up, two_orders).bytes
  input[Int(position) % input.size] = new_byte
  history = json.decode_strict<History>(input) catch _ { return }
  replay = history.replay(usual_policy()) catch _ { return }
  for step in replay.steps {
    schedule = step.contract().schedule
    expect schedule.by_month().values().sum(total => total.revenue()) == schedule.price
  }
}

// ---- Bookings.

// The revenue from 2026-08 on, in the last schedule of an ERP report.
fn from_august(report: Str) -> List<Text> {
  rows = report.lines().filter(row => row.starts_with("2026-")).last_items(5)
  rows.map(row => row.words().get(3) else panic("each row has its revenue"))
}

test "a wider discount band leaves a booked change as it was" with scenarios {
  with_tool(() => {
    write_file("policy", json.encode(Policy { ..usual_policy(), max_discount_percent: 80 }))
    run = run_erp([booked(seats, :forward_spread), discount])
    expect (run.exit_code, run.stderr) == (0, "")
    expect from_august(run.stdout) == ["10,000.00", "10,000.00", "9,000.00", "9,000.00", "9,000.00"]
    expect not run.stdout.contains("separate contract")
    expect run.stdout.lines().filter(row => row.contains("olicy")) == [
      "  - It was booked as a forward spread, which stands, though today's policy would not choose it.",
      "  - Policy row 2 (ASC 606-10-25-13(a)) calls for a forward spread.",
    ]
  })
}

test "booking what the policy chooses changes neither report" with scenarios {
  with_tool(() => {
    command = each("policy case", "--json policy case")
    write_file("case", erp_json([seats, discount]))
    unbooked = run_command(command)
    write_file("case", erp_json([booked(seats, :forward_spread), discount]))
    expect run_command(command) == CommandResult { stdout: unbooked.stdout }
  })
}

test "a booked change needs no row of the policy" with scenarios {
  with_tool(() => {
    write_file("policy", `{"rows": [{"scope": "unchanged", "treatment": "catch_up"}]}`)
    expect run_erp([seats]).exit_code == 1
    run = run_erp([booked(seats, :forward_spread)])
    expect (run.exit_code, run.stderr) == (0, "")
    expect from_august(run.stdout) == List.filled(5, "10,000.00")
  })
}

test "an impossible booking is refused, and an unknown one can't be read" with scenarios {
  with_tool(() => {
    first = booked(seats, :forward_spread)
    expect run_erp([first, booked(discount, :separate_contract)]) == refusal(
      1,
      `modification "Discount": it was booked as a separate contract, but that's impossible, as `
        + "the modification doesn't just add distinct promises",
    )

    misspelled =
      run_case(with_field(erp_json([first, discount]), "changes.1.booked_as", `"forward"`))
    expect (misspelled.exit_code, misspelled.stdout) == (2, "")
    expect misspelled.stderr.contains("changes[1].booked_as")
  })
}

// ---- Warnings.

test "a change in a closed month that isn't booked gets a warning" with scenarios {
  with_tool(() => {
    run = run_erp([seats, discount])
    expect run.exit_code == 0
    expect from_august(run.stdout) == ["10,000.00", "10,000.00", "9,000.00", "9,000.00", "9,000.00"]
    expect run.stderr.lines() == [
      `revenue: warning: modification "Seats" takes effect in 2026-08, which a later change closes. `
        + `Add "booked_as": "forward_spread" to its change, or a new policy could rewrite that month.`,
    ]
  })
}

test "a warning goes by when a change takes effect, and not by its date" with scenarios {
  with_tool(() => {
    late = edit_modification(seats, it => it.month = month(3))
    expect run_erp([late, closed_through(discount, 7)]).stderr == ""
    expect run_erp([late, closed_through(discount, 8)]).stderr.lines().size == 1
  })
}

test "a warning is one whole line, whatever the name" with scenarios {
  with_tool(() => {
    name = "S\n\u{1b}" + "s".repeat(5000)
    renamed = edit_modification(seats, it => {
      it.name = name
      it.add[0].name = name
    })

    warned = run_erp([renamed, discount]).stderr
    expect warned.lines().size == 1
    expect warned.contains(`"booked_as": "forward_spread"`) and not warned.contains("\u{1b}")
  })
}

test "an update gets no warning, but the months that it closes count" with scenarios {
  with_tool(() => {
    expect run_erp([overrun, uplift]).stderr == ""
    run = run_erp([seats, slip(13)])
    expect (run.exit_code, run.stderr.lines().size) == (0, 1)
    expect run.stderr.starts_with(`revenue: warning: modification "Seats"`)
  })
}

test "a change that's entered twice counts twice, with no warning" with scenarios {
  with_tool(() => {
    twice = repricing("Extra", closed: 3, dated: 4, price_change: 18_000)
    run = run_erp([twice, twice])
    expect (run.exit_code, run.stderr) == (0, "")
    expect run.stdout.count("One-time catch-up: 6,000.00\n") == 2
    expect run.stdout.ends_with("= price 486,000.00\n")
  })
}

// What each contract has recorded, once the last change has closed its months.
fn closed_books(replay: Replay) -> Map<Text, List<Line>> {
  last = replay.steps.last()?.before.schedule.closed_through else return Map()
  var books = Map<Text, List<Line>>()
  for step in replay.steps {
    for contract in [step.contract(), step.outcome()?.separate else step.contract()] {
      books[contract.name] = contract.schedule.lines().filter(line => line.month <= last)
    }
  }

  books.retain((_, lines) => not lines.is_empty())
  books
}

test "no policy can change a closed month unless there was a warning" (
  entries: Entries,
  unbooked: Few,
  preferred: Treatment,
) with scenarios {
  var history = booked_case_file(entries)
  if unbooked < history.changes.size { history.changes[unbooked].booked_as = none }
  policy = Policy { rows: [Row { treatment: preferred }] + usual_policy().rows }
  other = history.replay(policy) catch _ { return }
  if closed_books(other) == closed_books(history.replay(usual_policy())) { return }

  name = other.steps[unbooked].name
  with_tool(() => {
    expect run_case(json.encode(history)).stderr.contains("warning: modification \"{name}\"")
  })
}
