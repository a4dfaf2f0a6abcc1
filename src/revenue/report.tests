import time { YearMonth }
import /src/allocation { Line }
import /src/cases { Entries, case_file }
import /src/helpers { month, usual_policy }
import /src/money { Money }

fn sum(lines: [Line]) -> Money { lines.sum(line => line.amount) }

fn lines_of(schedule: Schedule, wanted: YearMonth) -> List<Line> {
  (schedule.recorded + schedule.scheduled).filter(line => line.month == wanted)
}

// A schedule's rows and its last line, worked out from its lines, with one space between cells.
fn expected_rows(schedule: Schedule, before: Schedule?) -> List<Text> {
  var rows = List<Text>()
  for each in month(1).through(month(40)) {
    lines = lines_of(schedule, each)
    old_lines = before.map(it => lines_of(it, each))
    if lines.is_empty() and (old_lines else []).is_empty() { continue }
    is_open = schedule.closed_through.map(last => last < each) else true
    catch_up = sum(lines.filter(line => line.kind is :catch_up))
    var row = "{each} {if is_open { "open" } else { "closed" }} {shown(sum(lines) - catch_up)}"
    if catch_up != 0 { row += " {shown(catch_up)}" }
    row += " {shown(sum(lines))}"
    if old_lines is some(were) { row += " {shown(sum(were))}" }
    rows.push(row)
  }

  Schedule { recorded, scheduled, .. } = schedule
  rows.push(
    "Recorded {shown(sum(recorded))} + scheduled {shown(sum(scheduled))} = price "
      + shown(sum(recorded + scheduled))
  )

  rows
}

test "the printed months and totals are those of the schedules" (entries: Entries) {
  replay = case_file(entries).history.replay(usual_policy())
  var expected = List<Text>()
  if replay.steps.is_empty() { expected = expected_rows(replay.original.schedule, none) }
  for step in replay.steps {
    expected.push("One-time catch-up: {shown(step.catch_up())}")
    expected.append(expected_rows(step.contract().schedule, step.before.schedule))
    if step.outcome()?.separate is some(separate) {
      expected.append(expected_rows(separate.schedule, none))
    }
  }

  printed = as_text(replay)
    .lines()
    .filter(row => ["20", "One-time", "Recorded"].any(start => row.starts_with(start)))
  expect printed.map(row => row.words().list().join(" ")) == expected
}
