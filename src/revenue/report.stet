// Lays out a replay as text for people.
import printf
import unicode { format_table }
import /src/allocation { Share }
import /src/contract { Contract }
import /src/history { Replay, Step }
import /src/money { shown }
import /src/schedule { MonthTotal, Schedule, is_closed }

// Each change is shown beside the schedule before it, so the original is only shown by
// itself if there are none.
pub fn as_text(replay: Replay) -> Text {
  if replay.steps.is_empty() { return schedule_section(replay.original, before: none) }
  replay.steps.map(step => step_section(step)).join("\n")
}

// Names come from the input, and mustn't be able to fake a line or control the terminal.
fn line(text: Str) -> Text { "{printf.replace_control_chars(text)}\n" }

fn step_section(step: Step) -> Text {
  var text = line(heading(step))
  for reason in step.reasons() { text += line("  - {reason}") }
  text += "\nOne-time catch-up: {shown(step.catch_up())}\n\n"
  if step.outcome() is some(outcome) { text += "{shares_table(outcome.shares)}\n" }
  text += schedule_section(step.contract(), step.before.schedule)
  if step.outcome()?.separate is some(separate) {
    text += "\n{schedule_section(separate, before: none)}"
  }

  text
}

fn heading(step: Step) -> Text {
  match step.effect {
    :modified(outcome) =>
      "Modification \"{step.name}\" is {outcome.treatment.phrase}, from {outcome.month}."
    :updated(updated) => "Update \"{step.name}\" records progress, from {updated.month}."
  }
}

fn shares_table(shares: [Share]) -> Text {
  var rows: List<List<Text>> = [["Promise", "Part", "Standalone value", "Allocated"]]
  for share in shares {
    Share { promise, standalone_value, amount, .. } = share
    rows.push([promise, share.cover().phrase, shown(standalone_value), shown(amount)])
  }

  format_table(rows, [:left, :left, :right, :right])
}

fn schedule_section(contract: Contract, before: Schedule?) -> Text {
  schedule = contract.schedule
  line("Schedule of \"{contract.name}\"")
    + months_table(schedule, before)
    + "Recorded {shown(schedule.recorded_revenue())} + scheduled "
    + "{shown(schedule.scheduled_revenue())} = price {shown(schedule.price)}\n"
}

fn months_table(schedule: Schedule, before: Schedule?) -> Text {
  totals = schedule.by_month()
  old_totals = before?.by_month() else Map()
  var months = (totals.keys() + old_totals.keys()).sorted()
  months.dedup()

  var rows: List<List<Text>> = [["Month", "Books", "Deliveries", "Catch-up", "Revenue"]]
  if before is not none { rows[0].push("Before") }
  for month in months {
    total = totals.get(month) else MonthTotal {}
    books = if is_closed(month, schedule.closed_through) { "closed" } else { "open" }
    catch_up = if total.catch_up == 0 { "" } else { shown(total.catch_up) }
    var row: List<Text> = [
      "{month}",
      books,
      shown(total.delivered),
      catch_up,
      shown(total.revenue()),
    ]
    if before is not none { row.push(shown(old_totals.get(month)?.revenue() else 0)) }
    rows.push(row)
  }

  format_table(rows, [:left, :left, :right, :right, :right, :right])
}
