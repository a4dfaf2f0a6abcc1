// Checks an update's actuals against its contract, and finds the months that they correct.
import time { YearMonth }
import ./allocation { Line }
import ./positions { Obligation }
import ./terms { Actual, Problem, UnitCount, Update }

// A promise really had `now` units in a month, and not the `was` that its contract had counted.
pub data Correction { promise: Text, month: YearMonth, was: Int, now: UnitCount }

// The difference, as a schedule enters it for a closed month.
pub fn Correction.entry(self) -> Line {
  Line { month: @month, promise: @promise, kind: :delivery, units: @now - @was, amount: 0 }
}

// No month before `earliest` may be corrected. A promise that's unknown or listed twice is left for
// `replan` to refuse, as it would without actuals.
pub fn corrections_in(
  update: Update,
  earliest: YearMonth,
  obligations: [Obligation],
  lines: [Line],
) -> List<Correction> {
  if update.progress.all(timetable => timetable.actuals.is_empty()) { return [] }
  timetables = update.progress.group_by(timetable => Text(timetable.promise))
  own_lines = lines.group_by(line => line.promise)
  var corrections = List<Correction>()
  for obligation in obligations {
    name = obligation.name
    actuals = (timetables.get(name) else []).first()?.actuals else continue
    check_actuals(obligation, actuals, update.month)
    corrections.append(differences(name, actuals, own_lines.get(name) else []))
  }

  if corrections.first_where(correction => correction.month < earliest) is some(early) {
    fail Problem.corrected_too_early(early.promise, early.month, earliest)
  }

  corrections
}

fn check_actuals(obligation: Obligation, actuals: [Actual], dated: YearMonth) {
  name = obligation.name
  var months = Set<YearMonth>()
  for actual in actuals {
    if obligation.kind is :distinct_units { fail Problem.actuals_for_distinct_units(name) }
    if actual.month >= dated { fail Problem.actual_too_late(name, actual.month, dated) }
    if months.has(actual.month) { fail Problem.repeated_actual(name, actual.month) }
    months.add(actual.month)
  }
}

// The actuals that differ from a promise's own lines.
fn differences(promise: Str, actuals: [Actual], lines: [Line]) -> List<Correction> {
  var counted = Map<YearMonth, Int>(), corrections = List<Correction>()
  for line in lines {
    if line.kind is :delivery { counted.get_or_insert(line.month, 0) += line.units }
  }

  for actual in actuals {
    was = counted.get(actual.month) else 0
    if actual.units != was {
      corrections.push(Correction { promise, month: actual.month, was, now: actual.units })
    }
  }

  corrections
}
