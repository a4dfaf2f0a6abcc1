// Checks an update's actuals against its contract, and finds the months that they correct.
part proofs/corrections

import time { YearMonth }
import ./allocation { Line }
import ./positions { Obligation }
import ./specs/lines { lines_of, units_done, units_in }
import ./specs/updates { are_allowed, corrects, units_worked }
import ./terms { Actual, Problem, UnitCount, Update, actuals_of }

// A promise really had `now` units in a month, and not the `was` that its contract had counted.
pub data Correction { promise: Text, month: YearMonth, was: Int, now: UnitCount }

pub spec fn is_corrected(corrections: [Correction], name: Str, month: YearMonth) -> Bool {
  corrections.any(each => each.promise == name and each.month == month)
}

pub spec fn units_now(corrections: [Correction], name: Str, month: YearMonth) -> Int {
  corrections.sum(each => if each.promise == name and each.month == month { each.now } else { 0 })
}

pub spec fn gained_in(corrections: [Correction], name: Str, month: YearMonth) -> Int {
  corrections.sum(each => if each.promise == name and each.month == month {
    each.now - each.was
  } else {
    0
  })
}

pub spec fn gained_before(corrections: [Correction], name: Str, start: YearMonth) -> Int {
  corrections.sum(each => if each.promise == name and each.month < start {
    each.now - each.was
  } else {
    0
  })
}

// They take a promise from the units in the lines to those in its actuals.
pub spec fn are_corrections(
  corrections: [Correction],
  actuals: [Actual],
  lines: [Line],
  name: Str,
) -> Bool {
  every month: YearMonth {
    is_corrected(corrections, name, month) == corrects(actuals, lines, name, month)
      and gained_in(corrections, name, month)
        == units_worked(actuals, lines, name, month) - units_in(lines, name, month)
      and units_now(corrections, name, month)
        == if corrects(actuals, lines, name, month) {
          units_worked(actuals, lines, name, month)
        } else {
          0
        }
  }
}

// They earn nothing, and add just the units that the corrections gain in the months before `start`.
pub spec fn are_late_entries(late: [Line], corrections: [Correction], start: YearMonth) -> Bool {
  late.all(
    line => line.kind is :delivery
      and line.amount == 0
      and line.month < start
      and is_corrected(corrections, line.promise, line.month)
  )
    and every name: Text {
      units_done(late, name, start) == gained_before(corrections, name, start)
        and every month: YearMonth {
          units_in(late, name, month)
            == if month < start { gained_in(corrections, name, month) } else { 0 }
        }
    }
}

// What a schedule enters for the corrected months before `start`, which are closed.
pub fn late_entries(corrections: [Correction], start: YearMonth) -> List<Line> {
  claim are_late_entries(result, corrections, start)

  corrections.filter(each => each.month < start).map(each => {
    Correction { promise, month, was, now } = each
    Line { month, promise, kind: :delivery, units: now - was, amount: 0 }
  })
}

// No month before `earliest` may be corrected. A promise that's unknown or listed twice is left for
// `replan` to refuse, as it would without actuals.
pub fn corrections_in(
  update: Update,
  earliest: YearMonth,
  obligations: [Obligation],
  lines: [Line],
) -> List<Correction> {
  proved require obligations.all_distinct(obligation => obligation.name)
  claim if update.progress.is_empty() { succeeds and result.is_empty() }
  claim if succeeds {
    every each in result {
      earliest <= each.month < update.month
        and corrects(actuals_of(update.progress, each.promise), lines, each.promise, each.month)
    }
  }

  claim if succeeds {
    every each in obligations {
      are_allowed(actuals_of(update.progress, each.name), each, update.month)
        and are_corrections(result, actuals_of(update.progress, each.name), lines, each.name)
    }
  }

  if update.progress.all(timetable => timetable.actuals.is_empty()) { return [] }
  timetables = update.progress.group_by(timetable => Text(timetable.promise))
  own_lines = lines.group_by(line => line.promise)
  var corrections = List<Correction>()
  for at, obligation in obligations {
    invariant every each in corrections {
      each.month < update.month
        and corrects(actuals_of(update.progress, each.promise), lines, each.promise, each.month)
        and obligations[..at].any(done => done.name == each.promise)
    }

    invariant every each in obligations[..at] {
      are_allowed(actuals_of(update.progress, each.name), each, update.month)
        and are_corrections(corrections, actuals_of(update.progress, each.name), lines, each.name)
    }

    name = obligation.name
    actuals = (timetables.get(name) else []).first()?.actuals else []
    prove actuals == actuals_of(update.progress, name)
    check_actuals(obligation, actuals, update.month)
    own = own_lines.get(name) else []
    prove own == lines_of(lines, name)
    prove every month: YearMonth { units_in(own, name, month) == units_in(lines, name, month) }
    found = differences(name, actuals, own)
    prove every each in corrections { each.promise != name }
    proof corrections_stay_apart(corrections, found, name)
    corrections.append(found)
  }

  if corrections.first_where(correction => correction.month < earliest) is some(early) {
    fail Problem.corrected_too_early(early.promise, early.month, earliest)
  }

  corrections
}

fn check_actuals(obligation: Obligation, actuals: [Actual], dated: YearMonth) {
  claim succeeds == are_allowed(actuals, obligation, dated)

  name = obligation.name
  var months = Set<YearMonth>()
  for at, actual in actuals {
    invariant every month: YearMonth {
      months.has(month) == actuals[..at].any(each => each.month == month)
    }

    if obligation.kind is :distinct_units { fail Problem.actuals_for_distinct_units(name) }
    if actual.month >= dated { fail Problem.actual_too_late(name, actual.month, dated) }
    if months.has(actual.month) { fail Problem.repeated_actual(name, actual.month) }
    months.add(actual.month)
  }
}

// The actuals that differ from a promise's own lines.
fn differences(promise: Str, actuals: [Actual], lines: [Line]) -> List<Correction> {
  proved require actuals.all_distinct(actual => actual.month)
  proved require every line in lines { line.promise == promise }
  claim are_corrections(result, actuals, lines, promise)
  claim every each in result {
    each.promise == promise and corrects(actuals, lines, promise, each.month)
  }

  var counted = Map<YearMonth, Int>(), corrections = List<Correction>()
  for at, line in lines {
    invariant every month: YearMonth {
      (counted.get(month) else 0) == units_in(lines[..at], promise, month)
    }

    if line.kind is :delivery { counted.get_or_insert(line.month, 0) += line.units }
  }

  for at, actual in actuals {
    invariant are_corrections(corrections, actuals[..at], lines, promise)
    invariant every each in corrections { each.promise == promise }

    was = counted.get(actual.month) else 0
    if actual.units != was {
      corrections.push(Correction { promise, month: actual.month, was, now: actual.units })
    }
  }

  corrections
}
