// Puts the choice of a treatment, or the effect of an update, into sentences that an auditor can
// follow.
import time { YearMonth }
import ./assessment { Assessment }
import ./corrections { Correction }
import ./money { shown }
import ./policy { Facts, Policy, Treatment, obstacle }
import ./positions { Position }
import ./progress { Replan }
import ./stakes { Reach }
import ./terms { Modification }

// `row` is the position of the policy's row that decided, or none if a booking overrules the
// policy.
pub fn explain(
  modification: Modification,
  start: YearMonth,
  assessment: Assessment,
  treatment: Treatment,
  reach: Reach,
  policy: Policy,
  row: Size?,
) -> List<Text> {
  Assessment { positions, facts, .. } = assessment
  var reasons = List<Text>()
  if start != modification.month {
    reasons.push("It's dated {modification.month}, which is closed, so it takes effect in {start}.")
  }

  reasons.push(scope_reason(modification, assessment))
  reasons.push(pricing_reason(facts, policy))
  reasons.push(remaining_reason(facts, positions))
  match row {
    some(deciding) => reasons.append(row_reasons(facts, policy, deciding))
    none => reasons.push(booking_reason(treatment))
  }

  reasons.push(effect(treatment, reach, facts, positions))
  if treatment is :separate_contract and not modification.standalone_prices.is_empty() {
    reasons.push(ignored_prices_reason(modification, positions))
  }

  reasons
}

fn quoted(names: [Text]) -> Text { names.map(name => "\"{name}\"").join(", ") }

fn scope_reason(modification: Modification, assessment: Assessment) -> Text {
  added = quoted(modification.add.map(promise => promise.name))
  revised = quoted(assessment.revised)
  match (added.is_empty(), revised.is_empty()) {
    (true, true) => "It changes only the price."
    (false, true) => "It only adds distinct promises: {added}."
    (true, false) => "It revises existing promises: {revised}."
    (false, false) => "It revises existing promises ({revised}), and adds distinct ones ({added})."
  }
}

fn pricing_reason(facts: Facts, policy: Policy) -> Text {
  discount = policy.max_discount_percent.text().without_trailing_zeros()
  premium = policy.max_premium_percent.text().without_trailing_zeros()
  verdict = match policy.pricing(facts) {
    :below_standalone => "more than {discount}% below"
    :at_standalone => "within {discount}% below and {premium}% above"
    :above_standalone => "more than {premium}% above"
  }

  "The price changes by {shown(facts.price_change)}, which is {verdict} the change of "
    + "{shown(facts.standalone_change)} in standalone value."
}

fn remaining_reason(facts: Facts, positions: [Position]) -> Text {
  part_done =
    quoted(positions.filter(each => each.is_part_done()).map(each => each.obligation.name))
  match facts.remaining {
    :nothing => "Nothing is left to deliver."
    :distinct => "What's left to deliver is distinct from what has been delivered."
    :part_done => "What's left to deliver continues part-done work: {part_done}."
    :mixed => "Some of what's left is distinct, and some continues part-done work: {part_done}."
  }
}

// People count rows from 1.
fn row_reasons(facts: Facts, policy: Policy, deciding: Size) -> List<Text> {
  pricing = policy.pricing(facts)
  var reasons = List<Text>()
  for at, row in policy.rows[..=deciding] {
    if not row.matches(facts, pricing) { continue }
    note = row.note.map(words => " ({words})") else ""
    ending = obstacle(row.treatment, facts)
        .map(it => ", but that's impossible, as {it.explanation}")
      else ""
    reasons.push("Policy row {at + 1}{note} calls for {row.treatment.phrase}{ending}.")
  }

  reasons
}

fn booking_reason(treatment: Treatment) -> Text {
  "It was booked as {treatment.phrase}, which stands, though today's policy would not choose it."
}

fn effect(treatment: Treatment, reach: Reach, facts: Facts, positions: [Position]) -> Text {
  match reach {
    :no_past_work if treatment is :separate_contract =>
      "The additions get their own schedule, and the original one is unchanged."
    :no_past_work =>
      "Revenue to date stands, and the other {shown(facts.unearned)} is spread over what's left."
    :part_done_work => "Part-done work is remeasured from its start. Other revenue to date stands."
    :work_since_spreads => {
      spread = positions.filter(each => each.is_spread_work()).map(each => each.obligation.name)
      "Part-done work is remeasured from its start, or from its last forward spread: "
        + "{quoted(spread)}. Other revenue to date stands."
    }
    :all_for_lack_of_part_done_work =>
      "No work is part done, so every promise is remeasured from its start."
    :all_for_lack_of_price =>
      "The price no longer covers the distinct deliveries made, so every promise is remeasured."
    :only_difference =>
      "Only the difference of {shown(facts.unearned)} is booked, in proportion to each promise's "
        + "revenue to date."
  }
}

fn ignored_prices_reason(modification: Modification, positions: [Position]) -> Text {
  names = positions.map(each => each.obligation.name)
  ignored = quoted(names.filter(name => modification.standalone_prices.has(name)))
  "Its standalone prices are ignored, so give them again in the next modification: {ignored}."
}

pub fn explain_update(replans: [Replan]) -> List<Text> {
  if replans.is_empty() { return ["Progress is as planned."] }
  var reasons = List<Text>()
  for replan in replans {
    oldest_first = replan.corrections.sorted_by(correction => correction.month)
    reasons.append(oldest_first.map(correction => correction_reason(correction)))
    reasons.append(replan_reasons(replan))
  }

  reasons
}

fn correction_reason(correction: Correction) -> Text {
  Correction { promise, month, was, now } = correction
  "Units of \"{promise}\" in {month} were {now}, not {was}."
}

fn replan_reasons(replan: Replan) -> List<Text> {
  Replan { was, now, catch_up, .. } = replan
  name = was.obligation.name
  if now.units_remaining() != was.units_remaining() {
    return [
      "Units left of \"{name}\" go from {was.units_remaining()} to {now.units_remaining()}, with "
        + "{now.past.units} done. Its catch-up is {shown(catch_up)}.",
    ]
  }

  var reasons = List<Text>()
  if now.differs_from(was) { reasons.push("\"{name}\" is delivered on a new timetable.") }
  if catch_up != 0 {
    reasons.push("The catch-up of \"{name}\" is {shown(catch_up)}.")
  }

  reasons
}
