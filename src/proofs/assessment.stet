// What the steps of an assessment do to the positions, which are keyed by name.
part of assessment

spec fn are_revised(
  now: Map<Text, Position>,
  before: Map<Text, Position>,
  revisions: [Revision],
) -> Bool {
  every name: Text {
    match (before.get(name), revision_of(revisions, name)) {
      (some(was), some(revision)) =>
        now.get(name) is some(position) and is_revision(position, was, revision)
      (some(was), none) => now.get(name) == was
      (none, revision) => revision is none and not now.has(name)
    }
  }
}

spec fn are_alike(now: Map<Text, Position>, before: Map<Text, Position>) -> Bool {
  every name, was in before { now.get(name) is some(position) and position.is_like(was) }
}

// The positions are alike just when the modification leaves every promise alone.
proof fn alike_truly(
  now: Map<Text, Position>,
  before: Map<Text, Position>,
  modification: Modification,
  start: YearMonth,
  obligations: [Obligation],
  lines: [Line],
) {
  require are_revised(now, before, modification.revise)
  require every name, _ in before { obligations.any(obligation => obligation.name == name) }
  require every obligation in obligations {
    before.get(obligation.name) is some(was)
      and was.obligation.name == obligation.name
      and was.obligation.standalone_price.units == value_today(obligation, modification)
      and was.is_read_from(lines, start)
  }

  claim are_alike(now, before)
    == obligations.all(each => is_left_alone(each, modification, start, lines))
  claim if are_alike(now, before) { only_adds_units(modification, start, lines) }

  prove every obligation in obligations {
    before.get(obligation.name) is some(was)
      and now.get(obligation.name) is some(position)
      and position.is_like(was) == is_left_alone(obligation, modification, start, lines)
  }
}

proof fn left_by_name(positions: Map<Text, Position>, name: Text, month: YearMonth) {
  require every key, position in positions { position.obligation.name == key }
  claim units_left(positions.values(), name, month)
    == if positions.get(name) is some(position) { units_due(position.remaining, month) } else { 0 }
}

proof fn earned_by_name(positions: Map<Text, Position>, name: Text) {
  require every key, position in positions { position.obligation.name == key }
  claim past_revenue_of(positions.values(), name)
    == if positions.get(name) is some(position) { position.past.revenue.units } else { 0 }
}

spec fn is_position_of(
  position: Position,
  obligation: Obligation,
  modification: Modification,
  start: YearMonth,
  lines: [Line],
) -> Bool {
  (position.units_to_come() > 0) == is_unfinished(obligation.name, modification, start, lines)
    and position.is_begun_whole() == is_begun_whole(obligation, start, lines)
    and position.obligation.name == obligation.name
    and position.obligation.before_share == obligation.before_share
}

// The existing promises come first, in their order, and the others haven't begun.
pub spec fn has_old_promises_first(
  positions: [Position],
  obligations: [Obligation],
  modification: Modification,
  start: YearMonth,
  lines: [Line],
) -> Bool {
  positions.size >= obligations.size and every at, position in positions {
    if at < obligations.size {
      is_position_of(position, obligations[at], modification, start, lines)
    } else {
      position.past.units == 0
    }
  }
}

// The positions have the same part-done work and revenue as the promises that they stand for.
pub proof fn at_stake_truly(
  positions: [Position],
  obligations: [Obligation],
  modification: Modification,
  start: YearMonth,
  lines: [Line],
) {
  require has_old_promises_first(positions, obligations, modification, start, lines)
  require positions.all(position => position.has_past_of(lines, start))

  claim positions.sum(each => at_stake(each))
    == obligations.sum(each => revenue_at_stake(each, modification, start, lines))
  claim every at, obligation in obligations {
    positions[at].remaining.is_empty() != is_unfinished(obligation.name, modification, start, lines)
      and positions[at].is_part_done() == is_part_done(obligation, modification, start, lines)
  }
}

proof fn remains_truly(
  existing: Map<Text, Position>,
  added: [Position],
  modification: Modification,
  start: YearMonth,
  obligations: [Obligation],
  lines: [Line],
) {
  require added.size == modification.add.size
  require every position in added {
    position.past.units == 0 and not position.remaining.is_empty()
  }

  require every obligation in obligations {
    existing.get(obligation.name) is some(position)
      and is_position_of(position, obligation, modification, start, lines)
  }

  require every _, position in existing {
    obligations.any(obligation => is_position_of(position, obligation, modification, start, lines))
  }

  spec all = existing.values() + added
  spec remaining = true_remaining(modification, start, obligations, lines)

  claim (remaining is :part_done | :mixed)
    == all.any(each => each.units_to_come() > 0 and each.is_begun_whole())
  claim (remaining is :distinct | :mixed)
    == all.any(each => each.units_to_come() > 0 and not each.is_begun_whole())

  prove if added.size > 0 {
    all[existing.size].units_to_come() > 0 and not all[existing.size].is_begun_whole()
  }
}
