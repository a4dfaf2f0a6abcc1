// Lemmas that carry the rules of one change across a chain of them.
part of history

// The books hold the latest version of each contract under its name, and nothing else.
spec fn are_latest(contracts: Map<Text, Contract>, original: Contract, steps: [Step]) -> Bool {
  every name: Text {
    match latest(original, steps, name) {
      some(shown) =>
        contracts.get(name) is some(contract) and is_same_but_for_closing(contract, shown)
      none => not contracts.has(name)
    }
  }
}

proof fn one_more_step(
  history: History,
  policy: Policy,
  original: Contract,
  earlier: [Step],
  step: Step,
) {
  require history.are_steps(policy, original, earlier)
  require history.is_next_step(policy, original, earlier, step)
  claim history.are_steps(policy, original, earlier + [step])
}

// Each rule, from the books before one change to the books after it.
proof fn one_change(history: History, policy: Policy, replay: Replay, at: Int, name: Str) {
  require 0 <= at < replay.steps.size
  require replay.original.name == history.contract.name
  require history.is_next_step(policy, replay.original, replay.steps[..at], replay.steps[at])

  claim replay.revenue_after(at + 1, name) - replay.revenue_after(at, name)
    == history.agreed_price(replay.steps[..at + 1], name)
      - history.agreed_price(replay.steps[..at], name)

  claim every month: YearMonth {
    if history.changes[..at + 1].any(change => month <= change.closed_through) {
      replay.lines_after(at + 1, name, month) == replay.lines_after(at, name, month)
    }
  }

  claim if replay.steps[at].treatment() == :separate_contract
      and replay.after(at, name) is some(was) {
    replay.after(at + 1, name) is some(now) and is_same_but_for_closing(now, was)
  }

  step = replay.steps[at]
  change = history.changes[at]
  before = step.before
  prove identical(replay.steps[..at + 1][..at], replay.steps[..at])
  prove identical(replay.steps[..at + 1].last(), step)
  prove step.keeps_the_rules(change)
  prove replay.after(at, before.name) is some(was) and is_same_but_for_closing(before, was)
  prove before.name == (change.amends else history.contract.name)
  prove if step.separate() is not none { replay.after(at, step.name) is none }
  prove identical(
    replay.after(at + 1, name),
    if step.separate() is not none and name == step.name {
      step.separate()
    } else if name == before.name {
      step.contract()
    } else {
      replay.after(at, name)
    },
  )
  prove every month: YearMonth {
    if history.changes[..at + 1].any(each => month <= each.closed_through) {
      before.is_closed(month)
    }
  }
}

proof fn prices_add_up(history: History, policy: Policy, replay: Replay, count: Int, name: Str) {
  require 0 <= count <= replay.steps.size
  require replay.original.name == history.contract.name
  require replay.original.schedule.price == history.contract.price
  require history.are_steps(policy, replay.original, replay.steps)
  claim replay.revenue_after(count, name) == history.agreed_price(replay.steps[..count], name)
  decreases count

  // They agree at first, and each change moves both by the same amount.
  if count > 0 {
    prices_add_up(history, policy, replay, count - 1, name)
    one_change(history, policy, replay, count - 1, name)
  }
}

proof fn closed_months_stay(
  history: History,
  policy: Policy,
  replay: Replay,
  at: Int,
  count: Int,
  name: Str,
) {
  require 0 <= at <= count <= replay.steps.size, at < history.changes.size
  require replay.original.name == history.contract.name
  require history.are_steps(policy, replay.original, replay.steps)
  claim replay.agrees_through(history.changes[at].closed_through, name, at, count)
  decreases count

  if count > at {
    closed_months_stay(history, policy, replay, at, count - 1, name)
    one_change(history, policy, replay, count - 1, name)
  }
}

proof fn rules_hold_throughout(history: History, policy: Policy, replay: Replay) {
  require replay.steps.size == history.changes.size
  require replay.original.name == history.contract.name
  require replay.original.schedule.price == history.contract.price
  require history.are_steps(policy, replay.original, replay.steps)
  claim history.adds_up(replay)
  claim history.keeps_closed_months(replay)
  claim replay.keeps_originals()

  // The first two rules go by induction over the changes. The third is about one at a time.
  prove every count in 0..=replay.steps.size {
    every name: Text {
      replay.revenue_after(count, name) == history.agreed_price(replay.steps[..count], name)
    }
  } by {
    // By induction on the number of changes.
    prices_add_up(history, policy, replay, count, name)
  }

  prove every at, change in history.changes {
    every count in at..=replay.steps.size {
      every name: Text {
        replay.agrees_through(change.closed_through, name, at, count)
      }
    }
  } by {
    closed_months_stay(history, policy, replay, at, count, name)
  }
}
