// A contract's case file: its terms, and its modifications and updates, replayed in order.
part proofs/history

import json { Json }
import time { YearMonth }
import ./allocation { Line }
import ./contract { Contract, Outcome, Updated, is_same_but_for_closing, revenue }
import ./money { Money }
import ./policy { Policy, Treatment }
import ./terms { Modification, Name, Problem, Terms, Update }

pub data Change {
  // The last month that was closed when the change was booked. It has no default, since
  // forgetting it would let a late change rewrite closed months.
  closed_through: YearMonth,
  // The treatment that a modification was given then, which stands whatever the policy says now.
  booked_as: Treatment? = none,
  amends: Name? = none,  // A separate contract from an earlier change, or else the original.
  modification: Modification? = none,
  update: Update? = none,
}
  where (modification is none) != (update is none),
    "needs a modification or an update, but not both",
    update is none or booked_as is none, "can't have booked_as beside an update"

pub data History { contract: Terms, changes: List<Change> = [] }

pub History is Json

pub type Effect = modified(Outcome) | updated(Updated)
pub data Step { name: Text, before: Contract, effect: Effect }
pub data Replay { original: Contract, steps: List<Step> }

pub fn Step.month(self) -> YearMonth {
  match @effect {
    :modified(outcome) => outcome.month
    :updated(updated) => updated.month
  }
}

// The amended contract afterward.
pub fn Step.contract(self) -> read Contract {
  match @effect {
    :modified(outcome) => outcome.contract
    :updated(updated) => updated.contract
  }
}

pub fn Step.catch_up(self) -> Money {
  match @effect {
    :modified(outcome) => outcome.catch_up
    :updated(updated) => updated.catch_up
  }
}

pub fn Step.reasons(self) -> [Text] {
  match @effect {
    :modified(outcome) => outcome.reasons
    :updated(updated) => updated.reasons
  }
}

// What only a modification has, such as a treatment, shares and any separate contract.
pub fn Step.outcome(self) -> read Outcome? {
  match @effect {
    :modified(outcome) => outcome
    :updated(_) => none
  }
}

pub type Refusal =
  | terms(Problem)
  | modification(name: Text, problem: Problem)
  | update(name: Text, problem: Problem)
  | unknown_contract(name: Text)
  | repeated_contract(name: Text)

pub Refusal is Shown {
  fn text(self) -> Text {
    match self {
      :terms(problem) => "contract: {problem}"
      :modification(name, problem) => "modification \"{name}\": {problem}"
      :update(name, problem) => "update \"{name}\": {problem}"
      :unknown_contract(name) => "there's no contract \"{name}\" to amend"
      :repeated_contract(name) => "there would be two contracts named \"{name}\""
    }
  }
}

pub fn History.replay(self, policy: Policy) -> Replay fails Refusal {
  // It starts from the terms, and makes each change in turn.
  claim if succeeds {
    identical(result.original, Contract.new(@contract))
      and result.steps.size == @changes.size
      and @are_steps(policy, result.original, result.steps)
  }

  // SPEC.md's three rules hold from the first change to the last.
  claim if succeeds { @adds_up(result) }
  claim if succeeds { @keeps_closed_months(result) }
  claim if succeeds { result.keeps_originals() }

  // No policy changes how a change was booked.
  claim if succeeds {
    every at, change in @changes {
      change.booked_as is none or change.booked_as == result.steps[at].treatment()
    }
  }

  original = Contract.new(@contract) catch problem { fail :terms(problem) }
  var contracts = Map<Text, Contract>(), steps = List<Step>()
  contracts[original.name] = original
  for at, change in @changes {
    invariant steps.size == at and @are_steps(policy, original, steps)
    invariant are_latest(contracts, original, steps)
    invariant every done, step in steps {
      @changes[done].booked_as is none or @changes[done].booked_as == step.treatment()
    }

    invariant every _, contract in contracts { is_closed_by(contract, @changes[..at]) }

    close_books(edit contracts, change.closed_through)
    prove are_latest(contracts, original, steps)
    prove every _, contract in contracts { is_closed_by(contract, @changes[..at + 1]) }

    amended = change.amends else original.name
    before = contracts.get(amended) else fail :unknown_contract(amended)
    step = change.apply(before, policy)
    contracts[amended] = step.contract()
    if step.outcome()?.separate is some(separate) {
      if contracts.has(step.name) { fail :repeated_contract(step.name) }
      contracts[step.name] = separate
    }

    spec earlier = steps
    steps.push(step)

    // The earlier steps were right and so is this one, so they all are.
    proof one_more_step(self, policy, original, earlier, steps[at])
  }

  replay = Replay { original, steps }
  proof rules_hold_throughout(self, policy, replay)
  replay
}

fn Change.apply(self, before: Contract, policy: Policy) -> Step fails Refusal {
  claim if succeeds {
    identical(result.before, before) and result.makes(self, policy)
  }

  claim if succeeds { result.keeps_the_rules(self) }
  claim if succeeds { @booked_as is none or @booked_as == result.treatment() }
  claim if succeeds {
    result.contract().schedule.closed_through == before.schedule.closed_through
      and (result.separate() else before).schedule.closed_through == before.schedule.closed_through
  }

  if @update is some(update) {
    updated = before.update(update) catch problem { fail :update(update.name, problem) }
    return Step { name: update.name, before, effect: :updated(updated) }
  }

  modification = @modification else never
  outcome = before.modify(modification, policy, @booked_as) catch problem {
    fail :modification(modification.name, problem)
  }

  Step { name: modification.name, before, effect: :modified(outcome) }
}

// The books close for every contract at once.
fn close_books(edit contracts: Map<Text, Contract>, last: YearMonth) {
  claim every name: Text { contracts.has(name) == (old contracts).has(name) }
  claim every name, contract in contracts {
    (old contracts).get(name) is some(open)
      and is_same_but_for_closing(contract, open)
      and every month: YearMonth {
        contract.is_closed(month) == (month <= last or open.is_closed(month))
      }
  }

  for _, edit contract in contracts { contract.close_through(last) }
}

// After any number of changes, each contract's revenue recorded plus its revenue scheduled is the
// price that has been agreed for it.
pub spec fn History.adds_up(self, replay: Replay) -> Bool {
  every count in 0..=replay.steps.size {
    every name: Text {
      replay.revenue_after(count, name) == @agreed_price(replay.steps[..count], name)
    }
  }
}

// Once a change has closed a month, it never changes in any contract, and is empty in a new one.
pub spec fn History.keeps_closed_months(self, replay: Replay) -> Bool {
  every at, change in @changes {
    every count in at..=replay.steps.size {
      every name: Text {
        replay.agrees_through(change.closed_through, name, at, count)
      }
    }
  }
}

// A separate contract leaves all the earlier ones as they were, apart from closing their months.
pub spec fn Replay.keeps_originals(self) -> Bool {
  every at, step in @steps {
    every name: Text {
      if step.treatment() == :separate_contract and @after(at, name) is some(was) {
        @after(at + 1, name) is some(now) and is_same_but_for_closing(now, was)
      }
    }
  }
}

pub spec fn Step.treatment(self) -> Treatment? {
  if @effect is :modified(outcome) { outcome.treatment } else { none }
}

pub spec fn Step.separate(self) -> Contract? {
  if @effect is :modified(outcome) { outcome.separate } else { none }
}

pub spec fn Change.price_change(self) -> Int { @modification?.price_change.units else 0 }

// The last version of a contract that these steps show, or none if there's no such contract yet.
pub spec fn latest(original: Contract, steps: [Step], name: Str) -> Contract? {
  claim if result is some(contract) { contract.name == name }

  last = steps.last() else return if original.name == name { original } else { none }
  if last.separate() is some(separate) and separate.name == name { return separate }
  if last.contract().name == name { return last.contract() }
  latest(original, steps[..steps.size - 1], name)
}

// A contract as it stands after the first `count` changes.
pub spec fn Replay.after(self, count: Int, name: Str) -> Contract? {
  if 0 <= count <= @steps.size { latest(@original, @steps[..count], name) } else { none }
}

pub spec fn Replay.revenue_after(self, count: Int, name: Str) -> Int {
  if @after(count, name) is some(contract) { revenue(contract) } else { 0 }
}

pub spec fn Replay.lines_after(self, count: Int, name: Str, month: YearMonth) -> [Line] {
  if @after(count, name) is some(contract) { contract.schedule.lines_in(month) } else { [] }
}

// Up to `last`, a contract has the same lines after `a` changes as after `b`.
pub spec fn Replay.agrees_through(self, last: YearMonth, name: Str, a: Int, b: Int) -> Bool {
  every month: YearMonth {
    if month <= last { @lines_after(a, name, month) == @lines_after(b, name, month) }
  }
}

// The price in the terms belongs to the original. Each change in price belongs to the contract that
// it amends, or else to its own separate contract.
pub spec fn History.agreed_price(self, steps: [Step], name: Str) -> Int {
  step = steps.last() else return if name == @contract.name { @contract.price.units } else { 0 }
  change = @changes.get(steps.size - 1) else return 0
  owner = if change.modification is some(modification) and step.treatment() == :separate_contract {
    modification.name
  } else {
    change.amends else @contract.name
  }

  @agreed_price(steps[..steps.size - 1], name)
    + if name == owner { change.price_change() } else { 0 }
}

pub spec fn History.are_steps(self, policy: Policy, original: Contract, steps: [Step]) -> Bool {
  every at, step in steps { @is_next_step(policy, original, steps[..at], step) }
}

// A step changes the latest version of the contract that its change amends, once the books are
// closed. A separate contract doesn't take the place of another.
pub spec fn History.is_next_step(
  self,
  policy: Policy,
  original: Contract,
  earlier: [Step],
  step: Step,
) -> Bool {
  change = @changes.get(earlier.size) else return false
  amended = latest(original, earlier, change.amends else original.name) else return false
  is_same_but_for_closing(step.before, amended)
    and is_closed_by(step.before, @changes[..earlier.size + 1])
    and step.keeps_the_rules(change)
    and step.makes(change, policy)
    and (step.separate() is none or latest(original, earlier, step.name) is none)
}

// The step is what `Contract.modify` or `Contract.update` makes of the change.
pub spec fn Step.makes(self, change: Change, policy: Policy) -> Bool {
  match @effect {
    :modified(outcome) => change.modification is some(modification)
      and @name == modification.name
      and @before.modify(modification, policy, change.booked_as) returns expected
      and identical(outcome, expected)
    :updated(updated) => change.update is some(update)
      and @name == update.name
      and @before.update(update) returns expected
      and identical(updated, expected)
  }
}

// What those two guarantee of one step, as far as the chain needs it.
pub spec fn Step.keeps_the_rules(self, change: Change) -> Bool {
  contract = @contract()
  price_change = change.price_change()
  if contract.name != @before.name { return false }
  if @separate() is some(separate) {
    return @treatment() == :separate_contract
      and identical(contract, @before)
      and separate.name == @name
      and revenue(separate) == price_change
      and every line in separate.schedule.recorded + separate.schedule.scheduled {
        not @before.is_closed(line.month)
      }
  }

  @treatment() != :separate_contract
    and revenue(contract) == revenue(@before) + price_change
    and every month: YearMonth {
      if @before.is_closed(month) {
        contract.schedule.lines_in(month) == @before.schedule.lines_in(month)
      }
    }
}

// Its closed months are just those that one of the changes has closed.
pub spec fn is_closed_by(contract: Contract, changes: [Change]) -> Bool {
  every month: YearMonth {
    contract.is_closed(month) == changes.any(change => month <= change.closed_through)
  }
}
