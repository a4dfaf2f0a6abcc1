// A contract's case file: its terms and its modifications, replayed in order.
part proofs/history

import json { Json }
import time { YearMonth }
import ./contract { Contract, Outcome, is_same_but_for_closing }
import ./policy { Policy }
import ./terms { Modification, Name, Problem, Terms }

pub data Change {
  // The last month that was closed when the modification was booked. It has no default, since
  // forgetting it would let a late modification rewrite closed months.
  closed_through: YearMonth,
  amends: Name? = none,  // A separate contract from an earlier change, or else the original.
  modification: Modification,
}

pub data History { contract: Terms, changes: List<Change> = [] }

pub History is Json

pub data Step { name: Text, before: Contract, outcome: Outcome }
pub data Replay { original: Contract, steps: List<Step> }

pub type Refusal =
  | terms(Problem)
  | modification(name: Text, problem: Problem)
  | unknown_contract(name: Text)
  | repeated_contract(name: Text)

pub Refusal is Shown {
  fn text(self) -> Text {
    match self {
      :terms(problem) => "contract: {problem}"
      :modification(name, problem) => "modification \"{name}\": {problem}"
      :unknown_contract(name) => "there's no contract \"{name}\" to amend"
      :repeated_contract(name) => "there would be two contracts named \"{name}\""
    }
  }
}

pub fn History.replay(self, policy: Policy) -> Replay fails Refusal {
  // It starts from the terms, and makes each change in turn.
  claim if succeeds {
    identical(result.original, Contract.new(@contract))
      and result.steps.size == @changes.size
      and @are_steps(policy, result.original, result.steps)
  }

  original = Contract.new(@contract) catch problem { fail :terms(problem) }
  var contracts = Map<Text, Contract>(), steps = List<Step>()
  contracts[original.name] = original
  for at, change in @changes {
    invariant steps.size == at and @are_steps(policy, original, steps)
    invariant are_latest(contracts, original, steps)
    invariant every _, contract in contracts { is_closed_by(contract, @changes[..at]) }

    close_books(edit contracts, change.closed_through)
    prove are_latest(contracts, original, steps)
    prove every _, contract in contracts { is_closed_by(contract, @changes[..at + 1]) }

    name = change.modification.name
    amended = change.amends else original.name
    before = contracts.get(amended) else fail :unknown_contract(amended)
    outcome = before.modify(change.modification, policy) catch problem {
      fail :modification(name, problem)
    }

    spec earlier = steps
    steps.push(Step { name, before, outcome })
    contracts[amended] = outcome.contract
    if outcome.separate is some(separate) {
      if contracts.has(name) { fail :repeated_contract(name) }
      contracts[name] = separate
    }

    prove @is_next_step(policy, original, earlier, steps[at])
    proof one_more_step(self, policy, original, earlier, steps[at])
  }

  Replay { original, steps }
}

// The books close for every contract at once.
fn close_books(edit contracts: Map<Text, Contract>, last: YearMonth) {
  claim every name: Text { contracts.has(name) == (old contracts).has(name) }
  claim every name, contract in contracts {
    (old contracts).get(name) is some(open)
      and is_same_but_for_closing(contract, open)
      and every month: YearMonth {
        contract.is_closed(month) == (month <= last or open.is_closed(month))
      }
  }

  for _, edit contract in contracts { contract.close_through(last) }
}

// The last version of a contract that these steps show, or none if there's no such contract yet.
pub spec fn latest(original: Contract, steps: [Step], name: Str) -> Contract? {
  claim if result is some(contract) { contract.name == name }

  last = steps.last() else return if original.name == name { original } else { none }
  if last.outcome.separate is some(separate) and separate.name == name { return separate }
  if last.outcome.contract.name == name { return last.outcome.contract }
  latest(original, steps[..steps.size - 1], name)
}

pub spec fn History.are_steps(self, policy: Policy, original: Contract, steps: [Step]) -> Bool {
  every at, step in steps { @is_next_step(policy, original, steps[..at], step) }
}

// A step modifies the latest version of the contract that its change amends, once the books are
// closed. A separate contract doesn't take the place of another.
pub spec fn History.is_next_step(
  self,
  policy: Policy,
  original: Contract,
  earlier: [Step],
  step: Step,
) -> Bool {
  change = @changes.get(earlier.size) else return false
  amended = latest(original, earlier, change.amends else original.name) else return false
  step.name == change.modification.name
    and is_same_but_for_closing(step.before, amended)
    and is_closed_by(step.before, @changes[..earlier.size + 1])
    and step.before.modify(change.modification, policy) returns outcome
    and identical(step.outcome, outcome)
    and (outcome.separate is none or latest(original, earlier, step.name) is none)
}

// Its closed months are just those that one of the changes has closed.
pub spec fn is_closed_by(contract: Contract, changes: [Change]) -> Bool {
  every month: YearMonth {
    contract.is_closed(month) == changes.any(change => month <= change.closed_through)
  }
}
