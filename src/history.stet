// A contract's case file: its terms and its modifications, replayed in order.
import json { Json }
import time { YearMonth }
import ./contract { Contract, Outcome }
import ./policy { Policy }
import ./terms { Modification, Name, Problem, Terms }

pub data Change {
  // The last month that was closed when the modification was booked. It has no default, since
  // forgetting it would let a late modification rewrite closed months.
  closed_through: YearMonth,
  amends: Name? = none,  // A separate contract from an earlier change, or else the original.
  modification: Modification,
}

pub data History { contract: Terms, changes: List<Change> = [] }

pub History is Json

pub data Step { name: Text, before: Contract, outcome: Outcome }
pub data Replay { original: Contract, steps: List<Step> }

pub type Refusal =
  | terms(Problem)
  | modification(name: Text, problem: Problem)
  | unknown_contract(name: Text)
  | repeated_contract(name: Text)

pub Refusal is Shown {
  fn text(self) -> Text {
    match self {
      :terms(problem) => "contract: {problem}"
      :modification(name, problem) => "modification \"{name}\": {problem}"
      :unknown_contract(name) => "there's no contract \"{name}\" to amend"
      :repeated_contract(name) => "there would be two contracts named \"{name}\""
    }
  }
}

pub fn History.replay(self, policy: Policy) -> Replay fails Refusal {
  original = Contract.new(@contract) catch problem { fail :terms(problem) }
  var contracts = Map<Text, Contract>(), steps = List<Step>()
  contracts[original.name] = original
  for change in @changes {
    // The books close for every contract at once.
    for _, edit contract in contracts { contract.close_through(change.closed_through) }

    name = change.modification.name
    amended = change.amends else original.name
    before = contracts.get(amended) else fail :unknown_contract(amended)
    outcome = before.modify(change.modification, policy) catch problem {
      fail :modification(name, problem)
    }

    steps.push(Step { name, before, outcome })
    contracts[amended] = outcome.contract
    if outcome.separate is some(separate) {
      if contracts.has(name) { fail :repeated_contract(name) }
      contracts[name] = separate
    }
  }

  Replay { original, steps }
}
