// Writes a replay as JSON for programs, with a line for each promise and month.
import json { Json }
import time { YearMonth }
import /src/allocation { Line, Share }
import /src/contract { Contract }
import /src/history { Replay, Step }
import /src/money { Money }

data ReplayJson { original: ContractJson, modifications: List<StepJson> }

data StepJson {
  name: Text,
  treatment: Text,  // An update has a word of its own, which is no Treatment.
  month: YearMonth,
  catch_up: Money,
  reasons: List<Text>,
  shares: List<ShareJson>,
  contract: ContractJson,
  separate: ContractJson?,
}

data ShareJson { promise: Text, standalone_value: Money, amount: Money, is_remeasured: Bool }

data ContractJson {
  name: Text,
  price: Money,
  closed_through: YearMonth?,
  recorded: List<Line>,
  scheduled: List<Line>,
}

ReplayJson is Json

pub fn as_json(replay: Replay) -> Text {
  modifications = replay.steps.map(step => step_json(step))
  "{json.pretty(json.encode(ReplayJson { original: contract_json(replay.original), modifications }))}\n"
}

fn step_json(step: Step) -> StepJson {
  outcome = step.outcome()
  StepJson {
    name: step.name,
    treatment: outcome?.treatment.name else "progress_update",
    month: step.month(),
    catch_up: step.catch_up(),
    reasons: step.reasons(),
    shares: (outcome?.shares else []).map(share => share_json(share)),
    contract: contract_json(step.contract()),
    separate: outcome?.separate.map(separate => contract_json(separate)),
  }
}

fn share_json(share: Share) -> ShareJson {
  Share { promise, standalone_value, amount, is_remeasured, .. } = share
  ShareJson { promise, standalone_value, amount, is_remeasured }
}

fn contract_json(contract: Contract) -> ContractJson {
  schedule = contract.schedule
  ContractJson {
    name: contract.name,
    price: schedule.price,
    closed_through: schedule.closed_through,
    recorded: schedule.recorded.sorted_by(line => line.month),
    scheduled: schedule.scheduled.sorted_by(line => line.month),
  }
}
