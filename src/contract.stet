// The library's entry point: a contract, and its revenue schedule.
import time { YearMonth }
import ./allocation { allocate }
import ./positions { Obligation, unstarted }
import ./schedule { Schedule }
import ./terms { Problem, Terms }

const dawn = YearMonth { year: 0, month: 1 }  // No month is earlier.

pub type Contract {
  pub readonly name: Text,
  pub readonly obligations: List<Obligation>,
  pub readonly schedule: Schedule,
}

// Shares the price among the promises by their standalone prices. No month is closed yet.
pub fn Contract.new(terms: Terms) -> Contract {
  claim if succeeds { result.schedule.price == terms.price }

  if terms.promises.is_empty() { fail Problem.no_promises }
  promised = unstarted(terms.promises)
  lines = allocate(terms.price, promised.map(position => position.whole_stake()), dawn).lines
  Contract {
    name: terms.name,
    obligations: promised.map(position => position.obligation),
    schedule: Schedule.empty(none).rescheduled(terms.price, lines),
  }
}

// Records the revenue of every month up to and including `last`. A closed month stays closed.
pub fn Contract.close_through(edit self, last: YearMonth) { @schedule.close_through(last) }
