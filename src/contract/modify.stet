// What a modification does to a contract. The claims come first, and the work is at the end.
part of contract

pub data Outcome {
  treatment: Treatment,
  month: YearMonth,     // When the modification took effect.
  contract: Contract,   // The contract afterward, which can be modified again.
  separate: Contract?,  // The new contract, if that's the treatment.
  catch_up: Money,      // The one-time adjustment, which the schedule has in `month`.
  shares: List<Share>,  // How the price was shared among the promises that it affects.
  facts: Facts,         // What the policy was asked about.
  // The position of the row that decided, from 0. It's none if the modification was booked with a
  // treatment that the policy wouldn't choose.
  policy_row: Size?,
  reasons: List<Text>,
}

// Classifies a modification by the policy, and returns the schedules that follow from it. If it has
// been booked already, `booked_as` is its treatment, whatever the policy says.
pub fn Contract.modify(
  self,
  modification: Modification,
  policy: Policy,
  booked_as: Treatment? = none,
) -> Outcome fails Problem {
  // Revenue recorded plus revenue scheduled is the modified price.
  claim if succeeds {
    revenue(result.contract) + (if result.separate is some(other) { revenue(other) } else { 0 })
      == @schedule.price.units + modification.price_change.units
  }

  // Closed months don't change, and a separate contract puts nothing in them.
  claim if succeeds {
    result.contract.schedule.closed_through == @schedule.closed_through
      and result.contract.schedule.recorded == @schedule.recorded
  }

  claim if succeeds and result.separate is some(other) {
    other.schedule.closed_through == @schedule.closed_through and other.schedule.recorded.is_empty()
  }

  // A separate contract leaves the original exactly as it was.
  claim if succeeds {
    (result.treatment is :separate_contract) == (result.separate is not none)
  }

  claim if succeeds and result.treatment is :separate_contract { identical(result.contract, self) }

  // It takes effect in its own month or else the first open one, and never out of order.
  claim if succeeds {
    result.month == @schedule.first_open_from(modification.month) and result.month >= @last_change
  }

  claim if succeeds {
    (result.separate else result.contract).last_change == result.month
      and (result.separate else result.contract).last_allocation == result.month
  }

  // The contract keeps its name, and a separate one is named after the modification.
  claim if succeeds { result.contract.name == @name }
  claim if succeeds and result.separate is some(other) {
    other.name == modification.name and other.schedule.price == modification.price_change
  }

  // Every month before it takes effect stays as it was, whether it's open or closed.
  claim if succeeds {
    every month: YearMonth {
      if month < result.month {
        result.contract.schedule.lines_in(month) == @schedule.lines_in(month)
      }
    }
  }

  claim if succeeds and result.separate is some(other) {
    every line in other.schedule.scheduled { line.month >= result.month and line.kind is :delivery }
  }

  // The reported catch-up is what the schedule gained in catch-up lines. Those are all in the month
  // when it takes effect, and the earlier ones stay. The other treatments have none.
  claim if succeeds {
    gains_catch_up(@schedule, result.contract.schedule, result.month, result.catch_up)
  }

  claim if succeeds and result.treatment is not :catch_up {
    result.catch_up == 0
      and catch_ups(result.contract.schedule.scheduled) == catch_ups(@schedule.scheduled)
  }

  // Each month delivers just the units that are now agreed, so none is lost or counted twice.
  claim if succeeds {
    every promise: Text {
      every month: YearMonth {
        result.contract.schedule.units_of(promise, month)
            + (if result.separate is some(other) {
              other.schedule.units_of(promise, month)
            } else {
              0
            })
          == units_agreed(modification, result.month, @schedule, promise, month)
      }
    }
  }

  // A promise that isn't revised keeps its deliveries.
  claim if succeeds {
    every obligation in @obligations {
      every month: YearMonth {
        modification.revise.any(revision => revision.promise == obligation.name)
          or result.contract.schedule.units_of(obligation.name, month)
            == @schedule.units_of(obligation.name, month)
      }
    }
  }

  // Each promise is remembered with its kind and its new value, for the next modification.
  claim if succeeds {
    match result.separate {
      some(other) => are_promised(other.obligations, modification.add)
      none => are_modified(
        result.contract.obligations, modification, result.month, @obligations, @schedule,
      )
    }
  }

  // No policy can make a separate contract of a change to a promise, and so lose it.
  spec lines = @schedule.measured()

  claim if succeeds and result.treatment is :separate_contract {
    @obligations.all(each => is_left_alone(each, modification, result.month, lines))
      and not modification.add.is_empty()
  }

  // With nothing left to deliver, each promise's revenue moves only as the catch-up does.
  claim if succeeds and result.facts.remaining is :nothing {
    every promise: Text {
      moves_with(
        result.catch_up.units,
        revenue_done(lines, promise, result.month),
        total_of(result.contract.schedule.recorded + result.contract.schedule.scheduled, promise),
      )
    }
  }

  // A forward spread leaves all that's been done and earned out of each new share.
  claim if succeeds and result.treatment is :forward_spread {
    every at, was in @obligations {
      if is_unfinished(was.name, modification, result.month, lines) {
        result.contract.obligations[at].before_share.units
            == units_done(lines, was.name, result.month)
          and result.contract.obligations[at].before_share.revenue.units
            == revenue_done(lines, was.name, result.month)
      }
    }
  }

  // A catch-up of part-done work still leaves that out, while the price covers all that stands.
  claim if succeeds
      and result.treatment is :catch_up
      and result.contract.schedule.price.units
        >= revenue_to_date(lines, result.month)
          - @obligations.sum(each => revenue_at_stake(each, modification, result.month, lines)) {
    every at, was in @obligations {
      if is_part_done(was, modification, result.month, lines) and was.before_share.units > 0 {
        result.contract.obligations[at].before_share == was.before_share
      }
    }
  }

  // A cancellation is never dropped for having come too late.
  claim if succeeds {
    every revision in modification.revise {
      not is_late_cancellation(revision, modification.month, result.month, lines)
    }
  }

  // One that changes neither the price nor the promises is refused.
  claim if succeeds {
    modification.price_change != 0 or result.facts.scope is not :unchanged
  }

  // The facts are those of this modification and this contract.
  claim if succeeds {
    are_true(result.facts, modification, result.month, @obligations, @schedule)
  }

  // The treatment is the one that it was booked as, or else the one in the first row of the policy
  // that applies to those facts. Either way, it's one that can be carried out.
  claim if succeeds and booked_as is some(booked) { result.treatment == booked }
  claim if succeeds and booked_as is none { result.policy_row is not none }
  claim if succeeds { is_possible(result.treatment, result.facts) }

  // That row is cited just when it gives the treatment.
  claim if succeeds {
    match policy.deciding_row(result.facts) {
      some(row) if policy.rows[row].treatment == result.treatment => result.policy_row == row
      else => result.policy_row is none
    }
  }

  // A plain change in price is never refused, if it's in order and a catch-up is always at hand.
  claim if is_only_price(modification)
      and 0 <= @schedule.price.units + modification.price_change.units <= max_money.units
      and @schedule.first_open_from(modification.month) is some(open)
      and open >= @last_change
      and (booked_as == :catch_up
        or (booked_as is none and policy.rows.any(row => is_last_resort(row)))) {
    succeeds
  }

  start = @start_of_change(modification.month)
  assessment = assess(modification, start, @obligations, @schedule)
  Assessment { price, added, positions, facts, .. } = assessment
  proof at_stake_truly(positions, @obligations, modification, start, lines)
  deciding_row = policy.deciding_row(facts)
  by_policy = deciding_row.map(row => policy.rows[row].treatment)
  treatment = booked_as
    else by_policy
    else fail :no_policy_row(facts.scope, policy.pricing(facts), facts.remaining)

  // The policy passes over what's impossible, so only a booked treatment can be.
  if obstacle(treatment, facts) is some(why) { fail :impossible_booking(treatment, why) }
  policy_row = if by_policy == treatment { deciding_row } else { none }

  reach: Reach = match treatment {
    :separate_contract | :forward_spread => :no_past_work
    :catch_up => catch_up_reach(positions, facts.unearned)
  }

  is_separate = treatment is :separate_contract
  reworked = if is_separate {
    blank(modification.name, @schedule.closed_through)
      .reworked(start, modification.price_change, added, reach)
  } else {
    @reworked(start, price, positions, reach)
  }

  Outcome {
    treatment,
    month: start,
    contract: if is_separate { self } else { reworked.contract },
    separate: if is_separate { reworked.contract } else { none },
    catch_up: reworked.catch_up,
    shares: reworked.shares,
    facts,
    policy_row,
    reasons: explain(modification, start, assessment, treatment, reach, policy, policy_row),
  }
}

pub spec fn is_last_resort(row: Row) -> Bool {
  row.treatment is :catch_up and row.scope is none and row.pricing is none and row.remaining is none
}
