// Shares an amount among promises, and turns each share into monthly revenue.
import time { YearMonth }
import ./money { Money, prorate }

pub type LineKind = delivery | catch_up

// The revenue of one promise in one month. A catch-up delivers no units.
pub data Line { month: YearMonth, promise: Text, kind: LineKind, units: Int, amount: Money }

pub type Units = Int where it > 0
pub data Delivery { month: YearMonth, units: Units }

// One promise's part in an allocation.
pub data Stake {
  promise: Text,
  weight: Money,               // The standalone value that its share is in proportion to.
  deliveries: List<Delivery>,  // What's still to be delivered, in order.
}

pub spec fn total(lines: [Line]) -> Int { lines.sum(line => line.amount.units) }

// Shares `pool` by weight. A spare cent goes to the stake that lost most by rounding down.
pub fn allocate(pool: Money, stakes: [Stake]) -> List<Line> {
  require pool >= 0
  claim total(result) == pool.units
  claim every line in result { line.amount >= 0 }

  shares = pool.split_by_weights(stakes.map(stake => stake.weight.units))
    else panic("some stake has a weight")
  var lines = List<Line>()
  for at, stake in stakes {
    invariant total(lines) == shares[..at].sum(share => share.units)

    lines.append(earn(shares[at], stake))
  }

  lines
}

// Revenue to date is what's rounded, and not each month's, so rounding never builds up.
fn earn(share: Money, stake: Stake) -> List<Line> {
  require share >= 0, not stake.deliveries.is_empty()
  claim total(result) == share.units
  claim every line in result { line.amount >= 0 }

  all_units = stake.deliveries.sum(delivery => delivery.units)
  var lines = List<Line>(), done = 0, earned: Money = 0
  for at, delivery in stake.deliveries {
    invariant done == stake.deliveries[..at].sum(each => each.units)
    invariant total(lines) == earned.units
    invariant earned == prorate(share, done, all_units)

    done += delivery.units
    to_date = prorate(share, done, all_units)
    lines.push(Line {
      month: delivery.month,
      promise: stake.promise,
      kind: :delivery,
      units: delivery.units,
      amount: to_date - earned,
    })

    earned = to_date
  }

  lines
}
