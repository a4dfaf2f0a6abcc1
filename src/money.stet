// Amounts of money, in one currency with two decimal places.

pub type Money = Decimal(2)

// Cents are counted in 64 bits. This limit on what comes in leaves room for sums and differences.
pub const max_money: Money = 1_000_000_000_000_000

pub type Price = Money where 0 <= it <= max_money
pub type PriceChange = Money where -max_money <= it <= max_money

pub fn shown(amount: Money) -> Text { amount.text().with_commas() }

// Returns the part of `amount` that `done` units out of `total` stand for, to the nearest cent.
pub fn prorate(amount: Money, done: Int, total: Int) -> Money {
  require amount >= 0, 0 <= done <= total, total > 0
  claim 0 <= result <= amount
  claim -total < 2 * (result.units * total - amount.units * done) <= total
  claim if done == total { result == amount }
  claim if done == 0 { result == 0 }

  amount.mul_div(done, total, :half_up) else never
}

expect prorate(100, 1, 3) == 33.33
expect prorate(100, 2, 3) == 66.67
expect prorate(0.01, 1, 2) == 0.01
expect prorate(max_money, Int.max_value(), Int.max_value()) == max_money
