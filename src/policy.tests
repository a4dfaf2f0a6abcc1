import ./helpers { usual_policy }
import ./money { max_money }

const addition = Facts {
  scope: :distinct_added,
  price_change: 1000,
  standalone_change: 1000,
  remaining: :distinct,
  unearned: 5000,
}

fn priced(price_change: Money, standalone_change: Money) -> Pricing {
  policy = Policy { max_discount_percent: 5, max_premium_percent: 2.5, rows: [] }
  policy.pricing(Facts { ..addition, price_change, standalone_change })
}

test "the band around the standalone price includes its ends" {
  expect priced(949.99, 1000) == :below_standalone
  expect priced(each(950, 1000, 1025), 1000) == :at_standalone
  expect priced(1025.01, 1000) == :above_standalone
}

test "reductions, bare price changes and huge amounts are priced too" {
  expect priced(-1050, -1000) == :at_standalone
  expect priced(-1050.01, -1000) == :below_standalone
  expect priced(0.01, 0) == :above_standalone
  expect priced(-max_money, max_money) == :below_standalone
}

test "the first row that matches decides" {
  policy = usual_policy()
  expect policy.deciding_row(addition) == 0
  expect policy.deciding_row(Facts { ..addition, price_change: 500 }) == 1
  expect policy.deciding_row(Facts { ..addition, scope: :promises_revised, remaining: :part_done })
    == 2
  expect policy.deciding_row(Facts { ..addition, scope: :unchanged, remaining: :mixed }) == 3
}

test "a row whose treatment can't be carried out is passed over" {
  policy = Policy {
    rows: [Row { treatment: :separate_contract }, Row { treatment: :forward_spread }],
  }

  expect policy.deciding_row(Facts { ..addition, scope: :promises_revised }) == 1
  expect policy.deciding_row(Facts { ..addition, price_change: -0.01, unearned: 0 }) == 1
  expect policy.deciding_row(Facts { ..addition, scope: :unchanged, unearned: -0.01 }) is none
  expect policy.deciding_row(Facts { ..addition, scope: :unchanged, remaining: :nothing }) is none
}

test "the example policy classifies every modification" (facts: Facts) {
  expect usual_policy().deciding_row(facts) is not none
}
