// A company's policy table, and how it classifies a modification.
import json { Json }
import ./money { Money }

pub table Treatment | phrase: Str {
  separate_contract | "a separate contract"
  forward_spread    | "a forward spread"
  catch_up          | "an immediate catch-up"
}

// What a modification adds.
pub type Scope =
  | unchanged         // Only the price changes.
  | distinct_added    // It adds distinct promises, and leaves the others as they are.
  | promises_revised  // It changes a promise's value or its deliveries, whatever else it adds.

// How the change in price compares with the change in standalone value.
pub type Pricing = below_standalone | at_standalone | above_standalone

// What's left to deliver on the modified contract.
pub type Remaining =
  | nothing
  | distinct   // All of it is distinct from what has been delivered.
  | part_done  // All of it continues single obligations that have been started.
  | mixed      // There's some of each.

pub data Facts {
  scope: Scope,
  price_change: Money,
  standalone_change: Money,  // The standalone value that's added, less what's taken away.
  remaining: Remaining,
  unearned: Money,  // The modified price, less the revenue to date.
}

pub type Percent = Decimal(2)
pub type Tolerance = Percent where it >= 0

// A condition that's left out matches anything.
pub data Row {
  scope: Scope? = none,
  pricing: Pricing? = none,
  remaining: Remaining? = none,
  treatment: Treatment,
  note: Text? = none,  // The company's own words, which are quoted in the reasons.
}

pub data Policy {
  // How far a price may be from the standalone price, and still count as being at it.
  max_discount_percent: Tolerance = 0,
  max_premium_percent: Tolerance = 0,
  rows: List<Row>,
}

pub Policy is Json

// Why a treatment can't be carried out, whatever the table says.
pub table Obstacle    | explanation: Str {
  not_only_additions  | "the modification doesn't just add distinct promises"
  negative_price      | "the new contract would have a negative price"
  nothing_left        | "nothing is left to deliver"
  price_below_revenue | "the modified price is below the revenue to date"
}

pub fn obstacle(treatment: Treatment, facts: Facts) -> Obstacle? {
  match treatment {
    :separate_contract if facts.scope is not :distinct_added => :not_only_additions
    :separate_contract if facts.price_change < 0 => :negative_price
    :forward_spread if facts.remaining is :nothing => :nothing_left
    :forward_spread if facts.unearned < 0 => :price_below_revenue
    :separate_contract | :forward_spread | :catch_up => none
  }
}

// The band includes its ends, and is compared without rounding.
pub fn Policy.pricing(self, facts: Facts) -> Pricing {
  spec usual = facts.standalone_change.units
  spec size = max(usual, -usual)

  claim (result is :below_standalone)
    == (10_000 * facts.price_change.units < 10_000 * usual - size * @max_discount_percent.units)
  claim (result is :above_standalone)
    == (10_000 * facts.price_change.units > 10_000 * usual + size * @max_premium_percent.units)

  // Whatever the band, the exact price is in it, and a discount is never taken for a premium.
  claim if facts.price_change == facts.standalone_change { result is :at_standalone }
  claim if result is :below_standalone { facts.price_change < facts.standalone_change }
  claim if result is :above_standalone { facts.price_change > facts.standalone_change }

  // Both sides of each comparison are in hundredths of a percent of a cent.
  value = i128(facts.standalone_change.units)
  excess = (i128(facts.price_change.units) - value) * 10_000
  if -excess > value.abs() * @max_discount_percent.units { return :below_standalone }
  if excess > value.abs() * @max_premium_percent.units { return :above_standalone }
  :at_standalone
}

pub fn Row.matches(self, facts: Facts, pricing: Pricing) -> Bool {
  (@scope is none or @scope == facts.scope)
    and (@pricing is none or @pricing == pricing)
    and (@remaining is none or @remaining == facts.remaining)
}

// Returns the position of the first row that matches, and whose treatment can be carried out.
pub fn Policy.deciding_row(self, facts: Facts) -> Size? {
  spec priced = @pricing(facts)

  claim (result is none) == every row in @rows { not applies(row, facts, priced) }
  claim if result is some(at) {
    at < @rows.size
      and applies(@rows[at], facts, priced)
      and every row in @rows[..at] { not applies(row, facts, priced) }
  }

  pricing = @pricing(facts)
  @rows.find_where(row => row.matches(facts, pricing) and obstacle(row.treatment, facts) is none)
}

pub spec fn applies(row: Row, facts: Facts, pricing: Pricing) -> Bool {
  if row.scope is some(wanted) and wanted != facts.scope { return false }
  if row.pricing is some(wanted) and wanted != pricing { return false }
  if row.remaining is some(wanted) and wanted != facts.remaining { return false }
  is_possible(row.treatment, facts)
}

pub spec fn is_possible(treatment: Treatment, facts: Facts) -> Bool {
  match treatment {
    :separate_contract => facts.scope is :distinct_added and facts.price_change >= 0
    :forward_spread => facts.remaining is not :nothing and facts.unearned >= 0
    :catch_up => true
  }
}
