// What's proved about two calls of `modify`.
part of contract

// Whatever the policies, a booked modification gives the same contracts and the same amounts.
pub proof fn booking_ignores_policy(
  contract: Contract,
  modification: Modification,
  booked_as: Treatment,
  one: Policy,
  other: Policy,
) {
  claim if contract.modify(modification, one, booked_as) returns a
      and contract.modify(modification, other, booked_as) returns b {
    identical(a.contract, b.contract)
      and identical(a.separate, b.separate)
      and a.catch_up == b.catch_up
      and a.shares == b.shares
  }
}
