# Notes

## Rules that must always hold
1. Revenue already recorded plus revenue still scheduled equals the modified price, to the cent.
2. A closed month never changes.
3. A separate contract leaves the original schedule exactly as it was.
4. No delivery earns negative revenue. Only a catch-up can take revenue back.
5. A modification's treatment is the one that it was booked as, or else the one that our policy table
   gives, and the reasons say why.
6. Each promise gets its share of the price by standalone value, and earns it as it's delivered. But
   with nothing left to deliver, revenue to date stands, and the difference is shared in proportion.
7. The reported catch-up is what the schedule gained in catch-up lines.
8. A promise that isn't revised or updated keeps its deliveries.
9. A case file whose modifications all have `booked_as` gives the same schedules under every policy.
10. With nothing left to deliver, no promise's revenue moves in the opposite direction to the
    catch-up, or falls below zero, and a catch-up of 0.00 moves none.
11. An update never changes any promise's total revenue, recorded plus scheduled, and leaves an
    unlisted promise's lines exactly as they were. That holds with actuals too.
12. An update that only moves units between months has no catch-up. A correction isn't merely a move.
13. An update changes no price, standalone price or kind, and never consults the policy.
14. Actuals that correct nothing give the same output as leaving them out, unless they're refused.
15. A forward spread protects only work that was part done at the time. A later catch-up of part-done
    work never remeasures what that work had earned before the spread, while the price covers all
    that would stand.
16. Each promise's catch-up in an update, unless it's 0.00, is in exactly one reason.

## Other rules
SPEC.md is a brief, so these follow ASC 606-10-25-10 to 25-13 (IFRS 15.18 to 15.21).

The owner has settled these:
- The policy table is a band around the standalone price, and rows that map the facts of a
  modification to a treatment.
- If both distinct and part-done work remain, a catch-up remeasures the part-done promises, and
  spreads the others forward.
- If a part-done promise's latest share leaves out units done before a forward spread, a catch-up of
  part-done work leaves them out too. The standalone value of its other units goes by units, as for
  "what's left", and later updates and catch-ups cover those same units.
- If the price is below the revenue that would then stand, all part-done work is remeasured from its
  start, which undoes those spreads.
- After a separate contract, "the modified contract price" is the two prices together. Each schedule
  also adds up to its own price.
- A revision with no deliveries is a cancellation, even if it has a standalone price, and even of
  part-done work.
- A cancellation with no standalone price is refused if its promise has units, as corrected, from the
  modification's own `month` on, and they're all in closed months.
- While something is left to deliver, a price below even the other promises' revenue gives a catch-up
  that remeasures every promise, since it concerns past deliveries. That undoes any forward spread,
  and it's a cliff: on 12,000.00 that's half delivered, a cut of 6,000.00 reverses nothing, and one
  of 6,000.01 reverses 3,000.00.
- Recorded revenue is worked out from the case file, and isn't compared with a ledger. Planned
  deliveries count as made once their month is closed, unless actuals correct them. So a slip of
  distinct units has to be entered before then.
- A replay keeps every version of every schedule, and needn't use less memory.
- An old catch-up replays by today's rule, even if its month is closed and it has `booked_as`.
- An update earns a listed promise's latest share afresh, over the units that the share covers. It
  may change a single obligation's units, but only moves distinct ones.
- A canceled promise that an update reopens keeps only what it had earned.
- An update that corrects a month takes effect as one dated in its earliest corrected month would,
  including for order. Its `deliveries` still begin in its own month, or else the first open one.
- Actuals are refused for distinct units, and for a month that's listed twice or isn't before the
  update's `month`. They can't correct a month before the contract's last forward spread or catch-up
  took effect, or before it began as a separate contract.
- The limits in README.md, such as that actuals may correct a closed month, are as they should be.

These fill in the rest:
- Amounts are in one currency, in whole cents, up to 1,000,000,000,000,000.00, which keeps their
  sums within 64 bits. A price may be zero, but a standalone price may not.
- Shares are rounded down, and spare cents go to the promises that lost the most, earlier ones first.
  A reversal is shared as a positive amount, and then negated.
- A promise's revenue to date is rounded half up, and a month gets the difference.
- The standalone value of what's left of a promise goes by units, to the nearest cent, and is at
  least a cent.
- Open months before a modification takes effect stay as scheduled, and count as delivered.
- Added or revised deliveries before that month are refused. List late ones in that month.
- A modification is refused if it makes the price negative, or changes neither the price nor the
  promises.
- A revision that lists only months of 0 units has no deliveries, so it can be too late to cancel. Only
  the revision's own `standalone_price` avoids that, and not one in `standalone_prices`.
- A revision that leaves a promise's value and each month's units as they were doesn't count as one,
  so it can't stop a separate contract. Moving units to another month does count.
- A change is refused if it takes effect before the contract's last forward spread, catch-up or
  update, even an update that changed nothing. The message gives the month when that took effect. A
  modification that became a separate contract doesn't count, since it left the original exactly as
  it was: after a separate contract from 2026-08, a price change to the original from 2026-05 is
  accepted. The separate contract itself can't be changed from before 2026-08.
- An update may list a promise that has no units at all, so long as it gives it none, since that
  changes nothing.
- A single obligation that was part done when it got a share of "what's left" may be finished by an
  update with no further units. All of that share is then a catch-up.
- An update that's dated in a closed month gives no reason about that. Its heading has the month.
- An actual that corrects nothing may be for a month before the last forward spread or catch-up. An
  empty list of actuals is the same as none, even for distinct units.
- An actual may give units to a month that had none, even one before the promise's first delivery.
- Deliveries before an update's own month are refused even if it corrects an earlier one. The message
  gives the first month that they may cover. The library's problem is `planned_too_early`, where a
  modification's is `delivered_too_early`.
- A correction that's both out of order and before the last forward spread or catch-up is refused as
  the latter, which names the promise.
- Rules 1 to 3 hold for booked changes too, and every other refusal still applies to them. The reason
  about the price band always goes by today's policy.
- Warnings about `booked_as` come before the report, with `--json` too. A refused case file has none.
- A catch-up with no part-done work remeasures every promise from its start, unless nothing is left
  to deliver and there's revenue to date. Either way, each share is then "all of it", so no earlier
  forward spread stands if a promise is reopened.
- When only the difference is booked, revenue to date includes earlier catch-ups, and a promise whose
  part is 0.00 gets no line. The shares list every promise, with "all of it", its standalone value,
  and its revenue to date plus its part.
- A promise that's canceled before it begins is worth nothing. If they all are, what's left of the
  price is a fee, which a catch-up books at once. It's shared equally, or in proportion to any
  earlier fee.
- A separate contract ignores `standalone_prices`, since the original doesn't change. Its last reason
  names them all in the contract's order, even one that's the price that its promise already has.
- Closing an earlier month than the last closed one does nothing. In a case file, closing applies to
  every contract.
- A month with no delivery and no catch-up has no line.
- Unknown fields in a policy or a case file are refused.
