# Notes

## Open questions
SPEC.md is a brief, so these were decided after ASC 606-10-25-10 to 25-13 (IFRS 15.18 to 15.21).

- **What if part-done work turns out to be finished?** Revising it to no deliveries cancels the
  rest, even with a standalone price, so what it hadn't earned goes to the other promises. A build
  worth 1,000.00 that's 60% done stays at 600.00, and 400.00 is spread over the support that's left.
  With one more unit to deliver, it's caught up instead. The alternative is to take a revision with
  a price and no deliveries as finished under budget, and earn the rest at once.
- **What does the policy table hold?** It's taken to be a band around the standalone price, and
  rows that map the facts of a modification to a treatment.
- **What if both distinct and part-done work remain?** SPEC.md has three treatments, and the
  standard blends two of them here. A catch-up does that: it remeasures the part-done promises and
  spreads the others forward.
- **What if the price falls below the revenue that would stand?** A forward spread would schedule
  negative revenue, so it's passed over, and a catch-up remeasures every promise from its start.
  That's a cliff: on 12,000.00 that's half delivered, a cut of 6,000.00 reverses nothing, and one of
  6,000.01 reverses 3,000.00. A company might prefer to reverse only the excess, and deliver the
  rest for nothing.
- **What is "the modified contract price" after a separate contract?** The two prices together.
  Each schedule also adds up to its own price.
- **Where does recorded revenue come from?** It's worked out from the terms and the deliveries,
  since SPEC.md doesn't list it as an input. It isn't compared with a ledger. Planned deliveries
  count as made once their month is closed, so a slip has to be entered before then.

## Rules that must always hold
1. Revenue already recorded plus revenue still scheduled equals the modified price, to the cent.
2. A closed month never changes.
3. A separate contract leaves the original schedule exactly as it was.
4. No delivery earns negative revenue. Only a catch-up can take revenue back.
5. The treatment is the one that a change was booked as, or else the one that our policy table gives,
   and the reasons say why.
6. Each promise gets its share of the price by standalone value, and earns it as it's delivered. But
   with nothing left to deliver, revenue to date stands, and the difference is shared in proportion.
7. The reported catch-up is what the schedule gained in catch-up lines.
8. A promise that isn't revised keeps its deliveries.
9. A case file whose changes all have `booked_as` gives the same schedules under every policy.
10. With nothing left to deliver, no promise's revenue moves in the opposite direction to the
    catch-up, or falls below zero, and a catch-up of 0.00 moves none.

## Other rules
- Amounts are in one currency, in whole cents, up to 1,000,000,000,000,000.00, which keeps their
  sums within 64 bits. A price may be zero, but a standalone price may not.
- Shares are rounded down, and spare cents go to the promises that lost the most, earlier ones first.
  A reversal is shared as a positive amount, and then negated.
- A promise's revenue to date is rounded half up, and a month gets the difference.
- The standalone value of what's left of a promise goes by units, to the nearest cent, and is at
  least a cent.
- Open months before a modification takes effect stay as scheduled, and count as delivered.
- Added or revised deliveries before that month are refused. List late ones in that month.
- A modification is refused if it makes the price negative, or changes neither the price nor the
  promises.
- A revision that leaves a promise's value and each month's units as they were doesn't count as one,
  so it can't stop a separate contract. Moving units to another month does count.
- A modification is refused if it takes effect before the contract's last forward spread or
  catch-up. One that became a separate contract doesn't count, since it left the original exactly as
  it was: after a separate contract from 2026-08, a price change to the original from 2026-05 is
  accepted. The separate contract itself can't be modified from before 2026-08.
- Rules 1 to 3 hold for booked changes too, and every other refusal still applies to them. The reason
  about the price band always goes by today's policy.
- Warnings about `booked_as` come before the report, with `--json` too. A refused case file has none.
- A catch-up with no part-done work remeasures every promise from its start, unless nothing is left
  to deliver and there's revenue to date.
- When only the difference is booked, revenue to date includes earlier catch-ups, and a promise whose
  part is 0.00 gets no line. The shares list every promise, with "all of it", its standalone value,
  and its revenue to date plus its part.
- A promise that's canceled before it begins is worth nothing. If they all are, what's left of the
  price is a fee, which a catch-up books at once. It's shared equally, or in proportion to any
  earlier fee.
- A separate contract ignores `standalone_prices`, since the original doesn't change.
- Closing an earlier month than the last closed one does nothing. In a case file, closing applies to
  every contract.
- A month with no delivery and no catch-up has no line.
- Unknown fields in a policy or a case file are refused.
