# Notes

## Rules that must always hold
1. Revenue already recorded plus revenue still scheduled equals the modified price, to the cent.
   After a separate contract, that's the two prices together, and each schedule adds up to its own.
2. A closed month never changes.
3. A separate contract leaves the original schedule exactly as it was.
4. No delivery earns negative revenue. Only a catch-up can take revenue back.
5. A modification's treatment is the one that it was booked as, or else the one that our policy table
   gives, and the reasons say why.
6. While something is left to deliver, each promise gets its share of the price by standalone value,
   and earns it as it's delivered.
7. The reported catch-up is what the schedule gained in catch-up lines.
8. A promise that isn't revised or updated keeps its deliveries.
9. A case file whose modifications all have `booked_as` gives the same schedules under every policy.
10. With nothing left to deliver, revenue to date stands, and the difference is shared in proportion.
    No promise's revenue moves in the opposite direction to the catch-up, or falls below zero, and a
    catch-up of 0.00 moves none.
11. An update never changes any promise's total revenue, recorded plus scheduled, and leaves an
    unlisted promise's lines exactly as they were. That holds with actuals too.
12. An update that only moves units between months has no catch-up. A correction isn't merely a move.
13. An update changes no price, standalone price or kind, and never consults the policy.
14. Actuals that correct nothing give the same output as leaving them out, unless they're refused.
15. A forward spread protects only work that was part done at the time. A later catch-up of part-done
    work never remeasures what that work had earned before the spread, while the price covers all
    that would stand.
16. Each promise's catch-up in an update, unless it's 0.00, is in exactly one reason.

## Other rules
SPEC.md is a brief, so these follow ASC 606-10-25-10 to 25-13 (IFRS 15.18 to 15.21).

### Amounts
- Shares are rounded down, and spare cents go to the promises that lost the most, earlier ones first.
  A reversal is shared as a positive amount, and then negated.
- A promise's revenue to date is rounded half up, and a month gets the difference.
- The standalone value of "what's left", or of the work "since its spread", goes by units, to the
  nearest cent, and is at least a cent.
- A month with no delivery and no catch-up has no line.

### Months and order
- Planned deliveries count as made once their month is closed, or is before a change takes effect,
  unless actuals correct them. So a slip of distinct units has to be entered before its month closes.
- In a case file, closing a month applies to every contract.
- An update holds back earlier changes even if it changed nothing. A modification that became a
  separate contract holds back only changes to that contract, and not to the original. The refusal
  gives the month when the last change took effect.
- A modification's deliveries are refused before the month when it takes effect
  (`delivered_too_early`). An update's are refused before its own month or the first open one, even if
  it corrects an earlier one (`planned_too_early`). Each message gives the first month that they may
  cover.

### Modifications
- A modification is refused if it makes the price negative, or changes neither the price nor the
  promises.
- A revision that leaves a promise's value and each month's units as they were doesn't count as one,
  so it can't stop a separate contract. Moving units to another month does count.
- A revision that lists no units, or only months of 0, is a cancellation, even if it has a standalone
  price, and even of part-done work. So it can be too late, as README.md says.
- A promise that's canceled before it begins is worth nothing. If they all are, what's left of the
  price is a fee, which a catch-up books at once. It's shared equally, or in proportion to any
  earlier fee.
- A separate contract's last reason names all the `standalone_prices` in the contract's order, even one
  that's the price that its promise already has.
- `booked_as` fixes only the treatment. The amounts are worked out by today's rules, even in closed
  months, every other refusal applies, and the reason about the price band goes by today's policy.

### Catch-ups
- Remeasuring every promise is a cliff: on 12,000.00 that's half delivered, a cut of 6,000.00 reverses
  nothing, and one of 6,000.01 reverses 3,000.00.
- After a catch-up that remeasures every promise, or books only the difference, each share is "all of
  it", so no earlier forward spread stands if a promise is reopened.
- When only the difference is booked, revenue to date includes earlier catch-ups, and a promise whose
  part is 0.00 gets no line. The shares list every promise, with its standalone value, and its revenue
  to date plus its part.

### Updates and actuals
- A canceled promise that an update reopens keeps only what it had earned.
- An update may list a promise that has no units at all, so long as it gives it none.
- A single obligation that was part done when it got a share of "what's left" may be finished by an
  update with no further units. All of that share is then a catch-up.
- An update that's dated in a closed month gives no reason about that. Its heading has the month.
- An actual that corrects nothing may be for a month before the last forward spread or catch-up. An
  empty list of actuals is the same as none, even for distinct units.
- An actual may give units to a month that had none, even one before the promise's first delivery.
- A correction that's both out of order and before the last forward spread or catch-up is refused as
  the latter, which names the promise.

### The command
- Unknown fields in a policy or a case file are refused.
- Warnings about `booked_as` come before the report, with `--json` too. A refused case file has none.
