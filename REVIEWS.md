# Reviews

## 2027-01-07, at 7b79333
No bug was found.

### What was tried
- 30,000 generated case files, against a model written in Python for this review. They mix
  modifications, bookings, separate contracts, cancellations, updates and actuals, in open and closed
  months. Every treatment, month, catch-up and line agreed, and so did the refusals that were run.
- 100,000 changes with units up to 2^63 - 1 and amounts at their limits. None panicked.
- Odd amounts and months, repeated fields, files cut short, control characters in names, the year
  9999, and the JSON report fed back as a case file.
- 160,000 promises, all revised and then corrected (5 s), and 16,000 separate contracts (1 s).
- As a caller of the library: 1,000 tied promises, and a correction made twice and then undone.

### For the owner to decide
None of these breaks a stated rule, but each could hurt a user. They use the example policy and this
contract, at 450,000.00: License (distinct, standalone 200,000.00, 1 unit in 2026-01), Build (a single
obligation, 180,000.00, 200 units a month from 2026-01 through 2026-06) and Support (distinct,
120,000.00, 1 unit a month through 2026).

1. **A separate contract drops `standalone_prices` without a word.** Closed through 2026-01, add
   Training for 10,000.00 at its standalone price from 2026-02, with
   `"standalone_prices": {"Support": 240000}`. No reason or warning mentions that price. A rise of
   1,000.00 in 2026-04 then uses the old one, and has a catch-up of 333.34. With the new price given
   again, it's -20,000.00. Should the price be remembered, or should the report say that it wasn't?
2. **An actual in the wrong year is booked.** Closed through 2026-03, an update dated 2026-05 keeps
   Build's plan, and gives it 120 units in 2025-04, a slip for 2026-04. That's before the contract's
   first delivery, but it adds 120 units and a catch-up of 7,363.64. The only sign is the reason, "were
   120, not 0". Should that be refused, or warned of?
3. **A change that's entered twice counts twice.** Two identical modifications, both named "Extra",
   that add 18,000.00 in 2026-04 give a price of 486,000.00, with no warning. Only a separate
   contract's name has to be new. Should a repeated name be refused, or warned of?
4. **Correcting a closed month gives a catch-up that no reason explains.** Closed through 2026-04, an
   update dated 2026-05 keeps Build's plan, and says that April had 120 units. The catch-up is
   -3,857.14, and no reason mentions one. With `--json`, April's line still has 200 units and no field
   has the 120, so a program can't work out the revenue from the units. NOTES.md asks about the reason.
5. **A later update can overwrite an actual with a plan.** Closed through 2026-03, an update dated
   2026-06 says that Build had 120 units in April and 280 in May. A second one, dated 2026-05, lists
   240 a month for May and June. It's in order, as the first took effect in April. May's revenue goes
   from 46,800.00 to 41,400.00, and the only reason is "delivered on a new timetable".
6. **The warning about `booked_as` misses the latest change.** "Extra" above, alone and not booked,
   gives April 44,666.67, or 40,000.00 under a policy that always spreads forward. Neither run warns,
   since a case file can only say that April has been closed by adding another change.

These are as the owner settled them: the cliff at a cut of 6,000.01, a reopened promise (canceling
Build from 2026-04 and then giving it 600 more units reverses 40,500.00), and a replay's memory
(4.3 GB for 1,000 catch-ups on 50 promises).
