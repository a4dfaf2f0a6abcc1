# Reviews

## 2027-01-07, at 7b79333
No bug was found.

### What was tried
- 30,000 generated case files, against a model written in Python for this review. They mix
  modifications, bookings, separate contracts, cancellations, updates and actuals, in open and closed
  months. Every treatment, month, catch-up and line agreed, and so did the refusals that were run.
- 100,000 changes with units up to 2^63 - 1 and amounts at their limits. None panicked.
- Odd amounts and months, repeated fields, files cut short, control characters in names, the year
  9999, and the JSON report fed back as a case file.
- 160,000 promises, all revised and then corrected (5 s), and 16,000 separate contracts (1 s).
- As a caller of the library: 1,000 tied promises, and a correction made twice and then undone.

### For the owner to decide
None of these breaks a stated rule, but each could hurt a user. They use the example policy and this
contract, at 450,000.00: License (distinct, standalone 200,000.00, 1 unit in 2026-01), Build (a single
obligation, 180,000.00, 200 units a month from 2026-01 through 2026-06) and Support (distinct,
120,000.00, 1 unit a month through 2026).

1. **A separate contract drops `standalone_prices` without a word.** Closed through 2026-01, add
   Training for 10,000.00 at its standalone price from 2026-02, with
   `"standalone_prices": {"Support": 240000}`. No reason or warning mentions that price. A rise of
   1,000.00 in 2026-04 then uses the old one, and has a catch-up of 333.34. With the new price given
   again, it's -20,000.00. Should the price be remembered, or should the report say that it wasn't?
2. **An actual in the wrong year is booked.** Closed through 2026-03, an update dated 2026-05 keeps
   Build's plan, and gives it 120 units in 2025-04, a slip for 2026-04. That's before the contract's
   first delivery, but it adds 120 units and a catch-up of 7,363.64. The only sign is the reason, "were
   120, not 0". Should that be refused, or warned of?
3. **A change that's entered twice counts twice.** Two identical modifications, both named "Extra",
   that add 18,000.00 in 2026-04 give a price of 486,000.00, with no warning. Only a separate
   contract's name has to be new. Should a repeated name be refused, or warned of?
4. **Correcting a closed month gives a catch-up that no reason explains.** Closed through 2026-04, an
   update dated 2026-05 keeps Build's plan, and says that April had 120 units. The catch-up is
   -3,857.14, and no reason mentions one. With `--json`, April's line still has 200 units and no field
   has the 120, so a program can't work out the revenue from the units. NOTES.md asks about the reason.
5. **A later update can overwrite an actual with a plan.** Closed through 2026-03, an update dated
   2026-06 says that Build had 120 units in April and 280 in May. A second one, dated 2026-05, lists
   240 a month for May and June. It's in order, as the first took effect in April. May's revenue goes
   from 46,800.00 to 41,400.00, and the only reason is "delivered on a new timetable".
6. **The warning about `booked_as` misses the latest change.** "Extra" above, alone and not booked,
   gives April 44,666.67, or 40,000.00 under a policy that always spreads forward. Neither run warns,
   since a case file can only say that April has been closed by adding another change.

These are as the owner settled them: the cliff at a cut of 6,000.01, a reopened promise (canceling
Build from 2026-04 and then giving it 600 more units reverses 40,500.00), and a replay's memory
(4.3 GB for 1,000 catch-ups on 50 promises).

## 2027-01-07, at 5188a11
No bug was found. This review looked where the one above didn't.

### What was tried
- 14,700 generated case files, each under a generated policy table. A Python script worked out each
  modification's treatment, price band, policy rows and part-done promises, each update's reasons, the
  warnings, and the text report's monthly tables from the JSON one. They all agreed. It took the change
  in standalone value, and whether anything was revised, from the program's own reasons.
- The rules that are only tested, on those files. Actuals that correct nothing, and another order of
  `progress`, gave the same output. Booking every modification gave the same schedules under another
  policy. 2,200 corrections of open months gave the schedule of an update dated in the earliest one.
- 38,000 runs without actuals, against a build of 2f95c3b, from before the ticket. The output, the
  messages and the exit codes were the same.
- Each field of a case file and a policy left out, null, repeated or of the wrong type. Pipes, a link,
  a folder, swapped files, a byte-order mark, other encodings, and a full or closed output.
- Ten years of monthly timesheets for 50 promises, 90,000 actuals in one update, 12 modifications of a
  promise that runs to 9999, 100,000 new standalone prices, and 5,000 policy rows. Each took under 4 s.
- From another project: 2,000 changes to 50 promises (25 s, 35 MB), and forging or editing a contract's
  schedule, which doesn't compile.

### For the owner to decide
None of these breaks a stated rule. They use the policy and the contract above.

7. **The next catch-up undoes a booked forward spread of part-done work.** Closed through 2026-02, cut
   the price by 90,000.00 from 2026-04, booked as `forward_spread`. Closed through 2026-04, a *rise* of
   1,000.00 from 2026-05 then reverses 23,769.23, and May's revenue is -692.31. After a spread of
   +90,000.00, a rise of 0.01 in 2026-04 books 30,000.01. The reasons say that part-done work is
   remeasured, but not that the spread is undone, and NOTES.md says so only of the cliff. Should the
   revenue from before a spread stand, as it does in an update?
8. **A cancellation that's entered too late is taken for a change in price.** Cancel Build from 2026-04,
   with a refund of 81,000.00. Closed through 2026-03, that has no catch-up. Closed through 2026-06, the
   report says "It changes only the price", and never mentions the cancellation. Build keeps 132,840.00
   in place of 81,000.00, and License and Support lose 51,840.00 between them. Actuals for those months
   are then refused. Should the report say that a revision changed nothing?
9. **Deliveries that overlap are added up.** Closed through 2026-03, an update dated 2026-04 gives Build
   200 units a month through 2026-06, and also 120 in 2026-05, meant as an exception. May gets 320, and
   the catch-up is -7,363.64. Neither README.md nor NOTES.md gives that rule, and a month that's listed
   twice in `actuals` is refused. Should this be refused too, or written down?
10. **A price rise that's signed in advance blocks every update until then.** Closed through 2026-02,
    enter a rise of 3,000.00 from 2026-10. The ticket's case 1 is then refused, as is any update dated
    before October. It's accepted if it's put ahead of the rise in the case file, but README.md says to
    record news by adding a change. Should README.md give that way out?
11. **A `closed_through` that goes backward isn't warned of.** An empty update has 2027-02, a slip for
    2026-02. The next change is closed through 2026-03, and raises the price by 18,000.00 from 2026-04.
    All of it is booked in 2027-03. The only sign is a reason that calls 2026-04 closed, though that
    change says that it's open. Should that be refused, or warned of?
