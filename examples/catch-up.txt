Modification "Redesign" is an immediate catch-up, from 2026-03.
  - It revises existing promises: "Build".
  - The price changes by 30,000.00, which is more than 5% above the change of 20,000.00 in standalone value.
  - Some of what's left is distinct, and some continues part-done work: "Build".
  - Policy row 4 (ASC 606-10-25-13(c)) calls for an immediate catch-up.
  - Part-done work is remeasured from its start. Other revenue to date stands.

One-time catch-up: 4,800.00

Promise  Part         Standalone value   Allocated
Build    all of it          120,000.00  117,600.00
Support  what's left         30,000.00   29,400.00

Schedule of "Acme portal"
Month    Books   Deliveries  Catch-up    Revenue     Before
2026-01  closed   27,000.00            27,000.00  27,000.00
2026-02  closed   36,000.00            36,000.00  36,000.00
2026-03  open     39,200.00  4,800.00  44,000.00  45,000.00
2026-04  open     39,200.00            39,200.00   9,000.00
2026-05  open      9,800.00             9,800.00   9,000.00
Recorded 63,000.00 + scheduled 93,000.00 = price 156,000.00
