Modification "Pump order" is a separate contract, from 2026-02.
  - It only adds distinct promises: "Pumps".
  - The price changes by 4,900.00, which is within 5% below and 5% above the change of 5,000.00 in standalone value.
  - What's left to deliver is distinct from what has been delivered.
  - Policy row 1 (ASC 606-10-25-12) calls for a separate contract.
  - The additions get their own schedule, and the original one is unchanged.

One-time catch-up: 0.00

Promise  Part         Standalone value  Allocated
Pumps    what's left          5,000.00   4,900.00

Schedule of "Birch supply"
Month    Books   Deliveries  Catch-up   Revenue    Before
2026-01  closed    3,000.00            3,000.00  3,000.00
2026-02  open      3,000.00            3,000.00  3,000.00
2026-03  open      3,000.00            3,000.00  3,000.00
2026-04  open      3,000.00            3,000.00  3,000.00
Recorded 3,000.00 + scheduled 9,000.00 = price 12,000.00

Schedule of "Pump order"
Month    Books  Deliveries  Catch-up   Revenue
2026-03  open     4,900.00            4,900.00
Recorded 0.00 + scheduled 4,900.00 = price 4,900.00

Modification "Discounted valves" is a forward spread, from 2026-03.
  - It only adds distinct promises: "More valves".
  - The price changes by 2,400.00, which is more than 5% below the change of 2,850.00 in standalone value.
  - What's left to deliver is distinct from what has been delivered.
  - Policy row 2 (ASC 606-10-25-13(a)) calls for a forward spread.
  - Revenue to date stands, and the other 8,400.00 is spread over what's left.

One-time catch-up: 0.00

Promise      Part         Standalone value  Allocated
Valves       what's left          5,700.00   5,600.00
More valves  what's left          2,850.00   2,800.00

Schedule of "Birch supply"
Month    Books   Deliveries  Catch-up   Revenue    Before
2026-01  closed    3,000.00            3,000.00  3,000.00
2026-02  closed    3,000.00            3,000.00  3,000.00
2026-03  open      2,800.00            2,800.00  3,000.00
2026-04  open      2,800.00            2,800.00  3,000.00
2026-05  open      2,800.00            2,800.00      0.00
Recorded 6,000.00 + scheduled 8,400.00 = price 14,400.00
