# Notes

## Open questions
SPEC.md is a brief, so these were decided after ASC 606-10-25-10 to 25-13 (IFRS 15.18 to 15.21).

- **What does the policy table hold?** It's taken to be a band around the standalone price, and
  rows that map the facts of a modification to a treatment.
- **What if both distinct and part-done work remain?** SPEC.md has three treatments, and the
  standard blends two of them here. A catch-up does that: it remeasures the part-done promises and
  spreads the others forward.
- **What if the price falls below the revenue that would stand?** A forward spread would schedule
  negative revenue, so it's passed over, and a catch-up remeasures every promise from its start.
  A company might prefer to reverse only the excess, and deliver the rest for nothing.
- **What is "the modified contract price" after a separate contract?** The two prices together.
  Each schedule also adds up to its own price.
- **Where does recorded revenue come from?** It's worked out from the terms and the deliveries,
  since SPEC.md doesn't list it as an input. It isn't compared with a ledger.

## Rules that must always hold
1. Revenue already recorded plus revenue still scheduled equals the modified price, to the cent.
2. A closed month never changes.
3. A separate contract leaves the original schedule exactly as it was.
4. No delivery earns negative revenue. Only a catch-up can take revenue back.
5. The treatment is the one that our policy table gives, and the reasons say why.
6. Each promise gets its share of the price by standalone value, and earns it as it's delivered.
