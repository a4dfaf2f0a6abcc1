# Revenue after contract changes

A finance team records a contract's price as revenue gradually, as each promise in the contract is
delivered. When the customer changes the contract, that schedule has to be worked out again. This
Stet library does that, and comes with a small command. You give it the contract, its changes and
your company's policy table. It gives you the new monthly schedule, any one-time catch-up, and the
reasons for the treatment that it chose.

## An example
Acme pays 126,000.00 for a build and four months of support. After February is closed, a redesign
adds work to the build, and raises the price by 30,000.00. This case file, examples/catch-up.json,
says so:

```json
{
  "contract": {
    "name": "Acme portal",
    "price": 126000.00,
    "promises": [
      {
        "name": "Build",
        "kind": "single_obligation",
        "standalone_price": 100000.00,
        "deliveries": [
          { "month": "2026-01", "through": "2026-02", "units": 300 },
          { "month": "2026-03", "units": 400 }
        ]
      },
      {
        "name": "Support",
        "kind": "distinct_units",
        "standalone_price": 40000.00,
        "deliveries": [{ "month": "2026-02", "through": "2026-05", "units": 1 }]
      }
    ]
  },
  "changes": [
    {
      "closed_through": "2026-02",
      "modification": {
        "name": "Redesign",
        "month": "2026-03",
        "price_change": 30000.00,
        "revise": [
          {
            "promise": "Build",
            "deliveries": [{ "month": "2026-03", "through": "2026-04", "units": 300 }]
          }
        ]
      }
    }
  ]
}
```

The policy, examples/policy.json, follows ASC 606:

```json
{
  "max_discount_percent": 5,
  "max_premium_percent": 5,
  "rows": [
    {
      "scope": "distinct_added",
      "pricing": "at_standalone",
      "treatment": "separate_contract",
      "note": "ASC 606-10-25-12"
    },
    { "remaining": "distinct", "treatment": "forward_spread", "note": "ASC 606-10-25-13(a)" },
    { "remaining": "part_done", "treatment": "catch_up", "note": "ASC 606-10-25-13(b)" },
    { "remaining": "mixed", "treatment": "catch_up", "note": "ASC 606-10-25-13(c)" },
    { "treatment": "catch_up", "note": "a change that concerns past deliveries is booked at once" }
  ]
}
```

In this folder, build the command and give it the two files:

    stet build src/revenue/main.stet -o tmp/revenue
    tmp/revenue examples/policy.json examples/catch-up.json

It prints this report:

```text
Modification "Redesign" is an immediate catch-up, from 2026-03.
  - It revises existing promises: "Build".
  - The price changes by 30,000.00, which is more than 5% above the change of 20,000.00 in standalone value.
  - Some of what's left is distinct, and some continues part-done work: "Build".
  - Policy row 4 (ASC 606-10-25-13(c)) calls for an immediate catch-up.
  - Part-done work is remeasured from its start. Other revenue to date stands.

One-time catch-up: 4,800.00

Promise  Part         Standalone value   Allocated
Build    all of it          120,000.00  117,600.00
Support  what's left         30,000.00   29,400.00

Schedule of "Acme portal"
Month    Books   Deliveries  Catch-up    Revenue     Before
2026-01  closed   27,000.00            27,000.00  27,000.00
2026-02  closed   36,000.00            36,000.00  36,000.00
2026-03  open     39,200.00  4,800.00  44,000.00  45,000.00
2026-04  open     39,200.00            39,200.00   9,000.00
2026-05  open      9,800.00             9,800.00   9,000.00
Recorded 63,000.00 + scheduled 93,000.00 = price 156,000.00
```

examples/two-orders.json shows the other two treatments. With `--json`, the command prints JSON that
has a line for each promise and month.

The exit code is 1 if a contract or a change is refused, 2 for a wrong command line or a file that
can't be read, and 3 if the report can't be written. If a pipe's reader stops early, as `head` does,
it's the usual 141.

The command saves nothing, and works out recorded revenue from the case file. So record news by
adding a change. Editing the terms or an earlier change gives a different history, and so can editing
the policy, unless every modification has `booked_as`.

## The three treatments
| Treatment | What happens |
|-|-|
| `separate_contract` | The added promises get their own schedule. The original is untouched. |
| `forward_spread` | Revenue to date stands. The rest of the price is shared over what's left, by standalone value. |
| `catch_up` | Part-done work is remeasured, and the difference is booked at once. Other unfinished promises are spread forward. |

The report says whether each promise's new share covers "what's left", "all of it", or the work
"since its spread". In JSON, `is_remeasured` is true for the last two. A catch-up reaches back as
follows:

- Work that was part done at a forward spread is remeasured only since that spread. Other part-done
  work is remeasured from its start.
- If the price is below the revenue that would then stand, all part-done work is remeasured from its
  start, which undoes those spreads.
- If the price is below even the other promises' revenue, or no work is part done, every promise is
  remeasured from its start.
- If nothing is left to deliver, only the difference between the modified price and the revenue to
  date is booked. It's shared in proportion to each promise's revenue to date, or by standalone value
  if the contract has no revenue to date.

If only progress has changed, enter an update instead of a modification. An update moves revenue
between months, and never between promises.

## The case file
A case file has a `contract`, with its `name`, `price` and `promises`, and then its `changes`, oldest
first. Each promise has these fields:

| Field | Meaning |
|-|-|
| `name` | It has to be unique within the contract. |
| `kind` | It's `distinct_units` if each unit stands alone, like a product or a month of service. It's `single_obligation` if the units measure progress toward one thing, like a building. |
| `standalone_price` | This is the usual price of all its units together. |
| `deliveries` | These give actual and planned progress, in whole `units` (items, hours, costs) for a `month`, or for each month from there `through` another. |

Each change has either a `modification` or an `update`, and these fields:

| Field | Meaning |
|-|-|
| `closed_through` | This is the last month that was closed when the change was booked. |
| `amends` | To change a separate contract, give its name here. Otherwise leave it out. |
| `booked_as` | Once a modification is booked, give its treatment here. An update can't have one. |

A booked treatment is used whatever the policy says, so a new policy applies only to modifications
without one. If the policy wouldn't choose it, the reasons say so. If it's impossible, by the rules
under the policy table, the change is refused.

The command warns, on standard error, of each modification that has no `booked_as` and takes effect
in a month that a later change closes. The warning gives the value to add, which is the treatment
under the policy that you ran, so add those before you change the policy. It affects neither the
report nor the exit code.

### Modifications
| Field | Meaning |
|-|-|
| `name` | It names the modification, and any separate contract that comes of it. |
| `month` | It takes effect as this month begins, or in the first open month if this one is closed. |
| `price_change` | It may be negative. |
| `add` | These are new promises that are distinct. Put further distinct units here too. |
| `revise` | Each revision names an existing `promise`, and gives the `deliveries` that replace all that's left, and the `standalone_price` of the whole as revised. With no deliveries, it cancels the rest. With no price, it keeps the price per unit, so if only your estimate changed, give a price or enter an update. |
| `standalone_prices` | These are today's usual prices of existing promises, by name, before any revision. They're ignored if it becomes a separate contract. Its last reason then names them, so give them again in the next modification. |

It can be too late to cancel. A revision with no deliveries and no `standalone_price` is refused if
its promise has units, as corrected, from the modification's own `month` on, and they're all in closed
months. Those count as delivered, so there's nothing left to cancel. There are two ways out:

- Give the revision a `standalone_price`, which is that of the work that was really done.
- First enter an update that gives those months actuals of 0, and moves their units to an open month.
  The cancellation then takes them away. Only a single obligation can have actuals.

### Updates
An update has a `name` and a `month`, as a modification does, and `progress`, which may be empty. For
each `promise` there, the `deliveries` replace all that's left of it.

```json
{"closed_through": "2026-03", "update": {"name": "Overrun", "month": "2026-04", "progress": [
  {"promise": "Build", "deliveries": [{"month": "2026-04", "through": "2026-09", "units": 200}]}]}}
```

- An update changes no price, standalone price or kind, and never consults the policy.
- A listed promise keeps its latest share, and earns it afresh over the units that it covers, done
  and now planned. The difference in revenue to date is a catch-up. A share of "what's left" covers
  only the units from its modification on, and one "since its spread" those from that spread on, so
  the revenue before that stands.
- A single obligation's units may rise or fall, even if it was finished. An empty list of deliveries
  finishes it, and the rest of its share is a catch-up.
- Distinct units may only move between months. Changing how many are left needs a modification. So
  does leaving a promise with no units at all, or giving units to one that has none.
- An update is reported without shares. With `--json` it's among the `modifications`, with the
  treatment `progress_update`.

### Actuals
If a timesheet comes in late, give that promise `actuals` too. They're the `units` that it really had
in each `month` before the update's, in any order. They may be 0, and other months keep their units.

```json
{"closed_through": "2026-03", "update": {"name": "Hours", "month": "2026-05", "progress": [
  {"promise": "Build", "actuals": [{"month": "2026-04", "units": 120}],
   "deliveries": [{"month": "2026-05", "through": "2026-06", "units": 240}]}]}}
```

- An actual with other units than its month has corrects that month, and gets a reason.
- The update then takes effect as one dated in its earliest corrected month would, including for
  order. Its `deliveries` cover the same months as they would without actuals.
- A closed month can be corrected. The difference is a catch-up in the first open month, which that
  promise's last reason gives. Later changes count the corrected units.
- Actuals are refused for distinct units, and for a month that's listed twice or isn't before the
  update's. They can't correct a month before a modification last gave the contract a forward
  spread or a catch-up, or before it began as a separate contract.

## The policy table
`max_discount_percent` and `max_premium_percent` say how far the change in price may be from the
change in standalone value, and still be `at_standalone`. Each of the `rows` has a `treatment`, an
optional `note` for the reasons, and any of these conditions:

| Condition | Values |
|-|-|
| `scope` | `unchanged`, `distinct_added` (and nothing revised), `promises_revised` |
| `pricing` | `below_standalone`, `at_standalone`, `above_standalone` |
| `remaining` | `nothing`, `distinct`, `part_done`, `mixed` |

The first row that matches decides, unless its treatment is impossible. A separate contract needs
`distinct_added` and a price that isn't negative. A forward spread needs something left to deliver,
and a price that covers the revenue to date. If no row decides and the change has no `booked_as`, it's
refused.

## Limits
- Amounts are in one currency, in whole cents, up to 1,000,000,000,000,000.00. A price may be zero,
  but a standalone price may not.
- No change may take effect before the contract's last forward spread, catch-up or update, or before
  it began as a separate contract. So if a modification is signed but not yet in effect, put an update
  for an earlier month ahead of it in the case file.
- A corrected month that's closed keeps its recorded units and revenue, so only the reasons and the
  catch-up show the correction.
- Overlapping deliveries add up. With 200 a month through June and also 120 in May, May has 320. For
  an exception, list the months on either side of it separately.
- A later change's deliveries replace all that's left, actuals included. If it's dated in an open
  month that already has an actual, list that month's real units again.
- Any `standalone_price` in its revision lets a late cancellation through, but one in
  `standalone_prices` doesn't. If it's the price that the promise already has, nothing is canceled.
  The modification is then a plain change in price, and its reasons say "It changes only the price."
- An update can't finish a promise early once all its months are closed. It takes effect in the first
  open month, where nothing is left, so it has no catch-up and says "Progress is as planned." Give
  actuals for those months instead.
- A replay keeps every version of every schedule, so its memory grows as changes times lines. For 50
  promises over five years, it takes about 0.4 GB for 250 catch-ups, and 4.5 GB for 1,000.
  `Contract.modify` and `Contract.update` keep no earlier versions.

Nothing catches these mistakes, so check for them yourself:
- If a change is entered twice, its change in price counts twice.
- A mistyped year is taken as written.
- If `closed_through` goes backward, the latest month that any change has closed stays closed.
- A missing `booked_as` on the latest change gets no warning, since no later change closes its month.

## The library
In your own project, run `stet add DIR acme/revenue`, where DIR is this folder and `acme` is any
scope that you like, and then write `import acme/revenue`. revenue.stet lists its types, and
examples/demo.stet is a whole program:

    stet run examples/demo.stet

Start with `Contract.new(terms)`, `close_through(month)`, and `modify(modification, policy)`, whose
outcome holds a contract that can be modified again. They use no files or clock, and fail with a
`Problem`. `modify` takes `booked_as` as an optional third argument, and the outcome's `policy_row`
is none if that overrules the policy. A share that's "since its spread" has `is_since_spread`.

`update(update)` records progress, and returns the contract afterward, the month, the catch-up and
the reasons. A `Timetable` in it may have `actuals`, and a schedule's `late_units` has what those
have added to its closed months, or taken from them.

`History.replay(policy)` does a whole case file. Each step's `effect` is what `modify` or `update`
returned. `step.month()`, `contract()`, `catch_up()` and `reasons()` read either, and `outcome()` is
none for an update.

## What's proved, and what's only tested
These are proved for every change that the library accepts. `stet prove --list-claims` gives them
exactly, along with some finer ones.

- After every change, each contract's recorded and scheduled revenue add up to its price, to the cent.
- Within one replay, no change alters a closed month's lines.
- A separate contract leaves the original exactly as it was, and never comes of a revised promise.
- A modification gets the treatment that it was booked as, or else that of the first policy row that
  applies to its facts, and never an impossible one. If it's booked, any two policies that accept it
  give the same schedules.
- No change takes effect out of order, and the months before it takes effect keep their lines.
- Each month delivers just the units that were agreed, planned or corrected.
- The reported catch-up is what the schedule gained in catch-up lines, and no delivery earns negative
  revenue.
- A forward spread leaves past work out of each new share. If a part-done promise's share leaves out
  any units, a catch-up leaves out the same units and revenue, while the price covers all that would
  stand.
- With nothing left to deliver, no promise's revenue moves against the catch-up, or falls below zero.
- No cancellation is accepted that's too late, as described above.
- An update changes no promise's total revenue. A promise with as many units left as before, counted
  from when the update takes effect, has no catch-up unless one of its closed months is corrected.

The arithmetic of sharing is proved too. Each share is within a cent of its exact proportion, and is
earned in proportion to the units done. But what goes into that arithmetic is only tested, such as the
amount, the standalone values, and which promises are remeasured. So is carrying each share into the
schedule. The exact monthly amounts are tested against worked examples, and against a plain model on
generated histories.

These are also only tested:
- Valid input is accepted, and a refusal names the right problem.
- A whole case file of booked changes gives the same schedules under any policy.
- Actuals that correct nothing give the same result as leaving them out.
- The reasons and the refusals say the right things, and the monthly totals are right.
- The command reads its files, and gives its reports, warnings and exit codes, as described here.

The proofs are about calls that return, so they don't rule out a panic. A few things are instead
checked on every call, such as that no sum overflows, and that each line belongs to a promise.
