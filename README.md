# Revenue after contract changes

A Stet library that reworks a revenue schedule when a customer contract is modified, with a small
command that drives it. Your policy table chooses the treatment, and you get the new monthly
schedule, any one-time catch-up, and the reasons.

| Treatment | What happens |
|-|-|
| `separate_contract` | The added promises get their own schedule. The original is untouched. |
| `forward_spread` | Revenue to date stands. The rest of the price is shared over what's left, by standalone value. |
| `catch_up` | Part-done work is remeasured from its start, or from its last forward spread, and the difference is booked at once. Other unfinished promises are spread forward. |

So a forward spread of part-done work stands, and that promise's part reads "since its spread". With
`--json`, its `is_remeasured` is true. But if the price is below the revenue that would then stand,
all part-done work is remeasured from its start. If it's below even the other promises' revenue, or no
work is part done, every promise is.

When a catch-up leaves nothing to deliver, only the difference between the modified price and the
revenue to date is booked. It's shared in proportion to each promise's revenue to date, or by
standalone value if the contract has no revenue to date.

If only progress has changed, enter an update instead. That moves revenue between months, and never
between promises.

## The command
    stet build src/revenue/main.stet -o tmp/revenue
    tmp/revenue examples/policy.json examples/catch-up.json

```text
Modification "Redesign" is an immediate catch-up, from 2026-03.
  - It revises existing promises: "Build".
  - The price changes by 30,000.00, which is more than 5% above the change of 20,000.00 in standalone value.
  - Some of what's left is distinct, and some continues part-done work: "Build".
  - Policy row 4 (ASC 606-10-25-13(c)) calls for an immediate catch-up.
  - Part-done work is remeasured from its start. Other revenue to date stands.

One-time catch-up: 4,800.00

Promise  Part         Standalone value   Allocated
Build    all of it          120,000.00  117,600.00
Support  what's left         30,000.00   29,400.00

Schedule of "Acme portal"
Month    Books   Deliveries  Catch-up    Revenue     Before
2026-01  closed   27,000.00            27,000.00  27,000.00
2026-02  closed   36,000.00            36,000.00  36,000.00
2026-03  open     39,200.00  4,800.00  44,000.00  45,000.00
2026-04  open     39,200.00            39,200.00   9,000.00
2026-05  open      9,800.00             9,800.00   9,000.00
Recorded 63,000.00 + scheduled 93,000.00 = price 156,000.00
```

examples/two-orders.json shows the other two treatments. `--json` prints a line for each promise and
month. The exit code is 1 if a contract or a change is refused, 2 for a wrong command line or
a file that can't be read as described below, and 3 if the report can't be written. If a pipe's
reader stops early, as `head` does, it's the usual 141.

### The case file
It has a `contract` (`name`, `price`, `promises`) and its `changes`, oldest first. Each promise has:

| Field | Meaning |
|-|-|
| `name` | Unique within the contract. |
| `kind` | `distinct_units` if each unit stands alone, like a product or a month of service. `single_obligation` if the units measure progress toward one thing, like a building. |
| `standalone_price` | The usual price of all its units together. |
| `deliveries` | Actual and planned progress, in whole `units` (items, hours, costs) for a `month`, or for each month from there `through` another. |

Each change has `closed_through`, the last month that was closed when it was booked, and either a
`modification` or an `update`. To change a separate contract, give its name in `amends`.

Once a modification is booked, give its treatment in `booked_as`: `separate_contract`,
`forward_spread` or `catch_up`. That's used whatever the policy says, so a new policy applies only to
those without it. If the policy wouldn't choose it, the reasons say so. If it's impossible, by the
rules under the policy table, the change is refused.

The command warns, on standard error, of each modification that has no `booked_as` and takes effect
in a month that a later modification or update closes. The warning gives the value to add, which is
the treatment under the policy that you ran, so add those before you change the policy. It affects
neither the report nor the exit code.

A modification has:

| Field | Meaning |
|-|-|
| `name` | It also names a separate contract. |
| `month` | It takes effect as this month begins, or in the first open month if this one is closed. |
| `price_change` | It may be negative. |
| `add` | New promises that are distinct. Put further distinct units here too. |
| `revise` | For an existing `promise`, the `deliveries` that replace all that's left, and the `standalone_price` of the whole as revised. No deliveries cancels the rest. No price keeps the price per unit, so if only your estimate changed, give one or enter an update. |
| `standalone_prices` | Today's usual prices of existing promises, by name, before any revision. They're ignored if it becomes a separate contract. Its last reason then names them, so give them again in the next modification. |

It can be too late to cancel. A revision with no deliveries and no `standalone_price` is refused if
its promise has units, as corrected, from the modification's own `month` on, and they're all in closed
months. Those count as delivered, so there's nothing left to cancel. There are two ways out:

- Give the revision a `standalone_price`, which is that of the work that was really done.
- First enter an update that gives those months actuals of 0, and moves their units to an open month.
  The cancellation then takes them away. Only a single obligation can have actuals.

An update has a `name` and a `month`, as a modification does, and `progress`, which may be empty. For
each `promise` there, the `deliveries` replace all that's left of it. It can't have `booked_as`.

```json
{"closed_through": "2026-03", "update": {"name": "Overrun", "month": "2026-04", "progress": [
  {"promise": "Build", "deliveries": [{"month": "2026-04", "through": "2026-09", "units": 200}]}]}}
```

- It changes no price, standalone price or kind, and never consults the policy.
- A listed promise keeps its latest share, and earns it afresh over the units that it covers, done
  and now planned. The difference in revenue to date is a catch-up. A share of "what's left" covers
  only the units from its modification on, and one "since its spread" those from that spread on, so
  the revenue before that stands.
- A single obligation's units may rise or fall, even if it was finished. No deliveries finishes it,
  and the rest of its share is a catch-up.
- Distinct units may only move between months. Changing how many are left needs a modification. So
  does leaving a promise with no units at all, or giving units to one that has none.
- No later change to that contract may take effect before it.
- It's reported without shares. With `--json` it's among the `modifications`, with the treatment
  `progress_update`.

If a timesheet comes in late, give that promise `actuals` too: the `units` that it really had in each
`month` before the update's, in any order. They may be 0, and other months keep their units.

```json
{"closed_through": "2026-03", "update": {"name": "Hours", "month": "2026-05", "progress": [
  {"promise": "Build", "actuals": [{"month": "2026-04", "units": 120}],
   "deliveries": [{"month": "2026-05", "through": "2026-06", "units": 240}]}]}}
```

- An actual with other units than its month has corrects that month, and gets a reason.
- The update then takes effect as one dated in its earliest corrected month would, including for
  order. Its `deliveries` cover the same months as they would without actuals.
- A closed month can be corrected, but its lines stay as they were recorded. The difference is a
  catch-up in the first open month, which that promise's last reason gives. Later changes count the
  corrected units.
- Actuals are refused for distinct units, and for a month that's listed twice or isn't before the
  update's. They can't correct a month before a modification last gave the contract a forward
  spread or a catch-up, or before it began as a separate contract.

The command saves nothing, and works out recorded revenue from the case file. So record news by
adding a change. Editing the terms or an earlier change gives a different history, and so can editing
the policy, unless every modification has `booked_as`.

A replay keeps every version of every schedule, so its memory grows as changes times lines: about
0.4 GB for 250 catch-ups on 50 promises over five years, and 4.5 GB for 1,000. `Contract.modify`
and `Contract.update` keep no earlier versions.

### Limits
- Actuals may correct a closed month. Its lines keep their recorded units and revenue, so only the
  reasons and the catch-up show the correction.
- Overlapping deliveries add up. With 200 a month through June and also 120 in May, May has 320. For
  an exception, list the months on either side of it separately.
- A later change's deliveries replace all that's left, actuals included. If it's dated in an open
  month that already has an actual, list that month's real units again.
- No change may take effect before the last one. So if a modification is signed but not yet in effect,
  put an update for an earlier month ahead of it in the case file.
- A late cancellation is accepted if its revision has any `standalone_price`. If that's the price that
  the promise already has, the promise stays as it was, every promise shares the change in price, and
  the reason is "It changes only the price." A price in `standalone_prices` doesn't avoid the refusal.
- An update can't finish a promise early once all its months are closed. It takes effect in the first
  open month, where nothing is left, so it has no catch-up and says "Progress is as planned." Give
  actuals for those months instead.
- Nothing catches these, so check them yourself:
  - A change that's entered twice. A change in price then counts twice.
  - A mistyped year. It's taken as written.
  - A `closed_through` that goes backward. The latest month that any change has closed stays closed.
  - A missing `booked_as` on the latest change. The warning needs a later change that closes its month.

### The policy table
examples/policy.json follows ASC 606, with a band of 5%. `max_discount_percent` and
`max_premium_percent` say how far the change in price may be from the change in standalone value,
and still be `at_standalone`. Each of the `rows` has a `treatment`, an optional `note` for the
reasons, and any of these conditions:

| Condition | Values |
|-|-|
| `scope` | `unchanged`, `distinct_added` (and nothing revised), `promises_revised` |
| `pricing` | `below_standalone`, `at_standalone`, `above_standalone` |
| `remaining` | `nothing`, `distinct`, `part_done`, `mixed` |

The first row that matches decides, unless its treatment is impossible. A separate contract needs
`distinct_added` and a price that isn't negative. A forward spread needs something left to deliver,
and a price that covers the revenue to date. If no row decides and the change has no `booked_as`, it's
refused.

## The library
In your own project, run `stet add DIR acme/revenue`, where DIR is this folder and `acme` is any
scope that you like, and then write `import acme/revenue`. revenue.stet lists its types.

Start with `Contract.new(terms)`, `close_through(month)`, and `modify(modification, policy)`, whose
outcome holds a contract that can be modified again. They use no files or clock, and fail with a
`Problem`. `modify` takes `booked_as` as an optional third argument, and the outcome's `policy_row`
is none if that overrules the policy. A share that's "since its spread" has `is_since_spread`.
`update(update)` records progress, and returns the contract afterward, the month, the catch-up and
the reasons. A `Timetable` in it may have `actuals`, and a schedule's `late_units` has what those
have added to its closed months, or taken from them.

`History.replay(policy)` does a whole case file. Each step's `effect` is what `modify` or `update`
returned. `step.month()`, `contract()`, `catch_up()` and `reasons()` read either, and `outcome()` is
none for an update. examples/demo.stet is a whole program:

    stet run examples/demo.stet

## What's proved, and what's tested
A contract's last change is its latest forward spread, catch-up or update, or else its start.

Proved, for every modification that `modify` accepts:
- Revenue recorded plus revenue scheduled equals the modified price, to the cent.
- What was recorded in closed months is unchanged, and nothing is scheduled in them.
- A separate contract leaves the original exactly as it was. A modification that revises a promise
  never becomes one.
- It changes the price or the promises. Listing a promise just as it stands doesn't revise it.
- None of its revisions is one that's too late to cancel.
- It takes effect in its own month or else the first open one, and never before the contract's last
  change. Every earlier month stays as it was, even if it's open.
- Each month delivers just the units that are now agreed. A promise that isn't revised keeps its
  deliveries.
- Each promise's kind and new standalone price are remembered for the next modification, except that
  a separate contract ignores `standalone_prices`.
- The reported catch-up is the sum of the catch-up lines that the schedule gained, which are all in
  the month when it takes effect. The other treatments have none, and no delivery earns negative
  revenue.
- The policy is given the right facts: the scope, the changes in price and in standalone value, what
  remains and what's unearned. src/facts.stet defines them.
- The treatment is the one that it was booked as, or else comes from the first policy row that
  applies to those facts. It's never an impossible one, and the price band is exact.
- If it's booked, any two policies that accept it give the same contracts, catch-up and shares.
- With nothing left to deliver, no promise's revenue moves in the opposite direction to the catch-up,
  or falls below zero, and a catch-up of 0.00 moves none.
- A forward spread leaves the units done and the revenue to date out of each unfinished promise's
  share. If a part-done promise's share leaves out any units, a catch-up leaves out just the same units
  and revenue, while the price covers all that would stand.

Proved, for every update that `update` accepts:
- Each promise's total revenue, recorded plus scheduled, is unchanged. So are the price, and each
  promise's kind and standalone price.
- An unlisted promise has the same lines as before. Their order is only tested.
- A promise with as many units left as before has no catch-up, unless one of its closed months is
  corrected. Units left are counted from the month when the update takes effect, so they include any
  corrected open months.
- It takes effect in the earliest month that it corrects, or else in its own, and waits for the first
  open month if that's closed. That's never before the contract's last change. Every earlier month's
  lines stay as they were, closed or open.
- From the update's own month on, or the first open one, a listed promise delivers just what's
  listed. An earlier month counts the units in its actual, if it has one, and otherwise keeps its
  units. A closed month's line still shows the units that were recorded.
- The number of distinct units left is unchanged, and so is whether a promise has any units at all.
- Only a single obligation has actuals, and each is for a different month before the update's own.
  None corrects a month before a modification last gave the contract a forward spread or a catch-up,
  or before it began as a separate contract.
- The reported catch-up is the sum of the catch-up lines that the schedule gained, which are all in
  the month when it takes effect. No delivery earns negative revenue.

Proved, for every case file that `History.replay` accepts:
- Each change is made by `modify` or `update`, to the latest version of the contract that it amends,
  with just the months closed that the changes so far have closed. One with `booked_as` gets that
  treatment.
- After every change, each contract's revenue adds up to its own price, as modified.
- Once a change has closed a month, no later change alters that month's lines in any contract, or
  gives it any in a new one. That's within one replay: editing the case file or the policy can still
  give a closed month other figures.
- A separate contract leaves all the earlier ones as they were, apart from closing their months.

Also proved:
- A new contract has the price, the promises and the deliveries in its terms.
- `close_through` closes just the months up to the one given, reopens none, and changes no month's
  revenue or corrected units.
- A modification that gives only a change in price is never refused, if it's in order, a month is
  open, the price stays within its limits, and it's either booked as a catch-up, or isn't booked and
  the policy has a catch-up row with no conditions.
- An update that lists no promise is never refused, if it's in order and a month is open.

How the price is divided among promises and months is only partly proved. This arithmetic is proved:
- When an amount is shared by standalone values, each share is within a cent of its exact proportion.
- When only the difference is booked, each promise's part is within a cent of its proportion by
  revenue to date.
- A promise's new lines add up to its share, less any past revenue that's remeasured. Each delivery
  earns its units' part of the share, to within a cent.
- From a contract's last change on, what a promise has earned of its latest share is in proportion to
  the units done, as corrected, and is rounded half up.

Apart from what a forward spread leaves out, what goes into that arithmetic is only tested: which way
of sharing applies, which promises are remeasured, the amount, the standalone values, and the past
units and revenue that a share covers. So is carrying each amount into the schedule and the reported
shares.

The proofs are about calls that return, so they don't rule out a panic. Checked on every call: that
each line belongs to a promise, that the deliveries to be scheduled are in order and none precedes a
modification, that there's a promise to share the amount among, that neither the amount, an updated
promise's share nor the units done that a share covers are negative, that no revenue to date is
negative when a difference is shared by it, and that no sum overflows.

Only tested:
- That other valid input is accepted, and which problem a refusal names.
- That a whole case file of booked modifications and updates has the same schedules, or the same
  refusal, under any policy, on generated case files and policies.
- That actuals that correct nothing give the same result as leaving them out.
- The exact monthly amounts, catch-ups and reported shares, including where spare cents go, against
  worked examples and a plain model on generated histories of modifications and updates.
- That each promise's catch-up in an update, unless it's 0.00, is in exactly one reason, on those
  histories.
- Adding up a schedule's lines for each month, in `by_month`.
- The wording of the reasons and the refusals, and which promises the reasons name.
- The command: reading its files, its exit codes, its warnings and its two reports, which are
  compared with the replay of generated case files.
