// Generates valid case files, in which several contracts are modified and updated in turn.
import ./helpers { change, correcting, from, month, project, series, update_of, usual_policy }
import ./history { Change, History }
import ./money { Money }
import ./terms { Name, Revision, Terms }

pub type Cents = Int where 1 <= it <= 1_000_000
pub type Few = Int where 0 <= it <= 3

pub type Event =
  | rise(Cents)
  | cut(Cents)    // It's never more than the price.
  | order(Cents)  // At its standalone price, which the usual policy makes a separate contract.
  | gift(Cents)   // A promise of this value, for nothing.
  | replan(Few)   // The project gets this many more units.
  // An update gives the project this many units, and then one more. It may also say how many last
  // month really had.
  | progress(Few, Few?)

pub data Entry { wait: Few, still_open: Few, contract: Few, event: Event }
pub type Entries = List<Entry> where it.size <= 12

// `prices` has what each contract is worth in the end, the original first.
pub data Case { history: History, prices: Map<Text, Money> }

pub fn case_file(entries: [Entry]) -> Case {
  promises = [project("work", 700, from(1, [1, 2, 4])), series("care", 500, from(2, [1; 7]))]
  contract = Terms { name: "original", price: 1000, promises }
  var prices = Map<Text, Money>(), changes = List<Change>(), now = 1
  var canceled = Set<Text>()
  prices[contract.name] = contract.price
  for at, entry in entries {
    now += entry.wait
    amended = prices.keys()[entry.contract % prices.size]
    price = prices.get(amended) else panic("it's one of the keys")
    work = amended.replace("original", "work").replace("change", "work")
    closed_through = month(now - 1 - entry.still_open)
    amends: Name? = if amended == contract.name { none } else { amended }
    var modification = change(now, 0), owner = amended
    modification.name = "change {at}"
    match entry.event {
      :rise(cents) => modification.price_change = Money.units(cents)
      :cut(_) if price == 0 => continue
      :cut(cents) => modification.price_change = -min(price, Money.units(cents))
      :order(cents) => {
        owner = modification.name
        modification.price_change = Money.units(cents)
        modification.add.push(project("work {at}", Money.units(cents), from(now, [1, 2])))
      }
      :gift(cents) => modification.add.push(series("gift {at}", Money.units(cents), from(now, [3])))
      :replan(units) => {
        // One that changed nothing would be refused. So the project gets a value that it has never
        // had, and there's a fee for canceling, in case it's already canceled.
        if units == 0 { modification.price_change = 0.01 }
        if units == 0 { canceled.add(work) } else { _ = canceled.swap_remove(work) }
        modification.revise.push(Revision {
          promise: work,
          deliveries: from(now, [units]),
          standalone_price: Money.units(1_000_001 + at),
        })
      }
      :progress(units, worked) => {
        // A canceled project may have no units at all, and then an update can't give it any.
        var update = update_of(work, now, if canceled.has(work) { [0, 0] } else { [units, 1] })

        // Without a wait, last month is before the previous change.
        if worked is some(actual) and entry.wait > 0 and not canceled.has(work) {
          update = correcting(update, [(now - 1, actual)])
        }

        changes.push(Change { closed_through, amends, update })
        continue
      }
    }

    prices.get_or_insert(owner, 0) += modification.price_change
    changes.push(Change { closed_through, amends, modification })
  }

  Case { history: History { contract, changes }, prices }
}

// The case file with every modification booked as the usual policy treats it.
pub fn booked_case_file(entries: [Entry]) -> History {
  var history = case_file(entries).history
  steps = history.replay(usual_policy()).steps
  for at, step in steps { history.changes[at].booked_as = step.outcome()?.treatment }
  history
}
