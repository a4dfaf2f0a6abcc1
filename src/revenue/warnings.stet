// Warns of the changes whose closed months a new policy could rewrite.
import /src/contract { Outcome }
import /src/history { History, Replay }
import /src/schedule { is_closed }

// There's one for each modification without `booked_as` whose month a later change closes.
pub fn warnings(history: History, replay: Replay) -> List<Text> {
  // A change takes effect in a month that's open, so only a later one can have closed it.
  closed_through = history.changes.map(change => change.closed_through).max()
  var found = List<Text>()
  for at, step in replay.steps {
    outcome = step.outcome() else continue
    if history.changes[at].booked_as is none and is_closed(outcome.month, closed_through) {
      found.push(warning(step.name, outcome))
    }
  }

  found
}

fn warning(name: Str, outcome: Outcome) -> Text {
  "modification \"{name}\" takes effect in {outcome.month}, which a later change closes. "
    + "Add \"booked_as\": \"{outcome.treatment.name}\" to its change, or a new policy could "
    + "rewrite that month."
}
