// Lemmas that carry the rules of one modification across a chain of them.
part of history

// The books hold the latest version of each contract under its name, and nothing else.
spec fn are_latest(contracts: Map<Text, Contract>, original: Contract, steps: [Step]) -> Bool {
  every name: Text {
    match latest(original, steps, name) {
      some(shown) =>
        contracts.get(name) is some(contract) and is_same_but_for_closing(contract, shown)
      none => not contracts.has(name)
    }
  }
}

proof fn one_more_step(
  history: History,
  policy: Policy,
  original: Contract,
  earlier: [Step],
  step: Step,
) {
  require history.are_steps(policy, original, earlier)
  require history.is_next_step(policy, original, earlier, step)
  claim history.are_steps(policy, original, earlier + [step])

  prove every at in 0..=earlier.size { identical((earlier + [step])[..at], earlier[..at]) }
}
