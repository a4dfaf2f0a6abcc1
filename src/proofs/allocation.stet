// A lemma that carries a rule about each stake over to each promise.
part of allocation

proof fn moves_by_name(change: Int, stakes: [Stake], shares: [Share], promise: Str) {
  require shares.size == stakes.size
  require every at, stake in stakes {
    shares[at].promise == stake.promise
      and moves_with(change, stake.past.revenue.units, shares[at].amount.units)
  }

  claim moves_with(change, reopened_of(stakes, promise), shares_of(shares, promise))
  decreases stakes.size

  last = stakes.size - 1
  if last >= 0 {
    moves_by_name(change, stakes[..last], shares[..last], promise)
  }
}
