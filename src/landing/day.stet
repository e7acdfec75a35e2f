// Plans a whole day, from all that the planners know of it.
part of plan

// Rations the slots, makes the swaps in order, cancels, and fills the gaps.
pub fn Plan.for_day(
  capacity: Capacity,
  flights: [Flight],
  swaps: [(Text, Text)],
  cancellations: [Text],
) -> (Plan, List<Move>) fails Refusal {
  spec flying = flights.filter(flight => not cancellations.has(flight.id))

  // The capacity only runs out if there's no way at all to land the flights that aren't canceled.
  claim every way: List<Slot> {
    if lands_everyone(capacity, flying, way) { never fails :no_slot(_) }
  }

  var plan = Plan.ration(capacity, flights)
  for (first, second) in swaps { plan.swap(first, second) }
  for id in cancellations { plan.cancel(id) }
  moves = plan.fill_gaps()
  (plan, moves)
}
