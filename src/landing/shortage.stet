// Proves that a flight is only left without a slot if there's no way to land them all.
part of plan

// Whether all the flights could land by giving `way[i]` to `flights[i]`, fairly or not.
spec fn lands_everyone(capacity: Capacity, flights: [Flight], way: [Slot]) -> Bool {
  way.size == flights.size
    and way.all_distinct(slot => slot)
    and every at, flight in flights { capacity.offers(way[at]) and flight.can_reach(way[at].time) }
}

// If a plan with no gap left to fill still strands a flight, no way of handing out the slots lands
// all of `flying`, its flights that aren't canceled.
proof fn stranded_only_if_too_few(plan: Plan, flying: [Flight]) {
  require plan.has_no_usable_gap()
  require is_permutation(plan.flying(), flying)
  claim every way: List<Slot> {
    plan.is_complete() or not lands_everyone(plan.capacity, flying, way)
  }

  if plan.bookings[plan.slots.size..].first_where(booking => not booking.is_canceled)
      is some(stranded) {
    trace_rush(plan, flying, plan.slots.size, stranded.flight.ready())
  }
}

// Walks back through the last rush: the slots from `first` on, which are too few for their flights,
// none of which can land before `since`. If one could reach the slot before, that's in use too.
proof fn trace_rush(plan: Plan, flying: [Flight], first: Int, since: Int) {
  require plan.has_no_usable_gap(), 0 <= first <= plan.slots.size
  require is_permutation(plan.flying(), flying)
  require every slot: Slot {
    if plan.capacity.offers(slot) and slot.time >= since { plan.slots.has(slot) }
  }

  require any at in first..plan.bookings.size {
    not plan.bookings[at].is_canceled and plan.bookings[at].flight.ready() == since
  }

  require count_ready_from(plan.bookings[first..], since) > plan.slots.size - first
  claim every way: List<Slot> { not lands_everyone(plan.capacity, flying, way) }

  if first > 0 and plan.slots[first - 1].time >= since {
    sooner = min(since, plan.bookings[first - 1].flight.ready())
    prove not plan.bookings[first - 1].is_canceled
    prove count_ready_from(plan.bookings[first..], sooner)
      >= count_ready_from(plan.bookings[first..], since)
    trace_rush(plan, flying, first - 1, sooner)
  } else {
    prove flying.count(flight => flight.ready() >= since)
      == plan.flying().count(flight => flight.ready() >= since)
    prove plan.flying().count(flight => flight.ready() >= since)
      == count_ready_from(plan.bookings, since)
    too_few_slots(plan.capacity, flying, since, plan.slots[first..])
  }
}

spec fn count_ready_from(bookings: [Booking], since: Int) -> Int {
  bookings.count(booking => not booking.is_canceled and booking.flight.ready() >= since)
}

// If the flights that can't land before `since` outnumber all the slots from then on, no way of
// handing out the slots lands them all.
proof fn too_few_slots(capacity: Capacity, flights: [Flight], since: Int, rush: [Slot]) {
  require every slot: Slot {
    if capacity.offers(slot) and slot.time >= since { rush.has(slot) }
  }

  require flights.count(flight => flight.ready() >= since) > rush.size
  claim every way: List<Slot> { not lands_everyone(capacity, flights, way) }

  prove every way: List<Slot> { not lands_everyone(capacity, flights, way) } by {
    if lands_everyone(capacity, flights, way) {
      // Each of those flights would need a slot of its own from `since` on.
      prove flights.count(flight => flight.ready() >= since)
        <= way.count(slot => slot.time >= since)
      pigeonhole(way.filter(slot => slot.time >= since), slot => slot, rush)
    }
  }
}
