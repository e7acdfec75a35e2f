// Proves that a flight is only left without a slot if there's no way to land them all.
part of plan

// Whether all the flights could land by giving `way[i]` to `flights[i]`, fairly or not.
spec fn lands_everyone(capacity: Capacity, flights: [Flight], way: [Slot]) -> Bool {
  way.size == flights.size
    and way.all_distinct(slot => slot)
    and every at, flight in flights { capacity.offers(way[at]) and flight.can_reach(way[at].time) }
}

// If a draft with no gap left to fill still strands a flight, no way of handing out the slots lands
// all of `flying`, its flights that aren't canceled.
proof fn stranded_only_if_too_few(draft: Draft, flying: [Flight]) {
  require has_no_usable_gap(draft.now, draft.slots, draft.bookings)
  require is_permutation(draft.flying(), flying)
  claim every way: List<Slot> {
    is_complete(draft.slots, draft.bookings) or not lands_everyone(draft.capacity, flying, way)
  }

  if draft.bookings[draft.slots.size..].first_where(booking => not booking.is_canceled)
      is some(stranded) {
    trace_rush(draft, flying, draft.slots.size, stranded.flight.ready())
  }
}

// Walks back through the last rush: the slots from `first` on, which are too few for their flights,
// none of which can land before `since`. If one could reach the slot before, that's in use too.
proof fn trace_rush(draft: Draft, flying: [Flight], first: Int, since: Int) {
  require has_no_usable_gap(draft.now, draft.slots, draft.bookings), 0 <= first <= draft.slots.size
  require is_permutation(draft.flying(), flying)
  require every slot: Slot {
    if draft.capacity.offers(slot) and slot.time >= since { draft.slots.has(slot) }
  }

  require any at in first..draft.bookings.size {
    not draft.bookings[at].is_canceled and draft.bookings[at].flight.ready() == since
  }

  require count_ready_from(draft.bookings[first..], since) > draft.slots.size - first
  claim every way: List<Slot> { not lands_everyone(draft.capacity, flying, way) }

  if first > 0 and draft.slots[first - 1].time >= since {
    sooner = min(since, draft.bookings[first - 1].flight.ready())
    prove not draft.bookings[first - 1].is_canceled
    prove count_ready_from(draft.bookings[first..], sooner)
      >= count_ready_from(draft.bookings[first..], since)
    trace_rush(draft, flying, first - 1, sooner)
  } else {
    prove flying.count(flight => flight.ready() >= since)
      == draft.flying().count(flight => flight.ready() >= since)
    prove draft.flying().count(flight => flight.ready() >= since)
      == count_ready_from(draft.bookings, since)
    too_few_slots(draft.capacity, flying, since, draft.slots[first..])
  }
}

spec fn count_ready_from(bookings: [Booking], since: Int) -> Int {
  bookings.count(booking => not booking.is_canceled and booking.flight.ready() >= since)
}

// If the flights that can't land before `since` outnumber all the slots from then on, no way of
// handing out the slots lands them all.
proof fn too_few_slots(capacity: Capacity, flights: [Flight], since: Int, rush: [Slot]) {
  require every slot: Slot {
    if capacity.offers(slot) and slot.time >= since { rush.has(slot) }
  }

  require flights.count(flight => flight.ready() >= since) > rush.size
  claim every way: List<Slot> { not lands_everyone(capacity, flights, way) }

  prove every way: List<Slot> { not lands_everyone(capacity, flights, way) } by {
    if lands_everyone(capacity, flights, way) {
      // Each of those flights would need a slot of its own from `since` on.
      prove flights.count(flight => flight.ready() >= since)
        <= way.count(slot => slot.time >= since)
      pigeonhole(way.filter(slot => slot.time >= since), slot => slot, rush)
    }
  }
}
