// Proves that a flight is only left without a slot if there's no way to land them all.
part of plan

// If a draft with no gap left to fill still strands a flight, no way of handing out the slots lands
// all of `flying`, its flights that haven't landed or been canceled.
proof fn stranded_only_if_too_few(draft: Draft, passed: Int, flying: [Flight]) {
  require has_no_usable_gap(draft.now, draft.slots, draft.bookings)
  require have_passed(draft.now, draft.slots, passed)
  require is_permutation(flying_with_notice(draft.bookings[passed..]), flying)
  claim every way: List<Slot> {
    is_complete(draft.slots, draft.bookings)
      or not lands_everyone(draft.capacity, draft.now, flying, way)
  }

  if draft.bookings[draft.slots.size..].first_where(booking => not booking.is_canceled)
      is some(stranded) {
    trace_rush(draft, passed, flying, draft.slots.size, soonest(stranded.with_notice(), draft.now))
  }
}

// The same, for a draft that has these bookings, with the first `passed` of them in their places.
proof fn only_the_rest_are_stranded(draft: Draft, bookings: [Booking], passed: Int) {
  require has_no_usable_gap(draft.now, draft.slots, draft.bookings)
  require have_passed(draft.now, draft.slots, passed)
  require is_permutation(draft.bookings, bookings),
    keeps_past(draft.now, draft.slots, bookings, draft.bookings)
  claim draft.strands_only_if_too_few(flying_with_notice(bookings[passed..]))

  prove draft.bookings == bookings[..passed] + draft.bookings[passed..]

  stranded_only_if_too_few(draft, passed, flying_with_notice(bookings[passed..]))
}

// Whether a flight that's left without a slot is one of `to_come`, which can't all land in any way.
spec fn Draft.strands_only_if_too_few(self, to_come: [Flight]) -> Bool {
  (every way: List<Slot> {
    is_complete(@slots, @bookings) or not lands_everyone(@capacity, @now, to_come, way)
  })
    and every booking in @bookings[@slots.size..] {
      booking.is_canceled or to_come.has(booking.with_notice())
    }
}

proof fn the_rest_are_flying(draft: Draft, flights: [Flight], canceled: [Text]) {
  require is_permutation(flights_with_notice(draft.bookings), flights),
    cancels_just(draft.bookings, canceled)
  claim is_permutation(
    flying_with_notice(draft.bookings),
    flights.filter(flight => not canceled.has(flight.id)),
  )

  prove flying_with_notice(draft.bookings)
    == flights_with_notice(draft.bookings).filter(flight => not canceled.has(flight.id))
}

proof fn the_rest_are_as_given(flights: [Flight], planned: [Flight], canceled: [Text]) {
  require planned.size == flights.size,
    every at, flight in flights {
      planned[at].id == flight.id and (canceled.has(flight.id) or planned[at] == flight)
    }

  claim planned.filter(flight => not canceled.has(flight.id))
    == flights.filter(flight => not canceled.has(flight.id))
}

// Walks back through the last rush: the slots from `first` on, which are too few for their flights,
// none of which can land before `since`. If one could reach the slot before, that's in use too.
proof fn trace_rush(draft: Draft, passed: Int, flying: [Flight], first: Int, since: Int) {
  require has_no_usable_gap(draft.now, draft.slots, draft.bookings),
    passed <= first <= draft.slots.size
  require have_passed(draft.now, draft.slots, passed)
  require is_permutation(flying_with_notice(draft.bookings[passed..]), flying)
  require every slot: Slot {
    if draft.capacity.offers(slot) and slot.time >= since { draft.slots.has(slot) }
  }

  require any at in first..draft.bookings.size {
    not draft.bookings[at].is_canceled
      and soonest(draft.bookings[at].with_notice(), draft.now) == since
  }

  require count_ready_from(draft.now, draft.bookings[first..], since) > draft.slots.size - first
  claim every way: List<Slot> { not lands_everyone(draft.capacity, draft.now, flying, way) }

  if first > passed and draft.slots[first - 1].time >= since {
    sooner = min(since, soonest(draft.bookings[first - 1].with_notice(), draft.now))
    prove not draft.bookings[first - 1].is_canceled
    prove count_ready_from(draft.now, draft.bookings[first..], sooner)
      >= count_ready_from(draft.now, draft.bookings[first..], since)
    trace_rush(draft, passed, flying, first - 1, sooner)
  } else {
    prove flying.count(flight => soonest(flight, draft.now) >= since)
      == flying_with_notice(draft.bookings[passed..])
        .count(flight => soonest(flight, draft.now) >= since)
    prove flying_with_notice(draft.bookings[passed..])
        .count(flight => soonest(flight, draft.now) >= since)
      == count_ready_from(draft.now, draft.bookings[passed..], since)
    too_few_slots(draft.capacity, draft.now, flying, since, draft.slots[first..])
  }
}

spec fn soonest(flight: Flight, now: Minute) -> Int { max(flight.ready(), now) }

spec fn count_ready_from(now: Minute, bookings: [Booking], since: Int) -> Int {
  bookings.count(
    booking => not booking.is_canceled and soonest(booking.with_notice(), now) >= since
  )
}

// If the flights that can't land before `since` outnumber all the slots from then on, no way of
// handing out the slots lands them all.
proof fn too_few_slots(
  capacity: Capacity,
  now: Minute,
  flights: [Flight],
  since: Int,
  rush: [Slot],
) {
  require every slot: Slot {
    if capacity.offers(slot) and slot.time >= since { rush.has(slot) }
  }

  require flights.count(flight => soonest(flight, now) >= since) > rush.size
  claim every way: List<Slot> { not lands_everyone(capacity, now, flights, way) }

  prove every way: List<Slot> { not lands_everyone(capacity, now, flights, way) } by {
    if lands_everyone(capacity, now, flights, way) {
      // Each of those flights would need a slot of its own from `since` on.
      prove flights.count(flight => soonest(flight, now) >= since)
        <= way.count(slot => slot.time >= since)
      pigeonhole(way.filter(slot => slot.time >= since), slot => slot, rush)
    }
  }
}
