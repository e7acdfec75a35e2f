// Hands out the slots by original schedule.
part of plan

// Gives each slot in turn to the first flight in the queue that can reach it. Include the flights
// that will be canceled, since the slots that they earn are their airlines' reward.
pub fn Plan.ration(capacity: Capacity, flights: [Flight]) -> Plan fails Refusal {
  claim terminates
  claim never panics

  // A day is only refused if an id is repeated, or there's no way at all to land every flight.
  claim every way: List<Slot> {
    if flights.all_distinct(flight => flight.id) and lands_everyone(capacity, flights, way) {
      succeeds
    }
  }

  // The refusal says which of those it was, and names a flight that it's about.
  claim if flights.all_distinct(flight => flight.id) {
    succeeds or (fails :no_slot(id) and flights.any(flight => flight.id == id))
  } else {
    fails :listed_twice(id) and flights.count(flight => flight.id == id) > 1
  }

  claim if succeeds { result.capacity == capacity }
  claim if succeeds { is_permutation(flights_of(result.bookings), flights) }
  claim if succeeds {
    every at, booking in result.bookings {
      not booking.is_canceled and booking.rationed == result.slots[at].time
    }
  }

  claim if succeeds { is_by_schedule(result.slots, result.bookings) }
  claim if succeeds {
    breaks_ties_as_listed(flights, result.slots, result.bookings)
  }

  claim if succeeds { wastes_no_slot(capacity, result.slots, result.bookings) }

  draft = hand_out_slots(capacity, flights)
  proof stranded_only_if_too_few(draft, flights)
  draft.finish()
}

// Rations the slots until they run out. The flights that are left stay in the draft without one.
fn hand_out_slots(capacity: Capacity, flights: [Flight]) -> Draft {
  claim terminates
  claim never panics
  claim succeeds == flights.all_distinct(flight => flight.id)
  claim succeeds or (fails :listed_twice(id) and flights.count(flight => flight.id == id) > 1)
  claim if succeeds {
    result.capacity == capacity
      and is_permutation(flights_of(result.bookings), flights)
      and is_by_schedule(result.slots, result.bookings)
      and breaks_ties_as_listed(flights, result.slots, result.bookings)
      and every at, booking in result.bookings {
        not booking.is_canceled and booking.rationed == result.slots.get(at)?.time
      }
  }

  refuse_repeated_ids(flights)
  var waiting = flights.sorted_by(flight => flight.priority())
  var slots = List<Slot>(), bookings = List<Booking>(), next = capacity.first_slot(0)
  while not waiting.is_empty() {
    // Each turn lands a flight, or skips to a slot that one of them can reach.
    decreases (
      waiting.size,
      Int(next is some(free) and not waiting.any(flight => flight.can_reach(free.time))),
    )

    invariant is_permutation(flights_of(bookings) + waiting, flights)
    invariant bookings.size == slots.size and are_in_order(slots)
    invariant if next is some(free) {
      capacity.offers(free) and every slot in slots { slot.is_before(free) }
    }

    // The queue stays in order, and nobody in it was passed over for a slot that it could reach.
    invariant every later, flight in waiting {
      every earlier in 0..later { not flight.outranks(waiting[earlier]) }
    }

    invariant every flight in waiting {
      every at, booking in bookings {
        if flight.outranks(booking.flight) { not flight.can_reach(slots[at].time) }
      }
    }

    // The same goes for flights that tie.
    invariant every later, flight in waiting {
      every earlier in 0..later { not wins_tie(flights, flight, waiting[earlier]) }
    }

    invariant every flight in waiting {
      every at, booking in bookings {
        if wins_tie(flights, flight, booking.flight) { not flight.can_reach(slots[at].time) }
      }
    }

    // A slot is only skipped if nobody in the queue can reach it.
    invariant wastes_no_slot(capacity, slots, bookings)
    invariant every other: Slot {
      every flight in waiting {
        if capacity.offers(other) and flight.can_reach(other.time) {
          slots.has(other) or is_no_later(next, other)
        }
      }
    }

    slot = next else break
    if waiting.find_where(flight => flight.can_reach(slot.time)) is some(at) {
      slots.push(slot)
      bookings.push(Booking { flight: waiting.remove(at), rationed: slot.time })
      next = capacity.slot_after(slot)
    } else {
      next = capacity.first_slot(first_ready(waiting))
    }
  }

  bookings.append(waiting.map(flight => Booking { flight, rationed: none }))
  proof permutation_distinct(flights_of(bookings), flights, flight => flight.id)
  Draft { capacity, slots, bookings }
}

// Whether every slot that a flight could reach, ahead of its own, was given to some flight.
spec fn wastes_no_slot(capacity: Capacity, slots: [Slot], bookings: [Booking]) -> Bool {
  slots.size <= bookings.size and every other: Slot {
    every at, booking in bookings {
      if capacity.offers(other)
          and (at >= slots.size or other.is_before(slots[at]))
          and booking.flight.can_reach(other.time) {
        slots.has(other)
      }
    }
  }
}

// Whether no flight lands behind one that it outranks, unless it couldn't reach that one's slot.
spec fn is_by_schedule(slots: [Slot], bookings: [Booking]) -> Bool {
  slots.size <= bookings.size and every later, booking in bookings {
    every earlier in 0..min(later, slots.size) {
      if booking.flight.outranks(bookings[earlier].flight) {
        not booking.flight.can_reach(slots[earlier].time)
      }
    }
  }
}

// The same, between two flights of which neither outranks the other.
spec fn breaks_ties_as_listed(flights: [Flight], slots: [Slot], bookings: [Booking]) -> Bool {
  slots.size <= bookings.size and every later, booking in bookings {
    every earlier in 0..min(later, slots.size) {
      if wins_tie(flights, booking.flight, bookings[earlier].flight) {
        not booking.flight.can_reach(slots[earlier].time)
      }
    }
  }
}

spec fn wins_tie(flights: [Flight], one: Flight, other: Flight) -> Bool {
  one.is_airborne == other.is_airborne
    and one.scheduled == other.scheduled
    and (flights.find(one) else 0) < (flights.find(other) else 0)
}

fn refuse_repeated_ids(flights: [Flight]) {
  claim succeeds == flights.all_distinct(flight => flight.id)
  claim succeeds or (fails :listed_twice(id) and flights.count(flight => flight.id == id) > 1)

  var seen = Set<Text>()
  for at, flight in flights {
    invariant every id in seen { flights[..at].any(earlier => earlier.id == id) }

    if not seen.add(flight.id) { fail Refusal.listed_twice(flight.id) }
  }
}

// The first minute at which any of these flights could land.
fn first_ready(flights: [Flight]) -> Minute {
  require not flights.is_empty()
  claim every flight in flights { result <= flight.ready() }
  claim any flight in flights { result == flight.ready() }

  first = flights.min_by(flight => flight.ready()) else panic("there's a flight")
  first.ready()
}
