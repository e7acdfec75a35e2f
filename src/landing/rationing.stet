// Hands out the slots to the airlines, by original schedule.
part of plan

// Gives each slot to the first airborne flight that can reach it, or else to the airline with the
// first turn that can be used. Include the flights that will be canceled, since the turns that they
// earn are their airlines' reward.
pub fn Plan.ration(capacity: Capacity, flights: [Flight]) -> Plan fails Refusal {
  claim terminates
  claim never panics

  // A day is only refused if an id is repeated, or there's no way at all to land every flight.
  claim every way: List<Slot> {
    if flights.all_distinct(flight => flight.id) and lands_everyone(capacity, flights, way) {
      succeeds
    }
  }

  // The refusal says which of those it was, and names a flight that it's about.
  claim if flights.all_distinct(flight => flight.id) {
    succeeds or (fails :no_slot(id) and flights.any(flight => flight.id == id))
  } else {
    fails :listed_twice(id) and flights.count(flight => flight.id == id) > 1
  }

  claim if succeeds { result.capacity == capacity }
  claim if succeeds { is_permutation(flights_of(result.bookings), flights) }
  claim if succeeds {
    every at, booking in result.bookings {
      not booking.is_canceled and booking.rationed == result.slots[at].time
    }
  }

  claim if succeeds { is_by_schedule(flights, result.slots, result.bookings) }
  claim if succeeds {
    breaks_ties_as_listed(flights, result.slots, result.bookings)
  }

  claim if succeeds { wastes_no_slot(capacity, result.slots, result.bookings) }

  draft = hand_out_slots(capacity, flights)
  proof stranded_only_if_too_few(draft, flights)
  draft.finish()
}

// Rations the slots until they run out. The flights that are left stay in the draft without one.
fn hand_out_slots(capacity: Capacity, flights: [Flight]) -> Draft {
  claim terminates
  claim never panics
  claim succeeds == flights.all_distinct(flight => flight.id)
  claim succeeds or (fails :listed_twice(id) and flights.count(flight => flight.id == id) > 1)
  claim if succeeds {
    result.capacity == capacity
      and is_permutation(flights_of(result.bookings), flights)
      and is_by_schedule(flights, result.slots, result.bookings)
      and breaks_ties_as_listed(flights, result.slots, result.bookings)
      and every at, booking in result.bookings {
        not booking.is_canceled and booking.rationed == result.slots.get(at)?.time
      }
  }

  refuse_repeated_ids(flights)
  var queue = Queue(flights.sorted_by(flight => flight.priority()))
  var slots = List<Slot>(), bookings = List<Booking>(), next = capacity.first_slot(0)
  while not queue.waiting.is_empty() {
    slot = next else break
    if queue.serve(slot.time) is some(place) {
      slots.push(slot)
      bookings.push(Booking { flight: queue.flights[place], rationed: slot.time })
      next = capacity.slot_after(slot)
    } else {
      next = capacity.first_slot(queue.first_ready())
    }
  }

  bookings.append(queue.waiting.map(place => Booking {
    flight: queue.flights[place],
    rationed: none,
  }))

  Draft { capacity, slots, bookings }
}

// Whether every slot that a flight could reach, ahead of its own, was given to some flight.
spec fn wastes_no_slot(capacity: Capacity, slots: [Slot], bookings: [Booking]) -> Bool {
  slots.size <= bookings.size and every other: Slot {
    every at, booking in bookings {
      if capacity.offers(other)
          and (at >= slots.size or other.is_before(slots[at]))
          and booking.flight.can_reach(other.time) {
        slots.has(other)
      }
    }
  }
}

// Whether no flight lands behind one that it outranks, unless it couldn't reach that one's slot, or
// that one may have used a late flight's turn.
spec fn is_by_schedule(flights: [Flight], slots: [Slot], bookings: [Booking]) -> Bool {
  slots.size <= bookings.size and every later, booking in bookings {
    every earlier in 0..min(later, slots.size) {
      if booking.flight.outranks(bookings[earlier].flight)
          and stay_in_order(flights, booking.flight, bookings[earlier].flight) {
        not booking.flight.can_reach(slots[earlier].time)
      }
    }
  }
}

// The same, between two flights of which neither outranks the other.
spec fn breaks_ties_as_listed(flights: [Flight], slots: [Slot], bookings: [Booking]) -> Bool {
  slots.size <= bookings.size and every later, booking in bookings {
    every earlier in 0..min(later, slots.size) {
      if wins_tie(flights, booking.flight, bookings[earlier].flight)
          and stay_in_order(flights, booking.flight, bookings[earlier].flight) {
        not booking.flight.can_reach(slots[earlier].time)
      }
    }
  }
}

// Turns only reorder flights of different airlines on the ground, and only if some flight is late.
spec fn stay_in_order(flights: [Flight], one: Flight, other: Flight) -> Bool {
  one.is_airborne or other.is_airborne or one.airline == other.airline or none_is_late(flights)
}

spec fn none_is_late(flights: [Flight]) -> Bool {
  every flight in flights { flight.is_airborne or flight.earliest <= flight.scheduled }
}

spec fn wins_tie(flights: [Flight], one: Flight, other: Flight) -> Bool {
  one.is_airborne == other.is_airborne
    and one.scheduled == other.scheduled
    and (flights.find(one) else 0) < (flights.find(other) else 0)
}

fn refuse_repeated_ids(flights: [Flight]) {
  claim succeeds == flights.all_distinct(flight => flight.id)
  claim succeeds or (fails :listed_twice(id) and flights.count(flight => flight.id == id) > 1)

  var seen = Set<Text>()
  for at, flight in flights {
    invariant every id in seen { flights[..at].any(earlier => earlier.id == id) }

    if not seen.add(flight.id) { fail Refusal.listed_twice(flight.id) }
  }
}
