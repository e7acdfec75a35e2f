// Hands out the slots by original schedule.
part of plan

// Gives each slot in turn to the first flight in the queue that can reach it. Include the flights
// that will be canceled, since the slots that they earn are their airlines' reward.
pub fn Plan.ration(capacity: Capacity, flights: [Flight]) -> Plan {
  claim if succeeds { result.capacity == capacity }
  claim if succeeds { is_permutation(flights_of(result.bookings), flights) }
  claim if succeeds {
    every at, booking in result.bookings {
      not booking.is_canceled and booking.rationed == result.slots[at].time
    }
  }

  claim if succeeds { is_by_schedule(result.slots, result.bookings) }
  claim if succeeds { wastes_no_slot(capacity, result.slots, result.bookings) }

  refuse_repeated_ids(flights)
  var waiting = flights.sorted_by(flight => flight.priority())
  var slots = List<Slot>(), bookings = List<Booking>(), next = capacity.first_slot(0)
  while not waiting.is_empty() {
    invariant is_permutation(flights_of(bookings) + waiting, flights)
    invariant bookings.size == slots.size and are_in_order(slots)
    invariant every slot in slots { capacity.offers(slot) }
    invariant if next is some(free) {
      capacity.offers(free) and every slot in slots { slot.is_before(free) }
    }

    invariant every at, booking in bookings { booking.flight.can_reach(slots[at].time) }

    // The queue stays in order, and nobody in it was passed over for a slot that it could reach.
    invariant every later, flight in waiting {
      every earlier in 0..later { not flight.outranks(waiting[earlier]) }
    }

    invariant every flight in waiting {
      every at, booking in bookings {
        if flight.outranks(booking.flight) { not flight.can_reach(slots[at].time) }
      }
    }

    // A slot is only skipped if nobody in the queue can reach it.
    invariant every other: Slot {
      every flight in waiting {
        if capacity.offers(other) and flight.can_reach(other.time) {
          slots.has(other) or is_no_later(next, other)
        }
      }
    }

    slot = next else fail Refusal.no_slot(waiting[0].id)
    if waiting.find_where(flight => flight.can_reach(slot.time)) is some(at) {
      slots.push(slot)
      bookings.push(Booking { flight: waiting.remove(at), rationed: slot.time })
      next = capacity.slot_after(slot)
    } else {
      next = capacity.first_slot(first_ready(waiting))
    }
  }

  proof permutation_distinct(flights_of(bookings), flights, flight => flight.id)
  Plan { capacity, slots, bookings }
}

// Whether every slot that a flight could reach, ahead of its own, was given to some flight.
spec fn wastes_no_slot(capacity: Capacity, slots: [Slot], bookings: [Booking]) -> Bool {
  slots.size == bookings.size and every other: Slot {
    every at, booking in bookings {
      if capacity.offers(other)
          and other.is_before(slots[at])
          and booking.flight.can_reach(other.time) {
        slots.has(other)
      }
    }
  }
}

// Whether no flight lands behind one that it outranks, unless it couldn't reach that one's slot.
spec fn is_by_schedule(slots: [Slot], bookings: [Booking]) -> Bool {
  slots.size == bookings.size and every later, booking in bookings {
    every earlier in 0..later {
      if booking.flight.outranks(bookings[earlier].flight) {
        not booking.flight.can_reach(slots[earlier].time)
      }
    }
  }
}

fn refuse_repeated_ids(flights: [Flight]) {
  claim succeeds == flights.all_distinct(flight => flight.id)

  var seen = Set<Text>()
  for flight in flights {
    if not seen.add(flight.id) { fail Refusal.listed_twice(flight.id) }
  }
}

// The first minute at which any of these flights could land.
fn first_ready(flights: [Flight]) -> Minute {
  require not flights.is_empty()
  claim every flight in flights { result <= flight.ready() }
  claim any flight in flights { result == flight.ready() }

  first = flights.min_by(flight => flight.ready()) else panic("there's a flight")
  first.ready()
}
