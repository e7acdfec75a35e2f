// What any claim may say of a plan's slots and bookings, and of its past.
part of plan

spec fn is_sound(capacity: Capacity, now: Minute, slots: [Slot], bookings: [Booking]) -> Bool {
  is_feasible(capacity, slots, bookings)
    // No flight waits past a slot that it could still reach, and that was never handed out.
    and wastes_no_slot(capacity, now, slots, bookings)
    // Swaps and refills never cost an airborne flight its place.
    and serves_airborne_first(now, slots, bookings)
}

// Whether the flights could land like this, fairly or not.
spec fn is_feasible(capacity: Capacity, slots: [Slot], bookings: [Booking]) -> Bool {
  // Each slot is one of the airport's, is listed once, and has one booking.
  slots.size <= bookings.size
    and (every slot in slots { capacity.offers(slot) })
    and are_in_order(slots)
    // No flight has two slots.
    and bookings.all_distinct(booking => booking.flight.id)
    // No flight has a time that it can't reach.
    and every at, slot in slots { bookings[at].can_reach(slot.time) }
}

spec fn are_in_order(slots: [Slot]) -> Bool {
  every later in 0..slots.size {
    every earlier in 0..later { slots[earlier].is_before(slots[later]) }
  }
}

// Whether every slot that a flight could still reach, ahead of its own, was given to some flight.
spec fn wastes_no_slot(
  capacity: Capacity,
  now: Minute,
  slots: [Slot],
  bookings: [Booking],
) -> Bool {
  slots.size <= bookings.size and every other: Slot {
    every at, booking in bookings {
      if capacity.offers(other)
          and other.time >= now
          and (at >= slots.size or other.is_before(slots[at]))
          and booking.can_reach(other.time) {
        slots.has(other)
      }
    }
  }
}

// Whether no airborne flight is canceled, or lands behind a slot that it could still reach and
// that a flight on the ground holds.
spec fn serves_airborne_first(now: Minute, slots: [Slot], bookings: [Booking]) -> Bool {
  slots.size <= bookings.size and every later, booking in bookings {
    if booking.flight.is_airborne {
      not booking.is_canceled and every earlier in 0..min(later, slots.size) {
        slots[earlier].time < now
          or bookings[earlier].flight.is_airborne
          or not booking.can_reach(slots[earlier].time)
      }
    }
  }
}

spec fn cancels_no_airborne(bookings: [Booking]) -> Bool {
  every booking in bookings { not (booking.is_canceled and booking.flight.is_airborne) }
}

// Whether every flight that isn't canceled has a slot.
spec fn is_complete(slots: [Slot], bookings: [Booking]) -> Bool {
  every at, booking in bookings { booking.is_canceled or at < slots.size }
}

// Whether all the flights could land from `now` on, by giving `way[i]` to `flights[i]`, fairly or
// not.
spec fn lands_everyone(capacity: Capacity, now: Minute, flights: [Flight], way: [Slot]) -> Bool {
  way.size == flights.size and way.all_distinct(slot => slot) and every at, flight in flights {
    capacity.offers(way[at]) and way[at].time >= now and flight.can_reach(way[at].time)
  }
}

spec fn has_flight(bookings: [Booking], id: Str) -> Bool {
  bookings.any(booking => booking.flight.id == id)
}

// The flights as rationing sees them. Until a plan is revised, that's just as they were given.
spec fn flights_with_notice(bookings: [Booking]) -> [Flight] {
  bookings.map(booking => booking.with_notice())
}

// The same, for just the flights that aren't canceled.
spec fn flying_with_notice(bookings: [Booking]) -> [Flight] {
  flights_with_notice(bookings.filter(booking => not booking.is_canceled))
}

// A canceled flight that holds no slot counts as having the last minute that there is.
spec fn held_time(slots: [Slot], at: Int) -> Int {
  if 0 <= at < slots.size { slots[at].time } else { last_minute }
}

spec fn has_passed(now: Minute, slots: [Slot], at: Int) -> Bool {
  0 <= at < slots.size and slots[at].time < now
}

// Whether just the first `count` slots have passed.
spec fn have_passed(now: Minute, slots: [Slot], count: Int) -> Bool {
  0 <= count <= slots.size and every at, slot in slots { (slot.time < now) == (at < count) }
}

spec fn has_landed(now: Minute, slots: [Slot], bookings: [Booking], id: Str) -> Bool {
  any at, booking in bookings {
    booking.flight.id == id and not booking.is_canceled and has_passed(now, slots, at)
  }
}

spec fn keeps_past(now: Minute, slots: [Slot], before: [Booking], after: [Booking]) -> Bool {
  after.size == before.size and every at, was in before {
    if has_passed(now, slots, at) { after[at] == was }
  }
}

// Whether two plans have the same slots before `time`, with the same booking in each.
spec fn are_same_before(time: Minute, one: Plan, other: Plan) -> Bool {
  every at in 0..max(one.slots.size, other.slots.size) {
    if has_passed(time, one.slots, at) or has_passed(time, other.slots, at) {
      one.slots.get(at) == other.slots.get(at) and one.bookings.get(at) == other.bookings.get(at)
    }
  }
}
