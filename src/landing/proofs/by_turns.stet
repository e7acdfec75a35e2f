// Proves that serving the queue, slot by slot, gives the order that rationing claims.
part of plan

spec fn is_in_order(flights: [Flight], order: Order, sorted: [Flight]) -> Bool {
  is_permutation(sorted, flights) and every later, flight in sorted {
    every earlier in 0..later { not is_ahead(flights, order, flight, sorted[earlier]) }
  }
}

// Whether the queue is what's left after giving `slots[at]` to the flight at `landed[at]` by the
// turn at `used[at]`, each time by the rules.
spec fn has_come_to(queue: Queue, slots: [Slot], landed: [Size], used: [Size]) -> Bool {
  landed.size == slots.size
    and used.size == slots.size
    and are_split(landed, queue.waiting, queue.flights.size)
    and are_split(used, queue.turns, queue.flights.size)
    and every at, slot in slots {
      was_due(queue, landed[..at], used[..at], slot.time, landed[at], used[at])
    }
}

// Whether each place is in just one of the two lists, once.
spec fn are_split(gone: [Size], left: [Size], size: Int) -> Bool {
  gone.size + left.size == size
    and (every at, place in gone { place < size and not gone[..at].has(place) })
    and every place: Size { left.has(place) == (place < size and not gone.has(place)) }
}

// Whether the flight at `place` was the one to get a slot at `time`, by the turn at `turn`.
spec fn was_due(
  queue: Queue,
  landed: [Size],
  used: [Size],
  time: Minute,
  place: Size,
  turn: Size,
) -> Bool {
  flights = queue.flights
  may_use(flights, place, turn)
    and queue.is_open(turn, time)
    and flights[place].can_reach(time)
    and every rival: Size {
      if rival < flights.size and not landed.has(rival) and flights[rival].can_reach(time) {
        (rival >= place or not stay_in_order(flights, flights[rival], flights[place]))
          and every earlier: Size {
            earlier >= turn
              or used.has(earlier)
              or not may_use(flights, rival, earlier)
              or not queue.is_open(earlier, time)
          }
      }
    }
}

proof fn one_more_lands(
  before: Queue,
  after: Queue,
  slots: [Slot],
  landed: [Size],
  used: [Size],
  slot: Slot,
  served: Served,
) {
  require has_come_to(before, slots, landed, used), serves(before, after, slot.time, served)
  claim has_come_to(after, slots + [slot], landed + [served.place], used + [served.turn])

  if before.waiting.find(served.place) is some(at) {
    one_more_goes(landed, before.waiting, before.flights.size, at)
  }

  if before.turns.find(served.turn) is some(at) {
    one_more_goes(used, before.turns, before.flights.size, at)
  }

  prove was_due(before, landed, used, slot.time, served.place, served.turn)
  prove every at in 0..=slots.size {
    (landed + [served.place])[..at] == landed[..at] and (used + [served.turn])[..at] == used[..at]
  }
}

proof fn one_more_goes(gone: [Size], left: [Size], size: Int, at: Int) {
  require are_split(gone, left, size), are_places(left, size), 0 <= at < left.size
  claim are_split(gone + [left[at]], left.without(at), size)
}

// Restates what's known of places in the queue in terms of the flights that were given.
proof fn rules_were_kept(
  flights: [Flight],
  order: Order,
  awaited: Set<Text>,
  queue: Queue,
  slots: [Slot],
  served: [Flight],
  landed: [Size],
  used: [Size],
) {
  spec places = landed + queue.waiting

  require is_in_order(flights, order, queue.flights),
    queue.flights.all_distinct(flight => flight.id)
  require queue.is_awaited == queue.flights.map(flight => awaited.has(flight.id))
  require has_come_to(queue, slots, landed, used)
  require served.size == places.size,
    every at, place in places { queue.flights.get(place) == served[at] }

  claim is_permutation(served, flights)
  claim is_by_priority(flights, order, slots, served)
  claim are_left_in_order(flights, order, slots, served)
  claim is_by_turns(flights, order, awaited, slots, served)

  prove every at, place in places {
    place < queue.flights.size
      and every earlier in 0..min(at + 1, landed.size + 1) { not landed[..earlier].has(place) }
  }

  prove served.all_distinct(flight => flight)
  prove every place, flight in queue.flights { served.has(flight) } by {
    prove places.has(Size(place))
  }

  prove queue.flights.all_distinct(flight => flight)
  earners = used.map(turn => queue.flights[turn])
  prove every at, slot in slots {
    every turn, unused in queue.flights {
      every rival in at..served.size {
        if is_ahead(flights, order, unused, earners[at])
            and not earners[..at].has(unused)
            and not holds_turn_back(unused, awaited, slot.time)
            and may_use_turn(served[rival], unused) {
          not served[rival].can_reach(slot.time)
        }
      }
    }
  } by {
    prove turn < used[at] and not used[..at].has(Size(turn))
  }

  prove uses_turns(flights, order, awaited, slots, served, earners)
}

proof fn same_flights_same_bookings(served: [Booking], unserved: [Booking]) {
  require is_permutation(flights_with_notice(served), flights_with_notice(unserved))
  require unserved.all_distinct(booking => booking.flight.id)
  require every booking in served { unserved.has(booking) }
  claim is_permutation(served, unserved)

  pigeonhole(served, booking => booking, unserved)
}

proof fn airborne_are_ahead(
  flights: [Flight],
  order: Order,
  now: Minute,
  slots: [Slot],
  bookings: [Booking],
) {
  require is_by_priority(flights, order, slots, flights_with_notice(bookings)),
    cancels_no_airborne(bookings)
  claim serves_airborne_first(now, slots, bookings)
}
