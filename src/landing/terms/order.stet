// The order in which rationing claims to hand out the slots.
part of plan

// Whether each slot went by the first turn that could be used. `served[at]` got `slots[at]`.
spec fn is_by_turns(
  flights: [Flight],
  order: Order,
  awaited: Set<Text>,
  slots: [Slot],
  served: [Flight],
) -> Bool {
  any earners: List<Flight> { uses_turns(flights, order, awaited, slots, served, earners) }
}

// `earners[at]` is the flight that earned the turn for `slots[at]`. No turn is used twice, or while
// it's waiting for its flight. No other is passed over while it's unused and a waiting flight of
// its airline can reach the slot. An airborne flight stands for itself, so no other's turn depends
// on it.
spec fn uses_turns(
  flights: [Flight],
  order: Order,
  awaited: Set<Text>,
  slots: [Slot],
  served: [Flight],
  earners: [Flight],
) -> Bool {
  earners.size == slots.size <= served.size and every at, earner in earners {
    flights.has(earner)
      and not earners[..at].has(earner)
      and may_use_turn(served[at], earner)
      and not holds_turn_back(earner, awaited, slots[at].time)
      and every unused in flights {
        every rival in at..served.size {
          if is_ahead(flights, order, unused, earner)
              and not earners[..at].has(unused)
              and not holds_turn_back(unused, awaited, slots[at].time)
              and may_use_turn(served[rival], unused) {
            not served[rival].can_reach(slots[at].time)
          }
        }
      }
  }
}

// Whether this flight's turn is still waiting for it at `time`.
spec fn holds_turn_back(earner: Flight, awaited: Set<Text>, time: Minute) -> Bool {
  awaited.has(earner.id) and not earner.can_reach(time)
}

spec fn may_use_turn(flight: Flight, earner: Flight) -> Bool {
  flight == earner or flight.shares_turns_with(earner)
}

// Whether no flight lands behind one that it's ahead of, unless it couldn't reach that one's slot,
// or turns may reorder the two. They never reorder a schedule in which no flight is late.
spec fn is_by_priority(flights: [Flight], order: Order, slots: [Slot], served: [Flight]) -> Bool {
  is_on_schedule = order is :by_schedule and none_is_late(flights)
  slots.size <= served.size and every later, flight in served {
    every earlier in 0..min(later, slots.size) {
      if is_ahead(flights, order, flight, served[earlier])
          and (is_on_schedule or not flight.competes_with(served[earlier])) {
        not flight.can_reach(slots[earlier].time)
      }
    }
  }
}

// Whether the flights that are left without a slot wait in their own order.
spec fn are_left_in_order(
  flights: [Flight],
  order: Order,
  slots: [Slot],
  served: [Flight],
) -> Bool {
  every later, flight in served {
    every earlier in slots.size..later { not is_ahead(flights, order, flight, served[earlier]) }
  }
}

spec fn none_is_late(flights: [Flight]) -> Bool {
  every flight in flights { flight.is_airborne or flight.earliest <= flight.scheduled }
}

spec fn is_ahead(flights: [Flight], order: Order, one: Flight, other: Flight) -> Bool {
  if one.is_airborne != other.is_airborne { return one.is_airborne }
  if order is :by_schedule and one.scheduled != other.scheduled { return one.outranks(other) }
  (flights.find(one) else 0) < (flights.find(other) else 0)
}

spec fn is_rationed_as(bookings: [Booking], first: [Booking]) -> Bool {
  every booking in bookings {
    any was in first {
      was.flight == booking.flight and was.rationed == booking.rationed
    }
  }
}
