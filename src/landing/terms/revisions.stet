// What a revision claims of its news and its changes, and when it claims to put no flight back.
part of plan

// Whether `bookings` are the plan's, with these of the revision's takeoffs and updates.
spec fn Plan.reflects(
  self,
  revision: Revision,
  takeoffs: [Text],
  updates: [Update],
  bookings: [Booking],
) -> Bool {
  bookings.size == @bookings.size and every at, was in @bookings {
    id = was.flight.id
    earliest = bookings[at].flight.earliest
    is_airborne = was.flight.is_airborne or takeoffs.has(id)
    is_ignored = was.is_canceled or revision.cancellations.has(id)
    bookings[at] == Booking { ..was, flight: Flight { ..was.flight, earliest, is_airborne } }
      and if not is_ignored and updates.any(update => update.id == id) {
        updates.any(update => update.id == id and update.earliest == earliest)
      } else if is_airborne and not was.flight.is_airborne {
        @slots.get(at)?.time == earliest
      } else {
        earliest == was.flight.earliest
      }
  }
}

// A change for each flight that lands in one of the first `end` slots, and not at its old time.
spec fn changes_up_to(before: Plan, after: Plan, end: Int) -> [Change] {
  if not (0 < end <= after.slots.size) { return [] }
  earlier = changes_up_to(before, after, end - 1)
  flight = after.bookings[end - 1].flight
  if before.arrival(flight.id) is some(from)
      and after.arrival(flight.id) is some(to)
      and from != to {
    earlier + [Change { flight, from, to }]
  } else {
    earlier
  }
}

// Whether each flight that isn't canceled was there before, and wasn't canceled then.
spec fn adds_no_flight(before: [Booking], after: [Booking]) -> Bool {
  every booking in after {
    booking.is_canceled
      or any was in before { was.flight.id == booking.flight.id and not was.is_canceled }
  }
}

// Whether the plan's gaps are filled, and this is a valid revision with no news but takeoffs.
spec fn Plan.is_steady_for(self, revision: Revision) -> Bool {
  has_no_usable_gap(@now, @slots, @bookings)
    and revision.at >= @now
    and revision.takeoffs.all(id => @may_take_off(revision.at, id))
    and revision.per_hour is none
    and revision.updates.is_empty()
    and revision.swaps.is_empty()
    and revision.cancellations.is_empty()
}

spec fn keeps_times(slots: [Slot], before: [Booking], after: [Booking]) -> Bool {
  every at, booking in after {
    every was, same in before {
      if booking.flight.id == same.flight.id { share_a_time(slots, at, was) }
    }
  }
}

// Whether two places have slots in the same minute, or both have none.
spec fn share_a_time(slots: [Slot], one: Int, other: Int) -> Bool {
  slots.get(one)?.time == slots.get(other)?.time
}

// Whether the plan's gaps are filled, and this is a valid revision that only multiplies the rates.
spec fn Plan.is_sped_up_by(self, revision: Revision) -> Bool {
  has_no_usable_gap(@now, @slots, @bookings)
    and revision.at >= @now
    and multiplies_rates(@capacity, @capacity_after(revision))
    and revision.takeoffs.is_empty()
    and revision.updates.is_empty()
    and revision.swaps.is_empty()
    and revision.cancellations.is_empty()
}

// Whether each open hour's rate is multiplied by a whole number of 1 or more, which may differ from
// hour to hour. A closed hour may be given any rate.
spec fn multiplies_rates(before: Capacity, after: Capacity) -> Bool {
  after.start == before.start and every hour: Size {
    before.rate(hour) == 0 or (after.rate(hour) > 0 and after.rate(hour) % before.rate(hour) == 0)
  }
}

// Whether each flight that isn't canceled lands no later than it did.
spec fn are_no_later(held: [Slot], before: [Booking], slots: [Slot], after: [Booking]) -> Bool {
  every at, booking in after {
    every was, same in before {
      if booking.flight.id == same.flight.id and not booking.is_canceled {
        held_time(slots, at) <= held_time(held, was)
      }
    }
  }
}
