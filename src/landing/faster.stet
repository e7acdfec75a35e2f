// Multiplying the rates makes no flight later.
part of plan

// Whether the plan's gaps are filled, and this is a valid revision that only multiplies the rates.
spec fn Plan.is_sped_up_by(self, revision: Revision) -> Bool {
  has_no_usable_gap(@now, @slots, @bookings)
    and revision.at >= @now
    and multiplies_rates(@capacity, @capacity_after(revision))
    and revision.takeoffs.is_empty()
    and revision.updates.is_empty()
    and revision.swaps.is_empty()
    and revision.cancellations.is_empty()
}

// Whether each open hour's rate is multiplied by a whole number of 1 or more, which may differ from
// hour to hour. A closed hour may be given any rate.
spec fn multiplies_rates(before: Capacity, after: Capacity) -> Bool {
  after.start == before.start and every hour: Size {
    before.rate(hour) == 0 or (after.rate(hour) > 0 and after.rate(hour) % before.rate(hour) == 0)
  }
}

// Whether each flight that isn't canceled lands no later than it did.
spec fn nobody_is_put_back(before: Plan, after: Plan) -> Bool {
  every at, booking in after.bookings {
    every was, same in before.bookings {
      if booking.flight.id == same.flight.id and not same.is_canceled {
        time_at(after.slots, at) <= time_at(before.slots, was)
      }
    }
  }
}
