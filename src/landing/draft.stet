// The steps that a whole day and a revision share, from their rationing to a finished plan.
part of plan

// A plan in the making, in which a flight may still be waiting for a slot. Its fields and methods
// are private, so that callers only see what `finish` has accepted. No airline is told of a draft's
// times, so its notice is counted from those of the plan that it will replace.
type Draft { capacity: Capacity, now: Minute, slots: List<Slot>, bookings: List<Booking> }
  claim is_sound(@capacity, @now, @slots, @bookings)

// The steps that follow any rationing.
fn Draft.swap_cancel_and_refill(
  edit self,
  swaps: [(Text, Text)],
  cancellations: [Text],
) -> List<Move> {
  claim terminates
  claim never panics
  claim never fails :no_slot(_)
  claim never fails :before_last_revision
  claim @capacity == old @capacity and @now == old @now and @slots == old @slots
  claim if swaps.is_empty()
      and are_on_ground(flights_with_notice(old @bookings), cancellations)
      and not cancellations.any(id => has_landed(@now, @slots, old @bookings, id)) {
    succeeds
  }

  claim if succeeds { @follows(old self, swaps, cancellations, result) }

  for (first, second) in swaps {
    invariant keeps_past(@now, @slots, old @bookings, @bookings)
    invariant if swaps.is_empty() { @bookings == old @bookings }

    @swap(first, second)
  }

  spec swapped = @bookings
  for done, id in cancellations {
    invariant @bookings == after_canceling(swapped, cancellations[..done])

    @cancel(id)
  }

  prove @bookings == after_canceling(swapped, cancellations)
  proof canceling_ignores_order(swapped, old @bookings, cancellations)
  @fill_gaps()
}

// Makes the draft's times the ones that the airlines are told, and that notice counts from. Fails
// if a flight that isn't canceled has no slot, and names the first that's waiting for one.
fn Draft.finish(take self, is_revised: Bool) -> Plan {
  proved require is_within_notice(@now, is_revised, @bookings)
  claim succeeds == is_complete(old @slots, old @bookings)
  claim succeeds
    or (fails :no_slot(id) and flying_with_notice(old @bookings).any(flight => flight.id == id))
  claim if fails :no_slot(id) {
    (old @bookings)[old @slots.size..].any(
      booking => booking.flight.id == id and not booking.is_canceled
    )
  }

  claim if succeeds {
    result.capacity == old @capacity
      and result.now == old @now
      and result.is_revised == is_revised
      and result.slots == old @slots
      and if is_revised {
        counts_notice(result.now, result.slots, old @bookings, result.bookings)
      } else {
        result.bookings == old @bookings
      }
  }

  if @bookings[@slots.size..].first_where(booking => not booking.is_canceled) is some(stranded) {
    fail Refusal.no_slot(stranded.flight.id)
  }

  Draft { capacity, now, slots, bookings: drafted } = take self
  bookings = if is_revised { count_notice(now, slots, drafted) } else { drafted }
  Plan { capacity, now, is_revised, slots, bookings }
}
