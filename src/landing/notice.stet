// Keeps a flight on the ground from being moved up to a time for which it has too little notice.
// Every step reads that from `Booking.not_before`. It's counted again when a revision begins, and
// when a revision or a swap may have put a flight back. Moving a flight up can't change it.
part of plan

// Counts each flight's notice from `now`, unless its slot has passed.
fn count_notice(now: Minute, slots: [Slot], take bookings: List<Booking>) -> List<Booking> {
  proved require are_in_order(slots) and slots.size <= bookings.size
  claim terminates
  claim never panics
  claim counts_notice(now, slots, old bookings, result)

  // Notice never stops a flight from keeping its time or going later.
  claim every at, booking in result {
    every time: Minute {
      if now <= held_time(slots, at) <= time {
        booking.can_reach(time) == booking.flight.can_reach(time)
      }
    }
  }

  for at in count_passed(now, slots)..bookings.size {
    bookings[at].count_notice(now, slots.get(at))
  }

  bookings
}

// The flight is told at `now`. It needs no notice to keep the time that it holds, or to go later.
fn Booking.count_notice(edit self, now: Minute, held: Slot?) {
  @not_before = min(@flight.notice_ends(now), held?.time else last_minute)
}

// What `can_reach` means, for each flight of any plan that's still to land.
pub proof fn reach_allows_for_notice(plan: Plan, time: Minute) {
  require time >= plan.now
  claim every at, booking in plan.bookings {
    if not booking.is_canceled and not has_passed(plan.now, plan.slots, at) {
      needs_notice = plan.is_revised and time < held_time(plan.slots, at)
      booking.can_reach(time)
        == (booking.flight.can_reach(time)
          and if needs_notice { has_notice(booking.flight, plan.now, time) })
    }
  }
}
