// What the claims say of a flight's notice.
part of plan

// Whether a flight that's told at `now` has enough notice to land at `time`.
spec fn has_notice(flight: Flight, now: Minute, time: Int) -> Bool {
  flight.is_airborne or flight.notice == 0 or time - now >= flight.notice
}

// Whether `after` is `before`, but that each flight which is still to come is held back from just
// those times that are too soon, and ahead of its own.
spec fn counts_notice(now: Minute, slots: [Slot], before: [Booking], after: [Booking]) -> Bool {
  after.size == before.size and every at, was in before {
    not_before = after[at].not_before
    if has_passed(now, slots, at) {
      after[at] == was
    } else {
      after[at] == Booking { ..was, not_before }
        and not_before == min(was.flight.notice_ends(now), held_time(slots, at))
    }
  }
}

// Whether no flight is held back for longer than its notice, or at all before the first revision.
spec fn is_within_notice(now: Minute, is_revised: Bool, bookings: [Booking]) -> Bool {
  every booking in bookings {
    booking.not_before <= if is_revised { booking.flight.notice_ends(now) } else { 0 }
  }
}

// Whether each flight that's still to land has its notice counted from the time that it has now.
spec fn is_notice_current(now: Minute, slots: [Slot], bookings: [Booking]) -> Bool {
  every at, booking in bookings {
    if not booking.is_canceled and not has_passed(now, slots, at) {
      booking.not_before == min(booking.flight.notice_ends(now), held_time(slots, at))
    }
  }
}

// Whether each flight that has an earlier time than before has enough notice of it, counted from
// `now`. That goes for a canceled flight's empty slot too.
spec fn gives_notice(before: Plan, now: Minute, slots: [Slot], bookings: [Booking]) -> Bool {
  every at, booking in bookings {
    every was, same in before.bookings {
      if booking.flight.id == same.flight.id {
        time = held_time(slots, at)
        booking.flight.notice == same.flight.notice
          and (time >= held_time(before.slots, was) or has_notice(booking.flight, now, time))
      }
    }
  }
}

// The bookings apart from their notice, which in a plan follows from their times.
spec fn without_notice(bookings: [Booking]) -> [Booking] {
  bookings.map(booking => Booking { ..booking, not_before: 0 })
}
