// Keeps a flight on the ground from being moved up to a time for which it has too little notice.
part of plan

// Counts each flight's notice from `now`, unless its slot has passed.
fn count_notice(now: Minute, slots: [Slot], take bookings: List<Booking>) -> List<Booking> {
  proved require are_in_order(slots) and slots.size <= bookings.size
  claim terminates
  claim never panics
  claim counts_notice(now, slots, old bookings, result)

  // Notice never stops a flight from keeping its time or going later.
  claim every at, booking in result {
    every time: Minute {
      if now <= held_time(slots, at) <= time {
        booking.can_reach(time) == booking.flight.can_reach(time)
      }
    }
  }

  for at in count_passed(now, slots)..bookings.size {
    bookings[at].not_before = soonest_with_notice(bookings[at].flight, now, slots.get(at))
  }

  bookings
}

// The first minute that its notice allows a flight which is told at `now`. It needs none to keep
// the time that it holds, or to go later.
fn soonest_with_notice(flight: Flight, now: Minute, held: Slot?) -> Minute {
  min(flight.notice_ends(now), held?.time else last_minute)
}

// Whether a flight that's told at `now` has enough notice to land at `time`.
spec fn has_notice(flight: Flight, now: Minute, time: Int) -> Bool {
  flight.is_airborne or flight.notice == 0 or time - now >= flight.notice
}

// Whether `after` is `before`, but that each flight which is still to come is held back from just
// those times that are too soon, and ahead of its own.
spec fn counts_notice(now: Minute, slots: [Slot], before: [Booking], after: [Booking]) -> Bool {
  after.size == before.size and every at, was in before {
    not_before = after[at].not_before
    if has_passed(now, slots, at) {
      after[at] == was
    } else {
      after[at] == Booking { ..was, not_before }
        and not_before == min(was.flight.notice_ends(now), held_time(slots, at))
    }
  }
}

// A canceled flight that holds no slot counts as having the last minute that there is.
spec fn held_time(slots: [Slot], at: Int) -> Int {
  if 0 <= at < slots.size { slots[at].time } else { last_minute }
}

// Whether no flight is held back for longer than its notice, or at all before the first revision.
spec fn is_within_notice(now: Minute, is_revised: Bool, bookings: [Booking]) -> Bool {
  every booking in bookings {
    booking.not_before <= if is_revised { booking.flight.notice_ends(now) } else { 0 }
  }
}

// Whether each flight that has an earlier time than before has enough notice of it, counted from
// the last revision. That goes for a canceled flight's empty slot too.
spec fn gives_notice(before: Plan, after: Plan) -> Bool {
  every at, booking in after.bookings {
    every was, same in before.bookings {
      if booking.flight.id == same.flight.id {
        time = held_time(after.slots, at)
        booking.flight.notice == same.flight.notice
          and (time >= held_time(before.slots, was) or has_notice(booking.flight, after.now, time))
      }
    }
  }
}
