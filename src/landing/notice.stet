// Keeps a flight on the ground from being moved up to a time for which it has too little notice.
// Every step reads that from `Booking.not_before`. It's counted again when a revision begins, and
// when a revision or a swap may have put a flight back. Moving a flight up can't change it.
part of plan

// Counts each flight's notice from `now`, unless its slot has passed.
fn count_notice(now: Minute, slots: [Slot], take bookings: List<Booking>) -> List<Booking> {
  proved require are_in_order(slots) and slots.size <= bookings.size
  claim terminates
  claim never panics
  claim counts_notice(now, slots, old bookings, result)

  // Notice never stops a flight from keeping its time or going later.
  claim every at, booking in result {
    every time: Minute {
      if now <= held_time(slots, at) <= time {
        booking.can_reach(time) == booking.flight.can_reach(time)
      }
    }
  }

  for at in count_passed(now, slots)..bookings.size {
    bookings[at].count_notice(now, slots.get(at))
  }

  bookings
}

// The flight is told at `now`. It needs no notice to keep the time that it holds, or to go later.
fn Booking.count_notice(edit self, now: Minute, held: Slot?) {
  @not_before = min(@flight.notice_ends(now), held?.time else last_minute)
}

// Whether a flight that's told at `now` has enough notice to land at `time`.
spec fn has_notice(flight: Flight, now: Minute, time: Int) -> Bool {
  flight.is_airborne or flight.notice == 0 or time - now >= flight.notice
}

// Whether `after` is `before`, but that each flight which is still to come is held back from just
// those times that are too soon, and ahead of its own.
spec fn counts_notice(now: Minute, slots: [Slot], before: [Booking], after: [Booking]) -> Bool {
  after.size == before.size and every at, was in before {
    not_before = after[at].not_before
    if has_passed(now, slots, at) {
      after[at] == was
    } else {
      after[at] == Booking { ..was, not_before }
        and not_before == min(was.flight.notice_ends(now), held_time(slots, at))
    }
  }
}

// A canceled flight that holds no slot counts as having the last minute that there is.
spec fn held_time(slots: [Slot], at: Int) -> Int {
  if 0 <= at < slots.size { slots[at].time } else { last_minute }
}

// Whether no flight is held back for longer than its notice, or at all before the first revision.
spec fn is_within_notice(now: Minute, is_revised: Bool, bookings: [Booking]) -> Bool {
  every booking in bookings {
    booking.not_before <= if is_revised { booking.flight.notice_ends(now) } else { 0 }
  }
}

// Whether each flight that's still to land has its notice counted from the time that it has now.
spec fn is_notice_current(now: Minute, slots: [Slot], bookings: [Booking]) -> Bool {
  every at, booking in bookings {
    if not booking.is_canceled and not has_passed(now, slots, at) {
      booking.not_before == min(booking.flight.notice_ends(now), held_time(slots, at))
    }
  }
}

// What `can_reach` means, for each flight of any plan that's still to land.
pub proof fn reach_allows_for_notice(plan: Plan, time: Minute) {
  require time >= plan.now
  claim every at, booking in plan.bookings {
    if not booking.is_canceled and not has_passed(plan.now, plan.slots, at) {
      needs_notice = plan.is_revised and time < held_time(plan.slots, at)
      booking.can_reach(time)
        == (booking.flight.can_reach(time)
          and if needs_notice { has_notice(booking.flight, plan.now, time) })
    }
  }
}

// The bookings apart from their notice, which in a plan follows from their times.
spec fn without_notice(bookings: [Booking]) -> [Booking] {
  bookings.map(booking => Booking { ..booking, not_before: 0 })
}

// Whether each flight that has an earlier time than before has enough notice of it, counted from
// `now`. That goes for a canceled flight's empty slot too.
spec fn gives_notice(before: Plan, now: Minute, slots: [Slot], bookings: [Booking]) -> Bool {
  every at, booking in bookings {
    every was, same in before.bookings {
      if booking.flight.id == same.flight.id {
        time = held_time(slots, at)
        booking.flight.notice == same.flight.notice
          and (time >= held_time(before.slots, was) or has_notice(booking.flight, now, time))
      }
    }
  }
}
