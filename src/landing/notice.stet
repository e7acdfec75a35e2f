// Keeps a flight on the ground from being moved up to a time for which it has too little notice.
part of plan

// Counts each flight's notice from `now`, unless its slot has passed. It needs none for the time
// that it already has, or else every revision would put back the flights that are about to leave.
fn count_notice(now: Minute, slots: [Slot], take bookings: List<Booking>) -> List<Booking> {
  for at in count_passed(now, slots)..bookings.size {
    held = slots.get(at)?.time else last_minute
    bookings[at].not_before = min(bookings[at].flight.notice_ends(now), held)
  }

  bookings
}

// Whether a flight that's told at `now` has enough notice to land at `time`.
spec fn has_notice(flight: Flight, now: Minute, time: Int) -> Bool {
  flight.is_airborne or flight.notice == 0 or time - now >= flight.notice
}
