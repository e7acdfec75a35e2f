// Records a revision's news of its flights, before they're rationed again.
part of plan

// Makes each flight airborne, with the time of its slot as its earliest, unless it already is.
fn take_off(now: Minute, slots: [Slot], edit bookings: List<Booking>, ids: [Text]) {
  for id in ids {
    at = find_unlanded(now, slots, bookings, id)
    if bookings[at].is_canceled { fail Refusal.canceled(id) }
    edit flight = bookings[at].flight
    if not flight.is_airborne {
      flight.is_airborne = true
      flight.earliest = slots[at].time
    }
  }
}

// Sets each flight's earliest time, unless it's canceled or is about to be. That way, reporting a
// delay doesn't cost an airline its reward.
fn apply_updates(
  now: Minute,
  slots: [Slot],
  edit bookings: List<Booking>,
  updates: [Update],
  cancellations: [Text],
) {
  var seen = Set<Text>()
  for update in updates {
    at = find_unlanded(now, slots, bookings, update.id)
    if not seen.add(update.id) { fail Refusal.updated_twice(update.id) }
    if not bookings[at].is_canceled and not cancellations.has(update.id) {
      bookings[at].flight.earliest = update.earliest
    }
  }
}
