// Revises a plan as the day goes on, and leaves its past alone.
part of plan

// What the planners know at the time `at`.
pub data Revision {
  at: Minute,
  per_hour: Rates? = none,  // From the first of the capacity's hours that starts at or after `at`.
  updates: List<Update> = [],
  takeoffs: List<Text> = [],
  swaps: List<(Text, Text)> = [],
  cancellations: List<Text> = [],
}

// A flight's new earliest time, which may be sooner or later.
pub data Update { id: Text, earliest: Minute }

// A flight's time before a whole revision, and after it.
pub data Change { flight: Flight, from: Minute, to: Minute }

// Closes the slots before the revision's time, and rations the rest again in the plan's own order,
// so that airlines keep the places that they won. Then it swaps, cancels and refills. Returns the
// changes in slot order, and the refill's moves. If it's refused, nothing changes.
pub fn Plan.revise(edit self, revision: Revision) -> (List<Change>, List<Move>) fails Refusal {
  if revision.at < @now { fail Refusal.before_last_revision }
  capacity = if revision.per_hour is some(rates) {
    @capacity.with_rates_from(revision.at, rates)
  } else {
    @capacity
  }

  var bookings = copy @bookings
  take_off(revision.at, @slots, edit bookings, revision.takeoffs)
  apply_updates(revision.at, @slots, edit bookings, revision.updates, revision.cancellations)
  var draft = ration_again(capacity, revision.at, @slots, bookings)
  moves = draft.swap_cancel_and_refill(revision.swaps, revision.cancellations)
  revised = draft.finish()
  changes = changes_between(self, revised)
  self = revised
  (changes, moves)
}

// Keeps the slots before `now` as they are, and hands out the later ones to all the other flights.
fn ration_again(capacity: Capacity, now: Minute, slots: [Slot], bookings: [Booking]) -> Draft {
  passed = slots.find_where(slot => slot.time >= now) else slots.size
  rest = hand_out_slots(capacity, now, bookings[passed..], :as_listed)
  Draft {
    capacity: rest.capacity,
    now,
    slots: slots[..passed] + rest.slots,
    bookings: bookings[..passed] + rest.bookings,
  }
}

fn changes_between(before: Plan, after: Plan) -> List<Change> {
  var times = Map<Text, Minute>()
  for at, slot in before.slots { times[before.bookings[at].flight.id] = slot.time }

  var changes = List<Change>()
  for at, slot in after.slots {
    booking = after.bookings[at]
    if booking.is_canceled { continue }
    from = times.get(booking.flight.id) else panic("it wasn't canceled, so it had a slot")
    if from != slot.time {
      changes.push(Change { flight: booking.flight, from, to: slot.time })
    }
  }

  changes
}
