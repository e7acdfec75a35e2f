// Revises a plan as the day goes on, and leaves its past alone.
part of plan

// What the planners know at the time `at`.
pub data Revision {
  at: Minute,
  per_hour: Rates? = none,  // From the first of the capacity's hours that starts at or after `at`.
  updates: List<Update> = [],
  takeoffs: List<Text> = [],
  swaps: List<(Text, Text)> = [],
  cancellations: List<Text> = [],
}

// A flight's new earliest time, which may be sooner or later.
pub data Update { id: Text, earliest: Minute }

// A flight's time before a whole revision, and after it.
pub data Change { flight: Flight, from: Minute, to: Minute }

// Closes the slots before the revision's time, and rations the rest again in the plan's own order,
// so that airlines keep the places that they won. Then it swaps, cancels and refills. Returns the
// changes in slot order, and the refill's moves. If it's refused, nothing changes.
pub fn Plan.revise(edit self, revision: Revision) -> (List<Change>, List<Move>) fails Refusal {
  spec was = old self

  claim terminates
  claim never panics
  claim if fails { identical(self, was) }
  claim (fails :before_last_revision) == (revision.at < was.now)

  // The past is closed as it stood, and no later gap is left that a flight could use.
  claim if succeeds {
    @now == revision.at
      and @is_revised
      and are_same_before(revision.at, was, self)
      and has_no_usable_gap(@now, @slots, @bookings)
  }

  claim if succeeds { @capacity == was.capacity_after(revision) }
  claim if succeeds { gives_notice(was, @now, @slots, @bookings) }
  claim if succeeds { result.0 == changes_up_to(was, self, @slots.size) }

  // Before its notice is counted from its new times, the plan has the same bookings but for the
  // news and the cancellations. Without swaps, the moves are a refill of the new rationing.
  claim if succeeds {
    bookings = was.bookings_for(revision)
    capacity = was.capacity_after(revision)
    rationed = ration_again(capacity, revision.at, was.slots, bookings, revision.cancellations)
    any draft: Draft {
      draft.follows(rationed, revision.swaps, revision.cancellations, result.1)
        and is_permutation(draft.bookings, after_canceling(bookings, revision.cancellations))
        and @slots == draft.slots
        and counts_notice(@now, @slots, draft.bookings, @bookings)
    }
  }

  // Without swaps, nothing else is refused but bad news, a bad cancellation or the lack of a slot.
  claim if revision.at >= was.now
      and revision.swaps.is_empty()
      and was.bookings_after(revision) returns reported
      and are_on_ground(flights_with_notice(reported), revision.cancellations)
      and not revision.cancellations.any(
        id => has_landed(revision.at, was.slots, was.bookings, id)
      ) {
    succeeds or fails :no_slot(_)
  }

  // The capacity only runs out if there's no way at all to land the flights that are still to come,
  // and the refusal names one of those.
  claim if fails :no_slot(id) {
    reported = after_canceling(was.bookings_for(revision), revision.cancellations)
    to_come = flying_with_notice(reported[count_passed(revision.at, was.slots)..])
    to_come.any(flight => flight.id == id) and every way: List<Slot> {
      not lands_everyone(was.capacity_after(revision), revision.at, to_come, way)
    }
  }

  // Once the gaps are filled, takeoffs alone are accepted, and change no flight's time.
  claim if was.is_steady_for(revision) {
    succeeds
      and @slots == was.slots
      and keeps_times(@slots, was.bookings, @bookings)
      and result.0.is_empty()
      and result.1.is_empty()
  }

  // Once they're filled, multiplying the rates is accepted too, and makes no flight later.
  claim if was.is_sped_up_by(revision) {
    succeeds and are_no_later(was.slots, was.bookings, @slots, @bookings)
  }

  if revision.at < @now { fail Refusal.before_last_revision }
  var draft = @rationed_for(revision)
  moves = draft.swap_cancel_and_refill(revision.swaps, revision.cancellations)
  proof revision_keeps_promises(self, revision, draft, moves)
  revised = draft.finish(is_revised: true)
  changes = changes_between(self, revised)
  self = revised
  (changes, moves)
}

// The revision's steps up to its swaps: the new rates, the news and the rationing.
fn Plan.rationed_for(self, revision: Revision) -> Draft {
  bookings = @bookings_for(revision)
  ration_again(@capacity_after(revision), revision.at, @slots, bookings, revision.cancellations)
}

fn Plan.bookings_for(self, revision: Revision) -> List<Booking> {
  count_notice(revision.at, @slots, @bookings_after(revision))
}

fn Plan.capacity_after(self, revision: Revision) -> Capacity {
  rates = revision.per_hour else return @capacity
  @capacity.with_rates_from(revision.at, rates)
}

// Keeps the slots before `now` as they are, and hands out the later ones to all the other flights.
fn ration_again(
  capacity: Capacity,
  now: Minute,
  slots: [Slot],
  bookings: [Booking],
  cancellations: [Text],
) -> Draft {
  spec kept = count_passed(now, slots)

  proved require are_in_order(slots) and slots.size <= bookings.size
  proved require bookings.all_distinct(booking => booking.flight.id)
  proved require every at, slot in slots {
    if slot.time < now { capacity.offers(slot) and bookings[at].can_reach(slot.time) }
  }

  proved require cancels_no_airborne(bookings)
  claim terminates
  claim never panics
  claim result.capacity == capacity and result.now == now
  claim is_permutation(result.bookings, bookings)

  // The rest go out by the rules of any rationing, in the order that they had.
  claim have_passed(now, result.slots, kept)
    and result.slots[..kept] == slots[..kept]
    and result.bookings[..kept] == bookings[..kept]
    and is_by_turns(
      flights_with_notice(bookings[kept..]),
      :as_listed,
      awaited_flights(slots[kept..], bookings[kept..], cancellations),
      result.slots[kept..],
      flights_with_notice(result.bookings[kept..]),
    )
    and is_by_priority(
      flights_with_notice(bookings[kept..]),
      :as_listed,
      result.slots[kept..],
      flights_with_notice(result.bookings[kept..]),
    )
  claim if is_settled(capacity, now, slots, bookings) { result.repeats(slots, bookings) }
  claim if has_room(capacity, now, slots, bookings) and cancellations.is_empty() {
    result.will_recover(slots, bookings)
  }

  passed = count_passed(now, slots)
  awaited = awaited_flights(slots[passed..], bookings[passed..], cancellations)
  rest = hand_out_slots(capacity, now, bookings[passed..], :as_listed, awaited)
  spec rationed = rest
  whole = Draft {
    capacity: rest.capacity,
    now,
    slots: slots[..passed] + rest.slots,
    bookings: bookings[..passed] + rest.bookings,
  }

  proof rationing_keeps_places(slots, bookings, awaited, passed, rationed, whole)
  whole
}

// The ids of the flights whose turns wait for them, so that a slot which is too soon doesn't cost
// one its place. If a flight is canceled or can't keep its time, its airline may use the turn at
// once.
fn awaited_flights(slots: [Slot], bookings: [Booking], cancellations: [Text]) -> Set<Text> {
  proved require slots.size <= bookings.size
  proved require bookings.all_distinct(booking => booking.flight.id)
  claim terminates
  claim never panics
  claim every at, booking in bookings {
    is_canceled = booking.is_canceled or cancellations.has(booking.flight.id)
    keeps_time = at < slots.size and booking.flight.can_reach(slots[at].time)
    result.has(booking.flight.id) == (keeps_time and not is_canceled)
  }

  canceled = Set.of(cancellations)
  var awaited = Set<Text>()
  for at, slot in slots {
    flight = bookings[at].flight
    if not bookings[at].is_canceled
        and not canceled.has(flight.id)
        and flight.can_reach(slot.time) {
      awaited.add(flight.id)
    }
  }

  awaited
}

fn changes_between(before: Plan, after: Plan) -> List<Change> {
  proved require adds_no_flight(before.bookings, after.bookings)
  claim terminates
  claim never panics
  claim result == changes_up_to(before, after, after.slots.size)
  claim if after.slots == before.slots
      and keeps_times(after.slots, before.bookings, after.bookings) {
    result.is_empty()
  }

  var times = Map<Text, Minute>()
  for at, slot in before.slots {
    invariant every done in 0..at {
      times.get(before.bookings[done].flight.id) == before.slots[done].time
    }

    times[before.bookings[at].flight.id] = slot.time
  }

  var changes = List<Change>()
  for at, slot in after.slots {
    invariant changes == changes_up_to(before, after, at)
    invariant if after.slots == before.slots
        and keeps_times(after.slots, before.bookings, after.bookings) {
      changes.is_empty()
    }

    booking = after.bookings[at]
    if booking.is_canceled { continue }
    from = times.get(booking.flight.id) else panic("it wasn't canceled, so it had a slot")
    if from != slot.time {
      changes.push(Change { flight: booking.flight, from, to: slot.time })
    }
  }

  changes
}
