// Proves that a revision with no news, or only takeoffs, changes no flight's time. It may still
// change slots, since a flight that takes off goes ahead of others in the same minute.
part of plan

// What's left of `is_sound` after takeoffs, in a plan whose gaps are filled.
spec fn is_settled(capacity: Capacity, now: Minute, slots: [Slot], bookings: [Booking]) -> Bool {
  is_feasible(capacity, slots, bookings)
    and has_no_usable_gap(now, slots, bookings)
    and wastes_no_slot(capacity, now, slots, bookings)
    and delays_no_airborne(now, slots, bookings)
}

// Like `serves_airborne_first`, but an airborne flight may be behind others in its own minute.
spec fn delays_no_airborne(now: Minute, slots: [Slot], bookings: [Booking]) -> Bool {
  every later, booking in bookings {
    every earlier in 0..min(later, slots.size) {
      time = slots[earlier].time
      if booking.flight.is_airborne and time >= now and not share_a_time(slots, earlier, later) {
        bookings[earlier].flight.is_airborne or not booking.can_reach(time)
      }
    }
  }
}

spec fn Draft.repeats(self, slots: [Slot], bookings: [Booking]) -> Bool {
  @slots == slots
    and keeps_times(slots, bookings, @bookings)
    and has_no_usable_gap(@now, @slots, @bookings)
}

proof fn takeoffs_leave_it_settled(
  plan: Plan,
  revision: Revision,
  reported: [Booking],
  bookings: [Booking],
) {
  require plan.reflects(revision, revision.takeoffs, revision.updates, reported)
  require counts_notice(revision.at, plan.slots, reported, bookings)
  claim if plan.is_steady_for(revision) {
    is_settled(plan.capacity, revision.at, plan.slots, bookings)
  }
}

proof fn still_complete(plan: Plan, bookings: [Booking], again: Draft) {
  require is_permutation(again.bookings, bookings), bookings.size == plan.bookings.size
  require every at, was in plan.bookings {
    bookings[at].flight.id == was.flight.id and bookings[at].is_canceled == was.is_canceled
  }

  claim if again.repeats(plan.slots, bookings) {
    is_complete(again.slots, again.bookings)
      and keeps_times(plan.slots, plan.bookings, again.bookings)
  }
}

proof fn the_rest_is_settled(
  capacity: Capacity,
  now: Minute,
  slots: [Slot],
  bookings: [Booking],
  passed: Int,
) {
  require have_passed(now, slots, passed), is_settled(capacity, now, slots, bookings)
  claim is_settled(capacity, now, slots[passed..], bookings[passed..])
}

proof fn whole_plan_repeats(handout: Handout, slots: [Slot], bookings: [Booking], whole: Draft) {
  require handout.is_by_rules(), handout.continues(slots, bookings, whole)
  claim if is_settled(whole.capacity, whole.now, slots, bookings) { whole.repeats(slots, bookings) }

  if is_settled(whole.capacity, whole.now, slots, bookings) {
    the_rest_is_settled(whole.capacity, whole.now, slots, bookings, slots.size - handout.held.size)
    repeats_from(handout, 0)
  }
}

spec fn Handout.is_settled(self) -> Bool {
  @is_by_rules() and is_settled(@draft.capacity, @draft.now, @held, @line)
}

// Whether the first `end` slots are the old ones, each with a flight that had that time. Each used
// its own turn, and none on the ground has passed another flight.
spec fn Handout.repeats_up_to(self, end: Int) -> Bool {
  0 <= end <= min(@held.size, @draft.slots.size)
    and @turns.size == @draft.slots.size <= @places.size == @draft.bookings.size
    and every at in 0..end {
      @draft.slots[at] == @held[at]
        and share_a_time(@held, @places[at], at)
        and @turns[at] == @places[at]
        and (@draft.bookings[at].flight.is_airborne or is_first_waiting(@places, at, at))
    }
}

// Whether `places[first]` is the least of those from `next` on.
spec fn is_first_waiting(places: [Int], next: Int, first: Int) -> Bool {
  0 <= next <= first < places.size
    and every other in next..places.size { places[first] <= places[other] }
}

// The induction, slot by slot.
proof fn repeats_from(handout: Handout, next: Int) {
  require handout.is_settled(), handout.repeats_up_to(next)
  decreases handout.held.size - next
  claim handout.draft.repeats(handout.held, handout.line)

  if next < handout.places.size {
    first = first_waiting(handout.places, next)
    first_waiting_is_due(handout.held, handout.places, next, first)
    next_slot_repeats(handout, next, first)
    if next < handout.held.size {
      next_time_repeats(handout, next, first)
      repeats_from(handout, next + 1)
    }
  }
}

spec fn first_waiting(places: [Int], next: Int) -> Int {
  decreases max(places.size - next, 0)
  claim if 0 <= next < places.size { is_first_waiting(places, next, result) }

  if not (0 <= next < places.size - 1) { return next }
  later = first_waiting(places, next + 1)
  if places[next] <= places[later] { next } else { later }
}

// The first flight that's waiting had the time of the next slot, since each minute has as many
// flights as slots.
proof fn first_waiting_is_due(slots: [Slot], places: [Int], next: Int, first: Int) {
  require are_in_order(slots), is_first_waiting(places, next, first), next <= slots.size
  require places.all_distinct(place => place), every place in places { 0 <= place < places.size }
  require every at in 0..next { share_a_time(slots, places[at], at) }
  claim share_a_time(slots, places[first], next)

  // If it had a later place, the flights that are waiting wouldn't all fit behind it.
  pigeonhole_in_range(places[next..], place => place, places[first], places.size)
  due = held_time(slots, places[first])
  if not share_a_time(slots, places[first], next) {
    // If it had an earlier minute, the slots up to then would have had one flight too many.
    end = slots.find_where(slot => slot.time > due) else slots.size
    pigeonhole_in_range(places[..end] + [places[first]], place => place, 0, end)
  }
}

// Neither plan skips a slot that a waiting flight can reach.
proof fn next_slot_repeats(handout: Handout, next: Int, first: Int) {
  spec held = handout.held
  spec slots = handout.draft.slots

  require handout.is_settled(), handout.repeats_up_to(next)
  require is_first_waiting(handout.places, next, first),
    share_a_time(held, handout.places[first], next)

  claim slots.get(next) == held.get(next)

  if next < held.size {
    prove next < slots.size and not held[next].is_before(slots[next])
  }

  if next < slots.size {
    // So the old plan can't have skipped this slot.
    prove next < held.size and not slots[next].is_before(held[next])
  }
}

// The next slot goes to the first flight that's waiting, or to an airborne one of the same minute.
proof fn next_time_repeats(handout: Handout, next: Int, first: Int) {
  spec places = handout.places
  spec turns = handout.turns

  require handout.is_settled(), handout.repeats_up_to(next)
  require is_first_waiting(places, next, first), share_a_time(handout.held, places[first], next)
  require next < handout.held.size, handout.draft.slots.get(next) == handout.held[next]

  claim handout.repeats_up_to(next + 1)

  // The first flight that's waiting still has its own turn.
  prove handout.is_fair(next) and not turns[..next].has(places[first])

  // So that turn isn't ahead of the one that was used.
  prove not handout.is_ahead(places[first], turns[next])
  if handout.line[places[next]].flight.is_airborne {
    // One from a later minute would already have been ahead of the first flight that's waiting.
    prove share_a_time(handout.held, places[next], next)
  } else {
    // The turn is a waiting flight's, so it can only be the first one's.
    prove places.has(turns[next])
    prove turns[next] == places[first]
  }
}
