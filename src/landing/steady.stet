// Proves that a revision with no news, or only takeoffs, changes no flight's time. It may still
// change slots, since a flight that takes off goes ahead of others in the same minute.
part of plan

// Whether the plan's gaps are filled, and this is a valid revision with no news but takeoffs.
spec fn Plan.is_steady_for(self, revision: Revision) -> Bool {
  has_no_usable_gap(@now, @slots, @bookings)
    and revision.at >= @now
    and revision.takeoffs.all(id => @may_take_off(revision.at, id))
    and revision.per_hour is none
    and revision.updates.is_empty()
    and revision.swaps.is_empty()
    and revision.cancellations.is_empty()
}

spec fn keeps_times(slots: [Slot], before: [Booking], after: [Booking]) -> Bool {
  every at, booking in after {
    every was, same in before {
      if booking.flight.id == same.flight.id { share_a_time(slots, at, was) }
    }
  }
}

// Whether two places have slots in the same minute, or both have none.
spec fn share_a_time(slots: [Slot], one: Int, other: Int) -> Bool {
  slots.get(one)?.time == slots.get(other)?.time
}

// What's left of `is_sound` after takeoffs, in a plan whose gaps are filled.
spec fn is_settled(capacity: Capacity, now: Minute, slots: [Slot], bookings: [Booking]) -> Bool {
  is_feasible(capacity, slots, bookings)
    and has_no_usable_gap(now, slots, bookings)
    and wastes_no_slot(capacity, now, slots, bookings)
    and delays_no_airborne(now, slots, bookings)
}

// Like `serves_airborne_first`, but an airborne flight may be behind others in its own minute.
spec fn delays_no_airborne(now: Minute, slots: [Slot], bookings: [Booking]) -> Bool {
  every later, booking in bookings {
    every earlier in 0..min(later, slots.size) {
      time = slots[earlier].time
      if booking.flight.is_airborne and time >= now and not share_a_time(slots, earlier, later) {
        bookings[earlier].flight.is_airborne or not booking.can_reach(time)
      }
    }
  }
}

spec fn Draft.repeats(self, slots: [Slot], bookings: [Booking]) -> Bool {
  @slots == slots
    and keeps_times(slots, bookings, @bookings)
    and has_no_usable_gap(@now, @slots, @bookings)
}

proof fn takeoffs_leave_it_settled(
  plan: Plan,
  revision: Revision,
  reported: [Booking],
  bookings: [Booking],
) {
  require plan.reflects(revision, revision.takeoffs, revision.updates, reported)
  require counts_notice(revision.at, plan.slots, reported, bookings)
  claim if plan.is_steady_for(revision) {
    is_settled(plan.capacity, revision.at, plan.slots, bookings)
  }
}

proof fn still_complete(plan: Plan, bookings: [Booking], again: Draft) {
  require is_permutation(again.bookings, bookings), bookings.size == plan.bookings.size
  require every at, was in plan.bookings {
    bookings[at].flight.id == was.flight.id and bookings[at].is_canceled == was.is_canceled
  }

  claim if again.repeats(plan.slots, bookings) {
    is_complete(again.slots, again.bookings)
      and keeps_times(plan.slots, plan.bookings, again.bookings)
  }
}

proof fn the_rest_is_settled(
  capacity: Capacity,
  now: Minute,
  slots: [Slot],
  bookings: [Booking],
  passed: Int,
) {
  require have_passed(now, slots, passed), is_settled(capacity, now, slots, bookings)
  claim is_settled(capacity, now, slots[passed..], bookings[passed..])
}

// Whether the draft is a rationing of `line`, in that order.
spec fn Draft.rations(self, line: [Booking], awaited: Set<Text>) -> Bool {
  have_passed(@now, @slots, 0)
    and is_permutation(@bookings, line)
    and is_by_priority(
      flights_with_notice(line),
      :as_listed,
      @slots,
      flights_with_notice(@bookings),
    )
    and is_by_turns(
      flights_with_notice(line),
      :as_listed,
      awaited,
      @slots,
      flights_with_notice(@bookings),
    )
    and are_left_in_order(
      flights_with_notice(line),
      :as_listed,
      @slots,
      flights_with_notice(@bookings),
    )
}

proof fn whole_plan_repeats(
  slots: [Slot],
  bookings: [Booking],
  awaited: Set<Text>,
  passed: Int,
  rest: Draft,
  whole: Draft,
) {
  require have_passed(rest.now, slots, passed),
    slots.size <= bookings.size,
    rest.rations(bookings[passed..], awaited)
  require whole.now == rest.now, whole.slots == slots[..passed] + rest.slots
  require whole.bookings == bookings[..passed] + rest.bookings
  claim if is_settled(rest.capacity, rest.now, slots, bookings) { whole.repeats(slots, bookings) }

  if is_settled(rest.capacity, rest.now, slots, bookings) {
    the_rest_is_settled(rest.capacity, rest.now, slots, bookings, passed)
    rationing_repeats(slots[passed..], bookings[passed..], awaited, rest)
    prove whole.slots == slots
  }
}

proof fn rationing_repeats(slots: [Slot], line: [Booking], awaited: Set<Text>, again: Draft) {
  require is_settled(again.capacity, again.now, slots, line), have_passed(again.now, slots, 0)
  require again.rations(line, awaited)
  claim again.repeats(slots, line)

  places = again.bookings.map(booking => Int(line.find(booking) else 0))
  prove every earners: List<Flight> {
    if uses_turns(
      flights_with_notice(line),
      :as_listed,
      awaited,
      again.slots,
      flights_with_notice(again.bookings),
      earners,
    ) {
      again.repeats(slots, line)
    }
  } by {
    repeats_from(slots, line, awaited, again, places, earners, 0)
  }
}

// Whether `served[at]` is `line[places[at]]`, with each place once.
spec fn came_from(served: [Booking], line: [Booking], places: [Int]) -> Bool {
  places.size == served.size == line.size
    and places.all_distinct(place => place)
    and (every at, place in places { 0 <= place < line.size and served[at] == line[place] })
    and every place, _ in line { places.has(place) }
}

// Whether the first `end` slots are the old ones, each with a flight that had that time. Each used
// its own turn, and none on the ground has passed another flight.
spec fn repeats_up_to(
  slots: [Slot],
  again: Draft,
  places: [Int],
  earners: [Flight],
  end: Int,
) -> Bool {
  0 <= end <= min(slots.size, again.slots.size)
    and earners.size == again.slots.size <= places.size == again.bookings.size
    and every at in 0..end {
      again.slots[at] == slots[at]
        and share_a_time(slots, places[at], at)
        and earners[at] == again.bookings[at].with_notice()
        and (earners[at].is_airborne or is_first_waiting(places, at, at))
    }
}

// Whether `places[first]` is the least of those from `next` on.
spec fn is_first_waiting(places: [Int], next: Int, first: Int) -> Bool {
  0 <= next <= first < places.size
    and every other in next..places.size { places[first] <= places[other] }
}

// The induction, slot by slot.
proof fn repeats_from(
  slots: [Slot],
  line: [Booking],
  awaited: Set<Text>,
  again: Draft,
  places: [Int],
  earners: [Flight],
  next: Int,
) {
  require is_settled(again.capacity, again.now, slots, line), have_passed(again.now, slots, 0)
  require have_passed(again.now, again.slots, 0), came_from(again.bookings, line, places)
  require is_by_priority(
    flights_with_notice(line),
    :as_listed,
    again.slots,
    flights_with_notice(again.bookings),
  )
  require uses_turns(
    flights_with_notice(line),
    :as_listed,
    awaited,
    again.slots,
    flights_with_notice(again.bookings),
    earners,
  )
  require repeats_up_to(slots, again, places, earners, next)
  decreases slots.size - next
  claim again.repeats(slots, line)

  if next < places.size {
    first = first_waiting(places, next)
    first_waiting_is_due(slots, places, next, first)
    next_slot_repeats(slots, line, again, places, next, first)
    if next < slots.size {
      next_time_repeats(slots, line, awaited, again, places, earners, next, first)
      repeats_from(slots, line, awaited, again, places, earners, next + 1)
    }
  }
}

spec fn first_waiting(places: [Int], next: Int) -> Int {
  decreases max(places.size - next, 0)
  claim if 0 <= next < places.size { is_first_waiting(places, next, result) }

  if not (0 <= next < places.size - 1) { return next }
  later = first_waiting(places, next + 1)
  if places[next] <= places[later] { next } else { later }
}

// The first flight that's waiting had the time of the next slot, since each minute has as many
// flights as slots.
proof fn first_waiting_is_due(slots: [Slot], places: [Int], next: Int, first: Int) {
  require are_in_order(slots), is_first_waiting(places, next, first), next <= slots.size
  require places.all_distinct(place => place), every place in places { 0 <= place < places.size }
  require every at in 0..next { share_a_time(slots, places[at], at) }
  claim share_a_time(slots, places[first], next)

  // If it had a later place, the flights that are waiting wouldn't all fit behind it.
  pigeonhole_in_range(places[next..], place => place, places[first], places.size)
  due = held_time(slots, places[first])
  if not share_a_time(slots, places[first], next) {
    // If it had an earlier minute, the slots up to then would have had one flight too many.
    end = slots.find_where(slot => slot.time > due) else slots.size
    pigeonhole_in_range(places[..end] + [places[first]], place => place, 0, end)
  }
}

// Neither plan skips a slot that a waiting flight can reach.
proof fn next_slot_repeats(
  slots: [Slot],
  line: [Booking],
  again: Draft,
  places: [Int],
  next: Int,
  first: Int,
) {
  require is_settled(again.capacity, again.now, slots, line), have_passed(again.now, slots, 0)
  require have_passed(again.now, again.slots, 0), came_from(again.bookings, line, places)
  require is_first_waiting(places, next, first), next <= min(slots.size, again.slots.size)
  require every at in 0..next { again.slots[at] == slots[at] }
  require share_a_time(slots, places[first], next)
  claim again.slots.get(next) == slots.get(next)

  if next < slots.size {
    prove next < again.slots.size and not slots[next].is_before(again.slots[next])
  }

  if next < again.slots.size {
    slot = again.slots[next]

    // So the old plan can't have skipped this slot.
    prove next < slots.size and not slot.is_before(slots[next])
  }
}

// The next slot goes to the first flight that's waiting, or to an airborne one of the same minute.
proof fn next_time_repeats(
  slots: [Slot],
  line: [Booking],
  awaited: Set<Text>,
  again: Draft,
  places: [Int],
  earners: [Flight],
  next: Int,
  first: Int,
) {
  require is_settled(again.capacity, again.now, slots, line), have_passed(again.now, slots, 0)
  require came_from(again.bookings, line, places), is_first_waiting(places, next, first)
  require is_by_priority(
    flights_with_notice(line),
    :as_listed,
    again.slots,
    flights_with_notice(again.bookings),
  )
  require uses_turns(
    flights_with_notice(line),
    :as_listed,
    awaited,
    again.slots,
    flights_with_notice(again.bookings),
    earners,
  )
  require repeats_up_to(slots, again, places, earners, next)
  require next < slots.size, again.slots.get(next) == slots[next]
  require share_a_time(slots, places[first], next)
  claim repeats_up_to(slots, again, places, earners, next + 1)

  flights = flights_with_notice(line)
  served = flights_with_notice(again.bookings)
  prove every at, place in places { flights[place] == served[at] }
  prove every place, flight in flights { flights.find(flight) == place }
  if served[next].is_airborne {
    // One from a later minute would already have been ahead of the first flight that's waiting.
    prove share_a_time(slots, places[next], next)
  } else {
    // The first flight that's waiting still has its own turn.
    prove flights.has(served[first]) and not earners[..next].has(served[first])

    // So that turn isn't ahead of the one that was used.
    prove not is_ahead(flights, :as_listed, served[first], earners[next])
    turn = flights.find(earners[next]) else 0
    earner = places.find(turn) else 0
    prove places[earner] == turn and served[earner] == earners[next]
  }
}
