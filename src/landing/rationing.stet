// Hands out the slots to the airlines, turn by turn. turn_queue.stet decides who gets each one.
part of plan

// A day is first rationed by schedule, with ties as listed. A revision keeps the plan's order.
// Either way, airborne flights come first.
type Order = by_schedule | as_listed

fn Order.priority(self, flight: Flight) -> (Bool, Minute) {
  match self {
    :by_schedule => flight.priority()
    :as_listed => (not flight.is_airborne, 0)
  }
}

// Gives each slot to the first airborne flight that can reach it, or else to the airline with the
// first turn that can be used. Include the flights that will be canceled, since the turns that they
// earn are their airlines' reward.
pub fn Plan.ration(capacity: Capacity, flights: [Flight]) -> Plan fails Refusal {
  claim terminates
  claim never panics

  // A day is only refused if an id is repeated, or there's no way at all to land every flight.
  claim every way: List<Slot> {
    if flights.all_distinct(flight => flight.id) and lands_everyone(capacity, 0, flights, way) {
      succeeds
    }
  }

  // The refusal says which of those it was, and names a flight that it's about.
  claim if flights.all_distinct(flight => flight.id) {
    succeeds or (fails :no_slot(id) and flights.any(flight => flight.id == id))
  } else {
    fails :listed_twice(id) and flights.count(flight => flight.id == id) > 1
  }

  claim if succeeds {
    result.capacity == capacity and result.now == 0 and not result.is_revised
  }

  claim if succeeds {
    is_permutation(flights_with_notice(result.bookings), flights)
  }

  claim if succeeds {
    every at, booking in result.bookings {
      not booking.is_canceled and booking.rationed == result.slots[at].time
    }
  }

  claim if succeeds {
    is_by_turns(flights, :by_schedule, Set(), result.slots, flights_with_notice(result.bookings))
  }

  claim if succeeds {
    is_by_priority(flights, :by_schedule, result.slots, flights_with_notice(result.bookings))
  }

  claim if succeeds { wastes_no_slot(capacity, 0, result.slots, result.bookings) }

  draft = first_draft(capacity, flights)
  proof stranded_only_if_too_few(draft, 0, flights)
  draft.finish(is_revised: false)
}

// The day's first rationing, which gives each flight its `rationed` time.
fn first_draft(capacity: Capacity, flights: [Flight]) -> Draft {
  claim terminates
  claim never panics
  claim succeeds == flights.all_distinct(flight => flight.id)
  claim succeeds or (fails :listed_twice(id) and flights.count(flight => flight.id == id) > 1)
  claim if succeeds {
    result.capacity == capacity
      and result.now == 0
      and is_permutation(flights_with_notice(result.bookings), flights)
      and is_by_priority(flights, :by_schedule, result.slots, flights_with_notice(result.bookings))
      and is_by_turns(
        flights,
        :by_schedule,
        Set(),
        result.slots,
        flights_with_notice(result.bookings),
      )
      and every at, booking in result.bookings {
        not booking.is_canceled
          and booking.not_before == 0
          and booking.rationed == result.slots.get(at)?.time
      }
  }

  refuse_repeated_ids(flights)
  unserved = flights.map(flight => Booking { flight, rationed: none })
  var draft = hand_out_slots(capacity, 0, unserved, :by_schedule, awaited: Set())
  spec served = draft
  for at in 0..draft.slots.size { draft.bookings[at].rationed = draft.slots[at].time }

  prove flights_with_notice(unserved) == flights
    and flights_with_notice(draft.bookings) == flights_with_notice(served.bookings)
  draft
}

// Rations the slots from `now` until they run out. The flights that are left stay in the draft
// without one. `awaited` has the ids of those whose turns wait for them.
fn hand_out_slots(
  capacity: Capacity,
  now: Minute,
  unserved: [Booking],
  order: Order,
  awaited: Set<Text>,
) -> Draft {
  spec flights = flights_with_notice(unserved)

  proved require unserved.all_distinct(booking => booking.flight.id)
  proved require cancels_no_airborne(unserved)
  claim terminates
  claim never panics
  claim result.capacity == capacity and result.now == now
  claim every slot in result.slots { slot.time >= now }
  claim is_permutation(result.bookings, unserved)
  claim is_by_priority(flights, order, result.slots, flights_with_notice(result.bookings))
  claim is_by_turns(flights, order, awaited, result.slots, flights_with_notice(result.bookings))
  claim are_left_in_order(flights, order, result.slots, flights_with_notice(result.bookings))

  line = unserved.sorted_by(booking => order.priority(booking.flight))
  var queue = Queue(line.map(booking => booking.with_notice()), awaited)
  spec in_order = queue.flights

  // The sort is stable, so flights that tie stay as listed.
  prove is_in_order(flights, order, in_order)

  var slots = List<Slot>(), bookings = List<Booking>(), next = capacity.first_slot(now)
  spec var landed: List<Size> = []
  spec var used: List<Size> = []
  while not queue.waiting.is_empty() {
    // Each pass lands a flight, or skips to a slot that one of them can reach.
    decreases (queue.waiting.size, Int(next is some(free) and not queue.can_fill(free.time)))

    // Every slot so far went by the rules.
    invariant has_come_to(queue, slots, landed, used)
    invariant bookings.size == slots.size
      and every at, booking in bookings { booking == line[landed[at]] }

    invariant are_in_order(slots)
      and every slot in slots { capacity.offers(slot) and slot.time >= now }
    invariant if next is some(free) {
      capacity.offers(free) and free.time >= now and every slot in slots { slot.is_before(free) }
    }

    // A slot is only skipped if nobody in the queue can reach it.
    invariant wastes_no_slot(capacity, now, slots, bookings)
    invariant every other: Slot {
      every place in queue.waiting {
        if capacity.offers(other) and other.time >= now and in_order[place].can_reach(other.time) {
          slots.has(other) or is_no_later(next, other)
        }
      }
    }

    slot = next else break
    spec before = queue
    if queue.serve(slot.time) is some(served) {
      proof one_more_lands(before, queue, slots, landed, used, slot, served)
      spec landed = landed + [served.place]
      spec used = used + [served.turn]
      slots.push(slot)
      bookings.push(line[served.place])
      next = capacity.slot_after(slot)
    } else {
      next = capacity.first_slot(queue.first_ready())
    }
  }

  bookings.append(queue.waiting.map(place => line[place]))
  proof rules_were_kept(
    flights,
    order,
    awaited,
    queue,
    slots,
    flights_with_notice(bookings),
    landed,
    used,
  )
  proof permutation_distinct(flights_with_notice(bookings), flights, flight => flight.id)
  proof same_flights_same_bookings(bookings, unserved)
  proof airborne_are_ahead(flights, order, now, slots, bookings)
  Draft { capacity, now, slots, bookings }
}

fn refuse_repeated_ids(flights: [Flight]) {
  claim succeeds == flights.all_distinct(flight => flight.id)
  claim succeeds or (fails :listed_twice(id) and flights.count(flight => flight.id == id) > 1)

  var seen = Set<Text>()
  for at, flight in flights {
    invariant every id in seen { flights[..at].any(earlier => earlier.id == id) }

    if not seen.add(flight.id) { fail Refusal.listed_twice(flight.id) }
  }
}
