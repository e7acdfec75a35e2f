// Proves that multiplying the rates makes no flight later. There's still a slot at each of the old
// times, so each turn is spent by its flight's old time (pace.stet). The flight gets that slot, in
// the refill if not before (recovery.stet).
part of plan

// Whether the plan's gaps are filled, and the capacity has a slot at the time of each of its own.
spec fn has_room(capacity: Capacity, now: Minute, slots: [Slot], bookings: [Booking]) -> Bool {
  any same: List<Slot> {
    have_same_times(same, slots) and still_fits(capacity, now, same, bookings)
  }
}

spec fn have_same_times(one: [Slot], other: [Slot]) -> Bool {
  one.size == other.size and every at, slot in one { slot.time == other[at].time }
}

// What's left of `is_sound` once there are more slots, in a plan whose gaps are filled. Every
// flight could be left where it is, though that would waste the new ones.
spec fn still_fits(capacity: Capacity, now: Minute, slots: [Slot], bookings: [Booking]) -> Bool {
  is_feasible(capacity, slots, bookings)
    and has_no_usable_gap(now, slots, bookings)
    and is_complete(slots, bookings)
    and serves_airborne_first(now, slots, bookings)
}

// The slot that has the same place in its hour, once the rates are multiplied.
spec fn renumbered(before: Capacity, after: Capacity, slot: Slot) -> Slot {
  hour = max(slot.time - before.start, 0) / 60
  factor = Int(after.rate(hour)) / max(Int(before.rate(hour)), 1)
  Slot { time: slot.time, number: u32.of(Int(slot.number) * factor) else 0 }
}

proof fn slot_is_kept(before: Capacity, after: Capacity, slot: Slot, later: Slot) {
  require multiplies_rates(before, after), before.offers(slot), before.offers(later)
  claim after.offers(renumbered(before, after, slot))
  claim if slot.is_before(later) {
    renumbered(before, after, slot).is_before(renumbered(before, after, later))
  }

  hour = (slot.time - before.start) / 60
  rate = Int(before.rate(hour))
  factor = Int(after.rate(hour)) / rate
  minute_is_kept(slot.number, rate, factor)
}

proof fn minute_is_kept(number: Int, rate: Int, factor: Int) {
  require 0 <= number < rate, factor >= 1
  claim 0 <= number * factor < rate * factor
  claim number * factor * 60 / (rate * factor) == number * 60 / rate
}

proof fn multiplying_leaves_room(
  plan: Plan,
  revision: Revision,
  reported: [Booking],
  bookings: [Booking],
) {
  spec capacity = plan.capacity_after(revision)

  require plan.reflects(revision, revision.takeoffs, revision.updates, reported)
  require counts_notice(revision.at, plan.slots, reported, bookings)

  claim if plan.is_sped_up_by(revision) { has_room(capacity, revision.at, plan.slots, bookings) }

  if plan.is_sped_up_by(revision) {
    same = plan.slots.map(slot => renumbered(plan.capacity, capacity, slot))
    prove every later, slot in same {
      every at in 0..=later {
        capacity.offers(same[at]) and (at == later or same[at].is_before(slot))
      }
    } by {
      slot_is_kept(plan.capacity, capacity, plan.slots[at], plan.slots[later])
    }

    prove have_same_times(same, plan.slots) and still_fits(capacity, revision.at, same, bookings)
  }
}

// Whether a refill will leave no flight of the draft later than it was.
spec fn Draft.will_recover(self, slots: [Slot], bookings: [Booking]) -> Bool {
  any claimants: List<Booking> {
    leads_to(@now, @slots, @bookings, claimants)
      and are_no_later(slots, bookings, @slots, claimants)
  }
}

proof fn refilled_plan_is_no_later(
  plan: Plan,
  bookings: [Booking],
  again: Draft,
  after: [Booking],
  moves: [Move],
) {
  require bookings.size == plan.bookings.size
  require every at, was in plan.bookings { bookings[at].flight.id == was.flight.id }
  claim if again.will_recover(plan.slots, bookings)
      and is_refill(again.now, again.slots, again.bookings, after, moves) {
    is_complete(again.slots, after) and are_no_later(plan.slots, plan.bookings, again.slots, after)
  }

  prove every claimants: List<Booking> {
    if leads_to(again.now, again.slots, again.bookings, claimants)
        and is_refill(again.now, again.slots, again.bookings, after, moves) {
      every at, booking in after { booking.is_canceled or claimants.get(at) == booking }
    }
  } by {
    refill_recovers(again.now, again.slots, again.bookings, after, moves, claimants)
  }
}

proof fn whole_plan_recovers(handout: Handout, slots: [Slot], bookings: [Booking], whole: Draft) {
  spec is_all_awaited = awaits_all(handout.awaited, handout.line)

  require handout.is_by_rules(), handout.continues(slots, bookings, whole)

  claim if is_all_awaited and has_room(whole.capacity, whole.now, slots, bookings) {
    whole.will_recover(slots, bookings)
  }

  passed = slots.size - handout.held.size
  rest = handout.draft
  prove every same: List<Slot> {
    if is_all_awaited
        and have_same_times(same, slots)
        and still_fits(rest.capacity, rest.now, same, bookings) {
      rest.will_recover(handout.held, handout.line)
    }
  } by {
    rationing_recovers(Handout { ..handout, held: same[passed..] })
  }

  prove every claimants: List<Booking> {
    if leads_to(rest.now, rest.slots, rest.bookings, claimants)
        and are_no_later(handout.held, handout.line, rest.slots, claimants) {
      whole.will_recover(slots, bookings)
    }
  } by {
    prove leads_to(whole.now, whole.slots, whole.bookings, bookings[..passed] + claimants)
    prove are_no_later(slots, bookings, whole.slots, bookings[..passed] + claimants)
  }
}
