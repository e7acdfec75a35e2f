// Proves that if every flight could be left where it is, a revision's rationing spends each turn no
// later than the slot that its flight had.
part of plan

// Whether just the canceled flights' turns don't wait.
spec fn awaits_all(awaited: Set<Text>, line: [Booking]) -> Bool {
  every booking in line { awaited.has(booking.flight.id) != booking.is_canceled }
}

// Whether every flight could be left where it is, and its turn waits for it unless it's canceled.
spec fn Handout.has_room(self) -> Bool {
  @is_by_rules()
    and still_fits(@draft.capacity, @draft.now, @held, @line)
    and awaits_all(@awaited, @line)
}

// Whether, for the first `end` slots, no turn was left unspent past the slot that its flight had,
// and only canceled flights were served ahead of their own turns.
spec fn Handout.keeps_up(self, end: Int) -> Bool {
  0 <= end <= @draft.slots.size <= @turns.size <= @places.size and every at in 0..end {
    (@line.get(@places[at])?.is_canceled == true or @turns[..at + 1].has(@places[at]))
      and every turn, slot in @held {
        @turns[..at + 1].has(turn) or @draft.slots[at].is_before(slot)
      }
  }
}

// The induction, slot by slot.
proof fn turns_keep_up(handout: Handout, end: Int) {
  require handout.has_room(), 0 <= end <= handout.draft.slots.size
  claim handout.keeps_up(end)

  if end > 0 {
    next = end - 1
    turns_keep_up(handout, next)
    no_turn_is_overdue(handout, next)
    no_flight_jumps_ahead(handout, next)
    prove every turn, slot in handout.held {
      if not handout.turns[..end].has(turn) { handout.draft.slots[next].is_before(slot) }
    } by {
      turn_has_a_flight(handout, next, turn)
      prove handout.is_fair(next)
    }
  }
}

// Whether there's a next slot for each unspent turn, no later than the one that its flight had.
spec fn Handout.is_in_time(self, next: Int) -> Bool {
  0 <= next <= @turns.size and every turn, slot in @held {
    @turns[..next].has(turn) or is_no_later(@draft.slots.get(next), slot)
  }
}

proof fn no_turn_is_overdue(handout: Handout, next: Int) {
  require handout.has_room(), handout.keeps_up(next)
  claim handout.is_in_time(next)

  prove every turn, slot in handout.held {
    if not handout.turns[..next].has(turn) { is_no_later(handout.draft.slots.get(next), slot) }
  } by {
    turn_has_a_flight(handout, next, turn)
  }
}

// An unspent turn can go to its own flight or, if that's canceled, perhaps to one that's ahead of
// it.
proof fn turn_has_a_flight(handout: Handout, next: Int, turn: Int) {
  require handout.has_room(), handout.keeps_up(next)
  require 0 <= turn < handout.line.size, not handout.turns[..next].has(turn)
  claim any at, place in handout.places {
    at >= next and place <= turn and handout.may_use(place, turn)
  }

  if handout.line[turn].is_canceled and not any at, place in handout.places {
    at >= next and place <= turn and handout.may_use(place, turn)
  } {
    // Otherwise those flights were all served by their airline's earlier turns, which are too few.
    own = range_list(0, turn).filter(place => handout.may_use(place, turn))
    prove every at in 0..next {
      if handout.may_use(handout.places[at], turn) { own.has(handout.turns[at]) }
    } by {
      prove handout.is_fair(at)
      prove range_list(0, turn)[handout.turns[at]] == handout.turns[at]
    }

    served = (own + [turn]).map(place => Int(handout.places.find(place) else 0))
    prove every at, place in own + [turn] {
      0 <= served[at] < next
        and handout.places[served[at]] == place
        and own.has(handout.turns[served[at]])
    }

    prove served.all_distinct(at => at)
    pigeonhole(served, at => handout.turns.get(at) else 0, own)
  }
}

proof fn no_flight_jumps_ahead(handout: Handout, next: Int) {
  require handout.has_room(),
    handout.keeps_up(next),
    handout.is_in_time(next),
    next < handout.draft.slots.size
  claim handout.line[handout.places[next]].is_canceled
    or handout.turns[..next + 1].has(handout.places[next])

  prove handout.is_fair(next)
  prove handout.places.has(handout.turns[next])
}

proof fn rationing_recovers(handout: Handout) {
  require handout.has_room()
  claim handout.draft.will_recover(handout.held, handout.line)

  draft = handout.draft
  turns_keep_up(handout, draft.slots.size)
  claimants = handout.turns.map(turn => handout.line[turn])

  // Each turn was spent by the time that its flight had.
  prove every at in 0..claimants.size { handout.is_in_time(at) } by {
    no_turn_is_overdue(handout, at)
  }

  prove every later, rival in claimants {
    every at in 0..later {
      if can_use(rival, draft.slots[at]) { has_better_claim(draft.bookings, claimants[at], rival) }
    }
  } by {
    first_turn_has_better_claim(handout, at, later)
  }

  prove claimants.all_distinct(claimant => claimant.flight.id)
  prove every at, claimant in claimants {
    draft.bookings.has(claimant)
      and draft.bookings[at].flight.airline == claimant.flight.airline
      and (claimant.is_canceled or claimant.can_reach(draft.slots[at].time))
  } by {
    prove handout.is_fair(at) and handout.places.has(handout.turns[at])
  }

  no_turn_is_overdue(handout, claimants.size)
  prove leads_to(draft.now, draft.slots, draft.bookings, claimants)
  prove are_no_later(handout.held, handout.line, draft.slots, claimants)
}

proof fn first_turn_has_better_claim(handout: Handout, at: Int, later: Int) {
  require handout.has_room(), handout.keeps_up(handout.draft.slots.size), handout.is_in_time(at)
  require at < later < handout.draft.slots.size,
    can_use(handout.line[handout.turns[later]], handout.draft.slots[at])
  claim has_better_claim(
    handout.draft.bookings,
    handout.line[handout.turns[at]],
    handout.line[handout.turns[later]],
  )

  landed = handout.places.find(handout.turns[later]) else 0
  prove landed >= later and handout.is_fair(at)
  prove handout.is_ahead(handout.turns[at], handout.turns[later])
  prove not handout.line[handout.turns[at]].is_canceled
  prove landed >= handout.draft.slots.size or handout.is_fair(landed)
}
