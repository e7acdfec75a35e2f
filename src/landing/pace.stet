// Proves that if every flight could be left where it is, a revision's rationing spends each turn no
// later than the slot that its flight had.
part of plan

// Whether just the canceled flights' turns don't wait.
spec fn awaits_all(awaited: Set<Text>, line: [Booking]) -> Bool {
  every booking in line { awaited.has(booking.flight.id) != booking.is_canceled }
}

// A rationing of `line`, whose flights had the slots `held`. It gave `slots[at]` to the flight at
// `places[at]`, by the turn of the one at `turns[at]`.
spec data Handout {
  line: List<Booking>,
  held: List<Slot>,
  slots: List<Slot>,
  places: List<Int>,
  turns: List<Int>,
}

// The rules of rationing, in terms of places in the line.
spec fn Handout.describes(self, again: Draft) -> Bool {
  still_fits(again.capacity, again.now, @held, @line)
    and have_passed(again.now, @held, 0)
    and have_passed(again.now, @slots, 0)
    and @slots == again.slots
    and came_from(again.bookings, @line, @places)
    and @turns.size == @slots.size
    and @turns.all_distinct(turn => turn)
    and (every turn in @turns { 0 <= turn < @line.size })
    and (every at in 0..@turns.size { @is_fair(at) })
    and every later, place in @places {
      every earlier in @slots.size..later { not @is_ahead(place, @places[earlier]) }
    }
}

spec fn Handout.may_use(self, place: Int, turn: Int) -> Bool {
  0 <= place < @line.size
    and 0 <= turn < @line.size
    and (place == turn or @line[place].flight.shares_turns_with(@line[turn].flight))
}

spec fn Handout.is_open(self, turn: Int, time: Minute) -> Bool {
  0 <= turn < @line.size and (@line[turn].is_canceled or @line[turn].can_reach(time))
}

spec fn Handout.is_ahead(self, one: Int, other: Int) -> Bool {
  if not (0 <= one < @line.size and 0 <= other < @line.size) { return false }
  is_airborne = @line[one].flight.is_airborne
  if is_airborne == @line[other].flight.is_airborne { one < other } else { is_airborne }
}

spec fn Handout.reaches(self, place: Int, time: Minute) -> Bool {
  0 <= place < @line.size and @line[place].can_reach(time)
}

// Whether `slots[at]` went by the first turn that could be used, to the first flight that could.
spec fn Handout.is_fair(self, at: Int) -> Bool {
  if not (0 <= at < @slots.size <= @turns.size <= @places.size) { return false }
  time = @slots[at].time
  @may_use(@places[at], @turns[at])
    and @is_open(@turns[at], time)
    and @reaches(@places[at], time)
    and every later in at..@places.size {
      rival = @places[later]
      if @reaches(rival, time) {
        (rival >= @places[at] or not @may_use(rival, @turns[at])) and every turn in 0..@line.size {
          if @may_use(rival, turn) and @is_open(turn, time) and @is_ahead(turn, @turns[at]) {
            @turns[..at].has(turn)
          }
        }
      }
    }
}

// Whether, for the first `end` slots, no turn was left unspent past the slot that its flight had,
// and only canceled flights were served ahead of their own turns.
spec fn Handout.keeps_up(self, end: Int) -> Bool {
  0 <= end <= @slots.size <= @turns.size <= @places.size and every at in 0..end {
    (@line.get(@places[at])?.is_canceled == true or @turns[..at + 1].has(@places[at]))
      and every turn, slot in @held { @turns[..at + 1].has(turn) or @slots[at].is_before(slot) }
  }
}

proof fn rationing_recovers(held: [Slot], line: [Booking], awaited: Set<Text>, again: Draft) {
  require still_fits(again.capacity, again.now, held, line), have_passed(again.now, held, 0)
  require again.rations(line, awaited), awaits_all(awaited, line)
  claim again.will_recover(held, line)

  places = again.bookings.map(booking => Int(line.find(booking) else 0))
  flights = flights_with_notice(line)
  served = flights_with_notice(again.bookings)
  prove came_from(again.bookings, line, places)
  prove every at, place in places { flights[place] == served[at] }
  prove every place, flight in flights { flights.find(flight) == place }
  prove every earners: List<Flight> {
    if uses_turns(flights, :as_listed, awaited, again.slots, served, earners) {
      again.will_recover(held, line)
    }
  } by {
    turns = earners.map(earner => Int(flights.find(earner) else 0))
    handout = Handout { line, held, slots: again.slots, places, turns }
    prove every at, turn in turns { 0 <= turn < line.size and flights[turn] == earners[at] }
    prove every at in 0..turns.size { handout.is_fair(at) } by {
      slot_was_fair(handout, awaited, served, earners, at)
    }

    prove handout.describes(again)
    turns_keep_up(handout, again, turns.size)
    keeping_up_is_enough(handout, again)
  }
}

proof fn slot_was_fair(
  handout: Handout,
  awaited: Set<Text>,
  served: [Flight],
  earners: [Flight],
  at: Int,
) {
  spec flights = flights_with_notice(handout.line)

  require every place, flight in flights { flights.find(flight) == place }
  require served.size == handout.places.size,
    every other, place in handout.places { flights.get(place) == served[other] }
  require earners.size == handout.turns.size,
    every other, turn in handout.turns { flights.get(turn) == earners[other] }
  require is_by_priority(flights, :as_listed, handout.slots, served)
  require uses_turns(flights, :as_listed, awaited, handout.slots, served, earners)
  require awaits_all(awaited, handout.line), 0 <= at < earners.size
  require served[at].can_reach(handout.slots[at].time)

  claim handout.is_fair(at)

  prove every turn, earner in flights {
    if earners[..at].has(earner) { handout.turns[..at].has(turn) }
  }
}

// The induction, slot by slot.
proof fn turns_keep_up(handout: Handout, again: Draft, end: Int) {
  require handout.describes(again), 0 <= end <= handout.slots.size
  claim handout.keeps_up(end)

  if end > 0 {
    next = end - 1
    turns_keep_up(handout, again, next)
    no_turn_is_overdue(handout, again, next)
    no_flight_jumps_ahead(handout, again, next)
    prove every turn, slot in handout.held {
      if not handout.turns[..end].has(turn) { handout.slots[next].is_before(slot) }
    } by {
      turn_has_a_flight(handout, again, next, turn)
      prove handout.is_fair(next)
    }
  }
}

// Whether there's a next slot for each unspent turn, no later than the one that its flight had.
spec fn Handout.is_in_time(self, next: Int) -> Bool {
  0 <= next <= @turns.size and every turn, slot in @held {
    @turns[..next].has(turn) or is_no_later(@slots.get(next), slot)
  }
}

proof fn no_turn_is_overdue(handout: Handout, again: Draft, next: Int) {
  require handout.describes(again), handout.keeps_up(next)
  claim handout.is_in_time(next)

  prove every turn, slot in handout.held {
    if not handout.turns[..next].has(turn) { is_no_later(handout.slots.get(next), slot) }
  } by {
    turn_has_a_flight(handout, again, next, turn)
  }
}

// An unspent turn can go to its own flight or, if that's canceled, perhaps to one that's ahead of
// it.
proof fn turn_has_a_flight(handout: Handout, again: Draft, next: Int, turn: Int) {
  require handout.describes(again), handout.keeps_up(next)
  require 0 <= turn < handout.line.size, not handout.turns[..next].has(turn)
  claim any at, place in handout.places {
    at >= next and place <= turn and handout.may_use(place, turn)
  }

  if handout.line[turn].is_canceled and not any at, place in handout.places {
    at >= next and place <= turn and handout.may_use(place, turn)
  } {
    // Otherwise those flights were all served by their airline's earlier turns, which are too few.
    own = range_list(0, turn).filter(place => handout.may_use(place, turn))
    prove every at in 0..next {
      if handout.may_use(handout.places[at], turn) { own.has(handout.turns[at]) }
    } by {
      prove handout.is_fair(at)
      prove range_list(0, turn)[handout.turns[at]] == handout.turns[at]
    }

    pigeonhole(
      own + [turn],
      place => handout.turns.get(handout.places.find(place) else 0) else 0,
      own,
    )
  }
}

proof fn no_flight_jumps_ahead(handout: Handout, again: Draft, next: Int) {
  require handout.describes(again),
    handout.keeps_up(next),
    handout.is_in_time(next),
    next < handout.slots.size
  claim handout.line[handout.places[next]].is_canceled
    or handout.turns[..next + 1].has(handout.places[next])

  prove handout.is_fair(next)
  prove handout.places.has(handout.turns[next])
}

proof fn keeping_up_is_enough(handout: Handout, again: Draft) {
  require handout.describes(again), handout.keeps_up(handout.slots.size)
  claim again.will_recover(handout.held, handout.line)

  claimants = handout.turns.map(turn => handout.line[turn])

  // Each turn was spent by the time that its flight had.
  prove every at in 0..claimants.size { handout.is_in_time(at) } by {
    no_turn_is_overdue(handout, again, at)
  }

  prove every later, rival in claimants {
    every at in 0..later {
      if can_use(rival, again.slots[at]) { has_better_claim(again.bookings, claimants[at], rival) }
    }
  } by {
    first_turn_has_better_claim(handout, again, at, later)
  }

  prove claimants.all_distinct(claimant => claimant.flight.id)
  prove every at, claimant in claimants {
    again.bookings.has(claimant)
      and again.bookings[at].flight.airline == claimant.flight.airline
      and (claimant.is_canceled or claimant.can_reach(again.slots[at].time))
  } by {
    prove handout.is_fair(at) and handout.places.has(handout.turns[at])
  }

  no_turn_is_overdue(handout, again, claimants.size)
  prove leads_to(again.now, again.slots, again.bookings, claimants)
  prove are_no_later(handout.held, handout.line, again.slots, claimants)
}

proof fn first_turn_has_better_claim(handout: Handout, again: Draft, at: Int, later: Int) {
  require handout.describes(again), handout.keeps_up(handout.slots.size), handout.is_in_time(at)
  require at < later < handout.slots.size,
    can_use(handout.line[handout.turns[later]], handout.slots[at])
  claim has_better_claim(
    again.bookings,
    handout.line[handout.turns[at]],
    handout.line[handout.turns[later]],
  )

  landed = handout.places.find(handout.turns[later]) else 0
  prove landed >= later and handout.is_fair(at)
  prove handout.is_ahead(handout.turns[at], handout.turns[later])
  prove not handout.line[handout.turns[at]].is_canceled
  prove landed >= handout.slots.size or handout.is_fair(landed)
}
