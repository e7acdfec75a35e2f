// Restates a revision's rationing by places in the line, for the two proofs that follow it slot by
// slot: steady.stet and faster.stet.
part of plan

// A rationing of `line`, whose flights had the slots `held`. It gave `draft.slots[at]` to the
// flight at `places[at]`, by the turn of the one at `turns[at]`.
spec data Handout {
  line: List<Booking>,
  held: List<Slot>,
  awaited: Set<Text>,
  draft: Draft,
  places: List<Int>,
  turns: List<Int>,
}

// The rules of rationing, in terms of places in the line.
spec fn Handout.is_by_rules(self) -> Bool {
  have_passed(@draft.now, @held, 0)
    and have_passed(@draft.now, @draft.slots, 0)
    and came_from(@draft.bookings, @line, @places)
    and @turns.size == @draft.slots.size
    and @turns.all_distinct(turn => turn)
    and (every turn in @turns { 0 <= turn < @line.size })
    and (every at in 0..@turns.size { @is_fair(at) })
    and every later, place in @places {
      every earlier in @draft.slots.size..later { not @is_ahead(place, @places[earlier]) }
    }
}

// Whether `served[at]` is `line[places[at]]`, with each place once.
spec fn came_from(served: [Booking], line: [Booking], places: [Int]) -> Bool {
  places.size == served.size == line.size
    and places.all_distinct(place => place)
    and (every at, place in places { 0 <= place < line.size and served[at] == line[place] })
    and every place, _ in line { places.has(place) }
}

spec fn Handout.may_use(self, place: Int, turn: Int) -> Bool {
  0 <= place < @line.size
    and 0 <= turn < @line.size
    and (place == turn or @line[place].flight.shares_turns_with(@line[turn].flight))
}

spec fn Handout.is_open(self, turn: Int, time: Minute) -> Bool {
  0 <= turn < @line.size
    and (not @awaited.has(@line[turn].flight.id) or @line[turn].can_reach(time))
}

spec fn Handout.is_ahead(self, one: Int, other: Int) -> Bool {
  if not (0 <= one < @line.size and 0 <= other < @line.size) { return false }
  is_airborne = @line[one].flight.is_airborne
  if is_airborne == @line[other].flight.is_airborne { one < other } else { is_airborne }
}

spec fn Handout.reaches(self, place: Int, time: Minute) -> Bool {
  0 <= place < @line.size and @line[place].can_reach(time)
}

// Whether `slots[at]` went by the first turn that could be used, to the first flight that could.
spec fn Handout.is_fair(self, at: Int) -> Bool {
  if not (0 <= at < @draft.slots.size <= @turns.size <= @places.size) { return false }
  time = @draft.slots[at].time
  @may_use(@places[at], @turns[at])
    and @is_open(@turns[at], time)
    and @reaches(@places[at], time)
    and every later in at..@places.size {
      rival = @places[later]
      if @reaches(rival, time) {
        (rival >= @places[at] or not @may_use(rival, @turns[at])) and every turn in 0..@line.size {
          if @may_use(rival, turn) and @is_open(turn, time) and @is_ahead(turn, @turns[at]) {
            @turns[..at].has(turn)
          }
        }
      }
    }
}

// Whether this hands out what's still to come of `slots` and `bookings`, and `whole` is their past
// followed by its draft.
spec fn Handout.continues(self, slots: [Slot], bookings: [Booking], whole: Draft) -> Bool {
  passed = slots.size - @held.size
  have_passed(whole.now, slots, passed)
    and slots.size <= bookings.size
    and @held == slots[passed..]
    and @line == bookings[passed..]
    and whole.capacity == @draft.capacity
    and whole.now == @draft.now
    and whole.slots == slots[..passed] + @draft.slots
    and whole.bookings == bookings[..passed] + @draft.bookings
}

// Whether the draft is a rationing of `line`, in that order.
spec fn Draft.rations(self, line: [Booking], awaited: Set<Text>) -> Bool {
  have_passed(@now, @slots, 0)
    and is_permutation(@bookings, line)
    and is_by_priority(
      flights_with_notice(line),
      :as_listed,
      @slots,
      flights_with_notice(@bookings),
    )
    and is_by_turns(
      flights_with_notice(line),
      :as_listed,
      awaited,
      @slots,
      flights_with_notice(@bookings),
    )
    and are_left_in_order(
      flights_with_notice(line),
      :as_listed,
      @slots,
      flights_with_notice(@bookings),
    )
}

// What rationing `slots` and `bookings` again does for a plan whose gaps are filled.
spec fn Draft.keeps_places(self, slots: [Slot], bookings: [Booking], is_all_awaited: Bool) -> Bool {
  (if is_settled(@capacity, @now, slots, bookings) { @repeats(slots, bookings) })
    and if is_all_awaited and has_room(@capacity, @now, slots, bookings) {
      @will_recover(slots, bookings)
    }
}

// Finds the handout that made `rest`, and applies both proofs to it.
proof fn rationing_keeps_places(
  slots: [Slot],
  bookings: [Booking],
  awaited: Set<Text>,
  passed: Int,
  rest: Draft,
  whole: Draft,
) {
  spec line = bookings[passed..]
  spec places_are_kept = whole.keeps_places(slots, bookings, awaits_all(awaited, line))

  require have_passed(rest.now, slots, passed), slots.size <= bookings.size
  require rest.rations(line, awaited), line.all_distinct(booking => booking.flight.id)
  require whole.capacity == rest.capacity, whole.now == rest.now
  require whole.slots == slots[..passed] + rest.slots
  require whole.bookings == bookings[..passed] + rest.bookings

  claim places_are_kept

  prove every earners: List<Flight> {
    if rest.spends_turns(line, awaited, earners) { places_are_kept }
  } by {
    handout = rest.handout(slots[passed..], line, awaited, earners)
    handout_is_by_rules(rest, slots[passed..], line, awaited, earners)
    whole_plan_repeats(handout, slots, bookings, whole)
    whole_plan_recovers(handout, slots, bookings, whole)
  }
}

spec fn Draft.spends_turns(self, line: [Booking], awaited: Set<Text>, earners: [Flight]) -> Bool {
  served = flights_with_notice(@bookings)
  uses_turns(flights_with_notice(line), :as_listed, awaited, @slots, served, earners)
}

spec fn Draft.handout(
  self,
  held: [Slot],
  line: [Booking],
  awaited: Set<Text>,
  earners: [Flight],
) -> Handout {
  places = @bookings.map(booking => Int(line.find(booking) else 0))
  turns = earners.map(earner => Int(flights_with_notice(line).find(earner) else 0))
  Handout { line, held, awaited, draft: self, places, turns }
}

proof fn handout_is_by_rules(
  draft: Draft,
  held: [Slot],
  line: [Booking],
  awaited: Set<Text>,
  earners: [Flight],
) {
  spec handout = draft.handout(held, line, awaited, earners)

  require draft.rations(line, awaited), draft.spends_turns(line, awaited, earners)
  require have_passed(draft.now, held, 0), line.all_distinct(booking => booking.flight.id)

  claim handout.is_by_rules()

  flights = flights_with_notice(line)
  served = flights_with_notice(draft.bookings)
  prove came_from(draft.bookings, line, handout.places)
  prove every at, place in handout.places { flights[place] == served[at] }
  prove every place, flight in flights { flights.find(flight) == place }
  prove every at, turn in handout.turns { 0 <= turn < line.size and flights[turn] == earners[at] }
  prove every at in 0..earners.size { handout.is_fair(at) } by {
    slot_was_fair(handout, served, earners, at)
  }
}

proof fn slot_was_fair(handout: Handout, served: [Flight], earners: [Flight], at: Int) {
  spec flights = flights_with_notice(handout.line)

  require every place, flight in flights { flights.find(flight) == place }
  require served.size == handout.places.size,
    every other, place in handout.places { flights.get(place) == served[other] }
  require earners.size == handout.turns.size,
    every other, turn in handout.turns { flights.get(turn) == earners[other] }
  require is_by_priority(flights, :as_listed, handout.draft.slots, served)
  require uses_turns(flights, :as_listed, handout.awaited, handout.draft.slots, served, earners)
  require 0 <= at < earners.size
  require served[at].can_reach(handout.draft.slots[at].time)

  claim handout.is_fair(at)

  prove every turn, earner in flights {
    if earners[..at].has(earner) { handout.turns[..at].has(turn) }
  }
}
