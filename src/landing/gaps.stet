// Releases the slots of canceled flights, and moves other flights forward into them.
part of plan

// One link in the chain that follows a cancellation: `flight` takes the slot that `canceled` holds,
// and `canceled` holds the slot that it leaves. So the next link is its airline's to use as well.
// `from` is none if the flight had no slot before the airport closed, and then the chain ends.
pub data Move { flight: Flight, from: Slot?, to: Slot, canceled: Flight }

// Releases a flight's slot, which stays with its airline. Nobody moves until `fill_gaps`, so cancel
// all that you know of first. Canceling a flight again changes nothing.
pub fn Plan.cancel(edit self, id: Str) fails Refusal {
  claim terminates
  claim never panics
  claim @capacity == old @capacity and @now == old @now and @slots == old @slots
  claim @is_revised == old @is_revised
  claim succeeds
    == ((old @bookings).any(booking => booking.flight.id == id and not booking.flight.is_airborne)
      and not has_landed(@now, @slots, old @bookings, id))
  claim succeeds or (fails refusal and explains_absence(@now, @slots, @bookings, refusal, id))
  claim if fails { @bookings == old @bookings }
  claim if succeeds {
    every at, was in old @bookings {
      @bookings[at] == Booking { ..was, is_canceled: was.is_canceled or was.flight.id == id }
    }
  }

  at = find_on_ground(@now, @slots, @bookings, id)
  @bookings[at].is_canceled = true
}

// The same, for a flight that may still be waiting for a slot.
fn Draft.cancel(edit self, id: Str) {
  claim @capacity == old @capacity
    and @now == old @now
    and @slots == old @slots
    and @bookings.size == old @bookings.size
  claim succeeds
    == (flights_with_notice(old @bookings).any(flight => flight.id == id and not flight.is_airborne)
      and not has_landed(@now, @slots, old @bookings, id))
  claim if succeeds {
    every at, was in old @bookings {
      @bookings[at] == Booking { ..was, is_canceled: was.is_canceled or was.flight.id == id }
    }
  }

  at = find_on_ground(@now, @slots, @bookings, id)
  @bookings[at].is_canceled = true
}

// Fills the released slots that haven't passed, earliest first, and returns the moves in that
// order. A flight moves at most once, since every slot that's filled later is behind it.
pub fn Plan.fill_gaps(edit self) -> List<Move> {
  claim terminates
  claim never panics
  claim @capacity == old @capacity and @now == old @now and @slots == old @slots
  claim @is_revised == old @is_revised
  claim is_refill(@now, @slots, old @bookings, @bookings, result)

  var draft = Draft {
    capacity: copy @capacity,
    now: @now,
    slots: copy @slots,
    bookings: replace(edit @bookings, []),
  }

  moves = draft.fill_gaps()
  @bookings = take draft.bookings
  moves
}

// Whether these moves fill the gaps in `before` by the rules, and leave `after`.
spec fn is_refill(
  now: Minute,
  slots: [Slot],
  before: [Booking],
  after: [Booking],
  moves: [Move],
) -> Bool {
  if not (slots.size <= before.size == after.size) { return false }

  nobody_is_later = every at, booking in after {
    every was, same in before {
      if booking.flight.id == same.flight.id and not same.is_canceled and was < slots.size {
        at < slots.size and slots[at].time <= slots[was].time
      }
    }
  }

  airborne_stay = every at, was in before {
    if was.flight.is_airborne { after[at] == was }
  }

  // A released slot only goes to another airline if its own has no later flight that can reach it.
  gaps_were_offered = every gap, released in before {
    if released.is_canceled and gap < slots.size and slots[gap].time >= now {
      was_offered(slots, after, gap, released.flight.airline)
    }
  }

  // The same goes for each slot that's left behind along the chain.
  links_were_offered = every move in moves {
    move.is_forward() and any gap in 0..slots.size {
      slots[gap] == move.to
        and after[gap].flight == move.flight
        and was_offered(slots, after, gap, move.canceled.airline)
    }
  }

  is_permutation(after, before)
    and nobody_is_later
    and airborne_stay
    and keeps_past(now, slots, before, after)
    and gaps_were_offered
    and links_were_offered
    // The moves are the whole story: each is by the rules when its turn comes, and together they
    // turn the old plan into the new one.
    and (replay(slots, before, moves) is some(replayed) and replayed == after)
    and are_in_order(moves.map(move => move.to))
    // A move starts from the slot that its flight had, and no flight's slot changes without a move.
    and (every move in moves { lands_in(slots, before, move.flight, move.from) })
    and (every at, booking in before { after[at] == booking or is_named(booking, moves) })
    // No flight moves twice, and each cancellation's moves form one unbroken chain.
    and moves.all_distinct(move => move.flight.id)
    and are_chained(slots, before, moves)
    // If no flight can use a gap, nothing happens.
    and (if has_no_usable_gap(now, slots, before) { after == before and moves.is_empty() })
    // No slot is left empty that a later flight could still reach.
    and has_no_usable_gap(now, slots, after)
}

fn Draft.fill_gaps(edit self) -> List<Move> {
  claim terminates
  claim never panics
  claim @capacity == old @capacity and @now == old @now and @slots == old @slots
  claim is_refill(@now, @slots, old @bookings, @bookings, result)

  var moves = List<Move>()
  for gap in 0..@slots.size {
    // The slots before `gap` are settled, and a canceled flight stays put until its turn comes.
    invariant @capacity == old @capacity and @now == old @now and @slots == old @slots
    invariant every at, released in old @bookings {
      if has_passed(@now, @slots, at) {
        @bookings[at] == released
      } else if released.is_canceled {
        if at < gap {
          was_offered(@slots, @bookings, at, released.flight.airline)
        } else {
          @bookings[at] == released
        }
      }
    }

    invariant every move in moves {
      move.is_forward() and any at in 0..gap {
        @slots[at] == move.to
          and @bookings[at].flight == move.flight
          and was_offered(@slots, @bookings, at, move.canceled.airline)
      }
    }

    invariant if has_no_usable_gap(@now, @slots, old @bookings) {
      @bookings == old @bookings and moves.is_empty()
    }

    invariant is_permutation(@bookings, old @bookings)
    invariant every at, was in old @bookings {
      if was.flight.is_airborne { @bookings[at] == was }
    }

    invariant every at, booking in @bookings {
      every was, same in old @bookings {
        if booking.flight.id == same.flight.id and not same.is_canceled { at <= was }
      }
    }

    invariant has_no_usable_gap(@now, @slots[..gap], @bookings)

    // The moves so far lead here, and no flight from `gap` on has moved unless it's canceled.
    invariant replay(@slots, old @bookings, moves) is some(replayed) and replayed == @bookings
    invariant are_in_order(moves.map(move => move.to))
    invariant every at in gap..@bookings.size {
      @bookings[at].is_canceled or @bookings[at] == (old @bookings)[at]
    }

    invariant every move in moves { lands_in(@slots, old @bookings, move.flight, move.from) }
    invariant every at, booking in old @bookings {
      @bookings[at] == booking or is_named(booking, moves)
    }

    // Each canceled flight that's still to come holds the slot at the end of its chain.
    invariant moves.all_distinct(move => move.flight.id)
    invariant are_chained(@slots, old @bookings, moves)
    invariant every at in gap..@slots.size {
      if @bookings[at].is_canceled {
        is_chain_end(@slots, old @bookings, moves, @bookings[at].flight, @slots[at])
      }
    }

    if not @bookings[gap].is_canceled or @slots[gap].time < @now { continue }
    mover = choose_mover(@bookings, gap, @slots[gap]) else continue
    move = Move {
      flight: @bookings[mover].flight,
      from: @slots.get(mover),
      to: @slots[gap],
      canceled: @bookings[gap].flight,
    }

    proof one_more_move(@slots, old @bookings, @bookings, moves, move, gap, mover)
    moves.push(move)
    @bookings.swap(gap, mover)
  }

  prove keeps_past(@now, @slots, old @bookings, @bookings)
  prove has_no_usable_gap(@now, @slots, @bookings)
  moves
}

// Finds who gets a released slot: the next flight of the airline that released it, or failing that
// the next flight of any airline, among those that can reach it.
fn choose_mover(bookings: [Booking], gap: Size, slot: Slot) -> Int? {
  claim if result is some(mover) {
    is_next_in_line(bookings, mover, gap, slot)
  } else {
    every later in gap + 1..bookings.size { not can_use(bookings[later], slot) }
  }

  airline = bookings[gap].flight.airline
  behind = bookings[gap + 1..]
  own = behind.find_where(
    booking => booking.can_move_to(slot) and booking.flight.airline == airline
  )
  offset = own else behind.find_where(booking => booking.can_move_to(slot))
  gap + 1 + try offset
}

fn Booking.can_move_to(self, slot: Slot) -> Bool { not @is_canceled and @can_reach(slot.time) }

spec fn has_no_usable_gap(now: Minute, slots: [Slot], bookings: [Booking]) -> Bool {
  every gap, slot in slots {
    every later in gap + 1..bookings.size {
      if slot.time >= now and bookings[gap].is_canceled and not bookings[later].is_canceled {
        not bookings[later].can_reach(slot.time)
      }
    }
  }
}

spec fn Move.is_forward(self) -> Bool {
  if @from is some(slot) { @to.is_before(slot) }
}

// Whether one of this airline's flights lands in the slot at `gap`, or else none that lands later
// could reach it.
spec fn was_offered(slots: [Slot], bookings: [Booking], gap: Int, airline: Str) -> Bool {
  if not (0 <= gap < slots.size <= bookings.size) { return false }
  if bookings[gap].flight.airline == airline and not bookings[gap].is_canceled { return true }
  every later in gap + 1..bookings.size {
    if bookings[later].flight.airline == airline and not bookings[later].is_canceled {
      not bookings[later].can_reach(slots[gap].time)
    }
  }
}

// The bookings after making these moves one by one, or none if any of them misreports who held its
// two slots at that point, or gives the released one to the wrong flight.
spec fn replay(slots: [Slot], start: [Booking], moves: [Move]) -> [Booking]? {
  move = moves.last() else return start
  bookings = try replay(slots, start, moves[..moves.size - 1])
  gap = try slots.find(move.to)
  from = try bookings.find_where(booking => booking.flight == move.flight)
  released = try bookings.get(gap)
  mover = try bookings.get(from)
  if not released.is_canceled or released.flight != move.canceled { return none }
  if slots.get(from) != move.from or not is_next_in_line(bookings, from, gap, move.to) {
    return none
  }

  bookings.with_item_at(gap, mover).with_item_at(from, released)
}

// Whether the flight at `from` has the best claim to `slot`, which was released at `gap`. Of the
// later flights that can use it, the releasing airline's come first, and then those that land
// sooner.
spec fn is_next_in_line(bookings: [Booking], from: Int, gap: Int, slot: Slot) -> Bool {
  if not (0 <= gap < from < bookings.size and can_use(bookings[from], slot)) { return false }
  owner = bookings[gap].flight.airline
  is_own = bookings[from].flight.airline == owner
  every rival in gap + 1..bookings.size {
    if can_use(bookings[rival], slot) {
      if (bookings[rival].flight.airline == owner) == is_own { from <= rival } else { is_own }
    }
  }
}

// This repeats `can_move_to`, so that a slip in the code can't change the claims too.
spec fn can_use(booking: Booking, slot: Slot) -> Bool {
  not booking.is_canceled and booking.can_reach(slot.time)
}
