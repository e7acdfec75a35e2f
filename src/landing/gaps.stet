// Releases the slots of canceled flights, and moves other flights forward into them.
part of plan

// One link in the chain that follows a cancellation: `flight` takes the slot that `canceled` holds,
// and `canceled` holds the slot that it leaves. So the next link is its airline's to use as well.
// `from` is none if the flight had no slot before the airport closed, and then the chain ends.
pub data Move { flight: Flight, from: Slot?, to: Slot, canceled: Flight }

// Releases a flight's slot, which stays with its airline. Nobody moves until `fill_gaps`, so cancel
// all that you know of first. Canceling a flight again changes nothing.
pub fn Plan.cancel(edit self, id: Str) fails Refusal {
  claim terminates
  claim never panics
  claim @capacity == old @capacity and @now == old @now and @slots == old @slots
  claim @is_revised == old @is_revised
  claim succeeds
    == ((old @bookings).any(booking => booking.flight.id == id and not booking.flight.is_airborne)
      and not has_landed(@now, @slots, old @bookings, id))
  claim succeeds or (fails refusal and explains_absence(@now, @slots, @bookings, refusal, id))
  claim if fails { @bookings == old @bookings }
  claim if succeeds {
    every at, was in old @bookings {
      @bookings[at] == Booking { ..was, is_canceled: was.is_canceled or was.flight.id == id }
    }
  }

  at = find_on_ground(@now, @slots, @bookings, id)
  @bookings[at].is_canceled = true
}

// The same, for a flight that may still be waiting for a slot.
fn Draft.cancel(edit self, id: Str) {
  claim @capacity == old @capacity
    and @now == old @now
    and @slots == old @slots
    and @bookings.size == old @bookings.size
  claim succeeds
    == (flights_with_notice(old @bookings).any(flight => flight.id == id and not flight.is_airborne)
      and not has_landed(@now, @slots, old @bookings, id))
  claim if succeeds {
    every at, was in old @bookings {
      @bookings[at] == Booking { ..was, is_canceled: was.is_canceled or was.flight.id == id }
    }
  }

  at = find_on_ground(@now, @slots, @bookings, id)
  @bookings[at].is_canceled = true
}

// Fills the released slots that haven't passed, earliest first, and returns the moves in that
// order. A flight moves at most once, since every slot that's filled later is behind it.
pub fn Plan.fill_gaps(edit self) -> List<Move> {
  claim terminates
  claim never panics
  claim @capacity == old @capacity and @now == old @now and @slots == old @slots
  claim @is_revised == old @is_revised
  claim is_refill(@now, @slots, old @bookings, @bookings, result)

  var draft = Draft {
    capacity: copy @capacity,
    now: @now,
    slots: copy @slots,
    bookings: replace(edit @bookings, []),
  }

  moves = draft.fill_gaps()
  @bookings = take draft.bookings
  moves
}

fn Draft.fill_gaps(edit self) -> List<Move> {
  claim terminates
  claim never panics
  claim @capacity == old @capacity and @now == old @now and @slots == old @slots
  claim is_refill(@now, @slots, old @bookings, @bookings, result)

  var moves = List<Move>()
  for gap in 0..@slots.size {
    // The slots before `gap` are settled, and a canceled flight stays put until its turn comes.
    invariant @capacity == old @capacity and @now == old @now and @slots == old @slots
    invariant every at, released in old @bookings {
      if has_passed(@now, @slots, at) {
        @bookings[at] == released
      } else if released.is_canceled {
        if at < gap {
          was_offered(@slots, @bookings, at, released.flight.airline)
        } else {
          @bookings[at] == released
        }
      }
    }

    invariant every move in moves {
      move.is_forward() and any at in 0..gap {
        @slots[at] == move.to
          and @bookings[at].flight == move.flight
          and was_offered(@slots, @bookings, at, move.canceled.airline)
      }
    }

    invariant if has_no_usable_gap(@now, @slots, old @bookings) {
      @bookings == old @bookings and moves.is_empty()
    }

    invariant is_permutation(@bookings, old @bookings)
    invariant every at, was in old @bookings {
      if was.flight.is_airborne { @bookings[at] == was }
    }

    invariant every at, booking in @bookings {
      every was, same in old @bookings {
        if booking.flight.id == same.flight.id and not same.is_canceled { at <= was }
      }
    }

    invariant has_no_usable_gap(@now, @slots[..gap], @bookings)

    // The moves so far lead here, and no flight from `gap` on has moved unless it's canceled.
    invariant replay(@slots, old @bookings, moves) is some(replayed) and replayed == @bookings
    invariant are_in_order(moves.map(move => move.to))
    invariant every at in gap..@bookings.size {
      @bookings[at].is_canceled or @bookings[at] == (old @bookings)[at]
    }

    invariant every move in moves { lands_in(@slots, old @bookings, move.flight, move.from) }
    invariant every at, booking in old @bookings {
      @bookings[at] == booking or is_named(booking, moves)
    }

    // Each canceled flight that's still to come holds the slot at the end of its chain.
    invariant moves.all_distinct(move => move.flight.id)
    invariant are_chained(@slots, old @bookings, moves)
    invariant every at in gap..@slots.size {
      if @bookings[at].is_canceled {
        is_chain_end(@slots, old @bookings, moves, @bookings[at].flight, @slots[at])
      }
    }

    if not @bookings[gap].is_canceled or @slots[gap].time < @now { continue }
    mover = choose_mover(@bookings, gap, @slots[gap]) else continue
    move = Move {
      flight: @bookings[mover].flight,
      from: @slots.get(mover),
      to: @slots[gap],
      canceled: @bookings[gap].flight,
    }

    proof one_more_move(@slots, old @bookings, @bookings, moves, move, gap, mover)
    moves.push(move)
    @bookings.swap(gap, mover)
  }

  prove keeps_past(@now, @slots, old @bookings, @bookings)
  prove has_no_usable_gap(@now, @slots, @bookings)
  moves
}

// Finds who gets a released slot: the next flight of the airline that released it, or failing that
// the next flight of any airline, among those that can reach it.
fn choose_mover(bookings: [Booking], gap: Size, slot: Slot) -> Int? {
  claim if result is some(mover) {
    is_next_in_line(bookings, mover, gap, slot)
  } else {
    every later in gap + 1..bookings.size { not can_use(bookings[later], slot) }
  }

  airline = bookings[gap].flight.airline
  behind = bookings[gap + 1..]
  own = behind.find_where(
    booking => booking.can_move_to(slot) and booking.flight.airline == airline
  )
  offset = own else behind.find_where(booking => booking.can_move_to(slot))
  gap + 1 + try offset
}

fn Booking.can_move_to(self, slot: Slot) -> Bool { not @is_canceled and @can_reach(slot.time) }
