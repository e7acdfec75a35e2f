// What it means to cancel flights, and to fill their gaps by the rules.
part of plan

spec fn after_canceling(bookings: [Booking], ids: [Text]) -> [Booking] {
  bookings.map(was => Booking { ..was, is_canceled: was.is_canceled or ids.has(was.flight.id) })
}

spec fn cancels_just(bookings: [Booking], ids: [Text]) -> Bool {
  every booking in bookings { booking.is_canceled == ids.has(booking.flight.id) }
}

// Whether this draft is `rationed` after the swaps, the cancellations and a refill. The refill and
// its `moves` are only spelled out if there are no swaps.
spec fn Draft.follows(
  self,
  rationed: Draft,
  swaps: [(Text, Text)],
  cancellations: [Text],
  moves: [Move],
) -> Bool {
  released = after_canceling(rationed.bookings, cancellations)
  @capacity == rationed.capacity
    and @now == rationed.now
    and @slots == rationed.slots
    and is_permutation(@bookings, released)
    and has_no_usable_gap(@now, @slots, @bookings)
    and keeps_past(@now, @slots, rationed.bookings, @bookings)
    and keeps_past(@now, @slots, released, @bookings)
    and if swaps.is_empty() { is_refill(@now, @slots, released, @bookings, moves) }
}

// Whether these moves fill the gaps in `before` by the rules, and leave `after`.
spec fn is_refill(
  now: Minute,
  slots: [Slot],
  before: [Booking],
  after: [Booking],
  moves: [Move],
) -> Bool {
  if not (slots.size <= before.size == after.size) { return false }

  nobody_is_later = every at, booking in after {
    every was, same in before {
      if booking.flight.id == same.flight.id and not same.is_canceled and was < slots.size {
        at < slots.size and slots[at].time <= slots[was].time
      }
    }
  }

  airborne_stay = every at, was in before {
    if was.flight.is_airborne { after[at] == was }
  }

  // A released slot only goes to another airline if its own has no later flight that can reach it.
  gaps_were_offered = every gap, released in before {
    if released.is_canceled and gap < slots.size and slots[gap].time >= now {
      was_offered(slots, after, gap, released.flight.airline)
    }
  }

  // The same goes for each slot that's left behind along the chain.
  links_were_offered = every move in moves {
    move.is_forward() and any gap in 0..slots.size {
      slots[gap] == move.to
        and after[gap].flight == move.flight
        and was_offered(slots, after, gap, move.canceled.airline)
    }
  }

  is_permutation(after, before)
    and nobody_is_later
    and airborne_stay
    and keeps_past(now, slots, before, after)
    and gaps_were_offered
    and links_were_offered
    // The moves are the whole story: each is by the rules when its turn comes, and together they
    // turn the old plan into the new one.
    and (replay(slots, before, moves) is some(replayed) and replayed == after)
    and are_in_order(moves.map(move => move.to))
    // A move starts from the slot that its flight had, and no flight's slot changes without a move.
    and (every move in moves { lands_in(slots, before, move.flight, move.from) })
    and (every at, booking in before { after[at] == booking or is_named(booking, moves) })
    // No flight moves twice, and each cancellation's moves form one unbroken chain.
    and moves.all_distinct(move => move.flight.id)
    and are_chained(slots, before, moves)
    // If no flight can use a gap, nothing happens.
    and (if has_no_usable_gap(now, slots, before) { after == before and moves.is_empty() })
    // No slot is left empty that a later flight could still reach.
    and has_no_usable_gap(now, slots, after)
}

spec fn has_no_usable_gap(now: Minute, slots: [Slot], bookings: [Booking]) -> Bool {
  every gap, slot in slots {
    every later in gap + 1..bookings.size {
      if slot.time >= now and bookings[gap].is_canceled and not bookings[later].is_canceled {
        not bookings[later].can_reach(slot.time)
      }
    }
  }
}

spec fn Move.is_forward(self) -> Bool {
  if @from is some(slot) { @to.is_before(slot) }
}

// Whether one of this airline's flights lands in the slot at `gap`, or else none that lands later
// could reach it.
spec fn was_offered(slots: [Slot], bookings: [Booking], gap: Int, airline: Str) -> Bool {
  if not (0 <= gap < slots.size <= bookings.size) { return false }
  if bookings[gap].flight.airline == airline and not bookings[gap].is_canceled { return true }
  every later in gap + 1..bookings.size {
    if bookings[later].flight.airline == airline and not bookings[later].is_canceled {
      not bookings[later].can_reach(slots[gap].time)
    }
  }
}

// The bookings after making these moves one by one, or none if any of them misreports who held its
// two slots at that point, or gives the released one to the wrong flight.
spec fn replay(slots: [Slot], start: [Booking], moves: [Move]) -> [Booking]? {
  move = moves.last() else return start
  bookings = try replay(slots, start, moves[..moves.size - 1])
  gap = try slots.find(move.to)
  from = try bookings.find_where(booking => booking.flight == move.flight)
  released = try bookings.get(gap)
  mover = try bookings.get(from)
  if not released.is_canceled or released.flight != move.canceled { return none }
  if slots.get(from) != move.from or not is_next_in_line(bookings, from, gap, move.to) {
    return none
  }

  bookings.with_item_at(gap, mover).with_item_at(from, released)
}

// Whether the flight at `from` has the best claim to `slot`, which was released at `gap`. Of the
// later flights that can use it, the releasing airline's come first, and then those that land
// sooner.
spec fn is_next_in_line(bookings: [Booking], from: Int, gap: Int, slot: Slot) -> Bool {
  if not (0 <= gap < from < bookings.size and can_use(bookings[from], slot)) { return false }
  owner = bookings[gap].flight.airline
  is_own = bookings[from].flight.airline == owner
  every rival in gap + 1..bookings.size {
    if can_use(bookings[rival], slot) {
      if (bookings[rival].flight.airline == owner) == is_own { from <= rival } else { is_own }
    }
  }
}

// This repeats `can_move_to`, so that a slip in the code can't change the claims too.
spec fn can_use(booking: Booking, slot: Slot) -> Bool {
  not booking.is_canceled and booking.can_reach(slot.time)
}
