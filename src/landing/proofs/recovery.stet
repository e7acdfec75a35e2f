// Proves that a refill gives each flight the slot that went by its own turn, if it only lost that
// to its airline's canceled flights.
part of plan

// Whether a refill will give `slots[at]` to `claimants[at]`, the booking whose turn was spent on
// it, unless that's canceled.
spec fn leads_to(now: Minute, slots: [Slot], bookings: [Booking], claimants: [Booking]) -> Bool {
  claimants.size == slots.size <= bookings.size
    and bookings.all_distinct(booking => booking.flight.id)
    and claimants.all_distinct(booking => booking.flight.id)
    // Each slot is already with the right airline.
    and (every at, claimant in claimants {
      bookings.has(claimant)
        and bookings[at].flight.airline == claimant.flight.airline
        and (slots[at].time >= now or bookings[at] == claimant)
        and (claimant.is_canceled or claimant.can_reach(slots[at].time))
    })
    // No flight is ahead of the slot that it earned.
    and (every at, booking in bookings {
      booking.is_canceled
        or any earned, claimant in claimants { earned <= at and claimant == booking }
    })
    // If it could use a sooner one, another flight has a better claim to that.
    and every later, rival in claimants {
      every at in 0..later {
        if slots[at].time >= now and can_use(rival, slots[at]) {
          has_better_claim(bookings, claimants[at], rival)
        }
      }
    }
}

// Whether `claimant` comes before `rival` for a slot that its own airline has released.
spec fn has_better_claim(bookings: [Booking], claimant: Booking, rival: Booking) -> Bool {
  not claimant.is_canceled and every at, booking in bookings {
    every other in 0..at {
      if booking == claimant and bookings[other] == rival {
        rival.flight.airline != claimant.flight.airline
      }
    }
  }
}

// Whether each of the first `end` slots has the flight that earned it, unless that's canceled.
spec fn are_recovered(bookings: [Booking], claimants: [Booking], end: Int) -> Bool {
  0 <= end <= claimants.size <= bookings.size
    and every at in 0..end { claimants[at].is_canceled or bookings[at] == claimants[at] }
}

proof fn refill_recovers(
  now: Minute,
  slots: [Slot],
  before: [Booking],
  after: [Booking],
  moves: [Move],
  claimants: [Booking],
) {
  require are_in_order(slots), leads_to(now, slots, before, claimants)
  require is_refill(now, slots, before, after, moves)
  claim every at, booking in after { booking.is_canceled or claimants.get(at) == booking }

  // The past is kept, so no move fills a slot that has passed.
  prove every move in moves { move.to.time >= now }

  moves_stay_on_course(now, slots, before, after, moves, claimants, slots.size)
  filled_slots_are_recovered(now, slots, after, claimants, slots.size)
}

// The induction, move by move.
proof fn moves_stay_on_course(
  now: Minute,
  slots: [Slot],
  start: [Booking],
  after: [Booking],
  moves: [Move],
  claimants: [Booking],
  end: Int,
) {
  require are_in_order(slots), leads_to(now, slots, start, claimants), 0 <= end <= slots.size
  require replay(slots, start, moves) is some(replayed) and replayed == after
  require are_in_order(moves.map(move => move.to)), has_no_usable_gap(now, slots[..end], after)
  require every move in moves { move.to.time >= now and slots[..end].has(move.to) }
  decreases moves.size
  claim leads_to(now, slots, after, claimants)

  if moves.last() is some(move)
      and replay(slots, start, moves[..moves.size - 1]) is some(before)
      and slots.find(move.to) is some(gap)
      and before.find_where(booking => booking.flight == move.flight) is some(from) {
    prove has_no_usable_gap(now, slots[..gap], before)
    moves_stay_on_course(now, slots, start, before, moves[..moves.size - 1], claimants, gap)
    filled_slots_are_recovered(now, slots, before, claimants, gap)
    move_stays_on_course(now, slots, before, claimants, gap, from)
  }
}

proof fn filled_slots_are_recovered(
  now: Minute,
  slots: [Slot],
  bookings: [Booking],
  claimants: [Booking],
  end: Int,
) {
  require leads_to(now, slots, bookings, claimants), 0 <= end <= slots.size
  require has_no_usable_gap(now, slots[..end], bookings)
  claim are_recovered(bookings, claimants, end)

  if end > 0 {
    filled_slots_are_recovered(now, slots, bookings, claimants, end - 1)
  }
}

proof fn move_stays_on_course(
  now: Minute,
  slots: [Slot],
  bookings: [Booking],
  claimants: [Booking],
  gap: Int,
  from: Int,
) {
  require leads_to(now, slots, bookings, claimants), are_recovered(bookings, claimants, gap)
  require gap < slots.size, slots[gap].time >= now, bookings[gap].is_canceled, are_in_order(slots)
  require is_next_in_line(bookings, from, gap, slots[gap])
  claim leads_to(
    now,
    slots,
    bookings.with_item_at(gap, bookings[from]).with_item_at(from, bookings[gap]),
    claimants,
  )

  // The flight that moves is the one that earned the gap.
  prove bookings[from] == claimants[gap]
}
