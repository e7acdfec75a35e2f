// The terms in which `fill_gaps` claims that its moves can be followed, link by link.
part of plan

spec fn lands_in(slots: [Slot], bookings: [Booking], flight: Flight, slot: Slot?) -> Bool {
  any at, booking in bookings {
    booking.flight == flight and not booking.is_canceled and slots.get(at) == slot
  }
}

// Whether some move has this flight as the one that moved or, if it's canceled, as the cause.
spec fn is_named(booking: Booking, moves: [Move]) -> Bool {
  any move in moves {
    booking.flight == if booking.is_canceled { move.canceled } else { move.flight }
  }
}

// Whether each move fills the slot that its cancellation's chain had come to.
spec fn are_chained(slots: [Slot], start: [Booking], moves: [Move]) -> Bool {
  every at, move in moves {
    is_chain_end(slots, start, moves[..at], move.canceled, move.to)
  }
}

// Whether `slot` is the one that the last move for `canceled` left behind or, if there's been no
// such move, the one that it held at the start.
spec fn is_chain_end(
  slots: [Slot],
  start: [Booking],
  moves: [Move],
  canceled: Flight,
  slot: Slot,
) -> Bool {
  if moves.last() is some(move) {
    if move.canceled.id == canceled.id { return move.canceled == canceled and move.from == slot }
    return is_chain_end(slots, start, moves[..moves.size - 1], canceled, slot)
  }

  any at, booking in start {
    booking.flight == canceled and booking.is_canceled and slots.get(at) == slot
  }
}

proof fn one_more_move(
  slots: [Slot],
  start: [Booking],
  bookings: [Booking],
  moves: [Move],
  move: Move,
  gap: Int,
  mover: Int,
) {
  require are_in_order(slots), bookings.all_distinct(booking => booking.flight.id)
  require replay(slots, start, moves) is some(replayed) and replayed == bookings
  require is_next_in_line(bookings, mover, gap, move.to), bookings[gap].is_canceled
  require slots.get(gap) == move.to, slots.get(mover) == move.from
  require move.flight == bookings[mover].flight, move.canceled == bookings[gap].flight
  require are_in_order(moves.map(made => made.to)),
    every made in moves { made.to.is_before(move.to) }
  claim are_in_order((moves + [move]).map(made => made.to))
  claim replay(slots, start, moves + [move]) is some(replayed)
    and replayed == bookings.with_item_at(gap, bookings[mover]).with_item_at(mover, bookings[gap])
}
