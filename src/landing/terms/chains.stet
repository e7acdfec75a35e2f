// The terms in which `fill_gaps` claims that its moves can be followed, link by link.
part of plan

spec fn lands_in(slots: [Slot], bookings: [Booking], flight: Flight, slot: Slot?) -> Bool {
  any at, booking in bookings {
    booking.flight == flight and not booking.is_canceled and slots.get(at) == slot
  }
}

// Whether some move has this flight as the one that moved or, if it's canceled, as the cause.
spec fn is_named(booking: Booking, moves: [Move]) -> Bool {
  any move in moves {
    booking.flight == if booking.is_canceled { move.canceled } else { move.flight }
  }
}

// Whether each move fills the slot that its cancellation's chain had come to.
spec fn are_chained(slots: [Slot], start: [Booking], moves: [Move]) -> Bool {
  every at, move in moves {
    is_chain_end(slots, start, moves[..at], move.canceled, move.to)
  }
}

// Whether `slot` is the one that the last move for `canceled` left behind or, if there's been no
// such move, the one that it held at the start.
spec fn is_chain_end(
  slots: [Slot],
  start: [Booking],
  moves: [Move],
  canceled: Flight,
  slot: Slot,
) -> Bool {
  if moves.last() is some(move) {
    if move.canceled.id == canceled.id { return move.canceled == canceled and move.from == slot }
    return is_chain_end(slots, start, moves[..moves.size - 1], canceled, slot)
  }

  any at, booking in start {
    booking.flight == canceled and booking.is_canceled and slots.get(at) == slot
  }
}
