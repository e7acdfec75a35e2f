// Lemmas for canceling flights and filling their gaps.
part of plan

proof fn canceling_ignores_order(one: [Booking], other: [Booking], ids: [Text]) {
  require is_permutation(one, other)
  claim is_permutation(after_canceling(one, ids), after_canceling(other, ids))
}

proof fn one_more_move(
  slots: [Slot],
  start: [Booking],
  bookings: [Booking],
  moves: [Move],
  move: Move,
  gap: Int,
  mover: Int,
) {
  require are_in_order(slots), bookings.all_distinct(booking => booking.flight.id)
  require replay(slots, start, moves) is some(replayed) and replayed == bookings
  require is_next_in_line(bookings, mover, gap, move.to), bookings[gap].is_canceled
  require slots.get(gap) == move.to, slots.get(mover) == move.from
  require move.flight == bookings[mover].flight, move.canceled == bookings[gap].flight
  require are_in_order(moves.map(made => made.to)),
    every made in moves { made.to.is_before(move.to) }
  claim are_in_order((moves + [move]).map(made => made.to))
  claim replay(slots, start, moves + [move]) is some(replayed)
    and replayed == bookings.with_item_at(gap, bookings[mover]).with_item_at(mover, bookings[gap])
}
