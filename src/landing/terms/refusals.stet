// When a swap, a cancellation or a piece of news is allowed, and when a refusal of one is true.
part of plan

// Whether this is the reason why that flight isn't at its gate.
spec fn explains_absence(
  now: Minute,
  slots: [Slot],
  bookings: [Booking],
  refusal: Refusal,
  id: Str,
) -> Bool {
  if not has_flight(bookings, id) { return refusal is :unknown_flight(named) and named == id }
  if has_landed(now, slots, bookings, id) { return refusal is :landed(named) and named == id }
  refusal is :airborne(named) and named == id
}

spec fn are_on_ground(flights: [Flight], ids: [Text]) -> Bool {
  ids.all(id => flights.any(flight => flight.id == id and not flight.is_airborne))
}

// Whether `taker` may have the slot that `holder` has now, which may be none.
spec fn may_take(taker: Booking, holder: Booking, slot: Slot?, now: Minute) -> Bool {
  taker.flight.airline == holder.flight.airline
    and not taker.flight.is_airborne
    and not taker.is_canceled
    and if slot is some(held) { held.time >= now and taker.can_reach(held.time) }
}

spec fn explains_swap(
  now: Minute,
  slots: [Slot],
  bookings: [Booking],
  refusal: Refusal,
  ids: [Str],
) -> Bool {
  if refusal is :unknown_flight(id) { return ids.has(id) and not has_flight(bookings, id) }
  if refusal is :landed(id) { return ids.has(id) and has_landed(now, slots, bookings, id) }
  any one in bookings {
    any at, other in bookings {
      ids.has(one.flight.id) and ids.has(other.flight.id) and match refusal {
        :airborne(id) => id == one.flight.id and one.flight.is_airborne
        :canceled(id) => id == one.flight.id and one.is_canceled
        :different_airlines(id, other_id) => id == one.flight.id
          and other_id == other.flight.id
          and one.flight.airline != other.flight.airline
        :cannot_reach(id, holder) => id == one.flight.id
          and holder == other.flight.id
          and slots.get(at) is some(slot)
          and not one.can_reach(slot.time)
        else => false
      }
    }
  }
}

spec fn Plan.may_take_off(self, time: Minute, id: Str) -> Bool {
  any at, booking in @bookings {
    booking.flight.id == id and not booking.is_canceled and not has_passed(time, @slots, at)
  }
}

spec fn Plan.may_update(self, time: Minute, id: Str) -> Bool {
  has_flight(@bookings, id) and not has_landed(time, @slots, @bookings, id)
}

// Whether this refusal is true, of a flight that the news names.
spec fn Plan.explains_news(self, revision: Revision, refusal: Refusal) -> Bool {
  match refusal {
    :unknown_flight(id) => revision.has_news_of(id) and not has_flight(@bookings, id)
    :landed(id) => revision.has_news_of(id) and has_landed(revision.at, @slots, @bookings, id)
    :canceled(id) => revision.takeoffs.has(id)
      and @bookings.any(booking => booking.flight.id == id and booking.is_canceled)
    :updated_twice(id) => revision.updates.count(update => update.id == id) > 1
    else => false
  }
}

spec fn Revision.has_news_of(self, id: Str) -> Bool {
  @takeoffs.has(id) or @updates.any(update => update.id == id)
}
