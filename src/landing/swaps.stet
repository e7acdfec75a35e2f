// Lets an airline trade slots between its own flights.
part of plan

// Gives each of two flights the other's slot. If that's refused, nothing changes.
pub fn Plan.swap(edit self, first_id: Str, second_id: Str) fails Refusal {
  claim terminates
  claim never panics
  claim @capacity == old @capacity and @now == old @now and @slots == old @slots
  claim @is_revised == old @is_revised
  claim if fails { @bookings == old @bookings }
  claim if succeeds {
    has_flight(@bookings, first_id) and has_flight(@bookings, second_id)
  }

  claim every first, one in old @bookings {
    every second, other in old @bookings {
      if one.flight.id == first_id and other.flight.id == second_id {
        succeeds
            == (may_take(
              one,
              other,
              held_time(@slots, first),
              @slots.get(second),
              @now,
              @is_revised,
            )
              and may_take(
                other,
                one,
                held_time(@slots, second),
                @slots.get(first),
                @now,
                @is_revised,
              ))
          and if succeeds {
            @bookings == (old @bookings).with_item_at(first, other).with_item_at(second, one)
          }
      }
    }
  }

  // A refusal gives a reason that's true, of these flights.
  claim succeeds
    or (fails refusal
      and explains_swap(@now, @is_revised, @slots, @bookings, refusal, [first_id, second_id]))

  // No airline loses a slot to another, and nobody else is moved.
  claim every at, booking in old @bookings {
    @bookings[at].flight.airline == booking.flight.airline
      and (booking.flight.id == first_id
        or booking.flight.id == second_id
        or @bookings[at] == booking)
  }

  claim is_permutation(@bookings, old @bookings)

  (first, second) = find_swap(@now, @slots, @bookings, first_id, second_id, recounts: @is_revised)
  @bookings.swap(first, second)
}

// The same, where either flight may still be waiting for a slot. A revision has already counted the
// notice, from the times that the flights had before it began.
fn Draft.swap(edit self, first_id: Str, second_id: Str) {
  claim @capacity == old @capacity and @now == old @now and @slots == old @slots
  claim keeps_past(@now, @slots, old @bookings, @bookings)
  claim is_permutation(@bookings, old @bookings)

  (first, second) = find_swap(@now, @slots, @bookings, first_id, second_id, recounts: false)
  @bookings.swap(first, second)
}

// Returns the places of the two flights, if they may trade them. If it `recounts` their notice,
// that's against the times that they have now, so one that's been put back has no claim to its old
// time.
fn find_swap(
  now: Minute,
  slots: [Slot],
  bookings: [Booking],
  first_id: Str,
  second_id: Str,
  recounts: Bool,
) -> (Int, Int) {
  proved require bookings.all_distinct(booking => booking.flight.id)
  claim if succeeds {
    has_flight(bookings, first_id) and has_flight(bookings, second_id)
  }

  claim every first, one in bookings {
    every second, other in bookings {
      if one.flight.id == first_id and other.flight.id == second_id {
        succeeds
            == (may_take(one, other, held_time(slots, first), slots.get(second), now, recounts)
              and may_take(other, one, held_time(slots, second), slots.get(first), now, recounts))
          and if succeeds { result == (first, second) }
      }
    }
  }

  claim succeeds
    or (fails refusal
      and explains_swap(now, recounts, slots, bookings, refusal, [first_id, second_id]))

  first = find_on_ground(now, slots, bookings, first_id)
  second = find_on_ground(now, slots, bookings, second_id)
  if bookings[first].is_canceled { fail Refusal.canceled(first_id) }
  if bookings[second].is_canceled { fail Refusal.canceled(second_id) }

  one = bookings[first].flight
  other = bookings[second].flight
  if one.airline != other.airline { fail Refusal.different_airlines(one.id, other.id) }
  if not can_swap_to(bookings[first], slots.get(first), slots.get(second), now, recounts) {
    fail Refusal.cannot_reach(one.id, other.id)
  }

  if not can_swap_to(bookings[second], slots.get(second), slots.get(first), now, recounts) {
    fail Refusal.cannot_reach(other.id, one.id)
  }

  (first, second)
}

fn can_swap_to(booking: Booking, from: Slot?, to: Slot?, now: Minute, recounts: Bool) -> Bool {
  time = to?.time else return true
  not_before = if recounts {
    soonest_with_notice(booking.flight, now, from)
  } else {
    booking.not_before
  }

  booking.flight.can_reach(time) and time >= not_before
}

spec fn has_flight(bookings: [Booking], id: Str) -> Bool {
  bookings.any(booking => booking.flight.id == id)
}

spec fn explains_swap(
  now: Minute,
  recounts: Bool,
  slots: [Slot],
  bookings: [Booking],
  refusal: Refusal,
  ids: [Str],
) -> Bool {
  if refusal is :unknown_flight(id) { return ids.has(id) and not has_flight(bookings, id) }
  if refusal is :landed(id) { return ids.has(id) and has_landed(now, slots, bookings, id) }
  any own, one in bookings {
    any at, other in bookings {
      ids.has(one.flight.id) and ids.has(other.flight.id) and match refusal {
        :airborne(id) => id == one.flight.id and one.flight.is_airborne
        :canceled(id) => id == one.flight.id and one.is_canceled
        :different_airlines(id, other_id) => id == one.flight.id
          and other_id == other.flight.id
          and one.flight.airline != other.flight.airline
        :cannot_reach(id, holder) => id == one.flight.id
          and holder == other.flight.id
          and slots.get(at) is some(slot)
          and not can_land(one, held_time(slots, own), slot.time, now, recounts)
        else => false
      }
    }
  }
}

// Whether `taker`, whose time is `had`, may have the slot that `holder` has now, which may be none.
spec fn may_take(
  taker: Booking,
  holder: Booking,
  had: Int,
  slot: Slot?,
  now: Minute,
  recounts: Bool,
) -> Bool {
  taker.flight.airline == holder.flight.airline
    and not taker.flight.is_airborne
    and not taker.is_canceled
    and if slot is some(held) {
      held.time >= now and can_land(taker, had, held.time, now, recounts)
    }
}

// A flight needs no notice to keep its time or go later.
spec fn can_land(booking: Booking, had: Int, time: Minute, now: Minute, recounts: Bool) -> Bool {
  booking.flight.can_reach(time)
    and if recounts {
      time >= had or has_notice(booking.flight, now, time)
    } else {
      time >= booking.not_before
    }
}
