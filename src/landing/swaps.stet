// Lets an airline trade slots between its own flights.
part of plan

// Gives each of two flights the other's slot. If that's refused, nothing changes.
pub fn Plan.swap(edit self, first_id: Str, second_id: Str) fails Refusal {
  claim terminates
  claim never panics
  claim @capacity == old @capacity and @now == old @now and @slots == old @slots
  claim @is_revised == old @is_revised
  claim if fails { @bookings == old @bookings }
  claim if succeeds {
    has_flight(@bookings, first_id) and has_flight(@bookings, second_id)
  }

  claim every first, one in old @bookings {
    every second, other in old @bookings {
      if one.flight.id == first_id and other.flight.id == second_id {
        succeeds
            == (may_take(one, other, @slots.get(second), @now)
              and may_take(other, one, @slots.get(first), @now))
          and if succeeds {
            without_notice(@bookings) == without_notice(
              (old @bookings).with_item_at(first, other).with_item_at(second, one)
            )
          }
      }
    }
  }

  // A refusal gives a reason that's true, of these flights.
  claim succeeds
    or (fails refusal and explains_swap(@now, @slots, @bookings, refusal, [first_id, second_id]))

  // No airline loses a slot to another, and nobody else is moved.
  claim every at, booking in old @bookings {
    @bookings[at].flight.airline == booking.flight.airline
      and (booking.flight.id == first_id
        or booking.flight.id == second_id
        or @bookings[at] == booking)
  }

  claim is_permutation(without_notice(@bookings), without_notice(old @bookings))

  (first, second) = find_swap(@now, @slots, @bookings, first_id, second_id)
  @bookings.swap(first, second)
  if @is_revised {
    @bookings[first].count_notice(@now, @slots.get(first))
    @bookings[second].count_notice(@now, @slots.get(second))
  }
}

// The same, where either flight may still be waiting for a slot. Neither is told of its time yet,
// so a later step can give back the one that it had.
fn Draft.swap(edit self, first_id: Str, second_id: Str) {
  claim @capacity == old @capacity and @now == old @now and @slots == old @slots
  claim keeps_past(@now, @slots, old @bookings, @bookings)
  claim is_permutation(@bookings, old @bookings)

  (first, second) = find_swap(@now, @slots, @bookings, first_id, second_id)
  @bookings.swap(first, second)
}

// Returns the places of the two flights, if they may trade them.
fn find_swap(
  now: Minute,
  slots: [Slot],
  bookings: [Booking],
  first_id: Str,
  second_id: Str,
) -> (Int, Int) {
  proved require bookings.all_distinct(booking => booking.flight.id)
  claim if succeeds {
    has_flight(bookings, first_id) and has_flight(bookings, second_id)
  }

  claim every first, one in bookings {
    every second, other in bookings {
      if one.flight.id == first_id and other.flight.id == second_id {
        succeeds
            == (may_take(one, other, slots.get(second), now)
              and may_take(other, one, slots.get(first), now))
          and if succeeds { result == (first, second) }
      }
    }
  }

  claim succeeds
    or (fails refusal and explains_swap(now, slots, bookings, refusal, [first_id, second_id]))

  first = find_on_ground(now, slots, bookings, first_id)
  second = find_on_ground(now, slots, bookings, second_id)
  if bookings[first].is_canceled { fail Refusal.canceled(first_id) }
  if bookings[second].is_canceled { fail Refusal.canceled(second_id) }

  one = bookings[first].flight
  other = bookings[second].flight
  if one.airline != other.airline { fail Refusal.different_airlines(one.id, other.id) }
  if slots.get(second) is some(slot) and not bookings[first].can_reach(slot.time) {
    fail Refusal.cannot_reach(one.id, other.id)
  }

  if slots.get(first) is some(slot) and not bookings[second].can_reach(slot.time) {
    fail Refusal.cannot_reach(other.id, one.id)
  }

  (first, second)
}
