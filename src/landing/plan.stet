// A landing plan: which flight has which slot.
part rationing, swaps, gaps, chains, day, shortage

import ./capacity { Capacity, Minute, Slot, is_no_later }
import ./flight { Flight }

// `bookings[i]` holds `slots[i]`, and the slots are in time order. If the airport closes, there may
// be more bookings than slots. In a plan that a caller is given, those extra ones are all canceled.
pub type Plan {
  pub readonly capacity: Capacity,
  pub readonly slots: List<Slot>,
  pub readonly bookings: List<Booking>,
}
  // Each slot is one of the airport's, is listed once, and has one booking.
  claim @slots.size <= @bookings.size
  claim every slot in @slots { @capacity.offers(slot) }
  claim are_in_order(@slots)
  // No flight has two slots.
  claim @bookings.all_distinct(booking => booking.flight.id)
  // No flight has a time that it can't reach.
  claim every at, slot in @slots { @bookings[at].flight.can_reach(slot.time) }
  // No flight waits past a slot that it could reach, and that was never handed out.
  claim wastes_no_slot(@capacity, @slots, @bookings)
  // Swaps and refills never cost an airborne flight its place.
  claim serves_airborne_first(@slots, @bookings)
  // Once every flight that isn't canceled has a slot, no call leaves one without.
  claim every pub method {
    if (old self).is_complete() { @is_complete() }
  }

pub data Booking {
  flight: Flight,
  rationed: Minute?,          // The time that the flight was first given, if a slot was left.
  is_canceled: Bool = false,  // If so, its slot is empty, and belongs to its airline.
}

// Whether every flight that isn't canceled has a slot.
pub spec fn Plan.is_complete(self) -> Bool {
  every at, booking in @bookings { booking.is_canceled or at < @slots.size }
}

spec fn flights_of(bookings: [Booking]) -> [Flight] { bookings.map(booking => booking.flight) }

// The flights that aren't canceled.
spec fn Plan.flying(self) -> [Flight] {
  flights_of(@bookings.filter(booking => not booking.is_canceled))
}

spec fn are_in_order(slots: [Slot]) -> Bool {
  every later in 0..slots.size {
    every earlier in 0..later { slots[earlier].is_before(slots[later]) }
  }
}

// Whether no airborne flight is canceled, or lands behind a slot that it could reach and that a
// flight on the ground holds.
spec fn serves_airborne_first(slots: [Slot], bookings: [Booking]) -> Bool {
  slots.size <= bookings.size and every later, booking in bookings {
    if booking.flight.is_airborne {
      not booking.is_canceled and every earlier in 0..min(later, slots.size) {
        bookings[earlier].flight.is_airborne or not booking.flight.can_reach(slots[earlier].time)
      }
    }
  }
}

// However a plan came about, no hour has more landings than its capacity.
pub proof fn no_hour_is_overfull(plan: Plan, hour: Size) {
  spec begins = plan.capacity.start + hour * 60
  spec in_hour = plan.slots.filter(slot => begins <= slot.time < begins + 60)

  claim in_hour.size <= plan.capacity.rate(hour)

  pigeonhole_in_range(in_hour, slot => Int(slot.number), 0, plan.capacity.rate(hour))
}

// Why a call was refused. Each case holds the ids of the flights that it's about.
pub type Refusal =
  | listed_twice(Text)
  | no_slot(Text)
  | unknown_flight(Text)
  | airborne(Text)
  | canceled(Text)
  | different_airlines(Text, Text)
  | cannot_reach(flight: Text, holder: Text)

Refusal is Shown {
  fn text(self) -> Text {
    match self {
      :listed_twice(id) => "flight {id} is listed twice"
      :no_slot(id) => "the capacity runs out before flight {id} can land"
      :unknown_flight(id) => "there's no flight {id}"
      :airborne(id) => "flight {id} is already airborne"
      :canceled(id) => "flight {id} is canceled"
      :different_airlines(one, other) => "flights {one} and {other} belong to different airlines"
      :cannot_reach(id, holder) => "flight {id} can't reach the slot of flight {holder}"
    }
  }
}

// Returns the time at which this flight now lands, or none if it's canceled or unknown.
pub fn Plan.arrival(self, id: Str) -> Minute? {
  claim terminates
  claim never panics
  claim if @is_complete() {
    (result is not none)
      == @bookings.any(booking => booking.flight.id == id and not booking.is_canceled)
  }

  claim every at, booking in @bookings {
    if booking.flight.id == id and not booking.is_canceled { result == @slots.get(at)?.time }
  }

  at = try @find(id)
  if @bookings[at].is_canceled { none } else { @slots.get(at)?.time }
}

// Fails if a flight that isn't canceled has no slot, and names the first that's waiting for one.
fn Plan.refuse_if_incomplete(self) {
  claim succeeds == @is_complete()
  claim succeeds or (fails :no_slot(id) and @flying().any(flight => flight.id == id))

  if @bookings[@slots.size..].first_where(booking => not booking.is_canceled) is some(stranded) {
    fail Refusal.no_slot(stranded.flight.id)
  }
}

fn Plan.find(self, id: Str) -> Int? { @bookings.find_where(booking => booking.flight.id == id) }

// Finds a flight that its airline can still hold at the gate.
fn Plan.find_on_ground(self, id: Str) -> Int {
  at = @find(id) else fail Refusal.unknown_flight(id)
  if @bookings[at].flight.is_airborne { fail Refusal.airborne(id) }
  at
}
