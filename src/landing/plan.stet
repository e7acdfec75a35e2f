// A landing plan: which flight has which slot.
part draft, rationing, swaps, gaps, day, revision, news, notice

// Nothing in these folders runs. terms/ defines the claims' words, and proofs/ has the lemmas.
part terms/bookings, terms/refusals, terms/notices, terms/order
part terms/refills, terms/chains, terms/revisions
part proofs/by_turns, proofs/refilling, proofs/shortage
part proofs/promises, proofs/handout, proofs/steady, proofs/faster, proofs/pace, proofs/recovery

import ./capacity { Capacity, Minute, Rates, Slot, is_no_later, last_minute }
import ./flight { Flight }
import ./turn_queue {
  Queue, Served, are_places, are_ready_in_order, may_use, serves, stay_in_order,
}

// `bookings[i]` holds `slots[i]`, and the slots are in time order. If the airport closes, there may
// be more bookings than slots, but those extra ones are all canceled.
pub type Plan {
  pub readonly capacity: Capacity,
  pub readonly now: Minute,       // When it was last revised, or 0. Earlier slots have passed.
  pub readonly is_revised: Bool,  // Until it is, there's no time to count notice from.
  pub readonly slots: List<Slot>,
  pub readonly bookings: List<Booking>,
}
  claim is_sound(@capacity, @now, @slots, @bookings)
  claim is_complete(@slots, @bookings)
  claim is_within_notice(@now, @is_revised, @bookings)
  claim if @is_revised { is_notice_current(@now, @slots, @bookings) }
  // Once it's revised, no flight on the ground is moved up with too little notice.
  claim every method {
    if @is_revised { gives_notice(old self, @now, @slots, @bookings) } else { not old @is_revised }
  }
  // The past never changes, and is never opened again.
  claim every method {
    @now >= old @now and are_same_before(old @now, old self, self)
  }

pub data Booking {
  flight: Flight,
  rationed: Minute?,          // The time that the flight was first given, if a slot was left.
  is_canceled: Bool = false,  // If so, its slot is empty, and belongs to its airline.
  not_before: Minute = 0,     // A sooner slot would give it too little notice.
}

// Whether the flight may be given this time, allowing for its notice. A plan keeps that up to date
// for each flight that's still to land.
fn Booking.can_reach(self, time: Minute) -> Bool {
  claim result == @with_notice().can_reach(time)

  @flight.can_reach(time) and time >= @not_before
}

// The flight as rationing sees it, with an earliest time that allows for its notice.
fn Booking.with_notice(self) -> Flight {
  claim result == Flight { ..@flight, earliest: result.earliest }
  claim result.earliest
    == if @not_before > @flight.earliest { @not_before } else { @flight.earliest }

  Flight { ..@flight, earliest: max(@flight.earliest, @not_before) }
}

// However a plan came about, no hour has more landings than its capacity.
pub proof fn no_hour_is_overfull(plan: Plan, hour: Size) {
  spec begins = plan.capacity.start + hour * 60
  spec in_hour = plan.slots.filter(slot => begins <= slot.time < begins + 60)

  claim in_hour.size <= plan.capacity.rate(hour)

  pigeonhole_in_range(in_hour, slot => Int(slot.number), 0, plan.capacity.rate(hour))
}

// Why a call was refused. Each case holds the ids of the flights that it's about.
pub type Refusal =
  | listed_twice(Text)
  | no_slot(Text)
  | unknown_flight(Text)
  | airborne(Text)
  | canceled(Text)
  | different_airlines(Text, Text)
  | cannot_reach(flight: Text, holder: Text)
  | landed(Text)
  | updated_twice(Text)
  | before_last_revision

Refusal is Shown {
  fn text(self) -> Text {
    match self {
      :listed_twice(id) => "flight {id} is listed twice"
      :no_slot(id) => "the capacity runs out before flight {id} can land"
      :unknown_flight(id) => "there's no flight {id}"
      :airborne(id) => "flight {id} is already airborne"
      :canceled(id) => "flight {id} is canceled"
      :different_airlines(one, other) => "flights {one} and {other} belong to different airlines"
      :cannot_reach(id, holder) => "flight {id} can't reach the slot of flight {holder}"
      :landed(id) => "flight {id} has already landed"
      :updated_twice(id) => "flight {id} is updated twice"
      :before_last_revision => "its time is before the previous revision's"
    }
  }
}

// Returns the time at which this flight now lands, or none if it's canceled or unknown.
pub fn Plan.arrival(self, id: Str) -> Minute? {
  claim terminates
  claim never panics
  claim (result is not none)
    == @bookings.any(booking => booking.flight.id == id and not booking.is_canceled)
  claim every at, booking in @bookings {
    if booking.flight.id == id and not booking.is_canceled { result == @slots.get(at)?.time }
  }

  at = try find(@bookings, id)
  if @bookings[at].is_canceled { none } else { @slots.get(at)?.time }
}

fn find(bookings: [Booking], id: Str) -> Int? {
  bookings.find_where(booking => booking.flight.id == id)
}

// Finds a flight that hasn't landed. A canceled one never does, even once its slot has passed.
fn find_unlanded(now: Minute, slots: [Slot], bookings: [Booking], id: Str) -> Int {
  at = find(bookings, id) else fail Refusal.unknown_flight(id)
  if slots.get(at) is some(slot) and slot.time < now and not bookings[at].is_canceled {
    fail Refusal.landed(id)
  }

  at
}

// Finds a flight that its airline can still hold at the gate.
fn find_on_ground(now: Minute, slots: [Slot], bookings: [Booking], id: Str) -> Int {
  proved require bookings.all_distinct(booking => booking.flight.id)
  claim succeeds or (fails refusal and explains_absence(now, slots, bookings, refusal, id))

  at = find_unlanded(now, slots, bookings, id)
  if bookings[at].flight.is_airborne { fail Refusal.airborne(id) }
  at
}

fn count_passed(now: Minute, slots: [Slot]) -> Size {
  claim result <= slots.size and if are_in_order(slots) { have_passed(now, slots, result) }

  slots.find_where(slot => slot.time >= now) else slots.size
}
