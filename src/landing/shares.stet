// Works out each airline's share of a plan's delay.
import ./plan { Plan }

pub type Percent = Decimal(1)

// Canceled flights count in `canceled` alone. A flight that was rationed no slot adds nothing to
// `saved`. Times are in minutes.
pub data Share {
  airline: Text,
  landing: Int = 0,
  canceled: Int = 0,
  delay: Int = 0,
  saved: Int = 0,        // How much less the delay is than when these flights were first rationed.
  percent: Percent = 0,  // Of all airlines' delay, rounded. It's 0 if nobody is delayed.
}

// Returns a share for each airline, in order of name.
pub fn by_airline(plan: Plan) -> List<Share> {
  claim terminates

  // Each airline in the plan has one share, and nobody else has any.
  claim every booking in plan.bookings {
    result.any(share => share.airline == booking.flight.airline)
  }

  claim every share in result { share.landing + share.canceled > 0 }
  claim every at in 1..result.size { result[at - 1].airline < result[at].airline }

  // An airline answers for just its own flights, and no delay is left out or counted twice.
  claim every share in result { is_tally(share, plan, plan.bookings.size) }
  claim result.sum(share => share.delay) == total_delay(plan, plan.bookings.size)

  // Its percentage is its part of all the delay.
  claim every share in result { share.delay >= 0 and 0 <= share.percent <= 100 }
  claim every share in result {
    is_rounded_part(share.percent, share.delay, total_delay(plan, plan.bookings.size))
  }

  var by_name = Map<Text, Share>()
  for at, booking in plan.bookings {
    invariant every earlier in plan.bookings[..at] { by_name.has(earlier.flight.airline) }
    invariant every name, share in by_name {
      share.airline == name and share.landing + share.canceled > 0 and is_tally(share, plan, at)
    }

    invariant by_name.values().sum(share => share.delay) == total_delay(plan, at)

    flight = booking.flight
    prove by_name.has(flight.airline) or is_tally(Share { airline: flight.airline }, plan, at)
    edit share = by_name.get_or_insert(flight.airline, Share { airline: flight.airline })
    if booking.is_canceled {
      share.canceled += 1
    } else {
      delay = flight.delay(plan.slots[at].time)
      share.landing += 1
      share.delay += delay
      if booking.rationed is some(time) { share.saved += flight.delay(time) - delay }
    }
  }

  var shares = by_name.values()
  shares.sort_by(share => share.airline[..])
  total = shares.sum(share => share.delay)
  spec tallied = shares
  for done, edit share in shares {
    invariant shares.size == tallied.size
    invariant every at, now in shares { now == Share { ..tallied[at], percent: now.percent } }
    invariant every at in 0..done {
      shares[at].delay >= 0
        and 0 <= shares[at].percent <= 100
        and is_rounded_part(shares[at].percent, shares[at].delay, total)
    }

    share.percent = percent_of(share.delay, total)
  }

  shares
}

fn percent_of(part: Int, whole: Int) -> Percent {
  require 0 <= part <= whole
  claim 0 <= result <= 100 and is_rounded_part(result, part, whole)

  if whole == 0 { return 0 }
  Percent(100).mul_div(part, whole, :half_up) else never
}

// Rounding never misleads. An airline with no delay has no share of it, one with more delay never
// shows less, and together they miss 100% by at most 0.05 for each airline.
pub proof fn percentages_are_fair(plan: Plan) {
  spec shares = by_airline(plan)

  claim every share in shares { share.delay > 0 or share.percent == 0 }
  claim every one in shares {
    every other in shares {
      if one.delay <= other.delay { one.percent <= other.percent }
    }
  }

  claim if shares.any(share => share.delay > 0) {
    -shares.size <= 2 * (shares.sum(share => share.percent.units) - 1000) <= shares.size
  }

  total = shares.sum(share => share.delay)
  if total > 0 { rounding_adds_up(shares, total) }
}

proof fn rounding_adds_up(shares: [Share], whole: Int) {
  require whole > 0, every share in shares { is_rounded_part(share.percent, share.delay, whole) }

  spec miss =
    shares.sum(share => share.percent.units) * whole - 1000 * shares.sum(share => share.delay)

  claim -shares.size * whole <= 2 * miss <= shares.size * whole

  if not shares.is_empty() { rounding_adds_up(shares[..shares.size - 1], whole) }
}

// Whether `percent` is `part` of `whole` to the nearest tenth, with a half rounded up. Its units
// are tenths, so 1000 of them make the whole.
spec fn is_rounded_part(percent: Percent, part: Int, whole: Int) -> Bool {
  if whole == 0 { return percent == 0 }
  -whole < 2 * (percent.units * whole - 1000 * part) <= whole
}

// Whether `share` has the counts and the minutes of its airline's flights in the first `end` slots.
spec fn is_tally(share: Share, plan: Plan, end: Int) -> Bool {
  places = range_list(0, end)
  name = share.airline
  share.landing == places.count(at => holds(plan, at, name) and is_landing(plan, at))
    and share.canceled == places.count(at => holds(plan, at, name) and not is_landing(plan, at))
    and share.delay == places.sum(at => if holds(plan, at, name) { delay_at(plan, at) } else { 0 })
    and share.saved == places.sum(at => if holds(plan, at, name) { saved_at(plan, at) } else { 0 })
}

// All the airlines' delay in the first `end` slots.
spec fn total_delay(plan: Plan, end: Int) -> Int {
  range_list(0, end).sum(at => delay_at(plan, at))
}

spec fn holds(plan: Plan, at: Int, airline: Str) -> Bool {
  0 <= at < plan.bookings.size and plan.bookings[at].flight.airline == airline
}

spec fn is_landing(plan: Plan, at: Int) -> Bool {
  0 <= at < plan.bookings.size and not plan.bookings[at].is_canceled
}

spec fn delay_at(plan: Plan, at: Int) -> Int {
  if is_landing(plan, at) and at < plan.slots.size {
    plan.bookings[at].flight.delay(plan.slots[at].time)
  } else {
    0
  }
}

spec fn saved_at(plan: Plan, at: Int) -> Int {
  if not is_landing(plan, at) { return 0 }
  rationed = plan.bookings[at].rationed else return 0
  plan.bookings[at].flight.delay(rationed) - delay_at(plan, at)
}
