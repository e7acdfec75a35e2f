// Works out each airline's share of a plan's delay.
import ./plan { Plan }

pub type Percent = Decimal(1)

// Canceled flights count in `canceled` alone. Times are in minutes.
pub data Share {
  airline: Text,
  landing: Int = 0,
  canceled: Int = 0,
  delay: Int = 0,
  saved: Int = 0,        // How much less the delay is than when these flights were first rationed.
  percent: Percent = 0,  // Of all airlines' delay, rounded. It's 0 if nobody is delayed.
}

// Returns a share for each airline, in order of name.
pub fn by_airline(plan: Plan) -> List<Share> {
  var by_name = Map<Text, Share>()
  for at, booking in plan.bookings {
    flight = booking.flight
    edit share = by_name.get_or_insert(flight.airline, Share { airline: flight.airline })
    if booking.is_canceled {
      share.canceled += 1
    } else {
      delay = flight.delay(plan.slots[at].time)
      share.landing += 1
      share.delay += delay
      share.saved += flight.delay(booking.rationed) - delay
    }
  }

  var shares = by_name.values()
  shares.sort_by(share => share.airline[..])
  total = shares.sum(share => share.delay)
  if total == 0 { return shares }

  for edit share in shares {
    share.percent = Percent(100).mul_div(share.delay, total, :half_up)
      else panic("a share is no more than the whole")
  }

  shares
}
