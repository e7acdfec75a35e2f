import ./capacity { Capacity }
import ./drawing { Day }
import ./flight { Flight }
import ./samples { airborne, due, six_an_hour }

test "the airline that cancels saves the most" {
  var plan = Plan.ration(six_an_hour(), ["B1", "A1", "A2", "B2", "A3"].map(id => due(id, 0)))
  plan.cancel("B1")
  _ = plan.fill_gaps()
  expect by_airline(plan) == [
    Share { airline: "A", landing: 3, delay: 60, saved: 10, percent: 100 },
    Share { airline: "B", landing: 1, canceled: 1, delay: 0, saved: 30, percent: 0 },
  ]
}

test "a share is rounded to the nearest tenth of a percent" {
  plan = Plan.ration(six_an_hour(), [due("A1", 0), due("B1", 0), due("C1", 0)])
  expect by_airline(plan).map(share => "{share.percent}") == ["0.0", "33.3", "66.7"]
}

// The percentages when each airline has one flight, which lands this many minutes late.
fn percentages(delays: [u32]) -> List<Text> {
  flights = List.filled_by(delays.size, at => due("{Char(u8('A' + at))}1", 0, earliest: delays[at]))
  plan = Plan.ration(Capacity { start: 0, per_hour: [600] }, flights)
  by_airline(plan).map(share => "{share.percent}")
}

test "a half is rounded up, so the shares needn't add up to 100" {
  expect percentages([1, 15]) == ["6.3", "93.8"]
  expect percentages([1, 1, 1]) == ["33.3", "33.3", "33.3"]
  expect percentages([1, 1999]) == ["0.1", "100.0"]
  expect percentages([1, 2000]) == ["0.0", "100.0"]
  expect percentages([4_000_000_000, 0, 1_000_000_000]) == ["80.0", "0.0", "20.0"]
}

test "an airline that cancels all its flights is still listed, with none of the delay" {
  var plan = Plan.ration(six_an_hour(), [due("B1", 0), due("B2", 0), due("A1", 0)])
  plan.cancel("A1")
  expect by_airline(plan) == [
    Share { airline: "A", canceled: 1 },
    Share { airline: "B", landing: 2, delay: 10, percent: 100 },
  ]
}

test "landing early is no delay, and nobody has a share of none" {
  plan = Plan.ration(six_an_hour(), [airborne("A1", 30, 10)])
  expect by_airline(plan) == [Share { airline: "A", landing: 1 }]
}

test "an airborne flight is delayed until the capacity starts" {
  plan = Plan.ration(Capacity { start: 60, per_hour: [3] }, [due("A1", 60), airborne("B1", 30, 30)])
  expect (plan.arrival("B1"), plan.arrival("A1")) == (60, 80)
  expect by_airline(plan).map(share => share.delay) == [20, 30]
}

test "each airline answers for just its own flights" (day: Day, cancels_every_third: Bool) {
  flights = day.schedule()
  first = Plan.ration(day.capacity(), flights) catch :no_slot(_) { return }
  var plan = copy first
  for at, flight in flights {
    if cancels_every_third and at % 3 == 0 and not flight.is_airborne { plan.cancel(flight.id) }
  }

  _ = plan.fill_gaps()
  shares = by_airline(plan)
  expect shares.sum(share => share.landing + share.canceled) == flights.size
  total = shares.sum(share => share.delay)
  for share in shares {
    var landing = 0, delay = 0, first_delay = 0
    for flight in flights.filter(each_one => each_one.airline == share.airline) {
      time = plan.arrival(flight.id) else continue
      first_time = first.arrival(flight.id) else panic("every flight was rationed")
      landing += 1
      if time > flight.scheduled { delay += time - flight.scheduled }
      if first_time > flight.scheduled { first_delay += first_time - flight.scheduled }
    }

    expect (share.landing, share.delay, share.saved) == (landing, delay, first_delay - delay)
    tenths = if total == 0 { 0 } else { (delay * 10_000 / total + 5) / 10 }
    expect "{share.percent}" == "{tenths / 10}.{tenths % 10}"
  }
}

test "a flight that was rationed no slot counts its delay, and has saved none" {
  flights = ["A1", "A2", "B1"].map(id => due(id, 0))
  (plan, _) = Plan.for_day(Capacity { start: 0, per_hour: [2, 0] }, flights, [], ["A2"])
  expect by_airline(plan)[1] == Share { airline: "B", landing: 1, delay: 30, percent: 100 }
}

test "a canceled flight's earliest time changes no slot, no move and no share" (
  day: Day,
  picks: u32,
  earliest: u8,
) {
  cancellations = day.cancellations(picks)
  reported = day.schedule().map(flight => if cancellations.has(flight.id) {
    Flight { ..flight, earliest }
  } else {
    flight
  })

  (plan, moves) = Plan.for_day(
    day.capacity(),
    day.schedule(),
    [],
    cancellations,
  ) catch :no_slot(id) {
    expect Plan.for_day(day.capacity(), reported, [], cancellations) fails :no_slot(same)
      and same == id
    return
  }

  (other, other_moves) = Plan.for_day(day.capacity(), reported, [], cancellations)
  expect (other.slots, other.bookings, other_moves) == (plan.slots, plan.bookings, moves)
  expect by_airline(other) == by_airline(plan)
}
