// Generated days and revisions for the library's tests.
import random
import ./capacity { Capacity }
import ./flight { Flight, Notice }
import ./model { Cell, hours }
import ./plan { Plan, Revision, Update }
import ./samples { airborne, due }

// A generated day is small and crowded, so that flights tie and compete for slots.
pub data Day {
  start: Early,
  first_rate: Rate,
  second_rate: Rate,
  later_rate: Rate,
  flights: Sketches,
}

pub data Sketch { airline: Airline, scheduled: Early, earliest: Early, kind: Kind, need: Need }
pub type Sketches = List<Sketch> where it.size <= 30
pub type Early = Int where 0 <= it <= 90
pub type Airline = a | b | c
pub type Kind = on_time | also_on_time | late | flying

pub table Rate | per_hour: u32 {
  slow         | 4
  uneven       | 7
  busy         | 20
  closed       | 0
  crowded      | 130
}

pub table Need | notice: Notice {
  no_notice    | 0
  short        | 9
  medium       | 30
  long         | 75
}

// The same day, with more flights up to 20. Most generated days have too few for one flight to take
// another's turn.
pub fn Day.filled_up(take self, edit rng: random.Rng) -> Day {
  while @flights.size < 20 {
    @flights.push(Sketch {
      airline: Airline.all[rng.below(Airline.all.size)],
      scheduled: rng.below(91),
      earliest: rng.below(91),
      kind: Kind.all[rng.below(Kind.all.size)],
      need: Need.all[rng.below(Need.all.size)],
    })
  }

  self
}

pub fn Day.capacity(self) -> Capacity {
  per_hour = [@first_rate, @second_rate, @later_rate].map(rate => rate.per_hour)
  Capacity { start: @start, per_hour }
}

pub fn Day.schedule(self) -> List<Flight> {
  var flights = List<Flight>()
  for at, sketch in @flights {
    id = "{sketch.airline.name}{at}"
    flight = match sketch.kind {
      :on_time | :also_on_time => due(id, sketch.scheduled)
      :late => due(id, sketch.scheduled, sketch.earliest)
      :flying => airborne(id, sketch.scheduled, sketch.earliest)
    }

    flights.push(Flight { ..flight, notice: sketch.need.notice })
  }

  flights
}

// The ids of some flights on the ground, with a bit of `picks` for each flight of the day.
pub fn Day.cancellations(self, picks: u32) -> List<Text> {
  var ids = List<Text>()
  for at, flight in @schedule() {
    if (picks >> at) % 2 == 1 and not flight.is_airborne { ids.push(flight.id) }
  }

  ids
}

// Draws news of the flights that haven't landed.
pub fn draw_revision(cells: [Cell], at: Int, edit rng: random.Rng) -> Revision {
  var revision = Revision { at }
  if rng.below(2) == 0 {
    revision.per_hour =
      List.filled_by(1 + rng.below(2), _ => Rate.all[rng.below(Rate.all.size)].per_hour)
  }

  for cell in cells.filter(cell => cell.time >= at) {
    flight = (cell.flight else cell.released_by) else continue
    if rng.below(5) == 0 {
      revision.updates.push(Update { id: flight.id, earliest: rng.below(240) })
    }

    if cell.flight is none { continue }
    if rng.below(6) == 0 {
      revision.takeoffs.push(flight.id)
    } else if rng.below(8) == 0 and not flight.is_airborne {
      revision.cancellations.push(flight.id)
    }
  }

  revision
}

// Multiplies the rate of each hour that starts at or after `at` by 1, 2 or 3.
pub fn draw_multiples(capacity: Capacity, at: Int, edit rng: random.Rng) -> List<u32> {
  var rates = List<u32>()
  for hour in 0..hours {
    if capacity.start + hour * 60 >= at { rates.push(capacity.rate(hour) * u32(1 + rng.below(3))) }
  }

  rates
}

// Draws a low rate, with news of the flights that are still to land.
pub fn draw_setback(plan: Plan, at: Int, edit rng: random.Rng) -> Revision {
  var setback = Revision { at, per_hour: [u32(4 + rng.below(4))] }
  for flight in plan.bookings.map(booking => booking.flight) {
    if not (plan.arrival(flight.id) is some(time) and time >= at) { continue }
    match rng.below(8) {
      0 => setback.updates.push(Update { id: flight.id, earliest: rng.below(240) })
      1 => setback.takeoffs.push(flight.id)
      2 if not flight.is_airborne => setback.cancellations.push(flight.id)
      else => {}
    }
  }

  setback
}
