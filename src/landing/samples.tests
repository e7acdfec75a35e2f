// Flights and capacities for the library's tests.
import random
import ./capacity { Capacity, Minute }
import ./flight { Flight, Notice }
import ./plan { Move }

// A slot every ten minutes, from minute 0.
pub fn six_an_hour() -> Capacity { Capacity { start: 0, per_hour: [6] } }

// A flight on the ground. The first letter of its id is its airline.
pub fn due(id: Str, scheduled: Minute, earliest: Minute = 0) -> Flight {
  Flight { id, airline: id[..1], scheduled, earliest }
}

pub fn airborne(id: Str, scheduled: Minute, earliest: Minute) -> Flight {
  Flight { ..due(id, scheduled, earliest), is_airborne: true }
}

// A move, as in "B1 10>0 for A1".
pub fn describe(move: Move) -> Text {
  from = move.from.map(slot => "{slot.time}") else "none"
  "{move.flight.id} {from}>{move.to.time} for {move.canceled.id}"
}

// A generated day is small and crowded, so that flights tie and compete for slots.
pub data Day {
  start: Early,
  first_rate: Rate,
  second_rate: Rate,
  later_rate: Rate,
  flights: Sketches,
}

pub data Sketch { airline: Airline, scheduled: Early, earliest: Early, kind: Kind, need: Need }
pub type Sketches = List<Sketch> where it.size <= 30
pub type Early = Int where 0 <= it <= 90
pub type Airline = a | b | c
pub type Kind = on_time | also_on_time | late | flying

pub table Rate | per_hour: u32 {
  slow         | 4
  uneven       | 7
  busy         | 20
  closed       | 0
  crowded      | 130
}

pub table Need | notice: Notice {
  no_notice    | 0
  short        | 9
  medium       | 30
  long         | 75
}

// The same day, with more flights up to 20. Most generated days have too few for one flight to take
// another's turn.
pub fn Day.filled_up(take self, edit rng: random.Rng) -> Day {
  while @flights.size < 20 {
    @flights.push(Sketch {
      airline: Airline.all[rng.below(Airline.all.size)],
      scheduled: rng.below(91),
      earliest: rng.below(91),
      kind: Kind.all[rng.below(Kind.all.size)],
      need: Need.all[rng.below(Need.all.size)],
    })
  }

  self
}

pub fn Day.capacity(self) -> Capacity {
  per_hour = [@first_rate, @second_rate, @later_rate].map(rate => rate.per_hour)
  Capacity { start: @start, per_hour }
}

pub fn Day.schedule(self) -> List<Flight> {
  var flights = List<Flight>()
  for at, sketch in @flights {
    id = "{sketch.airline.name}{at}"
    flight = match sketch.kind {
      :on_time | :also_on_time => due(id, sketch.scheduled)
      :late => due(id, sketch.scheduled, sketch.earliest)
      :flying => airborne(id, sketch.scheduled, sketch.earliest)
    }

    flights.push(Flight { ..flight, notice: sketch.need.notice })
  }

  flights
}

// The ids of some flights on the ground, with a bit of `picks` for each flight of the day.
pub fn Day.cancellations(self, picks: u32) -> List<Text> {
  var ids = List<Text>()
  for at, flight in @schedule() {
    if (picks >> at) % 2 == 1 and not flight.is_airborne { ids.push(flight.id) }
  }

  ids
}
