// Flights and plans for the library's tests, and short ways to write what becomes of them.
import random
import ./capacity { Capacity, Minute }
import ./flight { Flight, Notice }
import ./plan { Move, Plan, Revision, Update }
import ./shares

// A slot every ten minutes, from minute 0.
pub fn six_an_hour() -> Capacity { Capacity { start: 0, per_hour: [6] } }

// A flight on the ground. The first letter of its id is its airline.
pub fn due(id: Str, scheduled: Minute, earliest: Minute = 0) -> Flight {
  Flight { id, airline: id[..1], scheduled, earliest }
}

pub fn airborne(id: Str, scheduled: Minute, earliest: Minute) -> Flight {
  Flight { ..due(id, scheduled, earliest), is_airborne: true }
}

pub fn update(id: Str, earliest: Minute) -> Update { Update { id, earliest } }

pub fn three_an_hour(flights: [Flight]) -> Plan {
  Plan.ration(Capacity { start: 0, per_hour: [3] }, flights)
}

// These are given 0, 20, 40, 60, 80 and 100. Those that are `with_notice` need this `notice`.
pub fn six_flights(with_notice: [Str] = [], notice: Notice = 0) -> Plan {
  three_an_hour(["A1", "B1", "A2", "B2", "A3", "B3"].map(id => Flight {
    ..due(id, 0),
    notice: if with_notice.has(id) { notice } else { 0 },
  }))
}

// A move, as in "B1 10>0 for A1".
pub fn describe(move: Move) -> Text {
  from = move.from.map(slot => "{slot.time}") else "none"
  "{move.flight.id} {from}>{move.to.time} for {move.canceled.id}"
}

// The plan on one line, such as "A1@0 (B1)@10", where B1 is canceled.
pub fn outline(plan: Plan) -> Text {
  var words = List<Text>()
  for at, booking in plan.bookings {
    id = booking.flight.id
    words.push(
      if plan.arrival(id) is some(time) { "{id}@{time}" } else { "({id})@{plan.slots[at].time}" }
    )
  }

  words.join(" ")
}

pub fn empty_slots(plan: Plan) -> List<Int> {
  var times = List<Int>()
  for at, slot in plan.slots {
    if plan.bookings[at].is_canceled { times.push(slot.time) }
  }

  times
}

// What each airline has saved, in order of name.
pub fn saved(plan: Plan) -> List<Int> { shares.by_airline(plan).map(share => share.saved) }

// Revises the plan. Returns its changes, as in "A3 80>70", and then its moves, as in "A3 80>40 for
// A2".
pub fn revise(edit plan: Plan, revision: Revision) -> List<Text> {
  (changes, moves) = plan.revise(revision)
  changes.map(change => "{change.flight.id} {change.from}>{change.to}") + moves.map(describe)
}

// A generated day is small and crowded, so that flights tie and compete for slots.
pub data Day {
  start: Early,
  first_rate: Rate,
  second_rate: Rate,
  later_rate: Rate,
  flights: Sketches,
}

pub data Sketch { airline: Airline, scheduled: Early, earliest: Early, kind: Kind, need: Need }
pub type Sketches = List<Sketch> where it.size <= 30
pub type Early = Int where 0 <= it <= 90
pub type Airline = a | b | c
pub type Kind = on_time | also_on_time | late | flying

pub table Rate | per_hour: u32 {
  slow         | 4
  uneven       | 7
  busy         | 20
  closed       | 0
  crowded      | 130
}

pub table Need | notice: Notice {
  no_notice    | 0
  short        | 9
  medium       | 30
  long         | 75
}

// The same day, with more flights up to 20. Most generated days have too few for one flight to take
// another's turn.
pub fn Day.filled_up(take self, edit rng: random.Rng) -> Day {
  while @flights.size < 20 {
    @flights.push(Sketch {
      airline: Airline.all[rng.below(Airline.all.size)],
      scheduled: rng.below(91),
      earliest: rng.below(91),
      kind: Kind.all[rng.below(Kind.all.size)],
      need: Need.all[rng.below(Need.all.size)],
    })
  }

  self
}

pub fn Day.capacity(self) -> Capacity {
  per_hour = [@first_rate, @second_rate, @later_rate].map(rate => rate.per_hour)
  Capacity { start: @start, per_hour }
}

pub fn Day.schedule(self) -> List<Flight> {
  var flights = List<Flight>()
  for at, sketch in @flights {
    id = "{sketch.airline.name}{at}"
    flight = match sketch.kind {
      :on_time | :also_on_time => due(id, sketch.scheduled)
      :late => due(id, sketch.scheduled, sketch.earliest)
      :flying => airborne(id, sketch.scheduled, sketch.earliest)
    }

    flights.push(Flight { ..flight, notice: sketch.need.notice })
  }

  flights
}

// The ids of some flights on the ground, with a bit of `picks` for each flight of the day.
pub fn Day.cancellations(self, picks: u32) -> List<Text> {
  var ids = List<Text>()
  for at, flight in @schedule() {
    if (picks >> at) % 2 == 1 and not flight.is_airborne { ids.push(flight.id) }
  }

  ids
}
