// Flights and plans for the library's tests, and short ways to write what becomes of them.
import ./capacity { Capacity, Minute }
import ./flight { Flight, Notice }
import ./plan { Move, Plan, Revision, Update }
import ./shares

// A slot every ten minutes, from minute 0.
pub fn six_an_hour() -> Capacity { Capacity { start: 0, per_hour: [6] } }

// A flight on the ground. The first letter of its id is its airline.
pub fn due(id: Str, scheduled: Minute, earliest: Minute = 0) -> Flight {
  Flight { id, airline: id[..1], scheduled, earliest }
}

pub fn airborne(id: Str, scheduled: Minute, earliest: Minute) -> Flight {
  Flight { ..due(id, scheduled, earliest), is_airborne: true }
}

pub fn update(id: Str, earliest: Minute) -> Update { Update { id, earliest } }

pub fn three_an_hour(flights: [Flight]) -> Plan {
  Plan.ration(Capacity { start: 0, per_hour: [3] }, flights)
}

// These are given 0, 20, 40, 60, 80 and 100. Those that are `with_notice` need this `notice`.
pub fn six_flights(with_notice: [Str] = [], notice: Notice = 0) -> Plan {
  three_an_hour(["A1", "B1", "A2", "B2", "A3", "B3"].map(id => Flight {
    ..due(id, 0),
    notice: if with_notice.has(id) { notice } else { 0 },
  }))
}

// A move, as in "B1 10>0 for A1".
pub fn describe(move: Move) -> Text {
  from = move.from.map(slot => "{slot.time}") else "none"
  "{move.flight.id} {from}>{move.to.time} for {move.canceled.id}"
}

// The plan on one line, such as "A1@0 (B1)@10", where B1 is canceled.
pub fn outline(plan: Plan) -> Text {
  var words = List<Text>()
  for at, booking in plan.bookings {
    id = booking.flight.id
    words.push(
      if plan.arrival(id) is some(time) { "{id}@{time}" } else { "({id})@{plan.slots[at].time}" }
    )
  }

  words.join(" ")
}

pub fn empty_slots(plan: Plan) -> List<Int> {
  var times = List<Int>()
  for at, slot in plan.slots {
    if plan.bookings[at].is_canceled { times.push(slot.time) }
  }

  times
}

// What each airline has saved, in order of name.
pub fn saved(plan: Plan) -> List<Int> { shares.by_airline(plan).map(share => share.saved) }

// Revises the plan. Returns its changes, as in "A3 80>70", and then its moves, as in "A3 80>40 for
// A2".
pub fn revise(edit plan: Plan, revision: Revision) -> List<Text> {
  (changes, moves) = plan.revise(revision)
  changes.map(change => "{change.flight.id} {change.from}>{change.to}") + moves.map(describe)
}
