// A revision keeps the places that airlines won, and a turn in one waits for its flight.
import random
import ./capacity { Capacity, Minute }
import ./drawing { Day, draw_multiples, draw_setback }
import ./flight { Flight }
import ./plan { Plan, Revision }
import ./samples { due, empty_slots, outline, revise, saved, six_flights, three_an_hour, update }

// An airline's flights 1 to 9.
fn nine_flights(airline: Str, scheduled: Minute) -> List<Flight> {
  List.filled_by(9, at => due("{airline}{at + 1}", scheduled))
}

// A2 and B1 to B9 follow these flights, and A2 wins 20 when A1 is canceled with the day.
fn won_by_canceling(first: [Flight]) -> Plan {
  flights = first + [due("A2", 20)] + nine_flights("B", 20)
  Plan.for_day(Capacity { start: 0, per_hour: [3] }, flights, [], ["A1"]).0
}

// B1, B2, this flight, C1 to C9 and A2, so that it's given 40.
fn third_in_line(flight: Flight) -> Plan {
  ahead: List<Flight> = [due("B1", 0), due("B2", 0), flight]
  three_an_hour(ahead + nine_flights("C", 0) + [due("A2", 0)])
}

test "airlines keep the places that they won" {
  day = six_flights()
  flights = day.bookings.map(booking => booking.flight)
  var plan = Plan.for_day(day.capacity, flights, [("B1", "B3")], ["A1"]).0
  expect plan.bookings.map(booking => booking.flight.id) == ["A2", "B3", "A3", "B2", "B1", "A1"]
  expect revise(edit plan, Revision { at: 10 }).is_empty()
  expect revise(edit plan, Revision { at: 20, takeoffs: ["B1"] }).is_empty()
  expect revise(edit plan, Revision { at: 20, per_hour: [2] }) == ["B1 80>90"]
  expect empty_slots(plan) == [120]
}

test "a place that was won by canceling is kept when the fog lifts" {
  var plan = won_by_canceling([due("A1", 10)])
  (_, moves) = plan.revise(Revision { at: 0, per_hour: [6] })
  expect outline(plan) == "(A1)@10 A2@20 B1@30 B2@40 B3@50 B4@60 B5@70 B6@80 B7@90 B8@100 B9@110"
  expect moves.is_empty()
  expect saved(plan)[0] == 20
}

test "a place that was won by canceling is kept when another airline's flight is late" {
  var plan = won_by_canceling([due("C1", 0), due("A1", 0)])
  expect revise(edit plan, Revision { at: 0, updates: [update("C1", 300)] }) == ["C1 0>300"]
  expect empty_slots(plan) == [0]
}

test "a flight that can't move up as far as its turn takes the first slot that it can reach" {
  var plan = third_in_line(each(Flight { ..due("A1", 0), notice: 30 }, due("A1", 0, earliest: 30)))
  _ = plan.revise(Revision { at: 0, per_hour: [6] })
  expect outline(plan)
    == "B1@0 B2@10 C1@20 A1@30 C2@40 C3@50 C4@60 C5@70 C6@80 C7@90 C8@100 C9@110 A2@120"
}

test "a flight keeps its time when a late flight's slot is too soon for it" {
  var plan = third_in_line(Flight { ..due("A1", 0), notice: 30 })
  expect revise(edit plan, Revision { at: 15, updates: [update("B2", 60)] })
    == ["C1 60>20", "B2 20>60"]
}

test "a canceled flight's turn doesn't wait for it" {
  var plan = third_in_line(Flight { ..due("A1", 0), notice: 30 })
  var faster = Revision { at: 0, per_hour: [6] }
  if each(true, false) { faster.cancellations.push("A1") } else { plan.cancel("A1") }
  _ = plan.revise(faster)
  expect outline(plan)
    == "B1@0 B2@10 A2@20 C1@30 C2@40 C3@50 C4@60 C5@70 C6@80 C7@90 C8@100 C9@110 (A1)@120"
}

test "a turn doesn't wait for a flight that can't keep its time" {
  var plan = three_an_hour([
    due("A1", 0),
    due("B1", 0),
    due("A2", 0, earliest: 40),
    due("B2", 0),
    due("A3", 0),
  ])
  _ = plan.revise(Revision { at: 0, updates: [update("A1", 30)] })
  expect outline(plan) == "A3@0 B1@20 A1@40 B2@60 A2@80"
}

test "once the gaps are filled, takeoffs alone change no time" (day: Day, picks: u32, seed: u32) {
  var plan = Plan.for_day(
    day.capacity(),
    day.schedule(),
    [],
    day.cancellations(picks),
  ).0 catch :no_slot(_) {
    return
  }

  var rng = random.new(seed)
  for _ in 0..4 {
    at = plan.now + rng.below(40)
    to_come = day.schedule()
      .map(flight => copy flight.id)
      .filter(id => plan.arrival(id) is some(time) and time >= at)
    for id in to_come {
      plan.swap(id, to_come[rng.below(to_come.size)]) catch _ {}
    }

    before = copy plan
    (changes, moves) =
      plan.revise(Revision { at, takeoffs: to_come.filter(_ => rng.below(4) == 0) })
    expect changes.is_empty() and moves.is_empty()
    expect day.schedule().all(flight => plan.arrival(flight.id) == before.arrival(flight.id))
  }
}

test "once the gaps are filled, multiplying the rates makes no flight later" (
  sketch: Day,
  seed: u32,
) {
  var rng = random.new(seed)
  day = sketch.filled_up(edit rng)
  flights = day.schedule()
  canceled = day.cancellations(u32(rng.below(1 << 30) & rng.below(1 << 30)))
  var plan = Plan.for_day(day.capacity(), flights, [], canceled).0 catch :no_slot(_) { return }
  for _ in 0..4 {
    at = plan.now + rng.below(40)
    before = copy plan
    _ = plan.revise(Revision { at, per_hour: draw_multiples(plan.capacity, at, edit rng) })
    for flight in flights {
      had = before.arrival(flight.id) else continue
      expect plan.arrival(flight.id) is some(time) and time <= had
    }

    // The fog comes back with other news, so that the next round has a revised plan to speed up.
    _ = plan.revise(draw_setback(plan, at, edit rng))
  }
}
