// Compares the library with a slow, plain model, which shares none of its logic. The model lists
// every slot, even those that nobody gets, and offers each to every turn.
import random
import ./capacity { Capacity }
import ./flight { Flight }
import ./plan { Plan }
import ./samples { Day, describe }

data Cell { time: Int, flight: Flight? = none, released_by: Flight? = none }

// More than a generated day can fill.
const hours = 12

// The time of a cell that isn't a slot, where a flight can wait in the hope of a cancellation.
const after_closing = 9999

fn empty_cells(capacity: Capacity) -> List<Cell> {
  var cells = List<Cell>(), rate = 0
  for hour in 0..hours {
    if hour < capacity.per_hour.size { rate = Int(capacity.per_hour[hour]) }
    for n in 0..rate {
      cells.push(Cell { time: capacity.start + hour * 60 + n * 60 / rate })
    }
  }

  cells
}

fn reaches(flight: Flight, cell: Cell) -> Bool {
  cell.time >= flight.earliest and (flight.is_airborne or cell.time >= flight.scheduled)
}

fn in_schedule_order(flights: [Flight], is_airborne: Bool) -> List<Flight> {
  var ordered = List<Flight>()
  for minute in 0..=90 {
    ordered.append(
      flights.filter(flight => flight.is_airborne == is_airborne and flight.scheduled == minute)
    )
  }

  ordered
}

// The flights that find no slot follow the last, in cells of their own.
fn rationed(capacity: Capacity, flights: [Flight]) -> List<Cell> {
  var cells = empty_cells(capacity)
  var in_air = in_schedule_order(flights, true), on_ground = in_schedule_order(flights, false)
  var turns = on_ground.map(flight => flight.airline)
  for edit cell in cells {
    if in_air.find_where(flight => reaches(flight, cell)) is some(at) {
      cell.flight = in_air.remove(at)
      continue
    }

    for turn in 0..turns.size {
      at = on_ground.find_where(flight => flight.airline == turns[turn] and reaches(flight, cell))
        else continue
      cell.flight = on_ground.remove(at)
      _ = turns.remove(turn)
      break
    }
  }

  cells + (in_air + on_ground).map(flight => Cell { time: after_closing, flight })
}

fn strands_a_flight(cells: [Cell]) -> Bool {
  cells.any(cell => cell.time == after_closing and cell.flight is not none)
}

// Rationing as it was before there were turns, when each flight took the first free slot that it
// could reach. Returns none if some flight finds no slot.
fn rationed_without_turns(capacity: Capacity, flights: [Flight]) -> List<Cell>? {
  var cells = empty_cells(capacity)
  for flight in in_schedule_order(flights, true) + in_schedule_order(flights, false) {
    at = try cells.find_where(cell => cell.flight is none and reaches(flight, cell))
    cells[at].flight = flight
  }

  cells
}

fn expect_same(plan: Plan, cells: [Cell]) {
  expected = cells.filter_map(cell => cell.flight.map(flight => "{flight.id}@{cell.time}"))
  var actual = List<Text>()
  for at, booking in plan.bookings {
    if not booking.is_canceled { actual.push("{booking.flight.id}@{plan.slots[at].time}") }
  }

  expect actual == expected
}

test "rationing matches the model" (day: Day) {
  cells = rationed(day.capacity(), day.schedule())
  if strands_a_flight(cells) {
    expect Plan.ration(day.capacity(), day.schedule()) fails :no_slot(_)
  } else {
    expect_same(Plan.ration(day.capacity(), day.schedule()), cells)
  }
}

test "turns change nothing if no flight on the ground is late" (day: Day) {
  flights = day.schedule().map(flight => if flight.is_airborne {
    flight
  } else {
    Flight { ..flight, earliest: min(flight.earliest, flight.scheduled) }
  })

  if rationed_without_turns(day.capacity(), flights) is some(cells) {
    expect_same(Plan.ration(day.capacity(), flights), cells)
  } else {
    expect Plan.ration(day.capacity(), flights) fails :no_slot(_)
  }
}

test "turns don't change which days are accepted, or which slots have a landing" (
  day: Day,
  picks: u32,
) {
  capacity =
    each(day.capacity(), Capacity { start: day.start, per_hour: [day.first_rate.per_hour, 7, 0] })
  flights = day.schedule()
  cancellations = day.cancellations(each(0, picks))
  flying = flights.filter(flight => not cancellations.has(flight.id))
  cells = rationed_without_turns(capacity, flying) else {
    expect Plan.for_day(capacity, flights, [], cancellations) fails :no_slot(_)
    return
  }

  (plan, _) = Plan.for_day(capacity, flights, [], cancellations)
  expect flying.filter_map(flight => plan.arrival(flight.id)).map(time => Int(time)).sorted()
    == cells.filter(cell => cell.flight is not none).map(cell => cell.time)
}

// Returns whether the swap is allowed.
fn swap_cells(edit cells: List<Cell>, first_id: Str, second_id: Str) -> Bool {
  (first, one) = locate(cells, first_id) else return false
  (second, other) = locate(cells, second_id) else return false
  if one.is_airborne or other.is_airborne or one.airline != other.airline { return false }
  if not reaches(one, cells[second]) or not reaches(other, cells[first]) { return false }
  cells[first].flight = other
  cells[second].flight = one
  true
}

fn locate(cells: [Cell], id: Str) -> (Int, Flight)? {
  for at, cell in cells {
    if cell.flight is some(flight) and flight.id == id { return (at, flight) }
  }

  none
}

// Fills the earliest empty slot that anybody can use, even one that was never handed out, and
// returns that move.
fn fill_one_cell(edit cells: List<Cell>) -> Text? {
  flying = range_of(cells).filter(at => cells[at].flight is not none)
  for gap in 0..(flying.last() else 0) {
    if cells[gap].flight is not none or cells[gap].time == after_closing { continue }
    able = flying.filter(at => at > gap and cells[at].flight is some(f) and reaches(f, cells[gap]))
    if able.is_empty() { continue }
    canceled = cells[gap].released_by else panic("a flight can reach a slot that nobody was given")
    from = able.first_where(at => cells[at].flight?.airline == canceled.airline) else able[0]
    flight = cells[from].flight else panic("it was chosen for its flight")
    cells[gap] = Cell { time: cells[gap].time, flight }
    cells[from] = Cell { time: cells[from].time, released_by: canceled }
    return "{flight.id} {cells[from].time}>{cells[gap].time} for {canceled.id}"
  }

  none
}

fn range_of(cells: [Cell]) -> List<Int> { List.filled_by(cells.size, at => at) }

// The numbers pick flights from the day's schedule.
type Step = swap(u8, u8) | cancel(u8) | fill

test "swaps, cancellations and refills match the model, in any order" (
  day: Day,
  steps: List<Step>,
) {
  flights = day.schedule()
  var cells = rationed(day.capacity(), flights)
  if strands_a_flight(cells) { return }
  var plan = Plan.ration(day.capacity(), flights)
  if flights.is_empty() { return }

  for step in steps + [Step.fill] {
    match step {
      :swap(first, second) => {
        one = flights[Int(first) % flights.size].id
        other = flights[Int(second) % flights.size].id
        if swap_cells(edit cells, one, other) {
          plan.swap(one, other)
        } else {
          expect plan.swap(one, other) fails _
        }
      }
      :cancel(pick) => {
        flight = flights[Int(pick) % flights.size]
        if flight.is_airborne { continue }
        plan.cancel(flight.id)
        if locate(cells, flight.id) is some((at, _)) {
          cells[at] = Cell { time: cells[at].time, released_by: flight }
        }
      }
      :fill => {
        var expected = List<Text>()
        while fill_one_cell(edit cells) is some(move) { expected.push(move) }
        moves = plan.fill_gaps()
        expect moves.map(describe) == expected
        expect moves.all(move => not move.flight.is_airborne)
      }
    }

    expect_same(plan, cells)
  }
}

test "a whole day matches the model, when the airport closes after two hours" (
  day: Day,
  pairs: List<(u8, u8)>,
  seed: u32,
) {
  capacity = Capacity { start: day.start, per_hour: [day.first_rate.per_hour, each(2, 7), 0] }
  flights = day.schedule()
  if flights.is_empty() { return }

  // Flights are canceled one by one, so that the day goes from overfull to just fitting.
  var on_ground = flights.filter(flight => not flight.is_airborne), cancellations = List<Text>()
  var rng = random.new(seed)
  rng.shuffle(edit on_ground)
  for canceled in on_ground {
    cancellations.push(canceled.id)
    var cells = rationed(capacity, flights.map(flight => if cancellations.has(flight.id) {
      Flight { ..flight, earliest: 0 }
    } else {
      flight
    }))

    var swaps = List<(Text, Text)>()
    for (first, second) in pairs {
      one = flights[Int(first) % flights.size].id
      other = flights[Int(second) % flights.size].id
      if swap_cells(edit cells, one, other) { swaps.push((one, other)) }
    }

    for id in cancellations {
      (at, flight) = locate(cells, id) else panic("it isn't canceled yet")
      cells[at] = Cell { time: cells[at].time, released_by: flight }
    }

    var expected = List<Text>()
    while fill_one_cell(edit cells) is some(move) {
      expected.push(move.replace("{after_closing}", "none"))
    }

    waiting = cells.filter(cell => cell.time == after_closing).filter_map(cell => cell.flight)
    if waiting.first() is some(stranded) {
      expect Plan.for_day(capacity, flights, swaps, cancellations) fails :no_slot(id)
        and id == stranded.id
    } else {
      (plan, moves) = Plan.for_day(capacity, flights, swaps, cancellations)
      expect moves.map(describe) == expected
      expect_same(plan, cells)
    }
  }
}
