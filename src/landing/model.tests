// Compares the library with a slow, plain model, which shares none of its logic. The model lists
// every slot, even those that nobody gets, and lets each flight choose in turn.
import random
import ./capacity { Capacity }
import ./flight { Flight }
import ./plan { Plan }
import ./samples { Day, describe }

data Cell { time: Int, flight: Flight? = none, released_by: Flight? = none }

// More than a generated day can fill.
const hours = 12

// The time of a cell that isn't a slot, where a flight can wait in the hope of a cancellation.
const after_closing = 9999

fn empty_cells(capacity: Capacity) -> List<Cell> {
  var cells = List<Cell>(), rate = 0
  for hour in 0..hours {
    if hour < capacity.per_hour.size { rate = Int(capacity.per_hour[hour]) }
    for n in 0..rate {
      cells.push(Cell { time: capacity.start + hour * 60 + n * 60 / rate })
    }
  }

  cells
}

fn reaches(flight: Flight, cell: Cell) -> Bool {
  cell.time >= flight.earliest and (flight.is_airborne or cell.time >= flight.scheduled)
}

// Returns none if some flight finds no slot.
fn rationed(capacity: Capacity, flights: [Flight], waiting_room: Size = 0) -> List<Cell>? {
  var cells = empty_cells(capacity) + List.filled(waiting_room, Cell { time: after_closing })
  for is_airborne in [true, false] {
    for minute in 0..=90 {
      for flight in flights {
        if flight.is_airborne != is_airborne or flight.scheduled != minute { continue }
        at = try cells.find_where(cell => cell.flight is none and reaches(flight, cell))
        cells[at].flight = flight
      }
    }
  }

  cells
}

fn expect_same(plan: Plan, cells: [Cell]) {
  expected = cells.filter_map(cell => cell.flight.map(flight => "{flight.id}@{cell.time}"))
  var actual = List<Text>()
  for at, booking in plan.bookings {
    if not booking.is_canceled { actual.push("{booking.flight.id}@{plan.slots[at].time}") }
  }

  expect actual == expected
}

test "rationing matches the model" (day: Day) {
  if rationed(day.capacity(), day.schedule()) is some(cells) {
    expect_same(Plan.ration(day.capacity(), day.schedule()), cells)
  } else {
    expect Plan.ration(day.capacity(), day.schedule()) fails :no_slot(_)
  }
}

// Returns whether the swap is allowed.
fn swap_cells(edit cells: List<Cell>, first_id: Str, second_id: Str) -> Bool {
  (first, one) = locate(cells, first_id) else return false
  (second, other) = locate(cells, second_id) else return false
  if one.is_airborne or other.is_airborne or one.airline != other.airline { return false }
  if not reaches(one, cells[second]) or not reaches(other, cells[first]) { return false }
  cells[first].flight = other
  cells[second].flight = one
  true
}

fn locate(cells: [Cell], id: Str) -> (Int, Flight)? {
  for at, cell in cells {
    if cell.flight is some(flight) and flight.id == id { return (at, flight) }
  }

  none
}

// Fills the earliest empty slot that anybody can use, even one that was never handed out, and
// returns that move.
fn fill_one_cell(edit cells: List<Cell>) -> Text? {
  flying = range_of(cells).filter(at => cells[at].flight is not none)
  for gap in 0..(flying.last() else 0) {
    if cells[gap].flight is not none or cells[gap].time == after_closing { continue }
    able = flying.filter(at => at > gap and cells[at].flight is some(f) and reaches(f, cells[gap]))
    if able.is_empty() { continue }
    canceled = cells[gap].released_by else panic("a flight can reach a slot that nobody was given")
    from = able.first_where(at => cells[at].flight?.airline == canceled.airline) else able[0]
    flight = cells[from].flight else panic("it was chosen for its flight")
    cells[gap] = Cell { time: cells[gap].time, flight }
    cells[from] = Cell { time: cells[from].time, released_by: canceled }
    return "{flight.id} {cells[from].time}>{cells[gap].time} for {canceled.id}"
  }

  none
}

fn range_of(cells: [Cell]) -> List<Int> { List.filled_by(cells.size, at => at) }

// The numbers pick flights from the day's schedule.
type Step = swap(u8, u8) | cancel(u8) | fill

test "swaps, cancellations and refills match the model, in any order" (
  day: Day,
  steps: List<Step>,
) {
  flights = day.schedule()
  var cells = rationed(day.capacity(), flights) else return
  var plan = Plan.ration(day.capacity(), flights)
  if flights.is_empty() { return }

  for step in steps + [Step.fill] {
    match step {
      :swap(first, second) => {
        one = flights[Int(first) % flights.size].id
        other = flights[Int(second) % flights.size].id
        if swap_cells(edit cells, one, other) {
          plan.swap(one, other)
        } else {
          expect plan.swap(one, other) fails _
        }
      }
      :cancel(pick) => {
        flight = flights[Int(pick) % flights.size]
        if flight.is_airborne { continue }
        plan.cancel(flight.id)
        if locate(cells, flight.id) is some((at, _)) {
          cells[at] = Cell { time: cells[at].time, released_by: flight }
        }
      }
      :fill => {
        var expected = List<Text>()
        while fill_one_cell(edit cells) is some(move) { expected.push(move) }
        moves = plan.fill_gaps()
        expect moves.map(describe) == expected
        expect moves.all(move => not move.flight.is_airborne)
      }
    }

    expect_same(plan, cells)
  }
}

test "a whole day matches the model, when the airport closes after two hours" (
  day: Day,
  pairs: List<(u8, u8)>,
  seed: u32,
) {
  capacity = Capacity { start: day.start, per_hour: [day.first_rate.per_hour, each(2, 7), 0] }
  flights = day.schedule()
  if flights.is_empty() { return }
  var cells = rationed(capacity, flights, flights.size) else panic("there's room for all to wait")

  var swaps = List<(Text, Text)>()
  for (first, second) in pairs {
    one = flights[Int(first) % flights.size].id
    other = flights[Int(second) % flights.size].id
    if swap_cells(edit cells, one, other) { swaps.push((one, other)) }
  }

  // Flights are canceled one by one, so that the day goes from overfull to just fitting.
  var on_ground = flights.filter(flight => not flight.is_airborne), cancellations = List<Text>()
  var rng = random.new(seed)
  rng.shuffle(edit on_ground)
  for flight in on_ground {
    (at, _) = locate(cells, flight.id) else panic("it isn't canceled yet")
    cells[at] = Cell { time: cells[at].time, released_by: flight }
    cancellations.push(flight.id)

    var filled = copy cells, expected = List<Text>()
    while fill_one_cell(edit filled) is some(move) {
      expected.push(move.replace("{after_closing}", "none"))
    }

    waiting = filled.filter(cell => cell.time == after_closing).filter_map(cell => cell.flight)
    if waiting.first() is some(stranded) {
      expect Plan.for_day(capacity, flights, swaps, cancellations) fails :no_slot(id)
        and id == stranded.id
    } else {
      (plan, moves) = Plan.for_day(capacity, flights, swaps, cancellations)
      expect moves.map(describe) == expected
      expect_same(plan, filled)
    }
  }
}
