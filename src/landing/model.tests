// Compares the library with a slow, plain model, which shares none of its logic. The model lists
// every slot, even those that nobody gets, and lets each flight choose in turn.
import ./capacity { Capacity }
import ./flight { Flight }
import ./plan { Plan }
import ./samples { Day }

data Cell { time: Int, flight: Flight? = none }

// More than a generated day can fill.
const hours = 12

fn empty_cells(capacity: Capacity) -> List<Cell> {
  var cells = List<Cell>(), rate = 0
  for hour in 0..hours {
    if hour < capacity.per_hour.size { rate = Int(capacity.per_hour[hour]) }
    for n in 0..rate {
      cells.push(Cell { time: capacity.start + hour * 60 + n * 60 / rate })
    }
  }

  cells
}

fn reaches(flight: Flight, cell: Cell) -> Bool {
  cell.time >= flight.earliest and (flight.is_airborne or cell.time >= flight.scheduled)
}

// Returns none if some flight finds no slot.
fn rationed(capacity: Capacity, flights: [Flight]) -> List<Cell>? {
  var cells = empty_cells(capacity)
  for is_airborne in [true, false] {
    for minute in 0..=90 {
      for flight in flights {
        if flight.is_airborne != is_airborne or flight.scheduled != minute { continue }
        at = try cells.find_where(cell => cell.flight is none and reaches(flight, cell))
        cells[at].flight = flight
      }
    }
  }

  cells
}

fn expect_same(plan: Plan, cells: [Cell]) {
  expected = cells.filter_map(cell => cell.flight.map(flight => "{flight.id}@{cell.time}"))
  var actual = List<Text>()
  for at, booking in plan.bookings { actual.push("{booking.flight.id}@{plan.slots[at].time}") }
  expect actual == expected
}

test "rationing matches the model" (day: Day) {
  if rationed(day.capacity(), day.schedule()) is some(cells) {
    expect_same(Plan.ration(day.capacity(), day.schedule()), cells)
  } else {
    expect Plan.ration(day.capacity(), day.schedule()) fails :no_slot(_)
  }
}
