// Compares the library with a slow, plain model, which shares none of its logic. The model lists
// every slot, even those that nobody gets, and offers each to every turn.
import random
import ./capacity { Capacity }
import ./drawing { Day, draw_revision }
import ./flight { Flight }
import ./plan { Plan, Revision }
import ./samples { describe }

pub data Cell { time: Int, flight: Flight? = none, released_by: Flight? = none }

// More than a generated day can fill, however it's revised.
pub const hours = 16

// The time of a cell that isn't a slot, where a flight can wait in the hope of a cancellation.
const after_closing = 9999

fn empty_cells(capacity: Capacity) -> List<Cell> {
  var cells = List<Cell>(), rate = 0
  for hour in 0..hours {
    if hour < capacity.per_hour.size { rate = Int(capacity.per_hour[hour]) }
    for n in 0..rate {
      cells.push(Cell { time: capacity.start + hour * 60 + n * 60 / rate })
    }
  }

  cells
}

// When the airlines were last told of a revision, if ever, and the times that need no notice since
// the flights had them already.
data Told { at: Int? = none, times: Map<Text, Int> = Map() }

fn told(at: Int?, cells: [Cell]) -> Told {
  var times = Map<Text, Int>()
  for cell in cells {
    if (cell.flight else cell.released_by) is some(flight) { times[flight.id] = cell.time }
  }

  Told { at, times }
}

fn Told.is_too_soon(self, flight: Flight, time: Int) -> Bool {
  at = @at else return false
  if flight.is_airborne or (@times.get(flight.id) is some(had) and time >= had) { return false }
  time - at < flight.notice
}

fn reaches(flight: Flight, cell: Cell, warned: Told = Told {}) -> Bool {
  if warned.is_too_soon(flight, cell.time) { return false }
  cell.time >= flight.earliest and (flight.is_airborne or cell.time >= flight.scheduled)
}

fn in_schedule_order(flights: [Flight], is_airborne: Bool) -> List<Flight> {
  var ordered = List<Flight>()
  for minute in 0..=90 {
    ordered.append(
      flights.filter(flight => flight.is_airborne == is_airborne and flight.scheduled == minute)
    )
  }

  ordered
}

fn rationed(capacity: Capacity, flights: [Flight]) -> List<Cell> {
  served(
    empty_cells(capacity),
    in_schedule_order(flights, true) + in_schedule_order(flights, false),
  )
}

// The flights that find no slot follow the last, in cells of their own. `waited_for` has those
// whose turns wait for them.
fn served(
  take cells: List<Cell>,
  in_order: [Flight],
  warned: Told = Told {},
  waited_for: [Flight] = [],
) -> List<Cell> {
  var in_air = in_order.filter(flight => flight.is_airborne)
  var on_ground = in_order.filter(flight => not flight.is_airborne)
  var turns = copy on_ground
  for edit cell in cells {
    if in_air.find_where(flight => reaches(flight, cell, warned)) is some(at) {
      cell.flight = in_air.remove(at)
      continue
    }

    for turn in 0..turns.size {
      giver = turns[turn]
      if not reaches(giver, cell, warned) and waited_for.has(giver) { continue }
      at = on_ground.find_where(
        flight => flight.airline == giver.airline and reaches(flight, cell, warned)
      ) else continue
      cell.flight = on_ground.remove(at)
      _ = turns.remove(turn)
      break
    }
  }

  cells + (in_air + on_ground).map(flight => Cell { time: after_closing, flight })
}

fn first_stranded(cells: [Cell]) -> Flight? {
  cells.filter(cell => cell.time == after_closing).filter_map(cell => cell.flight).first()
}

// Rationing as it was before there were turns, when each flight took the first free slot that it
// could reach. Returns none if some flight finds no slot.
fn rationed_without_turns(capacity: Capacity, flights: [Flight]) -> List<Cell>? {
  var cells = empty_cells(capacity)
  for flight in in_schedule_order(flights, true) + in_schedule_order(flights, false) {
    at = try cells.find_where(cell => cell.flight is none and reaches(flight, cell))
    cells[at].flight = flight
  }

  cells
}

fn expect_same(plan: Plan, cells: [Cell]) {
  expected = cells.filter_map(cell => cell.flight.map(flight => "{flight.id}@{cell.time}"))
  var actual = List<Text>()
  for at, booking in plan.bookings {
    if not booking.is_canceled { actual.push("{booking.flight.id}@{plan.slots[at].time}") }
  }

  expect actual == expected
}

test "rationing matches the model" (day: Day) {
  cells = rationed(day.capacity(), day.schedule())
  if first_stranded(cells) is not none {
    expect Plan.ration(day.capacity(), day.schedule()) fails :no_slot(_)
  } else {
    expect_same(Plan.ration(day.capacity(), day.schedule()), cells)
  }
}

test "turns change nothing if no flight on the ground is late" (day: Day) {
  flights = day.schedule().map(flight => if flight.is_airborne {
    flight
  } else {
    Flight { ..flight, earliest: min(flight.earliest, flight.scheduled) }
  })

  if rationed_without_turns(day.capacity(), flights) is some(cells) {
    expect_same(Plan.ration(day.capacity(), flights), cells)
  } else {
    expect Plan.ration(day.capacity(), flights) fails :no_slot(_)
  }
}

test "turns don't change which days are accepted, or which slots have a landing" (
  day: Day,
  picks: u32,
) {
  capacity =
    each(day.capacity(), Capacity { start: day.start, per_hour: [day.first_rate.per_hour, 7, 0] })
  flights = day.schedule()
  cancellations = day.cancellations(each(0, picks))
  flying = flights.filter(flight => not cancellations.has(flight.id))
  cells = rationed_without_turns(capacity, flying) else {
    expect Plan.for_day(capacity, flights, [], cancellations) fails :no_slot(_)
    return
  }

  (plan, _) = Plan.for_day(capacity, flights, [], cancellations)
  expect flying.filter_map(flight => plan.arrival(flight.id)).map(time => Int(time)).sorted()
    == cells.filter(cell => cell.flight is not none).map(cell => cell.time)
}

// Returns whether the swap is allowed.
fn swap_cells(
  edit cells: List<Cell>,
  first_id: Str,
  second_id: Str,
  warned: Told = Told {},
) -> Bool {
  (first, one) = locate(cells, first_id) else return false
  (second, other) = locate(cells, second_id) else return false
  if one.is_airborne or other.is_airborne or one.airline != other.airline { return false }
  if not reaches(one, cells[second], warned) or not reaches(other, cells[first], warned) {
    return false
  }

  cells[first].flight = other
  cells[second].flight = one
  true
}

fn locate(cells: [Cell], id: Str) -> (Int, Flight)? {
  for at, cell in cells {
    if cell.flight is some(flight) and flight.id == id { return (at, flight) }
  }

  none
}

// Does nothing if the flight is already canceled.
fn release(edit cells: List<Cell>, id: Str) {
  if locate(cells, id) is some((at, flight)) {
    cells[at] = Cell { time: cells[at].time, released_by: flight }
  }
}

// Returns the moves, as in "B1 10>0 for A1".
fn refill(edit cells: List<Cell>, warned: Told = Told {}) -> List<Text> {
  var moves = List<Text>()
  while fill_one_cell(edit cells, warned) is some(move) {
    moves.push(move.replace("{after_closing}", "none"))
  }

  moves
}

// Fills the earliest empty slot that anybody can use, even one that was never handed out, and
// returns that move.
fn fill_one_cell(edit cells: List<Cell>, warned: Told = Told {}) -> Text? {
  flying = range_of(cells).filter(at => cells[at].flight is not none)
  for gap in 0..(flying.last() else 0) {
    if cells[gap].flight is not none or cells[gap].time == after_closing { continue }
    able = flying.filter(
      at => at > gap and cells[at].flight is some(f) and reaches(f, cells[gap], warned)
    )
    if able.is_empty() { continue }
    canceled = cells[gap].released_by else panic("a flight can reach a slot that nobody was given")
    from = able.first_where(at => cells[at].flight?.airline == canceled.airline) else able[0]
    flight = cells[from].flight else panic("it was chosen for its flight")
    cells[gap] = Cell { time: cells[gap].time, flight }
    cells[from] = Cell { time: cells[from].time, released_by: canceled }
    return "{flight.id} {cells[from].time}>{cells[gap].time} for {canceled.id}"
  }

  none
}

fn range_of(cells: [Cell]) -> List<Int> { List.filled_by(cells.size, at => at) }

// The numbers pick flights from the day's schedule.
type Step = swap(u8, u8) | cancel(u8) | fill

test "swaps, cancellations and refills match the model, in any order" (
  day: Day,
  steps: List<Step>,
) {
  flights = day.schedule()
  var cells = rationed(day.capacity(), flights)
  if first_stranded(cells) is not none { return }
  var plan = Plan.ration(day.capacity(), flights)
  if flights.is_empty() { return }

  for step in steps + [Step.fill] {
    match step {
      :swap(first, second) => {
        one = flights[Int(first) % flights.size].id
        other = flights[Int(second) % flights.size].id
        if swap_cells(edit cells, one, other) {
          plan.swap(one, other)
        } else {
          expect plan.swap(one, other) fails _
        }
      }
      :cancel(pick) => {
        flight = flights[Int(pick) % flights.size]
        if flight.is_airborne { continue }
        plan.cancel(flight.id)
        release(edit cells, flight.id)
      }
      :fill => {
        expected = refill(edit cells)
        moves = plan.fill_gaps()
        expect moves.map(describe) == expected
        expect moves.all(move => not move.flight.is_airborne)
      }
    }

    expect_same(plan, cells)
  }
}

test "a whole day matches the model, when the airport closes after two hours" (
  day: Day,
  pairs: List<(u8, u8)>,
  seed: u32,
) {
  capacity = Capacity { start: day.start, per_hour: [day.first_rate.per_hour, each(2, 7), 0] }
  flights = day.schedule()
  if flights.is_empty() { return }

  // Flights are canceled one by one, so that the day goes from overfull to just fitting.
  var on_ground = flights.filter(flight => not flight.is_airborne), cancellations = List<Text>()
  var rng = random.new(seed)
  rng.shuffle(edit on_ground)
  for canceled in on_ground {
    cancellations.push(canceled.id)
    var cells = rationed(capacity, flights.map(flight => if cancellations.has(flight.id) {
      Flight { ..flight, earliest: 0 }
    } else {
      flight
    }))

    var swaps = List<(Text, Text)>()
    for (first, second) in pairs {
      one = flights[Int(first) % flights.size].id
      other = flights[Int(second) % flights.size].id
      if swap_cells(edit cells, one, other) { swaps.push((one, other)) }
    }

    for id in cancellations { release(edit cells, id) }
    expected = refill(edit cells)
    if first_stranded(cells) is some(stranded) {
      expect Plan.for_day(capacity, flights, swaps, cancellations) fails :no_slot(id)
        and id == stranded.id
    } else {
      (plan, moves) = Plan.for_day(capacity, flights, swaps, cancellations)
      expect moves.map(describe) == expected
      expect_same(plan, cells)
    }
  }
}

// A day under way. The cells that have passed are set aside, where no step can reach them.
data Airport {
  start: Int,
  rates: List<u32>,
  revised_at: Int? = none,
  past: List<Cell> = [],
  cells: List<Cell>,
}

// Takes a revision's first four steps.
fn Airport.ration_again(edit self, revision: Revision, warned: Told) {
  @revised_at = revision.at
  @past.append(@cells.filter(cell => cell.time < revision.at))
  @cells.retain(cell => cell.time >= revision.at)
  if revision.per_hour is some(rates) {
    var kept = List<u32>()
    while @start + kept.size * 60 < revision.at {
      kept.push(@rates[min(kept.size, @rates.size - 1)])
    }

    @rates = kept + rates
  }

  for edit cell in @cells {
    edit flight = cell.flight else continue
    if revision.takeoffs.has(flight.id) and not flight.is_airborne {
      flight = Flight { ..flight, is_airborne: true, earliest: cell.time }
    }

    for update in revision.updates {
      if update.id == flight.id and not revision.cancellations.has(flight.id) {
        flight.earliest = update.earliest
      }
    }
  }

  waited_for = @cells
    .filter(cell => cell.flight is some(flight) and reaches(flight, cell))
    .filter_map(cell => cell.flight)
    .filter(flight => not revision.cancellations.has(flight.id))
  canceled = @cells.filter_map(cell => cell.released_by)
  open = empty_cells(Capacity { start: @start, per_hour: @rates })
    .filter(cell => cell.time >= revision.at)
  in_order = @cells.filter_map(cell => cell.flight else cell.released_by)
  @cells = served(open, in_order, warned, waited_for)
  for flight in canceled { release(edit @cells, flight.id) }
}

// Revises both, with those of `swaps` that the model allows, unless that strands a flight.
fn revise_both(
  edit plan: Plan,
  edit airport: Airport,
  take revision: Revision,
  swaps: [(Text, Text)],
) {
  var next = copy airport
  warned = told(revision.at, airport.cells)
  next.ration_again(revision, warned)
  for (one, other) in swaps {
    revision.swaps.push((one, other))
    if not swap_cells(edit next.cells, one, other, warned) {
      expect plan.revise(revision) fails refusal and refusal is not :no_slot(_)
      _ = revision.swaps.pop()
    }
  }

  for id in revision.cancellations { release(edit next.cells, id) }
  expected_moves = refill(edit next.cells, warned)
  if first_stranded(next.cells) is some(stranded) {
    expect plan.revise(revision) fails :no_slot(id) and id == stranded.id
    return
  }

  var expected_changes = List<Text>()
  for cell in next.cells {
    flight = cell.flight else continue
    (at, _) = locate(airport.cells, flight.id) else panic("it was there before")
    was = airport.cells[at].time
    if was != cell.time { expected_changes.push("{flight.id} {was}>{cell.time}") }
  }

  (changes, moves) = plan.revise(revision)
  expect changes.map(change => "{change.flight.id} {change.from}>{change.to}") == expected_changes
  expect moves.map(describe) == expected_moves
  expect changes.all(
    change => change.to > change.from
      or change.flight.is_airborne
      or change.to >= revision.at + change.flight.notice
  )
  airport = next
}

test "revisions match the model, with other calls between them" (
  sketch: Day,
  is_full: Bool,
  seed: u32,
) {
  var rng = random.new(seed)
  day = if is_full { sketch.filled_up(edit rng) } else { sketch }
  capacity = day.capacity()
  flights = day.schedule()
  var airport = Airport {
    start: day.start,
    rates: capacity.per_hour,
    cells: rationed(capacity, flights),
  }

  if flights.is_empty() or first_stranded(airport.cells) is not none { return }

  var plan = Plan.ration(capacity, flights), at = 0
  for _ in 0..6 {
    at += rng.below(40)
    pairs = List.filled_by(
      6,
      _ => (copy flights[rng.below(flights.size)].id, copy flights[rng.below(flights.size)].id),
    )
    revision = draw_revision(airport.cells, at, edit rng)
    revise_both(edit plan, edit airport, revision, pairs[1..])
    expect_same(plan, airport.past + airport.cells)

    (one, other) = pairs[0]
    if swap_cells(edit airport.cells, one, other, told(airport.revised_at, airport.cells)) {
      plan.swap(one, other)
    } else {
      expect plan.swap(one, other) fails _
    }

    if locate(airport.past, one) is not none {
      expect plan.cancel(one) fails :landed(_)
    } else if locate(airport.cells, one) is some((_, flight)) and not flight.is_airborne {
      plan.cancel(one)
      release(edit airport.cells, one)
    }

    if rng.below(2) == 0 {
      expect plan.fill_gaps().map(describe)
        == refill(edit airport.cells, told(airport.revised_at, airport.cells))
    }

    expect_same(plan, airport.past + airport.cells)
    expect plan.bookings.map(booking => booking.flight)
      == (airport.past + airport.cells).filter_map(cell => cell.flight else cell.released_by)
  }
}
