// A slow, plain model of the library, which shares none of its logic. It lists every slot, even
// those that nobody gets, and offers each to every turn. comparing.tests runs the two side by side.
import ./capacity { Capacity }
import ./flight { Flight }
import ./plan { Revision }

pub data Cell { time: Int, flight: Flight? = none, released_by: Flight? = none }

// More than a generated day can fill, however it's revised.
pub const hours = 16

// The time of a cell that isn't a slot, where a flight can wait in the hope of a cancellation.
const after_closing = 9999

fn empty_cells(capacity: Capacity) -> List<Cell> {
  var cells = List<Cell>(), rate = 0
  for hour in 0..hours {
    if hour < capacity.per_hour.size { rate = Int(capacity.per_hour[hour]) }
    for n in 0..rate {
      cells.push(Cell { time: capacity.start + hour * 60 + n * 60 / rate })
    }
  }

  cells
}

// When the airlines were last told of a revision, if ever, and the times that need no notice since
// the flights had them already.
pub data Told { at: Int? = none, times: Map<Text, Int> = Map() }

pub fn told(at: Int?, cells: [Cell]) -> Told {
  var times = Map<Text, Int>()
  for cell in cells {
    if (cell.flight else cell.released_by) is some(flight) { times[flight.id] = cell.time }
  }

  Told { at, times }
}

fn Told.is_too_soon(self, flight: Flight, time: Int) -> Bool {
  at = @at else return false
  if flight.is_airborne or (@times.get(flight.id) is some(had) and time >= had) { return false }
  time - at < flight.notice
}

fn reaches(flight: Flight, cell: Cell, warned: Told = Told {}) -> Bool {
  if warned.is_too_soon(flight, cell.time) { return false }
  cell.time >= flight.earliest and (flight.is_airborne or cell.time >= flight.scheduled)
}

fn in_schedule_order(flights: [Flight], is_airborne: Bool) -> List<Flight> {
  var ordered = List<Flight>()
  for minute in 0..=90 {
    ordered.append(
      flights.filter(flight => flight.is_airborne == is_airborne and flight.scheduled == minute)
    )
  }

  ordered
}

pub fn rationed(capacity: Capacity, flights: [Flight]) -> List<Cell> {
  served(
    empty_cells(capacity),
    in_schedule_order(flights, true) + in_schedule_order(flights, false),
  )
}

// The flights that find no slot follow the last, in cells of their own. `waited_for` has those
// whose turns wait for them.
fn served(
  take cells: List<Cell>,
  in_order: [Flight],
  warned: Told = Told {},
  waited_for: [Flight] = [],
) -> List<Cell> {
  var in_air = in_order.filter(flight => flight.is_airborne)
  var on_ground = in_order.filter(flight => not flight.is_airborne)
  var turns = copy on_ground
  for edit cell in cells {
    if in_air.find_where(flight => reaches(flight, cell, warned)) is some(at) {
      cell.flight = in_air.remove(at)
      continue
    }

    for turn in 0..turns.size {
      giver = turns[turn]
      if not reaches(giver, cell, warned) and waited_for.has(giver) { continue }
      at = on_ground.find_where(
        flight => flight.airline == giver.airline and reaches(flight, cell, warned)
      ) else continue
      cell.flight = on_ground.remove(at)
      _ = turns.remove(turn)
      break
    }
  }

  cells + (in_air + on_ground).map(flight => Cell { time: after_closing, flight })
}

pub fn first_stranded(cells: [Cell]) -> Flight? {
  cells.filter(cell => cell.time == after_closing).filter_map(cell => cell.flight).first()
}

// Rationing as it was before there were turns, when each flight took the first free slot that it
// could reach. Returns none if some flight finds no slot.
pub fn rationed_without_turns(capacity: Capacity, flights: [Flight]) -> List<Cell>? {
  var cells = empty_cells(capacity)
  for flight in in_schedule_order(flights, true) + in_schedule_order(flights, false) {
    at = try cells.find_where(cell => cell.flight is none and reaches(flight, cell))
    cells[at].flight = flight
  }

  cells
}

// Returns whether the swap is allowed.
pub fn swap_cells(
  edit cells: List<Cell>,
  first_id: Str,
  second_id: Str,
  warned: Told = Told {},
) -> Bool {
  (first, one) = locate(cells, first_id) else return false
  (second, other) = locate(cells, second_id) else return false
  if one.is_airborne or other.is_airborne or one.airline != other.airline { return false }
  if not reaches(one, cells[second], warned) or not reaches(other, cells[first], warned) {
    return false
  }

  cells[first].flight = other
  cells[second].flight = one
  true
}

pub fn locate(cells: [Cell], id: Str) -> (Int, Flight)? {
  for at, cell in cells {
    if cell.flight is some(flight) and flight.id == id { return (at, flight) }
  }

  none
}

// Does nothing if the flight is already canceled.
pub fn release(edit cells: List<Cell>, id: Str) {
  if locate(cells, id) is some((at, flight)) {
    cells[at] = Cell { time: cells[at].time, released_by: flight }
  }
}

// Returns the moves, as in "B1 10>0 for A1".
pub fn refill(edit cells: List<Cell>, warned: Told = Told {}) -> List<Text> {
  var moves = List<Text>()
  while fill_one_cell(edit cells, warned) is some(move) {
    moves.push(move.replace("{after_closing}", "none"))
  }

  moves
}

// Fills the earliest empty slot that anybody can use, even one that was never handed out, and
// returns that move.
fn fill_one_cell(edit cells: List<Cell>, warned: Told = Told {}) -> Text? {
  flying = range_of(cells).filter(at => cells[at].flight is not none)
  for gap in 0..(flying.last() else 0) {
    if cells[gap].flight is not none or cells[gap].time == after_closing { continue }
    able = flying.filter(
      at => at > gap and cells[at].flight is some(f) and reaches(f, cells[gap], warned)
    )
    if able.is_empty() { continue }
    canceled = cells[gap].released_by else panic("a flight can reach a slot that nobody was given")
    from = able.first_where(at => cells[at].flight?.airline == canceled.airline) else able[0]
    flight = cells[from].flight else panic("it was chosen for its flight")
    cells[gap] = Cell { time: cells[gap].time, flight }
    cells[from] = Cell { time: cells[from].time, released_by: canceled }
    return "{flight.id} {cells[from].time}>{cells[gap].time} for {canceled.id}"
  }

  none
}

fn range_of(cells: [Cell]) -> List<Int> { List.filled_by(cells.size, at => at) }

// A day under way. The cells that have passed are set aside, where no step can reach them.
pub data Airport {
  start: Int,
  rates: List<u32>,
  revised_at: Int? = none,
  past: List<Cell> = [],
  cells: List<Cell>,
}

// Takes a revision's first four steps.
pub fn Airport.ration_again(edit self, revision: Revision, warned: Told) {
  @revised_at = revision.at
  @past.append(@cells.filter(cell => cell.time < revision.at))
  @cells.retain(cell => cell.time >= revision.at)
  if revision.per_hour is some(rates) {
    var kept = List<u32>()
    while @start + kept.size * 60 < revision.at {
      kept.push(@rates[min(kept.size, @rates.size - 1)])
    }

    @rates = kept + rates
  }

  for edit cell in @cells {
    edit flight = cell.flight else continue
    if revision.takeoffs.has(flight.id) and not flight.is_airborne {
      flight = Flight { ..flight, is_airborne: true, earliest: cell.time }
    }

    for update in revision.updates {
      if update.id == flight.id and not revision.cancellations.has(flight.id) {
        flight.earliest = update.earliest
      }
    }
  }

  waited_for = @cells
    .filter(cell => cell.flight is some(flight) and reaches(flight, cell))
    .filter_map(cell => cell.flight)
    .filter(flight => not revision.cancellations.has(flight.id))
  canceled = @cells.filter_map(cell => cell.released_by)
  open = empty_cells(Capacity { start: @start, per_hour: @rates })
    .filter(cell => cell.time >= revision.at)
  in_order = @cells.filter_map(cell => cell.flight else cell.released_by)
  @cells = served(open, in_order, warned, waited_for)
  for flight in canceled { release(edit @cells, flight.id) }
}
