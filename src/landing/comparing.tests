// Compares the library with the model, on generated days.
import random
import ./capacity { Capacity }
import ./drawing { Day, draw_revision }
import ./flight { Flight }
import ./model {
  Airport, Cell, first_stranded, locate, rationed, rationed_without_turns, refill, release,
  swap_cells, told,
}
import ./plan { Plan, Revision }
import ./samples { describe }

// The numbers pick flights from the day's schedule.
type Step = swap(u8, u8) | cancel(u8) | fill

fn expect_same(plan: Plan, cells: [Cell]) {
  expected = cells.filter_map(cell => cell.flight.map(flight => "{flight.id}@{cell.time}"))
  var actual = List<Text>()
  for at, booking in plan.bookings {
    if not booking.is_canceled { actual.push("{booking.flight.id}@{plan.slots[at].time}") }
  }

  expect actual == expected
}

// Revises both, with those of `swaps` that the model allows, unless that strands a flight.
fn revise_both(
  edit plan: Plan,
  edit airport: Airport,
  take revision: Revision,
  swaps: [(Text, Text)],
) {
  var next = copy airport
  warned = told(revision.at, airport.cells)
  next.ration_again(revision, warned)
  for (one, other) in swaps {
    revision.swaps.push((one, other))
    if not swap_cells(edit next.cells, one, other, warned) {
      expect plan.revise(revision) fails refusal and refusal is not :no_slot(_)
      _ = revision.swaps.pop()
    }
  }

  for id in revision.cancellations { release(edit next.cells, id) }
  expected_moves = refill(edit next.cells, warned)
  if first_stranded(next.cells) is some(stranded) {
    expect plan.revise(revision) fails :no_slot(id) and id == stranded.id
    return
  }

  var expected_changes = List<Text>()
  for cell in next.cells {
    flight = cell.flight else continue
    (at, _) = locate(airport.cells, flight.id) else panic("it was there before")
    was = airport.cells[at].time
    if was != cell.time { expected_changes.push("{flight.id} {was}>{cell.time}") }
  }

  (changes, moves) = plan.revise(revision)
  expect changes.map(change => "{change.flight.id} {change.from}>{change.to}") == expected_changes
  expect moves.map(describe) == expected_moves
  expect changes.all(
    change => change.to > change.from
      or change.flight.is_airborne
      or change.to >= revision.at + change.flight.notice
  )
  airport = next
}

test "rationing matches the model" (day: Day) {
  cells = rationed(day.capacity(), day.schedule())
  if first_stranded(cells) is not none {
    expect Plan.ration(day.capacity(), day.schedule()) fails :no_slot(_)
  } else {
    expect_same(Plan.ration(day.capacity(), day.schedule()), cells)
  }
}

test "turns change nothing if no flight on the ground is late" (day: Day) {
  flights = day.schedule().map(flight => if flight.is_airborne {
    flight
  } else {
    Flight { ..flight, earliest: min(flight.earliest, flight.scheduled) }
  })

  if rationed_without_turns(day.capacity(), flights) is some(cells) {
    expect_same(Plan.ration(day.capacity(), flights), cells)
  } else {
    expect Plan.ration(day.capacity(), flights) fails :no_slot(_)
  }
}

test "turns don't change which days are accepted, or which slots have a landing" (
  day: Day,
  picks: u32,
) {
  capacity =
    each(day.capacity(), Capacity { start: day.start, per_hour: [day.first_rate.per_hour, 7, 0] })
  flights = day.schedule()
  cancellations = day.cancellations(each(0, picks))
  flying = flights.filter(flight => not cancellations.has(flight.id))
  cells = rationed_without_turns(capacity, flying) else {
    expect Plan.for_day(capacity, flights, [], cancellations) fails :no_slot(_)
    return
  }

  (plan, _) = Plan.for_day(capacity, flights, [], cancellations)
  expect flying.filter_map(flight => plan.arrival(flight.id)).map(time => Int(time)).sorted()
    == cells.filter(cell => cell.flight is not none).map(cell => cell.time)
}

test "swaps, cancellations and refills match the model, in any order" (
  day: Day,
  steps: List<Step>,
) {
  flights = day.schedule()
  var cells = rationed(day.capacity(), flights)
  if first_stranded(cells) is not none { return }
  var plan = Plan.ration(day.capacity(), flights)
  if flights.is_empty() { return }

  for step in steps + [Step.fill] {
    match step {
      :swap(first, second) => {
        one = flights[Int(first) % flights.size].id
        other = flights[Int(second) % flights.size].id
        if swap_cells(edit cells, one, other) {
          plan.swap(one, other)
        } else {
          expect plan.swap(one, other) fails _
        }
      }
      :cancel(pick) => {
        flight = flights[Int(pick) % flights.size]
        if flight.is_airborne { continue }
        plan.cancel(flight.id)
        release(edit cells, flight.id)
      }
      :fill => {
        expected = refill(edit cells)
        moves = plan.fill_gaps()
        expect moves.map(describe) == expected
        expect moves.all(move => not move.flight.is_airborne)
      }
    }

    expect_same(plan, cells)
  }
}

test "a whole day matches the model, when the airport closes after two hours" (
  day: Day,
  pairs: List<(u8, u8)>,
  seed: u32,
) {
  capacity = Capacity { start: day.start, per_hour: [day.first_rate.per_hour, each(2, 7), 0] }
  flights = day.schedule()
  if flights.is_empty() { return }

  // Flights are canceled one by one, so that the day goes from overfull to just fitting.
  var on_ground = flights.filter(flight => not flight.is_airborne), cancellations = List<Text>()
  var rng = random.new(seed)
  rng.shuffle(edit on_ground)
  for canceled in on_ground {
    cancellations.push(canceled.id)
    var cells = rationed(capacity, flights.map(flight => if cancellations.has(flight.id) {
      Flight { ..flight, earliest: 0 }
    } else {
      flight
    }))

    var swaps = List<(Text, Text)>()
    for (first, second) in pairs {
      one = flights[Int(first) % flights.size].id
      other = flights[Int(second) % flights.size].id
      if swap_cells(edit cells, one, other) { swaps.push((one, other)) }
    }

    for id in cancellations { release(edit cells, id) }
    expected = refill(edit cells)
    if first_stranded(cells) is some(stranded) {
      expect Plan.for_day(capacity, flights, swaps, cancellations) fails :no_slot(id)
        and id == stranded.id
    } else {
      (plan, moves) = Plan.for_day(capacity, flights, swaps, cancellations)
      expect moves.map(describe) == expected
      expect_same(plan, cells)
    }
  }
}

test "revisions match the model, with other calls between them" (
  sketch: Day,
  is_full: Bool,
  seed: u32,
) {
  var rng = random.new(seed)
  day = if is_full { sketch.filled_up(edit rng) } else { sketch }
  capacity = day.capacity()
  flights = day.schedule()
  var airport = Airport {
    start: day.start,
    rates: capacity.per_hour,
    cells: rationed(capacity, flights),
  }

  if flights.is_empty() or first_stranded(airport.cells) is not none { return }

  var plan = Plan.ration(capacity, flights), at = 0
  for _ in 0..6 {
    at += rng.below(40)
    pairs = List.filled_by(
      6,
      _ => (copy flights[rng.below(flights.size)].id, copy flights[rng.below(flights.size)].id),
    )
    revision = draw_revision(airport.cells, at, edit rng)
    revise_both(edit plan, edit airport, revision, pairs[1..])
    expect_same(plan, airport.past + airport.cells)

    (one, other) = pairs[0]
    if swap_cells(edit airport.cells, one, other, told(airport.revised_at, airport.cells)) {
      plan.swap(one, other)
    } else {
      expect plan.swap(one, other) fails _
    }

    if locate(airport.past, one) is not none {
      expect plan.cancel(one) fails :landed(_)
    } else if locate(airport.cells, one) is some((_, flight)) and not flight.is_airborne {
      plan.cancel(one)
      release(edit airport.cells, one)
    }

    if rng.below(2) == 0 {
      expect plan.fill_gaps().map(describe)
        == refill(edit airport.cells, told(airport.revised_at, airport.cells))
    }

    expect_same(plan, airport.past + airport.cells)
    expect plan.bookings.map(booking => booking.flight)
      == (airport.past + airport.cells).filter_map(cell => cell.flight else cell.released_by)
  }
}
