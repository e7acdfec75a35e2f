// Plans a whole day, from all that the planners know of it.
part of plan

// Rations the slots, makes the swaps in order, cancels, and fills the gaps. Unlike `ration`, it
// accepts a day that only fits before the airport closes once the cancellations have made room. A
// flight that's canceled here is planned as if it were on time.
pub fn Plan.for_day(
  capacity: Capacity,
  flights: [Flight],
  swaps: [(Text, Text)],
  cancellations: [Text],
) -> (Plan, List<Move>) fails Refusal {
  spec flying = flights.filter(flight => not cancellations.has(flight.id))

  claim terminates
  claim never panics

  // The capacity only runs out if there's no way at all to land the flights that aren't canceled.
  claim every way: List<Slot> {
    if lands_everyone(capacity, 0, flying, way) { never fails :no_slot(_) }
  }

  // Without swaps, nothing else is refused but a repeated id or a bad cancellation.
  claim if flights.all_distinct(flight => flight.id)
      and swaps.is_empty()
      and are_on_ground(flights, cancellations) {
    succeeds or fails :no_slot(_)
  }

  // A canceled flight is never blamed for the lack of a slot.
  claim if fails :no_slot(id) { flying.any(flight => flight.id == id) }

  // Every flight is in the plan, and has a slot unless it's one of the cancellations. No gap is
  // left that a flight could use.
  claim if succeeds {
    result.0.capacity == capacity
      and result.0.now == 0
      and not result.0.is_revised
      and is_permutation(flights_with_notice(result.0.bookings), as_planned(flights, cancellations))
      and cancels_just(result.0.bookings, cancellations)
      and has_no_usable_gap(0, result.0.slots, result.0.bookings)
  }

  // The rationed times are those of the rationing that `ration` does.
  claim if succeeds {
    is_rationed_as(
      result.0.bookings,
      first_draft(capacity, as_planned(flights, cancellations)).bookings,
    )
  }

  planned = as_planned(flights, cancellations)
  (draft, moves) = draft_day(capacity, planned, swaps, cancellations)
  proof the_rest_are_flying(draft, planned, cancellations)
  proof the_rest_are_as_given(flights, planned, cancellations)
  proof stranded_only_if_too_few(draft, 0, flying)
  (draft.finish(is_revised: false), moves)
}

// Takes all three steps, after which a flight may still be waiting for a slot.
fn draft_day(
  capacity: Capacity,
  flights: [Flight],
  swaps: [(Text, Text)],
  cancellations: [Text],
) -> (Draft, List<Move>) {
  claim terminates
  claim never panics
  claim never fails :no_slot(_)
  claim if flights.all_distinct(flight => flight.id)
      and swaps.is_empty()
      and are_on_ground(flights, cancellations) {
    succeeds
  }

  claim if succeeds {
    result.0.capacity == capacity
      and result.0.now == 0
      and is_within_notice(0, false, result.0.bookings)
      and is_permutation(flights_with_notice(result.0.bookings), flights)
      and cancels_just(result.0.bookings, cancellations)
      and has_no_usable_gap(0, result.0.slots, result.0.bookings)
      and is_rationed_as(result.0.bookings, first_draft(capacity, flights).bookings)
  }

  var draft = first_draft(capacity, flights)
  spec rationed = draft.bookings
  moves = draft.swap_cancel_and_refill(swaps, cancellations)
  prove flights_with_notice(after_canceling(rationed, cancellations))
    == flights_with_notice(rationed)
  (draft, moves)
}

// Drops the earliest times of the canceled flights, so that reporting a delay doesn't cost an
// airline its reward. An airborne flight is left as it is, since its cancellation will be refused.
fn as_planned(flights: [Flight], cancellations: [Text]) -> List<Flight> {
  claim result.size == flights.size and every at, flight in flights {
    if cancellations.has(flight.id) and not flight.is_airborne {
      result[at] == Flight { ..flight, earliest: flight.scheduled }
    } else {
      result[at] == flight
    }
  }

  canceled = Set.of(cancellations)
  flights.map(flight => if canceled.has(flight.id) and not flight.is_airborne {
    Flight { ..flight, earliest: flight.scheduled }
  } else {
    flight
  })
}

// An airline can't lose by reporting that a flight which it cancels is late, and nor can any other.
pub proof fn canceled_lateness_changes_nothing(
  capacity: Capacity,
  flights: [Flight],
  reported: [Flight],
  swaps: [(Text, Text)],
  cancellations: [Text],
) {
  require reported.size == flights.size,
    every at, flight in flights {
      reported[at] == flight
        or (cancellations.has(flight.id)
          and reported[at] == Flight { ..flight, earliest: reported[at].earliest })
    }

  claim if Plan.for_day(capacity, flights, swaps, cancellations) returns answer {
    identical(Plan.for_day(capacity, reported, swaps, cancellations), answer)
  }

  if flights.all(flight => not (flight.is_airborne and cancellations.has(flight.id))) {
    prove as_planned(flights, cancellations) == as_planned(reported, cancellations)
  }
}
