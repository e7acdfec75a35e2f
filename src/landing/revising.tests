// A revision's steps, through the library's public calls. See also giving_notice.tests and
// keeping_places.tests.
import ./capacity { Capacity }
import ./plan { Plan, Revision }
import ./samples {
  airborne, due, empty_slots, outline, revise, saved, six_flights, three_an_hour, update,
}

// New rates.

test "a higher rate brings flights forward from the next hour" {
  var plan = six_flights()
  expect revise(edit plan, Revision { at: 30, per_hour: [6] }) == ["A3 80>70", "B3 100>80"]
  expect saved(plan) == [10, 20]
}

test "a flight that was rationed no slot still has no rationed time once the airport opens" {
  flights = ["A1", "B1", "B2", "A2"].map(id => due(id, 0))
  var plan = Plan.for_day(Capacity { start: 0, per_hour: [3, 0] }, flights, [], ["A1"]).0
  _ = plan.revise(Revision { at: 0, per_hour: [6] })
  expect outline(plan) == "A2@0 B1@10 B2@20 (A1)@30"
  expect plan.bookings[0].rationed is none
  expect saved(plan) == [0, 30]
}

// The past.

test "a flight can be canceled up to the minute of its slot" {
  var plan = six_flights()
  expect plan.revise(Revision { at: 21, cancellations: ["B1"] }) fails :landed("B1")
  expect revise(edit plan, Revision { at: 20, cancellations: ["B1"] })
    == ["B2 60>20", "B3 100>60", "B2 60>20 for B1", "B3 100>60 for B1"]
}

test "the past binds later swaps, cancellations and refills" {
  var plan = six_flights()
  expect revise(edit plan, Revision { at: 21 }).is_empty()
  expect plan.cancel("B1") fails :landed("B1")
  expect plan.swap("B1", "B2") fails :landed("B1")
  expect plan.swap("B2", "B1") fails :landed("B1")

  plan.cancel("A2")
  expect revise(edit plan, Revision { at: 41 }).is_empty()
  plan.cancel("A2")
  expect plan.swap("A2", "A3") fails :canceled("A2")
  expect plan.fill_gaps().is_empty()
  expect empty_slots(plan) == [40]
}

test "a flight that's ready sooner can't have a slot that has passed" {
  var plan = three_an_hour([due("A1", 0), due("B1", 0)])
  expect revise(edit plan, Revision { at: 0, updates: [update("A1", 120)] })
    == ["B1 20>0", "A1 0>120"]
  expect revise(edit plan, Revision { at: 50, updates: [update("A1", 0)] }) == ["A1 120>60"]
}

test "a plan can be revised with no flights, or long after they've all landed" {
  var plan = each(three_an_hour([]), six_flights())
  slots = copy plan.slots
  expect revise(edit plan, Revision { at: 1_000_000, per_hour: [0] }).is_empty()
  expect plan.slots == slots
}

// Takeoffs and updates.

test "a flight that takes off goes first, but no sooner than the slot that it held" {
  var plan = six_flights()
  expect revise(edit plan, Revision { at: 30, per_hour: [1], takeoffs: ["B3"] })
    == ["B3 100>120", "A3 80>180"]
  expect saved(plan) == [-100, -20]

  // Taking off again doesn't make 120 its earliest time.
  expect revise(edit plan, Revision { at: 30, per_hour: [6], takeoffs: ["B3", "B3"] })
    == ["A3 180>70", "B3 120>100"]
}

test "an update follows a takeoff, and can't put an airborne flight in the past" {
  var plan = six_flights()
  expect revise(edit plan, Revision { at: 70, takeoffs: ["B3"], updates: [update("B3", 0)] })
    == ["B3 100>80", "A3 80>100"]
}

test "a late flight's place goes to its airline's next flight" {
  var plan = six_flights()
  expect revise(edit plan, Revision { at: 30, updates: [update("A2", 90)] })
    == ["A3 80>40", "B3 100>80", "A2 40>100"]
}

test "a late flight can be swapped back if its update follows in a second revision" {
  var plan = three_an_hour(["A1", "B1", "A2"].map(id => due(id, 0)))
  swapping = Revision { at: 0, swaps: [("A1", "A2")] }
  updates = [update("A1", 40)]
  expect plan.revise(Revision { ..swapping, updates }) fails :cannot_reach("A1", "A2")
  expect revise(edit plan, swapping) == ["A2 40>0", "A1 0>40"]
  expect revise(edit plan, Revision { at: 0, updates }).is_empty()
}

// Cancellations.

test "an update is ignored for a flight that's canceled, in the same revision or before" {
  var plan = six_flights(), unreported = six_flights()
  updates = [update("A2", 240)]
  expect revise(edit plan, Revision { at: 30, updates, cancellations: ["A2"] })
    == ["A3 80>40", "B3 100>80", "A3 80>40 for A2", "B3 100>80 for A2"]
  expect empty_slots(plan) == [100]
  _ = unreported.revise(Revision { at: 30, cancellations: ["A2"] })
  expect plan == unreported

  expect revise(edit plan, Revision { at: each(30, 101), updates }).is_empty()
  expect plan.bookings == unreported.bookings and plan.slots == unreported.slots
}

test "a flight that was already late keeps that time when a revision cancels it" {
  var plan = three_an_hour([due("A1", 0, earliest: 240), due("B1", 0)])
  expect revise(edit plan, Revision { at: 0, cancellations: ["A1"] }).is_empty()
  expect empty_slots(plan) == [240]
}

test "a move within one minute is listed, but is no change and saves nothing" {
  var plan = Plan.ration(Capacity { start: 0, per_hour: [120] }, [due("A1", 0), due("B1", 0)])
  expect revise(edit plan, Revision { at: 0, cancellations: ["A1"] }) == ["B1 0>0 for A1"]
  expect saved(plan) == [0, 0]
}

// Refusals.

test "a revision can't come before the previous one, but may share its minute" {
  var plan = six_flights()
  _ = plan.revise(Revision { at: 30 })
  expect plan.revise(Revision { at: 29 }) fails :before_last_revision
  expect revise(edit plan, Revision { at: 30, swaps: [("A2", "A3")] }) == ["A3 80>40", "A2 40>80"]
}

test "an airborne flight that has landed is refused as landed" {
  var plan = three_an_hour([airborne("A1", 0, 0)])
  expect plan.revise(Revision { at: 1, cancellations: ["A1"] }) fails :landed("A1")
}

test "bad news is refused, and changes nothing" {
  var plan = six_flights()
  plan.cancel("B3")
  before = copy plan
  good = Revision { at: 30, per_hour: [6], takeoffs: ["B2"], updates: [update("A3", 0)] }
  expect plan.revise(Revision { ..good, updates: [update("C1", 0)] }) fails :unknown_flight("C1")
  expect plan.revise(Revision { ..good, takeoffs: ["C1"] }) fails :unknown_flight("C1")
  expect plan.revise(Revision { ..good, swaps: [("A2", "C1")] }) fails :unknown_flight("C1")
  expect plan.revise(Revision { ..good, cancellations: ["C1"] }) fails :unknown_flight("C1")
  expect plan.revise(Revision { ..good, updates: [update("A1", 0)] }) fails :landed("A1")
  expect plan.revise(Revision { ..good, takeoffs: ["A1"] }) fails :landed("A1")
  expect plan.revise(Revision { ..good, swaps: [("A2", "A1")] }) fails :landed("A1")
  expect plan.revise(Revision { ..good, takeoffs: ["B3"] }) fails :canceled("B3")
  expect plan.revise(Revision { ..good, cancellations: ["B2"] }) fails :airborne("B2")

  twice = each("A2", "B3")
  updates = [update(twice, 0), update(twice, 0)]
  expect plan.revise(Revision { ..good, updates }) fails :updated_twice(id) and id == twice
  expect plan == before
}

test "a revision is only refused for lack of a slot after its cancellations" {
  var plan = six_flights()
  closing = Revision { at: 30, per_hour: [2, 0] }
  expect plan.revise(closing) fails :no_slot("B3")
  expect plan == six_flights()
  expect revise(edit plan, Revision { ..closing, cancellations: ["B2"] })
    == ["B3 100>60", "A3 80>90", "B3 none>60 for B2"]

  // B2 holds no slot, but still takes part when the airport opens again.
  expect empty_slots(plan).is_empty()
  expect revise(edit plan, Revision { at: 100, per_hour: [1] }).is_empty()
  expect empty_slots(plan) == [120]
}

test "a revision with several faults is refused for the first" {
  var plan = three_an_hour(["A1", "B1", "A2", "B2"].map(id => due(id, 0)))
  var faulty = Revision {
    at: 10,
    takeoffs: ["X1"],
    updates: [update("A1", 60)],
    swaps: [("B1", "A2")],
    cancellations: ["X2"],
    per_hour: [0],
  }

  expect plan.revise(faulty) fails :unknown_flight("X1")
  faulty.takeoffs.clear()
  expect plan.revise(faulty) fails :landed("A1")
  faulty.updates.clear()
  expect plan.revise(faulty) fails :different_airlines("B1", "A2")
  faulty.swaps.clear()
  expect plan.revise(faulty) fails :unknown_flight("X2")
  faulty.cancellations.clear()
  expect plan.revise(faulty) fails :no_slot("B2")
}
