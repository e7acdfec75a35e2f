// Revisions, through the library's public calls.
import ./capacity { Capacity, Minute, last_minute }
import ./flight { Flight, Notice }
import ./plan { Plan, Revision }
import ./samples {
  airborne, describe, due, empty_slots, outline, revise, saved, six_flights, three_an_hour, update,
}

test "a higher rate brings flights forward from the next hour" {
  var plan = six_flights()
  expect revise(edit plan, Revision { at: 30, per_hour: [6] }) == ["A3 80>70", "B3 100>80"]
  expect saved(plan) == [10, 20]
}

test "a revision is only refused for lack of a slot after its cancellations" {
  var plan = six_flights()
  closing = Revision { at: 30, per_hour: [2, 0] }
  expect plan.revise(closing) fails :no_slot("B3")
  expect plan == six_flights()
  expect revise(edit plan, Revision { ..closing, cancellations: ["B2"] })
    == ["B3 100>60", "A3 80>90", "B3 none>60 for B2"]

  // B2 holds no slot, but still takes part when the airport opens again.
  expect empty_slots(plan).is_empty()
  expect revise(edit plan, Revision { at: 100, per_hour: [1] }).is_empty()
  expect empty_slots(plan) == [120]
}

test "a flight can be canceled up to the minute of its slot" {
  var plan = six_flights()
  expect plan.revise(Revision { at: 21, cancellations: ["B1"] }) fails :landed("B1")
  expect revise(edit plan, Revision { at: 20, cancellations: ["B1"] })
    == ["B2 60>20", "B3 100>60", "B2 60>20 for B1", "B3 100>60 for B1"]
}

test "the past binds later swaps, cancellations and refills" {
  var plan = six_flights()
  expect revise(edit plan, Revision { at: 21 }).is_empty()
  expect plan.cancel("B1") fails :landed("B1")
  expect plan.swap("B1", "B2") fails :landed("B1")
  expect plan.swap("B2", "B1") fails :landed("B1")

  plan.cancel("A2")
  expect revise(edit plan, Revision { at: 41 }).is_empty()
  plan.cancel("A2")
  expect plan.swap("A2", "A3") fails :canceled("A2")
  expect plan.fill_gaps().is_empty()
  expect empty_slots(plan) == [40]
}

test "an airborne flight that has landed is refused as landed" {
  var plan = three_an_hour([airborne("A1", 0, 0)])
  expect plan.revise(Revision { at: 1, cancellations: ["A1"] }) fails :landed("A1")
}

test "a revision can't come before the previous one, but may share its minute" {
  var plan = six_flights()
  _ = plan.revise(Revision { at: 30 })
  expect plan.revise(Revision { at: 29 }) fails :before_last_revision
  expect revise(edit plan, Revision { at: 30, swaps: [("A2", "A3")] }) == ["A3 80>40", "A2 40>80"]
}

test "a plan can be revised with no flights, or long after they've all landed" {
  var plan = each(three_an_hour([]), six_flights())
  slots = copy plan.slots
  expect revise(edit plan, Revision { at: 1_000_000, per_hour: [0] }).is_empty()
  expect plan.slots == slots
}

test "a flight that takes off goes first, but no sooner than the slot that it held" {
  var plan = six_flights()
  expect revise(edit plan, Revision { at: 30, per_hour: [1], takeoffs: ["B3"] })
    == ["B3 100>120", "A3 80>180"]
  expect saved(plan) == [-100, -20]

  // Taking off again doesn't make 120 its earliest time.
  expect revise(edit plan, Revision { at: 30, per_hour: [6], takeoffs: ["B3", "B3"] })
    == ["A3 180>70", "B3 120>100"]
}

test "an update follows a takeoff, and can't put an airborne flight in the past" {
  var plan = six_flights()
  expect revise(edit plan, Revision { at: 70, takeoffs: ["B3"], updates: [update("B3", 0)] })
    == ["B3 100>80", "A3 80>100"]
}

test "a late flight's place goes to its airline's next flight" {
  var plan = six_flights()
  expect revise(edit plan, Revision { at: 30, updates: [update("A2", 90)] })
    == ["A3 80>40", "B3 100>80", "A2 40>100"]
}

test "an update is ignored for a flight that's canceled, in the same revision or before" {
  var plan = six_flights(), unreported = six_flights()
  updates = [update("A2", 240)]
  expect revise(edit plan, Revision { at: 30, updates, cancellations: ["A2"] })
    == ["A3 80>40", "B3 100>80", "A3 80>40 for A2", "B3 100>80 for A2"]
  expect empty_slots(plan) == [100]
  _ = unreported.revise(Revision { at: 30, cancellations: ["A2"] })
  expect plan == unreported

  expect revise(edit plan, Revision { at: each(30, 101), updates }).is_empty()
  expect plan.bookings == unreported.bookings and plan.slots == unreported.slots
}

test "a flight that was already late keeps that time when a revision cancels it" {
  var plan = three_an_hour([due("A1", 0, earliest: 240), due("B1", 0)])
  expect revise(edit plan, Revision { at: 0, cancellations: ["A1"] }).is_empty()
  expect empty_slots(plan) == [240]
}

test "a flight that's ready sooner can't have a slot that has passed" {
  var plan = three_an_hour([due("A1", 0), due("B1", 0)])
  expect revise(edit plan, Revision { at: 0, updates: [update("A1", 120)] })
    == ["B1 20>0", "A1 0>120"]
  expect revise(edit plan, Revision { at: 50, updates: [update("A1", 0)] }) == ["A1 120>60"]
}

test "bad news is refused, and changes nothing" {
  var plan = six_flights()
  plan.cancel("B3")
  before = copy plan
  good = Revision { at: 30, per_hour: [6], takeoffs: ["B2"], updates: [update("A3", 0)] }
  expect plan.revise(Revision { ..good, updates: [update("C1", 0)] }) fails :unknown_flight("C1")
  expect plan.revise(Revision { ..good, takeoffs: ["C1"] }) fails :unknown_flight("C1")
  expect plan.revise(Revision { ..good, swaps: [("A2", "C1")] }) fails :unknown_flight("C1")
  expect plan.revise(Revision { ..good, cancellations: ["C1"] }) fails :unknown_flight("C1")
  expect plan.revise(Revision { ..good, updates: [update("A1", 0)] }) fails :landed("A1")
  expect plan.revise(Revision { ..good, takeoffs: ["A1"] }) fails :landed("A1")
  expect plan.revise(Revision { ..good, swaps: [("A2", "A1")] }) fails :landed("A1")
  expect plan.revise(Revision { ..good, takeoffs: ["B3"] }) fails :canceled("B3")
  expect plan.revise(Revision { ..good, cancellations: ["B2"] }) fails :airborne("B2")

  twice = each("A2", "B3")
  updates = [update(twice, 0), update(twice, 0)]
  expect plan.revise(Revision { ..good, updates }) fails :updated_twice(id) and id == twice
  expect plan == before
}

test "a flight is only brought forward with enough notice, and exactly its notice is enough" {
  faster = Revision { at: 30, per_hour: [6] }
  var plan = six_flights(with_notice: ["A3"], notice: 41)
  expect revise(edit plan, faster) == ["B3 100>70"]
  plan = six_flights(with_notice: ["A3"], notice: 40)
  expect revise(edit plan, faster) == ["A3 80>70", "B3 100>80"]
}

test "a revision's refill passes over a flight that has too little notice" {
  var plan = six_flights(with_notice: ["A3"], notice: 30)
  expect plan.revise(Revision { at: 30, cancellations: ["A2"] }).1.map(describe)
    == ["B2 60>40 for A2", "A3 80>60 for A2", "B3 100>80 for A2"]
}

test "an update doesn't waive the notice, but a takeoff does" {
  late = three_an_hour([Flight { ..due("A1", 0, earliest: 120), notice: 45 }, due("B1", 0)])
  sooner = Revision { at: 30, updates: [update("A1", 0)] }
  var plan = copy late
  expect revise(edit plan, sooner) == ["A1 120>80"]
  expect revise(edit plan, Revision { ..sooner, takeoffs: ["A1"] }) == ["A1 80>40"]
  plan = late
  expect revise(edit plan, Revision { ..sooner, takeoffs: ["A1"] }) == ["A1 120>40"]
}

test "a canceled flight isn't given a slot that's too soon" {
  var plan = six_flights(with_notice: ["B1", "A2", "B2", "A3", "B3"], notice: 20)
  expect revise(edit plan, Revision { at: 0, per_hour: [12], cancellations: ["A2"] })
    == ["A3 80>25", "B2 60>30", "B3 100>35", "A3 35>25 for A2", "B3 40>35 for A2"]
  expect empty_slots(plan) == [40]
}

test "a flight keeps a time that's within its notice, with or without news of others" {
  var plan = six_flights(with_notice: ["A2", "B2"], notice: each(45, 1440))
  expect revise(edit plan, Revision { at: 30 }).is_empty()
  expect revise(edit plan, Revision { at: 35, takeoffs: ["A3"] }).is_empty()
  expect revise(edit plan, Revision { at: 40, updates: [update("B3", 120)] }) == ["B3 100>120"]
}

test "an empty slot that's within its canceled flight's notice stays where it is" {
  var plan = six_flights(with_notice: ["A2", "B2", "A3", "B3"], notice: 45)
  expect revise(edit plan, Revision { at: 30, cancellations: ["A2"] }).is_empty()
  expect revise(edit plan, Revision { at: 35 }).is_empty()
  expect empty_slots(plan) == [40]
}

test "notice doesn't strand a flight that can land at its old time or later" {
  // A3 loses its slot to a flight that takes off, and has the last one before the airport closes.
  var plan = six_flights(with_notice: ["A3"], notice: 1440)
  closing = Revision { at: 70, per_hour: [0], takeoffs: ["B3"], updates: [update("B3", 0)] }
  expect revise(edit plan, closing) == ["B3 100>80", "A3 80>100"]

  // B1 is rationed behind a canceled flight, and gets its own time back in the refill.
  plan = three_an_hour([due("A1", 40), Flight { ..due("B1", 40), notice: 1440 }])
  expect revise(edit plan, Revision { at: 0, per_hour: [1, 1, 0], cancellations: ["A1"] })
    == ["B1 none>60 for A1"]
}

test "a notice can run past the end of the year 9999" {
  start = last_minute - 59
  var plan = Plan.ration(Capacity { start, per_hour: [3] }, [
    due("A1", 0),
    Flight { ..due("B1", 0), notice: 1440 },
  ])
  expect revise(edit plan, Revision { at: start, per_hour: [6] }).is_empty()
}

test "a swap needs notice, in a revision or after one" {
  var plan = six_flights(with_notice: ["A3"], notice: 30)
  swaps: List<(Text, Text)> = if each(true, false) { [("A2", "A3")] } else { [("A3", "A2")] }
  expect plan.revise(Revision { at: 30, swaps }) fails :cannot_reach("A3", "A2")
  expect revise(edit plan, Revision { at: 10, swaps }) == ["A3 80>40", "A2 40>80"]

  plan = six_flights(with_notice: ["A3"], notice: 30)
  _ = plan.revise(Revision { at: 10 })
  plan.swap("A2", "A3")
  plan.swap("A2", "A3")
  _ = plan.revise(Revision { at: 11 })
  expect plan.swap("A2", "A3") fails :cannot_reach("A3", "A2")
}

// A1 to A4, which are given 0, 20, 40 and 60. A3's notice is 60, and A4 has this one.
fn four_with_notice(notice: Notice) -> Plan {
  three_an_hour([
    due("A1", 0),
    due("A2", 0),
    Flight { ..due("A3", 0), notice: 60 },
    Flight { ..due("A4", 0), notice },
  ])
}

test "a revision's swap only needs notice for the flight that moves up" {
  swapping = Revision { at: 30, swaps: [("A3", "A4")] }
  var plan = four_with_notice(11)
  expect plan.revise(swapping) fails :cannot_reach("A4", "A3")

  plan = four_with_notice(10)
  expect revise(edit plan, swapping) == ["A4 60>40", "A3 40>60"]
  expect plan.revise(swapping) fails :cannot_reach("A3", "A4")
}

test "a revision's swaps can leave a flight at a time that's within its notice" {
  var plan = four_with_notice(10)
  expect revise(edit plan, Revision { at: 30, swaps: [("A3", "A3")] }).is_empty()
  expect revise(edit plan, Revision { at: 30, swaps: [("A3", "A4"), ("A3", "A4")] }).is_empty()
}

test "a later swap only needs notice for the flight that moves up" {
  var plan = four_with_notice(10)
  _ = plan.revise(Revision { at: 30 })
  plan.swap("A3", "A3")
  plan.swap("A3", "A4")
  expect outline(plan) == "A1@0 A2@20 A4@40 A3@60"
  expect plan.swap("A3", "A4") fails :cannot_reach("A3", "A4")
}

test "a later refill counts notice from the last revision" {
  var plan = six_flights(with_notice: ["A3"], notice: 30)
  expect revise(edit plan, Revision { at: 30 }).is_empty()
  plan.cancel("A2")
  expect plan.fill_gaps().map(describe)
    == ["B2 60>40 for A2", "A3 80>60 for A2", "B3 100>80 for A2"]
}

test "a flight that's been put back needs notice to have its old time again" {
  var plan = six_flights(with_notice: ["A2"], notice: 30)
  if each(true, false) {
    _ = plan.revise(Revision { at: 30, swaps: [("A2", "A3")] })
  } else {
    _ = plan.revise(Revision { at: 30 })
    plan.swap("A2", "A3")
  }

  expect plan.swap("A2", "A3") fails :cannot_reach("A2", "A3")
  plan.cancel("A3")
  expect plan.fill_gaps().map(describe)
    == ["B2 60>40 for A3", "A2 80>60 for A3", "B3 100>80 for A3"]
}

test "notice is ignored until the first revision, even if that's at minute 0" {
  var plan = six_flights(with_notice: ["A2"], notice: 1440)
  flights = plan.bookings.map(booking => booking.flight)
  expect Plan.for_day(plan.capacity, flights, [], ["A1"]).1.map(describe)[0] == "A2 40>0 for A1"
  expect Plan.for_day(plan.capacity, flights, [("A1", "A2")], []).0.arrival("A2") == 0

  var revised = copy plan
  _ = revised.revise(Revision { at: 0 })
  expect revised.swap("A1", "A2") fails :cannot_reach("A2", "A1")
  revised.cancel("A1")
  expect revised.fill_gaps().map(describe)[0] == "A3 80>0 for A1"

  plan.swap("A2", "A3")
  plan.swap("A2", "A3")
  plan.cancel("A1")
  expect plan.fill_gaps().map(describe)[0] == "A2 40>0 for A1"
}

test "a late flight can be swapped back if its update follows in a second revision" {
  var plan = three_an_hour(["A1", "B1", "A2"].map(id => due(id, 0)))
  swapping = Revision { at: 0, swaps: [("A1", "A2")] }
  updates = [update("A1", 40)]
  expect plan.revise(Revision { ..swapping, updates }) fails :cannot_reach("A1", "A2")
  expect revise(edit plan, swapping) == ["A2 40>0", "A1 0>40"]
  expect revise(edit plan, Revision { at: 0, updates }).is_empty()
}

test "a swap can only give back a time that's within a flight's notice in the same revision" {
  day = three_an_hour([due("A1", 0), Flight { ..due("A2", 0), notice: 60 }, due("A3", 0)])
  late = Revision { at: 0, updates: [update("A1", 20)] }
  swaps: List<(Text, Text)> = [("A1", "A2")]
  var plan = copy day
  expect revise(edit plan, Revision { ..late, swaps }) == ["A3 40>0", "A1 0>40"]
  expect plan.arrival("A2") == 20

  plan = day
  _ = plan.revise(late)
  expect outline(plan) == "A3@0 A1@20 A2@40"
  expect plan.revise(Revision { at: 0, swaps }) fails :cannot_reach("A2", "A1")
  expect plan.swap("A1", "A2") fails :cannot_reach("A2", "A1")
}

test "a revision with several faults is refused for the first" {
  var plan = three_an_hour(["A1", "B1", "A2", "B2"].map(id => due(id, 0)))
  var faulty = Revision {
    at: 10,
    takeoffs: ["X1"],
    updates: [update("A1", 60)],
    swaps: [("B1", "A2")],
    cancellations: ["X2"],
    per_hour: [0],
  }

  expect plan.revise(faulty) fails :unknown_flight("X1")
  faulty.takeoffs.clear()
  expect plan.revise(faulty) fails :landed("A1")
  faulty.updates.clear()
  expect plan.revise(faulty) fails :different_airlines("B1", "A2")
  faulty.swaps.clear()
  expect plan.revise(faulty) fails :unknown_flight("X2")
  faulty.cancellations.clear()
  expect plan.revise(faulty) fails :no_slot("B2")
}

test "a flight that was rationed no slot still has no rationed time once the airport opens" {
  flights = ["A1", "B1", "B2", "A2"].map(id => due(id, 0))
  var plan = Plan.for_day(Capacity { start: 0, per_hour: [3, 0] }, flights, [], ["A1"]).0
  _ = plan.revise(Revision { at: 0, per_hour: [6] })
  expect outline(plan) == "A2@0 B1@10 B2@20 (A1)@30"
  expect plan.bookings[0].rationed is none
  expect saved(plan) == [0, 30]
}

test "a move within one minute is listed, but is no change and saves nothing" {
  var plan = Plan.ration(Capacity { start: 0, per_hour: [120] }, [due("A1", 0), due("B1", 0)])
  expect revise(edit plan, Revision { at: 0, cancellations: ["A1"] }) == ["B1 0>0 for A1"]
  expect saved(plan) == [0, 0]
}

test "notice counts from a revision that comes before the capacity starts" {
  flights = [due("A1", 60), Flight { ..due("B1", 60), notice: 60 }]
  var plan = Plan.ration(Capacity { start: 60, per_hour: [3] }, flights)
  expect revise(edit plan, Revision { at: 30, per_hour: [4] }) == ["B1 80>90"]
  expect saved(plan) == [0, -10]
}
