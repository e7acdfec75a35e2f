// A flight is only moved up with enough notice, whichever call moves it.
import ./capacity { Capacity, last_minute }
import ./flight { Flight, Notice }
import ./plan { Plan, Revision }
import ./samples {
  describe, due, empty_slots, outline, revise, saved, six_flights, three_an_hour, update,
}

// A1 to A4, which are given 0, 20, 40 and 60. A3's notice is 60, and A4 has this one.
fn four_with_notice(notice: Notice) -> Plan {
  three_an_hour([
    due("A1", 0),
    due("A2", 0),
    Flight { ..due("A3", 0), notice: 60 },
    Flight { ..due("A4", 0), notice },
  ])
}

// When notice counts.

test "notice is ignored until the first revision, even if that's at minute 0" {
  var plan = six_flights(with_notice: ["A2"], notice: 1440)
  flights = plan.bookings.map(booking => booking.flight)
  expect Plan.for_day(plan.capacity, flights, [], ["A1"]).1.map(describe)[0] == "A2 40>0 for A1"
  expect Plan.for_day(plan.capacity, flights, [("A1", "A2")], []).0.arrival("A2") == 0

  var revised = copy plan
  _ = revised.revise(Revision { at: 0 })
  expect revised.swap("A1", "A2") fails :cannot_reach("A2", "A1")
  revised.cancel("A1")
  expect revised.fill_gaps().map(describe)[0] == "A3 80>0 for A1"

  plan.swap("A2", "A3")
  plan.swap("A2", "A3")
  plan.cancel("A1")
  expect plan.fill_gaps().map(describe)[0] == "A2 40>0 for A1"
}

test "notice counts from a revision that comes before the capacity starts" {
  flights = [due("A1", 60), Flight { ..due("B1", 60), notice: 60 }]
  var plan = Plan.ration(Capacity { start: 60, per_hour: [3] }, flights)
  expect revise(edit plan, Revision { at: 30, per_hour: [4] }) == ["B1 80>90"]
  expect saved(plan) == [0, -10]
}

test "an update doesn't waive the notice, but a takeoff does" {
  late = three_an_hour([Flight { ..due("A1", 0, earliest: 120), notice: 45 }, due("B1", 0)])
  sooner = Revision { at: 30, updates: [update("A1", 0)] }
  var plan = copy late
  expect revise(edit plan, sooner) == ["A1 120>80"]
  expect revise(edit plan, Revision { ..sooner, takeoffs: ["A1"] }) == ["A1 80>40"]
  plan = late
  expect revise(edit plan, Revision { ..sooner, takeoffs: ["A1"] }) == ["A1 120>40"]
}

test "a notice can run past the end of the year 9999" {
  start = last_minute - 59
  var plan = Plan.ration(Capacity { start, per_hour: [3] }, [
    due("A1", 0),
    Flight { ..due("B1", 0), notice: 1440 },
  ])
  expect revise(edit plan, Revision { at: start, per_hour: [6] }).is_empty()
}

// Notice in a revision's rationing.

test "a flight is only brought forward with enough notice, and exactly its notice is enough" {
  faster = Revision { at: 30, per_hour: [6] }
  var plan = six_flights(with_notice: ["A3"], notice: 41)
  expect revise(edit plan, faster) == ["B3 100>70"]
  plan = six_flights(with_notice: ["A3"], notice: 40)
  expect revise(edit plan, faster) == ["A3 80>70", "B3 100>80"]
}

test "a canceled flight isn't given a slot that's too soon" {
  var plan = six_flights(with_notice: ["B1", "A2", "B2", "A3", "B3"], notice: 20)
  expect revise(edit plan, Revision { at: 0, per_hour: [12], cancellations: ["A2"] })
    == ["A3 80>25", "B2 60>30", "B3 100>35", "A3 35>25 for A2", "B3 40>35 for A2"]
  expect empty_slots(plan) == [40]
}

test "a flight keeps a time that's within its notice, with or without news of others" {
  var plan = six_flights(with_notice: ["A2", "B2"], notice: each(45, 1440))
  expect revise(edit plan, Revision { at: 30 }).is_empty()
  expect revise(edit plan, Revision { at: 35, takeoffs: ["A3"] }).is_empty()
  expect revise(edit plan, Revision { at: 40, updates: [update("B3", 120)] }) == ["B3 100>120"]
}

test "an empty slot that's within its canceled flight's notice stays where it is" {
  var plan = six_flights(with_notice: ["A2", "B2", "A3", "B3"], notice: 45)
  expect revise(edit plan, Revision { at: 30, cancellations: ["A2"] }).is_empty()
  expect revise(edit plan, Revision { at: 35 }).is_empty()
  expect empty_slots(plan) == [40]
}

test "notice doesn't strand a flight that can land at its old time or later" {
  // A3 loses its slot to a flight that takes off, and has the last one before the airport closes.
  var plan = six_flights(with_notice: ["A3"], notice: 1440)
  closing = Revision { at: 70, per_hour: [0], takeoffs: ["B3"], updates: [update("B3", 0)] }
  expect revise(edit plan, closing) == ["B3 100>80", "A3 80>100"]

  // B1 is rationed behind a canceled flight, and gets its own time back in the refill.
  plan = three_an_hour([due("A1", 40), Flight { ..due("B1", 40), notice: 1440 }])
  expect revise(edit plan, Revision { at: 0, per_hour: [1, 1, 0], cancellations: ["A1"] })
    == ["B1 none>60 for A1"]
}

// Notice in swaps.

test "a swap needs notice, in a revision or after one" {
  var plan = six_flights(with_notice: ["A3"], notice: 30)
  swaps: List<(Text, Text)> = if each(true, false) { [("A2", "A3")] } else { [("A3", "A2")] }
  expect plan.revise(Revision { at: 30, swaps }) fails :cannot_reach("A3", "A2")
  expect revise(edit plan, Revision { at: 10, swaps }) == ["A3 80>40", "A2 40>80"]

  plan = six_flights(with_notice: ["A3"], notice: 30)
  _ = plan.revise(Revision { at: 10 })
  plan.swap("A2", "A3")
  plan.swap("A2", "A3")
  _ = plan.revise(Revision { at: 11 })
  expect plan.swap("A2", "A3") fails :cannot_reach("A3", "A2")
}

test "a revision's swap only needs notice for the flight that moves up" {
  swapping = Revision { at: 30, swaps: [("A3", "A4")] }
  var plan = four_with_notice(11)
  expect plan.revise(swapping) fails :cannot_reach("A4", "A3")

  plan = four_with_notice(10)
  expect revise(edit plan, swapping) == ["A4 60>40", "A3 40>60"]
  expect plan.revise(swapping) fails :cannot_reach("A3", "A4")
}

test "a revision's swaps can leave a flight at a time that's within its notice" {
  var plan = four_with_notice(10)
  expect revise(edit plan, Revision { at: 30, swaps: [("A3", "A3")] }).is_empty()
  expect revise(edit plan, Revision { at: 30, swaps: [("A3", "A4"), ("A3", "A4")] }).is_empty()
}

test "a later swap only needs notice for the flight that moves up" {
  var plan = four_with_notice(10)
  _ = plan.revise(Revision { at: 30 })
  plan.swap("A3", "A3")
  plan.swap("A3", "A4")
  expect outline(plan) == "A1@0 A2@20 A4@40 A3@60"
  expect plan.swap("A3", "A4") fails :cannot_reach("A3", "A4")
}

test "a swap can only give back a time that's within a flight's notice in the same revision" {
  day = three_an_hour([due("A1", 0), Flight { ..due("A2", 0), notice: 60 }, due("A3", 0)])
  late = Revision { at: 0, updates: [update("A1", 20)] }
  swaps: List<(Text, Text)> = [("A1", "A2")]
  var plan = copy day
  expect revise(edit plan, Revision { ..late, swaps }) == ["A3 40>0", "A1 0>40"]
  expect plan.arrival("A2") == 20

  plan = day
  _ = plan.revise(late)
  expect outline(plan) == "A3@0 A1@20 A2@40"
  expect plan.revise(Revision { at: 0, swaps }) fails :cannot_reach("A2", "A1")
  expect plan.swap("A1", "A2") fails :cannot_reach("A2", "A1")
}

// Notice in refills.

test "a revision's refill passes over a flight that has too little notice" {
  var plan = six_flights(with_notice: ["A3"], notice: 30)
  expect plan.revise(Revision { at: 30, cancellations: ["A2"] }).1.map(describe)
    == ["B2 60>40 for A2", "A3 80>60 for A2", "B3 100>80 for A2"]
}

test "a later refill counts notice from the last revision" {
  var plan = six_flights(with_notice: ["A3"], notice: 30)
  expect revise(edit plan, Revision { at: 30 }).is_empty()
  plan.cancel("A2")
  expect plan.fill_gaps().map(describe)
    == ["B2 60>40 for A2", "A3 80>60 for A2", "B3 100>80 for A2"]
}

test "a flight that's been put back needs notice to have its old time again" {
  var plan = six_flights(with_notice: ["A2"], notice: 30)
  if each(true, false) {
    _ = plan.revise(Revision { at: 30, swaps: [("A2", "A3")] })
  } else {
    _ = plan.revise(Revision { at: 30 })
    plan.swap("A2", "A3")
  }

  expect plan.swap("A2", "A3") fails :cannot_reach("A2", "A3")
  plan.cancel("A3")
  expect plan.fill_gaps().map(describe)
    == ["B2 60>40 for A3", "A2 80>60 for A3", "B3 100>80 for A3"]
}
