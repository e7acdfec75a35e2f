// Revisions, through the library's public calls. Minute 0 is the 08:00 of the ticket's cases.
import ./capacity { Capacity }
import ./flight { Flight }
import ./plan { Plan, Revision }
import ./samples { airborne, describe, due }
import ./shares

fn three_an_hour(flights: [Flight]) -> Plan {
  Plan.ration(Capacity { start: 0, per_hour: [3] }, flights)
}

// These are given 0, 20, 40, 60, 80 and 100.
fn six_flights() -> Plan {
  three_an_hour(["A1", "B1", "A2", "B2", "A3", "B3"].map(id => due(id, 0)))
}

// Revises the plan. Returns its changes, as in "A3 80>70", and then its moves, as in "A3 80>40 for
// A2".
fn revise(edit plan: Plan, revision: Revision) -> List<Text> {
  (changes, moves) = plan.revise(revision)
  changes.map(change => "{change.flight.id} {change.from}>{change.to}") + moves.map(describe)
}

fn empty_slots(plan: Plan) -> List<Int> {
  var times = List<Int>()
  for at, slot in plan.slots {
    if plan.bookings[at].is_canceled { times.push(slot.time) }
  }

  times
}

fn saved(plan: Plan) -> List<Int> { shares.by_airline(plan).map(share => share.saved) }

test "a higher rate brings flights forward from the next hour" {
  var plan = six_flights()
  expect revise(edit plan, Revision { at: 30, per_hour: [6] }) == ["A3 80>70", "B3 100>80"]
  expect saved(plan) == [10, 20]
}

test "a revision is only refused for lack of a slot after its cancellations" {
  var plan = six_flights()
  closing = Revision { at: 30, per_hour: [2, 0] }
  expect plan.revise(closing) fails :no_slot("B3")
  expect plan == six_flights()
  expect revise(edit plan, Revision { ..closing, cancellations: ["B2"] })
    == ["B3 100>60", "A3 80>90", "B3 none>60 for B2"]

  // B2 holds no slot, but still takes part when the airport opens again.
  expect empty_slots(plan).is_empty()
  expect revise(edit plan, Revision { at: 100, per_hour: [1] }).is_empty()
  expect empty_slots(plan) == [120]
}

test "a flight can be canceled up to the minute of its slot" {
  var plan = six_flights()
  expect plan.revise(Revision { at: 21, cancellations: ["B1"] }) fails :landed("B1")
  expect revise(edit plan, Revision { at: 20, cancellations: ["B1"] })
    == ["B2 60>20", "B3 100>60", "B2 60>20 for B1", "B3 100>60 for B1"]
}

test "the past binds later swaps, cancellations and refills" {
  var plan = six_flights()
  expect revise(edit plan, Revision { at: 21 }).is_empty()
  expect plan.cancel("B1") fails :landed("B1")
  expect plan.swap("B1", "B2") fails :landed("B1")
  expect plan.swap("B2", "B1") fails :landed("B1")

  plan.cancel("A2")
  expect revise(edit plan, Revision { at: 41 }).is_empty()
  plan.cancel("A2")
  expect plan.swap("A2", "A3") fails :canceled("A2")
  expect plan.fill_gaps().is_empty()
  expect empty_slots(plan) == [40]
}

test "an airborne flight that has landed is refused as landed" {
  var plan = three_an_hour([airborne("A1", 0, 0)])
  expect plan.revise(Revision { at: 1, cancellations: ["A1"] }) fails :landed("A1")
}

test "a revision can't come before the previous one, but may share its minute" {
  var plan = six_flights()
  _ = plan.revise(Revision { at: 30 })
  expect plan.revise(Revision { at: 29 }) fails :before_last_revision
  expect revise(edit plan, Revision { at: 30, swaps: [("A2", "A3")] }) == ["A3 80>40", "A2 40>80"]
}

test "a plan can be revised with no flights, or long after they've all landed" {
  var plan = each(three_an_hour([]), six_flights())
  slots = copy plan.slots
  expect revise(edit plan, Revision { at: 1_000_000, per_hour: [0] }).is_empty()
  expect plan.slots == slots
}
