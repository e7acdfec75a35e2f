#!/bin/sh
# Another project can add the library, and make each of its calls.
set -eu

library="$(cd "$(dirname "$0")/../src/landing" && pwd)"
project="$(mktemp -d)"
trap 'rm -rf "$project"' EXIT
cd "$project"
stet new tower tool empty
cd tower
stet add "$library" fog/landing

cat > src/main.stet <<'END'
import fog/landing { Capacity, Change, Flight, Move, Notice, Plan, Revision, Share, Update }

fn main() {
  flights = ["A1", "B1", "A2", "A3"]
    .map(id => Flight { id, airline: id[..1], scheduled: 0, earliest: 0 })
  capacity = Capacity { start: 0, per_hour: [6] }
  var plan = Plan.ration(capacity, flights)
  plan.swap("A2", "A3")
  plan.cancel("A1")
  plan.cancel("C1") catch :unknown_flight(id) { Console.print("no {id}") }
  moves: List<Move> = plan.fill_gaps()
  shares: List<Share> = landing.shares_by_airline(plan)
  Console.print("{moves[0].flight.id} {plan.arrival("A2") else 0} {shares[0].percent}")
  (whole_day, _) = Plan.for_day(capacity, flights, [("A2", "A3")], ["A1"])
  Console.print("{whole_day.bookings == plan.bookings}")
  revision = Revision { at: 5, per_hour: [2], updates: [Update { id: "A2", earliest: 61 }] }
  changes: List<Change> = plan.revise(revision).0
  Console.print("{plan.now} {changes[0].flight.id} {changes[0].from} {changes[0].to}")
  notice: Notice = 30
  var wary = Plan.ration(capacity, flights.map(flight => Flight { ..flight, notice }))
  Console.print("{wary.revise(Revision { at: 0, per_hour: [60] }).0.size} {wary.is_revised}")
}
END

[ "$(stet run src/main.stet)" = "no C1
A3 20 66.7
true
5 A2 20 90
0 true" ]
