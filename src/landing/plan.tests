// A day's first planning, and the calls on a plan that hasn't been revised.
import ./samples { airborne, describe, due, outline, six_an_hour }

fn ration(flights: [Flight]) -> Plan { Plan.ration(six_an_hour(), flights) }

fn three_slots() -> Capacity { Capacity { start: 0, per_hour: [3, 0] } }

// Cancels these flights and fills the gaps. Returns the moves.
fn Plan.refill(edit self, canceled: [Str]) -> List<Text> {
  for id in canceled { @cancel(id) }
  @fill_gaps().map(describe)
}

// Rationing.

test "slots go out in schedule order, however the flights are listed" {
  plan = ration([due("A2", 4), due("A1", 0), due("B1", 2)])
  expect outline(plan) == "A1@0 B1@10 A2@20"
  expect plan.arrival("B1") == 10
  expect plan.arrival("B2") is none
}

test "flights due in the same minute are served as listed" {
  expect outline(ration([due("B1", 0), due("C1", 0), due("A1", 0)])) == "B1@0 C1@10 A1@20"
}

test "airborne flights go first" {
  expect outline(ration([due("A1", 1), airborne("B1", 9, 9)])) == "B1@10 A1@20"
}

test "only an airborne flight may land ahead of its schedule" {
  plan = ration([due("A1", 30, earliest: 0), airborne("B1", 30, 10)])
  expect outline(plan) == "B1@10 A1@30"
}

test "a turn that its airline can't use yet keeps its place" {
  plan = ration([due("A1", 0, earliest: 15), due("B1", 0), due("B2", 0), due("B3", 0)])
  expect outline(plan) == "B1@0 B2@10 A1@20 B3@30"
}

test "a late flight's turn goes to its airline's next flight" {
  plan = ration([due("A1", 0, earliest: 30), due("B1", 0), due("B2", 0), due("A2", 0)])
  expect outline(plan) == "A2@0 B1@10 B2@20 A1@30"
}

test "in the first planning, a late flight's turn is kept until its airline's next flight is due" {
  plan =
    ration([due("A1", 0, earliest: 30), due("B1", 0), due("B2", 0), due("B3", 0), due("A2", 5)])
  expect outline(plan) == "B1@0 A2@10 B2@20 B3@30 A1@40"
}

test "a late flight gets its airline's next turn, ahead of its later flights" {
  plan =
    ration([due("A1", 0, earliest: 10), due("B1", 0), due("A2", 0), due("B2", 0), due("A3", 0)])
  expect outline(plan) == "A2@0 B1@10 A1@20 B2@30 A3@40"
}

test "an airborne flight goes ahead of every turn" {
  plan = ration([due("A1", 0, earliest: 10), due("B1", 0), due("A2", 0), airborne("C1", 20, 10)])
  expect outline(plan) == "A2@0 C1@10 B1@20 A1@30"
}

test "an airborne flight neither earns nor uses a turn of its airline's" {
  expect outline(ration([airborne("A1", 0, 20), due("B1", 0), due("A2", 0)])) == "B1@0 A2@10 A1@20"
  expect outline(ration([due("A1", 0), due("B1", 0), airborne("A2", 0, 0)])) == "A2@0 A1@10 B1@20"
}

test "slots can go out as the flights are listed, with the airborne ones still first" {
  flights = [due("A2", 5), due("B1", 3), due("A1", 0), airborne("C2", 9, 0), airborne("C1", 0, 0)]
  unserved = flights.map(flight => Booking { flight, rationed: none })
  draft = hand_out_slots(six_an_hour(), 0, unserved, :as_listed, awaited: Set())
  expect outline(draft.finish(is_revised: false)) == "C2@0 C1@10 A2@20 B1@30 A1@40"
}

test "a flight far in the future doesn't hold up the plan" {
  expect outline(ration([due("A1", 5_000_000_001), due("B1", 0)])) == "B1@0 A1@5000000010"
}

test "a day without flights has an empty plan" {
  expect outline(Plan.ration(Capacity { start: 0, per_hour: [0] }, [])) == ""
}

// Swaps.

test "an airline swaps two of its flights, around another's" {
  var plan = ration([due("A1", 0), due("B1", 0), due("A2", 0)])
  plan.swap("A2", "A1")
  expect outline(plan) == "A2@0 B1@10 A1@20"
  plan.swap("A1", "A1")
  expect outline(plan) == "A2@0 B1@10 A1@20"
}

test "a swap that's refused changes nothing" {
  var plan = ration([due("A1", 0), due("B1", 0), due("A2", 1), airborne("A3", 30, 30)])
  expect plan.swap("A1", "B1") fails :different_airlines("A1", "B1")
  expect plan.swap("A1", "A2") fails :cannot_reach("A2", "A1")
  expect plan.swap("A2", "A1") fails :cannot_reach("A2", "A1")
  expect plan.swap("A2", "A3") fails :airborne("A3")
  expect plan.swap("A1", "A9") fails :unknown_flight("A9")
  expect outline(plan) == "A1@0 B1@10 A2@20 A3@30"
}

// Cancellations and refills.

test "a released slot goes to its own airline, ahead of flights that have waited longer" {
  var plan = ration([due("A1", 0), due("B1", 0), due("A2", 0), due("B2", 0)])
  expect plan.refill(["A1"]) == ["A2 20>0 for A1", "B2 30>20 for A1"]
  expect outline(plan) == "A2@0 B1@10 B2@20 (A1)@30"
  expect plan.arrival("A1") is none
}

test "an airline that can't use its slot is first in line for the one that's left behind" {
  var plan = ration([due("A1", 0), due("B1", 0), due("C1", 0), due("A2", 5)])
  expect plan.refill(["A1"]) == ["B1 10>0 for A1", "A2 30>10 for A1"]
  expect outline(plan) == "B1@0 A2@10 C1@20 (A1)@30"
}

test "a slot that nobody can reach stays empty" {
  var plan = ration([due("A1", 0), due("A2", 0, earliest: 1), due("B1", 1)])
  expect plan.refill(["A1"]).is_empty()
  expect outline(plan) == "(A1)@0 A2@10 B1@20"
}

test "two airlines each get their own reward, whichever cancels first" {
  var plan = ration(["A1", "B1", "C1", "B2", "A2"].map(id => due(id, 0)))
  expect plan.refill(each(["A1", "B1"], ["B1", "A1"])) == ["A2 40>0 for A1", "B2 30>10 for B1"]
  expect plan.fill_gaps().is_empty()
}

test "an airline chooses who benefits by swapping before it cancels" {
  var plan = ration(["A1", "A2", "B1", "A3"].map(id => due(id, 0)))
  plan.swap("A1", "A3")
  expect plan.refill(["A1"]).is_empty()
  expect outline(plan) == "A3@0 A2@10 B1@20 (A1)@30"
}

test "only a flight on the ground can be canceled, and then it can't be swapped" {
  var plan = ration([airborne("A1", 0, 0), due("A2", 0), due("A3", 0)])
  expect plan.cancel("A1") fails :airborne("A1")
  expect plan.cancel("A9") fails :unknown_flight("A9")
  plan.cancel("A2")
  plan.cancel("A2")
  expect plan.swap("A2", "A3") fails :canceled("A2")
  expect plan.swap("A3", "A2") fails :canceled("A2")
  expect outline(plan) == "A1@0 (A2)@10 A3@20"
}

// Canceling a late flight.

test "a late flight that's canceled with the day earns its scheduled slot" {
  flights = [due("A1", 0, earliest: 240), due("B1", 0), due("B2", 0), due("A2", 0)]
  (plan, moves) = Plan.for_day(six_an_hour(), flights, [], ["A1"])
  expect outline(plan) == "A2@0 B1@10 B2@20 (A1)@30"
  expect moves.map(describe) == ["A2 30>0 for A1"]
}

test "a flight that's canceled with the day is swapped by its scheduled time alone" {
  flights = [due("A1", 0), due("B1", 0), due("A2", 0, earliest: 240)]
  (plan, moves) = Plan.for_day(six_an_hour(), flights, [("A1", "A2")], ["A2"])
  expect outline(plan) == "A1@0 B1@10 (A2)@20"
  expect moves.map(describe) == ["A1 20>0 for A2"]

  expect Plan.for_day(six_an_hour(), flights, [("A1", "A2")], []) fails :cannot_reach("A2", "A1")
  expect Plan.for_day(
    six_an_hour(),
    [due("A1", 0), due("A2", 5)],
    [("A1", "A2")],
    ["A2"],
  ) fails :cannot_reach("A2", "A1")
}

test "canceling in a plan that's already made doesn't ration again" {
  var plan = ration([due("A1", 0, earliest: 240), due("B1", 0), due("B2", 0), due("A2", 0)])
  expect plan.refill(["A1"]).is_empty()
  expect outline(plan) == "A2@0 B1@10 B2@20 (A1)@240"
}

test "a late airborne flight can't be canceled with the day, and isn't taken to be on time" {
  flights = [airborne("B1", 0, 240), due("A1", 0), due("A2", 10)]
  expect Plan.for_day(six_an_hour(), flights, [], ["B1"]) fails :airborne("B1")
  expect Plan.for_day(six_an_hour(), flights, [("A1", "A2")], ["B1"]) fails :cannot_reach(
    "A2",
    "A1",
  )
}

// Days that are refused, or only just fit.

test "a plan is refused if an id is repeated, or a flight can't land at all" {
  expect ration([due("A1", 0), due("B1", 0), due("A1", 5)]) fails :listed_twice("A1")
  closing = Capacity { start: 0, per_hour: [1, 0] }
  expect Plan.ration(closing, [due("A1", 0), due("B1", 0)]) fails :no_slot("B1")
  expect Plan.ration(closing, [due("A1", 1)]) fails :no_slot("A1")
}

test "a day that only just fits is accepted, though the first in the queue needs the last slot" {
  closing = Capacity { start: 0, per_hour: [3, 0] }
  expect outline(Plan.ration(closing, [due("A1", 0, earliest: 40), due("B1", 0), due("B2", 20)]))
    == "B1@0 B2@20 A1@40"

  // There are still as many slots as flights, but two of these need the last.
  expect Plan.ration(closing, [
    due("A1", 0, earliest: 40),
    due("B1", 0),
    due("B2", 21),
  ]) fails :no_slot("B2")
}

test "a late flight can be left without a slot, once its turn has been used" {
  flights = [due("A1", 0, earliest: 20), due("B1", 0), due("B2", 0), due("A2", 0)]
  expect Plan.ration(three_slots(), flights) fails :no_slot("A1")
  expect Plan.for_day(three_slots(), flights, [], []) fails :no_slot("A1")
}

test "the flights that are left wait by their own schedule, and not by their airlines' turns" {
  flights = [due("A1", 0, earliest: 20), due("B1", 0), due("B2", 0), due("B3", 0), due("A2", 0)]
  expect Plan.ration(three_slots(), flights) fails :no_slot("A1")
}

test "a flight that's too late to land at all can be canceled" {
  flights = [due("A1", 0, earliest: 900), due("B1", 0)]
  (plan, _) = Plan.for_day(three_slots(), flights, [], ["A1"])
  expect (plan.arrival("A1"), plan.arrival("B1")) == (none, 0)
  expect Plan.for_day(three_slots(), flights, [], ["B1"]) fails :no_slot("A1")
}

test "a plan that only fits because of a cancellation can go on taking news" {
  flights = ["A1", "B1", "B2", "A2"].map(id => due(id, 0))
  var plan = Plan.for_day(three_slots(), flights, [], ["A1"]).0
  expect plan.swap("A2", "A1") fails :canceled("A1")
  expect plan.refill(["A1", "B1"]) == ["B2 40>20 for B1"]
  expect plan.arrival("A2") == 0
}
