import ./samples { airborne, due, six_an_hour }

// The plan on one line, such as "A1@0 B1@10".
fn Plan.outline(self) -> Text {
  var words = List<Text>()
  for at, booking in @bookings { words.push("{booking.flight.id}@{@slots[at].time}") }
  words.join(" ")
}

fn ration(flights: [Flight]) -> Plan { Plan.ration(six_an_hour(), flights) }

test "slots go out in schedule order, however the flights are listed" {
  plan = ration([due("A2", 4), due("A1", 0), due("B1", 2)])
  expect plan.outline() == "A1@0 B1@10 A2@20"
  expect plan.arrival("B1") == 10
  expect plan.arrival("B2") is none
}

test "flights due in the same minute are served as listed" {
  expect ration([due("B1", 0), due("C1", 0), due("A1", 0)]).outline() == "B1@0 C1@10 A1@20"
}

test "airborne flights go first" {
  expect ration([due("A1", 1), airborne("B1", 9, 9)]).outline() == "B1@10 A1@20"
}

test "only an airborne flight may land ahead of its schedule" {
  plan = ration([due("A1", 30, earliest: 0), airborne("B1", 30, 10)])
  expect plan.outline() == "B1@10 A1@30"
}

test "a late flight lets others by, and keeps its place in the queue" {
  plan = ration([due("A1", 0, earliest: 15), due("B1", 0), due("B2", 0), due("B3", 0)])
  expect plan.outline() == "B1@0 B2@10 A1@20 B3@30"
}

test "a flight far in the future doesn't hold up the plan" {
  expect ration([due("A1", 5_000_000_001), due("B1", 0)]).outline() == "B1@0 A1@5000000010"
}

test "a day without flights has an empty plan" {
  expect Plan.ration(Capacity { start: 0, per_hour: [0] }, []).outline() == ""
}

test "a plan is refused if an id is repeated, or a flight can't land at all" {
  expect ration([due("A1", 0), due("B1", 0), due("A1", 5)]) fails :listed_twice("A1")
  closing = Capacity { start: 0, per_hour: [1, 0] }
  expect Plan.ration(closing, [due("A1", 0), due("B1", 0)]) fails :no_slot("B1")
  expect Plan.ration(closing, [due("A1", 1)]) fails :no_slot("A1")
}

test "an airline swaps two of its flights, around another's" {
  var plan = ration([due("A1", 0), due("B1", 0), due("A2", 0)])
  plan.swap("A2", "A1")
  expect plan.outline() == "A2@0 B1@10 A1@20"
  plan.swap("A1", "A1")
  expect plan.outline() == "A2@0 B1@10 A1@20"
}

test "a swap that's refused changes nothing" {
  var plan = ration([due("A1", 0), due("B1", 0), due("A2", 1), airborne("A3", 30, 30)])
  expect plan.swap("A1", "B1") fails :different_airlines("A1", "B1")
  expect plan.swap("A1", "A2") fails :cannot_reach("A2", "A1")
  expect plan.swap("A2", "A1") fails :cannot_reach("A2", "A1")
  expect plan.swap("A2", "A3") fails :airborne("A3")
  expect plan.swap("A1", "A9") fails :unknown_flight("A9")
  expect plan.outline() == "A1@0 B1@10 A2@20 A3@30"
}
