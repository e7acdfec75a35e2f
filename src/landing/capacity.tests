// The times of the first few slots.
fn first_times(capacity: Capacity, count: Size) -> List<Int> {
  var times = List<Int>(), next = capacity.first_slot(0)
  while times.size < count {
    slot = next else break
    times.push(slot.time)
    next = capacity.slot_after(slot)
  }

  times
}

test "an hour's slots are evenly spaced, and rounded down" {
  expect first_times(Capacity { start: 600, per_hour: [4, 2] }, 6) == [600, 615, 630, 645, 660, 690]
  expect first_times(Capacity { start: 0, per_hour: [7] }, 8) == [0, 8, 17, 25, 34, 42, 51, 60]
}

test "slots share a minute when the rate is above 60" {
  expect first_times(Capacity { start: 0, per_hour: [150] }, 6) == [0, 0, 0, 1, 1, 2]
}

test "closed hours are skipped, and the last rate goes on" {
  expect first_times(Capacity { start: 0, per_hour: [0, 1, 0, 0, 2] }, 4) == [60, 240, 270, 300]
  expect Capacity { start: 0, per_hour: [2] }.first_slot(1_000_000)?.time == 1_000_020
}

test "the slots end when the airport closes for good, or when time does" {
  expect first_times(Capacity { start: 0, per_hour: [2, 0] }, 9) == [0, 30]
  expect first_times(Capacity { start: 0, per_hour: [0] }, 9).is_empty()
  expect first_times(Capacity { start: last_minute - 30, per_hour: [2] }, 9).size == 2
}

test "the largest rate has slots to the end of its hour" {
  expect Capacity { start: 0, per_hour: [u32.max_value()] }.first_slot(59)?.time == 59
}

test "the first slot from any time is the one that counting from the start finds" {
  per_hour: Rates = [each(0, 1, 7, 60, 97), each(0, 13), each(0, 61)]
  capacity = Capacity { start: 25, per_hour }
  times = first_times(capacity, 400)
  for time in 0..270 {
    expect capacity.first_slot(time).map(slot => Int(slot.time))
      == times.first_where(t => t >= time)
  }
}

test "new rates begin with the first hour that hasn't begun, and replace all that follow" {
  capacity = Capacity { start: 25, per_hour: [1, 2, 3, 4] }
  expect capacity.with_rates_from(each(0, 25), [9]) == Capacity { start: 25, per_hour: [9] }
  expect capacity.with_rates_from(each(26, 60, 85), [9]).per_hour == [1, 9]
  expect capacity.with_rates_from(86, [9, 0]).per_hour == [1, 2, 9, 0]
}

test "the old last rate goes on until the new rates begin" {
  expect Capacity { start: 0, per_hour: [1, 2] }.with_rates_from(200, [9]).per_hour
    == [1, 2, 2, 2, 9]
}
