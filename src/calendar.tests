fn minute(text: Str) -> Minute { (DateTime.read(text) else panic("that's a time")).minute }

test "every minute reads back from its text" (moment: DateTime) {
  expect DateTime.read("{moment}") == moment
}

test "the calendar spans the library's minutes" {
  expect minute("0000-01-01 00:00") == 0
  expect Minute.of(minute("9999-12-31 23:59") + 1) is none
  expect minute("2028-03-01T00:20") - minute("2028-02-28 23:50") == 24 * 60 + 30
}

test "anything but a date and a time to the minute is refused" {
  text = each(
    "",
    "08:30",
    "2027-02-29 08:30",
    "2027-01-07 24:00",
    "2027-01-07 08:30:15",
    "2027-01-0é08:30",
  )
  expect DateTime.read(text) is none
}

test "a time on another day says which" {
  start = minute("2027-01-07 22:00")
  expect timetable_time(minute("2027-01-07 08:05"), start) == "08:05"
  expect timetable_time(minute("2027-01-08 00:20"), start) == "00:20+1"
  expect timetable_time(minute("2027-01-06 23:59"), start) == "23:59-1"
}
