// The command's times: the library's minutes, counted from the start of the year 0.
import time
import ./landing/capacity { Minute }

const minutes_per_day = 24 * 60
const first_day_number = -719_528  // 0000-01-01

// A date and a time on the airport's clock. The date is required, since a bare 00:20 for a flight
// that's due at 23:50 would read as early, and the flight would get a slot that it can't reach.
pub data DateTime { minute: Minute }

pub DateTime is Shown {
  fn text(self) -> Text { "{date_of(@minute)} {time_of_day(@minute)}" }
}

pub DateTime is FromText {
  misfit = "must be a date and time, such as 2027-01-07 08:30"

  fn read(text: Str) -> DateTime? {
    if text.size != 16 or text[10] is not ' ' | 'T' { return none }
    date = try time.Date.parse(text.bytes[..10])
    clock = try time.TimeOfDay.parse(text.bytes[11..])
    days = date.day_number() - first_day_number
    DateTime { minute: days * minutes_per_day + clock.hour * 60 + clock.minute }
  }
}

pub fn date_of(minute: Minute) -> time.Date {
  time.Date.from_day_number(first_day_number + minute / minutes_per_day)
}

// Writes a time as a timetable does: 23:50, or 00:20+1 on the day after that of `start`.
pub fn timetable_time(minute: Minute, start: Minute) -> Text {
  days = minute / minutes_per_day - start / minutes_per_day
  suffix = if days > 0 { "+{days}" } else if days < 0 { "{days}" } else { "" }
  time_of_day(minute) + suffix
}

fn time_of_day(minute: Minute) -> Text {
  "{(minute / 60 % 24).zero_pad(2)}:{(minute % 60).zero_pad(2)}"
}
