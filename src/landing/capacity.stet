// Turns an airport's hourly arrival rates into landing slots.

// The last minute of the year 9999, for a caller that counts from the start of the year 0.
pub const last_minute = 5_259_491_999

// A time, in minutes from any origin that the caller chooses, such as midnight.
pub type Minute = Int where 0 <= it <= last_minute

// How many flights can land in each hour from `start`. Nothing lands before `start`, and the last
// rate goes on for as long as it's needed.
pub data Capacity { start: Minute, per_hour: Rates }

pub type Rates = List<u32> where not it.is_empty(), "needs a rate for at least one hour"

// A place for one landing. `number` counts from 0 in each hour, and tells apart the slots that
// share a minute when the rate is above 60.
pub data Slot { time: Minute, number: u32 }

pub spec fn Slot.is_before(self, other: Slot) -> Bool {
  @time < other.time or (@time == other.time and @number < other.number)
}

// The rate for an hour, where the hour that begins at `start` is 0.
pub fn Capacity.rate(self, hour: Size) -> u32 {
  claim if hour < @per_hour.size { result == @per_hour[hour] } else { result == @per_hour.last() }

  @per_hour[min(hour, @per_hour.size - 1)]
}

// Replaces all the rates from the first hour that starts at or after `time`.
pub fn Capacity.with_rates_from(self, time: Minute, rates: Rates) -> Capacity {
  claim result.start == @start
  claim every hour: Size {
    if @start + hour * 60 < time {
      result.rate(hour) == @rate(hour)
    } else {
      result.rate(hour) == rates[min((@start + hour * 60 - max(time, @start)) / 60, rates.size - 1)]
    }
  }

  claim every slot: Slot {
    if slot.time < time { result.offers(slot) == @offers(slot) }
  }

  hours_begun = max(time - @start, 0).ceil_div(60)
  per_hour = List.filled_by(hours_begun + rates.size, hour => if hour < hours_begun {
    @rate(hour)
  } else {
    rates[hour - hours_begun]
  })

  Capacity { start: @start, per_hour }
}

fn Capacity.hour_of(self, time: Minute) -> Size { max(time - @start, 0) / 60 }

// Whether this is one of the airport's slots. An hour has as many as its rate, evenly spaced and
// rounded down to the minute.
pub spec fn Capacity.offers(self, slot: Slot) -> Bool {
  if slot.time < @start { return false }
  rate = Int(@rate((slot.time - @start) / 60))
  slot.number < rate and (slot.time - @start) % 60 == Int(slot.number) * 60 / rate
}

// Returns the first slot at `time` or later, or none if the airport has closed for good by then.
pub fn Capacity.first_slot(self, time: Minute) -> Slot? {
  claim if result is some(slot) { @offers(slot) and slot.time >= time }
  claim every other: Slot {
    if @offers(other) and other.time >= time { is_no_later(result, other) }
  }

  hour = @hour_of(time)
  minute = max(time - @start, 0) % 60
  @slot_from(hour, (minute * Int(@rate(hour))).ceil_div(60))
}

// Returns the slot that follows `slot`, or none if that was the last.
pub fn Capacity.slot_after(self, slot: Slot) -> Slot? {
  proved require @offers(slot)
  claim if result is some(next) { @offers(next) and slot.is_before(next) }
  claim every other: Slot {
    if @offers(other) and slot.is_before(other) { is_no_later(result, other) }
  }

  @slot_from(@hour_of(slot.time), Int(slot.number) + 1)
}

// Whether a search found a slot, and didn't skip `other` on the way.
pub spec fn is_no_later(found: Slot?, other: Slot) -> Bool {
  found is some(slot) and not other.is_before(slot)
}

// Returns that slot of that hour. If the hour hasn't so many, returns the next open hour's first.
fn Capacity.slot_from(self, hour: Size, number: Size) -> Slot? {
  claim every other: Slot {
    if @offers(other) and (@hour_of(other.time), Int(other.number)) >= (hour, number) {
      is_no_later(result, other)
    }
  }

  rate = Int(@rate(hour))
  if number < rate {
    time = try Minute.of(@start + hour * 60 + number * 60 / rate)
    return Slot { time, number: u32(number) }
  }

  // Every hour past the end of the list has the same rate, so it's enough to try one of them.
  for later in hour + 1..max(hour + 2, @per_hour.size) {
    if @rate(later) > 0 {
      return Slot { time: try Minute.of(@start + later * 60), number: 0 }
    }
  }

  none
}
