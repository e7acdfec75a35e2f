// A flight, what it can reach, and its place in the queue.
import ./capacity { Minute }

pub data Flight {
  id: Text,
  airline: Text,
  scheduled: Minute,  // The arrival time in the original schedule.
  earliest: Minute,   // The earliest that it could land, as things stand.
  is_airborne: Bool = false,
  notice: Notice = 0,  // The warning that it needs of a new time, while it's on the ground.
}

// In minutes, up to a day.
pub type Notice = Int where 0 <= it <= 1440

// The first minute at which it may be given a slot. A flight on the ground waits for its
// passengers, so it doesn't land ahead of its schedule.
pub fn Flight.ready(self) -> Minute {
  claim result >= @earliest and (@is_airborne or result >= @scheduled)
  claim result == @earliest or (not @is_airborne and result == @scheduled)

  if @is_airborne { @earliest } else { max(@earliest, @scheduled) }
}

pub fn Flight.can_reach(self, time: Minute) -> Bool {
  claim result == (time >= @earliest and (@is_airborne or time >= @scheduled))

  time >= @ready()
}

// The first minute for which it has enough notice if it's told at `now`, or 0 if it needs none.
pub fn Flight.notice_ends(self, now: Minute) -> Int {
  claim if @is_airborne or @notice == 0 { result == 0 } else { result - now == @notice }

  if @is_airborne or @notice == 0 { 0 } else { now + @notice }
}

// How many minutes late it is if it lands at `time`. Landing early doesn't make up for another
// flight's delay, so that counts as 0.
pub fn Flight.delay(self, time: Minute) -> Int {
  claim if time > @scheduled { @scheduled + result == time } else { result == 0 }

  max(time - @scheduled, 0)
}

// When a day is first planned, the flights line up in ascending order of this, and so do the turns
// that they give. A turn may then go to another of its airline's flights (turn_queue.stet).
// Airborne flights can't wait at a gate, so they come first.
pub fn Flight.priority(self) -> (Bool, Minute) { (not @is_airborne, @scheduled) }

// The same order, as the rules state it.
pub spec fn Flight.outranks(self, other: Flight) -> Bool {
  if @is_airborne == other.is_airborne { @scheduled < other.scheduled } else { @is_airborne }
}

pub spec fn Flight.shares_turns_with(self, other: Flight) -> Bool {
  @airline == other.airline and not @is_airborne and not other.is_airborne
}

// Whether it's their airlines' turns that decide between these two.
pub spec fn Flight.competes_with(self, other: Flight) -> Bool {
  @airline != other.airline and not @is_airborne and not other.is_airborne
}
