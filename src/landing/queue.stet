// The flights that wait for a slot, and their airlines' unused turns.
import ./capacity { Minute }
import ./flight { Flight }

// A flight and the turn that it earned are both known by its place in `flights`, which is in order
// of priority. An airborne flight is given a turn that no other flight can use. That puts it ahead
// of the airlines' turns, and it neither adds to them nor uses one.
pub type Queue {
  pub readonly flights: List<Flight>,
  pub readonly waiting: List<Size>,
  pub readonly turns: List<Size>,

  // Each slot searches the whole queue, which is twice as slow if it reads the flights themselves.
  ready: List<Minute>,
  owners: List<Size>,  // Two places have the same number just if their flights share turns.
}

pub fn Queue.new(take flights: List<Flight>) -> Queue {
  places = List.filled_by(flights.size, place => Size(place))
  Queue {
    ready: flights.map(flight => flight.ready()),
    owners: number_owners(flights),
    flights,
    waiting: places,
    turns: places,
  }
}

fn number_owners(flights: [Flight]) -> List<Size> {
  var owners = List<Size>(), first_places = Map<Text, Size>()
  for place, flight in flights {
    owners.push(
      if flight.is_airborne { place } else { first_places.get_or_insert(flight.airline, place) }
    )
  }

  owners
}

// Uses the first turn whose airline has a waiting flight that can reach `time`, and returns the
// place of the first such flight. If no flight can reach it, nothing changes.
pub fn Queue.serve(edit self, time: Minute) -> Size? {
  var can_use = List.filled(@flights.size, false)
  for place in @waiting {
    if @ready[place] <= time { can_use[@owners[place]] = true }
  }

  turn = try @turns.find_where(place => can_use[@owners[place]])
  owner = @owners[@turns[turn]]
  at = @waiting.find_where(place => @owners[place] == owner and @ready[place] <= time)
    else panic("a turn is only chosen if it can be used")
  _ = @turns.remove(turn)
  @waiting.remove(at)
}

// The first minute at which any waiting flight could land.
pub fn Queue.first_ready(self) -> Minute {
  require not @waiting.is_empty()

  first = @waiting.min_by(place => @ready[place]) else panic("there's a flight")
  @ready[first]
}
