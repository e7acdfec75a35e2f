// Decides which turn is spent on each slot, and on which of its airline's waiting flights.
import ./capacity { Minute }
import ./flight { Flight }

// A flight and the turn that it earned are both known by its place in `flights`. An airborne flight
// is given a turn that no other flight can use. That puts it ahead of the airlines' turns, and it
// neither adds to them nor uses one.
pub type Queue {
  pub readonly flights: List<Flight>,
  pub readonly waiting: List<Size>,
  pub readonly turns: List<Size>,
  pub readonly is_awaited: List<Bool>,  // Whether each flight's turn waits for it.

  // Each slot searches the whole queue, which is twice as slow if it reads the flights themselves.
  ready: List<Minute>,
  owners: List<Size>,
}
  claim has_airborne_first(@flights)
  claim are_places(@waiting, @flights.size) and are_places(@turns, @flights.size)
  claim @ready.size == @flights.size
    and every place, flight in @flights { @ready[place] == flight.ready() }
  claim are_owners(@owners, @flights) and @is_awaited.size == @flights.size
  // An airline has a turn for each flight that's waiting.
  claim is_permutation(owners_of(@owners, @waiting), owners_of(@owners, @turns))
  // A flight only lets another use its turn if some flight behind it is ready sooner.
  claim if are_ready_in_order(@flights) { @turns == @waiting }

// The places of the flight that gets a slot, and of the turn that it uses.
pub data Served { place: Size, turn: Size }

// `awaited` has the ids of the flights whose turns can't be spent on a slot that they can't reach.
pub fn Queue.new(take flights: List<Flight>, awaited: Set<Text>) -> Queue {
  proved require has_airborne_first(flights)
  claim result.flights == old flights
  claim result.is_awaited == result.flights.map(flight => awaited.has(flight.id))
  claim result.waiting.size == result.flights.size and result.turns == result.waiting
  claim every at, place in result.waiting { place == at }

  places = List.filled_by(flights.size, place => Size(place))
  Queue {
    ready: flights.map(flight => flight.ready()),
    owners: number_owners(flights),
    is_awaited: flights.map(flight => awaited.has(flight.id)),
    flights,
    waiting: places,
    turns: places,
  }
}

fn number_owners(flights: [Flight]) -> List<Size> {
  claim are_owners(result, flights)

  var owners = List<Size>(), first_places = Map<Text, Size>()
  for place, flight in flights {
    invariant owners.size == place
    invariant every airline, first in first_places {
      first < place and flights[first].airline == airline and not flights[first].is_airborne
    }

    invariant every at, owner in owners {
      if flights[at].is_airborne {
        owner == at
      } else {
        first_places.get(flights[at].airline) == owner
      }
    }

    owners.push(
      if flight.is_airborne { place } else { first_places.get_or_insert(flight.airline, place) }
    )
  }

  owners
}

// Uses the first open turn whose airline has a waiting flight that can reach `time`, on the first
// such flight. If no flight can reach it, nothing changes.
pub fn Queue.serve(edit self, time: Minute) -> Served? {
  proved require @may_go_on_to(time)
  claim terminates
  claim never panics
  claim @flights == old @flights and @is_awaited == old @is_awaited
  claim if result is none {
    @waiting == old @waiting
      and @turns == old @turns
      and every place in @waiting { not @flights[place].can_reach(time) }
  }

  claim if result is some(served) { serves(old self, self, time, served) }

  (turn, at) = try @next_in_line(time)
  proof keeps_order(self, time, turn, at)
  proof stay_matched(@owners, @waiting, @turns, at, turn)
  Served { turn: @turns.remove(turn), place: @waiting.remove(at) }
}

// Returns the positions in `turns` and in `waiting` of who gets a slot at `time`.
fn Queue.next_in_line(self, time: Minute) -> (Int, Int)? {
  proved require @may_go_on_to(time)
  claim terminates
  claim never panics
  claim if result is some((turn, at)) {
    @is_next(time, turn, at)
  } else {
    every place in @waiting { @ready[place] > time }
  }

  var can_use = List.filled(@flights.size, false)
  for done, place in @waiting {
    invariant every owner, is_able in can_use {
      is_able == any other in @waiting[..done] { @owners[other] == owner and @ready[other] <= time }
    }

    if @ready[place] <= time { can_use[@owners[place]] = true }
  }

  prove every place in @waiting {
    if @ready[place] <= time { @has_open_turn(@owners[place], time) }
  } by {
    some_turn_is_open(self, place, time)
  }

  turn = try @turns.find_where(
    place => can_use[@owners[place]] and (not @is_awaited[place] or @ready[place] <= time)
  )
  owner = @owners[@turns[turn]]
  at = @waiting.find_where(place => @owners[place] == owner and @ready[place] <= time)
    else panic("a turn is only chosen if it can be used")
  (turn, at)
}

// The first minute at which any waiting flight could land.
pub fn Queue.first_ready(self) -> Minute {
  require not @waiting.is_empty()
  claim every place in @waiting { result <= @flights[place].ready() }
  claim any place in @waiting { result == @flights[place].ready() }

  first = @waiting.min_by(place => @ready[place]) else panic("there's a flight")
  @ready[first]
}

// Whether this flight and turn were the right ones for a slot at `time`, and have left the queue.
pub spec fn serves(before: Queue, after: Queue, time: Minute, served: Served) -> Bool {
  flights = before.flights
  after.flights == flights
    and after.is_awaited == before.is_awaited
    and (any at, place in before.waiting {
      place == served.place and after.waiting == before.waiting.without(at)
    })
    and (any at, turn in before.turns {
      turn == served.turn and after.turns == before.turns.without(at)
    })
    and flights[served.place].can_reach(time)
    and may_use(flights, served.place, served.turn)
    and before.is_open(served.turn, time)
    and every place in before.waiting {
      if flights[place].can_reach(time) {
        (place >= served.place or not stay_in_order(flights, flights[place], flights[served.place]))
          and every turn in before.turns {
            turn >= served.turn
              or not may_use(flights, place, turn)
              or not before.is_open(turn, time)
          }
      }
    }
}

pub spec fn Queue.can_fill(self, time: Minute) -> Bool {
  any place in @waiting { @flights[place].can_reach(time) }
}

// A turn is open unless it's waiting for a flight that can't reach `time`.
pub spec fn Queue.is_open(self, turn: Int, time: Minute) -> Bool {
  0 <= turn < @flights.size and (not @is_awaited[turn] or @flights[turn].can_reach(time))
}

spec fn Queue.has_open_turn(self, owner: Size, time: Minute) -> Bool {
  any turn in @turns { @owners[turn] == owner and @is_open(turn, time) }
}

// Whether each flight that has been served could reach `time`, as it can if slots go out in order.
pub spec fn Queue.may_go_on_to(self, time: Minute) -> Bool {
  every turn in @turns { @waiting.has(turn) or @flights[turn].can_reach(time) }
}

spec fn Queue.is_next(self, time: Minute, turn: Int, at: Int) -> Bool {
  0 <= turn < @turns.size
    and 0 <= at < @waiting.size
    and @owners[@waiting[at]] == @owners[@turns[turn]]
    and @ready[@waiting[at]] <= time
    and @is_open(@turns[turn], time)
    and every rival, place in @waiting {
      if @ready[place] <= time {
        (rival >= at or @owners[place] != @owners[@turns[turn]]) and every earlier in 0..turn {
          @owners[@turns[earlier]] != @owners[place] or not @is_open(@turns[earlier], time)
        }
      }
    }
}

// Whether the flight at `place` may use the turn of the one at `turn`.
pub spec fn may_use(flights: [Flight], place: Int, turn: Int) -> Bool {
  0 <= place < flights.size
    and 0 <= turn < flights.size
    and (place == turn or flights[place].shares_turns_with(flights[turn]))
}

// Turns only reorder flights of different airlines on the ground, and only if some flight is ready
// sooner than one that's ahead of it.
pub spec fn stay_in_order(flights: [Flight], one: Flight, other: Flight) -> Bool {
  not one.competes_with(other) or are_ready_in_order(flights)
}

pub spec fn are_ready_in_order(flights: [Flight]) -> Bool {
  every later, flight in flights {
    every earlier in 0..later {
      flights[earlier].is_airborne or flights[earlier].ready() <= flight.ready()
    }
  }
}

pub spec fn has_airborne_first(flights: [Flight]) -> Bool {
  every later, flight in flights {
    every earlier in 0..later { flights[earlier].is_airborne or not flight.is_airborne }
  }
}

pub spec fn are_places(places: [Size], size: Int) -> Bool {
  every later, place in places {
    place < size and every earlier in 0..later { places[earlier] < place }
  }
}

// Whether two places have the same number just if their flights may use each other's turns.
spec fn are_owners(owners: [Size], flights: [Flight]) -> Bool {
  owners.size == flights.size and every place, owner in owners {
    owner < flights.size
      and every turn, other in owners { (owner == other) == may_use(flights, place, turn) }
  }
}

spec fn owners_of(owners: [Size], places: [Size]) -> [Int] {
  places.map(place => Int(owners.get(place) else 0))
}

// Turns that wait can't leave a slot empty. Each is matched by a waiting flight that can't reach
// the slot, so an airline with one that can has a turn to spare.
proof fn some_turn_is_open(queue: Queue, place: Size, time: Minute) {
  require queue.may_go_on_to(time), queue.waiting.has(place), queue.ready[place] <= time
  claim queue.has_open_turn(queue.owners[place], time)

  owner = queue.owners[place]
  if not queue.has_open_turn(owner, time) {
    turns = queue.turns.filter(turn => Int(queue.owners.get(turn) else 0) == owner)
    waiting = queue.waiting.filter(other => Int(queue.owners.get(other) else 0) == owner)

    // The airline has as many turns as waiting flights.
    prove turns.size == owners_of(queue.owners, queue.turns).count(other => other == owner)
    prove waiting.size == owners_of(queue.owners, queue.waiting).count(other => other == owner)
    pigeonhole(turns + [place], other => other, waiting)
  }
}

proof fn stay_matched(owners: [Size], waiting: [Size], turns: [Size], at: Int, turn: Int) {
  require is_permutation(owners_of(owners, waiting), owners_of(owners, turns))
  require 0 <= at < waiting.size, 0 <= turn < turns.size
  require owners.get(waiting[at]) == owners.get(turns[turn])
  claim is_permutation(
    owners_of(owners, waiting.without(at)),
    owners_of(owners, turns.without(turn)),
  )
}

// An airborne flight's turn is its own, and a flight that's on time can use its own as soon as a
// later one could, so the first turn that can be used doesn't reorder those.
proof fn keeps_order(queue: Queue, time: Minute, turn: Int, at: Int) {
  require queue.is_next(time, turn, at)
  claim if are_ready_in_order(queue.flights) { turn == at }
  claim every place in queue.waiting[..at] {
    if stay_in_order(queue.flights, queue.flights[place], queue.flights[queue.waiting[at]]) {
      queue.ready[place] > time
    }
  }
}
