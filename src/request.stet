// Reads what the planners supply, as JSON.
import json { Json }
import ./calendar { DateTime }
import ./landing/capacity { Capacity, Rates }
import ./landing/flight { Flight, Notice }
import ./landing/plan { Revision, Update }

pub data Request {
  capacity: Capacity,
  flights: List<Flight>,
  swaps: List<(Text, Text)>,
  cancellations: List<Text>,
  revisions: List<Revision>,
}

data RequestJson is Json {
  capacity: CapacityJson,
  flights: List<FlightJson>,
  swaps: List<(Text, Text)> = [],
  cancellations: List<Text> = [],
  revisions: List<RevisionJson> = [],
}

data CapacityJson is Json { start: DateTime, per_hour: Rates }

data FlightJson is Json {
  id: Name,
  airline: Name,
  scheduled: DateTime,
  earliest: DateTime?,
  airborne: Bool = false,
  notice: Notice = 0,
}

data RevisionJson is Json {
  at: DateTime,
  per_hour: Rates?,
  updates: List<UpdateJson> = [],
  takeoffs: List<Text> = [],
  swaps: List<(Text, Text)> = [],
  cancellations: List<Text> = [],
}

data UpdateJson is Json { id: Text, earliest: DateTime }

type Name = Text where not it.is_blank(), "can't be blank"

// An unknown field is refused, since a misspelled "earliest" would otherwise go unnoticed, and give
// a flight a time that it can't reach.
pub fn Request.parse(source: [u8]) -> Request {
  given = json.decode_strict<RequestJson>(source)
  Request {
    capacity: Capacity { start: given.capacity.start.minute, per_hour: given.capacity.per_hour },
    flights: given.flights.map(flight => flight.to_flight()),
    swaps: given.swaps,
    cancellations: given.cancellations,
    revisions: given.revisions.map(revision => revision.to_revision()),
  }
}

fn FlightJson.to_flight(self) -> Flight {
  Flight {
    id: @id,
    airline: @airline,
    scheduled: @scheduled.minute,
    earliest: (@earliest else @scheduled).minute,
    is_airborne: @airborne,
    notice: @notice,
  }
}

fn RevisionJson.to_revision(self) -> Revision {
  Revision {
    at: @at.minute,
    per_hour: @per_hour,
    updates: @updates.map(update => Update { id: update.id, earliest: update.earliest.minute }),
    takeoffs: @takeoffs,
    swaps: @swaps,
    cancellations: @cancellations,
  }
}
