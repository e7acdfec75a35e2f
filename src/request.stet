// Reads what the planners supply, as JSON.
import json { Json }
import ./calendar { DateTime }
import ./landing/capacity { Capacity, Rates }
import ./landing/flight { Flight }

pub data Request {
  capacity: Capacity,
  flights: List<Flight>,
  swaps: List<(Text, Text)>,
  cancellations: List<Text>,
}

data RequestJson is Json {
  capacity: CapacityJson,
  flights: List<FlightJson>,
  swaps: List<(Text, Text)> = [],
  cancellations: List<Text> = [],
}

data CapacityJson is Json { start: DateTime, per_hour: Rates }

data FlightJson is Json {
  id: Name,
  airline: Name,
  scheduled: DateTime,
  earliest: DateTime?,
  airborne: Bool = false,
}

type Name = Text where not it.is_blank(), "can't be blank"

// An unknown field is refused, since a misspelled "earliest" would otherwise go unnoticed, and give
// a flight a time that it can't reach.
pub fn Request.parse(source: [u8]) -> Request {
  given = json.decode_strict<RequestJson>(source)
  Request {
    capacity: Capacity { start: given.capacity.start.minute, per_hour: given.capacity.per_hour },
    flights: given.flights.map(flight => flight.to_flight()),
    swaps: given.swaps,
    cancellations: given.cancellations,
  }
}

fn FlightJson.to_flight(self) -> Flight {
  Flight {
    id: @id,
    airline: @airline,
    scheduled: @scheduled.minute,
    earliest: (@earliest else @scheduled).minute,
    is_airborne: @airborne,
  }
}
