// The library on its own. Times are minutes from any origin, here midnight.
import /src/landing/landing { Capacity, Flight, Plan }

fn main() {
  var plan = Plan.ration(Capacity { start: 480, per_hour: [6] }, [
    Flight { id: "AA1", airline: "AA", scheduled: 480, earliest: 480 },
    Flight { id: "UA1", airline: "UA", scheduled: 480, earliest: 480 },
    Flight { id: "UA2", airline: "UA", scheduled: 480, earliest: 480 },
    Flight { id: "AA2", airline: "AA", scheduled: 490, earliest: 490 },
  ])
  plan.swap("UA1", "UA2")
  plan.cancel("AA1")
  for move in plan.fill_gaps() { Console.print("{move.flight.id} moves up to {move.to.time}") }

  for share in landing.shares_by_airline(plan) {
    Console.print("{share.airline} has {share.percent}% of the delay")
  }
}
