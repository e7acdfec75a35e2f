// What other projects can use of the library. Start with `Plan`.
pub module

import ./capacity
import ./flight
import ./plan as plans
import ./shares

pub type Minute = capacity.Minute
pub type Capacity = capacity.Capacity
pub type Rates = capacity.Rates
pub type Slot = capacity.Slot
pub type Flight = flight.Flight
pub type Notice = flight.Notice
pub type Plan = plans.Plan
pub type Booking = plans.Booking
pub type Move = plans.Move
pub type Revision = plans.Revision
pub type Update = plans.Update
pub type Change = plans.Change
pub type Refusal = plans.Refusal
pub type Share = shares.Share
pub type Percent = shares.Percent

// Returns each airline's share of the delay, in order of name.
pub fn shares_by_airline(plan: Plan) -> List<Share> {
  claim terminates
  claim result == shares.by_airline(plan)

  shares.by_airline(plan)
}
