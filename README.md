# Landing Slots in Fog

When fog cuts the number of flights that an airport can land, its planners have to decide who waits.
This library spreads the delay fairly among the airlines, and comes with a small command that drives
it. A planner gives it the schedule and the number of landings that each hour allows. It returns a new
arrival time for each flight, the moves that followed each cancellation, and each airline's share of
the delay.

A *slot* is a time at which one flight may land, so an hour that allows six landings has a slot every
ten minutes. A flight *can reach* a slot that's no sooner than its earliest possible time and, if it's
still on the ground, no sooner than its scheduled time. A day is planned in three steps.

1. **The slots are rationed.** Airborne flights go first. Each flight on the ground gives its airline
   a *turn*, in original schedule order, and a slot goes by the first unused turn whose airline has a
   flight that can reach it. So if a flight is late, its airline's next flight can have its place.
2. **Airlines swap** slots between their own flights, if they want to.
3. **Canceled flights' slots are refilled.** Each goes to its airline's next flight that can reach it,
   or failing that to anybody's. The slot that this leaves behind belongs to the airline that
   canceled, and so on down the chain. That's its reward for giving up the slot.

As the day goes on, the planner can [revise the plan](#revising-a-plan) with new rates and news of the
flights. Before you rely on it, read its [limits](#limits) and
[what's proved](#whats-proved-and-whats-only-tested).

## Planning a day with the command
The command reads a request in JSON, from a file or from standard input. This one is
[examples/fog.json](examples/fog.json).

    {
      "capacity": {"start": "2027-01-07 08:00", "per_hour": [6, 12]},
      "flights": [
        {"id": "AA1", "airline": "AA", "scheduled": "2027-01-07 08:00"},
        {"id": "UA1", "airline": "UA", "scheduled": "2027-01-07 08:05"},
        {"id": "DL1", "airline": "DL", "scheduled": "2027-01-07 08:10", "earliest": "2027-01-07 08:35"},
        {"id": "DL2", "airline": "DL", "scheduled": "2027-01-07 08:10"},
        {"id": "BA1", "airline": "BA", "scheduled": "2027-01-07 08:20", "airborne": true},
        {"id": "DL3", "airline": "DL", "scheduled": "2027-01-07 08:25"},
        {"id": "UA2", "airline": "UA", "scheduled": "2027-01-07 08:30"},
        {"id": "AA2", "airline": "AA", "scheduled": "2027-01-07 08:35"},
        {"id": "AA3", "airline": "AA", "scheduled": "2027-01-07 08:40"}
      ],
      "swaps": [["AA2", "AA3"]],
      "cancellations": ["UA1"]
    }

Build the command and run it from the top of this project.

    stet build
    tmp/main examples/fog.json

It prints this report.

    Arrivals on 2027-01-07
    Slot   Flight  Airline  Scheduled  Rationed  Delay
    08:00  AA1     AA       08:00      08:00         0
    08:10  DL2     DL       08:10      08:30         0
    08:20  BA1     BA       08:20      08:20         0  airborne
    08:30  UA2     UA       08:30      09:00         0
    08:40  DL1     DL       08:10      08:40        30
    08:50  DL3     DL       08:25      08:50        25
    09:00  AA3     AA       08:40      09:10        20
    09:05  AA2     AA       08:35      09:05        30
    09:10  -       UA                                   empty, as UA1 is canceled

    Moves
    Canceled  Flight  From   To     Why
    UA1       DL2     08:30  08:10  UA can't use it
              UA2     09:00  08:30  UA has first claim
              AA3     09:05  09:00  UA can't use it
              AA2     09:10  09:05  UA can't use it

    Delay by airline, in minutes
    Airline  Landing  Canceled  Saved  Delay  Share
    AA             3         0     10     50  47.6%
    BA             1         0      0      0   0.0%
    DL             3         0     20     55  52.4%
    UA             1         1     30      0   0.0%

DL1 is late, so DL2 uses its turn. UA cancels UA1, which had 08:10, and has no other flight that can
land so soon. DL2 moves up to that slot, and UA has first claim to the 08:30 that DL2 leaves.

"Rationed" is the time that step 1 gave a flight, and "Saved" is the delay that an airline's flights
have shed since then. If the airport closes, a flight may only get a slot through a cancellation. Its
rationed time is then `none` for good, and it adds nothing to "Saved". A time on the next day is
written as `00:20+1`.

A request has these fields. Its times are written as `2027-01-07 08:30`, all on one clock.

| Field | What it means |
|-|-|
| `capacity.start` | The first hour begins then. Nothing lands before that, even if it's airborne. |
| `capacity.per_hour` | Each hour has this many landings, evenly spaced. The last rate goes on. |
| `flights` | Each has an `id`, an `airline` and a `scheduled` time. It may have an `earliest` time, which is otherwise the scheduled one, `"airborne": true`, and a [`notice`](#notice) in minutes. |
| `swaps` | These pairs of ids, if any, are swapped in order after rationing. |
| `cancellations` | These ids, if any, are canceled together after the swaps. Such a flight is rationed and swapped by its scheduled time alone, so it makes no difference whether it was reported late. |
| `revisions` | These, if any, are applied in order after the day is planned. |

The command exits with 1 if the request is malformed or refused, 2 if it can't be read, and 3 if the
output was lost.

## Planning a day with the library
The library is in src/landing/, and does no input or output. This program is
[examples/demo.stet](examples/demo.stet).

    // The library on its own. Times are minutes from any origin, here midnight.
    import /src/landing/landing { Capacity, Flight, Plan }

    fn main() {
      var plan = Plan.ration(Capacity { start: 480, per_hour: [6] }, [
        Flight { id: "AA1", airline: "AA", scheduled: 480, earliest: 480 },
        Flight { id: "UA1", airline: "UA", scheduled: 480, earliest: 480 },
        Flight { id: "UA2", airline: "UA", scheduled: 480, earliest: 480 },
        Flight { id: "AA2", airline: "AA", scheduled: 490, earliest: 490 },
      ])
      plan.swap("UA1", "UA2")
      plan.cancel("AA1")
      for move in plan.fill_gaps() { Console.print("{move.flight.id} moves up to {move.to.time}") }

      for share in landing.shares_by_airline(plan) {
        Console.print("{share.airline} has {share.percent}% of the delay")
      }
    }

`stet run examples/demo.stet` prints these lines, in which 480 is 08:00.

    UA2 moves up to 480
    AA2 moves up to 490
    AA has 0.0% of the delay
    UA has 100.0% of the delay

Another project adds the library with `stet add PATH/src/landing fog/landing`, and then writes
`import fog/landing { Capacity, Flight, Plan }`.

| Call | What it does |
|-|-|
| `Plan.for_day(capacity, flights, swaps, cancellations)` | It takes all three steps, and returns the plan and the moves. |
| `Plan.ration(capacity, flights)` | It makes a plan with a slot for every flight, for the calls below. |
| `plan.swap(id, other_id)` | It swaps two of an airline's flights. To choose who benefits from a cancellation, swap first. |
| `plan.cancel(id)` | It releases a flight's slot. |
| `plan.fill_gaps()` | It refills the released slots, and returns the moves. |
| `plan.revise(revision)` | It applies a `Revision`, and returns its changes and moves. `plan.now` is then its time, and the slots before that have passed. |
| `plan.arrival(id)` | It returns a flight's time. `plan.slots` and `plan.bookings` list them all. |
| `landing.shares_by_airline(plan)` | It returns each airline's share of the delay. |

You can go on swapping, canceling and refilling as news comes in, but only `revise` rations again. A
call that's refused fails with a `Refusal`, and changes nothing. A `Flight`'s `notice` may be left
out, and only counts once `plan.is_revised`.

## Revising a plan
A revision gives what the planner knows at the time `at`, which is its only required field. It takes
five steps.

1. **The past is closed.** The slots before `at` stay as they are for good, even empty ones. A flight
   in one has landed, unless it's canceled. A slot at that very minute is still open.
2. **New rates replace** all those from the first of the capacity's hours that starts at or after `at`.
3. **The news is recorded.** A takeoff makes a flight on the ground airborne, with the time of its slot
   as its earliest. Then an update sets a flight's earliest time, unless it's canceled, in this
   revision or before.
4. **The slots from `at` on are rationed again,** with the plan's current order in place of the
   schedule's, so airlines keep the places that they won. Canceled flights take part too. Here
   [a turn waits](#turns-in-a-revision) for the flight that gave it.
5. **The swaps, the cancellations and the refill follow.** If that leaves a flight without a slot, the
   revision is refused.

A revision is also refused if it's earlier than the previous one, names an unknown or landed flight,
updates a flight twice, or has a canceled flight take off. The command then refuses the whole request,
as in `revision 1: flight B1 has already landed`.

This request is [examples/revised.json](examples/revised.json).

    {
      "capacity": {"start": "2027-01-07 08:00", "per_hour": [3]},
      "flights": [
        {"id": "A1", "airline": "A", "scheduled": "2027-01-07 08:00"},
        {"id": "B1", "airline": "B", "scheduled": "2027-01-07 08:00"},
        {"id": "A2", "airline": "A", "scheduled": "2027-01-07 08:00"},
        {"id": "B2", "airline": "B", "scheduled": "2027-01-07 08:00"},
        {"id": "A3", "airline": "A", "scheduled": "2027-01-07 08:00"},
        {"id": "B3", "airline": "B", "scheduled": "2027-01-07 08:00"},
        {"id": "A4", "airline": "A", "scheduled": "2027-01-07 08:00"}
      ],
      "revisions": [
        {"at": "2027-01-07 08:30", "per_hour": [6, 12],
         "updates": [{"id": "A2", "earliest": "2027-01-07 09:30"}],
         "takeoffs": ["B3"], "swaps": [["A3", "A4"]], "cancellations": ["B2"]},
        {"at": "2027-01-07 08:45"}
      ]
    }

`tmp/main examples/revised.json` prints this report.

    Arrivals on 2027-01-07
    Slot   Flight  Airline  Scheduled  Rationed  Delay
    08:00  A1      A        08:00      08:00         0  landed
    08:20  B1      B        08:00      08:20        20  landed
    08:40  A4      A        08:00      10:00        40  landed
    09:00  A3      A        08:00      09:20        60
    09:10  -       B                                    empty, as B2 is canceled
    09:30  A2      A        08:00      08:40        90
    09:40  B3      B        08:00      09:40       100  airborne

    Moves: none

    Changes at 08:30
    Flight  Airline  From   To
    A4      A        10:00  08:40
    A3      A        09:20  09:00
    A2      A        08:40  09:30

    Moves at 08:30
    Canceled  Flight  From   To     Why
    B2        A3      09:10  09:00  B can't use it

    Changes at 08:45: none

    Moves at 08:45: none

    Delay by airline, in minutes
    Airline  Landing  Canceled  Saved  Delay  Share
    A              4         0     50    190  61.3%
    B              2         1      0    120  38.7%

The arrivals and the shares are the final plan's. "Rationed" is still the day's first time, so "Saved"
may be negative. "Changes" is what to send to the airlines, and "Moves" is just the refill.

### Notice
A flight may have a `notice`, which is the minutes of warning that it needs to board and fly here. It's
a whole number from 0 to 1440, and 0 if it's left out. With `"notice": 40`, a revision at 08:30 can
move a flight up to 09:10, but no sooner. In rationing, swaps and refills, a slot that's too soon counts
as one that it can't reach.

- It goes for any flight on the ground, even a canceled one, and an update doesn't waive it.
- An airborne flight needs none, even if it takes off in that revision.
- The day's first planning ignores it. The library's swaps and refills count it from the last revision.
- A flight needs none to keep its time or go later. Its time is the one that it had before the whole
  revision or, for the library's swap or refill, before that call. So a revision's swaps and refill
  can give back what its rationing took.

### Turns in a revision
A turn waits for the flight that gave it. It can't be spent on a slot that this flight can't reach,
whether for its schedule, its earliest time or its notice. Meanwhile it keeps its place, and later
turns may pass it. Then it's spent as usual, on the airline's first waiting flight that can reach the
slot. So a flight doesn't lose its place because a slot opens up that's too soon for it.

A turn doesn't wait if its flight is canceled, in this revision or before, or if after this revision's
news it can't reach the time that it had. The airline's other flights can use such a turn at once.

## Limits
- A revision can't add a flight, or bring back a canceled one. Nor can any other call on a plan.
- An airborne flight that diverts can't be taken out.
- A flight that misses its slot counts as landed, so report it late by then.
- A higher rate can make a flight later if it isn't a multiple of the old one, since the slots then
  fall on other minutes. Nothing limits how far a lower rate or other news can put a flight back.
- A late flight that's canceled with the day is rationed as if on time. If no other flight can reach
  its slot, its airline loses that place.
- A revision's swaps follow its rationing. To swap a late flight back, send the swap first, and its
  update in a second revision, which may be at the same minute.
- The time to plan grows with the square of the number of flights. A week of 10,000 takes 0.2 s, and
  100,000 take about 20 s.
- Each revision takes about as long as planning the flights that are left, and the command replays
  them all on every run. Revising that week every hour takes 5 s.
- A plan keeps a rate for every hour up to its newest rates. That only matters if they're thousands of
  years on: in the year 9999, it takes up to 800 MB.

## What's proved, and what's only tested
These promises are proved of the library, for any input and any order of calls.

- **A plan can be flown.** Each flight that isn't canceled has one slot of its own, at a time that it
  can reach, and no hour has more landings than its rate.
- **No airline jumps the queue.** Rationing serves airborne flights first, and then goes by turns.
- **A refill never makes a flight later,** and offers each slot first to the airline that released it.
- **The past never changes,** and a revised plan moves no flight up with too little notice.
- **A plan is only refused for lack of capacity if there's no way to land its flights.**

These things are only tested.

- The whole command is only tested, from reading the request and its dates to the report and the exit
  codes. Its indexes and sums are checked at run time where the compiler couldn't prove them safe.
- The command works through `Plan.for_day` and `plan.revise`. Their plans are proved to keep the rules
  under "Every plan" below, but some of how they join the steps is only tested:
  - They make each valid swap, in order and before the cancellations, and a swap moves nobody else.
  - They refuse each bad swap, cancellation or piece of news, and give the true reason.
  - A whole day's swaps ignore notice, and a revision's only need it for a time that's sooner than
    the flight had before that revision.
  - A whole day, or a revision that has swaps, ends with the proved refill and returns its moves.
  - A revision that has swaps begins with the proved rationing.
  - A revision uses the rates that it's given. How they replace the old ones is proved.
- It's only tested that a refusal names the first in line of the flights left without a slot, and that
  turns don't change which slots have a landing.

The tests also compare the library with a plain model on generated days. Scripts check the rules on
what the built program prints for 10,000 flights, that no new call can hand out an unfinished plan, and
that this page's examples run as shown. Nothing is proved about time or memory.

### The proofs in detail
**Every plan** can be flown, keeps its past and gives notice, as above.
- No flight is lost, or waits past a slot that it could still reach and that was never handed out.
- No airborne flight is canceled, or waits behind one on the ground whose slot it could still reach.
- For a flight that's still to land, notice rules out just the slots that [Notice](#notice) says.

**Rationing** accepts every day on which there's any way to land all the flights, unless an id is
repeated. A refusal says which of the two went wrong.
- An airborne flight that can reach a slot gets it, in schedule order, with ties as listed.
- Each flight on the ground uses the first of its airline's unused turns that can be spent on its slot,
  which in the day's first rationing is any. It never gets a slot while another airline has an earlier
  such turn and a waiting flight that can reach it.
- An airline's flights on the ground are served in schedule order, with ties as listed, and one is
  only passed over for a slot that it can't reach. In the day's first rationing, if none on the
  ground is late, that holds across airlines too.

**`Plan.for_day`** cancels just the listed flights, and leaves no released slot empty that a later
flight could reach. A refusal for lack of capacity names a flight that isn't canceled.
- Its rationed times follow the rules above, with the canceled flights taken to be on time.
- An accepted day has the same plan, moves and shares, whatever the canceled flights' earliest times.

**`plan.swap` and `plan.cancel`** change no other flight, and only give true reasons for refusing.
- A swap goes through just when both flights are in the plan, they're one airline's, neither is
  airborne, landed or canceled, and each can reach the other's slot.
- Any of the plan's flights that isn't airborne or landed can be canceled.

**`plan.fill_gaps`** moves no airborne flight, and leaves no released slot empty that a later flight
could still reach.
- At every link of a chain, the slot goes to the next flight of the airline that canceled, of those
  that can reach it. Only if there's none does it go to the next of any airline's that can.
- The earliest gap is filled first, no flight moves twice in one refill, and each link of a chain
  fills the slot that the last one left.
- The reported moves are true and complete. Made in order, they turn the old plan into the new one.

**`plan.revise`** leaves the slots before its time as they were, and changes nothing if it's refused.
- If the plan's gaps are filled, a revision with no news, or only valid takeoffs, is accepted unless
  it's earlier than the last. It changes no flight's time, and has no changes or moves.
- If they're filled, one that only multiplies the coming hours' rates by whole numbers of 1 or more
  is likewise accepted, and makes no flight later.
- New rates, takeoffs and updates change just what [steps 2 and 3](#revising-a-plan) say. Every flight
  keeps its rationed time.
- Without swaps, the plan is a rationing in the plan's current order, in which
  [turns wait](#turns-in-a-revision), followed by the cancellations and a refill, whose moves are the
  ones returned.
- The changes are exactly the uncanceled flights whose times differ, in slot order.
- A refusal for lack of capacity names a flight that's still to come. Without swaps, nothing else is
  refused but an earlier time, bad news or a bad cancellation.

**The shares** list each airline in the plan once, in order of name.
- An airline's counts, its delay and what it saved are those of its own flights, and the airlines'
  delays add up to the plan's.
- Its percentage is its part of all the delay, to the nearest tenth, with a half rounded up. It's 0
  without any delay, and more delay never shows as less. If anyone is delayed, the percentages miss
  100 by at most 0.05 for each airline.

**Each of the eight calls ends,** and all but `shares_by_airline` never panic. That one checks its sums
and one index at run time, and it would take over a billion flights to overflow a sum.
