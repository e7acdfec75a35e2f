# Landing Slots in Fog

When fog cuts an airport's arrival rate, this library shares out the landing slots that are left.

1. **Ration.** Each flight on the ground gives its airline a turn, in original schedule order. A slot
   goes to an airborne flight that can reach it, or else by the first unused turn whose airline has
   a flight that can. So if a flight is late, its airline's next flight can have its place.
2. **Swap.** An airline may trade slots between its own flights.
3. **Cancel and refill.** A canceled flight's slot goes to its airline's next flight that can reach
   it, or failing that to anybody's. The slot that this leaves behind belongs to the airline that
   canceled, and so on down the chain. That's its reward for giving up the slot.

A flight that's canceled with the day is rationed and swapped by its scheduled time alone, so its
airline loses nothing by having reported it late.

## The command

    stet build
    tmp/main examples/fog.json

prints

    Arrivals on 2027-01-07
    Slot   Flight  Airline  Scheduled  Rationed  Delay
    08:00  AA1     AA       08:00      08:00         0
    08:10  DL2     DL       08:10      08:30         0
    08:20  BA1     BA       08:20      08:20         0  airborne
    08:30  UA2     UA       08:30      09:00         0
    08:40  DL1     DL       08:10      08:40        30
    08:50  DL3     DL       08:25      08:50        25
    09:00  AA3     AA       08:40      09:10        20
    09:05  AA2     AA       08:35      09:05        30
    09:10  -       UA                                   empty, as UA1 is canceled

    Moves
    Canceled  Flight  From   To     Why
    UA1       DL2     08:30  08:10  UA can't use it
              UA2     09:00  08:30  UA has first claim
              AA3     09:05  09:00  UA can't use it
              AA2     09:10  09:05  UA can't use it

    Delay by airline, in minutes
    Airline  Landing  Canceled  Saved  Delay  Share
    AA             3         0     10     50  47.6%
    BA             1         0      0      0   0.0%
    DL             3         0     20     55  52.4%
    UA             1         1     30      0   0.0%

"Rationed" is a flight's time before any swap or refill, and "Saved" is the delay that an airline's
flights have shed since then. A time on the next day is written as `00:20+1`. If the airport closes,
a flight may only get a slot through a cancellation. Its earlier time is then `none`, and it adds
nothing to "Saved".

The request is JSON, in a file or on standard input. [examples/fog.json](examples/fog.json) has
every field. Times are written as `2027-01-07 08:30`, all on one clock.

| Field | What it holds |
|-|-|
| `capacity.start` | When the first hour begins. Nothing lands before that. |
| `capacity.per_hour` | The landings in each hour from then, evenly spaced. The last rate goes on. |
| `flights` | Each has an `id`, an `airline` and a `scheduled` time. It may have an `earliest` time, which is otherwise the scheduled one, and `"airborne": true`. |
| `swaps` | Optional pairs of ids, which are swapped in order after rationing. |
| `cancellations` | Optional ids, which are canceled together after the swaps. |

It exits with 1 if the request is malformed or refused, 2 if it can't be read, and 3 if the output
was lost. A week of 10,000 flights takes 0.2 s. The time grows with the square of the number of
flights, to about 20 s for 100,000.

## The library
It's in src/landing/, and does no input or output. [examples/demo.stet](examples/demo.stet) is a
short program that uses it. Another project adds it with `stet add PATH/src/landing fog/landing`, and
then writes `import fog/landing { Capacity, Flight, Plan }`.

| Call | What it does |
|-|-|
| `Plan.for_day(capacity, flights, swaps, cancellations)` | Takes all three steps, and returns the plan and the moves. |
| `Plan.ration(capacity, flights)` | Makes a plan with a slot for every flight, for the steps below. |
| `plan.swap(id, other_id)` | Swaps two of an airline's flights. |
| `plan.cancel(id)` | Releases a flight's slot. |
| `plan.fill_gaps()` | Refills the released slots, and returns the moves. |
| `plan.arrival(id)` | Returns a flight's time. `plan.slots` and `plan.bookings` list them all. |
| `landing.shares_by_airline(plan)` | Returns each airline's share of the delay. |

You can go on swapping, canceling and refilling as news comes in, but that never rations again. A
call that's refused fails with a `Refusal`, and changes nothing.

## What's proved, and what's tested
All of this is proved of the library, for any input and any order of calls.

**Every plan**
- No two flights get the same slot, and none of the capacity's hours has more landings than its rate.
- No flight lands at a time that it can't reach.
- No flight is lost or has two slots, and each one that isn't canceled has a slot. That last is a
  claim of the `Plan` type, so it covers any call that's added later.
- No flight waits past a slot that it could reach and that was never handed out.
- No airborne flight is canceled, or waits behind a flight on the ground whose slot it could reach.

**Rationing**
- It accepts every day on which there's any way to land all the flights, unless an id is repeated.
  A refusal says which of the two went wrong.
- An airborne flight that can reach a slot gets it, in schedule order, with ties as listed.
- Each flight on the ground uses its airline's first unused turn. It never gets a slot while another
  airline has an earlier unused turn and a waiting flight that can reach it.
- An airline's flights on the ground are served in schedule order, with ties as listed, and one is
  only passed over for a slot that it can't reach. If none on the ground is late, that holds across
  airlines too.

**A whole day**
- It's only refused for lack of capacity if there's no way to land the flights that aren't canceled,
  and the refusal names one of those.
- Its rationed times follow the rules above, with the canceled flights taken to be on time.
- If it's accepted, it gets the same plan and moves, and so the same shares, whatever the canceled
  flights' earliest times are.

**Swapping and canceling**
- A swap goes through just when both flights are in the plan, they're one airline's, neither is
  airborne or canceled, and each can reach the other's slot. It moves nobody else.
- Any of the plan's flights on the ground can be canceled, and that changes no other flight.
- The reason that's given for refusing either is true, and is about a flight that was asked for.

**Filling gaps**
- It never makes a flight later or moves an airborne one, and leaves no released slot empty that a
  later flight could reach.
- At every link of a chain, the slot goes to the next flight of the airline that canceled, of those
  that can reach it. Only if there's none does it go to the next of any airline's that can.
- The reported moves are true and complete. Each names the slot that its flight had, and the canceled
  flight that held the gap. Made in order, they turn the old plan into the new one.
- The earliest gap is filled first, no flight moves twice in one refill, and each link of a chain
  fills the slot that the last one left.

**Shares**
- Each airline in the plan has one share, in order of name. Its counts, its delay and what it saved
  are those of its own flights, and the airlines' delays add up to the plan's.
- Its percentage is its part of all the delay, to the nearest tenth, with a half rounded up. So it's
  from 0 to 100, it's 0 without any delay, and more delay never shows as less. If anyone is delayed,
  the percentages miss 100 by at most 0.05 for each airline.

**Where the proofs stop**
- Each of the seven calls above ends, and all but `shares_by_airline` never panic. That one checks its
  sums and one index at run time, and it would take over a billion flights to overflow a sum. Nothing
  is proved about time or memory.
- That the flights left without a slot wait in schedule order, and that a refusal names the first of
  them, is only tested.
- That turns don't change which slots have a landing is only tested.
- Each step of `Plan.for_day` is proved, but that it makes every valid swap, in order and before the
  cancellations, and returns the refill's moves, is only tested.
- The command is only tested: reading the request and its dates, the printed report and the exit
  codes. Its indexes and sums are checked at run time where the compiler couldn't prove them safe.

The tests also compare the library with a plain model on generated days, and a script checks the
rules on what the built program prints for 10,000 flights. Another adds a call that would hand out an
unfinished plan, and checks that it's refused.
