# Landing Slots in Fog

When fog cuts an airport's arrival rate, this library shares out the landing slots that are left.

1. **Ration.** Airborne flights go first, and then the rest in original schedule order. Each gets
   the first free slot that it can reach.
2. **Swap.** An airline may trade slots between its own flights.
3. **Cancel and refill.** A canceled flight's slot goes to its airline's next flight that can reach
   it, or failing that to anybody's. The slot that this leaves behind belongs to the airline that
   canceled, and so on down the chain. That's its reward for giving up the slot.

## The command

    stet build
    tmp/main examples/fog.json

prints

    Arrivals on 2027-01-07
    Slot   Flight  Airline  Scheduled  Rationed  Delay
    08:00  AA1     AA       08:00      08:00         0
    08:10  DL2     DL       08:10      08:30         0
    08:20  BA1     BA       08:20      08:20         0  airborne
    08:30  UA2     UA       08:30      09:00         0
    08:40  DL1     DL       08:10      08:40        30
    08:50  DL3     DL       08:25      08:50        25
    09:00  AA3     AA       08:40      09:10        20
    09:05  AA2     AA       08:35      09:05        30
    09:10  -       UA                                   empty, as UA1 is canceled

    Moves
    Canceled  Flight  From   To     Why
    UA1       DL2     08:30  08:10  UA can't use it
              UA2     09:00  08:30  UA has first claim
              AA3     09:05  09:00  UA can't use it
              AA2     09:10  09:05  UA can't use it

    Delay by airline, in minutes
    Airline  Landing  Canceled  Saved  Delay  Share
    AA             3         0     10     50  47.6%
    BA             1         0      0      0   0.0%
    DL             3         0     20     55  52.4%
    UA             1         1     30      0   0.0%

"Rationed" is a flight's time before any swap or refill, and "Saved" is the delay that an airline's
flights have shed since then. A time on the next day is written as `00:20+1`.

The request is JSON, in a file or on standard input. [examples/fog.json](examples/fog.json) has
every field. Times are written as `2027-01-07 08:30`, all on one clock.

| Field | What it holds |
|-|-|
| `capacity.start` | When the first hour begins. Nothing lands before that. |
| `capacity.per_hour` | The landings in each hour from then, evenly spaced. The last rate goes on. |
| `flights` | Each has an `id`, an `airline` and a `scheduled` time. It may have an `earliest` time, which is otherwise the scheduled one, and `"airborne": true`. |
| `swaps` | Optional pairs of ids, which are swapped in order after rationing. |
| `cancellations` | Optional ids, which are canceled together after the swaps. |

It exits with 1 if the request is malformed or refused, 2 if it can't be read, and 3 if the output
was lost. A week of 10,000 flights takes 0.2 s. The time grows with the square of the number of
flights, to about 25 s for 100,000.

## The library
It's in src/landing/, and does no input or output. [examples/demo.stet](examples/demo.stet) is a
short program that uses it.

| Call | What it does |
|-|-|
| `Plan.ration(capacity, flights)` | Makes a plan. |
| `plan.swap(id, other_id)` | Swaps two of an airline's flights. |
| `plan.cancel(id)` | Releases a flight's slot. |
| `plan.fill_gaps()` | Refills the released slots, and returns the moves. |
| `plan.arrival(id)` | Returns a flight's time. `plan.slots` and `plan.bookings` list them all. |
| `shares.by_airline(plan)` | Returns each airline's share of the delay. |

You can go on swapping, canceling and refilling as news comes in. A call that's refused fails with
a `Refusal`, and changes nothing.

## What's proved, and what's tested
Proved of the library, for any input and any order of calls:
- No two flights get the same slot, and none of the capacity's hours has more landings than its rate.
- No flight is given a time that it can't reach.
- No flight is lost, or has two slots.
- Rationing serves airborne flights first, and each group in schedule order. It only passes a flight
  over for a slot that it can't reach, and leaves no slot unused that a waiting flight could reach.
- A swap of two flights goes through just when they're one airline's, neither is airborne or
  canceled, and each can reach the other's slot. It moves nobody else.
- Filling gaps never makes a flight later, and leaves no released slot empty that a later flight
  could reach.
- A released slot only goes to another airline if its own has no later flight that can reach it.
  The same holds for the slot of each move that's reported.

Only tested, against a plain model or on examples:
- That rationing only refuses for a repeated id or for lack of capacity, and how it breaks ties.
- Which flight moves when several could, and that the reported moves are complete and name the
  right cancellation.
- The shares of the delay.
- The command: reading the request, its dates, and the printed report.

Indexes and sums that the compiler couldn't prove safe are checked at run time.
