# Landing Slots in Fog

When fog cuts an airport's arrival rate, this library shares out the landing slots that are left.

1. **Ration.** Each flight on the ground gives its airline a turn, in original schedule order. A slot
   goes to an airborne flight that can reach it, or else by the first unused turn whose airline has
   a flight that can. So if a flight is late, its airline's next flight can have its place.
2. **Swap.** An airline may trade slots between its own flights.
3. **Cancel and refill.** A canceled flight's slot goes to its airline's next flight that can reach
   it, or failing that to anybody's. The slot that this leaves behind belongs to the airline that
   canceled, and so on down the chain. That's its reward for giving up the slot.
4. **Revise.** As the day goes on, the slots that haven't passed can be rationed again, with new
   rates and news of the flights.

A flight that's canceled with the day is rationed and swapped by its scheduled time alone, so it
makes no difference whether its airline reported it late.

## The command

    stet build
    tmp/main examples/fog.json

prints

    Arrivals on 2027-01-07
    Slot   Flight  Airline  Scheduled  Rationed  Delay
    08:00  AA1     AA       08:00      08:00         0
    08:10  DL2     DL       08:10      08:30         0
    08:20  BA1     BA       08:20      08:20         0  airborne
    08:30  UA2     UA       08:30      09:00         0
    08:40  DL1     DL       08:10      08:40        30
    08:50  DL3     DL       08:25      08:50        25
    09:00  AA3     AA       08:40      09:10        20
    09:05  AA2     AA       08:35      09:05        30
    09:10  -       UA                                   empty, as UA1 is canceled

    Moves
    Canceled  Flight  From   To     Why
    UA1       DL2     08:30  08:10  UA can't use it
              UA2     09:00  08:30  UA has first claim
              AA3     09:05  09:00  UA can't use it
              AA2     09:10  09:05  UA can't use it

    Delay by airline, in minutes
    Airline  Landing  Canceled  Saved  Delay  Share
    AA             3         0     10     50  47.6%
    BA             1         0      0      0   0.0%
    DL             3         0     20     55  52.4%
    UA             1         1     30      0   0.0%

"Rationed" is a flight's time before any swap or refill, and "Saved" is the delay that an airline's
flights have shed since then. A time on the next day is written as `00:20+1`. If the airport closes,
a flight may only get a slot through a cancellation. Its earlier time is then `none`, and it adds
nothing to "Saved".

The request is JSON, in a file or on standard input. [examples/fog.json](examples/fog.json) has
every field but `notice` and `revisions`. Times are written as `2027-01-07 08:30`, all on one clock.

| Field | What it holds |
|-|-|
| `capacity.start` | When the first hour begins. Nothing lands before that. |
| `capacity.per_hour` | The landings in each hour from then, evenly spaced. The last rate goes on. |
| `flights` | Each has an `id`, an `airline` and a `scheduled` time. It may have an `earliest` time, which is otherwise the scheduled one, `"airborne": true`, and a [`notice`](#notice) in minutes. |
| `swaps` | Optional pairs of ids, which are swapped in order after rationing. |
| `cancellations` | Optional ids, which are canceled together after the swaps. |
| `revisions` | Optional revisions, which are applied in order after the day is planned. |

It exits with 1 if the request is malformed or refused, 2 if it can't be read, and 3 if the output
was lost. A week of 10,000 flights takes 0.2 s. The time grows with the square of the number of
flights, to about 20 s for 100,000.

## Revising a plan
[examples/revised.json](examples/revised.json) has seven flights that are due at 08:00, three slots
an hour, and these revisions. Only `at` is required.

    "revisions": [
      {"at": "2027-01-07 08:30", "per_hour": [6, 12],
       "updates": [{"id": "A2", "earliest": "2027-01-07 09:30"}],
       "takeoffs": ["B3"], "swaps": [["A3", "A4"]], "cancellations": ["B2"]},
      {"at": "2027-01-07 08:45"}
    ]

1. **The past is closed.** The slots before `at` stay as they are for good, even empty ones. A flight
   in one has landed, unless it's canceled.
2. **New rates** replace all those from the first of the capacity's hours that starts at or after `at`.
3. **News.** A takeoff makes a flight airborne, with the time of its slot as its earliest. Then an
   update sets a flight's earliest time, unless it's canceled, in this revision or before.
4. **The slots from `at` on are rationed again,** with the plan's current order in place of the
   schedule's, so airlines keep the places that they won. Canceled flights take part too. Here
   [a turn waits](#turns-in-a-revision) for the flight that gave it.
5. **Swap, cancel and refill.** If that leaves a flight without a slot, the revision is refused.

The command prints

    Arrivals on 2027-01-07
    Slot   Flight  Airline  Scheduled  Rationed  Delay
    08:00  A1      A        08:00      08:00         0  landed
    08:20  B1      B        08:00      08:20        20  landed
    08:40  A4      A        08:00      10:00        40  landed
    09:00  A3      A        08:00      09:20        60
    09:10  -       B                                    empty, as B2 is canceled
    09:30  A2      A        08:00      08:40        90
    09:40  B3      B        08:00      09:40       100  airborne

    Moves: none

    Changes at 08:30
    Flight  Airline  From   To
    A4      A        10:00  08:40
    A3      A        09:20  09:00
    A2      A        08:40  09:30

    Moves at 08:30
    Canceled  Flight  From   To     Why
    B2        A3      09:10  09:00  B can't use it

    Changes at 08:45: none

    Moves at 08:45: none

    Delay by airline, in minutes
    Airline  Landing  Canceled  Saved  Delay  Share
    A              4         0     50    190  61.3%
    B              2         1      0    120  38.7%

The arrivals and the shares are the final plan's. "Rationed" is still the day's first time, so "Saved"
may be negative. "Changes" is what to send to the airlines, and "Moves" is just the refill.

A revision is also refused if it's earlier than the previous one, names an unknown or landed flight,
updates a flight twice, or has a canceled flight take off. The command then refuses the whole request,
as in `revision 1: flight B1 has already landed`.

Each revision takes about as long as planning the flights that are left, so revising a week of 10,000
flights every hour takes 5 s. A plan keeps a rate for every hour up to its newest rates. That only
matters if they're thousands of years on: in the year 9999, it takes up to 800 MB.

### Turns in a revision
A turn waits for the flight that gave it. It can't be spent on a slot that this flight can't reach,
whether for its schedule, its earliest time or its notice. Meanwhile it keeps its place, and later
turns may pass it. Then it's spent as usual, on the airline's first waiting flight that can reach the
slot. So a flight doesn't lose its place because a slot opens up that's too soon for it.

Two kinds of turn don't wait, so the airline's other flights can use them at once:
- that of a flight which is canceled, in this revision or before
- that of a flight which, after this revision's news, can't reach the time that it had

## Notice
A flight may have a `notice`: the minutes of warning that it needs, to board and fly here. It's a
whole number from 0 to 1440, and 0 if it's left out.

    {"id": "A3", "airline": "A", "scheduled": "2027-01-07 08:00", "notice": 40}

A revision at 08:30 can move that flight up to 09:10, but no sooner. In rationing, swaps and refills,
a slot that's too soon counts as one that it can't reach.

- It goes for any flight on the ground, even a canceled one, and an update doesn't waive it.
- An airborne flight needs none, even if it takes off in that revision.
- The day's first planning ignores it. The library's swaps and refills count it from the last revision.
- A flight needs none to keep its time or go later. If that one already has 08:40, rationing, swaps
  and refills can leave it there, or give it any later slot. Its time is the one that it had before
  the whole revision or, for the library's swap or refill, before that call.

## Limits
- A flight that misses its slot counts as landed, so report it late by then.
- An airborne flight that diverts can't be taken out.
- A late flight that's canceled with the day is rationed as if on time. If no other flight can reach
  its slot, its airline loses that place.
- A revision's swaps follow its rationing. To swap a late flight back, send the swap first, and its
  update in a second revision, which may be at the same minute.

## The library
It's in src/landing/, and does no input or output. [examples/demo.stet](examples/demo.stet) is a
short program that uses it. Another project adds it with `stet add PATH/src/landing fog/landing`, and
then writes `import fog/landing { Capacity, Flight, Plan }`.

| Call | What it does |
|-|-|
| `Plan.for_day(capacity, flights, swaps, cancellations)` | Takes the first three steps, and returns the plan and the moves. |
| `Plan.ration(capacity, flights)` | Makes a plan with a slot for every flight, for the steps below. |
| `plan.swap(id, other_id)` | Swaps two of an airline's flights. |
| `plan.cancel(id)` | Releases a flight's slot. |
| `plan.fill_gaps()` | Refills the released slots, and returns the moves. |
| `plan.revise(revision)` | Applies a `Revision`, and returns its changes and moves. `plan.now` is then its time, and the slots before that have passed. |
| `plan.arrival(id)` | Returns a flight's time. `plan.slots` and `plan.bookings` list them all. |
| `landing.shares_by_airline(plan)` | Returns each airline's share of the delay. |

You can go on swapping, canceling and refilling as news comes in, but only `revise` rations again. A
call that's refused fails with a `Refusal`, and changes nothing. A `Flight`'s `notice` may be left
out, and only counts once `plan.is_revised`.

## What's proved, and what's tested
These rules are proved of the library, for any input and any order of calls, with the gaps that are
listed at the end. In a revised plan, a flight can't reach a slot that gives it too little
[notice](#notice), but it needs none to keep its time or go later.

**Every plan**
- No two flights get the same slot, and none of the capacity's hours has more landings than its rate.
- No flight lands at a time that it can't reach.
- No flight is lost or has two slots, and each one that isn't canceled has a slot.
- No flight waits past a slot that it could still reach and that was never handed out.
- No airborne flight is canceled, or waits behind a flight on the ground whose slot it could still
  reach.
- The past never changes. Once a plan is revised at some time, no call adds or removes a slot before
  that time, or changes who has one.
- Once a plan is revised, a flight on the ground is only moved up to a time that's at least its
  notice after the last revision.
- Notice only rules out the slots that are less than that long after the last revision. It rules out
  none for an airborne flight, or in a plan that has never been revised.

**Rationing**
- It accepts every day on which there's any way to land all the flights, unless an id is repeated.
  A refusal says which of the two went wrong.
- An airborne flight that can reach a slot gets it, in schedule order, with ties as listed.
- Each flight on the ground uses the first of its airline's unused turns that can be spent on its slot.
  It never gets a slot while another airline has an earlier such turn and a waiting flight that can
  reach it. In the day's first rationing, a turn can be spent on any slot.
- An airline's flights on the ground are served in schedule order, with ties as listed, and one is
  only passed over for a slot that it can't reach. In the day's first rationing, if none on the
  ground is late, that holds across airlines too.

**A whole day** (`Plan.for_day`)
- It's only refused for lack of capacity if there's no way to land the flights that aren't canceled,
  and the refusal names one of those.
- Just the listed flights are canceled, and no released slot is left empty that a later flight could
  reach.
- Its rationed times follow the rules above, with the canceled flights taken to be on time.
- If it's accepted, it gets the same plan and moves, and so the same shares, whatever the canceled
  flights' earliest times are.

**Swapping and canceling** (`plan.swap` and `plan.cancel`)
- A swap goes through just when both flights are in the plan, they're one airline's, neither is
  airborne, landed or canceled, and each can reach the other's slot. It moves nobody else.
- Any of the plan's flights that isn't airborne or landed can be canceled, and that changes no other
  flight.
- The reason that's given for refusing either is true, and is about a flight that was asked for.

**Filling gaps** (`plan.fill_gaps`)
- It never makes a flight later or moves an airborne one, and leaves no released slot empty that a
  later flight could still reach.
- At every link of a chain, the slot goes to the next flight of the airline that canceled, of those
  that can reach it. Only if there's none does it go to the next of any airline's that can.
- The reported moves are true and complete. Each names the slot that its flight had, and the canceled
  flight that held the gap. Made in order, they turn the old plan into the new one.
- The earliest gap is filled first, no flight moves twice in one refill, and each link of a chain
  fills the slot that the last one left.

**Revising** (`plan.revise`)
- It leaves the slots before its time as they were, and a refused revision changes nothing.
- If the plan's gaps are filled, a revision with no news, or only valid takeoffs, is accepted unless
  it's earlier than the last. It changes no flight's time, and has no changes or moves.
- If they're filled, one that only multiplies the coming hours' rates by whole numbers of 1 or more
  is likewise accepted, and makes no flight later.
- The hours that have begun keep their rates, and the new rates follow. Every flight keeps its
  rationed time.
- Takeoffs and updates change just what step 3 of [Revising a plan](#revising-a-plan) says.
  A takeoff changes nothing for a flight that's already airborne.
- Without swaps, the plan is a rationing by the rules above in the plan's current order, followed by
  the cancellations and a refill, whose moves are the ones returned.
- In that rationing, a turn can be spent on just the slots that its own flight can reach. If that
  flight is canceled, or after the news can't reach the time that it had, it can be spent on any.
- The changes are exactly the uncanceled flights whose times differ, in slot order.
- It's only refused for lack of capacity if there's no way to land the flights that are still to
  come, and the refusal names one of those. Without swaps, nothing else is refused but an earlier
  time, bad news or a bad cancellation.

**Shares**
- Each airline in the plan has one share, in order of name. Its counts, its delay and what it saved
  are those of its own flights, and the airlines' delays add up to the plan's.
- Its percentage is its part of all the delay, to the nearest tenth, with a half rounded up. So it's
  from 0 to 100, it's 0 without any delay, and more delay never shows as less. If anyone is delayed,
  the percentages miss 100 by at most 0.05 for each airline.

**Where the proofs stop**
- The command makes all its swaps and cancellations through `Plan.for_day` and `plan.revise`. Their
  plans are proved to keep the rules under "Every plan", but these things are only tested:
  - They make each valid swap, in order and before the cancellations, and a swap moves nobody else.
  - They refuse each bad swap, cancellation or piece of news, and give the true reason.
  - A whole day's swaps ignore notice, and a revision's only need it for a time that's sooner than
    the flight had before that revision.
  - A whole day, or a revision that has swaps, ends with the refill above and returns its moves.
  - A revision that has swaps begins with the rationing above.
  - A revision uses the rates that it's given. How they replace the old ones is proved.
- Nothing limits how far a revision with other news puts a flight back. Even a higher rate can make
  a flight later if it isn't a multiple of the old one, since the slots then fall on other minutes.
- Each of the eight calls above ends, and all but `shares_by_airline` never panic. That one checks its
  sums and one index at run time, and it would take over a billion flights to overflow a sum. Nothing
  is proved about time or memory.
- That a refusal names the first in line of the flights left without a slot is only tested.
- That turns don't change which slots have a landing is only tested.
- The command is only tested: reading the request and its dates, the printed report and the exit
  codes. Its indexes and sums are checked at run time where the compiler couldn't prove them safe.

The tests also compare the library with a plain model on generated days, and a script checks the
rules on what the built program prints for 10,000 flights. Another adds a call that would hand out an
unfinished plan, and checks that it's refused.
