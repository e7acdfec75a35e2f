# Reviews

## 2027-01-08, after the ticket on notice
**No bug found.** Three things follow the rules, but could hurt a user. They're listed below.

### What I tried
- 40,000 drawn requests, with up to 16 flights and 12 revisions each, against a model written for
  this review. They had ties, closed hours, rates above 60, midnight, notices up to 1440 and every
  kind of news. Each report and each refusal matched.
- Bad dates, the years 0 and 9999, the edges of `notice` and of the rates, control characters and
  wide text in ids, a request that's cut short or given twice, and the report piped back in.
- The library, from a small caller: canceling before, in and after a revision, repeating a call, and
  carrying on after a refusal.
- Size. A week of 10,000 flights took under 0.5 s, even with all of them tied, half of them canceled
  or an airline for each. It took 5 s with a revision every hour, and 44 s with one every 5 minutes.
  100,000 flights with one revision took 12 s.

### For the owner to decide
In each case the capacity is 3 an hour from 08:00, every flight is on the ground and due at 08:00,
and its airline is its letter.

1. **Notice can put a flight back by hours, even when the fog lifts.** The flights are B1, B2, A1,
   C1 to C9, and A2. A1's notice is 30, and it has 08:40.
   - If the rate becomes 6 at 08:00, A1 goes from 08:40 to **10:00**, and A2 from 12:00 to 08:20.
   - If instead a revision at 08:15 just makes B2's earliest time 09:00, A1 goes to **12:00**.

   Without its notice, A1 gets 08:20 in both. With it, that slot is too soon, so A's turn goes to
   A2, and A1 waits for A2's turn. On 40 drawn days of 450 flights, with 20 airlines and notices of
   45 to 180, doubling the rate at noon put back 555 flights. Of those, 105 lost an hour or more,
   and the worst lost 182 minutes. Without notices, it put back none.

   The ticket and the rule for turns lead to this, and the airline keeps its places. But a planner
   who reads "a flight isn't put back just because its time is near" in README.md won't expect it.
   Should a flight keep its turn when only its notice rules out the earlier slot?

2. **A flight can be given a new time within its notice, but can't be swapped to it.** This is the
   open question in NOTES.md. The flights are B1, A1 and A2, and A1's notice is 60. If a revision at
   08:05 makes A1's earliest time 08:21, it goes from 08:20 to 08:40, with 35 minutes' warning, and
   A2 takes 08:20. The ticket's first point rules that out. If that revision swaps A1 and A2 instead,
   which would give the same plan, the whole request is refused: `flight A1 can't reach the slot of
   flight A2`. Should the two agree?

3. **A flight that never left counts as landed once its slot has passed.** The flights are B1, A1
   and A2, so A1 has 08:20. A revision at 08:21 that reports A1's earliest time as 09:20 is refused:
   `flight A1 has already landed`. Without that update, the report shows it as landed, and it has no
   slot to come. README.md says so, but a flight that misses its slot can't get another. Should it?

## 2027-01-08, a second look
**One bug found,** and four more cases for the owner to decide. In each example the capacity is 3 an
hour from 08:00, and a flight's airline is its letter. Unless it says otherwise, a flight is on the
ground and on time, and has no notice.

### Bug: a revision can take away the place that an airline won by canceling
**Input.** The flights are A1, due at 08:10, and then A2 and B1 to B9, all due at 08:20. A1 is
canceled with the day, so A2 moves up to 08:20, and is first to land. Then the fog lifts:

    "cancellations": ["A1"], "revisions": [{"at": "2027-01-07 08:00", "per_hour": [6]}]

**The right answer.** A2 stays at 08:20, and B1 to B9 land from 08:30 to 09:50. A2 is ahead of them
all, both in the schedule and in the plan, and that slot still exists. README.md and the ticket on
revisions say that "airlines keep the places that they won", and SPEC.md that canceling is rewarded.
The program gives that answer if A1 flies, was never listed, or is canceled in the revision itself.

**What it did.** A2 goes from 08:20 to **09:50**, behind all nine, and B1 gets 08:20. The 08:10 slot
is "empty, as A1 is canceled", and A has saved -70. So A2 lands 90 minutes later than if A had
canceled nothing. The same happens if an earlier revision cancels A1, and with the library's
`cancel`, `fill_gaps` and `revise`.

**It needs no change of rate.** List C1 first, make C1 and A1 due at 08:00, and let the revision only
make C1's earliest time 13:00. No other flight should move, and none does if A1 was never listed.
But A2 goes from 08:20 to **11:20**, on news of another airline's flight.

**How often.** I drew 40 days of 450 flights in two-hourly waves, with 20 airlines, 5% canceled and
no notices, and raised the rate from 20 to 40 at noon. That put back 72 flights, on 29 of the days,
by up to 85 minutes. With arrivals spread evenly, it put back 34, by up to 24 minutes. Without the
cancellations, it put back none.

The ticket's steps, read to the letter, give these answers, as it has canceled flights take part in
a revision. I count it as a bug because it breaks the promise that the same step makes.

### What I tried
- About 11,000 small drawn days, each compared with itself after one change: another cancellation,
  a late flight, the same rate, twice the rate, or a revision given twice. That found the bug and
  case 1 below. Repeating a revision, or restating a rate or a flight's time, changed no time, and
  a revision that only cancels put nobody back.
- The build from before the ticket on notice. Requests without a notice got the same reports, at
  about the same speed.
- Requests read through links, a named pipe, a slow pipe and odd file names. A folder, an empty
  file, closed input and output, and a full disk. Each gave the right report or exit code.
- Nulls, wrong types, escaped and repeated names, swaps of one or three, near misses for times, deep
  nesting, a byte-order mark, UTF-16 and Latin-1. None was misread.

### For the owner to decide
1. **Canceling a late flight with the day can cost its airline hours.** The flights are A1, due at
   08:00 with an earliest time of 13:00, and then B1 to B9 and A2, due at 08:20. A2 uses A1's turn,
   and lands at 08:20. It still does if a revision at 08:00 cancels A1. But if A1 is canceled with
   the day, it's rationed as if on time, 08:00 stays empty, and A2 lands at **11:20**. That follows
   NOTES.md, but the airline does better to hold back its cancellation. Should it keep the turn?

2. **An airline can't report a late flight and swap it back in one revision.** The flights are A1,
   B1 and A2, all due at 08:00. A revision at 08:00 may make A1's earliest time 08:40, or swap A1
   and A2, and either gives A2 08:00 and A1 08:40. With both, the whole request is refused: `flight
   A1 can't reach the slot of flight A2`. Swaps follow the rationing, which has already traded them.
   Should that be accepted?

3. **A flight can't be diverted.** A1 is airborne and has 08:00. A revision at 08:00 with
   `"per_hour": [0]` is refused, as the capacity runs out before A1 can land. Canceling A1 is refused
   too, as it's airborne. So a flight that goes to another airport keeps its slot, and counts as
   landed. Should there be a way to take it out?

4. **A revision for each takeoff takes minutes over a week.** For 10,000 flights the command took
   201 s, though no time changed, and it replays every revision on each run. A day of 1,400 flights
   took 0.9 s. README.md gives the cost of a revision. Will planners keep a whole week in a request?
