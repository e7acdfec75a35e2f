# Reviews

## 2027-01-08, after the ticket on notice
**No bug found.** Three things follow the rules, but could hurt a user. They're listed below.

### What I tried
- 40,000 drawn requests, with up to 16 flights and 12 revisions each, against a model written for
  this review. They had ties, closed hours, rates above 60, midnight, notices up to 1440 and every
  kind of news. Each report and each refusal matched.
- Bad dates, the years 0 and 9999, the edges of `notice` and of the rates, control characters and
  wide text in ids, a request that's cut short or given twice, and the report piped back in.
- The library, from a small caller: canceling before, in and after a revision, repeating a call, and
  carrying on after a refusal.
- Size. A week of 10,000 flights took under 0.5 s, even with all of them tied, half of them canceled
  or an airline for each. It took 5 s with a revision every hour, and 44 s with one every 5 minutes.
  100,000 flights with one revision took 12 s.

### For the owner to decide
In each case the capacity is 3 an hour from 08:00, every flight is on the ground and due at 08:00,
and its airline is its letter.

1. **Notice can put a flight back by hours, even when the fog lifts.** The flights are B1, B2, A1,
   C1 to C9, and A2. A1's notice is 30, and it has 08:40.
   - If the rate becomes 6 at 08:00, A1 goes from 08:40 to **10:00**, and A2 from 12:00 to 08:20.
   - If instead a revision at 08:15 just makes B2's earliest time 09:00, A1 goes to **12:00**.

   Without its notice, A1 gets 08:20 in both. With it, that slot is too soon, so A's turn goes to
   A2, and A1 waits for A2's turn. On 40 drawn days of 450 flights, with 20 airlines and notices of
   45 to 180, doubling the rate at noon put back 555 flights. Of those, 105 lost an hour or more,
   and the worst lost 182 minutes. Without notices, it put back none.

   The ticket and the rule for turns lead to this, and the airline keeps its places. But a planner
   who reads "a flight isn't put back just because its time is near" in README.md won't expect it.
   Should a flight keep its turn when only its notice rules out the earlier slot?

2. **A flight can be given a new time within its notice, but can't be swapped to it.** This is the
   open question in NOTES.md. The flights are B1, A1 and A2, and A1's notice is 60. If a revision at
   08:05 makes A1's earliest time 08:21, it goes from 08:20 to 08:40, with 35 minutes' warning, and
   A2 takes 08:20. The ticket's first point rules that out. If that revision swaps A1 and A2 instead,
   which would give the same plan, the whole request is refused: `flight A1 can't reach the slot of
   flight A2`. Should the two agree?

3. **A flight that never left counts as landed once its slot has passed.** The flights are B1, A1
   and A2, so A1 has 08:20. A revision at 08:21 that reports A1's earliest time as 09:20 is refused:
   `flight A1 has already landed`. Without that update, the report shows it as landed, and it has no
   slot to come. README.md says so, but a flight that misses its slot can't get another. Should it?
