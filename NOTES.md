# Notes

## Open questions about the spec
None.

## Rules that must always hold
1. No two flights get the same slot, and no hour has more landings than its capacity.
2. No flight is given a time that it can't reach.
3. No flight is lost from the plan, or lands twice. In any plan that a caller can hold, each flight that isn't canceled has a slot.
4. A place in the schedule belongs to the airline. In rationing, an airborne flight that can reach a slot takes it. No flight on the ground is given a slot while another airline has an earlier unused turn that can be spent on it, and a waiting flight that can reach it. A slot is only skipped if no waiting flight can reach it. A revision rations the slots from its time on in the same way, with the plan's current order in place of the schedule's. There, and only there, a turn waits for the flight that gave it: it's never spent on a slot that this flight can't reach. It doesn't wait if the flight is canceled, in that revision or before, or if after the news it can't reach the time that it had.
5. Filling gaps never makes a flight later.
6. A released slot that hasn't passed is offered first to the airline that released it. So is each slot that's left behind along its chain.
7. An airline can swap only its own flights, and a swap moves nobody else.
8. Rationing refuses a day only if an id is repeated, or there's no way to land every flight. When the cancellations are given with the day, the canceled flights don't need to land. A revision is only refused for lack of capacity if the slots from its time on can't land the flights that are still to come.
9. The reported moves are exactly the changes that a refill made.
10. An airline's share counts the delay of all its own flights, and of no others.
11. When a day is planned with its cancellations, a canceled flight's earliest time changes no flight's slot and no share.
12. When a day is first planned, turns only decide who gets a slot. Without swaps, the same days are accepted, and the same slots have a landing in them, as if each flight took the first free slot that it could reach, in order of priority. If no flight on the ground is late, each gets that very slot.
13. The past never changes. Once a plan is revised at some time, no flight gains or loses a slot before that time, whatever is done next.
14. No airborne flight waits behind one on the ground whose slot it could still reach.
15. If a plan's gaps are filled, a revision with no news, or only takeoffs, changes no flight's time.
16. A revision's changes are exactly the uncanceled flights whose times it changed. A refused revision changes nothing.
17. Once a plan is revised, no flight on the ground is moved up to a time for which it has too little notice. Notice never stops a flight from keeping its time or going later, in rationing, refills or swaps.
18. If a plan's gaps are filled, a revision that only multiplies the coming hours' rates by whole numbers of 1 or more makes no flight later.

## Other rules
- Each flight on the ground gives its airline one turn, and the day's first turns are in original schedule order. An airline spends its first unused turn on its first waiting flight, in schedule order, that can reach the slot. A turn that it can't use yet keeps its place. An airborne flight neither earns nor uses one.
- The time that a turn gives in the day's first rationing is the flight's "Rationed" time. It lists no move, and adds nothing to "Saved". If that's `none`, it stays so through every revision.
- Flights that are scheduled for the same minute, and their turns, are in the order in which they're listed.
- Nothing lands before the capacity's start, even if it's airborne. The last hour's rate goes on, so a list that ends with 0 closes the airport.
- A flight on the ground never lands ahead of its schedule, even if its earliest time would allow that. An airborne flight may, and its delay is then 0.
- An airborne flight can't be swapped or canceled, and a refill never moves it.
- A flight that's canceled with the day is rationed and swapped by its scheduled time alone, and the plan has that as its earliest time. Canceling in a plan that's already made doesn't ration again.
- If no later flight can reach a canceled flight's slot, that stays empty, and its airline gets no reward. Canceling a flight again changes nothing.
- If the slots run out before the airport closes, the flights that are left wait behind the last slot: airborne ones first, and then by their own schedule, whichever turns are left. They can be swapped, canceled or moved up like any other. The day is refused if one that isn't canceled is still waiting after the refill. A canceled flight that holds no slot has no row in the arrivals.
- When several slots are released, the earliest is filled first, whatever the order of the cancellations. A flight moves at most once in each refill.
- A flight that's already canceled can't be swapped. To choose which flight benefits, an airline swaps first and then cancels.
- An hour's slots are rounded down to the minute, so above 60 an hour some share a minute, and a move between two of those is listed though it saves nothing. There are none after the year 9999.
- A share counts all delay from the original schedule, even a flight's own lateness. A canceled flight adds no delay. Each share is rounded to a tenth of a percent, with a half rounded up, so they may not add up to exactly 100. An airline that has canceled all its flights is still listed.
- Ids and airline names are compared exactly, so `aa` and `AA` are different airlines.
- A slot at the very minute of a revision is still open. A revision may come before the capacity's start, and its rates then replace them all.
- A canceled flight never lands, even once its slot has passed. So canceling it again still changes nothing, and an update of it is still ignored, though two in one revision are refused.
- A flight that a revision cancels keeps the earliest time that the plan had for it. If it was reported late before that revision, its airline can't swap it into a slot before that time, and its empty slot stays late.
- For notice, the time that a flight had is the one before the whole revision or, for the library's swap or refill, before that call. So a revision's swaps and refill can give back what its rationing took. A canceled flight had the time of its empty slot or, if it holds none, the last minute of the year 9999.
- A flight that has landed is refused as landed, even if it was airborne. One that takes off can't be swapped or canceled in the same revision, as it's airborne by then. An airborne flight can be updated, and a takeoff may be listed twice.
- A revision with several faults is refused for the first, in this order: its time, takeoffs, updates, swaps, cancellations, and a flight without a slot.
- A revision's moves start from the slots that its own rationing and swaps gave, and its changes from the times before it. Another slot in the same minute is no change.
- A malformed field is located by its JSON path, which counts from 0, as in `revisions[0].at`. A refused revision is counted from 1.
- The command refuses the whole request for one bad swap, bad cancellation, or unknown or repeated field.
- The report shows a control character in an id or an airline's name as �.
