# Notes

## Open questions about the spec
None.

## Rules that must always hold
1. No two flights get the same slot, and no hour has more landings than its capacity.
2. No flight is given a time that it can't reach.
3. No flight is lost from the plan, or lands twice. In any plan that a caller can hold, each flight that isn't canceled has a slot.
4. In rationing, an airborne flight that can reach a slot takes it, and neither earns nor uses a turn. It never waits behind a flight on the ground whose slot it could still reach.
5. A place in the schedule belongs to the airline. Each flight on the ground gives it one turn, in schedule order with ties as listed, or in a revision in the plan's current order. A slot goes by the first unused turn that can be spent on it, to that airline's first waiting flight that can reach it, and is only skipped if no waiting flight can. In a revision, and only there, a turn is never spent on a slot that its own flight can't reach, unless that flight is canceled, in that revision or before, or after the news can't reach the time that it had.
6. When a day is first planned, turns only decide who gets a slot. Without swaps, the same days are accepted, and the same slots have a landing in them, as if each flight took the first free slot that it could reach, airborne ones first and then by schedule. If no flight on the ground is late, each gets that very slot.
7. Rationing refuses a day only if an id is repeated, or there's no way to land every flight. When the cancellations are given with the day, the canceled flights don't need to land. A revision is only refused for lack of capacity if the slots from its time on can't land the flights that are still to come.
8. An airline can swap only its own flights, and a swap moves nobody else.
9. A released slot that hasn't passed is offered first to the airline that released it. So is each slot that's left behind along its chain.
10. Filling gaps never makes a flight later.
11. When a day is planned with its cancellations, a canceled flight's earliest time changes no flight's slot and no share.
12. The past never changes. Once a plan is revised at some time, no flight gains or loses a slot before that time, whatever is done next.
13. Once a plan is revised, no flight on the ground is moved up to a time for which it has too little notice. Notice never stops a flight from keeping its time or going later, in rationing, refills or swaps. Its time is the one that it had before the whole revision or, for the library's swap or refill, before that call. A canceled flight's is that of its empty slot or, if it holds none, the last minute of the year 9999.
14. If a plan's gaps are filled, a revision with no news, or only takeoffs, changes no flight's time, and one that only multiplies the coming hours' rates by whole numbers of 1 or more makes no flight later.
15. The reported moves are exactly what a refill did, and a revision's changes are exactly the uncanceled flights whose times it changed. A refused call changes nothing.
16. An airline's share counts the delay of all its own flights, and of no others.

## Other rules
- An hour's slots are rounded down to the minute, so above 60 an hour some share a minute. A move between two of those is listed though it saves nothing, but it isn't one of a revision's changes.
- The last hour's rate goes on, so a list that ends with 0 closes the airport. There are no slots after the year 9999.
- A flight on the ground never lands ahead of its schedule, even if its earliest time would allow that. An airborne flight may, and its delay is then 0.
- Ids and airline names are compared exactly, so `aa` and `AA` are different airlines, and capitals come first in the shares.
- If the slots run out before the airport closes, the flights that are left wait behind the last slot: airborne ones first, and then by their own schedule, whichever turns are left. They can be swapped, canceled or moved up like any other. The day is refused if one that isn't canceled is still waiting after the refill. A canceled flight that holds no slot has no row in the arrivals.
- A flight that's canceled with the day has its scheduled time as its earliest time in the plan. One that a revision cancels keeps the earliest time that the plan had for it. So if it was reported late before that revision, its airline can't swap it into a slot before that time, and its empty slot stays late.
- If no later flight can reach a canceled flight's slot, that stays empty, and its airline gets no reward.
- A canceled flight never lands, even once its slot has passed. So canceling it again always changes nothing, and an update of it is always ignored, though two in one revision are refused.
- A revision may come before the capacity's start, and its rates then replace them all.
- A flight that has landed is refused as landed, even if it was airborne. One that takes off can't be swapped or canceled in the same revision, as it's airborne by then. An airborne flight can be updated, and a takeoff may be listed twice.
- A revision with several faults is refused for the first, in this order: its time, takeoffs, updates, swaps, cancellations, and a flight without a slot.
- A revision's moves start from the slots that its own rationing and swaps gave, and its changes from the times before it.
- A share counts all delay from the original schedule, even a flight's own lateness. A canceled flight adds no delay. An airline that has canceled all its flights is still listed.
- The command refuses the whole request for one bad swap, bad cancellation, or unknown or repeated field.
- A malformed field is located by its JSON path, which counts from 0, as in `revisions[0].at`. A refused revision is counted from 1.
- The report shows a control character in an id or an airline's name as �.
