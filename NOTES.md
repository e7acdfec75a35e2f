# Notes

## Open questions about the spec
- **Should canceling a late flight earn the slot of its original schedule?** Here it doesn't, so an airline can lose its reward by reporting a delay. Say A1, B1, B2 and A2 are all due at 08:00, at 6 an hour, and A1 is canceled. A2 lands at 08:00, but at 08:20 if A1 was given an earliest time of 12:00. The alternative is to ignore a canceled flight's earliest time. A yes to the next question would settle this one too.
- **Does an airline own a slot that its late flight can't reach?** Here it doesn't. A late flight keeps its place in the schedule order, and gets the first free slot that it can reach. Only a cancellation releases a slot. The spec's "unusable gaps" may mean that lateness should release one too. Then, if A1 above isn't canceled but can't land until 08:30, A2 would get 08:00 and not 08:20.
- **What's the capacity outside the hours that are given?** Here there are no slots before the first hour, and the last hour's rate goes on for as long as it's needed. End the list with 0 to close the airport. So a listed flight that's due at 06:00 waits for a start of 08:00, even if it's airborne. The alternative is to let it land on time.
- **Does a flight's own lateness count in its airline's share of the delay?** Here it does: delay is measured from the original schedule, whatever caused it. One flight that's four hours late can give its airline nearly all the delay, though the fog cost it nothing. The alternative is to measure from the first time that it could land.

## Rules that must always hold
1. No two flights get the same slot, and no hour has more landings than its capacity.
2. No flight is given a time that it can't reach.
3. No flight is lost from the plan, or lands twice.
4. Slots go out in original schedule order, after the flights that are already airborne. A flight is only passed over for a slot that it can't reach.
5. Filling gaps never makes a flight later.
6. A released slot is offered first to the airline that released it. So is each slot that's left behind along its chain.
7. An airline can swap only its own flights, and a swap moves nobody else.
8. Rationing refuses a day only if an id is repeated, or there's no way to land every flight. When the cancellations are given with the day, the canceled flights don't need to land.
9. The reported moves are exactly the changes that a refill made.
10. An airline's share counts the delay of all its own flights, and of no others.

## Other rules
- Flights that are scheduled for the same minute are served in the order in which they're listed.
- A flight on the ground never lands ahead of its schedule, even if its earliest time would allow that. An airborne flight may, and its delay is then 0.
- An airborne flight can't be swapped or canceled, and a refill never moves it.
- A canceled flight is rationed like any other, by its scheduled and earliest times. If no later flight can reach its slot, that stays empty, and its airline gets no reward. Canceling it again changes nothing.
- If the slots run out before the airport closes, the flights that are left wait in the same order, behind the last slot. They can be swapped, canceled or moved up like any other. The day is refused if one that isn't canceled is still waiting after the refill. A canceled flight that holds no slot has no row in the arrivals.
- When several slots are released, the earliest is filled first, whatever the order of the cancellations. A flight moves at most once in each refill.
- A flight that's already canceled can't be swapped. To choose which flight benefits, an airline swaps first and then cancels.
- An hour's slots are rounded down to the minute, so above 60 an hour some share a minute, and a move between two of those is listed though it saves nothing. There are none after the year 9999.
- A canceled flight adds no delay. Each share is rounded to a tenth of a percent, with a half rounded up, so they may not add up to exactly 100. An airline that has canceled all its flights is still listed.
- Ids and airline names are compared exactly, so `aa` and `AA` are different airlines.
- The command refuses the whole request for one bad swap, bad cancellation, or unknown or repeated field.
- The report shows a control character in an id or an airline's name as �.
