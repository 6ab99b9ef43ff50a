# Notes

## Open questions about the spec
None.

## Rules that must always hold
1. I can really make every journey that I'm offered, on the latest information: nothing in it is
   canceled, and there's time for each walk and each boarding cutoff, before or after midnight. I'm
   never told to board a trip at a call that it has already left with me aboard.
2. I'm never offered a journey when another beats it on both time and transfers, even when a
   delayed bus gets overtaken. And if there's a way to get there, I'm offered one.
3. If missing a connection would leave me with no way to get there that night, it's marked.
4. The spare minutes that I'm shown are never more than I have, and the fallback that I'm shown is
   one that I can still make after I've missed the connection.
5. Old news never replaces newer news, and a delay never brings back a canceled ferry.
6. A trip that's in ten minutes or more before its layover ends is shown leaving on time, unless
   there's news of that departure or of a later call. A wait for its vessel is news of the departure
   that waits.
7. I'm never shown a hop that makes up more time than a trip can.
8. A trip that runs at another time of day never stops me boarding mine, except by the rules for
   following a vessel, which README.md gives.
9. I'm never shown a trip leaving before its vessel is ready, unless it has a relief, or news of its
   own that's at least as new.
10. I'm never offered a boarding at a call that the vessel won't make, unless the trip has a relief.
11. Waiting for a vessel never makes any time earlier.
12. Where check-in is fixed, I'm never told that I can get there after the printed closing time, however
    late the boat is.
13. My fallback never keeps me aboard a trip while it lies over.
14. I'm never told to ride a vessel and then board a trip that it has already finished, unless the news or
    my query puts it in two places at once.
15. A connection is marked overnight whenever a night ends while I wait for it, or its trip lies over with me
    aboard.

## Other rules
- The timetable says when each night ends. A fallback counts if all of its rides are boarded by then,
  even if the last one arrives later. It may get off where a trip lies over, but not stay aboard.
- A trip lies over at a call if a wait for it there, from its expected arrival, would be overnight. That goes
  for any night, whether it's timetabled or delayed, and even if the call is skipped or closed to boarding.
- A boarding cutoff moves with its delay, unless the timetable fixes it for that call. Boarding then closes
  at the scheduled departure less the cutoff, or as the trip leaves if that's sooner.
- A wait is overnight if a night ends before the expected departure less the cutoff, fixed or not. A
  fallback's ride counts as boarded at that time, or when its boarding closes if that's later.
- When arriving by a time from a stop, the wait for the first ride starts when its boarding closes.
- Arriving by a time trades setting off later against transfers.
- A connection is at risk if it has no fallback that night, and less spare time than the query's
  margin, which is ten minutes by default.
- The first ride's spare minutes count from the query's time. The time to set off is the last possible
  moment.
- Someone aboard is taken to be at their next call once it's expected there.
- The server refuses news that's dated in the future.
- From Go, a part of a second is rounded up in `LeaveAfter`, a walk, a cutoff and a turnaround. It's dropped
  from a call's times, a night's end, `ArriveBy` and a delay.
- A delay carries to the end of its trip, or as far as a report that's at least as new. Only a layover
  changes it on the way, as README.md says. It only reaches the vessel's next trip as a wait.
- A trip's own news wins a tie with a wait even if it's about an earlier call, or the arrival at the
  joining one.
- If the trip that brought the vessel has no delay, a wait for it is older than any news.
- A wait moves the departure from the joining call, and not the arrival there.
- A vessel joins a trip, and is waited for, even at a call that's skipped or closed to boarding.
- The timetable leaves a turnaround the time from the followed trip's last arrival to its follower's
  first departure. A trip that follows none may give any turnaround that isn't negative, to no effect.
- From Go, an empty `Follows` means that the trip follows none.
- If news that's at least as new has a trip leave a call before it would get there, it arrives as it
  leaves.
- Of two updates with the same issue time, a cancellation or a skip beats its undoing, and for the
  same arrival or departure, the delay that's delivered last wins.
- From Go, issue times are compared to the microsecond, and one outside the years 1 to 9999 is refused.
- A trip that's cut short is reported by skipping each call that it won't reach.
- A traveler who reaches a stop at the very second that boarding closes gets on. There's no other
  minimum time to change, so a bus stop that needs one gives its calls a cutoff.
- The one exception is a call that would close just as its trip leaves, and whose next two hops take no
  time. Fixed or not, it closes a second early while a way back to it runs at the second that it leaves, on
  the latest information, so that nobody boards a bus at a call that it has left.
- A way back starts at a call two or more hops on, where I can get off in that same second. It's made of
  walks and other trips' rides that take no time. A ride counts even if its own call closes a second
  early, but not if it's canceled, skips either stop or has a cutoff that closes it before it leaves.
- The hops on from a call run into the later trips that the same vessel works, on the latest information. They
  pass over a trip that goes nowhere, and stop at one that a relief works or that leaves before its vessel is
  in. Going from one trip to the next isn't a hop, though someone aboard can get off at the joining call.
- A walk may join any number of links. Walking isn't a transfer, so a journey on foot competes with
  a direct ride.
- A fallback starts at the connection's stop, one second after boarding closes, and may be on foot.
- A connection belongs to the night in which it was due to close, or did close if that's earlier.
  So one that's delayed past that night's end has no fallback.
- A fallback may arrive after the query's deadline.
- Leaving a stop after a time, of the journeys with the same arrival and transfers, the one that
  sets off last is offered. But taking the first rides is offered instead if that has fewer nights
  on the way, or failing that fewer connections at risk, or failing that fewer with no fallback.
- Of two trips that I'd board at one stop, and that reach my next one together, the first ride is the one whose
  boarding closes first. After a change, that's the one offered, in every kind of query, and a fallback takes
  it too. If that trip has more time to spare at another stop, the change moves to a stop where a tied trip
  both closes first and has its most time to spare, if there is one.
- Each overnight connection counts as one night on the way, however many nights end during it. The first
  ride only counts if its trip lies over with me aboard.
- Arriving by a time, of the journeys that set off together with the same transfers, the one that
  arrives first is offered.
- A trip that the traveler could catch at several calls is boarded where there's most time to spare.
- Someone aboard may get off at their trip's next call or any later one, and each further ride is a
  transfer. If the trip should already have left that call, it's taken to be that much later, for them alone,
  less any further delay that the feed already expects by the call where they get off.
- A query from aboard a canceled trip is refused, as is one from a trip that its vessel can't join. Ask
  again from the stop where they're put ashore.
