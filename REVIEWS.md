# Reviews
The two bugs below have since been fixed, and the owner has settled all 17 questions. NOTES.md and README.md
say what holds today.

## 2027-01-06, of commit 9188842
Everything was tried from Go, on a release build:
- by hand: fixed cutoffs with late and early boats, vessels, someone aboard and the night's end
- empty, huge and odd ids, the largest delays, times and margins, and a closed planner
- 800,000 queries on 40,000 small random networks, with many ties, hops that take no time, vessels and
  fixed cutoffs, each asked again with the news shuffled and delivered twice
- 20 vessels of 1,000 trips on one route, with updates and queries at once, and 900,000 updates and
  queries on one planner. No call was stopped or slow, and memory stayed level in the long run.

Below, each call arrives as it leaves, cutoffs and turnarounds are zero unless they're given, and the night
ends at 04:00.

### Bugs
**1. I'm told to catch the bus that I'm on, on a run that it has already finished.** There's no news.

| Trip | Calls |
|-|-|
| in | Town 21:40, Shop 22:00, Pier 22:00 |
| out, which follows in | Pier 22:00, Kirk 22:00, Shop 22:00, Town 22:20 |
| ferry | Pier 22:15, Holm 23:00 |

- *Input:* from Kirk to Holm, after 21:45.
- *Right answer:* nothing, by rule 1 in NOTES.md. One bus works both runs, and has finished `in` before it
  reaches Kirk. Nothing is offered if the two runs are listed as one trip.
- *What it did:* it offered `out` from Kirk to Shop, `in` from Shop to Pier, and the ferry. It does so too
  when arriving by 23:30, and from aboard `out` at 22:00, heading for Shop.
- *It also hides a last connection,* against rules 3 and 4. Add a minibus, Kirk 21:47 to Pier 21:50. That's
  offered with 2 spare minutes, and should be the last tonight and at risk. It had neither mark, and the
  impossible journey was its fallback.

**2. News that a boat is on time moves me off it, to one that's at risk.** This is minor, since the journey
can be made and its marks are right.

| Trip | Calls |
|-|-|
| slow | Pier 21:00, Skerry 21:30, Holm 22:00 |
| fast | Pier 21:05, Holm 22:00 |

- *Input:* `slow` is to leave Pier 0 minutes late. Then from Pier to Holm, after 20:58.
- *Right answer:* `slow`, with `fast` as its fallback, as it is before that update. Of journeys that tie,
  NOTES.md says that taking the first rides is offered if it has fewer connections at risk.
- *What it did:* it offered only `fast`, with 7 spare minutes, as the last tonight and at risk.

### For the owner to decide
Each of these was seen, and follows the rules as they're written, but could hurt a traveler. In 1 to 5, the
ferry calls at Pier 21:00 (cutoff 20 minutes, fixed), Skerry 21:30 and Holm 22:00.

1. **Should a night on the pier be marked when arriving by a time?** The ferry is ten hours late. From Pier
   after 19:50, arriving by 09:00, I'm told to check in at 20:40 and sail at 07:00, with no overnight mark.
   With no deadline, the same journey has one.
2. **Should someone who has checked in be able to say so?** The ferry is 40 minutes late. Asking again from
   Pier at 20:45, I'm offered nothing. Asking as if aboard at call 0 works, but README.md doesn't say so.
3. **Does someone who stays on the boat have to check in again?** Its next trip leaves Holm at 22:20 (cutoff
   20, fixed) for Voe. If the ferry is one minute late, someone aboard it is offered no way to Voe.
4. **Is a boat that's held at another island until morning a fallback?** A launch leaves Pier at 22:00, and
   is to leave Skerry ten hours late and reach Holm at 08:50. It's the ferry's fallback, so the ferry isn't
   marked, though missing it means a night at Skerry. Held at Pier, the rules would make it no fallback.
5. **Should an early boat allow time to check in?** The ferry is 25 minutes early. Reaching Pier at 20:30
   for 20:35, I'm shown 5 spare minutes, where a cutoff that moves would have closed at 20:15.
6. **Should one journey have a boat in two places?** A calls at Main 19:00, Skerry 19:20, Voe 19:35 and Holm
   19:50. B follows it, and calls at Holm 20:10, Skerry 20:40 and Main 21:00.
   - A is to leave 100 minutes late, and newer news has B leaving on time. From Holm to Voe after 19:50,
     I'm offered B to Skerry, and then A, which the same boat has to work first.
   - There's no news, and I'm still aboard A at 20:25, heading for Skerry. I'm offered B from there at
     20:40, with 15 spare minutes, though the boat has an hour's sailing to Holm and back.
7. **Is a walk a fallback after the night's end?** A 03:50 bus is 15 minutes late. Asking at 04:00, it's the
   last tonight and at risk, though there's a walking link to my destination.

Three limits that the owner has already settled still stand as README.md gives them: news that's dated in
the future, being at sea during a layover, and no mark on a tight connection that has any fallback.

## 2027-01-06, a second review, of commit 3e9396d
**No new bug was found.** The code hasn't changed, so the two above stand. These were tried from Go, on a
release build:
- 320,000 queries on 40,000 small networks around a night's end, against a separately written search. It
  checked what's only tested: the order of journeys, the time to set off, where a trip is boarded, a
  fallback's transfers, and that a tie only goes to an earlier start if that's safer. All agreed.
- 200,000 good and bad timetables. Each was accepted or refused rightly, and for a true reason.
- 180,000 planners made or refused, on 300 short-lived threads at once, with long ids, refused updates and
  freed memory overwritten. The answers held, and memory stayed level.
- a million walking links (45 ms a query), a journey of 200 rides, and a year of one route with 60,000 skips
  (about 1 ms each). Reinstating all of a vessel's trips, earliest first, grows with the square of their
  number: under a second for 1,000, and 3 seconds for 4,000.
- by hand: a clock change, parts of a second, reports that disagree, and limits in README.md that the first
  review didn't list.

### For the owner to decide
Each of these was seen, and could hurt a traveler. All but the last follow the rules as they're written. The
ferry calls at Pier 21:00 and Holm 22:00, and the other defaults are as above.

8. **Should "it's at the pier" clear "it's held"?** The ferry is to leave two hours late. Newer news has it
   arriving at Pier on time. It's now shown leaving at 21:00, and I'm offered the 22:15 last bus from Holm
   with 15 spare minutes, and not at risk. If it's still held, I'm stranded on Holm.
9. **Should an early arrival make a boat leave early?** In both of these, I'm offered nothing from Pier
   after 20:45, so the last ferry is hidden.
   - The ferry gets to Pier 20 minutes early. It's shown leaving at 20:40, and making a 21:55 bus at Holm.
   - Two reports, issued together, have it leaving on time and reaching Holm 16 minutes early. It's shown
     leaving at 20:44.
10. **Can a trip make up a little on each of several hops?** A 21:00 boat has four hops of 20 minutes. It's
    to leave 8 minutes late and end on time, in reports issued together. That needs only 2 minutes a hop, but
    all 8 are put on the last, so the late departure gives way. At Pier at 21:02, I'm offered nothing.
11. **Should the safest of the journeys that tie be offered?**
    - A bus calls at Town 20:00, Pier 20:30 and Quay 20:40. Boats from Pier at 20:30 and Quay at 21:15 both
      reach Holm at 22:00. From Town or from aboard, I'm offered only the one from Pier, with 0 spare minutes
      and at risk. The other has 35.
    - A boat leaves Pier at 07:00, and half-hour buses leave Town at 22:00, 06:00 and 06:30. Asking at 21:45,
      I'm offered only the 06:30, with the boat at risk. Asking at 22:05, I get the safe 06:00, but the 06:30
      again if I add a deadline of 09:00.
12. **Is a fallback worth any wait?** Half-hour buses leave Town for the ferry at 06:00, 19:00 and 20:00.
    Asking at 05:45, I'm offered only the 06:00, and 14½ hours on the pier. The 19:00 has a fallback too.
13. **Should withdrawing a relief bring back the wait?** The ferry is two hours late, its 22:20 return is
    relieved, and the next sailing, Pier 23:40, is reported on time. Then the relief is withdrawn. I'm still
    offered 23:40, though the boat won't be back until 01:00.
14. **How does a vessel carry over to a new timetable?** That return is canceled, so the boat stays at Holm
    and the 23:40 isn't offered. A new timetable that starts with the 23:40 has to drop its `Follows`, and
    refuses the cancellation as of an unknown trip. I'm then offered a sailing that has no boat.
15. **Does question 3 go for cutoffs that move too?** The ferry's next trip leaves Holm at 22:30 for Voe, with
    a cutoff of 20 minutes and a turnaround of 10. Aboard the ferry, I'm offered it when we're 10 minutes
    late, but no way to Voe when we're 11 or 60.
16. **Should every night away be marked overnight?** Neither of these is.
    - My boat lies at Skerry from 22:30 to 07:00, with me aboard.
    - I land at 03:55, walk ten minutes, and wait for a 09:00 boat.
17. **Are parts of a second dropped from a query too?** NOTES.md says that they're dropped, but `LeaveAfter`
    and walks are rounded up, which is the safe way. Half a second after 20:50, the ferry has 9 spare minutes
    and is at risk. Half a second after 21:00, it isn't offered.
