# Notes

## Open questions
- **Is a track's "usual speed" its 3 m/s?** The ticket on lost couriers uses those words for rule 16, and its cases would also pass at a walk. It's taken to be the one speed that a track allows, with 10 m more for each ride, since that finds a courier soonest.

## Rules that must always hold
1. A spot's score, and a track's answer, are exactly those that the plain versions give.
2. My track changes floors only by a listed stair, escalator or elevator, unless I restart it.
3. If my phone hears too few known beacons, I'm told "unknown", and never given a guess.
4. My position is never an average of places on different floors.
5. A phone that hears everything louder or quieter gets the same answer.
6. A scan that's refused, or that can't place me, doesn't move my track.
7. I'm never told one floor while my scan clearly says another.
8. I'm never kept for 10 s or more, fix after fix, at spots that my scans clearly say I'm not at.
9. Giving my last fix's scan again changes no later answer.
10. My route reaches every stop by listed links, with no escalator backward and nothing that's closed or that I avoid.
11. No such route is quicker, and I'm only told there's none when that's so.
12. Asking for directions never changes my track.
13. Once my track takes a pickup, my directions start at that counter, until its next fix, until it's too old or until I restart it.
14. A pickup that isn't taken leaves my track exactly as it was.
15. A spot with no readings is never a rival to one that has some, and a way through such spots holds me back no more than one link that takes as long.
16. Once my last fix is 30 s old, I'm not told `out_of_reach` if I've had time to get to my scan's best spot.
17. A scan that's exactly some spot's survey never counts against a beacon.
18. My pickup's rides lie on a route from my last fix to the counter.

## Other rules
- Names of beacons and spots are compared exactly, including their case.
- For a scan's fix, the nearest spot scores within 120 of the best spot, and some spot with readings on its floor trails that best by less than 48. Otherwise it's out of reach, and rule 16 applies.
- A run of weak fixes is timed by the scans' own times, silences included. So after one weak fix and 10 s with no fix, the next has to be one that isn't weak.
- A beacon that's listed twice in a scan or at a spot counts once, at its strongest.
- After a pickup at a spot with no readings, a scan gets `out_of_reach` until there's been time to get to a spot that has some.
- A courier moves at up to 3 m/s along links, and each change of floor counts as 10 m more.
- A track keeps every plausible spot on its floor. So its nearest spot can jump between them, and a ride may start from one that wasn't the nearest.
- A track stays on its floor until another one leads by 48, once the cost of getting there is counted. That cost falls as the time since the last fix grows.
- A fix that's given in place of `out_of_reach` names the rides of the quickest way at 3 m/s, which may not be the way that directions give. It keeps the spots that a new track would, less those that there wasn't time to get to.
- Two scans may have the same time. One that's louder or quieter throughout than the last fix's isn't a repeat of it.
- `min_beacons` is at least 2. The nearest spot has to share that many beacons with the scan, and no more than a third of the scan's known beacons may be 15 dB or more off there.
- A circle reaches halfway along each likely spot's longest walk.
- A beacon gets a strike at each scan's fix where it's 15 dB or more off at every likely spot and at the scan's best spot, up to 8 strikes. It loses one where it's within 5 dB of the nearest spot's survey, and is reported while it has 3 or more. One that isn't heard gets none. A restart clears them all.
- A beacon that's reported as moved still counts in the scores.
- A pickup's fix isn't weak, so it ends a run of weak fixes.
- A pickup has no scan, so no scan is a repeat of it. One at the pickup's own time is new evidence, even if the track had it just before the pickup.
- A pickup on another floor takes its route from the last fix however old that is, with nothing closed or avoided. An elevator that passes a floor's spot gives a ride for each of its links.
- A pickup with several mistakes is refused for an unknown spot first, and then for its time.
- A route can pass a stop before its turn, if that order is as quick and the app listed it so. The stop's time is when its turn comes. That goes for a stop at the start, too.
- Riding an elevator past a stop's floor doesn't reach the stop.
- `no_route` names a stop, once, if the request's avoided ways and closed links leave no way to it from the start.
- A closed link that names an unknown spot is refused for that spot. A request with several mistakes is refused for one of them.
- A route starts on foot, so one that's asked for inside an elevator counts the wait again.
