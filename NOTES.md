# Notes

## Rules that must always hold
1. A spot's score, and a track's answer, are exactly those that the plain versions give.
2. My track changes floors only by a listed stair, escalator or elevator, unless I restart it. A pickup's rides also lie on a route from my last fix to the counter.
3. If my phone hears too few known beacons, I'm told "unknown", and never given a guess.
4. My position is never an average of places on different floors.
5. A phone that hears everything louder or quieter gets the same answer.
6. Only a new fix or a restart changes my track. It stays exactly as it was after a scan or a pickup that's refused, a scan that can't place me, my last fix's scan given again, or a request for directions.
7. I'm never told one floor while my scan clearly says another, or kept for 10 s or more, fix after fix, at spots that my scans clearly say I'm not at.
8. Once my last fix is 30 s old, I'm not told `out_of_reach` if I've had time to get to my scan's best spot.
9. A spot with no readings never competes with one that has some, and a way through such spots holds me back no more than one link that takes as long.
10. A scan that's exactly some spot's survey never counts against a beacon.
11. My route reaches every stop by listed links, with no escalator backward and nothing that's closed or that I avoid. No such route is quicker, and I'm only told there's none when that's so.
12. Once my track takes a pickup, my directions start at that counter, until its next fix, until it's too old or until I restart it.

## Other rules
- Names of beacons and spots are compared exactly, including their case.
- A beacon that's listed twice in a scan or at a spot counts once, at its strongest.
- `min_beacons` is at least 2. The nearest spot has to share that many beacons with the scan, and no more than a third of the scan's known beacons may be 15 dB or more off there.
- A track keeps every plausible spot on its floor, so a ride may start from one that wasn't the nearest.
- A track stays on its floor until another one leads by 48, once the cost of getting there is counted. That cost falls as the time since the last fix grows.
- A run of weak fixes is timed by the scans' own times, silences included. So after one weak fix and 10 s with no fix, the next has to be one that isn't weak.
- A fix that's given in place of `out_of_reach` names the rides of the quickest way at 3 m/s, which may not be the way that directions give. It keeps the spots that a new track would, less those that there wasn't time to get to.
- Two scans may have the same time. One that's louder or quieter throughout than the last fix's isn't a repeat of it.
- A beacon gets a strike at each scan's fix where it's 15 dB or more off at every likely spot and at the scan's best spot, up to 8 strikes. It loses one where it's within 5 dB of the nearest spot's survey, and is reported while it has 3 or more. One that isn't heard gets none, and one that's reported still counts in the scores.
- After a pickup at a spot with no readings, a scan gets `out_of_reach` until there's been time to get to a spot that has some.
- A pickup on another floor takes its route from the last fix however old that is, with nothing closed or avoided. An elevator that passes a floor's spot gives a ride for each of its links.
- A pickup with several mistakes is refused for an unknown spot first, and then for its time. A request with several is refused for one of them, and a closed link that names an unknown spot is refused for that spot.
- A route can pass a stop before its turn, if that order is as quick and the app listed it so. The stop's time is when its turn comes. That goes for a stop at the start, too.
- Riding an elevator past a stop's floor doesn't reach the stop.
- A route starts on foot, so one that's asked for inside an elevator counts the wait again.
- `no_route` names a stop, once, if the request's avoided ways and closed links leave no way to it from the start.
