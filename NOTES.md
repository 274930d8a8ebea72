# Notes

## Open questions
- **What counts as too few known beacons?** SPEC.md gives no number. It's fewer than four, and the app can choose another limit.
- **What if the scans say another floor, and no listed way leads there in the time?** The answer is unknown. The track neither jumps nor keeps naming a floor that the scans contradict. Only the app restarts it.

## Rules that must always hold
1. A spot's score is exactly the one that the plain version gives.
2. My track changes floors only by a listed stair, escalator or elevator, unless I restart it.
3. If my phone hears too few known beacons, I'm told "unknown", and never given a guess.
4. My position is never an average of places on different floors.
5. A phone that hears everything louder or quieter gets the same answer.
6. A scan that's refused, or that can't place me, doesn't move my track.
