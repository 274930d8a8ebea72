# Reviews

## 2027-01-09, at d8aed4c

### What I tried
- README.md's three examples, and small hand-made malls, from another project that imports the package. Those had floors that sound alike, pickups among scans, one-way escalators, an empty mall, and empty or non-ASCII names. The bugs below came from these.
- 60,000 more generated malls with scans and pickups, and 30,000 errands, against the plain versions. A third ran without AVX-512. No answer differed, so the plain track shares the rules behind these bugs.
- Errands in 20 new simulated malls, with six kinds of phone. README.md's accuracy held for the phones that its tests use. The bugs below are for sparse or noiseless scans: in these errands, with a scan every 1 or 3 s, `out_of_reach` never lasted over 15 s.
- Large and awkward input: 20,000 spots that all sound alike, a million beacons, a scan of 20,000 readings, and 8 stops with 20,000 exits. No call took over 0.5 s. With 200,000 spots alike, the slowest update took 2.9 s. Nothing panicked.

I found no wrong score or route, and no pickup that broke the ticket's two must-holds.

### Bugs, worst first
In these, `a-50` means that beacon a was heard at -50 dBm. Every y is 0, and `min_beacons` is 4.

**1. A courier who goes upstairs by listed stairs can get `out_of_reach` for good.**

| Spot | Floor | x in cm | Heard |
|-|-|-|-|
| Gate | 0 | -1000 | a-80 b-70 c-60 d-50 |
| Door | 0 | 0 | a-50 b-60 c-70 d-80 |
| Deli | 1 | 0 | a-50 b-60 c-70 e-80 |

- Input: a walk links Gate to Door, and stairs link Door to Deli. A new track gets Gate's survey at 0 s and Door's at 10 s, which give the right fixes. From 30 s on, it gets Deli's exact survey each second.
- Right answer: a fix at Deli, by the stairs, or else `floor_unclear`. README.md says that `out_of_reach` "passes once they've had time to get there", and that "if it lasts, a link is missing or the track began in the wrong place". Neither is so here. Deli scores 0, and is the only spot that heard all four of the scan's beacons.
- What it did: `out_of_reach` for every scan, for the 24 hours that I tried. Directions are `not_located` at 41 s. `locate` gives `out_of_reach` too, for Gate's survey at 0 s and Deli's an hour later. The restart that README.md advises gets `floor_unclear`. A pickup at Deli does mend it.

**2. After a change of floor, `out_of_reach` can last ten minutes for a trip of 39 s.**

| Spot | Floor | x in cm | Heard |
|-|-|-|-|
| Door | 0 | 0 | a-50 b-60 c-70 d-80 |
| Top | 1 | 0 | Nothing |
| Deli | 1 | 3000 | a-44 b-60 c-70 d-86 |

- Input: stairs link Door to Top, and a walk links Top to Deli. A new track gets Door's survey at 0 s, and then Deli's exact survey each second from 39 s. That's how long the package's own route to Deli takes.
- Right answer: a fix at Deli at about 39 s, by the same words in README.md. The scan scores 0 at Deli and 48 at Door, which is a clear match by README.md's own rule for a first fix. NOTES.md says that the cost of getting there falls with time, but not that the wait can be 16 times the trip.
- What it did: `out_of_reach` from 39 s to 638 s, and Deli at 639 s. With Deli right at the top of the stairs, the fix came at 159 s. With d-87 there in place of d-86, it came at 31 s.

**3. A spot with no readings, anywhere in the mall, can turn a fix into `no_match`.**
- Input: Door, on floor 0 at x = 0, heard a-50 b-60 c-70 d-80, and 17 more beacons at -55. Passage, on floor 3 at x = 90000, has no readings and no links. The scan is a-50 b-60 c-70 d-80, as from a phone that hears Bluetooth beacons and no Wi-Fi.
- Right answer: a fix at Door, which is what the mall gives without Passage. README.md's "Limits" advises listing a spot with no readings so that it won't cause `no_match`, and survey.stet calls such a spot "only somewhere to walk through".
- What it did: `no_match`, since Passage scores 320 and Door 340. It does so even just after a pickup at Door. With 16 more beacons in place of 17, a new track gets `floor_unclear`.

### For the owner to decide
Each of these follows a rule in README.md or NOTES.md, but could hurt a courier. I saw each happen.
- **A pickup can't always correct a wrong floor.** With only an up escalator from Door to Deli, a mistaken pickup at Deli is taken, and the right one at Door is then refused with `no_ride`. Directions still start at Deli. The ticket lists no such refusal. This is the open question in NOTES.md.
- **A pickup can name rides that nobody could have taken.** Two flights of stairs led from Door to Deli, two floors up. The pickup at Deli named an elevator 500 m away, which no walk leads to or from, since that's fewer rides.
- **The wrong floor can last for good, and not just "for minutes".** With stairs from bug 2's Door straight up to a Deli that heard a-44 b-60 c-70 d-85, Deli's exact survey gave a fix at Door, with a circle of 200 cm, for 24 hours.
- **A place that wasn't surveyed can get a fix.** A phone's bias has no limit, so a-90 b-92 c-94 d-96 got a 200 cm circle at a spot that heard those 40 dB louder. In the simulated mall, 17% of lone scans from an unsurveyed basement got a fix on a surveyed floor, and so did 22% from the roof.
- **A steady beacon can be reported as moved.** If the surveyor missed a loud one at a spot, three scans there are enough. That happened at 2 of 450 simulated spots, to a courier who waited two minutes. A wrong pickup did it too, in 3 s.
- **A pickup makes a cached scan count again.** One stray scan, given three times at 0 s with a pickup at 0 s between each two, got its beacon reported as moved.
- **A pickup's correction can wear off.** Take just the ticket's Wok and Tea, but say that Tea's survey has d-52, and that the phone hears Wok's survey there, which is 2 dB away. After a pickup at Tea, a scan every second stays at Tea for the ten minutes that I tried. With one every 5 s, the fix is back at Wok after 105 s.
- **A pickup with a time far in the future blocks the right one,** which is refused as stale. Only a restart mends that, and it forgets the moved beacons.
