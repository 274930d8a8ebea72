# Reviews

## 2027-01-09, at d8aed4c

### What I tried
- README.md's three examples, and small hand-made malls, from another project that imports the package. Those had floors that sound alike, pickups among scans, one-way escalators, an empty mall, and empty or non-ASCII names. The bugs below came from these.
- 60,000 more generated malls with scans and pickups, and 30,000 errands, against the plain versions. A third ran without AVX-512. No answer differed, so the plain track shares the rules behind these bugs.
- Errands in 20 new simulated malls, with six kinds of phone. README.md's accuracy held for the phones that its tests use. The bugs below are for sparse or noiseless scans: in these errands, with a scan every 1 or 3 s, `out_of_reach` never lasted over 15 s.
- Large and awkward input: 20,000 spots that all sound alike, a million beacons, a scan of 20,000 readings, and 8 stops with 20,000 exits. No call took over 0.5 s. With 200,000 spots alike, the slowest update took 2.9 s. Nothing panicked.

I found no wrong score or route, and no pickup that broke the ticket's two must-holds.

### Bugs, worst first
In these, `a-50` means that beacon a was heard at -50 dBm. Every y is 0, and `min_beacons` is 4.

**1. A courier who goes upstairs by listed stairs can get `out_of_reach` for good.**

| Spot | Floor | x in cm | Heard |
|-|-|-|-|
| Gate | 0 | -1000 | a-80 b-70 c-60 d-50 |
| Door | 0 | 0 | a-50 b-60 c-70 d-80 |
| Deli | 1 | 0 | a-50 b-60 c-70 e-80 |

- Input: a walk links Gate to Door, and stairs link Door to Deli. A new track gets Gate's survey at 0 s and Door's at 10 s, which give the right fixes. From 30 s on, it gets Deli's exact survey each second.
- Right answer: a fix at Deli, by the stairs, or else `floor_unclear`. README.md says that `out_of_reach` "passes once they've had time to get there", and that "if it lasts, a link is missing or the track began in the wrong place". Neither is so here. Deli scores 0, and is the only spot that heard all four of the scan's beacons.
- What it did: `out_of_reach` for every scan, for the 24 hours that I tried. Directions are `not_located` at 41 s. `locate` gives `out_of_reach` too, for Gate's survey at 0 s and Deli's an hour later. The restart that README.md advises gets `floor_unclear`. A pickup at Deli does mend it.

**2. After a change of floor, `out_of_reach` can last ten minutes for a trip of 39 s.**

| Spot | Floor | x in cm | Heard |
|-|-|-|-|
| Door | 0 | 0 | a-50 b-60 c-70 d-80 |
| Top | 1 | 0 | Nothing |
| Deli | 1 | 3000 | a-44 b-60 c-70 d-86 |

- Input: stairs link Door to Top, and a walk links Top to Deli. A new track gets Door's survey at 0 s, and then Deli's exact survey each second from 39 s. That's how long the package's own route to Deli takes.
- Right answer: a fix at Deli at about 39 s, by the same words in README.md. The scan scores 0 at Deli and 48 at Door, which is a clear match by README.md's own rule for a first fix. NOTES.md says that the cost of getting there falls with time, but not that the wait can be 16 times the trip.
- What it did: `out_of_reach` from 39 s to 638 s, and Deli at 639 s. With Deli right at the top of the stairs, the fix came at 159 s. With d-87 there in place of d-86, it came at 31 s.

**3. A spot with no readings, anywhere in the mall, can turn a fix into `no_match`.**
- Input: Door, on floor 0 at x = 0, heard a-50 b-60 c-70 d-80, and 17 more beacons at -55. Passage, on floor 3 at x = 90000, has no readings and no links. The scan is a-50 b-60 c-70 d-80, as from a phone that hears Bluetooth beacons and no Wi-Fi.
- Right answer: a fix at Door, which is what the mall gives without Passage. README.md's "Limits" advises listing a spot with no readings so that it won't cause `no_match`, and survey.stet calls such a spot "only somewhere to walk through".
- What it did: `no_match`, since Passage scores 320 and Door 340. It does so even just after a pickup at Door. With 16 more beacons in place of 17, a new track gets `floor_unclear`.

### For the owner to decide
Each of these follows a rule in README.md or NOTES.md, but could hurt a courier. I saw each happen.
- **A pickup can't always correct a wrong floor.** With only an up escalator from Door to Deli, a mistaken pickup at Deli is taken, and the right one at Door is then refused with `no_ride`. Directions still start at Deli. The ticket lists no such refusal. This is the open question in NOTES.md.
- **A pickup can name rides that nobody could have taken.** Two flights of stairs led from Door to Deli, two floors up. The pickup at Deli named an elevator 500 m away, which no walk leads to or from, since that's fewer rides.
- **The wrong floor can last for good, and not just "for minutes".** With stairs from bug 2's Door straight up to a Deli that heard a-44 b-60 c-70 d-85, Deli's exact survey gave a fix at Door, with a circle of 200 cm, for 24 hours.
- **A place that wasn't surveyed can get a fix.** A phone's bias has no limit, so a-90 b-92 c-94 d-96 got a 200 cm circle at a spot that heard those 40 dB louder. In the simulated mall, 17% of lone scans from an unsurveyed basement got a fix on a surveyed floor, and so did 22% from the roof.
- **A steady beacon can be reported as moved.** If the surveyor missed a loud one at a spot, three scans there are enough. That happened at 2 of 450 simulated spots, to a courier who waited two minutes. A wrong pickup did it too, in 3 s.
- **A pickup makes a cached scan count again.** One stray scan, given three times at 0 s with a pickup at 0 s between each two, got its beacon reported as moved.
- **A pickup's correction can wear off.** Take just the ticket's Wok and Tea, but say that Tea's survey has d-52, and that the phone hears Wok's survey there, which is 2 dB away. After a pickup at Tea, a scan every second stays at Tea for the ten minutes that I tried. With one every 5 s, the fix is back at Wok after 105 s.
- **A pickup with a time far in the future blocks the right one,** which is refused as stale. Only a restart mends that, and it forgets the moved beacons.

## 2027-01-09, a second look, at 26b2a24

The code is the same as in the review above, so its findings stand, and aren't repeated here.

### What I tried
- Shipping a program that imports the package, with `stet release`. That gave bug 1.
- Errands in 20 simulated malls, with a scan every 0.1 to 30 s, with spots 4 to 24 m apart, and with some spots that have no readings. Those and small hand-made malls gave bug 2, and most of the gaps below.
- A beacon carried to the counter where a courier waits, in 340 simulated malls. It was reported every time, and in two of them a steady one was too.
- 6,000 malls laid out as grids, with diagonal and missing links, pickups, and silences on both sides of 8 s. All 345,761 answers to scans equaled the plain track's, and so did the fixes for pickups.
- The project's tests as JavaScript and as Wasm, which pass. I didn't try ARM.
- 64 couriers at once in one mall, a copied track and a restarted one. Each answered as it would alone.
- README.md's times with AVX-512, which hold. With 20,000 spots and only six beacons, the slowest update took 0.16 s. With eight beacons and over a million links, it took 5 s.

I found no wrong score and no panic. I read the code for routes, and saw nothing wrong, but only ran its tests and benchmark.

### Bugs, worst first

**1. A program that imports the package can't be released, if it updates a track or asks for a route.**
- Input: run `stet new app tool`, and in it `stet add PATH_TO_THIS_FOLDER indoor/locator`. Replace what's in src/ with README.md's first example, as main.stet, and remove test/. Run `stet accept` and `stet release`. This was with stet 20270105-b000e3838.
- Right answer: a released program. SPEC.md asks for "a package that other programs import", and a release is how a Stet program is shipped.
- What it did: `release: FAILED: the claim at deps/indoor.locator/bounds.stet:63 isn't proved`, since the search reached its limit at proofs/query.stet:152. README.md's example of directions fails at directions.stet:36 and proofs/paths.stet:148, and its example of a pickup fails at all three.
- The first example still fails with `--fresh --thorough`, with this project's proofs/found/ copied in, and after `stet prove deps`, which passes. `stet run` and `stet build` work, and a program that only calls `Mall.new` can be released. In this project, `stet prove` and `stet release` both pass, so neither shows it. Nothing suggests that a claim is false, and the toolchain may share the fault.

**2. A steady beacon is reported as moved, though every scan is exactly a spot's survey.**

As above, `a-50` means that beacon a was heard at -50 dBm. Every floor and y is 0.

| Spot | x in cm | Heard |
|-|-|-|
| Door | 0 | a-50 b-60 c-70 d-80 e-85 |
| Deli | 6000 | a-50 b-60 c-70 d-80 e-60 |
| Exit | 7000 | a-80 b-70 c-60 d-50 |

- Input: walks link Door to Deli and Deli to Exit. A new track gets a scan each second, from a courier who walks at 1.25 m/s. It's Door's survey from 0 to 23 s, Deli's from 24 to 48 s, and Exit's from 52 s on.
- Right answer: no moved beacons. README.md says that "steady ones aren't blamed", except where the surveyor missed one or after a wrong pickup, and neither is so here. The scans that count against e score 0 at Deli.
- What it did: every fix from 26 s on reported e, for the hour that I tried, including the right ones at Deli and Exit.
- It's common in the simulated mall too. There I had the surveyor miss nothing, moved no beacon, and gave no pickup:

| Survey | Scans a second | Errands, of 100, that reported a beacon |
|-|-|-|
| Spots 4 m apart, as in the tests | 1 | 0 |
| The same | 4 | 5 |
| The same | 10 | 45 |
| The same, but one spot in ten has no readings | 1 | 17 |
| The same, but every other spot has no readings | 1 | 73 |
| One corridor on each floor, with spots 16 m apart | 1 | 50 |

### For the owner to decide
Each of these follows a rule in README.md or NOTES.md, or is outside what they promise, but could hurt a courier. I saw each happen.
- **A spot with no readings holds a track back, at one scan a second.** NOTES.md has the rule, but README.md advises such spots with no warning, and directions invite them at every bend. In a simulated corridor with surveyed spots 8 m apart, the courier was inside the circle in 94% of fixes. With an unsurveyed spot listed between each two, it was 31%, the mean error rose from 2.2 to 5.7 m, and `out_of_reach` from 1% of scans to 14%.
  - For a small case, take Door at x = 0 with a-50 b-60 c-70 d-80, Bend at 400 with no readings, and Deli at 800 with a-55 b-60 c-70 d-75, linked in turn. After Door's survey, Deli's each second gave Door, with a circle of 200 cm, for the hour that I tried. Every 2 s, it gave Deli at once. Without Bend, it gave Deli at the second scan.
- **Scanning more often makes a track worse.** README.md only gives accuracy for a scan every 1 to 3 s, and doesn't tell apps to keep to that. In the simulated mall, with fresh noise in each scan, the courier was inside the circle in 94% of fixes at one scan a second, 86% at four and 79% at ten. At ten, one fix missed by over 50 m, and `out_of_reach` lasted up to 25 s. `locate`, given each of those scans alone, had them inside in 98%.
- **One stray scan can take a track up an escalator that it can't come down.** A courier waited at the foot of one, 100 m from the stairs, and one scan was the top's survey. They got the wrong floor, then `out_of_reach` for 68 s, and then a fix that named stairs they never took. It didn't happen in 2,400 simulated waits, where floors sound well apart.
- **`locate` takes scans "in any order", but the order matters when two have the latest time.** A spot's survey and then an empty scan, both at 0 s, gave `too_few_beacons`. The other way round they gave a fix. An app that stamps its Wi-Fi and Bluetooth scans alike would meet this.
- **The survey's order can decide between a fix and `no_match`.** The scan a-50 b-60 c-70 d-82 scores 24 both at a Door that heard d-76 in place of d-82, and at a Corner that heard only a, b and c. It gets a fix if Door is listed first, and `no_match` if Corner is.
