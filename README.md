# locator
Satellite positioning fails inside a mall, so couriers lose minutes hunting for food counters. This Stet package tells them where they are. Your app gives it a survey of the radio beacons that can be heard at spots around the mall, and then the scans from a courier's phone. It answers with a floor and a likely area, or else says why it doesn't know. It also notices beacons that seem to have moved, and gives directions to a courier's counters.

## Follow a courier
Add the package to your project with `stet add PATH_TO_THIS_FOLDER indoor/locator`. Load the survey once, as a `Mall`. Then keep a `Track` for each courier, and give it each of their scans.

```stet
import indoor/locator { Link, Mall, Place, Reading, Scan, Spot, Track }

fn heard(a: Int, b: Int, c: Int, d: Int) -> List<Reading> {
  [("a", a), ("b", b), ("c", c), ("d", d)].map(((beacon, dbm)) => Reading { beacon, dbm })
}

fn main() {
  door = Place { name: "Door", floor: 0, x_cm: 0, y_cm: 0 }
  noodles = Place { name: "Noodles", floor: 1, x_cm: 1500, y_cm: 0 }
  spots = [
    Spot { place: door, readings: heard(-45, -60, -80, -88) },
    Spot { place: noodles, readings: heard(-85, -78, -50, -58) },
  ]

  var track = Track.new(Mall.new(spots, [Link { from: "Door", to: "Noodles", way: :stairs }]))

  // This phone hears everything about 6 dB quieter than the surveyor's did.
  (below, above) = (heard(-51, -66, -85, -94), heard(-91, -86, -57, -64))
  start = Clock.now()
  for (after, readings) in [(0s, below), (1s, above), (20s, above)] {
    match track.update(Scan { time: start + after, readings }) {
      :found(fix) => {
        for ride in fix.rides { Console.print("took the {ride.way.name} from {ride.from.name}") }
        Console.print("floor {fix.floor}, near {fix.nearest.name}")
      }
      :unknown(doubt) => Console.print("unknown: {doubt.name}")
    }
  }
}
```

That prints the lines below. The second scan is unknown because nobody could have got upstairs in a second.

```
floor 0, near Door
unknown: out_of_reach
took the stairs from Door
floor 1, near Noodles
```

A *link* joins two spots, and its way is `:walk`, `:stairs`, `:escalator` or `:elevator`. An escalator only goes from `from` to `to`, and the others go both ways. Scans only move a track along links, so link each spot to its neighbors. Taking a link to another floor is a *ride*.

A *fix* is an answer that places the courier. It has their `floor`, the `nearest` spot, and an `area`, which is a circle and the likely spots in it. It also has the `rides` since the last fix, and the `moved_beacons`.

To find it, the track gives each spot a *score* for the scan. Lower is better, and 0 is a perfect match. The scan's *best spot* is the one with readings that scores lowest, or the first listed of equals. When there's no fix, the answer has one of these doubts:

| Doubt | Why |
|-|-|
| `too_few_beacons` | The scan has fewer than `min_beacons` different beacons of the survey's. |
| `no_match` | Even its best spot isn't much like it. |
| `floor_unclear` | It's about as much like two floors, and the track can't tell them apart. |
| `out_of_reach` | It's like a spot that the courier can't have got to, or is unlikely to have so soon. |

These are all of the calls. For a longer example, run `stet run demo/main.stet`.

| Call | What it does |
|-|-|
| `Mall.new(spots, links)` | Loads a survey. Copies of a Mall share their memory. |
| `Track.new(mall, min_beacons: 4)` | Starts following a courier. |
| `track.update(scan)` | Answers for the next scan. |
| `track.confirm_pickup(counter, time)` | Puts the courier at the spot that has this name, and answers with that fix. |
| `track.route(now, request)` | Gives directions from the last fix's nearest spot. |
| `track.floor()` | Returns the floor of the last fix, if there is one. |
| `track.restart()` | Forgets every earlier scan and pickup, so that the next fix can be anywhere. |
| `mall.locate(scans)` | Answers for the latest of some scans, for an app that keeps no track. |
| `mall.route(start, request)` | Gives directions from the spot that has this name. |
| `mall.scores(readings)` | Returns every spot's score, in the survey's order. |

## What's proved, and what's only tested
The compiler proves these rules for every survey and every input:
- The scores are exactly those of a plain, slow version. A phone that hears everything louder or quieter gets the same ones.
- A scan that's accepted gets `too_few_beacons` if and only if it has too few.
- A track only changes floors by listed stairs, escalators and elevators, unless it's restarted. Each fix names rides that lead there from the last one's floor, with no escalator backward.
- Floors are never averaged. A fix's area has only surveyed spots on its floor, and is centered on their weighted mean.
- A scan or a pickup that's refused leaves the track exactly as it was, and so does an unknown answer or a request for directions. A restart leaves it exactly as a new one is.
- Directions lead from the start through every stop, and end at an exit if any were given. They take only listed links, with no escalator backward and nothing that's closed or avoided. No such route is quicker, and the answer is only `no_route` if there's none.

These things are only tested:
- **A fix is near where the courier really is.** In a simulated mall with spots 4 m apart and a scan every 1 to 3 s, the mean error is under 4 m, the floor is right in 99% of fixes, and the courier is inside the circle in at least 85%.
- **A track that has had a fix gets another.** It usually does, and a courier who stands still keeps theirs.
- **A track chooses the right floor, likely spots and doubt.** Its answers are compared with a plain version's, in generated malls that are full of ties and at the ends of the ranges. So is the built program, on x86-64, with and without AVX-512.
- **A phone's loudness, the order of its readings and unknown beacons change no answer.**
- **Moved beacons are found, and steady ones seldom get blamed.**

"The finer rules" lists what else is proved, subject by subject. Whatever this page doesn't call proved is only tested. No proof says that a call ends, or covers running out of memory, and they all take the claims of Stet's own libraries as given.

## Warnings
- **It hasn't been tried on a real survey.** The weights and thresholds were only checked on the simulated mall, whose floors each take 14 dB off a signal. The floor is wrong far more often where they take less, as in an atrium.
- **A wrong floor can last for good.** A track keeps spots on one floor, so small leads for another don't add up. Where floors sound alike, `floor_unclear` can last for good too, even if the links are right.
- **So can a wrong spot,** if it scores less than 48 worse than the best spot and no pickup corrects it.
- **A place that wasn't surveyed can get a fix,** since a scan is only compared with the surveyed spots.
- **Scan at most once a second.** Scanning more often makes a track worse. In the simulated mall, the courier was inside the circle in 94% of fixes at one scan a second, and 79% at ten.
- **Order matters among scans with the same time.** A track takes them as they're given, and so does `locate`, which answers for the last of them. So put what a phone heard at one time, such as Wi-Fi and Bluetooth, in one scan.
- **Spots with no readings shrink the circle.** It reaches halfway along a likely spot's longest walk, even if that ends at such a spot. So the courier is outside it more often.
- **A spot with a few readings can cause `no_match`.** If the surveyor heard fewer than `min_beacons` there, it's never a scan's answer, but it can outscore the right one. Unless couriers go there, list it with no readings.
- **Noise can get a steady beacon blamed,** and so can a spot where the surveyor missed it. Take a report as a hint.
- **A track never restarts by itself.** If `out_of_reach` lasts, a link is missing or the track is in the wrong place, so restart it. Do that after a jump in the phone's clock too. The package has no clock, so a fix whose time is far in the future, even a pickup's, makes later scans and pickups stale.
- **Confirming the wrong counter misleads the track.** Nothing checks a pickup against the scans. Directions then start at the wrong counter, and later scans get `out_of_reach` or a wrong fix, which can last for good where two counters sound alike. To put that right, confirm the right counter, or restart the track.
- **Directions can start where the courier no longer is.** They use the last fix for up to 30 s, even if every scan since has been unknown, so look at the route's `fix_time`.

## The finer rules
### Surveys
A strength has to be from -127 to -1 dBm, in a survey or a scan. So leave out the 0 or 127 that phones report when they have no measurement.

A spot with no readings is a *passage*: only somewhere to pass through, such as a bend. It has a score, but is left out wherever scores are compared, and is never in a scan's fix. A way through passages holds a courier back no more than one link that takes as long, and passages that lead nowhere change no answer. Pickups and directions treat a passage like any other spot.

These rules are proved:
- A survey is refused if and only if it has a bad strength (`BadStrength`), or a repeated or unknown name, a walk that changes floors or a ride that doesn't (`BadPlan`).
- The mall has exactly the survey's places, beacons and strengths. Each link can be taken in the directions that it allows, and there are no other ways.

### Scores
The phone's bias at a spot is the median difference over the beacons that both heard, and it's removed first. Then each known beacon has a gap in dB, which is capped at 20, and the score is the weighted sum of those. If the two have no beacon in common, every gap is 20.

| The beacon was heard by | Its gap | Weight |
|-|-|-|
| Both | The difference | 4 |
| Only the phone | 6, plus how far it is above the faintest that the surveyor heard there | 4 |
| Only the surveyor | How far it should have been above the faintest that the phone heard | 1 |

It's proved that a spot's own survey scores 0 there. An update doesn't score every spot, but it's proved that the scores it uses are exact, and so is the best spot's.

### Scans
A track takes a courier to move at up to 3 m/s along links, with 10 m more for each ride. These rules are proved:
- A scan is refused if and only if it has a bad strength, or is older than the last fix (`StaleScan`).
- A track with no fix yet gets one from a *clear match*, at a spot with the best score. That's a scan with enough beacons, whose best score is under 24, with every other floor at least 48 behind.
- The nearest spot scores within 120 of the best spot. No other floor has a spot that beats every spot on the fix's floor by 48 or more.
- A fix is *weak* if its nearest spot scores 48 or more worse than the best spot. A run of weak fixes never lasts 10 s. Only a fix that isn't weak, a pickup or a restart ends the run.
- There was time to get to the nearest spot, by listed walks and just the fix's rides, from a spot that the track still thought possible at the last fix. That can be far outside the last fix's area, and the courier may already have been partway along the first link, or along a way through passages. So a fix can still jump.
- Once the last fix is 30 s old, a scan doesn't get `out_of_reach` if there's been time since then to get from that fix's nearest spot to the scan's best spot.
- The circle's radius is at least 200 cm.
- A scan that scores 0 at some spot counts against no beacon.

The rest is only tested, including which spots count as possible, how a link's length is measured, and that the circle covers the likely spots. A scan whose fix would trail too far, or be weak for too long, gets `out_of_reach`. One that's spared that doubt by the 30 s rule gets a fix at its best spot, with the rides, or `floor_unclear` if a new track would get that.

### Repeats
Give each scan the time when it was heard, not when it was fetched, since phones hand back their cached scan when they have no new one. A scan is a *repeat* if it has the same time as the last fix's scan, and the same surveyed beacons at the same strengths. The order of its readings, unknown beacons and a beacon's weaker duplicates don't matter.

It's proved that a repeat gets the last fix again, with no rides, and leaves the track exactly as it was. Any other scan counts as new evidence, even if it has the same readings at a later time, or repeats the scan of an earlier fix.

### Locating with no track
`locate` runs a new track through the scans, in order of time, and gives that track's last answer. Nothing ties one call's floor to the next's. These rules are proved:
- It's refused if and only if a scan has a bad strength.
- Its answer keeps a track's rules on too few beacons, on the area, and on how far the nearest spot and its floor can trail the best spot.
- A lone scan that's a clear match gets a fix.
- Its rides are listed ones that lead in turn to the fix's floor.

### Pickups
When a courier collects an order, the app knows which counter they're at, and can tell their track.

```stet
import indoor/locator { Link, Mall, Place, Reading, Request, Scan, Spot, Track }

fn main() {
  heard = [("a", -80), ("b", -70), ("c", -60), ("d", -50)]
  readings = heard.map(((beacon, dbm)) => Reading { beacon, dbm })
  spots = [
    Spot { place: Place { name: "Wok", floor: 0, x_cm: 1000, y_cm: 0 }, readings },
    Spot { place: Place { name: "Tea", floor: 0, x_cm: 7000, y_cm: 0 }, readings },
  ]

  var track = Track.new(Mall.new(spots, [Link { from: "Wok", to: "Tea" }]))
  now = Clock.now()
  if track.update(Scan { time: now, readings }) is :found(guess) {
    Console.print("the scan says {guess.nearest.name}")
  }

  fix = track.confirm_pickup("Tea", now + 1s)
  Console.print("the pickup says {fix.nearest.name}, within {fix.area.radius_cm} cm")
  if track.route(now + 2s, Request { stops: ["Wok"] }) is :found(route) {
    Console.print("from {route.start.name}, the next order is {route.time_ms} ms away")
  }
}
```

That's demo/pickup.stet. Run it with `stet run demo/pickup.stet`, and it prints:

```
the scan says Wok
the pickup says Tea, within 3000 cm
from Tea, the next order is 48000 ms away
```

The track takes the counter as where the courier is, however far it is from the last fix and however soon, and needs no earlier fix. It's proved that a pickup fails with `BadPickup` if and only if one of these applies, and only tested that it names the right one:

| Refusal | Why |
|-|-|
| `unknown_spot(name)` | No spot has that name. |
| `stale(time, last_fix)` | It's older than the last fix. The same time is fine. |
| `no_ride(from_floor, to_floor)` | The counter is on another floor, and no route leads there from the last fix's nearest spot. |

**`no_ride` can mean a missing walk,** though its message only speaks of rides. A link of any way may be missing, or the track may be in the wrong place. Restart the track, and give the pickup again.

These rules are proved too:
- The fix's nearest spot is the counter. Its area has only that spot, with a radius of at least 200 cm.
- It becomes the last fix, at the pickup's time. Later scans go on from the counter alone, and the courier can't have left it before that time. No scan is a repeat of it.
- Directions then start at the counter, until the next fix or a restart, or until the pickup is too old for them.
- It doesn't change the track's evidence of which beacons have moved.
- Its rides all lie on one quickest route from the last fix's nearest spot to the counter, though the courier needn't have had time for it, and may have gone another way.

It's only tested that those are just the rides that directions give, that the circle is the usual one, and that the fix reports the beacons that already seem to have moved.

### Directions
```stet
import indoor/locator { Link, Mall, Place, Request, Spot }

fn spot(name: Str, floor: Int, x_cm: i32) -> Spot {
  Spot { place: Place { name, floor, x_cm, y_cm: 0 }, readings: [] }
}

fn main() {
  escalator = Link { from: "Door", to: "Noodles", way: :escalator }
  spots = [spot("Door", 0, 0), spot("Tacos", 0, 2000), spot("Noodles", 1, 1500)]
  stairs = Link { from: "Tacos", to: "Noodles", way: :stairs }
  mall = Mall.new(spots, [escalator, stairs, Link { from: "Door", to: "Tacos" }])

  request = Request { stops: ["Tacos", "Noodles"], exits: ["Door"], closed: [escalator] }
  match mall.route("Door", request) {
    :found(route) => {
      for leg in route.legs {
        names = leg.places.map(place => place.name).join(" to ")
        Console.print("{leg.way.name} from {names}: {leg.time_ms} ms")
      }

      for stop in route.stops {
        Console.print("at {stop.place.name} after {stop.time_ms} ms")
      }
    }
    :no_route(stops) => Console.print("no route; cut off: {stops.join(", ")}")
    :not_located => Console.print("no recent fix")  // Only a track gives this.
  }
}
```

That's demo/route.stet. Run it with `stet run demo/route.stet`, and it prints:

```
walk from Door to Tacos: 16000 ms
stairs from Tacos to Noodles: 19000 ms
stairs from Noodles to Tacos: 19000 ms
walk from Tacos to Door: 16000 ms
at Tacos after 16000 ms
at Noodles after 35000 ms
```

Each of a `Request`'s fields is optional.

| Field | What it is |
|-|-|
| `stops` | Spots to visit, in whichever order is quickest. A repeated one counts once. |
| `exits` | Spots, at any one of which the route ends. With none, it ends at its last stop, or else at its start. |
| `avoid` | Ways not to take, such as `[:stairs, :escalator]` for a cart. |
| `closed` | Links not to take. Each closes every listed link of its way between its two spots, in both directions. For an escalator it's only the direction given. |

A route has its `start`, `end` and `time_ms`, its `stops` in order with the time to reach each, and its `legs`. A leg is a longest run of links of one way, cut at each stop. It has its `way`, its `places` with both ends, its `length_cm` and its `time_ms`.

These rules are proved:
- A request fails with `BadRequest` if and only if it names an unknown spot, closes a link that isn't listed, avoids walks or has more than 8 different stops. That comes before any other answer.
- A track answers `not_located` if and only if it has no fix, or its last is more than 30 s before or after `now`. Otherwise the route gives that fix's time, as its `fix_time`, and starts at its nearest spot.
- The legs join up, and their lengths and times are exact. A link's length is the straight line across the plan, rounded up to a centimeter, and it takes 8 ms a centimeter. Each stairs link adds 15 s, each escalator 10 s and each elevator 5 s. An elevator leg also has one wait of 40 s. Stops take no time.
- Each name in `no_route(stops)` is a stop that can't be reached from the start at all. There may be none.

It's only tested that `no_route` names all such stops, in the app's order, that a refusal names the right reason, and which time a stop gets if the route passes it twice. So is the rule for ties: of equally quick orders, the route takes the one whose first stop was listed earliest, then its second and so on, and then the earliest listed exit.

These times, and what a request avoids or closes, only shape that route. A track still follows a courier who runs, or takes a closed link.

### Panics
It's proved that `scores` never panics, and that the calls below can only panic in these places. The last column isn't proved.

| Call | Where | When |
|-|-|-|
| `Mall.new` | `count_of`, and the sum of the names' sizes | A survey has billions of spots, links, beacons or readings. |
| `update`, `locate` | `add_ms`, `next_ride_code` | A journey takes two million years, or a search takes four billion rides. |
| | `area.around` | Tens of millions of spots are likely at once. |
| | `search_again` | Never, unless a search with no aim misses a spot that an aimed one found. |
| `confirm_pickup` | `area.around` | Never, for its one spot. |
| `route`, `confirm_pickup` | `add_ms`, `count_of` | A route that it considers takes two million years, or a search finds four billion paths. |

## Speed
These are medians from one core of a shared Intel Xeon. The mall has five floors, 20,000 spots and 2,500 beacons, and a scan has about 35 known and 10 unknown ones. The loaded mall takes about 7 MB, and a track about 600 bytes.

To measure a row, build its program, as in `stet build bench/load.stet -o tmp/load && tmp/load 40 100 200`. The times in brackets are for a build with `--no-avx512`.

| Job | Time | Program |
|-|-|-|
| Loading the survey | 16 ms (16 ms) | `load 40 100 200` |
| An update, with a silence of a minute or two once in 100 scans | 7.0 µs (8.4 µs) | The same |
| `locate`, with 10 scans | 77 µs (96 µs) | The same |
| An update for a courier who waits where most spots are passages | Up to about 50 µs | `passages 30` |
| `scores`, which takes the plain version 8 ms | 36 µs (55 µs) | `main 5 40 100` |
| A route to one random stop | 0.64 ms, and at worst 2.7 | `routes 301` |
| The same, with four exits | 1.9 ms, and at worst 4.3 | The same |
| A route to eight stops | 14 ms, and at worst 18 | The same |
| A pickup | 1 to 3 µs, or 0.9 ms if it changes floors | `pickups 2000 10` |

The survey's order hardly matters. A survey whose coordinates say nothing about what's heard gets the right answers, but slowly.

## Changing the package
locator.stet has the calls and their claims. The claims' terms are in terms/, their proofs are in proofs/, and those that compare two calls are in tests/laws.stet. NOTES.md has the rules that must always hold, and a few that this page leaves out.

| Job | How it's done | Start with |
|-|-|-|
| Scoring | Spots are grouped by their coordinates into blocks of 64, which vector code scores at once. A cheap bound shows that most blocks can't matter, so an update scores about three. | comparison.stet |
| Placing | A search through the links finds where the courier could be. If that's much of the mall, it heads for the best spot, and stops when no other can change the answer. | placing.stet, weighing.stet |
| Directions | It takes one search from the start and one from each stop, and then a table of the least time for each set of stops. | directions.stet |

The plain versions are the exact definitions: tests/plain.stet for scores, tests/plain_track.stet for a track and tests/plain_route.stet for directions. Each rule's tests are in the file in tests/ that's named for it, and the malls that they share are in tests/malls/.

An app's release proves the claims that it relies on again, which takes a few minutes the first time. To check that it can, run `slow/releases.sh` after changing any code or proof. That releases each of this page's examples, and a program that makes every call, from a project of its own.
