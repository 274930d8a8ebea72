# locator
A Stet package that places a courier inside a mall. It compares their phone's radio scan with every surveyed spot, allows for missing beacons and for louder or quieter phones, and follows the mall's walkable connections. It answers with a floor, a likely area and any beacons that seem to have moved, or else says why it doesn't know. It also gives the quickest route to a courier's counters, and puts them at the counter where they confirm a pickup.

Add it to your project with `stet add PATH_TO_THIS_FOLDER indoor/locator`.

```stet
import indoor/locator { Link, Mall, Place, Reading, Scan, Spot, Track }

fn heard(a: Int, b: Int, c: Int, d: Int) -> List<Reading> {
  [("a", a), ("b", b), ("c", c), ("d", d)].map(((beacon, dbm)) => Reading { beacon, dbm })
}

fn main() {
  door = Place { name: "Door", floor: 0, x_cm: 0, y_cm: 0 }
  noodles = Place { name: "Noodles", floor: 1, x_cm: 1500, y_cm: 0 }
  spots = [
    Spot { place: door, readings: heard(-45, -60, -80, -88) },
    Spot { place: noodles, readings: heard(-85, -78, -50, -58) },
  ]

  var track = Track.new(Mall.new(spots, [Link { from: "Door", to: "Noodles", way: :stairs }]))
  match track.update(Scan { time: Clock.now(), readings: heard(-91, -86, -57, -64) }) {
    :found(fix) => Console.print("floor {fix.floor}, near {fix.nearest.name}")
    :unknown(doubt) => Console.print("unknown: {doubt.name}")
  }
}
```

That prints `floor 1, near Noodles`. demo/main.stet follows a whole errand. To see it, run `stet build demo/main.stet -o tmp/demo && tmp/demo`.

## Calls
| Call | What it does |
|-|-|
| `Mall.new(spots, links)` | Loads a survey. It fails with `BadPlan` for a repeated or unknown name, a walk that changes floors or a ride that doesn't. Copies of a Mall share their memory. |
| `Track.new(mall, min_beacons: 4)` | Starts following a courier. |
| `track.update(scan)` | Answers for the next scan. It fails with `StaleScan` if that's older than the last fix. |
| `track.confirm_pickup(counter, time)` | Puts the courier at the spot that has this name, and answers with that fix. |
| `track.restart()` | Forgets every earlier scan and pickup, so that the next fix can be anywhere. |
| `track.floor()` | The floor of the last fix, if there is one. |
| `mall.locate(scans)` | Runs a new track through recent scans, in order of time, and answers for the latest. Nothing ties one call's floor to the next's. |
| `mall.scores(readings)` | The comparison score of every spot, in the survey's order. |
| `mall.route(start, request)` | Gives directions from the spot that has this name. |
| `track.route(now, request)` | Gives directions from the last fix's nearest spot. It never changes the track. |

A strength outside -127 to -1 dBm fails with `BadStrength`, so leave out the 0 or 127 that phones report when they have no measurement.

Give each scan the time when it was heard, not when it was fetched, since phones hand back their cached scan when they have no new one. A scan is a *repeat* if it has the same time as the last fix's scan, and the same surveyed beacons at the same strengths. The order of its readings, unknown beacons and a beacon's weaker duplicates don't matter. A repeat gets the last fix again, with no rides, and leaves the track as it was. The same readings at a later time count as new evidence, and so does any scan but the last fix's.

A link's way is `:walk`, `:stairs`, `:escalator` or `:elevator`. An escalator only goes from `from` to `to`, and the others go both ways. Scans only move a track along links, so link each spot to its neighbors.

A spot with no readings is only somewhere to pass through, such as a bend. A way through such spots holds a courier back no more than one link that takes as long, since they may already be partway along it. A scan's *best spot* is the one with readings that scores lowest, or the first listed of equals. A spot with none still has a score, but is never a rival to it, or in a scan's fix.

A fix has the `floor`, the `nearest` spot, an `area` (a circle whose radius is at least 200 cm, and the likely spots in it), the `rides` that changed floors since the last fix, and `moved_beacons`. Otherwise the answer is unknown:

| Doubt | Why |
|-|-|
| `too_few_beacons` | The scan has fewer than `min_beacons` of the survey's beacons. |
| `no_match` | Even its best spot isn't much like it. |
| `floor_unclear` | It's about as much like two floors, and the track can't tell them apart. |
| `out_of_reach` | It's like a spot that the courier can't have got to, or is unlikely to have so soon. If it lasts, a link is missing or the track is in the wrong place, so restart it. |

`out_of_reach` passes once the last fix is 30 s old, and there has been time since then to get from its nearest spot to the scan's best spot. That's by listed links at 3 m/s, with 10 m more for each ride. The scan then gets a fix at its best spot, with the rides, or `floor_unclear` if a new track would get that.

A fix is *weak* if its nearest spot scores 48 or more worse than the scan's best spot. A scan that would add to a run of weak fixes, 10 s or more after the first of them, gets `out_of_reach` instead. Only a fix that isn't weak, such as a pickup's, or a restart, ends the run.

## Pickups
When a courier collects an order, the app knows which counter they're at, and can tell their track.

```stet
import indoor/locator { Link, Mall, Place, Reading, Request, Scan, Spot, Track }

fn main() {
  heard = [("a", -80), ("b", -70), ("c", -60), ("d", -50)]
  readings = heard.map(((beacon, dbm)) => Reading { beacon, dbm })
  spots = [
    Spot { place: Place { name: "Wok", floor: 0, x_cm: 1000, y_cm: 0 }, readings },
    Spot { place: Place { name: "Tea", floor: 0, x_cm: 7000, y_cm: 0 }, readings },
  ]

  var track = Track.new(Mall.new(spots, [Link { from: "Wok", to: "Tea" }]))
  now = Clock.now()
  if track.update(Scan { time: now, readings }) is :found(guess) {
    Console.print("the scan says {guess.nearest.name}")
  }

  fix = track.confirm_pickup("Tea", now + 1s)
  Console.print("the pickup says {fix.nearest.name}, within {fix.area.radius_cm} cm")
  if track.route(now + 2s, Request { stops: ["Wok"] }) is :found(route) {
    Console.print("from {route.start.name}, the next order is {route.time_ms} ms away")
  }
}
```

That's demo/pickup.stet. Run it with `stet run demo/pickup.stet`, and it prints:

```
the scan says Wok
the pickup says Tea, within 3000 cm
from Tea, the next order is 48000 ms away
```

The track takes the counter as where the courier is, however far it is from the last fix and however soon. It needs no earlier fix, and the spot needs no readings. The fix's area has only that spot, with the usual circle.

It counts as the last fix, at the pickup's time. So directions start there for 30 s, older scans are stale, and later scans go on from that spot alone, with no head start. A pickup has no scan, so it isn't weak, and it doesn't change which beacons seem to have moved. Its fix reports those that already do.

**Confirming the wrong counter misleads the track.** Nothing checks a pickup against the scans. Directions then start at the wrong counter, and later scans get `out_of_reach` or a wrong fix, which can last for good where two counters sound alike. To put that right, confirm the right counter, or restart the track.

A pickup on another floor needs a route from the last fix's nearest spot to the counter. Its fix's `rides` are those that directions give for that, and it takes as long to answer as they do. The courier may have taken others.

A pickup that fails with `BadPickup` leaves the track as it was:

| Refusal | Why |
|-|-|
| `unknown_spot(name)` | No spot has that name. |
| `stale(time, last_fix)` | It's older than the last fix. The same time is fine. |
| `no_ride(from_floor, to_floor)` | The counter is on another floor, and no route leads there from the last fix's nearest spot. A link is missing or the track is in the wrong place, so restart it, and give the pickup again. |

## Directions
```stet
import indoor/locator { Link, Mall, Place, Request, Spot }

fn spot(name: Str, floor: Int, x_cm: i32) -> Spot {
  Spot { place: Place { name, floor, x_cm, y_cm: 0 }, readings: [] }
}

fn main() {
  escalator = Link { from: "Door", to: "Noodles", way: :escalator }
  spots = [spot("Door", 0, 0), spot("Tacos", 0, 2000), spot("Noodles", 1, 1500)]
  stairs = Link { from: "Tacos", to: "Noodles", way: :stairs }
  mall = Mall.new(spots, [escalator, stairs, Link { from: "Door", to: "Tacos" }])

  request = Request { stops: ["Tacos", "Noodles"], exits: ["Door"], closed: [escalator] }
  match mall.route("Door", request) {
    :found(route) => {
      for leg in route.legs {
        names = leg.places.map(place => place.name).join(" to ")
        Console.print("{leg.way.name} from {names}: {leg.time_ms} ms")
      }

      for stop in route.stops {
        Console.print("at {stop.place.name} after {stop.time_ms} ms")
      }
    }
    :no_route(stops) => Console.print("no route; cut off: {stops.join(", ")}")
    :not_located => Console.print("no recent fix")  // Only a track gives this.
  }
}
```

That's demo/route.stet. Run it with `stet run demo/route.stet`, and it prints:

```
walk from Door to Tacos: 16000 ms
stairs from Tacos to Noodles: 19000 ms
stairs from Noodles to Tacos: 19000 ms
walk from Tacos to Door: 16000 ms
at Tacos after 16000 ms
at Noodles after 35000 ms
```

Each of a `Request`'s fields is optional, and spots with no readings serve like any other.

| Field | What it is |
|-|-|
| `stops` | Spots to visit, in whichever order is quickest. A repeated one counts once. |
| `exits` | Spots, at any one of which the route ends. With none, it ends at its last stop, or else at its start. |
| `avoid` | Ways not to take, such as `[:stairs, :escalator]` for a cart. |
| `closed` | Links not to take. Each closes every listed link of its way between its two spots, in both directions. For an escalator it's only the direction given. |

A request fails with `BadRequest` for an unknown spot, a closed link that isn't listed, avoiding walks, or more than 8 different stops. That comes before any other answer.

| Answer | What it means |
|-|-|
| `found(route)` | The route has its `start`, `end` and `time_ms`, its `stops` in order with the time to reach each, and its `legs`. A track's also has the `fix_time`. |
| `no_route(stops)` | There's no whole route. It names the stops that can't be reached from the start at all, in the app's order, and there may be none. |
| `not_located` | The track has had no fix since it began or was restarted, or its last is more than 30 s from `now`, in either direction. |

A leg is a longest run of links of one way, cut at each stop. It has its `way`, its `places` with both ends, its `length_cm` and its `time_ms`.

A link's length is the straight line across the plan, rounded up to a centimeter, and it takes 8 ms a centimeter. Each stairs link adds 15 s, each escalator 10 s and each elevator 5 s. An elevator leg also has one wait of 40 s. Stops take no time. Of equally quick orders, the route takes the one whose first stop was listed earliest, then its second and so on, and then the earliest listed exit.

These times, and what a request avoids or closes, only shape that route. A track still follows a courier who runs, or takes a closed link.

## Limits
- A track's route starts at its last fix for up to 30 s, even if every scan since has been unknown. The courier may have moved on by then, so look at the route's `fix_time`.
- **Scan at most once a second.** Scanning more often makes a track worse. In the simulated mall, the courier was inside the circle in 94% of fixes at one scan a second, and 79% at ten.
- **Spots with no readings shrink the circle.** It reaches halfway along a likely spot's longest walk, even if that ends at such a spot. So the courier is outside it more often.
- **Order matters among scans with the same time.** A track takes them as they're given, and so does `locate`, which answers for the last of them. So put what a phone heard at one time, such as Wi-Fi and Bluetooth, in one scan.
- **Noise can still get a steady beacon blamed,** and so can a spot where the surveyor missed it. Take a report as a hint.
- A fix that trails the best spot by under 48 may stay at the wrong spot for good, unless a pickup corrects it.
- **A wrong floor can last for good.** A track keeps spots on one floor, and a fix's rides are those since the last fix. So small leads for another floor don't add up, and where floors sound alike, as in an atrium, it can go on naming the wrong one.
- A spot where the surveyor heard fewer than `min_beacons` is never a scan's answer, but it can outscore the right one and cause `no_match`. Unless couriers go there, list it with no readings.
- A track never restarts by itself. The app has to restart it after a lasting `out_of_reach`, or a jump in the phone's clock. The package has no clock, so a fix whose time is far in the future, even a pickup's, makes later scans and pickups stale.
- Fewer than four known beacons is too few, unless the app chooses another `min_beacons`.
- Only `scores` works out every spot's score. An update rules most spots out by an exact bound, and answers as if it had scored them all.
- There's no real survey to tune against, so the weights and thresholds were only checked on a simulated mall.

## Scores
Lower is better, and 0 is a perfect match. The phone's bias at a spot is the median difference over the beacons that both heard, and it's removed first. Then each known beacon has a gap in dB, which is capped at 20:

| The beacon was heard by | Its gap | Weight |
|-|-|-|
| Both | The difference | 4 |
| Only the phone | 6, plus how far it is above the faintest that the surveyor heard there | 4 |
| Only the surveyor | How far it should have been above the faintest that the phone heard | 1 |

If they have no beacon in common, every gap is 20. tests/plain.stet is the exact definition.

## Speed
These are for a five-floor mall of 20,000 spots and 2,500 beacons, with about 35 known and 10 unknown ones in a scan. They're medians from one core of a shared Intel Xeon. The order of the survey hardly matters.

| Job | With AVX-512 | Without |
|-|-|-|
| Loading the survey | 16 ms | 16 ms |
| An update, over errands with a silence of a minute or two once in 100 scans | 7.0 µs | 8.4 µs |
| `locate`, with 10 scans | 77 µs | 96 µs |
| `scores`, for every spot, which takes the plain version 8 ms | 36 µs | 55 µs |

Where few spots have readings, a courier who waits has more of the mall in reach, and an update takes up to about 50 µs. bench/passages.stet measures that.

The loaded mall takes about 7 MB, and a track about 600 bytes.

To measure the first three, run `stet build bench/load.stet -o tmp/load && tmp/load 40 100 200`. For the last, run `stet build bench/main.stet -o tmp/bench && tmp/bench 5 40 100`. Build with `--no-avx512` for the last column.

These are for routes between random spots of the same mall. Each is worked out afresh, and nearer stops take less time.

| Route | Median | Slowest of 301 |
|-|-|-|
| One stop | 0.64 ms | 2.7 ms |
| One stop and four exits | 1.9 ms | 4.3 ms |
| Eight stops, with or without four exits | 14 ms | 18 ms |

To measure them, run `stet build bench/routes.stet -o tmp/routes && tmp/routes 301`.

A pickup in that mall takes 1 to 3 µs, or 0.9 ms if it changes floors. To measure that, run `stet build bench/pickups.stet -o tmp/pickups && tmp/pickups 2000 10`.

## How it works
- Spots are grouped by their coordinates into blocks of 64, which vector code scores at once (blocks.stet, kernel.stet). A survey whose coordinates say nothing about what's heard gets the right answers, but slowly.
- An update compares the scan with every block, in only as much detail as its answer needs. A cheap vector bound shows that most blocks can't matter, and about three are scored in full (bounds.stet, query.stet, comparison.stet).
- After a silence, or a long way through spots with no readings, the search through the links heads for the best match, and stops when no other spot can change the answer (reach.stet, weighing.stet).

None of that changes an answer. tests/plain_track.stet scores every spot and searches every link, and is the exact definition.

A route takes one search from its start and one from each stop (paths.stet), and then a table of the least time for each set of stops (order.stet, directions.stet). A pickup on another floor takes one such search.

## What's proved
The rules below are proved, except where they say otherwise. Two things aren't:
- **That a fix is where the courier really is.** The rules only compare a scan with the surveyed spots, so a scan from somewhere that wasn't surveyed can get a fix too.
- **That a track which has had a fix, or a pickup, gets one from a later scan.** It usually does, but `floor_unclear` can last for good even where the links are right.

The claims are on the calls in locator.stet, in the terms of rules.stet, journey.stet and scoring.stet, and for routes, of errand.stet, directions.stet and route_rules.stet. Those that compare two calls are in tests/laws.stet. Wherever a rule compares scores, it leaves out spots with no readings.

An app's release proves the claims that it relies on again, which takes a few minutes the first time. To check that it can, run `slow/releases.sh` after changing any code or proof here. That releases each of this page's examples, and a program that makes every call, from a project of its own.

**Scores**
- `Mall.scores` equals the plain version's scores exactly, for every survey and scan.
- An update doesn't score every spot, but the scores that it uses are exact, and so is the best spot's score that it compares them with.
- A phone that hears everything louder or quieter gets the same scores, and a spot's own survey scores 0 there.

**Loading**
- A survey is refused if and only if it has a bad strength, a repeated or unknown name, a walk that changes floors or a ride that doesn't.
- The mall has exactly the survey's places, beacons and strengths. Each link can be taken in the directions that it allows, and there are no other ways.

**`Track.update`**
- Unless a track is restarted, each fix is on the last one's floor, or its `rides` are listed stairs, escalators and elevators that lead from that floor to this one. No escalator is taken backward.
- There was time to get to the nearest spot at 3 m/s, by listed walks and just those rides, from one of the spots that the track still thought possible at the last fix. Those can be far outside that fix's area, and the courier may already have been partway along the first link, or along a way through spots with no readings. So a fix can still jump. Which spots count as possible, and how a link's length is measured, are only tested.
- An accepted scan is answered with `too_few_beacons` if and only if it has fewer than `min_beacons` different surveyed beacons.
- A fix's area has only surveyed spots on the fix's floor, and its center is their weighted mean. So floors are never averaged. Its radius is at least 200 cm.
- The nearest spot scores within 120 of the scan's best spot. No other floor has a spot that beats every spot on the fix's floor by 48 or more.
- A courier is never kept for 10 s, fix after fix, at spots that score 48 or more worse than the best. A pickup or a restart starts the count again.
- Once the last fix is 30 s old, a scan doesn't get `out_of_reach` if there's been time since then to get from that fix's nearest spot to the scan's best spot. What it gets instead is only tested.
- A scan that scores 0 at some spot, as that spot's own survey does, counts against no beacon. The rest of the rule for moved beacons is only tested.
- The last fix's scan, given again, gets that fix with no rides, and leaves the track exactly as it was. So it changes no later answer. This ends at the next fix or pickup, even one with the same time. That other scans at the same time count as new is only tested.
- A track with no fix yet gets one from a *clear match*, at a spot with the best score. That's a scan with enough beacons, whose best score is under 24, with every other floor at least 48 behind.
- A scan is refused if and only if it's stale or has a bad strength. One that's refused or unknown leaves the track exactly as it was, and `restart` leaves it exactly as a new one is.

**`Track.confirm_pickup`**
- A pickup is refused if and only if its spot is unknown, it's older than the last fix, or it's on another floor and no route leads there from that fix's nearest spot. It then leaves the track exactly as it was. That the refusal names the right reason is only tested.
- Its fix's nearest spot is the counter. The area has only that spot, and is centered on it, with a radius of at least 200 cm. The exact radius is only tested.
- It becomes the last fix, at the pickup's time. Later scans go on from the counter alone, and the courier can't have left it before that time. The fix isn't weak, and no scan is a repeat of it.
- Directions then start at the counter, whatever scans are refused or unknown, until the next fix or a restart, or until the pickup is more than 30 s from now.
- It doesn't change the track's evidence of which beacons have moved. That its fix reports the right ones is only tested.
- Its fix is on the last one's floor, or its `rides` are listed ones that lead from that floor to this one, with no escalator backward. They all lie on one quickest route from the last fix's nearest spot to the counter, though the courier needn't have had time for it. That they're just the rides that directions give is only tested.

**`Mall.locate`**
- It's refused if and only if a scan has a bad strength.
- Its answer to the latest scan keeps `update`'s rules on too few beacons, on the area, and on how far the nearest spot and its floor can trail the best score. That it keeps those on weak fixes and repeats is only tested.
- A lone scan that's a clear match gets a fix.
- Its rides are listed ones that lead in turn to the fix's floor. That they start on the floor of the fix before is only tested.

**`Mall.route` and `Track.route`**
- A route leads from its start through every stop, and ends at an exit if there are any. It takes only listed links, with no escalator backward and nothing that's closed or avoided.
- Its legs join up, and every length and time in it is exactly as "Directions" says. If it passes a stop twice, which of those times the stop gets is only tested.
- No such route is quicker, and the answer is only `no_route` if there's none.
- Each name in `no_route` is a stop that no route leads to. That it names all of those, in order, is only tested.
- A request is refused if and only if it names an unknown spot, closes a link that isn't listed, avoids walks or has more than 8 different stops. That the refusal names the right reason is only tested.
- A track answers `not_located` if and only if it has no fix, or its last is more than 30 s before or after now. Otherwise the route starts at that fix's nearest spot, and gives that fix's time.
- Asking never changes a track. That needs no claim, since `route` only has the track to read, and the compiler enforces that.

**Panics.** `Mall.scores` never panics. The calls below can only panic in these places. The places are proved, and the last column isn't:

| Call | Where | When |
|-|-|-|
| `Mall.new` | `count_of`, and the sum of the names' sizes | A survey has billions of spots, links, beacons or readings. |
| `update`, `locate` | `add_ms`, `next_route` | A route takes two million years, or a search takes four billion rides. |
| | `area.around` | Tens of millions of spots are likely at once. That it has no other panic is only tested. |
| | `search_again` | A search with no aim misses a spot that an aimed one found. That it can't is only tested. |
| `confirm_pickup` | `area.around` | Never, for its one spot, but that's only tested. |
| `route`, `confirm_pickup` | `add_ms`, `count_of` | A route that it considers takes two million years, or a search finds four billion paths. |

No proof says that a call ends, or covers running out of memory. They take the claims of Stet's own libraries as given.

## What's only tested
- Every answer of a track, to scans and to pickups, equals tests/plain_track.stet's, and `locate` gives a track's last answer. So it's only tested that stopping the search early changes nothing, and that the right floor, likely spots and doubt are then chosen. The tests use generated malls that are full of ties, and the ends of the ranges.
- The search gives each spot in reach its least cost. That's compared with a table of every route.
- The built program's real instructions give those answers too, on x86-64, with and without AVX-512.
- Of equally quick routes, the right order and exit are chosen. A route lists each stop once, in order, ends at the last if there are no exits, and has legs that are as long as they can be. That's compared with tests/plain_route.stet, which tries every order.
- A phone's bias, the order of its readings and unknown beacons change no answer.
- Spots with no readings are never in a scan's area, and change no answer if they lead nowhere. A way through them gives the same likely spots as one link that takes as long.
- A courier who stands still keeps their fix. The circle covers the likely spots.
- Moved beacons are found, and steady ones aren't blamed, but for what "Limits" says.
- Accuracy. In a simulated mall with spots 4 m apart and a scan every 1 to 3 s, the mean error is under 4 m, the floor is right in 99% of fixes, and the courier is inside the circle in at least 85%. Its floors each take 14 dB off a signal, and the floor is wrong far more often where they take less, as in an atrium. It hasn't been tried on a real survey.
