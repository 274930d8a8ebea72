// A track changes floors only by listed rides, and never averages two floors.
import random
import ../locator { Link, Mall, Ride, Scan, Track }
import ./helpers { fix_for, scan_at, see, spot }
import ./malls/jumbled { random_links, random_readings, random_spots, spot_count }
import ./malls/two_floors { door, hall, landing, lobby, mall, mall_with, noodles, spots }

test "a track goes up by the escalator, and says so" {
  var track = Track.new(mall())
  expect see(edit track, 0, door) == "door" and see(edit track, 8, hall) == "hall"
  fix = fix_for(edit track, 40, noodles)
  expect fix.floor == 1 and track.floor() == 1
  expect fix.rides == [Ride { from: spots()[2].place, to: spots()[3].place, way: :escalator }]
  expect track.update(scan_at(41, noodles)) is :found(next) and next.rides.is_empty()
}

test "only a restart gets down an up escalator, or to a floor with no way to it" {
  var track = Track.new(if each(true, false) { mall() } else { mall_with([]) })
  expect see(edit track, 0, landing) == "landing"
  expect see(edit track, 1_000_000_000, lobby) == "out_of_reach"
  track.restart()
  expect track.floor() is none and see(edit track, 0, lobby) == "lobby"
}

test "two floors that sound alike are told apart by the track, and never averaged" {
  twins = spots() + [spot("balcony", 1, 9000, hall)]
  var track = Track.new(Mall.new(twins, [Link { from: "door", to: "hall" }]))
  expect see(edit track, 0, hall) == "floor_unclear"
  expect see(edit track, 1, door) == "door"
  expect track.update(scan_at(9, hall)) is :found(fix) and fix.floor == 0 and fix.area.x_cm == 1200
}

// Across an atrium, each floor hears the other's beacons. Each of these scores 96 at the other's
// spot.
const court = "a-50 b-60 c-70 d-80 e-65"
const gallery = "a-56 b-54 c-76 d-74 e-65"

fn track_in_court(links: [Link]) -> Track {
  var track =
    Track.new(Mall.new([spot("court", 0, 0, court), spot("gallery", 1, 0, gallery)], links))
  expect see(edit track, 0, court) == "court"
  track
}

test "a courier who scans every second is followed up the stairs of an atrium" {
  var track = track_in_court([Link { from: "court", to: "gallery", way: :stairs }])
  expect see(edit track, 10, court) == "court"
  expect see(edit track, 11, gallery) == "out_of_reach"
  expect track.update(scan_at(12, gallery)) is :found(fix)
    and fix.floor == 1
    and fix.rides.size == 1
}

test "with no way up, scans from an atrium's gallery are unknown, and aren't placed below it" {
  var track = track_in_court([])
  for second in [1, 2, 3600] { expect see(edit track, second, gallery) == "out_of_reach" }
}

fn goes(link: Link, from: Str, to: Str) -> Bool {
  link.from == from and link.to == to
    or link.way is not :escalator and link.from == to and link.to == from
}

// Every spot that the links lead to from these, however long it takes.
fn downstream(links: [Link], take names: Set<Text>) -> Set<Text> {
  for _ in 0..spot_count {
    for link in links {
      if names.has(link.from) { names.add(link.to) }
      if names.has(link.to) and link.way is not :escalator { names.add(link.from) }
    }
  }

  names
}

test "a track keeps to the listed ways, and to one floor at a time" (seed: u32) {
  var rng = random.new(seed)
  (surveyed, links) = (random_spots(edit rng), random_links(edit rng))
  var track = Track.new(Mall.new(surveyed, links)), time = Moment.epoch()
  var last_floor: Int? = none, allowed = Set<Text>()
  for _ in 0..30 {
    if rng.chance(0.1) {
      track.restart()
      last_floor = none
    }

    time += [0s, 1s, 5s, 20s, 24h][rng.below(5)]
    readings = random_readings(surveyed, edit rng)
    answer = track.update(Scan { time, readings })
    known =
      readings.filter(each => surveyed.any(spot => spot.readings.any(r => r.beacon == each.beacon)))
    expect (answer == :unknown(:too_few_beacons)) == (Set.of(known.map(r => r.beacon)).size < 4)

    :found(fix) = answer else continue
    if last_floor is none {
      start = surveyed.filter(spot => spot.place.floor == fix.floor)
      allowed = downstream(links, Set.of(start.map(spot => spot.place.name)))
      expect fix.rides.is_empty()
    }

    var floor = last_floor else fix.floor
    for ride in fix.rides {
      expect ride.from.floor == floor and ride.way is not :walk
      expect links.any(link => link.way == ride.way and goes(link, ride.from.name, ride.to.name))
      floor = ride.to.floor
    }

    expect floor == fix.floor and fix.nearest == fix.area.spots[0].place
    expect fix.area.spots.all(each => each.place.floor == floor and allowed.has(each.place.name))
    last_floor = floor
  }
}
