// Once its last fix is 30 s old, a track catches up with a courier who was out of reach. Here they
// go upstairs, to somewhere that sounds much like where they were.
import random
import ../locator { Link, Mall, Place, Request, Scan, Track }
import ./helpers { at, each_second, scan_at, see, spot, story, text_of }
import ./malls/oddities { Oddity }

const door = "a-50 b-60 c-70 d-80"
const deli = "a-44 b-60 c-70 d-86"

test "a courier who takes listed stairs is found once their last fix is 30 s old" {
  spots = [spot("Door", 0, 0, door), spot("Top", 1, 0, ""), spot("Deli", 1, 3000, deli)]
  links = [Link { from: "Top", to: "Deli" }, Link { from: "Door", to: "Top", way: :stairs }]
  scans = each_second(0, 0, door) + each_second(20, 60, deli)
  expect story(Mall.new(spots, links), scans)
    == "0 Door, 20 out_of_reach, 30 Deli by stairs from Door, 31 Deli"
  expect story(Mall.new(spots, links[..1]), scans) == "0 Door, 20 out_of_reach"
}

test "they're told that the floor is unclear, if a new track would be" {
  (gate, upstairs) = ("a-80 b-70 c-60 d-50", "a-50 b-60 c-70 e-80")
  mall = Mall.new(
    [spot("Gate", 0, -1000, gate), spot("Door", 0, 0, door), spot("Deli", 1, 0, upstairs)],
    [Link { from: "Gate", to: "Door" }, Link { from: "Door", to: "Deli", way: :stairs }],
  )

  scans = each_second(0, 0, gate) + each_second(10, 10, door) + each_second(30, 60, upstairs)
  expect story(mall, scans) == "0 Gate, 10 Door, 30 out_of_reach, 40 floor_unclear"
}

test "they need time to get there from the nearest spot, with no head start" {
  // The stairs take 40 s, and the courier waits at their foot for a minute.
  spots = [spot("Door", 0, 0, door), spot("Deli", 1, 11_000, deli)]
  mall = Mall.new(spots, [Link { from: "Door", to: "Deli", way: :stairs }])
  expect story(mall, each_second(0, 60, door) + each_second(61, 100, deli))
    == "0 Door, 61 out_of_reach, 100 Deli by stairs from Door"
}

test "the area has the spots that sound alike, if there was time to get to them too" {
  alike =
    [("Deli", 0), ("Tea", 3000), ("Wok", 9000)].map(((name, x)) => spot(name, 1, i32(x), deli))
  walks = [Link { from: "Deli", to: "Tea" }, Link { from: "Tea", to: "Wok" }]
  stairs = Link { from: "Door", to: "Deli", way: :stairs }
  mall = Mall.new([spot("Door", 0, 0, door)] + alike, walks + [stairs])
  :found(fix) =
    mall.locate(each_second(0, 0, door) + each_second(30, 30, deli)) else panic("no fix")
  expect fix.area.spots.map(each => each.place.name) == ["Deli", "Tea"]
}

// The elevator is the quicker way at a run, and the stairs are by directions, which count its wait.
fn by_elevator_or_stairs() -> Track {
  spots = [spot("Door", 0, 0, door), spot("Back", 0, 1000, ""), spot("Deli", 1, 0, deli)]
  links = [
    Link { from: "Door", to: "Back" },
    Link { from: "Back", to: "Deli", way: :stairs },
    Link { from: "Door", to: "Deli", way: :elevator },
  ]

  var track = Track.new(Mall.new(spots, links))
  expect see(edit track, 0, door) == "Door"
  track
}

test "a fix that catches up takes the quickest way at a run, and then serves like any other" {
  var track = by_elevator_or_stairs()
  scan = scan_at(30, deli)
  expect track.update(Scan { ..scan, time: scan.time - 1ms }) == :unknown(:out_of_reach)
  expect text_of(track.update(scan)) == "Deli by elevator from Door"
  expect text_of(track.update(scan)) == "Deli"

  to_door = Request { stops: ["Door"] }
  :found(route) = track.route(at(60), to_door) else panic("no route")
  expect route.start.name == "Deli" and route.time_ms == 31_000
  expect route.legs.map(leg => leg.way) == [:stairs, :walk]
  expect track.route(at(60) + 1ms, to_door) == :not_located
}

test "a pickup in its place takes the way that directions give" {
  var track = by_elevator_or_stairs()
  expect text_of(:found(track.confirm_pickup("Deli", at(30)))) == "Deli by stairs from Back"
}

test "the 30 s start again at a pickup, and catching up forgets no moved beacon" {
  spots = [spot("Door", 0, 0, "{door} e-85"), spot("Deli", 1, 0, deli)]
  var track = Track.new(Mall.new(spots, [Link { from: "Door", to: "Deli", way: :stairs }]))
  expect each_second(0, 2, "{door} e-60").map(scan => text_of(track.update(scan)))
    == ["Door", "Door", "Door with e moved"]

  _ = track.confirm_pickup("Door", at(10))
  for second in 20..=39 { expect see(edit track, second, deli) == "out_of_reach" }
  expect text_of(track.update(scan_at(40, deli))) == "Deli by stairs from Door with e moved"
}

// The least time from a spot to each that it leads to, at 3 m/s, with 10 m more for each ride.
fn least_ms_from(start: Str, odd: Oddity) -> Map<Text, Int> {
  places = Map.of(odd.spots, each => (copy each.place.name, copy each.place))
  var times = Map<Text, Int>()
  times[start] = 0
  for _ in 0..odd.spots.size {
    for link in odd.links {
      (a, b) = (places[link.from], places[link.to])
      (across, along) = (F64(Int(a.x_cm) - b.x_cm), F64(Int(a.y_cm) - b.y_cm))
      cm = (across * across + along * along).sqrt().ceil().to_int() else panic("it's finite")
      ms = (cm + if link.way is :walk { 0 } else { 1000 }) * 1000 / 300
      for (from, to) in [(a, b), (b, a)].first_items(if link.way is :escalator { 1 } else { 2 }) {
        left = times.get(from.name) else continue
        times[to.name] = min(left + ms, times.get(to.name) else left + ms)
      }
    }
  }

  times
}

test "nobody who's had time to get to their best spot is out of reach after 30 s" (seed: u32) {
  var rng = random.new(seed)
  odd = if rng.chance(0.3) { Oddity.new(16, 40, edit rng) } else { Oddity.lingering(80, edit rng) }
  pace = rng.below(8)
  mall = Mall.new(odd.spots, odd.links)
  var track = Track.new(mall, odd.min_beacons), last: (Place, Moment)? = none
  for i, heard in odd.scans {
    scan = Scan { ..heard, time: heard.time + i * pace * 1s }
    if rng.chance(0.05) {
      counter = odd.spots[rng.below(odd.spots.size)].place
      _ = track.confirm_pickup(counter.name, scan.time) catch _ { continue }
      last = (counter, scan.time)
    }

    answer = track.update(scan)
    if answer is :found(fix) { last = (fix.nearest, scan.time) }
    (nearest, time) = last else continue
    if answer != :unknown(:out_of_reach) or scan.time - time < 30s { continue }

    scores = mall.scores(scan.readings)
    ranked = List.filled_by(scores.size, k => k).filter(k => odd.spots[k].readings.size > 0)
    best = ranked.min_by(k => scores[k]) else panic("a spot heard these beacons")
    ms = least_ms_from(nearest.name, odd).get(odd.spots[best].place.name) else continue
    expect time + Duration.from_ms(ms) > scan.time
  }
}
