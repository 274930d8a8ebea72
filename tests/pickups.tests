// The app confirms pickups in a mall where two counters, Wok and Tea, sound just alike.
import ../locator { BadPickup, Fix, Link, Mall, Place, Request, Scan, Spot, StaleScan, Track }
import ./helpers { at, fix_for, readings, see, spot, walks }
import ./malls/food_court

const door = "a-50 b-60 c-70 d-80 e-85"
const wok = "a-80 b-70 c-60 d-50"
const deli = "a-60 b-80 c-50 d-70"

// It hears e 25 dB louder than the surveyor did at Door.
const stray = "a-50 b-60 c-70 d-80 e-60"

const way_out = Request { exits: ["Door"] }

fn track_with(rides: [Link]) -> Track {
  spots = [
    spot("Door", 0, 0, door),
    spot("Wok", 0, 1000, wok),
    spot("Tea", 0, 7000, wok),
    Spot { place: Place { name: "Kiosk", floor: 0, x_cm: 7000, y_cm: 300 }, readings: [] },
    spot("Deli", 1, 0, deli),
  ]

  Track.new(Mall.new(spots, walks([("Door", "Wok"), ("Wok", "Tea"), ("Tea", "Kiosk")]) + rides))
}

fn new_track() -> Track {
  track_with([Link { from: "Door", to: "Deli", way: :stairs }])
}

fn describe(fix: Fix) -> Text {
  area = fix.area
  names = area.spots.map(each => each.place.name).join(" ")
  var text = "{fix.nearest.name} on {fix.floor}: {names}"
  text.add(" within {area.radius_cm} of ({area.x_cm}, {area.y_cm})")
  for ride in fix.rides {
    text.add(", {ride.way} from {ride.from.name} to {ride.to.name}")
  }

  for beacon in fix.moved_beacons { text.add(", {beacon} moved") }
  text
}

fn directions(track: Track, now: Moment, request: Request = way_out) -> Text {
  answer = track.route(now, request)
  :found(route) = answer else return "{answer}"
  fix_time = route.fix_time else panic("a track's route has one")
  "{route.time_ms} ms from {route.start.name}, as of {fix_time.seconds()} s"
}

fn track_at_wok() -> Track {
  var track = new_track()
  _ = see(edit track, 0, door)
  _ = see(edit track, 10, wok)
  track
}

test "a pickup can be a track's first fix, and directions start there for 30 s" {
  var track = new_track()
  expect describe(track.confirm_pickup("Deli", at(0))) == "Deli on 1: Deli within 200 of (0, 0)"
  expect track.floor() == 1

  to_wok = Request { stops: ["Wok"] }
  expect directions(track, at(30), to_wok) == "23000 ms from Deli, as of 0 s"
  expect track.route(at(30) + 1ms, to_wok) == :not_located
  track.restart()
  expect track.route(at(30), to_wok) == :not_located
}

test "a pickup moves a track to the counter that sounds alike, and it stays there" {
  var track = new_track()
  expect see(edit track, 0, door) == "Door"
  expect see(edit track, 10, wok) == "Wok"

  var untold = copy track
  expect describe(track.confirm_pickup("Tea", at(11))) == "Tea on 0: Tea within 3000 of (7000, 0)"
  expect directions(track, at(11)) == "56000 ms from Tea, as of 11 s"
  for second in 12..=60 {
    expect see(edit track, second, wok) == "Tea"
    expect see(edit untold, second, wok) == "Wok"
  }
}

test "what's older than a pickup is refused, and so is an unknown spot" {
  var track = track_at_wok()
  _ = track.confirm_pickup("Tea", at(11))

  time = at(11) - 1ms
  expect track.update(Scan { time, readings: readings(wok) }) fails StaleScan {
    time,
    last_fix: at(11),
  }

  expect track.confirm_pickup("Wok", time) fails BadPickup.stale(time, at(11))
  expect track.confirm_pickup("wok", at(each(20, 5))) fails :unknown_spot("wok")
  expect directions(track, at(11)) == "56000 ms from Tea, as of 11 s"

  expect track.confirm_pickup("Wok", at(11)).nearest.name == "Wok"
  expect directions(track, at(11)) == "8000 ms from Wok, as of 11 s"
}

test "a refusal says what's wrong" {
  expect "{BadPickup.unknown_spot("wok")}" == "the pickup names wok, which isn't a spot"
  expect "{BadPickup.stale(at(5), at(11))}"
    == "the pickup at {at(5)} is older than the track's last fix, at {at(11)}"
  expect "{BadPickup.no_ride(1, 0)}"
    == "no rides lead from floor 1 to floor 0, so restart the track"
}

test "a counter with no readings serves like any other" {
  var track = new_track()
  expect describe(track.confirm_pickup("Kiosk", at(0)))
    == "Kiosk on 0: Kiosk within 200 of (7000, 300)"
  expect see(edit track, each(1, 0), "") == "too_few_beacons"
  expect directions(track, at(1)) == "58400 ms from Kiosk, as of 0 s"
  expect see(edit track, 5, wok) == "Tea"
}

test "scans go on from the counter alone, with no head start" {
  var track = new_track()
  if each(false, true) {
    // A minute at Tea would have given one, and kept Wok.
    for second in -60..0 { _ = see(edit track, second, wok) }
  }

  _ = track.confirm_pickup("Tea", at(0))
  for second in 1..=23 { expect see(edit track, second, door) == "out_of_reach" }
  expect see(edit track, 24, door) == "Door"
}

test "a pickup reports moved beacons, and none gains or loses a strike" {
  var track = new_track()
  for second in 0..=1 { expect see(edit track, second, stray) == "Door" }
  expect track.confirm_pickup("Door", at(2)).moved_beacons.is_empty()
  expect fix_for(edit track, 3, stray).moved_beacons == ["e"]
  expect track.confirm_pickup("Wok", at(4)).moved_beacons == ["e"]
}

test "a scan at a pickup's time is no repeat, even if the track has had it" {
  var track = new_track()
  for second in 0..=1 { _ = see(edit track, second, stray) }
  _ = track.confirm_pickup("Door", at(1))
  expect fix_for(edit track, 1, stray).moved_beacons == ["e"]

  _ = track.confirm_pickup("Deli", at(1))
  expect see(edit track, 1, stray) == "out_of_reach"
}

test "a pickup ends a run of weak fixes" {
  // Each of these scores 96 at the other's spot, and no link joins them.
  (here, there) = ("a-50 b-60 c-70 d-80", "a-56 b-54 c-76 d-74")
  var track = Track.new(Mall.new([spot("Here", 0, 0, here), spot("There", 0, 2000, there)], []))
  _ = track.confirm_pickup("Here", at(0))
  for second in 1..=10 { expect see(edit track, second, there) == "Here" }
  expect see(edit track, 11, there) == "out_of_reach"

  _ = track.confirm_pickup("Here", at(11))
  for second in 12..=21 { expect see(edit track, second, there) == "Here" }
  expect see(edit track, 22, there) == "out_of_reach"

  _ = track.confirm_pickup("There", at(22))
  expect see(edit track, 23, there) == "There"
}

test "a pickup on another floor is taken however soon, and names the ride" {
  var track = track_at_wok()
  expect describe(track.confirm_pickup("Deli", at(10)))
    == "Deli on 1: Deli within 200 of (0, 0), stairs from Door to Deli"
  expect describe(track.confirm_pickup("Tea", at(10)))
    == "Tea on 0: Tea within 3000 of (7000, 0), stairs from Deli to Door"
}

test "a pickup on a floor that no ride leads to needs a restart" {
  down = Link { from: "Deli", to: "Door", way: :escalator }
  var track = track_with(each(List<Link>(), [down]))
  expect see(edit track, 0, door) == "Door"
  expect track.confirm_pickup("Deli", at(20)) fails :no_ride(0, 1)
  expect track.floor() == 0 and directions(track, at(20)) == "0 ms from Door, as of 0 s"

  track.restart()
  expect describe(track.confirm_pickup("Deli", at(20))) == "Deli on 1: Deli within 200 of (0, 0)"
}

// The courier is at Door. No walk leads to the elevator, which lands nearest to Deli.
fn track_by_stairs(upstairs: [Link]) -> Track {
  below = [spot("Door", 0, 0, "a-50 b-60 c-70 d-80"), spot("Dock", 0, 9000, "")]
  above = [spot("Far", 1, -3000, ""), spot("Deli", 1, 0, ""), spot("Store", 1, 500, "")]
  stairs = Link { from: "Door", to: "Far", way: :stairs }
  elevator = Link { from: "Dock", to: "Store", way: :elevator }
  var track = Track.new(Mall.new(below[..] + above, upstairs + [stairs, elevator]))
  expect see(edit track, 0, "a-50 b-60 c-70 d-80") == "Door"
  track
}

test "a pickup names the rides that the courier could have taken" {
  var track = track_by_stairs([Link { from: "Far", to: "Deli" }])
  expect describe(track.confirm_pickup("Deli", at(each(1, 3600))))
    == "Deli on 1: Deli within 1500 of (0, 0), stairs from Door to Far"
}

test "a pickup names each link of the quickest route that changes floors" {
  var track = Track.new(Mall.new(food_court.spots(), food_court.links()))
  _ = track.confirm_pickup("Door", at(0))
  expect describe(track.confirm_pickup("Tea", at(0)))
    .ends_with("), elevator from Lift0 to Lift1, elevator from Lift1 to Lift2")
  expect describe(track.confirm_pickup("Back", at(0)))
    .ends_with("), elevator from Lift2 to Lift1, elevator from Lift1 to Lift0")
}

test "a pickup with no route is refused on another floor, and taken on the track's own" {
  var track = track_by_stairs([])
  expect track.confirm_pickup("Deli", at(1)) fails :no_ride(0, 1)
  expect directions(track, at(1)) == "0 ms from Door, as of 0 s"
  expect describe(track.confirm_pickup("Dock", at(2))) == "Dock on 0: Dock within 200 of (9000, 0)"
}
