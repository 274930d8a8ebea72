import ./tests/helpers { each_second, fix_for, readings, scan_at, see, spot, story, text_of, walks }

const door = "a-45 b-60 c-75 d-85 e-88"
const hall = "a-62 b-46 c-60 d-75 e-80"
const lobby = "a-80 b-66 c-47 d-58 e-70"
const landing = "c-78 d-84 p-50 q-60 r-72"
const noodles = "d-90 p-70 q-48 r-55 s-62"

// Two floors of spots that are 12 m apart, which is 4 s at a run.
fn spots() -> List<Spot> {
  [
    spot("door", 0, 0, door),
    spot("hall", 0, 1200, hall),
    spot("lobby", 0, 2400, lobby),
    spot("landing", 1, 2400, landing),
    spot("noodles", 1, 3600, noodles),
  ]
}

fn mall_with(rides: [Link]) -> Mall {
  Mall.new(spots(), walks([("door", "hall"), ("hall", "lobby"), ("landing", "noodles")]) + rides)
}

fn mall() -> Mall {
  mall_with([Link { from: "lobby", to: "landing", way: :escalator }])
}

fn first_answer(heard: Str) -> Text {
  var track = Track.new(mall())
  see(edit track, 0, heard)
}

test first_answer {
  hall                            => "hall"
  "d-99 p-82 q-60 r-67 s-73"      => "noodles"  // A quiet phone
  "a-45 b-60 d-85 e-88"           => "door"     // A dead beacon
  ""                              => "too_few_beacons"
  "a-45 b-60 c-75"                => "too_few_beacons"
  "a-45 b-60 c-75 a-46 b-61"      => "too_few_beacons"
  "a-45 b-60 c-75 x-50 y-50"      => "too_few_beacons"
  "a-45 b-60 r-55 s-62"           => "no_match"
  "a-90 b-30 c-99 d-20 e-60 s-20" => "no_match"
}

test "the app can ask for fewer beacons" {
  var track = Track.new(mall(), min_beacons: 3)
  expect see(edit track, 0, "a-45 b-60") == "too_few_beacons"
  expect see(edit track, 0, "a-45 b-60 c-75") == "door"
}

test "an empty survey knows no beacons" {
  var track = Track.new(Mall.new([], []))
  expect see(edit track, 0, door) == "too_few_beacons"
}

test "a scan between two spots gives an area that covers both" {
  var track = Track.new(mall())
  fix = fix_for(edit track, 0, "a-53 b-53 c-67 d-80 e-84")
  expect fix.area.spots.map(each => each.place.name).sorted() == ["door", "hall"]
  expect 400 < fix.area.x_cm < 800 and fix.area.radius_cm >= 1200
}

test "a spot with no walks has a circle of 200 cm" {
  (below, above) = ("a-50 b-60 c-70 d-80", "a-80 b-70 c-60 d-50")
  ends = [spot("door", 0, 0, below), spot("landing", 1, 0, above)]
  shaft = Mall.new(ends, [Link { from: "door", to: "landing", way: :elevator }])
  scans = [scan_at(0, below), scan_at(30, above), scan_at(30, above)]
  var track = Track.new(shaft)
  for i, (name, ride_count) in [("door", 0), ("landing", 1), ("landing", 0)] {
    :found(fix) = track.update(scans[i]) else panic("no fix")
    expect fix.nearest.name == name and fix.rides.size == ride_count
    expect fix.area.radius_cm == 200 and fix.area.spots.map(each => each.extent_cm) == [0]
    expect shaft.locate(scans[..=i]) == :found(fix)
  }
}

test "a short walk gives a circle of 200 cm too, and a longer one reaches halfway along it" {
  (length_cm, radius_cm) = each((100, 200), (398, 200), (400, 200), (402, 201))
  ends = [spot("door", 0, 0, door), spot("kiosk", 0, i32(length_cm), "")]
  walk = Mall.new(ends, [Link { from: "door", to: "kiosk" }])
  :found(fix) = walk.locate([scan_at(0, door)]) else panic("no fix")
  expect (fix.area.x_cm, fix.area.y_cm, fix.area.radius_cm) == (0, 0, radius_cm)
  expect fix.area.spots.map(each => each.extent_cm) == [length_cm / 2]
}

test "a track goes up by the escalator, and says so" {
  var track = Track.new(mall())
  expect see(edit track, 0, door) == "door" and see(edit track, 8, hall) == "hall"
  fix = fix_for(edit track, 40, noodles)
  expect fix.floor == 1 and track.floor() == 1
  expect fix.rides == [Ride { from: spots()[2].place, to: spots()[3].place, way: :escalator }]
  expect track.update(scan_at(41, noodles)) is :found(next) and next.rides.is_empty()
}

test "a track waits until the courier could have got there" {
  // It takes two scans to rule out the hall and the lobby. The second is 1 dB louder.
  var track = Track.new(mall())
  expect see(edit track, 0, door) == "door"
    and see(edit track, 0, "a-44 b-59 c-74 d-84 e-87") == "door"
  expect see(edit track, 2, noodles) == "out_of_reach" and track.floor() == 0
  expect see(edit track, 11, landing) == "out_of_reach"
  expect see(edit track, 12, landing) == "landing"
}

// The landing is 11.3 s from the door, and 7.3 s from the hall.
test "after one scan at the door, the courier may have been in the hall, and get upstairs sooner" {
  var track = Track.new(mall())
  expect see(edit track, 0, door) == "door"
  expect see(edit track, 7, landing) == "out_of_reach"
  expect see(edit track, 8, landing) == "landing"
}

test "a courier can set out from any spot of the likely area, even one that a likelier one leads to" {
  in_a_row = [
    spot("a", 0, 0, court),
    spot("b", 0, 600, "a-54 b-56 c-74 d-76 e-65"),
    spot("c", 0, 1200, noodles),
  ]
  links = [Link { from: "b", to: "c" }, Link { from: "a", to: "b" }]
  var track = Track.new(Mall.new(in_a_row, links[..each(1, 2)]))
  fix = fix_for(edit track, 0, court)
  expect fix.area.spots.map(each => each.place.name) == ["a", "b"]
  expect see(edit track, 2, noodles) == "c"
}

test "only a restart gets down an up escalator, or to a floor with no way to it" {
  var track = Track.new(if each(true, false) { mall() } else { mall_with([]) })
  expect see(edit track, 0, landing) == "landing"
  expect see(edit track, 1_000_000_000, lobby) == "out_of_reach"
  track.restart()
  expect track.floor() is none and see(edit track, 0, lobby) == "lobby"
}

test "two floors that sound alike are told apart by the track, and never averaged" {
  twins = spots() + [spot("balcony", 1, 9000, hall)]
  var track = Track.new(Mall.new(twins, [Link { from: "door", to: "hall" }]))
  expect see(edit track, 0, hall) == "floor_unclear"
  expect see(edit track, 1, door) == "door"
  expect track.update(scan_at(9, hall)) is :found(fix) and fix.floor == 0 and fix.area.x_cm == 1200
}

// Across an atrium, each floor hears the other's beacons. Each of these scores 96 at the other's
// spot.
const court = "a-50 b-60 c-70 d-80 e-65"
const gallery = "a-56 b-54 c-76 d-74 e-65"

fn track_in_court(links: [Link]) -> Track {
  var track =
    Track.new(Mall.new([spot("court", 0, 0, court), spot("gallery", 1, 0, gallery)], links))
  expect see(edit track, 0, court) == "court"
  track
}

test "a courier who scans every second is followed up the stairs of an atrium" {
  var track = track_in_court([Link { from: "court", to: "gallery", way: :stairs }])
  expect see(edit track, 10, court) == "court"
  expect see(edit track, 11, gallery) == "out_of_reach"
  expect track.update(scan_at(12, gallery)) is :found(fix)
    and fix.floor == 1
    and fix.rides.size == 1
}

test "with no way up, scans from an atrium's gallery are unknown, and aren't placed below it" {
  var track = track_in_court([])
  for second in [1, 2, 3600] { expect see(edit track, second, gallery) == "out_of_reach" }
}

test "a scan that's refused or unknown leaves the track as it was" {
  var track = Track.new(mall())
  expect see(edit track, 10, door) == "door"
  before = track.last
  expect track.update(scan_at(9, hall)) fails StaleScan { .. }
  expect track.update(scan_at(20, "{hall} z-0")) fails BadStrength { beacon: "z", dbm: 0 }
  expect see(edit track, 1_000_000_000, "a-50") == "too_few_beacons"
  expect track.last == before and see(edit track, 10, door) == "door"
}

test "a beacon is reported once it has been wrong three times, and cleared when it's put back" {
  (heard, name) = each(
    ("a-45 b-60 c-75 d-85 e-60", "e"),  // Nearer
    ("a-45 b-84 c-75 d-85 e-88", "b"),  // Further
    ("{door} s-55", "s"),               // From another floor
  )

  // Only hearing it where it was surveyed clears it, and s wasn't surveyed here.
  scans = each_second(0, 52, heard) + each_second(53, 58, door)
  expect story(mall(), scans)
    == "0 door, 2 door with {name} moved" + if name == "s" { "" } else { ", 58 door" }

  var track = Track.new(mall())
  for scan in scans { _ = track.update(scan) }
  track.restart()
  expect text_of(track.update(scan_at(0, heard))) == "door"
}

test "a beacon that was wrong for a long time is cleared by its sixth good scan, and no sooner" {
  last = each(8, 9, 50)
  scans = each_second(1, last, "a-45 b-60 c-75 d-85 e-60") + each_second(last + 1, last + 6, door)
  expect story(mall(), scans) == "1 door, 3 door with e moved, {last + 6} door"
}

test "a phone's bias, a dead beacon and an unknown one aren't moves" {
  heard = each("a-25 b-40 c-55 d-65 e-68", "b-60 c-75 d-85 e-88", "{door} z-20")
  expect story(mall(), each_second(0, 9, heard)) == "0 door"
}

test "locate answers for the latest scan, in the light of the earlier ones" {
  expect mall().locate([scan_at(40, noodles), scan_at(0, door)]) is :found(fix)
    and fix.rides.size == 1
  expect mall().locate([scan_at(1, noodles), scan_at(0, door)]) == :unknown(:out_of_reach)
  expect mall().locate([scan_at(0, door), scan_at(1, "")]) == :unknown(:too_few_beacons)
  expect mall().locate([]) == :unknown(:too_few_beacons)
}

test "a mall gives its scores in the survey's order" {
  expect mall().scores(readings(hall)).find(0) == 1
}

test "a refusal says what's wrong" {
  _ = Mall.new([spot("door", 0, 0, "a-0")], []) catch e {
    expect "{e}" == "beacon a has a strength of 0 dBm, outside -127 to -1"
  }

  _ = mall_with([Link { from: "door", to: "landing" }]) catch e {
    expect "{e}" == "the walk from door to landing changes floors"
  }
}

test "a spot with no readings can be walked through" {
  links = [Link { from: "door", to: "tunnel" }, Link { from: "tunnel", to: "lobby" }]
  var track = Track.new(Mall.new(spots() + [spot("tunnel", 0, 1200, "")], links))
  expect see(edit track, 0, door) == "door" and see(edit track, 8, lobby) == "lobby"
}

test "locate takes scans of the same time in the order that they're given" {
  expect mall().locate([scan_at(0, door), scan_at(0, "")]) == :unknown(:too_few_beacons)
  expect mall().locate([scan_at(0, ""), scan_at(0, door)]) is :found(_)
}
