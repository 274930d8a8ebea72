// What a track makes of one scan, and what it refuses. Each other rule has its own file in tests/.
import cores
import random
import ./tests/helpers { readings, scan_at, see, spot }
import ./tests/malls/jumbled { random_links, random_readings, random_spots }
import ./tests/malls/oddities { Oddity }
import ./tests/malls/two_floors { door, hall, mall, mall_with }

fn first_answer(heard: Str) -> Text {
  var track = Track.new(mall())
  see(edit track, 0, heard)
}

test first_answer {
  hall                            => "hall"
  "d-99 p-82 q-60 r-67 s-73"      => "noodles"  // A quiet phone
  "a-45 b-60 d-85 e-88"           => "door"     // A dead beacon
  ""                              => "too_few_beacons"
  "a-45 b-60 c-75"                => "too_few_beacons"
  "a-45 b-60 c-75 a-46 b-61"      => "too_few_beacons"
  "a-45 b-60 c-75 x-50 y-50"      => "too_few_beacons"
  "a-45 b-60 r-55 s-62"           => "no_match"
  "a-90 b-30 c-99 d-20 e-60 s-20" => "no_match"
}

test "the app can ask for fewer beacons" {
  var track = Track.new(mall(), min_beacons: 3)
  expect see(edit track, 0, "a-45 b-60") == "too_few_beacons"
  expect see(edit track, 0, "a-45 b-60 c-75") == "door"
}

test "an empty survey knows no beacons" {
  var track = Track.new(Mall.new([], []))
  expect see(edit track, 0, door) == "too_few_beacons"
}

test "of two spots that score the same, it's the first listed that has to match" {
  (fitting, short) =
    (spot("Door", 0, 0, "a-50 b-60 c-70 d-76"), spot("Corner", 0, 400, "a-50 b-60 c-70"))
  (spots, expected) = each(([fitting, short], "Door"), ([short, fitting], "no_match"))
  (tied, heard) = (Mall.new(spots, []), "a-50 b-60 c-70 d-82")
  expect tied.scores(readings(heard)) == [24, 24]

  var track = Track.new(tied)
  expect see(edit track, 0, heard) == expected
}

test "a scan that's refused or unknown leaves the track as it was" {
  var track = Track.new(mall())
  expect see(edit track, 10, door) == "door"
  before = track.last
  expect track.update(scan_at(9, hall)) fails StaleScan { .. }
  expect track.update(scan_at(20, "{hall} z-0")) fails BadStrength { beacon: "z", dbm: 0 }
  expect see(edit track, 1_000_000_000, "a-50") == "too_few_beacons"
  expect track.last == before and see(edit track, 10, door) == "door"
}

test "a mall gives its scores in the survey's order" {
  expect mall().scores(readings(hall)).find(0) == 1
}

test "a refusal says what's wrong" {
  _ = Mall.new([spot("door", 0, 0, "a-0")], []) catch e {
    expect "{e}" == "beacon a has a strength of 0 dBm, outside -127 to -1"
  }

  _ = mall_with([Link { from: "door", to: "landing" }]) catch e {
    expect "{e}" == "the walk from door to landing changes floors"
  }
}

test "a phone's bias, the order of its readings and unknown beacons change no answer" (seed: u32) {
  var rng = random.new(seed)
  (spots, links) = (random_spots(edit rng), random_links(edit rng))
  var track = Track.new(Mall.new(spots, links))
  var other = copy track
  for step in 0..20 {
    scan = Scan { time: Moment.from_seconds(step * 10), readings: random_readings(spots, edit rng) }
    bias = rng.between(-36, 48)
    var readings = scan.readings.map(reading => Reading { ..reading, dbm: reading.dbm + bias })
    readings.push(Reading { beacon: "unknown", dbm: rng.between(-127, -1) })
    rng.shuffle(edit readings)
    expect track.update(scan) == other.update(Scan { ..scan, readings })
  }
}

test "the earliest and the latest times there are" {
  var rng = random.new(each(0..8))
  (spots, links) = (random_spots(edit rng), random_links(edit rng))
  var track = Track.new(Mall.new(spots, links))
  for louder, second in [-576_460_752_303, 576_460_752_303, 576_460_752_303] {
    readings = spots[0].readings.map(reading => Reading { ..reading, dbm: reading.dbm + louder })
    answer = track.update(Scan { time: Moment.from_seconds(second), readings })
    expect answer is :found(fix) and fix.nearest == spots[0].place
  }
}

test "couriers who share a mall at the same time get the answers that each would alone" {
  var rng = random.new(3)
  odd = Oddity.new(100, 60, edit rng)
  mall = Mall.new(odd.spots, odd.links)
  tours = odd.scans.chunks(20).map(scans => copy scans)
  alone = tours.map(scans => answers_to(mall, scans))
  expect alone.all(answers => answers.any(answer => answer is :found(_)))
  expect cores.map(tours, scans => answers_to(mall, scans)) == alone
}

fn answers_to(mall: Mall, scans: [Scan]) -> List<Answer> {
  var track = Track.new(mall, min_beacons: 2)
  scans.map(scan => track.update(scan))
}
