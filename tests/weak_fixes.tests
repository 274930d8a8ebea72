// A run of weak fixes can't last 10 s. Here a courier leaves Door for Counter, which sounds much
// like it, by a way that's hard to follow.
import random
import ../locator { BadStrength, Link, Mall, Scan, StaleScan, Track }
import ./helpers { each_second, readings, spot, story }
import ./malls/oddities { Oddity }

// Each of these scores 96 at the other's spot.
const door = "a-50 b-60 c-70 d-80"
const counter = "a-56 b-54 c-76 d-74"

fn mall_with(counter_cm: i32, links: [Link]) -> Mall {
  Mall.new([spot("Door", 0, 0, door), spot("Counter", 0, counter_cm, counter)], links)
}

// A minute of scans, one a second. The first ten are Door's survey.
fn leaving_door(heard: Str) -> List<Scan> { each_second(0, 9, door) + each_second(10, 59, heard) }

// Counter only wins once the walk is cheap enough, which is 15 s after the last fix.
fn long_walk() -> Mall { mall_with(10_000, [Link { from: "Door", to: "Counter" }]) }

test "a courier is followed along a link of 100 m" {
  expect story(long_walk(), leaving_door(counter)) == "0 Door, 20 out_of_reach, 34 Counter"
}

test "a fix that isn't weak ends a run of weak ones" {
  var scans = leaving_door(counter)
  scans[15].readings = readings(door)
  expect story(long_walk(), scans) == "0 Door, 26 out_of_reach, 40 Counter"
}

test "an unknown answer doesn't end a run of weak fixes" {
  var scans = leaving_door(counter)
  scans[15].readings = []
  expect story(long_walk(), scans)
    == "0 Door, 15 too_few_beacons, 16 Door, 20 out_of_reach, 34 Counter"
}

test "an unknown answer doesn't begin a run of weak fixes" {
  var scans = leaving_door(counter)
  scans[10].readings = []
  expect story(long_walk(), scans)
    == "0 Door, 10 too_few_beacons, 11 Door, 21 out_of_reach, 35 Counter"
}

test "a fix that trails by 48 lasts 10 s, and with no link only a restart gets to the better spot" {
  (mall, scans) = (mall_with(2000, []), leaving_door("a-54 b-55 c-74 d-75"))
  expect mall.scores(scans[10].readings) == [72, 24]
  expect story(mall, scans) == "0 Door, 20 out_of_reach"

  var track = Track.new(mall)
  for scan in scans { _ = track.update(scan) }
  track.restart()
  expect track.update(scans[59]) is :found(fix) and fix.nearest.name == "Counter"
}

test "a fix that trails by less may stay" {
  (mall, scans) = (mall_with(2000, []), leaving_door("a-54 b-56 c-74 d-75"))
  expect mall.scores(scans[10].readings) == [68, 28]
  expect story(mall, scans) == "0 Door"
}

test "so may one that trails by 47" {
  mall = Mall.new([spot("Door", 0, 0, door), spot("Counter", 0, 2000, "{counter} e-73")], [])
  scans = leaving_door("a-54 b-55 c-74 d-75")
  expect mall.scores(scans[10].readings) == [72, 25]
  expect story(mall, scans) == "0 Door"
}

test "the 10 s are measured exactly, and a refused scan doesn't start them again" {
  var track = Track.new(mall_with(2000, []))
  scans = leaving_door(counter)
  for scan in scans[..=10] { expect track.update(scan) is :found(_) }
  expect track.update(scans[9]) fails StaleScan { .. }
  expect track.update(Scan { ..scans[11], readings: readings("{door} z-0") }) fails BadStrength {
    ..,
  }

  expect track.update(Scan { ..scans[20], time: scans[20].time - 1us }) is :found(_)
  expect track.update(scans[20]) == :unknown(:out_of_reach)
}

test "a courier is never kept for 10 s at spots that their scans clearly rule out" (seed: u32) {
  var rng = random.new(seed)
  odd = Oddity.lingering(80, edit rng)
  mall = Mall.new(odd.spots, odd.links)
  var track = Track.new(mall), misplaced_at = List<Moment>()
  for scan in odd.scans {
    :found(fix) = track.update(scan) else continue
    scores = mall.scores(scan.readings)
    nearest = odd.spots.find_where(spot => spot.place == fix.nearest) else panic("it's surveyed")
    ranked = List.filled_by(scores.size, i => i).filter(i => not odd.spots[i].readings.is_empty())
    if ranked.any(i => scores[i] + 48 <= scores[nearest]) {
      misplaced_at.push(scan.time)
      expect scan.time - misplaced_at[0] < 10s
    } else {
      misplaced_at.clear()
    }
  }
}
