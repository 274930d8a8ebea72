import random
import ../locator { Scan }
import ./oddities { OddErrand }

test "pickups among the scans, in malls that are full of ties" (seed: u32) {
  var rng = random.new(seed)
  odd = if rng.chance(0.5) { Oddity.new(16, 30, edit rng) } else { Oddity.lingering(60, edit rng) }
  expect answers_match(odd, edit rng)
}

test "pickups alone, where it can take several rides to get to a floor" (seed: u32) {
  var rng = random.new(seed)
  OddErrand { spots, links, .. } = OddErrand.new(10, 0, edit rng)
  scans = List.filled_by(40, second => Scan { time: Moment.from_seconds(second), readings: [] })
  expect answers_match(Oddity { spots, links, scans, min_beacons: 4 }, edit rng)
}
