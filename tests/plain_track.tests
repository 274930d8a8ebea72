// The package's answers are exactly the plain version's.
import random
import ./helpers { each_second }
import ./malls/oddities { OddErrand, Oddity, odd_pickups }
import ./malls/venue { Venue }
import ./side_by_side { first_difference }

test "small malls that are full of ties" (seed: u32) {
  var rng = random.new(seed)
  odd = Oddity.new(16, 20, edit rng)
  expect first_difference(odd) is none
}

test "larger ones" {
  var rng = random.new(each(0..12))
  odd = Oddity.new(300, 30, edit rng)
  expect first_difference(odd) is none
}

test "malls where a track is easily left behind" (seed: u32) {
  var rng = random.new(seed)
  odd = Oddity.lingering(60, edit rng)
  expect first_difference(odd) is none
}

test "the same with scans far apart, so that a track that's left behind has to catch up" (
  seed: u32,
) {
  var rng = random.new(seed)
  var odd = Oddity.lingering(60, edit rng)
  for i, edit scan in odd.scans { scan.time += i * 9s }
  expect first_difference(odd) is none
}

test "a tour through a simulated mall" {
  var rng = random.new(each(0..2))
  venue = Venue.new(3, 4, 25, edit rng)
  scans = venue.tour(400, edit rng).filter(scan => scan.time.seconds() % 40 < 8)
  odd = Oddity { spots: venue.spots, links: venue.links, scans, min_beacons: 4 }
  expect first_difference(odd) is none
}

// These strain the sums that aren't proved to fit: a journey's time, and an area's center.
test "malls at the ends of every range" (seed: u32) {
  var rng = random.new(seed)
  var odd = Oddity.new(24, 12, edit rng)
  ends = [i32.min_value(), i32.max_value()]
  for edit spot in odd.spots {
    floor = [Int.min_value(), 0, 1, Int.max_value()][(spot.place.floor + 1) / 1000]
    spot.place = Place { ..spot.place, floor, x_cm: ends[rng.below(2)], y_cm: ends[rng.below(2)] }
  }

  (first, last) = (Moment.from_seconds(-576_460_752_303), Moment.from_seconds(576_460_752_303) + 1s)
  for i, edit scan in odd.scans {
    scan.time = if i < 6 { first + (scan.time - Moment.epoch()) } else { last - (11 - i) * 3000h }
  }

  expect first_difference(odd) is none
}

test "pickups among the scans, in malls that are full of ties" (seed: u32) {
  var rng = random.new(seed)
  odd = if rng.chance(0.5) { Oddity.new(16, 30, edit rng) } else { Oddity.lingering(60, edit rng) }
  expect first_difference(odd, odd_pickups(odd.spots, odd.scans, edit rng)) is none
}

test "pickups alone, where it can take several rides to get to a floor" (seed: u32) {
  var rng = random.new(seed)
  OddErrand { spots, links, .. } = OddErrand.new(10, 0, edit rng)
  odd = Oddity { spots, links, scans: each_second(0, 39, ""), min_beacons: 4 }
  expect first_difference(odd, odd_pickups(odd.spots, odd.scans, edit rng)) is none
}
