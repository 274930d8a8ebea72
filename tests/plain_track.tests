// The package's answers are exactly the plain version's.
import random
import ../locator { Mall, Track }
import ./errands { Venue }
import ./oddities { Oddity }

fn expect_same_answers(spots: [Spot], links: [Link], scans: [Scan], min_beacons: Int) {
  mall = Mall.new(spots, links)
  var track = Track.new(mall, min_beacons), model = PlainTrack.new(spots, links, min_beacons)
  var answer = Answer.unknown(:too_few_beacons)
  for scan in scans {
    answer = model.update(scan)
    expect track.update(scan) == answer
  }

  expect mall.locate(scans, min_beacons) == answer
}

test "small malls that are full of ties" (seed: u32) {
  var rng = random.new(seed)
  odd = Oddity.new(16, 20, edit rng)
  expect_same_answers(odd.spots, odd.links, odd.scans, odd.min_beacons)
}

test "larger ones" {
  var rng = random.new(each(0..12))
  odd = Oddity.new(300, 30, edit rng)
  expect_same_answers(odd.spots, odd.links, odd.scans, odd.min_beacons)
}

test "malls where a track is easily left behind" (seed: u32) {
  var rng = random.new(seed)
  odd = Oddity.lingering(60, edit rng)
  expect_same_answers(odd.spots, odd.links, odd.scans, odd.min_beacons)
}

test "the same with scans far apart, so that a track that's left behind has to catch up" (
  seed: u32,
) {
  var rng = random.new(seed)
  var odd = Oddity.lingering(60, edit rng)
  for i, edit scan in odd.scans { scan.time += i * 9s }
  expect_same_answers(odd.spots, odd.links, odd.scans, odd.min_beacons)
}

test "an errand through a simulated mall" {
  var rng = random.new(each(0..2))
  venue = Venue.new(3, 4, 25, edit rng)
  scans = venue.errand(400, edit rng).filter(scan => scan.time.seconds() % 40 < 8)
  expect_same_answers(venue.spots, venue.links, scans, 4)
}

// These strain the sums that aren't proved to fit: a route's time, and an area's center.
test "malls at the ends of every range" (seed: u32) {
  var rng = random.new(seed)
  var odd = Oddity.new(24, 12, edit rng)
  ends = [i32.min_value(), i32.max_value()]
  for edit spot in odd.spots {
    floor = [Int.min_value(), 0, 1, Int.max_value()][(spot.place.floor + 1) / 1000]
    spot.place = Place { ..spot.place, floor, x_cm: ends[rng.below(2)], y_cm: ends[rng.below(2)] }
  }

  (first, last) = (Moment.from_seconds(-576_460_752_303), Moment.from_seconds(576_460_752_303) + 1s)
  for i, edit scan in odd.scans {
    scan.time = if i < 6 { first + (scan.time - Moment.epoch()) } else { last - (11 - i) * 3000h }
  }

  expect_same_answers(odd.spots, odd.links, odd.scans, odd.min_beacons)
}
