// The package's answers are exactly the plain version's.
import random
import ../locator { Mall, Track }
import ./errands { Venue }
import ./oddities { Oddity }

fn expect_same_answers(spots: [Spot], links: [Link], scans: [Scan], min_beacons: Int) {
  mall = Mall.new(spots, links)
  var track = Track.new(mall, min_beacons), model = PlainTrack.new(spots, links, min_beacons)
  var answer = Answer.unknown(:too_few_beacons)
  for scan in scans {
    answer = model.update(scan)
    expect track.update(scan) == answer
  }

  expect mall.locate(scans, min_beacons) == answer
}

test "small malls that are full of ties" (seed: u32) {
  var rng = random.new(seed)
  odd = Oddity.new(16, 20, edit rng)
  expect_same_answers(odd.spots, odd.links, odd.scans, odd.min_beacons)
}

test "larger ones" {
  var rng = random.new(each(0..12))
  odd = Oddity.new(300, 30, edit rng)
  expect_same_answers(odd.spots, odd.links, odd.scans, odd.min_beacons)
}

test "an errand through a simulated mall" {
  var rng = random.new(each(0..2))
  venue = Venue.new(3, 4, 25, edit rng)
  scans = venue.errand(400, edit rng).filter(scan => scan.time.seconds() % 40 < 8)
  expect_same_answers(venue.spots, venue.links, scans, 4)
}
