// Checks the built package against the plain version, on more and larger malls than tests can.
// Tests run vector code a lane at a time, and this runs the real instructions. It takes the number
// of odd malls and errands to try, and the number of scans to take in a mall of 20,000
// spots.
import random
import ../locator { Link, Mall, Scan, Spot, Track }
import ../tests/errands { Venue }
import ../tests/oddities { OddErrand, Oddity }
import ../tests/plain_pickups
import ../tests/plain_route
import ../tests/plain_track { PlainTrack }

fn main() -> u8 {
  [mall_count, scan_count] = Env.args().filter_map(arg => arg.to_int()) else {
    Log.line("usage: compare MALLS SCANS")
    return 2
  }

  for seed in 0..mall_count {
    var rng = random.new(seed)
    max_spots = if seed % 400 == 399 { 40_000 } else { [8, 30, 200, 700][seed % 4] }
    odd = Oddity.new(max_spots, 40, edit rng)
    if not answers_match(odd.spots, odd.links, odd.scans, odd.min_beacons) {
      Log.line("the answers differ in odd mall {seed}")
      return 1
    }

    if not routes_match(OddErrand.new([8, 20, 60][seed % 3], 8, edit rng)) {
      Log.line("the routes differ in odd errand {seed}")
      return 1
    }

    if not plain_pickups.answers_match(odd, edit rng) {
      Log.line("the answers differ in odd mall {seed}, with pickups")
      return 1
    }
  }

  var rng = random.new(1)
  venue = Venue.new(5, 40, 100, edit rng)
  scans = venue.errand(5 * scan_count, edit rng).filter(scan => scan.time.seconds() % 40 < 8)
  if not answers_match(venue.spots, venue.links, scans, 4) {
    Log.line("the answers differ in the large mall")
    return 1
  }

  0
}

fn answers_match(spots: [Spot], links: [Link], scans: [Scan], min_beacons: Int) -> Bool {
  var track = Track.new(Mall.new(spots, links), min_beacons)
  var model = PlainTrack.new(spots, links, min_beacons)
  for scan in scans {
    if track.update(scan) != model.update(scan) { return false }
  }

  true
}

fn routes_match(odd: OddErrand) -> Bool {
  directions = Mall.new(odd.spots, odd.links).route(odd.start, odd.request)
  plain_route.are_right(directions, odd.spots, odd.links, odd.start, odd.request)
}
