// Checks the built package against the plain version, on more and larger malls than tests can.
// Tests run vector code a lane at a time, and this runs the real instructions. It takes the number
// of odd malls and errands to try, and the number of scans to take in a mall of 20,000
// spots.
import random
import ../locator { Mall }
import ../tests/malls/oddities { OddErrand, Oddity, odd_pickups }
import ../tests/malls/venue { Venue }
import ../tests/plain_route
import ../tests/side_by_side { first_difference }

fn main() -> u8 {
  [mall_count, scan_count] = Env.args().filter_map(arg => arg.to_int()) else {
    Log.line("usage: compare MALLS SCANS")
    return 2
  }

  for seed in 0..mall_count {
    var rng = random.new(seed)
    max_spots = if seed % 400 == 399 { 40_000 } else { [8, 30, 200, 700][seed % 4] }
    odd = Oddity.new(max_spots, 40, edit rng)
    if first_difference(odd) is some(difference) {
      Log.line("in odd mall {seed}, {difference}")
      return 1
    }

    if not routes_match(OddErrand.new([8, 20, 60][seed % 3], 8, edit rng)) {
      Log.line("the routes differ in odd errand {seed}")
      return 1
    }

    if first_difference(odd, odd_pickups(odd.spots, odd.scans, edit rng)) is some(difference) {
      Log.line("in odd mall {seed} with pickups, {difference}")
      return 1
    }
  }

  var rng = random.new(1)
  venue = Venue.new(5, 40, 100, edit rng)
  scans = venue.tour(5 * scan_count, edit rng).filter(scan => scan.time.seconds() % 40 < 8)
  large = Oddity { spots: venue.spots, links: venue.links, scans, min_beacons: 4 }
  if first_difference(large) is some(difference) {
    Log.line("in the large mall, {difference}")
    return 1
  }

  0
}

fn routes_match(odd: OddErrand) -> Bool {
  directions = Mall.new(odd.spots, odd.links).route(odd.start, odd.request)
  plain_route.are_right(directions, odd.spots, odd.links, odd.start, odd.request)
}
