import random

test "a tour has silences, and scans with both known and unknown beacons" {
  var rng = random.new(1)
  venue = Venue.new(3, 4, 20, edit rng)
  known = Set.of(venue.spots.flat_map(spot => spot.readings.map(reading => reading.beacon)))
  scans = venue.tour(500, edit rng)
  gaps = List.filled_by(scans.size - 1, i => scans[i + 1].time - scans[i].time)
  expect gaps.all(gap => 0.9s < gap < 1.1s or 59s < gap < 121s) and gaps.any(gap => gap > 59s)
  expect scans.all(scan => scan.readings.count(reading => not known.has(reading.beacon)) == 10)
  expect known.all(name => name.size == 17)
}
