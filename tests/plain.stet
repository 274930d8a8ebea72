// The plain version of the comparison, which defines what a score is. It's slow and obvious, and
// shares no code or constants with the vector version, so that one slip can't change both.
import ../survey { BadStrength, Reading, Spot }

// Returns a score for each spot. Lower is better, and 0 is a perfect match.
pub fn scores(spots: [Spot], scan: [Reading]) -> List<Int> {
  for spot in spots { check(spot.readings) }
  check(scan)

  var known = Set<Text>()
  for spot in spots {
    for reading in spot.readings { known.add(reading.beacon) }
  }

  heard = strongest(scan.filter(reading => known.has(reading.beacon)))
  spots.map(spot => score(strongest(spot.readings), heard))
}

fn check(readings: [Reading]) {
  for reading in readings {
    if not -127 <= reading.dbm <= -1 {
      fail BadStrength { beacon: reading.beacon, dbm: reading.dbm }
    }
  }
}

// A beacon that's listed more than once counts once, at its strongest.
pub fn strongest(readings: [Reading]) -> Map<Text, Int> {
  var strengths = Map<Text, Int>()
  for reading in readings {
    strengths[reading.beacon] = max(reading.dbm, strengths.get(reading.beacon) else reading.dbm)
  }

  strengths
}

pub fn score(surveyed: Map<Text, Int>, heard: Map<Text, Int>) -> Int {
  var differences = List<Int>()
  for beacon, dbm in heard {
    if surveyed.get(beacon) is some(expected) { differences.push(dbm - expected) }
  }

  // With no beacon in common, each one is as wrong as it can be.
  if differences.is_empty() { return 4 * 20 * heard.size + 20 * surveyed.size }

  // The phone's bias is the median difference, or the lower of the middle two.
  bias = differences.sorted()[(differences.size - 1) / 2]
  faintest_surveyed = surveyed.values().min() else panic("they have a beacon in common")
  faintest_heard = heard.values().min() else panic("they have a beacon in common")

  var total = 0
  for beacon, dbm in heard {
    gap = match surveyed.get(beacon) {
      some(expected) => (dbm - bias - expected).abs()
      none => 6 + max(dbm - bias - faintest_surveyed, 0)
    }

    total += 4 * min(gap, 20)
  }

  // A beacon that the phone missed counts for less, and only as far as it should have stood out
  // above the faintest one that the phone did hear.
  for beacon, expected in surveyed {
    if not heard.has(beacon) { total += (expected + bias - faintest_heard).clamp(0, 20) }
  }

  total
}
