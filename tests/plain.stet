// The plain version of the comparison, which defines what a score is. It's slow and obvious, and
// shares no code or constants with the vector version, so that one slip can't change both.
part plain_proof

import ../survey { BadStrength, Reading, Spot, are_possible }
import ../terms/scoring { Pairing }

// Returns a score for each spot. Lower is better, and 0 is a perfect match.
pub fn scores(spots: [Spot], scan: [Reading]) -> List<Int> {
  claim succeeds == (are_possible(scan) and every spot in spots { are_possible(spot.readings) })
  claim if succeeds { result.size == spots.size }
  claim every beacons: List<Text> {
    if succeeds and survey.are_beacons_of(beacons, spots) and beacons.size <= 1 << 32 {
      every i, spot in spots {
        result[i] == Pairing { beacons, surveyed: spot.readings, scan }.score()
      }
    }
  }

  for spot in spots { check(spot.readings) }
  check(scan)

  known = surveyed_beacons(spots)
  heard = strongest(scan.filter(reading => known.has(reading.beacon)))
  prove every name: Text {
    has_level(heard, name, if known.has(name) { scoring.level(scan, name) } else { 0 })
  } by {
    filter_keeps_level(scan, known, name)
  }

  var all = List<Int>()
  for i, spot in spots {
    invariant all.size == i and every beacons: List<Text> {
      if survey.are_beacons_of(beacons, spots) and beacons.size <= 1 << 32 {
        every j in 0..i {
          all[j] == Pairing { beacons, surveyed: spots[j].readings, scan }.score()
        }
      }
    }

    surveyed = strongest(spot.readings)
    prove every beacons: List<Text> {
      if survey.are_beacons_of(beacons, spots) and beacons.size <= 1 << 32 {
        are_levels_of(Pairing { beacons, surveyed: spot.readings, scan }, surveyed, heard)
      }
    }

    all.push(score(surveyed, heard))
  }

  all
}

fn surveyed_beacons(spots: [Spot]) -> Set<Text> {
  claim every name: Text {
    result.has(name) == any spot in spots { survey.has_beacon(spot.readings, name) }
  }

  var known = Set<Text>()
  for spot in spots {
    for reading in spot.readings { known.add(reading.beacon) }
  }

  known
}

fn check(readings: [Reading]) {
  claim succeeds == are_possible(readings)

  for reading in readings {
    if not -127 <= reading.dbm <= -1 {
      fail BadStrength { beacon: reading.beacon, dbm: reading.dbm }
    }
  }
}

// A beacon that's listed more than once counts once, at its strongest.
pub fn strongest(readings: [Reading]) -> Map<Text, Int> {
  claim every name: Text {
    not are_possible(readings) or has_level(result, name, scoring.level(readings, name))
  }

  var strengths = Map<Text, Int>()
  for reading in readings {
    strengths[reading.beacon] = max(reading.dbm, strengths.get(reading.beacon) else reading.dbm)
  }

  strengths
}

pub fn score(surveyed: Map<Text, Int>, heard: Map<Text, Int>) -> Int {
  claim every pairing: Pairing {
    not are_levels_of(pairing, surveyed, heard) or result == pairing.score()
  }

  var differences = List<Int>()
  for beacon, dbm in heard {
    if surveyed.get(beacon) is some(expected) { differences.push(dbm - expected) }
  }

  prove differences == differences_of(surveyed, heard)
  prove every pairing: Pairing {
    if are_levels_of(pairing, surveyed, heard) and differences.is_empty() {
      pairing.score() == 80 * heard.size + 20 * surveyed.size
    }
  } by {
    unshared_total(pairing, surveyed, heard)
  }

  // With no beacon in common, each one is as wrong as it can be.
  if differences.is_empty() { return 4 * 20 * heard.size + 20 * surveyed.size }

  // The phone's bias is the median difference, or the lower of the middle two.
  bias = differences.sorted()[(differences.size - 1) / 2]
  faintest_surveyed = surveyed.values().min() else panic("they have a beacon in common")
  faintest_heard = heard.values().min() else panic("they have a beacon in common")

  var total = 0
  for beacon, dbm in heard {
    gap = match surveyed.get(beacon) {
      some(expected) => (dbm - bias - expected).abs()
      none => 6 + max(dbm - bias - faintest_surveyed, 0)
    }

    total += 4 * min(gap, 20)
  }

  prove total == heard_total(surveyed, heard, bias, faintest_surveyed)

  // A beacon that the phone missed counts for less, and only as far as it should have stood out
  // above the faintest one that the phone did hear.
  spec var done = 0
  for beacon, expected in surveyed {
    invariant _rest.size() == surveyed.size - done
      and total
        == heard_total(surveyed, heard, bias, faintest_surveyed)
          + surveyed.entry_list()[..done]
            .sum(entry => missed_cost(heard, entry.key, entry.value, bias, faintest_heard))

    spec done += 1
    if not heard.has(beacon) { total += (expected + bias - faintest_heard).clamp(0, 20) }
  }

  prove total - heard_total(surveyed, heard, bias, faintest_surveyed)
    == missed_total(surveyed, heard, bias, faintest_heard)
  prove every pairing: Pairing {
    if are_levels_of(pairing, surveyed, heard) { total == pairing.score() }
  } by {
    middle_is_bias(pairing, surveyed, heard, differences.sorted())
    shared_total(pairing, surveyed, heard, faintest_surveyed, faintest_heard)
  }

  total
}
