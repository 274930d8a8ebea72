// Defines a score, for claims. It's in the survey's own terms, and shares no code or constants with
// the vector version.
import ./survey { Reading, has_beacon }

// A beacon's strongest reading plus 128, or 0 if it wasn't heard.
pub spec fn level(readings: [Reading], name: Text) -> Int {
  claim 0 <= result <= 127
  claim (result > 0) == has_beacon(readings, name)

  last = readings.last() else return 0
  before = level(readings[..readings.size - 1], name)
  if last.beacon == name { max(before, (last.dbm + 128).clamp(1, 127)) } else { before }
}

// The least level of those of the beacons that were heard.
pub spec fn faintest(beacons: [Text], readings: [Reading]) -> Int {
  claim 1 <= result <= 127
  claim every name in beacons {
    level(readings, name) == 0 or result <= level(readings, name)
  }

  claim result == 127 or any name in beacons { level(readings, name) == result }

  last = beacons.last() else return 127
  before = faintest(beacons[..beacons.size - 1], readings)
  if level(readings, last) > 0 { min(before, level(readings, last)) } else { before }
}

// How many of the beacons were heard.
pub spec fn heard_count(beacons: [Text], readings: [Reading]) -> Int {
  beacons.count(name => has_beacon(readings, name))
}
