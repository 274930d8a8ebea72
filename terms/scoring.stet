// Defines a score, for claims. It's in the survey's own terms, and shares no code or constants with
// the vector version.
import ../survey { Reading, has_beacon }

// A beacon's strongest reading plus 128, or 0 if it wasn't heard.
pub spec fn level(readings: [Reading], name: Text) -> Int {
  claim 0 <= result <= 127
  claim (result > 0) == has_beacon(readings, name)

  last = readings.last() else return 0
  before = level(readings[..readings.size - 1], name)
  if last.beacon == name { max(before, (last.dbm + 128).clamp(1, 127)) } else { before }
}

// The least level of those of the beacons that were heard.
pub spec fn faintest(beacons: [Text], readings: [Reading]) -> Int {
  claim 1 <= result <= 127
  claim every name in beacons {
    level(readings, name) == 0 or result <= level(readings, name)
  }

  claim result == 127 or any name in beacons { level(readings, name) == result }

  last = beacons.last() else return 127
  before = faintest(beacons[..beacons.size - 1], readings)
  if level(readings, last) > 0 { min(before, level(readings, last)) } else { before }
}

// How many of the beacons were heard.
pub spec fn heard_count(beacons: [Text], readings: [Reading]) -> Int {
  beacons.count(name => has_beacon(readings, name))
}

// Whether two scans heard the same ones of these beacons, at the same strengths.
pub spec fn are_alike(beacons: [Text], first: [Reading], second: [Reading]) -> Bool {
  every name in beacons { level(first, name) == level(second, name) }
}

// A scan and one spot's survey, with all of the mall's beacons.
pub spec data Pairing { beacons: List<Text>, surveyed: List<Reading>, scan: List<Reading> }

pub spec fn Pairing.score(self) -> Int {
  opaque

  claim 0 <= result <= 80 * @beacons.size

  @beacons.sum(name => @cost(name))
}

pub spec fn Pairing.cost(self, name: Text) -> Int {
  claim 0 <= result <= 80

  (heard, expected) = (level(@scan, name), level(@surveyed, name))
  if heard == 0 and expected == 0 { return 0 }
  if @shared_count() == 0 {
    return if heard > 0 { 4 * 20 } else { 20 }
  }

  if heard == 0 {
    return (expected + @bias() - faintest(@beacons, @scan)).clamp(0, 20)
  }

  if expected == 0 {
    return 4 * min(6 + max(heard - @bias() - faintest(@beacons, @surveyed), 0), 20)
  }

  4 * min((heard - @bias() - expected).abs(), 20)
}

pub spec fn Pairing.shared_count(self) -> Int { @count_under(127) }

// How many of the beacons that both heard have a difference that's under the limit.
pub spec fn Pairing.count_under(self, limit: Int) -> Int {
  @beacons.count(name => @is_under(name, limit))
}

pub spec fn Pairing.is_under(self, name: Text, limit: Int) -> Bool {
  (heard, expected) = (level(@scan, name), level(@surveyed, name))
  heard > 0 and expected > 0 and heard - expected < limit
}

// The phone's bias is the median difference, or the lower of the middle two.
pub spec fn Pairing.bias(self) -> Int {
  opaque

  claim if @shared_count() > 0 {
    2 * @count_under(result) < @shared_count() <= 2 * @count_under(result + 1)
  }

  prove @count_under(-126) == 0

  @bias_from(-126)
}

spec fn Pairing.bias_from(self, least: Int) -> Int {
  decreases max(126 - least, 0)
  claim if least <= 126 and 2 * @count_under(least) < @shared_count() {
    2 * @count_under(result) < @shared_count() <= 2 * @count_under(result + 1)
  }

  if least >= 126 or 2 * @count_under(least + 1) >= @shared_count() {
    least
  } else {
    @bias_from(least + 1)
  }
}
