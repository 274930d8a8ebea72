// When a scan is a repeat of the last fix's.
part of locator

// The scans have the same time, and the same surveyed beacons at the same strengths.
pub spec fn Track.are_same(self, first: Scan, second: Scan) -> Bool {
  first.time == second.time
    and scoring.are_alike(@mall.signals.beacons.names, first.readings, second.readings)
}

// The scan has the same time as the last fix's, and the same surveyed beacons at the same
// strengths.
pub spec fn Track.is_repeat(self, scan: Scan) -> Bool {
  @last is some(last) and last.is_for(scan, @mall)
}

spec fn LastFix.is_for(self, scan: Scan, mall: Mall) -> Bool {
  @time == scan.time
    and @strengths is some(heard)
    and heard.are_from(mall.signals.beacons.names, scan.readings)
}

// So the fix can be given again for a repeat.
spec fn LastFix.suits_its_scans(self, mall: Mall, min_beacons: Int) -> Bool {
  every scan: Scan { not @is_for(scan, mall) or @suits(scan, mall, min_beacons) }
}

// The fix is one that this scan allows, and it's weak just if the scan says so.
spec fn LastFix.suits(self, scan: Scan, mall: Mall, min_beacons: Int) -> Bool {
  @candidates.size > 0
    and not mall.hears_too_few(scan, min_beacons)
    and mall.trails_by_at_most(@candidates[0].spot, scan, 120)
    and not mall.rules_out(@floor, scan)
    and (@weak_since is none) == mall.trails_by_at_most(@candidates[0].spot, scan, 47)
}
