// What a track has to do with a scan, and where the courier can have got to since its last fix.
part of locator

spec fn Track.is_stale(self, scan: Scan) -> Bool { @last is some(last) and scan.time < last.time }

spec fn Track.must_refuse(self, scan: Scan) -> Bool {
  not survey.are_possible(scan.readings) or @is_stale(scan)
}

// Whether the track has no fix yet, and the scan has enough beacons and clearly matches this spot.
spec fn Track.must_find(self, spot: Int, scan: Scan) -> Bool {
  @last is none and not @mall.hears_too_few(scan, @min_beacons) and @mall.is_clear_match(spot, scan)
}

// The last fix is 30 s old, and there's been time to get from its nearest spot to the scan's best.
spec fn Track.must_catch_up(self, scan: Scan) -> Bool {
  @last is some(last) and scan.time - last.time >= 30s and any best in 0..@mall.plan.places.size {
    @mall.is_best_spot(best, scan) and last.from_nearest(scan.time, @mall.plan).can_reach(best)
  }
}

// Of the scans with the latest time, it's the last.
spec fn is_latest(scans: [Scan], at: Int) -> Bool {
  0 <= at < scans.size and every i, other in scans { (other.time, i) <= (scans[at].time, at) }
}

// The time since this fix, as the claims see it.
spec fn LastFix.until(self, now: Moment, layout: Plan) -> Trip {
  Trip { plan: layout, starts: @candidates, then: @time, now }
}

// The same, for a courier who was at the nearest spot, and had no head start.
spec fn LastFix.from_nearest(self, now: Moment, layout: Plan) -> Trip {
  starts =
    @candidates.first_items(1).map(each => Candidate { spot: each.spot, cost: 0, since: @time })
  Trip { plan: layout, starts, then: @time, now }
}

// The courier can't have left any of its spots before its time, as for a first fix or a pickup.
spec fn LastFix.has_no_head_start(self) -> Bool {
  every each in @candidates { each.since == @time }
}

// Each candidate can be got to from one of the fix before's, by its own time.
spec fn LastFix.follows(self, before: LastFix, layout: Plan) -> Bool {
  every each in @candidates {
    before.until(@time, layout).can_reach_by(each.spot, each.since)
  }
}
