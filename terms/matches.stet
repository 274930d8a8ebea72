// How well a scan matches the mall's spots. Wherever these compare scores, a passage comes last.
// scoring.stet defines a score.
part of locator

// Whether the scan has fewer than this many of the survey's beacons.
spec fn Mall.hears_too_few(self, scan: Scan, min_beacons: Int) -> Bool {
  scoring.heard_count(@signals.beacons.names, scan.readings) < min_beacons
}

// It has the least score, and is the first listed of equals.
spec fn Mall.is_best_spot(self, best: Int, scan: Scan) -> Bool {
  0 <= best < @plan.places.size and every other in 0..@plan.places.size {
    (@signals.ranking_score(best, scan.readings), best)
      <= (@signals.ranking_score(other, scan.readings), other)
  }
}

// Some spot scores 0, as it does for its own survey.
spec fn Mall.has_perfect_match(self, scan: Scan) -> Bool {
  any spot in 0..@plan.places.size { @signals.ranking_score(spot, scan.readings) == 0 }
}

// No spot scores less than this one, it's within 6 dB of the scan in all, and the other floors
// are clearly behind.
spec fn Mall.is_clear_match(self, spot: Int, scan: Scan) -> Bool {
  score = @signals.ranking_score(spot, scan.readings)
  0 <= spot < @plan.places.size and score < 24 and every other, place in @plan.places {
    lead = if place.floor == @plan.places[spot].floor { 0 } else { 48 }
    @signals.ranking_score(other, scan.readings) >= score + lead
  }
}

// No spot scores more than `lag` better than this one.
spec fn Mall.trails_by_at_most(self, spot: Int, scan: Scan, lag: Int) -> Bool {
  every other in 0..@plan.places.size {
    @signals.ranking_score(spot, scan.readings)
      <= @signals.ranking_score(other, scan.readings) + lag
  }
}

// Whether the place is a surveyed one, whose score is within `lag` of the least.
spec fn Mall.is_near_best(self, place: Place, scan: Scan, lag: Int) -> Bool {
  any spot in 0..@plan.places.size {
    @plan.places[spot] == place and @trails_by_at_most(spot, scan, lag)
  }
}

// Some other floor has a spot that scores at least 48 better than every spot on this one.
spec fn Mall.rules_out(self, floor: Int, scan: Scan) -> Bool {
  any better in 0..@plan.places.size {
    every spot, place in @plan.places {
      place.floor != floor
        or @signals.ranking_score(spot, scan.readings)
          >= @signals.ranking_score(better, scan.readings) + 48
    }
  }
}
