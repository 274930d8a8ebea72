// What the steps that place a courier tell each other.
part of locator

// The comparison is of this scan, which the track accepts, and which has enough beacons.
spec fn Track.is_judging(self, scan: Scan, comparison: Comparison) -> Bool {
  identical(comparison.query.signals, @mall.signals)
    and comparison.query.known.scan == scan.readings
    and comparison.query.known.beacons.size >= @min_beacons
    and comparison.has_best()
    and not @mall.hears_too_few(scan, @min_beacons)
    and not @is_stale(scan)
}

spec fn Track.has_weighed(self, weighed: Weighed, comparison: Comparison, now: Moment) -> Bool {
  weighed.is_scored_in(comparison)
    and choice.are_weighed(weighed.candidates, @mall.plan)
    and match @last {
      some(last) => weighed.is_from(last.until(now, @mall.plan))
        and weighed.is_right_to_miss(last.until(now, @mall.plan), comparison)
      none => weighed.is_anywhere(comparison, now)
    }
}

// If it's a fix, it keeps the track's rules.
spec fn Track.may_take(self, placing: Placing, scan: Scan, comparison: Comparison) -> Bool {
  match placing {
    :doubted(doubt) => doubt is not :too_few_beacons
    :placed(next, hops) => next.time == scan.time
      and choice.is_shortlist(next.candidates)
      and choice.are_on_floor(next.candidates, @mall.plan, next.floor)
      and (every each in next.candidates {
        comparison.is_scored(each.spot) and each.since <= next.time
      })
      and comparison.has_gaps(next.candidates[0].spot)
      and next.suits(scan, @mall, @min_beacons)
      and @leads_to(next, hops)
      and if next.weak_since is some(began) {
        began == (@weak_since() else scan.time) and scan.time - began < 10s
      }
  }
}

// The courier can have got from the last fix to the next, by these rides.
spec fn Track.leads_to(self, next: LastFix, hops: [Hop]) -> Bool {
  next.candidates.size > 0 and match @last {
    some(last) => next.follows(last, @mall.plan)
      and last.until(next.time, @mall.plan).leads_to(next.candidates[0].spot, hops)
      and reach.are_rides_between(@mall.plan, hops, last.floor, next.floor)
    none => hops.is_empty() and next.is_first()
  }
}

// What can be reached from the nearest spot, with no head start, can be reached from the last fix.
proof fn catches_up_by_a_journey(track: Track, trip: Trip, next: LastFix, hops: [Hop]) {
  spec layout = track.mall.plan

  require next.candidates.size > 0, choice.are_on_floor(next.candidates, layout, next.floor)
  require track.last is some(last)
    and trip.is_part_of(last.until(next.time, layout), last.candidates[0])
  require every start in trip.starts { start.since <= trip.now }
  require every each in next.candidates { trip.gets_to(each.spot, each.since) }
  require trip.leads_to(next.candidates[0].spot, hops)

  claim track.leads_to(next, hops)
  claim every each in next.candidates { each.since <= next.time }

  reach.are_in_time(trip, next.candidates)
  if track.last is some(last) {
    wide = last.until(next.time, layout)
    reach.head_start_helps(trip, wide, last.candidates[0])
    reach.rides_change_floors(wide, last.floor, next.candidates[0].spot, hops)
  }
}

proof fn best_is_not_missed(track: Track, scan: Scan, comparison: Comparison, weighed: Weighed) {
  require track.is_judging(scan, comparison), track.has_weighed(weighed, comparison, scan.time)
  require track.must_catch_up(scan)
  claim not weighed.missed_best

  if track.last is some(last) {
    layout = track.mall.plan
    (narrow, wide) = (last.from_nearest(scan.time, layout), last.until(scan.time, layout))
    reach.head_start_helps(narrow, wide, last.candidates[0])
    prove every best in 0..layout.places.size {
      if track.mall.is_best_spot(best, scan) { comparison.is_first_best(best) }
    }
  }
}

// Some spot on the floor trails the best by less than another floor has to lead by.
spec fn is_in_the_running(floor: Int, comparison: Comparison, layout: Plan) -> Bool {
  any near, place in layout.places {
    place.floor == floor and every other in 0..comparison.spot_count() {
      comparison.ranking_score(near) < comparison.ranking_score(other) + choice.floor_lead
    }
  }
}
