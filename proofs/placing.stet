// What the steps that place a courier tell each other.
part of locator

// The comparison is of this scan, which the track accepts, and which has enough beacons.
spec fn Track.is_judging(self, scan: Scan, comparison: Comparison) -> Bool {
  identical(comparison.query.signals, @mall.signals)
    and comparison.query.known.scan == scan.readings
    and comparison.query.known.beacons.size >= @min_beacons
    and comparison.has_best()
    and not @mall.hears_too_few(scan, @min_beacons)
    and not @is_stale(scan)
}

// The spots were reached on a trip since the last fix, or else there's been no fix.
spec fn Track.has_weighed(
  self,
  weighed: Weighed,
  trip: Trip?,
  comparison: Comparison,
  now: Moment,
) -> Bool {
  weighed.is_scored_in(comparison)
    and choice.are_weighed(weighed.candidates, @mall.plan)
    and match trip {
      some(made) => made.now == now
        and @may_make(made)
        and weighed.is_from(made)
        and weighed.is_right_about_best(made, comparison)
      none => @last is none and weighed.is_anywhere(comparison, now) and weighed.best is :not_sought
    }
}

// The trip is from the last fix, or from just its nearest spot with no head start.
spec fn Track.may_make(self, trip: Trip) -> Bool {
  last = @last else return false
  wide = last.until(trip.now, @mall.plan)
  trip.is_sound()
    and (identical(trip, wide) or trip.is_part_of(wide, last.candidates[0]))
    and every start in trip.starts { start.since <= trip.now }
}

// As the scan's fix, it would keep the track's rules.
spec fn Track.may_take(self, placing: Placing, scan: Scan, comparison: Comparison) -> Bool {
  next = placing.as_fix(scan.time)
  choice.is_shortlist(next.candidates)
    and choice.are_on_floor(next.candidates, @mall.plan, next.floor)
    and (every each in next.candidates {
      comparison.is_scored(each.spot) and each.since <= next.time
    })
    and comparison.has_gaps(next.candidates[0].spot)
    and next.suits(scan, @mall, @min_beacons)
    and @can_move_to(next, placing.hops)
    and if next.weak_since is some(began) {
      began == (@last?.weak_since else scan.time) and scan.time - began < 10s
    }
}

// The last fix that it would make, as far as the rules on placing go.
spec fn Placing.as_fix(self, time: Moment) -> LastFix {
  LastFix { time, floor: @floor, candidates: @candidates, strengths: none, weak_since: @weak_since }
}

// It's on that spot's floor, and its own nearest spot has the least score.
spec fn Placing.is_as_good_as(self, spot: Int, scan: Scan, mall: Mall) -> Bool {
  mall.plan.floor_of(spot) == @floor
    and @candidates.size > 0
    and mall.trails_by_at_most(@candidates[0].spot, scan, 0)
}

// The courier can have got from the last fix to the next, by these rides.
spec fn Track.can_move_to(self, next: LastFix, hops: [Hop]) -> Bool {
  next.candidates.size > 0 and match @last {
    some(last) => next.follows(last, @mall.plan)
      and last.until(next.time, @mall.plan).can_reach_with(next.candidates[0].spot, hops)
      and reach.are_rides_between(@mall.plan, hops, last.floor, next.floor)
    none => hops.is_empty() and next.has_no_head_start()
  }
}

// What can be reached on such a trip can be reached from the last fix.
proof fn moves_by_a_journey(track: Track, trip: Trip, placing: Placing) {
  spec layout = track.mall.plan
  spec (candidates, floor, hops) = (placing.candidates, placing.floor, placing.hops)

  require track.may_make(trip), candidates.size > 0, choice.are_on_floor(candidates, layout, floor)
  require every each in candidates { trip.can_reach_at(each.spot, each.since) }
  require trip.can_reach_with(candidates[0].spot, hops)

  claim track.can_move_to(placing.as_fix(trip.now), hops)
  claim every each in candidates { each.since <= trip.now }

  reach.are_in_time(trip, candidates)
  if track.last is some(last) {
    wide = last.until(trip.now, layout)
    if not identical(trip, wide) { reach.head_start_helps(trip, wide, last.candidates[0]) }
    reach.rides_change_floors(wide, last.floor, candidates[0].spot, hops)
  }
}

proof fn best_is_not_cut_off(track: Track, scan: Scan, comparison: Comparison, weighed: Weighed) {
  require track.is_judging(scan, comparison), track.must_catch_up(scan)
  require track.last is some(last)
    and weighed.is_right_about_best(last.until(scan.time, track.mall.plan), comparison)
  claim weighed.best is not :cut_off

  if track.last is some(last) {
    layout = track.mall.plan
    (narrow, wide) = (last.from_nearest(scan.time, layout), last.until(scan.time, layout))
    reach.head_start_helps(narrow, wide, last.candidates[0])
    prove every best in 0..layout.places.size {
      if track.mall.is_best_spot(best, scan) { comparison.is_first_best(best) }
    }
  }
}

// Some spot on the floor trails the best by less than another floor has to lead by.
spec fn is_in_the_running(floor: Int, comparison: Comparison, layout: Plan) -> Bool {
  any near, place in layout.places {
    place.floor == floor and every other in 0..comparison.spot_count() {
      comparison.ranking_score(near) < comparison.ranking_score(other) + choice.floor_lead
    }
  }
}
