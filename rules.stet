// The terms in which locator.stet's claims state the package's rules. Wherever they compare scores,
// a passage comes last.
part of locator

// Whether the scan has fewer than this many of the survey's beacons.
spec fn Mall.hears_too_few(self, scan: Scan, min_beacons: Int) -> Bool {
  scoring.heard_count(@signals.beacons.names, scan.readings) < min_beacons
}

// No spot scores less than this one, it's within 6 dB of the scan in all, and the other floors
// are clearly behind.
spec fn Mall.is_clear_match(self, spot: Int, scan: Scan) -> Bool {
  score = @signals.ranking_score(spot, scan.readings)
  0 <= spot < @plan.places.size and score < 24 and every other, place in @plan.places {
    lead = if place.floor == @plan.places[spot].floor { 0 } else { 48 }
    @signals.ranking_score(other, scan.readings) >= score + lead
  }
}

// It has the least score, and is the first listed of equals.
spec fn Mall.is_best_spot(self, best: Int, scan: Scan) -> Bool {
  0 <= best < @plan.places.size and every other in 0..@plan.places.size {
    (@signals.ranking_score(best, scan.readings), best)
      <= (@signals.ranking_score(other, scan.readings), other)
  }
}

// Some spot scores 0, as it does for its own survey.
spec fn Mall.has_perfect_match(self, scan: Scan) -> Bool {
  any spot in 0..@plan.places.size { @signals.ranking_score(spot, scan.readings) == 0 }
}

// Whether the place is a surveyed one, whose score is within `lag` of the least.
spec fn Mall.is_near_best(self, place: Place, scan: Scan, lag: Int) -> Bool {
  any spot in 0..@plan.places.size {
    @plan.places[spot] == place and @trails_by_at_most(spot, scan, lag)
  }
}

// Some other floor has a spot that scores at least 48 better than every spot on this one.
spec fn Mall.rules_out(self, floor: Int, scan: Scan) -> Bool {
  any better in 0..@plan.places.size {
    every spot, place in @plan.places {
      place.floor != floor
        or @signals.ranking_score(spot, scan.readings)
          >= @signals.ranking_score(better, scan.readings) + 48
    }
  }
}

spec fn Mall.trails_by_at_most(self, spot: Int, scan: Scan, lag: Int) -> Bool {
  every other in 0..@plan.places.size {
    @signals.ranking_score(spot, scan.readings)
      <= @signals.ranking_score(other, scan.readings) + lag
  }
}

// The scans have the same time, and the same surveyed beacons at the same strengths.
pub spec fn Track.are_same(self, first: Scan, second: Scan) -> Bool {
  first.time == second.time
    and scoring.are_alike(@mall.signals.beacons.names, first.readings, second.readings)
}

// The scan has the same time as the last fix's, and the same surveyed beacons at the same
// strengths.
pub spec fn Track.is_repeat(self, scan: Scan) -> Bool {
  @last is some(last) and last.is_for(scan, @mall)
}

spec fn LastFix.is_for(self, scan: Scan, mall: Mall) -> Bool {
  @time == scan.time
    and @strengths is some(heard)
    and heard.are_from(mall.signals.beacons.names, scan.readings)
}

// So the fix can be given again for a repeat.
spec fn LastFix.suits_its_scans(self, mall: Mall, min_beacons: Int) -> Bool {
  every scan: Scan { not @is_for(scan, mall) or @suits(scan, mall, min_beacons) }
}

// The fix is one that this scan allows, and it's weak just if the scan says so.
spec fn LastFix.suits(self, scan: Scan, mall: Mall, min_beacons: Int) -> Bool {
  @candidates.size > 0
    and not mall.hears_too_few(scan, min_beacons)
    and mall.trails_by_at_most(@candidates[0].spot, scan, 120)
    and not mall.rules_out(@floor, scan)
    and (@weak_since is none) == mall.trails_by_at_most(@candidates[0].spot, scan, 47)
}

// When the run of weak fixes began, if the last fix is in one.
spec fn Track.weak_since(self) -> Moment? { @last?.weak_since }

spec fn Track.is_stale(self, scan: Scan) -> Bool { @last is some(last) and scan.time < last.time }

spec fn Track.must_refuse(self, scan: Scan) -> Bool {
  not survey.are_possible(scan.readings) or @is_stale(scan)
}

// Whether the track has no fix yet, and the scan has enough beacons and clearly matches this spot.
spec fn Track.must_find(self, spot: Int, scan: Scan) -> Bool {
  @last is none and not @mall.hears_too_few(scan, @min_beacons) and @mall.is_clear_match(spot, scan)
}

// The last fix is 30 s old, and there's been time to get from its nearest spot to the scan's best.
spec fn Track.must_catch_up(self, scan: Scan) -> Bool {
  @last is some(last) and scan.time - last.time >= 30s and any best in 0..@mall.plan.places.size {
    @mall.is_best_spot(best, scan) and last.from_nearest(scan.time, @mall.plan).can_reach(best)
  }
}

// The pickup is at a spot. If there's been a fix, it's no earlier, and it's on that fix's floor or
// a route leads there from that fix's nearest spot.
spec fn Track.must_take(self, counter: Str, time: Moment) -> Bool {
  any place in @mall.plan.places {
    place.name == counter and match @last {
      some(last) => last.time <= time
        and (last.floor == place.floor
          or are_joined(@mall.plan.places[last.candidates[0].spot], place, @mall.plan))
      none => true
    }
  }
}

// The area has only the nearest spot, and a circle of at least 200 cm around it.
spec fn Fix.is_pinpoint(self) -> Bool {
  @area.spots.size == 1
    and @area.spots[0].place == @nearest
    and (@area.x_cm, @area.y_cm) == (@nearest.x_cm, @nearest.y_cm)
    and @area.radius_cm >= 200
}

// The area is made of surveyed spots on the fix's floor, and of nothing else.
spec fn Fix.is_on_one_floor(self, layout: Plan) -> Bool {
  @nearest.floor == @floor
    and @area.is_centered()
    and every each in @area.spots { each.place.floor == @floor and layout.places.has(each.place) }
}

spec fn Fix.was_reached_from(self, start: Int, layout: Plan) -> Bool {
  lead_between(@rides, start, @floor, layout)
}

// The rides are listed stairs, escalators and elevators, which lead in turn from one floor to the
// other. If there are none, it's the same floor.
spec fn lead_between(rides: [Ride], start: Int, end: Int, layout: Plan) -> Bool {
  (every ride in rides {
    ride.way is not :walk
      and layout.places.has(ride.from)
      and layout.places.has(ride.to)
      and survey.is_listed(layout.links, ride.from, ride.to, ride.way)
  })
    and (every i, ride in rides {
      ride.from.floor == if i == 0 { start } else { rides[i - 1].to.floor }
    })
    and end == if rides.size == 0 { start } else { rides[rides.size - 1].to.floor }
}

// The route leads from one place to the other, by listed links, in the time that it gives.
spec fn is_route(whole: Route, start: Place, end: Place, layout: Plan) -> Bool {
  whole.start == start and whole.end == end and Request {}.permits_route(layout, whole)
}

spec fn are_joined(start: Place, end: Place, layout: Plan) -> Bool {
  any whole: Route { is_route(whole, start, end, layout) }
}

// Each ride is a link of one route between the places, and no route is quicker.
spec fn are_on_route(rides: [Ride], start: Place, end: Place, layout: Plan) -> Bool {
  any whole: Route {
    is_quickest_route(whole, start, end, layout) and every ride in rides { ride.is_on(whole.legs) }
  }
}

spec fn is_quickest_route(whole: Route, start: Place, end: Place, layout: Plan) -> Bool {
  is_route(whole, start, end, layout) and every other: Route {
    not is_route(other, start, end, layout) or whole.time_ms <= other.time_ms
  }
}

spec fn Ride.is_on(self, legs: [Leg]) -> Bool {
  any leg in legs {
    leg.way == @way
      and any i in 1..leg.places.size { leg.places[i - 1] == @from and leg.places[i] == @to }
  }
}

// A journey on the trip ends at the nearest spot, and its rides are the fix's.
spec fn Fix.is_end_of(self, trip: Trip) -> Bool {
  any journey: Journey {
    trip.end_of(journey) is not none
      and trip.plan.places.get(journey.end()) == @nearest
      and are_rides_of(@rides, journey.rides(), trip.plan)
  }
}

spec fn are_rides_of(rides: [Ride], hops: [Hop], layout: Plan) -> Bool {
  rides.size == hops.size and every i, hop in hops {
    layout.places.get(hop.from) == rides[i].from
      and layout.places.get(hop.to) == rides[i].to
      and hop.way == rides[i].way
  }
}

// The time since this fix, as the claims see it.
spec fn LastFix.until(self, now: Moment, layout: Plan) -> Trip {
  Trip { plan: layout, starts: @candidates, then: @time, now }
}

// The same, for a courier who was at the nearest spot, and had no head start.
spec fn LastFix.from_nearest(self, now: Moment, layout: Plan) -> Trip {
  starts =
    @candidates.first_items(1).map(each => Candidate { spot: each.spot, cost: 0, since: @time })
  Trip { plan: layout, starts, then: @time, now }
}

// A first fix gives the courier no head start.
spec fn LastFix.has_no_head_start(self) -> Bool {
  every each in @candidates { each.since == @time }
}

// Each candidate can be got to from one of the fix before's, by its own time.
spec fn LastFix.follows(self, before: LastFix, layout: Plan) -> Bool {
  every each in @candidates {
    before.until(@time, layout).can_reach_by(each.spot, each.since)
  }
}

// Of the scans with the latest time, it's the last.
spec fn is_latest(scans: [Scan], at: Int) -> Bool {
  0 <= at < scans.size and every i, other in scans { (other.time, i) <= (scans[at].time, at) }
}

// The directions are a route from the start that meets the request, and no such route is quicker.
// Or there's no such route, and nothing leads to the stops that they name.
spec fn Mall.are_right_directions(
  self,
  given: Directions,
  start: Place,
  request: Request,
  fix_time: Moment?,
) -> Bool {
  directions.are_quickest(given, start, request, @plan) and match given {
    :found(whole) =>
      whole.start == start and whole.fix_time == fix_time and request.is_met_by(@plan, whole)
    :no_route(names) => directions.are_cut_off(names, start, request, @plan)
    :not_located => false
  }
}
