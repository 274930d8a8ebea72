// How a scan moves a track.
part of locator

// The track's nearest spot may score this much worse than the scan's best, before the scan is taken
// to be from somewhere else.
const tolerated_lag = 120

// A fix is weak if its nearest spot scores this much worse than the scan's best, or more.
const weak_lag = 48

// Noise makes a few weak fixes in a row, but a run that lasts this long has lost the courier.
const weak_run_limit = 10s

// Once the last fix is this old, a scan that's out of reach may go to its best spot instead.
const lost_after = 30s

// What a scan did to a track: it led to a fix, by these changes of floor, or it didn't. A repeat
// leads to the last fix, by none.
type Step = moved(List<Hop>) | stayed(Doubt)

fn Track.advance(edit self, scan: Scan) -> Step fails BadStrength | StaleScan {
  claim never panics except [plan.add_ms, reach.next_ride_code, reach.Trip.search_again]
  claim identical(@mall, old @mall) and @min_beacons == old @min_beacons
  claim fails == (old self).must_refuse(scan)
  claim (fails StaleScan) == (old self).is_stale(scan)
  claim if fails or result is :stayed(_) { identical(self, old self) }
  claim if succeeds {
    (result is :stayed(:too_few_beacons)) == @mall.hears_too_few(scan, @min_beacons)
  }

  claim if succeeds and result is :moved(hops) {
    @last is some(last) and last.time == scan.time and (old self).leads_to(last, hops)
  }

  claim if @mall.has_perfect_match(scan) { @suspects.are_no_worse(old @suspects) }
  claim if succeeds and (old self).must_catch_up(scan) { result is not :stayed(:out_of_reach) }

  claim if succeeds and result is :moved(_) {
    @is_repeat(scan)
      and (@weak_since() is none or @weak_since() == ((old self).weak_since() else scan.time))
  }

  claim if succeeds and (old self).is_repeat(scan) {
    identical(self, old self) and result is :moved(hops) and hops.is_empty()
  }

  claim every spot in 0..@mall.plan.places.size {
    if succeeds and (old self).must_find(spot, scan) {
      result is :moved(_)
        and @last is some(last)
        and last.floor == @mall.plan.places[spot].floor
        and @mall.trails_by_at_most(last.candidates[0].spot, scan, 0)
    }
  }

  if @last is some(last) and scan.time < last.time {
    fail StaleScan { time: scan.time, last_fix: last.time }
  }

  if @last is some(last) {
    for start in last.candidates { @mall.plan.prefetch_edges(start.spot) }
  }

  known = @mall.signals.recognize(scan.readings)
  if known.beacons.size < @min_beacons { return :stayed(:too_few_beacons) }

  strengths = Strengths.of(@mall.signals, known)
  if @last is some(last) and last.is_repeated_by(scan, strengths, @mall) {
    prove every each in last.candidates {
      last.until(scan.time, @mall.plan).end_of(:start(each)) == each.since
    }

    return :moved([])
  }

  var comparison = Comparison.new(@mall.signals, known)
  weighed = @weigh(edit comparison, scan.time) else return :stayed(:no_match)
  may_catch_up = not weighed.missed_best
  proof if @must_catch_up(scan) { best_is_not_missed(self, scan, comparison, weighed) }
  var placing = @place(edit comparison, weighed, scan)
  if may_catch_up and placing is :doubted(:out_of_reach) {
    placing = @catch_up(edit comparison, scan)
  }

  match take placing {
    :doubted(doubt) => :stayed(doubt)
    :placed(next, hops) => {
      @suspects.observe(edit comparison, likely_part(next.candidates))
      latest = LastFix { ..next, strengths }
      proof suits_repeats(latest, scan, @mall, @min_beacons)
      @last = latest
      :moved(hops)
    }
  }
}

// Where a scan puts the courier, and by which changes of floor. The fix has no strengths yet.
type Placing = placed(LastFix, List<Hop>) | doubted(Doubt)

// Returns the spots where the courier could be, or none if the scan matches nowhere.
fn Track.weigh(self, edit comparison: Comparison, now: Moment) -> Weighed? {
  proved require identical(comparison.query.signals, @mall.signals)
  proved require comparison.query.known.beacons.size >= @min_beacons and comparison.has_best()
  proved require if @last is some(last) { last.time <= now }
  claim identical(comparison.query, old comparison.query)
  claim match result {
    some(weighed) => @has_weighed(weighed, comparison, now) and comparison.shares_with_best()
    none => comparison.has_no_close_match()
  }

  if @last is some(last) {
    return weighing.within_reach(edit comparison, last.trip(@mall.plan, now), @min_beacons)
  }

  if not comparison.best_match_fits(@min_beacons) { return none }
  weighing.anywhere(edit comparison, now)
}

// Chooses among the spots where the courier could be, and checks that choice against the rest.
fn Track.place(self, edit comparison: Comparison, take weighed: Weighed, scan: Scan) -> Placing {
  proved require @is_judging(scan, comparison) and @has_weighed(weighed, comparison, scan.time)
  claim identical(comparison.query, old comparison.query)
  claim @may_take(result, scan, comparison)
  claim every spot in 0..@mall.plan.places.size {
    if @last is none and @mall.is_clear_match(spot, scan) {
      result is :placed(next, _)
        and next.floor == @mall.plan.places[spot].floor
        and @mall.trails_by_at_most(next.candidates[0].spot, scan, 0)
    }
  }

  prove every spot in 0..@mall.plan.places.size {
    if @mall.is_clear_match(spot, scan) { comparison.is_best(spot) }
  }

  // After a pickup at a passage, no other kind of spot may be in reach yet.
  if weighed.candidates.is_empty() { return :doubted(:out_of_reach) }

  picked = choice.pick_floor(@mall.plan, weighed.candidates, @floor())
  prove every spot in 0..@mall.plan.places.size {
    if @last is none and @mall.is_clear_match(spot, scan) {
      picked == @mall.plan.places[spot].floor
    }
  }

  floor = picked else return :doubted(:floor_unclear)
  spec ride_log = weighed.ride_log
  candidates = choice.shortlist(@mall.plan, take weighed.candidates, floor)
  nearest = candidates[0]
  prove every spot in 0..@mall.plan.places.size {
    if @last is none and @mall.is_clear_match(spot, scan) {
      floor == @mall.plan.places[spot].floor
        and comparison.ranking_score(nearest.spot) <= comparison.ranking_score(spot)
    }
  }

  now = scan.time

  // With no fix, the time since the last one grows, and better spots come within reach.
  is_weak = not comparison.all_score_at_least(comparison.score(nearest.spot) - (weak_lag - 1))
  weak_since = if is_weak { @last?.weak_since else now } else { none }
  if weak_since is some(began) and now - began >= weak_run_limit { return :doubted(:out_of_reach) }

  prove every each in candidates { comparison.is_scored(each.spot) }
  if not is_believable(edit comparison, @mall.plan, nearest.spot, @min_beacons) {
    return :doubted(:out_of_reach)
  }

  var hops = List<Hop>()
  if @last is some(last) {
    trip = last.trip(@mall.plan, now)
    prove trip.explains_all(ride_log, candidates)
    proof reach.are_in_time(trip, candidates)
    hops = trip.hops(weighed.ride_log, nearest)
    proof reach.rides_change_floors(trip, last.floor, nearest.spot, hops)
  }

  :placed(LastFix { time: now, floor, candidates, strengths: none, weak_since }, hops)
}

// For a scan that's out of reach. Waiting may never make the way to its best spot cheap enough. So
// if there's been time to get there, an old fix only says how the courier came, and the scan is
// judged as a new track would judge it.
fn Track.catch_up(self, edit comparison: Comparison, scan: Scan) -> Placing {
  proved require @is_judging(scan, comparison) and comparison.shares_with_best()
  claim identical(comparison.query, old comparison.query)
  claim @may_take(result, scan, comparison)
  claim if @must_catch_up(scan) { result is not :doubted(:out_of_reach) }
  claim if result is :placed(next, _) { @mall.is_best_spot(next.candidates[0].spot, scan) }

  now = scan.time
  last = @last else return :doubted(:out_of_reach)
  if now - last.time < lost_after { return :doubted(:out_of_reach) }

  best = comparison.best_match().spot
  prove comparison.shares_a_beacon(best)
  starts = [Candidate { spot: last.candidates[0].spot, cost: 0, since: last.time }]
  trip = Trip { plan: @mall.plan, starts, then: last.time, now }
  prove identical(trip, last.from_nearest(now, @mall.plan))
  prove if @must_catch_up(scan) { trip.has_time_for(best) }
  as_new = weighing.anywhere(edit comparison, now).candidates
  weighed = weighing.afresh(edit comparison, trip)
  if not weighed.candidates.any(each => each.spot == best) { return :doubted(:out_of_reach) }
  if choice.pick_floor(@mall.plan, as_new, none) is none { return :doubted(:floor_unclear) }

  floor = @mall.plan.points[best].floor
  spec ride_log = weighed.ride_log
  candidates = choice.shortlist(@mall.plan, take weighed.candidates, floor)
  prove candidates[0].spot == best and trip.explains_all(ride_log, candidates)
  prove every each in candidates { comparison.is_scored(each.spot) }
  prove comparison.has_gaps(best) and @mall.trails_by_at_most(best, scan, 0)
  hops = trip.hops(weighed.ride_log, candidates[0])
  next = LastFix { time: now, floor, candidates, strengths: none, weak_since: none }
  proof catches_up_by_a_journey(self, trip, next, hops)
  :placed(next, hops)
}

// Whether the scan could have been taken at this spot, no other is far more like it, and no other
// floor is clearly more like it.
fn is_believable(
  edit comparison: Comparison,
  layout: Plan,
  spot: Size,
  min_beacons: MinBeacons,
) -> Bool {
  proved require spot < comparison.spot_count()
    and layout.places.size == comparison.spot_count()
    and comparison.query.known.beacons.size >= min_beacons
  proved require not comparison.is_passage(spot)
  claim identical(comparison.query, old comparison.query)
  claim every other: u32 {
    comparison.is_scored(other) or not (old comparison).is_scored(other)
  }

  claim if comparison.is_best(spot) and comparison.ranking_score(spot) < close_score { result }
  claim if result {
    comparison.has_gaps(spot) and every other in 0..comparison.spot_count() {
      comparison.ranking_score(spot) <= comparison.ranking_score(other) + tolerated_lag
    }
  }

  claim if result {
    is_in_the_running(layout.places[spot].floor, old comparison, layout)
  }

  comparison.all_score_at_least(comparison.score(spot) - tolerated_lag)
    and not is_on_beaten_floor(edit comparison, layout, spot)
    and comparison.fits(spot, min_beacons)
}

// The choice of floor can't tell this, since it weighs a ride's cost against one scan, which may
// never outweigh it. With no fix, the time since the last one grows, and the ride gets cheaper.
fn is_on_beaten_floor(edit comparison: Comparison, layout: Plan, spot: Size) -> Bool {
  proved require spot < comparison.spot_count() and layout.places.size == comparison.spot_count()
  proved require not comparison.is_passage(spot)
  claim result or is_in_the_running(layout.places[spot].floor, old comparison, layout)

  lag = choice.floor_lead - 1
  if comparison.all_score_at_least(comparison.score(spot) - lag) { return false }
  floor = layout.points[spot].floor
  near = comparison.matches(lag)

  // Without this step, the proof takes a long search, which an importer's release may not finish.
  prove every each in near {
    is_in_the_running(layout.places[each.spot].floor, old comparison, layout)
  }

  near.all(each => layout.points[each.spot].floor != floor)
}
