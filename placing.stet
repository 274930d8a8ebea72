// How a scan moves a track. `advance` deals with the scans that need no comparison, and is the only
// step that changes the track. `place` finds the spots where the courier could be, and `settle`
// chooses among them. Each step fails with a Doubt if the scan gets no fix.
part of locator

// The track's nearest spot may score this much worse than the scan's best, before the scan is taken
// to be from somewhere else.
const tolerated_lag = 120

// A fix is weak if its nearest spot scores this much worse than the scan's best, or more.
const weak_lag = 48

// Noise makes a few weak fixes in a row, but a run that lasts this long has lost the courier.
const weak_run_limit = 10s

// Once the last fix is this old, a scan that's out of reach may go to its best spot instead.
const lost_after = 30s

// Where a scan puts the courier, and by which changes of floor.
type Placing { floor: Int, candidates: List<Candidate>, weak_since: Moment?, hops: List<Hop> }

// Returns the changes of floor that led to the scan's fix. A repeat leads to the last fix, by none.
fn Track.advance(edit self, scan: Scan) -> List<Hop> fails BadStrength | StaleScan | Doubt {
  claim never panics except [plan.add_ms, reach.next_ride_code, reach.Trip.search_again]
  claim identical(@mall, old @mall) and @min_beacons == old @min_beacons
  spec is_accepted = succeeds or fails Doubt
  claim is_accepted != (old self).must_refuse(scan)
  claim (fails StaleScan) == (old self).is_stale(scan)
  claim if fails { identical(self, old self) }
  claim if is_accepted {
    (fails Doubt.too_few_beacons) == @mall.hears_too_few(scan, @min_beacons)
  }

  claim if succeeds {
    @last is some(last) and last.time == scan.time and (old self).can_move_to(last, result)
  }

  claim if @mall.has_perfect_match(scan) { @suspects.are_no_worse(old @suspects) }
  claim if (old self).must_catch_up(scan) { never fails Doubt.out_of_reach }
  claim if succeeds {
    @is_repeat(scan)
      and (@last?.weak_since is none
        or @last?.weak_since == ((old @last)?.weak_since else scan.time))
  }

  claim if is_accepted and (old self).is_repeat(scan) {
    identical(self, old self) and succeeds and result.is_empty()
  }

  claim every spot in 0..@mall.plan.places.size {
    if is_accepted and (old self).must_find(spot, scan) {
      succeeds
        and @last is some(last)
        and last.floor == @mall.plan.places[spot].floor
        and @mall.trails_by_at_most(last.candidates[0].spot, scan, 0)
    }
  }

  if @last is some(last) and scan.time < last.time {
    fail StaleScan { time: scan.time, last_fix: last.time }
  }

  if @last is some(last) {
    for start in last.candidates { @mall.plan.prefetch_edges(start.spot) }
  }

  known = @mall.signals.recognize(scan.readings)
  if known.beacons.size < @min_beacons { fail Doubt.too_few_beacons }

  strengths = Strengths.of(@mall.signals, known)
  if @last is some(last) and last.is_repeated_by(scan, strengths, @mall) {
    prove every each in last.candidates {
      last.until(scan.time, @mall.plan).end_of(:start(each)) == each.since
    }

    return []
  }

  var comparison = Comparison.new(@mall.signals, known)
  Placing { floor, candidates, weak_since, hops } = @place(edit comparison, scan)
  @suspects.observe(edit comparison, likely_part(candidates))
  latest = LastFix { time: scan.time, floor, candidates, strengths, weak_since }
  proof suits_repeats(latest, scan, @mall, @min_beacons)
  @last = latest
  hops
}

// A first fix can be anywhere. A later one goes on from the last, or failing that, catches up.
fn Track.place(self, edit comparison: Comparison, scan: Scan) -> Placing fails Doubt {
  proved require @is_judging(scan, comparison)
  claim identical(comparison.query, old comparison.query)
  claim if succeeds { @may_take(result, scan, comparison) } else { never fails :too_few_beacons }
  claim if @must_catch_up(scan) { never fails :out_of_reach }
  claim every spot in 0..@mall.plan.places.size {
    if @must_find(spot, scan) { succeeds and result.is_as_good_as(spot, scan, @mall) }
  }

  last = @last else {
    if not comparison.best_match_fits(@min_beacons) { fail :no_match }
    anywhere = weighing.anywhere(edit comparison, scan.time)
    return @settle(edit comparison, scan, anywhere, trip: none, current_floor: none)
  }

  trip = last.trip(@mall.plan, scan.time)
  weighed = weighing.within_reach(edit comparison, trip, @min_beacons) else fail :no_match
  proof if @must_catch_up(scan) { best_is_not_cut_off(self, scan, comparison, weighed) }
  is_cut_off = weighed.best is :cut_off
  @settle(edit comparison, scan, weighed, trip, last.floor) catch :out_of_reach {
    // If none of the last fix's spots leads to the best match, nor does its nearest. Catching up
    // would only find that out again, by a second search that may cover the whole mall.
    if is_cut_off { fail :out_of_reach }
    @catch_up(edit comparison, scan)
  }
}

// For a scan that's out of reach. Waiting may never make the way to its best spot cheap enough. So
// if there's been time to get there, an old fix only says how the courier came, and the scan is
// judged as a new track would judge it.
fn Track.catch_up(self, edit comparison: Comparison, scan: Scan) -> Placing fails Doubt {
  proved require @last is not none
    and @is_judging(scan, comparison)
    and comparison.shares_with_best()
  claim identical(comparison.query, old comparison.query)
  claim if succeeds { @may_take(result, scan, comparison) } else { never fails :too_few_beacons }
  claim if @must_catch_up(scan) { never fails :out_of_reach }
  claim if succeeds { @mall.is_best_spot(result.candidates[0].spot, scan) }

  last = @last else panic("there's been a fix")
  if scan.time - last.time < lost_after { fail :out_of_reach }

  starts = [Candidate { spot: last.candidates[0].spot, cost: 0, since: last.time }]
  trip = Trip { plan: @mall.plan, starts, then: last.time, now: scan.time }
  prove identical(trip, last.from_nearest(scan.time, @mall.plan))
  weighed = weighing.afresh(edit comparison, trip)
  if weighed.best is :cut_off { fail :out_of_reach }

  // Any spot on another floor can make the floor unclear, even one that's out of reach.
  anywhere = weighing.anywhere(edit comparison, scan.time)
  if choice.pick_floor(@mall.plan, anywhere.candidates, none) is none { fail :floor_unclear }
  @settle(edit comparison, scan, weighed, trip, current_floor: none)
}

// Chooses among the weighed spots, and checks that choice against the rest of the mall. They were
// reached on the trip, if there is one.
fn Track.settle(
  self,
  edit comparison: Comparison,
  scan: Scan,
  take weighed: Weighed,
  trip: Trip?,
  current_floor: Int?,
) -> Placing fails Doubt {
  proved require @is_judging(scan, comparison) and comparison.shares_with_best()
  proved require @has_weighed(weighed, trip, comparison, scan.time)
  claim identical(comparison.query, old comparison.query)
  claim if succeeds { @may_take(result, scan, comparison) } else { never fails :too_few_beacons }
  claim every spot in 0..@mall.plan.places.size {
    if trip is none and @mall.is_clear_match(spot, scan) {
      succeeds and result.is_as_good_as(spot, scan, @mall)
    }
  }

  claim if current_floor is none and (old weighed).is_afresh(old comparison) {
    if succeeds {
      @mall.is_best_spot(result.candidates[0].spot, scan)
    } else {
      fails :floor_unclear
    }
  }

  prove every spot in 0..@mall.plan.places.size {
    if @mall.is_clear_match(spot, scan) { comparison.is_best(spot) }
  }

  // After a pickup at a passage, no other kind of spot may be in reach yet.
  if weighed.candidates.is_empty() { fail :out_of_reach }

  picked = choice.pick_floor(@mall.plan, weighed.candidates, current_floor)
  prove every spot in 0..@mall.plan.places.size {
    if trip is none and @mall.is_clear_match(spot, scan) { picked == @mall.plan.places[spot].floor }
  }

  floor = picked else fail :floor_unclear
  spec ride_log = weighed.ride_log
  candidates = choice.shortlist(@mall.plan, take weighed.candidates, floor)
  nearest = candidates[0]
  prove every spot in 0..@mall.plan.places.size {
    if trip is none and @mall.is_clear_match(spot, scan) {
      floor == @mall.plan.places[spot].floor
        and comparison.ranking_score(nearest.spot) <= comparison.ranking_score(spot)
    }
  }

  // With no fix, the time since the last one grows, and better spots come within reach.
  is_weak = not comparison.all_score_at_least(comparison.score(nearest.spot) - (weak_lag - 1))
  weak_since = if is_weak { @last?.weak_since else scan.time } else { none }
  if weak_since is some(began) and scan.time - began >= weak_run_limit { fail :out_of_reach }

  // The best match is always believable, since the scan would be `no_match` unless it fit there.
  prove every each in candidates { comparison.is_scored(each.spot) }
  is_best = weighed.best == :found(nearest.spot)
  if not (is_best or is_believable(edit comparison, @mall.plan, nearest.spot, @min_beacons)) {
    fail :out_of_reach
  }

  prove if trip is some(made) { made.explains_all(ride_log, candidates) }
  hops = if trip is some(made) { made.hops(weighed.ride_log, nearest) } else { List<Hop>() }
  placing = Placing { floor, candidates, weak_since, hops }
  proof if trip is some(made) { moves_by_a_journey(self, made, placing) }
  placing
}

// Whether the scan could have been taken at this spot, no other is far more like it, and no other
// floor is clearly more like it.
fn is_believable(
  edit comparison: Comparison,
  layout: Plan,
  spot: Size,
  min_beacons: MinBeacons,
) -> Bool {
  proved require spot < comparison.spot_count()
    and layout.places.size == comparison.spot_count()
    and comparison.query.known.beacons.size >= min_beacons
  proved require not comparison.is_passage(spot)
  claim identical(comparison.query, old comparison.query)
  claim every other: u32 {
    comparison.is_scored(other) or not (old comparison).is_scored(other)
  }

  claim if comparison.is_best(spot) and comparison.ranking_score(spot) < close_score { result }
  claim if result {
    comparison.has_gaps(spot) and every other in 0..comparison.spot_count() {
      comparison.ranking_score(spot) <= comparison.ranking_score(other) + tolerated_lag
    }
  }

  claim if result {
    is_in_the_running(layout.places[spot].floor, old comparison, layout)
  }

  comparison.all_score_at_least(comparison.score(spot) - tolerated_lag)
    and not is_on_beaten_floor(edit comparison, layout, spot)
    and comparison.fits(spot, min_beacons)
}

// The choice of floor can't tell this, since it weighs a ride's cost against one scan, which may
// never outweigh it. With no fix, the time since the last one grows, and the ride gets cheaper.
fn is_on_beaten_floor(edit comparison: Comparison, layout: Plan, spot: Size) -> Bool {
  proved require spot < comparison.spot_count() and layout.places.size == comparison.spot_count()
  proved require not comparison.is_passage(spot)
  claim result or is_in_the_running(layout.places[spot].floor, old comparison, layout)

  lag = choice.floor_lead - 1
  if comparison.all_score_at_least(comparison.score(spot) - lag) { return false }
  floor = layout.points[spot].floor
  near = comparison.matches(lag)

  // Without this step, the proof takes a long search, which an importer's release may not finish.
  prove every each in near {
    is_in_the_running(layout.places[each.spot].floor, old comparison, layout)
  }

  near.all(each => layout.points[each.spot].floor != floor)
}
