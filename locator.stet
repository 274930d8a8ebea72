// Places a courier inside a mall, by comparing their phone's radio scans with surveyed ones.
//
// Load the survey once with `Mall.new`. Then keep a `Track` for each courier, and pass each scan to
// its `update`, or pass a few recent scans to `Mall.locate`. When the app knows which counter the
// courier is at, call `confirm_pickup`. For directions, call `route`.

pub module

part rules, proofs/pickups, proofs/placing, proofs/repeats

import ./area
import ./choice
import ./comparison { Comparison, close_score }
import ./directions
import ./errand { Errand }
import ./moved { Suspects }
import ./plan { Hop, Plan }
import ./proofs/shifts
import ./reach { Candidate, Journey, Trip }
import ./route
import ./scoring
import ./signals { Signals }
import ./strengths { Strengths }
import ./survey
import ./weighing { Weighed }

pub type Reading = survey.Reading
pub type Dbm = survey.Dbm
pub type Place = survey.Place
pub type Spot = survey.Spot
pub type Way = survey.Way
pub type Link = survey.Link
pub type Area = area.Area
pub type Likely = area.Likely
pub type Weight = area.Weight
pub type BadStrength = survey.BadStrength
pub type BadPlan = plan.BadPlan
pub type Request = errand.Request
pub type BadRequest = errand.BadRequest
pub type Directions = directions.Directions
pub type Route = route.Route
pub type Stop = route.Stop
pub type Leg = route.Leg

// A spot that trails the best by this much isn't part of the likely area.
const likely_lag = 72

// The track's nearest spot may score this much worse than the scan's best, before the scan is taken
// to be from somewhere else.
const tolerated_lag = 120

// A fix is weak if its nearest spot scores this much worse than the scan's best, or more.
const weak_lag = 48

// Noise makes a few weak fixes in a row, but a run that lasts this long has lost the courier.
const weak_run_limit = 10s

// Once the last fix is this old, a scan that's out of reach may go to its best spot instead.
const lost_after = 30s

// A route only starts from a fix that's this close to the time now.
const max_fix_age = 30s

// A survey that's ready to search. It never changes, and its copies share their memory.
pub type Mall { plan: Frozen<Plan>, signals: Frozen<Signals> }
  claim @plan.places == @signals.spots.map(spot => spot.place)
  claim @plan.is_passage == @signals.spots.map(spot => spot.readings.is_empty())

pub fn Mall.new(spots: [Spot], links: [Link]) -> Mall fails BadPlan | BadStrength {
  claim never panics except [survey.count_of, prelude.Slice.sum]
  claim succeeds
    == (survey.is_sound_plan(spots, links)
      and every spot in spots { survey.are_possible(spot.readings) })
  claim if succeeds { result.signals.spots == spots }
  claim if succeeds { result.plan.links == links }
  claim if succeeds { result.plan.places == spots.map(spot => spot.place) }
  claim if succeeds {
    result.plan.is_passage == spots.map(spot => spot.readings.is_empty())
  }

  Mall { plan: Frozen.of(Plan.new(spots, links)), signals: Frozen.of(Signals.new(spots)) }
}

// Compares a scan with every spot, in the survey's order. Lower is better, and 0 is a perfect
// match.
pub fn Mall.scores(self, readings: [Reading]) -> List<Int> fails BadStrength {
  claim never panics
  claim succeeds == survey.are_possible(readings)
  claim if succeeds {
    result.size == @signals.spots.size
      and every spot, score in result { score == @signals.score(spot, readings) }
  }

  var comparison = Comparison.new(@signals, @signals.recognize(readings))
  comparison.scores()
}

// The quickest route that keeps to the request, from the spot that has this name.
pub fn Mall.route(self, start: Str, request: Request) -> Directions fails BadRequest {
  claim never panics except [plan.add_ms, survey.count_of]
  claim succeeds == (errand.is_spot(@plan, start) and request.is_sound(@plan))
  claim every place in @plan.places {
    if succeeds and place.name == start { @are_right(result, place, request, none) }
  }

  spot = errand.find_spot(@plan, start)
  directions.quickest(Errand.new(@plan, request), spot, none)
}

pub data Scan { time: Moment, readings: List<Reading> }

pub type Answer = found(Fix) | unknown(Doubt)

// `nearest` is the likeliest spot. `rides` has the changes of floor since the track's last fix.
pub data Fix {
  floor: Int,
  nearest: Place,
  area: Area,
  rides: List<Ride>,
  moved_beacons: List<Text>,
}

pub data Ride { from: Place, to: Place, way: Way }

pub type Doubt =
  | too_few_beacons
  | no_match       // Even the scan's best spot isn't much like it.
  | floor_unclear  // It's about as much like two floors.
  | out_of_reach   // It's like a spot that the courier is unlikely to have got to yet, or can't.

// One beacon says nothing about a position once the phone's bias is removed.
pub type MinBeacons = Int where it >= 2

pub data StaleScan { time: Moment, last_fix: Moment }

StaleScan is Shown {
  fn text(self) -> Text {
    "the scan at {@time} is older than the track's last fix, at {@last_fix}"
  }
}

pub type BadPickup =
  | unknown_spot(Text)
  | stale(time: Moment, last_fix: Moment)
  | no_ride(from_floor: Int, to_floor: Int)  // No route leads there from the last fix.

BadPickup is Shown {
  fn text(self) -> Text {
    match self {
      :unknown_spot(name) => "the pickup names {name}, which isn't a spot"
      :stale(time, last_fix) =>
        "the pickup at {time} is older than the track's last fix, at {last_fix}"
      :no_ride(from, to) => "no rides lead from floor {from} to floor {to}, so restart the track"
    }
  }
}

// Follows one courier.
pub type Track { mall: Mall, min_beacons: MinBeacons, last: LastFix?, suspects: Suspects }
  claim if @last is some(last) {
    choice.is_shortlist(last.candidates)
      and choice.are_on_floor(last.candidates, @mall.plan, last.floor)
  }
  claim if @last is some(last) {
    every each in last.candidates { each.since <= last.time }
  }
  claim if @last is some(last) { last.suits_its_scans(@mall, @min_beacons) }
  claim if @last is some(last) and last.weak_since is some(began) { last.time - began < 10s }
  claim @suspects.are_within(@mall.signals.beacons.names.size)
  claim every pub method {
    identical(@mall, old @mall) and @min_beacons == old @min_beacons
  }

// If the fix is weak, `weak_since` is the time of the first in its run of weak fixes. A pickup
// has no scan, and so no `strengths`.
type LastFix {
  time: Moment,
  floor: Int,
  candidates: List<Candidate>,
  strengths: Strengths?,
  weak_since: Moment?,
}

fn LastFix.trip(self, layout: read Plan, now: Moment) -> Trip {
  Trip { plan: layout, starts: @candidates, then: @time, now }
}

// The strengths are the scan's.
fn LastFix.is_repeated_by(self, scan: Scan, strengths: Strengths, mall: Mall) -> Bool {
  proved require strengths.are_from(mall.signals.beacons.names, scan.readings)
  claim result == @is_for(scan, mall)

  scan.time == @time and @strengths is some(heard) and strengths.are_same(heard)
}

pub fn Track.new(take mall: Mall, min_beacons: MinBeacons = 4) -> Track {
  claim identical(result.mall, old mall) and result.min_beacons == min_beacons
  claim result.floor() is none and result.suspects.is_empty()

  Track { mall, min_beacons, last: none, suspects: Suspects.new() }
}

// Forgets every earlier scan and pickup, so that the next fix can be anywhere.
pub fn Track.restart(edit self) {
  claim identical(self, Track.new(old @mall, old @min_beacons))

  @last = none
  @suspects = Suspects.new()
}

// The floor of the last fix, if there's been one since the track was started or restarted.
pub fn Track.floor(self) -> Int? { @last?.floor }

// The quickest route that keeps to the request, from the last fix's nearest spot.
pub fn Track.route(self, now: Moment, request: Request) -> Directions fails BadRequest {
  claim never panics except [plan.add_ms, survey.count_of]
  claim succeeds == request.is_sound(@mall.plan)
  claim if succeeds {
    if @last is some(last) and now - last.time <= 30s and last.time - now <= 30s {
      if @last_fix() returns fix { @mall.are_right(result, fix.nearest, request, last.time) }
    } else {
      result is :not_located
    }
  }

  job = Errand.new(@mall.plan, request)
  last = @last else return :not_located
  if now - last.time > max_fix_age or last.time - now > max_fix_age { return :not_located }
  directions.quickest(job, last.candidates[0].spot, last.time)
}

// Puts the courier at the spot that has this name, however far that is from the last fix and
// however soon. If it's on another floor, a route still has to lead there from the last fix.
pub fn Track.confirm_pickup(edit self, counter: Str, time: Moment) -> Fix fails BadPickup {
  claim never panics except [area.around, plan.add_ms, survey.count_of]
  claim succeeds == (old self).must_take(counter, time)
  claim if fails { identical(self, old self) }

  // The fix is at the counter, and its area has nothing else.
  claim if succeeds {
    result.nearest.name == counter and result.is_on_one_floor(@mall.plan) and result.is_pinpoint()
  }

  // It's the last fix, and keeps only the counter, with no head start. It isn't weak, no scan is a
  // repeat of it, and no beacon's strikes change.
  claim if succeeds {
    @floor() == result.floor
      and @last_fix() == Fix { ..result, rides: [] }
      and @last is some(last)
      and last.time == time
      and last.candidates.size == 1
      and last.is_first()
      and last.weak_since is none
      and (every scan: Scan { not @is_repeat(scan) })
  }

  claim identical(@suspects, old @suspects)

  // Floors change only by listed rides.
  claim if succeeds {
    if (old self).floor() is some(start) {
      result.was_reached_from(start, @mall.plan)
    } else {
      result.rides.is_empty()
    }
  }

  // The harm: in a mall with nothing but walks, the floor changes.
  claim if (old self).floor() is some(start)
      and (every link in @mall.plan.links { link.way is :walk }) {
    @floor() == start
  }

  // The harm: the fix names rides that nobody could have taken.
  claim if succeeds and old @last is some(before) and not result.rides.is_empty() {
    are_on_route(
      result.rides,
      @mall.plan.places[before.candidates[0].spot],
      result.nearest,
      @mall.plan,
    )
  }

  // The harm: a courier can't correct a track that's at the wrong spot of their floor.
  claim every place in @mall.plan.places {
    if place.name == counter and old @last is some(last) and last.floor == place.floor {
      succeeds == (last.time <= time)
    }
  }

  spot = @mall.plan.find(counter) else fail :unknown_spot(counter)
  if @last is some(last) and time < last.time { fail :stale(time, last.time) }

  floor = @mall.plan.points[spot].floor
  var rides = List<Ride>()
  if @last is some(last) and last.floor != floor {
    rides = @mall.rides_to(counter, last.candidates[0].spot) else fail :no_ride(last.floor, floor)
  }

  candidates: List<Candidate> = [Candidate { spot, cost: 0, since: time }]
  @last = LastFix { time, floor, candidates, strengths: none, weak_since: none }
  Fix { ..@last_fix(), rides }
}

// The rides that directions give from the start to the counter, or none if there's no route.
fn Mall.rides_to(self, counter: Str, start: u32) -> List<Ride>? {
  proved require start < @plan.places.size and errand.is_spot(@plan, counter)
  claim every end in @plan.places {
    if end.name == counter { are_rides_of_route(result, @plan.places[start], end, @plan) }
  }

  job = Errand.new(@plan, Request { exits: [counter] }) catch _ { panic("the counter is a spot") }
  given = directions.quickest(job, start, none)
  proof is_way_to(given, @plan.places[start], counter, job.request, @plan)
  :found(whole) = given else return none
  rides_of_route(whole, proof_only(@plan))
}

fn rides_of_route(whole: Route, layout: ProofOnly<Plan>) -> List<Ride> {
  proved require Request {}.permits_route(layout, whole)
  claim every ride in result { ride.is_on(whole.legs) }
  claim lead_between(result, whole.start.floor, whole.end.floor, layout)

  var rides = List<Ride>()
  for done, leg in whole.legs {
    invariant lead_between(rides, whole.start.floor, whole.place_after(done).floor, layout)

    for i in 1..leg.places.size {
      invariant lead_between(rides, whole.start.floor, leg.places[i - 1].floor, layout)

      (from, to) = (leg.places[i - 1], leg.places[i])
      proof only_rides_change_floors(from, to, leg.way, layout)
      if leg.way is not :walk { rides.push(Ride { from, to, way: leg.way }) }
    }
  }

  rides
}

// Takes the next scan. Only a fix changes the track, and not if its scan is a repeat of the last's.
pub fn Track.update(edit self, scan: Scan) -> Answer fails BadStrength | StaleScan {
  claim never panics except [
    area.around,
    plan.add_ms,
    reach.next_ride_code,
    reach.Trip.search_again,
  ]
  claim if succeeds and result is :found(fix) {
    @floor() == fix.floor and @last?.time == scan.time
  } else {
    identical(self, old self)
  }

  // Floors are never averaged.
  claim if succeeds and result is :found(fix) { fix.is_on_one_floor(@mall.plan) }

  // The harm: the app draws a circle that's too small for a courier to be inside.
  claim if succeeds and result is :found(fix) { fix.area.radius_cm >= 200 }

  // Floors change only by listed rides.
  claim if succeeds and result is :found(fix) {
    if (old self).floor() is some(start) {
      fix.was_reached_from(start, @mall.plan)
    } else {
      fix.rides.is_empty() and @last is some(last) and last.is_first()
    }
  }

  // The courier had time to walk to each ride, and on to the nearest spot, from a spot that the
  // last fix kept. So it is for each spot that this one keeps.
  claim if succeeds and result is :found(fix) and old @last is some(before) {
    fix.is_end_of(before.until(scan.time, @mall.plan))
      and @last is some(last)
      and last.follows(before, @mall.plan)
  }

  // A fix's scan is remembered. Given again, it gets that fix with no rides, and changes nothing.
  claim if succeeds and result is :found(fix) {
    @is_repeat(scan) and @last_fix() == Fix { ..fix, rides: [] }
  }

  claim if succeeds and (old self).is_repeat(scan) {
    identical(self, old self) and result is :found(fix) and fix.rides.is_empty()
  }

  // Too few known beacons give unknown.
  claim if succeeds {
    (result == :unknown(:too_few_beacons)) == @mall.hears_too_few(scan, @min_beacons)
  }

  claim fails == (old self).must_refuse(scan)
  claim (fails StaleScan) == (old self).is_stale(scan)

  // A track with no fix yet gets one from a clear match.
  claim every spot in 0..@mall.plan.places.size {
    if succeeds and (old self).must_find(spot, scan) {
      result is :found(fix)
        and fix.floor == @mall.plan.places[spot].floor
        and @mall.is_near_best(fix.nearest, scan, 0)
    }
  }

  // The harm: a courier who's had time to get to their scan's best spot stays out of reach.
  claim if succeeds and (old self).must_catch_up(scan) { result != :unknown(:out_of_reach) }

  // The harm: a courier is sent to one spot, while another is far more like their scan.
  claim if succeeds and result is :found(fix) { @mall.is_near_best(fix.nearest, scan, 120) }

  // The harm: a courier is kept for 10 s, fix after fix, at spots that their scans rule out.
  claim if succeeds and result is :found(fix) {
    match @weak_since() {
      some(began) => began == ((old self).weak_since() else scan.time) and scan.time - began < 10s
      none => @mall.is_near_best(fix.nearest, scan, 47)
    }
  }

  // The harm: a beacon is blamed for a scan that's exactly some spot's survey.
  claim if @mall.has_perfect_match(scan) { @suspects.are_no_worse(old @suspects) }

  // The harm: a courier is told one floor, while their scan clearly says another.
  claim if succeeds and result is :found(fix) { not @mall.rules_out(fix.floor, scan) }

  // The harm: in a mall with nothing but walks, the floor changes.
  claim if (old self).floor() is some(start)
      and (every link in @mall.plan.links { link.way is :walk }) {
    @floor() == start
  }

  step = @advance(scan)
  @answer(step)
}

// What a scan did to a track: it led to a fix, by these changes of floor, or it didn't. A repeat
// leads to the last fix, by none.
type Step = moved(List<Hop>) | stayed(Doubt)

fn Track.advance(edit self, scan: Scan) -> Step fails BadStrength | StaleScan {
  claim never panics except [plan.add_ms, reach.next_ride_code, reach.Trip.search_again]
  claim identical(@mall, old @mall) and @min_beacons == old @min_beacons
  claim fails == (old self).must_refuse(scan)
  claim (fails StaleScan) == (old self).is_stale(scan)
  claim if fails or result is :stayed(_) { identical(self, old self) }
  claim if succeeds {
    (result is :stayed(:too_few_beacons)) == @mall.hears_too_few(scan, @min_beacons)
  }

  claim if succeeds and result is :moved(hops) {
    @last is some(last) and last.time == scan.time and (old self).leads_to(last, hops)
  }

  claim if @mall.has_perfect_match(scan) { @suspects.are_no_worse(old @suspects) }
  claim if succeeds and (old self).must_catch_up(scan) { result is not :stayed(:out_of_reach) }

  claim if succeeds and result is :moved(_) {
    @is_repeat(scan)
      and (@weak_since() is none or @weak_since() == ((old self).weak_since() else scan.time))
  }

  claim if succeeds and (old self).is_repeat(scan) {
    identical(self, old self) and result is :moved(hops) and hops.is_empty()
  }

  claim every spot in 0..@mall.plan.places.size {
    if succeeds and (old self).must_find(spot, scan) {
      result is :moved(_)
        and @last is some(last)
        and last.floor == @mall.plan.places[spot].floor
        and @mall.trails_by_at_most(last.candidates[0].spot, scan, 0)
    }
  }

  if @last is some(last) and scan.time < last.time {
    fail StaleScan { time: scan.time, last_fix: last.time }
  }

  if @last is some(last) {
    for start in last.candidates { @mall.plan.prefetch_edges(start.spot) }
  }

  known = @mall.signals.recognize(scan.readings)
  if known.beacons.size < @min_beacons { return :stayed(:too_few_beacons) }

  strengths = Strengths.of(@mall.signals, known)
  if @last is some(last) and last.is_repeated_by(scan, strengths, @mall) {
    prove every each in last.candidates {
      last.until(scan.time, @mall.plan).end_of(:start(each)) == each.since
    }

    return :moved([])
  }

  var comparison = Comparison.new(@mall.signals, known)
  weighed = @weigh(edit comparison, scan.time) else return :stayed(:no_match)
  may_catch_up = not weighed.missed_best
  proof if @must_catch_up(scan) { best_is_not_missed(self, scan, comparison, weighed) }
  var placing = @place(edit comparison, weighed, scan)
  if may_catch_up and placing is :doubted(:out_of_reach) {
    placing = @catch_up(edit comparison, scan)
  }

  match take placing {
    :doubted(doubt) => :stayed(doubt)
    :placed(next, hops) => {
      @suspects.observe(edit comparison, likely_part(next.candidates))
      latest = LastFix { ..next, strengths }
      proof suits_repeats(latest, scan, @mall, @min_beacons)
      @last = latest
      :moved(hops)
    }
  }
}

// Where a scan puts the courier, and by which changes of floor. The fix has no strengths yet.
type Placing = placed(LastFix, List<Hop>) | doubted(Doubt)

// Chooses among the spots where the courier could be, and checks that choice against the rest.
fn Track.place(self, edit comparison: Comparison, take weighed: Weighed, scan: Scan) -> Placing {
  proved require @is_judging(scan, comparison) and @has_weighed(weighed, comparison, scan.time)
  claim identical(comparison.query, old comparison.query)
  claim @may_take(result, scan, comparison)
  claim every spot in 0..@mall.plan.places.size {
    if @last is none and @mall.is_clear_match(spot, scan) {
      result is :placed(next, _)
        and next.floor == @mall.plan.places[spot].floor
        and @mall.trails_by_at_most(next.candidates[0].spot, scan, 0)
    }
  }

  prove every spot in 0..@mall.plan.places.size {
    if @mall.is_clear_match(spot, scan) { comparison.is_best(spot) }
  }

  // After a pickup at a passage, no other kind of spot may be in reach yet.
  if weighed.candidates.is_empty() { return :doubted(:out_of_reach) }

  picked = choice.pick_floor(@mall.plan, weighed.candidates, @floor())
  prove every spot in 0..@mall.plan.places.size {
    if @last is none and @mall.is_clear_match(spot, scan) {
      picked == @mall.plan.places[spot].floor
    }
  }

  floor = picked else return :doubted(:floor_unclear)
  spec ride_log = weighed.ride_log
  candidates = choice.shortlist(@mall.plan, take weighed.candidates, floor)
  nearest = candidates[0]
  prove every spot in 0..@mall.plan.places.size {
    if @last is none and @mall.is_clear_match(spot, scan) {
      floor == @mall.plan.places[spot].floor
        and comparison.ranking_score(nearest.spot) <= comparison.ranking_score(spot)
    }
  }

  now = scan.time

  // With no fix, the time since the last one grows, and better spots come within reach.
  is_weak = not comparison.all_score_at_least(comparison.score(nearest.spot) - (weak_lag - 1))
  weak_since = if is_weak { @last?.weak_since else now } else { none }
  if weak_since is some(began) and now - began >= weak_run_limit { return :doubted(:out_of_reach) }

  prove every each in candidates { comparison.is_scored(each.spot) }
  if not is_believable(edit comparison, @mall.plan, nearest.spot, @min_beacons) {
    return :doubted(:out_of_reach)
  }

  var hops = List<Hop>()
  if @last is some(last) {
    trip = last.trip(@mall.plan, now)
    prove trip.explains_all(ride_log, candidates)
    proof reach.are_in_time(trip, candidates)
    hops = trip.hops(weighed.ride_log, nearest)
    proof reach.rides_change_floors(trip, last.floor, nearest.spot, hops)
  }

  :placed(LastFix { time: now, floor, candidates, strengths: none, weak_since }, hops)
}

// For a scan that's out of reach. Waiting may never make the way to its best spot cheap enough. So
// if there's been time to get there, an old fix only says how the courier came, and the scan is
// judged as a new track would judge it.
fn Track.catch_up(self, edit comparison: Comparison, scan: Scan) -> Placing {
  proved require @is_judging(scan, comparison) and comparison.shares_with_best()
  claim identical(comparison.query, old comparison.query)
  claim @may_take(result, scan, comparison)
  claim if @must_catch_up(scan) { result is not :doubted(:out_of_reach) }
  claim if result is :placed(next, _) { @mall.is_best_spot(next.candidates[0].spot, scan) }

  now = scan.time
  last = @last else return :doubted(:out_of_reach)
  if now - last.time < lost_after { return :doubted(:out_of_reach) }

  best = comparison.best_match().spot
  prove comparison.shares_a_beacon(best)
  starts = [Candidate { spot: last.candidates[0].spot, cost: 0, since: last.time }]
  trip = Trip { plan: @mall.plan, starts, then: last.time, now }
  prove identical(trip, last.from_nearest(now, @mall.plan))
  prove if @must_catch_up(scan) { trip.has_time_for(best) }
  as_new = weighing.anywhere(edit comparison, now).candidates
  weighed = weighing.afresh(edit comparison, trip)
  if not weighed.candidates.any(each => each.spot == best) { return :doubted(:out_of_reach) }
  if choice.pick_floor(@mall.plan, as_new, none) is none { return :doubted(:floor_unclear) }

  floor = @mall.plan.points[best].floor
  spec ride_log = weighed.ride_log
  candidates = choice.shortlist(@mall.plan, take weighed.candidates, floor)
  prove candidates[0].spot == best and trip.explains_all(ride_log, candidates)
  prove every each in candidates { comparison.is_scored(each.spot) }
  prove comparison.has_gaps(best) and @mall.trails_by_at_most(best, scan, 0)
  hops = trip.hops(weighed.ride_log, candidates[0])
  next = LastFix { time: now, floor, candidates, strengths: none, weak_since: none }
  proof catches_up_by_a_journey(self, trip, next, hops)
  :placed(next, hops)
}

// Returns the spots where the courier could be, or none if the scan matches nowhere.
fn Track.weigh(self, edit comparison: Comparison, now: Moment) -> Weighed? {
  proved require identical(comparison.query.signals, @mall.signals)
  proved require comparison.query.known.beacons.size >= @min_beacons and comparison.has_best()
  proved require if @last is some(last) { last.time <= now }
  claim identical(comparison.query, old comparison.query)
  claim match result {
    some(weighed) => @has_weighed(weighed, comparison, now) and comparison.shares_with_best()
    none => comparison.has_no_close_match()
  }

  if @last is some(last) {
    return weighing.within_reach(edit comparison, last.trip(@mall.plan, now), @min_beacons)
  }

  if not comparison.best_match_fits(@min_beacons) { return none }
  weighing.anywhere(edit comparison, now)
}

// Whether the scan could have been taken at this spot, no other is far more like it, and no other
// floor is clearly more like it.
fn is_believable(
  edit comparison: Comparison,
  layout: Plan,
  spot: Size,
  min_beacons: MinBeacons,
) -> Bool {
  proved require spot < comparison.spot_count()
    and layout.places.size == comparison.spot_count()
    and comparison.query.known.beacons.size >= min_beacons
  proved require not comparison.is_passage(spot)
  claim identical(comparison.query, old comparison.query)
  claim every other: u32 {
    comparison.is_scored(other) or not (old comparison).is_scored(other)
  }

  claim if comparison.is_best(spot) and comparison.ranking_score(spot) < close_score { result }
  claim if result {
    comparison.has_gaps(spot) and every other in 0..comparison.spot_count() {
      comparison.ranking_score(spot) <= comparison.ranking_score(other) + tolerated_lag
    }
  }

  claim if result {
    is_in_the_running(layout.places[spot].floor, old comparison, layout)
  }

  comparison.all_score_at_least(comparison.score(spot) - tolerated_lag)
    and not is_on_beaten_floor(edit comparison, layout, spot)
    and comparison.fits(spot, min_beacons)
}

// The choice of floor can't tell this, since it weighs a ride's cost against one scan, which may
// never outweigh it. With no fix, the time since the last one grows, and the ride gets cheaper.
fn is_on_beaten_floor(edit comparison: Comparison, layout: Plan, spot: Size) -> Bool {
  proved require spot < comparison.spot_count() and layout.places.size == comparison.spot_count()
  proved require not comparison.is_passage(spot)
  claim result or is_in_the_running(layout.places[spot].floor, old comparison, layout)

  lag = choice.floor_lead - 1
  if comparison.all_score_at_least(comparison.score(spot) - lag) { return false }
  floor = layout.points[spot].floor
  near = comparison.matches(lag)

  // Without this step, the proof takes a long search, which an importer's release may not finish.
  prove every each in near {
    is_in_the_running(layout.places[each.spot].floor, old comparison, layout)
  }

  near.all(each => layout.points[each.spot].floor != floor)
}

// The candidates are best first.
fn likely_part(candidates: [Candidate]) -> [Candidate] {
  proved require choice.is_shortlist(candidates)
  claim result.size > 0
    and result.is_prefix_of(candidates)
    and every each in result { each.cost < likely_lag }

  candidates[..candidates.find_where(each => each.cost >= likely_lag) else candidates.size]
}

fn Track.answer(self, step: Step) -> Answer {
  proved require if step is :moved(hops) {
    @last is not none and every hop in hops { hop.is_listed(@mall.plan) }
  }

  claim never panics except [area.around]

  claim match step {
    :stayed(doubt) => result == :unknown(doubt)
    :moved(hops) => result is :found(fix)
      and @last is some(last)
      and fix.floor == last.floor
      and fix.is_on_one_floor(@mall.plan)
      and fix.area.radius_cm >= 200
      and fix.nearest == @mall.plan.places[last.candidates[0].spot]
      and are_rides_of(fix.rides, hops, @mall.plan)
      and @last_fix() == Fix { ..fix, rides: [] }
  }

  match step {
    :stayed(doubt) => :unknown(doubt)
    :moved(hops) => :found(@fix_after(hops))
  }
}

// The last fix, with these as its rides.
fn Track.fix_after(self, hops: [Hop]) -> Fix {
  proved require @last is not none and every hop in hops { hop.is_listed(@mall.plan) }
  claim are_rides_of(result.rides, hops, @mall.plan)
  claim every start: Int {
    if reach.are_rides_between(@mall.plan, hops, start, result.floor) {
      result.was_reached_from(start, @mall.plan)
    }
  }

  layout = @mall.plan
  rides =
    hops.map(hop => Ride { from: layout.place(hop.from), to: layout.place(hop.to), way: hop.way })

  Fix { ..@last_fix(), rides }
}

// The last fix, without its rides.
fn Track.last_fix(self) -> Fix {
  proved require @last is not none
  claim @last is some(last) and result.nearest == @mall.plan.places[last.candidates[0].spot]
  claim result.is_on_one_floor(@mall.plan)
  claim if @last?.candidates.size == 1 { result.is_pinpoint() }

  last = @last else panic("there's been a fix")
  spots = likely_part(last.candidates).map(each => Likely {
    place: @mall.plan.place(each.spot),
    weight: likely_lag - each.cost,
    extent_cm: @mall.plan.extent_cm(each.spot),
  })

  Fix {
    floor: last.floor,
    nearest: spots[0].place,
    area: area.around(spots),
    rides: [],
    moved_beacons: @suspects.names(@mall.signals),
  }
}

// For an app that keeps no track. This runs a new one through some recent scans, in order of time
// and then as they're given, and returns its answer to the latest.
pub fn Mall.locate(self, scans: [Scan], min_beacons: MinBeacons = 4) -> Answer fails BadStrength {
  claim never panics except [
    area.around,
    plan.add_ms,
    reach.next_ride_code,
    reach.Trip.search_again,
  ]
  claim succeeds == every scan in scans { survey.are_possible(scan.readings) }
  claim if succeeds and result is :found(fix) {
    fix.is_on_one_floor(@plan)
      and fix.area.radius_cm >= 200
      and fix.was_reached_from(fix.rides.first()?.from.floor else fix.floor, @plan)
  }

  claim every at, scan in scans {
    if succeeds and is_latest(scans, at) {
      (result == :unknown(:too_few_beacons)) == @hears_too_few(scan, min_beacons)
        and if result is :found(fix) {
          @is_near_best(fix.nearest, scan, 120) and not @rules_out(fix.floor, scan)
        }
    }
  }

  claim every spot in 0..@plan.places.size {
    if succeeds
        and scans.size == 1
        and not @hears_too_few(scans[0], min_beacons)
        and @is_clear_match(spot, scans[0]) {
      result is :found(fix) and @is_near_best(fix.nearest, scans[0], 0)
    }
  }

  claim if scans.is_empty() { succeeds and result == :unknown(:too_few_beacons) }

  order = scans.sorted_indexes((a, b) => a.time < b.time)

  // So no scan is stale.
  prove every j in 1..order.size { scans[order[j - 1]].time <= scans[order[j]].time }

  latest = order.last() else return :unknown(:too_few_beacons)
  var track = Track.new(self, min_beacons)

  // Only the latest scan needs an answer built.
  for done, i in order[..order.size - 1] {
    invariant done > 0 or track.last is none
    invariant if track.last is some(last) { last.time <= scans[order[done]].time }
    invariant every j in 0..done { survey.are_possible(scans[order[j]].readings) }

    _ = track.advance(scans[i]) catch StaleScan(_) { panic("the scans are in order") }
  }

  track.update(scans[latest]) catch StaleScan(_) { panic("the scans are in order") }
}
