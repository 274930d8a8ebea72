// Places a courier inside a mall, by comparing their phone's radio scans with surveyed ones.
//
// Load the survey once with `Mall.new`. Then keep a `Track` for each courier, and pass each scan to
// its `update`, or pass a few recent scans to `Mall.locate`. When the app knows which counter the
// courier is at, call `confirm_pickup`. For directions, call `route`.
//
// This file has those calls and their claims. The work is done in its parts, and the claims' terms
// are in terms/.

pub module

part last_fix, pickups, placing
part terms/directions, terms/fixes, terms/matches, terms/pickups, terms/repeats, terms/scans
part proofs/pickups, proofs/placing, proofs/repeats

import ./area
import ./choice
import ./comparison { Comparison, close_score }
import ./directions
import ./errand { Errand }
import ./moved { Suspects }
import ./plan { Hop, Plan }
import ./proofs/shifts
import ./reach { Candidate, Journey, Trip }
import ./route
import ./signals { Signals }
import ./strengths { Strengths }
import ./survey
import ./terms/scoring
import ./weighing { Weighed }

pub type Reading = survey.Reading
pub type Dbm = survey.Dbm
pub type Place = survey.Place
pub type Spot = survey.Spot
pub type Way = survey.Way
pub type Link = survey.Link
pub type Area = area.Area
pub type Likely = area.Likely
pub type Weight = area.Weight
pub type BadStrength = survey.BadStrength
pub type BadPlan = plan.BadPlan
pub type Request = errand.Request
pub type BadRequest = errand.BadRequest
pub type Directions = directions.Directions
pub type Route = route.Route
pub type Stop = route.Stop
pub type Leg = route.Leg

pub data Scan { time: Moment, readings: List<Reading> }

pub type Answer = found(Fix) | unknown(Doubt)

// `nearest` is the likeliest spot. `rides` has the changes of floor since the track's last fix.
pub data Fix {
  floor: Int,
  nearest: Place,
  area: Area,
  rides: List<Ride>,
  moved_beacons: List<Text>,
}

pub data Ride { from: Place, to: Place, way: Way }

pub type Doubt =
  | too_few_beacons
  | no_match       // Even the scan's best spot isn't much like it.
  | floor_unclear  // It's about as much like two floors.
  | out_of_reach   // It's like a spot that the courier is unlikely to have got to yet, or can't.

// One beacon says nothing about a position once the phone's bias is removed.
pub type MinBeacons = Int where it >= 2

pub data StaleScan { time: Moment, last_fix: Moment }

StaleScan is Shown {
  fn text(self) -> Text {
    "the scan at {@time} is older than the track's last fix, at {@last_fix}"
  }
}

pub type BadPickup =
  | unknown_spot(Text)
  | stale(time: Moment, last_fix: Moment)
  | no_ride(from_floor: Int, to_floor: Int)  // No route leads there from the last fix.

BadPickup is Shown {
  fn text(self) -> Text {
    match self {
      :unknown_spot(name) => "the pickup names {name}, which isn't a spot"
      :stale(time, last_fix) =>
        "the pickup at {time} is older than the track's last fix, at {last_fix}"
      :no_ride(from, to) => "no rides lead from floor {from} to floor {to}, so restart the track"
    }
  }
}

// A survey that's ready to search. It never changes, and its copies share their memory.
pub type Mall { plan: Frozen<Plan>, signals: Frozen<Signals> }
  claim @plan.places == @signals.spots.map(spot => spot.place)
  claim @plan.is_passage == @signals.spots.map(spot => spot.readings.is_empty())

pub fn Mall.new(spots: [Spot], links: [Link]) -> Mall fails BadPlan | BadStrength {
  claim never panics except [survey.count_of, prelude.Slice.sum]
  claim succeeds
    == (survey.is_sound_plan(spots, links)
      and every spot in spots { survey.are_possible(spot.readings) })
  claim if succeeds { result.signals.spots == spots }
  claim if succeeds { result.plan.links == links }
  claim if succeeds { result.plan.places == spots.map(spot => spot.place) }
  claim if succeeds {
    result.plan.is_passage == spots.map(spot => spot.readings.is_empty())
  }

  Mall { plan: Frozen.of(Plan.new(spots, links)), signals: Frozen.of(Signals.new(spots)) }
}

// For an app that keeps no track. This runs a new one through some recent scans, in order of time
// and then as they're given, and returns its answer to the latest.
pub fn Mall.locate(self, scans: [Scan], min_beacons: MinBeacons = 4) -> Answer fails BadStrength {
  claim never panics except [
    area.around,
    plan.add_ms,
    reach.next_ride_code,
    reach.Trip.search_again,
  ]
  claim succeeds == every scan in scans { survey.are_possible(scan.readings) }
  claim if succeeds and result is :found(fix) {
    fix.is_on_one_floor(@plan)
      and fix.area.radius_cm >= 200
      and fix.was_reached_from(fix.rides.first()?.from.floor else fix.floor, @plan)
  }

  claim every at, scan in scans {
    if succeeds and is_latest(scans, at) {
      (result == :unknown(:too_few_beacons)) == @hears_too_few(scan, min_beacons)
        and if result is :found(fix) {
          @is_near_best(fix.nearest, scan, 120) and not @rules_out(fix.floor, scan)
        }
    }
  }

  claim every spot in 0..@plan.places.size {
    if succeeds
        and scans.size == 1
        and not @hears_too_few(scans[0], min_beacons)
        and @is_clear_match(spot, scans[0]) {
      result is :found(fix) and @is_near_best(fix.nearest, scans[0], 0)
    }
  }

  claim if scans.is_empty() { succeeds and result == :unknown(:too_few_beacons) }

  order = scans.sorted_indexes((a, b) => a.time < b.time)

  // So no scan is stale.
  prove every j in 1..order.size { scans[order[j - 1]].time <= scans[order[j]].time }

  latest = order.last() else return :unknown(:too_few_beacons)
  var track = Track.new(self, min_beacons)

  // Only the latest scan needs an answer built.
  for done, i in order[..order.size - 1] {
    invariant done > 0 or track.last is none
    invariant if track.last is some(last) { last.time <= scans[order[done]].time }
    invariant every j in 0..done { survey.are_possible(scans[order[j]].readings) }

    _ = track.advance(scans[i]) catch e {
      match e {
        Doubt(_) => continue
        BadStrength(bad) => fail bad
        StaleScan(_) => panic("the scans are in order")
      }
    }
  }

  track.update(scans[latest]) catch StaleScan(_) { panic("the scans are in order") }
}

// Compares a scan with every spot, in the survey's order. Lower is better, and 0 is a perfect
// match.
pub fn Mall.scores(self, readings: [Reading]) -> List<Int> fails BadStrength {
  claim never panics
  claim succeeds == survey.are_possible(readings)
  claim if succeeds {
    result.size == @signals.spots.size
      and every spot, score in result { score == @signals.score(spot, readings) }
  }

  var comparison = Comparison.new(@signals, @signals.recognize(readings))
  comparison.scores()
}

// The quickest route that keeps to the request, from the spot that has this name.
pub fn Mall.route(self, start: Str, request: Request) -> Directions fails BadRequest {
  claim never panics except [plan.add_ms, survey.count_of]
  claim succeeds == (errand.is_spot(@plan, start) and request.is_sound(@plan))
  claim every place in @plan.places {
    if succeeds and place.name == start { @are_right_directions(result, place, request, none) }
  }

  spot = errand.find_spot(@plan, start)
  directions.quickest(Errand.new(@plan, request), spot, none)
}

// Follows one courier.
pub type Track { mall: Mall, min_beacons: MinBeacons, last: LastFix?, suspects: Suspects }
  claim if @last is some(last) {
    choice.is_shortlist(last.candidates)
      and choice.are_on_floor(last.candidates, @mall.plan, last.floor)
  }
  claim if @last is some(last) {
    every each in last.candidates { each.since <= last.time }
  }
  claim if @last is some(last) { last.suits_its_scans(@mall, @min_beacons) }
  claim if @last is some(last) and last.weak_since is some(began) { last.time - began < 10s }
  claim @suspects.are_within(@mall.signals.beacons.names.size)
  claim every pub method {
    identical(@mall, old @mall) and @min_beacons == old @min_beacons
  }

pub fn Track.new(take mall: Mall, min_beacons: MinBeacons = 4) -> Track {
  claim identical(result.mall, old mall) and result.min_beacons == min_beacons
  claim result.floor() is none and result.suspects.is_empty()

  Track { mall, min_beacons, last: none, suspects: Suspects.new() }
}

// Takes the next scan. Only a fix changes the track, and not if its scan is a repeat of the last's.
pub fn Track.update(edit self, scan: Scan) -> Answer fails BadStrength | StaleScan {
  claim never panics except [
    area.around,
    plan.add_ms,
    reach.next_ride_code,
    reach.Trip.search_again,
  ]
  claim if succeeds and result is :found(fix) {
    @floor() == fix.floor and @last?.time == scan.time
  } else {
    identical(self, old self)
  }

  // Floors are never averaged.
  claim if succeeds and result is :found(fix) { fix.is_on_one_floor(@mall.plan) }

  // The harm: the app draws a circle that's too small for a courier to be inside.
  claim if succeeds and result is :found(fix) { fix.area.radius_cm >= 200 }

  // Floors change only by listed rides.
  claim if succeeds and result is :found(fix) {
    if (old self).floor() is some(start) {
      fix.was_reached_from(start, @mall.plan)
    } else {
      fix.rides.is_empty() and @last is some(last) and last.has_no_head_start()
    }
  }

  // The courier had time to walk to each ride, and on to the nearest spot, from a spot that the
  // last fix kept. So it is for each spot that this one keeps.
  claim if succeeds and result is :found(fix) and old @last is some(before) {
    fix.is_end_of(before.until(scan.time, @mall.plan))
      and @last is some(last)
      and last.follows(before, @mall.plan)
  }

  // A fix's scan is remembered. Given again, it gets that fix with no rides, and changes nothing.
  claim if succeeds and result is :found(fix) {
    @is_repeat(scan) and @last_fix() == Fix { ..fix, rides: [] }
  }

  claim if succeeds and (old self).is_repeat(scan) {
    identical(self, old self) and result is :found(fix) and fix.rides.is_empty()
  }

  // Too few known beacons give unknown.
  claim if succeeds {
    (result == :unknown(:too_few_beacons)) == @mall.hears_too_few(scan, @min_beacons)
  }

  claim fails == (old self).must_refuse(scan)
  claim (fails StaleScan) == (old self).is_stale(scan)

  // A track with no fix yet gets one from a clear match.
  claim every spot in 0..@mall.plan.places.size {
    if succeeds and (old self).must_find(spot, scan) {
      result is :found(fix)
        and fix.floor == @mall.plan.places[spot].floor
        and @mall.is_near_best(fix.nearest, scan, 0)
    }
  }

  // The harm: a courier who's had time to get to their scan's best spot stays out of reach.
  claim if succeeds and (old self).must_catch_up(scan) { result != :unknown(:out_of_reach) }

  // The harm: a courier is sent to one spot, while another is far more like their scan.
  claim if succeeds and result is :found(fix) { @mall.is_near_best(fix.nearest, scan, 120) }

  // The harm: a courier is kept for 10 s, fix after fix, at spots that their scans rule out.
  claim if succeeds and result is :found(fix) {
    match @last?.weak_since {
      some(began) => began == ((old @last)?.weak_since else scan.time) and scan.time - began < 10s
      none => @mall.is_near_best(fix.nearest, scan, 47)
    }
  }

  // The harm: a beacon is blamed for a scan that's exactly some spot's survey.
  claim if @mall.has_perfect_match(scan) { @suspects.are_no_worse(old @suspects) }

  // The harm: a courier is told one floor, while their scan clearly says another.
  claim if succeeds and result is :found(fix) { not @mall.rules_out(fix.floor, scan) }

  // The harm: in a mall with nothing but walks, the floor changes.
  claim if (old self).floor() is some(start)
      and (every link in @mall.plan.links { link.way is :walk }) {
    @floor() == start
  }

  hops = @advance(scan) catch Doubt(doubt) { return :unknown(doubt) }
  :found(@fix_after(hops))
}

// Puts the courier at the spot that has this name, however far that is from the last fix and
// however soon. If it's on another floor, a route still has to lead there from the last fix.
pub fn Track.confirm_pickup(edit self, counter: Str, time: Moment) -> Fix fails BadPickup {
  claim never panics except [area.around, plan.add_ms, survey.count_of]
  claim succeeds == (old self).must_take(counter, time)
  claim if fails { identical(self, old self) }

  // The fix is at the counter, and its area has nothing else.
  claim if succeeds {
    result.nearest.name == counter and result.is_on_one_floor(@mall.plan) and result.is_pinpoint()
  }

  // It's the last fix, and keeps only the counter, with no head start. It isn't weak, no scan is a
  // repeat of it, and no beacon's strikes change.
  claim if succeeds {
    @floor() == result.floor
      and @last_fix() == Fix { ..result, rides: [] }
      and @last is some(last)
      and last.time == time
      and last.candidates.size == 1
      and last.has_no_head_start()
      and last.weak_since is none
      and (every scan: Scan { not @is_repeat(scan) })
  }

  claim identical(@suspects, old @suspects)

  // Floors change only by listed rides.
  claim if succeeds {
    if (old self).floor() is some(start) {
      result.was_reached_from(start, @mall.plan)
    } else {
      result.rides.is_empty()
    }
  }

  // The harm: in a mall with nothing but walks, the floor changes.
  claim if (old self).floor() is some(start)
      and (every link in @mall.plan.links { link.way is :walk }) {
    @floor() == start
  }

  // The harm: the fix names rides that nobody could have taken.
  claim if succeeds and old @last is some(before) and not result.rides.is_empty() {
    are_on_route(
      result.rides,
      @mall.plan.places[before.candidates[0].spot],
      result.nearest,
      @mall.plan,
    )
  }

  // The harm: a courier can't correct a track that's at the wrong spot of their floor.
  claim every place in @mall.plan.places {
    if place.name == counter and old @last is some(last) and last.floor == place.floor {
      succeeds == (last.time <= time)
    }
  }

  spot = @mall.plan.find(counter) else fail :unknown_spot(counter)
  if @last is some(last) and time < last.time { fail :stale(time, last.time) }

  floor = @mall.plan.points[spot].floor
  var rides = List<Ride>()
  if @last is some(last) and last.floor != floor {
    rides = @mall.rides_to(counter, last.candidates[0].spot) else fail :no_ride(last.floor, floor)
  }

  candidates: List<Candidate> = [Candidate { spot, cost: 0, since: time }]
  @last = LastFix { time, floor, candidates, strengths: none, weak_since: none }
  Fix { ..@last_fix(), rides }
}

// A route only starts from a fix that's this close to the time now.
const max_fix_age = 30s

// The quickest route that keeps to the request, from the last fix's nearest spot.
pub fn Track.route(self, now: Moment, request: Request) -> Directions fails BadRequest {
  claim never panics except [plan.add_ms, survey.count_of]
  claim succeeds == request.is_sound(@mall.plan)
  claim if succeeds {
    if @last is some(last) and now - last.time <= 30s and last.time - now <= 30s {
      if @last_fix() returns fix {
        @mall.are_right_directions(result, fix.nearest, request, last.time)
      }
    } else {
      result is :not_located
    }
  }

  job = Errand.new(@mall.plan, request)
  last = @last else return :not_located
  if now - last.time > max_fix_age or last.time - now > max_fix_age { return :not_located }
  directions.quickest(job, last.candidates[0].spot, last.time)
}

// Forgets every earlier scan and pickup, so that the next fix can be anywhere.
pub fn Track.restart(edit self) {
  claim identical(self, Track.new(old @mall, old @min_beacons))

  @last = none
  @suspects = Suspects.new()
}

// The floor of the last fix, if there's been one since the track was started or restarted.
pub fn Track.floor(self) -> Int? { @last?.floor }
