// Works out where a courier could have got to between two scans, and how likely each move is.
part terms/journeys, proofs/journeys, proofs/reach, proofs/thorough

import masks
import ./plan { Hop, Plan, add_ms }
import ./survey { Way }

// What it costs, in a score's units, to move as far as a courier usually does between two scans.
const usual_move_cost = 24

// Stands for the rides on the way to a spot, so that a search needn't copy lists of them. It's
// `on_foot`, `tied`, or 2 more than the position of the last of them in the search's ride log.
pub type RideCode = u32

pub const on_foot: RideCode = 0
const tied: RideCode = 1  // Two ways were as good, and had different rides.

// A ride that a search has taken, and the code for those that led up to it.
pub data LoggedRide { before: RideCode, hop: Hop }

// A spot where the courier may be. Lower costs are likelier. `since` is the earliest that they
// could have got there at that cost.
pub data Candidate { spot: u32, ride_code: RideCode = on_foot, cost: Int, since: Moment }

pub spec fn Candidate.is_affordable(self) -> Bool { 0 <= @cost <= 1 << 51 }

pub spec fn are_affordable(candidates: [Candidate]) -> Bool {
  every each in candidates { each.is_affordable() }
}

// The time between two scans. The courier may have been at any of the starts at the time `then`.
pub data Trip { plan: read Plan, starts: [Candidate], then: Moment, now: Moment }

// A start costs no more than this, so that its cost in milliseconds fits in a Size.
const max_start_cost = 1000

pub spec fn Trip.is_sound(self) -> Bool {
  @then <= @now and @starts.size > 0 and every start in @starts {
    start.spot < @plan.places.size and 0 <= start.cost <= max_start_cost
  }
}

// During a search, costs are in milliseconds of running, so that even after a long gap none rounds
// to 0, and the shorter of two ways still wins. A walk is half the speed of a run.
fn Trip.ms_per_cost(self) -> Int {
  require @then <= @now
  claim 41 <= result <= 1 << 45

  ((@now - @then).ms() / 2 + 1000) / usual_move_cost
}

// The courier may have been on their way at the last scan, so a link that takes longer than the gap
// between two scans can still be crossed. But they hadn't arrived, so waiting saves up no more
// time. A scan never puts them at a passage, so they may have gone through any number of those.
inline fn Trip.arrival(self, left: Moment, ms: Size, spot: u32) -> Moment {
  soonest = left + Duration.from_ms(ms)
  if @plan.is_passage[spot] { soonest } else { max(soonest, @then) }
}

// This panics only if a search has taken over four billion rides.
pub inline fn next_ride_code(ride_count: Size) -> RideCode { u32(ride_count + 2) }

// A stroll looks through its spots in place of keeping a queue, which only pays for a few.
const stroll_size = 32

// Returns what a Search would find, in another order, if that's a few spots and there's no ride.
pub simd fn Trip.stroll(self) -> List<Candidate>? {
  proved require @is_sound()
  claim if result is some(reached) {
    @explains_all([], reached) and are_affordable(reached) and reached.size > 0
  }

  if @starts.size > stroll_size { return none }
  ms_per_cost = @ms_per_cost()
  var found = List<Candidate>(), spots = [u32.max_value(); stroll_size]
  found.reserve(stroll_size)
  for i, start in @starts {
    invariant @strolls_to(found) and found.size == i

    proof reaches_start(self, start)
    found.push(Candidate { spot: start.spot, cost: start.cost * ms_per_cost, since: start.since })
    spots[i] = start.spot
  }

  // The arrivals that leave time to go on. Those from `done` on have yet to have their edges tried.
  var departures = copy found, done: Size = 0
  while departures[done..].find_min_by(each => each.cost) is some(cheapest) {
    invariant 0 < found.size <= stroll_size and @strolls_to(found) and @strolls_to(departures)
    invariant done <= departures.size

    departures.swap(done, done + cheapest)
    here = copy departures[done]
    done += 1
    for edge in @plan.edges_from(here.spot) {
      invariant 0 < found.size <= stroll_size and @strolls_to(found) and @strolls_to(departures)
      invariant done <= departures.size

      ms = @plan.least_ms(here.spot, edge)
      there = Candidate {
        spot: edge.to,
        cost: add_ms(here.cost, ms),
        since: @arrival(here.since, ms, edge.to),
      }

      if there.since > @now { continue }
      if edge.way is not :walk { return none }
      proof reaches_next(
        self,
        here.since,
        [],
        Hop { from: here.spot, to: edge.to, way: :walk },
        there.since,
      )

      known = masks.first_set_bit(masks.bitmask_x32(k => spots[k] == edge.to))
      i = min(known, found.size)
      if i == found.size {
        if i == stroll_size { return none }
        found.push(there)
        spots[i] = edge.to
      } else if there.beats(found[i]) {
        found[i] = there
      } else if there.since >= found[i].since {
        continue
      }

      can_go_on = there.since + Duration.from_ms(@plan.quickest_ms) <= @now
      if can_go_on and not departures.any(other => other.is_as_good_as(there)) {
        departures.push(there)
      }
    }
  }

  for edit each in found { each.cost /= ms_per_cost }
  found
}

spec fn Trip.strolls_to(self, arrivals: [Candidate]) -> Bool {
  @explains_all([], arrivals)
    and every each in arrivals { each.ride_code == on_foot and 0 <= each.cost <= 1 << 56 }
}

inline fn Candidate.is_as_good_as(self, other: Candidate) -> Bool {
  @spot == other.spot and @cost <= other.cost and @since <= other.since
}

// Of two that cost the same, the earlier arrival can get further.
inline fn Candidate.beats(self, other: Candidate) -> Bool {
  (@cost, @since) < (other.cost, other.since)
}

// `estimate` is the cost, plus the least from there to the aim.
data Arrival { estimate: Int, cost: Size, since: Moment, spot: u32, ride_code: RideCode }

// Finds each spot that can be reached on a trip. This is Dijkstra's search, from all of the starts
// at once. With an aim it's A*, which finds the same costs and times, but those on the way first.
//
// The cheapest way to a spot may leave no time to go on, where a dearer one would. So the search
// goes on from a spot again whenever it gets there earlier than before.
pub type Search {
  pub readonly trip: Trip,
  aim: u32?,
  ms_per_cost: Int,
  queue: Heap<Arrival> = Heap(),
  earliest: Map<u32, Moment> = Map(),  // For each spot that's been returned
  pub readonly ride_log: List<LoggedRide> = [],
}
  claim are_in_order(@ride_log)
  claim 41 <= @ms_per_cost <= 1 << 45
  claim @aim is none or (@aim is some(aim) and aim < @trip.plan.places.size)
  claim every each in @queue.items() { 0 <= each.estimate <= 1 << 57 }
  claim every each in @queue.items() {
    @trip.explains(@ride_log, each.spot, each.since, each.ride_code)
  }

pub fn Search.new(trip: Trip, aim: u32?) -> Search {
  proved require trip.is_sound()
    and (aim is none or aim is some(spot) and spot < trip.plan.places.size)
  claim identical(result.trip, trip) and result.is_thorough()
  claim every spot: u32 { not result.has_returned(spot) }

  ms_per_cost = trip.ms_per_cost()
  var search = Search { trip, aim, ms_per_cost }
  for done, start in trip.starts {
    invariant every each in trip.starts[..done] { search.covers(each.spot, each.since) }

    proof reaches_start(trip, start)
    search.arrive(start.spot, start.cost * ms_per_cost, start.since, on_foot)
  }

  search
}

// Returns the next spot, each one once.
pub fn Search.next(edit self) -> Candidate? {
  claim identical(@trip, old @trip)
  claim if result is some(found) { found.is_affordable() }
  claim if result is some(found) {
    @trip.explains(@ride_log, found.spot, found.since, found.ride_code)
  }

  claim @keeps_ride_codes(old @ride_log)

  // It only runs out once it has returned every spot that there was time to get to.
  claim every spot: u32 {
    @has_returned(spot) == ((old self).has_returned(spot) or result?.spot == spot)
  }

  claim if (old self).is_thorough() { @is_thorough() }
  claim if (old self).is_thorough() and result is none {
    every spot: u32 { @has_returned(spot) or not @trip.can_reach(spot) }
  }

  loop {
    invariant identical(@trip, old @trip) and @keeps_ride_codes(old @ride_log)
    invariant every spot: u32 { @has_returned(spot) == (old self).has_returned(spot) }
    invariant if (old self).is_thorough() { @is_thorough() }

    spec before = self
    proof if @is_thorough() and @queue.is_empty() { none_is_missed(self) }
    here = try @queue.pop(is_cheaper)
    if @has_reached_by(here.spot, here.since) {
      prove @covers_all_of(before)
      continue
    }

    is_new = @earliest.put(here.spot, here.since) is none
    prove @covers_all_of(before)
    ride_code = @settle_ride_code(here)
    @go_on(Arrival { ..here, ride_code })
    proof if before.is_thorough() { stays_thorough(before, self, here.spot, here.since) }
    if is_new {
      return Candidate {
        spot: here.spot,
        ride_code,
        cost: here.cost / @ms_per_cost,
        since: here.since,
      }
    }
  }
}

// Which of two equal arrivals is first depends on the aim, so `hops` has to settle that.
inline fn Search.settle_ride_code(edit self, here: Arrival) -> RideCode {
  proved require @has_reached_by(here.spot, here.since)
  claim identical(self, Search { ..old self, queue: @queue }) and @covers_all_of(old self)
  claim result == here.ride_code or result == tied

  var ride_code = here.ride_code
  if @aim is not none {
    while @queue.peek() is some(other) and is_tie(here, other) {
      if other.ride_code != ride_code { ride_code = tied }
      @queue.pop(is_cheaper)
    }
  }

  ride_code
}

inline fn Search.go_on(edit self, here: Arrival) {
  proved require @trip.explains(@ride_log, here.spot, here.since, here.ride_code)
  claim identical(@trip, old @trip) and @keeps_ride_codes(old @ride_log)
  claim identical(@earliest, old @earliest) and @covers_all_of(old self)
  claim @has_left(here.spot, here.since)

  edges = @trip.plan.edges_from(here.spot)
  for done, edge in edges {
    invariant identical(@trip, old @trip) and @keeps_ride_codes(old @ride_log)
    invariant identical(@earliest, old @earliest) and @covers_all_of(old self)
    invariant every each in edges[..done] {
      @has_tried(here.since, Hop { from: here.spot, to: each.to, way: each.way })
    }

    ms = @trip.plan.least_ms(here.spot, edge)
    since = @trip.arrival(here.since, ms, edge.to)
    if since > @trip.now or @has_reached_by(edge.to, since) { continue }

    hop = Hop { from: here.spot, to: edge.to, way: edge.way }
    proof reaches_next(@trip, here.since, rides_for(@ride_log, here.ride_code), hop, since)

    var ride_code = here.ride_code
    if edge.way is not :walk and ride_code != tied {
      ride_code = next_ride_code(@ride_log.size)
      @ride_log.push(LoggedRide { before: here.ride_code, hop })
    }

    @arrive(edge.to, add_ms(here.cost, ms), since, ride_code)
  }
}

// Each code from this earlier log still stands for the same rides.
pub spec fn Search.keeps_ride_codes(self, before: [LoggedRide]) -> Bool {
  every ride_code: RideCode {
    if ride_code < before.size + 2 {
      ride_code < @ride_log.size + 2
        and rides_for(@ride_log, ride_code) == rides_for(before, ride_code)
    }
  }
}

inline fn Search.has_reached_by(self, spot: u32, time: Moment) -> Bool {
  @earliest.get(spot) is some(since) and since <= time
}

// Whether a spot has yet to be returned, and could still be at no more than this cost.
pub fn Search.may_find(self, spot: u32, cost: Int) -> Bool {
  proved require spot < @trip.plan.places.size

  soonest = @queue.peek() else return false
  not @earliest.has(spot) and (soonest.estimate - @ms_to_aim(spot)) / @ms_per_cost <= cost
}

// The changes of floor on the way to a candidate, given the ride log of the search that found it.
pub fn Trip.hops(self, ride_log: [LoggedRide], candidate: Candidate) -> List<Hop> {
  proved require @is_sound()
  proved require are_in_order(ride_log)
  proved require @explains(ride_log, candidate.spot, candidate.since, candidate.ride_code)
  claim @can_reach_with(candidate.spot, result)

  if candidate.ride_code == tied {
    @search_again(candidate.spot)
  } else {
    hops_of(ride_log, candidate.ride_code)
  }
}

// That this finds the spot is only tested.
pub fn Trip.search_again(self, spot: u32) -> List<Hop> {
  proved require @is_sound()
  claim @can_reach_with(spot, result)

  var aimless = Search.new(self, none)
  loop {
    found = aimless.next() else panic("it finds the same spots")
    if found.ride_code == tied { panic("only an aim makes ties") }
    if found.spot == spot { return hops_of(aimless.ride_log, found.ride_code) }
  }
}

fn hops_of(ride_log: [LoggedRide], last: RideCode) -> List<Hop> {
  proved require are_in_order(ride_log) and last != tied and last < ride_log.size + 2
  claim result == rides_for(ride_log, last)

  var hops = List<Hop>(), ride_code = last
  while ride_code != on_foot {
    invariant rides_for(ride_log, last) == rides_for(ride_log, ride_code) + hops.reversed()

    ride = ride_log[ride_code - 2]
    hops.push(ride.hop)
    ride_code = ride.before
  }

  hops.reverse()
  hops
}

inline fn Search.arrive(edit self, spot: u32, cost: Size, since: Moment, ride_code: RideCode) {
  proved require @trip.explains(@ride_log, spot, since, ride_code)
  claim identical(self, Search { ..old self, queue: @queue })
  claim @covers_all_of(old self) and @covers(spot, since)

  @trip.plan.prefetch_edges(spot)
  @queue.push(
    Arrival { estimate: cost + @ms_to_aim(spot), cost, since, spot, ride_code },
    is_cheaper,
  )
}

inline fn Search.ms_to_aim(self, spot: u32) -> Int {
  if @aim is some(aim) { @trip.plan.least_ms_between(spot, aim) } else { 0 }
}

fn is_cheaper(a: Arrival, b: Arrival) -> Bool {
  (a.estimate, a.cost, a.since, a.spot) < (b.estimate, b.cost, b.since, b.spot)
}

inline fn is_tie(a: Arrival, b: Arrival) -> Bool {
  (a.cost, a.since, a.spot) == (b.cost, b.since, b.spot)
}
