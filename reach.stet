// Works out where a courier could have got to between two scans, and how likely each move is.
import ./plan { Plan }

// What it costs, in a score's units, to move as far as a courier usually does between two scans.
const usual_move_cost = 24

// A change of floor, by one of the plan's exits from a place.
pub data Hop { from: u32, exit: Size }

// The changes of floor on the way to a spot. It's `on_foot`, `tied` or 2 more than a leg's number.
pub type Route = u32

pub const on_foot: Route = 0
const tied: Route = 1

data Leg { before: Route, hop: Hop }

// A spot where the courier may be. Lower costs are likelier. `since` is the earliest that they
// could have got there.
pub data Candidate { spot: u32, route: Route = on_foot, cost: Int, since: Moment }

// During a search, costs are in milliseconds of running, so that even after a long gap none rounds
// to 0, and the shorter of two routes still wins. `estimate` adds the least from there to the aim.
data Arrival { estimate: Int, cost: Int, since: Moment, spot: u32, route: Route }

// Finds each spot that can be reached by `now` from one of the starts, which are where the courier
// may have been at the time `then`. This is Dijkstra's search, from all of the starts at once. With
// an aim it's A*, which finds the same costs and times, but those on the way to the aim first.
pub type Search {
  plan: read Plan,
  starts: [Candidate],
  then: Moment,
  now: Moment,
  aim: u32?,
  ms_per_cost: Int,
  queue: Heap<Arrival>,
  reached: List<u64>,  // A bit for each spot
  legs: List<Leg>,
}

pub fn Search.new(
  plan: read Plan,
  starts: [Candidate],
  then: Moment,
  now: Moment,
  aim: u32?,
) -> Search {
  require then <= now

  // A walk is half the speed of a run.
  ms_per_cost = ((now - then).ms() / 2 + 1000) / usual_move_cost
  reached = List.filled(plan.points.size.ceil_div(64), u64(0))
  var search = Search {
    plan,
    starts,
    then,
    now,
    aim,
    ms_per_cost,
    queue: Heap(),
    reached,
    legs: [],
  }

  for start in starts {
    search.arrive(start.spot, start.cost * ms_per_cost, start.since, on_foot)
  }

  search
}

// Returns the next spot, each one once.
pub fn Search.next(edit self) -> Candidate? {
  var here = try @queue.pop(is_cheaper)
  while @has_reached(here.spot) { here = try @queue.pop(is_cheaper) }
  @reached[here.spot / 64] |= u64(1) << (here.spot % 64)

  // Which of two equal arrivals is first depends on the aim, so `hops` has to settle that.
  if @aim is not none {
    while @queue.peek() is some(rival) and not is_cheaper(here, rival) {
      if rival.route != here.route { here.route = tied }
      @queue.pop(is_cheaper)
    }
  }

  for number, exit in @plan.exits_from(here.spot) {
    // The courier may have been on their way at the last scan, so a link that takes longer than the
    // gap between two scans can still be crossed. But they hadn't arrived, so waiting saves up no
    // more time.
    ms = @plan.least_ms(here.spot, exit)
    since = max(here.since + Duration.from_ms(ms), @then)
    if since > @now or @has_reached(exit.to) { continue }

    var route = here.route
    if exit.way is not :walk and route != tied {
      route = u32(@legs.size + 2)
      @legs.push(Leg { before: here.route, hop: Hop { from: here.spot, exit: number } })
    }

    @arrive(exit.to, here.cost + ms, since, route)
  }

  Candidate {
    spot: here.spot,
    route: here.route,
    cost: here.cost / @ms_per_cost,
    since: here.since,
  }
}

inline fn Search.has_reached(self, spot: u32) -> Bool {
  (@reached[spot / 64] >> (spot % 64)) & 1 == 1
}

// Whether a spot has yet to be returned, and could still be at no more than this cost.
pub fn Search.may_find(self, spot: u32, cost: Int) -> Bool {
  soonest = @queue.peek() else return false
  not @has_reached(spot) and (soonest.estimate - @ms_to_aim(spot)) / @ms_per_cost <= cost
}

// The changes of floor on the way to a candidate that this search returned.
pub fn Search.hops(self, candidate: Candidate) -> List<Hop> {
  if candidate.route != tied { return @hops_of(candidate.route) }

  var aimless = Search.new(@plan, @starts, @then, @now, none)
  loop {
    found = aimless.next() else panic("it finds the same spots")
    if found.spot == candidate.spot { return aimless.hops_of(found.route) }
  }
}

fn Search.hops_of(self, last: Route) -> List<Hop> {
  var hops = List<Hop>(), route = last
  while route != on_foot {
    leg = @legs[route - 2]
    hops.push(leg.hop)
    route = leg.before
  }

  hops.reverse()
  hops
}

inline fn Search.arrive(edit self, spot: u32, cost: Int, since: Moment, route: Route) {
  @plan.prefetch_exits(spot)
  @queue.push(Arrival { estimate: cost + @ms_to_aim(spot), cost, since, spot, route }, is_cheaper)
}

inline fn Search.ms_to_aim(self, spot: u32) -> Int {
  if @aim is some(aim) { @plan.least_ms_between(spot, aim) } else { 0 }
}

// Of two that cost the same, the earlier arrival can get further.
fn is_cheaper(a: Arrival, b: Arrival) -> Bool {
  (a.estimate, a.cost, a.since, a.spot) < (b.estimate, b.cost, b.since, b.spot)
}
