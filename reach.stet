// Works out where a courier could have got to between two scans, and how likely each move is.
import ./plan { Exit, Plan, is_listed }
import ./survey { Way }

// What it costs, in a score's units, to move as far as a courier usually does between two scans.
const usual_move_cost = 24

// A change of floor, between two of the plan's places.
pub data Hop { from: Size, to: Size, way: Way }

// A spot where the courier may be. Lower costs are likelier. `since` is the earliest that they
// could have got there, and `hops` has the changes of floor that they made on the way.
pub data Candidate { spot: Size, cost: Int, since: Moment, hops: List<Hop> = [] }

// Whether the hops are listed ones, which lead in turn from a floor to the candidate's spot's.
pub spec fn Candidate.came_from(self, plan: Plan, floor: Int) -> Bool {
  @spot < plan.places.size
    and (every hop in @hops { hop.is_on(plan) })
    and (every i in 0..@hops.size {
      plan.places[@hops[i].from].floor == floor_after(plan, floor, @hops, i)
    })
    and plan.places[@spot].floor == floor_after(plan, floor, @hops, @hops.size)
}

pub spec fn Hop.is_on(self, layout: Plan) -> Bool {
  @from < layout.places.size
    and @to < layout.places.size
    and @way is not :walk
    and is_listed(layout.links, layout.places[@from], layout.places[@to], @way)
}

pub spec fn floor_after(plan: Plan, start: Int, hops: [Hop], count: Int) -> Int {
  if 0 < count <= hops.size and hops[count - 1].to < plan.places.size {
    plan.places[hops[count - 1].to].floor
  } else {
    start
  }
}

pub spec fn are_on_floor(candidates: [Candidate], plan: Plan, floor: Int) -> Bool {
  every each in candidates {
    each.spot < plan.places.size and plan.places[each.spot].floor == floor
  }
}

// Returns each spot that can be reached by `now` from one of `starts`, which are where the courier
// may have been at the time `then`. This is Dijkstra's search, from all of the starts at once.
pub fn spread(plan: Plan, starts: [Candidate], then: Moment, now: Moment) -> List<Candidate> {
  require then <= now
  proved require starts.size > 0 and starts[0].spot < plan.places.size
  spec floor = plan.places[starts[0].spot].floor
  proved require are_on_floor(starts, plan, floor)
  claim every each in result { each.came_from(plan, floor) }

  // A walk is half the speed of a run. During the search, costs are in milliseconds of running, so
  // that even after a long gap none rounds to 0, and the shorter of two routes still wins.
  ms_per_cost = ((now - then).ms() / 2 + 1000) / usual_move_cost
  var queue = Heap<Candidate>()
  for start in starts {
    cost = start.cost * ms_per_cost
    queue.push(Candidate { spot: start.spot, cost, since: start.since }, is_cheaper)
  }

  var reached = List<Candidate>(), is_reached = List.filled(plan.places.size, false)
  while queue.pop(is_cheaper) is some(here) {
    invariant every each in queue.items() { each.came_from(plan, floor) }

    if is_reached[here.spot] { continue }
    is_reached[here.spot] = true
    for exit in plan.exits[here.spot] {
      if is_reached[exit.to] { continue }
      next = here.through(exit, then)
      if next.since <= now { queue.push(next, is_cheaper) }
    }

    reached.push(Candidate { ..here, cost: here.cost / ms_per_cost })
  }

  reached
}

// The courier may have been on their way at the last scan, so a link that takes longer than the gap
// between two scans can still be crossed. But they hadn't arrived, so waiting saves up no more
// time.
fn Candidate.through(self, exit: Exit, last_scan: Moment) -> Candidate {
  var hops = copy @hops
  if exit.way is not :walk { hops.push(Hop { from: @spot, to: exit.to, way: exit.way }) }
  since = max(@since + Duration.from_ms(exit.least_ms()), last_scan)
  Candidate { spot: exit.to, cost: @cost + exit.least_ms(), since, hops }
}

// Of two that cost the same, the earlier arrival can get further.
fn is_cheaper(a: Candidate, b: Candidate) -> Bool {
  (a.cost, a.since, a.spot) < (b.cost, b.since, b.spot)
}
