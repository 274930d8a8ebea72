// Works out where a courier could have got to between two scans, and how likely each move is.
import ./plan { Exit, Plan }
import ./survey { Way }

// What it costs, in a score's units, to move as far as a courier usually does between two scans.
const usual_move_cost = 24

// A change of floor, between two of the plan's places.
pub data Hop { from: Size, to: Size, way: Way }

// A spot where the courier may be. Lower costs are likelier. `since` is the earliest that they
// could have got there, and `hops` has the changes of floor that they made on the way.
pub data Candidate { spot: Size, cost: Int, since: Moment, hops: List<Hop> = [] }

// Returns each spot that can be reached by `now` from one of `starts`, which are where the courier
// may have been at the time `then`. This is Dijkstra's search, from all of the starts at once.
pub fn spread(plan: Plan, starts: [Candidate], then: Moment, now: Moment) -> List<Candidate> {
  require then <= now

  // A walk is half the speed of a run. During the search, costs are in milliseconds of running, so
  // that even after a long gap none rounds to 0, and the shorter of two routes still wins.
  ms_per_cost = ((now - then).ms() / 2 + 1000) / usual_move_cost
  var queue = Heap<Candidate>()
  for start in starts {
    cost = start.cost * ms_per_cost
    queue.push(Candidate { spot: start.spot, cost, since: start.since }, is_cheaper)
  }

  var reached = List<Candidate>(), is_reached = List.filled(plan.places.size, false)
  while queue.pop(is_cheaper) is some(here) {
    if is_reached[here.spot] { continue }
    is_reached[here.spot] = true
    for exit in plan.exits[here.spot] {
      if is_reached[exit.to] { continue }
      next = here.through(exit, then)
      if next.since <= now { queue.push(next, is_cheaper) }
    }

    reached.push(Candidate { ..here, cost: here.cost / ms_per_cost })
  }

  reached
}

// The courier may have been on their way at the last scan, so a link that takes longer than the gap
// between two scans can still be crossed. But they hadn't arrived, so waiting saves up no more
// time.
fn Candidate.through(self, exit: Exit, last_scan: Moment) -> Candidate {
  var hops = copy @hops
  if exit.way is not :walk { hops.push(Hop { from: @spot, to: exit.to, way: exit.way }) }
  since = max(@since + Duration.from_ms(exit.least_ms()), last_scan)
  Candidate { spot: exit.to, cost: @cost + exit.least_ms(), since, hops }
}

// Of two that cost the same, the earlier arrival can get further.
fn is_cheaper(a: Candidate, b: Candidate) -> Bool {
  (a.cost, a.since, a.spot) < (b.cost, b.since, b.spot)
}
