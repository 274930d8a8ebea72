// Plans an errand: it searches from the start and from each stop, chooses the stops' order, and
// joins those paths into a route.
part proofs/directions

import ./errand { Errand, Request }
import ./order { Orders, Times }
import ./paths { Paths }
import ./plan { Plan }
import ./route { Route }
import ./survey { Place }

pub type Directions =
  | found(Route)
  | no_route(List<Text>)  // The stops that can't be reached from the start at all, if any
  | not_located           // The track has no fix that's recent enough to start from.

// If any route from the start meets the request, these give one that's at least as quick.
pub spec fn are_quickest(given: Directions, start: Place, request: Request, layout: Plan) -> Bool {
  every other: Route {
    if other.start == start and request.is_met_by(layout, other) {
      given is :found(whole) and whole.time_ms <= other.time_ms
    }
  }
}

// Each name is one of the stops, and no route leads there from the start.
pub spec fn are_cut_off(names: [Text], start: Place, request: Request, layout: Plan) -> Bool {
  every name in names {
    request.stops.has(name) and every other: Route {
      not (other.start == start and request.permits_route(layout, other) and other.end.name == name)
    }
  }
}

pub fn quickest(job: Errand, start: u32, fix_time: Moment?) -> Directions {
  proved require start < job.plan.places.size
  spec first = job.plan.places[start]
  claim match result {
    :found(whole) =>
      whole.start == first and whole.fix_time == fix_time and job.request.is_met_by(job.plan, whole)
    :no_route(names) => are_cut_off(names, first, job.request, job.plan)
    :not_located => false
  }

  claim are_quickest(result, first, job.request, job.plan)

  count = job.stops.size
  goals = job.stops + job.exits
  var searches = job.stops.map(stop => Paths.new(job, stop, goals))

  // The route only goes straight from its start to an exit if there are no stops.
  searches.push(Paths.new(job, start, if count == 0 { goals } else { job.stops }))

  orders = Orders.new(searches.map(search => times_of(search)))
  proof none_is_quicker(job, start, searches, orders)
  if orders.ms_left(order.all_of(count), count) is none {
    return :no_route(stops_cut_off(searches[count]))
  }

  :found(Route { ..join(job, start, searches, orders), fix_time })
}

fn stops_cut_off(search: Paths) -> List<Text> {
  proved require every stop in search.errand.stops { search.is_final(stop) }
  claim are_cut_off(result, search.start(), search.errand.request, search.errand.plan)

  var names = List<Text>()
  for stop in search.errand.stops {
    if search.ms_to(stop) is none {
      proof none_leads_to(stop, search)
      names.push(search.errand.plan.place(stop).name)
    }
  }

  names
}

fn times_of(search: Paths) -> Times {
  claim are_times_of(result, search)

  to_stops = search.errand.stops.map(stop => search.ms_to(stop))
  if search.errand.exits.is_empty() { return Times { to_stops, to_finish: 0 } }
  Times { to_stops, to_finish: nearest_exit(search)?.ms }
}

data Goal { spot: u32, ms: Size }

// Of equally quick exits, it's the one that the app listed earliest.
fn nearest_exit(search: Paths) -> Goal? {
  claim is_nearest(result, search, search.errand.exits)

  var nearest: Goal? = none
  for spot in search.errand.exits {
    ms = search.ms_to(spot) else continue
    if nearest is some(other) and other.ms <= ms { continue }
    nearest = Goal { spot, ms }
  }

  nearest
}

// There's a search for each of the orders' points.
fn join(job: Errand, start: u32, searches: [Paths], orders: Orders) -> Route {
  proved require are_searches_for(job, start, searches, orders)
  spec total = orders.ms_left(order.all_of(job.stops.size), job.stops.size)
  proved require total is not none
  claim result.start == job.plan.places[start] and result.time_ms == total
  claim job.request.is_met_by(job.plan, result)

  var whole = route.staying_at(job.plan.place(start))
  var at = job.stops.size, left = order.all_of(job.stops.size)
  while orders.next(left, at) is some(next) {
    invariant at < searches.size and left <= order.all_of(job.stops.size)
    invariant whole.start == job.plan.places[start] and whole.end == searches[at].start()
    invariant job.request.permits_route(job.plan, whole)
    invariant orders.ms_left(left, at) is some(ms) and whole.time_ms + ms == total
    invariant every i, spot in job.stops {
      order.has(left, i) or any stop in whole.stops { stop.place == job.plan.places[spot] }
    }

    whole.follow(searches[at].links_to(job.stops[next.stop]))
    whole.make_stop()
    (at, left) = (next.stop, order.without(left, next.stop))
  }

  if nearest_exit(searches[at]) is some(exit) { whole.follow(searches[at].links_to(exit.spot)) }
  whole
}
