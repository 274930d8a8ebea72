// Plans an errand: it searches from the start and from each stop, chooses the stops' order, and
// joins those paths into a route.
import ./errand { Errand }
import ./order { Orders, Times }
import ./paths { Paths }
import ./route { Route }

pub type Directions =
  | found(Route)
  | no_route(List<Text>)  // The stops that can't be reached from the start at all, if any
  | not_located           // The track has no fix that's recent enough to start from.

pub fn quickest(job: Errand, start: u32, fix_time: Moment?) -> Directions {
  proved require start < job.plan.places.size

  count = job.stops.size
  goals = job.stops + job.exits
  var searches = job.stops.map(stop => Paths.new(job, stop, goals))

  // The route only goes straight from its start to an exit if there are no stops.
  searches.push(Paths.new(job, start, if count == 0 { goals } else { job.stops }))

  orders = Orders.new(searches.map(search => times_of(search)))
  if orders.ms_left(order.all_of(count), count) is none {
    out_of_reach = job.stops.filter(stop => searches[count].ms_to(stop) is none)
    return :no_route(out_of_reach.map(stop => job.plan.place(stop).name))
  }

  :found(Route { ..join(job, start, searches, orders), fix_time })
}

fn times_of(search: Paths) -> Times {
  to_stops = search.errand.stops.map(stop => search.ms_to(stop))
  if search.errand.exits.is_empty() { return Times { to_stops, to_finish: 0 } }
  Times { to_stops, to_finish: nearest_exit(search)?.ms }
}

data Goal { spot: u32, ms: Size }

// Of equally quick exits, it's the one that the app listed earliest.
fn nearest_exit(search: Paths) -> Goal? {
  var nearest: Goal? = none
  for spot in search.errand.exits {
    ms = search.ms_to(spot) else continue
    if nearest is some(other) and other.ms <= ms { continue }
    nearest = Goal { spot, ms }
  }

  nearest
}

// There's a search for each of the orders' points.
fn join(job: Errand, start: u32, searches: [Paths], orders: Orders) -> Route {
  proved require start < job.plan.places.size

  var whole = route.staying_at(job.plan.place(start))
  var at = job.stops.size, left = order.all_of(job.stops.size)
  while orders.next(left, at) is some(next) {
    whole.follow(searches[at].links_to(job.stops[next.stop]))
    whole.make_stop()
    (at, left) = (next.stop, order.without(left, next.stop))
  }

  if nearest_exit(searches[at]) is some(exit) { whole.follow(searches[at].links_to(exit.spot)) }
  whole
}
