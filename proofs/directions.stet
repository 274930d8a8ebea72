// The proof that no route is quicker than the one that's chosen. Any other route makes the stops in
// some order, and each part of it takes at least as long as the search's path for that part.
part of directions

spec fn is_nearest(nearest: Goal?, search: Paths, spots: [u32]) -> Bool {
  (every spot in spots {
    spot < search.errand.plan.places.size
      and if search.ms_to(spot) is some(ms) { nearest is some(goal) and goal.ms <= ms }
  }) and if nearest is some(goal) { spots.has(goal.spot) and search.ms_to(goal.spot) == goal.ms }
}

spec fn are_times_of(times: Times, search: Paths) -> Bool {
  (stops, exits) = (search.errand.stops, search.errand.exits)
  times.to_stops.size == stops.size
    and (every i, stop in stops { times.to_stops[i] == search.ms_to(stop) })
    and (every exit in exits {
      if search.ms_to(exit) is some(ms) { times.to_finish is some(least) and least <= ms }
    })
    and if exits.is_empty() {
      times.to_finish == 0
    } else {
      times.to_finish is none or any exit in exits { search.ms_to(exit) == times.to_finish }
    }
}

// There's a search from each stop and then from the start, and the orders have their times.
spec fn are_searches_for(job: Errand, start: u32, searches: [Paths], orders: Orders) -> Bool {
  count = job.stops.size
  start < job.plan.places.size
    and searches.size == count + 1
    and orders.points.size == count + 1
    and orders.is_complete()
    and every at, search in searches {
      identical(search.errand, job)
        and search.start() == job.plan.places[job.stops.get(at) else start]
        and are_times_of(orders.points[at], search)
        and (every stop in job.stops { search.is_final(stop) })
        and (0 < count == at or every exit in job.exits { search.is_final(exit) })
    }
}

// The route has yet to get to each of these stops, once it has taken `count` legs.
spec fn has_ahead(other: Route, count: Int, left: order.Stops, job: Errand) -> Bool {
  every i, stop in job.stops {
    not order.has(left, i)
      or any later in count..=other.legs.size { other.place_after(later) == job.plan.places[stop] }
  }
}

proof fn has_no_stops(left: order.Stops, count: Size) {
  require count <= errand.max_stops, left <= order.all_of(count)
  require every i in 0..count { not order.has(left, i) }
  claim left == 0
}

// The route was at the point `at` after `from` legs, and has now taken `count` of them.
proof fn rest_is_no_quicker(
  job: Errand,
  start: u32,
  searches: [Paths],
  orders: Orders,
  other: Route,
  left: order.Stops,
  at: Size,
  from: Int,
  count: Int,
) {
  spec all = order.all_of(job.stops.size)

  require are_searches_for(job, start, searches, orders), job.request.is_met_by(job.plan, other)
  require left <= all, at < job.stops.size or (at == job.stops.size and left == all)
  require 0 <= from <= count <= other.legs.size, other.place_after(from) == searches[at].start()
  require has_ahead(other, count, left, job)
  decreases (left, other.legs.size - count)

  claim orders.ms_left(left, at) is some(ms) and ms <= other.time_ms - other.ms_after(from)

  here = other.place_after(count)
  made = range_list(0, job.stops.size)
    .find_where(i => order.has(left, i) and job.plan.places[job.stops[i]] == here)
  if made is some(stop) {
    paths.is_quickest(searches[at], job.stops[stop], other, from, count)
    rest_is_no_quicker(
      job,
      start,
      searches,
      orders,
      other,
      order.without(left, stop),
      stop,
      count,
      count,
    )
    prove orders.ms_via(left, at, stop) is not none
  } else if count < other.legs.size {
    rest_is_no_quicker(job, start, searches, orders, other, left, at, from, count + 1)
  } else {
    has_no_stops(left, job.stops.size)  // An importer's release needs this step.
    if job.request.exits.find(here.name) is some(i) {
      paths.is_quickest(searches[at], job.exits[i], other, from, count)
    }
  }
}

proof fn none_is_quicker(job: Errand, start: u32, searches: [Paths], orders: Orders) {
  require are_searches_for(job, start, searches, orders)

  spec (all, count) = (order.all_of(job.stops.size), job.stops.size)
  claim every other: Route {
    if other.start == job.plan.places[start] and job.request.is_met_by(job.plan, other) {
      orders.ms_left(all, count) is some(ms) and ms <= other.time_ms
    }
  } by {
    rest_is_no_quicker(job, start, searches, orders, other, all, count, 0, 0)
  }
}

proof fn none_leads_to(stop: u32, search: Paths) {
  spec job = search.errand

  require search.is_final(stop), search.ms_to(stop) is none

  claim every other: Route {
    if other.start == search.start() and job.request.permits_route(job.plan, other) {
      other.end.name != job.plan.places[stop].name
    }
  } by {
    if other.end == job.plan.places[stop] {
      paths.is_quickest(search, stop, other, 0, other.legs.size)
    }
  }
}
