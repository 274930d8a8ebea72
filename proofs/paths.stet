// The proof that a search's paths are allowed, and that no route to a goal is quicker.
part of paths

spec fn may_take(job: Errand, from: Int, to: Int, way: Way) -> Bool {
  places = job.plan.places
  0 <= from < places.size
    and 0 <= to < places.size
    and job.request.permits(job.plan, places[from], places[to], way)
}

// When a courier gets to a spot, by one more link.
spec fn Arrival.ms_on_to(self, to: Int, way: Way, places: [Place]) -> Int {
  here = places.get(@spot) else return 0
  there = places.get(to) else return 0
  @ms + route.wait_between(@way, way) + route.ms_between(here, there, way)
}

// Each arrival but the first goes on from an earlier one, by a link that's allowed.
spec fn are_paths(arrivals: [Arrival], job: Errand) -> Bool {
  arrivals.size > 0
    and arrivals[0].ms == 0
    and arrivals[0].way is :walk
    and (every each in arrivals { each.spot < job.plan.places.size })
    and every i in 1..arrivals.size {
      each = arrivals[i]
      each.before < i
        and may_take(job, arrivals[each.before].spot, each.spot, each.way)
        and each.ms == arrivals[each.before].ms_on_to(each.spot, each.way, job.plan.places)
    }
}

spec fn is_index_of(quickest: [[u32?; 2]], arrivals: [Arrival]) -> Bool {
  every spot in 0..quickest.size {
    every kind in 0..2 {
      if quickest[spot][kind] is some(number) {
        number < arrivals.size
          and arrivals[number].spot == spot
          and kind_of(arrivals[number].way) == kind
      }
    }
  }
}

spec fn Paths.is_there_by(self, spot: Int, kind: Int, ms: Int) -> Bool {
  0 <= spot < @quickest.size
    and 0 <= kind < 2
    and @quickest[spot][kind] is some(number)
    and @arrivals[number].ms <= ms
}

spec fn Paths.is_at_by(self, spot: Int, ms: Int) -> Bool {
  @is_there_by(spot, 0, ms) or @is_there_by(spot, 1, ms)
}

spec fn Paths.improves_on(self, before: Paths) -> Bool {
  identical(@errand, before.errand)
    and before.arrivals.is_prefix_of(@arrivals)
    and every spot in 0..before.quickest.size {
      every kind in 0..2 {
        if before.quickest[spot][kind] is some(number) {
          @is_there_by(spot, kind, before.arrivals[number].ms)
        }
      }
    }
}

// Taking this link from the arrival would gain nothing.
spec fn Paths.has_tried(self, here: Arrival, to: Int, way: Way) -> Bool {
  not may_take(@errand, here.spot, to, way)
    or @is_there_by(to, kind_of(way), here.ms_on_to(to, way, @errand.plan.places))
}

spec fn Paths.has_left(self, here: Arrival) -> Bool {
  every to in 0..@quickest.size {
    every way: Way { @has_tried(here, to, way) }
  }
}

// Each of the quickest arrivals has had its links tried, or is waiting to.
spec fn Paths.is_covered_by(self, queue: [Pending]) -> Bool {
  (every each in queue {
    each.number < @arrivals.size and each.ms == @arrivals[each.number].ms
  })
    and every spot in 0..@quickest.size {
      every kind in 0..2 {
        if @quickest[spot][kind] is some(number) {
          queue.has(Pending { ms: @arrivals[number].ms, number }) or @has_left(@arrivals[number])
        }
      }
    }
}

spec fn Paths.is_ahead_of(self, queue: [Pending], goal: Int) -> Bool {
  every each in queue { @is_at_by(goal, each.ms) }
}

// Searching on would find no quicker path to the goal.
pub spec fn Paths.is_final(self, goal: Int) -> Bool {
  0 <= goal < @quickest.size and every spot in 0..@quickest.size {
    every kind in 0..2 {
      if @quickest[spot][kind] is some(number) {
        @is_at_by(goal, @arrivals[number].ms) or @has_left(@arrivals[number])
      }
    }
  }
}

spec fn Paths.links_of(self, number: Int) -> [(Way, Place)] {
  decreases max(number, 0)

  if not (0 < number < @arrivals.size) { return [] }
  last = @arrivals[number]
  @links_of(last.before) + [(last.way, @errand.plan.places[last.spot])]
}

pub spec fn are_permitted(start: Place, links: [(Way, Place)], job: Errand) -> Bool {
  every k, link in links {
    job.request.permits(job.plan, route.end_of(start, links[..k]), link.1, link.0)
  }
}

proof fn links_add_up(search: Paths, number: Int) {
  require 0 <= number < search.arrivals.size
  decreases number

  spec (links, last) = (search.links_of(number), search.arrivals[number])
  claim route.end_of(search.start(), links) == search.errand.plan.places[last.spot]
  claim route.last_way(links) == last.way and route.ms_of(search.start(), links) == last.ms
  claim are_permitted(search.start(), links, search.errand)

  if number > 0 { links_add_up(search, last.before) }
}

// By this time, the search is at the goal, or else at the place.
spec fn Paths.keeps_up(self, goal: Int, place: Place, ms: Int) -> Bool {
  @is_at_by(goal, ms)
    or every spot, each in @errand.plan.places { each != place or @is_at_by(spot, ms) }
}

// The courier got to `from` by the way `before`, and left it at that time.
proof fn keeps_up_with_link(
  search: Paths,
  goal: Int,
  from: Place,
  to: Place,
  before: Way,
  way: Way,
  left: Int,
) {
  spec job = search.errand

  require search.is_final(goal), job.request.permits(job.plan, from, to, way)
  require search.is_at_by(goal, left) or every spot, each in job.plan.places {
    each != from
      or search.is_there_by(spot, 1, left)
      or (before is not :elevator and search.is_there_by(spot, 0, left))
  }

  spec ms = left + route.wait_between(before, way) + route.ms_between(from, to, way)
  claim search.is_at_by(goal, ms) or every spot, each in job.plan.places {
    each != to or search.is_there_by(spot, kind_of(way), ms)
  }

  if job.plan.places.find(from) is some(spot) and not search.is_at_by(goal, left) {
    kind = if search.is_there_by(spot, 1, left) { 1 } else { 0 }
    if search.quickest[spot][kind] is some(number) {
      here = search.arrivals[number]
      prove here.spot == spot and search.has_left(here)
      prove every next, each in job.plan.places {
        if each == to { search.is_there_by(next, kind_of(way), ms) }
      } by {
        prove may_take(job, spot, next, way) and search.has_tried(here, next, way)
      }
    }
  }
}

proof fn keeps_up_with_run(search: Paths, goal: Int, places: [Place], way: Way, began: Int) {
  spec job = search.errand

  require search.is_final(goal), places.size >= 2, search.keeps_up(goal, places[0], began)
  require every i in 1..places.size { job.request.permits(job.plan, places[i - 1], places[i], way) }
  decreases places.size

  spec (last, ms) = (places.size - 1, began + route.ms_along(places, way))
  claim search.is_at_by(goal, ms) or every spot, each in job.plan.places {
    each != places[last] or search.is_there_by(spot, kind_of(way), ms)
  }

  if last > 1 { keeps_up_with_run(search, goal, places[..last], way, began) }

  // Without these steps, an importer's release doesn't find the proof.
  (from, to) = (places[last - 1], places[last])
  left = if last > 1 { began + route.ms_along(places[..last], way) } else { began }
  before = if last > 1 { way } else { Way.walk }

  // The run's time is that of its earlier links, and then its last.
  prove ms == left + route.wait_between(before, way) + route.ms_between(from, to, way)
  keeps_up_with_link(search, goal, from, to, before, way, left)
}

proof fn keeps_up_with_route(search: Paths, goal: Int, other: Route, from: Int, to: Int) {
  require search.is_final(goal), 0 <= from <= to <= other.legs.size
  require other.adds_up(), search.errand.request.permits_all(search.errand.plan, other.legs)
  require other.place_after(from) == search.start()
  decreases to
  claim search.keeps_up(goal, other.place_after(to), other.ms_after(to) - other.ms_after(from))

  if from < to {
    keeps_up_with_route(search, goal, other, from, to - 1)
    leg = other.legs[to - 1]
    keeps_up_with_run(
      search,
      goal,
      leg.places,
      leg.way,
      other.ms_after(to - 1) - other.ms_after(from),
    )
  }
}

// No part of any route gets from the search's start to a goal sooner than the search does.
pub proof fn is_quickest(search: Paths, goal: u32, other: Route, from: Int, to: Int) {
  spec job = search.errand

  require search.is_final(goal), 0 <= from <= to <= other.legs.size
  require other.adds_up(), job.request.permits_all(job.plan, other.legs)
  require other.place_after(from) == search.start(), other.place_after(to) == job.plan.places[goal]

  claim search.ms_to(goal) is some(ms) and ms <= other.ms_after(to) - other.ms_after(from)

  keeps_up_with_route(search, goal, other, from, to)
}
