// What it means for a route's lengths and times to be right. The numbers are the requirements', and
// aren't shared with the code.
part of route

spec fn squared_cm(from: Point, to: Point) -> Int {
  (across, along) = (Int(from.x_cm) - to.x_cm, Int(from.y_cm) - to.y_cm)
  across * across + along * along
}

// `length_cm` claims that it's the exact length, rounded up.
pub spec fn cm_between(from: Place, to: Place) -> Int { length_cm(Point.of(from), Point.of(to)) }

// A link's time, without any wait.
pub spec fn ms_between(from: Place, to: Place, way: Way) -> Int {
  8 * cm_between(from, to) + match way {
    :walk => 0
    :stairs => 15_000
    :escalator => 10_000
    :elevator => 5000
  }
}

// The wait before a link, given the way of the one before it.
pub spec fn wait_between(before: Way, way: Way) -> Int {
  if way is :elevator and before is not :elevator { 40_000 } else { 0 }
}

spec fn cm_along(places: [Place]) -> Int {
  last = places.size - 1
  if last < 1 {
    0
  } else {
    cm_along(places[..last]) + cm_between(places[last - 1], places[last])
  }
}

// The time for one run of links, with its wait.
pub spec fn ms_along(places: [Place], way: Way) -> Int {
  claim 0 <= cm_along(places) <= result

  last = places.size - 1
  if last < 1 { return wait_between(:walk, way) }
  ms_along(places[..last], way) + ms_between(places[last - 1], places[last], way)
}

internal spec fn Leg.is_measured(self) -> Bool {
  @places.size > 0 and @length_cm == cm_along(@places) and @time_ms == ms_along(@places, @way)
}

// Where the courier is after this many legs.
internal spec fn Route.place_after(self, count: Int) -> Place {
  leg = @legs.get(count - 1) else return @start
  leg.places.last() else @start
}

internal spec fn Route.ms_after(self, count: Int) -> Int {
  if 0 <= count <= @legs.size { @legs[..count].sum(leg => leg.time_ms) } else { 0 }
}

// The legs lead in turn from the start to the end, each stop is made between two of them, and every
// length and time is right.
internal spec fn Route.adds_up(self) -> Bool {
  (every i, leg in @legs {
    leg.places.size >= 2 and leg.is_measured() and leg.places[0] == @place_after(i)
  })
    and @end == @place_after(@legs.size)
    and @time_ms == @ms_after(@legs.size)
    and every stop in @stops {
      any count in 0..=@legs.size {
        stop.place == @place_after(count) and stop.time_ms == @ms_after(count)
      }
    }
}

// These are for links as `Route.follow` takes them.
pub spec fn end_of(start: Place, links: [(Way, Place)]) -> Place {
  if links.size == 0 { start } else { links[links.size - 1].1 }
}

pub spec fn last_way(links: [(Way, Place)]) -> Way {
  if links.size == 0 { :walk } else { links[links.size - 1].0 }
}

pub spec fn ms_of(start: Place, links: [(Way, Place)]) -> Int {
  (way, place) = links.last() else return 0
  before = links[..links.size - 1]
  ms_of(start, before)
    + wait_between(last_way(before), way)
    + ms_between(end_of(start, before), place, way)
}

internal spec fn Leg.is_made_of(self, start: Place, links: [(Way, Place)]) -> Bool {
  every i in 1..@places.size {
    any k, link in links {
      link == (@way, @places[i]) and @places[i - 1] == end_of(start, links[..k])
    }
  }
}
