// When a pickup has to be taken, and which rides it may name.
part of locator

// The pickup is at a spot. If there's been a fix, it's no earlier, and it's on that fix's floor or
// a route leads there from that fix's nearest spot.
spec fn Track.must_take(self, counter: Str, time: Moment) -> Bool {
  any place in @mall.plan.places {
    place.name == counter and match @last {
      some(last) => last.time <= time
        and (last.floor == place.floor
          or are_joined(@mall.plan.places[last.candidates[0].spot], place, @mall.plan))
      none => true
    }
  }
}

// The route leads from one place to the other, by listed links, in the time that it gives.
spec fn is_route(whole: Route, start: Place, end: Place, layout: Plan) -> Bool {
  whole.start == start and whole.end == end and Request {}.permits_route(layout, whole)
}

spec fn is_quickest_route(whole: Route, start: Place, end: Place, layout: Plan) -> Bool {
  is_route(whole, start, end, layout) and every other: Route {
    not is_route(other, start, end, layout) or whole.time_ms <= other.time_ms
  }
}

spec fn are_joined(start: Place, end: Place, layout: Plan) -> Bool {
  any whole: Route { is_route(whole, start, end, layout) }
}

// Each ride is a link of one route between the places, and no route is quicker.
spec fn are_on_route(rides: [Ride], start: Place, end: Place, layout: Plan) -> Bool {
  any whole: Route {
    is_quickest_route(whole, start, end, layout) and every ride in rides { ride.is_on(whole.legs) }
  }
}

spec fn Ride.is_on(self, legs: [Leg]) -> Bool {
  any leg in legs {
    leg.way == @way
      and any i in 1..leg.places.size { leg.places[i - 1] == @from and leg.places[i] == @to }
  }
}
