// The proof that a pickup's rides are those of a route, and lead from one floor to the other.
part of locator

// A request whose only exit is the counter is met by just the routes that end there.
proof fn is_way_to(given: Directions, start: Place, counter: Str, request: Request, layout: Plan) {
  require request.exits.size == 1, request.exits[0] == counter
  require request.stops.is_empty(), request.avoid.is_empty(), request.closed.is_empty()
  require directions.are_quickest(given, start, request, layout)
  require if given is :found(whole) { whole.start == start and request.is_met_by(layout, whole) }

  claim every end in layout.places {
    if end.name == counter {
      match given {
        :found(whole) => is_quickest_route(whole, start, end, layout)
        else => not are_joined(start, end, layout)
      }
    }
  }

  prove every other: Route {
    request.permits_route(layout, other) == Request {}.permits_route(layout, other)
  }

  prove if given is :found(whole) { layout.places.has(whole.end) }
}

proof fn only_rides_change_floors(from: Place, to: Place, way: Way, layout: Plan) {
  require Request {}.permits(layout, from, to, way)
  claim (way is :walk) == (from.floor == to.floor)
}
