// What the app asks of a route, and the same in the plan's numbers once it has been checked.
import ./plan { Hop, Plan }
import ./route { Leg, Route }
import ./survey { Link, Place, Way }

pub const max_stops = 8

// The route visits the `stops` in whichever order is quickest, and then ends at any one of the
// `exits`, if there are some. It takes none of the ways in `avoid`, and no link that's `closed`.
pub data Request {
  stops: List<Text> = [],
  exits: List<Text> = [],
  avoid: List<Way> = [],
  closed: List<Link> = [],
}

// It only names spots, only closes listed links, doesn't avoid walks and has at most 8 stops.
internal spec fn Request.is_sound(self, layout: Plan) -> Bool {
  (every name in @stops { is_spot(layout, name) })
    and (every name in @exits { is_spot(layout, name) })
    and (every link in @closed { is_link(layout, link) })
    and not @avoid.has(:walk)
    and Set.of(@stops).size <= 8
}

pub spec fn is_spot(layout: Plan, name: Str) -> Bool {
  any place in layout.places { place.name == name }
}

spec fn is_link(layout: Plan, link: Link) -> Bool {
  any from in layout.places {
    any to in layout.places {
      from.name == link.from
        and to.name == link.to
        and survey.is_listed(layout.links, from, to, link.way)
    }
  }
}

// A listed link of this way leads from one surveyed place to the other, and isn't closed or
// avoided.
internal spec fn Request.permits(self, layout: Plan, from: Place, to: Place, way: Way) -> Bool {
  layout.places.has(from)
    and layout.places.has(to)
    and survey.is_listed(layout.links, from, to, way)
    and not survey.is_listed(@closed, from, to, way)
    and not @avoid.has(way)
}

internal spec fn Request.permits_all(self, layout: Plan, legs: [Leg]) -> Bool {
  every leg in legs {
    every i in 1..leg.places.size { @permits(layout, leg.places[i - 1], leg.places[i], leg.way) }
  }
}

// A courier can take the route, by links that are permitted, in the times that it gives.
internal spec fn Request.permits_route(self, layout: Plan, whole: Route) -> Bool {
  whole.adds_up() and layout.places.has(whole.start) and @permits_all(layout, whole.legs)
}

// The route is permitted, makes every stop, and ends at an exit if there are any.
internal spec fn Request.is_met_by(self, layout: Plan, whole: Route) -> Bool {
  @permits_route(layout, whole)
    and (every name in @stops {
      any stop in whole.stops { stop.place.name == name }
    })
    and (@exits.is_empty() or @exits.has(whole.end.name))
}

pub type BadRequest = unknown_spot(Text) | unlisted_link(Link) | avoids_walks | too_many_stops(Int)

BadRequest is Shown {
  fn text(self) -> Text {
    match self {
      :unknown_spot(name) => "the request names {name}, which isn't a spot"
      :unlisted_link(link) =>
        "can't close the {link.way} from {link.from} to {link.to}: none is listed"
      :avoids_walks => "a route can't avoid walks"
      :too_many_stops(count) =>
        "the request has {count} different stops, and the most is {max_stops}"
    }
  }
}

// The stops differ from each other. They and the exits are in the app's order.
pub type Errand {
  pub readonly plan: read Plan,
  pub readonly stops: List<u32>,
  pub readonly exits: List<u32>,
  avoided: [Bool; 4],
  closed: Set<Hop>,
  pub readonly request: ProofOnly<Request>,
}
  claim @stops.size <= max_stops
  claim every stop in @stops {
    stop < @plan.places.size and @request.stops.has(@plan.places[stop].name)
  }
  claim every name in @request.stops {
    any stop in @stops { @plan.places.get(stop)?.name == name }
  }
  claim are_named(@exits, @request.exits, @plan)
  claim every way: Way { @avoided[Int(way)] == @request.avoid.has(way) }
  claim are_hops_of(@closed, @request.closed, @plan)

spec fn are_named(spots: [u32], names: [Text], layout: Plan) -> Bool {
  spots.size == names.size and every i, spot in spots {
    spot < layout.places.size and layout.places[spot].name == names[i]
  }
}

spec fn are_hops_of(hops: Set<Hop>, links: [Link], layout: Plan) -> Bool {
  every hop: Hop {
    if hop.from < layout.places.size and hop.to < layout.places.size {
      hops.has(hop)
        == survey.is_listed(links, layout.places[hop.from], layout.places[hop.to], hop.way)
    }
  }
}

pub fn Errand.new(layout: read Plan, request: Request) -> Errand fails BadRequest {
  claim succeeds == request.is_sound(layout)
  claim if succeeds { identical(result.plan, layout) and result.request == request }

  stops = Set.of(request.stops).keys().map(name => find_spot(layout, name))
  if stops.size > max_stops { fail :too_many_stops(stops.size) }
  exits = request.exits.map(name => find_spot(layout, name))

  if request.avoid.has(:walk) { fail :avoids_walks }
  var avoided = [false; 4]
  for i, way in request.avoid {
    invariant every each: Way { avoided[Int(each)] == request.avoid[..i].has(each) }

    avoided[Int(way)] = true
  }

  closed = closed_hops(layout, request.closed)
  Errand { plan: layout, stops, exits, avoided, closed, request: proof_only(request) }
}

pub fn find_spot(layout: Plan, name: Str) -> u32 fails BadRequest {
  claim succeeds == is_spot(layout, name)
  claim if succeeds {
    result < layout.places.size and layout.places[result].name == name
  }

  claim every i, place in layout.places { place.name != name or (succeeds and result == i) }

  layout.find(name) else fail :unknown_spot(name)
}

// Each direction that these links close.
fn closed_hops(layout: Plan, links: [Link]) -> Set<Hop> fails BadRequest {
  claim succeeds == every link in links { is_link(layout, link) }
  claim if succeeds { are_hops_of(result, links, layout) }

  var hops = Set<Hop>()
  for i, link in links {
    invariant are_hops_of(hops, links[..i], layout)

    (from, to, way) = (find_spot(layout, link.from), find_spot(layout, link.to), link.way)
    if not layout.edges_from(from).any(edge => edge.to == to and edge.way == way) {
      fail :unlisted_link(link)
    }

    hops.add(Hop { from, to, way })
    if way is not :escalator { hops.add(Hop { from: to, to: from, way }) }
  }

  hops
}

// Whether the courier may take one of the plan's links.
pub inline fn Errand.allows(self, hop: Hop) -> Bool {
  claim if hop.is_listed(@plan) {
    result == @request.permits(@plan, @plan.places[hop.from], @plan.places[hop.to], hop.way)
  }

  not @avoided[Int(hop.way)] and not @closed.has(hop)
}
