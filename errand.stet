// What the app asks of a route, and the same in the plan's numbers once it has been checked.
import ./plan { Plan }
import ./reach { Hop }
import ./survey { Link, Way }

pub const max_stops = 8

// The route visits the `stops` in whichever order is quickest, and then ends at any one of the
// `exits`, if there are some. It takes none of the ways in `avoid`, and no link that's `closed`.
pub data Request {
  stops: List<Text> = [],
  exits: List<Text> = [],
  avoid: List<Way> = [],
  closed: List<Link> = [],
}

pub type BadRequest = unknown_spot(Text) | unlisted_link(Link) | avoids_walks | too_many_stops(Int)

BadRequest is Shown {
  fn text(self) -> Text {
    match self {
      :unknown_spot(name) => "the request names {name}, which isn't a spot"
      :unlisted_link(link) =>
        "can't close the {link.way} from {link.from} to {link.to}: none is listed"
      :avoids_walks => "a route can't avoid walks"
      :too_many_stops(count) =>
        "the request has {count} different stops, and the most is {max_stops}"
    }
  }
}

// The stops differ from each other. They and the exits are in the app's order.
pub type Errand {
  pub readonly plan: read Plan,
  pub readonly stops: List<u32>,
  pub readonly exits: List<u32>,
  avoided: [Bool; 4],
  closed: Set<Hop>,
}

pub fn Errand.new(layout: read Plan, request: Request) -> Errand fails BadRequest {
  stops = Set.of(request.stops).keys().map(name => find_spot(layout, name))
  if stops.size > max_stops { fail :too_many_stops(stops.size) }
  exits = request.exits.map(name => find_spot(layout, name))

  if request.avoid.has(:walk) { fail :avoids_walks }
  var avoided = [false; 4]
  for way in request.avoid { avoided[Int(way)] = true }

  Errand { plan: layout, stops, exits, avoided, closed: closed_hops(layout, request.closed) }
}

pub fn find_spot(layout: Plan, name: Str) -> u32 fails BadRequest {
  layout.find(name) else fail :unknown_spot(name)
}

// Each direction that these links close.
fn closed_hops(layout: Plan, links: [Link]) -> Set<Hop> fails BadRequest {
  var hops = Set<Hop>()
  for link in links {
    (from, to, way) = (find_spot(layout, link.from), find_spot(layout, link.to), link.way)
    if not layout.exits_from(from).any(exit => exit.to == to and exit.way == way) {
      fail :unlisted_link(link)
    }

    hops.add(Hop { from, to, way })
    if way is not :escalator { hops.add(Hop { from: to, to: from, way }) }
  }

  hops
}

// Whether the courier may take one of the plan's links.
pub inline fn Errand.allows(self, hop: Hop) -> Bool {
  not @avoided[Int(hop.way)] and not @closed.has(hop)
}
