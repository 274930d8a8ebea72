// The mall's places, and the ways to get from one to another.
import ./survey { Link, Place, Way }

// The fastest that a courier moves, which is a run.
const top_speed_cm_per_second = 300

// A change of floor takes at least as long as running this much further.
const climb_cm = 1000

// A link, as seen from one of its ends.
pub data Exit { to: u32, way: Way, least_ms: Size }

// `exits` has a list for each place.
pub type Plan {
  pub readonly places: List<Place>,
  pub readonly exits: List<List<Exit>>,
  extents_cm: List<u32>,
  pub readonly links: ProofOnly<List<Link>>,
}
  tested claim are_listed(@exits, @places, @links)

// Whether one of the links goes from one place to the other, by this way.
pub spec fn is_listed(links: [Link], from: Place, to: Place, way: Way) -> Bool {
  any link in links {
    link.way == way
      and ((link.from == from.name and link.to == to.name)
        or (link.from == to.name and link.to == from.name and way is not :escalator))
  }
}

// Each exit comes from a link, and those that change floors are the ones that aren't walks.
spec fn are_listed(exits: [List<Exit>], places: [Place], links: [Link]) -> Bool {
  exits.size == places.size and every from in 0..exits.size {
    every exit in exits[from] {
      exit.to < places.size
        and is_listed(links, places[from], places[exit.to], exit.way)
        and (exit.way is :walk) == (places[from].floor == places[exit.to].floor)
    }
  }
}

pub type BadPlan =
  | repeated_name(Text)
  | unknown_spot(Text)
  | walk_between_floors(Link)
  | ride_on_one_floor(Link)

BadPlan is Shown {
  fn text(self) -> Text {
    match self {
      :repeated_name(name) => "two spots are named {name}"
      :unknown_spot(name) => "a link names {name}, which isn't a spot"
      :walk_between_floors(link) => "the walk from {link.from} to {link.to} changes floors"
      :ride_on_one_floor(link) => "{link.way} from {link.from} to {link.to}: both are on one floor"
    }
  }
}

pub fn Plan.new(take places: List<Place>, links: [Link]) -> Plan fails BadPlan {
  tested claim if succeeds { result.places == old places and result.links == links }

  // So a link's names mean one spot each.
  tested claim if succeeds {
    every j in 0..result.places.size {
      every i in 0..j { result.places[i].name != result.places[j].name }
    }
  }

  var numbers = Map<Text, Size>()
  for number, place in places {
    if numbers.has(place.name) { fail :repeated_name(place.name) }
    numbers[place.name] = number
  }

  var exits = List.filled(places.size, List<Exit>())
  var extents_cm = List.filled(places.size, u32(0))
  for link in links {
    from = numbers.get(link.from) else fail :unknown_spot(link.from)
    to = numbers.get(link.to) else fail :unknown_spot(link.to)

    // Either of these means that a floor or a way was mistyped, and would misplace couriers.
    is_level = places[from].floor == places[to].floor
    if link.way is :walk and not is_level { fail :walk_between_floors(link) }
    if link.way is not :walk and is_level { fail :ride_on_one_floor(link) }

    length_cm = distance_cm(places[from], places[to].x_cm, places[to].y_cm)
    least_ms = (length_cm + if is_level { 0 } else { climb_cm }) * 1000 / top_speed_cm_per_second
    exits[from].push(Exit { to: u32(to), way: link.way, least_ms })
    if link.way is not :escalator {
      exits[to].push(Exit { to: u32(from), way: link.way, least_ms })
    }

    if is_level {
      for end in [from, to] {
        extents_cm[end] = max(extents_cm[end], u32(length_cm.ceil_div(2)))
      }
    }
  }

  Plan { places, exits, extents_cm, links: proof_only(links) }
}

// How far a courier can walk from a place before another one is nearer.
pub fn Plan.extent_cm(self, place: Size) -> Size { @extents_cm[place] }

// No route between two places is quicker than this, and no exit changes it by more than the exit
// takes. Each centimeter takes at least 3 ms, and the octagon is inside the circle of that speed.
pub inline fn Plan.least_ms_between(self, from: Size, to: Size) -> Int {
  (a, b) = (@places[from], @places[to])
  (across, along) = ((Int(a.x_cm) - b.x_cm).abs(), (Int(a.y_cm) - b.y_cm).abs())
  max(3 * max(across, along), 2 * (across + along))
    + if a.floor == b.floor { 0 } else { 3 * climb_cm }
}

// The distance across the floor plan from a place to a point, rounded up.
pub fn distance_cm(place: Place, x_cm: i32, y_cm: i32) -> Size {
  (across, along) = (F64(Int(place.x_cm) - x_cm), F64(Int(place.y_cm) - y_cm))
  (across * across + along * along).sqrt().ceil().to_int(0, 1 << 33) else {
    panic("two points with 32-bit coordinates are less than 2^33 apart")
  }
}
