// The plain version of a route. It goes over every link until no time improves, and tries every
// order of the stops with every exit. It shares the package's public types, and none of its code or
// constants.
//
// Any quickest path will do, so it judges the package's directions in place of giving its own. It
// takes a request that isn't refused.
import ../locator { Directions, Leg, Link, Place, Request, Route, Spot, Stop, Way }

// `passes` has each direction of each link that the request allows, with its length.
type Floors { places: List<Place>, numbers: Map<Text, Int>, passes: Map<(Int, Int, Way), Int> }

data Outline { stops: List<Stop>, end: Place, time_ms: Int }

pub fn are_right(
  directions: Directions,
  spots: [Spot],
  links: [Link],
  start: Str,
  request: Request,
) -> Bool {
  floors = Floors.new(spots, links, request)
  first = floors.numbers.get(start) else return false  // No directions are right from nowhere.
  stops = Set.of(request.stops).keys().map(name => floors.numbers[name])
  times = Map.of(stops + [first], from => (from, floors.times_from(from)))

  outlines = floors.outlines(first, stops, request.exits.map(name => floors.numbers[name]), times)
  best = outlines.min_by(each => each.time_ms) else {
    unreachable = stops.filter(stop => times[first][stop] is none)
    return directions == :no_route(unreachable.map(stop => copy floors.places[stop].name))
  }

  directions is :found(route)
    and route.start == floors.places[first]
    and Outline { stops: route.stops, end: route.end, time_ms: route.time_ms } == best
    and floors.has_right_legs(route)
}

fn Floors.new(spots: [Spot], links: [Link], request: Request) -> Floors {
  places = spots.map(spot => spot.place)
  numbers = Map.of_pairs(List.filled_by(places.size, i => (copy places[i].name, i)))
  var passes = Map<(Int, Int, Way), Int>()
  for link in links {
    reverse_link = Link { from: link.to, to: link.from, way: link.way }
    is_two_way = link.way is not :escalator
    is_closed = request.closed.has(link) or (is_two_way and request.closed.has(reverse_link))
    if is_closed or request.avoid.has(link.way) { continue }

    (from, to) = (numbers[link.from], numbers[link.to])
    cm = length_cm(places[from], places[to])
    passes[(from, to, link.way)] = cm
    if is_two_way { passes[(to, from, link.way)] = cm }
  }

  Floors { places, numbers, passes }
}

fn length_cm(a: Place, b: Place) -> Int {
  (across, along) = (i128(a.x_cm) - b.x_cm, i128(a.y_cm) - b.y_cm)
  var low = 0, high = 1 << 33
  while low < high {
    middle = (low + high) / 2
    if i128(middle) * middle >= across * across + along * along {
      high = middle
    } else {
      low = middle + 1
    }
  }

  low
}

table added_ms(way: Way) -> Int {
  :walk      => 0
  :stairs    => 15_000
  :escalator => 10_000
  :elevator  => 5000
}

// The least time in which a courier can be standing at each spot.
fn Floors.times_from(self, start: Int) -> List<Int?> {
  var standing = List<Int?>.filled(@places.size, none), riding = copy standing
  standing[start] = 0
  loop {
    before = (copy standing, copy riding)
    for (from, to, way), cm in @passes {
      ms = 8 * cm + added_ms(way)
      if way is :elevator {
        lower(edit riding, from, standing[from], 40_000)
        lower(edit riding, to, riding[from], ms)
        lower(edit standing, to, riding[to], 0)
      } else {
        lower(edit standing, to, standing[from], ms)
      }
    }

    if standing == before.0 and riding == before.1 { return standing }
  }
}

fn lower(edit times: [Int?], at: Int, earlier: Int?, more: Int) {
  if earlier is some(ms) { times[at] = min(ms + more, times[at] else ms + more) }
}

// Each order of the stops that's possible, with its best exit, in the order that settles ties.
fn Floors.outlines(
  self,
  from: Int,
  stops: [Int],
  exits: [Int],
  times: Map<Int, List<Int?>>,
  so_far: Int = 0,
  made: [Stop] = [],
) -> List<Outline> {
  if stops.is_empty() {
    ends: List<Int> = if exits.is_empty() { [from] } else { copy exits }
    end = ends.min_by(each => times[from][each] else Int.max_value()) else panic("there's an end")
    ms = times[from][end] else return []
    return [Outline { stops: made, end: @places[end], time_ms: so_far + ms }]
  }

  stops.flat_map(next => {
    time_ms = so_far + (times[from][next] else return List<Outline>())
    more = made + [Stop { place: @places[next], time_ms }]

    // allow(may-not-terminate): each call has one stop fewer.
    @outlines(next, stops.filter(stop => stop != next), exits, times, time_ms, more)
  })
}

// The legs lead from the start to the end by way of each stop, and one only follows another of the
// same way after a stop.
fn Floors.has_right_legs(self, route: Route) -> Bool {
  var here = Stop { place: route.start, time_ms: 0 }, last_way: Way? = none
  var stops = route.stops[..]
  for leg in route.legs {
    while stops.first() == here { (stops, last_way) = (stops[1..], none) }
    if last_way == leg.way or leg.places.first() != here.place or not @is_right(leg) {
      return false
    }

    here = Stop { place: leg.places[leg.places.size - 1], time_ms: here.time_ms + leg.time_ms }
    last_way = leg.way
  }

  stops.all(stop => stop == here) and here == Stop { place: route.end, time_ms: route.time_ms }
}

fn Floors.is_right(self, leg: Leg) -> Bool {
  numbers = leg.places.map(place => @numbers[place.name])
  var cm = 0, ms = if leg.way is :elevator { 40_000 } else { 0 }
  for i in 1..numbers.size {
    link_cm = @passes.get((numbers[i - 1], numbers[i], leg.way)) else return false
    (cm, ms) = (cm + link_cm, ms + 8 * link_cm + added_ms(leg.way))
  }

  numbers.size >= 2
    and leg
      == Leg { way: leg.way, places: numbers.map(i => @places[i]), length_cm: cm, time_ms: ms }
}
