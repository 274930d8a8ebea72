// A courier's route, and how long its parts take. These are times for someone who's carrying an
// order, and have nothing to do with the top speed that a track allows.
import ./plan { Point }
import ./survey { Place, Way }

const ms_per_cm = 8
const elevator_wait_ms = 40_000

// `fix_time` is the time of the fix that it starts from, if it's a track's.
pub data Route {
  start: Place,
  end: Place,
  time_ms: Int,
  stops: List<Stop>,
  legs: List<Leg>,
  fix_time: Moment? = none,
}

// The time is from the route's start.
pub data Stop { place: Place, time_ms: Int }

// A longest run of links of one way, with no stop inside it. Its places include both ends, and its
// time includes any wait.
pub data Leg { way: Way, places: List<Place>, length_cm: Int, time_ms: Int }

pub fn staying_at(place: Place) -> Route {
  Route { start: place, end: place, time_ms: 0, stops: [], legs: [] }
}

// Goes on from the route's end by some links, each of which is a way and the place that it leads
// to. They begin a new leg, as after a stop.
internal fn Route.follow(edit self, links: [(Way, Place)]) {
  var next: Size = 0
  while next < links.size {
    way = links[next].0
    var leg = Leg { way, places: [@end], length_cm: 0, time_ms: wait_ms(way) }
    while next < links.size and links[next].0 == way {
      leg.extend_to(links[next].1)
      next += 1
    }

    @end = links[next - 1].1
    @time_ms += leg.time_ms
    @legs.push(leg)
  }
}

internal fn Route.make_stop(edit self) { @stops.push(Stop { place: @end, time_ms: @time_ms }) }

fn Leg.extend_to(edit self, place: Place) {
  cm = length_cm(Point.of(@places[@places.size - 1]), Point.of(place))
  @length_cm += cm
  @time_ms += link_ms(cm, @way)
  @places.push(place)
}

// How long a courier waits before a run of links.
pub inline fn wait_ms(way: Way) -> Size {
  if way is :elevator { elevator_wait_ms } else { 0 }
}

// How long a link takes, without any wait.
pub inline fn link_ms(cm: Size, way: Way) -> Size { cm * ms_per_cm + extra_ms(way) }

table extra_ms(way: Way) -> Size {
  :walk      => 0
  :stairs    => 15_000
  :escalator => 10_000
  :elevator  => 5000
}

// The straight line across the plan, rounded up. `distance_cm` uses floats, and can be 1 cm off on
// a long link, so this corrects it.
pub fn length_cm(from: Point, to: Point) -> Size {
  (across, along) = (i128(from.x_cm) - to.x_cm, i128(from.y_cm) - to.y_cm)
  squared = across * across + along * along
  var cm = from.distance_cm(to.x_cm, to.y_cm)
  while i128(cm) * cm < squared { cm += 1 }
  while cm > 0 and i128(cm - 1) * (cm - 1) >= squared { cm -= 1 }
  cm
}
