// A courier's route, and how long its parts take. These are times for someone who's carrying an
// order, and have nothing to do with the top speed that a track allows.
part terms/route_times

import ./plan { Point, add_ms }
import ./survey { Place, Way }

const ms_per_cm = 8
const elevator_wait_ms = 40_000

// `fix_time` is the time of the fix that it starts from, if it's a track's.
pub data Route {
  start: Place,
  end: Place,
  time_ms: Int,
  stops: List<Stop>,
  legs: List<Leg>,
  fix_time: Moment? = none,
}

// The time is from the route's start.
pub data Stop { place: Place, time_ms: Int }

// A longest run of links of one way, with no stop inside it. Its places include both ends, and its
// time includes any wait.
pub data Leg { way: Way, places: List<Place>, length_cm: Size, time_ms: Size }

pub fn staying_at(place: Place) -> Route {
  claim result.adds_up()

  Route { start: place, end: place, time_ms: 0, stops: [], legs: [] }
}

// Goes on from the route's end by some links, each of which is a way and the place that it leads
// to. They begin a new leg, as after a stop.
internal fn Route.follow(edit self, links: [(Way, Place)]) {
  proved require @adds_up()
  claim @adds_up() and @start == old @start and @stops == old @stops
  claim @end == end_of(old @end, links) and @time_ms == old @time_ms + ms_of(old @end, links)
  claim every leg in @legs { (old @legs).has(leg) or leg.is_made_of(old @end, links) }

  var done: Size = 0
  while done < links.size {
    invariant @time_ms == old @time_ms + ms_of(old @end, links[..done])
    invariant done == 0 or done == links.size or links[done].0 != links[done - 1].0

    spec (start, first) = (old @end, done)
    way = links[done].0
    var leg = Leg { way, places: [@end], length_cm: 0, time_ms: wait_ms(way) }
    while done < links.size and links[done].0 == way {
      invariant first <= done <= links.size and leg.places.size == done - first + 1
      invariant leg.way == way and leg.is_measured() and leg.is_made_of(start, links)
      invariant leg.places[0] == @end and leg.places[done - first] == end_of(start, links[..done])
      invariant done == first
        or (links[done - 1].0 == way
          and ms_of(start, links[..done]) == ms_of(start, links[..first]) + leg.time_ms)

      leg.extend_to(links[done].1)
      done += 1
    }

    @add(leg)
  }
}

fn Route.add(edit self, take leg: Leg) {
  proved require @adds_up() and leg.is_measured() and leg.places.size >= 2 and leg.places[0] == @end
  claim @adds_up() and @start == old @start and @stops == old @stops
  claim @legs == old @legs + [old leg] and @time_ms == old @time_ms + (old leg).time_ms
  claim @end == (old leg).places[(old leg).places.size - 1]

  @end = leg.places[leg.places.size - 1]
  @time_ms = add_ms(@time_ms, leg.time_ms)
  @legs.push(leg)
}

internal fn Route.make_stop(edit self) {
  proved require @adds_up()
  claim @adds_up()
  claim self == Route { ..old self, stops: @stops }
  claim @stops == old @stops + [Stop { place: @end, time_ms: @time_ms }]

  @stops.push(Stop { place: @end, time_ms: @time_ms })
}

fn Leg.extend_to(edit self, place: Place) {
  proved require @is_measured()
  claim @is_measured() and @way == old @way and @places == old @places + [place]
  claim @time_ms == old @time_ms + ms_between(@places[@places.size - 2], place, @way)

  cm = length_cm(Point.of(@places[@places.size - 1]), Point.of(place))
  @time_ms = add_ms(@time_ms, link_ms(cm, @way))
  @length_cm += cm
  @places.push(place)
}

// How long a courier waits before a run of links.
pub inline fn wait_ms(way: Way) -> Size {
  if way is :elevator { elevator_wait_ms } else { 0 }
}

// How long a link takes, without any wait.
pub inline fn link_ms(cm: Size, way: Way) -> Size { cm * ms_per_cm + extra_ms(way) }

table extra_ms(way: Way) -> Size {
  :walk      => 0
  :stairs    => 15_000
  :escalator => 10_000
  :elevator  => 5000
}

// The straight line across the plan, rounded up. `distance_cm` uses floats, and can be 1 cm off on
// a long link, so this corrects it.
pub fn length_cm(from: Point, to: Point) -> Size {
  claim never panics
  claim terminates
  claim result <= 7_000_000_000
  claim squared_cm(from, to) <= result * result
  claim result == 0 or (result - 1) * (result - 1) < squared_cm(from, to)

  (across, along) = (i128(from.x_cm) - to.x_cm, i128(from.y_cm) - to.y_cm)
  squared = across * across + along * along
  var cm = from.distance_cm(to.x_cm, to.y_cm)
  while i128(cm) * cm < squared {
    decreases 7_000_000_000 - cm

    cm += 1
  }

  while cm > 0 and i128(cm - 1) * (cm - 1) >= squared { cm -= 1 }

  cm
}
