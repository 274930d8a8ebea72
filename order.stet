// Chooses the order of an errand's stops. This is Held and Karp's method, which works out the least
// time that's left for each set of stops, from the times for its subsets.
import ./errand { max_stops }
import ./plan { add_ms }

// How long it takes from one point to each stop, and to finish once the stops are made. A time is
// none if there's no way.
pub data Times { to_stops: List<Size?>, to_finish: Size? }

// A set of stops, with a bit for each.
pub type Stops = u8

pub inline fn all_of(count: Size) -> Stops { Stops((1 << count) - 1) }

pub inline fn has(stops: Stops, stop: Size) -> Bool { stops & (u8(1) << stop) != 0 }

pub inline fn without(stops: Stops, stop: Size) -> Stops { stops & ~(u8(1) << stop) }

// The points are the stops, in the app's order, and then the start.
pub type Orders {
  pub readonly points: List<Times>,
  least_ms: List<[Size?; max_stops + 1]>,  // By the stops that are left, and then by point
}
  claim are_square(@points)
  claim every left in 0..@least_ms.size {
    every at in 0..@points.size {
      left <= u8.max_value() and @is_least(@least_ms[left][at], u8(left), at)
    }
  }

pub spec fn are_square(points: [Times]) -> Bool {
  1 <= points.size <= max_stops + 1
    and every times in points { times.to_stops.size == points.size - 1 }
}

// The least time that's left by way of a stop, if that's one of those that are left.
pub spec fn Orders.ms_via(self, left: Stops, at: Int, stop: Int) -> Int? {
  if not (0 <= stop < max_stops and has(left, stop)) { return none }
  first_ms = try (try (try @points.get(at)).to_stops.get(stop))
  rest_ms = try (try @least_ms.get(without(left, stop)))[stop]
  first_ms + rest_ms
}

spec fn Orders.is_least(self, least: Size?, left: Stops, at: Int) -> Bool {
  if left == 0 { return least == @points.get(at)?.to_finish }
  (every stop in 0..max_stops {
    if @ms_via(left, at, stop) is some(ms) { least is some(best) and best <= ms }
  }) and (least is none or any stop in 0..max_stops { @ms_via(left, at, stop) == least })
}

pub spec fn Orders.is_complete(self) -> Bool { @least_ms.size == all_of(@points.size - 1) + 1 }

pub fn Orders.new(take points: List<Times>) -> Orders {
  proved require are_square(points)
  claim result.points == old points and result.is_complete()

  var orders = Orders { points, least_ms: [] }
  for number in 0..Int(all_of(orders.points.size - 1)) + 1 {
    invariant orders.points == old points and orders.least_ms.size == number

    left = Stops(number)
    var row: [Size?; max_stops + 1] = [none; max_stops + 1]
    for at, times in orders.points {
      invariant every done in 0..at { orders.is_least(row[done], left, done) }

      row[at] = if left == 0 { times.to_finish } else { orders.next(left, at)?.ms }
    }

    orders.least_ms.push(row)
  }

  orders
}

// The least time in which a courier at a point can make the stops that are left, and finish.
pub fn Orders.ms_left(self, left: Stops, at: Size) -> Size? { @least_ms[left][at] }

// A stop to make next, and the least time that's left by way of it.
pub data Next { stop: Size, ms: Size }

// Of equally quick stops, it's the one that the app listed earliest.
pub fn Orders.next(self, left: Stops, at: Size) -> Next? {
  proved require left <= @least_ms.size and at < @points.size
  claim if result is some(next) { @ms_via(left, at, next.stop) == next.ms }
  claim every stop in 0..max_stops {
    if @ms_via(left, at, stop) is some(ms) {
      result is some(next) and (next.ms, next.stop) <= (ms, stop)
    }
  }

  var best: Next? = none
  for stop, to_stop in @points[at].to_stops {
    invariant if best is some(next) { next.stop < stop and @ms_via(left, at, next.stop) == next.ms }
    invariant every done in 0..stop {
      if @ms_via(left, at, done) is some(ms) {
        best is some(next) and (next.ms, next.stop) <= (ms, done)
      }
    }

    if not has(left, stop) { continue }
    first_ms = to_stop else continue
    rest_ms = @ms_left(without(left, stop), stop) else continue
    ms = add_ms(first_ms, rest_ms)
    if best is some(other) and other.ms <= ms { continue }
    best = Next { stop, ms }
  }

  best
}
