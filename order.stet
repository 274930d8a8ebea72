// Chooses the order of an errand's stops. This is Held and Karp's method, which works out the least
// time that's left for each set of stops, from the times for its subsets.
import ./errand { max_stops }
import ./reach { add_ms }

// How long it takes from one point to each stop, and to finish once the stops are made. A time is
// none if there's no way.
pub data Times { to_stops: List<Size?>, to_finish: Size? }

// A set of stops, with a bit for each.
pub type Stops = u8

pub inline fn all_of(count: Size) -> Stops { Stops((1 << count) - 1) }

pub inline fn has(stops: Stops, stop: Size) -> Bool { stops & (u8(1) << stop) != 0 }

pub inline fn without(stops: Stops, stop: Size) -> Stops { stops & ~(u8(1) << stop) }

// The points are the stops, in the app's order, and then the start.
pub type Orders {
  pub readonly points: List<Times>,
  least_ms: List<[Size?; max_stops + 1]>,  // By the stops that are left, and then by point
}

pub fn Orders.new(take points: List<Times>) -> Orders {
  var orders = Orders { points, least_ms: [] }
  for left in 0..=all_of(orders.points.size - 1) {
    var row: [Size?; max_stops + 1] = [none; max_stops + 1]
    for at, times in orders.points {
      row[at] = if left == 0 { times.to_finish } else { orders.next(left, at)?.ms }
    }

    orders.least_ms.push(row)
  }

  orders
}

// The least time in which a courier at a point can make the stops that are left, and finish.
pub fn Orders.ms_left(self, left: Stops, at: Size) -> Size? { @least_ms[left][at] }

// A stop to make next, and the least time that's left by way of it.
pub data Next { stop: Size, ms: Size }

// Of equally quick stops, it's the one that the app listed earliest.
pub fn Orders.next(self, left: Stops, at: Size) -> Next? {
  var best: Next? = none
  for stop, to_stop in @points[at].to_stops {
    if not has(left, stop) { continue }
    first_ms = to_stop else continue
    rest_ms = @ms_left(without(left, stop), stop) else continue
    ms = add_ms(first_ms, rest_ms)
    if best is some(other) and other.ms <= ms { continue }
    best = Next { stop, ms }
  }

  best
}
