// The stops are along a corridor, which starts at 0 and is left at `exit`.
fn corridor(stops: [Int], exit: Int) -> List<Times> {
  (stops + [0]).map(from => Times {
    to_stops: stops.map(to => Size.of((to - from).abs())),
    to_finish: Size((exit - from).abs()),
  })
}

fn chosen(points: [Times]) -> (List<Size>, Size?) {
  (orders, count) = (Orders.new(points), Size(points.size - 1))
  var stops = List<Size>(), left = all_of(count)
  while orders.next(left, stops.last() else count) is some(next) {
    stops.push(next.stop)
    left = without(left, next.stop)
  }

  (stops, orders.ms_left(all_of(count), count))
}

test "the nearest stop needn't be first" {
  expect chosen(corridor([1, -2], 9)) == ([1, 0], 13)
  expect chosen(corridor([], 9)) == ([], 9)
  expect chosen(corridor([8, 7, 6, 5, 4, 3, 2, 1], 9)) == ([7, 6, 5, 4, 3, 2, 1, 0], 9)
}

test "of equally quick orders, the one that was listed earliest wins" {
  expect chosen(corridor([3, -1], 0)) == ([0, 1], 8)
  expect chosen(corridor([-1, 3], 0)) == ([0, 1], 8)
  expect chosen(corridor([2, 1, 3], 0)) == ([0, 2, 1], 6)
}

test "a stop with no way back is last, and two of them leave no order" {
  var points = corridor([1, 2], 2)
  points[0].to_stops[1] = none
  expect chosen(points) == ([1, 0], 4)
  points[1].to_stops[0] = none
  expect chosen(points) == ([], none)
}
