fn at(floor: Int, x_cm: i32) -> Place { Place { name: "{floor}/{x_cm}", floor, x_cm, y_cm: 0 } }

fn diagonal_cm(x_cm: i32, y_cm: i32) -> Size {
  length_cm(Point { floor: 0, x_cm: 0, y_cm: 0 }, Point { floor: 7, x_cm, y_cm })
}

// Floats make the last two a centimeter too short, and a centimeter too long.
test diagonal_cm {
  0, 0                       => 0
  -300, 400                  => 500
  1000, -500                 => 1119
  100_000_000, 1             => 100_000_001
  279_916_816, 2_006_536_770 => 2_025_967_234
}

test "a length is the least whole number of centimeters that spans the link" (a: Point, b: Point) {
  (across, along) = (i128(a.x_cm) - b.x_cm, i128(a.y_cm) - b.y_cm)
  (cm, squared) = (i128(length_cm(a, b)), across * across + along * along)
  expect squared <= cm * cm and (cm == 0 or (cm - 1) * (cm - 1) < squared)
}

fn two_links_ms(way: Way) -> Int {
  var route = staying_at(at(0, 0))
  route.follow([(way, at(1, 100)), (way, at(2, 300))])
  route.time_ms
}

test two_links_ms {
  :walk      => 2400
  :stairs    => 32_400
  :escalator => 22_400
  :elevator  => 52_400
}

test "a leg ends where the way changes, and at a stop" {
  var route = staying_at(at(0, 0))
  route.follow([(:walk, at(0, 100)), (:walk, at(0, 50)), (:elevator, at(1, 50))])
  route.make_stop()
  route.follow([])
  route.follow([(:elevator, at(2, 50))])
  expect route.legs == [
    Leg { way: :walk, places: [at(0, 0), at(0, 100), at(0, 50)], length_cm: 150, time_ms: 1200 },
    Leg { way: :elevator, places: [at(0, 50), at(1, 50)], length_cm: 0, time_ms: 45_000 },
    Leg { way: :elevator, places: [at(1, 50), at(2, 50)], length_cm: 0, time_ms: 45_000 },
  ]

  expect route.stops == [Stop { place: at(1, 50), time_ms: 46_200 }]
  expect route.start == at(0, 0) and route.end == at(2, 50) and route.time_ms == 91_200
}
