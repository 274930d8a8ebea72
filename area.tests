fn likely(x_cm: i32, y_cm: i32, weight: Weight) -> Likely {
  Likely { place: Place { name: "", floor: 0, x_cm, y_cm }, weight, extent_cm: 300 }
}

test "one spot's area is its own extent" {
  area = around([likely(-50, 70, 9)])
  expect (area.x_cm, area.y_cm, area.radius_cm) == (-50, 70, 300)
}

test "the center leans toward the likelier spot" {
  area = around([likely(0, 0, 30), likely(1200, -1600, 10)])
  expect (area.x_cm, area.y_cm, area.radius_cm) == (300, -400, 1800)
}

test "the circle covers every spot" (first: (i32, i32, Weight), rest: List<(i32, i32, Weight)>) {
  area = around(([first] + rest).map(((x, y, weight)) => likely(x, y, weight)))
  for spot in area.spots {
    (across, along) = (i128(spot.place.x_cm) - area.x_cm, i128(spot.place.y_cm) - area.y_cm)
    expect across * across + along * along <= i128(area.radius_cm) * area.radius_cm
  }
}
