fn places() -> List<Place> {
  [
    Place { name: "door", floor: 0, x_cm: 0, y_cm: 0 },
    Place { name: "hall", floor: 0, x_cm: 900, y_cm: -1200 },
    Place { name: "landing", floor: 1, x_cm: 900, y_cm: -1200 },
  ]
}

test "a walk goes both ways, at a run" {
  plan = Plan.new(places(), [Link { from: "door", to: "hall" }])
  expect plan.exits[0] == [Exit { to: 1, way: :walk, least_ms: 5000 }]
  expect plan.exits[1] == [Exit { to: 0, way: :walk, least_ms: 5000 }]
  expect plan.exits[2].is_empty() and plan.extent_cm(0) == 750
}

test "a change of floor takes time, and only an escalator is one-way" {
  way = each(Way.stairs, :escalator, :elevator)
  plan = Plan.new(places(), [Link { from: "hall", to: "landing", way }])
  expect plan.exits[1][0].least_ms == 3333
  expect plan.exits[2].is_empty() == (way is :escalator)
}

test "a mistake in the plan is refused, and named" {
  expect Plan.new(places() + places(), []) fails :repeated_name("door")
  expect Plan.new(places(), [Link { from: "roof", to: "door" }]) fails :unknown_spot("roof")
  expect Plan.new(places(), [Link { from: "door", to: "roof" }]) fails :unknown_spot("roof")
  expect Plan.new(places(), [Link { from: "hall", to: "landing" }]) fails :walk_between_floors(_)

  flat = Link { from: "door", to: "hall", way: each(Way.stairs, :escalator, :elevator) }
  expect Plan.new(places(), [flat]) fails :ride_on_one_floor(_)
}

test "the farthest corners have a distance" {
  corner = Place { name: "corner", floor: 0, x_cm: i32.min_value(), y_cm: i32.min_value() }
  expect distance_cm(corner, i32.max_value(), i32.max_value()) == 6_074_000_999
}
