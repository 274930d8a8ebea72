import ./tests/helpers { spot, unsurveyed }

fn spots() -> List<Spot> {
  unsurveyed([
    Place { name: "door", floor: 0, x_cm: 0, y_cm: 0 },
    Place { name: "hall", floor: 0, x_cm: 900, y_cm: -1200 },
    Place { name: "landing", floor: 1, x_cm: 900, y_cm: -1200 },
  ])
}

test "a walk goes both ways, at a run" {
  plan = Plan.new(spots(), [Link { from: "door", to: "hall" }])
  expect plan.edges_from(0) == [Edge { to: 1, way: :walk, short_ms: 5000 }]
  expect plan.edges_from(1) == [Edge { to: 0, way: :walk, short_ms: 5000 }]
  expect plan.edges_from(2).is_empty() and plan.extent_cm(0) == 750
}

test "a change of floor takes time, and only an escalator is one-way" {
  way = each(Way.stairs, :escalator, :elevator)
  plan = Plan.new(spots(), [Link { from: "hall", to: "landing", way }])
  expect plan.least_ms(1, plan.edges_from(1)[0]) == 3333
  expect plan.edges_from(2).is_empty() == (way is :escalator)
}

test "a mistake in the plan is refused, and named" {
  expect Plan.new(spots() + spots(), []) fails :repeated_name("door")
  expect Plan.new(spots(), [Link { from: "roof", to: "door" }]) fails :unknown_spot("roof")
  expect Plan.new(spots(), [Link { from: "door", to: "roof" }]) fails :unknown_spot("roof")
  expect Plan.new(spots(), [Link { from: "hall", to: "landing" }]) fails :walk_between_floors(_)

  flat = Link { from: "door", to: "hall", way: each(Way.stairs, :escalator, :elevator) }
  expect Plan.new(spots(), [flat]) fails :ride_on_one_floor(_)
}

test "the farthest corners have a distance" {
  corner = Point { floor: 0, x_cm: i32.min_value(), y_cm: i32.min_value() }
  expect corner.distance_cm(i32.max_value(), i32.max_value()) == 6_074_000_999
}

fn walking_ms(cm: i32) -> Size {
  plan = Plan.new([spot("a", 0, 0, ""), spot("b", 0, cm, "")], [Link { from: "a", to: "b" }])
  plan.least_ms(1, plan.edges_from(1)[0])
}

// These are around the longest time that an edge holds by itself.
test walking_ms {
  19_660        => 65_533
  19_661        => 65_536
  2_000_000_000 => 6_666_666_666
}

test "a place keeps its name, whatever that is" (name: Text) {
  listed = [spot("{name}é", -3, 7, ""), spot(name, 1, 2, "")]
  plan = Plan.new(listed, [])
  expect plan.place(0) == listed[0].place and plan.place(1) == listed[1].place
}

test "a place is found by its exact name" {
  plan = Plan.new(spots(), [])
  expect plan.find("door") == 0 and plan.find("landing") == 2
  expect plan.find(each("Door", "doo", "doorhall", "")) is none
}

test "no edge brings an aim nearer by more than the edge takes" (
  points: List<(Bool, i32, i32)>,
  shift: u8,
) {
  listed = List.filled_by(points.size, i => {
    (is_upstairs, x, y) = points[i]
    Place { name: "{i}", floor: Int(is_upstairs), x_cm: x >> (shift % 32), y_cm: y >> (shift % 32) }
  })

  links = List.filled_by(listed.size / 2, i => {
    (from, to) = (listed[i], listed[2 * i + 1])
    Link { from: from.name, to: to.name, way: if from.floor == to.floor { :walk } else { :stairs } }
  })

  plan = Plan.new(unsurveyed(listed), links)
  for aim in 0..listed.size {
    for from in 0..listed.size {
      for edge in plan.edges_from(from) {
        expect plan.least_ms_between(from, aim) - plan.least_ms_between(edge.to, aim)
          <= plan.least_ms(from, edge)
      }
    }
  }
}
