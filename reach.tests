import ./survey { Link, Place }

// Spots a to d are 2 s apart. An escalator goes up from d to e, and stairs join e to f.
fn corridor() -> Plan {
  Plan.new(
    [
      Place { name: "a", floor: 0, x_cm: 0, y_cm: 0 },
      Place { name: "b", floor: 0, x_cm: 600, y_cm: 0 },
      Place { name: "c", floor: 0, x_cm: 1200, y_cm: 0 },
      Place { name: "d", floor: 0, x_cm: 1800, y_cm: 0 },
      Place { name: "e", floor: 1, x_cm: 1800, y_cm: 0 },
      Place { name: "f", floor: 2, x_cm: 1800, y_cm: 0 },
      Place { name: "behind a wall", floor: 0, x_cm: 0, y_cm: 10 },
    ],
    [
      Link { from: "a", to: "b" },
      Link { from: "b", to: "c" },
      Link { from: "c", to: "d" },
      Link { from: "d", to: "e", way: :escalator },
      Link { from: "f", to: "e", way: :stairs },
    ],
  )
}

fn at(second: Int) -> Moment { Moment.from_seconds(second) }

// The courier got to the start at second 0, and was last seen there at `then`.
fn reached_from(start: Size, then: Int, now: Int) -> List<Size> {
  starts = [Candidate { spot: start, cost: 0, since: at(0) }]
  spread(corridor(), starts, at(then), at(now)).map(each => each.spot)
}

test reached_from {
  0, 0, 0       => [0]
  0, 0, 1       => [0]
  0, 0, 4       => [0, 1, 2]
  0, 1, 2       => [0, 1]  // The link takes longer than the gap between scans.
  0, 600, 601   => [0, 1]  // Waiting doesn't buy a jump.
  0, 0, 9       => [0, 1, 2, 3]
  0, 0, 10      => [0, 1, 2, 3, 4]
  0, 0, 1 << 39 => [0, 1, 2, 3, 4, 5]
  5, 0, 600     => [5, 4]  // The escalator only goes up.
}

test "a route lists its changes of floor, in the direction that they were made" {
  reached = spread(corridor(), [Candidate { spot: 0, cost: 0, since: at(0) }], at(0), at(60))
  expect reached[3].hops.is_empty()
  expect reached[5].hops
    == [Hop { from: 3, to: 4, way: :escalator }, Hop { from: 4, to: 5, way: :stairs }]
}

test "each spot takes its cheapest start" {
  starts = [
    Candidate { spot: 0, cost: 0, since: at(0) },
    Candidate { spot: 1, cost: 90, since: at(0) },
    Candidate { spot: 3, cost: 5, since: at(0) },
  ]

  reached = spread(corridor(), starts, at(0), at(2))
  expect reached.map(each => (each.spot, each.cost)) == [(0, 0), (3, 5), (1, 24), (2, 29)]
}
