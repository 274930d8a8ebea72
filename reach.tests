import random
import ./survey { Link, Place, Spot }
import ./tests/helpers { at, readings }
import ./tests/malls/oddities { Oddity }

// Spots a to d are 2 s apart. An escalator goes up from d to e, and stairs join e to f.
fn corridor() -> Plan {
  Plan.new(
    [
      Place { name: "a", floor: 0, x_cm: 0, y_cm: 0 },
      Place { name: "b", floor: 0, x_cm: 600, y_cm: 0 },
      Place { name: "c", floor: 0, x_cm: 1200, y_cm: 0 },
      Place { name: "d", floor: 0, x_cm: 1800, y_cm: 0 },
      Place { name: "e", floor: 1, x_cm: 1800, y_cm: 0 },
      Place { name: "f", floor: 2, x_cm: 1800, y_cm: 0 },
      Place { name: "behind a wall", floor: 0, x_cm: 0, y_cm: 10 },
    ].map(place => Spot { place, readings: readings("a-50") }),
    [
      Link { from: "a", to: "b" },
      Link { from: "b", to: "c" },
      Link { from: "c", to: "d" },
      Link { from: "d", to: "e", way: :escalator },
      Link { from: "f", to: "e", way: :stairs },
    ],
  )
}

fn Search.rest(edit self) -> List<Candidate> {
  var reached = List<Candidate>()
  while @next() is some(candidate) { reached.push(candidate) }
  reached
}

fn spread(plan: Plan, starts: [Candidate], then: Moment, now: Moment) -> List<Candidate> {
  var search = Search.new(Trip { plan, starts, then, now }, none)
  search.rest()
}

// The courier got to the start at second 0, and was last seen there at `then`.
fn reached_from(start: u32, then: Int, now: Int) -> List<u32> {
  starts = [Candidate { spot: start, cost: 0, since: at(0) }]
  spread(corridor(), starts, at(then), at(now)).map(each => each.spot)
}

test reached_from {
  0, 0, 0       => [0]
  0, 0, 1       => [0]
  0, 0, 4       => [0, 1, 2]
  0, 1, 2       => [0, 1]  // The link takes longer than the gap between scans.
  0, 600, 601   => [0, 1]  // Waiting doesn't buy a jump.
  0, 0, 9       => [0, 1, 2, 3]
  0, 0, 10      => [0, 1, 2, 3, 4]
  0, 0, 1 << 39 => [0, 1, 2, 3, 4, 5]
  5, 0, 600     => [5, 4]  // The escalator only goes up.
}

test "a search lists its changes of floor, in the direction that they were made" {
  (layout, starts) = (corridor(), [Candidate { spot: 0, cost: 0, since: at(0) }])
  trip = Trip { plan: layout, starts, then: at(0), now: at(60) }
  var search = Search.new(trip, none)
  reached = search.rest()
  expect trip.hops(search.ride_log, reached[3]).is_empty()
  rides = trip.hops(search.ride_log, reached[5]).map(hop => (hop.from, hop.to, hop.way))
  expect rides == [(3, 4, :escalator), (4, 5, :stairs)]
}

test "each spot takes its cheapest start" {
  starts = [
    Candidate { spot: 0, cost: 0, since: at(0) },
    Candidate { spot: 1, cost: 90, since: at(0) },
    Candidate { spot: 3, cost: 5, since: at(0) },
  ]

  reached = spread(corridor(), starts, at(0), at(2))
  expect reached.map(each => (each.spot, each.cost)) == [(0, 0), (3, 5), (1, 24), (2, 29)]
}

fn Search.everything(edit self) -> List<(u32, Int, Moment, List<Hop>)> {
  reached = @rest().sorted_by(each => each.spot)
  reached.map(each => (each.spot, each.cost, each.since, @trip.hops(@ride_log, each)))
}

// Calls `check` with a trip through an odd mall. Its starts nearly tie, or are as far apart in cost
// as a track's can be.
fn with_odd_trip(seed: u32, max_spots: [Int], check: fn(Trip, edit random.Rng)) {
  var rng = random.new(seed)
  odd = Oddity.new(max_spots[rng.below(max_spots.size)], 0, edit rng)
  links = if rng.chance(0.5) { odd.links } else { odd.links.filter(link => link.way is :walk) }
  layout = Plan.new(odd.spots, links)
  cost_limit = [3, 241][rng.below(2)]
  starts = List.filled_by(min([3, 3, 32, 33][rng.below(4)], odd.spots.size), spot => {
    Candidate { spot: u32(spot), cost: rng.below(cost_limit), since: at(-rng.below(3)) }
  })

  now = at([0, 1, 2, 4, 9, 15, 30, 1 << 39][rng.below(8)])
  check(Trip { plan: layout, starts, then: at(0), now }, edit rng)
}

test "an aim changes no cost, time or ride, even between rides that tie" (seed: u32) {
  with_odd_trip(seed, [16, 60], (trip, edit rng) => {
    var aimless = Search.new(trip, none)
    var aimed = Search.new(trip, u32(rng.below(trip.plan.points.size)))
    expect aimed.everything() == aimless.everything()
  })
}

test "a stroll finds what a search does, unless it meets a ride or many spots" (seed: u32) {
  with_odd_trip(seed, [16, 60], (trip, edit _) => {
    var search = Search.new(trip, none)
    reached = search.rest().sorted_by(each => each.spot)
    match trip.stroll() {
      some(found) => expect found.sorted_by(each => each.spot) == reached
      none => expect reached.size > stroll_size or reached.any(each => {
        trip.plan.edges_from(each.spot).any(edge => edge.way is not :walk)
      })
    }
  })
}

// The least time from each spot to each that it leads to, through only the spots that it may pass.
// This is Floyd and Warshall's method.
fn quickest_ways(layout: Plan, may_pass: fn(Int) -> Bool) -> Map<(Int, Int), Int> {
  count = layout.points.size
  var ways = Map<(Int, Int), Int>()
  for from in 0..count {
    ways[(from, from)] = 0
    for edge in layout.edges_from(from) {
      edit least = ways.get_or_insert((from, edge.to), Int.max_value())
      least = min(least, layout.least_ms(from, edge))
    }
  }

  for via in 0..count {
    if not may_pass(via) { continue }
    for from in 0..count {
      first = ways.get((from, via)) else continue
      for to in 0..count {
        second = ways.get((via, to)) else continue
        edit least = ways.get_or_insert((from, to), Int.max_value())
        least = min(least, first + second)
      }
    }
  }

  ways
}

// The cheapest journey to a spot that's over in time, found with no search. A journey only has a
// head start until it gets to a spot that's no passage, and from there the quickest way is best.
fn Trip.best_journey(
  self,
  by_passages: Map<(Int, Int), Int>,
  ways: Map<(Int, Int), Int>,
  spot: Int,
) -> (Int, Int, Moment)? {
  var ends = List<(Int, Moment)>()
  for start in @starts {
    cost_ms = start.cost * @ms_per_cost()
    if start.spot == spot { ends.push((cost_ms, start.since)) }
    for next, is_passage in @plan.is_passage {
      if is_passage and next != spot { continue }
      first = by_passages.get((start.spot, next)) else continue
      rest = ways.get((next, spot)) else continue
      soonest = start.since + Duration.from_ms(first)
      end = if is_passage { soonest } else { max(soonest, @then) + Duration.from_ms(rest) }
      if end <= @now { ends.push((cost_ms + first + rest, end)) }
    }
  }

  (cost_ms, end) = try ends.min()
  (spot, cost_ms / @ms_per_cost(), end)
}

test "a search finds every spot that there was time to get to, by its cheapest journey" (
  seed: u32,
) {
  with_odd_trip(seed, [8, 16], (trip, edit _) => {
    by_passages = quickest_ways(trip.plan, spot => trip.plan.is_passage[spot])
    ways = quickest_ways(trip.plan, _ => true)
    expected =
      List.filled_by(trip.plan.points.size, spot => trip.best_journey(by_passages, ways, spot))
    var search = Search.new(trip, none)
    found = search.rest().map(each => (Int(each.spot), each.cost, each.since))
    expect found.sorted() == expected.filter_map(each => each)
  })
}
