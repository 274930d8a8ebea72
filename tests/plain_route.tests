// The package's routes are as quick as the plain version's, with the same stops and end.
import random
import ../locator { Mall }
import ./malls/food_court
import ./malls/oddities { OddErrand }

fn expect_right(odd: OddErrand) {
  directions = Mall.new(odd.spots, odd.links).route(odd.start, odd.request)
  expect are_right(directions, odd.spots, odd.links, odd.start, odd.request)
  expect Mall.new(odd.spots, odd.links).route(odd.start, odd.request) == directions
}

test "small malls that are full of ties" (seed: u32) {
  var rng = random.new(seed)
  expect_right(OddErrand.new(12, 4, edit rng))
}

test "larger ones" {
  var rng = random.new(each(0..20))
  expect_right(OddErrand.new(100, 5, edit rng))
}

test "the plain version can tell when directions are wrong" {
  (spots, links) = (food_court.spots(), food_court.links())
  mall = Mall.new(spots, links)
  request = Request { stops: ["Back", "Door"], exits: ["Hall"] }
  :found(right) = mall.route("Hall", request) else panic("there's a route")
  expect are_right(:found(right), spots, links, "Hall", request)

  var skipping = copy right
  _ = skipping.legs[1].places.remove(1)
  wrong = each(
    :no_route([]),
    Directions.found(skipping),
    mall.route("Hall", Request { ..request, stops: ["Door", "Back"] }),
    mall.route("Hall", Request { ..request, exits: ["Lift0"] }),
  )

  expect not are_right(wrong, spots, links, "Hall", request)
}
