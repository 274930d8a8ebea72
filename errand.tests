import ./tests/malls/food_court

fn court() -> Plan { Plan.new(food_court.spots(), food_court.links()) }

test "stops and exits keep the app's order, and a repeated stop counts once" {
  layout = court()
  errand = Errand.new(layout, Request { stops: ["Tea", "Wok", "Tea"], exits: ["Back", "Door"] })
  expect errand.stops == [9, 5] and errand.exits == [2, 0]
}

test "a closed link is closed both ways, unless it's an escalator" {
  down = Link { from: "Top", to: "Hall", way: :escalator }
  layout = Plan.new(food_court.spots(), food_court.links() + [down, Link { ..down, way: :stairs }])
  closed = [down, Link { from: "Steps", to: "Back", way: :stairs }]
  errand = Errand.new(layout, Request { closed })
  expect not errand.allows(Hop { from: 4, to: 1, way: :escalator })
  expect errand.allows(Hop { from: 1, to: 4, way: :escalator })
  expect errand.allows(Hop { from: 4, to: 1, way: :stairs })
  expect not errand.allows(Hop { from: 2, to: 6, way: :stairs })
  expect not errand.allows(Hop { from: 6, to: 2, way: :stairs })
}

test "only the ways that are named are avoided" {
  (avoided, way) = (each(Way.stairs, :escalator, :elevator), each(Way.all))
  layout = court()
  errand = Errand.new(layout, Request { avoid: [avoided, avoided] })
  expect errand.allows(Hop { from: 0, to: 1, way }) == (way != avoided)
}

fn refusal(request: Request) -> Text {
  _ = Errand.new(court(), request) catch e { return "{e}" }
  "accepted"
}

test "a refusal says what's wrong" {
  expect refusal(Request { stops: ["wok"] }) == "the request names wok, which isn't a spot"
  expect refusal(Request { closed: [Link { from: "Door", to: "Roof" }] })
    == "the request names Roof, which isn't a spot"
  expect refusal(Request { closed: [Link { from: "Top", to: "Hall", way: :escalator }] })
    == "can't close the escalator from Top to Hall: none is listed"
  expect refusal(Request { avoid: [:stairs, :walk] }) == "a route can't avoid walks"
  expect refusal(Request { stops: food_court.spots().map(spot => spot.place.name) })
    == "the request has 10 different stops, and the most is 8"
}
