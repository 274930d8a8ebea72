// Routes through the food court, as an app asks for them.
import ../locator { BadRequest, Directions, Link, Mall, Request, Track, Way }
import ./helpers { scan_at }
import ./malls/food_court { at_door, at_wok }

const escalator = Link { from: "Hall", to: "Top", way: :escalator }
const with_a_cart: List<Way> = [:stairs, :escalator]

const up_the_escalator = "Door to Wok in 34000, stopping at Wok 34000"
  + "; walk Door Hall 1000 cm 8000; escalator Hall Top 1000 cm 18000; walk Top Wok 1000 cm 8000"

const down_the_stairs = "Wok to Door in 55000"
  + "; walk Wok Steps 1000 cm 8000; stairs Steps Back 0 cm 15000; walk Back Hall Door 4000 cm 32000"

const up_the_stairs = "Door to Wok in 55000, stopping at Wok 55000"
  + "; walk Door Hall Back 4000 cm 32000; stairs Back Steps 0 cm 15000; walk Steps Wok 1000 cm 8000"

fn court() -> Mall { Mall.new(food_court.spots(), food_court.links()) }

// Times are in milliseconds.
fn describe(directions: Directions) -> Text {
  :found(route) = directions else return "{directions}"
  var text = "{route.start.name} to {route.end.name} in {route.time_ms}"
  for stop in route.stops { text.add(", stopping at {stop.place.name} {stop.time_ms}") }
  for leg in route.legs {
    names = leg.places.map(place => place.name).join(" ")
    text.add("; {leg.way} {names} {leg.length_cm} cm {leg.time_ms}")
  }

  text
}

fn route(request: Request, start: Str = "Door") -> Text { describe(court().route(start, request)) }

fn outline(request: Request, start: Str = "Door") -> Text { route(request, start).cut(';').0 }

test "an escalator only goes up, so the way back is by the stairs" {
  expect route(Request { stops: ["Wok"] }) == up_the_escalator
  expect route(Request { exits: ["Door"] }, "Wok") == down_the_stairs
}

test "staying put takes no leg" {
  expect route(Request { stops: ["Door"] }) == "Door to Door in 0, stopping at Door 0"
  expect route(Request {}) == "Door to Door in 0"
}

test "a route goes around what's closed or avoided" {
  expect route(Request { stops: ["Wok"], closed: [escalator] }) == up_the_stairs

  stairs = Link { from: "Steps", to: "Back", way: :stairs }
  request = each(Request { closed: [escalator, stairs] }, Request { avoid: with_a_cart })
  expect route(Request { ..request, stops: ["Wok"] })
    == "Door to Wok in 73952, stopping at Wok 73952; walk Door Hall Lift0 1500 cm 12000"
      + "; elevator Lift0 Lift1 0 cm 45000; walk Lift1 Top Wok 2119 cm 16952"
}

test "an elevator ride has one wait, and another after a stop" {
  expect route(Request { stops: ["Tea"] })
    == "Door to Tea in 70000, stopping at Tea 70000; walk Door Hall Lift0 1500 cm 12000"
      + "; elevator Lift0 Lift1 Lift2 0 cm 50000; walk Lift2 Tea 1000 cm 8000"
  expect route(Request { stops: ["Tea", "Lift1"], avoid: with_a_cart })
    == "Door to Tea in 110000, stopping at Lift1 57000, stopping at Tea 110000"
      + "; walk Door Hall Lift0 1500 cm 12000; elevator Lift0 Lift1 0 cm 45000"
      + "; elevator Lift1 Lift2 0 cm 45000; walk Lift2 Tea 1000 cm 8000"
}

test "the exits decide the order of the stops" {
  expect outline(Request { stops: ["Tea", "Wok"], exits: ["Door"] })
    == "Door to Door in 173952, stopping at Wok 34000, stopping at Tea 103952"
  expect outline(Request { stops: ["Tea", "Wok", "Tea"], exits: ["Door", "Back"] })
    == "Door to Back in 162952, stopping at Tea 70000, stopping at Wok 139952"
}

test "the app's order settles a tie" {
  expect route(Request { stops: ["Back", "Door"], exits: ["Hall"] }, "Hall")
    == "Hall to Hall in 64000, stopping at Back 24000, stopping at Door 56000"
      + "; walk Hall Back 3000 cm 24000; walk Back Hall Door 4000 cm 32000"
      + "; walk Door Hall 1000 cm 8000"
  expect outline(Request { stops: ["Door", "Back"], exits: ["Hall"] }, "Hall")
    == "Hall to Hall in 64000, stopping at Door 8000, stopping at Back 40000"
  expect outline(Request { exits: ["Steps", "Top"] }, "Wok") == "Wok to Steps in 8000"
  expect outline(Request { exits: ["Top", "Steps"] }, "Wok") == "Wok to Top in 8000"
}

test "a stop that's passed waits for its turn" {
  expect outline(Request { stops: ["Back", "Door", "Hall"], exits: ["Door"] })
    == "Door to Door in 64000, stopping at Back 32000, stopping at Hall 56000, stopping at Door 64000"
}

test "no_route names the stops that can't be reached at all" {
  mall = court()
  expect mall.route("Door", Request { stops: ["Wok", "Tea"], avoid: [:elevator] })
    == :no_route(["Tea"])
  expect mall.route("Door", Request { stops: ["Tea", "Wok", "Lift2", "Tea"], avoid: [:elevator] })
    == :no_route(["Tea", "Lift2"])

  one_way = Request { avoid: [:elevator, :stairs] }
  expect mall.route("Door", Request { ..one_way, stops: ["Wok"], exits: ["Door"] }) == :no_route([])
  expect outline(Request { ..one_way, stops: ["Wok", "Back"] })
    == "Door to Wok in 82000, stopping at Back 32000, stopping at Wok 82000"
}

fn first_names(count: Size) -> List<Text> {
  food_court.spots()[..count].map(spot => spot.place.name)
}

fn mistakes() -> List<(Request, BadRequest)> {
  backward = Link { from: "Top", to: "Hall", way: :escalator }
  stairs = Link { from: "Door", to: "Hall", way: :stairs }
  [
    (Request { stops: ["wok"] }, :unknown_spot("wok")),
    (Request { exits: ["Roof"] }, :unknown_spot("Roof")),
    (Request { closed: [backward] }, :unlisted_link(backward)),
    (Request { closed: [stairs] }, :unlisted_link(stairs)),
    (Request { avoid: [:walk] }, :avoids_walks),
    (Request { stops: first_names(9) }, :too_many_stops(9)),
  ]
}

fn refusal(ask: fn() -> Directions fails BadRequest) -> BadRequest? {
  _ = ask() catch e { return e }
  none
}

test "a mistake in a request is refused, and named" {
  (request, mistake) = each(mistakes())
  mall = court()
  expect refusal(() => mall.route("Door", request)) == mistake
  expect refusal(() => Track.new(mall).route(at_ms(0), request)) == mistake
}

test "an unknown start is refused" {
  expect court().route("door", Request {}) fails :unknown_spot("door")
}

test "nine stops are accepted if two are the same" {
  request = Request { stops: first_names(8) + ["Hall"] }
  expect court().route("Door", request) is :found(whole) and whole.stops.size == 8
  expect Track.new(court()).route(at_ms(0), request) == :not_located
}

fn at_ms(ms: Int) -> Moment { Moment.from_ms(ms) }

fn fix_time(directions: Directions) -> Moment? {
  :found(whole) = directions else panic("no route")
  whole.fix_time
}

fn track_at_door() -> Track {
  var track = Track.new(court())
  _ = track.update(scan_at(0, at_door))
  _ = track.update(scan_at(20, ""))
  track
}

const to_wok = Request { stops: ["Wok"] }

test "a track's route starts from a fix that's within 30 s of now" {
  expect Track.new(court()).route(at_ms(0), to_wok) == :not_located

  track = track_at_door()
  directions = track.route(at_ms(each(-30_000, 0, 30_000)), to_wok)
  expect describe(directions) == up_the_escalator and fix_time(directions) == at_ms(0)
  expect fix_time(court().route("Door", to_wok)) is none
}

test "a fix that's any further from now is no use" {
  edge = Moment.from_seconds(576_460_752_303)
  now = each(at_ms(-30_001), at_ms(30_001), at_ms(30_000) + 1us, edge, at_ms(-edge.ms()))
  expect track_at_door().route(now, to_wok) == :not_located
}

test "a track follows a courier up an escalator that their route had closed" {
  var track = track_at_door()
  expect describe(track.route(at_ms(10_000), Request { ..to_wok, closed: [escalator] }))
    == up_the_stairs

  answer = track.update(scan_at(40, at_wok))
  expect answer is :found(fix)
    and fix.nearest.name == "Wok"
    and fix.rides.map(ride => (ride.way, copy ride.from.name)) == [(:escalator, "Hall")]

  var unasked = track_at_door()
  expect unasked.update(scan_at(40, at_wok)) == answer

  way_out = Request { exits: ["Door"] }
  directions = track.route(at_ms(40_000), way_out)
  expect describe(directions) == down_the_stairs and fix_time(directions) == at_ms(40_000)

  track.restart()
  expect track.route(at_ms(40_000), way_out) == :not_located
}
