// Times routes between random spots of a five-floor mall of 20,000 spots. It takes the number of
// routes of each kind. The first of each is checked against the plain version.
import random { Rng }
import ../locator { Mall, Request }
import ../tests/malls/venue { Venue }
import ../tests/plain_route

// `exits` and `closed` are how many a request has.
data Kind { title: Text, stops: Size, exits: Size = 0, closed: Size = 0, is_cart: Bool = false }

fn main() -> u8 {
  [count] = Env.args().filter_map(arg => arg.to_int()) else {
    Log.line("usage: routes COUNT")
    return 2
  }

  var rng = random.new(1)
  venue = Venue.new(5, 40, 100, edit rng)
  mall = Mall.new(venue.spots, venue.links)
  kinds = [
    Kind { title: "one stop", stops: 1 },
    Kind { title: "one stop, four exits", stops: 1, exits: 4 },
    Kind { title: "eight stops", stops: 8 },
    Kind { title: "eight stops, four exits", stops: 8, exits: 4 },
    Kind { title: "the same with a cart", stops: 8, exits: 4, closed: 10, is_cart: true },
    Kind {
      title: "eight stops, 20,000 exits, 1,000 closed",
      stops: 8,
      exits: 20_000,
      closed: 1000,
    },
  ]

  for kind in kinds {
    var times = List<Duration>(), routes = 0
    for i in 0..count {
      (start, request) = (any_name(venue, edit rng), kind.request(venue, edit rng))
      began = Clock.monotonic()
      directions = mall.route(start, request)
      times.push(Clock.monotonic() - began)
      routes += Int(directions is :found(_))
      if i == 0
          and not plain_route.are_right(directions, venue.spots, venue.links, start, request) {
        Log.line("the plain version disagrees for {kind.title}")
        return 1
      }
    }

    times.sort()
    Console.print(
      "{kind.title}: median {times[count / 2]}, slowest {times[count - 1]}, {routes} routes"
    )
  }

  0
}

fn any_name(venue: Venue, edit rng: Rng) -> Text {
  venue.spots[rng.below(venue.spots.size)].place.name
}

fn Kind.request(self, venue: Venue, edit rng: Rng) -> Request {
  Request {
    stops: List.filled_by(@stops, _ => any_name(venue, edit rng)),
    exits: List.filled_by(@exits, _ => any_name(venue, edit rng)),
    avoid: if @is_cart { [:stairs, :escalator] } else { [] },
    closed: List.filled_by(@closed, _ => venue.links[rng.below(venue.links.size)]),
  }
}
