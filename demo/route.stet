// Gives a courier directions to two counters and back out, with the escalator broken.
import locator { Link, Mall, Place, Request, Spot }

fn spot(name: Str, floor: Int, x_cm: i32) -> Spot {
  Spot { place: Place { name, floor, x_cm, y_cm: 0 }, readings: [] }
}

fn main() {
  escalator = Link { from: "Door", to: "Noodles", way: :escalator }
  spots = [spot("Door", 0, 0), spot("Tacos", 0, 2000), spot("Noodles", 1, 1500)]
  stairs = Link { from: "Tacos", to: "Noodles", way: :stairs }
  mall = Mall.new(spots, [escalator, stairs, Link { from: "Door", to: "Tacos" }])

  request = Request { stops: ["Tacos", "Noodles"], exits: ["Door"], closed: [escalator] }
  match mall.route("Door", request) {
    :found(route) => {
      for leg in route.legs {
        names = leg.places.map(place => place.name).join(" to ")
        Console.print("{leg.way.name} from {names}: {leg.time_ms} ms")
      }

      for stop in route.stops {
        Console.print("at {stop.place.name} after {stop.time_ms} ms")
      }
    }
    :no_route(stops) => Console.print("no route; cut off: {stops.join(", ")}")
    :not_located => Console.print("no recent fix")  // Only a track gives this.
  }
}
