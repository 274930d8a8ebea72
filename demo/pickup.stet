// Corrects a track that's at the wrong one of two counters, which sound alike.
import locator { Link, Mall, Place, Reading, Request, Scan, Spot, Track }

fn main() {
  heard = [("a", -80), ("b", -70), ("c", -60), ("d", -50)]
  readings = heard.map(((beacon, dbm)) => Reading { beacon, dbm })
  spots = [
    Spot { place: Place { name: "Wok", floor: 0, x_cm: 1000, y_cm: 0 }, readings },
    Spot { place: Place { name: "Tea", floor: 0, x_cm: 7000, y_cm: 0 }, readings },
  ]

  var track = Track.new(Mall.new(spots, [Link { from: "Wok", to: "Tea" }]))
  now = Clock.now()
  if track.update(Scan { time: now, readings }) is :found(guess) {
    Console.print("the scan says {guess.nearest.name}")
  }

  fix = track.confirm_pickup("Tea", now + 1s)
  Console.print("the pickup says {fix.nearest.name}, within {fix.area.radius_cm} cm")
  if track.route(now + 2s, Request { stops: ["Wok"] }) is :found(route) {
    Console.print("from {route.start.name}, the next order is {route.time_ms} ms away")
  }
}
