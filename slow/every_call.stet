// Makes each of the package's calls, so that its release needs all of the proofs that any app's
// could. releases.sh releases it from a project of its own.
import locator { Link, Mall, Place, Reading, Request, Scan, Spot, Track }

fn main() {
  heard = [("a", -50), ("b", -60), ("c", -70), ("d", -80)]
  readings = heard.map(((beacon, dbm)) => Reading { beacon, dbm })
  spots = [
    Spot { place: Place { name: "Door", floor: 0, x_cm: 0, y_cm: 0 }, readings },
    Spot { place: Place { name: "Deli", floor: 1, x_cm: 0, y_cm: 0 }, readings: [] },
  ]

  mall = Mall.new(spots, [Link { from: "Door", to: "Deli", way: :stairs }])
  scan = Scan { time: Clock.now(), readings }
  request = Request { stops: ["Deli"], exits: ["Door"] }
  var track = Track.new(mall)
  Console.print("{mall.scores(readings)}")
  Console.print("{mall.locate([scan]) == track.update(scan)}")
  Console.print("{mall.route("Door", request) is :found(_)}")
  Console.print("{track.confirm_pickup("Deli", scan.time).rides.size}")
  Console.print("{track.route(scan.time, request) is :found(_)}")
  track.restart()
  Console.print("{track.floor() is none}")
}
