// Follows a courier from a mall's door to a noodle counter upstairs. Their phone hears everything
// about 7 dB quieter than the surveyor's did, and somebody has moved the juice bar's beacon.
import locator { Answer, Link, Mall, Place, Reading, Scan, Spot, Track }

fn readings(pairs: [(Str, Int)]) -> List<Reading> {
  pairs.map(((beacon, dbm)) => Reading { beacon, dbm })
}

fn spot(name: Str, floor: Int, x_cm: i32, heard: [(Str, Int)]) -> Spot {
  Spot { place: Place { name, floor, x_cm, y_cm: 0 }, readings: readings(heard) }
}

fn load_mall() -> Mall {
  spots = [
    spot("Door", 0, 0, [("gate", -45), ("bank", -60), ("toys", -75), ("shoes", -85)]),
    spot("Hall", 0, 1200, [("gate", -62), ("bank", -46), ("toys", -60), ("shoes", -75)]),
    spot("Lobby", 0, 2400, [("gate", -80), ("bank", -66), ("toys", -47), ("shoes", -58)]),
    spot("Landing", 1, 3200, [("shoes", -80), ("tacos", -50), ("wok", -62), ("juice", -72)]),
    spot("Noodles", 1, 4400, [("tacos", -70), ("wok", -48), ("juice", -80), ("cinema", -62)]),
  ]

  links = [
    Link { from: "Door", to: "Hall" },
    Link { from: "Hall", to: "Lobby" },
    Link { from: "Lobby", to: "Landing", way: :escalator },
    Link { from: "Landing", to: "Noodles" },
  ]

  Mall.new(spots, links)
}

fn scan(second: Int, heard: [(Str, Int)]) -> Scan {
  Scan { time: Moment.from_seconds(second), readings: readings(heard) }
}

fn describe(answer: Answer) -> Text {
  match answer {
    :unknown(doubt) => "unknown ({doubt.name})"
    :found(fix) => {
      var text = "floor {fix.floor}, near {fix.nearest.name}"
      text.add(", within {fix.area.radius_cm} cm of ({fix.area.x_cm}, {fix.area.y_cm})")
      for ride in fix.rides { text.add(", by the {ride.way.name} from {ride.from.name}") }
      for beacon in fix.moved_beacons { text.add(", and {beacon} seems to have moved") }
      text
    }
  }
}

fn main() {
  scans = [
    scan(0, [("gate", -70), ("a passing bus", -60)]),
    scan(5, [("gate", -53), ("bank", -66), ("toys", -83), ("shoes", -91)]),
    scan(10, [("gate", -61), ("bank", -60), ("toys", -74), ("shoes", -87)]),
    scan(11, [("tacos", -77), ("wok", -55), ("juice", -86), ("cinema", -69)]),
    scan(25, [("gate", -86), ("bank", -74), ("toys", -54), ("shoes", -66)]),
    scan(55, [("tacos", -76), ("wok", -55), ("juice", -58), ("cinema", -70)]),
    scan(58, [("tacos", -78), ("wok", -54), ("juice", -60), ("cinema", -69)]),
    scan(61, [("tacos", -77), ("wok", -56), ("juice", -57), ("cinema", -68)]),
    scan(64, [("tacos", -76), ("wok", -55), ("juice", -59), ("cinema", -69)]),
  ]

  var track = Track.new(load_mall())
  for each in scans {
    Console.print("{each.time.seconds()} s: {describe(track.update(each))}")
  }
}
