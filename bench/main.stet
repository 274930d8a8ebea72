// Times the package on a simulated mall, and checks the built vector code against the plain
// version. It takes the mall's floors, rows and columns of spots.
import random
import extra/timing
import ../locator { Mall, Scan, Track }
import ../survey { Reading, Spot }
import ../tests/malls/simulated { Phone, World }
import ../tests/plain

fn main() -> u8 {
  [floors, rows, columns] = Env.args().filter_map(arg => arg.to_int()) else {
    Log.line("usage: bench FLOORS ROWS COLUMNS")
    return 2
  }

  var rng = random.new(1)
  world = World.new(floors, rows, columns, edit rng)
  spots = world.survey(edit rng)
  scans = rng.sample(spots, 16).map(spot => world.listen(spot.place, Phone {}, edit rng))
  heard_count = scans.sum(scan => scan.size) / scans.size
  Console.print("{spots.size} spots, {world.beacons.size} beacons, {heard_count} in a scan")

  var shuffled = copy spots
  rng.shuffle(edit shuffled)
  if not (matches_plain(spots, scans) and matches_plain(shuffled, scans) and noise_matches()) {
    Log.line("the vector scores differ from the plain ones")
    return 1
  }

  time_scores(spots, shuffled, scans)
  time_track(world, spots, edit rng)
  0
}

fn matches_plain(spots: [Spot], scans: [List<Reading>]) -> Bool {
  mall = Mall.new(spots, [])
  scans.all(scan => mall.scores(scan) == plain.scores(spots, scan))
}

// No real mall has the strengths or the numbers of beacons that fill a lane, so these are random.
fn noise_matches() -> Bool {
  var rng = random.new(2)
  lists = List.filled_by(200, i => List.filled_by(i * i / 20, _ => {
    Reading { beacon: "{rng.below(4 + i * 4)}", dbm: rng.between(-127, -1) }
  }))

  spots =
    List.filled_by(lists.size, i => Spot { place: simulated.place(0, 0, i), readings: lists[i] })
  matches_plain(spots, lists)
}

fn time_scores(spots: [Spot], shuffled: [Spot], scans: [List<Reading>]) {
  in_order = Mall.new(spots, [])
  out_of_order = Mall.new(shuffled, [])
  maps = spots.map(spot => plain.strongest(spot.readings))
  inputs = timing.inputs(scans)
  report = timing.run(timing.Options { rounds: 20 }, (edit bench) => {
    bench.time("plain", inputs, scan => {
      heard = plain.strongest(scan)
      maps.map(surveyed => plain.score(surveyed, heard))
    })

    bench.time("vector", inputs, scan => in_order.scores(scan))
    bench.time("shuffled", inputs, scan => out_of_order.scores(scan))
  })

  Console.print(report.comparison_text("plain"))
}

fn time_track(world: World, spots: [Spot], edit rng: random.Rng) {
  links = world.links()
  start = Clock.monotonic()
  mall = Mall.new(spots, links)
  Console.print("loaded in {Clock.monotonic() - start}")

  // After an hour, the courier could be anywhere, so the search covers the whole mall.
  tour = world.tour(edit rng).map(place => world.listen(place, Phone {}, edit rng))
  for gap in [1s, 1h] {
    var track = Track.new(mall), fixes = 0
    began = Clock.monotonic()
    for i, readings in tour {
      if track.update(Scan { time: Moment.epoch() + gap * i, readings }) is :found(_) { fixes += 1 }
    }

    per_scan = (Clock.monotonic() - began) / tour.size
    Console.print("a scan every {gap}: {per_scan} each, {fixes} fixes from {tour.size} scans")
  }
}
