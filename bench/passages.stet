// Times a courier who waits at a counter for ten minutes, and scans each second, in a five-floor
// mall of 20,000 spots. It takes one number, and only one spot in that many has readings. The
// answers are checked against the plain version.
import random
import ../locator { Mall, Scan, Track }
import ../tests/malls/simulated { Phone, World }
import ../tests/plain_track { PlainTrack }

const scan_count = 600

fn main() -> u8 {
  [one_in] = Env.args().filter_map(arg => arg.to_int()) else {
    Log.line("usage: passages ONE_IN")
    return 2
  }

  var rng = random.new(1)
  world = World.new(5, 40, 100, edit rng)
  var spots = world.survey(edit rng)
  counter = copy spots[10_050].place
  for edit spot in spots {
    if spot.place != counter and rng.below(one_in) > 0 { spot.readings = [] }
  }

  scans = List.filled_by(scan_count, second => Scan {
    time: Moment.from_seconds(second),
    readings: world.listen(counter, Phone {}, edit rng),
  })

  var track = Track.new(Mall.new(spots, world.links()))
  began = Clock.monotonic()
  answers = scans.map(scan => track.update(scan))
  Console.print("an update: {(Clock.monotonic() - began) / scan_count}")

  var model = PlainTrack.new(spots, world.links(), 4)
  if scans.map(scan => model.update(scan)) != answers {
    Log.line("the plain version disagrees")
    return 1
  }

  0
}
