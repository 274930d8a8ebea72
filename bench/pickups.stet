// Times pickups at random spots of a five-floor mall of 20,000 spots, and then one from the foot of
// a tower to its top. It takes the number of pickups, and the tower's floors. The first 50 pickups
// are checked against the plain version.
import random
import ../locator { Link, Mall, Place, Spot, Track }
import ../tests/malls/venue { Venue }
import ../tests/plain_track { PlainTrack }

const checked_count = 50

fn main() -> u8 {
  [count, floor_count] = Env.args().filter_map(arg => arg.to_int()) else {
    Log.line("usage: pickups COUNT FLOORS")
    return 2
  }

  var rng = random.new(1)
  venue = Venue.new(5, 40, 100, edit rng)
  mall = Mall.new(venue.spots, venue.links)
  var track = Track.new(mall)
  var model = PlainTrack.new(venue.spots, venue.links, 4)
  var level = List<Duration>(), with_rides = List<Duration>()
  for i in 0..count {
    counter = venue.spots[rng.below(venue.spots.size)].place.name
    began = Clock.monotonic()
    fix = track.confirm_pickup(counter, Moment.from_seconds(i))
    edit times = if fix.rides.is_empty() { level } else { with_rides }
    times.push(Clock.monotonic() - began)
    if i < checked_count and fix != model.confirm_pickup(counter, Moment.from_seconds(i), mall) {
      Log.line("the plain version disagrees for pickup {i}")
      return 1
    }
  }

  for (title, times) in [("same floor", level.sorted()), ("another floor", with_rides.sorted())] {
    if times.get(times.size / 2) is some(median) { Console.print("{title}: median {median}") }
  }

  climb_tower(floor_count)
  0
}

// Each floor has one spot, and stairs to the next.
fn climb_tower(floor_count: Int) {
  spots = List.filled_by(floor_count, floor => Spot {
    place: Place { name: "{floor}", floor, x_cm: 0, y_cm: 0 },
    readings: [],
  })

  links = List.filled_by(floor_count - 1, i => Link { from: "{i}", to: "{i + 1}", way: :stairs })
  var track = Track.new(Mall.new(spots, links))
  _ = track.confirm_pickup("0", Moment.epoch())

  began = Clock.monotonic()
  fix = track.confirm_pickup("{floor_count - 1}", Moment.epoch())
  Console.print("tower: {fix.rides.size} rides in {Clock.monotonic() - began}")
}
