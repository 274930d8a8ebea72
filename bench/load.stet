// Times a day's work in a five-floor mall, through the package's public calls: loading the survey,
// couriers who each keep a track, and calls that locate a courier with no track. It takes the
// mall's rows and columns of spots, and the number of couriers.
//
// With `ragged`, the spots are moved off their grid, so that links have all sorts of lengths, and
// are listed in no order at all. The digest is of every answer, so two builds can be compared.
import random { Rng }
import ../locator { Answer, Mall, Scan, Spot, Track }
import ../tests/malls/venue { Venue }

const scans_in_a_tour = 500
const recent_scans = 10
const locates_for_each_courier = 10

data Tally { answers: Int = 0, fixes: Int = 0, digest: Int = 0, time: Duration = 0s }

fn main() -> u8 {
  [rows, columns, couriers] = Env.args().filter_map(arg => arg.to_int()) else {
    Log.line("usage: load ROWS COLUMNS COURIERS [ragged]")
    return 2
  }

  var rng = random.new(1)
  venue = Venue.new(5, rows, columns, edit rng)
  var spots = copy venue.spots
  if Env.args().any(arg => arg == "ragged") { make_ragged(edit spots, edit rng) }

  start = Clock.monotonic()
  mall = Mall.new(spots, venue.links)
  loading = Clock.monotonic() - start
  Console.print("load: {loading} for {spots.size} spots")

  var tracked = Tally {}, located = Tally {}, batches = List<List<Scan>>()
  for _ in 0..couriers {
    scans = venue.tour(scans_in_a_tour, edit rng)
    follow(mall, scans, edit tracked)
    for _ in 0..locates_for_each_courier {
      end = rng.between(recent_scans, scans.size)
      batches.push(copy scans[end - recent_scans..end])
    }
  }

  locate_each(mall, batches, edit located)
  Console.print("tracks: {tracked.text()}")
  Console.print("locate: {located.text()}")
  Console.print("total: {loading + tracked.time + located.time}")
  0
}

fn make_ragged(edit spots: [Spot], edit rng: Rng) {
  for edit spot in spots {
    spot.place.x_cm += i32(rng.between(-190, 190))
    spot.place.y_cm += i32(rng.between(-190, 190))
  }

  rng.shuffle(edit spots)
}

fn follow(mall: Mall, scans: [Scan], edit tally: Tally) {
  start = Clock.monotonic()
  var track = Track.new(mall)
  for scan in scans { tally.add(track.update(scan)) }
  tally.time += Clock.monotonic() - start
}

fn locate_each(mall: Mall, batches: [List<Scan>], edit tally: Tally) {
  start = Clock.monotonic()
  for scans in batches { tally.add(mall.locate(scans)) }
  tally.time += Clock.monotonic() - start
}

fn Tally.add(edit self, answer: Answer) {
  @answers += 1
  match answer {
    :unknown(doubt) => @mix(Int(doubt))
    :found(fix) => {
      @fixes += 1
      for number in [fix.floor, fix.area.x_cm, fix.area.y_cm, fix.area.radius_cm] { @mix(number) }
      for each in fix.area.spots { @mix(each.weight + each.place.x_cm) }
      for ride in fix.rides { @mix(Int(ride.way) + ride.from.x_cm + ride.to.floor) }
      for name in fix.moved_beacons { @mix(name.bytes.load_le32(0)) }
    }
  }
}

fn Tally.mix(edit self, number: Int) { @digest = @digest *% 1_000_003 +% number }

fn Tally.text(self) -> Text {
  "{@time} for {@answers} answers, {@fixes} fixes, digest {u64.wrap(@digest).hex(16)}"
}
