// The rules in NOTES.md, tried on small random malls by a courier who jumps about at will.
import cores
import random { Rng }
import ../locator { Answer, Fix, Link, Mall, Place, Reading, Scan, Spot, Track, Way }
import ./malls/oddities { Oddity }

const spot_count = 9

// The floors share their coordinates and some beacons, so they're easy to confuse.
fn random_spots(edit rng: Rng) -> List<Spot> {
  List.filled_by(spot_count, i => Spot {
    place: Place { name: "{i}", floor: i % 3 - 1, x_cm: i32(rng.below(3000)), y_cm: 0 },
    readings: List.filled_by(8, _ => Reading {
      beacon: "{rng.below(9)}",
      dbm: rng.between(-85, -55),
    }),
  })
}

fn random_links(edit rng: Rng) -> List<Link> {
  List.filled_by(rng.below(14), _ => {
    (from, to) = (rng.below(spot_count), rng.below(spot_count))
    way = if from % 3 == to % 3 { Way.walk } else { Way.all[1 + rng.below(3)] }
    Link { from: "{from}", to: "{to}", way }
  })
}

fn random_readings(spots: [Spot], edit rng: Rng) -> List<Reading> {
  heard = spots[rng.below(spot_count)].readings.filter(_ => rng.chance(0.85))
  heard.map(reading => Reading { ..reading, dbm: reading.dbm + rng.between(-6, 6) })
}

fn goes(link: Link, from: Str, to: Str) -> Bool {
  link.from == from and link.to == to
    or link.way is not :escalator and link.from == to and link.to == from
}

// Every spot that the links lead to from these, however long it takes.
fn downstream(links: [Link], take names: Set<Text>) -> Set<Text> {
  for _ in 0..spot_count {
    for link in links {
      if names.has(link.from) { names.add(link.to) }
      if names.has(link.to) and link.way is not :escalator { names.add(link.from) }
    }
  }

  names
}

test "a track keeps to the listed ways, and to one floor at a time" (seed: u32) {
  var rng = random.new(seed)
  (spots, links) = (random_spots(edit rng), random_links(edit rng))
  var track = Track.new(Mall.new(spots, links)), time = Moment.epoch()
  var last_floor: Int? = none, allowed = Set<Text>()
  for _ in 0..30 {
    if rng.chance(0.1) {
      track.restart()
      last_floor = none
    }

    time += [0s, 1s, 5s, 20s, 24h][rng.below(5)]
    readings = random_readings(spots, edit rng)
    answer = track.update(Scan { time, readings })
    known =
      readings.filter(each => spots.any(spot => spot.readings.any(r => r.beacon == each.beacon)))
    expect (answer == :unknown(:too_few_beacons)) == (Set.of(known.map(r => r.beacon)).size < 4)

    :found(fix) = answer else continue
    if last_floor is none {
      start = spots.filter(spot => spot.place.floor == fix.floor)
      allowed = downstream(links, Set.of(start.map(spot => spot.place.name)))
      expect fix.rides.is_empty()
    }

    var floor = last_floor else fix.floor
    for ride in fix.rides {
      expect ride.from.floor == floor and ride.way is not :walk
      expect links.any(link => link.way == ride.way and goes(link, ride.from.name, ride.to.name))
      floor = ride.to.floor
    }

    expect floor == fix.floor and fix.nearest == fix.area.spots[0].place
    expect fix.area.spots.all(each => each.place.floor == floor and allowed.has(each.place.name))
    last_floor = floor
  }
}

test "a phone's bias, the order of its readings and unknown beacons change no answer" (seed: u32) {
  var rng = random.new(seed)
  (spots, links) = (random_spots(edit rng), random_links(edit rng))
  var track = Track.new(Mall.new(spots, links))
  var other = copy track
  for step in 0..20 {
    scan = Scan { time: Moment.from_seconds(step * 10), readings: random_readings(spots, edit rng) }
    bias = rng.between(-36, 48)
    var readings = scan.readings.map(reading => Reading { ..reading, dbm: reading.dbm + bias })
    readings.push(Reading { beacon: "unknown", dbm: rng.between(-127, -1) })
    rng.shuffle(edit readings)
    expect track.update(scan) == other.update(Scan { ..scan, readings })
  }
}

test "the earliest and the latest times there are" {
  var rng = random.new(each(0..8))
  (spots, links) = (random_spots(edit rng), random_links(edit rng))
  var track = Track.new(Mall.new(spots, links))
  for louder, second in [-576_460_752_303, 576_460_752_303, 576_460_752_303] {
    readings = spots[0].readings.map(reading => Reading { ..reading, dbm: reading.dbm + louder })
    answer = track.update(Scan { time: Moment.from_seconds(second), readings })
    expect answer is :found(fix) and fix.nearest == spots[0].place
  }
}

// A track that gave up after its first fix would meet every claim.
test "a courier who stands at a spot keeps their fix, after any silence" (seed: u32) {
  var rng = random.new(seed)
  odd = Oddity.new(30, 0, edit rng)
  mall = Mall.new(odd.spots, odd.links)
  for spot in odd.spots {
    var track = Track.new(mall, odd.min_beacons), time = Moment.epoch()
    :found(first) = track.update(Scan { time, readings: spot.readings }) else continue
    for gap in [0s, 1us, 1s, 8s, 9s, 24h, 1s] {
      time += gap
      answer = track.update(Scan { time, readings: spot.readings })
      expect answer is :found(fix) and fix.floor == first.floor and fix.rides.is_empty()
    }
  }
}

test "a courier is never kept for 10 s at spots that their scans clearly rule out" (seed: u32) {
  var rng = random.new(seed)
  odd = Oddity.lingering(80, edit rng)
  mall = Mall.new(odd.spots, odd.links)
  var track = Track.new(mall), misplaced_at = List<Moment>()
  for scan in odd.scans {
    :found(fix) = track.update(scan) else continue
    scores = mall.scores(scan.readings)
    nearest = odd.spots.find_where(spot => spot.place == fix.nearest) else panic("it's surveyed")
    rivals = List.filled_by(scores.size, i => i).filter(i => not odd.spots[i].readings.is_empty())
    if rivals.any(i => scores[i] + 48 <= scores[nearest]) {
      misplaced_at.push(scan.time)
      expect scan.time - misplaced_at[0] < 10s
    } else {
      misplaced_at.clear()
    }
  }
}

test "giving the last fix's scan again gets that fix, and changes no later answer" (seed: u32) {
  var rng = random.new(seed)
  odd = if rng.chance(0.5) { Oddity.new(16, 30, edit rng) } else { Oddity.lingering(40, edit rng) }
  var once = Track.new(Mall.new(odd.spots, odd.links), odd.min_beacons)
  var often = copy once, last: (Scan, Fix)? = none
  for scan in odd.scans {
    answer = once.update(scan)
    expect often.update(scan) == answer
    if answer is :found(fix) { last = (scan, Fix { ..fix, rides: [] }) }
    (cached, same_fix) = last else continue
    for _ in 0..rng.below(4) {
      expect often.update(oddities.repeat_of(cached, edit rng)) == :found(same_fix)
    }
  }
}

test "couriers who share a mall at the same time get the answers that each would alone" {
  var rng = random.new(3)
  odd = Oddity.new(100, 60, edit rng)
  mall = Mall.new(odd.spots, odd.links)
  tours = odd.scans.chunks(20).map(scans => copy scans)
  alone = tours.map(scans => follow(mall, scans))
  expect alone.all(answers => answers.any(answer => answer is :found(_)))
  expect cores.map(tours, scans => follow(mall, scans)) == alone
}

fn follow(mall: Mall, scans: [Scan]) -> List<Answer> {
  var track = Track.new(mall, min_beacons: 2)
  scans.map(scan => track.update(scan))
}
