// Random malls that are full of ties: spots that share a point or sound alike, links that are
// repeated or have no length, and several ways between the same floors.
import random { Rng }
import ../../locator { Link, Place, Reading, Request, Scan, Spot, Way }

pub data Oddity { spots: List<Spot>, links: List<Link>, scans: List<Scan>, min_beacons: Int }

pub fn Oddity.new(max_spots: Int, scan_count: Size, edit rng: Rng) -> Oddity {
  spots = odd_spots(rng.between(1, max_spots), edit rng)
  links = odd_links(spots, edit rng)
  var scans = odd_scans(spots, scan_count, edit rng)
  add_echoes(edit scans, edit rng)
  Oddity { spots, links, scans, min_beacons: rng.between(2, 5) }
}

// The spots all sound much alike, and the courier scans often, and stays a while at each. So a
// track is easily left behind, by a link that's long or missing.
pub fn Oddity.lingering(scan_count: Size, edit rng: Rng) -> Oddity {
  var spots = odd_spots(rng.between(2, 8), edit rng)
  for edit spot in spots {
    spot.place.x_cm = i32(one_of([0, 400, 2000, 10_000], edit rng))
    spot.readings = List.filled_by(one_of([0, 5, 5, 5], edit rng), i => {
      Reading { beacon: "{i}", dbm: -50 - 8 * i + rng.between(-7, 7) }
    })
  }

  var time = Moment.epoch(), here = rng.below(spots.size)
  scans = List.filled_by(scan_count, _ => {
    time += one_of([0s, 500ms, 1s, 1s, 1s, 2s, 5s], edit rng)
    if rng.chance(0.1) { here = rng.below(spots.size) }
    var readings = spots[here].readings.filter(_ => rng.chance(0.9))
    for edit reading in readings { reading.dbm += rng.between(-1, 1) }
    Scan { time, readings }
  })

  Oddity { spots, links: odd_links(spots, edit rng), scans, min_beacons: 4 }
}

// The same scan, as a phone's cache might hand it back: in another order, with an unknown beacon
// and a weaker duplicate.
pub fn repeat_of(scan: Scan, edit rng: Rng) -> Scan {
  var readings = copy scan.readings
  if rng.choice(scan.readings) is some(heard) {
    readings.push(Reading { ..heard, dbm: rng.between(-127, heard.dbm) })
  }

  readings.push(Reading { beacon: "unknown", dbm: rng.between(-127, -1) })
  rng.shuffle(edit readings)
  Scan { ..scan, readings }
}

pub data Pickup { counter: Text, time: Moment }

// The pickups to give before each scan. They're at any spot or at none, and some are a little
// stale.
pub fn odd_pickups(spots: [Spot], scans: [Scan], edit rng: Rng) -> List<List<Pickup>> {
  List.filled_by(scans.size, i => {
    (before, next) = (scans[max(i - 1, 0)].time, scans[i].time)
    List.filled_by(one_of([0, 0, 0, 0, 0, 1, 2], edit rng), _ => Pickup {
      counter: "{rng.below(spots.size + 1)}",
      time: one_of([before - 1us, before, before + (next - before) / 2, next], edit rng),
    })
  })
}

fn one_of<T: Copy>(choices: [T], edit rng: Rng) -> T { choices[rng.below(choices.size)] }

// Neighbors in the list hear much the same beacons.
fn odd_spots(count: Int, edit rng: Rng) -> List<Spot> {
  (floors, width) = (rng.between(1, 4), rng.between(1, 12))
  step_cm = one_of([0, 1, 150, 400, 400, 100_000_000], edit rng)
  (span, spread) = (rng.between(4, 24), one_of([3, 15, 15, 30, 63], edit rng))
  prefix = one_of(["", "beacon", "00:11:22:33:44:", "a name that's longer than most "], edit rng)
  var spots = List<Spot>()
  for i in 0..count {
    place = Place {
      name: "{i}",
      floor: rng.below(floors) * 1000 - 1,
      x_cm: i32(rng.below(width) * step_cm),
      y_cm: i32(-rng.below(width) * step_cm),
    }

    readings = if i > 0 and rng.chance(0.15) {
      copy spots[rng.below(i)].readings
    } else {
      List.filled_by(rng.below(span + 1), _ => Reading {
        beacon: "{prefix}{i / 3 + rng.below(span)}",
        dbm: -64 + rng.between(-spread, spread),
      })
    }

    spots.push(Spot { place, readings })
  }

  spots
}

fn odd_links(spots: [Spot], edit rng: Rng) -> List<Link> {
  var links = List<Link>()
  for _ in 0..rng.below(3 * spots.size) {
    (from, to) = (one_of(spots, edit rng).place, one_of(spots, edit rng).place)
    for _ in 0..one_of([1, 1, 1, 2], edit rng) {
      way = if from.floor == to.floor { Way.walk } else { Way.all[rng.between(1, 3)] }
      links.push(Link { from: from.name, to: to.name, way })
    }
  }

  links
}

// Makes some scans a repeat of the one before, or very nearly one.
fn add_echoes(edit scans: [Scan], edit rng: Rng) {
  for i in 1..scans.size {
    if not rng.chance(0.15) { continue }
    var echo = repeat_of(scans[i - 1], edit rng)
    match rng.below(6) {
      0 => echo.time = scans[i].time
      1 => _ = echo.readings.pop()
      2 => echo.readings[0].dbm = -64
      3 => {
        for edit reading in echo.readings { reading.dbm = min(reading.dbm + 1, -1) }
      }
      else => {}
    }

    scans[i] = echo
  }
}

// The courier mostly stays put, and otherwise jumps to any spot. A few readings are far off.
fn odd_scans(spots: [Spot], count: Size, edit rng: Rng) -> List<Scan> {
  var time = Moment.epoch(), here = rng.below(spots.size)
  List.filled_by(count, _ => {
    time += one_of([0s, 300us, 1s, 1s, 1s, 4s, 9s, 15s, 60s, 24h, 900_000h], edit rng)
    if rng.chance(0.5) { here = rng.below(spots.size) }
    (bias, noise) = (rng.between(-12, 12), one_of([0, 3, 6, 12], edit rng))
    var readings = spots[here].readings.filter(_ => rng.chance(0.9))
    if rng.chance(0.3) {
      readings.extend(one_of(spots, edit rng).readings.first_items(3))
    }

    for edit reading in readings {
      error = if reading.beacon.ends_with("7") { 22 } else { rng.between(-noise, noise) }
      reading.dbm = (reading.dbm + bias + error).clamp(-127, -1)
    }

    Scan { time, readings }
  })
}

pub data OddErrand { spots: List<Spot>, links: List<Link>, start: Text, request: Request }

// 625 cm takes as long as an elevator link, so different ways often tie, and so do different
// orders.
pub fn OddErrand.new(max_spots: Int, max_stops: Int, edit rng: Rng) -> OddErrand {
  (floors, width) = (rng.between(1, 5), rng.between(1, 5))
  step_cm = one_of([1, 625, 625, 625, 2500, 500_000_000], edit rng)
  spots = List.filled_by(rng.between(1, max_spots), i => {
    (x_cm, y_cm) =
      (i32(rng.below(width) * step_cm), i32(-rng.below(2) * one_of([1, step_cm], edit rng)))
    Spot { place: Place { name: "{i}", floor: rng.below(floors), x_cm, y_cm }, readings: [] }
  })

  links = List.filled_by(rng.between(spots.size, 3 * spots.size), _ => {
    (from, to) = (one_of(spots, edit rng).place, one_of(spots, edit rng).place)
    ride = one_of([Way.stairs, :escalator, :escalator, :elevator, :elevator], edit rng)
    Link { from: from.name, to: to.name, way: if from.floor == to.floor { :walk } else { ride } }
  })

  closed = links.filter(_ => rng.chance(0.08)).map(link => {
    is_turned = link.way is not :escalator and rng.chance(0.5)
    if is_turned { Link { from: link.to, to: link.from, way: link.way } } else { link }
  })

  names = spots.map(spot => spot.place.name)
  request = Request {
    stops: List.filled_by(rng.between(0, max_stops), _ => one_of(names, edit rng)),
    exits: List.filled_by(rng.below(4), _ => one_of(names, edit rng)),
    avoid: [Way.stairs, :escalator, :elevator].filter(_ => rng.chance(0.2)),
    closed,
  }

  OddErrand { spots, links, start: one_of(names, edit rng), request }
}
