// A beacon that has moved is reported. One that hasn't isn't, even while the track is at the wrong
// spot.
import random
import ../locator { Link, Mall, Scan, Track }
import ./helpers { each_second, scan_at, spot, story, text_of }
import ./malls/oddities { Oddity }
import ./malls/simulated { Phone, World }
import ./malls/two_floors { door, mall }

test "a beacon is reported once it has been wrong three times, and cleared when it's put back" {
  (heard, name) = each(
    ("a-45 b-60 c-75 d-85 e-60", "e"),  // Nearer
    ("a-45 b-84 c-75 d-85 e-88", "b"),  // Further
    ("{door} s-55", "s"),               // From another floor
  )

  // Only hearing it where it was surveyed clears it, and s wasn't surveyed here.
  scans = each_second(0, 52, heard) + each_second(53, 58, door)
  expect story(mall(), scans)
    == "0 door, 2 door with {name} moved" + if name == "s" { "" } else { ", 58 door" }

  var track = Track.new(mall())
  for scan in scans { _ = track.update(scan) }
  track.restart()
  expect text_of(track.update(scan_at(0, heard))) == "door"
}

test "a beacon that was wrong for a long time is cleared by its sixth good scan, and no sooner" {
  last = each(8, 9, 50)
  scans = each_second(1, last, "a-45 b-60 c-75 d-85 e-60") + each_second(last + 1, last + 6, door)
  expect story(mall(), scans) == "1 door, 3 door with e moved, {last + 6} door"
}

test "a phone's bias, a dead beacon and an unknown one aren't moves" {
  heard = each("a-25 b-40 c-55 d-65 e-68", "b-60 c-75 d-85 e-88", "{door} z-20")
  expect story(mall(), each_second(0, 9, heard)) == "0 door"
}

test "a beacon that's carried to the stairs is reported, and no other is" {
  var rng = random.new(each(0..6))
  var world = World.new(3, 6, 25, edit rng)
  var track = Track.new(Mall.new(world.survey(edit rng), world.links()))
  edit carried = world.beacons.first_where(beacon => beacon.x > 50.0) else panic("none is that far")
  (carried.floor, carried.x, carried.y) = (1, 12.0, 0.0)
  name = copy carried.name

  var reported = Set<Text>()
  for second, truth in world.tour(edit rng) {
    readings = world.listen(truth, Phone { bias: 5.0 }, edit rng)
    if track.update(Scan { time: Moment.from_seconds(second), readings }) is :found(fix) {
      reported.extend(fix.moved_beacons)
    }
  }

  expect reported.keys() == [name]
}

const entrance = "a-50 b-60 c-70 d-80 e-85"
const deli = "a-50 b-60 c-70 d-80 e-60"

fn corridor() -> Mall {
  spots = [spot("Door", 0, 0, entrance), spot("Deli", 0, 6000, deli)]
  Mall.new(spots, [Link { from: "Door", to: "Deli" }])
}

test "a beacon isn't blamed for a track that's left behind" {
  expect story(corridor(), each_second(0, 23, entrance) + each_second(24, 60, deli))
    == "0 Door, 34 out_of_reach, 44 Deli"
}

test "one that's far off at the best spot too is still reported" {
  expect story(corridor(), each_second(0, 2, "a-50 b-60 c-70 d-80 e-45"))
    == "0 Deli, 2 Deli with e moved"
}

test "a courier whose every scan is some spot's survey gets no beacon reported" (seed: u32) {
  var rng = random.new(seed)
  var odd = Oddity.lingering(60, edit rng)

  // The spots that sound much alike differ widely in one beacon.
  for edit each in odd.spots {
    if edit each.readings.get(4) is some(reading) { reading.dbm = rng.between(-95, -50) }
  }

  var track = Track.new(Mall.new(odd.spots, odd.links)), here = 0
  for scan in odd.scans {
    if rng.chance(0.1) { here = rng.below(odd.spots.size) }
    :found(fix) = track.update(Scan { ..scan, readings: odd.spots[here].readings }) else continue
    expect fix.moved_beacons.is_empty()
  }
}
