// A beacon that hasn't moved shouldn't be reported, even while the track is at the wrong spot.
import random
import ../locator { Link, Mall, Scan, Track }
import ./helpers { each_second, spot, story }
import ./malls/oddities { Oddity }

const door = "a-50 b-60 c-70 d-80 e-85"
const deli = "a-50 b-60 c-70 d-80 e-60"

fn corridor() -> Mall {
  spots = [spot("Door", 0, 0, door), spot("Deli", 0, 6000, deli)]
  Mall.new(spots, [Link { from: "Door", to: "Deli" }])
}

test "a beacon isn't blamed for a track that's left behind" {
  expect story(corridor(), each_second(0, 23, door) + each_second(24, 60, deli))
    == "0 Door, 34 out_of_reach, 44 Deli"
}

test "one that's far off at the best spot too is still reported" {
  expect story(corridor(), each_second(0, 2, "a-50 b-60 c-70 d-80 e-45"))
    == "0 Deli, 2 Deli with e moved"
}

test "a courier whose every scan is some spot's survey gets no beacon reported" (seed: u32) {
  var rng = random.new(seed)
  var odd = Oddity.lingering(60, edit rng)

  // The spots that sound much alike differ widely in one beacon.
  for edit each in odd.spots {
    if edit each.readings.get(4) is some(reading) { reading.dbm = rng.between(-95, -50) }
  }

  var track = Track.new(Mall.new(odd.spots, odd.links)), here = 0
  for scan in odd.scans {
    if rng.chance(0.1) { here = rng.below(odd.spots.size) }
    :found(fix) = track.update(Scan { ..scan, readings: odd.spots[here].readings }) else continue
    expect fix.moved_beacons.is_empty()
  }
}
