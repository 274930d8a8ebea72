// A track only goes where the courier has had time to get to.
import random
import ../locator { Link, Mall, Scan, Track }
import ./helpers { fix_for, see, spot }
import ./malls/oddities { Oddity }
import ./malls/two_floors { door, landing, mall, noodles }

test "a track waits until the courier could have got there" {
  // It takes two scans to rule out the hall and the lobby. The second is 1 dB louder.
  var track = Track.new(mall())
  expect see(edit track, 0, door) == "door"
    and see(edit track, 0, "a-44 b-59 c-74 d-84 e-87") == "door"
  expect see(edit track, 2, noodles) == "out_of_reach" and track.floor() == 0
  expect see(edit track, 11, landing) == "out_of_reach"
  expect see(edit track, 12, landing) == "landing"
}

// The landing is 11.3 s from the door, and 7.3 s from the hall.
test "after one scan at the door, the courier may have been in the hall, and get upstairs sooner" {
  var track = Track.new(mall())
  expect see(edit track, 0, door) == "door"
  expect see(edit track, 7, landing) == "out_of_reach"
  expect see(edit track, 8, landing) == "landing"
}

test "a courier can set out from any spot of the likely area, even one that a likelier one leads to" {
  here = "a-50 b-60 c-70 d-80 e-65"
  in_a_row = [
    spot("a", 0, 0, here),
    spot("b", 0, 600, "a-54 b-56 c-74 d-76 e-65"),
    spot("c", 0, 1200, noodles),
  ]
  links = [Link { from: "b", to: "c" }, Link { from: "a", to: "b" }]
  var track = Track.new(Mall.new(in_a_row, links[..each(1, 2)]))
  fix = fix_for(edit track, 0, here)
  expect fix.area.spots.map(each => each.place.name) == ["a", "b"]
  expect see(edit track, 2, noodles) == "c"
}

// A track that gave up after its first fix would meet every claim.
test "a courier who stands at a spot keeps their fix, after any silence" (seed: u32) {
  var rng = random.new(seed)
  odd = Oddity.new(30, 0, edit rng)
  mall = Mall.new(odd.spots, odd.links)
  for spot in odd.spots {
    var track = Track.new(mall, odd.min_beacons), time = Moment.epoch()
    :found(first) = track.update(Scan { time, readings: spot.readings }) else continue
    for gap in [0s, 1us, 1s, 8s, 9s, 24h, 1s] {
      time += gap
      answer = track.update(Scan { time, readings: spot.readings })
      expect answer is :found(fix) and fix.floor == first.floor and fix.rides.is_empty()
    }
  }
}
