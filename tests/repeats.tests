// A phone hands back its cached scan when it has no new one.
import random
import ../locator { Answer, BadStrength, Fix, Link, Mall, Scan, Track }
import ./helpers { fix_for, scan_at, spot }
import ./malls/oddities { Oddity }

const door = "a-50 b-60 c-70 d-80"
const counter = "a-56 b-54 c-76 d-74"
const landing = "a-80 b-70 c-60 d-50"
const between = "a-52 b-58 c-72 d-78"

// It hears e 25 dB louder than the surveyor did.
const stray = "{door} e-60"

fn lone_door() -> Mall { Mall.new([spot("Door", 0, 0, "{door} e-85")], []) }

fn door_and_counter() -> Mall {
  spots = [spot("Door", 0, 0, door), spot("Counter", 0, 2000, counter)]
  Mall.new(spots, [Link { from: "Door", to: "Counter" }])
}

test "a stray reading that's repeated isn't a moved beacon" {
  var track = Track.new(lone_door())
  for second in [0, 0, 0, 1] {
    expect fix_for(edit track, second, stray).moved_beacons.is_empty()
  }

  expect fix_for(edit track, 2, stray).moved_beacons == ["e"]
}

test "a repeat is answered with the last fix, however often" {
  var track = Track.new(door_and_counter())
  first = fix_for(edit track, 0, between)
  expect first.area.spots.map(each => (copy each.place.name, each.weight))
    == [("Door", 72), ("Counter", 40)]
  expect (first.area.x_cm, first.area.y_cm, first.area.radius_cm) == (714, 0, 2286)

  again = each(between, "d-78 c-72 b-58 a-52 z-40", "b-90 {between} a-53")
  for _ in 0..5 { expect fix_for(edit track, 0, again) == first }
}

test "locate counts a scan once" {
  (mall, once) = (door_and_counter(), scan_at(0, between))
  expect mall.locate([once, once, once]) == mall.locate([once])
}

test "a repeat with a bad strength is refused" {
  var track = Track.new(door_and_counter())
  _ = fix_for(edit track, 0, between)
  expect track.update(scan_at(0, "{between} z-0")) fails BadStrength { beacon: "z", dbm: 0 }
}

test "a repeat has no rides" {
  spots = [spot("Door", 0, 0, door), spot("Landing", 1, 0, landing)]
  mall = Mall.new(spots, [Link { from: "Door", to: "Landing", way: :elevator }])
  var track = Track.new(mall)
  _ = fix_for(edit track, 0, door)
  arrived = fix_for(edit track, 30, landing)
  expect arrived.rides.size == 1

  again = Answer.found(Fix { ..arrived, rides: [] })
  expect track.update(scan_at(30, landing)) == again
  expect mall.locate([scan_at(30, landing), scan_at(0, door), scan_at(30, landing)]) == again
}

test "a scan is still a repeat after an unknown answer" {
  var track = Track.new(door_and_counter())
  first = fix_for(edit track, 0, between)
  expect track.update(scan_at(each(0, 5), "")) == :unknown(:too_few_beacons)
  expect fix_for(edit track, 0, between) == first
}

test "a different scan at the same time counts, and only the last fix's is remembered" {
  other = each(
    "a-49 b-59 c-69 d-79 e-59",  // Louder throughout
    "a-51 b-60 c-70 d-80 e-60",
    "b-60 c-70 d-80 e-60",
    "{stray} a-49",
  )

  var track = Track.new(lone_door())
  for heard in [stray, other] {
    expect fix_for(edit track, 0, heard).moved_beacons.is_empty()
  }

  expect fix_for(edit track, 0, stray).moved_beacons == ["e"]
}

test "a restart forgets the last fix's scan" {
  var track = Track.new(lone_door())
  for second in 0..3 { _ = fix_for(edit track, second, stray) }
  track.restart()
  for second in [2, 3] {
    expect fix_for(edit track, second, stray).moved_beacons.is_empty()
  }

  expect fix_for(edit track, 4, stray).moved_beacons == ["e"]
}

test "giving the last fix's scan again gets that fix, and changes no later answer" (seed: u32) {
  var rng = random.new(seed)
  odd = if rng.chance(0.5) { Oddity.new(16, 30, edit rng) } else { Oddity.lingering(40, edit rng) }
  var once = Track.new(Mall.new(odd.spots, odd.links), odd.min_beacons)
  var often = copy once, last: (Scan, Fix)? = none
  for scan in odd.scans {
    answer = once.update(scan)
    expect often.update(scan) == answer
    if answer is :found(fix) { last = (scan, Fix { ..fix, rides: [] }) }
    (cached, same_fix) = last else continue
    for _ in 0..rng.below(4) {
      expect often.update(oddities.repeat_of(cached, edit rng)) == :found(same_fix)
    }
  }
}
