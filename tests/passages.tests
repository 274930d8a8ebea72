// A spot with no readings is a passage: only somewhere to pass through.
import random { Rng }
import ../locator { Answer, Link, Mall, Place, Reading, Scan, Spot, Track, Way }
import ./helpers { at, each_second, fix_for, readings, see, spot, story, text_of, walks }
import ./malls/oddities { Oddity }
import ./malls/two_floors

const door = "a-50 b-60 c-70 d-80"
const deli = "a-55 b-60 c-70 d-75"

test "a spot with no readings can be walked through" {
  links = [Link { from: "door", to: "tunnel" }, Link { from: "tunnel", to: "lobby" }]
  var track = Track.new(Mall.new(two_floors.spots() + [spot("tunnel", 0, 1200, "")], links))
  expect see(edit track, 0, two_floors.door) == "door"
  expect see(edit track, 8, two_floors.lobby) == "lobby"
}

test "a courier is followed across a spot with no readings" {
  counter = "a-56 b-54 c-76 d-74"
  mall = Mall.new(
    [spot("Door", 0, 0, door), spot("Passage", 0, 1000, ""), spot("Counter", 0, 2000, counter)],
    [Link { from: "Door", to: "Passage" }, Link { from: "Passage", to: "Counter" }],
  )

  expect story(mall, each_second(0, 9, door) + each_second(10, 59, counter)) == "0 Door, 11 Counter"
}

test "a passage at a bend holds a courier back no more than one walk does" {
  spots = [spot("Door", 0, 0, door), spot("Bend", 0, 400, ""), spot("Deli", 0, 800, deli)]
  links = each(walks([("Door", "Bend"), ("Bend", "Deli")]), walks([("Door", "Deli")]))
  scans = each_second(0, 29, door) + each_second(30, 60, deli)
  expect story(Mall.new(spots, links), scans) == "0 Door, 31 Deli"
}

test "a passage that outscores every surveyed spot doesn't spoil a fix, and keeps its score" {
  (count, score) = each((17, 340), (16, 320))
  more = List.filled_by(count, i => "wifi{i}-55").join(" ")
  mall = Mall.new([spot("Passage", 3, 90_000, ""), spot("Door", 0, 0, "{door} {more}")], [])
  expect mall.scores(readings(door)) == [320, score]
  expect story(mall, each_second(0, 30, door)) == "0 Door"
}

test "after a pickup at a passage, a scan is out of reach until a surveyed spot is in reach" {
  spots = [spot("Door", 0, 0, door), spot("Bend", 0, 400, ""), spot("Kiosk", 0, 6000, "")]
  var track = Track.new(Mall.new(spots, walks([("Door", "Bend"), ("Bend", "Kiosk")])))
  _ = track.confirm_pickup("Kiosk", Moment.epoch())
  for scan in each_second(0, 20, door) {
    expected = if scan.time.seconds() < 20 { "out_of_reach" } else { "Door" }
    expect text_of(track.update(scan)) == expected
  }
}

test "a passage shrinks the circle, and the way through it still takes its time" {
  far = "a-80 b-70 c-60 d-50"
  ends = [spot("Door", 0, 0, door), spot("Deli", 0, 3000, far)]
  var direct = Track.new(Mall.new(ends, walks([("Door", "Deli")])))
  expect fix_for(edit direct, 0, door).area.radius_cm == 1500

  by_bend = walks([("Door", "Bend"), ("Bend", "Deli")])
  var track = Track.new(Mall.new(ends[..] + [spot("Bend", 0, 600, "")], by_bend))
  expect fix_for(edit track, 0, door).area.radius_cm == 300
  expect track.update(Scan { time: at(10) - 1ms, readings: readings(far) })
    == :unknown(:out_of_reach)

  fix = fix_for(edit track, 10, far)
  expect fix.nearest.name == "Deli" and fix.area.radius_cm == 1200
}

test "a mall of nothing but passages knows no beacons, and still takes pickups" {
  spots = [spot("Door", 0, 0, ""), spot("Deli", 1, 0, "")]
  var track = Track.new(Mall.new(spots, [Link { from: "Door", to: "Deli", way: :escalator }]))
  expect see(edit track, 0, door) == "too_few_beacons"
  expect text_of(:found(track.confirm_pickup("Door", at(1)))) == "Door"
  expect see(edit track, 2, door) == "too_few_beacons"
  expect text_of(:found(track.confirm_pickup("Deli", at(3)))) == "Deli by escalator from Door"
  expect track.confirm_pickup("Door", at(4)) fails :no_ride(1, 0)
}

// The phone misses many of each spot's beacons, so a passage can score as well as the right spot.
fn half_heard(edit rng: Rng) -> Oddity {
  var odd = Oddity.new(16, 20, edit rng)
  for edit each in odd.spots {
    if each.readings.is_empty() { continue }
    for i in 0..rng.below(30) { each.readings.push(Reading { beacon: "wifi {i}", dbm: -20 }) }
  }

  odd
}

test "passages that lead nowhere change no answer, wherever they're listed" (seed: u32) {
  var rng = random.new(seed)
  odd = half_heard(edit rng)
  var spots = copy odd.spots
  for i in 0..rng.between(1, 70) {
    floor = odd.spots[rng.below(odd.spots.size)].place.floor + rng.below(2)
    spots.insert(rng.below(spots.size + 1), spot("passage {i}", floor, 0, ""))
  }

  var bare = Track.new(Mall.new(odd.spots, odd.links), odd.min_beacons)
  var track = Track.new(Mall.new(spots, odd.links), odd.min_beacons)
  for scan in odd.scans { expect track.update(scan) == bare.update(scan) }
}

// Cuts each link in up to four, by passages on the way. A ride is any one of the pieces.
fn with_passages(odd: Oddity, edit rng: Rng) -> Mall {
  places = Map.of(odd.spots, each => (copy each.place.name, copy each.place))
  var spots = copy odd.spots, links = List<Link>()
  for link in odd.links {
    var here = copy places[link.from]
    end = places[link.to]
    for left in reverse 0..rng.between(1, 4) {
      floor = if rng.chance(0.5) { here.floor } else { end.floor }
      x_cm = here.x_cm + (end.x_cm - here.x_cm) / 12 * 3 * i32(rng.below(5))
      next = if left == 0 {
        copy end
      } else {
        Place { ..end, name: "via {spots.size}", floor, x_cm }
      }

      if left > 0 { spots.push(Spot { place: next, readings: [] }) }
      way = if next.floor == here.floor { Way.walk } else { link.way }
      links.push(Link { from: here.name, to: next.name, way })
      here = next
    }
  }

  Mall.new(spots, links)
}

// The circle's radius and the rides' ends depend on the passages, so they're left out.
fn gist(answer: Answer) -> Text {
  :found(fix) = answer else return text_of(answer)
  "{fix.area.spots.map(each => "{each.place.name}: {each.weight}")} {fix.moved_beacons}"
}

test "a way through passages is as good as one link that takes as long" (seed: u32) {
  var rng = random.new(seed)
  var odd = Oddity.lingering(60, edit rng)

  // Each 3 cm takes just 10 ms, so a link's pieces add up to its time exactly.
  for edit each in odd.spots {
    (each.place.x_cm, each.place.y_cm) = (each.place.x_cm / 3 * 3, 0)
  }

  var direct = Track.new(Mall.new(odd.spots, odd.links))
  var track = Track.new(with_passages(odd, edit rng))
  for scan in odd.scans { expect gist(track.update(scan)) == gist(direct.update(scan)) }
}

test "a scan's fix has no passage in its area" (seed: u32) {
  var rng = random.new(seed)
  odd = half_heard(edit rng)
  passages = odd.spots.filter(each => each.readings.is_empty()).map(each => copy each.place)
  var track = Track.new(Mall.new(odd.spots, odd.links), odd.min_beacons)
  for scan in odd.scans {
    :found(fix) = track.update(scan) else continue
    expect not fix.area.spots.any(each => passages.has(each.place))
  }
}
