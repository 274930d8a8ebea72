// Gives a track and the plain version the same scans and pickups.
import random { Rng }
import ../locator { BadPickup, Fix, Mall, Request, Track }
import ./oddities { Oddity }
import ./plain_track { PlainTrack }

type Outcome = taken(Fix) | refused(BadPickup)

fn outcome(confirm: fn() -> Fix fails BadPickup) -> Outcome {
  :taken(confirm() catch e { return :refused(e) })
}

// Whether their answers are all the same, and the track's directions start at its last fix.
pub fn answers_match(odd: Oddity, edit rng: Rng) -> Bool {
  mall = Mall.new(odd.spots, odd.links)
  var track = Track.new(mall, odd.min_beacons)
  var model = PlainTrack.new(odd.spots, odd.links, odd.min_beacons)
  var last: (Fix, Moment)? = none
  for i, pickups in oddities.odd_pickups(odd.spots, odd.scans, edit rng) {
    for each in pickups {
      expected = outcome(() => model.confirm_pickup(each.counter, each.time, mall))
      if outcome(() => track.confirm_pickup(each.counter, each.time)) != expected { return false }
      if expected is :taken(fix) { last = (fix, each.time) }
    }

    answer = model.update(odd.scans[i])
    if track.update(odd.scans[i]) != answer { return false }
    if answer is :found(fix) { last = (fix, odd.scans[i].time) }

    (fix, time) = last else continue
    :found(route) = track.route(time + 30s, Request {}) else return false
    if route.start != fix.nearest or route.fix_time != time { return false }
  }

  true
}
