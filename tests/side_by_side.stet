// Runs a track beside the plain version, for the tests and for bench/compare.stet.
import ../locator { Answer, BadPickup, Fix, Mall, Request, Track }
import ./malls/oddities { Oddity, Pickup }
import ./plain_track { PlainTrack }

type Outcome = taken(Fix) | refused(BadPickup)

fn outcome(confirm: fn() -> Fix fails BadPickup) -> Outcome {
  :taken(confirm() catch e { return :refused(e) })
}

// Gives both the scans, each after its own pickups if there are any, and describes the first answer
// that differs. The track's directions have to start at its last fix, and if there are no pickups,
// `locate` has to give its last answer.
pub fn first_difference(odd: Oddity, pickups: [List<Pickup>] = []) -> Text? {
  mall = Mall.new(odd.spots, odd.links)
  var track = Track.new(mall, odd.min_beacons)
  var model = PlainTrack.new(odd.spots, odd.links, odd.min_beacons)
  var answer = Answer.unknown(:too_few_beacons), last: (Fix, Moment)? = none
  for i, scan in odd.scans {
    if not pickups.is_empty() {
      for each in pickups[i] {
        expected = outcome(() => model.confirm_pickup(each.counter, each.time, mall))
        given = outcome(() => track.confirm_pickup(each.counter, each.time))
        if given != expected {
          return "a pickup before scan {i} gets {given}, not {expected}"
        }

        if expected is :taken(fix) { last = (fix, each.time) }
      }
    }

    answer = model.update(scan)
    given = track.update(scan)
    if given != answer { return "scan {i} gets {given}, not {answer}" }
    if answer is :found(fix) { last = (fix, scan.time) }
    if last is some((fix, time)) and not directions_start_at(fix, time, track) {
      return "after scan {i}, directions don't start at the last fix"
    }
  }

  if not pickups.is_empty() { return none }
  located = mall.locate(odd.scans, odd.min_beacons)
  if located == answer { none } else { "locate gives {located}, not {answer}" }
}

fn directions_start_at(fix: Fix, time: Moment, track: Track) -> Bool {
  track.route(time + 30s, Request {}) is :found(route)
    and route.start == fix.nearest
    and route.fix_time == time
}
