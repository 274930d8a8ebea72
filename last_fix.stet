// What a track keeps of its last fix, and the Fix that an app gets from that.
part of locator

// A spot that trails the best by this much isn't part of the likely area.
const likely_lag = 72

// If the fix is weak, `weak_since` is the time of the first in its run of weak fixes. A pickup
// has no scan, and so no `strengths`.
type LastFix {
  time: Moment,
  floor: Int,
  candidates: List<Candidate>,
  strengths: Strengths?,
  weak_since: Moment?,
}

fn LastFix.trip(self, layout: read Plan, now: Moment) -> Trip {
  Trip { plan: layout, starts: @candidates, then: @time, now }
}

// The strengths are the scan's.
fn LastFix.is_repeated_by(self, scan: Scan, strengths: Strengths, mall: Mall) -> Bool {
  proved require strengths.are_from(mall.signals.beacons.names, scan.readings)
  claim result == @is_for(scan, mall)

  scan.time == @time and @strengths is some(heard) and strengths.are_same(heard)
}

// The candidates are best first.
fn likely_part(candidates: [Candidate]) -> [Candidate] {
  proved require choice.is_shortlist(candidates)
  claim result.size > 0
    and result.is_prefix_of(candidates)
    and every each in result { each.cost < likely_lag }

  candidates[..candidates.find_where(each => each.cost >= likely_lag) else candidates.size]
}

// The last fix, with these as its rides.
fn Track.fix_after(self, hops: [Hop]) -> Fix {
  proved require @last is not none and every hop in hops { hop.is_listed(@mall.plan) }
  claim are_rides_of(result.rides, hops, @mall.plan)
  claim every start: Int {
    if reach.are_rides_between(@mall.plan, hops, start, result.floor) {
      result.was_reached_from(start, @mall.plan)
    }
  }

  layout = @mall.plan
  rides =
    hops.map(hop => Ride { from: layout.place(hop.from), to: layout.place(hop.to), way: hop.way })

  Fix { ..@last_fix(), rides }
}

// The last fix, without its rides.
fn Track.last_fix(self) -> Fix {
  proved require @last is not none
  claim @last is some(last) and result.nearest == @mall.plan.places[last.candidates[0].spot]
  claim result.is_on_one_floor(@mall.plan)
  claim if @last?.candidates.size == 1 { result.is_pinpoint() }

  last = @last else panic("there's been a fix")
  spots = likely_part(last.candidates).map(each => Likely {
    place: @mall.plan.place(each.spot),
    weight: likely_lag - each.cost,
    extent_cm: @mall.plan.extent_cm(each.spot),
  })

  Fix {
    floor: last.floor,
    nearest: spots[0].place,
    area: area.around(spots),
    rides: [],
    moved_beacons: @suspects.names(@mall.signals),
  }
}
