// Notices beacons that keep disagreeing with the survey, at fixes where the others agree with it.
//
// A beacon that isn't heard is never blamed, since it may only be switched off. A suspect still
// takes part in the scores, where its cost is capped. If suspects were left out, a few wrong fixes
// could leave too few beacons for the track ever to recover.
import ./comparison { Comparison }
import ./signals { Signals }

const strikes_to_report = 3

// The limit lets a beacon be cleared soon after it's put back.
const max_strikes = 8

// A beacon that's within this many dB of the survey loses a strike.
const agreeing_gap = 5

// Each beacon's strikes, by its number.
pub type Suspects { strikes: Map<u32, Int> }

pub fn Suspects.new() -> Suspects { Suspects { strikes: Map() } }

// Judges a scan that was taken at one of these spots, which are likeliest first. A beacon only gets
// a strike if none of them explains it.
pub fn Suspects.observe(edit self, edit comparison: Comparison, spots: [u32]) {
  gaps = spots.filter_map(spot => comparison.gaps(spot))
  nearest = gaps.first() else panic("the scan fits the likeliest spot")
  for i, beacon in comparison.known.beacons {
    strikes = @strikes.get(beacon) else 0
    if gaps.all(at_spot => at_spot[i].is_wild()) {
      @strikes[beacon] = min(strikes + 1, max_strikes)
    } else if strikes > 0 and nearest[i].is_surveyed and nearest[i].db <= agreeing_gap {
      @strikes[beacon] = strikes - 1
    }
  }
}

// The names of the beacons that seem to have moved, in order.
pub fn Suspects.names(self, survey: Signals) -> List<Text> {
  var names = List<Text>()
  for beacon, strikes in @strikes {
    if strikes >= strikes_to_report { names.push(survey.beacons.names[beacon]) }
  }

  names.sort()
  names
}
