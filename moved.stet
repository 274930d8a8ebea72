// Notices beacons that keep disagreeing with the survey, at fixes where the others agree with it.
//
// A beacon that isn't heard is never blamed, since it may only be switched off. A suspect still
// takes part in the scores, where its cost is capped. If suspects were left out, a few wrong fixes
// could leave too few beacons for the track ever to recover.
import ./comparison { Comparison }
import ./reach { Candidate }
import ./signals { Signals }

const strikes_to_report = 3

// The limit lets a beacon be cleared soon after it's put back.
const max_strikes = 8

// A beacon that's within this many dB of the survey loses a strike.
const agreeing_gap = 5

// The strikes of each beacon that has any, by its number.
pub type Suspects { strikes: Map<u32, Int> }
  claim every _, count in @strikes { 1 <= count <= max_strikes }

// Whether each suspect is one of this many beacons.
pub spec fn Suspects.are_within(self, beacon_count: Int) -> Bool {
  every beacon, _ in @strikes { beacon < beacon_count }
}

pub spec fn Suspects.is_empty(self) -> Bool { @strikes.is_empty() }

// No beacon has more strikes than it had before.
pub spec fn Suspects.are_no_worse(self, before: Suspects) -> Bool {
  every beacon, count in @strikes { count <= (before.strikes.get(beacon) else 0) }
}

pub fn Suspects.new() -> Suspects { Suspects { strikes: Map() } }

// Judges a scan that was taken at one of these spots, which are likeliest first. A beacon only gets
// a strike if none of them explains it. The track may be wrong, so nor must the scan's best spot.
pub fn Suspects.observe(edit self, edit comparison: Comparison, likely: [Candidate]) {
  spec beacon_count = (old comparison).query.signals.beacons.names.size
  proved require @are_within(beacon_count)
    and likely.size > 0
    and comparison.has_gaps(likely[0].spot)
  proved require comparison.has_best() and every each in likely { comparison.is_scored(each.spot) }
  claim @are_within(beacon_count)
  claim if any spot in 0..comparison.spot_count() { comparison.ranking_score(spot) == 0 } {
    @are_no_worse(old self)
  }

  // Most scans have no such beacon, and don't need their best spot found.
  wild = wild_at_all(comparison, likely)
  if not wild.is_empty() {
    best = comparison.best_match().spot
    for i in wild {
      if explains(comparison, best, i) { continue }
      edit strikes = @strikes.get_or_insert(comparison.query.known.beacons[i], 0)
      strikes = min(strikes + 1, max_strikes)
    }
  }

  nearest = comparison.gaps(likely[0].spot) else panic("the scan fits the likeliest spot")
  beacons = comparison.query.known.beacons
  for position in reverse 0..@strikes.size {
    invariant position <= @strikes.size

    beacon = copy @strikes.key_at(position)
    if not comparison.query.known.has(beacon) { continue }
    gap = nearest.at(beacons.find(beacon) else panic("the scan has it"))
    if gap.is_surveyed and gap.db <= agreeing_gap {
      @strikes.value_at(position) -= 1
      if @strikes.value_at(position) == 0 { @strikes.swap_remove(beacon) }
    }
  }
}

// The positions of the scan's beacons that none of the likely spots explains.
fn wild_at_all(comparison: Comparison, likely: [Candidate]) -> List<Size> {
  proved require likely.size > 0 and comparison.has_gaps(likely[0].spot)
  proved require every each in likely { comparison.is_scored(each.spot) }
  claim every i in result { i < comparison.query.known.beacons.size }

  nearest = comparison.gaps(likely[0].spot) else panic("the scan fits the likeliest spot")
  var wild = List<Size>()
  for i in 0..comparison.query.known.beacons.size {
    if nearest.at(i).is_wild() and not likely[1..].any(each => explains(comparison, each.spot, i)) {
      wild.push(i)
    }
  }

  wild
}

fn explains(comparison: Comparison, spot: Size, beacon_position: Size) -> Bool {
  proved require comparison.is_scored(spot)
    and beacon_position < comparison.query.known.beacons.size
  claim if comparison.ranking_score(spot) == 0 { result }

  comparison.gaps(spot) is some(gaps) and not gaps.at(beacon_position).is_wild()
}

// The names of the beacons that seem to have moved, in order.
pub fn Suspects.names(self, survey: Signals) -> List<Text> {
  proved require @are_within(survey.beacons.names.size)

  var names = List<Text>()
  for beacon, strikes in @strikes {
    if strikes >= strikes_to_report { names.push(survey.beacons.names[beacon]) }
  }

  names.sort()
  names
}
