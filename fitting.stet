// Says whether a scan could have been taken at a spot, and which beacons disagree.
part of comparison

// How far a heard beacon is from what a spot's survey says, in dB, once the phone's bias is
// removed. If the surveyor didn't hear it there, that's how far it stands above the faintest one
// they did.
pub data Gap { db: Int, is_surveyed: Bool }

// How the scan compares with one spot, a beacon at a time.
pub type Gaps { rows: [Row], numbers: [u32], heights: [Height], lane: Lane, bias: Int }
  claim @numbers.size >= @heights.size and every number in @numbers { number < @rows.size }
  claim @bias.abs() <= zero_bias

pub spec fn Gaps.size(self) -> Int { @heights.size }

pub spec fn Gaps.are_tame(self) -> Bool {
  every i in 0..@size() { not @at(i).is_wild() }
}

// Returns none if the spot has no beacon in common with the scan. Its score must have been asked
// for.
pub inline fn Comparison.gaps(self, spot: Size) -> Gaps? {
  proved require @is_scored(spot)
  claim (result is not none) == @has_gaps(spot)
  claim if result is some(gaps) { gaps.size() == @query.known.beacons.size }
  claim if @ranking_score(spot) < close_score and @query.known.beacons.size > 0 {
    result is some(gaps) and gaps.are_tame()
  }

  slot = @query.signals.slot_of[spot]
  (number, block, lane) = (slot / spots_in_a_region, slot / lanes % lanes, slot % lanes)
  progress = @regions[number]
  if (progress.unscored >> block) & 1 == 1 { panic("the spot has been scored") }
  bias = @tiles[progress.tile_of[block]].scored.biases[lane]
  if bias == 0 { return none }

  rows = @query.signals.regions[number].rows
  proof query.gaps_are_in_score(@query, slot, @fetched_rows(slot / lanes), bias)
  Gaps {
    rows,
    numbers: @fetched_rows(slot / lanes),
    heights: @query.known.heights,
    lane,
    bias: Int(bias) - zero_bias,
  }
}

// The gap of the scan's known beacon at this position. Whether it was surveyed is a toss-up, so
// there's no branch on that.
pub inline fn Gaps.at(self, i: Size) -> Gap {
  proved require i < @size()

  surveyed = Int(@rows[@numbers[i]][@lane])
  is_surveyed = surveyed != 0
  above = @heights[i] - @bias - max(surveyed - base, 0)
  Gap { db: max(above, -above * Int(is_surveyed)), is_surveyed }
}

// Noise and a hand over the phone seldom make a gap this large.
const wild_gap = 15

pub fn Gap.is_wild(self) -> Bool { @db >= wild_gap }

// A spot that scores less than this always fits. Its heard beacons are off by under 6 dB in all.
pub const close_score = 24

pub spec fn Comparison.has_no_close_match(self) -> Bool {
  every spot in 0..@spot_count() { @ranking_score(spot) >= close_score }
}

// Whether the scan could have been taken at this spot. Some spot always has the best score, even
// for a scan from the parking lot, so that alone doesn't say.
pub fn Comparison.fits(edit self, spot: Size, min_beacons: Int) -> Bool {
  proved require 2 <= min_beacons <= @query.known.beacons.size
  claim if result { @has_gaps(spot) }
  proved require spot < @spot_count() and not @is_passage(spot)
  claim if @ranking_score(spot) < close_score { result }

  if @score(spot) < @least_misfit(min_beacons) { return true }
  gaps = @gaps(spot) else return false
  var surveyed = 0, wild = 0
  for i in 0..@query.known.beacons.size {
    gap = gaps.at(i)
    surveyed += Int(gap.is_surveyed)
    wild += Int(gap.is_wild())
  }

  surveyed >= min_beacons and 3 * wild <= @query.known.beacons.size
}

// Whether the best match fits, which a good enough score shows without finding it.
pub fn Comparison.best_match_fits(edit self, min_beacons: Int) -> Bool {
  proved require 2 <= min_beacons <= @query.known.beacons.size
  proved require @has_best()
  claim every spot in 0..@spot_count() {
    if @ranking_score(spot) < close_score { result }
  }

  claim if result { @shares_with_best() }

  proof if @least_found < @query.unshared_score() { close_match_shares(self) }
  @least_found < @least_misfit(min_beacons) or @fits(@best_match().spot, min_beacons)
}

// A spot that doesn't fit has so many unsurveyed beacons, or wild ones, that it scores this much.
fn Comparison.least_misfit(self, min_beacons: Int) -> Int {
  proved require 2 <= min_beacons <= @query.known.beacons.size
  claim close_score <= result <= @query.unshared_score()

  count = @query.known.beacons.size
  kernel.heard_weight
    * min(kernel.unsurveyed_gap * (count - min_beacons + 1), wild_gap * (count / 3 + 1))
}
