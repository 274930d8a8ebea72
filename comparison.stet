// Compares one scan with the survey.
import ./kernel { Entry, Scored, Scratch, base, lanes, zero_bias }
import ./signals { Known, Signals }

pub type Comparison {
  signals: read Signals,
  pub readonly known: Known,
  entries: List<Entry>,  // For each region in turn, one for each known beacon
  in_range: List<u64>,   // For each region, the blocks that heard any of them
  scratch: Scratch,
}

pub fn Comparison.new(signals: read Signals, take known: Known) -> Comparison {
  count = known.beacons.size
  var entries = List.filled(signals.regions.size * count, Entry {})
  var in_range = List.filled(signals.regions.size, u64(0))
  for i, beacon in known.beacons {
    for entry in signals.entries[signals.entry_starts[beacon]..signals.entry_starts[beacon + 1]] {
      entries[entry.region * count + i] = entry
      in_range[entry.region] |= entry.blocks
    }
  }

  Comparison { signals, known, entries, in_range, scratch: kernel.new_scratch(count) }
}

// Returns a score for each spot, in the survey's order.
pub fn Comparison.scores(edit self) -> List<Int> {
  var scores = @signals.beacon_counts.map(count => kernel.worst_score(@known.beacons.size, count))
  for block in 0..scores.size.ceil_div(lanes) {
    if (@in_range[block / lanes] >> (block % lanes)) & 1 == 0 { continue }
    scored = @score_block(block)
    for lane, spot in @signals.spot_at.chunk_up_to(block, lanes) {
      scores[spot] = scored.scores[lane]
    }
  }

  scores
}

fn Comparison.score_block(edit self, block: Size) -> Scored {
  region = @signals.regions[block / lanes]
  kernel.score_block(
    region.rows,
    block % lanes,
    region.surveyed[block % lanes],
    @entries.chunk(block / lanes, @known.beacons.size),
    @known.heights,
    edit @scratch,
  )
}

// How far a heard beacon is from what a spot's survey says, in dB, once the phone's bias is
// removed. If the surveyor didn't hear it there, that's how far it stands above the faintest one
// they did.
pub data Gap { db: Int, is_surveyed: Bool }

// Returns a gap for each known beacon, or none if the spot has no beacon in common with the scan.
pub fn Comparison.gaps(edit self, spot: Size) -> List<Gap>? {
  slot = @signals.slot_of[spot]
  (block, lane) = (slot / lanes, slot % lanes)
  bias = @score_block(block).biases[lane]
  if bias == 0 { return none }

  rows = @signals.regions[block / lanes].rows
  entries = @entries.chunk(block / lanes, @known.beacons.size)
  List.filled_by(entries.size, i => {
    height = Int(@known.heights[i]) - bias + zero_bias
    match rows[entries[i].row(block % lanes)][lane] {
      0 => Gap { db: max(height, 0), is_surveyed: false }
      surveyed => Gap { db: (height + base - surveyed).abs(), is_surveyed: true }
    }
  })
}

// Noise and a hand over the phone seldom make a gap this large.
pub fn Gap.is_wild(self) -> Bool { @db >= 15 }

// Whether the scan could have been taken at this spot. Some spot always has the best score, even
// for a scan from the parking lot, so that alone doesn't say.
pub fn Comparison.fits(edit self, spot: Size, min_beacons: Int) -> Bool {
  gaps = @gaps(spot) else return false
  gaps.count(gap => gap.is_surveyed) >= min_beacons
    and 3 * gaps.count(gap => gap.is_wild()) <= gaps.size
}
