// One scan, laid out for the vector code. This runs that code on a region or a block, and says what
// its answers mean for the survey's spots.
part proofs/query

import ./bounds { Bounds, in_bound_units }
import ./kernel { Height, Probe, Row, Scored, Scratch, heard_weight, lanes }
import ./signals { Known, Signals }

// The lists for the scan's beacons are all as long as `probes`, and are kept end to end.
pub type Query {
  pub readonly signals: read Signals,
  pub readonly known: Known,
  probes: List<Probe>,   // One for each known beacon, and then padding
  heard_by: List<u64>,   // For each region, the blocks that heard each beacon
  peak_rows: List<u32>,  // For each region, each beacon's row of peaks
}
  claim @signals.has_recognized(@known) and are_probes(@probes, @known.heights)
  claim @probes.size < @known.beacons.size + bounds.batch_size
  claim have_found(@heard_by, @peak_rows, @probes.size, @signals, @known.beacons)

// The score that scoring.stet defines for the spot in a slot.
pub spec fn Query.score_at(self, slot: Int) -> Int {
  @signals.score(@signals.spot_at.get(slot) else 0, @known.scan)
}

pub spec fn Query.ranking_score_at(self, slot: Int) -> Int {
  spot = @signals.spot_at.get(slot) else return Int.max_value()
  @signals.ranking_score(spot, @known.scan)
}

pub spec fn Query.slot_count(self) -> Int { @signals.spot_at.size }

// A spot that shares no beacon with the scan scores at least this.
pub spec fn Query.unshared_score(self) -> Int {
  kernel.max_gap * heard_weight * @known.beacons.size
}

// Whether none of a block's spots scores under a bound.
pub spec fn Query.is_bound(self, block: Int, bound: Int) -> Bool {
  every slot in block * lanes..min((block + 1) * lanes, @slot_count()) {
    heard_weight * bound <= @score_at(slot)
  }
}

// Whether each of a block's spots has the score of one that shares no beacon with the scan.
pub spec fn Query.is_out_of_range(self, block: Int) -> Bool {
  every slot in block * lanes..min((block + 1) * lanes, @slot_count()) {
    count = @signals.beacon_counts.get(@signals.spot_at.get(slot) else 0) else 0
    @score_at(slot) == kernel.max_gap * (heard_weight * @known.beacons.size + count)
  }
}

// This is how many regions hear a beacon, at most in the usual case. More only takes longer.
const usual_regions = 4

pub inline fn Query.new(signals: read Signals, take known: Known) -> Query {
  proved require signals.has_recognized(known)
  claim identical(result.signals, signals) and identical(result.known, old known)

  for beacon in known.beacons { signals.entries.prefetch(signals.entry_starts[beacon]) }

  width = known.beacons.size.round_up(bounds.batch_size)
  var probes = List<Probe>()
  probes.reserve_exact(width)
  for height in known.heights { probes.push(Probe.new(height)) }
  probes.grow_to(width, kernel.padding)
  (heard_by, peak_rows) = find_beacons(signals, known.beacons, width)
  Query { signals, known, probes, heard_by, peak_rows }
}

// Returns where the beacons were heard, and starts to load their peaks.
inline fn find_beacons(survey: Signals, beacons: [u32], width: Size) -> (List<u64>, List<u32>) {
  proved require beacons.size <= width
    and every beacon in beacons { beacon < survey.beacons.names.size }
  claim have_found(result.0, result.1, width, survey, beacons)

  var heard_by = List.filled(survey.regions.size * width, u64(0))
  var peak_rows = List.filled(survey.regions.size * width, u32(0))
  for i, beacon in beacons {
    invariant have_found(heard_by, peak_rows, width, survey, beacons[..i])

    entries = survey.entries[survey.entry_starts[beacon]..survey.entry_starts[beacon + 1]]
    prove signals.are_entries_for(beacon, entries, survey.regions)
    spec (blocks_before, rows_before) = (heard_by, peak_rows)

    // The last entry is repeated if there are few, which is quicker than a mispredicted branch.
    for j in 0..max(entries.size, usual_regions) {
      invariant every number, region in survey.regions {
        every other in 0..width {
          at = number * width + other
          if other == i
              and any entry in entries[..min(j, entries.size)] { entry.region == number } {
            region.finds(beacon, heard_by[at], peak_rows[at])
          } else {
            heard_by[at] == blocks_before[at] and peak_rows[at] == rows_before[at]
          }
        }
      }

      entry = entries[min(j, entries.size - 1)]
      heard_by[entry.region * width + i] = entry.blocks
      peak_rows[entry.region * width + i] = entry.peak_row
    }
  }

  for number, region in survey.regions {
    for row in peak_rows.chunk(number, width) { region.rows[row].prefetch(0) }
  }

  (heard_by, peak_rows)
}

pub inline fn Query.width(self) -> Size { @probes.size }

// Returns which of a region's blocks heard one of the scan's beacons, and a rough bound for each.
pub inline fn Query.bound_region(self, number: Size) -> (u64, Bounds) {
  proved require number < @signals.regions.size
  claim every k in 0..lanes {
    @is_bound(number * lanes + k, result.1[k])
      and (has_bit(result.0, k) or @is_out_of_range(number * lanes + k))
  }

  region = @signals.regions[number]
  (heard_count, width) = (@known.beacons.size, @probes.size)
  var in_range: u64 = 0
  for blocks in @heard_by.chunk(number, width) { in_range |= blocks }

  // A block that's out of range has only worst scores.
  none_shared = in_bound_units(kernel.worst_score(heard_count, 0))
  var least = [u16(0); lanes]
  for k in 0..lanes { least[k] = region.least_worst[k].saturating_add(none_shared) }
  prove every k in 0..lanes {
    if not has_bit(in_range, k) {
      @is_out_of_range(number * lanes + k) and @is_bound(number * lanes + k, least[k])
    }
  } by {
    unheard_block(self, number, k, least[k])
  }

  if in_range == 0 { return (in_range, least) }

  peaks = @peak_rows.chunk(number, width)
  rough = bounds.of_region(region.rows, peaks, region.least_silences, @probes, heard_count)
  prove every k in 0..lanes { @is_bound(number * lanes + k, rough[k]) } by {
    peaks_bound_block(self, number, k, peaks, rough[k])
  }

  for k in 0..lanes {
    least[k] = if (in_range >> k) & 1 == 1 { rough[k] } else { least[k] }
  }

  (in_range, least)
}

// Fills in a block's rows for the scan's beacons, and starts to load them.
pub inline fn Query.find_rows(self, block: Size, edit numbers: [u32]) {
  proved require block * lanes < @slot_count()
  proved require numbers.size == @width()
  claim @are_rows_of(block, numbers)

  (number, lane, width) = (block / lanes, block % lanes, @probes.size)
  region = @signals.regions[number]
  region.blocks.prefetch(lane)
  heard_by = @heard_by.chunk(number, width)
  peak_rows = @peak_rows.chunk(number, width)
  for i in 0..width {
    numbers[i] = kernel.row_number(heard_by[i], peak_rows[i], lane)
  }

  for row in numbers { region.rows[row].prefetch(0) }
}

pub inline fn Query.bound_block(self, block: Size, numbers: [u32]) -> u16 {
  proved require @are_rows_of(block, numbers)
  claim @is_bound(block, result)

  region = @signals.regions[block / lanes]
  silent = region.blocks[block % lanes].silences
  bound = bounds.of_block(region.rows, numbers, silent, @probes, @known.beacons.size)
  proof rows_bound_block(self, block, numbers, bound)
  bound
}

pub inline fn Query.score_block(
  self,
  block: Size,
  numbers: [u32],
  edit scratch: Scratch,
) -> Scored {
  proved require 4 * scratch.size <= u32.max_value()
  proved require @are_rows_of(block, numbers) and kernel.is_padded(scratch, @known.beacons.size)
  claim kernel.is_padded(scratch, @known.beacons.size)
  claim every k in 0..lanes {
    block * lanes + k >= @slot_count() or result.scores[k] == @score_at(block * lanes + k)
  }

  claim every k in 0..lanes {
    block * lanes + k >= @slot_count()
      or result.biases[k] != 0
      or result.scores[k] >= @unshared_score()
  }

  claim every k in 0..lanes {
    block * lanes + k >= @slot_count() or @is_bias_at(block * lanes + k, result.biases[k])
  }

  region = @signals.regions[block / lanes]
  surveyed = region.blocks[block % lanes].surveyed
  for row in 0..surveyed.size { surveyed[row].prefetch(0) }
  count = @known.beacons.size
  scored =
    kernel.score_block(region.rows, surveyed, numbers[..count], @probes[..count], edit scratch)
  prove every k in 0..lanes {
    if block * lanes + k < @slot_count() {
      scored.scores[k] == @score_at(block * lanes + k)
        and (scored.biases[k] != 0 or scored.scores[k] >= @unshared_score())
        and @is_bias_at(block * lanes + k, scored.biases[k])
    }
  } by {
    lane_of(self, block, k)
    terms_agree(self, block, numbers, k)
    scores.lane_is_exact(
      @pairing_at(block * lanes + k),
      @known,
      @heard_at(block * lanes + k),
      kernel.column(surveyed, k),
      scored.biases[k],
    )
    if scored.biases[k] == 0 {
      scores.unshared_is_worst(
        @pairing_at(block * lanes + k),
        @known,
        @heard_at(block * lanes + k),
        kernel.column(surveyed, k),
      )
    }
  }

  scored
}
