// The proof that a block's rows have the terms of its spots.
part of query

import ../region { Heard }
import ../terms/scoring { Pairing }
import ./scores

spec fn are_probes(probes: [Probe], heights: [Height]) -> Bool {
  probes.size >= heights.size
    and probes.size % bounds.batch_size == 0
    and every i, probe in probes {
      probe == if i < heights.size { Probe.new(heights[i]) } else { kernel.padding }
    }
}

// Each region has an entry for each of the beacons, and then empty ones.
spec fn have_found(
  heard_by: [u64],
  peak_rows: [u32],
  width: Int,
  survey: Signals,
  beacons: [u32],
) -> Bool {
  heard_by.size == survey.regions.size * width
    and peak_rows.size == heard_by.size
    and every number, each in survey.regions {
      every i in 0..width {
        (blocks, peak_row) = (heard_by[number * width + i], peak_rows[number * width + i])
        if i < beacons.size {
          each.finds(beacons[i], blocks, peak_row)
        } else {
          blocks == 0 and peak_row == 0
        }
      }
    }
}

pub spec fn Query.are_rows_of(self, block: Int, numbers: [u32]) -> Bool {
  0 <= block * lanes < @slot_count()
    and numbers.size == @probes.size
    and every i, number in numbers {
      at = block / lanes * @probes.size + i
      number == kernel.row_for(@heard_by[at], @peak_rows[at], block % lanes)
    }
}

spec fn Query.heard_at(self, slot: Int) -> [Heard] { signals.heard_in(@signals.regions, slot) }

spec fn Query.pairing_at(self, slot: Int) -> Pairing {
  @signals.pairing(@signals.spot_at.get(slot) else 0, @known.scan)
}

// Whether this is the phone's bias at the spot in a slot, as the kernel stores it.
pub spec fn Query.is_bias_at(self, slot: Int, bias: Int) -> Bool {
  opaque

  claim if result { (bias != 0) == @shares_at(slot) }

  kernel.is_bias(scores.terms_of(@known, @heard_at(slot)), bias)
}

// Whether the spot in a slot has a beacon in common with the scan.
pub spec fn Query.shares_at(self, slot: Int) -> Bool {
  opaque

  kernel.count_under(scores.terms_of(@known, @heard_at(slot)), 255) != 0
}

pub proof fn unshared_is_far(query: Query, slot: Int) {
  require 0 <= slot < query.slot_count(), not query.shares_at(slot)
  claim query.score_at(slot) >= query.unshared_score()

  (block, lane) = (slot / lanes, slot % lanes)
  cells = kernel.column(query.signals.regions[block / lanes].blocks[block % lanes].surveyed, lane)
  prove every term in scores.terms_of(query.known, query.heard_at(slot)) { term.cell == 0 }
  scores.unshared_is_worst(query.pairing_at(slot), query.known, query.heard_at(slot), cells)
}

// No one beacon's gap costs more than the spot's whole score.
pub proof fn gaps_are_in_score(query: Query, slot: Int, numbers: [u32], bias: Int) {
  require 0 <= slot < query.slot_count()
  require query.are_rows_of(slot / lanes, numbers), query.is_bias_at(slot, bias)

  spec rows = query.signals.regions[slot / lanes / lanes].rows
  claim every i, height in query.known.heights {
    term = kernel.Term { height, cell: kernel.cell_at(rows, numbers[i], slot % lanes) }
    term.is_valid() and heard_weight * term.gap(bias) <= query.score_at(slot)
  } by {
    terms_agree(query, slot / lanes, numbers, slot % lanes)
    scores.gap_is_in_score(query.pairing_at(slot), query.known, query.heard_at(slot), bias, i)
  }
}

// What the survey has for a lane that holds a spot.
proof fn lane_of(query: Query, block: Int, lane: kernel.Lane) {
  spec slot = block * lanes + lane

  require 0 <= block, slot < query.slot_count()

  spec home = query.signals.regions[block / lanes]
  spec heard = query.heard_at(slot)
  spec cells = kernel.column(home.blocks[block % lanes].surveyed, lane)
  claim scores.agree(query.pairing_at(slot), query.known, heard)
  claim heard == region.heard_at(home.spots, block % lanes, lane)
  claim region.is_column_of(cells, heard) and kernel.are_cells(cells)
  claim home.least_silences[block % lanes] <= home.blocks[block % lanes].silences[lane]
  claim heard_weight * home.blocks[block % lanes].silences[lane]
    <= kernel.missed_costs(cells, bounds.past_cut)
  claim heard_weight * home.least_worst[block % lanes]
    <= kernel.max_gap * region.beacons_in(heard).size
}

proof fn terms_agree(query: Query, block: Int, numbers: [u32], lane: kernel.Lane) {
  spec slot = block * lanes + lane

  require query.are_rows_of(block, numbers), slot < query.slot_count()

  spec rows = query.signals.regions[block / lanes].rows
  spec count = query.known.beacons.size
  spec terms = scores.terms_of(query.known, query.heard_at(slot))
  claim kernel.terms_in(rows, numbers[..count], query.probes[..count], lane) == terms
  claim kernel.terms_in(rows, numbers, query.probes, lane)[..count] == terms
  claim bounds.is_lined_up(rows, numbers, query.probes, count, lane)

  lane_of(query, block, lane)
  prove every i in 0..count { kernel.cell_at(rows, numbers[i], lane) == terms[i].cell }
}

proof fn rows_bound_block(query: Query, block: Int, numbers: [u32], bound: Int) {
  require query.are_rows_of(block, numbers)

  spec home = query.signals.regions[block / lanes]

  require block % lanes < home.blocks.size

  spec count = query.known.beacons.size
  spec silent = home.blocks[block % lanes].silences

  require every k in 0..lanes {
    if bounds.is_lined_up(home.rows, numbers, query.probes, count, k) {
      bounds.is_bound(
        bound,
        kernel.terms_in(home.rows, numbers, query.probes, k)[..count],
        silent[k],
        false,
      )
    }
  }

  claim query.is_bound(block, bound)

  prove every slot in block * lanes..min((block + 1) * lanes, query.slot_count()) {
    heard_weight * bound <= query.score_at(slot)
  } by {
    k = slot - block * lanes
    lane_of(query, block, k)
    terms_agree(query, block, numbers, k)
    heard = query.heard_at(slot)
    cells = kernel.column(home.blocks[block % lanes].surveyed, k)
    scores.bound_is_safe(
      query.pairing_at(slot),
      query.known,
      heard,
      cells,
      scores.terms_of(query.known, heard),
      silent[k],
      false,
      bound,
    )
  }
}

// The spot in lane `k` of one of a region's blocks heard nothing above that block's peaks.
proof fn is_under_peaks(
  query: Query,
  number: Int,
  lane: kernel.Lane,
  k: kernel.Lane,
  peaks: [u32],
) {
  spec (width, slot) = (query.probes.size, (number * lanes + lane) * lanes + k)

  require 0 <= number < query.signals.regions.size, slot < query.slot_count()
  require peaks.size == width,
    every i, peak in peaks { peak == query.peak_rows[number * width + i] }

  spec home = query.signals.regions[number]
  spec heard = query.heard_at(slot)
  spec tops = kernel.terms_in(home.rows, peaks, query.probes, lane)[..query.known.beacons.size]
  claim bounds.are_under(scores.terms_of(query.known, heard), tops, true)

  prove heard == region.heard_at(home.spots, lane, k)
  prove every i, beacon in query.known.beacons {
    region.cell_in(heard, beacon) <= kernel.cell_at(home.rows, peaks[i], lane)
  } by {
    prove home.finds(beacon, query.heard_by[number * width + i], peaks[i])
  }
}

proof fn peaks_bound_block(query: Query, number: Int, lane: kernel.Lane, peaks: [u32], bound: Int) {
  require 0 <= number < query.signals.regions.size

  spec width = query.probes.size

  require peaks.size == width,
    every i, peak in peaks { peak == query.peak_rows[number * width + i] }

  spec home = query.signals.regions[number]
  spec count = query.known.beacons.size
  spec tops = kernel.terms_in(home.rows, peaks, query.probes, lane)[..count]

  require if bounds.is_lined_up(home.rows, peaks, query.probes, count, lane) {
    bounds.is_bound(bound, tops, home.least_silences[lane], true)
  }

  spec block = number * lanes + lane
  claim query.is_bound(block, bound)

  prove bounds.is_lined_up(home.rows, peaks, query.probes, count, lane)
  prove every slot in block * lanes..min((block + 1) * lanes, query.slot_count()) {
    heard_weight * bound <= query.score_at(slot)
  } by {
    k = slot - block * lanes
    lane_of(query, block, k)
    is_under_peaks(query, number, lane, k, peaks)  // An importer's release needs this step.
    heard = query.heard_at(slot)
    cells = kernel.column(home.blocks[lane].surveyed, k)
    scores.bound_is_safe(
      query.pairing_at(slot),
      query.known,
      heard,
      cells,
      tops,
      home.least_silences[lane],
      true,
      bound,
    )
  }
}

proof fn unheard_block(query: Query, number: Int, lane: kernel.Lane, bound: Int) {
  require 0 <= number < query.signals.regions.size

  spec width = query.probes.size

  require every i in 0..width { not has_bit(query.heard_by[number * width + i], lane) }

  spec home = query.signals.regions[number]

  require bound <= home.least_worst[lane] + kernel.max_gap * query.known.beacons.size

  spec block = number * lanes + lane
  claim query.is_out_of_range(block) and query.is_bound(block, bound)

  prove every slot in block * lanes..min((block + 1) * lanes, query.slot_count()) {
    count = region.beacons_in(query.heard_at(slot)).size
    query.score_at(slot) == kernel.max_gap * (heard_weight * query.known.beacons.size + count)
      and heard_weight * bound <= query.score_at(slot)
  } by {
    k = slot - block * lanes
    lane_of(query, block, k)
    cells = kernel.column(home.blocks[lane].surveyed, k)
    prove every i, beacon in query.known.beacons {
      region.cell_in(query.heard_at(slot), beacon) == 0
    } by {
      (blocks, peak_row) = (query.heard_by[number * width + i], query.peak_rows[number * width + i])
      prove home.finds(beacon, blocks, peak_row) and kernel.row_for(blocks, peak_row, lane) == 0
    }

    scores.unshared_is_worst(query.pairing_at(slot), query.known, query.heard_at(slot), cells)
  }
}
