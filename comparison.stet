// Compares one scan with the survey, in as much detail as each question needs.
//
// Every block starts with a rough bound, which none of its spots' scores is under. If that doesn't
// settle a question, the block gets a closer bound, and if that doesn't either, it's scored.
part fitting

import masks
import ./bounds { Bounds, in_bound_units }
import ./kernel { Height, Lane, Probe, Row, Scored, Scratch, base, lanes, zero_bias }
import ./signals { Known, Signals, spots_in_a_region }

// The lists for the scan's beacons are all as long as `probes`, and are kept end to end.
pub type Comparison {
  signals: read Signals,
  pub readonly known: Known,
  probes: List<Probe> = [],     // One for each known beacon, and then padding
  heard_by: List<u64>,          // For each region, the blocks that heard each beacon
  peak_rows: List<u32>,         // For each region, each beacon's row of peaks
  row_numbers: List<u32> = [],  // For each block that's been fetched, each beacon's row
  regions: List<Progress>,
  tiles: List<Tile> = [],
  scratch: Scratch,
  fetch_count: Size = 0,
  least_found: Int = Int.max_value(),  // The least score in any tile
}

// Each mask has a bit for each of a region's blocks.
data Progress {
  bounds: Bounds = [u16(0); lanes],
  rows_of: [u32; lanes] = [u32(0); lanes],  // Which list in `row_numbers` is a fetched block's
  tile_of: [u32; lanes] = [u32(0); lanes],
  in_range: u64 = 0,  // It heard one of the scan's beacons.
  fetched: u64 = 0,
  rough: u64 = 0,  // It may yet get a closer bound.
  unscored: u64 = 0,
}

// A block's scores, and the least of them.
data Tile { scored: Scored, block: Size, least: Int }

// These are how many regions hear a beacon, and how many blocks a scan fetches and scores, at most
// in the usual case. Larger numbers only take longer.
const usual_regions = 4
const usual_fetches = 32
const usual_tiles = 8

pub simd fn Comparison.new(signals: read Signals, take known: Known) -> Comparison {
  for beacon in known.beacons { signals.entries.prefetch(signals.entry_starts[beacon]) }

  width = known.beacons.size.round_up(bounds.batch_size)
  var comparison = Comparison {
    signals,
    scratch: kernel.new_scratch(known.beacons.size),
    heard_by: List.filled(signals.regions.size * width, u64(0)),
    peak_rows: List.filled(signals.regions.size * width, u32(0)),
    regions: List.filled(signals.regions.size, Progress {}),
    known,
  }

  comparison.probes.reserve_exact(width)
  for height in comparison.known.heights { comparison.probes.push(Probe.new(height)) }
  comparison.probes.grow_to(width, kernel.padding)
  comparison.row_numbers.reserve(usual_fetches * width)
  comparison.tiles.reserve(usual_tiles)
  comparison.find_beacons()
  for number in 0..signals.regions.size { comparison.bound_roughly(number) }
  comparison
}

// Fills in where the beacons were heard, and starts to load their peaks.
inline fn Comparison.find_beacons(edit self) {
  width = @probes.size
  for i, beacon in @known.beacons {
    entries = @signals.entries[@signals.entry_starts[beacon]..@signals.entry_starts[beacon + 1]]

    // The last entry is repeated if there are few, which is quicker than a mispredicted branch.
    for j in 0..max(entries.size, usual_regions) {
      entry = entries[min(j, entries.size - 1)]
      @heard_by[entry.region * width + i] = entry.blocks
      @peak_rows[entry.region * width + i] = entry.peak_row
    }
  }

  for number, region in @signals.regions {
    for row in @peak_rows.chunk(number, width) { region.rows[row].prefetch(0) }
  }
}

inline fn Comparison.bound_roughly(edit self, number: Size) {
  region = @signals.regions[number]
  (heard_count, width) = (@known.beacons.size, @probes.size)
  var in_range: u64 = 0
  for blocks in @heard_by.chunk(number, width) { in_range |= blocks }

  edit progress = @regions[number]
  (progress.in_range, progress.rough) = (in_range, in_range)
  progress.unscored = u64.max_value() >> (lanes - region.blocks.size)

  // A block that's out of range has only worst scores.
  none_shared = in_bound_units(kernel.worst_score(heard_count, 0))
  for k in 0..lanes {
    progress.bounds[k] = region.least_worst[k].saturating_add(none_shared)
  }

  if in_range == 0 { return }

  peaks = @peak_rows.chunk(number, width)
  rough = bounds.of_region(region.rows, peaks, region.least_silences, @probes, heard_count)
  for k in 0..lanes {
    progress.bounds[k] = if (in_range >> k) & 1 == 1 { rough[k] } else { progress.bounds[k] }
  }
}

pub fn Comparison.score(edit self, spot: Size) -> Int {
  slot = @signals.slot_of[spot]
  tile = @tile_for(slot / lanes)
  @tiles[tile].scored.scores[slot % lanes]
}

// Returns a spot's score, unless that's more than the limit.
pub fn Comparison.score_up_to(edit self, spot: Size, limit: Int) -> Int? {
  if limit < 0 or not @may_reach(@signals.slot_of[spot] / lanes, limit) { return none }
  score = @score(spot)
  if score <= limit { score } else { none }
}

// Whether every spot scores at least this much.
pub fn Comparison.all_score_at_least(edit self, least: Int) -> Bool {
  @look_under(least - 1, 0)
  @least_found >= least
}

pub data Match { spot: u32, score: Int }

// The spot with the least score, or the survey's first of them. The survey has to have a spot.
pub fn Comparison.best_match(edit self) -> Match {
  if @tiles.is_empty() { _ = @tile_for(@likeliest_block()) }
  @look_under(@least_found, 0)
  @scored_up_to(@least_found).min_by(each => each.spot) else panic("some spot has that score")
}

// Every spot whose score is within `lag` of the least, in no order.
pub fn Comparison.matches(edit self, lag: Size) -> List<Match> {
  best = @best_match()
  @look_under(best.score + lag, lag)
  @scored_up_to(best.score + lag)
}

// Returns a score for each spot, in the survey's order.
pub fn Comparison.scores(edit self) -> List<Int> {
  var scores = @signals.beacon_counts.map(count => kernel.worst_score(@known.beacons.size, count))
  for block in 0..scores.size.ceil_div(lanes) {
    if (@regions[block / lanes].in_range >> (block % lanes)) & 1 == 0 { continue }
    scored = @score_block(block)
    for lane, spot in @signals.spot_at.chunk_up_to(block, lanes) {
      scores[spot] = scored.scores[lane]
    }
  }

  scores
}

// Scores each block that may have a spot at or under the limit, and within `lag` of the least. Each
// stage is done for all of the blocks before the next, so that their waits for memory overlap.
simd fn Comparison.look_under(edit self, limit: Int, lag: Size) {
  if limit < 0 { return }
  most = in_bound_units(limit)
  var open = List<Size>()
  open.reserve(lanes)
  for number, progress in @regions {
    var left = masks.bitmask_x64(k => progress.bounds[k] <= most) & progress.unscored
    while left != 0 {
      open.push(number * lanes + masks.first_set_bit(left))
      left = masks.clear_first_set_bit(left)
    }
  }

  for block in open { @fetch(block) }
  for block in open { @refine(block) }
  for block in open {
    if @bound(block) <= in_bound_units(min(limit - lag, @least_found) + lag) { @add_tile(block) }
  }
}

inline fn Comparison.bound(self, block: Size) -> u16 {
  @regions[block / lanes].bounds[block % lanes]
}

// Returns false only if all of the block's spots score more than the limit.
inline fn Comparison.may_reach(edit self, block: Size, limit: Int) -> Bool {
  if @bound(block) > in_bound_units(limit) { return false }
  @fetch(block)
  @refine(block)
  @bound(block) <= in_bound_units(limit)
}

// Finds the block's rows for the scan's beacons, and starts to load them.
simd fn Comparison.fetch(edit self, block: Size) {
  (number, lane) = (block / lanes, block % lanes)
  edit progress = @regions[number]
  if (progress.fetched >> lane) & 1 == 1 { return }
  progress.fetched |= u64(1) << lane

  (width, start) = (@probes.size, @row_numbers.size)
  progress.rows_of[lane] = u32(@fetch_count)
  @fetch_count += 1
  @row_numbers.grow_by(width, 0)
  region = @signals.regions[number]
  region.blocks.prefetch(lane)
  heard_by = @heard_by.chunk(number, width)
  peak_rows = @peak_rows.chunk(number, width)
  edit numbers = @row_numbers[start..]
  for i in 0..width {
    numbers[i] = kernel.row_number(heard_by[i], peak_rows[i], lane)
  }

  for row in numbers { region.rows[row].prefetch(0) }
}

inline fn Comparison.fetched_rows(self, block: Size) -> [u32] {
  @row_numbers.chunk(@regions[block / lanes].rows_of[block % lanes], @probes.size)
}

// Gives a fetched block its closer bound.
simd fn Comparison.refine(edit self, block: Size) {
  (number, lane) = (block / lanes, block % lanes)
  if (@regions[number].rough >> lane) & 1 == 0 { return }
  region = @signals.regions[number]
  bound = bounds.of_block(
    region.rows,
    @fetched_rows(block),
    region.blocks[lane].silences,
    @probes,
    @known.beacons.size,
  )
  @regions[number].bounds[lane] = bound
  @regions[number].rough &= ~(u64(1) << lane)
}

simd fn Comparison.likeliest_block(self) -> Size {
  var best = (u16.max_value(), 0)
  for number, progress in @regions {
    var least = u16.max_value()
    for k in 0..lanes { least = min(least, progress.bounds[k]) }
    lane = masks.first_set_bit(masks.bitmask_x64(k => progress.bounds[k] == least))
    if least < best.0 { best = (least, number * lanes + lane) }
  }

  best.1
}

simd fn Comparison.scored_up_to(self, limit: Int) -> List<Match> {
  var found = List<Match>()
  for tile in @tiles {
    if tile.least > limit { continue }
    var left = masks.bitmask_x64(k => tile.scored.scores[k] <= limit)
    while left != 0 {
      lane = masks.first_set_bit(left)
      left = masks.clear_first_set_bit(left)
      found.push(Match {
        spot: @signals.spot_at[tile.block * lanes + lane],
        score: tile.scored.scores[lane],
      })
    }
  }

  found
}

// Returns where a block's scores are in `tiles`, and works them out if that's needed.
inline fn Comparison.tile_for(edit self, block: Size) -> u32 {
  if (@regions[block / lanes].unscored >> (block % lanes)) & 1 == 1 { @add_tile(block) }
  @regions[block / lanes].tile_of[block % lanes]
}

simd fn Comparison.add_tile(edit self, block: Size) {
  var scored = @score_block(block)

  // The last block may have lanes with no spot.
  for lane in @signals.spot_at.size - block * lanes..lanes { scored.scores[lane] = Int.max_value() }
  var least = Int.max_value()
  for k in 0..lanes { least = min(least, scored.scores[k]) }
  @least_found = min(@least_found, least)

  edit progress = @regions[block / lanes]
  others = ~(u64(1) << (block % lanes))
  (progress.rough, progress.unscored) = (progress.rough & others, progress.unscored & others)
  progress.tile_of[block % lanes] = u32(@tiles.size)
  @tiles.push(Tile { scored, block, least })
}

inline fn Comparison.score_block(edit self, block: Size) -> Scored {
  @fetch(block)
  region = @signals.regions[block / lanes]
  surveyed = region.blocks[block % lanes].surveyed
  for row in 0..surveyed.size { surveyed[row].prefetch(0) }
  heard_count = @known.beacons.size
  numbers = @row_numbers.chunk(@regions[block / lanes].rows_of[block % lanes], @probes.size)
  kernel.score_block(
    region.rows,
    surveyed,
    numbers[..heard_count],
    @probes[..heard_count],
    edit @scratch,
  )
}
