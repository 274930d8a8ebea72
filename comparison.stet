// Compares one scan with the survey, in as much detail as each question needs.
//
// Every block starts with a rough bound, which none of its spots' scores is under. If that doesn't
// settle a question, the block gets a closer bound, and if that doesn't either, it's scored.
part fitting, proofs/comparison

import masks
import ./bounds { Bounds, in_bound_units }
import ./kernel { Height, Lane, Row, Scored, Scratch, base, lanes, zero_bias }
import ./query { Query }
import ./signals { Known, Signals, spots_in_a_region }

pub type Comparison {
  pub readonly query: Query,
  row_numbers: List<u32> = [],  // For each block that's been fetched, each beacon's row
  regions: List<Progress>,
  tiles: List<Tile> = [],
  scratch: Scratch,
  fetch_count: Size = 0,
  least_found: Int = Int.max_value(),  // The least score in any tile
}
  claim kernel.is_padded(@scratch, @query.known.beacons.size)
    and @regions.size == @query.signals.regions.size
  claim have_fetched(@query, @regions, @row_numbers, @fetch_count)

// Each mask has a bit for each of a region's blocks.
data Progress {
  bounds: Bounds = [u16(0); lanes],
  rows_of: [u32; lanes] = [u32(0); lanes],  // Which list in `row_numbers` is a fetched block's
  tile_of: [u32; lanes] = [u32(0); lanes],
  in_range: u64 = 0,  // It heard one of the scan's beacons.
  fetched: u64 = 0,
  rough: u64 = 0,  // It may yet get a closer bound.
  unscored: u64 = 0,
}

// A block's scores, and the least of them.
data Tile { scored: Scored, block: Size, least: Int }

// These are how many blocks a scan fetches and scores, at most in the usual case. Larger numbers
// only take longer.
const usual_fetches = 32
const usual_tiles = 8

pub simd fn Comparison.new(signals: read Signals, take known: Known) -> Comparison {
  proved require known.is_from(signals.beacons.names, known.scan)
  claim identical(result.query.signals, signals) and identical(result.query.known, old known)

  scratch = kernel.new_scratch(known.beacons.size)
  query = Query.new(signals, known)
  var regions = List.filled(signals.regions.size, Progress {})
  for number, region in signals.regions {
    edit progress = regions[number]
    (progress.in_range, progress.bounds) = query.bound_region(number)
    progress.rough = progress.in_range
    progress.unscored = u64.max_value() >> (lanes - region.blocks.size)
  }

  var comparison = Comparison { query, regions, scratch }
  comparison.row_numbers.reserve(usual_fetches * comparison.query.width())
  comparison.tiles.reserve(usual_tiles)
  comparison
}

pub fn Comparison.score(edit self, spot: Size) -> Int {
  slot = @query.signals.slot_of[spot]
  tile = @tile_for(slot / lanes)
  @tiles[tile].scored.scores[slot % lanes]
}

// Returns a spot's score, unless that's more than the limit.
pub fn Comparison.score_up_to(edit self, spot: Size, limit: Int) -> Int? {
  if limit < 0 or not @may_reach(@query.signals.slot_of[spot] / lanes, limit) { return none }
  score = @score(spot)
  if score <= limit { score } else { none }
}

// Whether every spot scores at least this much.
pub fn Comparison.all_score_at_least(edit self, least: Int) -> Bool {
  @look_under(least - 1, 0)
  @least_found >= least
}

pub data Match { spot: u32, score: Int }

// The spot with the least score, or the survey's first of them. The survey has to have a spot.
pub fn Comparison.best_match(edit self) -> Match {
  if @tiles.is_empty() { _ = @tile_for(@likeliest_block()) }
  @look_under(@least_found, 0)
  @scored_up_to(@least_found).min_by(each => each.spot) else panic("some spot has that score")
}

// Every spot whose score is within `lag` of the least, in no order.
pub fn Comparison.matches(edit self, lag: Size) -> List<Match> {
  best = @best_match()
  @look_under(best.score + lag, lag)
  @scored_up_to(best.score + lag)
}

// Returns a score for each spot, in the survey's order.
pub fn Comparison.scores(edit self) -> List<Int> {
  var scores =
    @query.signals.beacon_counts.map(count => kernel.worst_score(@query.known.beacons.size, count))
  for block in 0..scores.size.ceil_div(lanes) {
    if (@regions[block / lanes].in_range >> (block % lanes)) & 1 == 0 { continue }
    scored = @score_block(block)
    for lane, spot in @query.signals.spot_at.chunk_up_to(block, lanes) {
      scores[spot] = scored.scores[lane]
    }
  }

  scores
}

// Scores each block that may have a spot at or under the limit, and within `lag` of the least. Each
// stage is done for all of the blocks before the next, so that their waits for memory overlap.
simd fn Comparison.look_under(edit self, limit: Int, lag: Size) {
  if limit < 0 { return }
  most = in_bound_units(limit)
  var open = List<Size>()
  open.reserve(lanes)
  for number, progress in @regions {
    var left = masks.bitmask_x64(k => progress.bounds[k] <= most) & progress.unscored
    while left != 0 {
      open.push(number * lanes + masks.first_set_bit(left))
      left = masks.clear_first_set_bit(left)
    }
  }

  for block in open { @fetch(block) }
  for block in open { @refine(block) }
  for block in open {
    if @bound(block) <= in_bound_units(min(limit - lag, @least_found) + lag) { @add_tile(block) }
  }
}

inline fn Comparison.bound(self, block: Size) -> u16 {
  @regions[block / lanes].bounds[block % lanes]
}

// Returns false only if all of the block's spots score more than the limit.
inline fn Comparison.may_reach(edit self, block: Size, limit: Int) -> Bool {
  if @bound(block) > in_bound_units(limit) { return false }
  @fetch(block)
  @refine(block)
  @bound(block) <= in_bound_units(limit)
}

// Finds the block's rows for the scan's beacons, and starts to load them.
simd fn Comparison.fetch(edit self, block: Size) {
  claim @has_fetched(block)
  claim every other: Size { not (old self).has_fetched(other) or @has_fetched(other) }

  (number, lane) = (block / lanes, block % lanes)
  edit progress = @regions[number]
  if (progress.fetched >> lane) & 1 == 1 { return }
  progress.fetched |= u64(1) << lane

  start = @row_numbers.size
  progress.rows_of[lane] = u32(@fetch_count)
  @fetch_count += 1
  @row_numbers.grow_by(@query.width(), 0)
  @query.find_rows(block, edit @row_numbers[start..])
}

inline fn Comparison.fetched_rows(self, block: Size) -> [u32] {
  claim not @has_fetched(block) or @query.are_rows_of(block, result)

  @row_numbers.chunk(@regions[block / lanes].rows_of[block % lanes], @query.width())
}

// Gives a fetched block its closer bound.
simd fn Comparison.refine(edit self, block: Size) {
  proved require @has_fetched(block)
  claim every other: Size { @has_fetched(other) == (old self).has_fetched(other) }

  (number, lane) = (block / lanes, block % lanes)
  if (@regions[number].rough >> lane) & 1 == 0 { return }
  bound = @query.bound_block(block, @fetched_rows(block))
  @regions[number].bounds[lane] = bound
  @regions[number].rough &= ~(u64(1) << lane)
}

simd fn Comparison.likeliest_block(self) -> Size {
  var best = (u16.max_value(), 0)
  for number, progress in @regions {
    var least = u16.max_value()
    for k in 0..lanes { least = min(least, progress.bounds[k]) }
    lane = masks.first_set_bit(masks.bitmask_x64(k => progress.bounds[k] == least))
    if least < best.0 { best = (least, number * lanes + lane) }
  }

  best.1
}

simd fn Comparison.scored_up_to(self, limit: Int) -> List<Match> {
  var found = List<Match>()
  for tile in @tiles {
    if tile.least > limit { continue }
    var left = masks.bitmask_x64(k => tile.scored.scores[k] <= limit)
    while left != 0 {
      lane = masks.first_set_bit(left)
      left = masks.clear_first_set_bit(left)
      found.push(Match {
        spot: @query.signals.spot_at[tile.block * lanes + lane],
        score: tile.scored.scores[lane],
      })
    }
  }

  found
}

// Returns where a block's scores are in `tiles`, and works them out if that's needed.
inline fn Comparison.tile_for(edit self, block: Size) -> u32 {
  if (@regions[block / lanes].unscored >> (block % lanes)) & 1 == 1 { @add_tile(block) }
  @regions[block / lanes].tile_of[block % lanes]
}

simd fn Comparison.add_tile(edit self, block: Size) {
  var scored = @score_block(block)

  // The last block may have lanes with no spot.
  for lane in @query.signals.spot_at.size - block * lanes..lanes {
    scored.scores[lane] = Int.max_value()
  }

  var least = Int.max_value()
  for k in 0..lanes { least = min(least, scored.scores[k]) }
  @least_found = min(@least_found, least)

  edit progress = @regions[block / lanes]
  others = ~(u64(1) << (block % lanes))
  (progress.rough, progress.unscored) = (progress.rough & others, progress.unscored & others)
  progress.tile_of[block % lanes] = u32(@tiles.size)
  @tiles.push(Tile { scored, block, least })
}

inline fn Comparison.score_block(edit self, block: Size) -> Scored {
  @fetch(block)
  numbers = @row_numbers.chunk(@regions[block / lanes].rows_of[block % lanes], @query.width())
  @query.score_block(block, numbers, edit @scratch)
}
