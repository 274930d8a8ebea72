// Compares one scan with the survey, in as much detail as each question needs.
//
// Every block starts with a rough bound, which none of its spots' scores is under. If that doesn't
// settle a question, the block gets a closer bound, and if that doesn't either, it's scored.
part fitting, proofs/comparison

import masks
import ./bounds { Bounds, in_bound_units }
import ./kernel { Height, Lane, Row, Scored, Scratch, base, lanes, zero_bias }
import ./proofs/ranks { rank }
import ./query { Query }
import ./signals { Known, Signals, spots_in_a_region }

pub type Comparison {
  pub readonly query: Query,
  row_numbers: List<u32> = [],  // For each block that's been fetched, each beacon's row
  regions: List<Progress>,
  tiles: List<Tile> = [],
  scratch: Scratch,
  fetch_count: Size = 0,
  least_found: Int = Int.max_value(),  // The least score in any tile
}
  claim kernel.is_padded(@scratch, @query.known.beacons.size)
    and @scratch.size == @query.known.beacons.size.ceil_div(4)
    and @regions.size == @query.signals.regions.size
  claim have_fetched(@query, @regions, @row_numbers, @fetch_count)
  claim are_counted(@regions, @fetch_count, @tiles.size) and @least_found >= 0
  claim are_bounded(@query, @regions)
  claim are_scored(@query, @regions, @tiles) and is_least(@least_found, @tiles)
  claim every method { @has_kept(old self) }
  claim every pub method {
    every spot: u32 { @is_scored(spot) or not (old self).is_scored(spot) }
  }

// Spots are ranked by this, which puts a passage last. Only `scores` gives a passage's own score.
pub spec fn Comparison.ranking_score(self, spot: Int) -> Int {
  @query.signals.ranking_score(spot, @query.known.scan)
}

pub spec fn Comparison.is_passage(self, spot: Int) -> Bool { @query.signals.is_passage(spot) }

pub spec fn Comparison.has_best(self) -> Bool {
  any spot in 0..@spot_count() { not @is_passage(spot) }
}

pub spec fn Comparison.is_best(self, best: Int) -> Bool {
  0 <= best < @spot_count()
    and every spot in 0..@spot_count() { @ranking_score(best) <= @ranking_score(spot) }
}

// Of the spots with the least score, it's the survey's first.
pub spec fn Comparison.is_first_best(self, best: Int) -> Bool {
  @is_best(best) and every spot in 0..best { @ranking_score(best) < @ranking_score(spot) }
}

pub spec fn Comparison.spot_count(self) -> Int { @query.signals.spots.size }

// Each mask has a bit for each of a region's blocks.
data Progress {
  bounds: Bounds = [u16(0); lanes],
  rows_of: [u32; lanes] = [u32(0); lanes],  // Which list in `row_numbers` is a fetched block's
  tile_of: [u32; lanes] = [u32(0); lanes],
  in_range: u64 = 0,  // It heard one of the scan's beacons.
  fetched: u64 = 0,
  rough: u64 = 0,  // It may yet get a closer bound.
  unscored: u64 = 0,
}

// A block's ranking scores, and the least of them.
data Tile { scored: Scored, block: Size, least: Int }

// These are how many blocks a scan fetches and scores, at most in the usual case. Larger numbers
// only take longer.
const usual_fetches = 32
const usual_tiles = 8

pub simd fn Comparison.new(signals: read Signals, take known: Known) -> Comparison {
  proved require signals.has_recognized(known)
  claim identical(result.query.signals, signals) and identical(result.query.known, old known)

  scratch = kernel.new_scratch(known.beacons.size)
  query = Query.new(signals, known)
  var regions = List.filled(signals.regions.size, Progress {})
  for number, region in signals.regions {
    invariant regions.size == signals.regions.size and are_bounded(query, regions[..number])
    invariant are_scored(query, regions[..number], [])

    edit progress = regions[number]
    (progress.in_range, progress.bounds) = query.bound_region(number)
    progress.rough = progress.in_range
    progress.unscored = u64.max_value() >> (lanes - region.blocks.size)
  }

  var comparison = Comparison { query, regions, scratch }
  comparison.row_numbers.reserve(usual_fetches * comparison.query.width())
  comparison.tiles.reserve(usual_tiles)
  comparison
}

// One spot's score, just as `scores` gives it. It can't be asked of a passage.
pub fn Comparison.score(edit self, spot: Size) -> Int {
  proved require spot < @spot_count() and not @is_passage(spot)
  claim result == @query.signals.score(spot, @query.known.scan)
  claim result == @ranking_score(spot) and @is_scored(spot)

  @find_ranking_score(spot)
}

inline fn Comparison.find_ranking_score(edit self, spot: Size) -> Int {
  proved require spot < @spot_count()
  claim result == @ranking_score(spot) and @is_scored(spot)

  slot = @query.signals.slot_of[spot]
  tile = @tile_for(slot / lanes)
  @tiles[tile].scored.scores[slot % lanes]
}

// Returns a spot's score, unless that's more than the limit. A passage is over any real limit.
pub fn Comparison.score_up_to(edit self, spot: Size, limit: Int) -> Int? {
  proved require spot < @spot_count()
  claim if @ranking_score(spot) <= limit {
    result == @ranking_score(spot) and @is_scored(spot)
  } else {
    result is none
  }

  if limit < 0 or not @may_reach(@query.signals.slot_of[spot] / lanes, limit) { return none }
  score = @find_ranking_score(spot)
  if score <= limit { score } else { none }
}

// Whether every spot but the passages scores at least this much.
pub fn Comparison.all_score_at_least(edit self, least: Int) -> Bool {
  proved require least > Int.min_value()
  claim result == every spot in 0..@spot_count() { @ranking_score(spot) >= least }

  @look_under(least - 1, 0)
  proof is_least_score(self, min(least - 1, @least_found))
  @least_found >= least
}

pub data Match { spot: u32, score: Int }

// The spot with the least score, or the survey's first of them. It's never a passage.
pub fn Comparison.best_match(edit self) -> Match {
  proved require @has_best()
  claim result.spot < @spot_count() and result.score == @ranking_score(result.spot)
  claim @is_first_best(result.spot) and not @is_passage(result.spot)
  claim @least_found == result.score and @is_scored(result.spot)

  if @tiles.is_empty() { _ = @tile_for(@likeliest_block()) }
  @look_under(@least_found, 0)
  proof is_least_score(self, @least_found)
  @scored_up_to(@least_found).min_by(each => each.spot) else panic("some spot has that score")
}

// Every spot whose score is within `lag` of the least, in no order, and with no passages.
pub fn Comparison.matches(edit self, lag: Size) -> List<Match> {
  proved require @has_best()
  claim any best in 0..@spot_count() {
    @is_best(best) and @are_all_up_to(result, @ranking_score(best) + lag)
  }

  best = @best_match()
  @look_under(best.score + lag, lag)
  proof is_least_score(self, -1)
  prove @least_found == best.score
  @scored_up_to(best.score + lag)
}

// Whether these are the spots that score no more than the limit, with their scores.
pub spec fn Comparison.are_all_up_to(self, found: [Match], limit: Int) -> Bool {
  @are_exact(found, limit) and every spot in 0..@spot_count() {
    @ranking_score(spot) > limit or any each in found { each.spot == spot }
  }
}

// Returns a score for each spot, in the survey's order.
pub fn Comparison.scores(edit self) -> List<Int> {
  claim result.size == @spot_count()
    and every spot, score in result { score == @query.signals.score(spot, @query.known.scan) }

  heard_count = @query.known.beacons.size
  var scores = @query.signals.beacon_counts.map(count => kernel.worst_score(heard_count, count))
  spec worst = scores
  spec spot_at = @query.signals.spot_at
  for block in 0..scores.size.ceil_div(lanes) {
    invariant @has_kept(old self) and scores.size == worst.size
    invariant every slot, spot in spot_at {
      scores[spot] == if slot < block * lanes { @query.score_at(slot) } else { worst[spot] }
    }

    if (@regions[block / lanes].in_range >> (block % lanes)) & 1 == 0 {
      prove @query.is_out_of_range(block)
      continue
    }

    scored = @score_block(block)
    for lane, spot in @query.signals.spot_at.chunk_up_to(block, lanes) {
      invariant scores.size == worst.size and every slot, each in spot_at {
        scores[each]
          == if slot < block * lanes + lane { @query.score_at(slot) } else { worst[each] }
      }

      scores[spot] = scored.scores[lane]
    }
  }

  scores
}

// Scores each block that may have a spot at or under the limit, and within `lag` of the least. Each
// stage is done for all of the blocks before the next, so that their waits for memory overlap.
simd fn Comparison.look_under(edit self, limit: Int, lag: Size) {
  claim @least_found <= old @least_found and @has_scored_up_to(min(limit, @least_found + lag))

  if limit < 0 { return }
  open = @open_blocks(in_bound_units(limit))
  spec before = self
  for i, block in open {
    invariant @has_kept(before) and every j in 0..i { @has_fetched(open[j]) }

    @fetch(block)
  }

  for block in open {
    invariant @has_kept(before) and every each in open { @has_fetched(each) }

    @refine(block)
  }

  for i, block in open {
    invariant @has_kept(before) and every j in 0..i {
      @has_scored(open[j]) or @is_over(open[j], min(limit, @least_found + lag))
    }

    if @bound(block) <= in_bound_units(min(limit - lag, @least_found) + lag) {
      _ = @tile_for(block)
    }
  }
}

// The blocks that haven't been scored, and whose bounds are no more than this.
inline fn Comparison.open_blocks(self, most: u16) -> List<Size> {
  claim every block in result { block * lanes < @query.slot_count() }
  claim every number, progress in @regions {
    every k in 0..lanes {
      not has_bit(progress.unscored, k)
        or progress.bounds[k] > most
        or any block in result { block == number * lanes + k }
    }
  }

  var open = List<Size>()
  open.reserve(lanes)
  for number, progress in @regions {
    var left = masks.bitmask_x64(k => progress.bounds[k] <= most) & progress.unscored
    while left != 0 {
      invariant every done in 0..number { has_opened(@regions[done], done, most, open, 0) }
      invariant every block in open { block * lanes < @query.slot_count() }
      invariant every k in 0..lanes { not has_bit(left, k) or has_bit(progress.unscored, k) }
      invariant has_opened(progress, number, most, open, left)

      open.push(number * lanes + masks.first_set_bit(left))
      left = masks.clear_first_set_bit(left)
    }
  }

  open
}

inline fn Comparison.bound(self, block: Size) -> u16 {
  proved require block * lanes < @query.slot_count()
  claim @query.is_bound(block, result)

  @regions[block / lanes].bounds[block % lanes]
}

// Returns false only if all of the block's spots score more than the limit.
inline fn Comparison.may_reach(edit self, block: Size, limit: Int) -> Bool {
  proved require limit >= 0
  proved require block * lanes < @query.slot_count()
  claim result or @is_over(block, limit)

  if @bound(block) > in_bound_units(limit) { return false }
  @fetch(block)
  @refine(block)
  @bound(block) <= in_bound_units(limit)
}

// Finds the block's rows for the scan's beacons, and starts to load them.
simd fn Comparison.fetch(edit self, block: Size) {
  proved require block * lanes < @query.slot_count()
  claim @has_fetched(block)

  (number, lane) = (block / lanes, block % lanes)
  edit progress = @regions[number]
  if (progress.fetched >> lane) & 1 == 1 { return }
  proof ranks.differs_at(progress.fetched, progress.fetched | (u64(1) << lane), lane)
  progress.fetched |= u64(1) << lane

  start = @row_numbers.size
  progress.rows_of[lane] = u32(@fetch_count)
  @fetch_count += 1
  @row_numbers.grow_by(@query.width(), 0)
  @query.find_rows(block, edit @row_numbers[start..])
}

inline fn Comparison.fetched_rows(self, block: Size) -> [u32] {
  proved require @has_fetched(block)
  claim @query.are_rows_of(block, result)

  @row_numbers.chunk(@regions[block / lanes].rows_of[block % lanes], @query.width())
}

// Gives a fetched block its closer bound.
simd fn Comparison.refine(edit self, block: Size) {
  proved require @has_fetched(block)

  (number, lane) = (block / lanes, block % lanes)
  if (@regions[number].rough >> lane) & 1 == 0 { return }
  bound = @query.bound_block(block, @fetched_rows(block))
  @regions[number].bounds[lane] = bound
  @regions[number].rough &= ~(u64(1) << lane)
}

simd fn Comparison.likeliest_block(self) -> Size {
  claim result == 0 or result * lanes < @query.slot_count()

  var best = (u16.max_value(), 0)
  for number, progress in @regions {
    var least = u16.max_value()
    for k in 0..lanes { least = min(least, progress.bounds[k]) }
    lowest = masks.bitmask_x64(k => progress.bounds[k] == least) & progress.unscored
    if least < best.0 and lowest != 0 {
      best = (least, number * lanes + masks.first_set_bit(lowest))
    }
  }

  best.1
}

simd fn Comparison.scored_up_to(self, limit: Int) -> List<Match> {
  proved require limit < Int.max_value()
  claim not @has_scored_up_to(limit) or @are_all_up_to(result, limit)

  var found = List<Match>()
  for i, tile in @tiles {
    invariant @are_exact(found, limit)
      and every j in 0..i { @has_listed(@tiles[j], limit, found, 0) }

    if tile.least > limit { continue }
    var left = masks.bitmask_x64(k => tile.scored.scores[k] <= limit)
    while left != 0 {
      invariant @are_exact(found, limit)
        and every j in 0..i { @has_listed(@tiles[j], limit, found, 0) }
      invariant @has_listed(tile, limit, found, left)
      invariant every k in 0..lanes { not has_bit(left, k) or tile.scored.scores[k] <= limit }

      lane = masks.first_set_bit(left)
      left = masks.clear_first_set_bit(left)
      found.push(Match {
        spot: @query.signals.spot_at[tile.block * lanes + lane],
        score: tile.scored.scores[lane],
      })
    }
  }

  proof if @has_scored_up_to(limit) { has_listed_all(self, limit, found) }
  found
}

// Returns where a block's scores are in `tiles`, and works them out if that's needed.
inline fn Comparison.tile_for(edit self, block: Size) -> u32 {
  proved require block * lanes < @query.slot_count()
  claim @has_scored(block)
  claim result < @tiles.size and @tiles[result].block == block

  if (@regions[block / lanes].unscored >> (block % lanes)) & 1 == 1 { @add_tile(block) }
  @regions[block / lanes].tile_of[block % lanes]
}

simd fn Comparison.add_tile(edit self, block: Size) {
  proved require not @has_scored(block)
  proved require block * lanes < @query.slot_count()
  claim @has_scored(block)

  scored = @score_block(block)
  tile = Tile.new(scored, block, @query.signals.passages[block])
  prove tile.is_from(@query)
  @least_found = min(@least_found, tile.least)

  edit progress = @regions[block / lanes]
  others = ~(u64(1) << (block % lanes))
  proof ranks.differs_at(progress.unscored & others, progress.unscored, block % lanes)
  (progress.rough, progress.unscored) = (progress.rough & others, progress.unscored & others)
  progress.tile_of[block % lanes] = u32(@tiles.size)
  @tiles.push(tile)
}

inline fn Tile.new(take scored: Scored, block: Size, passages: u64) -> Tile {
  spec scores = result.scored.scores
  claim result.block == block and result.scored.biases == old scored.biases
  claim every k in 0..lanes {
    scores[k] == if has_bit(passages, k) { Int.max_value() } else { (old scored).scores[k] }
  }

  claim scores.has(result.least) and every score in scores { result.least <= score }

  if passages != 0 {
    for k in 0..lanes {
      if (passages >> k) & 1 == 1 { scored.scores[k] = Int.max_value() }
    }
  }

  var least = Int.max_value()
  for k in 0..lanes {
    invariant if k == 0 {
      least == Int.max_value()
    } else {
      any j in 0..k { least == scored.scores[j] }
    }

    least = min(least, scored.scores[k])
  }

  Tile { scored, block, least }
}

inline fn Comparison.score_block(edit self, block: Size) -> Scored {
  proved require block * lanes < @query.slot_count()
  claim @has_fetched(block)
  claim every k in 0..lanes {
    block * lanes + k >= @query.slot_count()
      or result.scores[k] == @query.score_at(block * lanes + k)
  }

  @fetch(block)
  numbers = @row_numbers.chunk(@regions[block / lanes].rows_of[block % lanes], @query.width())
  @query.score_block(block, numbers, edit @scratch)
}
