// What a comparison's progress says about the scores.
part of comparison

spec fn Comparison.has_fetched(self, block: Int) -> Bool {
  block >= 0
    and @regions.get(block / lanes) is some(progress)
    and has_bit(progress.fetched, block % lanes)
}

spec fn have_fetched(scan: Query, regions: [Progress], row_numbers: [u32], count: Int) -> Bool {
  width = scan.width()
  row_numbers.size == count * width and every number, progress in regions {
    every k in 0..lanes {
      if has_bit(progress.fetched, k) {
        at = progress.rows_of[k]
        at < count
          and (at + 1) * width <= row_numbers.size
          and scan.are_rows_of(number * lanes + k, row_numbers[at * width..(at + 1) * width])
      }
    }
  }
}

spec fn Comparison.has_scored(self, block: Int) -> Bool {
  block >= 0
    and @regions.get(block / lanes) is some(progress)
    and not has_bit(progress.unscored, block % lanes)
}

// Nothing that was worked out has been lost.
pub spec fn Comparison.has_kept(self, before: Comparison) -> Bool {
  identical(@query, before.query) and @least_found <= before.least_found and every block: Size {
    (@has_fetched(block) or not before.has_fetched(block))
      and (@has_scored(block) or not before.has_scored(block))
  }
}

// No block is fetched or scored twice.
spec fn are_counted(regions: [Progress], fetch_count: Int, tile_count: Int) -> Bool {
  fetch_count <= regions.sum(progress => rank(progress.fetched, lanes))
    and tile_count + regions.sum(progress => rank(progress.unscored, lanes)) <= regions.size * lanes
}

spec fn are_bounded(scan: Query, regions: [Progress]) -> Bool {
  every number, progress in regions {
    every k in 0..lanes {
      block = number * lanes + k
      scan.is_bound(block, progress.bounds[k])
        and (has_bit(progress.in_range, k) or scan.is_out_of_range(block))
    }
  }
}

// Each block is either unscored or has a tile, and each tile is right.
spec fn are_scored(scan: Query, regions: [Progress], tiles: [Tile]) -> Bool {
  (every tile in tiles {
    tile.is_from(scan)
      and regions.get(tile.block / lanes) is some(progress)
      and not has_bit(progress.unscored, tile.block % lanes)
  })
    and every number, progress in regions {
      every k in 0..lanes {
        block = number * lanes + k
        if block * lanes >= scan.slot_count() {
          not has_bit(progress.unscored, k)
        } else if not has_bit(progress.unscored, k) {
          has_bit(progress.fetched, k)
            and tiles.get(progress.tile_of[k]) is some(tile)
            and tile.block == block
        }
      }
    }
}

spec fn Tile.is_from(self, scan: Query) -> Bool {
  first = @block * lanes
  first < scan.slot_count()
    and (any k in 0..lanes { @least == @scored.scores[k] })
    and every k in 0..lanes {
      @least <= @scored.scores[k]
        and (@scored.biases[k] != 0 or @scored.scores[k] >= scan.unshared_score())
        and @scored.scores[k] == scan.ranking_score_at(first + k)
        and (first + k >= scan.slot_count() or scan.is_bias_at(first + k, @scored.biases[k]))
    }
}

spec fn is_least(least: Int, tiles: [Tile]) -> Bool {
  (every tile in tiles { least <= tile.least })
    and (least == Int.max_value() or any tile in tiles { least == tile.least })
}

// Whether each of a block's spots scores more than the limit.
spec fn Comparison.is_over(self, block: Int, limit: Int) -> Bool {
  every slot in block * lanes..min((block + 1) * lanes, @query.slot_count()) {
    @query.score_at(slot) > limit
  }
}

// Whether every spot that scores no more than the limit is in a tile.
spec fn Comparison.has_scored_up_to(self, limit: Int) -> Bool {
  every slot in 0..@query.slot_count() {
    @query.score_at(slot) > limit or @has_scored(slot / lanes)
  }
}

spec fn has_opened(progress: Progress, number: Int, most: u16, open: [Size], left: u64) -> Bool {
  every k in 0..lanes {
    if has_bit(progress.unscored, k) and progress.bounds[k] <= most {
      has_bit(left, k) or any block in open { block == number * lanes + k }
    }
  }
}

spec fn Comparison.are_exact(self, found: [Match], limit: Int) -> Bool {
  every each in found {
    each.spot < @spot_count()
      and @is_scored(each.spot)
      and each.score == @ranking_score(each.spot) <= limit
  }
}

spec fn Comparison.has_listed(self, tile: Tile, limit: Int, found: [Match], left: u64) -> Bool {
  every k in 0..lanes {
    if tile.scored.scores[k] <= limit and not has_bit(left, k) {
      any each in found {
        @query.signals.spot_at.get(tile.block * lanes + k) == each.spot
      }
    }
  }
}

proof fn has_listed_all(comparison: Comparison, limit: Int, found: [Match]) {
  require comparison.has_scored_up_to(limit)
  require every tile in comparison.tiles { comparison.has_listed(tile, limit, found, 0) }
  claim every spot in 0..comparison.spot_count() {
    comparison.ranking_score(spot) > limit or any each in found { each.spot == spot }
  }

  prove every spot in 0..comparison.spot_count() {
    if comparison.ranking_score(spot) <= limit {
      any each in found { each.spot == spot }
    }
  } by {
    is_in_tile(comparison, limit, spot)
  }
}

proof fn is_least_score(comparison: Comparison, limit: Int) {
  require comparison.has_scored_up_to(limit)

  spec least = comparison.least_found
  claim every spot in 0..comparison.spot_count() {
    comparison.ranking_score(spot) >= min(limit + 1, least)
  }

  claim least == Int.max_value()
    or any spot in 0..comparison.spot_count() { comparison.ranking_score(spot) == least }

  prove every spot in 0..comparison.spot_count() {
    if comparison.ranking_score(spot) <= limit { comparison.ranking_score(spot) >= least }
  } by {
    is_in_tile(comparison, limit, spot)
  }

  prove every tile in comparison.tiles {
    every k in 0..lanes {
      slot = tile.block * lanes + k
      tile.scored.scores[k] == Int.max_value()
        or (slot < comparison.spot_count()
          and comparison.ranking_score(comparison.query.signals.spot_at[slot])
            == tile.scored.scores[k])
    }
  }
}

proof fn is_in_tile(comparison: Comparison, limit: Int, spot: Int) {
  require comparison.has_scored_up_to(limit), 0 <= spot < comparison.spot_count()
  require comparison.ranking_score(spot) <= limit

  spec slot = comparison.query.signals.slot_of[spot]
  spec at = comparison.regions[slot / lanes / lanes].tile_of[slot / lanes % lanes]
  claim at < comparison.tiles.size and comparison.tiles[at].block == slot / lanes
  claim comparison.tiles[at].scored.scores[slot % lanes] == comparison.ranking_score(spot)
}

pub spec fn Comparison.is_scored(self, spot: Int) -> Bool {
  @query.signals.slot_of.get(spot) is some(slot) and @has_scored(slot / lanes)
}

// Whether the spot has a beacon in common with the scan.
pub spec fn Comparison.shares_a_beacon(self, spot: Int) -> Bool {
  @query.signals.slot_of.get(spot) is some(slot) and @query.shares_at(slot)
}

pub spec fn Comparison.has_gaps(self, spot: Int) -> Bool {
  @is_scored(spot) and @shares_a_beacon(spot)
}

pub spec fn Comparison.shares_with_best(self) -> Bool {
  every best in 0..@spot_count() { not @is_first_best(best) or @shares_a_beacon(best) }
}

proof fn close_match_shares(comparison: Comparison) {
  require comparison.least_found < comparison.query.unshared_score()
  claim comparison.shares_with_best()

  is_least_score(comparison, -1)
  prove every best in 0..comparison.spot_count() {
    if comparison.is_first_best(best) { comparison.shares_a_beacon(best) }
  } by {
    slot = comparison.query.signals.slot_of[best]
    if not comparison.query.shares_at(slot) { query.unshared_is_far(comparison.query, slot) }
  }
}
