// The strengths that were surveyed in up to 64 blocks of 64 spots, laid out for the vector code.
//
// A spot hears only a few of a mall's beacons, so a beacon has a row only for each block that heard
// it. kernel.stet says how an Entry finds them.
part proofs/region

import ./bounds { Bounds }
import ./draft { Draft }
import ./kernel { Entry, Lane, Row, base, cell_at, column, lanes }
import ./proofs/ranks { rank }
import ./survey

// For each block, `least_silences` has the least of its `silences`, and `least_worst` has the least
// that its spots add to a worst score. Both are in the units of a bound.
pub type Region {
  pub readonly rows: List<Row>,
  pub readonly blocks: List<Block>,
  pub readonly least_silences: Bounds,
  pub readonly least_worst: Bounds,
  pub readonly spots: ProofOnly<List<List<Heard>>>,
}
  claim @rows.first() == [u8(0); lanes]
  claim @blocks.size == @spots.size.ceil_div(lanes)
  claim are_blocks_of(@blocks, @least_silences, @spots) and are_least_worst(@least_worst, @spots)

// Whether an entry with these blocks and this peak row finds each spot's cell for the beacon, and a
// peak that's over it.
pub spec fn Region.finds(self, beacon: u32, blocks: u64, peak_row: u32) -> Bool {
  opaque

  peak_row + rank(blocks, lanes) < @rows.size <= u32.max_value() and every block in 0..lanes {
    every k in 0..lanes {
      cell = cell_in(heard_at(@spots, block, k), beacon)
      cell == cell_at(@rows, kernel.row_for(blocks, peak_row, block), k)
        and cell <= @rows[peak_row][block]
    }
  }
}

// A lane of `surveyed` has each of its spot's heights once, and then zeros.
pub data Block { surveyed: List<Row>, silences: Bounds }

// A known beacon, by its number, and its strength plus 128.
pub data Heard { beacon: u32, level: Level }

pub type Level = u8 where 1 <= it <= 127

// A beacon's highest level, or 0 if it wasn't heard.
pub spec fn level_in(heard: [Heard], beacon: Int) -> Int {
  claim 0 <= result <= 127
  claim every each in heard { each.beacon != beacon or each.level <= result }
  claim result == 0 or any each in heard { each.beacon == beacon and each.level == result }

  last = heard.last() else return 0
  before = level_in(heard[..heard.size - 1], beacon)
  if last.beacon == beacon { max(before, Int(last.level)) } else { before }
}

// The beacons that were heard, each once.
pub spec fn beacons_in(heard: [Heard]) -> [u32] {
  claim result.size <= heard.size and result.all_distinct(beacon => beacon)
  claim every beacon: u32 { result.has(beacon) == (level_in(heard, beacon) > 0) }

  last = heard.last() else return []
  before = heard[..heard.size - 1]
  if level_in(before, last.beacon) > 0 {
    beacons_in(before)
  } else {
    beacons_in(before) + [last.beacon]
  }
}

// The least level of these beacons, or 255 if there are none.
pub spec fn least_level(heard: [Heard], beacons: [u32]) -> Int {
  claim every beacon in beacons { result <= level_in(heard, beacon) }
  claim if beacons.is_empty() {
    result == 255
  } else {
    any beacon in beacons { result == level_in(heard, beacon) }
  }

  last = beacons.last() else return 255
  min(least_level(heard, beacons[..beacons.size - 1]), level_in(heard, last))
}

// What a spot's lane holds for a beacon.
pub spec fn cell_in(heard: [Heard], beacon: u32) -> Int {
  claim kernel.is_cell(result) and (result == 0) == (level_in(heard, beacon) == 0)

  level = level_in(heard, beacon)
  if level == 0 { 0 } else { level - least_level(heard, beacons_in(heard)) + base }
}

pub spec fn heard_at(spots: [List<Heard>], block: Int, lane: Int) -> [Heard] {
  spots.get(block * lanes + lane) else []
}

// Takes a region's spots in order.
pub type Builder {
  draft: Draft,
  blocks: List<Block> = [],
  least_silences: Bounds = [u16.max_value(); lanes],
  least_worst: Bounds = [u16.max_value(); lanes],
  pub readonly spots: ProofOnly<List<List<Heard>>> = proof_only([]),
  // The block that's being added
  levels: List<Row> = [],
  spot_rows: List<u32> = [],
}
  claim @draft.block == @blocks.size and @spots.size <= min(@blocks.size + 1, lanes) * lanes
  claim has_drafted(@draft, @spots) and are_levels_of(@levels, @spots, @blocks.size)
  claim are_blocks_of(@blocks, @least_silences, @spots) and are_least_worst(@least_worst, @spots)

pub spec fn Builder.block_count(self) -> Int { @blocks.size }

pub spec fn Builder.beacon_limit(self) -> Int { @draft.beacon_limit() }

pub fn Builder.new() -> Builder {
  claim result.spots.is_empty() and result.block_count() == 0 and result.beacon_limit() == 0

  Builder { draft: Draft.new() }
}

// Adds a spot to the current block, and returns how many different beacons it heard.
pub fn Builder.add_spot(edit self, lane: Lane, readings: [Heard]) -> u32 {
  proved require @spots.size == @block_count() * lanes + lane and @block_count() < lanes
  claim @spots == old @spots + [readings] and @block_count() == (old self).block_count()
  claim result == beacons_in(readings).size
  claim @beacon_limit() == (old self).beacon_limit()
    or any each in readings { @beacon_limit() == each.beacon + 1 }

  spec block = @blocks.size
  spec drafted = @draft
  @spot_rows.clear()
  for i, reading in readings {
    invariant @draft.beacon_limit() == drafted.beacon_limit()
      or any each in readings { @draft.beacon_limit() == each.beacon + 1 }
    invariant @draft.block == block and are_rows_of(@spot_rows, @draft, beacons_in(readings[..i]))
    invariant every beacon: u32 {
      every other in 0..lanes {
        every k in 0..lanes {
          @draft.cell(beacon, other, k)
            == if other == block and k == lane {
              level_in(readings[..i], beacon)
            } else {
              drafted.cell(beacon, other, k)
            }
        }
      }
    }

    (row, before) = @draft.raise(reading.beacon, lane, reading.level)
    if before == 0 { @spot_rows.push(row) }
  }

  @levels.grow_to(@spot_rows.size, [u8(0); lanes])
  spec grown = @levels
  spec beacons = beacons_in(readings)
  for i, row in @spot_rows {
    invariant @levels.size == grown.size and every j, levels in @levels {
      every k in 0..lanes {
        levels[k] == if j < i and k == lane { level_in(readings, beacons[j]) } else { grown[j][k] }
      }
    }

    @levels[i][lane] = @draft.read(row, lane)
  }

  @spots = proof_only(@spots + [readings])
  count = survey.count_of(@spot_rows.size)
  edit least = @least_worst[@blocks.size]
  least = min(least, bounds.in_bound_units(kernel.worst_score(0, count)))
  count
}

pub simd fn Builder.end_block(edit self, spot_count: Size) {
  proved require @spots.size == @block_count() * lanes + spot_count and spot_count > 0
  claim @beacon_limit() == (old self).beacon_limit()
  claim @spots == old @spots and @block_count() == (old self).block_count() + 1

  spec block = @blocks.size
  var faintest = [u8(255); lanes]
  for i, row in @levels {
    invariant every k in 0..lanes {
      heard = heard_at(@spots, block, k)
      faintest[k] == least_level(heard, beacons_in(heard)[..min(i, beacons_in(heard).size)])
    }

    for k in 0..lanes {
      faintest[k] = min(faintest[k], if row[k] == 0 { 255 } else { row[k] })
    }
  }

  prove every k in 0..lanes {
    faintest[k] == least_level(heard_at(@spots, block, k), beacons_in(heard_at(@spots, block, k)))
  }

  @draft.end_block(faintest)
  draft.measure_from(faintest, edit @levels)
  prove every k in 0..lanes { is_column_of(column(@levels, k), heard_at(@spots, block, k)) }
  silences = bounds.silences(@levels)
  @least_silences[@blocks.size] = silences[..spot_count].min() else panic("a block has a spot")
  @blocks.push(Block { surveyed: copy @levels, silences })
  @levels.clear()
}

// Returns the region, and an entry for each of its beacons. The builder can then start another.
pub fn Builder.finish(edit self, number: u32) -> (Region, List<(u32, Entry)>) {
  proved require @block_count() == @spots.size.ceil_div(lanes)
  claim result.0.spots == old @spots and @spots.is_empty() and @block_count() == 0
  claim @beacon_limit() == (old self).beacon_limit()
  claim every (beacon, entry) in result.1 {
    beacon < @beacon_limit()
      and entry.region == number
      and result.0.finds(beacon, entry.blocks, entry.peak_row)
  }

  claim every beacon: u32 {
    (any listed in result.1 { listed.0 == beacon }) or result.0.finds(beacon, 0, 0)
  }

  (rows, entries) = @draft.finish(number)
  region = Region {
    rows,
    blocks: @blocks.take(),
    least_silences: replace(edit @least_silences, [u16.max_value(); lanes]),
    least_worst: replace(edit @least_worst, [u16.max_value(); lanes]),
    spots: proof_only(@spots),
  }

  @levels.clear()
  @spots = proof_only([])
  (region, entries)
}
