// The strengths that were surveyed in up to 64 blocks of 64 spots, laid out for the vector code.
//
// A spot hears only a few of a mall's beacons, so a beacon has a row only for each block that heard
// it. kernel.stet says how an Entry finds them.
import ./bounds { Bounds }
import ./draft { Draft }
import ./kernel { Entry, Lane, Row, lanes }

// For each block, `least_silences` has the least of its `silences`, and `least_worst` has the least
// that its spots add to a worst score. Both are in the units of a bound.
pub data Region {
  rows: List<Row>,
  blocks: List<Block>,
  least_silences: Bounds,
  least_worst: Bounds,
}

// A lane of `surveyed` has each of its spot's heights once, and then zeros.
pub data Block { surveyed: List<Row>, silences: Bounds }

// A known beacon, by its number, and its strength plus 128.
pub data Heard { beacon: u32, level: u8 }

// A beacon's highest level, or 0 if it wasn't heard.
pub spec fn level_in(heard: [Heard], beacon: Int) -> Int {
  claim 0 <= result <= 255
  claim every each in heard { each.beacon != beacon or each.level <= result }
  claim result == 0 or any each in heard { each.beacon == beacon and each.level == result }

  last = heard.last() else return 0
  before = level_in(heard[..heard.size - 1], beacon)
  if last.beacon == beacon { max(before, Int(last.level)) } else { before }
}

// Takes a region's spots in order.
pub type Builder {
  draft: Draft,
  blocks: List<Block> = [],
  least_silences: Bounds = [u16.max_value(); lanes],
  least_worst: Bounds = [u16.max_value(); lanes],
  // The block that's being added
  levels: List<Row> = [],
  spot_rows: List<u32> = [],
}

pub fn Builder.new() -> Builder { Builder { draft: Draft.new() } }

// Adds a spot to the current block, and returns how many different beacons it heard.
pub fn Builder.add_spot(edit self, lane: Lane, readings: [Heard]) -> u32 {
  @spot_rows.clear()
  for reading in readings {
    (row, before) = @draft.raise(reading.beacon, lane, reading.level)
    if before == 0 { @spot_rows.push(row) }
  }

  @levels.grow_to(@spot_rows.size, [u8(0); lanes])
  for i, row in @spot_rows { @levels[i][lane] = @draft.read(row, lane) }
  count = u32(@spot_rows.size)
  edit least = @least_worst[@blocks.size]
  least = min(least, bounds.in_bound_units(kernel.worst_score(0, count)))
  count
}

pub simd fn Builder.end_block(edit self, spot_count: Size) {
  var faintest = [u8(255); lanes]
  for row in @levels {
    for k in 0..lanes {
      faintest[k] = min(faintest[k], if row[k] == 0 { 255 } else { row[k] })
    }
  }

  @draft.end_block(faintest)
  draft.measure_from(faintest, edit @levels)
  silences = bounds.silences(@levels)
  @least_silences[@blocks.size] = silences[..spot_count].min() else panic("a block has a spot")
  @blocks.push(Block { surveyed: copy @levels, silences })
  @levels.clear()
}

// Returns the region, and an entry for each of its beacons. The builder can then start another.
pub fn Builder.finish(edit self, number: u32) -> (Region, List<(u32, Entry)>) {
  (rows, entries) = @draft.finish(number)
  region = Region {
    rows,
    blocks: @blocks.take(),
    least_silences: replace(edit @least_silences, [u16.max_value(); lanes]),
    least_worst: replace(edit @least_worst, [u16.max_value(); lanes]),
  }

  (region, entries)
}
