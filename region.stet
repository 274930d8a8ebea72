// The strengths that were surveyed in up to 64 blocks of 64 spots, laid out for the vector code.
//
// A spot hears only a few of a mall's beacons, so a beacon has a row only for each block that heard
// it. kernel.stet says how an Entry finds them.
import masks
import ./bounds { Bounds }
import ./kernel { Entry, Lane, Row, base, lanes }

// For each block, `least_silences` has the least of its `silences`, and `least_worst` has the least
// that its spots add to a worst score. Both are in the units of a bound.
pub data Region {
  rows: List<Row>,
  blocks: List<Block>,
  least_silences: Bounds,
  least_worst: Bounds,
}

// A lane of `surveyed` has each of its spot's heights once, and then zeros.
pub data Block { surveyed: List<Row>, silences: Bounds }

// A known beacon, by its number, and its strength plus 128.
pub data Heard { beacon: u32, level: u8 }

// A beacon's highest level, or 0 if it wasn't heard.
pub spec fn level_in(heard: [Heard], beacon: Int) -> Int {
  claim 0 <= result <= 255
  claim every each in heard { each.beacon != beacon or each.level <= result }
  claim result == 0 or any each in heard { each.beacon == beacon and each.level == result }

  last = heard.last() else return 0
  before = level_in(heard[..heard.size - 1], beacon)
  if last.beacon == beacon { max(before, Int(last.level)) } else { before }
}

// Takes a region's spots in order. Until it's finished, its rows are in the order of their blocks.
pub type Builder {
  rows: List<Row> = [],
  row_owners: List<u32> = [],  // For each row, its beacon's place in `found`
  blocks: List<Block> = [],
  least_silences: Bounds = [u16.max_value(); lanes],
  least_worst: Bounds = [u16.max_value(); lanes],
  found: List<Found> = [],
  found_at: List<u32> = [],  // By a beacon's number, 1 more than its place in `found`, or 0
  // The block that's being added
  first_row: Size = 0,
  levels: List<Row> = [],
  spot_rows: List<u32> = [],
}

data Found { beacon: u32, blocks: u64, last_row: u32 }

pub fn Builder.new() -> Builder { Builder {} }

// Adds a spot to the current block, and returns how many different beacons it heard.
pub fn Builder.add_spot(edit self, lane: Lane, readings: [Heard]) -> u32 {
  @spot_rows.clear()
  for reading in readings {
    row = @row_in_block(reading.beacon)
    edit level = @rows[row][lane]
    if level == 0 { @spot_rows.push(row) }
    level = max(level, reading.level)
  }

  @levels.grow_to(@spot_rows.size, [u8(0); lanes])
  for i, row in @spot_rows { @levels[i][lane] = @rows[row][lane] }
  count = u32(@spot_rows.size)
  edit least = @least_worst[@blocks.size]
  least = min(least, bounds.in_bound_units(kernel.worst_score(0, count)))
  count
}

// Returns a beacon's row in the current block, which it adds if it's needed.
inline fn Builder.row_in_block(edit self, beacon: u32) -> u32 {
  if beacon >= @found_at.size { @found_at.grow_to(beacon + 1, 0) }
  if @found_at[beacon] == 0 {
    @found.push(Found { beacon, blocks: 0, last_row: 0 })
    @found_at[beacon] = u32(@found.size)
  }

  owner = @found_at[beacon] - 1
  edit found = @found[owner]
  bit = u64(1) << @blocks.size
  if found.blocks & bit == 0 {
    (found.blocks, found.last_row) = (found.blocks | bit, u32(@rows.size))
    @rows.push([u8(0); lanes])
    @row_owners.push(owner)
  }

  found.last_row
}

pub simd fn Builder.end_block(edit self, spot_count: Size) {
  var faintest = [u8(255); lanes]
  for row in @levels {
    for k in 0..lanes {
      faintest[k] = min(faintest[k], if row[k] == 0 { 255 } else { row[k] })
    }
  }

  measure_from(faintest, edit @rows[@first_row..])
  measure_from(faintest, edit @levels)
  silences = bounds.silences(@levels)
  @least_silences[@blocks.size] = silences[..spot_count].min() else panic("a block has a spot")
  @blocks.push(Block { surveyed: copy @levels, silences })
  @levels.clear()
  @first_row = @rows.size
}

inline fn measure_from(faintest: Row, edit rows: [Row]) {
  for edit row in rows {
    for k in 0..lanes {
      row[k] = if row[k] == 0 { 0 } else { row[k] -% faintest[k] +% base }
    }
  }
}

// Returns the region, and gives `add` an entry for each of its beacons. The builder can then start
// another.
pub fn Builder.finish(edit self, number: u32, add: fn(u32, Entry)) -> Region {
  var row_count: u32 = 1
  for edit found in @found {
    add(found.beacon, Entry { blocks: found.blocks, peak_row: row_count, region: number })
    found.last_row = row_count
    row_count += 1 + u32(found.blocks.count_ones())
    @found_at[found.beacon] = 0
  }

  var rows = List.filled(row_count, [u8(0); lanes])
  for i, row in @rows {
    edit found = @found[@row_owners[i]]
    found.last_row += 1
    rows[found.last_row] = row
  }

  for found in @found { fill_peaks(edit rows, found) }

  @rows.clear()
  @row_owners.clear()
  @found.clear()
  @first_row = 0
  Region {
    rows,
    blocks: @blocks.take(),
    least_silences: replace(edit @least_silences, [u16.max_value(); lanes]),
    least_worst: replace(edit @least_worst, [u16.max_value(); lanes]),
  }
}

simd fn fill_peaks(edit rows: [Row], found: Found) {
  peak_row = found.last_row - found.blocks.count_ones()
  var left = found.blocks
  for number in peak_row + 1..=found.last_row {
    var peak: u8 = 0
    for k in 0..lanes { peak = max(peak, rows[number][k]) }
    rows[peak_row][left.trailing_zeros()] = peak
    left = masks.clear_first_set_bit(left)
  }
}
