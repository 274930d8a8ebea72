// A region's rows while it's being built. They're added a block at a time, and `finish` regroups
// them by beacon, as kernel.stet's Entry describes.
part proofs/draft

import masks
import ./kernel { Entry, Lane, Row, base, cell_at, lanes }
import ./proofs/ranks { rank }
import ./survey

pub type Draft {
  rows: List<Row> = [],
  row_owners: List<u32> = [],  // For each row, its beacon's place in `found`
  found: List<Found> = [],
  found_at: List<u32> = [],      // By a beacon's number, 1 more than its place in `found`, or 0
  pub readonly block: Size = 0,  // The one that's being added
  first_row: Size = 0,           // That block's first
}
  claim is_index_of(@found_at, @found)
  claim @rows.size == @row_owners.size and @first_row <= @rows.size
  claim every owner, each in @found {
    each.owns_rows(owner, @row_owners) and each.has_blocks(@block, @first_row)
  }
  claim every row, owner in @row_owners { owner < @found.size and @found[owner].rows.has(row) }

// `rows` has one for each of the blocks, in order.
type Found { beacon: u32, blocks: u64, last_row: u32, rows: ProofOnly<List<Int>> }

// The row that a beacon has in a block, or -1.
pub spec fn Draft.row_of(self, beacon: Int, block: Int) -> Int {
  found = @found.get((@found_at.get(beacon) else 0) - 1) else return -1
  if has_bit(found.blocks, block) { found.rows.get(rank(found.blocks, block)) else -1 } else { -1 }
}

pub spec fn Draft.cell(self, beacon: Int, block: Int, lane: Lane) -> Int {
  cell_at(@rows, @row_of(beacon, block), lane)
}

// Every beacon that has been raised has a lower number than this.
pub spec fn Draft.beacon_limit(self) -> Int { @found_at.size }

pub spec fn Draft.is_empty(self) -> Bool { @block == 0 and @found.is_empty() }

pub fn Draft.new() -> Draft {
  claim result.is_empty() and result.beacon_limit() == 0

  Draft {}
}

pub inline fn Draft.read(self, row: u32, lane: Lane) -> u8 {
  proved require any beacon: u32 { @row_of(beacon, @block) == row }
  claim every beacon: u32 {
    @row_of(beacon, @block) != row or result == @cell(beacon, @block, lane)
  }

  @rows[row][lane]
}

// Raises a beacon's level in a lane of the current block. Returns its row, and the level before.
pub inline fn Draft.raise(edit self, beacon: u32, lane: Lane, level: u8) -> (u32, u8) {
  proved require @block < lanes
  claim @beacon_limit() == max((old self).beacon_limit(), beacon + 1)
  claim @block == old @block
  claim result.0 == @row_of(beacon, @block) and result.1 == (old self).cell(beacon, @block, lane)
  claim every other: u32 {
    (old self).row_of(other, @block) < 0
      or @row_of(other, @block) == (old self).row_of(other, @block)
  }

  claim every other: u32 {
    every block in 0..lanes {
      every k in 0..lanes {
        before = (old self).cell(other, block, k)
        @cell(other, block, k)
          == if other == beacon and block == @block and k == lane {
            max(before, level)
          } else {
            before
          }
      }
    }
  }

  row = @row_in_block(beacon)
  before = @rows[row][lane]
  @rows[row][lane] = max(before, level)
  (row, before)
}

// Returns a beacon's row in the current block, which it adds if it's needed.
inline fn Draft.row_in_block(edit self, beacon: u32) -> u32 {
  proved require @block < lanes
  claim @beacon_limit() == max((old self).beacon_limit(), beacon + 1)
  claim @block == old @block and result == @row_of(beacon, @block)
  claim @rows == old @rows
    or (@rows == old @rows + [[u8(0); lanes]]
      and result == old @rows.size
      and (old self).row_of(beacon, @block) < 0)
  claim @rows.size > old @rows.size or result == (old self).row_of(beacon, @block)
  claim every other: u32 {
    every block in 0..lanes {
      (other == beacon and block == @block)
        or @row_of(other, block) == (old self).row_of(other, block)
    }
  }

  if beacon >= @found_at.size { @found_at.grow_to(Int(beacon) + 1, 0) }
  if @found_at[beacon] == 0 {
    @found.push(Found { beacon, blocks: 0, last_row: 0, rows: proof_only([]) })
    @found_at[beacon] = survey.count_of(@found.size)
  }

  owner = @found_at[beacon] - 1
  edit found = @found[owner]
  bit = u64(1) << @block
  if found.blocks & bit == 0 {
    proof ranks.after_adding(found.blocks, @block)
    (found.blocks, found.last_row) = (found.blocks | bit, survey.count_of(@rows.size))
    found.rows = proof_only(found.rows + [@rows.size])
    @rows.push([u8(0); lanes])
    @row_owners.push(owner)
  }

  found.last_row
}

// Turns the current block's levels into cells, and starts the next block.
pub inline fn Draft.end_block(edit self, faintest: Row) {
  proved require @block < lanes
  claim @beacon_limit() == (old self).beacon_limit()
  claim @block == old @block + 1
  claim every beacon: u32 {
    every block in 0..lanes {
      every k in 0..lanes {
        before = (old self).cell(beacon, block, k)
        @cell(beacon, block, k)
          == if block == old @block { measured(before, faintest[k]) } else { before }
      }
    }
  }

  measure_from(faintest, edit @rows[@first_row..])
  @first_row = @rows.size
  @block += 1
}

pub spec fn measured(level: Int, faintest: Int) -> Int {
  if level == 0 { 0 } else { (level - faintest + base).floor_mod(256) }
}

pub inline fn measure_from(faintest: Row, edit rows: [Row]) {
  claim every i, row in rows {
    every k in 0..lanes { row[k] == measured((old rows)[i][k], faintest[k]) }
  }

  for edit row in rows {
    for k in 0..lanes {
      row[k] = if row[k] == 0 { 0 } else { row[k] -% faintest[k] +% base }
    }
  }
}

// Whether an entry finds the beacon's cells in the finished rows, and a peak that's over them.
pub spec fn Draft.is_found_by(self, beacon: Int, entry: Entry, rows: [Row]) -> Bool {
  entry.peak_row + rank(entry.blocks, lanes) < rows.size <= u32.max_value()
    and every block in 0..lanes {
      every k in 0..lanes {
        @cell(beacon, block, k)
            == cell_at(rows, kernel.row_for(entry.blocks, entry.peak_row, block), k)
          and @cell(beacon, block, k) <= rows[entry.peak_row][block]
      }
    }
}

// Returns the region's rows, and each beacon's entry. The draft can then start another.
pub fn Draft.finish(edit self, region: u32) -> (List<Row>, List<(u32, Entry)>) {
  claim @is_empty() and @beacon_limit() == (old self).beacon_limit()
  claim result.0.first() == [u8(0); lanes] and result.0.size <= u32.max_value()
  claim every (beacon, entry) in result.1 {
    beacon < @beacon_limit()
      and entry.region == region
      and (old self).is_found_by(beacon, entry, result.0)
  }

  claim every beacon: u32 {
    (any listed in result.1 { listed.0 == beacon }) or (old self).lacks(beacon)
  }

  (peak_rows, row_count) = @lay_out()
  var rows = @regroup(peak_rows, row_count)
  var entries = List<(u32, Entry)>()
  entries.reserve(@found.size)
  spec regrouped = rows
  for owner, found in @found {
    invariant entries.size == owner and rows.size == row_count and rows[0] == regrouped[0]
    invariant every done in 0..owner {
      entries[done]
          == (
            @found[done].beacon,
            Entry { blocks: @found[done].blocks, peak_row: peak_rows[done], region },
          )
        and has_peaks(regrouped, rows[peak_rows[done]], peak_rows[done], @found[done].blocks)
    }

    invariant every other, each in @found {
      every j in 0..each.rows.size {
        rows[peak_rows[other] + 1 + j] == regrouped[peak_rows[other] + 1 + j]
      }
    }

    rows[peak_rows[owner]] = peaks(rows, peak_rows[owner], found.blocks)
    entries.push((found.beacon, Entry { blocks: found.blocks, peak_row: peak_rows[owner], region }))
  }

  prove every owner, found in @found { @is_found_by(found.beacon, entries[owner].1, rows) }
  for found in @found { @found_at[found.beacon] = 0 }
  @rows.clear()
  @row_owners.clear()
  @found.clear()
  (@block, @first_row) = (0, 0)
  (rows, entries)
}

pub spec fn Draft.lacks(self, beacon: Int) -> Bool {
  every block in 0..lanes {
    every k in 0..lanes { @cell(beacon, block, k) == 0 }
  }
}

// Returns each beacon's row of peaks, which its other rows will follow, and the number of rows.
inline fn Draft.lay_out(self) -> (List<u32>, u32) {
  claim are_apart(@found, result.0, result.1)

  var peak_rows = List<u32>(), row_count: u32 = 1
  peak_rows.reserve(@found.size)
  for found in @found {
    proof ranks.is_count(found.blocks, lanes - 1)
    peak_rows.push(row_count)
    row_count = survey.count_of(row_count + 1 + found.blocks.count_ones())
  }

  (peak_rows, row_count)
}

inline fn Draft.regroup(self, peak_rows: [u32], row_count: u32) -> List<Row> {
  proved require are_apart(@found, peak_rows, row_count)
  claim result.size == row_count and result[0] == [u8(0); lanes]
  claim every owner, found in @found {
    every j, row in found.rows { result[peak_rows[owner] + 1 + j] == @rows[row] }
  }

  var rows = List.filled(row_count, [u8(0); lanes]), last_rows = copy peak_rows
  for i, row in @rows {
    invariant every owner, found in @found {
      0 <= last_rows[owner] - peak_rows[owner] <= found.rows.size
        and every j, earlier in found.rows {
          (earlier < i) == (peak_rows[owner] + j < last_rows[owner])
            and (earlier >= i or rows[peak_rows[owner] + 1 + j] == @rows[earlier])
        }
    }

    owner = @row_owners[i]
    prove @found[owner].rows.get(last_rows[owner] - peak_rows[owner]) == i
    last_rows[owner] += 1
    rows[last_rows[owner]] = row
  }

  rows
}

// The highest cell of each of a beacon's rows, by its block.
simd fn peaks(rows: [Row], peak_row: u32, blocks: u64) -> Row {
  proved require peak_row + rank(blocks, lanes) < rows.size
  claim has_peaks(rows, result, peak_row, blocks)

  var tops = [u8(0); lanes], left = blocks, number = Size(peak_row)
  spec var from = 0
  while left != 0 {
    invariant 0 <= from <= lanes and number == peak_row + rank(blocks, from)
    invariant every block in 0..lanes {
      has_bit(left, block) == (block >= from and has_bit(blocks, block))
        and (block >= from or has_peak(rows, tops, peak_row, blocks, block))
    }

    block = masks.first_set_bit(left)
    proof ranks.stays(blocks, from, block)
    number += 1
    var peak: u8 = 0
    for k in 0..lanes { peak = max(peak, rows[number][k]) }
    tops[block] = peak
    left = masks.clear_first_set_bit(left)
    spec from = block + 1
  }

  tops
}
