// What a region and its builder hold, in terms of the spots that were added.
part of region

// Whether a lane has the cell of each beacon that its spot heard, and then zeros.
pub spec fn is_column_of(cells: [Int], heard: [Heard]) -> Bool {
  beacons = beacons_in(heard)
  beacons.size <= cells.size and every i, cell in cells {
    cell == if i < beacons.size { cell_in(heard, beacons[i]) } else { 0 }
  }
}

spec fn are_blocks_of(blocks: [Block], least_silences: Bounds, spots: [List<Heard>]) -> Bool {
  blocks.size <= lanes and every number, block in blocks {
    every k in 0..lanes {
      cells = column(block.surveyed, k)
      is_column_of(cells, heard_at(spots, number, k))
        and kernel.heard_weight * block.silences[k] <= kernel.missed_costs(cells, bounds.past_cut)
        and (number * lanes + k >= spots.size or least_silences[number] <= block.silences[k])
    }
  }
}

spec fn are_least_worst(least_worst: Bounds, spots: [List<Heard>]) -> Bool {
  spots.size <= lanes * lanes and every slot, heard in spots {
    kernel.heard_weight * least_worst[slot / lanes] <= kernel.max_gap * beacons_in(heard).size
  }
}

// The draft has cells for the blocks that have ended, and levels for the current one.
spec fn has_drafted(rows: Draft, spots: [List<Heard>]) -> Bool {
  every beacon: u32 {
    every block in 0..lanes {
      every k in 0..lanes {
        heard = heard_at(spots, block, k)
        rows.cell(beacon, block, k)
          == if block < rows.block { cell_in(heard, beacon) } else { level_in(heard, beacon) }
      }
    }
  }
}

spec fn are_levels_of(levels: [Row], spots: [List<Heard>], block: Int) -> Bool {
  every k in 0..lanes {
    heard = heard_at(spots, block, k)
    beacons = beacons_in(heard)
    beacons.size <= levels.size and every i, row in levels {
      row[k] == if i < beacons.size { level_in(heard, beacons[i]) } else { 0 }
    }
  }
}

spec fn are_rows_of(numbers: [u32], rows: Draft, beacons: [u32]) -> Bool {
  numbers.size == beacons.size
    and every i, beacon in beacons { numbers[i] == rows.row_of(beacon, rows.block) }
}
