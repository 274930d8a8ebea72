// The proof that regrouping a draft's rows keeps every cell.
part of draft

spec fn is_index_of(found_at: [u32], found: [Found]) -> Bool {
  (every beacon, at in found_at {
    at == 0 or (at <= found.size and found[at - 1].beacon == beacon)
  })
    and every owner, each in found {
      each.beacon < found_at.size and found_at[each.beacon] == owner + 1
    }
}

spec fn Found.owns_rows(self, owner: Int, row_owners: [u32]) -> Bool {
  @rows.size == rank(@blocks, lanes)
    and (every row in @rows { 0 <= row < row_owners.size and row_owners[row] == owner })
    and every j in 0..@rows.size {
      every i in 0..j { @rows[i] < @rows[j] }
    }
}

// No block is after the current one, and only that one's row is at or after `first_row`.
spec fn Found.has_blocks(self, current: Int, first_row: Int) -> Bool {
  every block in 0..lanes {
    if has_bit(@blocks, block) {
      @rows.get(rank(@blocks, block)) is some(row)
        and if block == current {
          row == @last_row and row >= first_row
        } else {
          block < current and row < first_row
        }
    }
  }
}

// Each beacon has room for its rows after its peak row, and none has row 0.
spec fn are_apart(found: [Found], peak_rows: [u32], row_count: Int) -> Bool {
  row_count >= 1 and peak_rows.size == found.size and every owner, each in found {
    1 <= peak_rows[owner] < row_count - each.rows.size and every earlier in 0..owner {
      peak_rows[earlier] + found[earlier].rows.size < peak_rows[owner]
    }
  }
}

spec fn has_peak(rows: [Row], tops: Row, peak_row: Int, blocks: u64, block: Lane) -> Bool {
  not has_bit(blocks, block) or every k in 0..lanes {
    cell_at(rows, peak_row + 1 + rank(blocks, block), k) <= tops[block]
  }
}

spec fn has_peaks(rows: [Row], tops: Row, peak_row: Int, blocks: u64) -> Bool {
  every block in 0..lanes { has_peak(rows, tops, peak_row, blocks, block) }
}
