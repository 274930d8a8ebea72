// What a comparison's progress says about the scores.
part of comparison

spec fn Comparison.has_fetched(self, block: Int) -> Bool {
  block >= 0
    and @regions.get(block / lanes) is some(progress)
    and has_bit(progress.fetched, block % lanes)
}

spec fn have_fetched(scan: Query, regions: [Progress], row_numbers: [u32], count: Int) -> Bool {
  width = scan.width()
  row_numbers.size == count * width and every number, progress in regions {
    every k in 0..lanes {
      if has_bit(progress.fetched, k) {
        at = progress.rows_of[k]
        at < count
          and (at + 1) * width <= row_numbers.size
          and scan.are_rows_of(number * lanes + k, row_numbers[at * width..(at + 1) * width])
      }
    }
  }
}
