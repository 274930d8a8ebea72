// The proof that a search through rows of differences finds each lane's median, and that sums in
// bytes and runs add up to its score.
part of kernel

spec fn quads_under(quads: [[Row; 4]], lane: Lane, limit: Int) -> Int {
  claim 0 <= result <= 4 * quads.size

  last = quads.last() else return 0
  quads_under(quads[..quads.size - 1], lane, limit)
    + Int(last[0][lane] < limit)
    + Int(last[1][lane] < limit)
    + Int(last[2][lane] < limit)
    + Int(last[3][lane] < limit)
}

// Whether the median is in `start..end`. Nothing is said of a side that's at an end of `low..high`,
// which is all that's searched.
spec fn has_median_in(
  quads: [[Row; 4]],
  lane: Lane,
  start: Int,
  end: Int,
  low: Int,
  high: Int,
) -> Bool {
  shared = quads_under(quads, lane, 255)
  low <= start < end <= high
    and (start == low or 2 * quads_under(quads, lane, start) < shared)
    and (end == high or shared <= 2 * quads_under(quads, lane, end))
}

spec fn is_median(quads: [[Row; 4]], lane: Lane, value: Int) -> Bool {
  has_median_in(quads, lane, value, value + 1, 0, 256)
}

proof fn fewer_are_under(quads: [[Row; 4]], lane: Lane, limit: Int) {
  about quads_under(quads, lane, limit)
  claim limit > 255 or quads_under(quads, lane, limit) <= quads_under(quads, lane, 255)
}

spec fn has_differences(quads: [[Row; 4]], lane: Lane, terms: [Term]) -> Bool {
  terms.size <= 4 * quads.size and every i in 0..4 * quads.size {
    quads[i / 4][i % 4][lane] == if i < terms.size { terms[i].difference() } else { 255 }
  }
}

proof fn counts_agree(quads: [[Row; 4]], lane: Lane, terms: [Term], limit: Int, count: Int) {
  require has_differences(quads, lane, terms), limit <= 255, 0 <= count <= quads.size
  claim quads_under(quads[..count], lane, limit)
    == count_under(terms[..min(4 * count, terms.size)], limit)

  if count > 0 {
    counts_agree(quads, lane, terms, limit, count - 1)
    at = 4 * (count - 1)
    prove every j in 0..4 {
      count_under(terms[..min(at + j + 1, terms.size)], limit)
        == count_under(terms[..min(at + j, terms.size)], limit)
          + Int(quads[count - 1][j][lane] < limit)
    } by {
      prove (at + j) / 4 == count - 1 and (at + j) % 4 == j
    }
  }
}

proof fn median_is_bias(quads: [[Row; 4]], lane: Lane, terms: [Term]) {
  require has_differences(quads, lane, terms), are_valid(terms)
  claim quads_under(quads, lane, 255) == count_under(terms, 255)
  claim every median in 0..256 { not is_median(quads, lane, median) or is_bias(terms, median) }

  prove every limit in 0..256 { quads_under(quads, lane, limit) == count_under(terms, limit) } by {
    counts_agree(quads, lane, terms, limit, quads.size)
  }

  prove count_under(terms, 1) == 0
}

// Only a spot that shares no beacon has no bias.
spec fn is_possible(terms: [Term], bias: Int) -> Bool {
  bias > 0 or every term in terms { term.cell == 0 }
}

spec fn missed_between(cells: [Int], bias: Int, start: Int, end: Int) -> Int {
  missed_costs(cells[..end.clamp(0, cells.size)], bias)
    - missed_costs(cells[..start.clamp(0, cells.size)], bias)
}

spec fn heard_between(terms: [Term], bias: Int, start: Int, end: Int) -> Int {
  heard_costs(terms[..end.clamp(0, terms.size)], bias)
    - heard_costs(terms[..start.clamp(0, terms.size)], bias)
}
