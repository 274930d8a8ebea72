// A score as one lane of the vector code sees it, for claims. A cell is a lane of a Row, and a bias
// is stored as the kernel stores it, with 0 for a spot that shares no beacon with the scan.
part of kernel

// One of the scan's beacons: its height in the scan, and its cell at the lane's spot.
pub spec data Term { height: Int, cell: Int }

pub spec fn is_cell(cell: Int) -> Bool { cell == 0 or base <= cell <= base + 126 }

pub spec fn are_cells(cells: [Int]) -> Bool {
  every cell in cells { is_cell(cell) }
}

pub spec fn Term.is_valid(self) -> Bool { 0 <= @height <= 126 and is_cell(@cell) }

pub spec fn are_valid(terms: [Term]) -> Bool {
  every term in terms { term.is_valid() }
}

pub spec fn cell_at(rows: [Row], number: Int, lane: Lane) -> Int {
  if 0 <= number < rows.size { rows[number][lane] } else { 0 }
}

// Whether each probe has the number of one of the rows.
pub spec fn are_rows_for(probes: [Probe], numbers: [u32], rows: [Row]) -> Bool {
  numbers.size == probes.size and every number in numbers { number < rows.size }
}

// One lane of each of these rows.
pub spec fn column(rows: [Row], lane: Lane) -> [Int] { rows.map(row => Int(row[lane])) }

// What one lane has for each of the scan's beacons.
pub spec fn terms_in(rows: [Row], numbers: [u32], probes: [Probe], lane: Lane) -> [Term] {
  opaque

  claim result.size == min(numbers.size, probes.size)
  claim every i, term in result {
    term.height == probes[i].at_cut[lane] + cut - base
      and term.cell == cell_at(rows, numbers[i], lane)
  }

  range_list(0, min(numbers.size, probes.size)).map(i => Term {
    height: probes[i].at_cut[lane] + cut - base,
    cell: cell_at(rows, numbers[i], lane),
  })
}

pub spec fn Term.difference(self) -> Int {
  if @cell == 0 { 255 } else { @height - (@cell - base) + zero_bias }
}

pub spec fn count_under(terms: [Term], limit: Int) -> Int {
  terms.count(term => term.difference() < limit)
}

// Whether this is the median difference, or the lower of the middle two.
pub spec fn is_bias(terms: [Term], bias: Int) -> Bool {
  shared = count_under(terms, 255)
  if shared == 0 { return bias == 0 }
  0 < bias < 255 and 2 * count_under(terms, bias) < shared <= 2 * count_under(terms, bias + 1)
}

pub spec fn Term.gap(self, bias: Int) -> Int {
  claim 0 <= result <= max_gap

  if bias == 0 { return max_gap }
  expected = @height - (bias - zero_bias)
  if @cell == 0 {
    min(unsurveyed_gap + max(expected, 0), max_gap)
  } else {
    min((expected - (@cell - base)).abs(), max_gap)
  }
}

// What a surveyed beacon costs if the phone missed it.
pub spec fn missed_cost(cell: Int, bias: Int) -> Int {
  claim 0 <= result <= max_gap

  if cell == 0 { return 0 }
  if bias == 0 { max_gap } else { (cell - base + bias - zero_bias).clamp(0, max_gap) }
}

pub spec fn missed_costs(cells: [Int], bias: Int) -> Int {
  cells.sum(cell => missed_cost(cell, bias))
}

// A beacon that the phone heard pays for its gap, and gets back what missing it would have cost.
pub spec fn Term.cost(self, bias: Int) -> Int {
  heard_weight * @gap(bias) - missed_cost(@cell, bias)
}

pub spec fn heard_costs(terms: [Term], bias: Int) -> Int { terms.sum(term => term.cost(bias)) }

pub spec fn gaps_of(terms: [Term], bias: Int) -> Int { terms.sum(term => term.gap(bias)) }

pub spec fn refunds_of(terms: [Term], bias: Int) -> Int {
  terms.sum(term => missed_cost(term.cell, bias))
}

// `cells` has each beacon that the surveyor heard.
pub spec fn lane_score(terms: [Term], cells: [Int], bias: Int) -> Int {
  missed_costs(cells, bias) + heard_costs(terms, bias)
}

// The rows after the scan's own count as unheard.
pub spec fn is_padded(scratch: [[Row; 4]], heard_count: Int) -> Bool {
  0 <= heard_count <= 4 * scratch.size and every i in heard_count..4 * scratch.size {
    every k in 0..lanes { scratch[i / 4][i % 4][k] == 255 }
  }
}
