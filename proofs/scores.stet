// The proof that a lane's score is the one that scoring.stet defines. A lane has heights in place
// of strengths, and only has the beacons that were heard, in its own order.
import ../bounds { past_cut }
import ../kernel {
  Term, base, gaps_of, heard_weight, missed_cost, missed_costs, refunds_of, zero_bias,
}
import ../region { Heard, beacons_in, cell_in, is_column_of, level_in }
import ../signals { Known }
import ../terms/scoring { Pairing, faintest, level }
import ./sums

// Whether `known` is the pairing's scan, and `heard` is its survey.
pub spec fn agree(pairing: Pairing, known: Known, heard: [Heard]) -> Bool {
  pairing.beacons.all_distinct(name => name)
    and pairing.beacons.size <= u32.max_value() + 1
    and known.is_from(pairing.beacons, pairing.scan)
    and signals.is_numbering(heard, pairing.beacons, pairing.surveyed)
}

// What a spot's lane has for each of the scan's beacons.
pub spec fn terms_of(known: Known, heard: [Heard]) -> [Term] {
  opaque

  claim result.size == min(known.beacons.size, known.heights.size) and kernel.are_valid(result)
  claim every i, term in result {
    term.height == known.heights[i] and term.cell == cell_in(heard, known.beacons[i])
  }

  range_list(0, min(known.beacons.size, known.heights.size))
    .map(i => Term { height: known.heights[i], cell: cell_in(heard, known.beacons[i]) })
}

pub proof fn lane_is_exact(
  pairing: Pairing,
  known: Known,
  heard: [Heard],
  cells: [Int],
  bias: Int,
) {
  spec terms = terms_of(known, heard)

  require agree(pairing, known, heard), is_column_of(cells, heard), kernel.is_bias(terms, bias)

  claim kernel.lane_score(terms, cells, bias) == pairing.score()

  bias_is_median(pairing, known, heard)
  only_one_bias(terms, bias, stored_bias(pairing))
  score_splits(pairing, known, heard)
  column_splits(pairing, known, heard, cells, bias)
}

pub proof fn gap_is_in_score(pairing: Pairing, known: Known, heard: [Heard], bias: Int, i: Int) {
  spec terms = terms_of(known, heard)

  require agree(pairing, known, heard), kernel.is_bias(terms, bias), 0 <= i < terms.size

  claim heard_weight * terms[i].gap(bias) <= pairing.score()

  bias_is_median(pairing, known, heard)
  only_one_bias(terms, bias, stored_bias(pairing))
  score_splits(pairing, known, heard)
}

pub proof fn bound_is_safe(
  pairing: Pairing,
  known: Known,
  heard: [Heard],
  cells: [Int],
  tops: [Term],
  silent: Int,
  are_peaks: Bool,
  bound: Int,
) {
  spec terms = terms_of(known, heard)

  require agree(pairing, known, heard), is_column_of(cells, heard)
  require bounds.is_bound(bound, tops, silent, are_peaks), bounds.are_under(terms, tops, are_peaks)
  require heard_weight * silent <= missed_costs(cells, past_cut)

  claim heard_weight * bound <= pairing.score()

  score_splits(pairing, known, heard)
  column_splits(pairing, known, heard, cells, past_cut)
  bounds.is_under_score(
    bound,
    tops,
    silent,
    are_peaks,
    terms,
    missed(pairing),
    stored_bias(pairing),
  )
}

pub proof fn unshared_is_worst(pairing: Pairing, known: Known, heard: [Heard], cells: [Int]) {
  spec terms = terms_of(known, heard)

  require agree(pairing, known, heard), is_column_of(cells, heard)
  require every term in terms { term.cell == 0 }

  claim pairing.score()
    == kernel.max_gap * (heard_weight * known.beacons.size + beacons_in(heard).size)

  lane_is_exact(pairing, known, heard, cells, 0)
  count = beacons_in(heard).size
  sum_bounds(cells[..count], cell => missed_cost(cell, 0), 20, 20)
  prove missed_costs(cells[count..], 0) == 0
}

spec fn cell_of(pairing: Pairing, name: Text) -> Int {
  expected = level(pairing.surveyed, name)
  if expected == 0 {
    0
  } else {
    expected - faintest(pairing.beacons, pairing.surveyed) + base
  }
}

spec fn term_of(pairing: Pairing, name: Text) -> Term {
  Term {
    height: level(pairing.scan, name) - faintest(pairing.beacons, pairing.scan),
    cell: cell_of(pairing, name),
  }
}

spec fn missed_cell(pairing: Pairing, name: Text) -> Int {
  if level(pairing.scan, name) > 0 { 0 } else { cell_of(pairing, name) }
}

spec fn missed(pairing: Pairing) -> [Int] {
  pairing.beacons.map(name => missed_cell(pairing, name))
}

// What turns a difference of strengths into a difference of heights, as the kernel stores it.
spec fn offset(pairing: Pairing) -> Int {
  faintest(pairing.beacons, pairing.surveyed) - faintest(pairing.beacons, pairing.scan) + zero_bias
}

spec fn stored_bias(pairing: Pairing) -> Int {
  if pairing.shared_count() == 0 { 0 } else { pairing.bias() + offset(pairing) }
}

proof fn cells_agree(pairing: Pairing, known: Known, heard: [Heard]) {
  require agree(pairing, known, heard)
  claim every number, name in pairing.beacons {
    cell_in(heard, u32(number)) == cell_of(pairing, name)
  }

  prove every number, name in pairing.beacons {
    level_in(heard, number) == level(pairing.surveyed, name)
  } by {
    levels_agree(pairing, heard, number, heard.size)
  }

  prove heard.is_empty()
    or region.least_level(heard, beacons_in(heard)) == faintest(pairing.beacons, pairing.surveyed)
}

proof fn levels_agree(pairing: Pairing, heard: [Heard], number: Int, count: Int) {
  require pairing.beacons.all_distinct(name => name), 0 <= number < pairing.beacons.size
  require signals.is_numbering(heard, pairing.beacons, pairing.surveyed), 0 <= count <= heard.size
  claim level_in(heard[..count], number)
    == level(pairing.surveyed[..count], pairing.beacons[number])

  if count > 0 { levels_agree(pairing, heard, number, count - 1) }
}

spec fn if_heard(pairing: Pairing, name: Text, f: fn(Term) -> Int) -> Int {
  if level(pairing.scan, name) > 0 { f(term_of(pairing, name)) } else { 0 }
}

// A sum over the lane's terms is one over the mall's beacons.
proof fn sum_by_name(pairing: Pairing, known: Known, heard: [Heard], f: fn(Term) -> Int) {
  require agree(pairing, known, heard)
  claim terms_of(known, heard).sum(f) == pairing.beacons.sum(name => if_heard(pairing, name, f))

  cells_agree(pairing, known, heard)
  terms = terms_of(known, heard)
  sums.over_copies(pairing.beacons, known.beacons, name => if_heard(pairing, name, f), terms, f)
}

proof fn column_splits(pairing: Pairing, known: Known, heard: [Heard], cells: [Int], bias: Int) {
  require agree(pairing, known, heard), is_column_of(cells, heard)
  claim missed_costs(cells, bias)
    == missed_costs(missed(pairing), bias) + refunds_of(terms_of(known, heard), bias)

  cells_agree(pairing, known, heard)
  count = beacons_in(heard).size
  sums.over_copies(
    pairing.beacons,
    beacons_in(heard),
    name => missed_cost(cell_of(pairing, name), bias),
    cells[..count],
    cell => missed_cost(cell, bias),
  )
  prove missed_costs(cells[count..], bias) == 0
  sum_by_name(pairing, known, heard, term => missed_cost(term.cell, bias))
  prove missed_costs(missed(pairing), bias)
    == pairing.beacons.sum(name => missed_cost(missed_cell(pairing, name), bias))
}

proof fn counts_agree(pairing: Pairing, known: Known, heard: [Heard], limit: Int) {
  require agree(pairing, known, heard)

  spec terms = terms_of(known, heard)
  claim kernel.count_under(terms, limit.clamp(0, 255))
    == pairing.count_under(limit - offset(pairing))
  claim kernel.count_under(terms, 255) == pairing.shared_count()

  sum_by_name(pairing, known, heard, term => Int(term.difference() < limit.clamp(0, 255)))
  sum_by_name(pairing, known, heard, term => Int(term.difference() < 255))
}

proof fn bias_is_median(pairing: Pairing, known: Known, heard: [Heard]) {
  require agree(pairing, known, heard)
  claim kernel.is_bias(terms_of(known, heard), stored_bias(pairing))

  counts_agree(pairing, known, heard, stored_bias(pairing))
  counts_agree(pairing, known, heard, stored_bias(pairing) + 1)
}

proof fn only_one_bias(terms: [Term], a: Int, b: Int) {
  require kernel.is_bias(terms, a), kernel.is_bias(terms, b)
  claim a == b

  prove a == b or kernel.count_under(terms, min(a, b) + 1) <= kernel.count_under(terms, max(a, b))
}

proof fn score_splits(pairing: Pairing, known: Known, heard: [Heard]) {
  require agree(pairing, known, heard)

  spec bias = stored_bias(pairing)
  claim pairing.score()
    == heard_weight * gaps_of(terms_of(known, heard), bias) + missed_costs(missed(pairing), bias)

  bias_is_median(pairing, known, heard)
  counts_agree(pairing, known, heard, 0)
  sum_by_name(pairing, known, heard, term => term.gap(bias))
  prove missed_costs(missed(pairing), bias)
    == pairing.beacons.sum(name => missed_cost(missed_cell(pairing, name), bias))
  prove every name in pairing.beacons {
    pairing.cost(name)
      == heard_weight * if_heard(pairing, name, term => term.gap(bias))
        + missed_cost(missed_cell(pairing, name), bias)
  }
}
