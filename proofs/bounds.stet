// The proof that a bound is never above a score.
part of bounds

// Whether a lane has the scan's beacons, and then padding with empty rows.
pub spec fn is_lined_up(
  rows: [Row],
  numbers: [u32],
  probes: [Probe],
  heard_count: Int,
  lane: Lane,
) -> Bool {
  0 <= heard_count <= numbers.size and numbers.size == probes.size and every i, probe in probes {
    height = probe.at_cut[lane] + cut - base
    if i < heard_count {
      0 <= height <= 126 and probe.unsurveyed[lane] == unsurveyed_at_cut(height)
    } else {
      height == cut and probe.unsurveyed[lane] == 0 and kernel.cell_at(rows, numbers[i], lane) == 0
    }
  }
}

spec fn unsurveyed_at_cut(height: Int) -> Int {
  min(kernel.unsurveyed_gap + max(height - cut, 0), max_gap)
}

spec fn first_term(term: Term) -> Int {
  min(max(term.height + base - cut - term.cell, 0), unsurveyed_at_cut(term.height))
}

spec fn second_term(term: Term, is_peak: Bool) -> Int {
  expected = term.height + audible
  if is_peak { return max(unrefunded - min(term.cell, expected), 0) }
  max(unrefunded - term.cell, 0) + heard_weight * (term.cell - expected).clamp(0, max_gap)
}

spec fn first_case(terms: [Term]) -> Int { terms.sum(term => first_term(term)) }

spec fn second_case(terms: [Term], are_peaks: Bool) -> Int {
  terms.sum(term => second_term(term, are_peaks))
}

// Whether a number is at most what each of the two cases costs.
pub spec fn is_bound(bound: Int, terms: [Term], silent: Int, are_peaks: Bool) -> Bool {
  second = heard_weight * silent + second_case(terms, are_peaks) - max_gap * terms.size
  bound <= first_case(terms) and heard_weight * bound <= max(second, 0)
}

proof fn padding_is_excess(terms: [Term], heard_count: Int, are_peaks: Bool) {
  require 0 <= heard_count <= terms.size
  require every i in heard_count..terms.size { terms[i].cell == 0 and terms[i].height == cut }
  claim second_case(terms, are_peaks)
    == second_case(terms[..heard_count], are_peaks) + (terms.size - heard_count) * unrefunded

  if heard_count < terms.size {
    padding_is_excess(terms[..terms.size - 1], heard_count, are_peaks)
  }
}

// Whether a bound that's worked out from `tops` covers a spot with these terms.
pub spec fn are_under(terms: [Term], tops: [Term], are_peaks: Bool) -> Bool {
  terms.size == tops.size and every i, term in terms {
    term.height == tops[i].height
      and if are_peaks { term.cell <= tops[i].cell } else { term.cell == tops[i].cell }
  }
}

// Whatever a spot's bias is, its score is no less than the bound. `missed` has the spot's cells
// for the beacons that the phone didn't hear.
pub proof fn is_under_score(
  bound: Int,
  tops: [Term],
  silent: Int,
  are_peaks: Bool,
  terms: [Term],
  missed: [Int],
  bias: Int,
) {
  require is_bound(bound, tops, silent, are_peaks), are_under(terms, tops, are_peaks)
  require kernel.are_valid(terms), 0 <= bias < 255
  require heard_weight * silent
    <= kernel.missed_costs(missed, past_cut) + kernel.refunds_of(terms, past_cut)
  claim heard_weight * bound
    <= heard_weight * kernel.gaps_of(terms, bias) + kernel.missed_costs(missed, bias)

  gaps_cover_cases(terms, tops, are_peaks, bias)

  // A missed beacon only costs more as the bias grows.
  if bias >= past_cut {
    sum_le(
      missed,
      cell => kernel.missed_cost(cell, past_cut),
      cell => kernel.missed_cost(cell, bias),
    )
  }
}

proof fn gaps_cover_cases(terms: [Term], tops: [Term], are_peaks: Bool, bias: Int) {
  require are_under(terms, tops, are_peaks), kernel.are_valid(terms), 0 <= bias < 255
  claim if bias < past_cut {
    first_case(tops) <= kernel.gaps_of(terms, bias)
  } else {
    second_case(tops, are_peaks) - max_gap * tops.size + kernel.refunds_of(terms, past_cut)
      <= heard_weight * kernel.gaps_of(terms, bias)
  }

  last = terms.size - 1
  if last >= 0 {
    gaps_cover_cases(terms[..last], tops[..last], are_peaks, bias)
  }
}
