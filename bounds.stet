// Vector code that finds a score which a block's spots can't beat, for much less than scoring them.
//
// A bound can't afford the median, so it covers every bias, in two cases.
// - If the bias is at most `cut`, each beacon costs at least what it was heard above the survey at
//   that bias, and silence costs at least nothing.
// - If it's more, each costs at least what it was heard below the survey at the next bias up, or
//   the least for an unsurveyed one. Silence costs at least what it does at that bias.
//
// Bounds count in whole dB of a heard beacon's gap, rounded down, and stop at 65,535. Both of those
// only make a bound lower, which is safe.
part proofs/bounds

import ./kernel { Lane, Probe, Row, Term, base, column, cut, heard_weight, lanes, max_gap }

pub type Bounds = [u16; lanes]

// Bytes can add up this many beacons' terms. A scan is padded to a multiple, with empty rows.
pub const batch_size = 5

// A lane above this is charged for its silence, at the least bias of the second case.
const audible = base - cut - 1

// How much of `max_gap` isn't refunded when a beacon is heard. If the spot didn't hear it, this is
// `max_gap` and the weighted `unsurveyed_gap`, which is what `base` is chosen for.
const unrefunded = audible + max_gap

// The second case's least bias, as the kernel stores it.
pub const past_cut = kernel.zero_bias + cut + 1

pub inline fn in_bound_units(score: Int) -> u16 { u16(min(score / heard_weight, u16.max_value())) }

// What each of a block's spots would be charged in the second case, if the phone heard none of it.
pub simd fn silences(surveyed: [Row]) -> Bounds {
  claim every k in 0..lanes {
    cells = column(surveyed, k)
    not kernel.are_cells(cells) or heard_weight * result[k] <= kernel.missed_costs(cells, past_cut)
  }

  var totals = [0; lanes]
  for i, row in surveyed {
    invariant every k in 0..lanes {
      cells = column(surveyed, k)
      totals[k] >= 0
        and (not kernel.are_cells(cells) or totals[k] == kernel.missed_costs(cells[..i], past_cut))
    }

    for k in 0..lanes { totals[k] += kernel.silence(row[k], audible) }
  }

  var result = [u16(0); lanes]
  for k in 0..lanes { result[k] = in_bound_units(totals[k]) }
  result
}

// A bound for all of one block's spots, from its rows for the scan's beacons.
pub inline fn of_block(
  rows: [Row],
  numbers: [u32],
  silent: Bounds,
  probes: [Probe],
  heard_count: Size,
) -> u16 {
  proved require kernel.are_rows_for(probes, numbers, rows)
  proved require numbers.size % batch_size == 0 and heard_count <= numbers.size
  claim every k in 0..lanes {
    if is_lined_up(rows, numbers, probes, heard_count, k) {
      is_bound(result, kernel.terms_in(rows, numbers, probes, k)[..heard_count], silent[k], false)
    }
  }

  each_spot = add_up(rows, numbers, silent, probes, heard_count, false)
  var least = u16.max_value()
  for k in 0..lanes { least = min(least, each_spot[k]) }
  least
}

// A rougher bound for each block of a region, from its rows of peaks.
pub inline fn of_region(
  rows: [Row],
  numbers: [u32],
  silent: Bounds,
  probes: [Probe],
  heard_count: Size,
) -> Bounds {
  proved require kernel.are_rows_for(probes, numbers, rows)
  proved require numbers.size % batch_size == 0 and heard_count <= numbers.size
  claim every k in 0..lanes {
    if is_lined_up(rows, numbers, probes, heard_count, k) {
      is_bound(result[k], kernel.terms_in(rows, numbers, probes, k)[..heard_count], silent[k], true)
    }
  }

  add_up(rows, numbers, silent, probes, heard_count, true)
}

inline fn add_up(
  rows: [Row],
  numbers: [u32],
  silent: Bounds,
  probes: [Probe],
  heard_count: Size,
  are_peaks: Bool,
) -> Bounds {
  require numbers.size == probes.size, numbers.size % batch_size == 0, heard_count <= numbers.size
  proved require kernel.are_rows_for(probes, numbers, rows)
  claim every k in 0..lanes {
    if is_lined_up(rows, numbers, probes, heard_count, k) {
      is_bound(
        result[k],
        kernel.terms_in(rows, numbers, probes, k)[..heard_count],
        silent[k],
        are_peaks,
      )
    }
  }

  var firsts = [u16(0); lanes], seconds = silent, at: Size = 0
  while at + batch_size <= numbers.size {
    invariant at % batch_size == 0 and at <= numbers.size
    invariant every k in 0..lanes {
      terms = kernel.terms_in(rows, numbers, probes, k)
      if is_lined_up(rows, numbers, probes, heard_count, k) {
        firsts[k] <= first_case(terms[..min(at, heard_count)])
          and heard_weight * seconds[k]
            <= heard_weight * silent[k] + second_case(terms[..at], are_peaks)
      }
    }

    (above, below) = add_batch(rows, numbers, probes, at, are_peaks, proof_only(heard_count))
    for k in 0..lanes {
      firsts[k] = firsts[k].saturating_add(above[k])
      seconds[k] = seconds[k].saturating_add(below[k])
    }

    at += batch_size
  }

  prove every k in 0..lanes {
    terms = kernel.terms_in(rows, numbers, probes, k)
    if is_lined_up(rows, numbers, probes, heard_count, k) {
      second_case(terms, are_peaks)
        == second_case(terms[..heard_count], are_peaks) + (numbers.size - heard_count) * unrefunded
    }
  } by {
    padding_is_excess(kernel.terms_in(rows, numbers, probes, k), heard_count, are_peaks)
  }

  // Each beacon's term had `max_gap` added to keep it positive, and the padding's is all excess.
  excess = in_bound_units(heard_count * max_gap + (numbers.size - heard_count) * unrefunded)
  for k in 0..lanes {
    firsts[k] = min(firsts[k], seconds[k].saturating_sub(excess))
  }

  firsts
}

// Returns what one batch of the scan's beacons adds to each case.
inline fn add_batch(
  rows: [Row],
  numbers: [u32],
  probes: [Probe],
  at: Size,
  are_peaks: Bool,
  heard_count: ProofOnly<Size>,
) -> (Row, Row) {
  require numbers.size == probes.size, at + batch_size <= numbers.size
  proved require kernel.are_rows_for(probes, numbers, rows)
  claim every k in 0..lanes {
    terms = kernel.terms_in(rows, numbers, probes, k)
    if is_lined_up(rows, numbers, probes, heard_count, k) {
      result.0[k]
          == first_case(terms[..min(at + batch_size, heard_count)])
            - first_case(terms[..min(at, heard_count)])
        and heard_weight * result.1[k]
          <= second_case(terms[..at + batch_size], are_peaks) - second_case(terms[..at], are_peaks)
    }
  }

  var above = [u8(0); lanes], below = [u8(0); lanes], kept = [u8(0); lanes]
  for i in 0..batch_size {
    invariant every k in 0..lanes {
      terms = kernel.terms_in(rows, numbers, probes, k)
      if is_lined_up(rows, numbers, probes, heard_count, k) {
        max(above[k], below[k]) <= max_gap * i
          and kept[k] <= unrefunded * i
          and above[k]
            == first_case(terms[..min(at + i, heard_count)])
              - first_case(terms[..min(at, heard_count)])
          and heard_weight * below[k] + kept[k]
            == second_case(terms[..at + i], are_peaks) - second_case(terms[..at], are_peaks)
      }
    }

    row = rows[numbers[at + i]]
    probe = probes[at + i]
    for k in 0..lanes {
      above[k] +%= min(probe.at_cut[k].saturating_sub(row[k]), probe.unsurveyed[k])

      // A spot may be anywhere under its block's peak. It gets the most back where it matches.
      if are_peaks {
        kept[k] +%= unrefunded.saturating_sub(min(row[k], probe.at_cut[k] -% 1))
      } else {
        kept[k] +%= unrefunded.saturating_sub(row[k])
        below[k] +%= min(row[k].saturating_sub(probe.at_cut[k] -% 1), max_gap)
      }
    }
  }

  for k in 0..lanes { below[k] +%= kept[k] / heard_weight }
  (above, below)
}
