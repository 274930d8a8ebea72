// Vector code that finds a score which a block's spots can't beat, for much less than scoring them.
//
// A bound can't afford the median, so it covers every bias, in two cases.
// - If the bias is at most `cut`, each beacon costs at least what it was heard above the survey at
//   that bias, and silence costs at least nothing.
// - If it's more, each costs at least what it was heard below the survey at the next bias up, or
//   the least for an unsurveyed one. Silence costs at least what it does at that bias.
//
// Bounds count in whole dB of a heard beacon's gap, rounded down, and stop at 65,535. Both of those
// only make a bound lower, which is safe.
import ./kernel { Probe, Row, base, cut, heard_weight, lanes, max_gap }

pub type Bounds = [u16; lanes]

// Bytes can add up this many beacons' terms. A scan is padded to a multiple, with empty rows.
pub const batch_size = 5

// A lane above this is charged for its silence, at the least bias of the second case.
const audible = base - cut - 1

// How much of `max_gap` isn't refunded when a beacon is heard. If the spot didn't hear it, this is
// `max_gap` and the weighted `unsurveyed_gap`, which is what `base` is chosen for.
const unrefunded = audible + max_gap

pub inline fn in_bound_units(score: Int) -> u16 { u16(min(score / heard_weight, u16.max_value())) }

// What each of a block's spots would be charged in the second case, if the phone heard none of it.
pub simd fn silences(surveyed: [Row]) -> Bounds {
  var totals = [0; lanes]
  for row in surveyed {
    for k in 0..lanes { totals[k] += kernel.silence(row[k], audible) }
  }

  var result = [u16(0); lanes]
  for k in 0..lanes { result[k] = in_bound_units(totals[k]) }
  result
}

// A bound for all of one block's spots, from its rows for the scan's beacons.
pub inline fn of_block(
  rows: [Row],
  numbers: [u32],
  silent: Bounds,
  probes: [Probe],
  heard_count: Size,
) -> u16 {
  each_spot = add_up(rows, numbers, silent, probes, heard_count, false)
  var least = u16.max_value()
  for k in 0..lanes { least = min(least, each_spot[k]) }
  least
}

// A rougher bound for each block of a region, from its rows of peaks.
pub inline fn of_region(
  rows: [Row],
  numbers: [u32],
  silent: Bounds,
  probes: [Probe],
  heard_count: Size,
) -> Bounds {
  add_up(rows, numbers, silent, probes, heard_count, true)
}

inline fn add_up(
  rows: [Row],
  numbers: [u32],
  silent: Bounds,
  probes: [Probe],
  heard_count: Size,
  are_peaks: Bool,
) -> Bounds {
  require numbers.size == probes.size, numbers.size % batch_size == 0, heard_count <= numbers.size

  var firsts = [u16(0); lanes], seconds = silent, at: Size = 0
  while at + batch_size <= numbers.size {
    var above = [u8(0); lanes], below = [u8(0); lanes], kept = [u8(0); lanes]
    for i in 0..batch_size {
      row = rows[numbers[at + i]]
      probe = probes[at + i]
      for k in 0..lanes {
        above[k] +%= min(probe.at_cut[k].saturating_sub(row[k]), probe.unsurveyed[k])

        // A spot may be anywhere under its block's peak. It gets the most back where it matches.
        if are_peaks {
          kept[k] +%= unrefunded.saturating_sub(min(row[k], probe.at_cut[k] -% 1))
        } else {
          kept[k] +%= unrefunded.saturating_sub(row[k])
          below[k] +%= min(row[k].saturating_sub(probe.at_cut[k] -% 1), max_gap)
        }
      }
    }

    for k in 0..lanes { below[k] +%= kept[k] / heard_weight }
    for k in 0..lanes {
      firsts[k] = firsts[k].saturating_add(above[k])
      seconds[k] = seconds[k].saturating_add(below[k])
    }

    at += batch_size
  }

  // Each beacon's term had `max_gap` added to keep it positive, and the padding's is all excess.
  excess = in_bound_units(heard_count * max_gap + (numbers.size - heard_count) * unrefunded)
  for k in 0..lanes {
    firsts[k] = min(firsts[k], seconds[k].saturating_sub(excess))
  }

  firsts
}
