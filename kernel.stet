// The vector code, which compares one scan with a block of spots at once. Each spot has a lane of
// one byte. README.md says what a score is.
//
// A score doesn't change when all of a scan's or a spot's strengths are shifted. So each strength
// is kept as a height above the faintest in its own list, and a bias is a difference of heights.
part lane, proofs/kernel

import masks
import ./proofs/ranks { rank }

pub const lanes = 64

pub type Lane = Int where 0 <= it < lanes
pub type Height = u8 where it <= 126

// Each lane is 0 if its spot didn't hear the beacon, and otherwise its height plus `base`.
pub type Row = [u8; lanes]

pub const base: u8 = heard_weight * unsurveyed_gap + cut + 1

// The bias at which bounds.stet splits its two cases. Any would be right, and this is the fastest.
pub const cut: u8 = 2

// Differences and biases are stored with this added. An unheard beacon's difference is 255.
pub const zero_bias: u8 = 128

// One beacon can be wrong by no more than this many dB, so a moved one can't outvote the rest.
pub const max_gap: u8 = 20

// The least that it costs to hear a beacon that the surveyor didn't.
pub const unsurveyed_gap: u8 = 6

// Phones often miss a beacon but never invent one, so what's heard counts for more than silence.
pub const heard_weight: u8 = 4

// A byte can add up this many gaps. An i16 can add up this many rows of the scan and as many of the
// survey, which cost at most 80 and 20 each.
const gaps_in_a_byte = 12
const rows_in_a_run = 324

// A byte can count this many fours of rows.
const quads_in_a_byte = 63

// Where to find a beacon in a region, which is `lanes` blocks. Each block that heard it has a bit,
// and a row. Those rows follow `peak_row`, which has the highest lane of each. A region's row 0 is
// all zeros.
pub data Entry { blocks: u64 = 0, peak_row: u32 = 0, region: u32 = 0 }

pub spec fn row_for(blocks: u64, peak_row: u32, block: Lane) -> Int {
  if has_bit(blocks, block) { peak_row + 1 + rank(blocks, block) } else { 0 }
}

pub inline fn row_number(blocks: u64, peak_row: u32, block: Lane) -> u32 {
  claim peak_row + rank(blocks, lanes) > u32.max_value()
    or result == row_for(blocks, peak_row, block)

  proof ranks.is_count(blocks, block)
  through_block = blocks <<% (lanes - 1 - block)
  prove Int.wrap(through_block) >> 63 == if has_bit(blocks, block) { -1 } else { 0 } by bits
  u32.wrap(peak_row + through_block.count_ones()) & u32.wrap(Int.wrap(through_block) >> 63)
}

// A scan's beacon, repeated in every lane: how a spot would have surveyed it if the bias were
// `cut`, and its gap then at a spot that didn't.
pub data Probe { at_cut: Row, unsurveyed: Row }

pub inline fn Probe.new(height: Height) -> Probe {
  Probe {
    at_cut: [height + base - cut; lanes],
    unsurveyed: [min(unsurveyed_gap + height.saturating_sub(cut), max_gap); lanes],
  }
}

// This adds nothing to a bound's first case.
pub const padding = Probe { at_cut: [base; lanes], unsurveyed: [u8(0); lanes] }

// Where the scan has no beacon in common with a spot, the bias means nothing.
pub data Scored { scores: [Int; lanes], biases: Row }

// The score of a spot that has no beacon in common with the scan.
pub inline fn worst_score(heard_count: Size, surveyed_count: u32) -> Int {
  Int(max_gap) * (Int(heard_weight) * heard_count + surveyed_count)
}

// Rows of differences are counted four at a time, so that no addition waits for the last.
pub type Scratch = List<[Row; 4]>

pub fn new_scratch(heard_count: Size) -> Scratch {
  claim is_padded(result, heard_count) and result.size == heard_count.ceil_div(4)

  List.filled(heard_count.ceil_div(4), [[u8(255); lanes]; 4])
}

// Scores a block. The scan's beacons each have a row's number and a probe. A lane of `surveyed` has
// each of its spot's heights once, without saying from which beacons.
pub simd fn score_block(
  rows: [Row],
  surveyed: [Row],
  numbers: [u32],
  probes: [Probe],
  edit scratch: [[Row; 4]],
) -> Scored {
  require numbers.size == probes.size, 4 * scratch.size >= probes.size
  proved require are_rows_for(probes, numbers, rows) and 4 * scratch.size <= u32.max_value()
  spec was_padded = is_padded(old scratch, probes.size)
  claim if was_padded { is_padded(scratch, probes.size) }
  claim every k in 0..lanes {
    terms = terms_in(rows, numbers, probes, k)
    cells = column(surveyed, k)
    if was_padded and are_valid(terms) and are_cells(cells) {
      is_bias(terms, result.biases[k])
        and result.scores[k] == lane_score(terms, cells, result.biases[k])
    }
  }

  biases = find_biases(rows, numbers, probes, edit scratch)
  shifts = Shifts.new(biases)

  // Every surveyed beacon is first charged as if the phone had missed it. Those that it heard get
  // that charge back, and pay for their gap instead.
  var scores = [0; lanes], start: Size = 0
  while start < max(surveyed.size, numbers.size) {
    invariant every score in scores { score.abs() <= start << 7 }
    invariant every k in 0..lanes {
      terms = terms_in(rows, numbers, probes, k)
      cells = column(surveyed, k)
      if are_valid(terms) and are_cells(cells) and is_possible(terms, biases[k]) {
        scores[k]
          == missed_between(cells, biases[k], 0, start) + heard_between(terms, biases[k], 0, start)
      }
    }

    var sums = [i16(0); lanes]
    add_missed(edit sums, surveyed, start, shifts)
    add_heard(edit sums, rows, numbers, probes, start, shifts)
    for k in 0..lanes { scores[k] += sums[k] }
    start += rows_in_a_run
  }

  Scored { scores, biases }
}

// A byte has no sign, so a bias is split into its two directions, one of which is 0. `audible` is
// what a lane has to exceed for the phone to have heard it, and beyond `max_gap` more bias makes no
// silence cost more. With no median, every gap and silence comes out at its most.
type Shifts { louder: Row, quieter: Row, audible: Row, biases: ProofOnly<Row> }
  claim every k in 0..lanes {
    @louder[k] == max(@biases[k] - zero_bias - cut, 0)
      and @quieter[k] == max(zero_bias + cut - @biases[k], 0)
      and @audible[k]
        == base - if @biases[k] == 0 { max_gap } else { min(@biases[k] - zero_bias, max_gap) }
  }

inline fn Shifts.new(biases: Row) -> Shifts {
  claim result.biases == biases

  var louder = [u8(0); lanes], quieter = [u8(0); lanes], audible = [u8(0); lanes]
  for k in 0..lanes {
    louder[k] = biases[k].saturating_sub(zero_bias + cut)
    quieter[k] = (zero_bias + cut).saturating_sub(biases[k])
    bias = if biases[k] == 0 { 255 } else { biases[k] }
    audible[k] = base +% zero_bias -% min(bias, zero_bias + max_gap)
  }

  Shifts { louder, quieter, audible, biases: proof_only(biases) }
}

// Charges for a run of the survey's rows.
inline fn add_missed(edit sums: [i16; lanes], surveyed: [Row], start: Size, shifts: Shifts) {
  proved require every sum in sums { sum == 0 }
  claim every k in 0..lanes {
    cells = column(surveyed, k)
    0 <= sums[k] <= max_gap * rows_in_a_run
      and (not are_cells(cells)
        or sums[k] == missed_between(cells, shifts.biases[k], start, start + rows_in_a_run))
  }

  end = min(start + rows_in_a_run, surveyed.size)
  var at = start
  while at < end {
    invariant every k in 0..lanes {
      cells = column(surveyed, k)
      0 <= sums[k] <= max_gap * (at - start)
        and (not are_cells(cells) or sums[k] == missed_between(cells, shifts.biases[k], start, at))
    }

    batch_end = min(at + gaps_in_a_byte, end)
    var silences = [u8(0); lanes]
    for i in at..batch_end {
      invariant every k in 0..lanes {
        cells = column(surveyed, k)
        silences[k] <= max_gap * (i - at)
          and (not are_cells(cells)
            or silences[k] == missed_between(cells, shifts.biases[k], at, i))
      }

      for k in 0..lanes { silences[k] +%= silence(surveyed[i][k], shifts.audible[k]) }
    }

    for k in 0..lanes { sums[k] +%= silences[k] }
    at = batch_end
  }
}

// Charges for a run of the scan's beacons, less their refunds.
inline fn add_heard(
  edit sums: [i16; lanes],
  rows: [Row],
  numbers: [u32],
  probes: [Probe],
  start: Size,
  shifts: Shifts,
) {
  require numbers.size == probes.size
  proved require are_rows_for(probes, numbers, rows)
  proved require every sum in sums { 0 <= sum <= max_gap * rows_in_a_run }
  claim every k in 0..lanes {
    terms = terms_in(rows, numbers, probes, k)
    if are_valid(terms) and is_possible(terms, shifts.biases[k]) {
      sums[k]
        == (old sums)[k] + heard_between(terms, shifts.biases[k], start, start + rows_in_a_run)
    }
  }

  end = min(start + rows_in_a_run, numbers.size)
  var at = start
  while at < end {
    invariant every k in 0..lanes {
      terms = terms_in(rows, numbers, probes, k)
      if are_valid(terms) and is_possible(terms, shifts.biases[k]) {
        sums[k] == (old sums)[k] + heard_between(terms, shifts.biases[k], start, at)
          and -max_gap * (at - start)
            <= sums[k] - (old sums)[k]
            <= heard_weight * max_gap * (at - start)
      }
    }

    batch_end = min(at + gaps_in_a_byte, end)
    var gaps = [u8(0); lanes], refunds = [u8(0); lanes]
    for i in at..batch_end {
      invariant every k in 0..lanes {
        terms = terms_in(rows, numbers, probes, k)
        max(gaps[k], refunds[k]) <= max_gap * (i - at)
          and if are_valid(terms) and is_possible(terms, shifts.biases[k]) {
            heard_weight * gaps[k] - refunds[k] == heard_between(terms, shifts.biases[k], at, i)
          }
      }

      row = rows[numbers[i]]
      for k in 0..lanes {
        gaps[k] +%= gap(probes[i].at_cut[k], row[k], shifts, k)
        refunds[k] +%= silence(row[k], shifts.audible[k])
      }
    }

    for k in 0..lanes {
      sums[k] +%= i16(heard_weight) *% i16(gaps[k]) -% i16(refunds[k])
    }

    at = batch_end
  }
}

inline fn gap(at_cut: u8, cell: u8, shifts: Shifts, k: Lane) -> u8 {
  spec term = Term { height: at_cut + cut - base, cell }
  claim result <= max_gap
  claim if term.is_valid() and (shifts.biases[k] > 0 or cell == 0) {
    result == term.gap(shifts.biases[k])
  }

  // If this saturates, it's still more than `max_gap` from any lane that heard the beacon.
  expected = at_cut.saturating_add(shifts.quieter[k]).saturating_sub(shifts.louder[k])
  upper = max(expected, max(cell, base))
  lower = if cell == 0 { base - unsurveyed_gap } else { min(expected, cell) }
  min(upper -% lower, max_gap)
}

inline fn find_biases(
  rows: [Row],
  numbers: [u32],
  probes: [Probe],
  edit scratch: [[Row; 4]],
) -> Row {
  require numbers.size == probes.size, 4 * scratch.size >= probes.size
  proved require are_rows_for(probes, numbers, rows) and 4 * scratch.size <= u32.max_value()
  spec was_padded = is_padded(old scratch, probes.size)
  claim if was_padded { is_padded(scratch, probes.size) }
  claim every k in 0..lanes {
    terms = terms_in(rows, numbers, probes, k)
    if was_padded and are_valid(terms) { is_bias(terms, result[k]) }
  }

  var shared_counts = [u8(0); lanes]
  for i, number in numbers {
    invariant if was_padded { is_padded(scratch, probes.size) }
    invariant every k in 0..lanes {
      terms = terms_in(rows, numbers, probes, k)
      if are_valid(terms) {
        (every j in 0..i { scratch[j / 4][j % 4][k] == terms[j].difference() })
          and (i > 255 or shared_counts[k] == count_under(terms[..i], 255))
      }
    }

    row = rows[number]
    var differences = [u8(0); lanes]
    for k in 0..lanes {
      differences[k] = if row[k] == 0 {
        255
      } else {
        probes[i].at_cut[k] +% (cut + zero_bias) -% row[k]
      }

      shared_counts[k] +%= if row[k] == 0 { 0 } else { 1 }
    }

    scratch[i / 4][i % 4] = differences
  }

  // The shared counts wrap if there are many, and aren't used then.
  biases = if scratch.size <= quads_in_a_byte {
    lower_medians(scratch, shared_counts)
  } else {
    lower_medians_of_many(scratch)
  }

  prove every k in 0..lanes {
    terms = terms_in(rows, numbers, probes, k)
    if was_padded and are_valid(terms) { is_bias(terms, biases[k]) }
  } by {
    median_is_bias(scratch, k, terms_in(rows, numbers, probes, k))
  }

  biases
}

pub inline fn silence(surveyed: u8, audible: u8) -> u8 {
  min(surveyed.saturating_sub(audible), max_gap)
}

// Finds each lane's median without sorting, a bit at a time from the top. It's the largest value
// that has fewer than half of the lane's differences below it, or 0 if the lane has none.
//
// Near the courier, every bias is usually small. So the 32 values around zero are searched first,
// and only a result at either end of those may have been cut short.
inline fn lower_medians(differences: [[Row; 4]], counts: Row) -> Row {
  proved require differences.size <= quads_in_a_byte
  claim every k in 0..lanes {
    counts[k] != quads_under(differences, k, 255) or is_median(differences, k, result[k])
  }

  low = zero_bias - 16
  small = search_medians(differences, counts, low, 16)
  if masks.bitmask_x64(k => small[k] -% (low + 1) >= 30) == 0 { return small }
  search_medians(differences, counts, 0, 128)
}

inline fn search_medians(differences: [[Row; 4]], counts: Row, low: u8, top_bit: u8) -> Row {
  proved require differences.size <= quads_in_a_byte
  spec high = low + 2 * top_bit
  proved require top_bit is 16 | 128 and high <= 256
  claim every k in 0..lanes {
    counts[k] != quads_under(differences, k, 255)
      or has_median_in(differences, k, result[k], result[k] + 1, low, high)
  }

  var medians = [low; lanes], bit = top_bit
  while bit != 0 {
    invariant bit is 0 | 1 | 2 | 4 | 8 | 16 | 32 | 64 | 128
    invariant every k in 0..lanes {
      counts[k] != quads_under(differences, k, 255)
        or has_median_in(differences, k, medians[k], medians[k] + max(2 * bit, 1), low, high)
    }

    var trial = [u8(0); lanes]
    for k in 0..lanes { trial[k] = medians[k] +% bit }
    below = count_below(differences, trial)
    for k in 0..lanes {
      medians[k] = if below[k] < counts[k] -% below[k] { trial[k] } else { medians[k] }
    }

    bit >>= 1
  }

  medians
}

// The same, for more differences than a byte can count.
simd fn lower_medians_of_many(differences: [[Row; 4]]) -> Row {
  require 4 * differences.size <= u32.max_value()
  claim every k in 0..lanes { is_median(differences, k, result[k]) }

  counts = count_many_below(differences, [u8(255); lanes])
  var medians = [u8(0); lanes]
  for bit in reverse 0..8 {
    invariant every k in 0..lanes {
      has_median_in(differences, k, medians[k], medians[k] + (1 << bit), 0, 256)
    }

    var trial = [u8(0); lanes]
    for k in 0..lanes { trial[k] = medians[k] +% (u8(1) << bit) }
    below = count_many_below(differences, trial)
    for k in 0..lanes {
      medians[k] = if below[k] < counts[k] -% below[k] { trial[k] } else { medians[k] }
    }
  }

  medians
}

inline fn count_below(quads: [[Row; 4]], limits: Row) -> Row {
  proved require quads.size <= quads_in_a_byte
  claim every k in 0..lanes { result[k] == quads_under(quads, k, limits[k]) }

  var counts = [[u8(0); lanes]; 4]
  for i, quad in quads {
    invariant every k in 0..lanes {
      max(max(counts[0][k], counts[1][k]), max(counts[2][k], counts[3][k])) <= i
        and counts[0][k] + counts[1][k] + counts[2][k] + counts[3][k]
          == quads_under(quads[..i], k, limits[k])
    }

    for j in 0..4 {
      for k in 0..lanes {
        counts[j][k] +%= if quad[j][k] < limits[k] { 1 } else { 0 }
      }
    }
  }

  var totals = [u8(0); lanes]
  for k in 0..lanes {
    totals[k] = (counts[0][k] +% counts[1][k]) +% (counts[2][k] +% counts[3][k])
  }

  totals
}

inline fn count_many_below(quads: [[Row; 4]], limits: Row) -> [u32; lanes] {
  proved require 4 * quads.size <= u32.max_value()
  claim every k in 0..lanes { result[k] == quads_under(quads, k, limits[k]) }

  var totals = [u32(0); lanes], start: Size = 0
  while start < quads.size {
    end = min(start + quads_in_a_byte, quads.size)
    counts = count_below(quads[start..end], limits)
    for k in 0..lanes { totals[k] +%= counts[k] }
    start = end
  }

  totals
}
