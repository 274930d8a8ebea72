// The vector code, which compares one scan with a block of spots at once. Each spot has a lane of
// one byte. README.md says what a score is.
import ./survey { Dbm }

pub const lanes = 32

// A strength as a byte. There are 64 to spare at each end, so a level that saturates when it's
// shifted by a bias is still more than `max_gap` from every real one. In a Row, 0 means unheard.
pub type Level = u8 where 65 <= it <= 191
pub type Row = [u8; lanes]

pub fn level_of(dbm: Dbm) -> Level { u8(dbm + 192) }

// One beacon can be wrong by no more than this many dB, so a moved one can't outvote the rest.
const max_gap: u8 = 20

// The least that it costs to hear a beacon that the surveyor didn't.
const unsurveyed_gap: u8 = 6

// Phones often miss a beacon but never invent one, so what's heard counts for more than silence.
const heard_weight: u8 = 4

// Rows are added up in narrow lanes, this many at a time, and then widened.
const batch_size = 255

// A beacon of the scan: the level at which it was heard, and its row for the block.
pub data Pair { row: u32, level: Level }

// What a block's spots heard, without saying from which beacons.
pub data Block {
  levels: List<Row>,  // A lane has each of its spot's levels once, and then zeros.
  faintest: Row,
  beacon_counts: [u32; lanes],
}

// The score of a spot that has no beacon in common with the scan.
pub inline fn worst_score(heard_count: Size, surveyed_count: u32) -> Int {
  Int(max_gap) * (Int(heard_weight) * heard_count + surveyed_count)
}

// Scores a block. `pairs` has the scan's beacons that some spot of the block heard, and `others`
// has the levels of the rest.
pub simd fn score_block(
  block: Block,
  rows: [Row],
  pairs: [Pair],
  others: [Level],
  faintest_heard: Level,
  edit scratch: [Row],
) -> [Int; lanes] {
  require scratch.size == pairs.size

  // Differences are stored with 128 added. An unheard beacon gets 255, which is above them all.
  for i, pair in pairs {
    row = rows[pair.row]
    var differences = [u8(0); lanes]
    for k in 0..lanes {
      differences[k] = if row[k] == 0 { 255 } else { pair.level -% row[k] +% 128 }
    }

    scratch[i] = differences
  }

  shared_counts = count_below(scratch, [u8(255); lanes])
  medians = lower_medians(scratch, shared_counts)

  // A byte has no sign, so the bias is split into its two directions, one of which is 0.
  var louder = [u8(0); lanes], quieter = [u8(0); lanes], audible = [u8(0); lanes]
  for k in 0..lanes {
    louder[k] = medians[k].saturating_sub(128)
    quieter[k] = u8(128).saturating_sub(medians[k])
    audible[k] = unbiased(faintest_heard, louder[k], quieter[k])
  }

  // Every surveyed beacon is first charged as if the phone had missed it.
  var totals = [0; lanes]
  for batch in block.levels.chunks(batch_size) {
    var sums = [u16(0); lanes]
    for row in batch {
      for k in 0..lanes { sums[k] +%= silence(row[k], audible[k]) }
    }

    for k in 0..lanes { totals[k] += sums[k] }
  }

  // Those that it heard get that charge back, and pay for their gap instead.
  for batch in pairs.chunks(batch_size) {
    var sums = [i16(0); lanes]
    for pair in batch {
      row = rows[pair.row]
      var costs = [i8(0); lanes]
      for k in 0..lanes {
        level = unbiased(pair.level, louder[k], quieter[k])
        distance = max(level, row[k]) -% min(level, row[k])
        gap = if row[k] == 0 {
          unsurveyed(level, block.faintest[k])
        } else {
          min(distance, max_gap)
        }

        costs[k] = i8.wrap(heard_weight *% gap -% silence(row[k], audible[k]))
      }

      for k in 0..lanes { sums[k] +%= costs[k] }
    }

    for k in 0..lanes { totals[k] += sums[k] }
  }

  for batch in others.chunks(batch_size) {
    var sums = [u16(0); lanes]
    for level in batch {
      for k in 0..lanes {
        sums[k] +%= unsurveyed(unbiased(level, louder[k], quieter[k]), block.faintest[k])
      }
    }

    for k in 0..lanes { totals[k] += Int(heard_weight) * sums[k] }
  }

  heard_count = pairs.size + others.size
  for k in 0..lanes {
    worst = worst_score(heard_count, block.beacon_counts[k])
    totals[k] = if shared_counts[k] == 0 { worst } else { totals[k] }
  }

  totals
}

// Finds each lane's median without sorting, a bit at a time from the top. It's the largest value
// that has fewer than half of the lane's differences below it.
inline fn lower_medians(differences: [Row], counts: [u32; lanes]) -> Row {
  var medians = [u8(0); lanes]
  for bit in reverse 0..8 {
    var trial = [u8(0); lanes]
    for k in 0..lanes { trial[k] = medians[k] | (u8(1) << bit) }
    below = count_below(differences, trial)
    for k in 0..lanes {
      medians[k] = if below[k] < counts[k] -% below[k] { trial[k] } else { medians[k] }
    }
  }

  medians
}

inline fn count_below(rows: [Row], limits: Row) -> [u32; lanes] {
  var totals = [u32(0); lanes]
  for batch in rows.chunks(batch_size) {
    var counts = [u8(0); lanes]
    for row in batch {
      for k in 0..lanes {
        counts[k] +%= if row[k] < limits[k] { 1 } else { 0 }
      }
    }

    for k in 0..lanes { totals[k] +%= counts[k] }
  }

  totals
}

// The level at which the surveyor's phone would have heard what this one did.
inline fn unbiased(level: u8, louder: u8, quieter: u8) -> u8 {
  level.saturating_add(quieter).saturating_sub(louder)
}

inline fn unsurveyed(level: u8, faintest: u8) -> u8 {
  unsurveyed_gap + min(level.saturating_sub(faintest), max_gap - unsurveyed_gap)
}

inline fn silence(surveyed: u8, audible: u8) -> u8 {
  min(surveyed.saturating_sub(audible), max_gap)
}
