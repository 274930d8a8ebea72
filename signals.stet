// The survey's signal strengths, laid out for the vector code.
//
// A spot hears only a few of a mall's beacons. So the spots are cut into blocks of neighbors, and
// a beacon has a row of levels only for each block that heard it.
import ./blocks
import ./kernel { Block, Level, Pair, Row, lanes }
import ./survey { BadStrength, Reading, Spot }

pub type Signals {
  beacons: Map<Text, u32>,
  pub readonly names: List<Text>,  // By the beacons' numbers
  // For each beacon, its rows in order of their blocks.
  beacon_rows: List<List<BlockRow>>,
  rows: List<Row>,
  blocks: List<Block>,
  spot_at: List<u32>,        // For each lane of each block, its spot's number in the survey
  slot_of: List<u32>,        // The reverse
  beacon_counts: List<u32>,  // In the survey's order
}
  claim every name, beacon in @beacons { beacon < @names.size and @names[beacon] == name }
  claim every beacon, name in @names { @beacons.get(name) is some(found) and found == beacon }

// The known beacons are different from each other, and each was heard at one of these spots.
pub spec fn Signals.knows_only(self, spots: [Spot]) -> Bool {
  @names.all_distinct(name => name) and every name in @names {
    any spot in spots { has_beacon(spot.readings, name) }
  }
}

// The known beacons that are in a scan.
pub spec fn Signals.known_in(self, readings: [Reading]) -> [Text] {
  @names.filter(name => has_beacon(readings, name))
}

spec fn has_beacon(readings: [Reading], name: Text) -> Bool {
  any reading in readings { reading.beacon == name }
}

data BlockRow { block: u32, row: u32 }

// A known beacon, by its number, and how strongly it was heard.
pub data Heard { beacon: u32, level: Level }

pub fn Signals.new(spots: [Spot]) -> Signals fails BadStrength {
  tested claim if succeeds { result.knows_only(spots) }

  // This is in the survey's order, so that it's the first bad strength that's named.
  for spot in spots {
    for reading in spot.readings { _ = reading.strength() }
  }

  order = blocks.arrange(spots)
  var signals = Signals {
    beacons: Map(),
    names: [],
    beacon_rows: [],
    rows: [],
    blocks: [],
    spot_at: order,
    slot_of: List.filled(spots.size, u32(0)),
    beacon_counts: [],
  }

  for slot, spot in order { signals.slot_of[spot] = u32(slot) }
  for members in order.chunks(lanes) { signals.add_block(spots, members) }
  signals.beacon_counts =
    signals.slot_of.map(slot => signals.blocks[slot / lanes].beacon_counts[slot % lanes])
  signals
}

fn Signals.add_block(edit self, spots: [Spot], members: [u32]) fails BadStrength {
  tested claim every name in @names {
    (old @names).has(name) or any spot in spots { has_beacon(spot.readings, name) }
  }

  first_row = @rows.size
  for lane, spot in members {
    for reading in spots[spot].readings {
      level = kernel.level_of(reading.strength())
      row = @row_in_new_block(reading.beacon)
      @rows[row][lane] = max(@rows[row][lane], level)
    }
  }

  @blocks.push(summarize(@rows[first_row..]))
}

// Returns a beacon's row in the block that's being added. It adds the beacon or the row if needed.
fn Signals.row_in_new_block(edit self, name: Str) -> u32 {
  beacon = @beacons.get_or_insert(name, u32(@names.size))
  if beacon == @names.size {
    @names.push(name)
    @beacon_rows.push([])
  }

  block = u32(@blocks.size)
  if @beacon_rows[beacon].last() is some(last) and last.block == block { return last.row }

  row = u32(@rows.size)
  @rows.push([u8(0); lanes])
  @beacon_rows[beacon].push(BlockRow { block, row })
  row
}

fn summarize(rows: [Row]) -> Block {
  var block = Block { levels: [], faintest: [u8(255); lanes], beacon_counts: [u32(0); lanes] }
  for row in rows {
    for lane, level in row {
      if level == 0 { continue }
      count = block.beacon_counts[lane]
      block.levels.grow_to(count + 1, [u8(0); lanes])
      block.levels[count][lane] = level
      block.beacon_counts[lane] += 1
      block.faintest[lane] = min(block.faintest[lane], level)
    }
  }

  block
}

// Returns each known beacon of a scan once, at its strongest. The others are ignored.
pub fn Signals.recognize(self, readings: [Reading]) -> List<Heard> fails BadStrength {
  claim if succeeds { result.size <= @known_in(readings).size }

  var heard = List<Heard>()
  for reading in readings {
    level = kernel.level_of(reading.strength())
    if @beacons.get(reading.beacon) is some(beacon) { heard.push(Heard { beacon, level }) }
  }

  heard.sort_by(each => (each.beacon, -Int(each.level)))
  heard.dedup_by(each => each.beacon)
  prove heard.all_distinct(each => each.beacon)
  prove every each in heard {
    each.beacon < @names.size and has_beacon(readings, @names[each.beacon])
  }

  proof pigeonhole(heard, each => @names[each.beacon], @known_in(readings))
  heard
}

// Returns a score for each spot, in the survey's order.
pub fn Signals.scores(self, heard: [Heard]) -> List<Int> {
  var scores = @beacon_counts.map(count => kernel.worst_score(heard.size, count))
  var pairs = List<Pair>(), others = List<Level>()
  var scratch = List.filled(heard.size, [u8(0); lanes])
  var rows_done = List.filled(heard.size, 0)
  var faintest: Level = 191
  var is_in_range = List.filled(@blocks.size, false)
  for each in heard {
    faintest = min(faintest, each.level)
    for entry in @beacon_rows[each.beacon] { is_in_range[entry.block] = true }
  }

  for number, block in @blocks {
    if not is_in_range[number] { continue }

    pairs.clear()
    others.clear()
    for i, each in heard {
      if @beacon_rows[each.beacon].get(rows_done[i]) is some(entry) and entry.block == number {
        pairs.push(Pair { row: entry.row, level: each.level })
        rows_done[i] += 1
      } else {
        others.push(each.level)
      }
    }

    totals = kernel.score_block(block, @rows, pairs, others, faintest, edit scratch[..pairs.size])
    for lane, spot in @spot_at.chunk_up_to(number, lanes) { scores[spot] = totals[lane] }
  }

  scores
}

// How far a heard beacon is from what a spot's survey says, in dB, once the phone's bias is
// removed. If the surveyor didn't hear it there, that's how far it stands above the faintest one
// they did.
pub data Gap { db: Int, is_surveyed: Bool }

// Returns a gap for each heard beacon, or none if the spot has no beacon in common with the scan.
pub fn Signals.gaps(self, spot: Size, heard: [Heard]) -> List<Gap>? {
  slot = @slot_of[spot]
  surveyed = heard.map(each => @level_at(slot, each.beacon))
  var differences = List<Int>()
  for i, each in heard {
    if surveyed[i] is some(level) { differences.push(Int(each.level) - level) }
  }

  if differences.is_empty() { return none }
  bias = differences.sorted()[(differences.size - 1) / 2]
  faintest = @blocks[slot / lanes].faintest[slot % lanes]
  List.filled_by(heard.size, i => {
    level = heard[i].level - bias
    match surveyed[i] {
      some(expected) => Gap { db: (level - expected).abs(), is_surveyed: true }
      none => Gap { db: max(level - faintest, 0), is_surveyed: false }
    }
  })
}

fn Signals.level_at(self, slot: u32, beacon: u32) -> Level? {
  entries = @beacon_rows[beacon]
  entry = try entries.get(entries.partition_point(each => each.block < slot / lanes))
  if entry.block == slot / lanes { Level.of(@rows[entry.row][slot % lanes]) } else { none }
}

// Noise and a hand over the phone seldom make a gap this large.
pub fn Gap.is_wild(self) -> Bool { @db >= 15 }

// Whether a scan could have been taken at this spot. Some spot always has the best score, even for
// a scan from the parking lot, so that alone doesn't say.
pub fn Signals.fits(self, spot: Size, heard: [Heard], min_beacons: Int) -> Bool {
  gaps = @gaps(spot, heard) else return false
  gaps.count(gap => gap.is_surveyed) >= min_beacons
    and 3 * gaps.count(gap => gap.is_wild()) <= gaps.size
}
