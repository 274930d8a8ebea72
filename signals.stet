// The survey's signal strengths, in regions of blocks of neighboring spots.
part proofs/signals

import masks
import ./beacons { Beacons }
import ./blocks
import ./kernel { Entry, Height, lanes }
import ./region { Builder, Heard, Level, Region, level_in }
import ./survey { BadStrength, Dbm, Reading, Spot, are_possible, has_beacon }
import ./terms/scoring { Pairing }

pub const spots_in_a_region = lanes * lanes

// A slot is a lane of a block, and slots are numbered through all of the regions.
pub type Signals {
  pub readonly beacons: Beacons,
  // Beacon b has an entry for each region that heard it, from entry_starts[b] to the next start.
  pub readonly entries: List<Entry>,
  pub readonly entry_starts: List<u32>,
  pub readonly regions: List<Region>,
  pub readonly spot_at: List<u32>,        // For each slot, its spot's number in the survey
  pub readonly slot_of: List<u32>,        // The reverse
  pub readonly beacon_counts: List<u32>,  // In the survey's order
  pub readonly passages: List<u64>,       // For each block, the lanes with a passage or no spot
  pub readonly spots: ProofOnly<List<Spot>>,
}
  claim survey.are_beacons_of(@beacons.names, @spots)
  claim blocks.lists_each_once(@spot_at, @spots.size) and are_inverse(@spot_at, @slot_of)
  claim hold_slots(@regions, @spots.size) and @beacon_counts.size == @spots.size
  claim every slot, spot in @spot_at {
    heard = heard_in(@regions, slot)
    is_numbering(heard, @beacons.names, @spots[spot].readings)
      and @beacon_counts[spot] == region.beacons_in(heard).size
  }
  claim are_entries_of(@entries, @entry_starts, @regions, @beacons.names.size)
  claim are_passages_of(@passages, @spot_at, @spots)

pub spec fn Signals.pairing(self, spot: Int, scan: [Reading]) -> Pairing {
  surveyed = if 0 <= spot < @spots.size { @spots[spot].readings } else { [] }
  Pairing { beacons: @beacons.names, surveyed, scan }
}

// A spot's score for a scan, by its number in the survey.
pub spec fn Signals.score(self, spot: Int, scan: [Reading]) -> Int { @pairing(spot, scan).score() }

// A number that's no spot's counts as a passage's.
pub spec fn Signals.is_passage(self, spot: Int) -> Bool {
  not (0 <= spot < @spots.size) or @spots[spot].readings.is_empty()
}

// What a spot is ranked by, when it's compared with others. That's its score, except that a passage
// comes last.
pub spec fn Signals.ranking_score(self, spot: Int, scan: [Reading]) -> Int {
  if @is_passage(spot) { Int.max_value() } else { @score(spot, scan) }
}

pub fn Signals.new(spots: [Spot]) -> Signals fails BadStrength {
  claim succeeds == every spot in spots { are_possible(spot.readings) }
  claim if succeeds { result.spots == spots }

  spot_at = blocks.arrange(spots)
  var slot_of = List.filled(spots.size, u32(0)), beacon_counts = List.filled(spots.size, u32(0))
  for slot, spot in spot_at {
    invariant every done in 0..slot { slot_of[spot_at[done]] == done }

    slot_of[spot] = u32(slot)
  }

  var beacons = Beacons.new(), builder = Builder.new(), heard = List<Heard>()
  var regions = List<Region>(), listed = List<(u32, Entry)>()
  spec var added: [List<Heard>] = []
  for slot, spot in spot_at {
    invariant has_added(builder, regions, slot, spots.size) and are_listed(listed, regions)
    invariant builder.beacon_limit() <= beacons.names.size
      and every (beacon, _) in listed { beacon < beacons.names.size }
    invariant every name in beacons.names {
      any each in spots { has_beacon(each.readings, name) }
    }

    invariant added.size == slot
      and beacon_counts.size == spots.size
      and hold(regions, builder.spots, added)
    invariant every done, each in added {
      is_numbering(each, beacons.names, spots[spot_at[done]].readings)
        and beacon_counts[spot_at[done]] == region.beacons_in(each).size
    }

    prefetch_ahead(spots, spot_at[slot..])
    if not number_all(edit beacons, spots[spot].readings, edit heard) {
      fail first_bad_strength(spots)
    }

    beacon_counts[spot] = builder.add_spot(slot % lanes, heard)
    spec added = added + [heard]
    (done, is_last) = (slot + 1, slot + 1 == spots.size)
    if is_last or done % lanes == 0 { builder.end_block(slot % lanes + 1) }
    if is_last or done % spots_in_a_region == 0 {
      (finished, entries) = builder.finish(u32(regions.size))
      regions.push(finished)
      listed.extend(entries)
    }
  }

  beacons.shrink_to_fit()
  prove every slot, each in added { heard_in(regions, slot) == each }
  prove every beacon, name in beacons.names {
    any each in listed { each.0 == beacon }
  } by {
    prove every slot, spot in spot_at {
      if has_beacon(spots[spot].readings, name) {
        any each in listed { each.0 == beacon }
      }
    } by {
      is_listed(listed, regions, slot, beacons.names, spots[spot].readings, u32(beacon))
    }
  }

  (entries, entry_starts) = by_beacon(listed, beacons.names.size)
  passages = find_passages(spots, spot_at)
  Signals {
    beacons,
    entries,
    entry_starts,
    regions,
    spot_at,
    slot_of,
    beacon_counts,
    passages,
    spots: proof_only(spots),
  }
}

fn find_passages(spots: [Spot], spot_at: [u32]) -> List<u64> {
  proved require every spot in spot_at { spot < spots.size }
  claim are_passages_of(result, spot_at, spots)

  List.filled_by(spot_at.size.ceil_div(lanes), block => masks.bitmask_x64(k => {
    block * lanes + k >= spot_at.size or survey.is_passage(spots[spot_at[block * lanes + k]])
  }))
}

// Returns the entries in their beacons' order, and where each beacon's start.
fn by_beacon(take listed: List<(u32, Entry)>, beacon_count: Size) -> (List<Entry>, List<u32>) {
  spec unsorted = old listed
  proved require beacon_count <= survey.max_count
    and every (beacon, _) in listed { beacon < beacon_count }
  proved require every beacon in 0..beacon_count {
    any each in listed { each.0 == beacon }
  }

  spec entries = result.0
  spec starts = result.1
  claim starts.size == beacon_count + 1 and every beacon in 0..beacon_count {
    starts[beacon] < starts[beacon + 1] <= entries.size
      and every at in starts[beacon]..starts[beacon + 1] {
        any each in unsorted { each.0 == beacon and each.1 == entries[at] }
      }
  }

  claim every (beacon, entry) in unsorted {
    beacon < beacon_count
      and any at in starts[beacon]..starts[beacon + 1] { entries.get(at) == entry }
  }

  listed.sort_by_int(((beacon, _)) => beacon)
  var ends = List.filled(beacon_count + 1, u32(0))
  for i, (beacon, _) in listed {
    invariant ends.size == beacon_count + 1 and ends[0] == 0
    invariant every j in 0..i {
      listed[j].0 < beacon_count
        and j < ends[listed[j].0 + 1] <= i
        and listed[ends[listed[j].0 + 1] - 1].0 == listed[j].0
    }

    ends[beacon + 1] = survey.count_of(i + 1)
  }

  prove every beacon in 0..beacon_count {
    0 < ends[beacon + 1] <= listed.size and listed[ends[beacon + 1] - 1].0 == beacon
  }

  (listed.map(((_, entry)) => entry), ends)
}

// Puts a spot's readings in `heard`, by their beacons' numbers. Returns false at a bad strength.
inline fn number_all(edit beacons: Beacons, readings: [Reading], edit heard: List<Heard>) -> Bool {
  claim result == are_possible(readings)
  claim (old beacons.names).is_prefix_of(beacons.names)
  claim every name in beacons.names { (old beacons.names).has(name) or has_beacon(readings, name) }
  claim if result { is_numbering(heard, beacons.names, readings) }

  heard.clear()
  for reading in readings {
    level = level_of(Dbm.of(reading.dbm) else return false)
    heard.push(Heard { beacon: beacons.number(reading.beacon), level })
  }

  true
}

// A name is three loads away from its spot, so each of those is started a spot before the next.
inline fn prefetch_ahead(spots: [Spot], coming: [u32]) {
  [_, next, second, third, ..] = coming else return
  spots.prefetch(third)
  for i in 0..spots[second].readings.size by 2 { spots[second].readings.prefetch(i) }
  for reading in spots[next].readings { reading.beacon.bytes.prefetch(0) }
}

inline fn level_of(dbm: Dbm) -> Level { Level(dbm + 128) }

// The spots are loaded in another order, but it's the survey's first mistake that's reported.
fn first_bad_strength(spots: [Spot]) -> BadStrength {
  proved require any spot in spots { not are_possible(spot.readings) }

  for i, spot in spots {
    invariant every earlier in spots[..i] { are_possible(earlier.readings) }

    for reading in spot.readings {
      _ = reading.strength() catch bad { return bad }
    }
  }

  panic("one was found")
}

// A scan's known beacons, each once, with its strongest reading as a height above their faintest.
// `present` has a bit for each of the survey's beacons.
pub data Known {
  beacons: List<u32>,
  heights: List<Height>,
  faintest: Level,
  present: List<u64>,
  scan: ProofOnly<List<Reading>>,
}

// Whether these are the readings' beacons, of those with these names, and their heights.
pub spec fn Known.is_from(self, names: [Text], readings: [Reading]) -> Bool {
  @beacons.all_distinct(beacon => beacon)
    and @heights.size == @beacons.size
    and (every i, beacon in @beacons {
      beacon < names.size
        and has_beacon(readings, names[beacon])
        and @heights[i]
          == scoring.level(readings, names[beacon]) - scoring.faintest(names, readings)
    })
    and every number, name in names {
      not has_beacon(readings, name) or any beacon in @beacons { beacon == number }
    }
}

pub spec fn Signals.has_recognized(self, known: Known) -> Bool {
  known.is_from(@beacons.names, known.scan)
    and known.faintest == scoring.faintest(@beacons.names, known.scan)
    and known.beacons.size <= @beacons.names.size
    and known.present.size == @beacons.names.size.ceil_div(64)
    and every number in 0..@beacons.names.size {
      not has_bit(known.present[number / 64], number % 64)
        or any beacon in known.beacons { beacon == number }
    }
}

pub inline fn Known.has(self, beacon: u32) -> Bool {
  (@present[beacon / 64] >> (beacon % 64)) & 1 == 1
}

// The scan's other beacons are ignored.
pub fn Signals.recognize(self, readings: [Reading]) -> Known fails BadStrength {
  claim succeeds == are_possible(readings)
  claim if succeeds { result.scan == readings and @has_recognized(result) }

  claim if succeeds {
    result.beacons.size == scoring.heard_count(@beacons.names, readings)
  }

  for reading in readings { reading.beacon.bytes.prefetch(0) }
  var heard = @known_readings(readings)
  present = keep_strongest(edit heard, @beacons.names.size)
  prove every each in heard {
    each.level == scoring.level(readings, @beacons.names[each.beacon])
  }

  var faintest = level_of(-1)
  for i, each in heard {
    invariant every j in 0..i { faintest <= heard[j].level }
    invariant faintest == 127 or any j in 0..i { faintest == heard[j].level }

    faintest = min(faintest, each.level)
  }

  prove faintest == scoring.faintest(@beacons.names, readings)
  heights = heard.map(each => Height(each.level - faintest))
  known = Known {
    beacons: heard.map(each => each.beacon),
    heights,
    faintest,
    present,
    scan: proof_only(readings),
  }

  proof counts_heard(known, @beacons.names, readings)
  known
}

inline fn Signals.known_readings(self, readings: [Reading]) -> List<Heard> fails BadStrength {
  claim succeeds == are_possible(readings)
  claim if succeeds { are_numbered(result, @beacons.names, readings) }

  // Each reading is written down, and the next overwrites it if its beacon is unknown.
  var heard = List.filled(readings.size, Heard { beacon: 0, level: 1 }), count: Size = 0
  for reading in readings {
    level = level_of(reading.strength())
    found = @beacons.find(reading.beacon)
    heard[count] = Heard { beacon: found.number, level }
    count += Int(found.is_known)
  }

  heard.truncate(count)
  heard
}

// Leaves each beacon's strongest reading, and returns a bit for each beacon that has one.
inline fn keep_strongest(edit heard: List<Heard>, beacon_count: Size) -> List<u64> {
  proved require every each in heard { each.beacon < beacon_count }
  claim heard.all_distinct(each => each.beacon)
  claim result.size == beacon_count.ceil_div(64) and every number in 0..beacon_count {
    not has_bit(result[number / 64], number % 64) or any each in old heard { each.beacon == number }
  }

  claim every each in heard { (old heard).has(each) }
  claim every each in old heard {
    any kept in heard { kept.beacon == each.beacon and kept.level >= each.level }
  }

  var present = List.filled(beacon_count.ceil_div(64), u64(0)), repeats: u64 = 0
  for i, each in heard {
    invariant every j in 0..i {
      heard[j].beacon / 64 < present.size
        and has_bit(present[heard[j].beacon / 64], heard[j].beacon % 64)
    }

    invariant repeats != 0 or heard[..i].all_distinct(earlier => earlier.beacon)

    bit = u64(1) << (each.beacon % 64)
    repeats |= present[each.beacon / 64] & bit
    present[each.beacon / 64] |= bit
  }

  if repeats != 0 {
    heard.sort_by(each => (each.beacon, -Int(each.level)))
    proof firsts_are_strongest(heard)
    heard.dedup_by(each => each.beacon)
  }

  present
}
