// The proof that numbering a list's beacons loses nothing.
part of signals

import ./sums

// Whether `heard` has the levels that the readings do, for the beacons with these names.
spec fn are_numbered(heard: [Heard], names: [Text], readings: [Reading]) -> Bool {
  (every each in heard { each.beacon < names.size })
    and every number, name in names { level_in(heard, number) == scoring.level(readings, name) }
}

proof fn firsts_are_strongest(heard: [Heard]) {
  require every j in 0..heard.size {
    every i in 0..j {
      (heard[i].beacon, -Int(heard[i].level)) <= (heard[j].beacon, -Int(heard[j].level))
    }
  }

  spec firsts = heard.deduped_by(each => each.beacon)
  claim firsts.all_distinct(each => each.beacon)
  claim every each in firsts { heard.has(each) }
  claim every each in heard {
    any kept in firsts { kept.beacon == each.beacon and kept.level >= each.level }
  }

  if heard.size > 0 { firsts_are_strongest(heard[..heard.size - 1]) }
}

proof fn counts_heard(known: Known, names: [Text], readings: [Reading]) {
  require known.is_from(names, readings)
  claim known.beacons.size == scoring.heard_count(names, readings)

  sums.over_some(names, known.beacons, name => Int(has_beacon(readings, name)))
}

// Whether `heard` has each of the readings, with its beacon's number in place of its name.
pub spec fn is_numbering(heard: [Heard], names: [Text], readings: [Reading]) -> Bool {
  heard.size == readings.size and every i, reading in readings {
    heard[i].level == reading.dbm + 128 and names.get(heard[i].beacon) == reading.beacon
  }
}

pub spec fn heard_in(regions: [Region], slot: Int) -> [Heard] {
  each = regions.get(slot / spots_in_a_region) else return []
  each.spots.get(slot % spots_in_a_region) else []
}

spec fn are_inverse(spot_at: [u32], slot_of: [u32]) -> Bool {
  slot_of.size == spot_at.size
    and (every slot, spot in spot_at { slot_of.get(spot) is some(found) and found == slot })
    and every spot, slot in slot_of { spot_at.get(slot) is some(found) and found == spot }
}

// Each region but the last is full.
spec fn hold_slots(regions: [Region], count: Int) -> Bool {
  regions.size == count.ceil_div(spots_in_a_region) and every number, each in regions {
    each.spots.size == min(spots_in_a_region, count - number * spots_in_a_region)
  }
}

spec fn has_added(builder: Builder, regions: [Region], count: Int, total: Int) -> Bool {
  if count == total { return hold_slots(regions, total) }
  builder.spots.size == count % spots_in_a_region
    and builder.block_count() == builder.spots.size / lanes
    and hold_slots(regions, count - builder.spots.size)
}

// The spots that were added are in the finished regions, and then in the builder.
spec fn hold(regions: [Region], pending: [List<Heard>], added: [List<Heard>]) -> Bool {
  every slot, each in added {
    at = slot - regions.size * spots_in_a_region
    if at < 0 { heard_in(regions, slot) == each } else { pending.get(at) == each }
  }
}

// Each entry finds its beacon's rows, and a region with no entry for a beacon didn't hear it.
spec fn are_listed(listed: [(u32, Entry)], regions: [Region]) -> Bool {
  (every (beacon, entry) in listed {
    entry.region < regions.size
      and regions[entry.region].finds(beacon, entry.blocks, entry.peak_row)
  })
    and every number, each in regions {
      every beacon: u32 {
        each.finds(beacon, 0, 0)
          or any pair in listed { pair.0 == beacon and pair.1.region == number }
      }
    }
}

// The same, once they're in their beacons' order.
spec fn are_entries_of(
  entries: [Entry],
  starts: [u32],
  regions: [Region],
  beacon_count: Int,
) -> Bool {
  starts.size == beacon_count + 1 and every beacon: u32 {
    if beacon < beacon_count {
      starts[beacon] < starts[beacon + 1] <= entries.size
        and are_entries_for(beacon, entries[starts[beacon]..starts[beacon + 1]], regions)
    }
  }
}

pub spec fn are_entries_for(beacon: u32, entries: [Entry], regions: [Region]) -> Bool {
  (every entry in entries {
    entry.region < regions.size
      and regions[entry.region].finds(beacon, entry.blocks, entry.peak_row)
  })
    and every number, each in regions {
      each.finds(beacon, 0, 0) or any entry in entries { entry.region == number }
    }
}

proof fn is_listed(
  listed: [(u32, Entry)],
  regions: [Region],
  slot: Int,
  names: [Text],
  readings: [Reading],
  beacon: u32,
) {
  require are_listed(listed, regions),
    slot >= 0,
    names.all_distinct(name => name),
    beacon < names.size

  spec heard = heard_in(regions, slot)

  require is_numbering(heard, names, readings), has_beacon(readings, names[beacon])

  claim any each in listed { each.0 == beacon }

  prove level_in(heard, beacon) > 0
  home = regions[slot / spots_in_a_region]
  (block, lane) = (slot / lanes % lanes, slot % lanes)
  prove region.heard_at(home.spots, block, lane) == heard
  prove kernel.cell_at(home.rows, kernel.row_for(0, 0, block), lane) == 0
  prove not home.finds(beacon, 0, 0)
}

spec fn are_passages_of(passages: [u64], spot_at: [u32], spots: [Spot]) -> Bool {
  passages.size == spot_at.size.ceil_div(lanes) and every block, mask in passages {
    every k in 0..lanes {
      has_bit(mask, k)
        != (spot_at.get(block * lanes + k) is some(spot)
          and spot < spots.size
          and not spots[spot].readings.is_empty())
    }
  }
}
