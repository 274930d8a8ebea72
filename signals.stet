// The survey's signal strengths, in regions of blocks of neighboring spots.
import ./blocks
import ./kernel { Entry, Height, lanes }
import ./region { Builder, Heard, Region }
import ./survey { BadStrength, Reading, Spot }

pub const spots_in_a_region = lanes * lanes

// A slot is a lane of a block, and slots are numbered through all of the regions.
pub type Signals {
  beacons: Map<Text, u32>,
  pub readonly names: List<Text>,  // By the beacons' numbers
  // Beacon b has an entry for each region that heard it, from entry_starts[b] to the next start.
  pub readonly entries: List<Entry>,
  pub readonly entry_starts: List<u32>,
  pub readonly regions: List<Region>,
  pub readonly spot_at: List<u32>,        // For each slot, its spot's number in the survey
  pub readonly slot_of: List<u32>,        // The reverse
  pub readonly beacon_counts: List<u32>,  // In the survey's order
}
  tested claim every name, beacon in @beacons { beacon < @names.size and @names[beacon] == name }
  tested claim every beacon, name in @names {
    @beacons.get(name) is some(found) and found == beacon
  }

// The known beacons are different from each other, and each was heard at one of these spots.
pub spec fn Signals.knows_only(self, spots: [Spot]) -> Bool {
  @names.all_distinct(name => name) and every name in @names {
    any spot in spots { has_beacon(spot.readings, name) }
  }
}

// The known beacons that are in a scan.
pub spec fn Signals.known_in(self, readings: [Reading]) -> [Text] {
  @names.filter(name => has_beacon(readings, name))
}

spec fn has_beacon(readings: [Reading], name: Text) -> Bool {
  any reading in readings { reading.beacon == name }
}

pub fn Signals.new(spots: [Spot]) -> Signals fails BadStrength {
  tested claim if succeeds { result.knows_only(spots) }

  spot_at = blocks.arrange(spots)
  var slot_of = List.filled(spots.size, u32(0)), beacon_counts = List.filled(spots.size, u32(0))
  for slot, spot in spot_at { slot_of[spot] = u32(slot) }

  var beacons = Map<Text, u32>(), builder = Builder.new(), heard = List<Heard>()
  var regions = List<Region>(), listed = List<(u32, Entry)>()
  for members in spot_at.chunks(spots_in_a_region) {
    for block in members.chunks(lanes) {
      for lane, spot in block {
        heard.clear()
        for reading in spots[spot].readings {
          level = level_of(reading) else fail first_bad_strength(spots)
          heard.push(Heard {
            beacon: beacons.get_or_insert(reading.beacon, u32(beacons.size)),
            level,
          })
        }

        beacon_counts[spot] = builder.add_spot(lane, heard)
      }

      builder.end_block(block.size)
    }

    regions.push(builder.finish(u32(regions.size), (beacon, entry) => listed.push((beacon, entry))))
  }

  listed.sort_by_int(((beacon, _)) => beacon)
  var entry_starts = List.filled(beacons.size + 1, u32(0))
  for i, (beacon, _) in listed { entry_starts[beacon + 1] = u32(i + 1) }
  entries = listed.map(((_, entry)) => entry)
  names = beacons.keys()
  Signals { beacons, names, entries, entry_starts, regions, spot_at, slot_of, beacon_counts }
}

inline fn level_of(reading: Reading) -> u8? { survey.Dbm.of(reading.dbm).map(dbm => u8(dbm + 128)) }

// The spots are loaded in another order, but it's the survey's first mistake that's reported.
fn first_bad_strength(spots: [Spot]) -> BadStrength {
  for spot in spots {
    for reading in spot.readings {
      _ = reading.strength() catch bad { return bad }
    }
  }

  panic("one was found")
}

// A scan's known beacons, each once, with its strongest reading as a height above their faintest.
pub data Known { beacons: List<u32>, heights: List<Height> }

// The scan's other beacons are ignored.
pub fn Signals.recognize(self, readings: [Reading]) -> Known fails BadStrength {
  tested claim if succeeds { result.beacons.size <= @known_in(readings).size }

  var heard = List<Heard>()
  for reading in readings {
    level = u8(reading.strength() + 128)
    if @beacons.get(reading.beacon) is some(beacon) { heard.push(Heard { beacon, level }) }
  }

  heard.sort_by(each => (each.beacon, -Int(each.level)))
  heard.dedup_by(each => each.beacon)
  faintest = heard.map(each => each.level).min() else 0
  Known {
    beacons: heard.map(each => each.beacon),
    heights: heard.map(each => each.level - faintest),
  }
}
