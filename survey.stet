// What the app supplies: the surveyed spots, the links between them, and a phone's readings.

// One beacon's signal strength. A beacon's name is any text that identifies it, such as its MAC
// address, and is compared exactly.
pub data Reading { beacon: Text, dbm: Int }

// A point on a floor's plan. Floors are just labels, so they can be negative or skip a number.
pub data Place { name: Text, floor: Int, x_cm: i32, y_cm: i32 }

// A place, and what the surveyor heard there.
pub data Spot { place: Place, readings: List<Reading> }

// A spot with no readings is a passage: only somewhere to pass through.
//
// A mall keeps this twice, for speed. A search asks it of one spot at each link that it tries, so
// the plan has a list in the survey's order. A comparison asks it of a block's 64 spots at once, so
// the signals have a mask for each block. Mall claims that the two agree.
pub inline fn is_passage(spot: Spot) -> Bool { spot.readings.is_empty() }

pub type Way = walk | stairs | escalator | elevator

// A direct connection between two spots, by their names. A walk stays on its floor, and the other
// ways change floors. An escalator only goes from `from` to `to`, and the rest go in both
// directions.
pub data Link { from: Text, to: Text, way: Way = :walk }

// Whether a courier can take the link from one place to the other.
pub spec fn Link.leads(self, from: Place, to: Place) -> Bool {
  (@from == from.name and @to == to.name)
    or (@from == to.name and @to == from.name and @way is not :escalator)
}

pub spec fn is_listed(links: [Link], from: Place, to: Place, way: Way) -> Bool {
  any link in links { link.way == way and link.leads(from, to) }
}

// Whether these are the link's two ends, and its way suits their floors.
pub spec fn Link.joins(self, from: Place, to: Place) -> Bool {
  @from == from.name and @to == to.name and (@way is :walk) == (from.floor == to.floor)
}

// No two spots have the same name, and each link joins two spots.
pub spec fn is_sound_plan(spots: [Spot], links: [Link]) -> Bool {
  spots.all_distinct(spot => spot.place.name) and every link in links {
    any from in spots {
      any to in spots { link.joins(from.place, to.place) }
    }
  }
}

// Phones report 0 or 127 when they have no measurement. Taken as a strength, that would put the
// courier on top of the beacon, so it's refused.
pub type Dbm = Int where -127 <= it <= -1

pub data BadStrength { beacon: Text, dbm: Int }

BadStrength is Shown {
  fn text(self) -> Text {
    "beacon {@beacon} has a strength of {@dbm} dBm, outside -127 to -1"
  }
}

pub fn Reading.strength(self) -> Dbm fails BadStrength {
  Dbm.of(@dbm) else fail BadStrength { beacon: @beacon, dbm: @dbm }
}

pub spec fn are_possible(readings: [Reading]) -> Bool {
  every reading in readings { -127 <= reading.dbm <= -1 }
}

pub spec fn has_beacon(readings: [Reading], name: Text) -> Bool {
  any reading in readings { reading.beacon == name }
}

// The names are those of the beacons that were heard at these spots, each once.
pub spec fn are_beacons_of(names: [Text], spots: [Spot]) -> Bool {
  names.all_distinct(name => name)
    and (every name in names {
      any spot in spots { has_beacon(spot.readings, name) }
    })
    and every spot in spots {
      every reading in spot.readings { names.has(reading.beacon) }
    }
}

// Spots, edges, beacons and rows are counted in 32 bits, so this panics at about four billion. It
// leaves room for the kernel, which counts beacons four at a time.
pub inline fn count_of(count: Int) -> u32 {
  if count > max_count { panic("the survey is too large") }
  u32(count)
}

pub const max_count = u32.max_value() - 3
