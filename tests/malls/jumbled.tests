// Small random malls, and the scans of a courier who jumps about them at will.
import random { Rng }
import ../../locator { Link, Place, Reading, Spot, Way }

pub const spot_count = 9

// The floors share their coordinates and some beacons, so they're easy to confuse.
pub fn random_spots(edit rng: Rng) -> List<Spot> {
  List.filled_by(spot_count, i => Spot {
    place: Place { name: "{i}", floor: i % 3 - 1, x_cm: i32(rng.below(3000)), y_cm: 0 },
    readings: List.filled_by(8, _ => Reading {
      beacon: "{rng.below(9)}",
      dbm: rng.between(-85, -55),
    }),
  })
}

pub fn random_links(edit rng: Rng) -> List<Link> {
  List.filled_by(rng.below(14), _ => {
    (from, to) = (rng.below(spot_count), rng.below(spot_count))
    way = if from % 3 == to % 3 { Way.walk } else { Way.all[1 + rng.below(3)] }
    Link { from: "{from}", to: "{to}", way }
  })
}

pub fn random_readings(spots: [Spot], edit rng: Rng) -> List<Reading> {
  heard = spots[rng.below(spot_count)].readings.filter(_ => rng.chance(0.85))
  heard.map(reading => Reading { ..reading, dbm: reading.dbm + rng.between(-6, 6) })
}
