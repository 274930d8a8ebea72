// A made-up mall with a model of its radio, for the tests and the benchmark. Each floor is a grid
// of spots. A signal fades with distance, through floors, and by smooth patches that stand for
// walls.
import random { Rng }
import ../../survey { Link, Place, Reading, Spot }

pub const spacing_cm = 400
const spots_per_beacon = 8

pub data Beacon { name: Text, floor: Int, x: F64, y: F64, phase: F64 }

pub data World { floors: Int, rows: Int, columns: Int, beacons: List<Beacon> }

pub data Phone { bias: F64 = 0.0, noise: F64 = 4.0, miss_rate: F64 = 0.2, sensitivity: Int = -95 }

// A survey averages many scans, so it's quieter and misses less.
const surveyor = Phone { noise: 1.5, miss_rate: 0.02 }

pub fn World.new(floors: Int, rows: Int, columns: Int, edit rng: Rng) -> World {
  beacons = List.filled_by(floors * rows * columns / spots_per_beacon, i => Beacon {
    name: "beacon {i}",
    floor: i % floors,
    x: rng.float() * F64(columns * spacing_cm) / 100.0,
    y: rng.float() * F64(rows * spacing_cm) / 100.0,
    phase: rng.float() * 100.0,
  })

  World { floors, rows, columns, beacons }
}

pub fn place(floor: Int, row: Int, column: Int) -> Place {
  name = "{floor}/{row}/{column}"
  Place { name, floor, x_cm: i32(column * spacing_cm), y_cm: i32(row * spacing_cm) }
}

pub fn World.survey(self, edit rng: Rng) -> List<Spot> {
  var spots = List<Spot>()
  for floor in 0..@floors {
    for row in 0..@rows {
      for column in 0..@columns {
        here = place(floor, row, column)
        spots.push(Spot { place: here, readings: @listen(here, surveyor, edit rng) })
      }
    }
  }

  spots
}

pub fn World.listen(self, here: Place, phone: Phone, edit rng: Rng) -> List<Reading> {
  @beacons.filter_map(beacon => beacon.heard_at(here, phone, edit rng))
}

pub fn Beacon.heard_at(self, here: Place, phone: Phone, edit rng: Rng) -> Reading? {
  (x, y) = (F64(here.x_cm) / 100.0, F64(here.y_cm) / 100.0)
  floors_apart = F64((@floor - here.floor).abs())
  if floors_apart > 2.0 or (x - @x).abs() > 90.0 { return none }
  squared = (x - @x).powi(2) + (y - @y).powi(2) + (2.0 + 4.0 * floors_apart).powi(2)
  walls = 3.0 * ((x / 5.0 + @phase).sin() + (y / 4.0 + 3.0 * @phase).sin())
  exact = -48.0 - 15.0 * squared.log10() - 14.0 * floors_apart + walls + phone.bias
  dbm = (exact + phone.noise * rng.normal()).round().to_int() else panic("it's finite")
  if dbm < phone.sensitivity or rng.chance(phone.miss_rate) { return none }
  Reading { beacon: @name, dbm }
}

// Each row is a corridor, and every fifth column crosses them. The stairs are at the first spot.
pub fn World.links(self) -> List<Link> {
  var links = List<Link>()
  for floor in 0..@floors {
    for row in 0..@rows {
      for column in 0..@columns {
        from = place(floor, row, column).name
        if column > 0 {
          links.push(Link { from, to: place(floor, row, column - 1).name })
        }

        if row > 0 and column % 5 == 0 {
          links.push(Link { from, to: place(floor, row - 1, column).name })
        }
      }
    }

    if floor > 0 {
      links.push(Link {
        from: place(floor - 1, 0, 0).name,
        to: place(floor, 0, 0).name,
        way: :stairs,
      })
    }
  }

  links
}

// Where a courier is each second, as they walk from the stairs to a counter on each floor and back.
// A flight of stairs takes 16 s.
pub fn World.tour(self, edit rng: Rng) -> List<Place> {
  var path = List<Place>()
  for floor in 0..@floors {
    (row, column) = (rng.below(@rows), @columns / 2 + rng.below(@columns / 2))
    var here = place(floor, 0, 0), out = List.filled(8, here)
    for corner in [
      place(floor, 0, column / 5 * 5),
      place(floor, row, column / 5 * 5),
      place(floor, row, column),
    ] {
      while here.x_cm != corner.x_cm or here.y_cm != corner.y_cm {
        here.x_cm += (corner.x_cm - here.x_cm).clamp(-140, 140)
        here.y_cm += (corner.y_cm - here.y_cm).clamp(-140, 140)
        out.push(here)
      }
    }

    path.append(out + List.filled(10, here) + out.reversed())
  }

  path
}
