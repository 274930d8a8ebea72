// A busier version of the simulated mall, as an app would see it: beacons have MAC addresses, a few
// have moved since the survey, and couriers ride between floors, scanning as they go.
import random { Rng }
import ../../locator { Link, Place, Reading, Scan, Spot, Way }
import ./simulated { Beacon, Phone, World, place, spacing_cm }

const moved_count = 6
const strangers_in_a_scan = 10

// `nearby` has, for each spot of the grid, the beacons that can be heard around it today.
pub type Venue {
  pub readonly spots: List<Spot>,
  pub readonly links: List<Link>,
  world: World,
  shafts: List<Shaft>,
  nearby: List<List<u32>>,
}

// A way between floors, which is at the same point of each.
data Shaft { row: Int, column: Int, way: Way }

// The survey lists a corridor at a time, with the corridors in no order.
pub fn Venue.new(floors: Int, rows: Int, columns: Int, edit rng: Rng) -> Venue {
  var world = World.new(floors, rows, columns, edit rng)
  for edit beacon in world.beacons { beacon.name = mac_address(edit rng) }

  grid = world.survey(edit rng)
  var corridors = grid.chunks(columns).map(corridor => copy corridor)
  rng.shuffle(edit corridors)

  for _ in 0..moved_count {
    edit beacon = world.beacons[rng.below(world.beacons.size)]
    (beacon.floor, beacon.x) = (rng.below(floors), meters(rng.below(columns) * spacing_cm))
  }

  shafts = [Way.stairs, :elevator, :escalator, :stairs, :elevator, :escalator].map(way => {
    Shaft { row: rng.below(rows), column: rng.below(columns), way }
  })

  links = world.links() + shafts.flat_map(shaft => shaft.links(floors))
  nearby = grid.map(spot => beacons_near(world, spot.place))
  Venue { spots: corridors.flatten(), links, world, shafts, nearby }
}

fn mac_address(edit rng: Rng) -> Text { rng.bytes(6).map(byte => Int(byte).hex(2)).join(":") }

fn meters(cm: Int) -> F64 { F64(cm) / 100.0 }

fn Shaft.links(self, floors: Int) -> List<Link> {
  var links = List<Link>()
  for floor in 1..floors {
    (below, above) = (place(floor - 1, @row, @column).name, place(floor, @row, @column).name)
    links.push(Link { from: below, to: above, way: @way })
    if @way is :escalator { links.push(Link { from: above, to: below, way: @way }) }
  }

  links
}

fn beacons_near(world: World, here: Place) -> List<u32> {
  var numbers = List<u32>()
  for number, beacon in world.beacons {
    range = [80.0, 36.0, 14.0].get((beacon.floor - here.floor).abs()) else continue
    squared = (beacon.x - meters(here.x_cm)).powi(2) + (beacon.y - meters(here.y_cm)).powi(2)
    if squared <= range * range { numbers.push(u32(number)) }
  }

  numbers
}

// The scans of one courier, who goes from counter to counter. They're about a second apart, but one
// in 100 follows a silence of a minute or two, during which the courier keeps going.
pub fn Venue.tour(self, count: Size, edit rng: Rng) -> List<Scan> {
  phone = Phone {
    bias: F64(rng.between(-4, 3)),
    noise: 3.0 + 2.0 * rng.float(),
    miss_rate: 0.1 + 0.2 * rng.float(),
  }

  start = Moment.from_seconds(1_800_000_000 + rng.below(86_400))
  var path: List<Place> = [@anywhere(rng.below(@world.floors), edit rng)], second = 0
  List.filled_by(count, _ => {
    second += if rng.chance(0.01) { rng.between(60, 120) } else { 1 }
    while path.size <= second { @visit_next_counter(edit path, edit rng) }
    time = start + second * 1s + rng.below(40_000) * 1us
    Scan { time, readings: @listen(path[second], phone, edit rng) }
  })
}

fn Venue.anywhere(self, floor: Int, edit rng: Rng) -> Place {
  place(floor, rng.below(@world.rows), rng.below(@world.columns))
}

// Extends a path, which has a place for each second, by way of the nearest shaft.
fn Venue.visit_next_counter(self, edit path: List<Place>, edit rng: Rng) {
  here = copy path[path.size - 1]
  floor = (here.floor + rng.between(1, max(@world.floors - 1, 1))) % @world.floors
  doors = @shafts.map(shaft => place(here.floor, shaft.row, shaft.column))
  door = doors.min_by(each => (each.x_cm - here.x_cm).abs() + (each.y_cm - here.y_cm).abs()) else {
    panic("there are shafts")
  }

  walk(edit path, door)
  var at = copy door
  while at.floor != floor {
    path.grow_by(6, at)
    at.floor += (floor - at.floor).sign()
    path.grow_by(6, at)
  }

  counter = @anywhere(floor, edit rng)
  walk(edit path, counter)
  path.grow_by(20, counter)
}

// Walks along the corridor to a crossing, then across, and then along the other corridor.
fn walk(edit path: List<Place>, to: Place) {
  var here = copy path[path.size - 1]
  crossing = to.x_cm / (5 * spacing_cm) * (5 * spacing_cm)
  for (x_cm, y_cm) in [(crossing, here.y_cm), (crossing, to.y_cm), (to.x_cm, to.y_cm)] {
    while here.x_cm != x_cm or here.y_cm != y_cm {
      here.x_cm += (x_cm - here.x_cm).clamp(-140, 140)
      here.y_cm += (y_cm - here.y_cm).clamp(-140, 140)
      path.push(here)
    }
  }
}

fn Venue.listen(self, here: Place, phone: Phone, edit rng: Rng) -> List<Reading> {
  spot =
    (here.floor * @world.rows + here.y_cm / spacing_cm) * @world.columns + here.x_cm / spacing_cm
  var readings = @nearby[spot].filter_map(i => @world.beacons[i].heard_at(here, phone, edit rng))
  for _ in 0..strangers_in_a_scan {
    readings.push(Reading { beacon: mac_address(edit rng), dbm: rng.between(-95, -60) })
  }

  rng.shuffle(edit readings)
  readings
}
