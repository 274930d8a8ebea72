// The mall's places, and the ways to get from one to another.
import ./survey { Link, Place, Spot, Way }

// The fastest that a courier moves, which is a run.
const top_speed_cm_per_second = 300

// A change of floor takes at least as long as running this much further.
const climb_cm = 1000

// A link, as seen from one of its ends. The few that take over a minute have `long_exit` as their
// time, which `least_ms` then works out.
pub data Exit { to: u32, short_ms: u16, way: Way }

const long_exit = u16.max_value()

// A place without its name.
pub data Point { floor: Int, x_cm: i32, y_cm: i32 }

pub fn Point.of(place: Place) -> Point {
  Point { floor: place.floor, x_cm: place.x_cm, y_cm: place.y_cm }
}

// Place i's name and exits run from its start to place i + 1's.
pub type Plan {
  pub readonly points: List<Point>,
  names: Text,
  name_starts: List<Size>,
  exits: List<Exit>,
  exit_starts: List<u32>,
  extents_cm: List<u32>,
  paces: Paces,
  pub readonly quickest_ms: Size,  // No exit takes less.
  pub readonly places: ProofOnly<List<Place>>,
}
  claim @points.size == @places.size
  claim every i, place in @places { @points[i] == Point.of(place) }
  claim are_names_of(@names.bytes, @name_starts, @places)

spec fn are_names_of(names: [u8], starts: [Size], places: [Place]) -> Bool {
  starts.size > places.size and every i, place in places {
    starts[i] <= starts[i + 1] <= names.size and names[starts[i]..starts[i + 1]] == place.name.bytes
  }
}

pub fn Plan.place(self, number: Size) -> Place {
  claim number < @places.size and result == @places[number]

  point = @points[number]
  name = @names[@name_starts[number]..@name_starts[number + 1]]
  Place { name, floor: point.floor, x_cm: point.x_cm, y_cm: point.y_cm }
}

pub inline fn Plan.exits_from(self, place: Size) -> [Exit] {
  @exits[@exit_starts[place]..@exit_starts[place + 1]]
}

pub inline fn Plan.prefetch_exits(self, place: Size) { @exits.prefetch(@exit_starts[place]) }

// Whether one of the links goes from one place to the other, by this way.
spec fn is_listed(links: [Link], from: Place, to: Place, way: Way) -> Bool {
  any link in links {
    link.way == way
      and ((link.from == from.name and link.to == to.name)
        or (link.from == to.name and link.to == from.name and way is not :escalator))
  }
}

// Each exit comes from a link, and those that change floors are the ones that aren't walks.
pub spec fn Plan.has_exits_of(self, links: [Link]) -> Bool {
  every from in 0..@points.size {
    every exit in @exits_from(from) {
      exit.to < @points.size
        and is_listed(links, @place(from), @place(exit.to), exit.way)
        and (exit.way is :walk) == (@points[from].floor == @points[exit.to].floor)
    }
  }
}

// Whether one of the plan's exits goes from one place to the other, by this way.
pub spec fn Plan.joins(self, from: Place, to: Place, way: Way) -> Bool {
  any number in 0..@points.size {
    @place(number) == from
      and any exit in @exits_from(number) { exit.way == way and @place(exit.to) == to }
  }
}

pub spec fn Plan.has_only_walks(self) -> Bool {
  every exit in @exits { exit.way is :walk }
}

pub type BadPlan =
  | repeated_name(Text)
  | unknown_spot(Text)
  | walk_between_floors(Link)
  | ride_on_one_floor(Link)

BadPlan is Shown {
  fn text(self) -> Text {
    match self {
      :repeated_name(name) => "two spots are named {name}"
      :unknown_spot(name) => "a link names {name}, which isn't a spot"
      :walk_between_floors(link) => "the walk from {link.from} to {link.to} changes floors"
      :ride_on_one_floor(link) => "{link.way} from {link.from} to {link.to}: both are on one floor"
    }
  }
}

pub fn Plan.new(spots: [Spot], links: [Link]) -> Plan fails BadPlan {
  claim if succeeds { result.places == spots.map(spot => spot.place) }
  tested claim if succeeds { result.has_exits_of(links) }

  // So a link's names mean one spot each.
  claim if succeeds {
    every j in 0..spots.size {
      every i in 0..j { spots[i].place.name != spots[j].place.name }
    }
  }

  ends = find_ends(spots, links)
  points = spots.map(spot => Point.of(spot.place))
  (names, name_starts) = join_names(spots)

  // Each place's start is first where its exits end. They're then filled in backward.
  var exit_starts = List.filled(spots.size + 1, u32(0))
  for i, (from, to) in ends {
    exit_starts[from] += 1
    if links[i].way is not :escalator { exit_starts[to] += 1 }
  }

  for number in 1..exit_starts.size { exit_starts[number] += exit_starts[number - 1] }
  var exits = List.filled(exit_starts[spots.size], Exit { to: 0, short_ms: 0, way: :walk })
  var extents_cm = List.filled(spots.size, u32(0)), quickest_ms: Size = long_exit, paces = Paces {}
  for i, (from, to) in reverse ends {
    way = links[i].way
    length_cm = points[from].distance_cm(points[to].x_cm, points[to].y_cm)
    short_ms = u16.of(crossing_ms(length_cm, way)) else long_exit
    quickest_ms = min(quickest_ms, short_ms)
    paces.allow(points[from], points[to], crossing_ms(length_cm, :walk))
    if way is not :escalator {
      exit_starts[to] -= 1
      exits[exit_starts[to]] = Exit { to: from, short_ms, way }
    }

    exit_starts[from] -= 1
    exits[exit_starts[from]] = Exit { to, short_ms, way }
    if way is :walk {
      for end in [from, to] {
        extents_cm[end] = max(extents_cm[end], u32(length_cm.ceil_div(2)))
      }
    }
  }

  spec places = spots.map(spot => spot.place)
  Plan {
    points,
    names,
    name_starts,
    exits,
    exit_starts,
    extents_cm,
    paces,
    quickest_ms,
    places: proof_only(places),
  }
}

// Returns the spots' names end to end, and where each one starts.
fn join_names(spots: [Spot]) -> (Text, List<Size>) {
  claim are_names_of(result.0.bytes, result.1, spots.map(spot => spot.place))

  var names = "", starts = List.filled(spots.size + 1, Size(0))
  names.reserve(spots.sum(spot => spot.place.name.size))
  for number, spot in spots {
    invariant starts[number] == names.size
    invariant every i in 0..number {
      starts[i] <= starts[i + 1] <= names.size
        and names.bytes[starts[i]..starts[i + 1]] == spots[i].place.name.bytes
    }

    names.add(spot.place.name)
    starts[number + 1] = names.size
  }

  (names, starts)
}

// Returns the numbers of each link's two spots.
fn find_ends(spots: [Spot], links: [Link]) -> List<(u32, u32)> fails BadPlan {
  var numbers = Map<Str, u32>()
  numbers.reserve(spots.size)
  for number, spot in spots {
    invariant every i in 0..number {
      numbers.get(spots[i].place.name) is some(found) and found == i
    }

    if numbers.put(spot.place.name, u32(number)) is not none {
      fail :repeated_name(spot.place.name)
    }
  }

  links.map(link => {
    from = numbers.get(link.from) else fail BadPlan.unknown_spot(link.from)
    to = numbers.get(link.to) else fail BadPlan.unknown_spot(link.to)

    // Either of these means that a floor or a way was mistyped, and would misplace couriers.
    is_level = spots[from].place.floor == spots[to].place.floor
    if link.way is :walk and not is_level { fail BadPlan.walk_between_floors(link) }
    if link.way is not :walk and is_level { fail BadPlan.ride_on_one_floor(link) }
    (from, to)
  })
}

// The least time in which a courier can get through one of a place's exits.
pub inline fn Plan.least_ms(self, from: Size, exit: Exit) -> Size {
  if exit.short_ms == long_exit { @long_ms(from, exit) } else { exit.short_ms }
}

fn Plan.long_ms(self, from: Size, exit: Exit) -> Size {
  to = @points[exit.to]
  crossing_ms(@points[from].distance_cm(to.x_cm, to.y_cm), exit.way)
}

inline fn crossing_ms(length_cm: Size, way: Way) -> Size {
  (length_cm + if way is :walk { 0 } else { climb_cm }) * 1000 / top_speed_cm_per_second
}

// How far a courier can walk from a place before another one is nearer.
pub fn Plan.extent_cm(self, place: Size) -> Size { @extents_cm[place] }

// No route between two places is quicker than this, and no exit changes it by more than the exit
// takes. A search needs both, to be aimed.
pub inline fn Plan.least_ms_between(self, from: Size, to: Size) -> Int {
  (a, b) = (@points[from], @points[to])
  (longer, both) = spans(a, b)
  across = max(@paces.longer * longer, @paces.both * both) / pace_scale
  across + Int(a.floor != b.floor) * crossing_ms(0, :stairs)
}

// Two measures of a distance: along the axis where it's longer, and along both axes in turn.
inline fn spans(a: Point, b: Point) -> (Size, Size) {
  (across, along) = ((Int(a.x_cm) - b.x_cm).abs(), (Int(a.y_cm) - b.y_cm).abs())
  (max(across, along), across + along)
}

// The least time that any link takes for `pace_scale` centimeters, by each of those measures. The
// second is the closer one where corridors meet at right angles.
data Paces { longer: u8 = u8.max_value(), both: u8 = u8.max_value() }

const pace_scale = 64

fn Paces.allow(edit self, from: Point, to: Point, walking_ms: Size) {
  (longer, both) = spans(from, to)
  if @longer * longer > pace_scale * walking_ms { @longer = u8(pace_scale * walking_ms / longer) }
  if @both * both > pace_scale * walking_ms { @both = u8(pace_scale * walking_ms / both) }
}

// The distance across the floor plan to another point, rounded up.
pub fn Point.distance_cm(self, x_cm: i32, y_cm: i32) -> Size {
  (across, along) = (F64(Int(@x_cm) - x_cm), F64(Int(@y_cm) - y_cm))
  (across * across + along * along).sqrt().ceil().to_int(0, 1 << 33) else {
    panic("two points with 32-bit coordinates are less than 2^33 apart")
  }
}
