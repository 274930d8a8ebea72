// The mall's places, and the ways to get from one to another.
part proofs/plan

import ./survey { Link, Place, Spot, Way }

// The fastest that a courier moves, which is a run.
const top_speed_cm_per_second = 300

// A change of floor takes at least as long as running this much further.
const climb_cm = 1000

// A link, as seen from one of its ends. The few that take over a minute have `long_edge` as their
// time, which `least_ms` then works out.
pub data Edge { to: u32, short_ms: u16, way: Way }

const long_edge = u16.max_value()

// A link that's taken from one of the plan's places to another.
pub data Hop { from: u32, to: u32, way: Way }

pub spec fn Hop.is_listed(self, layout: Plan) -> Bool {
  @from < layout.places.size
    and @to < layout.places.size
    and survey.is_listed(layout.links, layout.places[@from], layout.places[@to], @way)
    and (@way is :walk) == (layout.places[@from].floor == layout.places[@to].floor)
}

// A place without its name.
pub data Point { floor: Int, x_cm: i32, y_cm: i32 }

pub fn Point.of(place: Place) -> Point {
  Point { floor: place.floor, x_cm: place.x_cm, y_cm: place.y_cm }
}

// Place i's name and edges run from its start to place i + 1's.
pub type Plan {
  pub readonly points: List<Point>,
  pub readonly is_passage: List<Bool>,
  names: Text,
  name_starts: List<Size>,
  numbers: Map<Text, u32>,
  edges: List<Edge>,
  edge_starts: List<u32>,
  extents_cm: List<u32>,
  paces: Paces,
  pub readonly quickest_ms: Size,  // No edge takes less.
  pub readonly places: ProofOnly<List<Place>>,
  pub readonly links: ProofOnly<List<Link>>,
}
  claim @points.size == @places.size and @extents_cm.size == @places.size
  claim @is_passage.size == @places.size
  claim every i, place in @places { @points[i] == Point.of(place) }
  claim are_names_of(@names.bytes, @name_starts, @places)
  claim are_numbers_of(@numbers, @places)
  claim are_edges_of(@edges, @edge_starts, @places, @links)

spec fn are_names_of(names: [u8], starts: [Size], places: [Place]) -> Bool {
  starts.size > places.size and every i, place in places {
    starts[i] <= starts[i + 1] <= names.size
      and names[starts[i]..starts[i + 1]] == place.name.bytes
      and names.is_boundary(starts[i])
      and names.is_boundary(starts[i + 1])
  }
}

spec fn are_numbers_of(numbers: Map<Text, u32>, places: [Place]) -> Bool {
  (every name, i in numbers { i < places.size and places[i].name == name })
    and every i, place in places { numbers.get(place.name) is some(found) and found == i }
}

// The number of the place that has this name.
pub fn Plan.find(self, name: Str) -> u32? {
  claim if result is some(number) { number < @places.size and @places[number].name == name }
  claim every i, place in @places {
    place.name != name or (result is some(number) and number == i)
  }

  @numbers.get(name)
}

pub spec fn Plan.floor_of(self, number: Int) -> Int? { @places.get(number)?.floor }

pub fn Plan.place(self, number: Size) -> Place {
  proved require number < @places.size
  claim number < @places.size and result == @places[number]

  point = @points[number]
  name = @names[@name_starts[number]..@name_starts[number + 1]]
  Place { name, floor: point.floor, x_cm: point.x_cm, y_cm: point.y_cm }
}

// A place has an edge for each link that leads from it, and no other.
spec fn are_edges_of(edges: [Edge], starts: [u32], places: [Place], links: [Link]) -> Bool {
  starts.size == places.size + 1 and every from in 0..places.size {
    starts[from] <= starts[from + 1] <= edges.size
      and (every at in starts[from]..starts[from + 1] { edges[at].is_listed(from, places, links) })
      and every to in 0..places.size {
        every link in links {
          if link.leads(places[from], places[to]) {
            any at in starts[from]..starts[from + 1] {
              edges[at].to == to and edges[at].way == link.way
            }
          }
        }
      }
  }
}

// The edge comes from a link, takes that link's time, and changes floors unless it's a walk.
pub spec fn Edge.is_listed(self, from: Int, places: [Place], links: [Link]) -> Bool {
  0 <= from < places.size
    and @to < places.size
    and survey.is_listed(links, places[from], places[@to], @way)
    and (@way is :walk) == (places[from].floor == places[@to].floor)
    and @short_ms == min(travel_ms(places[from], places[@to], @way), long_edge)
}

// A courier moves at up to 3 m/s, and each change of floor counts as 10 m more.
pub spec fn travel_ms(from: Place, to: Place, way: Way) -> Int {
  (Point.of(from).distance_cm(to.x_cm, to.y_cm) + if way is :walk { 0 } else { 1000 }) * 1000 / 300
}

pub inline fn Plan.edges_from(self, place: Size) -> [Edge] {
  proved require place < @places.size
  claim place < @places.size and every edge in result { edge.is_listed(place, @places, @links) }
  claim every to in 0..@places.size {
    every link in @links {
      if link.leads(@places[place], @places[to]) {
        any edge in result { edge.to == to and edge.way == link.way }
      }
    }
  }

  @edges[@edge_starts[place]..@edge_starts[place + 1]]
}

pub inline fn Plan.prefetch_edges(self, place: Size) {
  proved require place < @places.size

  @edges.prefetch(@edge_starts[place])
}

pub type BadPlan =
  | repeated_name(Text)
  | unknown_spot(Text)
  | walk_between_floors(Link)
  | ride_on_one_floor(Link)

BadPlan is Shown {
  fn text(self) -> Text {
    match self {
      :repeated_name(name) => "two spots are named {name}"
      :unknown_spot(name) => "a link names {name}, which isn't a spot"
      :walk_between_floors(link) => "the walk from {link.from} to {link.to} changes floors"
      :ride_on_one_floor(link) => "{link.way} from {link.from} to {link.to}: both are on one floor"
    }
  }
}

pub fn Plan.new(spots: [Spot], links: [Link]) -> Plan fails BadPlan {
  claim if succeeds { result.places == spots.map(spot => spot.place) }
  claim if succeeds {
    result.is_passage == spots.map(spot => spot.readings.is_empty())
  }

  claim if succeeds { result.links == links }
  claim succeeds == survey.is_sound_plan(spots, links)

  (numbers, ends) = find_ends(spots, links)
  points = spots.map(spot => Point.of(spot.place))
  (names, name_starts) = join_names(spots)

  // Each place's start is first where its edges end. They're then filled in backward.
  var edge_starts = count_edges(spots.size, ends, links)
  spec limits = edge_starts
  spec places = spots.map(spot => spot.place)

  var edges = List.filled(edge_starts[spots.size], Edge { to: 0, short_ms: 0, way: :walk })
  var extents_cm = List.filled(spots.size, u32(0)), quickest_ms: Size = long_edge, paces = Paces {}
  for i, (from, to) in reverse ends {
    invariant every p in 0..=spots.size {
      edge_starts[p] == limits[p] - degree(ends, links, p, ends.size) + degree(ends, links, p, i)
    }

    invariant every p in 0..=spots.size { edge_starts[p] <= limits[p] }
    invariant every p in 0..spots.size {
      every at in edge_starts[p]..limits[p] { edges[at].is_listed(p, places, links) }
    }

    invariant every j in i..ends.size {
      has_edge(edges, edge_starts, limits, ends[j].0, ends[j].1, links[j].way)
        and (links[j].way is :escalator
          or has_edge(edges, edge_starts, limits, ends[j].1, ends[j].0, links[j].way))
    }

    way = links[i].way
    length_cm = points[from].distance_cm(points[to].x_cm, points[to].y_cm)
    short_ms = u16.of(crossing_ms(length_cm, way)) else long_edge
    quickest_ms = min(quickest_ms, short_ms)
    paces.allow(points[from], points[to], crossing_ms(length_cm, :walk))

    // These two steps keep the proof quick.
    prove Edge { to, short_ms, way }.is_listed(from, places, links)
    prove way is :escalator or Edge { to: from, short_ms, way }.is_listed(to, places, links)

    if way is not :escalator {
      edge_starts[to] -= 1
      edges[edge_starts[to]] = Edge { to: from, short_ms, way }
    }

    edge_starts[from] -= 1
    edges[edge_starts[from]] = Edge { to, short_ms, way }
    if way is :walk {
      for end in [from, to] {
        extents_cm[end] = max(extents_cm[end], u32(length_cm.ceil_div(2)))
      }
    }
  }

  Plan {
    points,
    is_passage: spots.map(spot => survey.is_passage(spot)),
    names,
    name_starts,
    numbers,
    edges,
    edge_starts,
    extents_cm,
    paces,
    quickest_ms,
    places: proof_only(places),
    links: proof_only(links),
  }
}

// Returns how many edges there are from each place and those before it, and then from all of them.
fn count_edges(place_count: Size, ends: [(u32, u32)], links: [Link]) -> List<u32> {
  proved require ends.size == links.size
  proved require every (from, to) in ends { from < place_count and to < place_count }
  claim result.size == place_count + 1
  claim result[0] == degree(ends, links, 0, ends.size)
  claim every p in 1..=place_count {
    result[p] == result[p - 1] + degree(ends, links, p, ends.size)
  }

  claim every q in 0..=place_count {
    every p in 0..q { result[p] <= result[q] - degree(ends, links, q, ends.size) }
  }

  _ = survey.count_of(2 * ends.size)  // So no count overflows.
  var counts = List.filled(place_count + 1, u32(0))
  for i, (from, to) in ends {
    invariant every p in 0..counts.size { counts[p] == degree(ends, links, p, i) }

    counts[from] += 1
    if links[i].way is not :escalator { counts[to] += 1 }
  }

  for number in 1..counts.size {
    counts[number] = survey.count_of(Int(counts[number]) + counts[number - 1])
  }

  counts
}

// Returns the spots' names end to end, and where each one starts.
fn join_names(spots: [Spot]) -> (Text, List<Size>) {
  claim are_names_of(result.0.bytes, result.1, spots.map(spot => spot.place))

  var names = "", starts = List.filled(spots.size + 1, Size(0))
  names.reserve(spots.sum(spot => spot.place.name.size))
  for number, spot in spots {
    invariant starts[number] == names.size

    invariant every i in 0..number {
      starts[i] <= starts[i + 1] <= names.size
        and names.bytes[starts[i]..starts[i + 1]] == spots[i].place.name.bytes
    }

    names.add(spot.place.name)
    starts[number + 1] = names.size
  }

  (names, starts)
}

// Returns each spot's number by its name, and the numbers of each link's two spots.
fn find_ends(spots: [Spot], links: [Link]) -> (Map<Text, u32>, List<(u32, u32)>) fails BadPlan {
  claim succeeds == survey.is_sound_plan(spots, links)
  claim if succeeds { are_numbers_of(result.0, spots.map(spot => spot.place)) }
  claim if succeeds {
    result.1.size == links.size and every i, link in links {
      result.1[i].0 < spots.size
        and result.1[i].1 < spots.size
        and link.joins(spots[result.1[i].0].place, spots[result.1[i].1].place)
    }
  }

  var numbers = Map<Text, u32>()
  numbers.reserve(spots.size)
  for number, spot in spots {
    invariant every name, i in numbers { i < number and spots[i].place.name == name }
    invariant every i in 0..number {
      numbers.get(spots[i].place.name) is some(found) and found == i
    }

    if numbers.put(spot.place.name, u32(number)) is not none {
      fail :repeated_name(spot.place.name)
    }
  }

  ends = links.map(link => {
    from = numbers.get(link.from) else fail BadPlan.unknown_spot(link.from)
    to = numbers.get(link.to) else fail BadPlan.unknown_spot(link.to)

    // Either of these means that a floor or a way was mistyped, and would misplace couriers.
    is_level = spots[from].place.floor == spots[to].place.floor
    if link.way is :walk and not is_level { fail BadPlan.walk_between_floors(link) }
    if link.way is not :walk and is_level { fail BadPlan.ride_on_one_floor(link) }
    (from, to)
  })

  (numbers, ends)
}

// The least time in which a courier can get through one of a place's edges.
pub inline fn Plan.least_ms(self, from: Size, edge: Edge) -> Size {
  proved require from < @places.size and edge.to < @places.size
  claim if edge.is_listed(from, @places, @links) {
    result == travel_ms(@places[from], @places[edge.to], edge.way)
  }

  if edge.short_ms == long_edge { @long_ms(from, edge) } else { edge.short_ms }
}

fn Plan.long_ms(self, from: Size, edge: Edge) -> Size {
  to = @points[edge.to]
  crossing_ms(@points[from].distance_cm(to.x_cm, to.y_cm), edge.way)
}

inline fn crossing_ms(length_cm: Size, way: Way) -> Size {
  (length_cm + if way is :walk { 0 } else { climb_cm }) * 1000 / top_speed_cm_per_second
}

// This panics only on a way that would take over two million years.
pub inline fn add_ms(cost: Int, ms: Size) -> Size { Size(cost + ms) }

// How far a courier can walk from a place before another one is nearer.
pub fn Plan.extent_cm(self, place: Size) -> Size { @extents_cm[place] }

// No way between two places is quicker than this, and no edge changes it by more than the edge
// takes. A search needs both, to be aimed.
pub inline fn Plan.least_ms_between(self, from: Size, to: Size) -> Int {
  proved require from < @places.size and to < @places.size
  claim 0 <= result <= 1 << 40

  (a, b) = (@points[from], @points[to])
  (longer, both) = spans(a, b)
  across = max(@paces.longer * longer, @paces.both * both) / pace_scale
  across + Int(a.floor != b.floor) * crossing_ms(0, :stairs)
}

// Two measures of a distance: along the axis where it's longer, and along both axes in turn.
inline fn spans(a: Point, b: Point) -> (Size, Size) {
  (across, along) = ((Int(a.x_cm) - b.x_cm).abs(), (Int(a.y_cm) - b.y_cm).abs())
  (max(across, along), across + along)
}

// The least time that any link takes for `pace_scale` centimeters, by each of those measures. The
// second is the closer one where corridors meet at right angles.
data Paces { longer: u8 = u8.max_value(), both: u8 = u8.max_value() }

const pace_scale = 64

fn Paces.allow(edit self, from: Point, to: Point, walking_ms: Size) {
  (longer, both) = spans(from, to)
  if @longer * longer > pace_scale * walking_ms { @longer = u8(pace_scale * walking_ms / longer) }
  if @both * both > pace_scale * walking_ms { @both = u8(pace_scale * walking_ms / both) }
}

// This is more than the diagonal of a square whose sides are 2^32 cm.
const farthest_cm = 7_000_000_000

// The distance across the floor plan to another point, rounded up.
pub fn Point.distance_cm(self, x_cm: i32, y_cm: i32) -> Size {
  claim never panics
  claim result <= farthest_cm

  (across, along) = (F64((Int(@x_cm) - x_cm).abs()), F64((Int(@y_cm) - y_cm).abs()))
  (across * across + along * along).sqrt().ceil().to_int(0, farthest_cm) else {
    panic("two points with 32-bit coordinates are no farther apart than that")
  }
}
