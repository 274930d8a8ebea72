// The quickest paths from one spot, by the links that an errand allows. This is Dijkstra's search.
//
// A courier who's in an elevator needn't wait for it, so a later arrival by elevator can beat an
// earlier one on foot. The search keeps the quickest of each kind at every spot.
part proofs/paths

import ./errand { Errand }
import ./plan { Hop, add_ms }
import ./route { Route }
import ./survey { Place, Way, count_of }

// The end of a path. `before` is the number of the arrival that it went on from. Arrival 0 is the
// start, on foot.
data Arrival { ms: Size, spot: u32, way: Way, before: u32 }

// An arrival whose links have yet to be tried.
data Pending { ms: Size, number: u32 }

pub type Paths {
  pub readonly errand: read Errand,
  arrivals: List<Arrival>,
  quickest: List<[u32?; 2]>,  // For each spot, an arrival of each kind
}
  claim are_paths(@arrivals, @errand)
  claim @quickest.size == @errand.plan.places.size and is_index_of(@quickest, @arrivals)
  claim @quickest[@arrivals[0].spot][0] is some(number) and @arrivals[number].ms == 0

pub spec fn Paths.start(self) -> Place { @errand.plan.places[@arrivals[0].spot] }

inline fn kind_of(way: Way) -> Size { Int(way is :elevator) }

// Searches until it has the quickest path to each of the goals, or has tried every link.
pub fn Paths.new(errand: read Errand, start: u32, goals: [u32]) -> Paths {
  proved require start < errand.plan.places.size
  proved require every goal in goals { goal < errand.plan.places.size }
  claim identical(result.errand, errand) and result.start() == errand.plan.places[start]
  claim every goal in goals { result.is_final(goal) }

  var quickest = List<[u32?; 2]>.filled(errand.plan.points.size, [none; 2])
  quickest[start][kind_of(:walk)] = 0
  arrivals: List<Arrival> = [Arrival { ms: 0, spot: start, way: :walk, before: 0 }]
  var paths = Paths { errand, arrivals, quickest }, queue = Heap<Pending>()
  queue.push(Pending { ms: 0, number: 0 }, is_sooner)
  for done, goal in goals {
    invariant paths.is_covered_by(queue.items()) and is_heap(queue.items(), is_sooner)
    invariant every each in goals[..done] { paths.is_ahead_of(queue.items(), each) }

    while queue.peek() is some(next) and not paths.gets_to(goal, next.ms) {
      invariant paths.is_covered_by(queue.items()) and is_heap(queue.items(), is_sooner)
      invariant every each in goals[..done] { paths.is_ahead_of(queue.items(), each) }

      number = next.number
      queue.pop(is_sooner)
      paths.go_on(number, edit queue)
    }
  }

  paths
}

fn is_sooner(a: Pending, b: Pending) -> Bool { a.ms < b.ms }

// Tries each link from an arrival, unless a quicker one has replaced it.
fn Paths.go_on(edit self, number: u32, edit queue: Heap<Pending>) {
  proved require number < @arrivals.size and is_heap(queue.items(), is_sooner)
  proved require @is_covered_by(queue.items() + [Pending { ms: @arrivals[number].ms, number }])
  claim @improves_on(old self) and is_heap(queue.items(), is_sooner)
  claim @is_covered_by(queue.items())
  claim every each in queue.items() {
    (old queue).items().has(each) or each.ms >= @arrivals[number].ms
  }

  here = @arrivals[number]
  if @quickest[here.spot][kind_of(here.way)] != number { return }

  layout = @errand.plan
  edges = layout.edges_from(here.spot)
  for done, edge in edges {
    invariant @is_covered_by(queue.items() + [Pending { ms: here.ms, number }])
    invariant every each in edges[..done] { @has_tried(here, each.to, each.way) }

    // About half of the links lead back, and this saves measuring them.
    if @arrives(edge.to, kind_of(edge.way), here.ms) { continue }
    if not @errand.allows(Hop { from: here.spot, to: edge.to, way: edge.way }) { continue }

    cm = route.length_cm(layout.points[here.spot], layout.points[edge.to])
    wait_ms = if edge.way == here.way { 0 } else { route.wait_ms(edge.way) }
    ms = add_ms(here.ms, wait_ms + route.link_ms(cm, edge.way))
    if @arrives(edge.to, kind_of(edge.way), ms) { continue }

    next = count_of(@arrivals.size)
    @arrivals.push(Arrival { ms, spot: edge.to, way: edge.way, before: number })
    @quickest[edge.to][kind_of(edge.way)] = next
    queue.push(Pending { ms, number: next }, is_sooner)
  }
}

// Whether there's an arrival of this kind that takes no more than `ms`.
inline fn Paths.arrives(self, spot: u32, kind: Size, ms: Int) -> Bool {
  @quickest[spot][kind] is some(number) and @arrivals[number].ms <= ms
}

inline fn Paths.gets_to(self, spot: u32, ms: Int) -> Bool {
  @arrives(spot, 0, ms) or @arrives(spot, 1, ms)
}

// The quicker of a spot's arrivals. If they tie, it's the one that was found first, since the other
// may just go on from it by a loop of no length.
fn Paths.first_at(self, spot: u32) -> u32? {
  proved require spot < @quickest.size

  a = @quickest[spot][0] else return @quickest[spot][1]
  b = @quickest[spot][1] else return a
  if (@arrivals[a].ms, a) < (@arrivals[b].ms, b) { a } else { b }
}

// How long it takes to get to one of the goals, if there's a way.
pub fn Paths.ms_to(self, goal: u32) -> Size? {
  proved require goal < @errand.plan.places.size

  @arrivals[try @first_at(goal)].ms
}

// The links to a goal that there's a way to, as `Route.follow` takes them.
pub fn Paths.links_to(self, goal: u32) -> List<(Way, Place)> {
  proved require goal < @quickest.size and @ms_to(goal) is not none
  claim route.end_of(@start(), result) == @errand.plan.places[goal]
  claim route.ms_of(@start(), result) == @ms_to(goal)
  claim are_permitted(@start(), result, @errand)

  var links = List<(Way, Place)>(), number = @first_at(goal) else panic("there's a way")
  spec last = number
  proof links_add_up(self, last)
  while number != 0 {
    invariant number < @arrivals.size and @links_of(last) == @links_of(number) + links.reversed()

    arrival = @arrivals[number]
    links.push((arrival.way, @errand.plan.place(arrival.spot)))
    number = arrival.before
  }

  links.reverse()
  links
}
