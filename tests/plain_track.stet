// The plain version of a track, which defines its answers. It scores every spot and searches every
// link for each scan. It shares the package's public types, and none of its code or constants,
// apart from the directions to a pickup.
//
// It takes a survey that `Mall.new` accepts, and scans that aren't stale.
import ../locator {
  Answer, Area, BadPickup, Doubt, Fix, Likely, Link, Mall, Place, Request, Ride, Scan, Spot, Way,
}
import ./plain

pub type PlainTrack {
  places: List<Place>,
  surveyed: List<Map<Text, Int>>,
  known: Set<Text>,
  edges: List<List<Edge>>,
  min_beacons: Int,
  last: LastFix? = none,
  strikes: Map<Text, Int> = Map(),
  weak_run: List<Moment> = [],  // The time of each weak fix since the last that wasn't
}

data Edge { to: Int, way: Way, length_cm: Int }
data Candidate { spot: Int, cost: Int, since: Moment, rides: List<Ride> = [] }
data LastFix { time: Moment, heard: Map<Text, Int>?, fix: Fix, candidates: List<Candidate> }
data Gap { db: Int, is_surveyed: Bool }

type Choice = spots(List<Candidate>) | doubt(Doubt)

pub fn PlainTrack.new(spots: [Spot], links: [Link], min_beacons: Int) -> PlainTrack {
  places = spots.map(spot => spot.place)
  numbers = Map.of_pairs(List.filled_by(places.size, i => (copy places[i].name, i)))
  var edges = List.filled(places.size, List<Edge>())
  for link in links {
    (from, to) = (numbers[link.from], numbers[link.to])
    length_cm = distance_cm(places[from], places[to].x_cm, places[to].y_cm)
    edges[from].push(Edge { to, way: link.way, length_cm })
    if link.way is not :escalator { edges[to].push(Edge { to: from, way: link.way, length_cm }) }
  }

  surveyed = spots.map(spot => plain.strongest(spot.readings))
  known = Set.of(surveyed.flat_map(strengths => strengths.keys()))
  PlainTrack { places, surveyed, known, edges, min_beacons }
}

pub fn PlainTrack.update(edit self, scan: Scan) -> Answer {
  heard = plain.strongest(scan.readings.filter(reading => @known.has(reading.beacon)))
  if @last is some(last) and last.time == scan.time and last.heard == heard {
    return :found(Fix { ..last.fix, rides: [] })
  }

  if heard.size < @min_beacons { return :unknown(:too_few_beacons) }

  scores = @surveyed.map(strengths => plain.score(strengths, heard))
  ranked = @anywhere(scan.time).map(each => each.spot)
  best = ranked.min_by(spot => scores[spot]) else panic("a spot heard these beacons")
  if not @fits(best, heard) { return :unknown(:no_match) }

  var choice = @follow(scan.time, heard, scores, best)
  if choice is :doubt(:out_of_reach) { choice = @catch_up(scan.time, scores, best) }
  candidates = match choice {
    :doubt(doubt) => return :unknown(doubt)
    :spots(spots) => spots
  }

  nearest = candidates[0].spot
  if scores[nearest] - scores[best] >= 48 { @weak_run.push(scan.time) } else { @weak_run.clear() }

  likely = candidates.filter(each => each.cost < 72)
  @judge_beacons(heard, likely, best)
  fix = Fix {
    floor: @places[nearest].floor,
    nearest: @places[nearest],
    area: @area(likely),
    rides: likely[0].rides,
    moved_beacons: @moved_beacons(),
  }

  @last = LastFix { time: scan.time, heard, fix, candidates }
  :found(fix)
}

fn PlainTrack.follow(self, now: Moment, heard: Map<Text, Int>, scores: [Int], best: Int) -> Choice {
  reached = match @last {
    some(last) => @reach(last.candidates, last.time, now)
    none => @anywhere(now)
  }

  weighed = reached.map(each => Candidate { ..each, cost: each.cost + scores[each.spot] })
  if weighed.is_empty() { return :doubt(:out_of_reach) }
  floor = @pick_floor(weighed, @last?.fix.floor) else return :doubt(:floor_unclear)
  candidates = @shortlist(weighed, floor)
  nearest = candidates[0].spot
  lag = scores[nearest] - scores[best]
  is_beaten = @least_on(floor, scores) - scores[best] >= 48
  is_stuck = lag >= 48 and @weak_run.any(time => now - time >= 10s)
  if is_beaten or is_stuck or lag > 120 or not @fits(nearest, heard) {
    return :doubt(:out_of_reach)
  }

  :spots(candidates)
}

// The choice in place of `out_of_reach`.
fn PlainTrack.catch_up(self, now: Moment, scores: [Int], best: Int) -> Choice {
  last = @last else return :doubt(:out_of_reach)
  start = Candidate { spot: last.candidates[0].spot, cost: 0, since: last.time }
  reached = @reach([start], last.time, now)
  if now - last.time < 30s or not reached.any(each => each.spot == best) {
    return :doubt(:out_of_reach)
  }

  as_new = @anywhere(now).map(each => Candidate { ..each, cost: scores[each.spot] })
  floor = @pick_floor(as_new, none) else return :doubt(:floor_unclear)
  :spots(@shortlist(reached.map(each => Candidate { ..each, cost: scores[each.spot] }), floor))
}

fn PlainTrack.shortlist(self, weighed: [Candidate], floor: Int) -> List<Candidate> {
  ranked = weighed
    .filter(each => @places[each.spot].floor == floor)
    .sorted_by(each => (each.cost, each.spot))
  ranked
    .map(each => Candidate { ..each, cost: each.cost - ranked[0].cost })
    .filter(each => each.cost <= 240)
}

// Any quickest path will do for directions, so a pickup takes the mall's own. plain_route.stet
// judges those.
pub fn PlainTrack.confirm_pickup(edit self, counter: Str, time: Moment, mall: Mall) -> Fix
    fails BadPickup {
  spot = @places.find_where(place => place.name == counter) else fail :unknown_spot(counter)
  nearest = @places[spot]
  var rides = List<Ride>()
  if @last is some(last) {
    if time < last.time { fail :stale(time, last.time) }
    if nearest.floor != last.fix.floor {
      rides = rides_between(last.fix.nearest, nearest, mall)
        else fail :no_ride(last.fix.floor, nearest.floor)
    }
  }

  candidates: List<Candidate> = [Candidate { spot, cost: 0, since: time }]
  area = @area(candidates)
  fix = Fix { floor: nearest.floor, nearest, area, rides, moved_beacons: @moved_beacons() }
  @last = LastFix { time, heard: none, fix, candidates }
  @weak_run.clear()
  fix
}

fn rides_between(start: Place, end: Place, mall: Mall) -> List<Ride>? {
  directions = mall.route(start.name, Request { stops: [end.name] }) catch _ {
    panic("they're spots")
  }

  :found(route) = directions else return none
  links = route.legs.flat_map(leg => List.filled_by(leg.places.size - 1, i => {
    Ride { from: leg.places[i], to: leg.places[i + 1], way: leg.way }
  }))

  links.filter(link => link.from.floor != link.to.floor)
}

fn PlainTrack.is_passage(self, spot: Int) -> Bool { @surveyed[spot].is_empty() }

fn PlainTrack.moved_beacons(self) -> List<Text> {
  @strikes.filter((_, strikes) => strikes >= 3).keys().sorted()
}

fn PlainTrack.anywhere(self, now: Moment) -> List<Candidate> {
  List
    .filled_by(@places.size, spot => Candidate { spot, cost: 0, since: now })
    .filter(each => not @is_passage(each.spot))
}

// Every spot where the courier could be, with the cost of getting there. A dearer arrival that's
// earlier may get further, so the search goes on from that too.
fn PlainTrack.reach(self, starts: [Candidate], then: Moment, now: Moment) -> List<Candidate> {
  ms_per_cost = ((now - then).ms() / 2 + 1000) / 24
  var queue = Heap<Candidate>(), reached = List<Candidate>(), earliest = Map<Int, Moment>()
  for start in starts {
    queue.push(Candidate { ..start, cost: start.cost * ms_per_cost, rides: [] }, is_cheaper)
  }

  while queue.pop(is_cheaper) is some(here) {
    if earliest.get(here.spot) is some(time) and time <= here.since { continue }
    if not earliest.has(here.spot) and not @is_passage(here.spot) {
      reached.push(Candidate { ..here, cost: here.cost / ms_per_cost })
    }

    earliest[here.spot] = here.since
    for edge in @edges[here.spot] {
      ms = (edge.length_cm + if edge.way is :walk { 0 } else { 1000 }) * 1000 / 300
      var since = here.since + Duration.from_ms(ms)
      if not @is_passage(edge.to) { since = max(since, then) }
      if since > now or (earliest.get(edge.to) is some(time) and time <= since) { continue }
      var rides = copy here.rides
      if edge.way is not :walk {
        rides.push(Ride { from: @places[here.spot], to: @places[edge.to], way: edge.way })
      }

      queue.push(Candidate { spot: edge.to, cost: here.cost + ms, since, rides }, is_cheaper)
    }
  }

  reached
}

fn is_cheaper(a: Candidate, b: Candidate) -> Bool {
  (a.cost, a.since, a.spot) < (b.cost, b.since, b.spot)
}

fn PlainTrack.pick_floor(self, weighed: [Candidate], current: Int?) -> Int? {
  least = try weighed.map(each => each.cost).min()
  floors = weighed.filter(each => each.cost - least < 48).map(each => @places[each.spot].floor)
  if current is some(floor) and floors.has(floor) { return floor }
  if floors.all(floor => floor == floors[0]) { floors[0] } else { none }
}

fn PlainTrack.least_on(self, floor: Int, scores: [Int]) -> Int {
  var least = Int.max_value()
  for spot, score in scores {
    if @places[spot].floor == floor and not @is_passage(spot) { least = min(least, score) }
  }

  least
}

fn PlainTrack.gaps(self, spot: Int, heard: Map<Text, Int>) -> Map<Text, Gap>? {
  surveyed = @surveyed[spot]
  differences = heard.filter_map((beacon, dbm) => surveyed.get(beacon).map(at => dbm - at)).sorted()
  if differences.is_empty() { return none }
  bias = differences[(differences.size - 1) / 2]
  faintest = try surveyed.values().min()
  Map.of_pairs(heard.map((beacon, dbm) => {
    gap = match surveyed.get(beacon) {
      some(expected) => Gap { db: (dbm - bias - expected).abs(), is_surveyed: true }
      none => Gap { db: max(dbm - bias - faintest, 0), is_surveyed: false }
    }

    (copy beacon, gap)
  }))
}

fn PlainTrack.fits(self, spot: Int, heard: Map<Text, Int>) -> Bool {
  gaps = @gaps(spot, heard) else return false
  gaps.count((_, gap) => gap.is_surveyed) >= @min_beacons
    and 3 * gaps.count((_, gap) => gap.db >= 15) <= gaps.size
}

fn PlainTrack.judge_beacons(edit self, heard: Map<Text, Int>, likely: [Candidate], best: Int) {
  gaps = (likely.map(each => each.spot) + [best]).filter_map(spot => @gaps(spot, heard))
  for beacon, nearest in gaps[0] {
    strikes = @strikes.get(beacon) else 0
    if gaps.all(at_spot => at_spot[beacon].db >= 15) {
      @strikes[beacon] = min(strikes + 1, 8)
    } else if strikes > 0 and nearest.is_surveyed and nearest.db <= 5 {
      @strikes[beacon] = strikes - 1
    }
  }
}

fn PlainTrack.area(self, likely: [Candidate]) -> Area {
  spots = likely.map(each => {
    walks = @edges[each.spot].filter(edge => edge.way is :walk)
    longest = walks.map(edge => edge.length_cm).max() else 0
    Likely { place: @places[each.spot], weight: 72 - each.cost, extent_cm: (longest + 1) / 2 }
  })

  total = spots.sum(each => each.weight)
  x_cm = i32(spots.sum(each => each.weight * each.place.x_cm) / total)
  y_cm = i32(spots.sum(each => each.weight * each.place.y_cm) / total)
  reaches = spots.map(each => distance_cm(each.place, x_cm, y_cm) + each.extent_cm)
  furthest = reaches.max() else panic("a spot is likely")
  Area { x_cm, y_cm, radius_cm: max(furthest, 200), spots }
}

fn distance_cm(place: Place, x_cm: i32, y_cm: i32) -> Int {
  (across, along) = (F64(Int(place.x_cm) - x_cm), F64(Int(place.y_cm) - y_cm))
  (across * across + along * along).sqrt().ceil().to_int() else panic("it's finite")
}
