// Finds the rides by which a courier can have come to a spot from another floor. It's for when
// their last position is in doubt, so it asks nothing of the walks between rides, or of the time.
part proofs/floors

import ./plan { Plan }
import ./reach { Hop }

// Whether some listed rides, or none at all, lead in turn from one floor to the other.
pub spec fn are_joined(layout: Plan, start: Int, end: Int) -> Bool {
  any rides: [Hop] { reach.are_rides_between(layout, rides, start, end) }
}

// The fewest rides from a floor to the goal's, or none if no rides lead there.
pub fn rides_to(layout: Plan, start: Int, goal: u32) -> List<Hop>? {
  proved require goal < layout.places.size
  claim never panics
  claim if start == layout.places[goal].floor { result is some(hops) and hops.is_empty() }
  claim match result {
    some(hops) => reach.are_rides_between(layout, hops, start, layout.places[goal].floor)
    none => not are_joined(layout, start, layout.places[goal].floor)
  }

  end = layout.points[goal].floor
  if start == end { return [] }

  onward = first_rides(layout, goal)
  if not onward.has(start) {
    proof none_is_missed(layout, onward, start, end)
    return none
  }

  var hops = List<Hop>(), floor = start
  while floor != end {
    invariant reach.are_rides_between(layout, hops, start, floor) and is_found(onward, end, floor)

    hop = onward[floor]
    hops.push(hop)
    floor = layout.points[hop.to].floor
  }

  hops
}

// The ride to take from each other floor that leads to the goal's. This is a breadth-first search
// back from the goal, which prefers the ride that lands nearest to where the courier goes next.
fn first_rides(layout: Plan, goal: u32) -> Map<Int, Hop> {
  proved require goal < layout.places.size
  spec end = layout.places[goal].floor
  claim lead_on(result, layout, end) and is_complete(result, layout, end)

  landings = rides_by_landing(layout)
  var onward = Map<Int, Hop>(), done: Size = 0
  add_rides_toward(edit onward, layout, landings, goal, goal)

  // The map keeps its order, so it's also the queue.
  while done < onward.size {
    invariant lead_on(onward, layout, end) and has_rides_onto(onward, layout, end, end)
    invariant done <= onward.size
      and every i in 0..done { has_rides_onto(onward, layout, end, onward.key_at(i)) }

    next = copy onward.value_at(done).from
    add_rides_toward(edit onward, layout, landings, goal, next)
    done += 1
  }

  onward
}

// Adds a ride onto the floor of `next`, from each floor that has one and hasn't been found yet.
fn add_rides_toward(
  edit onward: Map<Int, Hop>,
  layout: Plan,
  landings: Map<Int, List<Hop>>,
  goal: u32,
  next: u32,
) {
  proved require goal < layout.places.size and next < layout.places.size
  spec end = layout.places[goal].floor
  proved require are_landings(landings, layout, layout.places.size)
  proved require lead_on(onward, layout, end) and is_found(onward, end, layout.places[next].floor)
  claim lead_on(onward, layout, end) and extends(onward, old onward)
  claim has_rides_onto(onward, layout, end, layout.places[next].floor)

  points = layout.points
  aim = points[next]
  rides = landings.get(aim.floor) else return
  ranked = rides.sorted_by(each => points[each.to].distance_cm(aim.x_cm, aim.y_cm))

  for at, hop in ranked {
    invariant lead_on(onward, layout, end) and extends(onward, old onward)
    invariant every each in ranked[..at] { is_found(onward, end, layout.places[each.from].floor) }

    floor = points[hop.from].floor
    if floor != points[goal].floor and not onward.has(floor) { onward[floor] = hop }
  }
}

// Every ride, by the floor where it ends.
fn rides_by_landing(layout: Plan) -> Map<Int, List<Hop>> {
  claim are_landings(result, layout, layout.places.size)

  var landings = Map<Int, List<Hop>>()
  for from in 0..layout.points.size {
    invariant are_landings(landings, layout, from)

    exits = layout.exits_from(from)
    for at, exit in exits {
      invariant are_landings(landings, layout, from)
      invariant every each in exits[..at] {
        each.way is :walk
          or has_landing(landings, layout, Hop { from: u32(from), to: each.to, way: each.way })
      }

      if exit.way is :walk { continue }
      hop = Hop { from: u32(from), to: exit.to, way: exit.way }
      landings.get_or_insert(layout.points[exit.to].floor, []).push(hop)
    }
  }

  landings
}
