// Finds the rides by which a courier can have come to a spot from another floor. It's for when
// their last position is in doubt, so it asks nothing of the walks between rides, or of the time.
import ./plan { Plan }
import ./reach { Hop }

// The fewest rides from a floor to the goal's, or none if no rides lead there.
pub fn rides_to(layout: Plan, start: Int, goal: u32) -> List<Hop>? {
  end = layout.points[goal].floor
  if start == end { return [] }

  onward = first_rides(layout, goal)
  var hops = List<Hop>(), floor = start
  while floor != end {
    hop = try onward.get(floor)
    hops.push(hop)
    floor = layout.points[hop.to].floor
  }

  hops
}

// The ride to take from each other floor that leads to the goal's. This is a breadth-first search
// back from the goal, which prefers the ride that lands nearest to where the courier goes next.
fn first_rides(layout: Plan, goal: u32) -> Map<Int, Hop> {
  points = layout.points
  landings = rides_by_landing(layout)

  // For each floor that's been found, the spot that the courier heads for there.
  var aims: List<u32> = [goal], done: Size = 0, onward = Map<Int, Hop>()
  while done < aims.size {
    aim = points[aims[done]]
    done += 1
    rides = landings.get(aim.floor) else continue
    for hop in rides.sorted_by(each => points[each.to].distance_cm(aim.x_cm, aim.y_cm)) {
      floor = points[hop.from].floor
      if floor == points[goal].floor or onward.has(floor) { continue }
      onward[floor] = hop
      aims.push(hop.from)
    }
  }

  onward
}

// Every ride, by the floor where it ends.
fn rides_by_landing(layout: Plan) -> Map<Int, List<Hop>> {
  var landings = Map<Int, List<Hop>>()
  for from in 0..layout.points.size {
    for exit in layout.exits_from(from) {
      if exit.way is :walk { continue }
      hop = Hop { from: u32(from), to: exit.to, way: exit.way }
      landings.get_or_insert(layout.points[exit.to].floor, []).push(hop)
    }
  }

  landings
}
