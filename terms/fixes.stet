// What a fix's area and rides have to be.
part of locator

// The area is made of surveyed spots on the fix's floor, and of nothing else.
spec fn Fix.is_on_one_floor(self, layout: Plan) -> Bool {
  @nearest.floor == @floor
    and @area.is_centered()
    and every each in @area.spots { each.place.floor == @floor and layout.places.has(each.place) }
}

// The area has only the nearest spot, and a circle of at least 200 cm around it.
spec fn Fix.is_pinpoint(self) -> Bool {
  @area.spots.size == 1
    and @area.spots[0].place == @nearest
    and (@area.x_cm, @area.y_cm) == (@nearest.x_cm, @nearest.y_cm)
    and @area.radius_cm >= 200
}

spec fn Fix.was_reached_from(self, start: Int, layout: Plan) -> Bool {
  lead_between(@rides, start, @floor, layout)
}

// The rides are listed stairs, escalators and elevators, which lead in turn from one floor to the
// other. If there are none, it's the same floor.
spec fn lead_between(rides: [Ride], start: Int, end: Int, layout: Plan) -> Bool {
  (every ride in rides {
    ride.way is not :walk
      and layout.places.has(ride.from)
      and layout.places.has(ride.to)
      and survey.is_listed(layout.links, ride.from, ride.to, ride.way)
  })
    and (every i, ride in rides {
      ride.from.floor == if i == 0 { start } else { rides[i - 1].to.floor }
    })
    and end == if rides.size == 0 { start } else { rides[rides.size - 1].to.floor }
}

// A journey on the trip ends at the nearest spot, and its rides are the fix's.
spec fn Fix.is_end_of(self, trip: Trip) -> Bool {
  any journey: Journey {
    trip.end_of(journey) is not none
      and trip.plan.places.get(journey.end()) == @nearest
      and are_rides_of(@rides, journey.rides(), trip.plan)
  }
}

// They're the same rides, by their places and by the plan's numbers.
spec fn are_rides_of(rides: [Ride], hops: [Hop], layout: Plan) -> Bool {
  rides.size == hops.size and every i, hop in hops {
    layout.places.get(hop.from) == rides[i].from
      and layout.places.get(hop.to) == rides[i].to
      and hop.way == rides[i].way
  }
}
