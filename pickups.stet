// Finds the rides for a pickup that's on another floor.
part of locator

// The rides that directions give from the start to the counter, or none if there's no route.
fn Mall.rides_to(self, counter: Str, start: u32) -> List<Ride>? {
  proved require start < @plan.places.size and errand.is_spot(@plan, counter)
  spec first = @plan.places[start]
  claim every end in @plan.places {
    if end.name == counter {
      match result {
        some(rides) => are_joined(first, end, @plan)
          and are_on_route(rides, first, end, @plan)
          and lead_between(rides, first.floor, end.floor, @plan)
        none => not are_joined(first, end, @plan)
      }
    }
  }

  job = Errand.new(@plan, Request { exits: [counter] }) catch _ { panic("the counter is a spot") }
  given = directions.quickest(job, start, none)
  proof is_way_to(given, first, counter, job.request, @plan)
  :found(whole) = given else return none
  rides_of_route(whole, proof_only(@plan))
}

fn rides_of_route(whole: Route, layout: ProofOnly<Plan>) -> List<Ride> {
  proved require Request {}.permits_route(layout, whole)
  claim every ride in result { ride.is_on(whole.legs) }
  claim lead_between(result, whole.start.floor, whole.end.floor, layout)

  var rides = List<Ride>()
  for done, leg in whole.legs {
    invariant lead_between(rides, whole.start.floor, whole.place_after(done).floor, layout)

    for i in 1..leg.places.size {
      invariant lead_between(rides, whole.start.floor, leg.places[i - 1].floor, layout)

      (from, to) = (leg.places[i - 1], leg.places[i])
      proof only_rides_change_floors(from, to, leg.way, layout)
      if leg.way is not :walk { rides.push(Ride { from, to, way: leg.way }) }
    }
  }

  rides
}
