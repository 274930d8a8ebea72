// What it means for a courier to have got somewhere between two scans. It's all in the survey's
// terms, and knows nothing of how reach.stet searches.
part of reach

// The courier sets out from a candidate's spot, and then takes one link after another.
pub spec type Journey = start(Candidate) | onward(Journey, Hop)

pub spec fn Journey.end(self) -> Int {
  match self {
    :start(candidate) => candidate.spot
    :onward(_, hop) => hop.to
  }
}

// The links that weren't walks, in order.
pub spec fn Journey.rides(self) -> [Hop] {
  match self {
    :start(_) => []
    :onward(before, hop) => if hop.way is :walk { before.rides() } else { before.rides() + [hop] }
  }
}

// The earliest that the journey can end, or none unless it's from one of the trip's starts, takes
// only listed links, and is over in time.
pub spec fn Trip.end_of(self, journey: Journey) -> Moment? {
  match journey {
    :start(candidate) => if @starts.has(candidate) { candidate.since } else { none }
    :onward(before, hop) => {
      left = try @end_of(before)
      if not (hop.from == before.end() and hop.is_listed(@plan)) { return none }
      arrived = @end_of_hop(left, hop)
      if arrived <= @now { arrived } else { none }
    }
  }
}

// The courier can have gone through passages before the trip began, but hadn't got to any other
// spot.
spec fn Trip.end_of_hop(self, left: Moment, hop: Hop) -> Moment {
  if not (hop.from < @plan.places.size and hop.to < @plan.places.size) { return left }
  ms = plan.travel_ms(@plan.places[hop.from], @plan.places[hop.to], hop.way)
  soonest = left + Duration.from_ms(ms)
  if @plan.is_passage[hop.to] { soonest } else { max(soonest, @then) }
}

// Whether the courier can have got to a spot on this trip, by these rides and otherwise on foot.
pub spec fn Trip.leads_to(self, spot: Int, rides: [Hop]) -> Bool {
  any journey: Journey {
    @end_of(journey) is not none and journey.end() == spot and journey.rides() == rides
  }
}

// Whether any journey on this trip ends at the spot.
pub spec fn Trip.has_time_for(self, spot: Int) -> Bool {
  opaque

  any journey: Journey { @end_of(journey) is not none and journey.end() == spot }
}

// Whether a journey on this trip ends at the spot, at that time.
pub spec fn Trip.gets_to(self, spot: Int, since: Moment) -> Bool {
  opaque

  any journey: Journey { @end_of(journey) == since and journey.end() == spot }
}

// Whether one ends there at that time or sooner.
pub spec fn Trip.gets_to_by(self, spot: Int, time: Moment) -> Bool {
  opaque

  claim if @gets_to(spot, time) { result }

  any journey: Journey {
    @end_of(journey) is some(end) and end <= time and journey.end() == spot
  }
}

// Whether the rides are listed ones, which lead in turn from one floor to another.
pub spec fn are_rides_between(layout: Plan, rides: [Hop], start: Int, end: Int) -> Bool {
  (every ride in rides { ride.way is not :walk and ride.is_listed(layout) })
    and (every i, ride in rides {
      layout.places[ride.from].floor
        == if i == 0 { start } else { layout.places[rides[i - 1].to].floor }
    })
    and end == if rides.size == 0 { start } else { layout.places[rides[rides.size - 1].to].floor }
}
