// What it means for a courier to have got somewhere between two scans. It's all in the survey's
// terms, and knows nothing of how reach.stet searches.
part of reach

// The courier sets out from a candidate's spot, and then takes one link after another.
pub spec type Journey = start(Candidate) | onward(Journey, Hop)

pub spec fn Journey.end(self) -> Int {
  match self {
    :start(candidate) => candidate.spot
    :onward(_, hop) => hop.to
  }
}

// The links that weren't walks, in order.
pub spec fn Journey.rides(self) -> [Hop] {
  match self {
    :start(_) => []
    :onward(before, hop) => if hop.way is :walk { before.rides() } else { before.rides() + [hop] }
  }
}

// The earliest that the journey can end, or none unless it's from one of the trip's starts, takes
// only listed links, and is over in time.
pub spec fn Trip.end_of(self, journey: Journey) -> Moment? {
  match journey {
    :start(candidate) => if @starts.has(candidate) { candidate.since } else { none }
    :onward(before, hop) => {
      left = try @end_of(before)
      if not (hop.from == before.end() and hop.is_listed(@plan)) { return none }
      arrived = @end_of_hop(left, hop)
      if arrived <= @now { arrived } else { none }
    }
  }
}

// The courier can have gone through passages before the trip began, but hadn't got to any other
// spot.
spec fn Trip.end_of_hop(self, left: Moment, hop: Hop) -> Moment {
  if not (hop.from < @plan.places.size and hop.to < @plan.places.size) { return left }
  ms = plan.travel_ms(@plan.places[hop.from], @plan.places[hop.to], hop.way)
  soonest = left + Duration.from_ms(ms)
  if @plan.is_passage[hop.to] { soonest } else { max(soonest, @then) }
}

// Each of the next five says that some journey on the trip ends at the spot. They differ in what
// else they ask of it, and this one asks nothing.
pub spec fn Trip.can_reach(self, spot: Int) -> Bool {
  opaque

  any journey: Journey { @end_of(journey) is not none and journey.end() == spot }
}

// It ends at that time or sooner.
pub spec fn Trip.can_reach_by(self, spot: Int, time: Moment) -> Bool {
  opaque

  claim if @can_reach_at(spot, time) { result }

  any journey: Journey {
    @end_of(journey) is some(end) and end <= time and journey.end() == spot
  }
}

// It takes just these rides, and is otherwise on foot.
pub spec fn Trip.can_reach_with(self, spot: Int, rides: [Hop]) -> Bool {
  any journey: Journey {
    @end_of(journey) is not none and journey.end() == spot and journey.rides() == rides
  }
}

// It ends at exactly that time. The search's proof needs this and the next, to go on from a spot.
pub spec fn Trip.can_reach_at(self, spot: Int, time: Moment) -> Bool {
  opaque

  any journey: Journey { @end_of(journey) == time and journey.end() == spot }
}

// It ends at exactly that time, and takes just these rides.
spec fn Trip.can_reach_at_with(self, spot: Int, time: Moment, rides: [Hop]) -> Bool {
  opaque

  any journey: Journey {
    @end_of(journey) == time and journey.end() == spot and journey.rides() == rides
  }
}

// Whether the rides are listed ones, which lead in turn from one floor to another.
pub spec fn are_rides_between(layout: Plan, rides: [Hop], start: Int, end: Int) -> Bool {
  (every ride in rides { ride.way is not :walk and ride.is_listed(layout) })
    and (every i, ride in rides {
      layout.places[ride.from].floor
        == if i == 0 { start } else { layout.places[rides[i - 1].to].floor }
    })
    and end == if rides.size == 0 { start } else { layout.places[rides[rides.size - 1].to].floor }
}
