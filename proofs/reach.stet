// The proof that a search only finds spots that a journey leads to, and knows that journey's
// rides. proofs/thorough.stet has the converse.
part of reach

// The rides that a code stands for.
spec fn rides_for(ride_log: [LoggedRide], ride_code: RideCode) -> [Hop] {
  decreases ride_code

  if not (2 <= ride_code < ride_log.size + 2 and ride_log[ride_code - 2].before < ride_code) {
    return []
  }

  rides_for(ride_log, ride_log[ride_code - 2].before) + [ride_log[ride_code - 2].hop]
}

// A journey gets to the spot at that time, by the code's rides. `tied` doesn't say which.
pub spec fn Trip.explains(
  self,
  ride_log: [LoggedRide],
  spot: Int,
  since: Moment,
  ride_code: RideCode,
) -> Bool {
  0 <= spot < @plan.places.size
    and @can_reach_at(spot, since)
    and (ride_code == tied
      or (ride_code < ride_log.size + 2
        and @can_reach_at_with(spot, since, rides_for(ride_log, ride_code))))
}

pub spec fn Trip.explains_all(self, ride_log: [LoggedRide], candidates: [Candidate]) -> Bool {
  every each in candidates { @explains(ride_log, each.spot, each.since, each.ride_code) }
}

pub spec fn Search.has_found(self, candidates: [Candidate]) -> Bool {
  @trip.explains_all(@ride_log, candidates) and are_affordable(candidates)
}

// Each ride follows an earlier one.
pub spec fn are_in_order(ride_log: [LoggedRide]) -> Bool {
  every i, ride in ride_log { ride.before != tied and ride.before < i + 2 }
}

proof fn reaches_start(trip: Trip, start: Candidate) {
  require trip.starts.has(start)
  claim trip.can_reach_at_with(start.spot, start.since, [])
    and trip.can_reach_at(start.spot, start.since)

  prove trip.end_of(:start(start)) == start.since
}

proof fn reaches_next(trip: Trip, left: Moment, rides: [Hop], hop: Hop, since: Moment) {
  require hop.is_listed(trip.plan), since == trip.end_of_hop(left, hop), since <= trip.now

  spec more = if hop.way is :walk { rides } else { rides + [hop] }
  claim if trip.can_reach_at(hop.from, left) { trip.can_reach_at(hop.to, since) }
  claim if trip.can_reach_at_with(hop.from, left, rides) {
    trip.can_reach_at_with(hop.to, since, more)
  }

  prove every journey: Journey {
    if trip.end_of(journey) == left and journey.end() == hop.from {
      trip.can_reach_at(hop.to, since)
        and (journey.rides() != rides or trip.can_reach_at_with(hop.to, since, more))
    }
  } by {
    next = Journey.onward(journey, hop)
    prove trip.end_of(next) == since and next.end() == hop.to
  }
}
