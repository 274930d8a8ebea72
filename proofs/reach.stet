// The proof that a search only finds spots that a journey leads to.
part of reach

// The rides that a code stands for.
spec fn rides_for(ride_log: [LoggedRide], ride_code: RideCode) -> [Hop] {
  decreases ride_code

  if not (2 <= ride_code < ride_log.size + 2 and ride_log[ride_code - 2].before < ride_code) {
    return []
  }

  rides_for(ride_log, ride_log[ride_code - 2].before) + [ride_log[ride_code - 2].hop]
}

spec fn Trip.reaches(self, spot: Int, since: Moment, rides: [Hop]) -> Bool {
  opaque

  any journey: Journey {
    @end_of(journey) == since and journey.end() == spot and journey.rides() == rides
  }
}

// A journey gets to the spot at that time, by the code's rides. `tied` doesn't say which.
pub spec fn Trip.explains(
  self,
  ride_log: [LoggedRide],
  spot: Int,
  since: Moment,
  ride_code: RideCode,
) -> Bool {
  0 <= spot < @plan.places.size
    and @gets_to(spot, since)
    and (ride_code == tied
      or (ride_code < ride_log.size + 2 and @reaches(spot, since, rides_for(ride_log, ride_code))))
}

pub spec fn Trip.explains_all(self, ride_log: [LoggedRide], candidates: [Candidate]) -> Bool {
  every each in candidates { @explains(ride_log, each.spot, each.since, each.ride_code) }
}

pub spec fn Search.has_found(self, candidates: [Candidate]) -> Bool {
  @trip.explains_all(@ride_log, candidates) and are_affordable(candidates)
}

// Each ride follows an earlier one.
pub spec fn are_in_order(ride_log: [LoggedRide]) -> Bool {
  every i, ride in ride_log { ride.before != tied and ride.before < i + 2 }
}

proof fn reaches_start(trip: Trip, start: Candidate) {
  require trip.starts.has(start)
  claim trip.reaches(start.spot, start.since, []) and trip.gets_to(start.spot, start.since)

  prove trip.end_of(:start(start)) == start.since
}

proof fn reaches_next(trip: Trip, left: Moment, rides: [Hop], hop: Hop, since: Moment) {
  require hop.is_listed(trip.plan), since == trip.end_of_hop(left, hop), since <= trip.now

  spec more = if hop.way is :walk { rides } else { rides + [hop] }
  claim if trip.gets_to(hop.from, left) { trip.gets_to(hop.to, since) }
  claim if trip.reaches(hop.from, left, rides) { trip.reaches(hop.to, since, more) }

  prove every journey: Journey {
    if trip.end_of(journey) == left and journey.end() == hop.from {
      trip.gets_to(hop.to, since)
        and (journey.rides() != rides or trip.reaches(hop.to, since, more))
    }
  } by {
    next = Journey.onward(journey, hop)
    prove trip.end_of(next) == since and next.end() == hop.to
  }
}

// Walks stay on a floor, so only a journey's rides change it.
pub proof fn rides_change_floors(trip: Trip, floor: Int, spot: Int, rides: [Hop]) {
  spec places = trip.plan.places

  require every start in trip.starts {
    start.spot < places.size and places[start.spot].floor == floor
  }

  require trip.leads_to(spot, rides)

  claim 0 <= spot < places.size and are_rides_between(trip.plan, rides, floor, places[spot].floor)

  prove every journey: Journey {
    if trip.end_of(journey) is not none {
      0 <= journey.end() < places.size
        and are_rides_between(trip.plan, journey.rides(), floor, places[journey.end()].floor)
    }
  } by {
    journey_changes_floors(trip, floor, journey)
  }
}

proof fn journey_changes_floors(trip: Trip, floor: Int, journey: Journey) {
  spec places = trip.plan.places

  require every start in trip.starts {
    start.spot < places.size and places[start.spot].floor == floor
  }

  require trip.end_of(journey) is not none

  claim 0 <= journey.end() < places.size
  claim are_rides_between(trip.plan, journey.rides(), floor, places[journey.end()].floor)

  if journey is :onward(before, _) { journey_changes_floors(trip, floor, before) }
}

// A journey never ends after the trip does.
pub proof fn are_in_time(trip: Trip, candidates: [Candidate]) {
  require every start in trip.starts { start.since <= trip.now }
  require every each in candidates { trip.gets_to(each.spot, each.since) }
  claim every each in candidates { each.since <= trip.now }
}

// The narrow trip sets out from one of the wide one's starts, but with no head start.
pub spec fn Trip.is_part_of(self, wide: Trip, start: Candidate) -> Bool {
  identical(@plan, wide.plan)
    and (@then, @now) == (wide.then, wide.now)
    and wide.starts.has(start)
    and every each in @starts { each.spot == start.spot and start.since <= each.since }
}

// The same links, from another start.
spec fn Journey.from(self, start: Candidate) -> Journey {
  match self {
    :start(_) => :start(start)
    :onward(before, hop) => :onward(before.from(start), hop)
  }
}

// A head start only makes a journey end sooner.
pub proof fn head_start_helps(narrow: Trip, wide: Trip, start: Candidate) {
  require narrow.is_part_of(wide, start)
  claim every journey: Journey {
    if narrow.end_of(journey) is some(end) {
      wide.gets_to_by(journey.end(), end) and wide.leads_to(journey.end(), journey.rides())
    }
  } by {
    ends_sooner(narrow, wide, start, journey)
  }

  claim every spot: u32 { wide.has_time_for(spot) or not narrow.has_time_for(spot) }
}

proof fn ends_sooner(narrow: Trip, wide: Trip, start: Candidate, journey: Journey) {
  require narrow.is_part_of(wide, start), narrow.end_of(journey) is not none

  spec other = journey.from(start)
  claim other.end() == journey.end() and other.rides() == journey.rides()
  claim wide.end_of(other) is some(sooner) and narrow.end_of(journey) is some(end) and sooner <= end

  if journey is :onward(before, _) { ends_sooner(narrow, wide, start, before) }
}
