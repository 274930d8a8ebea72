// Facts about any journey: only its rides change floors, it's over in time, and a head start only
// helps.
part of reach

// Walks stay on a floor, so only a journey's rides change it.
pub proof fn rides_change_floors(trip: Trip, floor: Int, spot: Int, rides: [Hop]) {
  spec places = trip.plan.places

  require every start in trip.starts {
    start.spot < places.size and places[start.spot].floor == floor
  }

  require trip.can_reach_with(spot, rides)

  claim 0 <= spot < places.size and are_rides_between(trip.plan, rides, floor, places[spot].floor)

  prove every journey: Journey {
    if trip.end_of(journey) is not none {
      0 <= journey.end() < places.size
        and are_rides_between(trip.plan, journey.rides(), floor, places[journey.end()].floor)
    }
  } by {
    journey_changes_floors(trip, floor, journey)
  }
}

proof fn journey_changes_floors(trip: Trip, floor: Int, journey: Journey) {
  spec places = trip.plan.places

  require every start in trip.starts {
    start.spot < places.size and places[start.spot].floor == floor
  }

  require trip.end_of(journey) is not none

  claim 0 <= journey.end() < places.size
  claim are_rides_between(trip.plan, journey.rides(), floor, places[journey.end()].floor)

  if journey is :onward(before, _) { journey_changes_floors(trip, floor, before) }
}

// A journey never ends after the trip does.
pub proof fn are_in_time(trip: Trip, candidates: [Candidate]) {
  require every start in trip.starts { start.since <= trip.now }
  require every each in candidates { trip.can_reach_at(each.spot, each.since) }
  claim every each in candidates { each.since <= trip.now }
}

// The narrow trip sets out from one of the wide one's starts, but with no head start.
pub spec fn Trip.is_part_of(self, wide: Trip, start: Candidate) -> Bool {
  identical(@plan, wide.plan)
    and (@then, @now) == (wide.then, wide.now)
    and wide.starts.has(start)
    and every each in @starts { each.spot == start.spot and start.since <= each.since }
}

// The same links, from another start.
spec fn Journey.from(self, start: Candidate) -> Journey {
  match self {
    :start(_) => :start(start)
    :onward(before, hop) => :onward(before.from(start), hop)
  }
}

// A head start only makes a journey end sooner.
pub proof fn head_start_helps(narrow: Trip, wide: Trip, start: Candidate) {
  require narrow.is_part_of(wide, start)
  claim every journey: Journey {
    if narrow.end_of(journey) is some(end) {
      wide.can_reach_by(journey.end(), end) and wide.can_reach_with(journey.end(), journey.rides())
    }
  } by {
    ends_sooner(narrow, wide, start, journey)
  }

  claim every spot: u32 { wide.can_reach(spot) or not narrow.can_reach(spot) }
}

proof fn ends_sooner(narrow: Trip, wide: Trip, start: Candidate, journey: Journey) {
  require narrow.is_part_of(wide, start), narrow.end_of(journey) is not none

  spec other = journey.from(start)
  claim other.end() == journey.end() and other.rides() == journey.rides()
  claim wide.end_of(other) is some(sooner) and narrow.end_of(journey) is some(end) and sooner <= end

  if journey is :onward(before, _) { ends_sooner(narrow, wide, start, before) }
}
