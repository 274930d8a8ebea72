// The proof that a search finds every spot that a journey leads to.
part of reach

pub spec fn Search.has_returned(self, spot: u32) -> Bool { @earliest.has(spot) }

// The search has got to the spot by that time, or has such an arrival waiting.
spec fn Search.covers(self, spot: u32, time: Moment) -> Bool {
  (@earliest.get(spot) is some(since) and since <= time)
    or any each in @queue.items() { each.spot == spot and each.since <= time }
}

spec fn Search.covers_all_of(self, before: Search) -> Bool {
  every spot: u32 {
    every time: Moment { @covers(spot, time) or not before.covers(spot, time) }
  }
}

// Taking this link at that time would gain nothing.
spec fn Search.has_tried(self, left: Moment, hop: Hop) -> Bool {
  arrived = @trip.end_of_hop(left, hop)
  arrived > @trip.now or @covers(hop.to, arrived)
}

spec fn Search.has_left(self, spot: u32, left: Moment) -> Bool {
  every hop: Hop {
    if hop.from == spot and hop.is_listed(@trip.plan) { @has_tried(left, hop) }
  }
}

// No start has been lost, and nor has a link from any spot that's been returned.
pub spec fn Search.is_thorough(self) -> Bool {
  opaque

  (every start in @trip.starts { @covers(start.spot, start.since) })
    and every spot, since in @earliest { @has_left(spot, since) }
}

proof fn stays_thorough(before: Search, after: Search, spot: u32, since: Moment) {
  require before.is_thorough(), identical(after.trip, before.trip), after.covers_all_of(before)
  require after.has_left(spot, since)
  require every other, time in after.earliest {
    (other, time) == (spot, since) or before.earliest.get(other) == time
  }

  claim after.is_thorough()
}

proof fn none_is_missed(search: Search) {
  require search.is_thorough(), search.queue.is_empty()
  claim every spot: u32 { search.has_returned(spot) or not search.trip.can_reach(spot) }

  prove every journey: Journey {
    if search.trip.end_of(journey) is not none {
      any spot, _ in search.earliest { spot == journey.end() }
    }
  } by {
    keeps_up_with(search, journey)
  }
}

proof fn keeps_up_with(search: Search, journey: Journey) {
  require search.is_thorough(), search.queue.is_empty(), search.trip.end_of(journey) is not none
  claim search.trip.end_of(journey) is some(end)
    and any spot, since in search.earliest { spot == journey.end() and since <= end }

  if journey is :onward(before, hop) {
    keeps_up_with(search, before)
    prove search.earliest.get(hop.from) is some(left) and search.has_tried(left, hop)
  }
}
