// The proof that the search back from a goal finds every floor from which rides lead there.
part of floors

spec fn is_ride(hop: Hop, layout: Plan) -> Bool { hop.way is not :walk and hop.is_listed(layout) }

// They're rides, under the floors where they end, and include all those from the first spots.
spec fn are_landings(landings: Map<Int, List<Hop>>, layout: Plan, spot_count: Int) -> Bool {
  (every floor, hops in landings {
    every hop in hops {
      is_ride(hop, layout) and layout.places[hop.to].floor == floor
    }
  })
    and every hop: Hop {
      if is_ride(hop, layout) and hop.from < spot_count { has_landing(landings, layout, hop) }
    }
}

spec fn has_landing(landings: Map<Int, List<Hop>>, layout: Plan, hop: Hop) -> Bool {
  layout.floor_of(hop.to) is some(floor) and landings.get(floor) is some(hops) and hops.has(hop)
}

spec fn is_found(onward: Map<Int, Hop>, end: Int, floor: Int) -> Bool {
  floor == end or onward.has(floor)
}

// Each is a ride from its floor to one that's been found.
spec fn lead_on(onward: Map<Int, Hop>, layout: Plan, end: Int) -> Bool {
  every floor, hop in onward {
    is_ride(hop, layout)
      and layout.places[hop.from].floor == floor
      and is_found(onward, end, layout.places[hop.to].floor)
  }
}

// The floors that had been found are still the first.
spec fn extends(onward: Map<Int, Hop>, before: Map<Int, Hop>) -> Bool {
  before.size <= onward.size
    and (every i in 0..before.size { onward.key_at(i) == before.key_at(i) })
    and every floor, _ in before { onward.has(floor) }
}

// Each ride onto this floor is from one that's been found.
spec fn has_rides_onto(onward: Map<Int, Hop>, layout: Plan, end: Int, floor: Int) -> Bool {
  every hop: Hop {
    if is_ride(hop, layout) and layout.places[hop.to].floor == floor {
      is_found(onward, end, layout.places[hop.from].floor)
    }
  }
}

spec fn is_complete(onward: Map<Int, Hop>, layout: Plan, end: Int) -> Bool {
  every floor: Int {
    not is_found(onward, end, floor) or has_rides_onto(onward, layout, end, floor)
  }
}

proof fn none_is_missed(layout: Plan, onward: Map<Int, Hop>, start: Int, end: Int) {
  require is_complete(onward, layout, end), not is_found(onward, end, start)
  claim not are_joined(layout, start, end)

  prove every rides: [Hop] {
    if reach.are_rides_between(layout, rides, start, end) { is_found(onward, end, start) }
  } by {
    start_is_found(layout, onward, end, rides, start, end)
  }
}

proof fn start_is_found(
  layout: Plan,
  onward: Map<Int, Hop>,
  end: Int,
  rides: [Hop],
  start: Int,
  floor: Int,
) {
  require is_complete(onward, layout, end), is_found(onward, end, floor)
  require reach.are_rides_between(layout, rides, start, floor)
  claim is_found(onward, end, start)

  if rides.last() is some(hop) {
    start_is_found(
      layout,
      onward,
      end,
      rides[..rides.size - 1],
      start,
      layout.places[hop.from].floor,
    )
  }
}
