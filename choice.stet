// Chooses a floor and its plausible spots, from candidates whose costs include the latest scan.
import ./plan { Plan }
import ./reach { Candidate }

// A floor has to lead by this much to be believed.
pub const floor_lead = 48

// A spot that trails the best by more than this is dropped from the track.
pub const plausible_lag = 240

pub spec fn are_on_floor(candidates: [Candidate], plan: Plan, floor: Int) -> Bool {
  every each in candidates {
    each.spot < plan.points.size and plan.points[each.spot].floor == floor
  }
}

// Whether each is one of the plan's places, with a cost that's too small to overflow.
pub spec fn are_weighed(candidates: [Candidate], plan: Plan) -> Bool {
  every each in candidates { each.spot < plan.places.size and 0 <= each.cost <= 1 << 52 }
}

// Whether they're plausible and best first, with costs that start at 0.
pub spec fn is_shortlist(candidates: [Candidate]) -> Bool {
  candidates.size > 0 and candidates[0].cost == 0 and every j, each in candidates {
    0 <= each.cost <= plausible_lag and every i in 0..j { candidates[i].cost <= each.cost }
  }
}

// A track stays on its floor while that's in the running. Otherwise one floor has to be clearly
// ahead of all the others, and if none is, there's no answer.
pub fn pick_floor(plan: Plan, candidates: [Candidate], current: Int?) -> Int? {
  proved require are_weighed(candidates, plan)
  claim if result is some(floor) {
    any each in candidates { plan.floor_of(each.spot) == floor }
  }

  claim every lead in candidates {
    if plan.floor_of(lead.spot) is some(floor) and every each in candidates {
      plan.floor_of(each.spot) == floor or each.cost - lead.cost >= floor_lead
    } {
      result == floor
    }
  }

  // With no floor to stay on, it can only be the cheapest candidate's.
  claim every lead in candidates {
    if current is none
        and result is some(floor)
        and every each in candidates { lead.cost <= each.cost } {
      plan.floor_of(lead.spot) == floor
    }
  }

  best = try candidates.min_by(each => each.cost)
  best_floor = plan.points[best.spot].floor
  var is_clear = true
  for each in candidates {
    if each.cost - best.cost >= floor_lead { continue }
    floor = plan.points[each.spot].floor
    if current == floor { return floor }
    if floor != best_floor { is_clear = false }
  }

  if is_clear { best_floor } else { none }
}

pub spec fn is_least(cost: Int, candidates: [Candidate], plan: Plan, floor: Int) -> Bool {
  every each in candidates { plan.floor_of(each.spot) != floor or cost <= each.cost }
}

// Returns the floor's plausible candidates, best first, with costs that start at 0.
pub fn shortlist(plan: Plan, take candidates: List<Candidate>, floor: Int) -> List<Candidate> {
  proved require are_weighed(candidates, plan)
    and any each in candidates { plan.floor_of(each.spot) == floor }
  claim are_on_floor(result, plan, floor) and is_shortlist(result)
  claim every kept in result {
    any each in old candidates {
      kept.spot == each.spot and kept.ride_code == each.ride_code and kept.since == each.since
    }
  }

  // The first is the floor's cheapest.
  claim if result.first() is some(first) {
    any each in old candidates {
      each.spot == first.spot and is_least(each.cost, old candidates, plan, floor)
    }
  }

  // Of equally cheap ones, it's the survey's first.
  claim every each in old candidates {
    if plan.floor_of(each.spot) == floor and is_least(each.cost, old candidates, plan, floor) {
      result[0].spot <= each.spot
    }
  }

  var least = Int.max_value()
  for i, each in candidates {
    invariant is_least(least, candidates[..i], plan, floor)
    invariant least == Int.max_value() or any earlier in candidates[..i] {
      plan.floor_of(earlier.spot) == floor and earlier.cost == least
    }

    if plan.points[each.spot].floor == floor { least = min(least, each.cost) }
  }

  candidates.retain(
    each => plan.points[each.spot].floor == floor and each.cost - least <= plausible_lag
  )
  prove any each in candidates { each.cost == least }
  for edit each in candidates { each.cost -= least }
  prove any each in candidates { each.cost == 0 }
  prove every each in candidates {
    any before in old candidates {
      before.spot == each.spot and before.cost == each.cost + least
    }
  }

  candidates.sort_by(each => (each.cost, each.spot))
  prove candidates[0].cost <= 0
  candidates.shrink_to_fit()  // A track keeps these.
  candidates
}
