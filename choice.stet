// Chooses a floor and its plausible spots, from candidates whose costs include the latest scan.
import ./plan { Plan }
import ./reach { Candidate }

// A floor has to lead by this much to be believed.
pub const floor_lead = 48

// A spot that trails the best by more than this is dropped from the track.
pub const plausible_lag = 240

pub spec fn are_on_floor(candidates: [Candidate], plan: Plan, floor: Int) -> Bool {
  every each in candidates {
    each.spot < plan.points.size and plan.points[each.spot].floor == floor
  }
}

// A track stays on its floor while that's in the running. Otherwise one floor has to be clearly
// ahead of all the others, and if none is, there's no answer.
pub fn pick_floor(plan: Plan, candidates: [Candidate], current: Int?) -> Int? {
  best = try candidates.min_by(each => each.cost)
  best_floor = plan.points[best.spot].floor
  var is_clear = true
  for each in candidates {
    if each.cost - best.cost >= floor_lead { continue }
    floor = plan.points[each.spot].floor
    if current == floor { return floor }
    if floor != best_floor { is_clear = false }
  }

  if is_clear { best_floor } else { none }
}

// Returns the floor's plausible candidates, best first, with costs that start at 0.
pub fn shortlist(plan: Plan, take candidates: List<Candidate>, floor: Int) -> List<Candidate> {
  claim are_on_floor(result, plan, floor)
  claim every kept in result {
    any each in old candidates {
      kept.spot == each.spot and kept.route == each.route and kept.since == each.since
    }
  }

  var least = Int.max_value()
  for each in candidates {
    if plan.points[each.spot].floor == floor { least = min(least, each.cost) }
  }

  candidates.retain(
    each => plan.points[each.spot].floor == floor and each.cost - least <= plausible_lag
  )
  for edit each in candidates { each.cost -= least }
  candidates.sort_by(each => (each.cost, each.spot))
  candidates.shrink_to_fit()  // A track keeps these.
  candidates
}
