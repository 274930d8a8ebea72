// What the steps that weigh spots tell each other, and their callers.
part of weighing

pub spec fn are_of_one_mall(layout: Plan, comparison: Comparison) -> Bool {
  layout.places.size == comparison.spot_count()
    and every spot, is_passage in layout.is_passage { is_passage == comparison.is_passage(spot) }
}

spec fn Reached.is_from(self, trip: Trip) -> Bool {
  reach.are_in_order(@ride_log)
    and trip.explains_all(@ride_log, @candidates)
    and reach.are_affordable(@candidates)
}

// Each candidate is where a journey on the trip ends, and its code has that journey's rides.
pub spec fn Weighed.is_from(self, trip: Trip) -> Bool {
  reach.are_in_order(@ride_log) and trip.explains_all(@ride_log, @candidates)
}

pub spec fn Weighed.is_right_about_best(self, trip: Trip, comparison: Comparison) -> Bool {
  match @best {
    :not_sought => true
    :found(best) => comparison.is_first_best(best)
    :cut_off => every best in 0..comparison.spot_count() {
      not (comparison.is_first_best(best) and trip.can_reach(best))
    }
  }
}

pub spec fn Weighed.is_scored_in(self, comparison: Comparison) -> Bool {
  every each in @candidates {
    comparison.is_scored(each.spot)
      and not comparison.is_passage(each.spot)
      and 0 <= each.cost <= 1 << 52
  }
}

// Each candidate costs just its score, and the best spots are among them.
pub spec fn Weighed.is_anywhere(self, comparison: Comparison, now: Moment) -> Bool {
  (every each in @candidates {
    each.cost == comparison.ranking_score(each.spot) and each.since == now
  })
    and every best in 0..comparison.spot_count() {
      not comparison.is_best(best) or any each in @candidates { each.spot == best }
    }
}

// Each candidate costs just its score, and the best match was found among them.
pub spec fn Weighed.is_afresh(self, comparison: Comparison) -> Bool {
  (every each in @candidates { each.cost == comparison.ranking_score(each.spot) })
    and @best is :found(best)
    and any each in @candidates { each.spot == best }
}
