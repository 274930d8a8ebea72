// Finds the spots where the courier could be, each with the cost of getting there plus its score.
// Passages are left out, and so may be those that trail too far to matter.
import ./choice { floor_lead, plausible_lag }
import ./comparison { Comparison }
import ./plan { Plan }
import ./reach { Candidate, LoggedRide, Search, Trip }

// After a longer silence, too many spots are in reach to visit them all.
const short_gap = 8s

// A spot that trails the best by more than this changes neither the floor nor the shortlist.
const relevant_lag = floor_lead + plausible_lag

// The candidates' ride codes are for the log. If it `missed_best`, a search for the best match
// found no way there.
pub data Weighed {
  candidates: List<Candidate>,
  ride_log: List<LoggedRide> = [],
  missed_best: Bool = false,
}

// Each candidate is where a journey on the trip ends, and its code has that journey's rides.
pub spec fn Weighed.is_from(self, trip: Trip) -> Bool {
  reach.are_in_order(@ride_log) and trip.explains_all(@ride_log, @candidates)
}

pub spec fn Weighed.is_right_to_miss(self, trip: Trip, comparison: Comparison) -> Bool {
  every best in 0..comparison.spot_count() {
    not (@missed_best and comparison.is_first_best(best) and trip.has_time_for(best))
  }
}

pub spec fn Weighed.is_scored_in(self, comparison: Comparison) -> Bool {
  every each in @candidates {
    comparison.is_scored(each.spot)
      and not comparison.is_passage(each.spot)
      and 0 <= each.cost <= 1 << 52
  }
}

// Each candidate costs just its score, and the best spots are among them.
pub spec fn Weighed.is_anywhere(self, comparison: Comparison, now: Moment) -> Bool {
  (every each in @candidates {
    each.cost == comparison.ranking_score(each.spot) and each.since == now
  })
    and every best in 0..comparison.spot_count() {
      not comparison.is_best(best) or any each in @candidates { each.spot == best }
    }
}

pub spec fn are_of_one_mall(layout: Plan, comparison: Comparison) -> Bool {
  layout.places.size == comparison.spot_count()
    and every spot, is_passage in layout.is_passage { is_passage == comparison.is_passage(spot) }
}

pub fn anywhere(edit comparison: Comparison, now: Moment) -> Weighed {
  proved require comparison.has_best()
  claim identical(comparison.query, old comparison.query) and result.is_scored_in(comparison)
  claim result.is_anywhere(comparison, now)

  matches = comparison.matches(plausible_lag)
  Weighed {
    candidates: matches.map(each => Candidate { spot: each.spot, cost: each.score, since: now }),
  }
}

// Whether `within_reach` starts by finding the best match.
pub fn is_long(trip: Trip) -> Bool { trip.now - trip.then > short_gap }

pub fn within_reach(edit comparison: Comparison, trip: Trip) -> Weighed {
  proved require trip.is_sound() and are_of_one_mall(trip.plan, comparison)
  proved require comparison.has_best()
  claim identical(comparison.query, old comparison.query) and result.is_scored_in(comparison)
  claim result.is_from(trip) and result.is_right_to_miss(trip, comparison)

  if is_long(trip) { return toward_best_match(edit comparison, trip) }

  reached = if take trip.stroll() is some(candidates) {
    Weighed { candidates }
  } else {
    search_all(trip) else return toward_best_match(edit comparison, trip)
  }

  var candidates = List<Candidate>()
  candidates.reserve(reached.candidates.size)
  for each in reached.candidates {
    invariant identical(comparison.query, old comparison.query)
    invariant trip.explains_all(reached.ride_log, candidates)
    invariant Weighed { candidates }.is_scored_in(comparison)

    if trip.plan.is_passage[each.spot] { continue }
    candidates.push(Candidate { ..each, cost: each.cost + comparison.score(each.spot) })
  }

  Weighed { candidates, ride_log: reached.ride_log }
}

// Gives up if the courier may have been going through passages for as long as a long silence.
fn search_all(trip: Trip) -> Weighed? {
  proved require trip.is_sound()
  claim if result is some(weighed) {
    reach.are_affordable(weighed.candidates) and weighed.is_from(trip) and not weighed.missed_best
  }

  var search = Search.new(trip, none), candidates = List<Candidate>()
  while search.next() is some(each) {
    if trip.plan.is_passage[each.spot] and trip.now - each.since > short_gap { return none }
    candidates.push(each)
  }

  Weighed { candidates, ride_log: search.ride_log }
}

fn toward_best_match(edit comparison: Comparison, trip: Trip) -> Weighed {
  proved require trip.is_sound() and are_of_one_mall(trip.plan, comparison)
  proved require comparison.has_best()
  claim identical(comparison.query, old comparison.query) and result.is_scored_in(comparison)
  claim result.is_from(trip) and result.is_right_to_miss(trip, comparison)

  best = comparison.best_match().spot
  var search = Search.new(trip, best)
  var reached = List<Candidate>()
  while search.next() is some(each) {
    invariant identical(search.trip, trip)
      and trip.explains_all(search.ride_log, reached)
      and reach.are_affordable(reached)
    invariant every kept in reached { not comparison.is_passage(kept.spot) }
    invariant search.is_thorough() and not search.has_returned(best)

    if not trip.plan.is_passage[each.spot] { reached.push(each) }
    if each.spot == best { break }
  }

  prove reached.last()?.spot == best or not trip.has_time_for(best)

  // Any spot that's been reached sets a limit, and the best match usually sets the tightest.
  last = reached.last() else return Weighed { candidates: [], missed_best: true }
  total = last.cost + comparison.score(last.spot)
  var limit = total + relevant_lag
  if last.spot == best {
    // Only a floor with a spot that may be near the lead can be chosen, and only its spots matter.
    points = trip.plan.points
    var floors = Set<Int>()
    for each in comparison.matches(last.cost + floor_lead) { floors.add(points[each.spot].floor) }
    if floors.size == 1 { limit = total + plausible_lag }

    for contender in comparison.matches(limit - comparison.score(best)) {
      invariant identical(search.trip, trip)
        and trip.explains_all(search.ride_log, reached)
        and reach.are_affordable(reached)

      if not floors.has(points[contender.spot].floor) { continue }
      while search.may_find(contender.spot, limit - contender.score)
          and search.next() is some(each) {
        invariant identical(search.trip, trip)
          and trip.explains_all(search.ride_log, reached)
          and reach.are_affordable(reached)

        reached.push(each)
      }
    }
  }

  var weighed = List<Candidate>()
  for each in reverse reached {
    invariant trip.explains_all(search.ride_log, weighed)
    invariant identical(comparison.query, old comparison.query) and 0 <= limit <= 1 << 53
    invariant Weighed { candidates: weighed }.is_scored_in(comparison)

    score = comparison.score_up_to(each.spot, limit - each.cost) else continue
    weighed.push(Candidate { ..each, cost: each.cost + score })
    limit = min(limit, each.cost + score + relevant_lag)
  }

  Weighed { candidates: weighed, ride_log: search.ride_log, missed_best: last.spot != best }
}

// Those of `anywhere`'s candidates that can be reached on the trip. Getting there costs nothing.
pub fn afresh(edit comparison: Comparison, trip: Trip) -> Weighed {
  proved require trip.is_sound() and are_of_one_mall(trip.plan, comparison)
  proved require comparison.has_best()
  claim identical(comparison.query, old comparison.query) and result.is_scored_in(comparison)
  claim result.is_from(trip)
  claim every each in result.candidates { each.cost == comparison.ranking_score(each.spot) }
  claim every best in 0..comparison.spot_count() {
    if comparison.is_first_best(best) and trip.has_time_for(best) {
      any each in result.candidates { each.spot == best }
    }
  }

  best = comparison.best_match().spot
  var search = Search.new(trip, best), candidates = List<Candidate>()
  var wanted = Map.of(comparison.matches(plausible_lag), each => (each.spot, each.score))
  while not wanted.is_empty() and search.next() is some(each) {
    invariant identical(search.trip, trip) and trip.explains_all(search.ride_log, candidates)
    invariant Weighed { candidates }.is_scored_in(comparison)
    invariant every kept in candidates { kept.cost == comparison.ranking_score(kept.spot) }
    invariant every spot, score in wanted {
      comparison.is_scored(spot) and score == comparison.ranking_score(spot) < Int.max_value()
    }

    invariant search.is_thorough()
    invariant (wanted.has(best) and not search.has_returned(best))
      or any kept in candidates { kept.spot == best }

    cost = wanted.swap_remove(each.spot) else continue
    candidates.push(Candidate { ..each, cost })
  }

  Weighed { candidates, ride_log: search.ride_log }
}
