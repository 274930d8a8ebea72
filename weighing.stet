// Finds the spots where the courier could be, each with the cost of getting there plus its score.
// Passages are left out, and so may be those that trail too far to matter.
//
// A track with no fix uses `anywhere`, which needs no search. One that goes on from its last fix
// uses `within_reach`, which chooses between two searches. One that's catching up uses `afresh`.
part proofs/weighing

import ./choice { floor_lead, plausible_lag }
import ./comparison { Comparison, Match }
import ./plan { Plan }
import ./reach { Candidate, LoggedRide, Search, Trip }

// After a longer silence than this, too many spots are in reach to visit them all.
const max_silence = 8s

// The same goes for a courier who may have been going through passages for longer than this,
// however often they scan. These two limits only choose a search, and change no answer.
const max_time_in_passages = 8s

// The chosen floor's cheapest spot trails the cheapest of all by less than `floor_lead`, and the
// shortlist ends `plausible_lag` after that. So a spot that trails any other by more than this
// changes neither.
const relevant_lag = floor_lead + plausible_lag

// What a search found. The costs are only those of getting there, and there may be passages.
data Reached { candidates: List<Candidate>, ride_log: List<LoggedRide> = [] }

// The costs include the scan's scores.
pub data Weighed {
  candidates: List<Candidate>,
  ride_log: List<LoggedRide> = [],
  best: Best = :not_sought,
}

// What came of looking for a way to the scan's best match.
pub type Best = not_sought | found(u32) | cut_off

// Every plausible spot in the mall, each at the cost of just its score.
pub fn anywhere(edit comparison: Comparison, now: Moment) -> Weighed {
  proved require comparison.has_best()
  claim identical(comparison.query, old comparison.query) and result.is_scored_in(comparison)
  claim result.is_anywhere(comparison, now) and result.best is :not_sought
  claim every spot: u32 {
    comparison.is_scored(spot) or not (old comparison).is_scored(spot)
  }

  matches = comparison.matches(plausible_lag)
  Weighed {
    candidates: matches.map(each => Candidate { spot: each.spot, cost: each.score, since: now }),
  }
}

// Visits every spot in reach if they're few, and otherwise heads for the best match. Returns none
// if the scan matches nowhere.
pub fn within_reach(edit comparison: Comparison, trip: Trip, min_beacons: Int) -> Weighed? {
  proved require trip.is_sound() and are_of_one_mall(trip.plan, comparison)
  proved require comparison.has_best() and 2 <= min_beacons <= comparison.query.known.beacons.size
  claim identical(comparison.query, old comparison.query)
  claim match result {
    some(weighed) => weighed.is_scored_in(comparison)
      and weighed.is_from(trip)
      and weighed.is_right_about_best(trip, comparison)
      and comparison.shares_with_best()
    none => comparison.has_no_close_match()
  }

  if take reach_all_if_few(trip) is some(reached) {
    // This goes first, since its scores usually show that the best match fits, without finding it.
    weighed = weigh_all(edit comparison, trip, reached)
    return if comparison.best_match_fits(min_beacons) { weighed } else { none }
  }

  // A scan that matches nowhere isn't worth a long search.
  best = comparison.best_match().spot
  if not comparison.best_match_fits(min_beacons) { return none }
  toward_best_match(edit comparison, trip, best)
}

// Gives up after a long silence, or on finding that the courier may have been long in passages.
fn reach_all_if_few(trip: Trip) -> Reached? {
  proved require trip.is_sound()
  claim if result is some(reached) { reached.is_from(trip) }

  if trip.now - trip.then > max_silence { return none }
  if take trip.stroll() is some(candidates) { return Reached { candidates } }

  var search = Search.new(trip, none), candidates = List<Candidate>()
  while search.next() is some(each) {
    if trip.plan.is_passage[each.spot] and trip.now - each.since > max_time_in_passages {
      return none
    }

    candidates.push(each)
  }

  Reached { candidates, ride_log: search.ride_log }
}

fn weigh_all(edit comparison: Comparison, trip: Trip, take reached: Reached) -> Weighed {
  proved require reached.is_from(trip) and are_of_one_mall(trip.plan, comparison)
  claim identical(comparison.query, old comparison.query) and result.is_scored_in(comparison)
  claim result.is_from(trip) and result.best is :not_sought

  var candidates = List<Candidate>()
  candidates.reserve(reached.candidates.size)
  for each in reached.candidates {
    invariant identical(comparison.query, old comparison.query)
    invariant trip.explains_all(reached.ride_log, candidates)
    invariant Weighed { candidates }.is_scored_in(comparison)

    if trip.plan.is_passage[each.spot] { continue }
    candidates.push(Candidate { ..each, cost: each.cost + comparison.score(each.spot) })
  }

  Weighed { candidates, ride_log: take reached.ride_log }
}

// Searches as far as the best match, and then only for the spots that could still change the
// answer.
fn toward_best_match(edit comparison: Comparison, trip: Trip, best: u32) -> Weighed {
  proved require trip.is_sound() and are_of_one_mall(trip.plan, comparison)
  proved require comparison.is_first_best(best) and not comparison.is_passage(best)
  claim identical(comparison.query, old comparison.query) and result.is_scored_in(comparison)
  claim result.is_from(trip) and result.is_right_about_best(trip, comparison)

  var search = Search.new(trip, best)
  var found = search_as_far_as(edit search, best)
  last = copy (found.last() else return Weighed { candidates: [], best: :cut_off })

  // Any spot that's been found sets a limit on what matters, and the best match usually sets the
  // tightest. If the search missed that, it has run out, and there's nothing more to find.
  total = last.cost + comparison.score(last.spot)
  var limit = total + relevant_lag
  if last.spot == best {
    (contenders, lag) = find_contenders(edit comparison, trip.plan, last.cost)
    limit = total + lag
    search_on_for(edit search, edit found, contenders, limit)
  }

  reached = Reached { candidates: found, ride_log: search.ride_log }
  weighed = weigh_up_to(edit comparison, trip, reached, limit)
  Weighed { ..weighed, best: if last.spot == best { :found(best) } else { :cut_off } }
}

// The spots that a new search finds, up to and including the goal. Passages are left out.
fn search_as_far_as(edit search: Search, goal: u32) -> List<Candidate> {
  spec trip = old search.trip
  proved require search.is_thorough() and not search.has_returned(goal)
  proved require goal < trip.plan.places.size and not trip.plan.is_passage[goal]
  claim identical(search.trip, trip) and search.has_found(result)
  claim every each in result { not trip.plan.is_passage[each.spot] }
  claim result.last()?.spot == goal or not trip.can_reach(goal)

  var found = List<Candidate>()
  while search.next() is some(each) {
    invariant search.is_thorough() and not search.has_returned(goal)

    if not search.trip.plan.is_passage[each.spot] { found.push(each) }
    if each.spot == goal { break }
  }

  found
}

// Takes the cost of getting to the best match. Returns the spots that could change the answer, and
// how far they can trail that match and still do so. Getting to a spot never costs less than
// nothing, so each is judged by its score alone.
fn find_contenders(edit comparison: Comparison, layout: Plan, cost: Size) -> (List<Match>, Size) {
  proved require comparison.has_best() and are_of_one_mall(layout, comparison) and cost <= 1 << 51
  claim identical(comparison.query, old comparison.query) and result.1 <= relevant_lag
  claim every each in result.0 { each.spot < layout.places.size and each.score >= 0 }

  // A floor can only be chosen for a spot that trails by less than `floor_lead`.
  var floors = Set<Int>()
  for each in comparison.matches(cost + floor_lead) { floors.add(layout.points[each.spot].floor) }

  // If that leaves one floor, its cheapest spot is the cheapest of all, so the shortlist ends
  // sooner.
  lag = if floors.size == 1 { plausible_lag } else { relevant_lag }
  var contenders = comparison.matches(cost + lag)
  contenders.retain(each => floors.has(layout.points[each.spot].floor))
  (contenders, lag)
}

// Goes on until each contender has been found, or is known to cost more than the limit.
fn search_on_for(
  edit search: Search,
  edit found: List<Candidate>,
  contenders: [Match],
  limit: Size,
) {
  proved require search.has_found(found)
  proved require every each in contenders {
    each.spot < search.trip.plan.places.size and each.score >= 0
  }

  claim identical(search.trip, old search.trip) and search.has_found(found)

  for contender in contenders {
    invariant identical(search.trip, old search.trip) and search.has_found(found)

    while search.may_find(contender.spot, limit - contender.score) and search.next() is some(each) {
      found.push(each)
    }
  }
}

// Leaves out the spots that cost more than the limit, which saves scoring most of them. Each that's
// kept may lower the limit, so this starts with the last to be found, which are near the best
// match.
fn weigh_up_to(
  edit comparison: Comparison,
  trip: Trip,
  take reached: Reached,
  first_limit: Int,
) -> Weighed {
  proved require reached.is_from(trip) and are_of_one_mall(trip.plan, comparison)
  proved require 0 <= first_limit <= 1 << 53
  claim identical(comparison.query, old comparison.query) and result.is_scored_in(comparison)
  claim result.is_from(trip)

  var candidates = List<Candidate>(), limit = first_limit
  for each in reverse reached.candidates {
    invariant trip.explains_all(reached.ride_log, candidates)
    invariant identical(comparison.query, old comparison.query) and 0 <= limit <= 1 << 53
    invariant Weighed { candidates }.is_scored_in(comparison)

    score = comparison.score_up_to(each.spot, limit - each.cost) else continue
    candidates.push(Candidate { ..each, cost: each.cost + score })
    limit = min(limit, each.cost + score + relevant_lag)
  }

  Weighed { candidates, ride_log: take reached.ride_log }
}

// Those of `anywhere`'s candidates that can be reached on the trip. Getting there costs nothing.
pub fn afresh(edit comparison: Comparison, trip: Trip) -> Weighed {
  proved require trip.is_sound() and are_of_one_mall(trip.plan, comparison)
  proved require comparison.has_best()
  claim identical(comparison.query, old comparison.query) and result.is_scored_in(comparison)
  claim result.is_from(trip) and result.is_right_about_best(trip, comparison)
  claim every each in result.candidates { each.cost == comparison.ranking_score(each.spot) }
  claim result.best is :cut_off or result.is_afresh(comparison)

  best = comparison.best_match().spot
  var search = Search.new(trip, best), candidates = List<Candidate>()
  var wanted = Map.of(comparison.matches(plausible_lag), each => (each.spot, each.score))
  while not wanted.is_empty() and search.next() is some(each) {
    invariant identical(search.trip, trip) and trip.explains_all(search.ride_log, candidates)
    invariant Weighed { candidates }.is_scored_in(comparison)
    invariant every kept in candidates { kept.cost == comparison.ranking_score(kept.spot) }
    invariant every spot, score in wanted {
      comparison.is_scored(spot) and score == comparison.ranking_score(spot) < Int.max_value()
    }

    invariant search.is_thorough()
    invariant (wanted.has(best) and not search.has_returned(best))
      or any kept in candidates { kept.spot == best }

    cost = wanted.swap_remove(each.spot) else continue
    candidates.push(Candidate { ..each, cost })
  }

  is_found = candidates.any(each => each.spot == best)
  Weighed {
    candidates,
    ride_log: search.ride_log,
    best: if is_found { :found(best) } else { :cut_off },
  }
}
