// Finds the spots where the courier could be, each with the cost of getting there plus its score.
// Those that trail too far to matter may be left out.
import ./choice { plausible_lag, relevant_lag }
import ./comparison { Comparison }
import ./reach { Candidate, Search }

// After a longer silence, too many spots are in reach to visit them all.
const short_gap = 8s

pub fn anywhere(edit comparison: Comparison, now: Moment) -> List<Candidate> {
  matches = comparison.matches(plausible_lag)
  matches.map(each => Candidate { spot: each.spot, cost: each.score, since: now })
}

pub fn aim(edit comparison: Comparison, gap: Duration) -> u32? {
  if gap <= short_gap { none } else { comparison.best_match().spot }
}

pub fn within_reach(
  edit comparison: Comparison,
  edit search: Search,
  aim: u32?,
) -> List<Candidate> {
  if aim is some(best) { return toward(best, edit comparison, edit search) }

  var weighed = List<Candidate>()
  while search.next() is some(each) {
    weighed.push(Candidate { ..each, cost: each.cost + comparison.score(each.spot) })
  }

  weighed
}

fn toward(best: u32, edit comparison: Comparison, edit search: Search) -> List<Candidate> {
  var reached = List<Candidate>()
  while search.next() is some(each) {
    reached.push(each)
    if each.spot == best { break }
  }

  // Any spot that's been reached sets a limit, and the best match usually sets the tightest.
  last = reached.last() else panic("a search reaches its starts")
  var limit = last.cost + comparison.score(last.spot) + relevant_lag
  if last.spot == best {
    for rival in comparison.matches(last.cost + relevant_lag) {
      while search.may_find(rival.spot, limit - rival.score) and search.next() is some(each) {
        reached.push(each)
      }
    }
  }

  var weighed = List<Candidate>()
  for each in reverse reached {
    score = comparison.score_up_to(each.spot, limit - each.cost) else continue
    weighed.push(Candidate { ..each, cost: each.cost + score })
    limit = min(limit, each.cost + score + relevant_lag)
  }

  weighed
}
