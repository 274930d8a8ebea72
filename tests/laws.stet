// Rules that compare several calls, proved for every input.
import ../locator { Fix, Link, Mall, Reading, Request, Scan, Spot, Track }
import ../proofs/shifts
import ../survey
import ../terms/scoring { Pairing }
import ./plain

// SPEC.md's first rule: integer comparison scores equal a plain version's exactly.
pub proof fn scores_are_plain(spots: [Spot], links: [Link], scan: [Reading]) {
  claim if Mall.new(spots, links) returns mall
      and mall.scores(scan) returns fast
      and plain.scores(spots, scan) returns slow {
    fast == slow
  }
}

// A phone that hears everything louder or quieter gets the same scores.
pub proof fn loudness_is_ignored(mall: Mall, scan: [Reading], other: [Reading], db: Int) {
  require shifts.is_louder(scan, other, db)
  claim if mall.scores(scan) returns first and mall.scores(other) returns second { first == second }

  prove every pairing: Pairing {
    if pairing.scan == scan {
      pairing.score() == Pairing { ..pairing, scan: other }.score()
    }
  } by {
    shifts.keep_scores(pairing, other, db)
  }
}

// A scan that's exactly a spot's survey is a perfect match for it.
pub proof fn own_survey_scores_zero(spots: [Spot], links: [Link], at: Size) {
  require at < spots.size
  claim if Mall.new(spots, links) returns mall and mall.scores(spots[at].readings) returns scores {
    scores[at] == 0
  }

  prove every pairing: Pairing {
    if pairing.scan == pairing.surveyed { pairing.score() == 0 }
  } by {
    shifts.same_is_zero(pairing)
  }
}

// A fix's scan, given again, gets that fix with no rides. It leaves the track exactly as it was, so
// it changes no later answer.
pub fn repeat_changes_nothing(take track: Track, scan: Scan, again: Scan) -> ProofOnly<Bool> {
  proved require track.are_same(scan, again) and survey.are_possible(again.readings)
  claim succeeds and result

  :found(fix) =
    (track.update(scan) catch _ { return proof_only(true) }) else return proof_only(true)

  spec before = track
  answer = track.update(again)
  proof_only(identical(track, before) and answer == :found(Fix { ..fix, rides: [] }))
}

// Once a track takes a pickup, its directions start at that counter, until its next fix or until
// the pickup is too old.
pub fn directions_start_at_pickup(
  take track: Track,
  counter: Str,
  time: Moment,
  scans: [Scan],
  now: Moment,
  request: Request,
) -> ProofOnly<Bool> {
  claim result

  _ = track.confirm_pickup(counter, time) catch _ { return proof_only(true) }
  spec confirmed = track
  for scan in scans {
    invariant identical(track, confirmed)

    answer = track.update(scan) catch _ { continue }
    if answer is :found(_) { return proof_only(true) }
  }

  directions = track.route(now, request) catch _ { return proof_only(true) }
  is_recent = now - time <= 30s and time - now <= 30s
  proof_only(
    match directions {
      :found(route) => is_recent and route.start.name == counter and route.fix_time == time
      :no_route(_) => is_recent
      :not_located => not is_recent
    }
  )
}
