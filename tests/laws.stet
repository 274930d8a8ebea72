// Rules that compare several calls, proved for every input.
import ../locator { Link, Mall, Reading, Spot }
import ../proofs/shifts
import ../scoring { Pairing }
import ./plain

// SPEC.md's first rule: integer comparison scores equal a plain version's exactly.
pub proof fn scores_are_plain(spots: [Spot], links: [Link], scan: [Reading]) {
  claim if Mall.new(spots, links) returns mall
      and mall.scores(scan) returns fast
      and plain.scores(spots, scan) returns slow {
    fast == slow
  }
}

// A phone that hears everything louder or quieter gets the same scores.
pub proof fn loudness_is_ignored(mall: Mall, scan: [Reading], other: [Reading], db: Int) {
  require shifts.is_louder(scan, other, db)
  claim if mall.scores(scan) returns first and mall.scores(other) returns second { first == second }

  prove every pairing: Pairing {
    if pairing.scan == scan {
      pairing.score() == Pairing { ..pairing, scan: other }.score()
    }
  } by {
    shifts.keep_scores(pairing, other, db)
  }
}

// A scan that's exactly a spot's survey is a perfect match for it.
pub proof fn own_survey_scores_zero(spots: [Spot], links: [Link], at: Size) {
  require at < spots.size
  claim if Mall.new(spots, links) returns mall and mall.scores(spots[at].readings) returns scores {
    scores[at] == 0
  }

  prove every pairing: Pairing {
    if pairing.scan == pairing.surveyed { pairing.score() == 0 }
  } by {
    shifts.same_is_zero(pairing)
  }
}
