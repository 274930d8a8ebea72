// Rules that compare several calls, proved for every input.
import ../locator { Link, Mall, Reading, Spot }
import ./plain

// SPEC.md's first rule: integer comparison scores equal a plain version's exactly.
pub proof fn scores_are_plain(spots: [Spot], links: [Link], scan: [Reading]) {
  claim if Mall.new(spots, links) returns mall
      and mall.scores(scan) returns fast
      and plain.scores(spots, scan) returns slow {
    fast == slow
  }
}
