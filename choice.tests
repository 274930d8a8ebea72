import ./tests/helpers

// Spots 0 and 3 are on floor 0, spot 1 is on floor 1, and spot 2 is on floor 2.
fn tower() -> Plan {
  Plan.new(List.filled_by(4, i => helpers.spot("{i}", i % 3, 0, "")), [])
}

fn costing(costs: [Int]) -> List<Candidate> {
  List.filled_by(costs.size, spot => Candidate {
    spot: u32(spot),
    cost: costs[spot],
    since: Moment.epoch(),
  })
}

fn picked(costs: [Int], current: Int?) -> Int? { pick_floor(tower(), costing(costs), current) }

test picked {
  [], none             => none
  [0, 48, 99], none    => 0
  [0, 47, 99], none    => none
  [0, 99, 99, 0], none => 0  // A tie on one floor is no doubt about the floor.
  [47, 0, 99], 0       => 0
  [48, 0, 99], 0       => 1
  [99, 0, 0], 0        => none
  [0, 0, 0], 2         => 2
}

test "the shortlist has one floor, measured from that floor's best" {
  kept = shortlist(tower(), costing([250, 0, 0, 10]), 0)
  expect kept.map(each => (each.spot, each.cost)) == [(3, 0), (0, 240)]
  expect shortlist(tower(), costing([251, 0, 0, 10]), 0).size == 1
}
