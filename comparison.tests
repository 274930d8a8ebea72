import random
import ./survey { BadStrength, Dbm, Place, Reading, Spot }
import ./tests/helpers { readings, spot }
import ./tests/plain

fn fast_scores(spots: [Spot], scan: [Reading]) -> List<Int> {
  signals = Signals.new(spots)
  var comparison = Comparison.new(signals, signals.recognize(scan))
  comparison.scores()
}

fn spot_with(take heard: List<Reading>) -> Spot {
  Spot { place: Place { name: "", floor: 0, x_cm: 0, y_cm: 0 }, readings: heard }
}

// With so few names, spots and scans often share a beacon or repeat one.
type Few = Int where 0 <= it < 6

fn named(pairs: [(Few, Dbm)]) -> List<Reading> {
  pairs.map(((beacon, dbm)) => Reading { beacon: "{beacon}", dbm })
}

test "small surveys score as the plain version does" (
  surveyed: List<List<(Few, Dbm)>>,
  heard: List<(Few, Dbm)>,
) {
  spots = surveyed.map(pairs => spot_with(named(pairs)))
  expect fast_scores(spots, named(heard)) == plain.scores(spots, named(heard))
}

fn random_readings(edit rng: random.Rng, first_beacon: Int, spread: Int) -> List<Reading> {
  middle = rng.between(-127 + spread, -1 - spread)
  List.filled_by(rng.below(14), _ => Reading {
    beacon: "{first_beacon + rng.below(12)}",
    dbm: middle + rng.between(-spread, spread),
  })
}

// Each block hears other beacons, so a scan is in range of only some of them.
test "surveys of several blocks score as the plain version does" (seed: u32) {
  var rng = random.new(seed)
  spread = rng.below(64)
  spots = List.filled_by(rng.below(200), i => spot_with(random_readings(edit rng, i / 6, spread)))
  first_beacon = rng.below(36)
  scan = random_readings(edit rng, first_beacon, spread)
  expect fast_scores(spots, scan) == plain.scores(spots, scan)
}

test "the largest biases don't overflow a byte" {
  extremes = [-127, -126, -107, -64, -21, -2, -1]
  var spots = List<Spot>()
  for a in extremes {
    for b in extremes {
      spots.push(spot_with(named([(0, a), (1, b), (2, -127), (3, -1)])))
    }
  }

  spots.push(spot_with(named([(4, -1)])))
  scan = named([(0, each(-127, -64, -1)), (1, each(-127, -110, -1)), (4, each(-127, -1))])
  expect fast_scores(spots, scan) == plain.scores(spots, scan)
}

test "more beacons than a narrow lane can add up" {
  count = each(252, 253, 255, 256, 257, 360, 361, 3500)
  all_at = List.filled_by(count, i => Reading { beacon: "{i}", dbm: -1 - i % 2 * 126 })
  scan = List.filled_by(count, i => Reading { beacon: "{i}", dbm: -1 - i * 7 % 127 })
  var spots: List<Spot> = [spot_with(all_at), spot_with(scan), spot_with(readings("0-127"))]
  spots.grow_to(lanes, spot_with([]))
  spots.push(spot_with(readings("0-127")))
  for heard in [scan, all_at, readings("0-1 1-127")] {
    expect fast_scores(spots, heard) == plain.scores(spots, heard)
  }
}

type Middling = Int where -97 <= it <= -31
type Bias = Int where -30 <= it <= 30

test "a phone's bias changes no score" (
  surveyed: List<List<(Few, Dbm)>>,
  heard: List<(Few, Middling)>,
  bias: Bias,
) {
  spots = surveyed.map(pairs => spot_with(named(pairs)))
  scan = heard.map(((beacon, dbm)) => Reading { beacon: "{beacon}", dbm })
  shifted = scan.map(reading => Reading { ..reading, dbm: reading.dbm + bias })
  expect fast_scores(spots, shifted) == fast_scores(spots, scan)
}

test "an impossible strength is refused, in a survey or a scan" {
  bad = [Reading { beacon: "z", dbm: each(-128, 0, 127, Int.min_value()) }]
  expect Signals.new([spot_with(bad)]) fails BadStrength { beacon: "z", .. }
  expect fast_scores([spot("here", 0, 0, "a-50")], bad) fails BadStrength { beacon: "z", .. }
}

// The spot that's looked at is the second of the second block.
fn two_blocks() -> Signals {
  var spots = List.filled(lanes + 1, spot("far", 0, 0, "a-40 x-50 y-50"))
  spots.push(spot("here", 0, 0, "a-50 b-60 c-70 d-90"))
  Signals.new(spots)
}

fn gaps_here(scan: Str) -> List<(Int, Bool)>? {
  signals = two_blocks()
  var comparison = Comparison.new(signals, signals.recognize(readings(scan)))
  _ = comparison.score(lanes + 1)
  gaps = try comparison.gaps(lanes + 1)
  List.filled_by(comparison.query.known.beacons.size, i => (gaps.at(i).db, gaps.at(i).is_surveyed))
}

test "gaps are measured after the bias is removed" {
  expect gaps_here("a-55 x-70 y-99 b-65 c-60")
    == [(0, true), (25, false), (0, false), (0, true), (15, true)]

  expect gaps_here("x-50") is none
}

fn fits_here(scan: Str) -> Bool {
  signals = two_blocks()
  var comparison = Comparison.new(signals, signals.recognize(readings(scan)))
  comparison.fits(lanes + 1, 3)
}

test fits_here {
  "a-50 b-60 c-70"      => true
  "a-50 b-60 c-40"      => true   // One beacon in three may have moved.
  "a-50 b-60 x-95"      => false  // Only two are in common.
  "a-50 b-60 c-40 x-40" => false
  "x-50 y-50"           => false
}

test "the first impossible strength in the survey is the one that's named" {
  spots = [spot("upstairs", 1, 0, "a-50 b-0 c-0"), spot("downstairs", 0, 0, "d-0")]
  expect Signals.new(spots) fails BadStrength { beacon: "b", .. }
}

// No bound may hide a spot, so each question gets the answer that the plain scores give.
fn expect_plain_answers(spots: [Spot], scan: [Reading], lag: Size) {
  signals = Signals.new(spots)
  scores = plain.scores(spots, scan)
  fresh = Comparison.new(signals, signals.recognize(scan))
  for block, members in signals.spot_at.chunks(lanes).list() {
    least = members.map(number => scores[number]).min() else panic("a block has a spot")
    var comparison = copy fresh
    expect comparison.may_reach(block, least)
    expect comparison.score_up_to(members[0], scores[members[0]])
      == if spots[members[0]].readings.is_empty() { none } else { scores[members[0]] }
    expect comparison.score_up_to(members[0], scores[members[0]] - 1) is none
  }

  ranked = List
    .filled_by(scores.size, number => Match { spot: u32(number), score: scores[number] })
    .filter(each => not spots[each.spot].readings.is_empty())
  best = ranked.min_by(each => each.score) else return
  var first = copy fresh, second = copy fresh, third = copy fresh
  expect first.best_match() == best
  expect second.all_score_at_least(best.score) and not second.all_score_at_least(best.score + 1)
  expect third.matches(lag).sorted_by(each => each.spot)
    == ranked.filter(each => each.score - best.score <= lag)
}

// With one spot in its block, a bound is at its tightest.
test "no bound is above a lone spot's score" (surveyed: List<(Few, Dbm)>, heard: List<(Few, Dbm)>) {
  var spots = List.filled(lanes, spot_with(named(surveyed)))
  spots.push(spot_with(named(heard)))
  expect_plain_answers(spots, named(heard), 0)
}

test "bounds hide no spot of a survey of several blocks" (seed: u32) {
  var rng = random.new(seed)
  spread = [2, 6, 15, 63][rng.below(4)]
  spots = List.filled_by(rng.below(200), i => spot_with(random_readings(edit rng, i / 6, spread)))
  first_beacon = rng.below(36)
  expect_plain_answers(spots, random_readings(edit rng, first_beacon, spread), rng.below(400))
}

test "bounds hide no spot whose score is too large for them" {
  scan = List.filled_by(14_000, i => Reading { beacon: "{i}", dbm: -1 - i * 7 % 127 })
  var spots = List.filled(lanes, spot_with(readings("0-127 1-5")))
  spots.push(spot_with(scan.map(reading => Reading { ..reading, dbm: -128 - reading.dbm })))
  expect_plain_answers(spots, scan, 1_000_000)
}

test "a bias is found on either side of each end of the range that's searched first" {
  bias = each(-18, -17, -16, -15, -14, 13, 14, 15, 16, 17)
  spots = List.filled(lanes, spot_with(named([(0, -100), (1, -60), (2, -50), (3, -40)])))
  scan = named([(0, -100 - bias), (1, -61), (2, -50), (3, -38)])
  expect fast_scores(spots, scan) == plain.scores(spots, scan)
}

// The faintest beacon sets the bias, and the others agree with it. So a bound can equal the score.
test "no bound is above a score that's nearly perfect, at a bias on either side of the cut" {
  bias = each(-2..8)
  spots = List.filled(lanes, spot_with(named([(0, -100), (1, -90), (2, -80), (3, -70), (4, -50)])))
  scan = named([(0, -100 - bias), (1, -90), (2, -80), (3, -70), (4, -50)])
  expect_plain_answers(spots, scan.first_items(each(4, 5)), 0)
}

test "the least score that doesn't fit isn't taken to" {
  steady = "f-55 g-60 h-65 i-70 j-75 k-80 l-85 m-88 n-90"
  surveyed = "a-50 b-55 c-60 d-65 e-70 {steady}"
  signals = Signals.new([spot("here", 0, 0, surveyed), spot("there", 0, 0, "x-50")])
  (scan, min_beacons, score) = each(
    ("a-35 b-40 c-45 d-50 e-55 {steady}", 2, 300),  // Five of fourteen are just wild.
    ("{surveyed} x-90", 15, 24),                    // One too few are in common.
  )

  var comparison = Comparison.new(signals, signals.recognize(readings(scan)))
  expect comparison.score(0) == score and comparison.least_misfit(min_beacons) == score
  expect not comparison.fits(0, min_beacons) and not comparison.best_match_fits(min_beacons)
}

test "the most that a run of rows can cost fits in its lanes" {
  count = each(324, 325, 360, 700)
  (here, there) = (List.filled_by(count, i => "a{i}"), List.filled_by(count, i => "b{i}"))
  spots = [here, there].map(names => spot_with(names.map(beacon => Reading { beacon, dbm: -50 })))
  expect fast_scores(spots, spots[0].readings) == [0, 100 * count]
}
