// The proof that the plain version's scores are those that scoring.stet defines.
part of plain

import ../proofs/sums

// A level of 0 means that the beacon wasn't heard.
spec fn has_level(strengths: Map<Text, Int>, name: Text, level: Int) -> Bool {
  if strengths.get(name) is some(dbm) { level > 0 and dbm + 128 == level } else { level == 0 }
}

// Whether the maps have the pairing's beacons, each at its strongest.
pub spec fn are_levels_of(
  pairing: Pairing,
  surveyed: Map<Text, Int>,
  heard: Map<Text, Int>,
) -> Bool {
  are_within(surveyed, pairing.beacons)
    and are_within(heard, pairing.beacons)
    and every name in pairing.beacons {
      has_level(surveyed, name, scoring.level(pairing.surveyed, name))
        and has_level(heard, name, scoring.level(pairing.scan, name))
    }
}

spec fn are_within(strengths: Map<Text, Int>, beacons: [Text]) -> Bool {
  beacons.size <= 1 << 32
    and beacons.all_distinct(name => name)
    and every name, _ in strengths { beacons.has(name) }
}

proof fn filter_keeps_level(scan: [Reading], known: Set<Text>, name: Text) {
  claim scoring.level(scan.filter(reading => known.has(reading.beacon)), name)
    == if known.has(name) { scoring.level(scan, name) } else { 0 }

  if scan.size > 0 { filter_keeps_level(scan[..scan.size - 1], known, name) }
}

spec fn term_for(strengths: Map<Text, Int>, name: Text, f: fn(Text, Int) -> Int) -> Int {
  if strengths.get(name) is some(dbm) { f(name, dbm) } else { 0 }
}

proof fn sum_by_name(strengths: Map<Text, Int>, beacons: [Text], f: fn(Text, Int) -> Int) {
  require are_within(strengths, beacons)

  spec entries = strengths.entry_list()
  claim entries.sum(entry => f(entry.key, entry.value))
    == beacons.sum(name => term_for(strengths, name, f))

  picked = entries.map(entry => u32.wrap(beacons.find_where(name => name == entry.key) else 0))
  sums.over_copies(
    beacons,
    picked,
    name => term_for(strengths, name, f),
    entries,
    entry => f(entry.key, entry.value),
  )
}

spec fn differences_of(surveyed: Map<Text, Int>, heard: Map<Text, Int>) -> [Int] {
  heard.entry_list()
    .filter(entry => surveyed.has(entry.key))
    .map(entry => entry.value - (surveyed.get(entry.key) else 0))
}

proof fn counts_agree(
  pairing: Pairing,
  surveyed: Map<Text, Int>,
  heard: Map<Text, Int>,
  limit: Int,
) {
  require are_levels_of(pairing, surveyed, heard)

  spec differences = differences_of(surveyed, heard)
  claim differences.count(each => each < limit) == pairing.count_under(limit)
  claim differences.size == pairing.shared_count()

  sum_by_name(
    heard,
    pairing.beacons,
    (name, dbm) => Int(surveyed.has(name) and dbm - (surveyed.get(name) else 0) < limit),
  )
  sum_by_name(heard, pairing.beacons, (name, _) => Int(surveyed.has(name)))
}

proof fn middle_is_bias(
  pairing: Pairing,
  surveyed: Map<Text, Int>,
  heard: Map<Text, Int>,
  sorted: [Int],
) {
  require are_levels_of(pairing, surveyed, heard),
    is_permutation(sorted, differences_of(surveyed, heard))
  require sorted.size > 0,
    every j in 0..sorted.size {
      every i in 0..j { sorted[i] <= sorted[j] }
    }

  spec middle = (sorted.size - 1) / 2
  claim pairing.shared_count() > 0 and sorted[middle] == pairing.bias()

  bias = pairing.bias()
  counts_agree(pairing, surveyed, heard, bias)
  counts_agree(pairing, surveyed, heard, bias + 1)
  counts_place(sorted, middle, bias)
  counts_place(sorted, middle, bias + 1)
}

proof fn counts_place(sorted: [Int], at: Int, limit: Int) {
  require 0 <= at < sorted.size,
    every j in 0..sorted.size {
      every i in 0..j { sorted[i] <= sorted[j] }
    }

  claim (sorted[at] < limit) == (sorted.count(each => each < limit) > at)
}

proof fn unshared_total(pairing: Pairing, surveyed: Map<Text, Int>, heard: Map<Text, Int>) {
  require are_levels_of(pairing, surveyed, heard), differences_of(surveyed, heard).is_empty()
  claim pairing.score() == 80 * heard.size + 20 * surveyed.size

  counts_agree(pairing, surveyed, heard, 0)
  sum_by_name(heard, pairing.beacons, (_, _) => 80)
  sum_by_name(surveyed, pairing.beacons, (_, _) => 20)
  prove every name in pairing.beacons {
    pairing.cost(name)
      == term_for(heard, name, (_, _) => 80) + term_for(surveyed, name, (_, _) => 20)
  }
}

spec fn heard_cost(
  surveyed: Map<Text, Int>,
  name: Text,
  dbm: Int,
  bias: Int,
  faintest: Int,
) -> Int {
  gap = match surveyed.get(name) {
    some(expected) => (dbm - bias - expected).abs()
    none => 6 + max(dbm - bias - faintest, 0)
  }

  4 * min(gap, 20)
}

spec fn missed_cost(
  heard: Map<Text, Int>,
  name: Text,
  expected: Int,
  bias: Int,
  faintest: Int,
) -> Int {
  if heard.has(name) { 0 } else { (expected + bias - faintest).clamp(0, 20) }
}

spec fn heard_total(
  surveyed: Map<Text, Int>,
  heard: Map<Text, Int>,
  bias: Int,
  faintest: Int,
) -> Int {
  heard.entry_list().sum(entry => heard_cost(surveyed, entry.key, entry.value, bias, faintest))
}

spec fn missed_total(
  surveyed: Map<Text, Int>,
  heard: Map<Text, Int>,
  bias: Int,
  faintest: Int,
) -> Int {
  surveyed.entry_list().sum(entry => missed_cost(heard, entry.key, entry.value, bias, faintest))
}

spec fn is_least(strengths: Map<Text, Int>, least: Int) -> Bool {
  (every _, dbm in strengths { least <= dbm }) and any _, dbm in strengths { least == dbm }
}

proof fn shared_total(
  pairing: Pairing,
  surveyed: Map<Text, Int>,
  heard: Map<Text, Int>,
  least_surveyed: Int,
  least_heard: Int,
) {
  require are_levels_of(pairing, surveyed, heard), pairing.shared_count() > 0
  require is_least(surveyed, least_surveyed), is_least(heard, least_heard)

  spec bias = pairing.bias()
  claim pairing.score()
    == heard_total(surveyed, heard, bias, least_surveyed)
      + missed_total(surveyed, heard, bias, least_heard)

  prove least_surveyed + 128 == scoring.faintest(pairing.beacons, pairing.surveyed)
  prove least_heard + 128 == scoring.faintest(pairing.beacons, pairing.scan)
  sum_by_name(
    heard,
    pairing.beacons,
    (name, dbm) => heard_cost(surveyed, name, dbm, bias, least_surveyed),
  )
  sum_by_name(
    surveyed,
    pairing.beacons,
    (name, dbm) => missed_cost(heard, name, dbm, bias, least_heard),
  )
  prove every beacon in pairing.beacons {
    pairing.cost(beacon)
      == term_for(
        heard,
        beacon,
        (name, dbm) => heard_cost(surveyed, name, dbm, bias, least_surveyed),
      )
        + term_for(
          surveyed,
          beacon,
          (name, dbm) => missed_cost(heard, name, dbm, bias, least_heard),
        )
  }
}
