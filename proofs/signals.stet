// The proof that numbering a list's beacons loses nothing.
part of signals

import ./sums

// Whether `heard` has the levels that the readings do, for the beacons with these names.
spec fn are_numbered(heard: [Heard], names: [Text], readings: [Reading]) -> Bool {
  (every each in heard { each.beacon < names.size })
    and every number, name in names { level_in(heard, number) == scoring.level(readings, name) }
}

proof fn firsts_are_strongest(heard: [Heard]) {
  require every j in 0..heard.size {
    every i in 0..j {
      (heard[i].beacon, -Int(heard[i].level)) <= (heard[j].beacon, -Int(heard[j].level))
    }
  }

  spec firsts = heard.deduped_by(each => each.beacon)
  claim firsts.all_distinct(each => each.beacon)
  claim every each in firsts { heard.has(each) }
  claim every each in heard {
    any kept in firsts { kept.beacon == each.beacon and kept.level >= each.level }
  }

  if heard.size > 0 { firsts_are_strongest(heard[..heard.size - 1]) }
}

proof fn counts_heard(known: Known, names: [Text], readings: [Reading]) {
  require known.is_from(names, readings)
  claim known.beacons.size == scoring.heard_count(names, readings)

  sums.over_some(names, known.beacons, name => Int(has_beacon(readings, name)))
}
