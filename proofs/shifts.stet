// The proof that the defined score only depends on differences of strength.
import ../survey { Reading, are_possible }
import ../terms/scoring { Pairing, are_alike, faintest, level }

pub spec fn is_louder(scan: [Reading], other: [Reading], db: Int) -> Bool {
  are_possible(scan)
    and are_possible(other)
    and scan.size == other.size
    and every i, reading in scan {
      other[i].beacon == reading.beacon and other[i].dbm == reading.dbm + db
    }
}

pub proof fn keep_scores(pairing: Pairing, scan: [Reading], db: Int) {
  require is_louder(pairing.scan, scan, db)

  spec other = Pairing { ..pairing, scan }
  claim pairing.score() == other.score()

  prove every name in pairing.beacons {
    level(scan, name)
      == if level(pairing.scan, name) == 0 { 0 } else { level(pairing.scan, name) + db }
  } by {
    level_shifts(pairing.scan, scan, db, name)
  }

  prove other.shared_count() == pairing.shared_count()
  if pairing.shared_count() > 0 {
    bias = pairing.bias()
    prove other.count_under(bias + db) == pairing.count_under(bias)
    prove other.count_under(bias + db + 1) == pairing.count_under(bias + 1)
    is_the_bias(other, bias + db)
    prove faintest(pairing.beacons, scan) == faintest(pairing.beacons, pairing.scan) + db
  }
}

pub proof fn alike_keep_scores(pairing: Pairing, scan: [Reading]) {
  require are_alike(pairing.beacons, pairing.scan, scan)

  spec other = Pairing { ..pairing, scan }
  claim pairing.score() == other.score()

  prove other.shared_count() == pairing.shared_count()
  if pairing.shared_count() > 0 {
    bias = pairing.bias()
    prove other.count_under(bias) == pairing.count_under(bias)
    prove other.count_under(bias + 1) == pairing.count_under(bias + 1)
    is_the_bias(other, bias)
    prove faintest(pairing.beacons, scan) == faintest(pairing.beacons, pairing.scan)
  }
}

pub proof fn same_is_zero(pairing: Pairing) {
  require pairing.scan == pairing.surveyed
  claim pairing.score() == 0

  if pairing.shared_count() > 0 { is_the_bias(pairing, 0) }
}

proof fn level_shifts(scan: [Reading], other: [Reading], db: Int, name: Text) {
  require is_louder(scan, other, db)
  claim level(other, name) == if level(scan, name) == 0 { 0 } else { level(scan, name) + db }

  if scan.size > 0 {
    level_shifts(scan[..scan.size - 1], other[..scan.size - 1], db, name)
  }
}

proof fn is_the_bias(pairing: Pairing, bias: Int) {
  require 2 * pairing.count_under(bias)
    < pairing.shared_count()
    <= 2 * pairing.count_under(bias + 1)
  claim pairing.bias() == bias

  (low, high) = (min(bias, pairing.bias()), max(bias, pairing.bias()))
  prove low == high or pairing.count_under(low + 1) <= pairing.count_under(high)
}
