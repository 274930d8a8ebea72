// The proof that a fix suits every repeat of its scan, since they all have the same scores.
part of locator

proof fn suits_repeats(last: LastFix, scan: Scan, mall: Mall, min_beacons: Int) {
  require last.is_for(scan, mall), last.suits(scan, mall, min_beacons)
  claim last.suits_its_scans(mall, min_beacons)

  prove every again: Scan {
    if last.is_for(again, mall) { last.suits(again, mall, min_beacons) }
  } by {
    suits_repeat(last, scan, again, mall, min_beacons)
  }
}

proof fn suits_repeat(last: LastFix, scan: Scan, again: Scan, mall: Mall, min_beacons: Int) {
  require last.is_for(scan, mall), last.is_for(again, mall), last.suits(scan, mall, min_beacons)
  claim last.suits(again, mall, min_beacons)

  names = mall.signals.beacons.names
  prove scoring.are_alike(names, scan.readings, again.readings)
  prove scoring.heard_count(names, scan.readings) == scoring.heard_count(names, again.readings)
  prove every spot: Int {
    mall.signals.score(spot, scan.readings) == mall.signals.score(spot, again.readings)
  } by {
    shifts.alike_keep_scores(mall.signals.pairing(spot, scan.readings), again.readings)
  }
}
