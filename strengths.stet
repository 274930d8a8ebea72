// Remembers what a scan heard, so that it can be recognized if it's given again.
import ./region { Heard, Level }
import ./signals { Known, Signals }
import ./survey { Reading }
import ./terms/scoring

// Each of a scan's known beacons, at its strongest. The phone's bias is left in, since a scan
// that's louder throughout is another scan.
pub type Strengths { heard: List<Heard> }

// Whether they're those of the readings, for the beacons with these names.
pub spec fn Strengths.are_from(self, names: [Text], readings: [Reading]) -> Bool {
  (every each in @heard {
    each.beacon < names.size and each.level == scoring.level(readings, names[each.beacon])
  })
    and every number, name in names {
      scoring.level(readings, name) == 0 or any each in @heard { each.beacon == number }
    }
}

pub fn Strengths.of(signals: Signals, known: Known) -> Strengths {
  proved require signals.has_recognized(known)
  claim result.are_from(signals.beacons.names, known.scan)

  heard = List.filled_by(known.beacons.size, i => Heard {
    beacon: known.beacons[i],
    level: Level(known.faintest + known.heights[i]),
  })

  Strengths { heard }
}

// Whether they're the same, in any order.
pub fn Strengths.are_same(self, other: Strengths) -> Bool {
  claim result
    == ((every each in @heard { other.heard.has(each) })
      and every each in other.heard { @heard.has(each) })

  Set.of(@heard) == Set.of(other.heard)
}
