import ../locator { Answer, Mall, Scan, Track }
import ./helpers { readings }

// The same scan each second, from the first to the last.
pub fn each_second(first: Int, last: Int, heard: Str) -> List<Scan> {
  List.filled_by(last - first + 1, i => Scan {
    time: Moment.from_seconds(first + i),
    readings: readings(heard),
  })
}

// A new track's answers, each with the second when it begins. `locate` has to agree with them all.
pub fn story(mall: Mall, scans: [Scan]) -> Text {
  var track = Track.new(mall), changes = List<Text>(), latest = ""
  for i, scan in scans {
    answer = track.update(scan)
    expect mall.locate(scans[..i + 1]) == answer
    text = text_of(answer)
    if text != latest { changes.push("{scan.time.seconds()} {text}") }
    latest = text
  }

  changes.join(", ")
}

pub fn text_of(answer: Answer) -> Text {
  match answer {
    :unknown(doubt) => doubt.name
    :found(fix) => {
      var text = copy fix.nearest.name
      for ride in fix.rides { text.add(" by {ride.way} from {ride.from.name}") }
      for beacon in fix.moved_beacons { text.add(" with {beacon} moved") }
      text
    }
  }
}
