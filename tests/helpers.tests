// What the tests share, to write down a survey and to give a track its scans.
import ../locator { Answer, Fix, Link, Mall, Place, Reading, Scan, Spot, Track }

// Reads a list such as "a-50 b-72", in which beacon a is at -50 dBm.
pub fn readings(text: Str) -> List<Reading> {
  text.words().map(word => {
    (beacon, strength) = word.cut('-')
    Reading { beacon, dbm: -((strength else "").to_int() else panic("{word} has no strength")) }
  })
}

pub fn spot(name: Str, floor: Int, x_cm: i32, heard: Str) -> Spot {
  Spot { place: Place { name, floor, x_cm, y_cm: 0 }, readings: readings(heard) }
}

// Spots with no readings, for a plan.
pub fn unsurveyed(places: [Place]) -> List<Spot> {
  places.map(place => Spot { place, readings: [] })
}

pub fn walks(ends: [(Str, Str)]) -> List<Link> { ends.map(((from, to)) => Link { from, to }) }

pub fn at(second: Int) -> Moment { Moment.from_seconds(second) }

pub fn scan_at(second: Int, heard: Str) -> Scan {
  Scan { time: at(second), readings: readings(heard) }
}

// The same scan each second, from the first to the last.
pub fn each_second(first: Int, last: Int, heard: Str) -> List<Scan> {
  List.filled_by(last - first + 1, i => scan_at(first + i, heard))
}

// Gives the track a scan, and returns the nearest spot's name, or the doubt's.
pub fn see(edit track: Track, second: Int, heard: Str) -> Text {
  match track.update(scan_at(second, heard)) {
    :found(fix) => fix.nearest.name
    :unknown(doubt) => doubt.name
  }
}

// Gives the track a scan that has to get a fix.
pub fn fix_for(edit track: Track, second: Int, heard: Str) -> Fix {
  :found(fix) = track.update(scan_at(second, heard)) else panic("no fix")
  fix
}

// A new track's answers, each with the second when it begins. `locate` has to agree with them all.
pub fn story(mall: Mall, scans: [Scan]) -> Text {
  var track = Track.new(mall), changes = List<Text>(), latest = ""
  for i, scan in scans {
    answer = track.update(scan)
    expect mall.locate(scans[..i + 1]) == answer
    text = text_of(answer)
    if text != latest { changes.push("{scan.time.seconds()} {text}") }
    latest = text
  }

  changes.join(", ")
}

pub fn text_of(answer: Answer) -> Text {
  match answer {
    :unknown(doubt) => doubt.name
    :found(fix) => {
      var text = copy fix.nearest.name
      for ride in fix.rides { text.add(" by {ride.way} from {ride.from.name}") }
      for beacon in fix.moved_beacons { text.add(" with {beacon} moved") }
      text
    }
  }
}
