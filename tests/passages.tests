// A spot with no readings is a passage: only somewhere to pass through.
import ../locator { Link, Mall, Track }
import ./helpers { readings, spot }
import ./stories { each_second, story, text_of }

const door = "a-50 b-60 c-70 d-80"
const deli = "a-55 b-60 c-70 d-75"

fn walks(ends: [(Str, Str)]) -> List<Link> { ends.map(((from, to)) => Link { from, to }) }

test "a passage at a bend holds a courier back no more than one walk does" {
  spots = [spot("Door", 0, 0, door), spot("Bend", 0, 400, ""), spot("Deli", 0, 800, deli)]
  links = each(walks([("Door", "Bend"), ("Bend", "Deli")]), walks([("Door", "Deli")]))
  scans = each_second(0, 29, door) + each_second(30, 60, deli)
  expect story(Mall.new(spots, links), scans) == "0 Door, 31 Deli"
}

test "a passage that outscores every surveyed spot doesn't spoil a fix, and keeps its score" {
  (count, score) = each((17, 340), (16, 320))
  more = List.filled_by(count, i => "wifi{i}-55").join(" ")
  mall = Mall.new([spot("Passage", 3, 90_000, ""), spot("Door", 0, 0, "{door} {more}")], [])
  expect mall.scores(readings(door)) == [320, score]
  expect story(mall, each_second(0, 30, door)) == "0 Door"
}

test "after a pickup at a passage, a scan is out of reach until a surveyed spot is in reach" {
  spots = [spot("Door", 0, 0, door), spot("Bend", 0, 400, ""), spot("Kiosk", 0, 6000, "")]
  var track = Track.new(Mall.new(spots, walks([("Door", "Bend"), ("Bend", "Kiosk")])))
  _ = track.confirm_pickup("Kiosk", Moment.epoch())
  for scan in each_second(0, 20, door) {
    expected = if scan.time.seconds() < 20 { "out_of_reach" } else { "Door" }
    expect text_of(track.update(scan)) == expected
  }
}
