// Which spots a fix's area has, and how large its circle is.
import ../locator { Link, Mall, Track }
import ./helpers { fix_for, scan_at, spot }
import ./malls/two_floors { door, mall }

test "a scan between two spots gives an area that covers both" {
  var track = Track.new(mall())
  fix = fix_for(edit track, 0, "a-53 b-53 c-67 d-80 e-84")
  expect fix.area.spots.map(each => each.place.name).sorted() == ["door", "hall"]
  expect 400 < fix.area.x_cm < 800 and fix.area.radius_cm >= 1200
}

test "a spot with no walks has a circle of 200 cm" {
  (below, above) = ("a-50 b-60 c-70 d-80", "a-80 b-70 c-60 d-50")
  ends = [spot("door", 0, 0, below), spot("landing", 1, 0, above)]
  shaft = Mall.new(ends, [Link { from: "door", to: "landing", way: :elevator }])
  scans = [scan_at(0, below), scan_at(30, above), scan_at(30, above)]
  var track = Track.new(shaft)
  for i, (name, ride_count) in [("door", 0), ("landing", 1), ("landing", 0)] {
    :found(fix) = track.update(scans[i]) else panic("no fix")
    expect fix.nearest.name == name and fix.rides.size == ride_count
    expect fix.area.radius_cm == 200 and fix.area.spots.map(each => each.extent_cm) == [0]
    expect shaft.locate(scans[..=i]) == :found(fix)
  }
}

test "a short walk gives a circle of 200 cm too, and a longer one reaches halfway along it" {
  (length_cm, radius_cm) = each((100, 200), (398, 200), (400, 200), (402, 201))
  ends = [spot("door", 0, 0, door), spot("kiosk", 0, i32(length_cm), "")]
  walk = Mall.new(ends, [Link { from: "door", to: "kiosk" }])
  :found(fix) = walk.locate([scan_at(0, door)]) else panic("no fix")
  expect (fix.area.x_cm, fix.area.y_cm, fix.area.radius_cm) == (0, 0, radius_cm)
  expect fix.area.spots.map(each => each.extent_cm) == [length_cm / 2]
}
