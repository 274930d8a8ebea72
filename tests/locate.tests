// `Mall.locate`, for an app that keeps no track. Each `story` in the other tests checks it too.
import ./helpers { scan_at }
import ./malls/two_floors { door, mall, noodles }

test "locate answers for the latest scan, in the light of the earlier ones" {
  expect mall().locate([scan_at(40, noodles), scan_at(0, door)]) is :found(fix)
    and fix.rides.size == 1
  expect mall().locate([scan_at(1, noodles), scan_at(0, door)]) == :unknown(:out_of_reach)
  expect mall().locate([scan_at(0, door), scan_at(1, "")]) == :unknown(:too_few_beacons)
  expect mall().locate([]) == :unknown(:too_few_beacons)
}

test "locate takes scans of the same time in the order that they're given" {
  expect mall().locate([scan_at(0, door), scan_at(0, "")]) == :unknown(:too_few_beacons)
  expect mall().locate([scan_at(0, ""), scan_at(0, door)]) is :found(_)
}
