// Groups the spots into blocks of neighbors, however the survey lists them. Neighbors hear the same
// beacons, so a scan is in range of few blocks. No answer depends on the grouping.
import sorted/numbers
import ./kernel { lanes }
import ./survey { Spot }

data Point { x_cm: i32, y_cm: i32 }

pub spec fn lists_each_once(order: [u32], count: Int) -> Bool {
  order.size == count
    and order.all_distinct(number => number)
    and (every number in order { number < count })
    and every number in 0..count {
      any listed in order { listed == number }
    }
}

// Returns the spots' numbers, in an order where each run of `lanes` is a compact patch of a floor.
pub fn arrange(spots: [Spot]) -> List<u32> {
  claim lists_each_once(result, spots.size)

  points = spots.map(spot => Point { x_cm: spot.place.x_cm, y_cm: spot.place.y_cm })
  var order = List.filled_by(survey.count_of(spots.size), number => u32(number))
  spec unsorted = order

  order.sort_by_int(number => spots[number].place.floor)

  // What's left to split starts as the floors, and is halved until each part is within one block.
  var parts = List<(Size, Size)>(), floor_start: Size = 0
  for i, number in order {
    invariant floor_start <= i and every (from, to) in parts { from < to <= order.size }

    if i + 1 == order.size or spots[order[i + 1]].place.floor != spots[number].place.floor {
      parts.push((floor_start, i + 1))
      floor_start = i + 1
    }
  }

  while parts.pop() is some((start, end)) {
    invariant is_permutation(order, unsorted)
    invariant every (from, to) in parts { from < to <= order.size }

    prove every number in order { number < spots.size }
    (first_block, end_block) = (start / lanes, end.ceil_div(lanes))
    if end_block - first_block < 2 { continue }
    sort_along_longer_side(edit order[start..end], points)
    middle = (first_block + end_block) / 2 * lanes
    parts.extend([(start, middle), (middle, end)])
  }

  order
}

// Spots that are level with each other stay in the survey's order.
fn sort_along_longer_side(edit part: [u32], points: [Point]) {
  proved require part.size > 0 and every number in part { number < points.size }
  claim is_permutation(part, old part)

  var low = points[part[0]], high = low
  for number in part {
    point = points[number]
    low = Point { x_cm: min(low.x_cm, point.x_cm), y_cm: min(low.y_cm, point.y_cm) }
    high = Point { x_cm: max(high.x_cm, point.x_cm), y_cm: max(high.y_cm, point.y_cm) }
  }

  is_wide = Int(high.x_cm) - low.x_cm >= Int(high.y_cm) - low.y_cm
  var keys = part.map(number => {
    along = if is_wide { points[number].x_cm } else { points[number].y_cm }
    (Int(along) << 32) + number
  })

  spec unsorted = keys
  prove unsorted.map(key => low_half(key)) == part

  numbers.sort_ints(edit keys)
  for i, key in keys { part[i] = u32.wrap(key) }
  prove part == keys.map(key => low_half(key))
}

spec fn low_half(key: Int) -> u32 { u32.wrap(key) }
