// Sums up a few likely places, which are all on one floor, as a circle.
import ./plan { Point }
import ./survey { Place }

// A courier is never exactly at a spot, even one that has no walks to give it an extent.
const least_radius_cm = 200

pub type Weight = Int where 1 <= it <= 1000

// A spot where the courier may be. Its weight only says how it compares with the others. It stands
// for everywhere within `extent_cm` of it, since the courier is usually between spots.
pub data Likely { place: Place, weight: Weight, extent_cm: Size }

// The circle is centered on the spots' weighted mean, and covers them all. They're likeliest first.
pub data Area { x_cm: i32, y_cm: i32, radius_cm: Size, spots: List<Likely> }

// Whether the center is the weighted mean of the area's own spots, and of nothing else.
pub spec fn Area.is_centered(self) -> Bool {
  total = @spots.sum(each => each.weight)
  total > 0
    and @x_cm == @spots.sum(each => each.weight * each.place.x_cm) / total
    and @y_cm == @spots.sum(each => each.weight * each.place.y_cm) / total
}

pub fn around(take spots: List<Likely>) -> Area {
  require spots.size > 0
  claim result.spots == old spots and result.is_centered()
  claim result.radius_cm >= 200

  var weights = 0, xs = 0, ys = 0
  for spot in spots {
    weights += spot.weight
    xs += spot.weight * spot.place.x_cm
    ys += spot.weight * spot.place.y_cm
  }

  (x_cm, y_cm) = (i32(xs / weights), i32(ys / weights))
  var radius_cm: Size = least_radius_cm
  for spot in spots {
    radius_cm = max(radius_cm, Point.of(spot.place).distance_cm(x_cm, y_cm) + spot.extent_cm)
  }

  Area { x_cm, y_cm, radius_cm, spots }
}
