import random
import ./survey { Place }

fn spot_at(floor: Int, x_cm: i32, y_cm: i32) -> Spot {
  Spot { place: Place { name: "", floor, x_cm, y_cm }, readings: [] }
}

test "every spot is in one block" (points: List<(Int, i32, i32)>, copies: u8) {
  spots = points.map(((floor, x, y)) => spot_at(floor, x, y)).repeat(copies % 40)
  expect arrange(spots).sorted() == List.filled_by(spots.size, number => u32(number))
}

test "a shuffled grid is cut into compact patches of one floor" {
  var spots = List.filled_by(512, i => spot_at(i / 256, i32(i % 32 - 9), i32(i / 32 % 8)))
  var rng = random.new(1)
  rng.shuffle(edit spots)
  for block in arrange(spots).chunks(lanes) {
    places = block.map(number => spots[number].place).sorted_by(place => place.x_cm)
    expect places.all(place => place.floor == places[0].floor and place.x_cm - places[0].x_cm < 8)
  }
}
