// Whole tours through a simulated mall, judged against where the courier really was.
import random
import ../locator { Mall, Scan, Track }
import ./malls/simulated { Phone, World }

data Tally {
  scans: Int = 0,
  fixes: Int = 0,
  on_floor: Int = 0,
  in_area: Int = 0,
  error_cm: Int = 0,
}

fn run_tours(phone: Phone, seconds_between: Int) -> Tally {
  var rng = random.new(7), tally = Tally {}
  world = World.new(3, 6, 25, edit rng)
  mall = Mall.new(world.survey(edit rng), world.links())
  for _ in 0..4 {
    var track = Track.new(mall)
    for second, truth in world.tour(edit rng) {
      if second % seconds_between != 0 { continue }
      tally.scans += 1
      scan = Scan {
        time: Moment.from_seconds(second),
        readings: world.listen(truth, phone, edit rng),
      }

      :found(fix) = track.update(scan) else continue
      (across, along) = (Int(fix.area.x_cm) - truth.x_cm, Int(fix.area.y_cm) - truth.y_cm)
      error_cm = (across * across + along * along).isqrt()
      tally.fixes += 1
      tally.error_cm += error_cm
      tally.on_floor += Int(fix.floor == truth.floor)
      tally.in_area += Int(error_cm <= fix.area.radius_cm)
    }
  }

  tally
}

test "a courier is placed within a few meters, whatever their phone" {
  phone = each(Phone {}, Phone { bias: 10.0 }, Phone { miss_rate: 0.4 }, Phone { noise: 6.0 })
  tally = run_tours(phone, each(1, 3))
  expect 100 * tally.fixes >= 90 * tally.scans
  expect 100 * tally.on_floor >= 99 * tally.fixes
  expect 100 * tally.in_area >= 85 * tally.fixes
  expect tally.error_cm <= 400 * tally.fixes
}

test "a phone that hears little is told unknown more often, but isn't misplaced" {
  tally = run_tours(Phone { bias: -8.0 }, 3)
  expect 100 * tally.fixes >= 60 * tally.scans
  expect 100 * tally.on_floor >= 99 * tally.fixes
  expect 100 * tally.in_area >= 95 * tally.fixes
}
