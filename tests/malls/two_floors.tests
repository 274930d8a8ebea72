// Two floors of spots that are 12 m apart, which is 4 s at a run.
import ../../locator { Link, Mall, Spot }
import ../helpers { spot, walks }

pub const door = "a-45 b-60 c-75 d-85 e-88"
pub const hall = "a-62 b-46 c-60 d-75 e-80"
pub const lobby = "a-80 b-66 c-47 d-58 e-70"
pub const landing = "c-78 d-84 p-50 q-60 r-72"
pub const noodles = "d-90 p-70 q-48 r-55 s-62"

pub fn spots() -> List<Spot> {
  [
    spot("door", 0, 0, door),
    spot("hall", 0, 1200, hall),
    spot("lobby", 0, 2400, lobby),
    spot("landing", 1, 2400, landing),
    spot("noodles", 1, 3600, noodles),
  ]
}

pub fn mall_with(rides: [Link]) -> Mall {
  Mall.new(spots(), walks([("door", "hall"), ("hall", "lobby"), ("landing", "noodles")]) + rides)
}

pub fn mall() -> Mall {
  mall_with([Link { from: "lobby", to: "landing", way: :escalator }])
}
