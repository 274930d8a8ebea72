// A mall of three floors, with one of each way between them.
import ../../survey { Link, Place, Spot }
import ../helpers { readings }

pub const at_door = "a-50 b-60 c-70 d-80"
pub const at_wok = "a-80 b-70 c-60 d-50"

fn spot(name: Str, floor: Int, x_cm: i32, y_cm: i32, heard: Str = "") -> Spot {
  Spot { place: Place { name, floor, x_cm, y_cm }, readings: readings(heard) }
}

pub fn spots() -> List<Spot> {
  [
    spot("Door", 0, 0, 0, at_door),
    spot("Hall", 0, 1000, 0),
    spot("Back", 0, 4000, 0),
    spot("Lift0", 0, 1000, 500),
    spot("Top", 1, 2000, 0),
    spot("Wok", 1, 3000, 0, at_wok),
    spot("Steps", 1, 4000, 0),
    spot("Lift1", 1, 1000, 500),
    spot("Lift2", 2, 1000, 500),
    spot("Tea", 2, 1000, 1500),
  ]
}

pub fn links() -> List<Link> {
  [
    Link { from: "Door", to: "Hall" },
    Link { from: "Hall", to: "Back" },
    Link { from: "Hall", to: "Lift0" },
    Link { from: "Top", to: "Wok" },
    Link { from: "Wok", to: "Steps" },
    Link { from: "Top", to: "Lift1" },
    Link { from: "Lift2", to: "Tea" },
    Link { from: "Hall", to: "Top", way: :escalator },
    Link { from: "Back", to: "Steps", way: :stairs },
    Link { from: "Lift0", to: "Lift1", way: :elevator },
    Link { from: "Lift1", to: "Lift2", way: :elevator },
  ]
}
