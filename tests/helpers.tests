import ../survey { Place, Reading, Spot }

// Reads a list such as "a-50 b-72", in which beacon a is at -50 dBm.
pub fn readings(text: Str) -> List<Reading> {
  text.words().map(word => {
    (beacon, strength) = word.cut('-')
    Reading { beacon, dbm: -((strength else "").to_int() else panic("{word} has no strength")) }
  })
}

pub fn spot(name: Str, floor: Int, x_cm: i32, heard: Str) -> Spot {
  Spot { place: Place { name, floor, x_cm, y_cm: 0 }, readings: readings(heard) }
}

// Spots with no readings, for a plan.
pub fn unsurveyed(places: [Place]) -> List<Spot> {
  places.map(place => Spot { place, readings: [] })
}
