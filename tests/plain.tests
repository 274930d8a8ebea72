// Scores that were worked out by hand.
import ./helpers { readings, spot }

// The second spot makes beacons x and y known.
fn score_of(scan: Str) -> Int {
  spots = [spot("here", 0, 0, "a-50 b-60 c-70 d-90"), spot("there", 0, 0, "x-50 y-50")]
  scores(spots, readings(scan))[0]
}

test score_of {
  "a-50 b-60 c-70 d-90"           => 0
  "a-62 b-72 c-82 d-102"          => 0  // A quieter phone
  "a-62 b-72 c-82"                => 0  // It's too quiet to hear d.
  "a-50 b-60 c-70 d-90 other-30"  => 0  // An unknown beacon
  "a-80 a-50 b-60 c-70 d-90 a-55" => 0  // Repeats
  "a-47 b-60 c-70 d-90"           => 12
  "a-50 b-60 c-70 d-30"           => 80  // A moved beacon is capped, and leaves the bias alone.
  "a-50 b-60 d-90"                => 20  // The phone missed c.
  "a-50 b-60 d-75"                => 65
  "a-50 b-60 c-70 d-90 x-95"      => 24  // The surveyor could have missed x.
  "a-50 b-60 c-70 d-90 x-85"      => 44
  "a-50 b-60 c-70 d-90 x-40"      => 80
  "a-50 d-86"                     => 52  // The bias is 0, and not 4.
  "x-50 y-50"                     => 240
  ""                              => 80
}

expect score_of("a-9223372036854775807") fails BadStrength { beacon: "a", .. }
