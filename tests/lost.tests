// A courier goes upstairs, to somewhere that sounds much like where they were.
import ../locator { Link, Mall }
import ./helpers { spot }
import ./stories { each_second, story }

const door = "a-50 b-60 c-70 d-80"

test "a courier who takes listed stairs is found once their last fix is 30 s old" {
  deli = "a-44 b-60 c-70 d-86"
  spots = [spot("Door", 0, 0, door), spot("Top", 1, 0, ""), spot("Deli", 1, 3000, deli)]
  links = [Link { from: "Top", to: "Deli" }, Link { from: "Door", to: "Top", way: :stairs }]
  scans = each_second(0, 0, door) + each_second(20, 60, deli)
  expect story(Mall.new(spots, links), scans)
    == "0 Door, 20 out_of_reach, 30 Deli by stairs from Door, 31 Deli"
  expect story(Mall.new(spots, links[..1]), scans) == "0 Door, 20 out_of_reach"
}

test "they're told that the floor is unclear, if a new track would be" {
  (gate, deli) = ("a-80 b-70 c-60 d-50", "a-50 b-60 c-70 e-80")
  mall = Mall.new(
    [spot("Gate", 0, -1000, gate), spot("Door", 0, 0, door), spot("Deli", 1, 0, deli)],
    [Link { from: "Gate", to: "Door" }, Link { from: "Door", to: "Deli", way: :stairs }],
  )

  scans = each_second(0, 0, gate) + each_second(10, 10, door) + each_second(30, 60, deli)
  expect story(mall, scans) == "0 Gate, 10 Door, 30 out_of_reach, 40 floor_unclear"
}
