import ./survey { Link }
import ./tests/food_court

fn rides(links: [Link], start: Int, goal: Str) -> Text {
  layout = Plan.new(food_court.spots(), links)
  hops = rides_to(layout, start, layout.find(goal) else panic("it's a spot")) else return "none"
  hops.map(hop => "{layout.place(hop.from).name} {hop.way} {layout.place(hop.to).name}").join(", ")
}

fn court_rides(start: Int, goal: Str) -> Text { rides(food_court.links(), start, goal) }

test court_rides {
  0, "Back"  => ""
  0, "Top"   => "Hall escalator Top"
  0, "Steps" => "Back stairs Steps"
  0, "Wok"   => "Hall escalator Top"    // It's as near to Steps, but Hall is listed before Back.
  1, "Hall"  => "Lift1 elevator Lift0"  // The escalator is nearer, but only goes up.
  0, "Tea"   => "Lift0 elevator Lift1, Lift1 elevator Lift2"
  2, "Back"  => "Lift2 elevator Lift1, Steps stairs Back"
}

test "one far ride beats two near ones" {
  links = food_court.links() + [Link { from: "Tea", to: "Door", way: :stairs }]
  expect rides(links, 2, "Back") == "Tea stairs Door"
}

test "rides need no walks between them, and only lead where they're listed" {
  up = Link { from: "Hall", to: "Top", way: :escalator }
  links = [up, Link { from: "Steps", to: "Lift2", way: :stairs }]
  expect rides(links, 0, "Tea") == "Hall escalator Top, Steps stairs Lift2"
  expect rides(links, each(1, 2), "Hall") == "none"
  expect rides([up], each(0, 1), "Tea") == "none"
  expect rides([], 0, "Back") == ""
}
