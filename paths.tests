import ./errand { Request }
import ./plan { Plan }
import ./survey { Link }
import ./tests/helpers { spot }
import ./tests/malls/food_court

fn path(layout: Plan, from: Str, to: Str, request: Request = Request {}) -> Text {
  job = Errand.new(layout, request)
  goal = errand.find_spot(layout, to)
  paths = Paths.new(job, errand.find_spot(layout, from), [goal])
  ms = paths.ms_to(goal) else return "none"
  "{ms}:" + paths.links_to(goal).map(((way, place)) => " {way} {place.name}").join("")
}

test "a path is the quickest that the errand allows" {
  court = Plan.new(food_court.spots(), food_court.links())
  expect path(court, "Door", "Door") == "0:"
  expect path(court, "Hall", "Top") == "18000: escalator Top"
  expect path(court, "Top", "Hall") == "55000: walk Wok walk Steps stairs Back walk Hall"
  expect path(court, "Lift0", "Lift2") == "50000: elevator Lift1 elevator Lift2"
  expect path(court, "Lift0", "Lift2", Request { avoid: [:elevator] }) == "none"
}

test "an elevator that's later to the middle floor can be sooner to the top" {
  layout = Plan.new(
    [spot("0", 0, 0, ""), spot("1", 1, 0, ""), spot("2", 2, 0, "")],
    [
      Link { from: "0", to: "1", way: :stairs },
      Link { from: "0", to: "1", way: :elevator },
      Link { from: "1", to: "2", way: :elevator },
    ],
  )

  expect path(layout, "0", "1") == "15000: stairs 1"
  expect path(layout, "0", "2") == "50000: elevator 1 elevator 2"
}

test "a path doesn't end with a loop of no length" {
  places = [spot("0", 0, 0, ""), spot("1", 1, 0, ""), spot("twin", 1, 0, ""), spot("far", 1, 9, "")]
  walks = [Link { from: "1", to: "twin" }, Link { from: "twin", to: "far" }]
  layout = Plan.new(places, walks + [Link { from: "0", to: "1", way: :elevator }])
  job = Errand.new(layout, Request {})
  expect Paths.new(job, 0, [1, 3]).links_to(1) == [(:elevator, places[1].place)]
}

test "the search stops once it has its goals" {
  court = Plan.new(food_court.spots(), food_court.links())
  job = Errand.new(court, Request {})
  expect Paths.new(job, 0, [1]).arrivals.size == 2
}
