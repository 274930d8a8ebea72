// When directions are right. errand.stet says what meets a request, directions.stet what's quickest
// or cut off, and route_times.stet what a route's lengths and times are.
part of locator

// The directions are a route from the start that meets the request, and no such route is quicker.
// Or there's no such route, and nothing leads to the stops that they name.
spec fn Mall.are_right_directions(
  self,
  given: Directions,
  start: Place,
  request: Request,
  fix_time: Moment?,
) -> Bool {
  directions.are_quickest(given, start, request, @plan) and match given {
    :found(whole) =>
      whole.start == start and whole.fix_time == fix_time and request.is_met_by(@plan, whole)
    :no_route(names) => directions.are_cut_off(names, start, request, @plan)
    :not_located => false
  }
}
