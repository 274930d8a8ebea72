// Terms for the proof that loading gives each place its own edges.
part of plan

// How many edges the first `count` links give a place.
spec fn degree(ends: [(u32, u32)], links: [Link], place: Int, count: Int) -> Int {
  claim 0 <= result <= 2 * max(count, 0)

  if not (0 < count <= min(ends.size, links.size)) { return 0 }
  (from, to) = ends[count - 1]
  is_two_way = links[count - 1].way is not :escalator
  degree(ends, links, place, count - 1) + Int(from == place) + Int(is_two_way and to == place)
}

// Whether such an edge has been filled in.
spec fn has_edge(
  edges: [Edge],
  starts: [u32],
  limits: [u32],
  from: Int,
  to: Int,
  way: Way,
) -> Bool {
  0 <= from < min(starts.size, limits.size) and any at in starts[from]..limits[from] {
    at < edges.size and edges[at].to == to and edges[at].way == way
  }
}
