// The quickest way from every relay to a source, or to any of several storehouses.

// A line that can be used in either direction, and how many ticks a signal takes to cross it.
pub data Hop { a: Size, b: Size, ticks: Int }

// `next` is the neighbor to send to, and `ticks` is the time for the whole way. A goal's own
// route leads to itself.
pub data Route { next: Size, ticks: Int }

// Gives a route for each relay, or none for one that has no way to any goal. A relay that's in
// `bound` may send only to the neighbor given there. It shortens routes until none can be
// shortened, which is Bellman and Ford's method.
pub fn toward(
  goals: [Size],
  relay_count: Size,
  hops: [Hop],
  bound: Map<Size, Size> = Map(),
) -> List<Route?> {
  var routes: List<Route?> = List.filled(relay_count, none)
  for goal in goals { routes[goal] = Route { next: goal, ticks: 0 } }
  var is_settled = false
  while not is_settled {
    is_settled = true
    for hop in hops {
      if shorten(edit routes, bound, hop.a, hop.b, hop.ticks) { is_settled = false }
      if shorten(edit routes, bound, hop.b, hop.a, hop.ticks) { is_settled = false }
    }
  }

  routes
}

// Sends a relay by way of a neighbor, if that's quicker than the route it has.
fn shorten(
  edit routes: [Route?],
  bound: Map<Size, Size>,
  relay: Size,
  neighbor: Size,
  hop_ticks: Int,
) -> Bool {
  ticks = hop_ticks + (routes[neighbor]?.ticks else return false)
  if routes[relay] is some(route) and route.ticks <= ticks { return false }
  if bound.get(relay) is some(only) and only != neighbor { return false }
  routes[relay] = Route { next: neighbor, ticks }
  true
}
